# Notes

## What must always hold
1. Each step is judged by the rule in force on the child's birth date, and by the parent's status on
   that day. What the parent did afterward never takes a claim away.
2. I'm never told that a line holds, or that it's broken, if an uncertain date could make that
   wrong. No step is left undetermined by a date that can't change its verdict. And a date that can't
   change a line's outcome never leaves that line undetermined, unless its steps can each pass but
   not together.
3. One broken line never cancels another that holds.
4. No line of my ancestry is left out. Everyone in my case is either on a way up from the applicant
   or listed as not linked.
5. A broken line shows where it breaks, and why.
6. I'm told of every document that a live line rests on, until my own case has its record.
7. A missing document never breaks a line. Searches and `lived_in` never change an outcome, a step or
   which documents are needed, and the lists `not_linked`, `places_without_rules` and
   `on_file_elsewhere` change nothing else in my report.
8. Any day on which an ancestor's unknown loss, in a country to be searched, could break a live route
   is either covered by my searches or in one of that route's gaps. I'm never asked for a day that's
   covered, and adding a search never adds a day to the gaps or stops a route from being ready.
9. I never get a report that rests on an event that my own searches rule out on all of its possible
   days.
10. No single change hands one person's records or searches to their replacement.
11. A case is listed in `on_file_elsewhere` only while it has a record of that person's birth.
12. No other client sees or changes my family, or is told of my birth records.
13. Only an adviser changes the rules, and only the admin makes a new adviser.
14. Once I've replaced my token, nobody but me and the admin can get a token for my account.

## Other rules

### Lines
- Nobody is presumed to be a citizen without a birth or a naturalization in the country, so a rule
  set whose first rule has no `birthright` helps only the naturalized.
- A branch with neither is reported once, from its furthest known ancestor, as broken.
- The applicant's own loss of the citizenship breaks a line too.
- A loss is judged by the rule in force on the event's day, so a later law neither restores nor
  removes the citizenship.
- Naturalizing in any other country is a foreign naturalization. Only renouncing this country counts.
- An event counts from the start of its day, so it affects a child born on that day. A naturalization
  in the country outranks a loss on the same day.
- Generations abroad are counted along each line, from its start or its latest birth in the country.
- An adoption doesn't cut off a birth parent.
- Someone born on February 29 turns older on March 1 in a common year.

### Reports
- A step asks to confirm just the dates that matter. One matters if changing it alone can change the
  step's verdict, on some choice of the others. A step before a line's break still lists its own.
- A loss with an uncertain date is shown with the first rule under which it could have ended the
  citizenship.
- A line rests on each birth and adoption along it, the naturalization that starts it, and each event
  of its people that some rule of the country treats as a loss.
- Routes with the fewest documents plus entries in `searches_needed` come first, and then those from
  the nearer ancestor. The report's documents follow its routes, so a search can change their order.
- A case is listed in `on_file_elsewhere` even if its own screenings are refused.

### Cases
- `lived_in` is kept as it's given, and a repeat counts toward its five places but is searched once.
- A record stays when its date, its place or the person's parents are corrected.
- Searches can contradict anyone's event, even one that no route rests on.
- In its `field`, `contradicted` names the event, whichever change came last, and `different_person`
  names the person, as in `people.grandpa`. Where several dates clash, the refusal names one link
  among them.
- Cases are numbered in order across all clients, so a client can tell roughly how many there are.

### Tokens and retries
- A replaced token starts no new request. One that it had begun gets 503 if its body takes more than
  about three seconds to arrive.
- A token's replacement ignores an `idempotency-key`. Whoever loses the reply has to ask the admin.
- An idempotency key lasts a day, and a client may have any number of them.
