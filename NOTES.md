# Notes

## Open questions about the spec
- Should a naturalization leave its country unsearched if it comes after a renunciation there? Someone
  who renounced `canada` in 1925 and naturalized there in 1940 must have got it once before. For now
  no search is asked for, as the ticket's case says.
- Should a change be accepted if it mends just one of a saved case's flaws? For now it isn't, so a case
  with two unrelated parents who are too young has to be opened afresh.

## What must always hold
1. Each step is judged by the rule in force on the child's birth date, and by the parent's status on
   that day. What the parent did afterward never takes a claim away.
2. I'm never told that a line holds, or that it's broken, if an uncertain date could make that
   wrong. No step is left undetermined by a date that can't change its verdict. And a date that can't
   change a line's outcome never leaves that line undetermined, unless its steps can each pass but
   not together.
3. One broken line never cancels another that holds, and no line of my ancestry is left out.
4. A broken line shows where it breaks, and why.
5. I'm told of every document that a live line still lacks. A missing document never breaks a line.
6. No other client sees or changes my family, and only an adviser changes the rules.
7. Once I've replaced my token, nobody but me and the admin can get a token for my account.
8. Everyone in my case is either on a way up from the applicant or listed as not linked. Neither that
   list nor the places without rules changes an outcome, a route or a document needed.
9. Any day on which an ancestor's unknown loss, in a country to be searched, could break a live route
   is either covered by my searches or in one of that route's gaps. I'm never asked for a day that's
   covered.
10. Searches and `lived_in` never change an outcome, a step or which documents are needed.
11. Adding a search never adds a day to the gaps, or stops a route from being ready.
12. A case is listed in `on_file_elsewhere` only while it has a record of that person's birth.
13. What's on file elsewhere changes nothing else in my report. A document is needed until my own
    case has its record.
14. Nobody but the admin can make a new adviser.
15. No single change hands one person's records or searches to their replacement.
16. I never get a report that rests on an event that my own searches rule out on all of its possible
    days.
17. A client is never told of another client's birth record.

## Other rules
- A loss is judged by the rule in force on the event's day, so a later law neither restores nor
  removes the citizenship.
- An adoption uses the child's birth date, for both the rule and the parent's status. Its own day
  only decides whether the child was young enough.
- Two undetermined lines never make a sure claim, even if one or the other holds on every day.
- A line whose steps can each pass, but not together, stays undetermined.
- A line is judged as if nothing happened but the events that are entered. Searches are asked for to
  show that, for each ancestor on a live route, and a route isn't ready without them.
- A place in `lived_in`, or an event's country, is searched even if it's the ancestor's own birthplace.
  `lived_in` is kept as it's given, and a repeat counts toward its five places but is searched once.
- An ancestor's naturalization leaves its country unsearched, even on a day when it was no loss. The
  exception is for the ancestor whose naturalization starts the route: another of theirs doesn't, if
  its latest day is on or before that one's earliest, after narrowing.
- Searches can contradict anyone's event, even one that no route rests on. The refusal names the
  event, whichever change came last.
- A line starts with a birth or a naturalization in the country. Nobody is presumed to be a citizen
  without one, so a rule set whose first rule has no `birthright` helps only the naturalized.
- A branch with neither is reported once, from its furthest known ancestor, as broken.
- The applicant's own birth or naturalization starts a line too, and their own loss breaks one.
- Before a screening, each range loses the days that can't be in order (below) with the case's other
  dates and today. The report shows what's left, and the case keeps the range that was given.
- The dates of someone who isn't linked count too: a sister's birth bounds her father's.
- A step asks to confirm just the dates that matter. One matters if changing it alone can change the
  step's verdict, on some choice of the others. A step before a line's break still lists its own.
- An event counts from the start of its day, so it affects a child born on that day. A naturalization
  in the country outranks a loss on the same day.
- A loss with an uncertain date is shown with the first rule under which it could have ended the
  citizenship.
- Naturalizing in any other country is a foreign naturalization. Only renouncing this country counts.
- Generations abroad are counted along each line, from its start or its latest birth in the country.
- An adoption that counts makes the child a citizen from birth. It doesn't cut off a birth parent.
- Someone born on February 29 turns older on March 1 in a common year.
- A line rests on each birth and adoption along it, the naturalization that starts it, and each event
  of its people that some rule of the country treats as a loss.
- A record is the client's word that they hold a document. Nothing is uploaded or verified, and a
  record stays when its date, its place or the person's parents are corrected. A change that removes
  its event or adoption is refused.
- `different_person` names the person, as in `people.grandpa`.
- Of several refusals, these come last, in this order: a contradiction of just the days that narrowing
  leaves, `parent_too_young`, and `different_person`.
- The five cases that `on_file_elsewhere` gives for a birth are the lowest of those that the caller
  can read. A case counts even if its own screenings are refused.
- Routes with the fewest documents plus entries in `searches_needed` come first, and then those from
  the nearer ancestor. The report's documents follow its routes, so a search can change their order.
- A family is refused if someone is their own ancestor or has two birth mothers or fathers, or if no
  choice of its dates is in order: each parent born before their child, nothing in a life before its
  birth, and nothing after today. Where several dates clash, the refusal names one link among them.
- A saved case can be read even if its dates clash, an event is contradicted or a parent is too young.
  But its screenings get that refusal, and so does any change that leaves one of those flaws. If no one
  change mends it, it has to be opened afresh.
- Cases are numbered in order across all clients, so a client can tell roughly how many there are.
- A replaced token starts no new request. One whose body is still on its way may be done if that
  arrives within about three seconds, and otherwise gets 503. But it never gets the account's token.
- A token's replacement ignores an `idempotency-key`. Whoever loses the reply has to ask the admin.
- There's no limit on a client's rate of requests, or on their idempotency keys, which last a day.
- The limits are 30 rules for a country, 100 cases for an account, and 6 parents and 10 events for a
  person. A case has up to 200 people, 1000 records, 300 searches, 12 generations above the
  applicant and 500 lines, counting each way up to an ancestor once, and once more for each of their
  naturalizations.
