# Citizenship by Descent Screener
People often ask whether an ancestor gives them a claim to another citizenship. This HTTP service,
which keeps its data in Postgres, helps an adviser to answer them. The adviser enters a country's
rules, with the date on which each came into force. A client opens a *case*, which holds the family of
one *applicant* and the papers that they have so far. A *screening* tests that case against one
country's rules, and gives a *report* of where the claim stands and which papers are still needed.

A *line* is one way that the citizenship could have come down to the applicant. It starts with
someone's birth or naturalization in the country, and goes from parent to child, one *step* at a time.
A line *holds* if every step passes, and is *broken* if one can't. Otherwise it hangs on an uncertain
date, and is *undetermined*. One line that holds is enough for a claim. A *route* is the report's
account of one line, and it's *live* if it isn't broken.

There are two kinds of papers. A *record* is a document that proves that something happened, such as
a birth certificate. A *search* is an archive's certificate that something didn't, such as an ancestor
giving up the citizenship. A route is *ready* if it holds and lacks neither kind.

## Running it
You need Stet and Postgres, and the example uses curl and Python 3. Build the service and start it:
```sh
stet build
export ADMIN_TOKEN=choose-a-long-random-secret
kit/bin/with-database tmp/main
```
That listens on 127.0.0.1:8080 (`HOST`, `PORT`), beside a development database. In production, run
the program itself, with `DATABASE_URL` set, and `HOSTS` listing the names that it answers to.
`ADMIN_TOKEN` signs in the admin, who is the first adviser. Three fictional countries are there from
the start: `arvenia`, `kestria` and `tolmark`.

## Screening a family
Ann's grandfather Otto was born in Arvenia. He became an American at some time in 1931, the year in
which her father Leo was born. In another shell, use the admin's token to give Ann an account. Then
open her case, and screen it for Arvenia:
```sh
api() { curl -s "localhost:8080$2" -X "$1" -H "authorization: Bearer $token" \
  -H 'content-type: application/json' ${3:+-d "$3"}; }
field() { python3 -c 'import json, sys; print(json.load(sys.stdin)[sys.argv[1]])' "$1"; }

token=choose-a-long-random-secret
token=$(api POST /accounts '{"name": "Ann", "role": "client"}' | field token)

id=$(api POST /cases '{"people": {
  "applicant": {"name": "Ann", "born": "1962-04-12", "born_in": "us",
    "parents": {"dad": {"role": "father"}}},
  "dad": {"name": "Leo", "born": "1931-06-02", "born_in": "us",
    "parents": {"grandpa": {"role": "father"}}},
  "grandpa": {"name": "Otto", "born": "1899", "born_in": "arvenia",
    "events": {"oath": {"kind": "naturalization", "country": "us", "date": "1931"}}}}}' | field id)
api GET /cases/$id/screenings/arvenia | python3 -m json.tool
```
This is the part of the report that matters, with `…` where the rest is left out:
```text
{
  "outcome": "undetermined",
  "undetermined": [{
    "line": ["grandpa", "dad", "applicant"],
    "steps": [
      …
      {"kind": "descent", "person": "dad", "parent": "grandpa", "date": "1931-06-02",
       "rules": ["civil-code"], "verdict": "undetermined",
       "obstacles": [{"reason": "lost_by_foreign_naturalization", "is_certain": false,
                      "event": "oath", "date": "1931", "rule": "civil-code"}],
       "dates_to_confirm": [{"kind": "naturalization", "person": "grandpa", "event": "oath"}]},
      …
    ], …
  }],
  "documents_needed": [
    {"kind": "birth", "person": "grandpa"},
    {"kind": "naturalization", "person": "grandpa", "event": "oath"},
    {"kind": "birth", "person": "dad"},
    {"kind": "birth", "person": "applicant"}],
  "searches_needed": [
    {"person": "dad", "kind": "renunciation", "country": "arvenia", "gaps": ["1931-06-02/1962-04-12"]},
    {"person": "grandpa", "kind": "renunciation", "country": "arvenia", "gaps": ["1899-01-01/1931-06-02"]}],
  "ready": false, …
}
```
Otto's oath ended his Arvenian citizenship, so the line holds only if he took it after Leo's birth.
Ann also needs four documents, and two searches to show that neither man had renounced. She finds
Otto's certificate, which is dated in November, so she corrects the date and enters the record:
```sh
api PUT /cases/$id/people/grandpa '{"name": "Otto", "born": "1899", "born_in": "arvenia",
  "events": {"oath": {"kind": "naturalization", "country": "us", "date": "1931-11-09"}}}'
api PUT /cases/$id/records/oath '{"description": "Certificate of naturalization",
  "proves": {"kind": "naturalization", "person": "grandpa", "event": "oath"}}'
api GET /cases/$id/screenings/arvenia | field outcome
```
That prints `holds`. The route is now under `promising`, and will be ready once she has entered the
three birth records and the two searches.

## API
| Request | Who | What |
|-|-|-|
| `POST /accounts`, `GET /accounts` | Adviser | Adds a `client`, and shows its token once; lists the accounts. Only the admin can add an `adviser` |
| `POST /accounts/:id/token` | Admin | Replaces another account's token |
| `POST /token` | Signed in, except the admin | Replaces the caller's own token, and shows the new `token` once |
| `GET /countries`, `GET /countries/:code` | Signed in | Lists the countries; shows one's rules |
| `PUT`, `DELETE /countries/:code` | Adviser | Enters or replaces all of its rules; removes it |
| `POST /cases` | Signed in | Opens a case, from `people` and any `records` and `searches` |
| `GET /cases`, `GET /cases/:id` | Owner, adviser | Lists the cases; shows one |
| `DELETE /cases/:id` | Owner | Removes it |
| `PUT`, `DELETE /cases/:id/people/:handle` | Owner | Adds, corrects or replaces one person, with their parents and events; removes them, with their links, records and searches |
| `PUT`, `DELETE /cases/:id/records/:handle` | Owner | Replaces or removes one record |
| `PUT`, `DELETE /cases/:id/searches/:handle` | Owner | Replaces or removes one search |
| `GET /cases/:id/screenings/:country` | Owner, adviser | The report, from the present facts and rules |

A list has `items`, and a `next` to pass as `?after=`. Opening a case can be retried safely with an
`idempotency-key` header.

### Tokens
Others can still act as a client: the admin, who can get a new token for their account at any time,
and whoever added the account, until its token is replaced. So call `POST /token` as soon as you're
given your first one. A token is good for one such call, and any other gets 401. Any other write
that the old token had already begun may still finish, within about three seconds.

To dismiss an adviser, the admin replaces their token, and that of any other account whose token they
may hold. Nothing records who added an account, so look through `GET /accounts`.

## What you send
- **A handle** names a country, a rule, a person, an event, a record or a search, in up to 40 of
  `a-z`, `0-9` and `-`. The person called `applicant` is the one who's screened.
- **A date** in a case is `1921-03-04`, `1921-03`, `1921` or a range such as `1919/1923-06`.
- **A person** has a `name`, and was `born` on a date and `born_in` a place. They may have `parents`,
  `events`, and `lived_in`, which is a list of up to five places.
- **A parent** has a `role`, which is `mother` or `father`, and an `adopted` date if they're adoptive.
- **An event** has a `kind`, which is `naturalization` or `renunciation`, a `country` and a `date`.
- **A record** has a `description`, and `proves` a fact, which has a `kind` and a `person`. That's all
  for a `birth`. An `adoption` also names the `parent`, and a `naturalization` or a `renunciation`
  names the `event`. A record is the client's word, and nothing is uploaded or verified.
- **A search** has a `description`, and certifies that a `person` had no event of its `kind` in a
  `country`, on any day that it `covers`. It may start before their birth.
- **A country** has a `name` and its `rules`. Each rule is in force from `starts_on` until the next
  one starts, and the first has no start. `birthright` says whether a birth in the country is enough.
  Without `adopted_before_age`, nothing passes by adoption, and without `max_generations_abroad`,
  there's no limit. An adviser enters a country like this:
```sh
token=choose-a-long-random-secret
api PUT /countries/veldra '{"name": "Veldra", "rules": [
  {"name": "old-code", "birthright": true, "passes_through": ["father"],
   "lost_by": ["foreign_naturalization"]},
  {"name": "equal-act", "starts_on": "1948-01-01", "birthright": true,
   "passes_through": ["mother", "father"], "adopted_before_age": 18,
   "max_generations_abroad": 3, "lost_by": ["renunciation"]}]}'
```

## What's refused
Whenever a case is opened or changed, its whole family is checked. One that's too large or can't be
true gets 422, with a `code` and the `field` at fault, and nothing is saved. The checks are made in
this order, and you're told of the first that fails.

| Code | When you get it |
|-|-|
| `too_many_people`, `too_many_records`, `too_many_searches` | The case has over 200 people, 1000 records or 300 searches. |
| `no_applicant` | Nobody is called `applicant`. |
| `own_ancestor`, `unknown_parent`, `second_birth_parent` | Someone is their own ancestor, has a parent who isn't in the case, or has two mothers or two fathers by birth. |
| `in_future`, `before_birth`, `parent_not_older` | No choice of the family's days is *in order*, which means that nothing is after today, nothing happens to anyone before their birth, and each parent is born before their child. |
| `unknown_fact` | A record proves something that isn't in the case, as when a change removes its event or adoption. |
| `unknown_person`, `in_future` | A search is of someone who isn't in the case, or passes today. |
| `contradicted` | Searches for an event cover every day that was given for it. |
| `too_many_lines`, `too_many_generations` | There are over 500 lines, or over 12 generations above the applicant. Each way up to an ancestor counts as a line, and as one more for each of their naturalizations. |
| `contradicted` | Searches for an event cover every day that the family's other dates, and today's, leave possible for it. |
| `parent_too_young` | A birth parent is under 10 at their child's birth, on every pair of days given for those two. |
| `different_person` | A put would replace someone whom a record or a search names, even as the parent in an adoption. |

Putting a person replaces them if the `name` differs at all, and the old and new birth dates, as given,
share no day. Anything else is a correction, so changing the name and the date one at a time keeps the
records and searches.

You get 400 for more than 6 parents or 10 events for a person, or 30 rules for a country. You get 409
for more than 100 cases in an account.

## What comes back
A screening first *narrows* each range of dates, by dropping the days that can't be in order. Everyone
in the case counts, so a sister's birth bounds her father's, but a parent's minimum age narrows
nothing. Each line is judged on the days that are left, and the report shows just those. The case
keeps the range that was given.

An adoption is judged on the child's birth date, though many real laws use the adoption's. Its own day
only decides whether the child was young enough. So an adopter who renounced between the birth and the
adoption still passes the citizenship on, and one who was naturalized in between doesn't.

- **A report** has an `outcome`, which is `holds`, `undetermined` or `broken`, and lists its routes
  under `promising`, `undetermined` and `broken`. Two undetermined lines never make a sure claim, even
  if one or the other holds on every day. The report is `ready` if some route is.
- **A route** has its `line` of people, its `outcome`, its `steps`, whether it's `ready` and, if it's
  broken, the step that it `breaks_at`.
- **A step** has the `rules` in force, a `verdict`, `dates_to_confirm` and `obstacles`, each with a
  `reason` and whether it `is_certain`. The reasons are `no_tie_to_country`, `no_birthright`,
  `parent_cannot_pass`, `parent_not_yet_citizen`, `generation_limit`, `adoption_not_recognized`,
  `adopted_too_late`, `lost_by_foreign_naturalization` and `lost_by_renunciation`.
- **`documents_needed`** has the facts that lack a record, and **`searches_needed`** has the searches
  that are still to be made. Each route has its own, and the report's unite them.
- **`places_without_rules`** has each birthplace, place lived in or event's country, of the applicant
  or an ancestor, that isn't the code of a country entered now. Any place is accepted, so look here
  for a slip such as `arvenai` beside the usual `us`.
- **`not_linked`** has each person who's neither the applicant nor their ancestor by birth or adoption.
- **`on_file_elsewhere`** has the needed births that are on record in another case.

Every report has those last three lists, in byte order and with no repeats.

### Searches
A line is judged as if nothing happened but the events that are entered. An application has to show
that no ancestor had lost the citizenship by their child's birth, so a live route needs these for each
person on it but the applicant:
- It needs a renunciation search in the screened country.
- It needs a naturalization search in each place that they `lived_in` and in the country of each of
  their events, even if they were born there, and in their child's birthplace if it isn't their own.
  That leaves out the screened country, and any where their naturalization is entered, even on a day
  when it was no loss. But someone who regained the citizenship could have naturalized abroad again.
  So if their naturalization starts the route, another of theirs leaves no place out if its latest
  possible day is on or before that one's earliest.

The days run from the ancestor's birth, or from the day after a naturalization that starts the route,
through the child's birth. Uncertain dates give the earliest start and the latest end that are still
possible. Only days when the rule in force makes that act a loss count.

`searches_needed` has the `person`, `kind` and `country` of each search with days that aren't covered
yet, in byte order. Those days are its `gaps`.

### Births on file elsewhere
A relative's case may already have a birth certificate that yours needs. `on_file_elsewhere` has an
entry for each birth in the report's `documents_needed` that's on record in another case, such as
`{"person": "grandpa", "cases": [2, 7]}`. `person` is their handle in the screened case, and entries
are in its byte order. `cases` has the lowest five of those cases' numbers, ascending.

Two people are the same if their `name` and `born_in` are exactly equal, and their birth dates, as
given, share a day. Their handles needn't match, and the other needn't be linked to an applicant.

The list changes nothing else in the report: a document is needed until your own case has its record.
It has these limits:
- It draws on the cases that the caller can read. So a client is told only of their own other cases,
  and never of another client's. An adviser is told of everyone's.
- A name that's spelled differently isn't found, even `otto` for `Otto`.
- A namesake may be found, so check the certificate before you count on it.
- Other kinds of document, and searches, aren't looked for.

## Limits
- Where a line breaks at `no_birthright`, entering earlier ancestors may turn up a route that holds.
  The report doesn't suggest it.
- Putting a person drops any event that's left out, so send all of theirs each time.
- While an event's date is uncertain, a report may ask for a search that would be refused as
  `contradicted`. Confirm the date first.
- A search never narrows an event's date. If yours rules out part of one, correct that date yourself.
- A country that nobody entered for an ancestor isn't searched, so fill in `lived_in`.
- An entered naturalization leaves its country unsearched, even after a renunciation there.
- An earlier version may have saved a case whose dates clash, whose searches contradict an event, or
  in which a parent is too young. It can be read, but its screenings get that refusal, and so does any
  change that leaves one of those flaws. A saved case that no one change mends has to be opened afresh.
- No account can be removed, and a deleted country's rules are gone for good.
- `/healthz` doesn't check the database.
- There's no rate limit. Put one in front of the service unless you trust everyone who can reach it.

## What's proved, and what's only tested
What's proved holds for every input, and `stet prove --thorough` checks it. What's only tested has been
tried on examples and on random inputs, which `stet test --thorough --scripts` runs.

### Proved of dates and outcomes
- Narrowing keeps every choice of days that's in order, and refuses no family that has one. It adds
  no day, and changes nothing but dates.
- Each step from parent to child is judged by the rule in force on the child's birth date, and the
  parent's status on that day. Someone whose adoption counts is taken as a citizen from birth.
- A line holds exactly when it would on every combination of the days that are left, and is broken
  exactly when it would on none. The same goes for each step. So a family whose dates are all exact
  has no undetermined line.
- An undetermined line could really fail, and each of its steps could really pass, on days that are
  in order. But its steps may be unable to pass together, so it may have no chance of holding.
- The report holds exactly when some line does, and is broken exactly when all are. No record or
  search changes an outcome.

### Proved of routes and documents
- Each birth or naturalization in the country, of the applicant or an ancestor, has one route for
  each way down to the applicant. Each branch with neither has one too, and there are no others.
- Each route is listed under its outcome. It has a step for each parent and child, which shows those
  two and the child's birth date. A broken route stops at the first step that can't pass.
- A live route asks for just the documents that it rests on and that aren't on record, and a broken
  one for none. The report asks for just those that its routes do.

### Proved of searches
- A live route's gaps are just the days that "Searches" above calls for and that no matching search
  covers. A broken route has none, and the report's are just its routes'. Entries are sorted and never
  empty or repeated, and gaps are unbroken runs, earliest first.
- If one event that nobody entered could break a live route, its day is covered by a search or is in
  that route's gaps. This is only for an ancestor with fewer than 10 events, and a country that's to
  be searched for them. So it leaves out the applicant's own events, a country that nobody entered,
  and a country that isn't searched because a naturalization there is already entered.
- A route is `ready` exactly when it holds and needs no document or search, and the report is when
  some route is.
- Adding a search never adds a day to a route's gaps, or stops it from being ready.
- The check on searches refuses exactly when one is of an unknown person, passes today or helps to
  cover every day of a matching event. That each save runs this check, on the narrowed days too, is
  only tested.
- The server makes no report on a family with an event whose days are all covered by matching searches.
  That those are just its possible days is only tested.

### Proved of refusals
- A family with a birth parent who's too young gets no report, and fails the check that's made before
  a save. That each save makes this check is only tested. No other family fails the test of age.
- No change that's written to a case replaces someone whom a record or a search still names, and the
  check for that refuses nothing else.

### Proved of the report's other lists
- Each of these three is sorted, and has no repeats.
- `places_without_rules` has just those places of the applicant and their ancestors that aren't
  entered countries. Finding which countries are entered is only tested.
- `not_linked` has just the people who are neither the applicant nor an ancestor.
- `on_file_elsewhere` has just the needed births that match one that was found on record, each with
  its lowest five cases. Finding those records, in just the other cases that the caller can read, is
  only tested.

### Where the proofs stop
- They follow the reading of SPEC.md that's given here and, for the finer rules, in NOTES.md. It's
  written out in src/specs/, where transmission.stet says when a line holds, screening.stet what a
  route has to show, and searches.stet what to search.
- They take the client's word for each fact, record and search. A record still counts after its
  person's name or birth date is corrected.
- They start from a family and rules that have been loaded and accepted, and end before the report is
  written as JSON. They don't say that a screening finishes, without a panic or running out of memory.

### Only tested
- Each verdict has the right reasons and rules, and says rightly whether each reason is certain. The
  dates to confirm are enough, and each of them matters. The routes come in the right order. For all of
  these, random families' reports are compared with a slow model that tries every date.
- A family is refused if no choice of its days is in order. Each step's verdict, and each line's
  outcome, is the one for just the days that are in order. These are compared with the model too.
- Removing the people who aren't linked leaves the rest of a report as it was, where their dates narrow
  nobody else's.
- `lived_in` changes no outcome, step or document, and searches change no step's reasons.
- A case is listed as having a birth on file only while it has that record, and never to another
  client. The dates compared are those that were given, and the list changes nothing else in the report.
- Dates are read correctly, and a family gets the other refusals, in the order that's given above.
- Cases are stored faithfully, even with retries or changes made at the same time, and those that
  earlier versions saved still open. A screening's reply is the proved report on the narrowed family.
- Only a case's owner changes it, and no reply to another client depends on who is in it. Only advisers
  change the rules, and only the admin makes an adviser.
- Only an account's holder and the admin replace its token, and a token is good for one replacement,
  even if several requests race.
- Requests don't make the server fail. One test sends generated ones, and test/largest.py sends the
  largest rule set and case that are allowed, and fills one account with namesakes. An adviser's
  screening can still run out of memory, with 507, beside half a million namesakes on record.

Two things are also checked as the service runs. A family is checked whole before each save, and a
country's rules have to cover every day once, whenever they're entered or loaded.
