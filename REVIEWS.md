# Reviews

## 2027-01-08, at 7912d25
**No bug found.**

### What I tried
All of it went over HTTP to the built program, on Postgres.
- About 40,000 random families and rule sets, with dates that crowd around changes of law and
  February 29, against a model of my own that tries every choice of days. It agreed on which to refuse.
  On the 25,000 that were accepted, it agreed on the lines, their order, each step's verdict, reasons,
  rules and dates to confirm, and each route's documents and gaps.
- README.md's example, odd and impossible dates, repeated and misspelt JSON keys, bad page cursors,
  and names and handles such as `NULL`, `null` and `{a,"b"}`.
- A stranger, another client, an adviser and the admin on one client's case, and repeated requests.
- 50 changes to one case at once. Races on the quota, an idempotency key, a token, a rule set and a
  deletion, and for a cycle across two copies of the server.
- Killing the server four times while 90 large cases were being opened. Each was saved once, whole.
- Eight 59 MB reports at once (1.3 s), and an adviser's screening beside 18,000 cases (1.7 s).

### For the owner to decide
I saw each of these. All but the last follow from README.md or NOTES.md, but could hurt a user. "The
usual family" is Ann (1962-04-12, `us`), her father Leo (1931-06-02, `us`) and his father Otto (1899,
`arvenia`), screened for Arvenia.

1. **A record stays when its person is replaced.** Record Otto's birth, and then put Karl, born in
   1880, under the same handle. Karl's birth certificate is never asked for, and another case with
   Karl is told that this one has it. Should such a change drop or flag the record?
2. **A misspelt country can make a broken route `ready`.** With Otto's renunciation of `arvenai` in
   1920, the route holds, and is ready once its documents and searches are in. The only sign is in
   `places_without_rules`, beside the harmless `us`.
3. **An adoption is judged on the birth date.** In Kestria, a child born in 1950 and adopted in 1960,
   by a man who renounced in 1955, holds and can be ready. A child born in 1969 also holds through a
   father who wasn't adopted until 1970, though SPEC.md goes by the parent's status on that day.
4. **`ready` asks for no search of the applicant.** One who was born in Arvenia in 1950 and has
   `lived_in: ["us"]` is ready with just a birth record. A US naturalization before 1992 would have
   ended the claim.
5. **Cousins with separate accounts aren't told of each other's certificates.** The client gets `[]`
   where an adviser gets the case. This is NOTES.md's open question.
6. **A second naturalization isn't always searched for.** Otto, born in 1880, naturalizes in `fr` in
   1905 and in `arvenia` in 1912. No search in `fr` is asked for, since it isn't in his `lived_in`.
7. **A report can ask for a search that it then refuses.** Otto renounces in `1920`, and naturalizes
   in `arvenia` in `1915/1925`. The report asks for a renunciation search of `1915-01-02/1931-06-02`,
   and entering that gets 422 `contradicted`. Nothing says to confirm the dates before ordering it.
8. **"Undetermined" can hide a sure answer.** Say that birthright starts in 1950, on the day that
   descent ends. A father born there in `1920/1960` can't pass anything to a child born in
   `1940/1980`, but the client is asked to confirm both dates. The other way round, a report stays
   undetermined though one of its two lines holds on each possible day.
9. **Names that look the same may not match.** `José` with one character for `é` isn't found on file
   from `José` with a combining accent.
10. **An adviser's screening has no bound on namesakes.** With 28 accounts full of people who share one
    800-byte name (560,000 births), an adviser's screening of one person of that name got 507, for
    memory. With 24 it worked, and the client's own always did. I don't count it as a bug, since no
    real caseload is like that, and only advisers add accounts.

## 2027-01-08, a second review, at 27a1f10
**No bug found.**

### What I tried
I looked where the first review didn't, again over HTTP to the built program, on Postgres.
- About 11,000 random puts and deletes of people, records and searches. After each, the case read back
  as my model had it, and was accepted or refused, and screened, just like the same family opened
  afresh. `on_file_elsewhere` matched my model, for the client and for an adviser.
- About 10,000 cuts of the database's connections in mid-request, and an outage. No change was half
  saved, no report was wrong, no retried case was opened twice, and the server recovered.
- Upgrading data that the build at beb7797 saved, running beside the one at fcf363c and going back to
  it, and starting four copies at once on an empty database.
- Idempotency keys across accounts, paths, bodies and a replaced token. Paging through over 200
  countries, accounts and cases. Odd paths, the edges of a rule's fields, and tokens in the log.
- 128 clients editing their own cases at once, the largest cases on stale table statistics, and 24
  callers who never read their 56 MB reports. With `STET_MEMORY=512M`, one of the largest reports works,
  but four at once got 503, and most of 32 got 500. Ordinary 200-person reports all worked there.

### For the owner to decide
I saw each of these. None goes against SPEC.md, README.md or NOTES.md, but each could hurt a user.
The numbers and "the usual family" carry on from above.

11. **A country with no `birthright` tells even its own natives `broken`.** Enter one rule that passes
    through both parents, with `birthright: false`. With Ann, Leo and Otto all born there, each line
    breaks at `no_birthright`, for certain. Can a client have a way to say that Otto was a citizen?
12. **Parents who aren't entered give a sure `broken`.** A child born in `us` in 2020, to a father born
    in Arvenia in 1995, is broken and is asked for nothing. Add his father, born there in 1965, and the
    claim holds. Nothing in the first report says that going further back could help.
13. **An adviser can outlast their dismissal.** One can add another adviser, even one named `admin`,
    and keep its token. After the admin replaces their own, that one still reads clients' cases.
    `GET /accounts` doesn't say who added an account, and none can be removed.
14. **Correcting a name can erase a loss.** The usual family is ready. Adding Otto's naturalization in
    `canada` in 1920 breaks it. Then put Otto with a corrected name, from an older copy with no `events`.
    That gets 204, even with a false `if-match`, and the case is ready again.
15. **A route can be `ready` though its own search rules it out.** Otto is born in `fr` in 1899, and
    naturalizes in `arvenia` in `1890/1920`. A search that found no such naturalization in `1899/1931`
    is accepted, and the route holds. With the event in `1899/1920`, it gets 422 `contradicted`.
16. **A country that the case points to may not be searched.** Otto renounces `canada` in 1925, so he
    had its citizenship before Leo's birth. Or he has another son, born there in 1925. Either case gets
    to `ready` with no search in `canada`.
17. **A slip in the date of someone who isn't linked can break a claim.** A father born in `us` in
    `1940/1950`, to a mother born in Arvenia, is undetermined. Add the applicant's sister with `1947`
    for `1974`, and it's broken for certain. The report shows his narrowed date, but not that she
    caused it.
18. **Dates only have to be in order.** With Otto born on 1931-06-01, a day before his son, the route
    holds, and two days of searches for him are enough.
19. **Any adviser can delete a country for good,** and its rules aren't kept. Its screenings then get
    the same 404 as a case that doesn't exist.
20. **`/healthz` answers 200 while the database can't be reached,** and clients get 503.
21. **An old case with two separate clashes can't be mended.** I saved one with the build at beb7797.
    Correcting either date gets 422 for the other, and so does deleting a person or a record.
22. **A token's replacement can lock its holder out.** If the database's connection is cut as it
    commits, `POST /token` gets 503, "it may have been done", and the old token may then get 401.
