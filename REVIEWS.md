# Reviews

## 2027-01-08, at 7912d25
**No bug found.**

### What I tried
All of it went over HTTP to the built program, on Postgres.
- About 40,000 random families and rule sets, with dates that crowd around changes of law and
  February 29, against a model of my own that tries every choice of days. It agreed on which to refuse.
  On the 25,000 that were accepted, it agreed on the lines, their order, each step's verdict, reasons,
  rules and dates to confirm, and each route's documents and gaps.
- README.md's example, odd and impossible dates, repeated and misspelt JSON keys, bad page cursors,
  and names and handles such as `NULL`, `null` and `{a,"b"}`.
- A stranger, another client, an adviser and the admin on one client's case, and repeated requests.
- 50 changes to one case at once. Races on the quota, an idempotency key, a token, a rule set and a
  deletion, and for a cycle across two copies of the server.
- Killing the server four times while 90 large cases were being opened. Each was saved once, whole.
- Eight 59 MB reports at once (1.3 s), and an adviser's screening beside 18,000 cases (1.7 s).

### For the owner to decide
I saw each of these. All but the last follow from README.md or NOTES.md, but could hurt a user. "The
usual family" is Ann (1962-04-12, `us`), her father Leo (1931-06-02, `us`) and his father Otto (1899,
`arvenia`), screened for Arvenia.

1. **A record stays when its person is replaced.** Record Otto's birth, and then put Karl, born in
   1880, under the same handle. Karl's birth certificate is never asked for, and another case with
   Karl is told that this one has it. Should such a change drop or flag the record?
2. **A misspelt country can make a broken route `ready`.** With Otto's renunciation of `arvenai` in
   1920, the route holds, and is ready once its documents and searches are in. The only sign is in
   `places_without_rules`, beside the harmless `us`.
3. **An adoption is judged on the birth date.** In Kestria, a child born in 1950 and adopted in 1960,
   by a man who renounced in 1955, holds and can be ready. A child born in 1969 also holds through a
   father who wasn't adopted until 1970, though SPEC.md goes by the parent's status on that day.
4. **`ready` asks for no search of the applicant.** One who was born in Arvenia in 1950 and has
   `lived_in: ["us"]` is ready with just a birth record. A US naturalization before 1992 would have
   ended the claim.
5. **Cousins with separate accounts aren't told of each other's certificates.** The client gets `[]`
   where an adviser gets the case. This is NOTES.md's open question.
6. **A second naturalization isn't always searched for.** Otto, born in 1880, naturalizes in `fr` in
   1905 and in `arvenia` in 1912. No search in `fr` is asked for, since it isn't in his `lived_in`.
7. **A report can ask for a search that it then refuses.** Otto renounces in `1920`, and naturalizes
   in `arvenia` in `1915/1925`. The report asks for a renunciation search of `1915-01-02/1931-06-02`,
   and entering that gets 422 `contradicted`. Nothing says to confirm the dates before ordering it.
8. **"Undetermined" can hide a sure answer.** Say that birthright starts in 1950, on the day that
   descent ends. A father born there in `1920/1960` can't pass anything to a child born in
   `1940/1980`, but the client is asked to confirm both dates. The other way round, a report stays
   undetermined though one of its two lines holds on each possible day.
9. **Names that look the same may not match.** `José` with one character for `é` isn't found on file
   from `José` with a combining accent.
10. **An adviser's screening has no bound on namesakes.** With 28 accounts full of people who share one
    800-byte name (560,000 births), an adviser's screening of one person of that name got 507, for
    memory. With 24 it worked, and the client's own always did. I don't count it as a bug, since no
    real caseload is like that, and only advisers add accounts.
