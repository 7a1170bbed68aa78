// A case is one applicant's family. Its client supplies it, and advisers can read it.
import error
import json { Json }
import sql { Row }
import server/db { Tx }
import server/http { Created, MaybeStaff, SignedIn }
import server/owned
import server/row
import server/verbs { Verbs }
import ./access { Identity }
import ./case_report { CaseReport }
import ./checks { has_too_young_parent }
import ./dates
import ./family { Family, Person, Record, Search }
import ./family_store
import ./names { Handle }

const max_cases = 100

pub fn add_routes(edit router: http.Router<Identity>) {
  router.with(http.Options { max_body: 3_000_000 }, whole_family => {
    whole_family.change("POST /cases", add_case)
  })

  router.read("GET /cases", list_cases)
  router.query("GET /cases/:id", show_case)
  router.change("DELETE /cases/:id", delete_case)
  router.change("PUT /cases/:id/people/:handle", put_person)
  router.change("DELETE /cases/:id/people/:handle", delete_person)
  router.change("PUT /cases/:id/records/:handle", put_record)
  router.change("DELETE /cases/:id/records/:handle", delete_record)
  router.change("PUT /cases/:id/searches/:handle", put_search)
  router.change("DELETE /cases/:id/searches/:handle", delete_search)

  // The largest reports are over 60 MB, and take nearly all of the default memory to write.
  router.with(http.Options { memory: 512 << 20 }, reports => {
    reports.read("GET /cases/:id/screenings/:country", screen_case)
  })
}

data NewCase is Json { id: Int }

fn add_case(client: SignedIn<Identity>, edit tx: Tx, family: Family) -> Created<NewCase> {
  cases = access.own_cases(client)
  if row.required(tx.one<Int>("select count(*) from {cases}")) >= max_cases {
    fail error.conflict("an account can't have more than {max_cases} cases", code: "too_many_cases")
  }

  id = row.required(
    tx.execute_one<Int>("insert into {cases} (opened_at) values (now()) returning id")
  )
  family_store.add(edit tx, access.own_family(client, id), family)
  Created(NewCase { id })
}

data CaseRow is Json, Row { id: Int, client_id: Int, opened_at: Moment }

fn list_cases(user: MaybeStaff<Identity>, paging: owned.Wanted<100>) -> db.Page<CaseRow> {
  db.page<CaseRow>(access.seen_cases(user), "id", paging.page())
}

fn show_case(user: MaybeStaff<Identity>, edit tx: Tx, id: Int) -> Family {
  family_store.load(edit tx, access.seen_family(user, id))
}

fn delete_case(client: SignedIn<Identity>, edit tx: Tx, id: Int) {
  tx.must_change("delete from {access.own_cases(client)} where id = {id}")
}

// A report isn't stored, so it always reflects the present facts and rules. A large one takes a
// while, so it's worked out after the database's connection has been given back.
fn screen_case(
  user: MaybeStaff<Identity>,
  request: http.Request,
  id: Int,
  country: Handle,
) -> http.Response {
  sources = db.snapshot(tx => case_report.load(edit tx, user, id, country))
  today = dates.today()
  http.json(200, request.compute(() => {
    claim if succeeds { not has_too_young_parent(sources.family.people) }

    report = CaseReport(sources, today) catch refusal { fail refusal.to_error() }
    json.encode(report)
  }))
}

// ## People, records and searches

fn put_person(client: SignedIn<Identity>, edit tx: Tx, id: Int, handle: Handle, person: Person) {
  family_store.change(
    edit tx,
    access.own_family(client, id),
    family => family.people[handle] = person,
  )
}

fn delete_person(client: SignedIn<Identity>, edit tx: Tx, id: Int, handle: Handle) {
  family_store.change(edit tx, access.own_family(client, id), family => {
    if not family.people.has(handle) { fail error.not_found() }
    family.remove_person(handle)
  })
}

fn put_record(client: SignedIn<Identity>, edit tx: Tx, id: Int, handle: Handle, record: Record) {
  family_store.change(
    edit tx,
    access.own_family(client, id),
    family => family.records[handle] = record,
  )
}

fn delete_record(client: SignedIn<Identity>, edit tx: Tx, id: Int, handle: Handle) {
  family_store.change(edit tx, access.own_family(client, id), family => {
    _ = error.found(family.records.swap_remove(handle))
  })
}

fn put_search(client: SignedIn<Identity>, edit tx: Tx, id: Int, handle: Handle, search: Search) {
  family_store.change(
    edit tx,
    access.own_family(client, id),
    family => family.searches[handle] = search,
  )
}

fn delete_search(client: SignedIn<Identity>, edit tx: Tx, id: Int, handle: Handle) {
  family_store.change(edit tx, access.own_family(client, id), family => {
    _ = error.found(family.searches.swap_remove(handle))
  })
}
