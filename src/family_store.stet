// Keeps a family in its five tables. Only a family that can be screened is ever saved.
import error
import sql { Row }
import server/db { Tx }
import ./access { FamilyRows, OtherFamilies, OwnFamily }
import ./checks
import ./dates { Span }
import ./elsewhere { RecordedBirth }
import ./family { Event, Family, Parentage, People, Person, Record, Residences, Search }
import ./names { Handle, Name }

data PersonRow is Row {
  handle: Handle,
  name: Name,
  born: Span,
  born_in: Handle,
  lived_in: Residences,
}

data ParentageRow is Row { child: Handle, parent: Handle, parentage: Parentage }
data EventRow is Row { person: Handle, handle: Handle, event: Event }
data RecordRow is Row { handle: Handle, record: Record }
data SearchRow is Row { handle: Handle, search: Search }

// Fails with 404 if there are no such rows, since every case has its applicant.
pub fn load(edit tx: Tx, rows: FamilyRows) -> Family {
  var family = Family { people: Map() }
  for row in tx.all<PersonRow>("select * from {rows.people} order by handle") {
    family.people[row.handle] = Person {
      name: row.name,
      born: row.born,
      born_in: row.born_in,
      lived_in: row.lived_in,
    }
  }

  if family.people.is_empty() { fail error.not_found() }

  for row in tx.all<ParentageRow>("select * from {rows.parentages} order by parent") {
    family.people[row.child].parents[row.parent] = row.parentage
  }

  for row in tx.all<EventRow>("select * from {rows.events} order by handle") {
    family.people[row.person].events[row.handle] = row.event
  }

  for row in tx.all<RecordRow>("select * from {rows.records} order by handle") {
    family.records[row.handle] = row.record
  }

  for row in tx.all<SearchRow>("select * from {rows.searches} order by handle") {
    family.searches[row.handle] = row.search
  }

  family
}

// The lateral join makes Postgres start from the names. Given an `exists`, it may start from every
// record, and search the names again for each.
pub fn recorded_births(edit tx: Tx, rows: OtherFamilies, names: [Name]) -> List<RecordedBirth> {
  tx.all<RecordedBirth>("""
    select case_id, name, born, born_in from {rows.people}
    cross join lateral (
      select 1 from {rows.records}
      where record.case_id = person.case_id and record.person = person.handle
        and record.kind = 'birth'
      limit 1) as certificate
    where name = any({names})
    """)
}

// Saves a new case's family, or fails with 422.
pub fn add(edit tx: Tx, rows: OwnFamily, family: Family) {
  check(family, saved: Map())
  insert(edit tx, rows, family)
}

// Edits a family, and writes the people, records and searches that differ. It fails with 422 if the
// result is refused. The whole family is read, so two changes that clash can't both commit.
pub fn change(edit tx: Tx, rows: OwnFamily, apply: fn(edit Family) fails error.Error) {
  before = load(edit tx, rows.read_only())
  var after = copy before
  apply(edit after)
  check(after, saved: before.people)
  update(edit tx, rows, before, after)
}

fn update(edit tx: Tx, rows: OwnFamily, before: Family, after: Family) {
  // No change hands one person's records or searches to their replacement.
  proved require not checks.hands_on_papers(after, before.people)

  delete(edit tx, rows, before.without(after))
  insert(edit tx, rows, after.without(before))
}

fn check(family: Family, saved: People) {
  claim if succeeds { not checks.has_too_young_parent(family.people) }
  claim if succeeds { not checks.hands_on_papers(family, saved) }

  checks.before_saving(family, saved, dates.today()) catch refusal { fail refusal.to_error() }
}

fn insert(edit tx: Tx, rows: OwnFamily, family: Family) {
  var people = List<PersonRow>(), parentages = List<ParentageRow>(), events = List<EventRow>()
  for id, person in family.people {
    people.push(PersonRow {
      handle: id,
      name: person.name,
      born: person.born,
      born_in: person.born_in,
      lived_in: person.lived_in,
    })

    parentages += person.parents.map((parent, parentage) => ParentageRow {
      child: id,
      parent,
      parentage,
    })

    events += person.events.map((handle, event) => EventRow { person: id, handle, event })
  }

  _ = tx.insert_all(rows.people, people)
  _ = tx.insert_all(rows.parentages, parentages)
  _ = tx.insert_all(rows.events, events)
  _ = tx.insert_all(rows.records, family.records.map((handle, record) => RecordRow {
    handle,
    record,
  }))

  _ = tx.insert_all(rows.searches, family.searches.map((handle, search) => SearchRow {
    handle,
    search,
  }))
}

fn delete(edit tx: Tx, rows: OwnFamily, family: Family) {
  people = family.people.keys()
  tx.execute("delete from {rows.people} where handle = any({people})")
  tx.execute("delete from {rows.parentages} where child = any({people})")
  tx.execute("delete from {rows.events} where person = any({people})")
  tx.execute("delete from {rows.records} where handle = any({family.records.keys()})")
  tx.execute("delete from {rows.searches} where handle = any({family.searches.keys()})")
}
