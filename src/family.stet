// What a client says about their family, and whether it could be true.
part chronology, replacement, proofs/chronology, specs/checks, specs/chronology, specs/family

import json { Json }
import sql { Row }
import ./coverage { Subject }
import ./dates { Day, Span, age }
import ./law { ParentRole }
import ./names { Handle, Name }
import ./refusals { Flaw, Refusal }
import ./runs { has_day }

// The person whose claim is screened.
pub const applicant: Handle = "applicant"

pub data Family is Json { people: People, records: Records = Map(), searches: Searches = Map() }

pub type People = Map<Handle, Person>
pub type Records = Map<Handle, Record>
pub type Searches = Map<Handle, Search>

const max_people = 200
const max_records = 1000
const max_searches = 300
const min_parent_age = 10

pub data Person is Json {
  name: Name,
  born: Span,
  born_in: Handle,
  lived_in: Residences = [],
  parents: Parents = Map(),
  events: Events = Map(),
}

pub type Residences = List<Handle> where it.size <= 5, "can't have more than 5 places"
pub type Parents = Map<Handle, Parentage> where it.size <= 6, "can't have more than 6 parents"
pub type Events = Map<Handle, Event> where it.size <= 10, "can't have more than 10 events"

// It's a parent by birth unless there's a date of adoption.
pub data Parentage is Json, Row { role: ParentRole, adopted: Span? = none }

pub type EventKind = naturalization | renunciation
pub EventKind is Json, Row

// Someone took a country's citizenship, or gave it up.
pub data Event is Json, Row { kind: EventKind, country: Handle, date: Span }

pub type FactKind = birth | adoption | naturalization | renunciation
pub FactKind is Json, Row

// Something that has a date, and that a document can prove. An adoption also names the parent, and
// a naturalization or a renunciation names the event.
pub data Fact is Json, Row {
  kind: FactKind,
  person: Handle,
  parent: Handle? = none,
  event: Handle? = none,
}

// A document that the client holds.
pub data Record is Json, Row { proves: Fact, description: Name }

fn Record.names(self, id: Handle) -> Bool { @proves.person == id or @proves.parent == id }

// A certificate that a search found no record of such an event, on any day that it covers.
pub data Search is Json, Row {
  person: Handle,
  kind: EventKind,
  country: Handle,
  description: Name,
  covers: Span,
}

pub fn birth_of(person: Handle) -> Fact { Fact { kind: :birth, person } }

pub fn adoption_of(person: Handle, parent: Handle) -> Fact {
  Fact { kind: :adoption, person, parent }
}

pub fn event_of(person: Handle, event: Handle, kind: EventKind) -> Fact {
  match kind {
    :naturalization => Fact { kind: :naturalization, person, event }
    :renunciation => Fact { kind: :renunciation, person, event }
  }
}

pub fn Person.places(self) -> List<Handle> {
  claim every place: Handle { result.has(place) == @has_place(place) }

  [@born_in] + @lived_in + @events.map((_, event) => event.country)
}

// Returns none if the family has no such fact.
pub fn Family.date_of(self, fact: Fact) -> Span? {
  person = try @people.get(fact.person)
  match fact.kind {
    :birth => if fact == birth_of(fact.person) { person.born } else { none }
    :adoption => {
      parent = try fact.parent
      parentage = try person.parents.get(parent)
      if fact == adoption_of(fact.person, parent) { parentage.adopted } else { none }
    }
    :naturalization | :renunciation => {
      id = try fact.event
      event = try person.events.get(id)
      if fact == event_of(fact.person, id, event.kind) { event.date } else { none }
    }
  }
}

// The people, records and searches that aren't just the same in the other family.
pub fn Family.without(self, other: Family) -> Family {
  var rest = copy self
  rest.people.retain((id, person) => other.people.get(id) != person)
  rest.records.retain((id, record) => other.records.get(id) != record)
  rest.searches.retain((id, search) => other.searches.get(id) != search)
  rest
}

// Removes them as anyone's parent too, and the records and searches that name them.
pub fn Family.remove_person(edit self, id: Handle) {
  @people.retain((other, _) => other != id)
  for _, edit child in @people { child.parents.retain((parent, _) => parent != id) }

  @records.retain((_, record) => not record.names(id))
  @searches.retain((_, search) => search.person != id)
}

// ## Families that are refused

// Returns the narrowed people, or fails with a Refusal. Uncertain dates are only refused if no
// choice of their days is in order.
pub fn Family.check(self, today: Day) -> People {
  if @people.size > max_people { fail Refusal { flaw: :too_many_people, field: "people" } }
  if @records.size > max_records { fail Refusal { flaw: :too_many_records, field: "records" } }
  if @searches.size > max_searches { fail Refusal { flaw: :too_many_searches, field: "searches" } }
  if not @people.has(applicant) { fail Refusal { flaw: :no_applicant, field: "people" } }

  for id, person in @people {
    if @is_own_ancestor(id) {
      fail Refusal { flaw: :own_ancestor, field: "people.{id}.parents" }
    }

    for parent, parentage in person.parents {
      if @flaw_in_parentage(person, parent, parentage) is some(flaw) {
        fail Refusal { flaw, field: "people.{id}.parents.{parent}" }
      }
    }
  }

  people = narrowed(@people, today)

  for id, record in @records {
    if @date_of(record.proves) is none {
      fail Refusal { flaw: :unknown_fact, field: "records.{id}" }
    }
  }

  @check_searches(today)
  people
}

// Fails with a Refusal. Earlier versions saved families without this check, so a screening makes it
// too.
pub fn Family.check_credible(self, narrowed_people: People) {
  claim fails == (has_contradiction(narrowed_people, @searches) or has_underage_parent(@people))

  check_events(narrowed_people, @searches)
  check_parent_ages(@people)  // This goes by the dates as they were given.
}

fn check_parent_ages(people: People) {
  claim fails == has_underage_parent(people)

  for id, child in people {
    for parent, parentage in child.parents {
      if parentage.adopted is none and is_too_young(people[parent].born, child.born) {
        fail Refusal { flaw: :parent_too_young, field: "people.{id}.parents.{parent}" }
      }
    }
  }
}

fn is_too_young(parent_born: Span, child_born: Span) -> Bool {
  claim result == is_always_under_ten(parent_born, child_born)

  age(parent_born.first, child_born.last) < min_parent_age
}

fn is_ruled_out(person: Handle, event: Event, searches: Searches) -> Bool {
  claim result == is_contradicted(person, event, searches)

  subject = Subject { person, kind: event.kind, country: event.country }
  left = subject.unsearched([event.date], searches)
  prove left.is_empty() or has_day(left, left[0].first)
  left.is_empty()
}

fn Family.check_searches(self, today: Day) {
  claim succeeds
    == ((every _, search in @searches {
      @people.has(search.person) and search.covers.last <= today
    })
      and every id, person in @people {
        every _, event in person.events { not is_contradicted(id, event, @searches) }
      })

  for id, search in @searches {
    if not @people.has(search.person) {
      fail Refusal { flaw: :unknown_person, field: "searches.{id}" }
    }

    if search.covers.last > today { fail Refusal { flaw: :in_future, field: "searches.{id}" } }
  }

  // `check_credible` would find these too, but this refusal has to come ahead of others.
  check_events(@people, @searches)
}

fn check_events(people: People, searches: Searches) {
  claim fails == has_contradiction(people, searches)

  for id, person in people {
    for name, event in person.events {
      if is_ruled_out(id, event, searches) {
        fail Refusal { flaw: :contradicted, field: "people.{id}.events.{name}" }
      }
    }
  }
}

fn Family.flaw_in_parentage(self, child: Person, id: Handle, parentage: Parentage) -> Flaw? {
  if not @people.has(id) { return :unknown_parent }
  if parentage.adopted is none and child.parents.count((_, other) => other == parentage) > 1 {
    :second_birth_parent
  } else {
    none
  }
}

// The order of births rules this out too, but would take a pass for each day of their ranges.
fn Family.is_own_ancestor(self, id: Handle) -> Bool {
  var seen = Set<Str>(), waiting: List<Str> = [id]
  while waiting.pop() is some(next) {
    person = @people.get(next) else continue
    for parent, _ in person.parents {
      if parent == id { return true }
      if seen.add(parent) { waiting.push(parent) }
    }
  }

  false
}
