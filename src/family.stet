// What a client says about their family.
part chronology, proofs/chronology, specs/chronology, specs/family

import json { Json }
import sql { Row }
import ./dates { Day, Span }
import ./law { ParentRole }
import ./names { Handle, Name }
import ./refusals { Flaw, Refusal }

// The person whose claim is screened.
pub const applicant: Handle = "applicant"

pub data Family is Json { people: People, records: Records = Map(), searches: Searches = Map() }

pub type People = Map<Handle, Person>
pub type Records = Map<Handle, Record>
pub type Searches = Map<Handle, Search>

pub data Person is Json {
  name: Name,
  born: Span,
  born_in: Handle,
  lived_in: Residences = [],
  parents: Parents = Map(),
  events: Events = Map(),
}

pub type Residences = List<Handle> where it.size <= 5, "can't have more than 5 places"
pub type Parents = Map<Handle, Parentage> where it.size <= 6, "can't have more than 6 parents"
pub type Events = Map<Handle, Event> where it.size <= 10, "can't have more than 10 events"

// It's a parent by birth unless there's a date of adoption.
pub data Parentage is Json, Row { role: ParentRole, adopted: Span? = none }

pub type EventKind = naturalization | renunciation
pub EventKind is Json, Row

// Someone took a country's citizenship, or gave it up.
pub data Event is Json, Row { kind: EventKind, country: Handle, date: Span }

pub type FactKind = birth | adoption | naturalization | renunciation
pub FactKind is Json, Row

// Something that has a date, and that a document can prove. An adoption also names the parent, and
// a naturalization or a renunciation names the event.
pub data Fact is Json, Row {
  kind: FactKind,
  person: Handle,
  parent: Handle? = none,
  event: Handle? = none,
}

// A document that the client holds.
pub data Record is Json, Row { proves: Fact, description: Name }

pub fn Record.names(self, id: Handle) -> Bool { @proves.person == id or @proves.parent == id }

// A certificate that a search found no record of such an event, on any day that it covers.
pub data Search is Json, Row {
  person: Handle,
  kind: EventKind,
  country: Handle,
  description: Name,
  covers: Span,
}

pub fn birth_of(person: Handle) -> Fact { Fact { kind: :birth, person } }

pub fn adoption_of(person: Handle, parent: Handle) -> Fact {
  Fact { kind: :adoption, person, parent }
}

pub fn event_of(person: Handle, event: Handle, kind: EventKind) -> Fact {
  match kind {
    :naturalization => Fact { kind: :naturalization, person, event }
    :renunciation => Fact { kind: :renunciation, person, event }
  }
}

pub fn Person.places(self) -> List<Handle> {
  claim every place: Handle { result.has(place) == @has_place(place) }

  [@born_in] + @lived_in + @events.map((_, event) => event.country)
}

// Returns none if the family has no such fact.
pub fn Family.date_of(self, fact: Fact) -> Span? {
  person = try @people.get(fact.person)
  match fact.kind {
    :birth => if fact == birth_of(fact.person) { person.born } else { none }
    :adoption => {
      parent = try fact.parent
      parentage = try person.parents.get(parent)
      if fact == adoption_of(fact.person, parent) { parentage.adopted } else { none }
    }
    :naturalization | :renunciation => {
      id = try fact.event
      event = try person.events.get(id)
      if fact == event_of(fact.person, id, event.kind) { event.date } else { none }
    }
  }
}

// The people, records and searches that aren't just the same in the other family.
pub fn Family.without(self, other: Family) -> Family {
  var rest = copy self
  rest.people.retain((id, person) => other.people.get(id) != person)
  rest.records.retain((id, record) => other.records.get(id) != record)
  rest.searches.retain((id, search) => other.searches.get(id) != search)
  rest
}

// Removes them as anyone's parent too, and the records and searches that name them.
pub fn Family.remove_person(edit self, id: Handle) {
  @people.retain((other, _) => other != id)
  for _, edit child in @people { child.parents.retain((parent, _) => parent != id) }

  @records.retain((_, record) => not record.names(id))
  @searches.retain((_, search) => search.person != id)
}
