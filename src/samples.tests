// Short ways for tests to write the core's values.
import time { Date }
import ./dates { Day, Span }
import ./family { Event, EventKind, Family, Parentage, Person, Search, applicant }
import ./law { Country, LossCause, ParentRole, Rule, Rules }
import ./names { Handle }

pub fn span(text: Str) -> Span { Span.read(text) else panic("a test's date is valid") }

pub fn day(text: Str) -> Day { span(text).first }

// A rule under which citizenship always passes to a child by birth, and is never lost.
pub fn generous(name: Handle, starts_on: Str = "") -> Rule {
  Rule {
    name,
    starts_on: Date.parse(starts_on),
    birthright: true,
    passes_through: Set.of(ParentRole.all),
    lost_by: Set(),
  }
}

// Until 1948 only fathers pass it on, and naturalizing abroad ends it. From 1983 there's a limit
// on generations, adoption counts, and a birth in the country is no longer enough.
pub fn sample_law() -> Rules {
  [
    Rule {
      ..generous("old"),
      passes_through: Set.of([ParentRole.father]),
      lost_by: Set.of(LossCause.all),
    },
    generous("equal", "1948-01-01"),
    Rule {
      ..generous("new", "1983-07-01"),
      birthright: false,
      adopted_before_age: 18,
      max_generations_abroad: 2,
    },
  ]
}

pub fn veldra() -> Country {
  Country { code: "veldra", name: "Veldra", rules: sample_law() }
}

pub fn only_applicant(born: Str, born_in: Handle = "us") -> Family {
  Family { people: Map.of_pairs([(applicant, Person { name: "Ann", born: span(born), born_in })]) }
}

pub fn add_parent(
  edit family: Family,
  child: Handle,
  role: ParentRole,
  id: Handle,
  born: Str,
  born_in: Handle = "us",
  adopted: Str = "",
) {
  family.people[id] = Person { name: "Someone", born: span(born), born_in }
  link(edit family, child, role, id, adopted)
}

pub fn link(
  edit family: Family,
  child: Handle,
  role: ParentRole,
  parent: Handle,
  adopted: Str = "",
) {
  family.people[child].parents[parent] = Parentage { role, adopted: Span.read(adopted) }
}

// The event is called "oath-" and then the country.
pub fn naturalize(edit family: Family, person: Handle, country: Handle, date: Str) {
  event = Event { kind: :naturalization, country, date: span(date) }
  family.people[person].events["oath-{country}"] = event
}

pub fn search_of(person: Handle, kind: EventKind, country: Handle, covers: Str) -> Search {
  Search { person, kind, country, description: "No record found", covers: span(covers) }
}
