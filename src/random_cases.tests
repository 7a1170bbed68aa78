// Random countries and families, small enough for the model to try all of their dates.
import random { Rng }
import time { Date }
import ./dates { Day, Span }
import ./family { Event, EventKind, Family, Parentage, Person, Record, Search }
import ./law { Country, LossCause, ParentRole, Rule }
import ./model { all_places, dated_facts, redate }
import ./names { Handle }

// Everything happens within a few days, or a year later, so that dates often tie or overlap.
fn some_day(edit rng: Rng, from: Int, choices: Int) -> Span {
  day = from + rng.below(choices)
  Span { first: day, last: day }
}

fn some_country(edit rng: Rng) -> Handle {
  if rng.below(2) == 0 { "veldra" } else { "us" }
}

pub fn random_country(edit rng: Rng, from: Int = 0) -> Country {
  rules = List.filled_by(1 + rng.below(4), at => Rule {
    name: "rule-{at}",
    starts_on: if at == 0 { none } else { Date.from_day_number(from + at * 4 + rng.below(4)) },
    birthright: rng.below(4) > 0,
    passes_through: Set.of(ParentRole.all.filter(_ => rng.below(6) > 0)),
    adopted_before_age: if rng.below(4) > 0 { 1 } else { none },
    max_generations_abroad: if rng.below(2) == 0 { rng.below(3) } else { none },
    lost_by: Set.of(LossCause.all.filter(_ => rng.below(3) > 0)),
  })

  Country { code: "veldra", name: "Veldra", rules }
}

pub fn random_family(edit rng: Rng) -> Family {
  ids: List<Handle> = ["applicant", "b", "c", "d", "e"]
  var family = Family { people: Map() }
  for at, id in ids {
    born = some_day(edit rng, 12 - 3 * at, 4)
    var person = Person { name: id, born, born_in: some_country(edit rng) }
    for parent in ids[at + 1..] {
      if rng.below(2) == 0 { continue }
      adopted = if rng.below(4) == 0 { some_day(edit rng, born.first + 363, 4) } else { none }
      person.parents[parent] = Parentage { role: ParentRole.all[rng.below(2)], adopted }
    }

    for number in 0..rng.below(3) {
      (kind, country) = (EventKind.all[rng.below(2)], some_country(edit rng))
      person.events["event-{number}"] = Event {
        kind,
        country,
        date: some_day(edit rng, born.first, 7),
      }
    }

    family.people[id] = person
  }

  facts = dated_facts(family)
  for _ in 0..4 {
    (fact, date) = facts[rng.below(facts.size)]
    redate(edit family, fact, date.first - rng.below(2), date.last + 1)
  }

  for at, (proves, _) in facts {
    if rng.below(3) == 0 {
      family.records["record-{at}"] = Record { proves, description: "A copy" }
    }
  }

  family
}

fn some_days(edit rng: Rng, from: Int, choices: Int) -> Span {
  first = from + rng.below(choices)
  Span { first, last: first + rng.below(4) }
}

// In a whole family, few uncertain dates meet in one step. Here they all do, around changes of law.
pub fn random_pair(edit rng: Rng) -> Family {
  var parent = Person { name: "b", born: some_day(edit rng, 0, 1), born_in: some_country(edit rng) }
  parent.events["oath"] = Event {
    kind: :naturalization,
    country: "veldra",
    date: some_days(edit rng, 3, 5),
  }

  parent.events["quit"] = Event {
    kind: :renunciation,
    country: "veldra",
    date: some_days(edit rng, 3, 8),
  }

  parent.events["left"] = Event {
    kind: :naturalization,
    country: "us",
    date: some_days(edit rng, 3, 8),
  }

  var child = Person { name: "a", born: some_days(edit rng, 5, 4), born_in: "us" }
  adopted = if rng.below(2) == 0 { some_days(edit rng, child.born.first + 362, 6) } else { none }
  child.parents["b"] = Parentage { role: :mother, adopted }
  Family { people: Map.of_pairs([("applicant", child), ("b", parent)]) }
}

fn random_search(edit rng: Rng, family: Family) -> Search {
  first = rng.below(16) - 2
  Search {
    person: family.people.keys()[rng.below(family.people.size)],
    kind: EventKind.all[rng.below(2)],
    country: some_country(edit rng),
    description: "No record",
    covers: Span { first, last: first + rng.below(8) },
  }
}

pub fn with_searches(edit rng: Rng, take family: Family) -> Family {
  for _, edit person in family.people {
    person.lived_in = List.filled_by(rng.below(3), _ => all_places[rng.below(all_places.size)])
  }

  for number in 0..rng.below(8 * family.people.size) {
    family.searches["search-{number}"] = random_search(edit rng, family)
  }

  family
}

// Three generations whose dates overlap each other's and today, so that few orders are possible.
pub fn crowded_family(edit rng: Rng, today: Day) -> Family {
  ids: List<Handle> = ["applicant", "b", "c"]
  var people = List<(Handle, Person)>()
  for at, id in ids {
    born = some_days(edit rng, today - 4 - at, 3)
    var person = Person { name: id, born, born_in: some_country(edit rng) }
    if ids.get(at + 1) is some(parent) {
      adopted = if rng.below(4) == 0 { some_days(edit rng, born.first - 1, 5) } else { none }
      person.parents[parent] = Parentage { role: ParentRole.all[rng.below(2)], adopted }
    }

    if rng.below(2) == 0 {
      (kind, country) = (EventKind.all[rng.below(2)], some_country(edit rng))
      person.events["event"] = Event { kind, country, date: some_days(edit rng, born.first - 1, 5) }
    }

    people.push((id, person))
  }

  rng.shuffle(edit people)
  Family { people: Map.of_pairs(people) }
}

// Only an adoptive parent can be just days older than their child. An adoption today bounds no
// other date.
pub fn all_adopted(take family: Family, today: Day) -> Family {
  for _, edit person in family.people {
    for _, edit parentage in person.parents {
      if parentage.adopted is none { parentage.adopted = Span { first: today, last: today } }
    }
  }

  family
}

// Each event gets up to two searches for just such an event, around its days.
pub fn with_rival_searches(edit rng: Rng, take family: Family, today: Day) -> Family {
  for person, entered in family.people {
    for name, event in entered.events {
      for number in 0..rng.below(3) {
        days = some_days(edit rng, event.date.first, 3)
        family.searches["{person}-{name}-{number}"] = Search {
          person,
          kind: event.kind,
          country: event.country,
          description: "No record",
          covers: Span { first: min(days.first, today), last: min(days.last, today) },
        }
      }
    }
  }

  family
}

// Any of these people may be an ancestor, a descendant or neither, and any fact in any place.
pub fn scattered_family(edit rng: Rng, places: [Handle]) -> Family {
  var ids: List<Handle> = ["applicant", "ab", "a-c", "9", "10", "z"]
  rng.shuffle(edit ids)
  var family = Family { people: Map() }
  for at, id in ids {
    born = some_days(edit rng, -4000 * at, 1)
    var person = Person { name: id, born, born_in: places[rng.below(places.size)] }
    person.lived_in = List.filled_by(rng.below(3), _ => places[rng.below(places.size)])
    for parent in ids[at + 1..] {
      if rng.below(2) == 0 { continue }
      role = ParentRole.all[rng.below(2)]
      is_adoptive = rng.below(3) == 0 or person.parents.any((_, other) => other.role == role)
      person.parents[parent] = Parentage { role, adopted: if is_adoptive { born } else { none } }
    }

    for number in 0..rng.below(3) {
      (kind, country) = (EventKind.all[rng.below(2)], places[rng.below(places.size)])
      person.events["event-{number}"] = Event {
        kind,
        country,
        date: some_days(edit rng, born.first, 20),
      }
    }

    family.people[id] = person
  }

  family
}
