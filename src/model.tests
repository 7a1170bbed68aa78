// Compares the screening of random families with a slow model, which tries every combination of
// their uncertain dates. The model shares no function with the code.
import random { Rng }
import time { Date }
import ./dates { Day, Span }
import ./family { Event, EventKind, Fact, Family, Parentage, Person }
import ./law { Country, LossCause, ParentRole, Rule }
import ./lines { Ancestry }
import ./names { Handle }
import ./screening { Report, Route }

// ## The model, for a family whose dates are all exact

// One way in which a person may have got the citizenship.
data Claim { line: Text, holds: Bool, naturalized: Day?, generations_abroad: Int }

fn law_on(rules: [Rule], day: Day) -> Rule {
  var found = rules[0]
  for rule in rules {
    if rule.starts_on is some(start) and start.day_number() <= day { found = rule }
  }

  found
}

fn claims_of(id: Handle, family: Family, rules: [Rule]) -> List<Claim> {
  person = family.people[id]
  (born, is_native) = (person.born.first, person.born_in == "veldra")
  rule = law_on(rules, born)

  var claims = List<Claim>()
  if is_native {
    claims.push(Claim {
      line: "birth {id}",
      holds: rule.birthright,
      naturalized: none,
      generations_abroad: 0,
    })
  }

  for name, event in person.events {
    if event.kind == :naturalization and event.country == "veldra" {
      claims.push(Claim {
        line: "{name} {id}",
        holds: true,
        naturalized: event.date.first,
        generations_abroad: 0,
      })
    }
  }

  for parent, parentage in person.parents {
    for inherited in claims_of(parent, family, rules) {
      generations_abroad = if is_native { 0 } else { inherited.generations_abroad + 1 }
      holds = is_citizen(family.people[parent], inherited, born, rules)
        and rule.passes_through.has(parentage.role)
        and generations_abroad <= (rule.max_generations_abroad else generations_abroad)
        and (parentage.adopted is not some(date) or was_young_enough(born, date.first, rule))
      claims.push(Claim {
        line: "{inherited.line} {id}",
        holds,
        naturalized: none,
        generations_abroad,
      })
    }
  }

  claims
}

fn was_young_enough(born: Day, adopted: Day, rule: Rule) -> Bool {
  (birth, date) = (Date.from_day_number(born), Date.from_day_number(adopted))
  limit = rule.adopted_before_age else return false
  (Int(date.year), date.month, date.day) < (birth.year + limit, birth.month, birth.day)
}

fn is_citizen(person: Person, held: Claim, day: Day, rules: [Rule]) -> Bool {
  if not held.holds or (held.naturalized is some(since) and day < since) { return false }

  for _, event in person.events {
    on = event.date.first
    if on > day or (held.naturalized is some(since) and on <= since) { continue }
    lost_by = law_on(rules, on).lost_by
    if event.kind == :renunciation {
      if event.country == "veldra" and lost_by.has(:renunciation) { return false }
    } else if event.country != "veldra" and lost_by.has(:foreign_naturalization) {
      return false
    }
  }

  true
}

// ## Every combination of dates

fn dated_facts(family: Family) -> List<(Fact, Span)> {
  var found = List<(Fact, Span)>()
  for id, person in family.people {
    found.push((Fact { kind: :birth, person: id }, person.born))
    for parent, parentage in person.parents {
      if parentage.adopted is some(date) {
        found.push((Fact { kind: :adoption, person: id, parent }, date))
      }
    }

    for name, event in person.events {
      fact = Fact { kind: :naturalization, person: id, event: name }
      found.push(
        (
          if event.kind == :renunciation { Fact { ..fact, kind: :renunciation } } else { fact },
          event.date,
        )
      )
    }
  }

  found
}

fn redate(edit family: Family, fact: Fact, first: Day, last: Day) {
  date = Span { first, last }
  edit person = family.people[fact.person]
  if fact.parent is some(parent) {
    person.parents[parent].adopted = date
  } else if fact.event is some(event) {
    person.events[event].date = date
  } else {
    person.born = date
  }
}

// Each way to make the chosen dates exact.
fn settled(family: Family, is_chosen: fn(Fact) -> Bool) -> List<Family> {
  var families: List<Family> = [family]
  for (fact, date) in dated_facts(family) {
    if date.first == date.last or not is_chosen(fact) { continue }
    families = families.flat_map(before => List.filled_by(date.last - date.first + 1, at => {
      var after = copy before
      redate(edit after, fact, date.first + at, date.first + at)
      after
    }))
  }

  families
}

fn modeled(family: Family, rules: [Rule]) -> Map<Text, Text> {
  var outcomes = Map<Text, Text>()
  for exact in settled(family, _ => true) {
    for held in claims_of("applicant", exact, rules) {
      holds = is_citizen(exact.people["applicant"], held, dates.last_day, rules)
      outcome: Text = if holds { "holds" } else { "broken" }
      if outcomes.get_or_insert(held.line, outcome) != outcome {
        outcomes[held.line] = "undetermined"
      }
    }
  }

  outcomes
}

// ## Random cases

// Everything happens within a few days, or a year later, so that dates often tie or overlap.
fn some_day(edit rng: Rng, from: Int, choices: Int) -> Span {
  day = from + rng.below(choices)
  Span { first: day, last: day }
}

fn some_country(edit rng: Rng) -> Handle {
  if rng.below(2) == 0 { "veldra" } else { "us" }
}

fn random_country(edit rng: Rng) -> Country {
  rules = List.filled_by(1 + rng.below(4), at => Rule {
    name: "rule-{at}",
    starts_on: if at == 0 { none } else { Date.from_day_number(at * 4 + rng.below(4)) },
    birthright: rng.below(4) > 0,
    passes_through: Set.of(ParentRole.all.filter(_ => rng.below(6) > 0)),
    adopted_before_age: if rng.below(4) > 0 { 1 } else { none },
    max_generations_abroad: if rng.below(2) == 0 { rng.below(3) } else { none },
    lost_by: Set.of(LossCause.all.filter(_ => rng.below(3) > 0)),
  })

  Country { code: "veldra", name: "Veldra", rules }
}

fn random_family(edit rng: Rng) -> Family {
  ids: List<Handle> = ["applicant", "b", "c", "d", "e"]
  var family = Family { people: Map() }
  for at, id in ids {
    born = some_day(edit rng, 12 - 3 * at, 4)
    var person = Person { name: id, born, born_in: some_country(edit rng) }
    for parent in ids[at + 1..] {
      if rng.below(2) == 0 { continue }
      adopted = if rng.below(4) == 0 { some_day(edit rng, born.first + 363, 4) } else { none }
      person.parents[parent] = Parentage { role: ParentRole.all[rng.below(2)], adopted }
    }

    for number in 0..rng.below(3) {
      (kind, country) = (EventKind.all[rng.below(2)], some_country(edit rng))
      person.events["event-{number}"] = Event {
        kind,
        country,
        date: some_day(edit rng, born.first, 7),
      }
    }

    family.people[id] = person
  }

  facts = dated_facts(family)
  for _ in 0..4 {
    (fact, date) = facts[rng.below(facts.size)]
    redate(edit family, fact, date.first - rng.below(2), date.last + 1)
  }

  family
}

// ## The comparison

fn screened(family: Family, country: Country) -> Report {
  screening.screen(Ancestry(family), family.records, country)
}

// The model's name for a route, or none if it has no tie to the country.
fn name_of(route: Route) -> Text? {
  start = route.steps.first() else try route.breaks_at
  if start.obstacles.any(obstacle => obstacle.reason == "no_tie_to_country") { return none }
  "{start.event else "birth"} {route.line.join(" ")}"
}

test "every line is found, and has the model's outcome" (seed: u32) {
  var rng = random.new(seed)
  (country, family) = (random_country(edit rng), random_family(edit rng))
  report = screened(family, country)

  found = (report.promising + report.undetermined + report.broken).filter_map(route => {
    "{try name_of(route)}: {route.outcome}"
  })

  expect found.sorted()
    == modeled(family, country.rules).map((line, outcome) => "{line}: {outcome}").sorted()
}

test "confirming the listed dates decides a line" (seed: u32) {
  var rng = random.new(seed)
  (country, family) = (random_country(edit rng), random_family(edit rng))

  for route in screened(family, country).undetermined {
    listed = route.steps.flat_map(step => step.dates_to_confirm)
    for confirmed in settled(family, fact => listed.has(fact)) {
      expect screened(confirmed, country).undetermined
        .all(other => name_of(other) != name_of(route))
    }
  }
}
