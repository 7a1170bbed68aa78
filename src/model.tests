// Compares the screening of random families with a slow model, which tries every combination of
// their uncertain dates. The model shares no function with the code.
import json
import random { Rng }
import time { Date }
import ./dates { Day, Span }
import ./family {
  Event, EventKind, Fact, Family, Parentage, Person, Record, Refusal, Search, narrowed,
}
import ./law { Country, LossCause, ParentRole, Rule }
import ./lines { Ancestry }
import ./names { Handle }
import ./screening { Outcome, Report, Route }
import ./searches { NeededSearch }
import ./steps { Verdict }
import ./transmission { Explanation, Step }

// ## The model, for a family whose dates are all exact

// One way in which a person may have got the citizenship.
data Claim {
  line: List<Handle>,
  steps: List<Step>,
  rests_on: List<Fact>,
  has_tie: Bool = true,
  naturalized: Day? = none,
  generations_abroad: Int = 0,
}

fn law_on(rules: [Rule], day: Day) -> Rule {
  var found = rules[0]
  for rule in rules {
    if rule.starts_on is some(start) and start.day_number() <= day { found = rule }
  }

  found
}

fn applicant_claims(family: Family, rules: [Rule]) -> List<Claim> {
  claims_of("applicant", family, rules).map(held => {
    step = Step { kind: :retention, person: "applicant", verdict: :passes }
    obstacles = why_not_citizen(family.people["applicant"], held, dates.last_day, rules)
    Claim { ..held, steps: held.steps + [stopped_by(step, obstacles)] }
  })
}

fn claims_of(id: Handle, family: Family, rules: [Rule]) -> List<Claim> {
  person = family.people[id]
  var claims = own_claims(id, person, rules)
  has_tie = claims.any(own => own.has_tie)
  for parent, _ in person.parents {
    for held in claims_of(parent, family, rules) {
      if held.has_tie or not has_tie { claims.push(inherited(held, parent, id, family, rules)) }
    }
  }

  for edit held in claims {
    held.rests_on.push(Fact { kind: :birth, person: id })
    for name, event in person.events {
      if rules.any(rule => is_loss(event, rule)) { held.rests_on.push(fact_of(id, name, event)) }
    }
  }

  claims
}

fn own_claims(id: Handle, person: Person, rules: [Rule]) -> List<Claim> {
  birth = Step { kind: :birth, person: id, date: person.born, verdict: :passes }
  var claims = List<Claim>()
  if person.born_in == "veldra" {
    rule = law_on(rules, person.born.first)
    step =
      stopped_by(Step { ..birth, rules: [rule.name] }, unless(rule.birthright, "no_birthright"))
    claims.push(Claim { line: [id], steps: [step], rests_on: [] })
  }

  for name, event in person.events {
    if event.kind == :naturalization and event.country == "veldra" {
      claims.push(Claim {
        line: [id],
        steps: [Step { ..birth, kind: :naturalization, event: name, date: event.date }],
        rests_on: [fact_of(id, name, event)],
        naturalized: event.date.first,
      })
    }
  }

  if claims.is_empty() and person.parents.is_empty() {
    step = stopped_by(birth, unless(false, "no_tie_to_country"))
    claims.push(Claim { line: [id], steps: [step], rests_on: [], has_tie: false })
  }

  claims
}

fn inherited(held: Claim, parent: Handle, id: Handle, family: Family, rules: [Rule]) -> Claim {
  child = family.people[id]
  (born, parentage) = (child.born.first, child.parents[parent])
  rule = law_on(rules, born)
  abroad = if child.born_in == "veldra" { 0 } else { held.generations_abroad + 1 }

  var rests_on = copy held.rests_on
  var obstacles = why_not_citizen(family.people[parent], held, born, rules)
    + unless(rule.passes_through.has(parentage.role), "parent_cannot_pass")
    + unless(abroad <= (rule.max_generations_abroad else abroad), "generation_limit")
  if parentage.adopted is some(date) {
    rests_on.push(Fact { kind: :adoption, person: id, parent })
    obstacles += unless(
      was_young_enough(born, date.first, rule),
      if rule.adopted_before_age is none { "adoption_not_recognized" } else { "adopted_too_late" },
    )
  }

  step = Step {
    kind: :descent,
    person: id,
    parent,
    date: child.born,
    rules: [rule.name],
    verdict: :passes,
  }

  Claim {
    line: held.line + [id],
    steps: held.steps + [stopped_by(step, obstacles)],
    rests_on,
    has_tie: held.has_tie,
    generations_abroad: abroad,
  }
}

fn was_young_enough(born: Day, adopted: Day, rule: Rule) -> Bool {
  (birth, date) = (Date.from_day_number(born), Date.from_day_number(adopted))
  limit = rule.adopted_before_age else return false
  (Int(date.year), date.month, date.day) < (birth.year + limit, birth.month, birth.day)
}

fn why_not_citizen(person: Person, held: Claim, day: Day, rules: [Rule]) -> List<Explanation> {
  var found = unless((held.naturalized else day) <= day, "parent_not_yet_citizen")
  for name, event in person.events {
    on = event.date.first
    if on > day or (held.naturalized is some(since) and on <= since) { continue }
    rule = law_on(rules, on)
    if not is_loss(event, rule) { continue }
    reason: Text = match event.kind {
      :renunciation => "lost_by_renunciation"
      :naturalization => "lost_by_foreign_naturalization"
    }

    found.push(Explanation {
      reason,
      is_certain: true,
      event: name,
      date: event.date,
      rule: rule.name,
    })
  }

  found
}

fn is_loss(event: Event, rule: Rule) -> Bool {
  match event.kind {
    :renunciation => event.country == "veldra" and rule.lost_by.has(:renunciation)
    :naturalization => event.country != "veldra" and rule.lost_by.has(:foreign_naturalization)
  }
}

fn unless(is_met: Bool, reason: Str) -> List<Explanation> {
  if is_met { [] } else { [Explanation { reason, is_certain: true }] }
}

fn stopped_by(step: Step, obstacles: [Explanation]) -> Step {
  Step { ..step, obstacles, verdict: if obstacles.is_empty() { :passes } else { :breaks } }
}

fn fact_of(person: Handle, name: Handle, event: Event) -> Fact {
  fact = Fact { kind: :naturalization, person, event: name }
  if event.kind == :renunciation { Fact { ..fact, kind: :renunciation } } else { fact }
}

// ## What a screening passes over

fn with_ancestors(id: Handle, family: Family) -> List<Handle> {
  [id] + family.people[id].parents.keys().flat_map(parent => with_ancestors(parent, family))
}

pub fn not_linked(family: Family) -> List<Handle> {
  linked = with_ancestors("applicant", family)
  family.people.keys().filter(id => not linked.has(id)).sorted_by(id => id.bytes)
}

pub fn places_without_rules(family: Family, entered: [Handle]) -> List<Handle> {
  var found = List<Handle>()
  for id in with_ancestors("applicant", family) {
    found.push_unique(family.people[id].born_in)
    for place in family.people[id].lived_in { found.push_unique(place) }
    for _, event in family.people[id].events { found.push_unique(event.country) }
  }

  found.filter(place => not entered.has(place)).sorted_by(place => place.bytes)
}

// ## Searches, one day at a time

data SearchDay { person: Handle, kind: EventKind, country: Handle, day: Day }

const all_places: List<Handle> = ["veldra", "us", "u-s", "ca"]

// `gained` is the step by which the ancestor got the citizenship.
fn is_to_be_searched(event: Event, ancestor: Person, gained: Step, child: Person) -> Bool {
  place = event.country
  if event.kind == :renunciation { return place == "veldra" }
  for _, entered in ancestor.events {
    if gained.event is some(oath) and entered.date.last <= ancestor.events[oath].date.first {
      continue
    }

    if entered.kind == :naturalization and entered.country == place { return false }
  }

  homes = ancestor.lived_in + ancestor.events.values().map(entered => entered.country)
  place != "veldra" and (homes.has(place) or (place == child.born_in and place != ancestor.born_in))
}

fn events_on(day: Day) -> List<Event> {
  date = Span { first: day, last: day }
  EventKind.all.flat_map(kind => all_places.map(country => Event { kind, country, date }))
}

fn SearchDay.is_covered(self, family: Family) -> Bool {
  family.searches.any(
    (_, search) => search.person == @person
      and search.kind == @kind
      and search.country == @country
      and search.covers.first <= @day <= search.covers.last
  )
}

fn days_to_search(route: Route, family: Family, rules: [Rule]) -> List<SearchDay> {
  if route.outcome == :broken { return [] }

  var found = List<SearchDay>()
  for at, person in route.line[..route.line.size - 1] {
    (ancestor, child) = (family.people[person], family.people[route.line[at + 1]])
    for day in ancestor.born.first..=child.born.last {
      if route.steps[at].event is some(oath) and day <= ancestor.events[oath].date.first {
        continue
      }

      for event in events_on(day) {
        if is_to_be_searched(event, ancestor, route.steps[at], child)
            and is_loss(event, law_on(rules, day)) {
          found.push(SearchDay { person, kind: event.kind, country: event.country, day })
        }
      }
    }
  }

  found.filter(wanted => not wanted.is_covered(family))
}

fn as_entries(days: [SearchDay]) -> List<NeededSearch> {
  groups = days.group_by(wanted => "{wanted.person} {wanted.kind} {wanted.country}")
  groups.keys().sorted().map(name => {
    numbers = Set.of(groups[name].map(wanted => Int(wanted.day))).keys().sorted()
    firsts = numbers.filter(day => not numbers.has(day - 1))
    lasts = numbers.filter(day => not numbers.has(day + 1))
    gaps = List.filled_by(firsts.size, at => Span { first: firsts[at], last: lasts[at] })
    sample = groups[name][0]
    NeededSearch { person: sample.person, kind: sample.kind, country: sample.country, gaps }
  })
}

// ## Every combination of dates

fn dated_facts(family: Family) -> List<(Fact, Span)> {
  var found = List<(Fact, Span)>()
  for id, person in family.people {
    found.push((Fact { kind: :birth, person: id }, person.born))
    for parent, parentage in person.parents {
      if parentage.adopted is some(date) {
        found.push((Fact { kind: :adoption, person: id, parent }, date))
      }
    }

    for name, event in person.events { found.push((fact_of(id, name, event), event.date)) }
  }

  found
}

fn redate(edit family: Family, fact: Fact, first: Day, last: Day) {
  date = Span { first, last }
  edit person = family.people[fact.person]
  if fact.parent is some(parent) {
    person.parents[parent].adopted = date
  } else if fact.event is some(event) {
    person.events[event].date = date
  } else {
    person.born = date
  }
}

// Each way to make the chosen dates exact.
fn settled(family: Family, is_chosen: fn(Fact) -> Bool) -> List<Family> {
  var families: List<Family> = [family]
  for (fact, date) in dated_facts(family) {
    if date.first == date.last or not is_chosen(fact) { continue }
    families = families.flat_map(before => List.filled_by(date.last - date.first + 1, at => {
      var after = copy before
      redate(edit after, fact, date.first + at, date.first + at)
      after
    }))
  }

  families
}

// Whether a family's exact dates could be true together.
fn is_in_order(family: Family, today: Day) -> Bool {
  dated_facts(family).all(((fact, date)) => {
    person = family.people[fact.person]
    person.born.first <= date.first <= today
      and person.parents.all((parent, _) => family.people[parent].born.first < person.born.first)
  })
}

pub fn possible_families(family: Family, today: Day) -> List<Family> {
  settled(family, _ => true).filter(exact => is_in_order(exact, today))
}

// An event whose day is searched on every combination that's in order. One whose day is searched on
// all the other combinations too comes first.
pub fn disproved_event(family: Family, today: Day) -> Text? {
  always_searched(family, settled(family, _ => true))
    else always_searched(family, possible_families(family, today))
}

fn always_searched(family: Family, combinations: [Family]) -> Text? {
  for person, entered in family.people {
    for name, event in entered.events {
      is_searched = combinations.all(exact => {
        day = exact.people[person].events[name].date.first
        SearchDay { person, kind: event.kind, country: event.country, day }.is_covered(family)
      })

      if is_searched { return "people.{person}.events.{name}" }
    }
  }

  none
}

// A line's outcome, and its steps' verdicts as far as its break.
pub data Judgment { outcome: Outcome, verdicts: List<Verdict> }

// Judges each line on just the combinations that are in order.
pub fn possible_judgments(family: Family, rules: [Rule], today: Day) -> Map<Text, Judgment> {
  trials = possible_families(family, today).map(exact => applicant_claims(exact, rules))
  var found = Map<Text, Judgment>()
  for which, sample in trials[0] {
    tried = trials.map(claims => claims[which])
    var verdicts = List.filled_by(sample.steps.size, at => {
      merged_step(tried.map(held => held.steps[at]), family).verdict
    })

    if verdicts.find(:breaks) is some(at) { verdicts.truncate(at + 1) }
    found[name_of_line(sample.line, sample.steps)] = Judgment {
      outcome: merged_outcome(tried),
      verdicts,
    }
  }

  found
}

// A line is undetermined if dates that are in order can change its outcome, and otherwise only if
// its steps can each pass but not together.
fn merged_outcome(tried: [Claim]) -> Outcome {
  passes = tried.map(held => held.steps.map(step => step.verdict == :passes))
  holding = passes.count(trial => not trial.has(false))
  can_pass = List.filled_by(passes[0].size, at => passes.any(trial => trial[at]))
  if holding == tried.size {
    :holds
  } else if holding == 0 and can_pass.has(false) {
    :broken
  } else {
    :undetermined
  }
}

// One combination of dates.
data Trial {
  // No date changes which claims there are, or their order.
  claims: List<Claim>,
  // For each fact that could be a day later, the position of the trial that differs in just that.
  next: Map<Fact, Int>,
}

fn trials_of(family: Family, rules: [Rule]) -> List<Trial> {
  (families, facts) = (settled(family, _ => true), dated_facts(family))
  days = families.map(exact => dated_facts(exact).map(((_, date)) => Int(date.first)))
  positions = Map.of_pairs(List.filled_by(days.size, at => (days[at], at)))
  List.filled_by(families.size, at => {
    var next = Map<Fact, Int>()
    for moved, (fact, _) in facts {
      var later = copy days[at]
      later[moved] += 1
      if positions.get(later) is some(position) { next[fact] = position }
    }

    Trial { claims: applicant_claims(families[at], rules), next }
  })
}

fn modeled(family: Family, rules: [Rule]) -> List<Route> {
  trials = trials_of(family, rules)
  List.filled_by(trials[0].claims.size, which => merged_route(trials, which, family))
}

// What's to be said of one claim, given what became of it on each combination of dates.
fn merged_route(trials: [Trial], which: Int, family: Family) -> Route {
  sample = trials[0].claims[which]
  (line, rests_on) = (sample.line, sample.rests_on)
  steps = List.filled_by(sample.steps.size, at => {
    tried = trials.map(trial => trial.claims[which].steps[at])
    Step { ..merged_step(tried, family), dates_to_confirm: deciding_dates(trials, tried) }
  })

  holding = trials.count(trial => trial.claims[which].steps.all(step => step.verdict == :passes))
  if holding == 0 {
    at = steps.find_where(step => step.verdict == :breaks)
      else panic("a line that never holds has a step that never passes")
    return Route { line, outcome: :broken, steps: steps[..at], breaks_at: steps[at] }
  }

  Route {
    line,
    outcome: if holding == trials.size { :holds } else { :undetermined },
    steps,
    documents_needed: rests_on.filter(
      fact => not family.records.any((_, held) => held.proves == fact)
    ),
  }
}

// The dates that can change a step's verdict while all the others stay as they are.
fn deciding_dates(trials: [Trial], tried: [Step]) -> List<Fact> {
  var found = List<Fact>()
  for at, trial in trials {
    for fact, other in trial.next {
      if tried[at].verdict != tried[other].verdict { found.push_unique(fact) }
    }
  }

  found
}

// The first trial has the earliest of each date, and the last has the latest.
fn merged_step(trials: [Step], family: Family) -> Step {
  var step = Step { ..trials[0], obstacles: [] }
  if step.date is some(earliest) and trials.last()?.date is some(latest) {
    step.date = Span { first: earliest.first, last: latest.last }
  }

  for trial in trials {
    if trial.verdict != step.verdict { step.verdict = :undetermined }
    for rule in trial.rules { step.rules.push_unique(rule) }
  }

  events = family.people[step.parent else step.person].events
  for _, same in trials
      .flat_map(trial => trial.obstacles)
      .group_by(obstacle => name_of_obstacle(obstacle)) {
    var obstacle = same.min_by(found => found.date?.first else 0) else panic("no group is empty")
    obstacle.is_certain = same.size == trials.size
    if obstacle.event is some(event) { obstacle.date = events[event].date }
    step.obstacles.push(obstacle)
  }

  step
}

// ## Random cases

// Everything happens within a few days, or a year later, so that dates often tie or overlap.
fn some_day(edit rng: Rng, from: Int, choices: Int) -> Span {
  day = from + rng.below(choices)
  Span { first: day, last: day }
}

fn some_country(edit rng: Rng) -> Handle {
  if rng.below(2) == 0 { "veldra" } else { "us" }
}

pub fn random_country(edit rng: Rng, from: Int = 0) -> Country {
  rules = List.filled_by(1 + rng.below(4), at => Rule {
    name: "rule-{at}",
    starts_on: if at == 0 { none } else { Date.from_day_number(from + at * 4 + rng.below(4)) },
    birthright: rng.below(4) > 0,
    passes_through: Set.of(ParentRole.all.filter(_ => rng.below(6) > 0)),
    adopted_before_age: if rng.below(4) > 0 { 1 } else { none },
    max_generations_abroad: if rng.below(2) == 0 { rng.below(3) } else { none },
    lost_by: Set.of(LossCause.all.filter(_ => rng.below(3) > 0)),
  })

  Country { code: "veldra", name: "Veldra", rules }
}

fn random_family(edit rng: Rng) -> Family {
  ids: List<Handle> = ["applicant", "b", "c", "d", "e"]
  var family = Family { people: Map() }
  for at, id in ids {
    born = some_day(edit rng, 12 - 3 * at, 4)
    var person = Person { name: id, born, born_in: some_country(edit rng) }
    for parent in ids[at + 1..] {
      if rng.below(2) == 0 { continue }
      adopted = if rng.below(4) == 0 { some_day(edit rng, born.first + 363, 4) } else { none }
      person.parents[parent] = Parentage { role: ParentRole.all[rng.below(2)], adopted }
    }

    for number in 0..rng.below(3) {
      (kind, country) = (EventKind.all[rng.below(2)], some_country(edit rng))
      person.events["event-{number}"] = Event {
        kind,
        country,
        date: some_day(edit rng, born.first, 7),
      }
    }

    family.people[id] = person
  }

  facts = dated_facts(family)
  for _ in 0..4 {
    (fact, date) = facts[rng.below(facts.size)]
    redate(edit family, fact, date.first - rng.below(2), date.last + 1)
  }

  for at, (proves, _) in facts {
    if rng.below(3) == 0 {
      family.records["record-{at}"] = Record { proves, description: "A copy" }
    }
  }

  family
}

fn some_days(edit rng: Rng, from: Int, choices: Int) -> Span {
  first = from + rng.below(choices)
  Span { first, last: first + rng.below(4) }
}

// In a whole family, few uncertain dates meet in one step. Here they all do, around changes of law.
fn random_pair(edit rng: Rng) -> Family {
  var parent = Person { name: "b", born: some_day(edit rng, 0, 1), born_in: some_country(edit rng) }
  parent.events["oath"] = Event {
    kind: :naturalization,
    country: "veldra",
    date: some_days(edit rng, 3, 5),
  }

  parent.events["quit"] = Event {
    kind: :renunciation,
    country: "veldra",
    date: some_days(edit rng, 3, 8),
  }

  parent.events["left"] = Event {
    kind: :naturalization,
    country: "us",
    date: some_days(edit rng, 3, 8),
  }

  var child = Person { name: "a", born: some_days(edit rng, 5, 4), born_in: "us" }
  adopted = if rng.below(2) == 0 { some_days(edit rng, child.born.first + 362, 6) } else { none }
  child.parents["b"] = Parentage { role: :mother, adopted }
  Family { people: Map.of_pairs([("applicant", child), ("b", parent)]) }
}

fn random_search(edit rng: Rng, family: Family) -> Search {
  first = rng.below(16) - 2
  Search {
    person: family.people.keys()[rng.below(family.people.size)],
    kind: EventKind.all[rng.below(2)],
    country: some_country(edit rng),
    description: "No record",
    covers: Span { first, last: first + rng.below(8) },
  }
}

fn with_searches(edit rng: Rng, take family: Family) -> Family {
  for _, edit person in family.people {
    person.lived_in = List.filled_by(rng.below(3), _ => all_places[rng.below(all_places.size)])
  }

  for number in 0..rng.below(8 * family.people.size) {
    family.searches["search-{number}"] = random_search(edit rng, family)
  }

  family
}

// Three generations whose dates overlap each other's and today, so that few orders are possible.
pub fn crowded_family(edit rng: Rng, today: Day) -> Family {
  ids: List<Handle> = ["applicant", "b", "c"]
  var people = List<(Handle, Person)>()
  for at, id in ids {
    born = some_days(edit rng, today - 4 - at, 3)
    var person = Person { name: id, born, born_in: some_country(edit rng) }
    if ids.get(at + 1) is some(parent) {
      adopted = if rng.below(4) == 0 { some_days(edit rng, born.first - 1, 5) } else { none }
      person.parents[parent] = Parentage { role: ParentRole.all[rng.below(2)], adopted }
    }

    if rng.below(2) == 0 {
      (kind, country) = (EventKind.all[rng.below(2)], some_country(edit rng))
      person.events["event"] = Event { kind, country, date: some_days(edit rng, born.first - 1, 5) }
    }

    people.push((id, person))
  }

  rng.shuffle(edit people)
  Family { people: Map.of_pairs(people) }
}

// Only an adoptive parent can be just days older than their child. An adoption today bounds no
// other date.
pub fn all_adopted(take family: Family, today: Day) -> Family {
  for _, edit person in family.people {
    for _, edit parentage in person.parents {
      if parentage.adopted is none { parentage.adopted = Span { first: today, last: today } }
    }
  }

  family
}

// Each event gets up to two searches for just such an event, around its days.
pub fn with_rival_searches(edit rng: Rng, take family: Family, today: Day) -> Family {
  for person, entered in family.people {
    for name, event in entered.events {
      for number in 0..rng.below(3) {
        days = some_days(edit rng, event.date.first, 3)
        family.searches["{person}-{name}-{number}"] = Search {
          person,
          kind: event.kind,
          country: event.country,
          description: "No record",
          covers: Span { first: min(days.first, today), last: min(days.last, today) },
        }
      }
    }
  }

  family
}

// Any of these people may be an ancestor, a descendant or neither, and any fact in any place.
pub fn scattered_family(edit rng: Rng, places: [Handle]) -> Family {
  var ids: List<Handle> = ["applicant", "ab", "a-c", "9", "10", "z"]
  rng.shuffle(edit ids)
  var family = Family { people: Map() }
  for at, id in ids {
    born = some_days(edit rng, -4000 * at, 1)
    var person = Person { name: id, born, born_in: places[rng.below(places.size)] }
    person.lived_in = List.filled_by(rng.below(3), _ => places[rng.below(places.size)])
    for parent in ids[at + 1..] {
      if rng.below(2) == 0 { continue }
      role = ParentRole.all[rng.below(2)]
      is_adoptive = rng.below(3) == 0 or person.parents.any((_, other) => other.role == role)
      person.parents[parent] = Parentage { role, adopted: if is_adoptive { born } else { none } }
    }

    for number in 0..rng.below(3) {
      (kind, country) = (EventKind.all[rng.below(2)], places[rng.below(places.size)])
      person.events["event-{number}"] = Event {
        kind,
        country,
        date: some_days(edit rng, born.first, 20),
      }
    }

    family.people[id] = person
  }

  family
}

// ## The comparison

fn screened(family: Family, country: Country) -> Report {
  screening.screen(Ancestry(family), family.records, family.searches, country, Set())
}

fn name_of(route: Route) -> Text { name_of_line(route.line, route.steps) }

fn name_of_line(line: [Handle], steps: [Step]) -> Text {
  "{steps.first()?.event else "birth"} {line.join(" ")}"
}

fn all_routes(report: Report) -> List<Route> {
  report.promising + report.undetermined + report.broken
}

pub fn reported_judgments(report: Report) -> Map<Text, Judgment> {
  Map.of(all_routes(report), route => {
    var verdicts = route.steps.map(step => step.verdict)
    if route.breaks_at is some(step) { verdicts.push(step.verdict) }
    (name_of(route), Judgment { outcome: route.outcome, verdicts })
  })
}

fn name_of_obstacle(obstacle: Explanation) -> Text { "{obstacle.reason} {obstacle.event else "-"}" }

fn sorted_facts(facts: [Fact]) -> List<Fact> { facts.sorted_by(fact => json.encode(fact)) }

// Sorts the lists whose order the model doesn't give.
fn normalized(take routes: List<Route>) -> List<Route> {
  for edit route in routes {
    route.documents_needed = sorted_facts(route.documents_needed)
    for edit step in route.steps { normalize(edit step) }
    if edit route.breaks_at is some(step) { normalize(edit step) }
  }

  routes.sorted_by(route => name_of(route))
}

fn normalize(edit step: Step) {
  step.obstacles.sort_by(obstacle => name_of_obstacle(obstacle))
  step.dates_to_confirm = sorted_facts(step.dates_to_confirm)
}

fn compare_with_model(family: Family, country: Country) {
  (report, expected) = (screened(family, country), normalized(modeled(family, country.rules)))
  found = normalized(all_routes(report))
  expect found.map(route => name_of(route)) == expected.map(route => name_of(route))

  days = expected.map(route => days_to_search(route, family, country.rules))
  for at, route in found {
    ready = route.outcome == :holds and route.documents_needed == [] and days[at] == []
    expect route == Route { ..expected[at], searches_needed: as_entries(days[at]), ready }
  }

  expect report.ready == found.any(route => route.ready)
  expect report.searches_needed == as_entries(days.join([]))

  needed = Set.of(expected.flat_map(route => route.documents_needed))
  expect sorted_facts(report.documents_needed) == sorted_facts(needed.keys())

  for routes in [report.promising, report.undetermined, report.broken] {
    expect routes
      .map(route => (route.documents_needed.size + route.searches_needed.size, route.line.size))
      .is_sorted()
  }
}

test "a family's lines, breaks, reasons, doubts, documents and searches are the model's" (
  seed: u32,
) {
  var rng = random.new(seed)
  (country, family) = (random_country(edit rng), random_family(edit rng))
  compare_with_model(with_searches(edit rng, family), country)
}

test "so are those of a parent and a child whose dates are all uncertain" (seed: u32) {
  var rng = random.new(seed)
  (country, family) = (random_country(edit rng), random_pair(edit rng))
  compare_with_model(with_searches(edit rng, family), country)
}

test "confirming the listed dates decides a line" (seed: u32) {
  var rng = random.new(seed)
  (country, family) = (random_country(edit rng), random_family(edit rng))

  for route in screened(family, country).undetermined {
    listed = route.steps.flat_map(step => step.dates_to_confirm)
    for confirmed in settled(family, fact => listed.has(fact)) {
      expect screened(confirmed, country).undetermined
        .all(other => name_of(other) != name_of(route))
    }
  }
}

fn routes_by_name(report: Report) -> Map<Text, Route> {
  Map.of(all_routes(report), route => (name_of(route), route))
}

fn days_asked(needed: [NeededSearch]) -> Set<SearchDay> {
  var days = Set<SearchDay>()
  for entry in needed {
    for gap in entry.gaps {
      for day in gap.first..=gap.last {
        days.add(SearchDay { person: entry.person, kind: entry.kind, country: entry.country, day })
      }
    }
  }

  days
}

test "an unknown loss that breaks a live route is on a day that's covered or asked for" (
  seed: u32,
) {
  var rng = random.new(seed)
  (country, bare) = (random_country(edit rng), random_family(edit rng))
  family = with_searches(edit rng, bare)
  (report, histories) = (screened(family, country), settled(family, _ => true))
  truth = histories[rng.below(histories.size)]
  for route in report.promising + report.undetermined {
    if route.line.size == 1 or not holds_in(truth, route, country.rules) { continue }
    (at, asked) = (rng.below(route.line.size - 1), days_asked(route.searches_needed))
    (person, child) = (route.line[at], truth.people[route.line[at + 1]])
    for day in truth.people[person].born.first..20 {
      for event in events_on(day) {
        if not is_to_be_searched(event, family.people[person], route.steps[at], child) { continue }
        unknown = SearchDay { person, kind: event.kind, country: event.country, day }
        if unknown.is_covered(family) or asked.has(unknown) { continue }

        var worse = copy truth
        worse.people[person].events["unknown"] = event
        expect holds_in(worse, route, country.rules)
      }
    }
  }
}

fn holds_in(exact: Family, route: Route, rules: [Rule]) -> Bool {
  applicant_claims(exact, rules).any(
    held => name_of_line(held.line, held.steps) == name_of(route)
      and held.steps.all(step => step.verdict == :passes)
  )
}

test "searches and places lived in change no outcome, step or document" (seed: u32) {
  var rng = random.new(seed)
  (country, family) = (random_country(edit rng), random_family(edit rng))
  (before, after) = (screened(family, country), screened(with_searches(edit rng, family), country))
  expect after.outcome == before.outcome
  expect sorted_facts(after.documents_needed) == sorted_facts(before.documents_needed)
  expect apart_from_searches(after) == apart_from_searches(before)
}

fn apart_from_searches(report: Report) -> List<Route> {
  all_routes(report)
    .map(route => Route { ..route, searches_needed: [], ready: false })
    .sorted_by(route => name_of(route))
}

test "each search for a gap only removes days, until every route that holds is ready" (seed: u32) {
  var rng = random.new(seed)
  (country, bare) = (random_country(edit rng), random_family(edit rng))
  var family = with_searches(edit rng, bare)
  for at, (proves, _) in dated_facts(family) {
    family.records["record-{at}"] = Record { proves, description: "A copy" }
  }

  var report = screened(family, country)
  while rng.choice(report.searches_needed) is some(entry) {
    family.searches["search-{family.searches.size}"] = Search {
      person: entry.person,
      kind: entry.kind,
      country: entry.country,
      description: "No record",
      covers: entry.gaps[0],
    }

    after = screened(family, country)
    expect days_asked(after.searches_needed).size < days_asked(report.searches_needed).size
    before = routes_by_name(report)
    for name, route in routes_by_name(after) {
      expect days_asked(before[name].searches_needed).has_all(days_asked(route.searches_needed))
      expect route.ready or not before[name].ready
    }

    report = after
  }

  expect report.promising.all(route => route.ready)
}

test "a family's dates clash just if no choice of them is in order" (seed: u32) {
  var rng = random.new(seed)
  for _ in 0..10 {
    family = crowded_family(edit rng, today: 0)
    if possible_families(family, today: 0).is_empty() {
      expect family.check(today: 0) fails Refusal { .. }
    } else {
      _ = family.check(today: 0)
    }
  }
}

// The server refuses these families' birth parents as too young, so this screens them directly.
test "a narrowed family is judged on just the days that it could have been" (seed: u32) {
  var rng = random.new(seed)
  country = random_country(edit rng, from: -12)
  family = crowded_family(edit rng, today: 0)
  if possible_families(family, today: 0).is_empty() { return }

  report = screened(Family { people: narrowed(family.people, today: 0) }, country)
  expect reported_judgments(report) == possible_judgments(family, country.rules, today: 0)
}

// The model can't try ranges this wide, so it takes the earliest or the latest day of every one.
test "a family whose ranges reach the calendar's ends is screened" (seed: u32) {
  var rng = random.new(seed)
  country = random_country(edit rng)
  var family = random_pair(edit rng)
  for (fact, date) in dated_facts(family) {
    first = if rng.below(2) == 0 { dates.first_day } else { date.first }
    redate(edit family, fact, first, if rng.below(2) == 0 { dates.last_day } else { date.last })
  }

  family.people = narrowed(family.people, today: dates.last_day)
  (outcome, is_earliest) = (screened(family, country).outcome, each(true, false))
  for (fact, date) in dated_facts(family) {
    day = if is_earliest { date.first } else { date.last }
    redate(edit family, fact, day, day)
  }

  expect is_in_order(family, today: dates.last_day)
  holds = modeled(family, country.rules).any(route => route.outcome == :holds)
  expect outcome != if holds { :broken } else { :holds }
}
