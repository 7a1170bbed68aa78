// A slow model of a screening, which tries every combination of a family's uncertain dates. It
// shares no function with the code, and src/comparison.tests holds the code to it.
import time { Date }
import ./dates { Day, Span }
import ./family { Event, EventKind, Fact, Family, Person }
import ./law { Rule }
import ./names { Handle }
import ./screening { Outcome, Route }
import ./searches { NeededSearch }
import ./steps { Verdict }
import ./transmission { Explanation, Step }

// ## The model, for a family whose dates are all exact

// One way in which a person may have got the citizenship.
pub data Claim {
  line: List<Handle>,
  steps: List<Step>,
  rests_on: List<Fact>,
  has_tie: Bool = true,
  naturalized: Day? = none,
  generations_abroad: Int = 0,
}

fn law_on(rules: [Rule], day: Day) -> Rule {
  var found = rules[0]
  for rule in rules {
    if rule.starts_on is some(start) and start.day_number() <= day { found = rule }
  }

  found
}

pub fn applicant_claims(family: Family, rules: [Rule]) -> List<Claim> {
  claims_of("applicant", family, rules).map(held => {
    step = Step { kind: :retention, person: "applicant", verdict: :passes }
    obstacles = why_not_citizen(family.people["applicant"], held, dates.last_day, rules)
    Claim { ..held, steps: held.steps + [stopped_by(step, obstacles)] }
  })
}

fn claims_of(id: Handle, family: Family, rules: [Rule]) -> List<Claim> {
  person = family.people[id]
  var claims = own_claims(id, person, rules)
  has_tie = claims.any(own => own.has_tie)
  for parent, _ in person.parents {
    for held in claims_of(parent, family, rules) {
      if held.has_tie or not has_tie { claims.push(inherited(held, parent, id, family, rules)) }
    }
  }

  for edit held in claims {
    held.rests_on.push(Fact { kind: :birth, person: id })
    for name, event in person.events {
      if rules.any(rule => is_loss(event, rule)) { held.rests_on.push(fact_of(id, name, event)) }
    }
  }

  claims
}

fn own_claims(id: Handle, person: Person, rules: [Rule]) -> List<Claim> {
  birth = Step { kind: :birth, person: id, date: person.born, verdict: :passes }
  var claims = List<Claim>()
  if person.born_in == "veldra" {
    rule = law_on(rules, person.born.first)
    step =
      stopped_by(Step { ..birth, rules: [rule.name] }, unless(rule.birthright, "no_birthright"))
    claims.push(Claim { line: [id], steps: [step], rests_on: [] })
  }

  for name, event in person.events {
    if event.kind == :naturalization and event.country == "veldra" {
      claims.push(Claim {
        line: [id],
        steps: [Step { ..birth, kind: :naturalization, event: name, date: event.date }],
        rests_on: [fact_of(id, name, event)],
        naturalized: event.date.first,
      })
    }
  }

  if claims.is_empty() and person.parents.is_empty() {
    step = stopped_by(birth, unless(false, "no_tie_to_country"))
    claims.push(Claim { line: [id], steps: [step], rests_on: [], has_tie: false })
  }

  claims
}

fn inherited(held: Claim, parent: Handle, id: Handle, family: Family, rules: [Rule]) -> Claim {
  child = family.people[id]
  (born, parentage) = (child.born.first, child.parents[parent])
  rule = law_on(rules, born)
  abroad = if child.born_in == "veldra" { 0 } else { held.generations_abroad + 1 }

  var rests_on = copy held.rests_on
  var obstacles = why_not_citizen(family.people[parent], held, born, rules)
    + unless(rule.passes_through.has(parentage.role), "parent_cannot_pass")
    + unless(abroad <= (rule.max_generations_abroad else abroad), "generation_limit")
  if parentage.adopted is some(date) {
    rests_on.push(Fact { kind: :adoption, person: id, parent })
    obstacles += unless(
      was_young_enough(born, date.first, rule),
      if rule.adopted_before_age is none { "adoption_not_recognized" } else { "adopted_too_late" },
    )
  }

  step = Step {
    kind: :descent,
    person: id,
    parent,
    date: child.born,
    rules: [rule.name],
    verdict: :passes,
  }

  Claim {
    line: held.line + [id],
    steps: held.steps + [stopped_by(step, obstacles)],
    rests_on,
    has_tie: held.has_tie,
    generations_abroad: abroad,
  }
}

fn was_young_enough(born: Day, adopted: Day, rule: Rule) -> Bool {
  (birth, date) = (Date.from_day_number(born), Date.from_day_number(adopted))
  limit = rule.adopted_before_age else return false
  (Int(date.year), date.month, date.day) < (birth.year + limit, birth.month, birth.day)
}

fn why_not_citizen(person: Person, held: Claim, day: Day, rules: [Rule]) -> List<Explanation> {
  var found = unless((held.naturalized else day) <= day, "parent_not_yet_citizen")
  for name, event in person.events {
    on = event.date.first
    if on > day or (held.naturalized is some(since) and on <= since) { continue }
    rule = law_on(rules, on)
    if not is_loss(event, rule) { continue }
    reason: Text = match event.kind {
      :renunciation => "lost_by_renunciation"
      :naturalization => "lost_by_foreign_naturalization"
    }

    found.push(Explanation {
      reason,
      is_certain: true,
      event: name,
      date: event.date,
      rule: rule.name,
    })
  }

  found
}

fn is_loss(event: Event, rule: Rule) -> Bool {
  match event.kind {
    :renunciation => event.country == "veldra" and rule.lost_by.has(:renunciation)
    :naturalization => event.country != "veldra" and rule.lost_by.has(:foreign_naturalization)
  }
}

fn unless(is_met: Bool, reason: Str) -> List<Explanation> {
  if is_met { [] } else { [Explanation { reason, is_certain: true }] }
}

fn stopped_by(step: Step, obstacles: [Explanation]) -> Step {
  Step { ..step, obstacles, verdict: if obstacles.is_empty() { :passes } else { :breaks } }
}

fn fact_of(person: Handle, name: Handle, event: Event) -> Fact {
  fact = Fact { kind: :naturalization, person, event: name }
  if event.kind == :renunciation { Fact { ..fact, kind: :renunciation } } else { fact }
}

// ## What a screening passes over

fn with_ancestors(id: Handle, family: Family) -> List<Handle> {
  [id] + family.people[id].parents.keys().flat_map(parent => with_ancestors(parent, family))
}

pub fn not_linked(family: Family) -> List<Handle> {
  linked = with_ancestors("applicant", family)
  family.people.keys().filter(id => not linked.has(id)).sorted_by(id => id.bytes)
}

pub fn places_without_rules(family: Family, entered: [Handle]) -> List<Handle> {
  var found = List<Handle>()
  for id in with_ancestors("applicant", family) {
    found.push_unique(family.people[id].born_in)
    for place in family.people[id].lived_in { found.push_unique(place) }
    for _, event in family.people[id].events { found.push_unique(event.country) }
  }

  found.filter(place => not entered.has(place)).sorted_by(place => place.bytes)
}

// ## Searches, one day at a time

pub data SearchDay { person: Handle, kind: EventKind, country: Handle, day: Day }

pub const all_places: List<Handle> = ["veldra", "us", "u-s", "ca"]

// `gained` is the step by which the ancestor got the citizenship.
pub fn is_to_be_searched(event: Event, ancestor: Person, gained: Step, child: Person) -> Bool {
  place = event.country
  if event.kind == :renunciation { return place == "veldra" }
  for _, entered in ancestor.events {
    if gained.event is some(oath) and entered.date.last <= ancestor.events[oath].date.first {
      continue
    }

    if entered.kind == :naturalization and entered.country == place { return false }
  }

  homes = ancestor.lived_in + ancestor.events.values().map(entered => entered.country)
  place != "veldra" and (homes.has(place) or (place == child.born_in and place != ancestor.born_in))
}

pub fn events_on(day: Day) -> List<Event> {
  date = Span { first: day, last: day }
  EventKind.all.flat_map(kind => all_places.map(country => Event { kind, country, date }))
}

pub fn SearchDay.is_covered(self, family: Family) -> Bool {
  family.searches.any(
    (_, search) => search.person == @person
      and search.kind == @kind
      and search.country == @country
      and search.covers.first <= @day <= search.covers.last
  )
}

pub fn days_to_search(route: Route, family: Family, rules: [Rule]) -> List<SearchDay> {
  if route.outcome == :broken { return [] }

  var found = List<SearchDay>()
  for at, person in route.line[..route.line.size - 1] {
    (ancestor, child) = (family.people[person], family.people[route.line[at + 1]])
    for day in ancestor.born.first..=child.born.last {
      if route.steps[at].event is some(oath) and day <= ancestor.events[oath].date.first {
        continue
      }

      for event in events_on(day) {
        if is_to_be_searched(event, ancestor, route.steps[at], child)
            and is_loss(event, law_on(rules, day)) {
          found.push(SearchDay { person, kind: event.kind, country: event.country, day })
        }
      }
    }
  }

  found.filter(wanted => not wanted.is_covered(family))
}

pub fn as_entries(days: [SearchDay]) -> List<NeededSearch> {
  groups = days.group_by(wanted => "{wanted.person} {wanted.kind} {wanted.country}")
  groups.keys().sorted().map(name => {
    numbers = Set.of(groups[name].map(wanted => Int(wanted.day))).keys().sorted()
    firsts = numbers.filter(day => not numbers.has(day - 1))
    lasts = numbers.filter(day => not numbers.has(day + 1))
    gaps = List.filled_by(firsts.size, at => Span { first: firsts[at], last: lasts[at] })
    sample = groups[name][0]
    NeededSearch { person: sample.person, kind: sample.kind, country: sample.country, gaps }
  })
}

// ## Every combination of dates

pub fn dated_facts(family: Family) -> List<(Fact, Span)> {
  var found = List<(Fact, Span)>()
  for id, person in family.people {
    found.push((Fact { kind: :birth, person: id }, person.born))
    for parent, parentage in person.parents {
      if parentage.adopted is some(date) {
        found.push((Fact { kind: :adoption, person: id, parent }, date))
      }
    }

    for name, event in person.events { found.push((fact_of(id, name, event), event.date)) }
  }

  found
}

pub fn redate(edit family: Family, fact: Fact, first: Day, last: Day) {
  date = Span { first, last }
  edit person = family.people[fact.person]
  if fact.parent is some(parent) {
    person.parents[parent].adopted = date
  } else if fact.event is some(event) {
    person.events[event].date = date
  } else {
    person.born = date
  }
}

// Each way to make the chosen dates exact.
pub fn settled(family: Family, is_chosen: fn(Fact) -> Bool) -> List<Family> {
  var families: List<Family> = [family]
  for (fact, date) in dated_facts(family) {
    if date.first == date.last or not is_chosen(fact) { continue }
    families = families.flat_map(before => List.filled_by(date.last - date.first + 1, at => {
      var after = copy before
      redate(edit after, fact, date.first + at, date.first + at)
      after
    }))
  }

  families
}

// Whether a family's exact dates could be true together.
pub fn is_in_order(family: Family, today: Day) -> Bool {
  dated_facts(family).all(((fact, date)) => {
    person = family.people[fact.person]
    person.born.first <= date.first <= today
      and person.parents.all((parent, _) => family.people[parent].born.first < person.born.first)
  })
}

pub fn possible_families(family: Family, today: Day) -> List<Family> {
  settled(family, _ => true).filter(exact => is_in_order(exact, today))
}

// An event whose day is searched on every combination that's in order. One whose day is searched on
// all the other combinations too comes first.
pub fn disproved_event(family: Family, today: Day) -> Text? {
  always_searched(family, settled(family, _ => true))
    else always_searched(family, possible_families(family, today))
}

fn always_searched(family: Family, combinations: [Family]) -> Text? {
  for person, entered in family.people {
    for name, event in entered.events {
      is_searched = combinations.all(exact => {
        day = exact.people[person].events[name].date.first
        SearchDay { person, kind: event.kind, country: event.country, day }.is_covered(family)
      })

      if is_searched { return "people.{person}.events.{name}" }
    }
  }

  none
}

// A line's outcome, and its steps' verdicts as far as its break.
pub data Judgment { outcome: Outcome, verdicts: List<Verdict> }

// Judges each line on just the combinations that are in order.
pub fn possible_judgments(family: Family, rules: [Rule], today: Day) -> Map<Text, Judgment> {
  trials = possible_families(family, today).map(exact => applicant_claims(exact, rules))
  var found = Map<Text, Judgment>()
  for which, sample in trials[0] {
    tried = trials.map(claims => claims[which])
    var verdicts = List.filled_by(sample.steps.size, at => {
      merged_step(tried.map(held => held.steps[at]), family).verdict
    })

    if verdicts.find(:breaks) is some(at) { verdicts.truncate(at + 1) }
    found[name_of_line(sample.line, sample.steps)] = Judgment {
      outcome: merged_outcome(tried),
      verdicts,
    }
  }

  found
}

// A line is undetermined if dates that are in order can change its outcome, and otherwise only if
// its steps can each pass but not together.
fn merged_outcome(tried: [Claim]) -> Outcome {
  passes = tried.map(held => held.steps.map(step => step.verdict == :passes))
  holding = passes.count(trial => not trial.has(false))
  can_pass = List.filled_by(passes[0].size, at => passes.any(trial => trial[at]))
  if holding == tried.size {
    :holds
  } else if holding == 0 and can_pass.has(false) {
    :broken
  } else {
    :undetermined
  }
}

// One combination of dates.
data Trial {
  // No date changes which claims there are, or their order.
  claims: List<Claim>,
  // For each fact that could be a day later, the position of the trial that differs in just that.
  next: Map<Fact, Int>,
}

fn trials_of(family: Family, rules: [Rule]) -> List<Trial> {
  (families, facts) = (settled(family, _ => true), dated_facts(family))
  days = families.map(exact => dated_facts(exact).map(((_, date)) => Int(date.first)))
  positions = Map.of_pairs(List.filled_by(days.size, at => (days[at], at)))
  List.filled_by(families.size, at => {
    var next = Map<Fact, Int>()
    for moved, (fact, _) in facts {
      var later = copy days[at]
      later[moved] += 1
      if positions.get(later) is some(position) { next[fact] = position }
    }

    Trial { claims: applicant_claims(families[at], rules), next }
  })
}

pub fn modeled(family: Family, rules: [Rule]) -> List<Route> {
  trials = trials_of(family, rules)
  List.filled_by(trials[0].claims.size, which => merged_route(trials, which, family))
}

// What's to be said of one claim, given what became of it on each combination of dates.
fn merged_route(trials: [Trial], which: Int, family: Family) -> Route {
  sample = trials[0].claims[which]
  (line, rests_on) = (sample.line, sample.rests_on)
  steps = List.filled_by(sample.steps.size, at => {
    tried = trials.map(trial => trial.claims[which].steps[at])
    Step { ..merged_step(tried, family), dates_to_confirm: deciding_dates(trials, tried) }
  })

  holding = trials.count(trial => trial.claims[which].steps.all(step => step.verdict == :passes))
  if holding == 0 {
    at = steps.find_where(step => step.verdict == :breaks)
      else panic("a line that never holds has a step that never passes")
    return Route { line, outcome: :broken, steps: steps[..at], breaks_at: steps[at] }
  }

  Route {
    line,
    outcome: if holding == trials.size { :holds } else { :undetermined },
    steps,
    documents_needed: rests_on.filter(
      fact => not family.records.any((_, held) => held.proves == fact)
    ),
  }
}

// The dates that can change a step's verdict while all the others stay as they are.
fn deciding_dates(trials: [Trial], tried: [Step]) -> List<Fact> {
  var found = List<Fact>()
  for at, trial in trials {
    for fact, other in trial.next {
      if tried[at].verdict != tried[other].verdict { found.push_unique(fact) }
    }
  }

  found
}

// The first trial has the earliest of each date, and the last has the latest.
fn merged_step(trials: [Step], family: Family) -> Step {
  var step = Step { ..trials[0], obstacles: [] }
  if step.date is some(earliest) and trials.last()?.date is some(latest) {
    step.date = Span { first: earliest.first, last: latest.last }
  }

  for trial in trials {
    if trial.verdict != step.verdict { step.verdict = :undetermined }
    for rule in trial.rules { step.rules.push_unique(rule) }
  }

  events = family.people[step.parent else step.person].events
  for _, same in trials
      .flat_map(trial => trial.obstacles)
      .group_by(obstacle => name_of_obstacle(obstacle)) {
    var obstacle = same.min_by(found => found.date?.first else 0) else panic("no group is empty")
    obstacle.is_certain = same.size == trials.size
    if obstacle.event is some(event) { obstacle.date = events[event].date }
    step.obstacles.push(obstacle)
  }

  step
}

pub fn name_of_line(line: [Handle], steps: [Step]) -> Text {
  "{steps.first()?.event else "birth"} {line.join(" ")}"
}

pub fn name_of_obstacle(obstacle: Explanation) -> Text {
  "{obstacle.reason} {obstacle.event else "-"}"
}
