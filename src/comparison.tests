// Compares the screening of random families with the slow model's.
import json
import random
import ./checks
import ./dates
import ./family { Fact, Family, Record, Search, narrowed }
import ./law { Country, Rule }
import ./lines { Ancestry }
import ./model {
  Judgment, SearchDay, applicant_claims, as_entries, dated_facts, days_to_search, events_on,
  is_in_order, is_to_be_searched, modeled, name_of_line, name_of_obstacle, possible_families,
  possible_judgments, redate, settled,
}
import ./random_cases {
  all_adopted, crowded_family, random_country, random_family, random_pair, with_searches,
}
import ./refusals { Flaw }
import ./screening { Report, Route }
import ./searches { NeededSearch }
import ./transmission { Step }

fn screened(family: Family, country: Country) -> Report {
  screening.screen(Ancestry(family.people), family.records, family.searches, country, Set())
}

fn name_of(route: Route) -> Text { name_of_line(route.line, route.steps) }

fn all_routes(report: Report) -> List<Route> {
  report.promising + report.undetermined + report.broken
}

pub fn reported_judgments(report: Report) -> Map<Text, Judgment> {
  Map.of(all_routes(report), route => {
    var verdicts = route.steps.map(step => step.verdict)
    if route.breaks_at is some(step) { verdicts.push(step.verdict) }
    (name_of(route), Judgment { outcome: route.outcome, verdicts })
  })
}

// ## Whole reports

fn sorted_facts(facts: [Fact]) -> List<Fact> { facts.sorted_by(fact => json.encode(fact)) }

// Sorts the lists whose order the model doesn't give.
fn normalized(take routes: List<Route>) -> List<Route> {
  for edit route in routes {
    route.documents_needed = sorted_facts(route.documents_needed)
    for edit step in route.steps { normalize(edit step) }
    if edit route.breaks_at is some(step) { normalize(edit step) }
  }

  routes.sorted_by(route => name_of(route))
}

fn normalize(edit step: Step) {
  step.obstacles.sort_by(obstacle => name_of_obstacle(obstacle))
  step.dates_to_confirm = sorted_facts(step.dates_to_confirm)
}

fn compare_with_model(family: Family, country: Country) {
  (report, expected) = (screened(family, country), normalized(modeled(family, country.rules)))
  found = normalized(all_routes(report))
  expect found.map(route => name_of(route)) == expected.map(route => name_of(route))

  days = expected.map(route => days_to_search(route, family, country.rules))
  for at, route in found {
    ready = route.outcome == :holds and route.documents_needed == [] and days[at] == []
    expect route == Route { ..expected[at], searches_needed: as_entries(days[at]), ready }
  }

  expect report.ready == found.any(route => route.ready)
  expect report.searches_needed == as_entries(days.join([]))

  needed = Set.of(expected.flat_map(route => route.documents_needed))
  expect sorted_facts(report.documents_needed) == sorted_facts(needed.keys())

  for routes in [report.promising, report.undetermined, report.broken] {
    expect routes
      .map(route => (route.documents_needed.size + route.searches_needed.size, route.line.size))
      .is_sorted()
  }
}

test "a family's lines, breaks, reasons, doubts, documents and searches are the model's" (
  seed: u32,
) {
  var rng = random.new(seed)
  (country, family) = (random_country(edit rng), random_family(edit rng))
  compare_with_model(with_searches(edit rng, family), country)
}

test "so are those of a parent and a child whose dates are all uncertain" (seed: u32) {
  var rng = random.new(seed)
  (country, family) = (random_country(edit rng), random_pair(edit rng))
  compare_with_model(with_searches(edit rng, family), country)
}

test "confirming the listed dates decides a line" (seed: u32) {
  var rng = random.new(seed)
  (country, family) = (random_country(edit rng), random_family(edit rng))

  for route in screened(family, country).undetermined {
    listed = route.steps.flat_map(step => step.dates_to_confirm)
    for confirmed in settled(family, fact => listed.has(fact)) {
      expect screened(confirmed, country).undetermined
        .all(other => name_of(other) != name_of(route))
    }
  }
}

// ## Searches

fn routes_by_name(report: Report) -> Map<Text, Route> {
  Map.of(all_routes(report), route => (name_of(route), route))
}

fn days_asked(needed: [NeededSearch]) -> Set<SearchDay> {
  var days = Set<SearchDay>()
  for entry in needed {
    for gap in entry.gaps {
      for day in gap.first..=gap.last {
        days.add(SearchDay { person: entry.person, kind: entry.kind, country: entry.country, day })
      }
    }
  }

  days
}

test "an unknown loss that breaks a live route is on a day that's covered or asked for" (
  seed: u32,
) {
  var rng = random.new(seed)
  (country, bare) = (random_country(edit rng), random_family(edit rng))
  family = with_searches(edit rng, bare)
  (report, histories) = (screened(family, country), settled(family, _ => true))
  truth = histories[rng.below(histories.size)]
  for route in report.promising + report.undetermined {
    if route.line.size == 1 or not holds_in(truth, route, country.rules) { continue }
    (at, asked) = (rng.below(route.line.size - 1), days_asked(route.searches_needed))
    (person, child) = (route.line[at], truth.people[route.line[at + 1]])
    for day in truth.people[person].born.first..20 {
      for event in events_on(day) {
        if not is_to_be_searched(event, family.people[person], route.steps[at], child) { continue }
        unknown = SearchDay { person, kind: event.kind, country: event.country, day }
        if unknown.is_covered(family) or asked.has(unknown) { continue }

        var worse = copy truth
        worse.people[person].events["unknown"] = event
        expect holds_in(worse, route, country.rules)
      }
    }
  }
}

fn holds_in(exact: Family, route: Route, rules: [Rule]) -> Bool {
  applicant_claims(exact, rules).any(
    held => name_of_line(held.line, held.steps) == name_of(route)
      and held.steps.all(step => step.verdict == :passes)
  )
}

test "searches and places lived in change no outcome, step or document" (seed: u32) {
  var rng = random.new(seed)
  (country, family) = (random_country(edit rng), random_family(edit rng))
  (before, after) = (screened(family, country), screened(with_searches(edit rng, family), country))
  expect after.outcome == before.outcome
  expect sorted_facts(after.documents_needed) == sorted_facts(before.documents_needed)
  expect apart_from_searches(after) == apart_from_searches(before)
}

fn apart_from_searches(report: Report) -> List<Route> {
  all_routes(report)
    .map(route => Route { ..route, searches_needed: [], ready: false })
    .sorted_by(route => name_of(route))
}

test "each search for a gap only removes days, until every route that holds is ready" (seed: u32) {
  var rng = random.new(seed)
  (country, bare) = (random_country(edit rng), random_family(edit rng))
  var family = with_searches(edit rng, bare)
  for at, (proves, _) in dated_facts(family) {
    family.records["record-{at}"] = Record { proves, description: "A copy" }
  }

  var report = screened(family, country)
  while rng.choice(report.searches_needed) is some(entry) {
    family.searches["search-{family.searches.size}"] = Search {
      person: entry.person,
      kind: entry.kind,
      country: entry.country,
      description: "No record",
      covers: entry.gaps[0],
    }

    after = screened(family, country)
    expect days_asked(after.searches_needed).size < days_asked(report.searches_needed).size
    before = routes_by_name(report)
    for name, route in routes_by_name(after) {
      expect days_asked(before[name].searches_needed).has_all(days_asked(route.searches_needed))
      expect route.ready or not before[name].ready
    }

    report = after
  }

  expect report.promising.all(route => route.ready)
}

// ## Narrowing

fn first_flaw(family: Family) -> Flaw? {
  checks.before_saving(family, saved: Map(), today: 0) catch refusal { return refusal.flaw }
  none
}

test "a family's dates clash just if no choice of them is in order" (seed: u32) {
  var rng = random.new(seed)
  for _ in 0..10 {
    family = crowded_family(edit rng, today: 0)
    if possible_families(family, today: 0).is_empty() {
      expect first_flaw(family) is some(:in_future | :before_birth | :parent_not_older)
    } else if family == all_adopted(family, today: 0) {
      expect first_flaw(family) is none
    } else {
      expect first_flaw(family) == :parent_too_young  // That's checked after the dates' order.
    }
  }
}

// The server refuses these families' birth parents as too young, so this screens them directly.
test "a narrowed family is judged on just the days that it could have been" (seed: u32) {
  var rng = random.new(seed)
  country = random_country(edit rng, from: -12)
  family = crowded_family(edit rng, today: 0)
  if possible_families(family, today: 0).is_empty() { return }

  report = screened(Family { people: narrowed(family.people, today: 0) }, country)
  expect reported_judgments(report) == possible_judgments(family, country.rules, today: 0)
}

// The model can't try ranges this wide, so it takes the earliest or the latest day of every one.
test "a family whose ranges reach the calendar's ends is screened" (seed: u32) {
  var rng = random.new(seed)
  country = random_country(edit rng)
  var family = random_pair(edit rng)
  for (fact, date) in dated_facts(family) {
    first = if rng.below(2) == 0 { dates.first_day } else { date.first }
    redate(edit family, fact, first, if rng.below(2) == 0 { dates.last_day } else { date.last })
  }

  family.people = narrowed(family.people, today: dates.last_day)
  (outcome, is_earliest) = (screened(family, country).outcome, each(true, false))
  for (fact, date) in dated_facts(family) {
    day = if is_earliest { date.first } else { date.last }
    redate(edit family, fact, day, day)
  }

  expect is_in_order(family, today: dates.last_day)
  holds = modeled(family, country.rules).any(route => route.outcome == :holds)
  expect outcome != if holds { :broken } else { :holds }
}
