// The report on one family under one country's rules. Nothing here can see another case.
part proofs/screening, specs/screening

import json { Json }
import ./coverage { Subject }
import ./family { Fact, People, Records, Searches, adoption_of, birth_of, event_of }
import ./law { Country }
import ./lines { Ancestry, Chain, Line, is_line, is_linked }
import ./names { Handle }
import ./searches {
  NeededSearch, asks_for, is_searched_country, is_well_formed, must_search, naturalized_from,
  searches_for, united,
}
import ./transmission {
  Step, Unknown, always_holds, follow, is_verdict_at, may_be_loss, never_holds, possible_losses,
}

pub type Outcome = holds | undetermined | broken
pub Outcome is Json

// What became of one line. If it's broken, its steps are the ones before the break.
pub data Route is Json {
  line: Chain,
  outcome: Outcome,
  steps: List<Step>,
  breaks_at: Step? = none,
  documents_needed: List<Fact> = [],
  searches_needed: List<NeededSearch> = [],
  ready: Bool = false,
}

pub data Report is Json {
  country: Handle,
  outcome: Outcome,
  promising: List<Route>,
  undetermined: List<Route>,
  broken: List<Route>,
  documents_needed: List<Fact>,
  searches_needed: List<NeededSearch>,
  ready: Bool,
  places_without_rules: List<Handle>,
  not_linked: List<Handle>,
}

// `entered` has those of the family's places that are the code of a country with rules.
pub fn screen(
  ancestry: Ancestry,
  records: Records,
  searches: Searches,
  country: Country,
  entered: Set<Handle>,
) -> Report {
  spec people = ancestry.people

  // One line that holds is enough, whatever became of the others.
  claim (result.outcome == :holds) == any line: Line {
    is_line(line, people, country.code) and always_holds(line, people, country)
  }

  claim (result.outcome == :broken) == every line: Line {
    if is_line(line, people, country.code) { never_holds(line, people, country) }
  }

  // Each line has one route, and there are no others.
  claim every line: Line {
    if is_line(line, people, country.code) {
      any route in result.routes() { route.reports(line, people, records, searches, country) }
    }
  }

  claim every route in result.routes() {
    any line: Line {
      is_line(line, people, country.code)
        and route.reports(line, people, records, searches, country)
    }
  }

  claim result.routes().size == ancestry.lines(country.code).size

  // Each route is listed under its outcome.
  claim every route in result.promising { route.outcome == :holds }
  claim every route in result.undetermined { route.outcome == :undetermined }
  claim every route in result.broken { route.outcome == :broken }

  // The client is asked for every document that a live line lacks, and for no other.
  claim every fact: Fact {
    result.documents_needed.has(fact)
      == (not is_recorded(fact, records) and any line: Line {
        is_line(line, people, country.code)
          and not never_holds(line, people, country)
          and rests_on(line, fact, people, country)
      })
  }

  // The report asks for just the days that its routes do, and is ready when one of them is.
  claim result.unites_searches()
  claim result.ready == any route in result.routes() { route.ready }

  // A misspelt place is never passed over without a word.
  claim is_ascending(result.places_without_rules)
  claim every place: Handle {
    result.places_without_rules.has(place)
      == (is_ancestral(place, people) and not entered.has(place))
  }

  // Everyone is either on a way up from the applicant, or listed.
  claim is_ascending(result.not_linked)
  claim every id: Handle {
    result.not_linked.has(id) == (people.has(id) and not is_linked(id, people))
  }

  recorded = recorded_facts(records)
  routes = ancestry.lines(country.code)
    .map(line => screen_line(line, ancestry, recorded, searches, country))

  prove every route in routes {
    any line: Line {
      is_line(line, people, country.code)
        and route.reports(line, people, records, searches, country)
    }
  }

  prove every line: Line {
    if is_line(line, people, country.code) {
      any route in routes { route.reports(line, people, records, searches, country) }
    }
  }

  report(
    country.code,
    routes,
    places_without_rules: all_but(ancestral_places(ancestry), entered),
    not_linked: all_but(ancestry.people.keys(), ancestry.linked()),
  )
}

fn ancestral_places(ancestry: Ancestry) -> List<Handle> {
  claim every place: Handle { result.has(place) == is_ancestral(place, ancestry.people) }

  linked = ancestry.linked()
  var places = List<Handle>()
  for id, person in ancestry.people {
    if linked.has(id) { places += person.places() }
  }

  places
}

fn all_but(handles: [Handle], left_out: Set<Handle>) -> List<Handle> {
  claim every handle: Handle {
    result.has(handle) == (handles.has(handle) and not left_out.has(handle))
  }

  claim is_ascending(result)

  Set.of(handles).difference(left_out).keys().sorted()
}

fn recorded_facts(records: Records) -> Set<Fact> {
  claim every fact: Fact { result.has(fact) == is_recorded(fact, records) }

  Set.of(records.map((_, record) => record.proves))
}

fn screen_line(
  line: Line,
  ancestry: Ancestry,
  recorded: Set<Fact>,
  searches: Searches,
  country: Country,
) -> Route {
  proved require is_line(line, ancestry.people, country.code), line.chain.all_distinct(id => id)
  claim every records: Records {
    if every fact: Fact { recorded.has(fact) == is_recorded(fact, records) } {
      result.reports(line, ancestry.people, records, searches, country)
    }
  }

  route(
    line.chain,
    follow(line, ancestry, country),
    documents_for(line, ancestry, country),
    recorded,
    searches_for(line, ancestry, searches, country),
  )
}

fn route(
  line: Chain,
  steps: [Step],
  required: [Fact],
  recorded: Set<Fact>,
  take searches_needed: List<NeededSearch>,
) -> Route {
  claim (result.outcome == :holds) == every step in steps { step.verdict == :passes }
  claim (result.outcome == :broken) == any step in steps { step.verdict == :breaks }

  // A broken line shows its first break, and any other shows all of its steps.
  claim (result.breaks_at is not none) == (result.outcome == :broken)
  claim every step in result.steps { step.verdict != :breaks }
  claim if result.breaks_at is some(step) {
    step.verdict == :breaks and (result.steps + [step]) == steps[..result.steps.size + 1]
  } else {
    result.steps == steps
  }

  claim every fact: Fact {
    result.documents_needed.has(fact)
      == (result.outcome != :broken and required.has(fact) and not recorded.has(fact))
  }

  claim if result.outcome == :broken {
    result.searches_needed.is_empty()
  } else {
    identical(result.searches_needed, old searches_needed)
  }

  claim result.ready
    == (result.outcome == :holds
      and result.documents_needed.is_empty()
      and result.searches_needed.is_empty())

  if steps.find_where(step => step.verdict == :breaks) is some(at) {
    return Route { line, outcome: :broken, steps: steps[..at], breaks_at: steps[at] }
  }

  holds = steps.all(step => step.verdict == :passes)
  documents_needed = required.filter(fact => not recorded.has(fact))
  Route {
    line,
    outcome: if holds { :holds } else { :undetermined },
    steps,
    ready: holds and documents_needed.is_empty() and searches_needed.is_empty(),
    documents_needed,
    searches_needed,
  }
}

fn documents_for(line: Line, ancestry: Ancestry, country: Country) -> List<Fact> {
  claim every fact: Fact {
    result.has(fact) == rests_on(line, fact, ancestry.people, country)
  }

  var facts = List<Fact>()
  for at, id in line.chain {
    invariant every fact: Fact {
      facts.has(fact)
        == any done in 0..at { is_needed_at(line, done, fact, ancestry.people, country) }
    }

    person = ancestry.person(id)
    facts.push(birth_of(id))
    if at > 0 {
      parent = line.chain[at - 1]
      if person.parents[parent].adopted is not none { facts.push(adoption_of(id, parent)) }
    } else if line.origin is :naturalization(event) {
      facts.push(event_of(id, event, :naturalization))
    }

    for loss in possible_losses(person, country) {
      facts.push(event_of(id, loss.event, person.events[loss.event].kind))
    }
  }

  facts
}

fn report(
  country: Handle,
  routes: [Route],
  take places_without_rules: List<Handle>,
  take not_linked: List<Handle>,
) -> Report {
  claim (result.outcome == :holds) == any route in routes { route.outcome == :holds }
  claim (result.outcome == :broken) == every route in routes { route.outcome == :broken }

  claim is_permutation(result.promising, routes.filter(route => route.outcome == :holds))
  claim is_permutation(result.undetermined, routes.filter(route => route.outcome == :undetermined))
  claim result.broken == routes.filter(route => route.outcome == :broken)
  claim every route in result.promising { route.outcome == :holds }
  claim every route in result.undetermined { route.outcome == :undetermined }
  claim every route in result.broken { route.outcome == :broken }
  claim result.routes().size == routes.size
  claim every route in routes {
    any listed in result.routes() { identical(route, listed) }
  }

  claim every listed in result.routes() {
    any route in routes { identical(route, listed) }
  }

  claim every fact: Fact {
    result.documents_needed.has(fact) == any route in routes {
      route.outcome != :broken and route.documents_needed.has(fact)
    }
  }

  claim result.unites_searches()
  claim result.ready == any route in result.routes() { route.ready }
  claim identical(result.places_without_rules, old places_without_rules)
  claim identical(result.not_linked, old not_linked)

  (promising, undetermined) = (ranked(routes, :holds), ranked(routes, :undetermined))
  proof outcomes_add_up(routes)
  prove promising.size == routes.count(route => route.outcome == :holds)
  prove undetermined.size == routes.count(route => route.outcome == :undetermined)
  prove routes.filter(route => route.outcome == :broken).size
    == routes.count(route => route.outcome == :broken)
  prove every listed in promising {
    any route in routes { identical(route, listed) }
  }

  prove every listed in undetermined {
    any route in routes { identical(route, listed) }
  }

  outcome: Outcome = if not promising.is_empty() {
    :holds
  } else if not undetermined.is_empty() {
    :undetermined
  } else {
    :broken
  }

  Report {
    country,
    outcome,
    documents_needed: all_needed(promising + undetermined),
    searches_needed: all_searches(routes),
    ready: routes.any(route => route.ready),
    promising,
    undetermined,
    broken: routes.filter(route => route.outcome == :broken),
    places_without_rules,
    not_linked,
  }
}

// The route that lacks the fewest documents and searches comes first, and then the one with the
// nearer ancestor.
fn ranked(routes: [Route], outcome: Outcome) -> List<Route> {
  routes
    .filter(route => route.outcome == outcome)
    .sorted_by(route => route.documents_needed.size + route.searches_needed.size)
}

fn all_needed(routes: [Route]) -> List<Fact> {
  claim every fact: Fact {
    result.has(fact) == any route in routes { route.documents_needed.has(fact) }
  }

  var needed = Set<Fact>()
  for route in routes { needed.extend(route.documents_needed) }

  needed.keys()
}

fn all_searches(routes: [Route]) -> List<NeededSearch> {
  claim is_well_formed(result)
  claim every subject: Subject {
    every day: Int {
      asks_for(result, subject, day)
        == any route in routes { asks_for(route.searches_needed, subject, day) }
    }
  }

  united(routes.flat_map(route => route.searches_needed))
}
