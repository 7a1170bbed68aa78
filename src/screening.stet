// The report on one family under one country's rules.
import json { Json }
import ./family { Fact, Records, adoption_of, birth_of, event_of }
import ./law { Country }
import ./lines { Ancestry, Chain, Line }
import ./names { Handle }
import ./transmission { Step, follow, possible_losses }

pub type Outcome = holds | undetermined | broken
pub Outcome is Json

// What became of one line. If it's broken, its steps are the ones before the break.
pub data Route is Json {
  line: Chain,
  outcome: Outcome,
  steps: List<Step>,
  breaks_at: Step? = none,
  documents_needed: List<Fact> = [],
}

pub data Report is Json {
  country: Handle,
  outcome: Outcome,
  promising: List<Route>,
  undetermined: List<Route>,
  broken: List<Route>,
  documents_needed: List<Fact>,
}

pub fn screen(ancestry: Ancestry, records: Records, country: Country) -> Report {
  // One line that holds is enough, whatever became of the others.
  claim (result.outcome == :holds) == any line in ancestry.lines(country.code) {
    every step in follow(line, ancestry, country) { step.verdict == :passes }
  }

  claim (result.outcome == :broken) == every line in ancestry.lines(country.code) {
    any step in follow(line, ancestry, country) { step.verdict == :breaks }
  }

  recorded = Set.of(records.map((_, record) => record.proves))
  routes = ancestry.lines(country.code).map(line => {
    route(
      line.chain,
      follow(line, ancestry, country),
      documents_for(line, ancestry, country),
      recorded,
    )
  })

  report(country.code, routes)
}

fn route(line: Chain, steps: [Step], required: [Fact], recorded: Set<Fact>) -> Route {
  claim (result.outcome == :holds) == every step in steps { step.verdict == :passes }
  claim (result.outcome == :broken) == any step in steps { step.verdict == :breaks }

  // A broken line shows its first break, and any other shows all of its steps.
  claim (result.breaks_at is not none) == (result.outcome == :broken)
  claim every step in result.steps { step.verdict != :breaks }
  claim if result.breaks_at is some(step) {
    step.verdict == :breaks and (result.steps + [step]) == steps[..result.steps.size + 1]
  } else {
    result.steps == steps
  }

  claim every fact: Fact {
    result.documents_needed.has(fact)
      == (result.outcome != :broken and required.has(fact) and not recorded.has(fact))
  }

  if steps.find_where(step => step.verdict == :breaks) is some(at) {
    return Route { line, outcome: :broken, steps: steps[..at], breaks_at: steps[at] }
  }

  Route {
    line,
    outcome: if steps.all(step => step.verdict == :passes) { :holds } else { :undetermined },
    steps,
    documents_needed: required.filter(fact => not recorded.has(fact)),
  }
}

// A line rests on each birth and adoption along it, and on the date of anything that could have
// given or ended the citizenship.
fn documents_for(line: Line, ancestry: Ancestry, country: Country) -> List<Fact> {
  var facts = List<Fact>()
  for at, id in line.chain {
    person = ancestry.person(id)
    facts.push(birth_of(id))
    if at > 0 {
      parent = line.chain[at - 1]
      if person.parents[parent].adopted is not none { facts.push(adoption_of(id, parent)) }
    } else if line.origin is :naturalization(event) {
      facts.push(event_of(id, event, :naturalization))
    }

    for loss in possible_losses(person, country) {
      facts.push(event_of(id, loss.event, person.events[loss.event].kind))
    }
  }

  facts
}

fn report(country: Handle, routes: [Route]) -> Report {
  claim (result.outcome == :holds) == any route in routes { route.outcome == :holds }
  claim (result.outcome == :broken) == every route in routes { route.outcome == :broken }

  claim is_permutation(result.promising, routes.filter(route => route.outcome == :holds))
  claim is_permutation(result.undetermined, routes.filter(route => route.outcome == :undetermined))
  claim result.broken == routes.filter(route => route.outcome == :broken)
  claim every fact: Fact {
    result.documents_needed.has(fact) == any route in routes {
      route.outcome != :broken and route.documents_needed.has(fact)
    }
  }

  (promising, undetermined) = (ranked(routes, :holds), ranked(routes, :undetermined))
  outcome: Outcome = if not promising.is_empty() {
    :holds
  } else if not undetermined.is_empty() {
    :undetermined
  } else {
    :broken
  }

  Report {
    country,
    outcome,
    documents_needed: all_needed(promising + undetermined),
    promising,
    undetermined,
    broken: routes.filter(route => route.outcome == :broken),
  }
}

// The route that lacks the fewest documents comes first, and then the one with the nearer ancestor.
fn ranked(routes: [Route], outcome: Outcome) -> List<Route> {
  routes.filter(route => route.outcome == outcome).sorted_by(route => route.documents_needed.size)
}

fn all_needed(routes: [Route]) -> List<Fact> {
  claim every fact: Fact {
    result.has(fact) == any route in routes { route.documents_needed.has(fact) }
  }

  var needed = Set<Fact>()
  for route in routes { needed.extend(route.documents_needed) }

  needed.keys()
}
