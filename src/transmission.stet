// Follows a citizenship down one line, and explains each step. Nothing here can see the client's
// records, so a missing document can't change a verdict.
import json { Json }
import ./dates { Span }
import ./family { Fact, Person, adoption_of, applicant, birth_of, event_of }
import ./law { Country, LossCause, periods }
import ./lines { Ancestry, Line, Origin }
import ./names { Handle }
import ./steps { Descent, Finding, Loss, Obstacle, Status, Verdict }

// A line starts with a birth or a naturalization, has a descent for each child, and ends with
// whether the applicant has kept the citizenship.
pub type StepKind = birth | naturalization | descent | retention

pub data Step is Json {
  kind: StepKind,
  person: Handle,
  parent: Handle? = none,
  event: Handle? = none,
  // The date of the person's birth or naturalization.
  date: Span? = none,
  // The rules that were in force over the days of that birth.
  rules: List<Handle> = [],
  verdict: Verdict,
  obstacles: List<Explanation> = [],
  // Knowing these exactly would decide the step.
  dates_to_confirm: List<Fact> = [],
}

// For a loss, it also has the event, its date and the rule that made it one.
pub data Explanation is Json {
  reason: Text,
  is_certain: Bool,
  event: Handle? = none,
  date: Span? = none,
  rule: Handle? = none,
}

// Someone on a line, and their naturalization if the line starts with it.
data Holder { id: Handle, person: read Person, naturalization: Handle? = none }

pub fn follow(line: Line, ancestry: Ancestry, country: Country) -> List<Step> {
  var holder = Holder { id: line.chain[0], person: ancestry.person(line.chain[0]) }
  if line.origin is :naturalization(event) { holder.naturalization = event }

  var found: List<Step> = [first_step(holder, line.origin, country)], generations_abroad = 0
  for id in line.chain[1..] {
    child = Holder { id, person: ancestry.person(id) }
    generations_abroad = if child.person.born_in == country.code {
      0
    } else {
      generations_abroad + 1
    }

    found.push(descent_step(holder, child, generations_abroad, country))
    holder = child
  }

  found + [retention_step(holder, country)]
}

fn first_step(holder: Holder, origin: Origin, country: Country) -> Step {
  (person, born) = (holder.id, holder.person.born)
  match origin {
    :no_tie => {
      obstacle = Explanation { reason: "no_tie_to_country", is_certain: true }
      Step { kind: :birth, person, date: born, verdict: :breaks, obstacles: [obstacle] }
    }
    :naturalization(event) => Step {
      kind: :naturalization,
      person,
      event,
      date: holder.naturalized(),
      verdict: :passes,
    }
    :birth => {
      finding = steps.judge_birth(country.rules, born)
      Step {
        kind: :birth,
        person,
        date: born,
        rules: rules_over(born, country),
        verdict: finding.verdict,
        obstacles: explained(finding),
        dates_to_confirm: if finding.verdict == :undetermined { [birth_of(person)] } else { [] },
      }
    }
  }
}

fn descent_step(parent: Holder, child: Holder, generations_abroad: Size, country: Country) -> Step {
  (born, parentage) = (child.person.born, child.person.parents[parent.id])
  finding = steps.judge_descent(country.rules, Descent {
    parent: parent.status(country),
    role: parentage.role,
    born,
    adopted: parentage.adopted,
    generations_abroad,
  })

  var doubts = List<Fact>()
  if finding.verdict == :undetermined {
    if not born.is_exact() { doubts.push(birth_of(child.id)) }
    if parentage.adopted is some(date)
        and not date.is_exact()
        and finding.obstacles.any(obstacle => obstacle.cause is :bar(:adopted_too_late)) {
      doubts.push(adoption_of(child.id, parent.id))
    }

    doubts += parent.doubts_about_status(finding)
  }

  Step {
    kind: :descent,
    person: child.id,
    parent: parent.id,
    date: born,
    rules: rules_over(born, country),
    verdict: finding.verdict,
    obstacles: explained(finding),
    dates_to_confirm: doubts,
  }
}

fn retention_step(holder: Holder, country: Country) -> Step {
  finding = steps.judge_retention(country.rules, holder.status(country))
  Step {
    kind: :retention,
    person: holder.id,
    verdict: finding.verdict,
    obstacles: explained(finding),
    dates_to_confirm: if finding.verdict == :undetermined {
      holder.doubts_about_status(finding)
    } else {
      []
    },
  }
}

// ## Status

fn Holder.naturalized(self) -> Span? { @person.events[try @naturalization].date }

fn Holder.status(self, country: Country) -> Status {
  Status { naturalized: @naturalized(), losses: possible_losses(@person, country) }
}

// The events that would end the country's citizenship under at least one of its rules.
pub fn possible_losses(person: Person, country: Country) -> List<Loss> {
  person.events.filter_map((id, event) => {
    cause: LossCause = match event.kind {
      :naturalization if event.country != country.code => :foreign_naturalization
      :renunciation if event.country == country.code => :renunciation
      else => return none
    }

    if not country.rules.any(rule => rule.lost_by.has(cause)) { return none }
    Loss { event: id, cause, date: event.date }
  })
}

// The holder's events that have uncertain dates, and that an obstacle turns on.
fn Holder.doubts_about_status(self, finding: Finding) -> List<Fact> {
  var events = List<Handle>()
  for obstacle in finding.obstacles {
    if obstacle.cause is not (:loss(_, _) | :bar(:parent_not_yet_citizen)) { continue }
    if @naturalization is some(event) { events.push_unique(event) }
    if obstacle.cause is :loss(loss, _) { events.push(loss.event) }
  }

  events
    .filter(id => not @person.events[id].date.is_exact())
    .map(id => event_of(@id, id, @person.events[id].kind))
}

// ## Explanations

fn rules_over(date: Span, country: Country) -> List<Handle> {
  periods(country.rules, date).map(period => period.rule.name)
}

fn explained(finding: Finding) -> List<Explanation> {
  finding.obstacles.map(obstacle => {
    is_certain = obstacle.is_certain
    match obstacle.cause {
      :no_birthright => Explanation { reason: "no_birthright", is_certain }
      :bar(bar) => Explanation { reason: bar.name, is_certain }
      :loss(loss, rule) => Explanation {
        reason: "lost_by_{loss.cause}",
        is_certain,
        event: loss.event,
        date: loss.date,
        rule,
      }
    }
  })
}
