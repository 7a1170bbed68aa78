// Follows a citizenship down one line, and explains each step. Nothing here can see the client's
// records, so a missing document can't change a verdict.
part proofs/order, proofs/transmission, proofs/unknown, specs/transmission

import json { Json }
import ./dates { Day, Span, age }
import ./family {
  Dating, Event, EventKind, Events, Fact, Family, People, Person, adoption_of, applicant, birth_of,
  event_of, is_narrow,
}
import ./law { Country, LossCause, Rule, periods, rule_on }
import ./lines { Ancestry, Line, Origin, is_line, is_tie }
import ./names { Handle }
import ./steps { Days, Descent, Doubts, Finding, Loss, Obstacle, Past, Status, Verdict, passes_on }

// A line starts with a birth or a naturalization, has a descent for each child, and ends with
// whether the applicant has kept the citizenship.
pub type StepKind = birth | naturalization | descent | retention

pub data Step is Json {
  kind: StepKind,
  person: Handle,
  parent: Handle? = none,
  event: Handle? = none,
  // The date of the person's birth or naturalization.
  date: Span? = none,
  // The rules that were in force over the days of that birth.
  rules: List<Handle> = [],
  verdict: Verdict,
  obstacles: List<Explanation> = [],
  // Knowing these exactly would decide the step, and each of them could change its verdict.
  dates_to_confirm: List<Fact> = [],
}

// For a loss, it also has the event, its date and the rule that made it one.
pub data Explanation is Json {
  reason: Text,
  is_certain: Bool,
  event: Handle? = none,
  date: Span? = none,
  rule: Handle? = none,
}

// Someone on a line, and their naturalization if the line starts with it.
data Holder { id: Handle, person: read Person, naturalization: Handle? = none }

pub fn follow(line: Line, ancestry: Ancestry, country: Country) -> List<Step> {
  proved require is_line(line, ancestry.people, country.code), line.chain.all_distinct(id => id)

  // The start, each parent and child, and the end have a step each, judged on their own dates.
  claim result.size == line.chain.size + 1
  claim every at, step in result { step.stands_at(line, at, ancestry.people) }
  claim every at, step in result {
    is_verdict_at(step.verdict, line, at, ancestry.people, country)
  }

  // No uncertain date can make the line's outcome wrong, or leave it open without changing it.
  claim (every step in result { step.verdict == :passes })
    == always_holds(line, ancestry.people, country)
  claim (any step in result { step.verdict == :breaks })
    == never_holds(line, ancestry.people, country)

  var holder = Holder { id: line.chain[0], person: ancestry.person(line.chain[0]) }
  if line.origin is :naturalization(event) { holder.naturalization = event }

  var found: List<Step> = [first_step(holder, line.origin, country)], generations_abroad = 0
  for done, id in line.chain[1..] {
    invariant found.size == done + 1
    invariant holder_at(line, done, ancestry.people) is some(same) and identical(holder, same)
    invariant generations_abroad == generations_abroad_at(line, done, ancestry.people, country)
    invariant every at, step in found { step.stands_at(line, at, ancestry.people) }
    invariant every at, step in found {
      is_verdict_at(step.verdict, line, at, ancestry.people, country)
    }

    child = Holder { id, person: ancestry.person(id) }
    generations_abroad = if child.person.born_in == country.code {
      0
    } else {
      generations_abroad + 1
    }

    found.push(descent_step(holder, child, generations_abroad, country))
    holder = child
  }

  found.push(retention_step(holder, country))
  proof steps_decide_line(found, line, ancestry.people, country)
  found
}

fn first_step(holder: Holder, origin: Origin, country: Country) -> Step {
  claim (result.verdict == :passes)
    == every history: History { history.gains(holder, origin, country) }
  claim (result.verdict == :breaks)
    == every history: History { not history.gains(holder, origin, country) }

  proof birth_is_exact(holder, country, true)
  proof birth_is_exact(holder, country, false)
  (person, born) = (holder.id, holder.person.born)
  match origin {
    :no_tie => {
      obstacle = Explanation { reason: "no_tie_to_country", is_certain: true }
      Step { kind: :birth, person, date: born, verdict: :breaks, obstacles: [obstacle] }
    }
    :naturalization(event) => Step {
      kind: :naturalization,
      person,
      event,
      date: holder.naturalized(),
      verdict: :passes,
    }
    :birth => {
      finding = steps.judge_birth(country.rules, born)
      Step {
        kind: :birth,
        person,
        date: born,
        rules: rules_over(born, country),
        verdict: finding.verdict,
        obstacles: explained(finding),
        dates_to_confirm: if finding.verdict == :undetermined { [birth_of(person)] } else { [] },
      }
    }
  }
}

fn descent_step(parent: Holder, child: Holder, generations_abroad: Size, country: Country) -> Step {
  proved require parent.is_valid(country)
  claim (result.verdict == :passes)
    == every history: History { history.inherits(parent, child, generations_abroad, country) }
  claim (result.verdict == :breaks) == every history: History {
    not history.inherits(parent, child, generations_abroad, country)
  }

  (born, parentage) = (child.person.born, child.person.parents[parent.id])
  descent = Descent {
    parent: parent.status(country),
    role: parentage.role,
    born,
    adopted: parentage.adopted,
    generations_abroad,
  }

  proof descent_is_exact(descent, parent, child, country, true)
  proof descent_is_exact(descent, parent, child, country, false)
  finding = steps.judge_descent(country.rules, descent)
  var dates_to_confirm = List<Fact>()
  if finding.verdict == :undetermined {
    doubts = steps.descent_doubts(country.rules, descent)
    if doubts.birth { dates_to_confirm.push(birth_of(child.id)) }
    if doubts.adoption { dates_to_confirm.push(adoption_of(child.id, parent.id)) }
    dates_to_confirm += parent.events_in(doubts)
  }

  Step {
    kind: :descent,
    person: child.id,
    parent: parent.id,
    date: born,
    rules: rules_over(born, country),
    verdict: finding.verdict,
    obstacles: explained(finding),
    dates_to_confirm,
  }
}

fn retention_step(holder: Holder, country: Country) -> Step {
  proved require holder.is_valid(country)
  claim (result.verdict == :passes)
    == every history: History { history.is_citizen_on(holder, dates.last_day, country) }
  claim (result.verdict == :breaks)
    == every history: History { not history.is_citizen_on(holder, dates.last_day, country) }

  status = holder.status(country)
  proof retention_is_exact(status, holder, country, true)
  proof retention_is_exact(status, holder, country, false)
  finding = steps.judge_retention(country.rules, status)
  Step {
    kind: :retention,
    person: holder.id,
    verdict: finding.verdict,
    obstacles: explained(finding),
    dates_to_confirm: if finding.verdict == :undetermined {
      holder.events_in(steps.retention_doubts(country.rules, status))
    } else {
      []
    },
  }
}

// ## Status

fn Holder.naturalized(self) -> Span? { @person.events[try @naturalization].date }

fn Holder.status(self, country: Country) -> Status {
  claim if @is_valid(country) { is_status_of(result, self, country) }

  Status { naturalized: @naturalized(), losses: possible_losses(@person, country) }
}

// The events that would end the country's citizenship under at least one of its rules.
pub fn possible_losses(person: Person, country: Country) -> List<Loss> {
  claim every loss in result { is_loss_of(loss, person, country) }
  claim result.all_distinct(loss => loss.event)
  claim every id, event in person.events {
    may_be_loss(event, country) == any loss in result { loss.event == id }
  }

  person.events.filter_map((id, event) => {
    cause: LossCause = match event.kind {
      :naturalization if event.country != country.code => :foreign_naturalization
      :renunciation if event.country == country.code => :renunciation
      else => return none
    }

    if not country.rules.any(rule => rule.lost_by.has(cause)) { return none }
    Loss { event: id, cause, date: event.date }
  })
}

fn Holder.events_in(self, doubts: Doubts) -> List<Fact> {
  var events = doubts.losses.map(loss => loss.event)
  if doubts.naturalization and @naturalization is some(event) { events.insert(0, event) }
  events.map(id => event_of(@id, id, @person.events[id].kind))
}

// ## Explanations

fn rules_over(date: Span, country: Country) -> List<Handle> {
  periods(country.rules, date).map(period => period.rule.name)
}

fn explained(finding: Finding) -> List<Explanation> {
  finding.obstacles.map(obstacle => {
    is_certain = obstacle.is_certain
    match obstacle.cause {
      :no_birthright => Explanation { reason: "no_birthright", is_certain }
      :bar(bar) => Explanation { reason: bar.name, is_certain }
      :loss(loss, rule) => Explanation {
        reason: "lost_by_{loss.cause}",
        is_certain,
        event: loss.event,
        date: loss.date,
        rule,
      }
    }
  })
}
