// Judges one step of a line, for every day that its uncertain dates could be.
//
// Ranges may be centuries wide, so no function here goes through their days. While one rule is in
// force, an earlier adoption always helps, and a later birth helps with everything but a loss. So
// it's enough to try the ends of each period.
part doubts, proofs/steps, specs/steps

import json { Json }
import ./dates { Day, Span, age }
import ./law { LossCause, ParentRole, Period, Rule, Rules, periods, rule_on }
import ./names { Handle }

// An event that ends a citizenship, if the rule in force on its day says so.
pub data Loss { event: Handle, cause: LossCause, date: Span }

// How someone stands on one line. Unless they were naturalized, they start as a citizen from birth.
pub data Status { naturalized: Span? = none, losses: List<Loss> = [] }

// A step from a parent to a child.
pub data Descent {
  parent: Status,
  role: ParentRole,
  born: Span,
  adopted: Span? = none,
  // How many generations in a row were born abroad, ending with the child's.
  generations_abroad: Size,
}

pub type Verdict = passes | undetermined | breaks
pub Verdict is Json

// What can stop a descent, apart from a loss.
pub type Bar =
  | parent_cannot_pass
  | adoption_not_recognized
  | adopted_too_late
  | generation_limit
  | parent_not_yet_citizen

// A loss comes with the first rule under which it could have ended the citizenship.
pub type Cause = no_birthright | bar(Bar) | loss(Loss, rule: Handle)

// A cause that applies on some of the possible dates, or on all of them if it's certain.
pub data Obstacle { cause: Cause, is_certain: Bool }

pub data Finding { verdict: Verdict, obstacles: List<Obstacle> }

// Whether someone who was born in the country became its citizen.
pub fn judge_birth(rules: Rules, born: Span) -> Finding {
  claim (result.verdict == :passes) == every day: Day {
    if born.has(day) { rule_on(rules, day).birthright }
  }

  claim (result.verdict == :breaks) == every day: Day {
    if born.has(day) { not rule_on(rules, day).birthright }
  }

  in_force = periods(rules, born)
  prove every period in in_force { period.days.has(period.days.first) }
  may_pass = in_force.any(period => period.rule.birthright)
  if in_force.all(period => period.rule.birthright) { return finding([], may_pass) }
  finding([Obstacle { cause: :no_birthright, is_certain: not may_pass }], may_pass)
}

// Whether a parent who got the citizenship passed it to their child.
pub fn judge_descent(rules: Rules, descent: Descent) -> Finding {
  claim (result.verdict == :passes) == every days: Days {
    if descent.allows(days) { passes_on(rules, descent, days) }
  }

  claim (result.verdict == :breaks) == every days: Days {
    if descent.allows(days) { not passes_on(rules, descent, days) }
  }

  obstacles = bars_to(rules, descent) + losses_by(rules, descent.parent, descent.born)
  proof obstacles_are_exact(rules, descent)
  proof can_pass_is_exact(rules, descent)
  finding(obstacles, can_pass(rules, descent))
}

// Each obstacle may be avoidable alone while no one birth date avoids them all.
fn can_pass(rules: Rules, descent: Descent) -> Bool {
  deadline = last_day_as_citizen(rules, descent.parent)
  periods(rules, descent.born).any(period => can_pass_in(period, descent, deadline))
}

fn can_pass_in(period: Period, descent: Descent, deadline: Int) -> Bool {
  period.days.first <= deadline
    and not Bar.all.any(bar => must_bar(bar, period.rule, descent, min(period.days.last, deadline)))
}

// Whether the applicant, having got the citizenship, has kept it.
pub fn judge_retention(rules: Rules, status: Status) -> Finding {
  claim (result.verdict == :passes) == every past: Past {
    if status.allows(past) { is_citizen_on(rules, status, past, dates.last_day) }
  }

  claim (result.verdict == :breaks) == every past: Past {
    if status.allows(past) { not is_citizen_on(rules, status, past, dates.last_day) }
  }

  obstacles = losses_by(rules, status, Span.exactly(dates.last_day))
  proof may_be_citizen(rules, status, dates.last_day)
  proof must_be_citizen(rules, status, dates.last_day)
  finding(obstacles, may_pass: last_day_as_citizen(rules, status) == dates.last_day)
}

fn finding(take obstacles: List<Obstacle>, may_pass: Bool) -> Finding {
  verdict: Verdict = if obstacles.is_empty() {
    :passes
  } else if may_pass {
    :undetermined
  } else {
    :breaks
  }

  Finding { verdict, obstacles }
}

// ## Bars

fn bars_to(rules: Rules, descent: Descent) -> List<Obstacle> {
  claim result.is_empty() == every period in periods(rules, descent.born) {
    every bar: Bar { not may_bar(bar, period, descent) }
  }

  in_force = periods(rules, descent.born)
  Bar.all.filter(bar => in_force.any(period => may_bar(bar, period, descent))).map(bar => {
    is_certain = in_force.all(period => must_bar(bar, period.rule, descent, period.days.last))
    Obstacle { cause: :bar(bar), is_certain }
  })
}

// Whether the bar applies on the worst dates that the period allows.
fn may_bar(bar: Bar, period: Period, descent: Descent) -> Bool {
  (adopted, naturalized) = (descent.adopted?.last, descent.parent.naturalized?.last)
  is_barred(bar, period.rule, descent, period.days.first, adopted, naturalized)
}

// Whether the bar applies to a birth on this day, even on the best of the other dates.
fn must_bar(bar: Bar, rule: Rule, descent: Descent, born: Day) -> Bool {
  is_barred(bar, rule, descent, born, descent.adopted?.first, descent.parent.naturalized?.first)
}

fn is_barred(
  bar: Bar,
  rule: Rule,
  descent: Descent,
  born: Day,
  adopted: Day?,
  naturalized: Day?,
) -> Bool {
  match bar {
    :parent_cannot_pass => not rule.passes_through.has(descent.role)
    :adoption_not_recognized => adopted is not none and rule.adopted_before_age is none
    :adopted_too_late =>
      adopted is some(day) and rule.adopted_before_age is some(limit) and age(born, day) >= limit
    :generation_limit =>
      rule.max_generations_abroad is some(limit) and descent.generations_abroad > limit
    :parent_not_yet_citizen => naturalized is some(day) and day > born
  }
}

// ## Losses

// The losses that may have ended the citizenship by this date.
fn losses_by(rules: Rules, status: Status, date: Span) -> List<Obstacle> {
  claim result.is_empty()
    == every loss in status.losses { not may_end_by(rules, status, loss, date.last) }

  status.losses.filter_map(loss => {
    in_force = periods(rules, loss.date)
    first = try in_force.first_where(period => may_end_in(period, status, loss, date.last))
    Obstacle {
      cause: :loss(loss, first.rule.name),
      is_certain: must_end(rules, status, loss) and loss.date.last <= date.first,
    }
  })
}

fn may_end_by(rules: Rules, status: Status, loss: Loss, day: Day) -> Bool {
  claim result == any lost: Day {
    loss.date.has(lost)
      and lost <= day
      and (status.naturalized is not some(gained) or gained.first < lost)
      and rule_on(rules, lost).lost_by.has(loss.cause)
  }

  prove every period in periods(rules, loss.date) {
    if period.days.first <= day {
      period.days.has(min(period.days.last, day)) and loss.date.has(min(period.days.last, day))
    }
  }

  periods(rules, loss.date).any(period => may_end_in(period, status, loss, day))
}

fn may_end_in(period: Period, status: Status, loss: Loss, day: Day) -> Bool {
  period.rule.lost_by.has(loss.cause)
    and period.days.first <= day
    and (status.naturalized is not some(gained) or gained.first < min(period.days.last, day))
}

// Whether the loss ends the citizenship, whichever day it was on.
fn must_end(rules: Rules, status: Status, loss: Loss) -> Bool {
  claim result
    == ((status.naturalized is not some(gained) or gained.last < loss.date.first)
      and every lost: Day {
        if loss.date.has(lost) { rule_on(rules, lost).lost_by.has(loss.cause) }
      })

  prove every period in periods(rules, loss.date) { period.days.has(period.days.first) }

  (status.naturalized is not some(gained) or gained.last < loss.date.first)
    and periods(rules, loss.date).all(period => period.rule.lost_by.has(loss.cause))
}

// The last day on which they could still have been a citizen.
fn last_day_as_citizen(rules: Rules, status: Status) -> Int {
  claim every loss in status.losses {
    if must_end(rules, status, loss) { result < loss.date.last }
  }

  claim result == dates.last_day or any loss in status.losses {
    must_end(rules, status, loss) and result == loss.date.last - 1
  }

  var last = dates.last_day
  for loss in status.losses {
    if must_end(rules, status, loss) { last = min(last, loss.date.last - 1) }
  }

  last
}
