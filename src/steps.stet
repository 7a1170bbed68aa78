// Judges one step of a line, for every day that its uncertain dates could be.
//
// Ranges may be centuries wide, so no function here goes through their days. While one rule is in
// force, an earlier adoption always helps, and a later birth helps with everything but a loss. So
// it's enough to try the ends of each period.
import json { Json }
import ./dates { Day, Span, age }
import ./law { LossCause, ParentRole, Period, Rule, Rules, periods }
import ./names { Handle }

// An event that ends a citizenship, if the rule in force on its day says so.
pub data Loss { event: Handle, cause: LossCause, date: Span }

// How someone stands on one line. Unless they were naturalized, they start as a citizen from birth.
pub data Status { naturalized: Span? = none, losses: List<Loss> = [] }

// A step from a parent to a child.
pub data Descent {
  parent: Status,
  role: ParentRole,
  born: Span,
  adopted: Span? = none,
  // How many generations in a row were born abroad, ending with the child's.
  generations_abroad: Size,
}

pub type Verdict = passes | undetermined | breaks
pub Verdict is Json

// What can stop a descent, apart from a loss.
pub type Bar =
  | parent_cannot_pass
  | adoption_not_recognized
  | adopted_too_late
  | generation_limit
  | parent_not_yet_citizen

pub type Cause = no_birthright | bar(Bar) | loss(Loss)

// A cause that applies on some of the possible dates, or on all of them if it's certain.
pub data Obstacle { cause: Cause, is_certain: Bool }

pub data Finding { verdict: Verdict, obstacles: List<Obstacle> }

// Whether someone who was born in the country became its citizen.
pub fn judge_birth(rules: Rules, born: Span) -> Finding {
  in_force = periods(rules, born)
  can_pass = in_force.any(period => period.rule.birthright)
  if in_force.all(period => period.rule.birthright) { return finding([], can_pass) }
  finding([Obstacle { cause: :no_birthright, is_certain: not can_pass }], can_pass)
}

// Whether a parent who got the citizenship passed it to their child.
pub fn judge_descent(rules: Rules, descent: Descent) -> Finding {
  in_force = periods(rules, descent.born)
  bars = Bar.all.filter(bar => in_force.any(period => may_bar(bar, period, descent))).map(bar => {
    is_certain = in_force.all(period => must_bar(bar, period.rule, descent, period.days.last))
    Obstacle { cause: :bar(bar), is_certain }
  })

  // Each obstacle may be avoidable alone while no one birth date avoids them all.
  deadline = last_day_as_citizen(rules, descent.parent)
  can_pass = in_force.any(period => {
    period.days.first <= deadline
      and not Bar.all.any(
        bar => must_bar(bar, period.rule, descent, min(period.days.last, deadline))
      )
  })

  finding(bars + losses_by(rules, descent.parent, descent.born), can_pass)
}

// Whether the applicant, having got the citizenship, has kept it.
pub fn judge_retention(rules: Rules, status: Status) -> Finding {
  obstacles = losses_by(rules, status, Span { first: dates.last_day, last: dates.last_day })
  finding(obstacles, can_pass: not status.losses.any(loss => must_end(rules, status, loss)))
}

fn finding(take obstacles: List<Obstacle>, can_pass: Bool) -> Finding {
  verdict: Verdict = if obstacles.is_empty() {
    :passes
  } else if can_pass {
    :undetermined
  } else {
    :breaks
  }

  Finding { verdict, obstacles }
}

// ## Bars

// Whether the bar applies on the worst dates that the period allows.
fn may_bar(bar: Bar, period: Period, descent: Descent) -> Bool {
  (adopted, naturalized) = (descent.adopted?.last, descent.parent.naturalized?.last)
  is_barred(bar, period.rule, descent, period.days.first, adopted, naturalized)
}

// Whether the bar applies to a birth on this day, even on the best of the other dates.
fn must_bar(bar: Bar, rule: Rule, descent: Descent, born: Day) -> Bool {
  is_barred(bar, rule, descent, born, descent.adopted?.first, descent.parent.naturalized?.first)
}

fn is_barred(
  bar: Bar,
  rule: Rule,
  descent: Descent,
  born: Day,
  adopted: Day?,
  naturalized: Day?,
) -> Bool {
  match bar {
    :parent_cannot_pass => not rule.passes_through.has(descent.role)
    :adoption_not_recognized => adopted is not none and rule.adopted_before_age is none
    :adopted_too_late =>
      adopted is some(day) and rule.adopted_before_age is some(limit) and age(born, day) >= limit
    :generation_limit =>
      rule.max_generations_abroad is some(limit) and descent.generations_abroad > limit
    :parent_not_yet_citizen => naturalized is some(day) and day > born
  }
}

// ## Losses

// The losses that may have ended the citizenship by this date.
fn losses_by(rules: Rules, status: Status, date: Span) -> List<Obstacle> {
  status.losses.filter(loss => may_end_by(rules, status, loss, date.last)).map(loss => Obstacle {
    cause: :loss(loss),
    is_certain: must_end(rules, status, loss) and loss.date.last <= date.first,
  })
}

fn may_end_by(rules: Rules, status: Status, loss: Loss, day: Day) -> Bool {
  periods(rules, loss.date).any(period => {
    period.rule.lost_by.has(loss.cause)
      and period.days.first <= day
      and (status.naturalized is not some(gained) or gained.first < min(period.days.last, day))
  })
}

// Whether the loss ends the citizenship, whichever day it was on.
fn must_end(rules: Rules, status: Status, loss: Loss) -> Bool {
  (status.naturalized is not some(gained) or gained.last < loss.date.first)
    and periods(rules, loss.date).all(period => period.rule.lost_by.has(loss.cause))
}

// The last day on which they could still have been a citizen.
fn last_day_as_citizen(rules: Rules, status: Status) -> Int {
  var last = dates.last_day
  for loss in status.losses {
    if must_end(rules, status, loss) { last = min(last, loss.date.last - 1) }
  }

  last
}
