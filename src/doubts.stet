// Finds which of a step's uncertain dates matter. One matters if, on some choice of the others, the
// step passes on one of its days and fails on another. Knowing those dates decides the step, and
// no fewer are sure to.
part of steps

pub data Doubts {
  birth: Bool = false,
  adoption: Bool = false,
  naturalization: Bool,
  losses: List<Loss>,
}

pub fn descent_doubts(rules: Rules, descent: Descent) -> Doubts {
  births = passing_births(rules, descent)
  days = births.map(period => period.days)
  Doubts {
    birth: birth_matters(rules, descent, births),
    adoption: births.any(period => may_bar(:adopted_too_late, period, descent)),
    naturalization: naturalization_matters(rules, descent.parent, days),
    losses: losses_that_matter(rules, descent.parent, days),
  }
}

pub fn retention_doubts(rules: Rules, status: Status) -> Doubts {
  may_pass = last_day_as_citizen(rules, status) == dates.last_day
  days: List<Span> = if may_pass { [Span.exactly(dates.last_day)] } else { [] }
  Doubts {
    naturalization: naturalization_matters(rules, status, days),
    losses: losses_that_matter(rules, status, days),
  }
}

// The birth dates on which the step can pass, earliest first.
fn passing_births(rules: Rules, descent: Descent) -> List<Period> {
  deadline = last_day_as_citizen(rules, descent.parent)
  var found = periods(rules, descent.born)
  found.retain(period => can_pass_in(period, descent, deadline))
  for edit period in found {
    days = Span { first: period.days.first, last: min(period.days.last, deadline) }
    too_early =
      days.last_while(born => Bar.all.any(bar => must_bar(bar, period.rule, descent, born)))
    period.days = Span { first: too_early + 1, last: days.last }
  }

  found
}

// A birth that passes can be moved past a loss, or to where a bar applies. A bar is likeliest if
// the adoption and the naturalization come as late as any passing birth allows.
fn birth_matters(rules: Rules, descent: Descent, births: [Period]) -> Bool {
  if births.is_empty() { return false }
  (earliest, latest) = (births[0].days.first, births[births.size - 1].days.last)
  since_earliest = Status { naturalized: Span.exactly(earliest) }
  if descent.parent.losses.any(loss => may_end_by(rules, since_earliest, loss, descent.born.last)) {
    return true
  }

  adopted = latest_adoption(descent, births)
  naturalized: Day? = descent.parent.naturalized.map(gained => min(gained.last, latest))
  periods(rules, descent.born).any(period => {
    Bar.all.any(
      bar => is_barred(bar, period.rule, descent, period.days.first, adopted, naturalized)
    )
  })
}

// The last day of an adoption that's soon enough for one of these births.
fn latest_adoption(descent: Descent, births: [Period]) -> Day? {
  adopted = try descent.adopted
  births
    .map(period => adopted.last_while(day => {
      not is_barred(:adopted_too_late, period.rule, descent, period.days.last, day, none)
    }))
    .max()
}

// Here and below, the days are those on which the status may be tested with the step passing. A
// naturalization can then be moved past that day, or back before a loss that it had made good.
fn naturalization_matters(rules: Rules, status: Status, days: [Span]) -> Bool {
  gained = status.naturalized else return false
  latest = days.last()?.last else return false
  gained.last > days[0].first
    or status.losses.any(loss => may_end_by(rules, status, loss, min(gained.last, latest)))
}

// A loss matters if it can be moved into a time for which the citizenship could have been held.
fn losses_that_matter(rules: Rules, status: Status, days: [Span]) -> List<Loss> {
  tenures = starts_to_try(status).filter_map(start => {
    deadline = last_day_as_citizen(rules, start)
    latest = try days.last_where(span => span.first <= deadline)
    (start, min(latest.last, deadline))
  })

  status.losses.filter(loss => tenures.any(((start, end)) => may_end_by(rules, start, loss, end)))
}

// The longest such times begin as early as they can, or else just in time to outrank a loss.
fn starts_to_try(status: Status) -> List<Status> {
  gained = status.naturalized else return [status]
  var days: List<Day> = [gained.first]
  for loss in status.losses {
    if gained.has(loss.date.first) { days.push_unique(loss.date.first) }
  }

  days.map(day => Status { ..status, naturalized: Span.exactly(day) })
}
