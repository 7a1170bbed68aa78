// Why it's enough to judge a step on the ends of each range.
part of steps

// ## Harms that never happen

// What a parent did after the birth never takes a claim away.
pub proof fn later_loss_is_harmless(rules: Rules, before: Descent, after: Descent, loss: Loss) {
  require after == Descent { ..before, parent: after.parent }
  require after.parent.naturalized == before.parent.naturalized
  require after.parent.losses == before.parent.losses + [loss], before.born.last < loss.date.first
  claim if judge_descent(rules, before).verdict == :passes {
    judge_descent(rules, after).verdict == :passes
  }

  prove every days: Days {
    if after.allows(days) and judge_descent(rules, before).verdict == :passes {
      passes_on(rules, after, days)
    }
  } by {
    parent = Past { ..days.parent, losses: days.parent.losses[..before.parent.losses.size] }
    prove before.allows(Days { ..days, parent })
  }
}

// Someone who knows every date always gets an answer.
pub proof fn exact_dates_decide_descent(rules: Rules, descent: Descent) {
  require descent.born.is_exact(), descent.parent.losses.all(loss => loss.date.is_exact())
  require descent.adopted is not some(adopted) or adopted.is_exact()
  require descent.parent.naturalized is not some(naturalized) or naturalized.is_exact()
  claim judge_descent(rules, descent).verdict != :undetermined
}

// ## The parent's status

// Whether someone may have been a citizen on a day turns on two dates alone.
proof fn may_be_citizen(rules: Rules, status: Status, day: Day) {
  claim (any past: Past {
    status.allows(past) and is_citizen_on(rules, status, past, day)
  })
    == ((status.naturalized is not some(gained) or gained.first <= day)
      and day <= last_day_as_citizen(rules, status))

  if (status.naturalized is not some(gained) or gained.first <= day)
      and day <= last_day_as_citizen(rules, status) {
    best = best_past(rules, status, day)
    prove status.allows(best) and is_citizen_on(rules, status, best, day)
  }
}

// The naturalization comes as late as it can, and each loss falls where it does the least harm.
spec fn best_past(rules: Rules, status: Status, day: Day) -> Past {
  Past {
    naturalized: if status.naturalized is some(gained) { min(gained.last, day) } else { day },
    losses: status.losses.map(loss => best_day(rules, status, loss)),
  }
}

spec fn best_day(rules: Rules, status: Status, loss: Loss) -> Day {
  if status.naturalized is some(gained) and loss.date.first <= gained.last {
    return loss.date.first
  }

  harmless_day(rules, loss, loss.date.first)
}

// The first day of a loss's range, from this one on, on which it ended nothing. Or else the last.
spec fn harmless_day(rules: Rules, loss: Loss, from: Day) -> Day {
  claim if loss.date.has(from) { loss.date.has(result) }
  claim if loss.date.has(from) and rule_on(rules, result).lost_by.has(loss.cause) {
    result == loss.date.last and every day: Day {
      if from <= day <= result { rule_on(rules, day).lost_by.has(loss.cause) }
    }
  }

  decreases loss.date.last - from

  if from >= loss.date.last or not rule_on(rules, from).lost_by.has(loss.cause) { return from }
  harmless_day(rules, loss, from + 1)
}

proof fn must_be_citizen(rules: Rules, status: Status, day: Day) {
  claim (every past: Past {
    if status.allows(past) { is_citizen_on(rules, status, past, day) }
  })
    == ((status.naturalized is not some(gained) or gained.last <= day)
      and every loss in status.losses { not may_end_by(rules, status, loss, day) })

  firsts = status.losses.map(loss => loss.date.first)
  if status.naturalized is some(gained) and gained.last > day {
    late = Past { naturalized: gained.last, losses: firsts }
    prove status.allows(late) and not is_citizen_on(rules, status, late, day)
  } else if status.losses.any(loss => may_end_by(rules, status, loss, day)) {
    worst = worst_past(rules, status, day)
    prove status.allows(worst) and not is_citizen_on(rules, status, worst, day)
  }
}

// The naturalization comes as early as it can, and each loss as late as it can and still count.
spec fn worst_past(rules: Rules, status: Status, day: Day) -> Past {
  Past {
    naturalized: status.naturalized?.first else day,
    losses: status.losses.map(
      loss => harmful_day(rules, loss, max(loss.date.first, min(loss.date.last, day)))
    ),
  }
}

// The last day of a loss's range, up to this one, on which it ended a citizenship. Or else the
// first.
spec fn harmful_day(rules: Rules, loss: Loss, until: Day) -> Day {
  claim if loss.date.has(until) { loss.date.first <= result <= until }
  claim every day: Day {
    if loss.date.first <= day <= until and rule_on(rules, day).lost_by.has(loss.cause) {
      day <= result and rule_on(rules, result).lost_by.has(loss.cause)
    }
  }

  decreases until - loss.date.first

  if until <= loss.date.first or rule_on(rules, until).lost_by.has(loss.cause) { return until }
  harmful_day(rules, loss, until - 1)
}

// ## The whole step

proof fn obstacles_are_exact(rules: Rules, descent: Descent) {
  claim (every days: Days {
    if descent.allows(days) { passes_on(rules, descent, days) }
  })
    == (bars_to(rules, descent).is_empty()
      and losses_by(rules, descent.parent, descent.born).is_empty())

  (parent, adopted) = (descent.parent, descent.adopted?.last else 0)
  if not bars_to(rules, descent).is_empty() {
    prove every period in periods(rules, descent.born) {
      every bar: Bar {
        if may_bar(bar, period, descent) { can_fail(rules, descent) }
      }
    } by {
      bar_can_apply(rules, descent, period, bar)
    }
  } else if not losses_by(rules, parent, descent.born).is_empty() {
    must_be_citizen(rules, parent, descent.born.last)
    prove every past: Past {
      if parent.allows(past) and not is_citizen_on(rules, parent, past, descent.born.last) {
        can_fail(rules, descent)
      }
    } by {
      days = Days { parent: past, born: descent.born.last, adopted }
      prove descent.allows(days) and not passes_on(rules, descent, days)
    }
  } else {
    prove every days: Days {
      if descent.allows(days) { passes_on(rules, descent, days) }
    } by {
      passes_without_obstacles(rules, descent, days)
    }
  }
}

spec fn can_fail(rules: Rules, descent: Descent) -> Bool {
  any days: Days { descent.allows(days) and not passes_on(rules, descent, days) }
}

// The worst dates are the earliest birth, with the latest adoption and naturalization.
proof fn bar_can_apply(rules: Rules, descent: Descent, period: Period, bar: Bar) {
  require is_period_of(rules, descent.born, period)
  claim if may_bar(bar, period, descent) { can_fail(rules, descent) }

  losses = descent.parent.losses.map(loss => loss.date.first)
  parent = Past { naturalized: descent.parent.naturalized?.last else 0, losses }
  days = Days { parent, born: period.days.first, adopted: descent.adopted?.last else 0 }
  prove if may_bar(bar, period, descent) { not passes_on(rules, descent, days) }
}

spec fn is_period_of(rules: Rules, span: Span, period: Period) -> Bool {
  every day: Int {
    if period.days.has(day) {
      span.has(day) and identical(period.rule, rule_on(rules, day))
    }
  }
}

proof fn passes_without_obstacles(rules: Rules, descent: Descent, days: Days) {
  require descent.allows(days), bars_to(rules, descent).is_empty()
  require losses_by(rules, descent.parent, descent.born).is_empty()
  claim passes_on(rules, descent, days)

  period =
    periods(rules, descent.born).first_where(period => period.days.has(days.born)) else return

  // No bar applies on the period's worst dates, and these are no worse. Nor is the parent's status.
  if descent.adopted is some(span) {
    dates.age_grows(days.born, days.adopted, period.days.first, span.last)
  }

  prove not may_bar(:parent_cannot_pass, period, descent)
  prove not may_bar(:adoption_not_recognized, period, descent)
  prove not may_bar(:adopted_too_late, period, descent)
  prove not may_bar(:generation_limit, period, descent)
  prove not may_bar(:parent_not_yet_citizen, period, descent)
  must_be_citizen(rules, descent.parent, days.born)
}

proof fn can_pass_is_exact(rules: Rules, descent: Descent) {
  claim can_pass(rules, descent)
    == any days: Days { descent.allows(days) and passes_on(rules, descent, days) }

  deadline = last_day_as_citizen(rules, descent.parent)
  if periods(rules, descent.born).first_where(period => can_pass_in(period, descent, deadline))
      is some(period) {
    best_days_pass(rules, descent, period)
  } else {
    prove every days: Days {
      if descent.allows(days) { not passes_on(rules, descent, days) }
    } by {
      no_days_pass(rules, descent, days)
    }
  }
}

// The best dates are the latest birth to a citizen, with the earliest adoption.
proof fn best_days_pass(rules: Rules, descent: Descent, period: Period) {
  require is_period_of(rules, descent.born, period)
  require can_pass_in(period, descent, last_day_as_citizen(rules, descent.parent))
  claim any days: Days { descent.allows(days) and passes_on(rules, descent, days) }

  born = min(period.days.last, last_day_as_citizen(rules, descent.parent))

  // No bar applies on those dates, and the parent may still be a citizen.
  prove not must_bar(:parent_cannot_pass, period.rule, descent, born)
  prove not must_bar(:adoption_not_recognized, period.rule, descent, born)
  prove not must_bar(:adopted_too_late, period.rule, descent, born)
  prove not must_bar(:generation_limit, period.rule, descent, born)
  prove not must_bar(:parent_not_yet_citizen, period.rule, descent, born)
  prove period.days.has(born)
  may_be_citizen(rules, descent.parent, born)
  prove every parent: Past {
    if descent.parent.allows(parent) and is_citizen_on(rules, descent.parent, parent, born) {
      any days: Days { descent.allows(days) and passes_on(rules, descent, days) }
    }
  } by {
    best = Days { parent, born, adopted: descent.adopted?.first else 0 }
    prove descent.allows(best) and passes_on(rules, descent, best)
  }
}

proof fn no_days_pass(rules: Rules, descent: Descent, days: Days) {
  require descent.allows(days), not can_pass(rules, descent)
  claim not passes_on(rules, descent, days)

  if not passes_on(rules, descent, days) { return }
  period =
    periods(rules, descent.born).first_where(period => period.days.has(days.born)) else return
  may_be_citizen(rules, descent.parent, days.born)
  deadline = last_day_as_citizen(rules, descent.parent)
  prove days.born <= deadline
  latest = min(period.days.last, deadline)
  if descent.adopted is some(span) { dates.age_grows(latest, span.first, days.born, days.adopted) }
  prove every bar: Bar { not must_bar(bar, period.rule, descent, latest) } by { cases bar }
  prove can_pass_in(period, descent, deadline)
}
