// What a step means once every date is known.
part of steps

// The days on which the events of a Status really happened.
pub spec data Past { naturalized: Day, losses: List<Day> }

// The days on which the events of a Descent really happened.
pub spec data Days { parent: Past, born: Day, adopted: Day }

pub spec fn Status.allows(self, past: Past) -> Bool {
  (@naturalized is not some(span) or span.has(past.naturalized))
    and past.losses.size == @losses.size
    and every i, loss in @losses { loss.date.has(past.losses[i]) }
}

pub spec fn Descent.allows(self, days: Days) -> Bool {
  @parent.allows(days.parent)
    and @born.has(days.born)
    and (@adopted is not some(span) or span.has(days.adopted))
}

// Whether someone has got the citizenship by this day, and hasn't lost it since.
pub spec fn is_citizen_on(rules: Rules, status: Status, past: Past, day: Day) -> Bool {
  (status.naturalized is none or past.naturalized <= day) and not any i, loss in status.losses {
    past.losses.get(i) is some(lost)
      and lost <= day
      and (status.naturalized is none or past.naturalized < lost)
      and rule_on(rules, lost).lost_by.has(loss.cause)
  }
}

// A step uses the rule in force on the child's birth date, and the parent's status on that day.
pub spec fn passes_on(rules: Rules, descent: Descent, days: Days) -> Bool {
  rule = rule_on(rules, days.born)
  is_citizen_on(rules, descent.parent, days.parent, days.born)
    and rule.passes_through.has(descent.role)
    and (rule.max_generations_abroad is not some(limit) or descent.generations_abroad <= limit)
    and (descent.adopted is none
      or rule.adopted_before_age is some(limit) and age(days.born, days.adopted) < limit)
}
