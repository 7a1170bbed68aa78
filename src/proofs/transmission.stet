// Why judging a Status or a Descent over all of its days is the same as judging the people that it
// was read from over all of their histories.
part of transmission

// ## A harm that never happens

// A client who knows every date always gets an answer.
pub proof fn exact_dates_decide_line(line: Line, people: People, country: Country) {
  require every _, person in people {
    person.born.is_exact()
      and (every _, event in person.events { event.date.is_exact() })
      and every _, parentage in person.parents {
        parentage.adopted is not some(date) or date.is_exact()
      }
  }

  claim always_holds(line, people, country) or never_holds(line, people, country)

  prove every one: History {
    every other: History {
      every at in 0..=line.chain.size {
        one.passes_at(line, at, people, country) == other.passes_at(line, at, people, country)
      }
    }
  }
}

// ## A status

spec fn Holder.is_valid(self, country: Country) -> Bool {
  @naturalization is not some(event) or is_tie(:naturalization(event), @person, country.code)
}

spec fn is_loss_of(loss: Loss, person: Person, country: Country) -> Bool {
  person.events.get(loss.event) is some(event)
    and event.date == loss.date
    and event.kind == kind_of(loss)
    and (event.country == country.code) == (loss.cause == :renunciation)
}

spec fn kind_of(loss: Loss) -> EventKind {
  if loss.cause == :renunciation { :renunciation } else { :naturalization }
}

spec fn is_status_of(status: Status, holder: Holder, country: Country) -> Bool {
  has_start = if holder.naturalization is some(id) {
    holder.person.events.get(id) is some(event)
      and status.naturalized == event.date
      and event.kind == :naturalization
      and event.country == country.code
  } else {
    status.naturalized is none
  }

  has_start
    and status.losses.all_distinct(loss => loss.event)
    and every loss in status.losses { is_loss_of(loss, holder.person, country) }
    and every id, event in holder.person.events {
      if may_be_loss(event, country) {
        any loss in status.losses { loss.event == id }
      }
    }
}

// Both have the same day for each of the status's events.
spec fn History.agrees(self, past: Past, status: Status, holder: Holder) -> Bool {
  status.allows(past)
    and (status.naturalized is none or @naturalized(holder) == past.naturalized)
    and every i, loss in status.losses { past.losses[i] == @lost(holder, loss) }
}

spec fn History.lost(self, holder: Holder, loss: Loss) -> Day {
  @day_of(event_of(holder.id, loss.event, kind_of(loss)), loss.date)
}

proof fn same_status(
  history: History,
  past: Past,
  status: Status,
  holder: Holder,
  country: Country,
  day: Day,
) {
  require is_status_of(status, holder, country), history.agrees(past, status, holder)
  claim steps.is_citizen_on(country.rules, status, past, day)
    == history.is_citizen_on(holder, day, country)

  prove every id, event in holder.person.events {
    if is_loss(event, rule_on(country.rules, history.happened(holder, id, event)), country.code) {
      may_be_loss(event, country)
    }
  }
}

spec fn History.past_of(self, status: Status, holder: Holder, country: Country) -> Past {
  claim if is_status_of(status, holder, country) { @agrees(result, status, holder) }

  Past {
    naturalized: @naturalized(holder) else 0,
    losses: status.losses.map(loss => @lost(holder, loss)),
  }
}

spec fn history_of(past: Past, status: Status, holder: Holder, country: Country) -> History {
  claim if is_status_of(status, holder, country) and status.allows(past) {
    result.agrees(past, status, holder)
  }

  days = days_of_losses(past, status, holder.id, status.losses.size)
  id = holder.naturalization else return History { days }
  History { days: days.with_entry(event_of(holder.id, id, :naturalization), past.naturalized) }
}

spec fn days_of_losses(
  past: Past,
  status: Status,
  person: Handle,
  count: Int,
) -> SpecMap<Fact, Day> {
  claim if status.losses.all_distinct(loss => loss.event)
      and count <= status.losses.size
      and count <= past.losses.size {
    every i in 0..count {
      result.get(event_of(person, status.losses[i].event, kind_of(status.losses[i])))
        == past.losses[i]
    }
  }

  if count <= 0 or count > status.losses.size or count > past.losses.size {
    return SpecMap<Fact, Day>()
  }

  loss = status.losses[count - 1]
  days_of_losses(past, status, person, count - 1)
    .with_entry(event_of(person, loss.event, kind_of(loss)), past.losses[count - 1])
}

// ## Each kind of step

proof fn birth_is_exact(holder: Holder, country: Country, outcome: Bool) {
  claim (every day: Day {
    if holder.person.born.has(day) { rule_on(country.rules, day).birthright == outcome }
  }) == every history: History { history.gains(holder, :birth, country) == outcome }

  prove every day: Day {
    if holder.person.born.has(day) and rule_on(country.rules, day).birthright != outcome {
      any history: History { history.gains(holder, :birth, country) != outcome }
    }
  } by {
    same = History { days: SpecMap<Fact, Day>().with_entry(birth_of(holder.id), day) }
    prove same.gains(holder, :birth, country) != outcome
  }
}

proof fn retention_is_exact(status: Status, holder: Holder, country: Country, outcome: Bool) {
  require is_status_of(status, holder, country)
  claim (every past: Past {
    if status.allows(past) {
      steps.is_citizen_on(country.rules, status, past, dates.last_day) == outcome
    }
  })
    == every history: History {
      history.is_citizen_on(holder, dates.last_day, country) == outcome
    }

  day = dates.last_day
  prove every past: Past {
    if status.allows(past) and steps.is_citizen_on(country.rules, status, past, day) != outcome {
      any history: History { history.is_citizen_on(holder, day, country) != outcome }
    }
  } by {
    same_status(history_of(past, status, holder, country), past, status, holder, country, day)
  }

  prove every history: History {
    if history.is_citizen_on(holder, day, country) != outcome {
      any past: Past {
        status.allows(past) and steps.is_citizen_on(country.rules, status, past, day) != outcome
      }
    }
  } by {
    same_status(history, history.past_of(status, holder, country), status, holder, country, day)
  }
}

spec fn is_descent_of(descent: Descent, parent: Holder, child: Holder, country: Country) -> Bool {
  is_status_of(descent.parent, parent, country)
    and descent.born == child.person.born
    and child.person.parents.get(parent.id) is some(parentage)
    and descent.role == parentage.role
    and descent.adopted == parentage.adopted
}

proof fn descent_is_exact(
  descent: Descent,
  parent: Holder,
  child: Holder,
  country: Country,
  outcome: Bool,
) {
  require is_descent_of(descent, parent, child, country)
  claim (every days: Days {
    if descent.allows(days) { passes_on(country.rules, descent, days) == outcome }
  })
    == every history: History {
      history.inherits(parent, child, descent.generations_abroad, country) == outcome
    }

  (status, abroad) = (descent.parent, descent.generations_abroad)
  adoption = adoption_of(child.id, parent.id)
  prove every days: Days {
    if descent.allows(days) and passes_on(country.rules, descent, days) != outcome {
      any history: History { history.inherits(parent, child, abroad, country) != outcome }
    }
  } by {
    events = history_of(days.parent, status, parent, country).days
    same = History {
      days: events.with_entry(birth_of(child.id), days.born).with_entry(adoption, days.adopted),
    }

    same_status(same, days.parent, status, parent, country, days.born)
  }

  prove every history: History {
    if history.inherits(parent, child, abroad, country) != outcome {
      any days: Days {
        descent.allows(days) and passes_on(country.rules, descent, days) != outcome
      }
    }
  } by {
    adopted = history.day_of(adoption, descent.adopted else descent.born)
    same = Days {
      parent: history.past_of(status, parent, country),
      born: history.born(child),
      adopted,
    }

    same_status(history, same.parent, status, parent, country, same.born)
  }
}

// ## The whole line

proof fn steps_decide_line(found: [Step], line: Line, people: People, country: Country) {
  require line.chain.all_distinct(id => id), found.size == line.chain.size + 1
  require every at, step in found { is_verdict_at(step.verdict, line, at, people, country) }
  claim (every step in found { step.verdict == :passes }) == always_holds(line, people, country)
  claim (any step in found { step.verdict == :breaks }) == never_holds(line, people, country)

  if every step in found { step.verdict != :breaks } {
    first_steps_can_pass(found, found.size, line, people, country)
  }
}

// No two steps read the same date, so histories that suit each one can be joined to suit them all.
proof fn first_steps_can_pass(
  found: [Step],
  count: Int,
  line: Line,
  people: People,
  country: Country,
) {
  require line.chain.all_distinct(id => id), 0 <= count <= found.size
  require every at, step in found {
    step.verdict != :breaks and is_verdict_at(step.verdict, line, at, people, country)
  }

  claim any history: History { history.passes_first(count, line, people, country) }
  decreases count

  if count == 0 {
    prove History { days: SpecMap<Fact, Day>() }.passes_first(0, line, people, country)
    return
  }

  last = count - 1
  first_steps_can_pass(found, last, line, people, country)
  prove every earlier: History {
    every later: History {
      if earlier.passes_first(last, line, people, country)
          and later.passes_at(line, last, people, country) {
        any history: History { history.passes_first(count, line, people, country) }
      }
    }
  } by {
    kept = earlier.days.filter((fact, _) => not is_read_at(fact, line, last))
    joined = History {
      days: kept.union(later.days.filter((fact, _) => is_read_at(fact, line, last))),
    }

    other_dates_are_ignored(joined, later, line, last, people, country)
    prove every at in 0..last { joined.passes_at(line, at, people, country) } by {
      // This is where it matters that nobody comes twice in a line.
      prove every fact: Fact {
        not (is_read_at(fact, line, at) and is_read_at(fact, line, last))
      }

      other_dates_are_ignored(joined, earlier, line, at, people, country)
    }
  }
}

spec fn History.passes_first(
  self,
  count: Int,
  line: Line,
  people: People,
  country: Country,
) -> Bool {
  every at in 0..count { @passes_at(line, at, people, country) }
}

// A step reads the child's birth and adoption, and the parent's events.
spec fn is_read_at(fact: Fact, line: Line, at: Int) -> Bool {
  line.chain.get(if fact.kind is :birth | :adoption { at } else { at - 1 }) == fact.person
}

proof fn other_dates_are_ignored(
  one: History,
  other: History,
  line: Line,
  at: Int,
  people: People,
  country: Country,
) {
  require every fact: Fact {
    if is_read_at(fact, line, at) { one.days.get(fact) == other.days.get(fact) }
  }

  claim one.passes_at(line, at, people, country) == other.passes_at(line, at, people, country)
}
