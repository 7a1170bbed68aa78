// Why days that are out of order never leave a line undetermined, once its ranges are narrowed. Any
// history can be put in order without changing what becomes of one chosen step.
part of transmission

// It gives each of the family's facts a day, and they could all be true together.
spec fn History.is_in_order(self, people: People, today: Day) -> Bool {
  Dating { days: @days }.fits(people, today)
    and every fact: Fact { range_of(fact, people) is none or @days.has(fact) }
}

spec fn range_of(fact: Fact, people: People) -> Span? { Family { people }.date_of(fact) }

// An undetermined line could really fail, and each of its steps could really pass. So either its
// dates can change its outcome, or its steps can each pass but not together.
pub proof fn doubt_is_real(line: Line, people: People, country: Country, today: Day) {
  require is_narrow(people, today)
  require not always_holds(line, people, country), not never_holds(line, people, country)
  claim any history: History {
    history.is_in_order(people, today) and not history.holds(line, people, country)
  }

  claim every at in 0..=line.chain.size { can_really(true, line, at, people, country, today) }

  prove every history: History {
    every at in 0..=line.chain.size {
      can_really(history.passes_at(line, at, people, country), line, at, people, country, today)
    }
  } by {
    step_can_be_in_order(history, line, at, people, country, today)
  }
}

// Whether a step can pass, or fail, on days that are in order.
spec fn can_really(
  pass: Bool,
  line: Line,
  at: Int,
  people: People,
  country: Country,
  today: Day,
) -> Bool {
  any history: History {
    history.is_in_order(people, today) and history.passes_at(line, at, people, country) == pass
  }
}

proof fn step_can_be_in_order(
  history: History,
  line: Line,
  at: Int,
  people: People,
  country: Country,
  today: Day,
) {
  require is_narrow(people, today)
  claim can_really(history.passes_at(line, at, people, country), line, at, people, country, today)

  pivot = if holder_at(line, at, people) is some(child) {
    Int(child.person.born.first)
  } else {
    dates.last_day + 1
  }

  moved = history.reordered(pivot, facts_in(people), people)
  reordering_works(moved, history, pivot, people, today)
  step_is_unmoved(moved, history, pivot, line, at, people, country, today)
}

// A birth whose range starts before the pivot moves to its first day, and one whose range starts
// after it moves to its last. Anything else only moves if it would come before the person's birth.
spec fn History.moved_day(self, fact: Fact, range: Span, born: Span, pivot: Int) -> Day {
  birth = if born.first < pivot {
    born.first
  } else if born.first > pivot {
    born.last
  } else {
    @day_of(birth_of(fact.person), born)
  }

  if fact.kind == :birth { birth } else { max(birth, @day_of(fact, range)) }
}

spec fn History.moved(self, fact: Fact, pivot: Int, people: People) -> Day? {
  @moved_day(fact, try range_of(fact, people), (try people.get(fact.person)).born, pivot)
}

spec fn History.reorders(self, given: History, pivot: Int, people: People) -> Bool {
  every fact: Fact {
    given.moved(fact, pivot, people) is not some(day) or @days.get(fact) == day
  }
}

spec fn History.reordered(self, pivot: Int, facts: [Fact], people: People) -> History {
  claim every fact in facts {
    @moved(fact, pivot, people) is not some(day) or result.days.get(fact) == day
  }

  last = facts.last() else return self
  others = @reordered(pivot, facts[..facts.size - 1], people)
  day = @moved(last, pivot, people) else return others
  History { days: others.days.with_entry(last, day) }
}

proof fn reordering_works(moved: History, given: History, pivot: Int, people: People, today: Day) {
  require is_narrow(people, today), moved.reorders(given, pivot, people)
  claim moved.is_in_order(people, today)
}

proof fn step_is_unmoved(
  moved: History,
  given: History,
  pivot: Int,
  line: Line,
  at: Int,
  people: People,
  country: Country,
  today: Day,
) {
  require is_narrow(people, today), moved.reorders(given, pivot, people)
  require if holder_at(line, at, people) is some(child) {
    pivot == child.person.born.first
  } else {
    pivot > dates.last_day
  }

  claim moved.passes_at(line, at, people, country) == given.passes_at(line, at, people, country)

  if holder_at(line, at, people) is some(child) { prove moved.born(child) == given.born(child) }

  parent = holder_at(line, at - 1, people) else return
  if parent.person.born.first >= pivot { return }
  prove every id, event in parent.person.events {
    moved.happened(parent, id, event) == given.happened(parent, id, event)
  }

  prove every day: Day {
    moved.is_citizen_on(parent, day, country) == given.is_citizen_on(parent, day, country)
  }

  child = holder_at(line, at, people) else return
  range = child.person.parents.get(parent.id)?.adopted else return
  (born, adoption) = (given.born(child), adoption_of(child.id, parent.id))
  adopted = given.day_of(adoption, range)
  prove moved.day_of(adoption, range) == max(born, adopted)
  if adopted < born { dates.age_grows(born, adopted, born, born) }
}

spec fn facts_in(people: People) -> [Fact] {
  claim every fact: Fact { range_of(fact, people) is none or result.has(fact) }

  var facts: [Fact] = []
  for id, person in people {
    invariant every fact: Fact {
      range_of(fact, people) is none or _rest.has(fact.person) or facts.has(fact)
    }

    facts = facts
      + [birth_of(id)]
      + person.parents.map((parent, _) => adoption_of(id, parent))
      + person.events.map((name, event) => event_of(id, name, event.kind))
  }

  facts
}
