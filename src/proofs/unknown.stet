// When an event that nobody entered could break a line.
part of transmission

// The family as it really was, with one more event for the ancestor at this position of a line.
pub spec data Unknown { at: Int, name: Handle, event: Event, people: People }

spec fn Unknown.is_added_to(self, given: People, id: Handle) -> Bool {
  known = given.get(id) else return false
  real = @people.get(id) else return false
  (every other: Handle {
    other == id or identical(@people.get(other), given.get(other))
  })
    and identical(real, Person { ..known, events: real.events })
    and @is_extra(known.events, real.events)
}

spec fn Unknown.is_extra(self, known: Events, real: Events) -> Bool {
  not known.has(@name) and every name: Handle {
    real.get(name) == if name == @name { some(@event) } else { known.get(name) }
  }
}

// On some choice of the other dates, the line holds without this event, but not with it.
pub spec fn Unknown.breaks(self, line: Line, given: People, country: Country) -> Bool {
  0 <= @at < line.chain.size - 1
    and @event.date.is_exact()
    and @is_added_to(given, line.chain[@at])
    and any history: History {
      history.holds(line, given, country) and not history.holds(line, @people, country)
    }
}

// It's a loss by the law of its day, by the child's birth, and after any naturalization that starts
// the line.
pub spec fn Unknown.is_timely_loss(self, line: Line, given: People, country: Country) -> Bool {
  parent = holder_at(line, @at, given) else return false
  child = holder_at(line, @at + 1, given) else return false
  day = @event.date.first
  is_loss(@event, rule_on(country.rules, day), country.code)
    and day <= child.person.born.last
    and (parent.naturalization is not some(name)
      or parent.person.events.get(name) is some(oath) and oath.date.first < day)
}

pub proof fn only_a_timely_loss_breaks(
  unknown: Unknown,
  line: Line,
  given: People,
  country: Country,
) {
  require is_line(line, given, country.code), line.chain.all_distinct(id => id)
  require unknown.breaks(line, given, country)
  claim unknown.is_timely_loss(line, given, country)

  if unknown.is_timely_loss(line, given, country) { return }
  prove every history: History {
    every at in 0..=line.chain.size {
      history.passes_at(line, at, unknown.people, country)
        == history.passes_at(line, at, given, country)
    }
  } by {
    step_is_unharmed(unknown, history, line, at, given, country)
  }
}

proof fn step_is_unharmed(
  unknown: Unknown,
  history: History,
  line: Line,
  at: Int,
  given: People,
  country: Country,
) {
  require is_line(line, given, country.code), line.chain.all_distinct(id => id)
  require 0 <= unknown.at < line.chain.size - 1, 0 <= at <= line.chain.size
  require unknown.event.date.is_exact(), unknown.is_added_to(given, line.chain[unknown.at])
  require not unknown.is_timely_loss(line, given, country)
  claim history.passes_at(line, at, unknown.people, country)
    == history.passes_at(line, at, given, country)

  generations_are_unchanged(unknown, line.chain[unknown.at], line, at, given, country)
  known = holder_at(line, at - 1, given) else return
  real = holder_at(line, at - 1, unknown.people) else return
  if at - 1 != unknown.at { return }

  child = holder_at(line, at, given) else return
  status_is_unharmed(unknown, history, known, real, history.born(child), country)
}

proof fn status_is_unharmed(
  unknown: Unknown,
  history: History,
  known: Holder,
  real: Holder,
  born: Day,
  country: Country,
) {
  spec day = unknown.event.date.first

  require known.id == real.id, known.naturalization == real.naturalization, known.is_valid(country)
  require unknown.is_extra(known.person.events, real.person.events), unknown.event.date.is_exact()
  require born < day
    or (history.naturalized(known) is some(since) and day <= since)
    or not is_loss(unknown.event, rule_on(country.rules, day), country.code)

  claim history.is_citizen_on(real, born, country) == history.is_citizen_on(known, born, country)

  prove history.naturalized(real) == history.naturalized(known)
  prove every name, event in known.person.events { real.person.events.get(name) == event }
  prove every name, event in real.person.events {
    if name == unknown.name {
      event == unknown.event
    } else {
      known.person.events.get(name) == event
    }
  }
}

proof fn generations_are_unchanged(
  unknown: Unknown,
  id: Handle,
  line: Line,
  at: Int,
  given: People,
  country: Country,
) {
  require unknown.is_added_to(given, id)
  claim generations_abroad_at(line, at, unknown.people, country)
    == generations_abroad_at(line, at, given, country)

  if at > 0 {
    generations_are_unchanged(unknown, id, line, at - 1, given, country)
  }
}
