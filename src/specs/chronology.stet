// What it means for a family's dates to be in order.
part of family

// The days on which a family's facts are supposed to have happened.
pub spec data Dating { days: SpecMap<Fact, Day> }

spec fn Dating.day_of(self, fact: Fact) -> Day { @days.get(fact) else 0 }

// Each day is in the client's range, and they're all in order.
pub spec fn Dating.fits(self, people: People, today: Day) -> Bool {
  every id, person in people {
    @fits_life(id, person, today)
      and every parent, _ in person.parents { @day_of(birth_of(parent)) < @day_of(birth_of(id)) }
  }
}

spec fn Dating.fits_life(self, id: Handle, person: Person, today: Day) -> Bool {
  @fits_fact(birth_of(id), person.born, today)
    and (every name, event in person.events {
      @fits_fact(event_of(id, name, event.kind), event.date, today)
    })
    and every parent, parentage in person.parents {
      parentage.adopted is not some(date) or @fits_fact(adoption_of(id, parent), date, today)
    }
}

spec fn Dating.fits_fact(self, fact: Fact, range: Span, today: Day) -> Bool {
  range.has(@day_of(fact)) and @day_of(birth_of(fact.person)) <= @day_of(fact) <= today
}

// ## Narrowing

// It's the same person, with the same parents and events, and no date has gained a day.
pub spec fn Person.narrows(self, given: Person) -> Bool {
  @name == given.name
    and @born_in == given.born_in
    and @lived_in == given.lived_in
    and is_within(@born, given.born)
    and narrows_events(@events, given.events)
    and narrows_parents(@parents, given.parents)
}

spec fn narrows_events(events: Events, given: Events) -> Bool {
  (every name, _ in given { events.has(name) }) and every name, event in events {
    given.get(name) is some(wider)
      and event.kind == wider.kind
      and event.country == wider.country
      and is_within(event.date, wider.date)
  }
}

spec fn narrows_parents(parents: Parents, given: Parents) -> Bool {
  (every id, _ in given { parents.has(id) }) and every id, parentage in parents {
    given.get(id) is some(wider)
      and parentage.role == wider.role
      and if wider.adopted is some(range) {
        parentage.adopted is some(date) and is_within(date, range)
      } else {
        parentage.adopted is none
      }
  }
}

spec fn is_within(inner: Span, outer: Span) -> Bool {
  outer.first <= inner.first and inner.last <= outer.last
}

// ## Nothing left to narrow

// The first days of all the ranges are in order, and so are the last days.
pub spec fn is_narrow(people: People, today: Day) -> Bool {
  every _, person in people {
    person.is_narrow(today) and every id, _ in person.parents {
      people.get(id) is some(parent) and is_earlier(parent.born, person.born)
    }
  }
}

spec fn Person.is_narrow(self, today: Day) -> Bool {
  @born.last <= today
    and (every _, event in @events { @has_in_life(event.date, today) })
    and every _, parentage in @parents {
      parentage.adopted is not some(date) or @has_in_life(date, today)
    }
}

spec fn Person.has_in_life(self, date: Span, today: Day) -> Bool {
  @born.first <= date.first and @born.last <= date.last <= today
}

spec fn is_earlier(older: Span, younger: Span) -> Bool {
  older.first < younger.first and older.last < younger.last
}
