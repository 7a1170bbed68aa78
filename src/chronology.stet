// The order that a family's dates have to come in. A parent is born before their child, nothing
// happens to someone before their birth, and nothing has happened after today.
part of family

// Drops the days of each date that can't be the true one. It fails with a Refusal if that's all of
// them. Every parent must be among the people, and nobody their own ancestor.
pub fn narrowed(people: People, today: Day) -> People {
  // No choice of days that could be true is dropped or refused.
  claim every dating: Dating {
    if dating.fits(people, today) { succeeds and dating.fits(result, today) }
  }

  // No bound is left that another date could tighten.
  claim if succeeds { is_narrow(result, today) }

  // Nothing else changes.
  claim if succeeds {
    (every id, _ in people { result.has(id) })
      and every id, person in result { people.get(id) is some(given) and person.narrows(given) }
  }

  births = possible_births(people, today)
  var found = copy people
  for id, edit person in found { person.narrow(births[id], today) }

  prove every id, person in found { births.get(id) == person.born }
  prove every _, person in found { person.is_narrow(today) }
  prove every id, person in found {
    every parent, _ in person.parents { comes_before(parent, id, births) }
  }

  found
}

fn Person.narrow(edit self, born: Span, today: Day) {
  claim if is_within(born, old @born) { @narrows(old self) }
  claim @born == born
  claim if (old self).could_be_born_on(born.last, today) { @is_narrow(today) }
  claim every dating: Dating {
    every id: Handle {
      if dating.fits_life(id, old self, today) and born.has(dating.day_of(birth_of(id))) {
        dating.fits_life(id, self, today)
      }
    }
  }

  @born = born
  for _, edit event in @events { event.date = in_lifetime(event.date, born, today) }

  for _, edit parentage in @parents {
    if parentage.adopted is some(date) { parentage.adopted = in_lifetime(date, born, today) }
  }
}

fn in_lifetime(date: Span, born: Span, today: Day) -> Span {
  Span { first: max(date.first, born.first), last: min(date.last, today) }
}

type Births = Map<Handle, Span>

// The days on which each person could have been born, given all of the family's dates. It fails
// with a Refusal if someone has none.
fn possible_births(people: People, today: Day) -> Births {
  claim every dating: Dating {
    if dating.fits(people, today) { succeeds and dating.fits_births(result) }
  }

  claim if succeeds { narrows_births(result, people) }
  claim if succeeds {
    every id, _ in result { people.has(id) }
  }

  claim if succeeds {
    are_early_enough(result, people, today) and follow_parents(result, people)
  }

  var births: Births = Map()
  for id, person in people { births[id] = person.own_birth_days(id, today) }

  // Each pass carries a bound at least one generation further up or down.
  var is_settled = false
  while not is_settled {
    invariant narrows_births(births, people)
    invariant are_early_enough(births, people, today)

    spec before = births
    is_settled = true
    for id, person in people {
      invariant if is_settled {
        identical(births, before) and every done, child in people {
          _rest.has(done) or every parent, _ in child.parents { comes_before(parent, done, before) }
        }
      }

      spec was_settled = is_settled
      for parent, _ in person.parents {
        invariant if is_settled {
          was_settled and identical(births, before) and every done, _ in person.parents {
            _rest.has(done) or comes_before(done, id, before)
          }
        }

        (older, younger) = (births[parent], births[id])
        if older.first < younger.first and older.last < younger.last { continue }
        if older.first >= younger.last {
          fail Refusal { flaw: :parent_not_older, field: "people.{id}.parents.{parent}" }
        }

        births[parent] = Span { first: older.first, last: min(older.last, younger.last - 1) }
        births[id] = Span { first: max(younger.first, older.first + 1), last: younger.last }
        is_settled = false
      }
    }
  }

  births
}

// The days of their birth's range that today, their adoptions and their events allow.
fn Person.own_birth_days(self, id: Handle, today: Day) -> Span {
  claim if succeeds { result.first == @born.first and result.last <= @born.last }
  claim if succeeds { @could_be_born_on(result.last, today) }
  claim every dating: Dating {
    if dating.fits_life(id, self, today) { succeeds and result.has(dating.day_of(birth_of(id))) }
  }

  if @born.first > today { fail Refusal { flaw: :in_future, field: "people.{id}.born" } }

  var last = min(@born.last, today)
  for parent, parentage in @parents {
    adopted = parentage.adopted else continue
    if @flaw_in_date(adopted, today) is some(flaw) {
      fail Refusal { flaw, field: "people.{id}.parents.{parent}" }
    }

    last = min(last, adopted.last)
  }

  for name, event in @events {
    if @flaw_in_date(event.date, today) is some(flaw) {
      fail Refusal { flaw, field: "people.{id}.events.{name}" }
    }

    last = min(last, event.date.last)
  }

  Span { first: @born.first, last }
}

fn Person.flaw_in_date(self, date: Span, today: Day) -> Flaw? {
  if date.last < @born.first {
    :before_birth
  } else if date.first > today {
    :in_future
  } else {
    none
  }
}
