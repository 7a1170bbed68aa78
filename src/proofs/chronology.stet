// What's true of the births as they're narrowed. The proof of `narrowed` is built from these.
part of family

spec fn Dating.fits_births(self, births: Births) -> Bool {
  every id, born in births { born.has(@day_of(birth_of(id))) }
}

spec fn narrows_births(births: Births, people: People) -> Bool {
  every id, person in people {
    births.get(id) is some(born) and is_within(born, person.born)
  }
}

spec fn Person.could_be_born_on(self, day: Day, today: Day) -> Bool {
  day <= today
    and (every _, event in @events { day <= event.date.last })
    and every _, parentage in @parents { parentage.adopted is not some(date) or day <= date.last }
}

spec fn are_early_enough(births: Births, people: People, today: Day) -> Bool {
  every id, person in people {
    births.get(id) is some(born) and person.could_be_born_on(born.last, today)
  }
}

spec fn follow_parents(births: Births, people: People) -> Bool {
  every id, person in people {
    every parent, _ in person.parents { comes_before(parent, id, births) }
  }
}

spec fn comes_before(parent: Handle, child: Handle, births: Births) -> Bool {
  births.get(parent) is some(older)
    and births.get(child) is some(younger)
    and is_earlier(older, younger)
}
