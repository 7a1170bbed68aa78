// When a birth in another case is that of the same person, and which cases are listed for it.
part of elsewhere

spec fn is_same_person(birth: RecordedBirth, person: Person) -> Bool {
  birth.name == person.name
    and birth.born_in == person.born_in
    and any day: Int { birth.born.has(day) and person.born.has(day) }
}

spec fn has_birth(case_id: Int, person: Person, births: [RecordedBirth]) -> Bool {
  any birth in births { birth.case_id == case_id and is_same_person(birth, person) }
}

// Each has the birth, and any other that does comes after all five.
spec fn are_lowest_cases(cases: [Int], person: Person, births: [RecordedBirth]) -> Bool {
  cases.size <= 5
    and cases.is_sorted()
    and cases.all_distinct(id => id)
    and (every id in cases { has_birth(id, person, births) })
    and every birth in births {
      if is_same_person(birth, person) and not cases.has(birth.case_id) {
        cases.size == 5 and cases[4] < birth.case_id
      }
    }
}
