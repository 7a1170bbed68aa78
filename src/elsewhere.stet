// Which of the births that a report needs are already on record in other cases.
part specs/elsewhere

import json { Json }
import sql { Row }
import ./dates { Span }
import ./family { Fact, People, Person, birth_of }
import ./names { Handle, Name }

const max_listed_cases = 5

// Someone whose birth is on record in their case.
pub data RecordedBirth is Row { case_id: Int, name: Name, born: Span, born_in: Handle }

pub data OnFile is Json { person: Handle, cases: List<Int> }

// `people` have their dates as they were given, and not as they're narrowed.
pub fn on_file(needed: [Fact], people: People, births: [RecordedBirth]) -> List<OnFile> {
  claim result.is_sorted_by(entry => entry.person) and result.all_distinct(entry => entry.person)

  // Nobody is sent after a certificate that they don't need, or to a case that doesn't have it.
  claim every entry in result {
    needed.has(birth_of(entry.person))
      and not entry.cases.is_empty()
      and people.get(entry.person) is some(person)
      and are_lowest_cases(entry.cases, person, births)
  }

  // Nobody waits for an archive to send one that's on file.
  claim every id, person in people {
    if needed.has(birth_of(id)) and any birth in births { is_same_person(birth, person) } {
      any entry in result { entry.person == id }
    }
  }

  people.keys()
    .filter(id => needed.has(birth_of(id)))
    .map(id => OnFile { person: id, cases: lowest_cases(people[id], births) })
    .filter(entry => not entry.cases.is_empty())
    .sorted_by(entry => entry.person)
}

fn lowest_cases(person: Person, births: [RecordedBirth]) -> List<Int> {
  claim are_lowest_cases(result, person, births)

  cases_with(person, births).keys().sorted().first_items(max_listed_cases)
}

fn cases_with(person: Person, births: [RecordedBirth]) -> Set<Int> {
  claim every id in result { has_birth(id, person, births) }
  claim every birth in births {
    if is_same_person(birth, person) { result.has(birth.case_id) }
  }

  var cases = Set<Int>()
  for birth in births {
    if birth.is_of(person) { cases.add(birth.case_id) }
  }

  cases
}

fn RecordedBirth.is_of(self, person: Person) -> Bool {
  claim result == is_same_person(self, person)

  @born.overlaps(person.born) and @born_in == person.born_in and @name == person.name
}
