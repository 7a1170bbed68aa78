// Which of the births that a report needs are already on record in other cases.
import json { Json }
import sql { Row }
import ./dates { Span }
import ./family { Fact, People, Person, birth_of }
import ./names { Handle, Name }

const max_listed_cases = 5

// Someone whose birth is on record in their case.
pub data RecordedBirth is Row { case_id: Int, name: Name, born: Span, born_in: Handle }

pub data OnFile is Json { person: Handle, cases: List<Int> }

// `people` have their dates as they were given, and not as they're narrowed.
pub fn on_file(needed: [Fact], people: People, births: [RecordedBirth]) -> List<OnFile> {
  people.keys()
    .filter(id => needed.has(birth_of(id)))
    .map(id => OnFile { person: id, cases: lowest_cases(people[id], births) })
    .filter(entry => not entry.cases.is_empty())
    .sorted_by(entry => entry.person)
}

fn lowest_cases(person: Person, births: [RecordedBirth]) -> List<Int> {
  var cases = Set<Int>()
  for birth in births {
    if birth.is_of(person) { cases.add(birth.case_id) }
  }

  cases.keys().sorted().first_items(max_listed_cases)
}

fn RecordedBirth.is_of(self, person: Person) -> Bool {
  @born.first <= person.born.last
    and person.born.first <= @born.last
    and @born_in == person.born_in
    and @name == person.name
}
