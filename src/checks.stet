// Which families are refused, and in what order. Each check fails with a Refusal.
part specs/checks

import ./coverage { Subject }
import ./dates { Day, Span, age }
import ./family { Event, Family, Parentage, People, Person, Searches, applicant, narrowed }
import ./lines
import ./names { Handle }
import ./refusals { Flaw, Refusal }
import ./runs { has_day }

const max_people = 200
const max_records = 1000
const max_searches = 300
const min_parent_age = 10

// These are all of the checks. A client is told only of the first that fails, so their order is
// part of the API. `saved` has the people whom the case held until now, and is empty for a new one.
pub fn before_saving(family: Family, saved: People, today: Day) {
  claim if succeeds { not has_too_young_parent(family.people) }
  claim if succeeds { not hands_on_papers(family, saved) }

  check_sizes(family)
  check_links(family.people)
  narrowed_people = narrowed(family.people, today)  // This refuses dates that can't be in order.
  check_records(family)
  check_searches(family, today)
  lines.check_limits(family.people)
  check_contradictions(narrowed_people, family.searches)
  check_parent_ages(family.people)
  check_replacements(family, saved)
}

// An earlier version may have saved a case whose dates clash, whose searches cover the narrowed
// days of an event, or in which a parent is too young. So a screening repeats those three checks.
// This returns the narrowed people.
pub fn before_screening(family: Family, today: Day) -> People {
  claim if succeeds {
    not has_contradiction(result, family.searches) and not has_too_young_parent(family.people)
  }

  // Once the dates are accepted, nothing else is refused.
  claim every narrowed(_, _) returned people {
    fails == (has_contradiction(people, family.searches) or has_too_young_parent(family.people))
  }

  narrowed_people = narrowed(family.people, today)
  check_contradictions(narrowed_people, family.searches)
  check_parent_ages(family.people)
  narrowed_people
}

// ## Sizes and links

fn check_sizes(family: Family) {
  if family.people.size > max_people { fail Refusal { flaw: :too_many_people, field: "people" } }
  if family.records.size > max_records {
    fail Refusal { flaw: :too_many_records, field: "records" }
  }

  if family.searches.size > max_searches {
    fail Refusal { flaw: :too_many_searches, field: "searches" }
  }
}

fn check_links(people: People) {
  if not people.has(applicant) { fail Refusal { flaw: :no_applicant, field: "people" } }

  for id, person in people {
    if is_own_ancestor(id, people) {
      fail Refusal { flaw: :own_ancestor, field: "people.{id}.parents" }
    }

    for parent, parentage in person.parents {
      if flaw_in_parentage(person, parent, parentage, people) is some(flaw) {
        fail Refusal { flaw, field: "people.{id}.parents.{parent}" }
      }
    }
  }
}

// The order of births rules this out too, but would take a pass for each day of their ranges.
fn is_own_ancestor(id: Handle, people: People) -> Bool {
  var seen = Set<Str>(), waiting: List<Str> = [id]
  while waiting.pop() is some(next) {
    person = people.get(next) else continue
    for parent, _ in person.parents {
      if parent == id { return true }
      if seen.add(parent) { waiting.push(parent) }
    }
  }

  false
}

fn flaw_in_parentage(child: Person, parent: Handle, parentage: Parentage, people: People) -> Flaw? {
  if not people.has(parent) { return :unknown_parent }
  if parentage.adopted is none and child.parents.count((_, other) => other == parentage) > 1 {
    :second_birth_parent
  } else {
    none
  }
}

// ## Records and searches

fn check_records(family: Family) {
  for id, record in family.records {
    if family.date_of(record.proves) is none {
      fail Refusal { flaw: :unknown_fact, field: "records.{id}" }
    }
  }
}

fn check_searches(family: Family, today: Day) {
  claim succeeds
    == (not has_contradiction(family.people, family.searches)
      and every _, search in family.searches {
        family.people.has(search.person) and search.covers.last <= today
      })

  for id, search in family.searches {
    if not family.people.has(search.person) {
      fail Refusal { flaw: :unknown_person, field: "searches.{id}" }
    }

    if search.covers.last > today { fail Refusal { flaw: :in_future, field: "searches.{id}" } }
  }

  // Checking the narrowed days would find these too, but only after the limits on lines.
  check_contradictions(family.people, family.searches)
}

fn check_contradictions(people: People, searches: Searches) {
  claim fails == has_contradiction(people, searches)

  for id, person in people {
    for name, event in person.events {
      if is_ruled_out(id, event, searches) {
        fail Refusal { flaw: :contradicted, field: "people.{id}.events.{name}" }
      }
    }
  }
}

fn is_ruled_out(person: Handle, event: Event, searches: Searches) -> Bool {
  claim result == is_contradicted(person, event, searches)

  subject = Subject { person, kind: event.kind, country: event.country }
  left = subject.unsearched([event.date], searches)
  prove left.is_empty() or has_day(left, left[0].first)
  left.is_empty()
}

// ## Parents who are too young

// This goes by the dates as they were given, and not as they're narrowed.
fn check_parent_ages(people: People) {
  claim fails == has_too_young_parent(people)

  for id, child in people {
    for parent, parentage in child.parents {
      if parentage.adopted is none and is_too_young(people[parent].born, child.born) {
        fail Refusal { flaw: :parent_too_young, field: "people.{id}.parents.{parent}" }
      }
    }
  }
}

fn is_too_young(parent_born: Span, child_born: Span) -> Bool {
  claim result == is_always_too_young(parent_born, child_born)

  age(parent_born.first, child_born.last) < min_parent_age
}

// ## Replacing a person

// Records and searches name a person by their handle, so they would pass to whoever took it over.
fn check_replacements(family: Family, saved: People) {
  claim fails == hands_on_papers(family, saved)

  for id, now in family.people {
    invariant every done: Handle {
      _rest.has(done)
        or not is_replaced(done, saved, family.people)
        or not has_papers_naming(done, family)
    }

    was = saved.get(id) else continue
    if now.name != was.name and not now.born.overlaps(was.born) and has_papers_naming(id, family) {
      fail Refusal { flaw: :different_person, field: "people.{id}" }
    }
  }
}

fn has_papers_naming(id: Handle, family: Family) -> Bool {
  family.records.any((_, record) => record.names(id))
    or family.searches.any((_, search) => search.person == id)
}
