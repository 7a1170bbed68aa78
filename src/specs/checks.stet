// What the checks on a family refuse.
part of checks

// ## Events that searches contradict

spec fn is_contradicted(person: Handle, event: Event, searches: Searches) -> Bool {
  subject = Subject { person, kind: event.kind, country: event.country }
  every day: Int {
    if event.date.has(day) { subject.is_covered(day, searches) }
  }
}

pub spec fn has_contradiction(people: People, searches: Searches) -> Bool {
  any id, person in people {
    any _, event in person.events { is_contradicted(id, event, searches) }
  }
}

// ## Parents who are too young

// Some birth parent is under 10 at their child's birth, on every pair of those two's days.
pub spec fn has_too_young_parent(people: People) -> Bool {
  any _, child in people {
    any id, parentage in child.parents {
      parentage.adopted is none
        and people.get(id) is some(parent)
        and is_always_too_young(parent.born, child.born)
    }
  }
}

spec fn is_always_too_young(born: Span, days: Span) -> Bool {
  every birth: Day {
    every day: Day {
      if born.has(birth) and days.has(day) { age(birth, day) < 10 }
    }
  }
}

// ## Replacing a person

// Nobody can always tell a correction from a replacement, so this is the one rule for it.
spec fn is_replaced(id: Handle, before: People, after: People) -> Bool {
  was = before.get(id) else return false
  now = after.get(id) else return false
  now.name != was.name and not any day: Int { now.born.has(day) and was.born.has(day) }
}

// Some record or search now names a different person.
pub spec fn hands_on_papers(family: Family, before: People) -> Bool {
  (any _, search in family.searches { is_replaced(search.person, before, family.people) })
    or any _, record in family.records {
      is_replaced(record.proves.person, before, family.people)
        or (record.proves.parent is some(parent) and is_replaced(parent, before, family.people))
    }
}
