// Records and searches name a person by their handle, so they would pass to whoever took it over.
part of family

// Nobody can always tell a correction from a replacement, so this is the one rule for it.
spec fn is_replaced(id: Handle, before: People, after: People) -> Bool {
  was = before.get(id) else return false
  now = after.get(id) else return false
  now.name != was.name and not any day: Int { now.born.has(day) and was.born.has(day) }
}

// Some record or search now names a different person.
pub spec fn Family.inherits_from(self, before: People) -> Bool {
  (any _, search in @searches { is_replaced(search.person, before, @people) })
    or any _, record in @records {
      is_replaced(record.proves.person, before, @people)
        or (record.proves.parent is some(parent) and is_replaced(parent, before, @people))
    }
}

// Fails with a Refusal.
pub fn Family.check_replacements(self, before: People) {
  claim fails == @inherits_from(before)

  for id, now in @people {
    invariant every done: Handle {
      _rest.has(done) or not is_replaced(done, before, @people) or not @has_papers_naming(done)
    }

    was = before.get(id) else continue
    if now.name != was.name and not now.born.overlaps(was.born) and @has_papers_naming(id) {
      fail Refusal { flaw: :different_person, field: "people.{id}" }
    }
  }
}

fn Family.has_papers_naming(self, id: Handle) -> Bool {
  @records.any((_, record) => record.names(id)) or @searches.any((_, search) => search.person == id)
}
