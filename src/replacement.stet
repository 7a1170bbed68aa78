// Records and searches name a person by their handle, so they would pass to whoever took it over.
part of family

// Fails with a Refusal.
pub fn Family.check_replacements(self, before: People) {
  claim fails == @inherits_from(before)

  for id, now in @people {
    invariant every done: Handle {
      _rest.has(done) or not is_replaced(done, before, @people) or not @has_papers_naming(done)
    }

    was = before.get(id) else continue
    if now.name != was.name and not now.born.overlaps(was.born) and @has_papers_naming(id) {
      fail Refusal { flaw: :different_person, field: "people.{id}" }
    }
  }
}

fn Family.has_papers_naming(self, id: Handle) -> Bool {
  @records.any((_, record) => record.names(id)) or @searches.any((_, search) => search.person == id)
}
