// Records and searches name a person by their handle, so they would pass to whoever took it over.
part of family

// Nobody can always tell a correction from a replacement, so this is the one rule for it.
spec fn is_replaced(id: Handle, before: People, after: People) -> Bool {
  was = before.get(id) else return false
  now = after.get(id) else return false
  now.name != was.name and not any day: Int { now.born.has(day) and was.born.has(day) }
}

// Some record or search now names a different person.
pub spec fn Family.inherits_from(self, before: People) -> Bool {
  (any _, search in @searches { is_replaced(search.person, before, @people) })
    or any _, record in @records {
      is_replaced(record.proves.person, before, @people)
        or (record.proves.parent is some(parent) and is_replaced(parent, before, @people))
    }
}
