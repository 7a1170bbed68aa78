// What it means for a day to be covered by a search.
part of coverage

pub spec fn Subject.is_covered(self, day: Int, searches: Searches) -> Bool {
  any _, search in searches {
    search.person == @person
      and search.kind == @kind
      and search.country == @country
      and search.covers.has(day)
  }
}
