// Which days a client's searches cover.
part specs/coverage

import ./dates { Span }
import ./family { EventKind, Searches }
import ./names { Handle }
import ./runs { has_day, uncovered }

// What a search looks for.
pub data Subject { person: Handle, kind: EventKind, country: Handle }

// Those of the days that no search for the subject covers.
pub fn Subject.unsearched(self, days: [Span], searches: Searches) -> List<Span> {
  claim every day: Int {
    has_day(result, day) == (has_day(days, day) and not @is_covered(day, searches))
  }

  uncovered(days, @covered(searches))
}

fn Subject.covered(self, searches: Searches) -> List<Span> {
  claim every day: Int { has_day(result, day) == @is_covered(day, searches) }

  var covered = List<Span>()
  for _, search in searches {
    if search.person == @person and search.kind == @kind and search.country == @country {
      covered.push(search.covers)
    }
  }

  covered
}
