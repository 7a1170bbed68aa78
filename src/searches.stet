// The searches that would show that each ancestor on a line kept the citizenship.
import json { Json }
import ./dates { Day, Span }
import ./family { EventKind, Person, Searches, Subject }
import ./law { Country, LossCause, Rules, periods }
import ./lines { Ancestry, Line }
import ./names { Handle }
import ./runs { runs_of }

pub data NeededSearch is Json { person: Handle, kind: EventKind, country: Handle, gaps: List<Span> }

fn NeededSearch.new(subject: Subject, take gaps: List<Span>) -> NeededSearch {
  NeededSearch { person: subject.person, kind: subject.kind, country: subject.country, gaps }
}

fn NeededSearch.subject(self) -> Subject {
  Subject { person: @person, kind: @kind, country: @country }
}

pub fn searches_for(
  line: Line,
  ancestry: Ancestry,
  searches: Searches,
  country: Country,
) -> List<NeededSearch> {
  var needed = List<NeededSearch>()
  for at in 0..line.chain.size - 1 { needed += required_at(line, at, ancestry, country) }

  for edit entry in needed {
    entry.gaps = entry.subject().unsearched(entry.gaps, searches)
  }

  united(needed)
}

// What one ancestor would need if the client had no searches yet.
fn required_at(line: Line, at: Int, ancestry: Ancestry, country: Country) -> List<NeededSearch> {
  person = line.chain[at]
  (ancestor, child) = (ancestry.person(person), ancestry.person(line.chain[at + 1]))
  first = if at == 0 and line.origin is :naturalization(event) {
    ancestor.events[event].date.first + 1
  } else {
    ancestor.born.first
  }

  if first > child.born.last { return [] }

  days = Span { first, last: child.born.last }
  renunciation = NeededSearch {
    person,
    kind: :renunciation,
    country: country.code,
    gaps: days_lost_by(:renunciation, days, country.rules),
  }

  gaps = days_lost_by(:foreign_naturalization, days, country.rules)
  [renunciation] + places_to_search(ancestor, child, country.code)
    .map(place => NeededSearch { person, kind: :naturalization, country: place, gaps })
}

fn days_lost_by(cause: LossCause, days: Span, rules: Rules) -> List<Span> {
  periods(rules, days).filter(period => period.rule.lost_by.has(cause)).map(period => period.days)
}

// A naturalization that's entered needs no search, since its record gives the date.
fn places_to_search(ancestor: Person, child: Person, screened: Handle) -> List<Handle> {
  var places: List<Handle> = copy ancestor.lived_in
  if child.born_in != ancestor.born_in { places.push(child.born_in) }

  places.filter(
    place => place != screened
      and not ancestor.events.any(
        (_, event) => event.kind == :naturalization and event.country == place
      )
  )
}

// One entry for each subject that has a gap, in byte order.
pub fn united(entries: [NeededSearch]) -> List<NeededSearch> {
  var days = Map<Subject, List<Span>>()
  for entry in entries {
    if not entry.gaps.is_empty() { days.get_or_insert(entry.subject(), []).extend(entry.gaps) }
  }

  days.keys()
    .sorted_by(subject => (subject.person, subject.kind.name, subject.country))
    .map(subject => NeededSearch(subject, runs_of(days[subject])))
}
