// The searches that would show that each ancestor on a line kept the citizenship.
part specs/searches

import json { Json }
import ./coverage { Subject }
import ./dates { Day, Span }
import ./family { EventKind, People, Person, Searches }
import ./law { Country, LossCause, Rules, periods, rule_on }
import ./lines { Ancestry, Line }
import ./names { Handle }
import ./runs { are_runs, has_day, runs_of }

pub data NeededSearch is Json { person: Handle, kind: EventKind, country: Handle, gaps: List<Span> }

fn NeededSearch.new(subject: Subject, take gaps: List<Span>) -> NeededSearch {
  NeededSearch { person: subject.person, kind: subject.kind, country: subject.country, gaps }
}

fn NeededSearch.subject(self) -> Subject {
  Subject { person: @person, kind: @kind, country: @country }
}

pub fn searches_for(
  line: Line,
  ancestry: Ancestry,
  searches: Searches,
  country: Country,
) -> List<NeededSearch> {
  claim is_well_formed(result)
  claim every subject: Subject {
    every day: Int {
      asks_for(result, subject, day)
        == (must_search(line, subject, day, ancestry.people, country)
          and not subject.is_covered(day, searches))
    }
  }

  var required = List<NeededSearch>()
  for at in 0..line.chain.size - 1 {
    invariant every subject: Subject {
      every day: Int {
        asks_for(required, subject, day) == any done in 0..at {
          must_search_at(line, done, subject, day, ancestry.people, country)
        }
      }
    }

    required += required_at(line, at, ancestry, country)
  }

  united(still_needed(required, searches))
}

fn still_needed(required: [NeededSearch], searches: Searches) -> List<NeededSearch> {
  claim every subject: Subject {
    every day: Int {
      asks_for(result, subject, day)
        == (asks_for(required, subject, day) and not subject.is_covered(day, searches))
    }
  }

  required.map(entry => {
    subject = entry.subject()
    NeededSearch(subject, subject.unsearched(entry.gaps, searches))
  })
}

// What one ancestor would need if the client had no searches yet.
fn required_at(line: Line, at: Int, ancestry: Ancestry, country: Country) -> List<NeededSearch> {
  claim every subject: Subject {
    every day: Int {
      asks_for(result, subject, day)
        == must_search_at(line, at, subject, day, ancestry.people, country)
    }
  }

  person = line.chain[at]
  (ancestor, child) = (ancestry.person(person), ancestry.person(line.chain[at + 1]))
  naturalized: Day? = if at == 0 and line.origin is :naturalization(event) {
    ancestor.events[event].date.first
  } else {
    none
  }

  first = if naturalized is some(since) { since + 1 } else { ancestor.born.first }
  if first > child.born.last { return [] }

  days = Span { first, last: child.born.last }
  renunciation = NeededSearch {
    person,
    kind: :renunciation,
    country: country.code,
    gaps: days_lost_by(:renunciation, days, country.rules),
  }

  gaps = days_lost_by(:foreign_naturalization, days, country.rules)
  [renunciation]
    + places_to_search(ancestor, naturalized, child, country.code)
      .map(place => NeededSearch { person, kind: :naturalization, country: place, gaps })
}

fn days_lost_by(cause: LossCause, days: Span, rules: Rules) -> List<Span> {
  claim every day: Int {
    has_day(result, day) == (days.has(day) and rule_on(rules, day).lost_by.has(cause))
  }

  periods(rules, days).filter(period => period.rule.lost_by.has(cause)).map(period => period.days)
}

// A naturalization that's entered needs no search, since its record gives the date. But one that's
// over by `naturalized`, the earliest day of the one that starts the line, could have been
// repeated.
fn places_to_search(
  ancestor: Person,
  naturalized: Day?,
  child: Person,
  screened: Handle,
) -> List<Handle> {
  claim every place: Handle {
    result.has(place) == may_have_naturalized(place, ancestor, naturalized, child, screened)
  }

  var places = ancestor.lived_in + ancestor.events.map((_, event) => event.country)
  if child.born_in != ancestor.born_in { places.push(child.born_in) }

  places.filter(
    place => place != screened
      and not ancestor.events.any(
        (_, event) => event.kind == :naturalization
          and event.country == place
          and (naturalized is not some(since) or since < event.date.last)
      )
  )
}

// One entry for each subject that has a gap, in byte order.
pub fn united(entries: [NeededSearch]) -> List<NeededSearch> {
  claim is_well_formed(result)
  claim every subject: Subject {
    every day: Int {
      asks_for(result, subject, day) == asks_for(entries, subject, day)
    }
  }

  var days = Map<Subject, List<Span>>()
  for at, entry in entries {
    invariant every _, spans in days { not spans.is_empty() }
    invariant every subject: Subject {
      every day: Int {
        (days.get(subject) is some(spans) and has_day(spans, day))
          == asks_for(entries[..at], subject, day)
      }
    }

    if not entry.gaps.is_empty() { days.get_or_insert(entry.subject(), []).extend(entry.gaps) }
  }

  days.keys()
    .sorted_by(subject => (subject.person, subject.kind.name, subject.country))
    .map(subject => NeededSearch(subject, runs_of(days[subject])))
}
