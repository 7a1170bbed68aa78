// Which days have to be searched, and what a list of needed searches says.
part of searches

pub spec fn must_search(
  line: Line,
  subject: Subject,
  day: Int,
  people: People,
  country: Country,
) -> Bool {
  any at in 0..line.chain.size - 1 { must_search_at(line, at, subject, day, people, country) }
}

spec fn must_search_at(
  line: Line,
  at: Int,
  subject: Subject,
  day: Int,
  people: People,
  country: Country,
) -> Bool {
  id = line.chain.get(at) else return false
  ancestor = people.get(id) else return false
  next = line.chain.get(at + 1) else return false
  child = people.get(next) else return false
  naturalized = naturalized_from(line, at, ancestor)
  first = if naturalized is some(since) { since + 1 } else { ancestor.born.first }
  lost_by = rule_on(country.rules, day).lost_by
  subject.person == id
    and is_searched_country(subject, ancestor, naturalized, child, country.code)
    and first <= day <= child.born.last
    and match subject.kind {
      :naturalization => lost_by.has(:foreign_naturalization)
      :renunciation => lost_by.has(:renunciation)
    }
}

// The earliest day of this ancestor's naturalization, if that's what starts the line.
pub spec fn naturalized_from(line: Line, at: Int, ancestor: Person) -> Day? {
  :naturalization(name) = line.origin else return none
  if at == 0 { ancestor.events.get(name)?.date.first } else { none }
}

pub spec fn is_searched_country(
  subject: Subject,
  ancestor: Person,
  naturalized: Day?,
  child: Person,
  screened: Handle,
) -> Bool {
  match subject.kind {
    :naturalization => may_have_naturalized(subject.country, ancestor, naturalized, child, screened)
    :renunciation => subject.country == screened
  }
}

spec fn may_have_naturalized(
  place: Handle,
  ancestor: Person,
  naturalized: Day?,
  child: Person,
  screened: Handle,
) -> Bool {
  (ancestor.lived_in.has(place)
      or (any _, event in ancestor.events { event.country == place })
      or (place == child.born_in and place != ancestor.born_in))
    and place != screened
    and not any _, event in ancestor.events {
      event.kind == :naturalization
        and event.country == place
        and not (naturalized is some(since) and event.date.last <= since)
    }
}

pub spec fn asks_for(entries: [NeededSearch], subject: Subject, day: Int) -> Bool {
  any entry in entries {
    entry.person == subject.person
      and entry.kind == subject.kind
      and entry.country == subject.country
      and has_day(entry.gaps, day)
  }
}

// Each entry has some gaps, which are unbroken runs, and the entries are in order with no repeats.
pub spec fn is_well_formed(entries: [NeededSearch]) -> Bool {
  (every entry in entries { not entry.gaps.is_empty() and are_runs(entry.gaps) })
    and entries.is_sorted_by(entry => (entry.person, entry.kind.name, entry.country))
    and entries.all_distinct(entry => (entry.person, entry.kind, entry.country))
}
