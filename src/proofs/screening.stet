// What's true of the routes that `screen` returns.
part of screening

proof fn outcomes_add_up(routes: [Route]) {
  claim routes.size
    == routes.count(route => route.outcome == :holds)
      + routes.count(route => route.outcome == :undetermined)
      + routes.count(route => route.outcome == :broken)
}

// ## What a client can count on of their searches

// This goes by what a line means, and not by the rule for which days to search.
pub proof fn no_loss_is_missed(
  route: Route,
  line: Line,
  people: People,
  records: Records,
  searches: Searches,
  country: Country,
  unknown: Unknown,
  subject: Subject,
  day: Int,
) {
  require is_line(line, people, country.code), line.chain.all_distinct(id => id)
  require route.reports(line, people, records, searches, country)
  require unknown.breaks(line, people, country), unknown.event.date.has(day)
  require subject == Subject {
    person: line.chain[unknown.at],
    kind: unknown.event.kind,
    country: unknown.event.country,
  }

  require people.get(subject.person) is some(ancestor)
    and people.get(line.chain[unknown.at + 1]) is some(child)
    and ancestor.born.first <= day
    and is_searched_country(
      subject,
      ancestor,
      naturalized_from(line, unknown.at, ancestor),
      child,
      country.code,
    )
  claim subject.is_covered(day, searches) or asks_for(route.searches_needed, subject, day)

  transmission.only_a_timely_loss_breaks(unknown, line, people, country)
}

pub proof fn more_searches_never_hurt(
  before: Route,
  after: Route,
  line: Line,
  people: People,
  records: Records,
  searches: Searches,
  more: Searches,
  country: Country,
) {
  require every id, search in searches { more.get(id) == search }
  require before.reports(line, people, records, searches, country)
  require after.reports(line, people, records, more, country)
  claim every subject: Subject {
    every day: Int {
      if asks_for(after.searches_needed, subject, day) {
        asks_for(before.searches_needed, subject, day)
      }
    }
  }

  claim if before.ready { after.ready }

  if after.documents_needed.first() is some(fact) { prove before.documents_needed.has(fact) }
  if after.searches_needed.first() is some(entry) {
    subject = Subject { person: entry.person, kind: entry.kind, country: entry.country }
    prove asks_for(after.searches_needed, subject, entry.gaps[0].first)
  }
}
