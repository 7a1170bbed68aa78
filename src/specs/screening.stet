// What a route and a report have to say, and which documents a line rests on.
part of screening

spec fn Report.routes(self) -> [Route] { @promising + @undetermined + @broken }

spec fn Report.unites_searches(self) -> Bool {
  is_well_formed(@searches_needed) and every subject: Subject {
    every day: Int {
      asks_for(@searches_needed, subject, day)
        == any route in @routes() { asks_for(route.searches_needed, subject, day) }
    }
  }
}

// All that a route has to say about a line.
spec fn Route.reports(
  self,
  line: Line,
  people: People,
  records: Records,
  searches: Searches,
  country: Country,
) -> Bool {
  @line == line.chain
    and (@outcome == :holds) == always_holds(line, people, country)
    and (@outcome == :broken) == never_holds(line, people, country)
    and @shows_steps(line, people, country)
    and @shows_searches(line, people, searches, country)
    and @ready
      == (@outcome == :holds and @documents_needed.is_empty() and @searches_needed.is_empty())
    and every fact: Fact {
      @documents_needed.has(fact)
        == (@outcome != :broken
          and rests_on(line, fact, people, country)
          and not is_recorded(fact, records))
    }
}

// A broken line is shown as far as the first step that can't pass, and any other is shown whole.
spec fn Route.shows_steps(self, line: Line, people: People, country: Country) -> Bool {
  ends_rightly = if @breaks_at is some(step) {
    @outcome == :broken
      and step.verdict == :breaks
      and is_step_at(step, line, @steps.size, people, country)
  } else {
    @outcome != :broken and @steps.size == line.chain.size + 1
  }

  ends_rightly and every at, step in @steps {
    step.verdict != :breaks and is_step_at(step, line, at, people, country)
  }
}

spec fn Route.shows_searches(
  self,
  line: Line,
  people: People,
  searches: Searches,
  country: Country,
) -> Bool {
  is_well_formed(@searches_needed) and every subject: Subject {
    every day: Int {
      asks_for(@searches_needed, subject, day)
        == (@outcome != :broken
          and must_search(line, subject, day, people, country)
          and not subject.is_covered(day, searches))
    }
  }
}

spec fn is_step_at(step: Step, line: Line, at: Int, people: People, country: Country) -> Bool {
  step.stands_at(line, at, people) and is_verdict_at(step.verdict, line, at, people, country)
}

// A line rests on each birth and adoption along it, and on the date of anything that could have
// given or ended the citizenship.
spec fn rests_on(line: Line, fact: Fact, people: People, country: Country) -> Bool {
  any at in 0..line.chain.size { is_needed_at(line, at, fact, people, country) }
}

spec fn is_needed_at(line: Line, at: Int, fact: Fact, people: People, country: Country) -> Bool {
  id = line.chain.get(at) else return false
  person = people.get(id) else return false
  is_link = if line.chain.get(at - 1) is some(parent) {
    person.parents.get(parent)?.adopted is not none and fact == adoption_of(id, parent)
  } else {
    line.origin is :naturalization(name) and fact == event_of(id, name, :naturalization)
  }

  fact == birth_of(id) or is_link or any name, event in person.events {
    may_be_loss(event, country) and fact == event_of(id, name, event.kind)
  }
}

spec fn is_recorded(fact: Fact, records: Records) -> Bool {
  any _, record in records { record.proves == fact }
}

spec fn is_ancestral(place: Handle, people: People) -> Bool {
  any id, person in people { is_linked(id, people) and person.has_place(place) }
}

spec fn is_ascending(handles: [Handle]) -> Bool {
  handles.is_sorted() and handles.all_distinct(handle => handle)
}
