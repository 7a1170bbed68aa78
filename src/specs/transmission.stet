// What a line means once every date is known. This is written from the spec and NOTES.md, in terms
// of the people alone, and the claims of `follow` and `screen` rest on it.
part of transmission

// The days on which a family's facts really happened.
pub spec data History { days: SpecMap<Fact, Day> }

// Any day in the client's range may be the true one, and no other is.
spec fn History.day_of(self, fact: Fact, range: Span) -> Day {
  claim range.has(result)

  if @days.get(fact) is some(day) and range.has(day) { day } else { range.first }
}

pub spec fn always_holds(line: Line, people: People, country: Country) -> Bool {
  every history: History { history.holds(line, people, country) }
}

pub spec fn never_holds(line: Line, people: People, country: Country) -> Bool {
  every history: History { not history.holds(line, people, country) }
}

// Whether the applicant has the citizenship by this line.
pub spec fn History.holds(self, line: Line, people: People, country: Country) -> Bool {
  every at in 0..=line.chain.size { @passes_at(line, at, people, country) }
}

// Step 0 is the line's start, step `at` leads to the person at that position, and the last is
// whether the applicant has kept the citizenship.
pub spec fn History.passes_at(self, line: Line, at: Int, people: People, country: Country) -> Bool {
  if at == 0 {
    return holder_at(line, 0, people) is some(first) and @gains(first, line.origin, country)
  }

  parent = holder_at(line, at - 1, people) else return false
  if at == line.chain.size { return @is_citizen_on(parent, dates.last_day, country) }
  holder_at(line, at, people) is some(child)
    and @inherits(parent, child, generations_abroad_at(line, at, people, country), country)
}

spec fn holder_at(line: Line, at: Int, people: People) -> Holder? {
  id = try line.chain.get(at)
  person = try people.get(id)
  if at == 0 and line.origin is :naturalization(event) {
    Holder { id, person, naturalization: event }
  } else {
    Holder { id, person }
  }
}

// They're counted from the line's start, or from its latest birth in the country.
spec fn generations_abroad_at(line: Line, at: Int, people: People, country: Country) -> Int {
  if at <= 0 { return 0 }
  child = holder_at(line, at, people) else return 0
  if child.person.born_in == country.code { return 0 }
  1 + generations_abroad_at(line, at - 1, people, country)
}

spec fn History.gains(self, holder: Holder, origin: Origin, country: Country) -> Bool {
  match origin {
    :birth => rule_on(country.rules, @born(holder)).birthright
    :naturalization(_) => true
    :no_tie => false
  }
}

// A step uses the rule in force on the child's birth date, and the parent's status on that day.
spec fn History.inherits(
  self,
  parent: Holder,
  child: Holder,
  generations_abroad: Int,
  country: Country,
) -> Bool {
  parentage = child.person.parents.get(parent.id) else return false
  born = @born(child)
  rule = rule_on(country.rules, born)
  @is_citizen_on(parent, born, country)
    and rule.passes_through.has(parentage.role)
    and (rule.max_generations_abroad is not some(limit) or generations_abroad <= limit)
    and (parentage.adopted is not some(range)
      or rule.adopted_before_age is some(limit)
        and age(born, @day_of(adoption_of(child.id, parent.id), range)) < limit)
}

// Whether someone whom the line has reached has got the citizenship by this day, and kept it.
spec fn History.is_citizen_on(self, holder: Holder, day: Day, country: Country) -> Bool {
  naturalized = @naturalized(holder)
  (naturalized is not some(since) or since <= day) and not any id, event in holder.person.events {
    lost = @happened(holder, id, event)
    lost <= day
      and (naturalized is not some(since) or since < lost)
      and is_loss(event, rule_on(country.rules, lost), country.code)
  }
}

pub spec fn is_loss(event: Event, rule: Rule, country: Handle) -> Bool {
  match event.kind {
    :naturalization => event.country != country and rule.lost_by.has(:foreign_naturalization)
    :renunciation => event.country == country and rule.lost_by.has(:renunciation)
  }
}

pub spec fn may_be_loss(event: Event, country: Country) -> Bool {
  any rule in country.rules { is_loss(event, rule, country.code) }
}

spec fn History.born(self, holder: Holder) -> Day {
  @day_of(birth_of(holder.id), holder.person.born)
}

spec fn History.naturalized(self, holder: Holder) -> Day? {
  id = try holder.naturalization
  @happened(holder, id, try holder.person.events.get(id))
}

spec fn History.happened(self, holder: Holder, id: Handle, event: Event) -> Day {
  @day_of(event_of(holder.id, id, event.kind), event.date)
}

// ## What a step has to show

// Whether a step shows the people and the date that belong at this position of a line.
pub spec fn Step.stands_at(self, line: Line, at: Int, people: People) -> Bool {
  if at == line.chain.size { return @kind == :retention and @person == applicant }
  holder = holder_at(line, at, people) else return false
  @person == holder.id
    and @parent == line.chain.get(at - 1)
    and @event == holder.naturalization
    and if holder.naturalization is some(event) {
      @kind == :naturalization and @date == holder.person.events.get(event)?.date
    } else {
      @kind == (if at == 0 { :birth } else { :descent }) and @date == holder.person.born
    }
}

// A step passes if it would in every history, and breaks if it would in none.
pub spec fn is_verdict_at(
  verdict: Verdict,
  line: Line,
  at: Int,
  people: People,
  country: Country,
) -> Bool {
  (verdict == :passes) == (every history: History { history.passes_at(line, at, people, country) })
    and (verdict == :breaks)
      == every history: History { not history.passes_at(line, at, people, country) }
}
