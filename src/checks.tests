import ./family { EventKind, Fact, Record, adoption_of, birth_of, event_of }
import ./samples { add_parent, day, link, naturalize, only_applicant, search_of }

fn Family.verdict(self) -> Text {
  before_saving(self, saved: Map(), today: day("2027-03-01")) catch refusal {
    return "{refusal.flaw} at {refusal.field}"
  }

  "ok"
}

fn with_mother(child_born: Str, mother_born: Str, adopted: Str) -> Text {
  var family = only_applicant(child_born)
  add_parent(edit family, applicant, :mother, "mom", mother_born, adopted: adopted)
  family.verdict()
}

test with_mother {
  "1990", "1960", ""                 => "ok"
  "1950/1990", "1960/1999", ""       => "ok"
  "1990-05-01", "1990-05-01", ""     => "parent_not_older at people.applicant.parents.mom"
  "1990", "1981", ""                 => "parent_too_young at people.applicant.parents.mom"
  "1990", "1980-12-31/1989", ""      => "ok"
  "1990", "1989", "2005"             => "ok"
  "1990-02-28", "1980-02-29", ""     => "parent_too_young at people.applicant.parents.mom"
  "1990-03-01", "1980-02-29", ""     => "ok"
  "2027/9999", "2026", ""            => "ok"
  "2027", "1990", ""                 => "ok"
  "2027-03-02", "1990", ""           => "in_future at people.applicant.born"
  "1990-05-01", "1960", "1990-05-01" => "ok"
  "1990-05-01", "1960", "1990-04"    => "before_birth at people.applicant.parents.mom"
  "1990-05-01", "1960", "2028"       => "in_future at people.applicant.parents.mom"
}

fn naturalized_on(date: Str) -> Text {
  var family = only_applicant("1990")
  naturalize(edit family, applicant, "ca", date)
  family.verdict()
}

test naturalized_on {
  "1980/1990"  => "ok"
  "1989"       => "before_birth at people.applicant.events.oath-ca"
  "2027-03-01" => "ok"
  "2027-03-02" => "in_future at people.applicant.events.oath-ca"
}

test "a family has an applicant, and every parent that it names" {
  expect Family { people: Map() }.verdict() == "no_applicant at people"

  var family = only_applicant("1990")
  link(edit family, applicant, :father, "dad")
  expect family.verdict() == "unknown_parent at people.applicant.parents.dad"
}

test "a second mother has to be an adoptive one" {
  var family = only_applicant("1990")
  add_parent(edit family, applicant, :mother, "mom", "1960")
  add_parent(edit family, applicant, :mother, "other", "1960", adopted: "1991")
  expect family.verdict() == "ok"

  link(edit family, applicant, :mother, "other")
  expect family.verdict() == "second_birth_parent at people.applicant.parents.mom"
}

test "a cycle is refused even where the dates allow each of its links" {
  var family = only_applicant("1990")
  add_parent(edit family, applicant, :father, "dad", "1900/1960")
  add_parent(edit family, "dad", :father, "grandpa", "1900/1960")
  link(edit family, "grandpa", :father, "dad")
  expect family.verdict() == "own_ancestor at people.dad.parents"
}

fn is_recordable(fact: Fact) -> Bool {
  var family = only_applicant("1990")
  add_parent(edit family, applicant, :mother, "mom", "1960")
  add_parent(edit family, applicant, :father, "dad", "1960", adopted: "1995")
  naturalize(edit family, "mom", "ca", "1985")
  family.records["paper"] = Record { proves: fact, description: "A certificate" }
  family.verdict() == "ok"
}

test is_recordable {
  birth_of("mom")                               => true
  birth_of("aunt")                              => false
  Fact { ..birth_of(applicant), parent: "mom" } => false
  adoption_of(applicant, "dad")                 => true
  adoption_of(applicant, "mom")                 => false
  event_of("mom", "oath-ca", :naturalization)   => true
  event_of("mom", "oath-ca", :renunciation)     => false
  event_of("dad", "oath-ca", :naturalization)   => false
  Fact { kind: :naturalization, person: "mom" } => false
}

fn with_search(person: Handle, covers: Str) -> Text {
  var family = only_applicant("1990")
  family.searches["paper"] = search_of(person, :naturalization, "ca", covers)
  family.verdict()
}

test with_search {
  "applicant", "0000/1950"       => "ok"
  "applicant", "1990/2027-03-01" => "ok"
  "applicant", "1990/2027-03-02" => "in_future at searches.paper"
  "nobody", "1990"               => "unknown_person at searches.paper"
}

fn against_oath(date: Str, person: Handle, kind: EventKind, country: Handle) -> Text {
  var family = only_applicant("1990")
  add_parent(edit family, applicant, :mother, "mom", "1960")
  naturalize(edit family, "mom", "ca", date)
  family.searches["paper"] = search_of(person, kind, country, "1960/1985")
  family.verdict()
}

test against_oath {
  "1960/1985", "mom", :naturalization, "ca"       => "contradicted at people.mom.events.oath-ca"
  "1985/1986-01-01", "mom", :naturalization, "ca" => "ok"
  "1959/1985", "mom", :naturalization, "ca"       => "contradicted at people.mom.events.oath-ca"
  "1985", "applicant", :naturalization, "ca"      => "ok"
  "1985", "mom", :renunciation, "ca"              => "ok"
  "1985", "mom", :naturalization, "us"            => "ok"
}

test "a case has room for 200 people and 1000 records" {
  var family = only_applicant("1990")
  for n in 1..200 { family.people["cousin-{n}"] = family.people[applicant] }
  for n in 0..1000 {
    family.records["copy-{n}"] = Record { proves: birth_of(applicant), description: "A copy" }
  }

  expect family.verdict() == "ok"

  family.records["extra"] = family.records["copy-0"]
  expect family.verdict() == "too_many_records at records"

  family.people["extra"] = family.people[applicant]
  expect family.verdict() == "too_many_people at people"
}
