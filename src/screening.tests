import ./family { Event, EventKind, Family, Record, applicant }
import ./samples { add_parent, naturalize, only_applicant, span, veldra }

fn screened(family: Family) -> Report {
  screen(Ancestry(family.people), family.records, family.searches, veldra(), Set())
}

fn tops(routes: [Route]) -> List<Text> { routes.map(route => route.line[0]) }

// Both grandfathers were born in Veldra, and naturalized in the US.
fn two_sides(paternal_oath: Str, maternal_oath: Str) -> Family {
  var family = only_applicant("1960-05-01")
  add_parent(edit family, applicant, :father, "dad", "1930-05-01")
  add_parent(edit family, applicant, :mother, "mom", "1932-05-01")
  add_parent(edit family, "dad", :father, "paternal", "1900", "veldra")
  add_parent(edit family, "mom", :father, "maternal", "1900", "veldra")
  naturalize(edit family, "paternal", "us", paternal_oath)
  naturalize(edit family, "maternal", "us", maternal_oath)
  family
}

fn outcomes(paternal_oath: Str, maternal_oath: Str) -> Text {
  found = screened(two_sides(paternal_oath, maternal_oath))
  lists = [tops(found.promising), tops(found.undetermined), tops(found.broken)]
  "{found.outcome}: {lists.map(names => names.join(" ")).join("|")}"
}

test outcomes {
  "1925", "1940" => "holds: maternal||paternal"
  "1940", "1925" => "holds: paternal||maternal"
  "1930", "1940" => "holds: maternal|paternal|"
  "1925", "1932" => "undetermined: |maternal|paternal"
  "1925", "1925" => "broken: ||paternal maternal"
}

test "a broken line stops at its break, and asks for no documents" {
  broken = screened(two_sides("1925", "1940")).broken[0]
  expect broken.steps.map(step => step.person) == ["paternal"]
  expect broken.breaks_at?.person == "dad" and broken.documents_needed == []
}

test "the best documented route comes first, and each document is asked for once" {
  var family = two_sides("1940", "1940")
  family.records["a"] = Record { proves: birth_of("mom"), description: "Birth certificate" }
  found = screened(family)
  expect tops(found.promising) == ["maternal", "paternal"]
  expect found.documents_needed == [
    birth_of("maternal"),
    event_of("maternal", "oath-us", :naturalization),
    birth_of(applicant),
    birth_of("paternal"),
    event_of("paternal", "oath-us", :naturalization),
    birth_of("dad"),
  ]
}

test "a line needs its adoption and the naturalization that starts it" {
  var family = only_applicant("1990")
  add_parent(edit family, applicant, :mother, "mom", "1960", adopted: "1995")
  naturalize(edit family, "mom", "veldra", "1985")
  expect screened(family).documents_needed == [
    birth_of("mom"),
    event_of("mom", "oath-veldra", :naturalization),
    birth_of(applicant),
    adoption_of(applicant, "mom"),
  ]
}

fn between_birth_and_adoption(mother_born_in: Handle, kind: EventKind) -> Outcome {
  var family = only_applicant("1990"), country = veldra()
  country.rules[2].lost_by.add(:renunciation)
  add_parent(edit family, applicant, :mother, "mom", "1960", mother_born_in, adopted: "1995")
  family.people["mom"].events["between"] = Event { kind, country: "veldra", date: span("1992") }
  screen(Ancestry(family.people), family.records, family.searches, country, Set()).outcome
}

test between_birth_and_adoption {
  "veldra", :renunciation => :holds
  "us", :naturalization   => :broken
}

test "two undetermined lines make no sure claim, though one holds on each day" {
  var family = only_applicant("1940")
  add_parent(edit family, applicant, :father, "dad", "1910", "veldra")
  naturalize(edit family, "dad", "us", "1940-07-01")
  naturalize(edit family, "dad", "veldra", "1940-07-01")
  expect screened(family).outcome == :undetermined and screened(family).undetermined.size == 2

  family.people[applicant].born = span(each("1940-01/1940-06", "1940-07/1940-12"))
  expect screened(family).outcome == :holds
}
