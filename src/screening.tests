import ./family { Family, Record, applicant }
import ./samples { add_parent, naturalize, only_applicant, veldra }

fn screened(family: Family) -> Report { screen(Ancestry(family), family.records, veldra(), Set()) }

fn tops(routes: [Route]) -> List<Text> { routes.map(route => route.line[0]) }

// Both grandfathers were born in Veldra, and naturalized in the US.
fn two_sides(paternal_oath: Str, maternal_oath: Str) -> Family {
  var family = only_applicant("1960-05-01")
  add_parent(edit family, applicant, :father, "dad", "1930-05-01")
  add_parent(edit family, applicant, :mother, "mom", "1932-05-01")
  add_parent(edit family, "dad", :father, "paternal", "1900", "veldra")
  add_parent(edit family, "mom", :father, "maternal", "1900", "veldra")
  naturalize(edit family, "paternal", "us", paternal_oath)
  naturalize(edit family, "maternal", "us", maternal_oath)
  family
}

fn outcomes(paternal_oath: Str, maternal_oath: Str) -> Text {
  found = screened(two_sides(paternal_oath, maternal_oath))
  lists = [tops(found.promising), tops(found.undetermined), tops(found.broken)]
  "{found.outcome}: {lists.map(names => names.join(" ")).join("|")}"
}

test outcomes {
  "1925", "1940" => "holds: maternal||paternal"
  "1940", "1925" => "holds: paternal||maternal"
  "1930", "1940" => "holds: maternal|paternal|"
  "1925", "1932" => "undetermined: |maternal|paternal"
  "1925", "1925" => "broken: ||paternal maternal"
}

test "a broken line stops at its break, and asks for no documents" {
  broken = screened(two_sides("1925", "1940")).broken[0]
  expect broken.steps.map(step => step.person) == ["paternal"]
  expect broken.breaks_at?.person == "dad" and broken.documents_needed == []
}

test "the best documented route comes first, and each document is asked for once" {
  var family = two_sides("1940", "1940")
  family.records["a"] = Record { proves: birth_of("mom"), description: "Birth certificate" }
  found = screened(family)
  expect tops(found.promising) == ["maternal", "paternal"]
  expect found.documents_needed == [
    birth_of("maternal"),
    event_of("maternal", "oath-us", :naturalization),
    birth_of(applicant),
    birth_of("paternal"),
    event_of("paternal", "oath-us", :naturalization),
    birth_of("dad"),
  ]
}

test "a line needs its adoption and the naturalization that starts it" {
  var family = only_applicant("1990")
  add_parent(edit family, applicant, :mother, "mom", "1960", adopted: "1995")
  naturalize(edit family, "mom", "veldra", "1985")
  expect screened(family).documents_needed == [
    birth_of("mom"),
    event_of("mom", "oath-veldra", :naturalization),
    birth_of(applicant),
    adoption_of(applicant, "mom"),
  ]
}
