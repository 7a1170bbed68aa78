import ./family { Family }
import ./samples { add_parent, link, naturalize, only_applicant }

fn traced(family: Family) -> List<Text> {
  Ancestry(family.people).lines("veldra").map(line => {
    origin: Text = match line.origin {
      :birth => "birth"
      :naturalization(event) => event
      :no_tie => "no tie"
    }

    "{origin}: {line.chain.join(" ")}"
  })
}

test "each birth and naturalization in the country starts a line" {
  var family = only_applicant("1990")
  add_parent(edit family, applicant, :mother, "mom", "1960", "veldra")
  add_parent(edit family, "mom", :father, "grandpa", "1930", "veldra")
  add_parent(edit family, "grandpa", :father, "elder", "1900")
  naturalize(edit family, "grandpa", "us", "1950")
  naturalize(edit family, "grandpa", "veldra", "1955")
  expect traced(family) == [
    "birth: mom applicant",
    "birth: grandpa mom applicant",
    "oath-veldra: grandpa mom applicant",
  ]
}

test "a branch with no tie to the country is still accounted for" {
  var family = only_applicant("1990")
  expect traced(family) == ["no tie: applicant"]

  add_parent(edit family, applicant, :mother, "mom", "1960", "veldra")
  add_parent(edit family, applicant, :father, "dad", "1960")
  add_parent(edit family, "dad", :father, "grandpa", "1930")
  expect traced(family) == ["birth: mom applicant", "no tie: grandpa dad applicant"]
}

test "an ancestor who is reached in two ways starts two lines" {
  var family = only_applicant("1990")
  add_parent(edit family, applicant, :mother, "mom", "1960")
  add_parent(edit family, applicant, :father, "dad", "1960")
  add_parent(edit family, "mom", :father, "elder", "1900", "veldra")
  link(edit family, "dad", :father, "elder", adopted: "1961")
  expect traced(family) == ["birth: elder mom applicant", "birth: elder dad applicant"]
}

// Counts the lines of a family in which all of a generation have the same parents.
fn count_lines(generations: Int, has_mothers: Bool) -> Text {
  var family = only_applicant("1990"), children: List<Handle> = [applicant]
  for generation in 1..=generations {
    (father, mother) = ("father-{generation}", "mother-{generation}")
    for child in children {
      add_parent(edit family, child, :father, father, "1600/1990")
      if has_mothers { add_parent(edit family, child, :mother, mother, "1600/1990") }
    }

    children = if has_mothers { [father, mother] } else { [father] }
  }

  ancestry = Ancestry(family.people) catch refusal { return refusal.flaw.name }
  "{ancestry.lines("us").size}"
}

test count_lines {
  12, false => "13"
  13, false => "too_many_generations"
  7, true   => "255"
  8, true   => "too_many_lines"
  90, true  => "too_many_lines"
}
