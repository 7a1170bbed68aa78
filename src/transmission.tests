import ./family { Event, Family }
import ./samples { add_parent, naturalize, only_applicant, span, veldra }

// The steps of the line that goes back furthest.
fn followed(family: Family, country: Country = veldra()) -> List<Step> {
  ancestry = Ancestry(family.people)
  line = ancestry.lines("veldra").last() else panic("every family has a line")
  follow(line, ancestry, country)
}

fn verdicts(family: Family) -> Text { followed(family).map(step => step.verdict.name).join(" ") }

fn emigrants(father_born: Str, grandfather_naturalized: Str) -> Family {
  var family = only_applicant("1960-05-01")
  add_parent(edit family, applicant, :father, "dad", father_born)
  add_parent(edit family, "dad", :father, "grandpa", "1890", "veldra")
  naturalize(edit family, "grandpa", "us", grandfather_naturalized)
  family
}

test "each step names the rule in force at its child's birth" {
  found = followed(emigrants("1920", "1925"))
  expect found.map(step => "{step.kind} {step.person} {step.rules.join(",")} {step.verdict}") == [
    "birth grandpa old passes",
    "descent dad old passes",
    "descent applicant equal passes",
    "retention applicant  passes",
  ]
}

test "a loss is explained by its event, and by the rule on that day" {
  step = followed(emigrants("1950", "1925"))[1]
  expect step.verdict == :breaks and step.rules == ["equal"] and step.dates_to_confirm == []
  expect json.encode(step.obstacles[0])
    == `{"reason":"lost_by_foreign_naturalization","is_certain":true,`
      + `"event":"oath-us","date":"1925","rule":"old"}`
}

test "a loss isn't put down to a rule that ended before the citizenship began" {
  var family = only_applicant("1970"), country = veldra()
  country.rules[1].lost_by.add(:foreign_naturalization)
  add_parent(edit family, applicant, :father, "dad", "1920")
  naturalize(edit family, "dad", "veldra", "1950")
  naturalize(edit family, "dad", "us", "1940/1960")
  expect followed(family, country)[1].obstacles[0].rule == "equal"
}

test "an undetermined step lists the uncertain dates that it turns on" {
  oath = event_of("grandpa", "oath-us", :naturalization)
  expect followed(emigrants("1920", "1920"))[1].dates_to_confirm == [birth_of("dad"), oath]
  expect followed(emigrants("1920-06-01", "1920"))[1].dates_to_confirm == [oath]
  expect followed(emigrants("1920", "1920-06-01"))[1].dates_to_confirm == [birth_of("dad")]
}

fn to_confirm(father_born: Str, grandfather_naturalized: Str) -> Text {
  step = followed(emigrants(father_born, grandfather_naturalized))[1]
  step.dates_to_confirm.map(fact => fact.kind.name).join(" ")
}

// Naturalizing abroad is no loss from 1948.
test to_confirm {
  "1950", "1947/1948" => "naturalization"
  "1947", "1947/1948" => "birth naturalization"
  "1950", "1948"      => ""
}

// The law allows two generations abroad from 1983.
fn third_generation(grandfather_born_in: Handle) -> Text {
  var family = only_applicant("1990")
  add_parent(edit family, applicant, :father, "dad", "1960")
  add_parent(edit family, "dad", :father, "grandpa", "1930", grandfather_born_in)
  add_parent(edit family, "grandpa", :father, "elder", "1900", "veldra")
  verdicts(family)
}

test third_generation {
  "us"     => "passes passes passes breaks passes"
  "veldra" => "passes passes passes passes passes"
}

fn father_renounced(country: Handle) -> Text {
  var family = only_applicant("1950")
  add_parent(edit family, applicant, :father, "dad", "1920")
  naturalize(edit family, "dad", "veldra", "1941")
  family.people["dad"].events["quit"] = Event { kind: :renunciation, country, date: span("1945") }
  verdicts(family)
}

test father_renounced {
  "veldra" => "passes breaks passes"
  "us"     => "passes passes passes"
}
