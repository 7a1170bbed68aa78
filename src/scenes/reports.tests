// A report's outcome, the rules that it follows, and what it lists as passed over.
import format { Flat }
import json
import keys
import random
import tasks
import server/scenarios { TestClient }
import ../case_report { CaseReport }
import ../comparison { reported_judgments }
import ../family { Event, Family, Person, Record, applicant }
import ../law { Country, Rule, Rules }
import ../lines { Ancestry }
import ../main { with_server }
import ../model
import ../names { Handle }
import ../random_cases { all_adopted, crowded_family, random_country, scattered_family }
import ../samples {
  add_parent, day, generous, link, naturalize, only_applicant, sample_law, span, veldra,
}
import ../screening
import ../serving {
  add_account, admin, open_case, outcome_in_arvenia, read_case, read_report, rule_set, server_keys,
}
import ./families { small_family, with_us_oath }

with scenarios
with Keys, KeyChecks = server_keys()

test "an earlier ancestor can start a route that holds, where a birth there wasn't enough" {
  with_server(() => {
    ann = add_account("ann")
    var family = only_applicant("2020")
    add_parent(edit family, applicant, :father, "dad", "1995", "arvenia")
    path = open_case(ann, family)
    before = read_report(ann, path)
    step = before.broken[0].breaks_at else panic("a broken route has its break")
    expect step.kind == :birth and step.person == "dad"
    expect step.obstacles.map(obstacle => obstacle.reason) == ["no_birthright"]
    expect before.outcome == :broken
    expect before.documents_needed == [] and before.searches_needed == []

    add_parent(edit family, "dad", :father, "grandpa", "1965", "arvenia")
    for id in ["grandpa", "dad"] {
      expect ann.put("{path}/people/{id}", json.encode(family.people[id])).status() == 204
    }

    after = read_report(ann, path)
    expect after.promising.map(route => route.line[0]) == ["grandpa"]
    expect after.outcome == :holds and after.broken == before.broken
  })
}

// ## Uncertain dates

test "confirming a date and adding records turns a doubt into a documented route" {
  with_server(() => {
    ann = add_account("ann")
    var family = with_us_oath("1931")
    path = open_case(ann, family)
    doubt = read_report(ann, path)
    expect doubt.outcome == :undetermined
    expect doubt.undetermined[0].steps[1].dates_to_confirm[0].event == "oath-us"

    naturalize(edit family, "grandpa", "us", "1931-11")
    expect ann.put("{path}/people/grandpa", json.encode(family.people["grandpa"])).status() == 204
    report = read_report(ann, path)
    expect report.outcome == :holds and report.documents_needed.size == 4

    for at, proves in report.documents_needed {
      record = json.encode(Record { proves, description: "A certified copy" })
      expect ann.put("{path}/records/copy-{at}", record).status() == 204
    }

    documented = read_report(admin(), path)
    expect documented.outcome == :holds and documented.documents_needed == []
  })
}

test "a birth date isn't to be confirmed if none of its days changes the answer" {
  with_server(() => {
    ann = add_account("ann")
    var family = only_applicant("1995")
    add_parent(edit family, applicant, :father, "dad", "1950", "arvenia")
    naturalize(edit family, "dad", "us", "1992")
    report = ann.get("{open_case(ann, family)}/screenings/arvenia")
    expect report.json_at("undetermined.0.steps.1.dates_to_confirm")
      == `[{"kind":"naturalization","person":"dad","event":"oath-us"}]`
  })
}

test "days that can't be the true ones don't leave a line undetermined" {
  with_server(() => {
    // A foreign oath was a loss until 1992, before she was born.
    var sworn = only_applicant("1995-03-01", "ca")
    add_parent(edit sworn, applicant, :mother, "mom", "1960", "arvenia")
    naturalize(edit sworn, applicant, "us", "1990/1999")
    expect outcome_in_arvenia(sworn) == :holds

    // A birth there was enough until 1992, and her father was born before she was.
    var native = only_applicant("1990-03-01")
    add_parent(edit native, applicant, :father, "dad", "1900/1999", "arvenia")
    expect outcome_in_arvenia(native) == :holds

    // Mothers have passed it on since 1948, before her grandmother was born.
    var maternal = only_applicant("2000")
    add_parent(edit maternal, applicant, :mother, "mom", "1900/1999")
    add_parent(edit maternal, "mom", :mother, "grandma", "1950", "arvenia")
    expect outcome_in_arvenia(maternal) == :holds
  })
}

test "a line whose steps can each pass, but not together, stays undetermined" {
  with_server(() => {
    // He only got it if he was born on the day of his oath, and his child had to come before that.
    var family = only_applicant("1945/1970")
    add_parent(edit family, applicant, :father, "dad", "1920/1950")
    add_parent(edit family, "dad", :mother, "grandma", "1899", "arvenia")
    naturalize(edit family, "dad", "us", "1948-01-01")
    expect outcome_in_arvenia(family) == :undetermined

    family.people["dad"].events = Map()
    family.people["dad"].born = span("1949-05-01")
    expect outcome_in_arvenia(family) == :holds
  })
}

test "each step and each line is judged on just the days that it could have been" (seed: u32) {
  with_server(() => {
    var rng = random.new(seed)
    (ann, today) = (add_account("ann"), day("2027-03-01"))
    rules = random_country(edit rng, from: today - 12).rules
    expect admin().put("/countries/veldra", rule_set(rules)).status() == 204

    for _ in 0..5 {
      family = all_adopted(crowded_family(edit rng, today), today)
      if model.possible_families(family, today).is_empty() {
        expect ann.post("/cases", json.encode(family)).status() == 422
        continue
      }

      report = read_report(ann, open_case(ann, family), "veldra")
      expect reported_judgments(report) == model.possible_judgments(family, rules, today)
    }
  })
}

// ## Changes to the rules

test "a screening follows the adviser's latest rules" {
  with_server(() => {
    ann = add_account("ann")
    path = open_case(ann, with_us_oath("1931"))
    expect ann.get("{path}/screenings/veldra").status() == 404
    expect read_report(ann, path, "kestria").broken[0].breaks_at?.obstacles[0].reason
      == "no_tie_to_country"

    rules: List<Rule> = [Rule { ..generous("near"), max_generations_abroad: 1 }]
    expect admin().put("/countries/arvenia", rule_set(rules)).status() == 204
    expect ann.get("{path}/screenings/arvenia").json_at("broken.0.breaks_at")
      == `{"kind":"descent","person":"applicant","parent":"dad","date":"1962-04-12","rules":["near"],`
        + `"verdict":"breaks","obstacles":[{"reason":"generation_limit","is_certain":true}],`
        + `"dates_to_confirm":[]}`
  })
}

test "a screening is the proved report for one whole rule set, even as advisers replace it" {
  with_server(() => {
    (ann, ida) = (add_account("ann"), add_account("ida", "adviser"))
    var family = small_family()
    family.people["mom"].born_in = "veldra"
    path = "{open_case(ann, family)}/screenings/veldra"
    laws: List<Rules> = [
      sample_law(),
      [generous("only")],
      [generous("early"), generous("late", "1970-01-01")],
    ]
    reports = laws.map(rules => {
      country = Country { ..veldra(), rules }
      (ancestry, entered) = (Ancestry(family.people), Set.of([country.code]))
      report = screening.screen(ancestry, family.records, family.searches, country, entered)
      json.encode(CaseReport { report: Flat(report), on_file_elsewhere: [] })
    })

    expect admin().put("/countries/veldra", rule_set(laws[0])).status() == 204
    expect ann.get(path).body == reports[0]

    simulate(only: [], () => {
      _ = tasks.map_index(3, at => match at {
        0 => { expect reports.has(ann.get(path).body) }
        1 => {
          expect admin().put("/countries/veldra", rule_set(laws[1])).status() == 204
        }
        else => {
          expect ida.put("/countries/veldra", rule_set(laws[2])).status() == 204
        }
      })
    })

    expect reports[1..].has(ann.get(path).body)
  })
}

// ## What a screening passes over

fn with_father_born_in(place: Handle) -> Family {
  var family = only_applicant("1962")
  add_parent(edit family, applicant, :father, "dad", "1931", place)
  family
}

test "a misspelt birthplace is listed, beside the others that have no rules now" {
  with_server(() => {
    (ann, ida) = (add_account("ann"), add_account("ida", "adviser"))
    path = "{open_case(ann, with_father_born_in("arvenai"))}/screenings/arvenia"
    report = ann.get(path)
    expect report.text_at("outcome") == "broken"
    expect report.json_at("places_without_rules") == `["arvenai","us"]`
    expect report.json_at("not_linked") == "[]"

    expect ida.put("/countries/us", rule_set([generous("only")])).status() == 204
    expect ann.get(path).body == report.body.replace(`["arvenai","us"]`, `["arvenai"]`)
    expect ida.delete("/countries/us").status() == 204
    expect ann.get(path).body == report.body
  })
}

test "a misspelt country of renunciation is listed, though the line holds" {
  with_server(() => {
    ann = add_account("ann")
    var family = with_father_born_in("arvenia")
    quit = Event { kind: :renunciation, country: "arvenai", date: span("1955") }
    family.people["dad"].events["quit"] = quit
    report = read_report(ann, open_case(ann, family))
    expect report.outcome == :holds and report.places_without_rules == ["arvenai", "us"]
  })
}

test "a person has lived in up to five places, which are listed if they have no rules" {
  with_server(() => {
    ann = add_account("ann")
    var family = with_father_born_in("arvenia")
    family.people["dad"].lived_in = ["peru", "kestria", "null", "canada", "peru"]
    path = open_case(ann, family)
    expect passed_over(ann, path) == `holds [] ["canada","null","peru","us"]`

    sixth = json.encode(family.people["dad"]).replace(`"canada"`, `"canada","chile"`)
    reply = ann.put("{path}/people/dad", sixth)
    expect reply.status() == 400 and reply.text_at("field") == "lived_in"
    expect read_case(ann, path) == family
  })
}

test "someone who's entered, but isn't an ancestor, is listed as not linked" {
  with_server(() => {
    ann = add_account("ann")
    var family = with_father_born_in("us")
    family.people["grandpa"] = Person { name: "Otto", born: span("1899"), born_in: "arvenia" }
    add_parent(edit family, "grandpa", :father, "elder", "1870", "ruritania")
    path = open_case(ann, family)
    expect passed_over(ann, path) == `broken ["elder","grandpa"] ["us"]`

    link(edit family, "dad", :father, "grandpa")
    expect ann.put("{path}/people/dad", json.encode(family.people["dad"])).status() == 204
    expect passed_over(ann, path) == `holds [] ["ruritania","us"]`

    sister = Person { ..family.people[applicant], born: span("1964") }
    expect ann.put("{path}/people/sister", json.encode(sister)).status() == 204
    expect passed_over(ann, path) == `holds ["sister"] ["ruritania","us"]`
  })
}

fn passed_over(client: TestClient, path: Str) -> Text {
  report = client.get("{path}/screenings/arvenia")
  (people, places) = (report.json_at("not_linked"), report.json_at("places_without_rules"))
  "{report.text_at("outcome")} {people} {places}"
}

test "a sister isn't linked, but her birth still shows that her father's came earlier" {
  with_server(() => {
    ann = add_account("ann")
    var family = only_applicant("2020")
    add_parent(edit family, applicant, :father, "dad", "1960/1999", "arvenia")
    expect passed_over(ann, open_case(ann, family)) == `undetermined [] ["us"]`

    family.people["sister"] = Person { ..family.people[applicant], born: span("1990") }
    expect passed_over(ann, open_case(ann, family)) == `holds ["sister"] ["us"]`
  })
}

test "a report lists just what its screening passed over" (seed: u32) {
  with_server(() => {
    var rng = random.new(seed)
    ann = add_account("ann")
    places: List<Handle> = ["arvenia", "kestria", "arvenai", "us", "u-s", "u2"]
    var entered: List<Handle> = ["arvenia", "kestria"]
    for _ in 0..3 {
      family = scattered_family(edit rng, places)
      report = ann.get("{open_case(ann, family)}/screenings/arvenia")
      expect report.json_at("places_without_rules")
        == json.encode(model.places_without_rules(family, entered))
      not_linked = model.not_linked(family)
      expect report.json_at("not_linked") == json.encode(not_linked)

      // The rest of the report is the same without them.
      var linked = copy family
      for id in not_linked { linked.remove_person(id) }
      expect ann.get("{open_case(ann, linked)}/screenings/arvenia").body
        == report.body.replace(json.encode(not_linked), "[]")

      code = places[rng.below(places.size)]
      expect admin().put("/countries/{code}", rule_set([generous("only")])).status() == 204
      entered.push(code)
    }
  })
}
