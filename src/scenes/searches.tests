// The searches that a report asks for.
import json
import keys
import sql
import server/db { Schema }
import server/scenarios
import ../database
import ../family { Event, Family, Person, applicant, event_of }
import ../main { with_saved_case, with_server }
import ../samples { add_parent, naturalize, only_applicant, search_of, span }
import ../screening { Report }
import ../serving {
  add_account, admin, listed, open_case, read_case, read_case_report, read_report, server_keys,
}
import ./families {
  no_us_oath, ready_family, usual_family, with_births_on_record, with_otto_born, with_us_oath,
}

with scenarios
with Keys, KeyChecks = server_keys()

const usual_searches: List<Text> = [
  "dad renunciation arvenia [1931-06-02/1962-04-12]",
  "grandpa naturalization us [1899-01-01/1931-06-02]",
  "grandpa renunciation arvenia [1899-01-01/1931-06-02]",
]

fn searches_needed(family: Family, country: Str = "arvenia") -> List<Text> {
  listed(read_report(admin(), open_case(admin(), family), country).searches_needed)
}

fn expect_usual_report(report: Report) {
  expect report.outcome == :holds and report.documents_needed == []
  expect not report.ready and not report.promising[0].ready
  expect listed(report.searches_needed) == usual_searches
  expect listed(report.promising[0].searches_needed) == usual_searches
}

test "a line that holds needs searches, until they cover each ancestor's days" {
  with_server(() => {
    ann = add_account("ann")
    path = open_case(ann, with_births_on_record(usual_family()))
    expect_usual_report(read_report(ann, path))

    family = ready_family()
    for id, search in family.searches {
      expect ann.put("{path}/searches/{id}", json.encode(search)).status() == 204
    }

    expect read_case(ann, path) == family
    covered = ann.get("{path}/screenings/arvenia")
    expect ann.delete("{path}/searches/dad").status() == 204
    lacking = ann.get("{path}/screenings/arvenia")
    for part in ["", "promising.0."] {
      expect covered.json_at("{part}ready") == "true" and lacking.json_at("{part}ready") == "false"
      expect covered.json_at("{part}searches_needed") == "[]"
      expect lacking.json_at("{part}searches_needed")
        == `[{"person":"dad","kind":"renunciation","country":"arvenia",`
          + `"gaps":["1931-06-02/1962-04-12"]}]`
    }
  })
}

test "a case that was saved before there were searches has none, and is asked for them" {
  changes: List<Sql> = [
    "insert into record select 1, handle, 'birth', handle, null, null, 'Birth certificate' from person",
  ]
  with_saved_case(changes, migrations: database.Migrations.steps[..6], () => {
    expect read_case(admin(), "/cases/1") == with_births_on_record(usual_family())
    expect admin().get("/cases/1").json_at("searches") == `{}`
    expect_usual_report(read_report(admin(), "/cases/1"))
    expect read_case_report(admin(), open_case(admin(), usual_family())).on_file_elsewhere.size == 3
  })
}

test "the applicant needs no search" {
  with_server(() => {
    var family = with_births_on_record(only_applicant("1962", "arvenia"))
    family.people[applicant].lived_in = each([], ["us"])
    report = read_report(admin(), open_case(admin(), family))
    expect report.searches_needed == [] and report.ready
  })
}

// ## Which days

test "a search leaves gaps around its days, and only counts in a country to be searched" {
  with_server(() => {
    ann = add_account("ann")
    var family = with_births_on_record(usual_family())
    family.searches["early"] = no_us_oath("1906/1920")
    family.searches["late"] = no_us_oath("1921/1931-06-01")
    path = open_case(ann, family)
    in_us = "grandpa naturalization us [1899/1905, 1931-06-02]"
    expect listed(read_report(ann, path).searches_needed)
      == [usual_searches[0], in_us, usual_searches[2]]

    before = read_case_report(ann, path)
    abroad = search_of("grandpa", :naturalization, "canada", "1850/1925")
    expect ann.put("{path}/searches/abroad", json.encode(abroad)).status() == 204
    expect read_case_report(ann, path) == before

    grandpa = Person { ..family.people["grandpa"], lived_in: ["canada", "arvenia"] }
    expect ann.put("{path}/people/grandpa", json.encode(grandpa)).status() == 204
    after = read_report(ann, path)
    expect after.places_without_rules == ["canada", "us"]
    expect listed(after.searches_needed) == [
      usual_searches[0],
      "grandpa naturalization canada [1926-01-01/1931-06-02]",
      in_us,
      usual_searches[2],
    ]
  })
}

test "only the days on which the law makes an act a loss are searched" {
  with_server(() => {
    var family = only_applicant("2000-03-10")
    add_parent(edit family, applicant, :mother, "mom", "1970-05-05", "arvenia")
    expect searches_needed(family) == [
      "mom naturalization us [1970-05-05/1992-08-15]",
      "mom renunciation arvenia [1970-05-05/2000-03-10]",
    ]

    family.people["mom"].born_in = "tolmark"
    expect searches_needed(family, "tolmark") == [
      "mom naturalization us [1970-05-05/2000-03-10]",
      "mom renunciation tolmark [1975-01-01/2000-03-10]",
    ]
  })
}

test "searches start the day after the naturalization that starts a line, and end by today" {
  with_server(() => {
    var family = only_applicant("1962", "canada")
    add_parent(edit family, applicant, :father, "dad", "1931-06-02")
    naturalize(edit family, "dad", "arvenia", "1950")
    expect searches_needed(family) == [
      "dad naturalization canada [1950-01-02/1962-12-31]",
      "dad renunciation arvenia [1950-01-02/1962-12-31]",
    ]

    naturalize(edit family, "dad", "arvenia", "1962-12-31")
    expect searches_needed(family) == []

    family.people[applicant].born = span("2027")
    expect searches_needed(family)[0] == "dad naturalization canada [1963-01-01/1992-08-15]"
    expect searches_needed(family)[1] == "dad renunciation arvenia [1963-01-01/2027-03-01]"
  })
}

// ## Which countries

test "a naturalization that's entered needs its record and no search, and a broken line neither" {
  with_server(() => {
    (ann, renunciations) = (add_account("ann"), [usual_searches[0], usual_searches[2]])
    late = read_report(ann, open_case(ann, with_births_on_record(with_us_oath("1940"))))
    expect late.documents_needed == [event_of("grandpa", "oath-us", :naturalization)]
    expect listed(late.searches_needed) == renunciations

    var family = with_births_on_record(with_us_oath("1931"))
    family.searches["oath"] = no_us_oath("1899/1931-06-02")
    close = read_report(ann, open_case(ann, family))
    expect close.outcome == :undetermined
    expect listed(close.undetermined[0].searches_needed) == renunciations

    early =
      ann.get("{open_case(ann, with_births_on_record(with_us_oath("1920")))}/screenings/arvenia")
    for part in ["", "broken.0."] {
      expect early.text_at("{part}outcome") == "broken" and early.json_at("{part}ready") == "false"
      expect early.json_at("{part}searches_needed") == "[]"
    }
  })
}

test "a country that an ancestor renounced is searched for their naturalization" {
  with_server(() => {
    var family = ready_family()
    quit = Event { kind: :renunciation, country: "canada", date: span("1925") }
    family.people["grandpa"].events["quit"] = quit
    route = read_report(admin(), open_case(admin(), family)).promising[0]
    expect route.documents_needed == [] and not route.ready
    expect listed(route.searches_needed)
      == ["grandpa naturalization canada [1899-01-01/1931-06-02]"]

    naturalize(edit family, "grandpa", "canada", "1940")
    expect searches_needed(family) == []
  })
}

test "an event's country is searched beside the five places lived in, and isn't saved with them" {
  with_server(() => {
    var family = with_otto_born("1880")
    naturalize(edit family, "grandpa", "fr", "1905")
    naturalize(edit family, "grandpa", "arvenia", "1912")
    route = read_report(admin(), open_case(admin(), family)).promising[0]
    expect route.steps[0].event == "oath-arvenia"
    expect listed(route.searches_needed) == [
      usual_searches[0],
      "grandpa naturalization fr [1912-01-02/1931-06-02]",
      "grandpa naturalization us [1912-01-02/1931-06-02]",
      "grandpa renunciation arvenia [1912-01-02/1931-06-02]",
    ]

    family.people["grandpa"].lived_in = ["a", "b", "c", "d", "e"]
    path = open_case(admin(), family)
    expect read_report(admin(), path).searches_needed.size == 9
    expect read_case(admin(), path) == family
  })
}

// ## A citizenship that was regained

// Otto was born in 1880, and naturalized both in the US and in Arvenia.
fn with_both_oaths(in_us: Str, in_arvenia: Str) -> Family {
  var family = with_otto_born("1880")
  naturalize(edit family, "grandpa", "us", in_us)
  naturalize(edit family, "grandpa", "arvenia", in_arvenia)
  family
}

test "someone who regained the citizenship is searched for a second naturalization" {
  with_server(() => {
    var family = with_both_oaths("1905", "1912")
    renunciations: List<Text> = [
      usual_searches[0],
      "grandpa renunciation arvenia [1912-01-02/1931-06-02]",
    ]
    report = read_report(admin(), open_case(admin(), family))
    expect report.promising.map(route => route.steps[0].event) == ["oath-arvenia"]
    expect listed(report.promising[0].searches_needed)
      == [renunciations[0], "grandpa naturalization us [1912-01-02/1931-06-02]", renunciations[1]]

    again = Event { kind: :naturalization, country: "us", date: span("1940") }
    family.people["grandpa"].events["again"] = again
    expect searches_needed(family) == renunciations

    // An earlier oath's country is searched once, whether or not he's said to have lived there.
    naturalize(edit family, "grandpa", "peru", "1901")
    family.people["grandpa"].lived_in = each([], ["peru"])
    expect searches_needed(family)
      == [renunciations[0], "grandpa naturalization peru [1912-01-02/1931-06-02]", renunciations[1]]
  })
}

fn is_us_searched(family: Family) -> Bool {
  searches_needed(family).any(entry => entry.starts_with("grandpa naturalization us"))
}

test "the first naturalization has to be over by the earliest day of regaining, once narrowed" {
  with_server(() => {
    expect is_us_searched(with_both_oaths("1905/1912-01-01", "1912"))
    expect not is_us_searched(with_both_oaths("1905/1912-01-02", "1912"))
    expect is_us_searched(with_both_oaths("1880-01-01", "1870/1912"))
  })
}

// ## Several routes

fn child_of_cousins() -> Family {
  var family = only_applicant("1962-04-12")
  add_parent(edit family, applicant, :father, "dad", "1931-06-02")
  add_parent(edit family, applicant, :mother, "mom", "1935-01-20")
  add_parent(edit family, "dad", :father, "ivo", "1900-02-10")
  add_parent(edit family, "mom", :father, "max", "1905-09-09")
  for son in ["ivo", "max"] {
    add_parent(edit family, son, :father, "elder", "1870", "arvenia")
  }

  family
}

test "an ancestor on two routes has each one's days there, and both in the report" {
  with_server(() => {
    report = read_report(admin(), open_case(admin(), child_of_cousins()))
    expect report.promising.map(route => route.line[1]) == ["ivo", "max"]
    expect report.searches_needed.size == 6
    for (needed, end) in [
      (report.promising[0].searches_needed, "1900-02-10"),
      (report.promising[1].searches_needed, "1905-09-09"),
      (report.searches_needed, "1905-09-09"),
    ] {
      expect listed(needed.filter(entry => entry.person == "elder")) == [
        "elder naturalization us [1870-01-01/{end}]",
        "elder renunciation arvenia [1870-01-01/{end}]",
      ]
    }
  })
}

test "the route with fewer searches left comes first" {
  with_server(() => {
    for (person, covers) in [("mom", "1935/1962"), ("dad", "1931/1962")] {
      var family = child_of_cousins()
      family.searches["quit"] = search_of(person, :renunciation, "arvenia", covers)
      expect read_report(admin(), open_case(admin(), family)).promising[0].line[2] == person
    }
  })
}
