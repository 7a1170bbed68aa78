// The families and the changes that are refused, and which of several refusals is given.
import json
import keys
import random
import sql
import tasks
import server/scenarios
import server/test_db
import ../family { Event, Family, Person, Search, applicant, birth_of }
import ../main { with_saved_case, with_server }
import ../model
import ../names { Handle, Name }
import ../random_cases { all_adopted, crowded_family, with_rival_searches }
import ../samples { add_parent, day, link, naturalize, only_applicant, search_of, span }
import ../serving {
  add_account, admin, listed, on_file, open_case, outcome_in_arvenia, read_case, read_report,
  refusal, server_keys,
}
import ./families {
  birth_record, no_us_oath, ready_family, small_family, usual_family, with_births_on_record,
  with_otto_born, with_us_oath,
}

with scenarios
with Keys, KeyChecks = server_keys()

fn answer_to(family: Family) -> Text { refusal(admin().post("/cases", json.encode(family))) }

fn arvenian(name: Name, born: Str) -> Text {
  json.encode(Person { name, born: span(born), born_in: "arvenia" })
}

test "a family that can't be true is refused, with the field at fault" {
  with_server(() => {
    ann = add_account("ann")
    var family = small_family()
    naturalize(edit family, "mom", "ca", "1950")
    expect refusal(ann.post("/cases", json.encode(family)))
      == "before_birth at people.mom.events.oath-ca"

    expect ann.post("/cases", json.encode(small_family()).replace("mom", "Mom")).status() == 400
    expect ann.get("/cases").int_at("items.size") == 0
  })
}

test "a name that the database can't hold is refused, with the field at fault" {
  with_server(() => {
    body = json.encode(small_family()).replace("Someone", `Some\u0000one`)
    reply = add_account("ann").post("/cases", body)
    expect reply.status() == 400 and reply.text_at("field") == "people.mom.name"
  })
}

test "a change that's refused leaves the case as it was" {
  with_server(() => {
    ann = add_account("ann")
    path = open_case(ann, small_family())
    orphan = json.encode(only_applicant("1990").people[applicant])
    expect refusal(ann.put("{path}/people/applicant", orphan)) == "unknown_fact at records.decree"
    expect refusal(ann.delete("{path}/people/applicant")) == "no_applicant at people"
    expect admin().put("{path}/people/aunt", orphan).status() == 404
    expect read_case(ann, path) == small_family()
  })
}

test "a search that can't be true, or is one too many, is refused" {
  with_server(() => {
    ann = add_account("ann")
    var family = small_family()
    for n in 1..300 { family.searches["copy-{n}"] = family.searches["kept"] }

    (path, body) = (open_case(ann, family), json.encode(family.searches["kept"]))
    replies = [
      ann.put("{path}/searches/kept", body.replace("mom", "nobody")),
      ann.put("{path}/searches/kept", body.replace("1950/1979", "1899/9999")),
      ann.put("{path}/searches/extra", body),
    ]
    expect replies.map(reply => refusal(reply)) == [
      "unknown_person at searches.kept",
      "in_future at searches.kept",
      "too_many_searches at searches",
    ]
    expect ann.put("{path}/searches/kept", body.replace("renunciation", "birth")).status() == 400
    expect read_case(ann, path) == family
  })
}

test "two changes at once can't make a cycle between them" {
  with_server(() => {
    ann = add_account("ann")
    var family = only_applicant("1990")
    for id in ["a", "b"] {
      family.people[id] = Person { name: id, born: span("1900/1950"), born_in: "us" }
    }

    path = open_case(ann, family)
    link(edit family, "a", :father, "b")
    link(edit family, "b", :father, "a")
    ids: List<Text> = ["a", "b"]
    statuses = tasks.map_index(
      2,
      at => ann.put("{path}/people/{ids[at]}", json.encode(family.people[ids[at]])).status(),
    )
    expect statuses.sorted() == [204, 422]
    expect test_db.rows("select child from parentage").size == 1
  })
}

// ## Dates that clash

test "a grandfather can't be born after his grandchild, however vague the birth between them" {
  with_server(() => {
    var family = only_applicant("1950")
    add_parent(edit family, applicant, :father, "dad", "1900/1990")
    add_parent(edit family, "dad", :father, "grandpa", "1980", "arvenia")
    reply = add_account("ann").post("/cases", json.encode(family))
    expect refusal(reply) == "parent_not_older at people.dad.parents.grandpa"
  })
}

test "a saved case whose dates clash gets no report until it's corrected" {
  changes: List<Sql> = [
    "update person set born = '1950' where handle = 'applicant'",
    "update person set born = '1900/1990' where handle = 'dad'",
    "update person set born = '1980' where handle = 'grandpa'",
  ]
  with_saved_case(changes, () => {
    reply = admin().get("/cases/1/screenings/arvenia")
    expect refusal(reply) == "parent_not_older at people.dad.parents.grandpa"

    otto = `{"name":"Otto","born":"1880","born_in":"arvenia"}`
    expect admin().put("/cases/1/people/grandpa", otto).status() == 204

    // The report has the days that are possible, and the case keeps those that were given.
    report = read_report(admin(), "/cases/1")
    expect report.promising[0].steps[1].date == span("1900-01-01/1950-12-30")
    expect admin().get("/cases/1").text_at("people.dad.born") == "1900/1990"
  })
}

// ## Events that searches contradict

test "whichever change makes searches contradict an event is refused" {
  with_server(() => {
    ann = add_account("ann")
    path = open_case(ann, with_births_on_record(with_us_oath("1940")))
    expect ann.put("{path}/searches/early", json.encode(no_us_oath("1899/1940-06"))).status() == 204

    before = read_case(ann, path)
    moved = Family { ..before, people: with_us_oath("1935").people }
    for reply in [
      ann.put("{path}/searches/late", json.encode(no_us_oath("1940-07/1950"))),
      ann.put("{path}/people/grandpa", json.encode(moved.people["grandpa"])),
      ann.post("/cases", json.encode(moved)),
    ] {
      expect refusal(reply) == "contradicted at people.grandpa.events.oath-us"
    }

    expect read_case(ann, path) == before
  })
}

test "two searches at once can't contradict an event between them" {
  with_server(() => {
    ann = add_account("ann")
    path = open_case(ann, with_births_on_record(with_us_oath("1940")))
    halves = [no_us_oath("1899/1940-06"), no_us_oath("1940-07/1950")]
    statuses = simulate(only: [], () => tasks.map_index(2, at => {
      ann.put("{path}/searches/half-{at}", json.encode(halves[at])).status()
    }))

    expect statuses.sorted() == [204, 422]
    expect read_case(ann, path).searches.size == 1
  })
}

// Otto was born in France, and naturalized in Arvenia. That oath's range begins before his birth.
fn with_otto_born_abroad() -> Family {
  var family = usual_family()
  oath = Event { kind: :naturalization, country: "arvenia", date: span("1890/1920") }
  family.people["grandpa"].born_in = "fr"
  family.people["grandpa"].events["oath"] = oath
  family
}

fn no_arvenian_oath(covers: Str) -> Search {
  search_of("grandpa", :naturalization, "arvenia", covers)
}

const contradicted_oath: Str = "contradicted at people.grandpa.events.oath"

test "searches contradict an event by covering the days that narrowing leaves it" {
  with_server(() => {
    ann = add_account("ann")
    path = open_case(ann, with_otto_born_abroad())
    (whole, most) = (no_arvenian_oath("1899/1931"), no_arvenian_oath("1900/1931"))
    expect refusal(ann.put("{path}/searches/oath", json.encode(whole))) == contradicted_oath
    expect ann.put("{path}/searches/oath", json.encode(most)).status() == 204
    expect read_report(ann, path).promising[0].steps[0].date == span("1899/1920")

    younger = Person { ..with_otto_born_abroad().people["grandpa"], born: span("1900") }
    expect refusal(ann.put("{path}/people/grandpa", json.encode(younger))) == contradicted_oath
  })
}

test "a search that a report asks for may be contradicted, until a date is confirmed" {
  with_server(() => {
    var family = with_otto_born("1880")
    family.people["grandpa"].events = Map.of_pairs([
      ("quit", Event { kind: :renunciation, country: "arvenia", date: span("1920") }),
      ("oath", Event { kind: :naturalization, country: "arvenia", date: span("1915/1925") }),
    ])
    path = open_case(admin(), family)
    doubt = read_report(admin(), path)
    expect doubt.outcome == :undetermined
    expect listed(doubt.searches_needed).has("grandpa renunciation arvenia [1915-01-02/1931-06-02]")

    wide = search_of("grandpa", :renunciation, "arvenia", "1915-01-02/1931-06-02")
    expect refusal(admin().put("{path}/searches/quit", json.encode(wide)))
      == "contradicted at people.grandpa.events.quit"

    family.people["grandpa"].events["oath"].date = span("1922")
    expect admin().put("{path}/people/grandpa", json.encode(family.people["grandpa"])).status()
      == 204
    sure = read_report(admin(), path)
    expect sure.outcome == :holds
    expect listed(sure.searches_needed).has("grandpa renunciation arvenia [1922-01-02/1931-06-02]")

    narrow = Search { ..wide, covers: span("1922-01-02/1931-06-02") }
    expect admin().put("{path}/searches/quit", json.encode(narrow)).status() == 204
  })
}

test "searches are refused just if they leave some event no possible day" (seed: u32) {
  with_server(() => {
    var rng = random.new(seed)
    today = day("2027-03-01")
    for _ in 0..20 {
      bare = all_adopted(crowded_family(edit rng, today), today)
      if model.possible_families(bare, today).is_empty() { continue }

      family = with_rival_searches(edit rng, bare, today)
      answer = refusal(admin().post("/cases", json.encode(family)))
      if model.disproved_event(family, today) is some(field) {
        expect answer == "contradicted at {field}"
      } else {
        expect answer == "201"
      }
    }
  })
}

test "a saved case whose search contradicts an event gets no report until it's mended" {
  changes: List<Sql> = [
    "update person set born_in = 'fr' where handle = 'grandpa'",
    "insert into event values (1, 'grandpa', 'oath', 'naturalization', 'arvenia', '1890/1920')",
    """
      insert into search
      values (1, 'oath', 'grandpa', 'naturalization', 'arvenia', 'No record found', '1899/1931')
      """,
  ]
  with_saved_case(changes, () => {
    var family = with_otto_born_abroad()
    family.searches["oath"] = no_arvenian_oath("1899/1931")
    expect read_case(admin(), "/cases/1") == family
    for country in ["arvenia", "kestria"] {
      expect refusal(admin().get("/cases/1/screenings/{country}")) == contradicted_oath
    }

    expect admin().delete("/cases/1/searches/oath").status() == 204
    expect read_report(admin(), "/cases/1").outcome == :holds
  })
}

// ## Parents who are too young

const young_grandpa: Str = "parent_too_young at people.dad.parents.grandpa"

test "a birth parent has to be 10, on some pair of the days that are given" {
  with_server(() => {
    expect answer_to(with_otto_born("1931-06-01")) == young_grandpa
    expect answer_to(with_otto_born("1921-06-03")) == young_grandpa
    expect answer_to(with_otto_born("1932")) == "parent_not_older at people.dad.parents.grandpa"

    for (born, shown) in [("1921-06-02", "1921-06-02"), ("1921/1931", "1921/1931-06-01")] {
      report = read_report(admin(), open_case(admin(), with_otto_born(born)))
      expect report.promising[0].steps[0].date == span(shown)
    }

    var adoptive = with_otto_born("1925")
    link(edit adoptive, "dad", :father, "grandpa", adopted: "1947")
    expect answer_to(adoptive) == "201"

    // He's only 10 on days that narrowing drops, since Ann was born in 1962.
    var vague = with_otto_born("1955")
    vague.people["dad"].born = span("1931/1965")
    expect outcome_in_arvenia(vague) == :holds
  })
}

test "a saved case whose parent is too young gets no report until it's mended" {
  changes: List<Sql> = ["update person set born = '1931-06-01' where handle = 'grandpa'"]
  with_saved_case(changes, () => {
    expect read_case(admin(), "/cases/1") == with_otto_born("1931-06-01")
    expect refusal(admin().get("/cases/1/screenings/arvenia")) == young_grandpa
    expect refusal(admin().put("/cases/1/people/grandpa", arvenian("Otto", "1925")))
      == young_grandpa

    expect admin().put("/cases/1/people/grandpa", arvenian("Otto", "1899")).status() == 204
    expect read_report(admin(), "/cases/1").outcome == :holds
  })
}

// ## Replacing a person

test "someone else takes a person's place only once their records and searches are gone" {
  with_server(() => {
    ann = add_account("ann")
    (path, karl) = (open_case(ann, ready_family()), arvenian("Karl", "1901"))
    papers = ["records/grandpa", "searches/oath", "searches/quit"]
    for at in each([0, 1, 2], [2, 1, 0]) {
      before = read_case(ann, path)
      expect refusal(ann.put("{path}/people/grandpa", karl)) == "different_person at people.grandpa"
      expect read_case(ann, path) == before
      expect ann.delete("{path}/{papers[at]}").status() == 204
    }

    expect ann.put("{path}/people/grandpa", karl).status() == 204
    report = read_report(ann, path)
    expect report.documents_needed == [birth_of("grandpa")]
    expect listed(report.searches_needed) == [
      "grandpa naturalization us [1901-01-01/1931-06-02]",
      "grandpa renunciation arvenia [1901-01-01/1931-06-02]",
    ]
  })
}

test "an adoption's record isn't handed to a new parent" {
  with_server(() => {
    path = open_case(admin(), Family { ..small_family(), searches: Map() })
    expect refusal(admin().put("{path}/people/mom", arvenian("Eva", "1961")))
      == "different_person at people.mom"
  })
}

test "a correction of the name or of the date leaves a case ready" {
  with_server(() => {
    for (name, born) in [("Otto Karl", "1899"), ("Otto", "1901"), ("Karl", "1899-12-31/1901")] {
      path = open_case(admin(), ready_family())
      expect admin().put("{path}/people/grandpa", arvenian(name, born)).status() == 204
      expect read_report(admin(), path).ready
    }
  })
}

test "a name that differs at all is someone else's, if the birth dates only touch" {
  with_server(() => {
    path = open_case(admin(), ready_family())
    for born in ["1898", "1900"] {
      expect refusal(admin().put("{path}/people/grandpa", arvenian("otto", born)))
        == "different_person at people.grandpa"
    }

    // An older refusal comes first.
    expect refusal(admin().put("{path}/people/grandpa", arvenian("otto", "1932")))
      == "parent_not_older at people.dad.parents.grandpa"
  })
}

test "changing the name and the date one at a time keeps the records and searches" {
  with_server(() => {
    path = open_case(admin(), ready_family())
    for born in ["1899", "1901"] {
      expect admin().put("{path}/people/grandpa", arvenian("Karl", born)).status() == 204
    }

    expect read_report(admin(), path).ready
  })
}

test "of two corrections at once, the later is compared with the earlier" {
  with_server(() => {
    path = open_case(admin(), ready_family())
    bodies = [arvenian("Karl", "1899"), arvenian("Otto", "1901")]
    replies = simulate(only: [], () => tasks.map_index(2, at => {
      refusal(admin().put("{path}/people/grandpa", bodies[at]))
    }))

    expect replies.sorted() == ["204", "different_person at people.grandpa"]
  })
}

// ## Several flaws at once

test "dates are refused ahead of records, then searches, and then a parent's age" {
  with_server(() => {
    var family = with_otto_born("1932")
    family.records["paper"] = birth_record("nobody")
    family.searches["paper"] = search_of("nobody", :renunciation, "arvenia", "1950")
    expect answer_to(family) == "parent_not_older at people.dad.parents.grandpa"

    family.people["grandpa"].born = span("1925")
    expect answer_to(family) == "unknown_fact at records.paper"

    family.records = Map()
    expect answer_to(family) == "unknown_person at searches.paper"

    family.searches = Map()
    expect answer_to(family) == young_grandpa
  })
}

test "a young parent, or a contradiction of just the narrowed days, hides no other flaw" {
  with_server(() => {
    var family = with_otto_born_abroad()
    family.people["sister"] = Person { ..family.people[applicant], born: span("1935") }
    expect answer_to(family) == "parent_too_young at people.sister.parents.dad"

    family.searches["oath"] = no_arvenian_oath("1899/1931")
    expect answer_to(family) == contradicted_oath

    var child: Handle = "grandpa"
    for at in 1..=11 {
      add_parent(edit family, child, :father, "elder-{at}", "{1899 - 20 * at}")
      child = "elder-{at}"
    }

    expect answer_to(family) == "too_many_generations at people.elder-11"

    naturalize(edit family, "sister", "ca", "1960")
    family.searches["sister"] = search_of("sister", :naturalization, "ca", "1960")
    expect answer_to(family) == "contradicted at people.sister.events.oath-ca"
  })
}

test "a replacement who's too young is refused for his age" {
  with_server(() => {
    var family = usual_family()
    family.records["grandpa"] = birth_record("grandpa")
    path = open_case(admin(), family)
    expect refusal(admin().put("{path}/people/grandpa", arvenian("Karl", "1925"))) == young_grandpa
  })
}

test "a saved case that no one change mends is opened afresh, and is on file until it's deleted" {
  changes: List<Sql> = [
    "update person set born = '1925' where handle = 'grandpa'",
    "insert into person values (1, 'mom', 'Ida', '1955', 'us')",
    "insert into parentage values (1, 'applicant', 'mom', 'mother')",
    "insert into record values (1, 'dad', 'birth', 'dad', null, null, 'Birth certificate')",
  ]
  with_saved_case(changes, () => {
    young_mom = "parent_too_young at people.applicant.parents.mom"
    expect refusal(admin().get("/cases/1/screenings/arvenia")) == young_mom

    mom = Person { ..read_case(admin(), "/cases/1").people["mom"], born: span("1935") }
    expect refusal(admin().put("/cases/1/people/mom", json.encode(mom))) == young_grandpa
    expect refusal(admin().put("/cases/1/people/grandpa", arvenian("Otto", "1899"))) == young_mom

    afresh = open_case(admin(), usual_family())
    expect on_file(admin(), afresh) == `[{"person":"dad","cases":[1]}]`
    expect admin().delete("/cases/1").status() == 204
    expect on_file(admin(), afresh) == "[]"
  })
}
