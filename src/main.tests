// These tests run the real server beside an empty database, on a simulated network and clock.
import json
import random
import sql
import tasks
import server/access_test { Customer }
import server/db { Schema }
import server/request_search
import server/scenarios { Reply, TestClient, anonymous, kill, start }
import server/test_db
import server/two_worlds
import ./family {
  Event, Fact, Family, Person, Record, Search, adoption_of, applicant, birth_of, event_of,
}
import ./law { Country, Rule, Rules }
import ./lines { Ancestry }
import ./model
import ./names { Handle, Name }
import ./samples {
  add_parent, day, generous, link, naturalize, only_applicant, sample_law, search_of, span, veldra,
}
import ./screening { Outcome, Report }
import ./searches { NeededSearch }
import ./serving { add_account, admin, open_case, server_keys, with_token }

with scenarios
with Keys, KeyChecks = server_keys()

fn with_server(scene: fn()) { test_db.run(main, database.Migrations.steps, scene) }

test "only an adviser adds accounts" {
  with_server(() => {
    body = each(`{"name":"eve","role":"client"}`, `{"name":"eve","role":"adviser"}`)
    expect anonymous().post("/accounts", body).status() == 401
    expect add_account("ann").post("/accounts", body).status() == 403
    expect admin().post("/accounts", body).status() == 201
  })
}

test "an adviser adds clients, but only the admin adds an adviser" {
  with_server(() => {
    adviser = add_account(each("ida", "admin"), "adviser")
    expect adviser.post("/accounts", `{"name":"ann","role":"client"}`).status() == 201

    (before, spare) = (admin().get("/accounts").body, `{"name":"spare","role":"adviser"}`)
    expect adviser.post("/accounts", spare).status() == 403
    expect admin().get("/accounts").body == before
    expect admin().post("/accounts", spare).status() == 201
  })
}

test "a new token takes the place of the old one" {
  with_server(() => {
    ann = add_account("ann")
    id = admin().get("/accounts").int_at("items.1.id")
    renewed = with_token("ann", admin().post("/accounts/{id}/token", "").text_at("token"))
    expect ann.get("/cases").status() == 401 and renewed.get("/cases").status() == 200
    expect admin().post("/accounts/1/token", "").status() == 404
  })
}

test "only the admin replaces a token by its account's number" {
  with_server(() => {
    ann = add_account("ann")
    (ida, joe) = (add_account("ida", "adviser"), add_account("joe", "adviser"))
    path = open_case(ann, small_family())
    for user in [ida, ann] {
      for id in ["2", "4", "3", "1", "9999", "nobody"] {
        expect user.post("/accounts/{id}/token", "").status() == 403
      }
    }

    expect [ann, ida, joe, admin()].all(user => user.get(path).status() == 200)

    reply = admin().post("/accounts/2/token", "")
    expect reply.status() == 201 and ann.get(path).status() == 401
    expect read_case(with_token("ann", reply.text_at("token")), path) == small_family()
  })
}

test "a client who replaces her token shuts out the adviser who added her" {
  with_server(() => {
    ida = add_account("ida", "adviser").with_header("idempotency-key", "add-ann")
    body = `{"name":"ann","role":"client"}`
    first = with_token("first", ida.post("/accounts", body).text_at("token"))
    path = open_case(first, small_family())
    ann = with_new_token(first)
    expect first.delete(path).status() == 401 and first.post("/token", "").status() == 401
    expect ida.post("/accounts", body).status() == 409
    expect read_case(ann, path) == small_family()
    expect read_case(with_new_token(ann), path) == small_family()
  })
}

fn with_new_token(user: TestClient) -> TestClient {
  reply = user.post("/token", "")
  expect reply.status() == 201
  with_token(user.name, reply.text_at("token"))
}

test "an adviser replaces their own token too, but the admin and a stranger can't" {
  with_server(() => {
    expect with_new_token(add_account("ida", "adviser")).get("/accounts").status() == 200
    expect admin().post("/token", "").status() == 403
    expect anonymous().post("/token", "").status() == 401
  })
}

test "a token is good for one replacement, even if ten are asked for at once" {
  with_server(() => {
    ann = add_account("ann")
    replies = simulate(only: [], () => tasks.map_index(10, _ => ann.post("/token", "")))
      .sorted_by(reply => reply.status())
    expect replies[0].status() == 201 and replies[1..].all(reply => reply.status() == 401)
    expect with_token("ann", replies[0].text_at("token")).get("/cases").status() == 200
  })
}

test "the admin's replacement shuts out a thief who is replacing the same token" {
  with_server(() => {
    thief = add_account("ann")
    replies = simulate(only: [], () => tasks.map_index(2, at => if at == 0 {
      admin().post("/accounts/2/token", "")
    } else {
      thief.post("/token", "")
    }))

    expect with_token("ann", replies[0].text_at("token")).get("/cases").status() == 200
    expect replies[1].status() == 401
      or with_token("thief", replies[1].text_at("token")).get("/cases").status() == 401
  })
}

test "a request that's held open with the old token can't take the account back" {
  with_server(() => {
    first = add_account("ann")
    replies = tasks.map_index(2, at => if at == 0 {
      first.with_slow_body(2s).post("/token", `{"padding":"to send slowly"}`)
    } else {
      scenarios.wait(1s)
      first.post("/token", "")
    })

    expect replies.map(reply => reply.status()) == [401, 201]
    expect with_token("ann", replies[1].text_at("token")).get("/cases").status() == 200
  })
}

test "a slow body doesn't keep a replaced token alive" {
  with_server(() => {
    ida = add_account("ida", "adviser").with_slow_body(20s)
    body = `{"name":"eve","role":"client"}`
    expect ida.post("/accounts", body).status() == 201

    _ = tasks.map_index(2, at => if at == 0 {
      expect ida.post("/accounts", body).status() == 503
    } else {
      scenarios.wait(1s)
      expect admin().post("/accounts/2/token", "").status() == 201
    })

    expect admin().get("/accounts").int_at("items.size") == 3
  })
}

fn rule_set(rules: [Rule]) -> Text {
  json.object().text("name", "Veldra").put("rules", rules).finish()
}

test "the sample countries are there from the start" {
  with_server(() => {
    ann = add_account("ann")
    expect ann.get("/countries").int_at("items.size") == 3
    for code in ["arvenia", "kestria", "tolmark"] {
      expect ann.get("/countries/{code}").text_at("code") == code
    }

    expect ann.get("/countries/arvenia").text_at("rules.1.starts_on") == "1948-01-01"
  })
}

test "only an adviser enters, replaces and deletes a country's rules" {
  with_server(() => {
    ann = add_account("ann")
    expect ann.put("/countries/veldra", rule_set(sample_law())).status() == 403
    expect admin().put("/countries/veldra", rule_set(sample_law())).status() == 204
    expect json.decode<Country>(ann.get("/countries/veldra").body) == veldra()

    expect admin().put("/countries/veldra", rule_set([generous("only")])).status() == 204
    expect ann.get("/countries/veldra").json_at("rules") == json.encode([generous("only")])

    expect ann.delete("/countries/veldra").status() == 403
    expect admin().delete("/countries/veldra").status() == 204
    expect ann.get("/countries/veldra").status() == 404
  })
}

test "rules that leave some days uncovered are refused" {
  with_server(() => {
    reply = admin().put("/countries/veldra", rule_set([generous("late", "1948-01-01")]))
    expect reply.status() == 400 and reply.text_at("field") == "rules"
  })
}

// It has a row in each of the five tables.
fn small_family() -> Family {
  var family = only_applicant("1990-05-01")
  add_parent(edit family, applicant, :mother, "mom", "1958/1960", "kestria", adopted: "1991-02")
  naturalize(edit family, "mom", "us", "1985")
  family.people["mom"].lived_in = ["us", "ca"]
  family.records["decree"] = Record { proves: adoption_of(applicant, "mom"), description: "Decree" }
  family.searches["kept"] = search_of("mom", :renunciation, "kestria", "1950/1979")
  family
}

fn read_case(client: TestClient, path: Str) -> Family { json.decode<Family>(client.get(path).body) }

test "a case outlasts a restart, and leaves nothing behind when it's deleted" {
  with_server(() => {
    ann = add_account("ann")
    path = open_case(ann, small_family())
    kill()
    start([])
    expect read_case(ann, path) == small_family()

    expect ann.delete(path).status() == 204
    expect ann.get(path).status() == 404
    expect test_db.rows("select handle from person").is_empty()
    expect test_db.rows("select handle from search").is_empty()
  })
}

test "an adviser can read a client's case, and another client can't" {
  with_server(() => {
    (ann, bob) = (add_account("ann"), add_account("bob"))
    path = open_case(ann, small_family())
    expect read_case(admin(), path) == small_family()
    expect [ann, admin(), bob].map(user => user.get("/cases").int_at("items.size")) == [1, 1, 0]
    expect bob.get(path).status() == 404
    expect bob.delete(path).status() == 404 and admin().delete(path).status() == 404
  })
}

test "neither an adviser nor another client changes any part of a case" {
  with_server(() => {
    (ann, family) = (add_account("ann"), small_family())
    path = open_case(ann, family)
    for other in [add_account("bob"), add_account("ida", "adviser"), admin()] {
      replies = [
        other.put("{path}/people/aunt", json.encode(family.people["mom"])),
        other.put("{path}/records/copy", json.encode(family.records["decree"])),
        other.put("{path}/searches/copy", json.encode(family.searches["kept"])),
        other.delete("{path}/searches/kept"),
        other.delete("{path}/records/decree"),
        other.delete("{path}/people/mom"),
      ]
      expect replies.all(reply => reply.status() == 404)
    }

    expect read_case(ann, path) == family
  })
}

test "a change to one case leaves its owner's others alone" {
  with_server(() => {
    ann = add_account("ann")
    (changed, kept) = (open_case(ann, small_family()), open_case(ann, small_family()))
    expect ann.delete("{changed}/people/mom").status() == 204
    expect read_case(ann, changed) == only_applicant("1990-05-01")
    expect read_case(ann, kept) == small_family()
  })
}

test "a family that can't be true is refused, with the field at fault" {
  with_server(() => {
    ann = add_account("ann")
    var family = small_family()
    naturalize(edit family, "mom", "ca", "1950")
    expect refusal(ann.post("/cases", json.encode(family)))
      == "before_birth at people.mom.events.oath-ca"

    expect ann.post("/cases", json.encode(small_family()).replace("mom", "Mom")).status() == 400
    expect ann.get("/cases").int_at("items.size") == 0
  })
}

test "a grandfather can't be born after his grandchild, however vague the birth between them" {
  with_server(() => {
    var family = only_applicant("1950")
    add_parent(edit family, applicant, :father, "dad", "1900/1990")
    add_parent(edit family, "dad", :father, "grandpa", "1980", "arvenia")
    reply = add_account("ann").post("/cases", json.encode(family))
    expect refusal(reply) == "parent_not_older at people.dad.parents.grandpa"
  })
}

test "a name that the database can't hold is refused, with the field at fault" {
  with_server(() => {
    body = json.encode(small_family()).replace("Someone", `Some\u0000one`)
    reply = add_account("ann").post("/cases", body)
    expect reply.status() == 400 and reply.text_at("field") == "people.mom.name"
  })
}

test "an account's cases stop at the quota" {
  with_server(() => {
    ann = add_account("ann")
    body = json.encode(only_applicant("1990"))
    for _ in 0..100 { expect ann.post("/cases", body).status() == 201 }

    expect ann.post("/cases", body).text_at("code") == "too_many_cases"
  })
}

test "a case is built and corrected one person, record or search at a time" {
  with_server(() => {
    (ann, wanted) = (add_account("ann"), small_family())
    path = open_case(ann, only_applicant("1990"))
    for id in ["mom", "applicant"] {
      expect ann.put("{path}/people/{id}", json.encode(wanted.people[id])).status() == 204
    }

    expect ann.put("{path}/records/decree", json.encode(wanted.records["decree"])).status() == 204
    expect ann.put("{path}/searches/kept", json.encode(wanted.searches["kept"])).status() == 204
    expect read_case(ann, path) == wanted

    // Correcting a person keeps their children, their records and their searches.
    var corrected = copy wanted
    corrected.people["mom"].born = span("1959-09-09")
    naturalize(edit corrected, "mom", "us", "1986")
    expect ann.put("{path}/people/mom", json.encode(corrected.people["mom"])).status() == 204
    expect read_case(ann, path) == corrected

    expect ann.delete("{path}/records/decree").status() == 204
    expect ann.delete("{path}/records/decree").status() == 404
    expect read_case(ann, path).records.is_empty()

    longer = search_of("mom", :renunciation, "kestria", "1950/1990")
    expect ann.put("{path}/searches/kept", json.encode(longer)).status() == 204
    expect read_case(ann, path).searches.values() == [longer]
    expect ann.delete("{path}/searches/kept").status() == 204
    expect ann.delete("{path}/searches/kept").status() == 404
    expect read_case(ann, path).searches.is_empty()
  })
}

test "deleting a person takes their links, records and searches along" {
  with_server(() => {
    ann = add_account("ann")
    path = open_case(ann, small_family())
    expect ann.delete("{path}/people/mom").status() == 204
    expect ann.delete("{path}/people/mom").status() == 404
    expect read_case(ann, path) == only_applicant("1990-05-01")
  })
}

test "a change that's refused leaves the case as it was" {
  with_server(() => {
    ann = add_account("ann")
    path = open_case(ann, small_family())
    orphan = json.encode(only_applicant("1990").people[applicant])
    expect refusal(ann.put("{path}/people/applicant", orphan)) == "unknown_fact at records.decree"
    expect refusal(ann.delete("{path}/people/applicant")) == "no_applicant at people"
    expect admin().put("{path}/people/aunt", orphan).status() == 404
    expect read_case(ann, path) == small_family()
  })
}

test "a search that can't be true, or is one too many, is refused" {
  with_server(() => {
    ann = add_account("ann")
    var family = small_family()
    for n in 1..300 { family.searches["copy-{n}"] = family.searches["kept"] }

    (path, body) = (open_case(ann, family), json.encode(family.searches["kept"]))
    replies = [
      ann.put("{path}/searches/kept", body.replace("mom", "nobody")),
      ann.put("{path}/searches/kept", body.replace("1950/1979", "1899/9999")),
      ann.put("{path}/searches/extra", body),
    ]
    expect replies.map(reply => refusal(reply)) == [
      "unknown_person at searches.kept",
      "in_future at searches.kept",
      "too_many_searches at searches",
    ]
    expect ann.put("{path}/searches/kept", body.replace("renunciation", "birth")).status() == 400
    expect read_case(ann, path) == family
  })
}

test "two changes at once can't make a cycle between them" {
  with_server(() => {
    ann = add_account("ann")
    var family = only_applicant("1990")
    for id in ["a", "b"] {
      family.people[id] = Person { name: id, born: span("1900/1950"), born_in: "us" }
    }

    path = open_case(ann, family)
    link(edit family, "a", :father, "b")
    link(edit family, "b", :father, "a")
    ids: List<Text> = ["a", "b"]
    statuses = tasks.map_index(
      2,
      at => ann.put("{path}/people/{ids[at]}", json.encode(family.people[ids[at]])).status(),
    )
    expect statuses.sorted() == [204, 422]
    expect test_db.rows("select child from parentage").size == 1
  })
}

// Ann and her father Leo were born in the US, and his father Otto in Arvenia.
fn usual_family() -> Family {
  var family = only_applicant("1962-04-12")
  add_parent(edit family, applicant, :father, "dad", "1931-06-02")
  add_parent(edit family, "dad", :father, "grandpa", "1899", "arvenia")
  family.people["dad"].name = "Leo"
  family.people["grandpa"].name = "Otto"
  family
}

test "confirming a date and adding records turns a doubt into a documented route" {
  with_server(() => {
    ann = add_account("ann")
    var family = with_us_oath("1931")
    path = open_case(ann, family)
    doubt = read_report(ann, path)
    expect doubt.outcome == :undetermined
    expect doubt.undetermined[0].steps[1].dates_to_confirm[0].event == "oath-us"

    naturalize(edit family, "grandpa", "us", "1931-11")
    expect ann.put("{path}/people/grandpa", json.encode(family.people["grandpa"])).status() == 204
    report = read_report(ann, path)
    expect report.outcome == :holds and report.documents_needed.size == 4

    for at, proves in report.documents_needed {
      record = json.encode(Record { proves, description: "A certified copy" })
      expect ann.put("{path}/records/copy-{at}", record).status() == 204
    }

    documented = read_report(admin(), path)
    expect documented.outcome == :holds and documented.documents_needed == []
  })
}

test "a birth date isn't to be confirmed if none of its days changes the answer" {
  with_server(() => {
    ann = add_account("ann")
    var family = only_applicant("1995")
    add_parent(edit family, applicant, :father, "dad", "1950", "arvenia")
    naturalize(edit family, "dad", "us", "1992")
    report = ann.get("{open_case(ann, family)}/screenings/arvenia")
    expect report.json_at("undetermined.0.steps.1.dates_to_confirm")
      == `[{"kind":"naturalization","person":"dad","event":"oath-us"}]`
  })
}

fn outcome_in_arvenia(family: Family) -> Outcome {
  ann = add_account("ann")
  read_report(ann, open_case(ann, family)).outcome
}

test "days that can't be the true ones don't leave a line undetermined" {
  with_server(() => {
    // A foreign oath was a loss until 1992, before she was born.
    var sworn = only_applicant("1995-03-01", "ca")
    add_parent(edit sworn, applicant, :mother, "mom", "1960", "arvenia")
    naturalize(edit sworn, applicant, "us", "1990/1999")
    expect outcome_in_arvenia(sworn) == :holds

    // A birth there was enough until 1992, and her father was born before she was.
    var native = only_applicant("1990-03-01")
    add_parent(edit native, applicant, :father, "dad", "1900/1999", "arvenia")
    expect outcome_in_arvenia(native) == :holds

    // Mothers have passed it on since 1948, before her grandmother was born.
    var maternal = only_applicant("2000")
    add_parent(edit maternal, applicant, :mother, "mom", "1900/1999")
    add_parent(edit maternal, "mom", :mother, "grandma", "1950", "arvenia")
    expect outcome_in_arvenia(maternal) == :holds
  })
}

test "a line whose steps can each pass, but not together, stays undetermined" {
  with_server(() => {
    // He only got it if he was born on the day of his oath, and his child had to come before that.
    var family = only_applicant("1945/1970")
    add_parent(edit family, applicant, :father, "dad", "1920/1950")
    add_parent(edit family, "dad", :mother, "grandma", "1899", "arvenia")
    naturalize(edit family, "dad", "us", "1948-01-01")
    expect outcome_in_arvenia(family) == :undetermined

    family.people["dad"].events = Map()
    family.people["dad"].born = span("1949-05-01")
    expect outcome_in_arvenia(family) == :holds
  })
}

test "each step and each line is judged on just the days that it could have been" (seed: u32) {
  with_server(() => {
    var rng = random.new(seed)
    (ann, today) = (add_account("ann"), day("2027-03-01"))
    rules = model.random_country(edit rng, from: today - 12).rules
    expect admin().put("/countries/veldra", rule_set(rules)).status() == 204

    for _ in 0..5 {
      family = model.all_adopted(model.crowded_family(edit rng, today), today)
      if model.possible_families(family, today).is_empty() {
        expect ann.post("/cases", json.encode(family)).status() == 422
        continue
      }

      report = read_report(ann, open_case(ann, family), "veldra")
      expect model.reported_verdicts(report) == model.possible_verdicts(family, rules, today)
      expect model.reported_outcomes(report) == model.possible_outcomes(family, rules, today)
    }
  })
}

test "a saved case whose dates clash gets no report until it's corrected" {
  changes: List<Sql> = [
    "update person set born = '1950' where handle = 'applicant'",
    "update person set born = '1900/1990' where handle = 'dad'",
    "update person set born = '1980' where handle = 'grandpa'",
  ]
  with_saved_case(changes, () => {
    reply = admin().get("/cases/1/screenings/arvenia")
    expect refusal(reply) == "parent_not_older at people.dad.parents.grandpa"

    otto = `{"name":"Otto","born":"1880","born_in":"arvenia"}`
    expect admin().put("/cases/1/people/grandpa", otto).status() == 204

    // The report has the days that are possible, and the case keeps those that were given.
    report = read_report(admin(), "/cases/1")
    expect report.promising[0].steps[1].date == span("1900-01-01/1950-12-30")
    expect admin().get("/cases/1").text_at("people.dad.born") == "1900/1990"
  })
}

fn with_father_born_in(place: Handle) -> Family {
  var family = only_applicant("1962")
  add_parent(edit family, applicant, :father, "dad", "1931", place)
  family
}

test "a misspelt birthplace is listed, beside the others that have no rules now" {
  with_server(() => {
    (ann, ida) = (add_account("ann"), add_account("ida", "adviser"))
    path = "{open_case(ann, with_father_born_in("arvenai"))}/screenings/arvenia"
    report = ann.get(path)
    expect report.text_at("outcome") == "broken"
    expect report.json_at("places_without_rules") == `["arvenai","us"]`
    expect report.json_at("not_linked") == "[]"

    expect ida.put("/countries/us", rule_set([generous("only")])).status() == 204
    expect ann.get(path).body == report.body.replace(`["arvenai","us"]`, `["arvenai"]`)
    expect ida.delete("/countries/us").status() == 204
    expect ann.get(path).body == report.body
  })
}

test "a misspelt country of renunciation is listed, though the line holds" {
  with_server(() => {
    ann = add_account("ann")
    var family = with_father_born_in("arvenia")
    quit = Event { kind: :renunciation, country: "arvenai", date: span("1955") }
    family.people["dad"].events["quit"] = quit
    report = read_report(ann, open_case(ann, family))
    expect report.outcome == :holds and report.places_without_rules == ["arvenai", "us"]
  })
}

test "a person has lived in up to five places, which are listed if they have no rules" {
  with_server(() => {
    ann = add_account("ann")
    var family = with_father_born_in("arvenia")
    family.people["dad"].lived_in = ["peru", "kestria", "null", "canada", "peru"]
    path = open_case(ann, family)
    expect passed_over(ann, path) == `holds [] ["canada","null","peru","us"]`

    sixth = json.encode(family.people["dad"]).replace(`"canada"`, `"canada","chile"`)
    reply = ann.put("{path}/people/dad", sixth)
    expect reply.status() == 400 and reply.text_at("field") == "lived_in"
    expect read_case(ann, path) == family
  })
}

test "someone who's entered, but isn't an ancestor, is listed as not linked" {
  with_server(() => {
    ann = add_account("ann")
    var family = with_father_born_in("us")
    family.people["grandpa"] = Person { name: "Otto", born: span("1899"), born_in: "arvenia" }
    add_parent(edit family, "grandpa", :father, "elder", "1870", "ruritania")
    path = open_case(ann, family)
    expect passed_over(ann, path) == `broken ["elder","grandpa"] ["us"]`

    link(edit family, "dad", :father, "grandpa")
    expect ann.put("{path}/people/dad", json.encode(family.people["dad"])).status() == 204
    expect passed_over(ann, path) == `holds [] ["ruritania","us"]`

    sister = Person { ..family.people[applicant], born: span("1964") }
    expect ann.put("{path}/people/sister", json.encode(sister)).status() == 204
    expect passed_over(ann, path) == `holds ["sister"] ["ruritania","us"]`
  })
}

fn passed_over(client: TestClient, path: Str) -> Text {
  report = client.get("{path}/screenings/arvenia")
  (people, places) = (report.json_at("not_linked"), report.json_at("places_without_rules"))
  "{report.text_at("outcome")} {people} {places}"
}

test "a sister isn't linked, but her birth still shows that her father's came earlier" {
  with_server(() => {
    ann = add_account("ann")
    var family = only_applicant("2020")
    add_parent(edit family, applicant, :father, "dad", "1960/1999", "arvenia")
    expect passed_over(ann, open_case(ann, family)) == `undetermined [] ["us"]`

    family.people["sister"] = Person { ..family.people[applicant], born: span("1990") }
    expect passed_over(ann, open_case(ann, family)) == `holds ["sister"] ["us"]`
  })
}

test "a report lists just what its screening passed over" (seed: u32) {
  with_server(() => {
    var rng = random.new(seed)
    ann = add_account("ann")
    places: List<Handle> = ["arvenia", "kestria", "arvenai", "us", "u-s", "u2"]
    var entered: List<Handle> = ["arvenia", "kestria"]
    for _ in 0..3 {
      family = model.scattered_family(edit rng, places)
      report = ann.get("{open_case(ann, family)}/screenings/arvenia")
      expect report.json_at("places_without_rules")
        == json.encode(model.places_without_rules(family, entered))
      not_linked = model.not_linked(family)
      expect report.json_at("not_linked") == json.encode(not_linked)

      // The rest of the report is the same without them.
      var linked = copy family
      for id in not_linked { linked.remove_person(id) }
      expect ann.get("{open_case(ann, linked)}/screenings/arvenia").body
        == report.body.replace(json.encode(not_linked), "[]")

      code = places[rng.below(places.size)]
      expect admin().put("/countries/{code}", rule_set([generous("only")])).status() == 204
      entered.push(code)
    }
  })
}

fn with_births_on_record(take family: Family) -> Family {
  for id, _ in family.people { family.records[id] = birth_record(id) }

  family
}

// Otto naturalized in the US. Leo was born on 1931-06-02, so "1931" leaves the line undetermined.
fn with_us_oath(date: Str) -> Family {
  var family = usual_family()
  naturalize(edit family, "grandpa", "us", date)
  family
}

fn no_us_oath(covers: Str) -> Search { search_of("grandpa", :naturalization, "us", covers) }

test "whichever change makes searches contradict an event is refused" {
  with_server(() => {
    ann = add_account("ann")
    path = open_case(ann, with_births_on_record(with_us_oath("1940")))
    expect ann.put("{path}/searches/early", json.encode(no_us_oath("1899/1940-06"))).status() == 204

    before = read_case(ann, path)
    moved = Family { ..before, people: with_us_oath("1935").people }
    for reply in [
      ann.put("{path}/searches/late", json.encode(no_us_oath("1940-07/1950"))),
      ann.put("{path}/people/grandpa", json.encode(moved.people["grandpa"])),
      ann.post("/cases", json.encode(moved)),
    ] {
      expect refusal(reply) == "contradicted at people.grandpa.events.oath-us"
    }

    expect read_case(ann, path) == before
  })
}

test "two searches at once can't contradict an event between them" {
  with_server(() => {
    ann = add_account("ann")
    path = open_case(ann, with_births_on_record(with_us_oath("1940")))
    halves = [no_us_oath("1899/1940-06"), no_us_oath("1940-07/1950")]
    statuses = simulate(only: [], () => tasks.map_index(2, at => {
      ann.put("{path}/searches/half-{at}", json.encode(halves[at])).status()
    }))

    expect statuses.sorted() == [204, 422]
    expect read_case(ann, path).searches.size == 1
  })
}

fn read_report(client: TestClient, path: Str, country: Str = "arvenia") -> Report {
  json.decode<Report>(client.get("{path}/screenings/{country}").body)
}

fn listed(needed: [NeededSearch]) -> List<Text> {
  needed.map(entry => "{entry.person} {entry.kind} {entry.country} {entry.gaps}")
}

const usual_searches: List<Text> = [
  "dad renunciation arvenia [1931-06-02/1962-04-12]",
  "grandpa naturalization us [1899-01-01/1931-06-02]",
  "grandpa renunciation arvenia [1899-01-01/1931-06-02]",
]

fn expect_usual_report(report: Report) {
  expect report.outcome == :holds and report.documents_needed == []
  expect not report.ready and not report.promising[0].ready
  expect listed(report.searches_needed) == usual_searches
  expect listed(report.promising[0].searches_needed) == usual_searches
}

test "a line that holds needs searches, until they cover each ancestor's days" {
  with_server(() => {
    ann = add_account("ann")
    path = open_case(ann, with_births_on_record(usual_family()))
    expect_usual_report(read_report(ann, path))

    family = ready_family()
    for id, search in family.searches {
      expect ann.put("{path}/searches/{id}", json.encode(search)).status() == 204
    }

    expect read_case(ann, path) == family
    covered = ann.get("{path}/screenings/arvenia")
    expect ann.delete("{path}/searches/dad").status() == 204
    lacking = ann.get("{path}/screenings/arvenia")
    for part in ["", "promising.0."] {
      expect covered.json_at("{part}ready") == "true" and lacking.json_at("{part}ready") == "false"
      expect covered.json_at("{part}searches_needed") == "[]"
      expect lacking.json_at("{part}searches_needed")
        == `[{"person":"dad","kind":"renunciation","country":"arvenia",`
          + `"gaps":["1931-06-02/1962-04-12"]}]`
    }
  })
}

test "a search leaves gaps around its days, and only counts in a country to be searched" {
  with_server(() => {
    ann = add_account("ann")
    var family = with_births_on_record(usual_family())
    family.searches["early"] = no_us_oath("1906/1920")
    family.searches["late"] = no_us_oath("1921/1931-06-01")
    path = open_case(ann, family)
    (before, in_us) = (read_report(ann, path), "grandpa naturalization us [1899/1905, 1931-06-02]")
    expect listed(before.searches_needed) == [usual_searches[0], in_us, usual_searches[2]]

    abroad = search_of("grandpa", :naturalization, "canada", "1850/1925")
    expect ann.put("{path}/searches/abroad", json.encode(abroad)).status() == 204
    expect read_report(ann, path) == before

    grandpa = Person { ..family.people["grandpa"], lived_in: ["canada", "arvenia"] }
    expect ann.put("{path}/people/grandpa", json.encode(grandpa)).status() == 204
    after = read_report(ann, path)
    expect after.places_without_rules == ["canada", "us"]
    expect listed(after.searches_needed) == [
      usual_searches[0],
      "grandpa naturalization canada [1926-01-01/1931-06-02]",
      in_us,
      usual_searches[2],
    ]
  })
}

fn searches_needed(family: Family, country: Str = "arvenia") -> List<Text> {
  listed(read_report(admin(), open_case(admin(), family), country).searches_needed)
}

test "only the days on which the law makes an act a loss are searched" {
  with_server(() => {
    var family = only_applicant("2000-03-10")
    add_parent(edit family, applicant, :mother, "mom", "1970-05-05", "arvenia")
    expect searches_needed(family) == [
      "mom naturalization us [1970-05-05/1992-08-15]",
      "mom renunciation arvenia [1970-05-05/2000-03-10]",
    ]

    family.people["mom"].born_in = "tolmark"
    expect searches_needed(family, "tolmark") == [
      "mom naturalization us [1970-05-05/2000-03-10]",
      "mom renunciation tolmark [1975-01-01/2000-03-10]",
    ]
  })
}

test "a naturalization that's entered needs its record and no search, and a broken line neither" {
  with_server(() => {
    (ann, renunciations) = (add_account("ann"), [usual_searches[0], usual_searches[2]])
    late = read_report(ann, open_case(ann, with_births_on_record(with_us_oath("1940"))))
    expect late.documents_needed == [event_of("grandpa", "oath-us", :naturalization)]
    expect listed(late.searches_needed) == renunciations

    var family = with_births_on_record(with_us_oath("1931"))
    family.searches["oath"] = no_us_oath("1899/1931-06-02")
    close = read_report(ann, open_case(ann, family))
    expect close.outcome == :undetermined
    expect listed(close.undetermined[0].searches_needed) == renunciations

    early =
      ann.get("{open_case(ann, with_births_on_record(with_us_oath("1920")))}/screenings/arvenia")
    for part in ["", "broken.0."] {
      expect early.text_at("{part}outcome") == "broken" and early.json_at("{part}ready") == "false"
      expect early.json_at("{part}searches_needed") == "[]"
    }
  })
}

test "searches start the day after the naturalization that starts a line, and end by today" {
  with_server(() => {
    var family = only_applicant("1962", "canada")
    add_parent(edit family, applicant, :father, "dad", "1931-06-02")
    naturalize(edit family, "dad", "arvenia", "1950")
    expect searches_needed(family) == [
      "dad naturalization canada [1950-01-02/1962-12-31]",
      "dad renunciation arvenia [1950-01-02/1962-12-31]",
    ]

    naturalize(edit family, "dad", "arvenia", "1962-12-31")
    expect searches_needed(family) == []

    family.people[applicant].born = span("2027")
    expect searches_needed(family)[0] == "dad naturalization canada [1963-01-01/1992-08-15]"
    expect searches_needed(family)[1] == "dad renunciation arvenia [1963-01-01/2027-03-01]"
  })
}

// Otto was born in 1880, and naturalized both in the US and in Arvenia.
fn with_both_oaths(in_us: Str, in_arvenia: Str) -> Family {
  var family = with_otto_born("1880")
  naturalize(edit family, "grandpa", "us", in_us)
  naturalize(edit family, "grandpa", "arvenia", in_arvenia)
  family
}

test "someone who regained the citizenship is searched for a second naturalization" {
  with_server(() => {
    var family = with_both_oaths("1905", "1912")
    renunciations: List<Text> = [
      usual_searches[0],
      "grandpa renunciation arvenia [1912-01-02/1931-06-02]",
    ]
    report = read_report(admin(), open_case(admin(), family))
    expect report.promising.map(route => route.steps[0].event) == ["oath-arvenia"]
    expect listed(report.promising[0].searches_needed)
      == [renunciations[0], "grandpa naturalization us [1912-01-02/1931-06-02]", renunciations[1]]

    again = Event { kind: :naturalization, country: "us", date: span("1940") }
    family.people["grandpa"].events["again"] = again
    expect searches_needed(family) == renunciations

    // An earlier oath's country is searched once, whether or not he's said to have lived there.
    naturalize(edit family, "grandpa", "peru", "1901")
    family.people["grandpa"].lived_in = each([], ["peru"])
    expect searches_needed(family)
      == [renunciations[0], "grandpa naturalization peru [1912-01-02/1931-06-02]", renunciations[1]]
  })
}

fn is_us_searched(family: Family) -> Bool {
  searches_needed(family).any(entry => entry.starts_with("grandpa naturalization us"))
}

test "the first naturalization has to be over by the earliest day of regaining, once narrowed" {
  with_server(() => {
    expect is_us_searched(with_both_oaths("1905/1912-01-01", "1912"))
    expect not is_us_searched(with_both_oaths("1905/1912-01-02", "1912"))
    expect is_us_searched(with_both_oaths("1880-01-01", "1870/1912"))
  })
}

test "the applicant needs no search" {
  with_server(() => {
    var family = with_births_on_record(only_applicant("1962", "arvenia"))
    family.people[applicant].lived_in = each([], ["us"])
    report = read_report(admin(), open_case(admin(), family))
    expect report.searches_needed == [] and report.ready
  })
}

fn child_of_cousins() -> Family {
  var family = only_applicant("1962-04-12")
  add_parent(edit family, applicant, :father, "dad", "1931-06-02")
  add_parent(edit family, applicant, :mother, "mom", "1935-01-20")
  add_parent(edit family, "dad", :father, "ivo", "1900-02-10")
  add_parent(edit family, "mom", :father, "max", "1905-09-09")
  for son in ["ivo", "max"] {
    add_parent(edit family, son, :father, "elder", "1870", "arvenia")
  }

  family
}

test "an ancestor on two routes has each one's days there, and both in the report" {
  with_server(() => {
    report = read_report(admin(), open_case(admin(), child_of_cousins()))
    expect report.promising.map(route => route.line[1]) == ["ivo", "max"]
    expect report.searches_needed.size == 6
    for (needed, end) in [
      (report.promising[0].searches_needed, "1900-02-10"),
      (report.promising[1].searches_needed, "1905-09-09"),
      (report.searches_needed, "1905-09-09"),
    ] {
      expect listed(needed.filter(entry => entry.person == "elder")) == [
        "elder naturalization us [1870-01-01/{end}]",
        "elder renunciation arvenia [1870-01-01/{end}]",
      ]
    }
  })
}

test "the route with fewer searches left comes first" {
  with_server(() => {
    for (person, covers) in [("mom", "1935/1962"), ("dad", "1931/1962")] {
      var family = child_of_cousins()
      family.searches["quit"] = search_of(person, :renunciation, "arvenia", covers)
      expect read_report(admin(), open_case(admin(), family)).promising[0].line[2] == person
    }
  })
}

test "a case that was saved before there were searches has none, and is asked for them" {
  changes: List<Sql> = [
    "insert into record select 1, handle, 'birth', handle, null, null, 'Birth certificate' from person",
  ]
  with_saved_case(changes, migrations: database.Migrations.steps[..6], () => {
    expect read_case(admin(), "/cases/1") == with_births_on_record(usual_family())
    expect admin().get("/cases/1").json_at("searches") == `{}`
    expect_usual_report(read_report(admin(), "/cases/1"))
    expect read_report(admin(), open_case(admin(), usual_family())).on_file_elsewhere.size == 3
  })
}

fn birth_record(person: Handle) -> Record {
  Record { proves: birth_of(person), description: "Birth certificate" }
}

// Ann's cousin Eva has Otto's birth on record, under another handle.
fn cousins_family() -> Family {
  var family = only_applicant("1965")
  add_parent(edit family, applicant, :father, "papa", "1934")
  add_parent(edit family, "papa", :father, "opa", "1899-03-04", "arvenia")
  family.people[applicant].name = "Eva"
  family.people["papa"].name = "Max"
  family.people["opa"].name = "Otto"
  family.records["opa"] = birth_record("opa")
  family
}

fn on_file(user: TestClient, path: Str) -> Text {
  user.get("{path}/screenings/arvenia").json_at("on_file_elsewhere")
}

fn grandpa_in(cases: [Int]) -> Text { `[{"person":"grandpa","cases":` + json.encode(cases) + "}]" }

test "a birth that's on record in another case is listed, and is still needed" {
  with_server(() => {
    ann = add_account("ann")
    path = open_case(ann, usual_family())
    before = read_report(ann, path)
    expect on_file(ann, path) == "[]" and before.documents_needed.size == 3

    cousins = open_case(ann, cousins_family())
    expect on_file(ann, path) == grandpa_in([2]) and on_file(ann, cousins) == "[]"
    expect Report { ..read_report(ann, path), on_file_elsewhere: [] } == before
  })
}

test "it takes a birth record of the same name, birthplace and day, but no link to an applicant" {
  with_server(() => {
    ann = add_account("ann")
    path = open_case(ann, usual_family())
    var others = List.filled(7, cousins_family())
    others[0].people["opa"].born = span("1899-12-31/1902")
    others[1].people["papa"].parents = Map()

    others[2].people["opa"].name = "otto"
    others[3].people["opa"].born_in = "us"
    others[4].people["opa"].born = span("1900/1902")
    naturalize(edit others[5], "opa", "us", "1940")
    others[5].records["opa"].proves = event_of("opa", "oath-us", :naturalization)
    others[6].records["opa"] = birth_record("papa")
    for family in others { _ = open_case(ann, family) }

    expect on_file(ann, path) == grandpa_in([2, 3])
  })
}

test "birth dates are matched as they were given, and names whatever is in them" {
  with_server(() => {
    // Narrowing leaves his birth no later than 1931.
    var family = usual_family(), other = cousins_family()
    family.people["grandpa"].born = span("1899/1950")
    other.people["opa"].born = span("1933/1999")
    other.people["papa"].born = span("1945")
    names: List<Text> = ["Otto", "NULL", ` {"Ötto\", '%'} `]
    for at, name in names {
      family.people["grandpa"].name = name
      other.people["opa"].name = name
      _ = open_case(admin(), other)
      expect on_file(admin(), open_case(admin(), family)) == grandpa_in([2 * at + 1])
    }
  })
}

test "a birth is listed only while it's on record there, and needed here" {
  with_server(() => {
    ann = add_account("ann")
    var family = usual_family()
    (path, cousins) = (open_case(ann, family), open_case(ann, cousins_family()))
    expect on_file(ann, path) == grandpa_in([2])

    naturalize(edit family, "grandpa", "us", "1920")
    reply = match each(0..5) {
      0 => ann.delete("{cousins}/records/opa")
      1 => ann.delete("{cousins}/people/opa")
      2 => ann.delete(cousins)
      3 => ann.put("{path}/records/otto", json.encode(birth_record("grandpa")))
      else => ann.put("{path}/people/grandpa", json.encode(family.people["grandpa"]))
    }

    expect reply.status() == 204 and on_file(ann, path) == "[]"
  })
}

test "each birth lists the lowest five of the cases that the caller can read" {
  with_server(() => {
    (ann, bob) = (add_account("ann"), add_account("bob"))
    var family = usual_family()
    path = open_case(ann, family)
    family.records["leo"] = birth_record("dad")
    for id in ["otto", "copy"] { family.records[id] = birth_record("grandpa") }
    for _ in 0..7 { _ = open_case(ann, family) }

    expect on_file(ann, path)
      == `[{"person":"dad","cases":[2,3,4,5,6]},{"person":"grandpa","cases":[2,3,4,5,6]}]`

    _ = open_case(bob, cousins_family())
    expect on_file(bob, open_case(bob, usual_family())) == grandpa_in([9])
  })
}

test "an adviser is told what another client has on file, and a client isn't" {
  with_server(() => {
    (ann, eva) = (add_account("ann"), add_account("eva"))
    (path, _) = (open_case(ann, usual_family()), open_case(eva, cousins_family()))
    expect on_file(add_account("ida", "adviser"), path) == grandpa_in([2])
    expect on_file(ann, path) == "[]"
  })
}

test "a namesake's record in the same case isn't on file elsewhere" {
  with_server(() => {
    ann = add_account("ann")
    var family = usual_family()
    family.people["twin"] = family.people["grandpa"]
    family.records["twin"] = birth_record("twin")
    path = open_case(ann, family)
    expect on_file(ann, path) == "[]" and on_file(admin(), path) == "[]"
  })
}

test "a case that's corrected during a screening isn't listed for a record that it never had" {
  with_server(() => {
    (ann, eva) = (add_account("ann"), add_account("eva"))
    var family = cousins_family()
    otto = json.encode(family.people["opa"])
    family.people["opa"].name = "Udo"
    (path, cousins) = (open_case(ann, usual_family()), open_case(eva, family))
    simulate(only: [], () => {
      _ = tasks.map_index(2, at => if at == 0 {
        expect on_file(admin(), path) == "[]"
      } else {
        expect eva.delete("{cousins}/records/opa").status() == 204
        expect eva.put("{cousins}/people/opa", otto).status() == 204
      })
    })
  })
}

// The usual family, with every record and search that Arvenia calls for.
fn ready_family() -> Family {
  var family = with_births_on_record(usual_family())
  family.searches["dad"] = search_of("dad", :renunciation, "arvenia", "1931-06-02/1962-04-12")
  family.searches["oath"] = no_us_oath("1899/1931-06-02")
  family.searches["quit"] = search_of("grandpa", :renunciation, "arvenia", "1899/1931-06-02")
  family
}

fn arvenian(name: Name, born: Str) -> Text {
  json.encode(Person { name, born: span(born), born_in: "arvenia" })
}

// The code and the field of a 422, or else just the status.
fn refusal(reply: Reply) -> Text {
  if reply.status() != 422 { return "{reply.status()}" }
  "{reply.text_at("code")} at {reply.text_at("field")}"
}

test "someone else takes a person's place only once their records and searches are gone" {
  with_server(() => {
    ann = add_account("ann")
    (path, karl) = (open_case(ann, ready_family()), arvenian("Karl", "1901"))
    papers = ["records/grandpa", "searches/oath", "searches/quit"]
    for at in each([0, 1, 2], [2, 1, 0]) {
      before = read_case(ann, path)
      expect refusal(ann.put("{path}/people/grandpa", karl)) == "different_person at people.grandpa"
      expect read_case(ann, path) == before
      expect ann.delete("{path}/{papers[at]}").status() == 204
    }

    expect ann.put("{path}/people/grandpa", karl).status() == 204
    report = read_report(ann, path)
    expect report.documents_needed == [birth_of("grandpa")]
    expect listed(report.searches_needed) == [
      "grandpa naturalization us [1901-01-01/1931-06-02]",
      "grandpa renunciation arvenia [1901-01-01/1931-06-02]",
    ]
  })
}

test "an adoption's record isn't handed to a new parent" {
  with_server(() => {
    path = open_case(admin(), Family { ..small_family(), searches: Map() })
    expect refusal(admin().put("{path}/people/mom", arvenian("Eva", "1961")))
      == "different_person at people.mom"
  })
}

test "a correction of the name or of the date leaves a case ready" {
  with_server(() => {
    for (name, born) in [("Otto Karl", "1899"), ("Otto", "1901"), ("Karl", "1899-12-31/1901")] {
      path = open_case(admin(), ready_family())
      expect admin().put("{path}/people/grandpa", arvenian(name, born)).status() == 204
      expect read_report(admin(), path).ready
    }
  })
}

test "a name that differs at all is someone else's, if the birth dates only touch" {
  with_server(() => {
    path = open_case(admin(), ready_family())
    for born in ["1898", "1900"] {
      expect refusal(admin().put("{path}/people/grandpa", arvenian("otto", born)))
        == "different_person at people.grandpa"
    }

    // An older refusal comes first.
    expect refusal(admin().put("{path}/people/grandpa", arvenian("otto", "1932")))
      == "parent_not_older at people.dad.parents.grandpa"
  })
}

test "changing the name and the date one at a time keeps the records and searches" {
  with_server(() => {
    path = open_case(admin(), ready_family())
    for born in ["1899", "1901"] {
      expect admin().put("{path}/people/grandpa", arvenian("Karl", born)).status() == 204
    }

    expect read_report(admin(), path).ready
  })
}

test "of two corrections at once, the later is compared with the earlier" {
  with_server(() => {
    path = open_case(admin(), ready_family())
    bodies = [arvenian("Karl", "1899"), arvenian("Otto", "1901")]
    replies = simulate(only: [], () => tasks.map_index(2, at => {
      refusal(admin().put("{path}/people/grandpa", bodies[at]))
    }))

    expect replies.sorted() == ["204", "different_person at people.grandpa"]
  })
}

test "a country that an ancestor renounced is searched for their naturalization" {
  with_server(() => {
    var family = ready_family()
    quit = Event { kind: :renunciation, country: "canada", date: span("1925") }
    family.people["grandpa"].events["quit"] = quit
    route = read_report(admin(), open_case(admin(), family)).promising[0]
    expect route.documents_needed == [] and not route.ready
    expect listed(route.searches_needed)
      == ["grandpa naturalization canada [1899-01-01/1931-06-02]"]

    naturalize(edit family, "grandpa", "canada", "1940")
    expect searches_needed(family) == []
  })
}

test "an event's country is searched beside the five places lived in, and isn't saved with them" {
  with_server(() => {
    var family = with_otto_born("1880")
    naturalize(edit family, "grandpa", "fr", "1905")
    naturalize(edit family, "grandpa", "arvenia", "1912")
    route = read_report(admin(), open_case(admin(), family)).promising[0]
    expect route.steps[0].event == "oath-arvenia"
    expect listed(route.searches_needed) == [
      usual_searches[0],
      "grandpa naturalization fr [1912-01-02/1931-06-02]",
      "grandpa naturalization us [1912-01-02/1931-06-02]",
      "grandpa renunciation arvenia [1912-01-02/1931-06-02]",
    ]

    family.people["grandpa"].lived_in = ["a", "b", "c", "d", "e"]
    path = open_case(admin(), family)
    expect read_report(admin(), path).searches_needed.size == 9
    expect read_case(admin(), path) == family
  })
}

// Otto was born in France, and naturalized in Arvenia. That oath's range begins before his birth.
fn with_otto_born_abroad() -> Family {
  var family = usual_family()
  oath = Event { kind: :naturalization, country: "arvenia", date: span("1890/1920") }
  family.people["grandpa"].born_in = "fr"
  family.people["grandpa"].events["oath"] = oath
  family
}

fn no_arvenian_oath(covers: Str) -> Search {
  search_of("grandpa", :naturalization, "arvenia", covers)
}

const contradicted_oath: Str = "contradicted at people.grandpa.events.oath"

test "searches contradict an event by covering the days that narrowing leaves it" {
  with_server(() => {
    ann = add_account("ann")
    path = open_case(ann, with_otto_born_abroad())
    (whole, most) = (no_arvenian_oath("1899/1931"), no_arvenian_oath("1900/1931"))
    expect refusal(ann.put("{path}/searches/oath", json.encode(whole))) == contradicted_oath
    expect ann.put("{path}/searches/oath", json.encode(most)).status() == 204
    expect read_report(ann, path).promising[0].steps[0].date == span("1899/1920")

    younger = Person { ..with_otto_born_abroad().people["grandpa"], born: span("1900") }
    expect refusal(ann.put("{path}/people/grandpa", json.encode(younger))) == contradicted_oath
  })
}

test "searches are refused just if they leave some event no possible day" (seed: u32) {
  with_server(() => {
    var rng = random.new(seed)
    today = day("2027-03-01")
    for _ in 0..20 {
      bare = model.all_adopted(model.crowded_family(edit rng, today), today)
      if model.possible_families(bare, today).is_empty() { continue }

      family = model.with_rival_searches(edit rng, bare, today)
      answer = refusal(admin().post("/cases", json.encode(family)))
      if model.disproved_event(family, today) is some(field) {
        expect answer == "contradicted at {field}"
      } else {
        expect answer == "201"
      }
    }
  })
}

// The admin's case 1 has the usual family, and then these changes. They're made in SQL, so that it
// can be a case that only an earlier version would have saved.
fn with_saved_case(changes: [Sql], migrations: [db.Step] = database.Migrations.steps, scene: fn()) {
  usual_rows: List<Sql> = [
    "insert into client_case (client_id, opened_at) values (1, now())",
    """
      insert into person values (1, 'applicant', 'Ann', '1962-04-12', 'us'),
        (1, 'dad', 'Leo', '1931-06-02', 'us'), (1, 'grandpa', 'Otto', '1899', 'arvenia')
      """,
    "insert into parentage values (1, 'applicant', 'dad', 'father'), (1, 'dad', 'grandpa', 'father')",
  ]
  test_db.run(main, migrations, inserts: usual_rows + changes, scene)
}

test "a saved case whose search contradicts an event gets no report until it's mended" {
  changes: List<Sql> = [
    "update person set born_in = 'fr' where handle = 'grandpa'",
    "insert into event values (1, 'grandpa', 'oath', 'naturalization', 'arvenia', '1890/1920')",
    """
      insert into search
      values (1, 'oath', 'grandpa', 'naturalization', 'arvenia', 'No record found', '1899/1931')
      """,
  ]
  with_saved_case(changes, () => {
    var family = with_otto_born_abroad()
    family.searches["oath"] = no_arvenian_oath("1899/1931")
    expect read_case(admin(), "/cases/1") == family
    for country in ["arvenia", "kestria"] {
      expect refusal(admin().get("/cases/1/screenings/{country}")) == contradicted_oath
    }

    expect admin().delete("/cases/1/searches/oath").status() == 204
    expect read_report(admin(), "/cases/1").outcome == :holds
  })
}

fn with_otto_born(born: Str) -> Family {
  var family = usual_family()
  family.people["grandpa"].born = span(born)
  family
}

fn answer_to(family: Family) -> Text { refusal(admin().post("/cases", json.encode(family))) }

const young_grandpa: Str = "parent_too_young at people.dad.parents.grandpa"

test "a birth parent has to be 10, on some pair of the days that are given" {
  with_server(() => {
    expect answer_to(with_otto_born("1931-06-01")) == young_grandpa
    expect answer_to(with_otto_born("1921-06-03")) == young_grandpa
    expect answer_to(with_otto_born("1932")) == "parent_not_older at people.dad.parents.grandpa"

    for (born, shown) in [("1921-06-02", "1921-06-02"), ("1921/1931", "1921/1931-06-01")] {
      report = read_report(admin(), open_case(admin(), with_otto_born(born)))
      expect report.promising[0].steps[0].date == span(shown)
    }

    var adoptive = with_otto_born("1925")
    link(edit adoptive, "dad", :father, "grandpa", adopted: "1947")
    expect answer_to(adoptive) == "201"

    // He's only 10 on days that narrowing drops, since Ann was born in 1962.
    var vague = with_otto_born("1955")
    vague.people["dad"].born = span("1931/1965")
    expect outcome_in_arvenia(vague) == :holds
  })
}

test "a saved case whose parent is too young gets no report until it's mended" {
  changes: List<Sql> = ["update person set born = '1931-06-01' where handle = 'grandpa'"]
  with_saved_case(changes, () => {
    expect read_case(admin(), "/cases/1") == with_otto_born("1931-06-01")
    expect refusal(admin().get("/cases/1/screenings/arvenia")) == young_grandpa
    expect refusal(admin().put("/cases/1/people/grandpa", arvenian("Otto", "1925")))
      == young_grandpa

    expect admin().put("/cases/1/people/grandpa", arvenian("Otto", "1899")).status() == 204
    expect read_report(admin(), "/cases/1").outcome == :holds
  })
}

test "a young parent, or a contradiction of just the narrowed days, hides no other flaw" {
  with_server(() => {
    var family = with_otto_born_abroad()
    family.people["sister"] = Person { ..family.people[applicant], born: span("1935") }
    expect answer_to(family) == "parent_too_young at people.sister.parents.dad"

    family.searches["oath"] = no_arvenian_oath("1899/1931")
    expect answer_to(family) == contradicted_oath

    var child: Handle = "grandpa"
    for at in 1..=11 {
      add_parent(edit family, child, :father, "elder-{at}", "{1899 - 20 * at}")
      child = "elder-{at}"
    }

    expect answer_to(family) == "too_many_generations at people.elder-11"

    naturalize(edit family, "sister", "ca", "1960")
    family.searches["sister"] = search_of("sister", :naturalization, "ca", "1960")
    expect answer_to(family) == "contradicted at people.sister.events.oath-ca"
  })
}

test "a screening follows the adviser's latest rules" {
  with_server(() => {
    ann = add_account("ann")
    path = open_case(ann, with_us_oath("1931"))
    expect ann.get("{path}/screenings/veldra").status() == 404
    expect read_report(ann, path, "kestria").broken[0].breaks_at?.obstacles[0].reason
      == "no_tie_to_country"

    rules: List<Rule> = [Rule { ..generous("near"), max_generations_abroad: 1 }]
    expect admin().put("/countries/arvenia", rule_set(rules)).status() == 204
    expect ann.get("{path}/screenings/arvenia").json_at("broken.0.breaks_at")
      == `{"kind":"descent","person":"applicant","parent":"dad","date":"1962-04-12","rules":["near"],`
        + `"verdict":"breaks","obstacles":[{"reason":"generation_limit","is_certain":true}],`
        + `"dates_to_confirm":[]}`
  })
}

test "a screening is the proved report for one whole rule set, even as advisers replace it" {
  with_server(() => {
    (ann, ida) = (add_account("ann"), add_account("ida", "adviser"))
    var family = small_family()
    family.people["mom"].born_in = "veldra"
    path = "{open_case(ann, family)}/screenings/veldra"
    laws: List<Rules> = [
      sample_law(),
      [generous("only")],
      [generous("early"), generous("late", "1970-01-01")],
    ]
    reports = laws.map(rules => {
      country = Country { ..veldra(), rules }
      json.encode(
        screening.screen(Ancestry(family), family.records, family.searches, country, Set.of([
          country.code,
        ]))
      )
    })

    expect admin().put("/countries/veldra", rule_set(laws[0])).status() == 204
    expect ann.get(path).body == reports[0]

    simulate(only: [], () => {
      _ = tasks.map_index(3, at => match at {
        0 => { expect reports.has(ann.get(path).body) }
        1 => {
          expect admin().put("/countries/veldra", rule_set(laws[1])).status() == 204
        }
        else => {
          expect ida.put("/countries/veldra", rule_set(laws[2])).status() == 204
        }
      })
    })

    expect reports[1..].has(ann.get(path).body)
  })
}

test "whatever fails, a case that's sent again is opened once, and whole" {
  with_server(() => {
    ann = add_account("ann").with_header("idempotency-key", "first-case")
    body = json.encode(small_family())
    simulate(() => { _ = ann.post("/cases", body) })

    expect read_case(ann, "/cases/{ann.post("/cases", body).int_at("id")}") == small_family()
    expect ann.get("/cases").int_at("items.size") == 1
  })
}

// The access test knows an id by its value, so it would take one client's case 2 for another's
// account 2.
fn with_distinct_ids(scene: fn()) {
  inserts: List<Sql> = ["alter sequence client_case_id_seq restart with 501"]
  test_db.run(main, database.Migrations.steps, inserts: inserts, scene)
}

test "each route keeps clients apart, and keeps them from the advisers' work" {
  set_time_limit(5m)
  access_test.run(
    with_distinct_ids,
    set_up_customer,
    [:shared("/countries/*")],
    read_rows: test_db.rows,
  )
}

test "no reply to another client depends on who is in a family" {
  set_time_limit(5m)
  two_worlds.run(with_server, worlds => {
    (ann, bob) = (add_account("ann"), add_account("bob"))
    own = open_case(bob, small_family())
    opened = worlds.secretly_either(
      owner: ann,
      outsiders: [bob, anonymous()],
      () => ann.post("/cases", json.encode(with_births_on_record(small_family()))),
      () => ann.post("/cases", json.encode(with_us_oath("1931"))),
    )

    // Each of these would be taken by one of her families, and refused by the other.
    hers = "/cases/{opened.int_at("id")}"
    for path in [hers, own] {
      _ = bob.put("{path}/people/twin", json.encode(small_family().people[applicant]))
      _ = bob.put("{path}/records/copy", json.encode(small_family().records["decree"]))
      _ = bob.delete("{path}/records/decree")
      _ = bob.put("{path}/searches/copy", json.encode(small_family().searches["kept"]))
      _ = bob.delete("{path}/searches/kept")
      worlds.also_get(["{path}/screenings/arvenia", "{path}/screenings/kestria"])
    }

    _ = bob.delete("{hers}/people/mom")
  })
}

test "no series of requests makes the server fail" (seed: request_search.Seed) {
  set_time_limit(5m)
  request_search.run(with_server, seed, set_up_customer, requests: 150)
}

fn set_up_customer(name: Str) -> Customer {
  client = add_account(name)
  father: Handle = "father-of-{name}"
  var family = small_family()
  add_parent(edit family, applicant, :father, father, "1950", "kestria")
  naturalize(edit family, applicant, "ca", "2015")
  family.people[applicant].name = name
  family.people[applicant].lived_in = ["us", "ca"]
  family.people[applicant].events["quit"] = Event {
    kind: :renunciation,
    country: "us",
    date: span("2016"),
  }

  for id, event in family.people[applicant].events {
    proves = event_of(applicant, id, event.kind)
    family.records[id] = Record { proves, description: "A certificate for {name}" }
    search = search_of(applicant, event.kind, event.country, "1950/1970")
    family.searches["no-{id}"] = Search { ..search, description: "A search for {name}" }
  }

  path = open_case(client, family)
  for id in ["applicant", "twin", "triplet"] {
    expect client.put("{path}/people/{id}", json.encode(family.people[applicant])).status() == 204
  }

  var half_sister = copy family.people[applicant]
  half_sister.parents.retain((id, _) => id == father)
  half_sister.events.retain((id, _) => id == "quit")
  expect client.put("{path}/people/half-sister", json.encode(half_sister)).status() == 204

  expect client.delete("{path}/people/triplet").status() == 204
  for id, record in family.records {
    expect client.put("{path}/records/{id}", json.encode(record)).status() == 204
  }

  for id, search in family.searches {
    body = json.encode(Search { ..search, person: father })
    expect client.put("{path}/searches/{id}", body).status() == 204
  }

  for part in ["records/quit", "searches/kept"] {
    expect client.delete("{path}/{part}").status() == 204
  }

  expect client.get("{path}/screenings/kestria").contains(father)
  expect admin().put("/countries/veldra", rule_set(sample_law())).status() == 204

  // The admin, this client and a colleague all come before this adviser.
  (_, adviser) = (add_account("colleague", "adviser"), add_account("adviser", "adviser"))
  adviser_id = admin().get("/accounts").int_at("items.size")
  Customer {
    people: [client],
    staff: [admin(), adviser],
    staff_only: ["/accounts/*"],
    never_changes: [
      ([client], "select * from country order by code"),
      ([client], "select * from rule order by country, name"),
      ([client], "select token_hash::text from account where name <> {name} order by id"),
      ([adviser], "select token_hash::text from account where id < {adviser_id} order by id"),
      ([client, adviser], "select id from account where role = 'adviser' order by id"),
    ],
    refused: [(client, "PUT DELETE /countries/*")],
  }
}
