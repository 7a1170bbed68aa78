// Opening, reading, changing and deleting a case.
import json
import keys
import server/scenarios { kill, start }
import server/test_db
import ../family { Event, Record, event_of }
import ../main { with_server }
import ../samples { naturalize, only_applicant, search_of, span }
import ../serving { add_account, admin, open_case, read_case, read_report, refusal, server_keys }
import ./families { ready_family, small_family }

with scenarios
with Keys, KeyChecks = server_keys()

test "a case outlasts a restart, and leaves nothing behind when it's deleted" {
  with_server(() => {
    ann = add_account("ann")
    path = open_case(ann, small_family())
    kill()
    start([])
    expect read_case(ann, path) == small_family()

    expect ann.delete(path).status() == 204
    expect ann.get(path).status() == 404
    expect test_db.rows("select handle from person").is_empty()
    expect test_db.rows("select handle from search").is_empty()
  })
}

test "an account's cases stop at the quota" {
  with_server(() => {
    ann = add_account("ann")
    body = json.encode(only_applicant("1990"))
    for _ in 0..100 { expect ann.post("/cases", body).status() == 201 }

    expect ann.post("/cases", body).text_at("code") == "too_many_cases"
  })
}

test "whatever fails, a case that's sent again is opened once, and whole" {
  with_server(() => {
    ann = add_account("ann").with_header("idempotency-key", "first-case")
    body = json.encode(small_family())
    simulate(() => { _ = ann.post("/cases", body) })

    expect read_case(ann, "/cases/{ann.post("/cases", body).int_at("id")}") == small_family()
    expect ann.get("/cases").int_at("items.size") == 1
  })
}

// ## Who may read and change a case

test "an adviser can read a client's case, and another client can't" {
  with_server(() => {
    (ann, bob) = (add_account("ann"), add_account("bob"))
    path = open_case(ann, small_family())
    expect read_case(admin(), path) == small_family()
    expect [ann, admin(), bob].map(user => user.get("/cases").int_at("items.size")) == [1, 1, 0]
    expect bob.get(path).status() == 404
    expect bob.delete(path).status() == 404 and admin().delete(path).status() == 404
  })
}

test "neither an adviser nor another client changes any part of a case" {
  with_server(() => {
    (ann, family) = (add_account("ann"), small_family())
    path = open_case(ann, family)
    for other in [add_account("bob"), add_account("ida", "adviser"), admin()] {
      replies = [
        other.put("{path}/people/aunt", json.encode(family.people["mom"])),
        other.put("{path}/records/copy", json.encode(family.records["decree"])),
        other.put("{path}/searches/copy", json.encode(family.searches["kept"])),
        other.delete("{path}/searches/kept"),
        other.delete("{path}/records/decree"),
        other.delete("{path}/people/mom"),
      ]
      expect replies.all(reply => reply.status() == 404)
    }

    expect read_case(ann, path) == family
  })
}

// ## Changes

test "a case is built and corrected one person, record or search at a time" {
  with_server(() => {
    (ann, wanted) = (add_account("ann"), small_family())
    path = open_case(ann, only_applicant("1990"))
    for id in ["mom", "applicant"] {
      expect ann.put("{path}/people/{id}", json.encode(wanted.people[id])).status() == 204
    }

    expect ann.put("{path}/records/decree", json.encode(wanted.records["decree"])).status() == 204
    expect ann.put("{path}/searches/kept", json.encode(wanted.searches["kept"])).status() == 204
    expect read_case(ann, path) == wanted

    // Correcting a person keeps their children, their records and their searches.
    var corrected = copy wanted
    corrected.people["mom"].born = span("1959-09-09")
    naturalize(edit corrected, "mom", "us", "1986")
    expect ann.put("{path}/people/mom", json.encode(corrected.people["mom"])).status() == 204
    expect read_case(ann, path) == corrected

    expect ann.delete("{path}/records/decree").status() == 204
    expect ann.delete("{path}/records/decree").status() == 404
    expect read_case(ann, path).records.is_empty()

    longer = search_of("mom", :renunciation, "kestria", "1950/1990")
    expect ann.put("{path}/searches/kept", json.encode(longer)).status() == 204
    expect read_case(ann, path).searches.values() == [longer]
    expect ann.delete("{path}/searches/kept").status() == 204
    expect ann.delete("{path}/searches/kept").status() == 404
    expect read_case(ann, path).searches.is_empty()
  })
}

test "putting a person drops an event that's left out, unless a record proves it" {
  with_server(() => {
    ann = add_account("ann")
    var otto = copy ready_family().people["grandpa"]
    path = open_case(ann, ready_family())
    otto.events["oath"] = Event { kind: :naturalization, country: "canada", date: span("1940") }
    oath = event_of("grandpa", "oath", :naturalization)
    expect ann.put("{path}/people/grandpa", json.encode(otto)).status() == 204
    expect read_report(ann, path).documents_needed == [oath]

    without_oath = `{"name":"Otto","born":"1899","born_in":"arvenia"}`
    expect ann.put("{path}/people/grandpa", without_oath).status() == 204
    expect read_case(ann, path) == ready_family() and read_report(ann, path).ready

    paper = Record { proves: oath, description: "Certificate of naturalization" }
    expect ann.put("{path}/people/grandpa", json.encode(otto)).status() == 204
    expect ann.put("{path}/records/paper", json.encode(paper)).status() == 204
    expect refusal(ann.put("{path}/people/grandpa", without_oath))
      == "unknown_fact at records.paper"
  })
}

test "deleting a person takes their links, records and searches along" {
  with_server(() => {
    ann = add_account("ann")
    path = open_case(ann, small_family())
    expect ann.delete("{path}/people/mom").status() == 204
    expect ann.delete("{path}/people/mom").status() == 404
    expect read_case(ann, path) == only_applicant("1990-05-01")
  })
}

test "a change to one case leaves its owner's others alone" {
  with_server(() => {
    ann = add_account("ann")
    (changed, kept) = (open_case(ann, small_family()), open_case(ann, small_family()))
    expect ann.delete("{changed}/people/mom").status() == 204
    expect read_case(ann, changed) == only_applicant("1990-05-01")
    expect read_case(ann, kept) == small_family()
  })
}
