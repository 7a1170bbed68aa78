// Starts the real server beside a database, on a simulated network and clock. The tests here try
// all of its routes together, and those of each feature are in src/scenes/.
import json
import sql
import server/access_test { Customer }
import server/db { Schema }
import server/request_search
import server/scenarios { anonymous }
import server/test_db
import server/two_worlds
import ./family { Event, Record, Search, applicant, event_of }
import ./names { Handle }
import ./samples { add_parent, naturalize, sample_law, search_of, span }
import ./scenes/families { small_family, with_births_on_record, with_us_oath }
import ./serving { add_account, admin, open_case, rule_set, server_keys }

with scenarios
with Keys, KeyChecks = server_keys()

pub fn with_server(scene: fn()) { test_db.run(main, database.Migrations.steps, scene) }

// The admin's case 1 has the usual family, and then these changes. They're made in SQL, so that it
// can be a case that only an earlier version would have saved.
pub fn with_saved_case(
  changes: [Sql],
  migrations: [db.Step] = database.Migrations.steps,
  scene: fn(),
) {
  usual_rows: List<Sql> = [
    "insert into client_case (client_id, opened_at) values (1, now())",
    """
      insert into person values (1, 'applicant', 'Ann', '1962-04-12', 'us'),
        (1, 'dad', 'Leo', '1931-06-02', 'us'), (1, 'grandpa', 'Otto', '1899', 'arvenia')
      """,
    "insert into parentage values (1, 'applicant', 'dad', 'father'), (1, 'dad', 'grandpa', 'father')",
  ]
  test_db.run(main, migrations, inserts: usual_rows + changes, scene)
}

// ## Every route at once

// The access test knows an id by its value, so it would take one client's case 2 for another's
// account 2.
fn with_distinct_ids(scene: fn()) {
  inserts: List<Sql> = ["alter sequence client_case_id_seq restart with 501"]
  test_db.run(main, database.Migrations.steps, inserts: inserts, scene)
}

test "each route keeps clients apart, and keeps them from the advisers' work" {
  set_time_limit(5m)
  access_test.run(
    with_distinct_ids,
    set_up_customer,
    [:shared("/countries/*")],
    read_rows: test_db.rows,
  )
}

test "no reply to another client depends on who is in a family" {
  set_time_limit(5m)
  two_worlds.run(with_server, worlds => {
    (ann, bob) = (add_account("ann"), add_account("bob"))
    own = open_case(bob, small_family())
    opened = worlds.secretly_either(
      owner: ann,
      outsiders: [bob, anonymous()],
      () => ann.post("/cases", json.encode(with_births_on_record(small_family()))),
      () => ann.post("/cases", json.encode(with_us_oath("1931"))),
    )

    // Each of these would be taken by one of her families, and refused by the other.
    hers = "/cases/{opened.int_at("id")}"
    for path in [hers, own] {
      _ = bob.put("{path}/people/twin", json.encode(small_family().people[applicant]))
      _ = bob.put("{path}/records/copy", json.encode(small_family().records["decree"]))
      _ = bob.delete("{path}/records/decree")
      _ = bob.put("{path}/searches/copy", json.encode(small_family().searches["kept"]))
      _ = bob.delete("{path}/searches/kept")
      worlds.also_get(["{path}/screenings/arvenia", "{path}/screenings/kestria"])
    }

    _ = bob.delete("{hers}/people/mom")
  })
}

test "no series of requests makes the server fail" (seed: request_search.Seed) {
  set_time_limit(5m)
  request_search.run(with_server, seed, set_up_customer, requests: 150)
}

fn set_up_customer(name: Str) -> Customer {
  client = add_account(name)
  father: Handle = "father-of-{name}"
  var family = small_family()
  add_parent(edit family, applicant, :father, father, "1950", "kestria")
  naturalize(edit family, applicant, "ca", "2015")
  family.people[applicant].name = name
  family.people[applicant].lived_in = ["us", "ca"]
  family.people[applicant].events["quit"] = Event {
    kind: :renunciation,
    country: "us",
    date: span("2016"),
  }

  for id, event in family.people[applicant].events {
    proves = event_of(applicant, id, event.kind)
    family.records[id] = Record { proves, description: "A certificate for {name}" }
    search = search_of(applicant, event.kind, event.country, "1950/1970")
    family.searches["no-{id}"] = Search { ..search, description: "A search for {name}" }
  }

  path = open_case(client, family)
  for id in ["applicant", "twin", "triplet"] {
    expect client.put("{path}/people/{id}", json.encode(family.people[applicant])).status() == 204
  }

  var half_sister = copy family.people[applicant]
  half_sister.parents.retain((id, _) => id == father)
  half_sister.events.retain((id, _) => id == "quit")
  expect client.put("{path}/people/half-sister", json.encode(half_sister)).status() == 204

  expect client.delete("{path}/people/triplet").status() == 204
  for id, record in family.records {
    expect client.put("{path}/records/{id}", json.encode(record)).status() == 204
  }

  for id, search in family.searches {
    body = json.encode(Search { ..search, person: father })
    expect client.put("{path}/searches/{id}", body).status() == 204
  }

  for part in ["records/quit", "searches/kept"] {
    expect client.delete("{path}/{part}").status() == 204
  }

  expect client.get("{path}/screenings/kestria").contains(father)
  expect admin().put("/countries/veldra", rule_set(sample_law())).status() == 204

  // The admin, this client and a colleague all come before this adviser.
  (_, adviser) = (add_account("colleague", "adviser"), add_account("adviser", "adviser"))
  adviser_id = admin().get("/accounts").int_at("items.size")
  Customer {
    people: [client],
    staff: [admin(), adviser],
    staff_only: ["/accounts/*"],
    never_changes: [
      ([client], "select * from country order by code"),
      ([client], "select * from rule order by country, name"),
      ([client], "select token_hash::text from account where name <> {name} order by id"),
      ([adviser], "select token_hash::text from account where id < {adviser_id} order by id"),
      ([client, adviser], "select id from account where role = 'adviser' order by id"),
    ],
    refused: [(client, "PUT DELETE /countries/*")],
  }
}
