// The births that a report lists as being on file in other cases.
import json
import keys
import tasks
import server/scenarios
import ../family { Family, applicant, event_of }
import ../main { with_server }
import ../samples { add_parent, naturalize, only_applicant, span }
import ../serving { add_account, admin, on_file, open_case, read_report, server_keys }
import ./families { birth_record, usual_family }

with scenarios
with Keys, KeyChecks = server_keys()

// Ann's cousin Eva has Otto's birth on record, under another handle.
fn cousins_family() -> Family {
  var family = only_applicant("1965")
  add_parent(edit family, applicant, :father, "papa", "1934")
  add_parent(edit family, "papa", :father, "opa", "1899-03-04", "arvenia")
  family.people[applicant].name = "Eva"
  family.people["papa"].name = "Max"
  family.people["opa"].name = "Otto"
  family.records["opa"] = birth_record("opa")
  family
}

fn grandpa_in(cases: [Int]) -> Text { `[{"person":"grandpa","cases":` + json.encode(cases) + "}]" }

test "a birth that's on record in another case is listed, and is still needed" {
  with_server(() => {
    ann = add_account("ann")
    path = open_case(ann, usual_family())
    before = read_report(ann, path)
    expect on_file(ann, path) == "[]" and before.documents_needed.size == 3

    cousins = open_case(ann, cousins_family())
    expect on_file(ann, path) == grandpa_in([2]) and on_file(ann, cousins) == "[]"
    expect read_report(ann, path) == before
  })
}

test "it takes a birth record of the same name, birthplace and day, but no link to an applicant" {
  with_server(() => {
    ann = add_account("ann")
    path = open_case(ann, usual_family())
    var others = List.filled(7, cousins_family())
    others[0].people["opa"].born = span("1899-12-31/1902")
    others[1].people["papa"].parents = Map()

    others[2].people["opa"].name = "otto"
    others[3].people["opa"].born_in = "us"
    others[4].people["opa"].born = span("1900/1902")
    naturalize(edit others[5], "opa", "us", "1940")
    others[5].records["opa"].proves = event_of("opa", "oath-us", :naturalization)
    others[6].records["opa"] = birth_record("papa")
    for family in others { _ = open_case(ann, family) }

    expect on_file(ann, path) == grandpa_in([2, 3])
  })
}

test "birth dates are matched as they were given, and names whatever is in them" {
  with_server(() => {
    // Narrowing leaves his birth no later than 1931.
    var family = usual_family(), other = cousins_family()
    family.people["grandpa"].born = span("1899/1950")
    other.people["opa"].born = span("1933/1999")
    other.people["papa"].born = span("1945")
    names: List<Text> = ["Otto", "NULL", ` {"Ötto\", '%'} `]
    for at, name in names {
      family.people["grandpa"].name = name
      other.people["opa"].name = name
      _ = open_case(admin(), other)
      expect on_file(admin(), open_case(admin(), family)) == grandpa_in([2 * at + 1])
    }
  })
}

test "a birth is listed only while it's on record there, and needed here" {
  with_server(() => {
    ann = add_account("ann")
    var family = usual_family()
    (path, cousins) = (open_case(ann, family), open_case(ann, cousins_family()))
    expect on_file(ann, path) == grandpa_in([2])

    naturalize(edit family, "grandpa", "us", "1920")
    reply = match each(0..5) {
      0 => ann.delete("{cousins}/records/opa")
      1 => ann.delete("{cousins}/people/opa")
      2 => ann.delete(cousins)
      3 => ann.put("{path}/records/otto", json.encode(birth_record("grandpa")))
      else => ann.put("{path}/people/grandpa", json.encode(family.people["grandpa"]))
    }

    expect reply.status() == 204 and on_file(ann, path) == "[]"
  })
}

test "each birth lists the lowest five of the cases that the caller can read" {
  with_server(() => {
    (ann, bob) = (add_account("ann"), add_account("bob"))
    var family = usual_family()
    path = open_case(ann, family)
    family.records["leo"] = birth_record("dad")
    for id in ["otto", "copy"] { family.records[id] = birth_record("grandpa") }
    for _ in 0..7 { _ = open_case(ann, family) }

    expect on_file(ann, path)
      == `[{"person":"dad","cases":[2,3,4,5,6]},{"person":"grandpa","cases":[2,3,4,5,6]}]`

    _ = open_case(bob, cousins_family())
    expect on_file(bob, open_case(bob, usual_family())) == grandpa_in([9])
  })
}

test "an adviser is told what another client has on file, and a client isn't" {
  with_server(() => {
    (ann, eva) = (add_account("ann"), add_account("eva"))
    (path, _) = (open_case(ann, usual_family()), open_case(eva, cousins_family()))
    expect on_file(add_account("ida", "adviser"), path) == grandpa_in([2])
    expect on_file(ann, path) == "[]"
  })
}

test "a namesake's record in the same case isn't on file elsewhere" {
  with_server(() => {
    ann = add_account("ann")
    var family = usual_family()
    family.people["twin"] = family.people["grandpa"]
    family.records["twin"] = birth_record("twin")
    path = open_case(ann, family)
    expect on_file(ann, path) == "[]" and on_file(admin(), path) == "[]"
  })
}

test "a case that's corrected during a screening isn't listed for a record that it never had" {
  with_server(() => {
    (ann, eva) = (add_account("ann"), add_account("eva"))
    var family = cousins_family()
    otto = json.encode(family.people["opa"])
    family.people["opa"].name = "Udo"
    (path, cousins) = (open_case(ann, usual_family()), open_case(eva, family))
    simulate(only: [], () => {
      _ = tasks.map_index(2, at => if at == 0 {
        expect on_file(admin(), path) == "[]"
      } else {
        expect eva.delete("{cousins}/records/opa").status() == 204
        expect eva.put("{cousins}/people/opa", otto).status() == 204
      })
    })
  })
}
