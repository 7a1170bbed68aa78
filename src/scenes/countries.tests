// Entering, replacing and deleting a country's rules.
import json
import keys
import server/scenarios
import ../law { Country }
import ../main { with_server }
import ../samples { generous, sample_law, veldra }
import ../serving { add_account, admin, open_case, read_case, read_report, rule_set, server_keys }
import ./families { usual_family }

with scenarios
with Keys, KeyChecks = server_keys()

test "the sample countries are there from the start" {
  with_server(() => {
    ann = add_account("ann")
    expect ann.get("/countries").int_at("items.size") == 3
    for code in ["arvenia", "kestria", "tolmark"] {
      expect ann.get("/countries/{code}").text_at("code") == code
    }

    expect ann.get("/countries/arvenia").text_at("rules.1.starts_on") == "1948-01-01"
  })
}

test "only an adviser enters, replaces and deletes a country's rules" {
  with_server(() => {
    ann = add_account("ann")
    expect ann.put("/countries/veldra", rule_set(sample_law())).status() == 403
    expect admin().put("/countries/veldra", rule_set(sample_law())).status() == 204
    expect json.decode<Country>(ann.get("/countries/veldra").body) == veldra()

    expect admin().put("/countries/veldra", rule_set([generous("only")])).status() == 204
    expect ann.get("/countries/veldra").json_at("rules") == json.encode([generous("only")])

    expect ann.delete("/countries/veldra").status() == 403
    expect admin().delete("/countries/veldra").status() == 204
    expect ann.get("/countries/veldra").status() == 404
  })
}

test "rules that leave some days uncovered are refused" {
  with_server(() => {
    reply = admin().put("/countries/veldra", rule_set([generous("late", "1948-01-01")]))
    expect reply.status() == 400 and reply.text_at("field") == "rules"
  })
}

test "deleting a country leaves its cases alone, and entering it again brings back their reports" {
  with_server(() => {
    (ann, ida) = (add_account("ann"), add_account("ida", "adviser"))
    path = open_case(ann, usual_family())
    report = ann.get("{path}/screenings/arvenia").body
    rules = json.decode<Country>(ida.get("/countries/arvenia").body).rules

    expect ida.delete("/countries/arvenia").status() == 204
    expect read_case(ann, path) == usual_family()
    expect ann.get("{path}/screenings/arvenia").status() == 404
    expect read_report(ann, path, "kestria").places_without_rules == ["arvenia", "us"]

    expect ida.put("/countries/arvenia", rule_set(rules)).status() == 204
    expect ann.get("{path}/screenings/arvenia").body == report
  })
}
