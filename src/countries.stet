// Advisers enter each country's rules, and anyone who's signed in can read them.
import error
import json { Json }
import sql { Row }
import server/db { Tx }
import server/http { SignedIn }
import server/owned
import server/verbs { Verbs }
import ./access { Adviser, Identity }
import ./law { Country, Rule, Rules }
import ./names { Handle, Name }

pub fn add_routes(edit router: http.Router<Identity>) {
  router.read("GET /countries", list_countries)
  router.query("GET /countries/:code", show_country)
  router.change("PUT /countries/:code", put_country)
  router.change("DELETE /countries/:code", delete_country)
}

pub data CountryRow is Json, Row { code: Handle, name: Name }
pub data RuleRow is Row { country: Handle, rule: Rule }

pub fn find(edit tx: Tx, code: Handle) -> Country? {
  name = try tx.one<Name>("select name from {access.all_countries()} where code = {code}")
  rows = tx.all<RuleRow>(
    "select * from {access.all_rules()} where country = {code} order by starts_on nulls first"
  )

  Country { code, name, rules: rows.map(row => row.rule) }
}

pub fn entered_among(edit tx: Tx, places: [Handle]) -> Set<Handle> {
  Set.of(tx.all<Handle>("select code from {access.all_countries()} where code = any({places})"))
}

fn list_countries(_: SignedIn<Identity>, paging: owned.Wanted<100>) -> db.Page<CountryRow> {
  db.page<CountryRow>(access.all_countries(), "code", paging.page())
}

fn show_country(_: SignedIn<Identity>, edit tx: Tx, code: Handle) -> Country {
  error.found(find(edit tx, code))
}

data RuleSet is Json { name: Name, rules: Rules }

// The rules are replaced all together, so no screening sees a gap between them.
fn put_country(adviser: Adviser, edit tx: Tx, code: Handle, given: RuleSet) {
  tx.execute("""
    insert into {access.editable_countries(adviser)} (code, name) values ({code}, {given.name})
    on conflict (code) do update set name = excluded.name
    """)

  rules = access.editable_rules(adviser)
  tx.execute("delete from {rules} where country = {code}")
  _ = tx.insert_all(rules, given.rules.map(rule => RuleRow { country: code, rule }))
}

fn delete_country(adviser: Adviser, edit tx: Tx, code: Handle) {
  tx.must_change("delete from {access.editable_countries(adviser)} where code = {code}")
}
