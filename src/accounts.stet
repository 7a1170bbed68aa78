// Advisers add accounts, and hand out their tokens.
import json { Json }
import sql { Row }
import server/auth
import server/db { Tx }
import server/http
import server/owned
import server/row
import server/verbs { Verbs }
import ./access { Admin, Adviser, Role }
import ./names { Name }

pub fn add_routes(edit router: http.Router<Text>) {
  router.change("POST /accounts", add_account)
  router.read("GET /accounts", list_accounts)
  router.change("POST /accounts/:id/token", replace_token, key: :ignored)
}

data NewAccount is Json { name: Name, role: Role }

// Only the token's hash is stored, so this reply is the one time that it's shown.
fn add_account(adviser: Adviser, edit tx: Tx, new: NewAccount) -> http.Response {
  token = auth.new_token()
  id = row.required(tx.execute_one<Int>("""
    insert into {access.accounts(adviser)} (name, role, token_hash)
    values ({new.name}, {new.role}, {token.hash}) returning id
    """))
  http.json(201, json.object().put("id", id).finish()).with_token("token", token)
}

data Account is Json, Row { id: Int, name: Name, role: Role }

fn list_accounts(adviser: Adviser, paging: owned.Wanted<100>) -> db.Page<Account> {
  db.page<Account>(access.accounts(adviser), "id", paging.page())
}

// For a token that's been lost or leaked. The admin's isn't stored, so it can't be replaced here.
fn replace_token(admin: Admin, edit tx: Tx, id: Int) -> http.Response {
  token = auth.new_token()
  tx.must_change("""
    update {access.accounts(admin.adviser)} set token_hash = {token.hash}
    where id = {id} and token_hash is not null
    """)
  http.json_with_token(201, "token", token)
}
