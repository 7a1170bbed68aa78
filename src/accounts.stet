// An adviser hands out an account's first token. Only its holder and the admin can get another.
import error
import json { Json }
import sql { Row }
import server/auth
import server/db { Tx }
import server/http { SignedIn }
import server/owned
import server/row
import server/verbs { Verbs }
import ./access { Admin, Adviser, Identity, Role }
import ./names { Name }

pub fn add_routes(edit router: http.Router<Identity>) {
  router.change("POST /accounts", add_account)
  router.read("GET /accounts", list_accounts)
  router.change("POST /accounts/:id/token", replace_token, key: :ignored)
  router.change("POST /token", replace_own_token, key: :ignored)
}

data NewAccount is Json { name: Name, role: Role }

// Only the token's hash is stored, so this reply is the one time that it's shown.
fn add_account(adviser: Adviser, edit tx: Tx, new: NewAccount) -> http.Response {
  if not access.may_add(adviser, new.role) { fail error.forbidden() }

  token = auth.new_token()
  id = row.required(tx.execute_one<Int>("""
    insert into {access.accounts(adviser)} (name, role, token_hash)
    values ({new.name}, {new.role}, {token.hash}) returning id
    """))
  http.json(201, json.object().put("id", id).finish()).with_token("token", token)
}

data Account is Json, Row { id: Int, name: Name, role: Role }

fn list_accounts(adviser: Adviser, paging: owned.Wanted<100>) -> db.Page<Account> {
  db.page<Account>(access.accounts(adviser), "id", paging.page())
}

// For a token that's been lost or leaked. The admin's isn't stored, so it can't be replaced here.
fn replace_token(admin: Admin, edit tx: Tx, id: Int) -> http.Response {
  token = auth.new_token()
  tx.must_change("""
    update {access.accounts(admin.adviser)} set token_hash = {token.hash}
    where id = {id} and token_hash is not null
    """)
  http.json_with_token(201, "token", token)
}

// Signing in comes before the transaction, so the token may have been replaced since. If this went
// by the account alone, a late request with the old token would take the account back.
fn replace_own_token(user: SignedIn<Identity>, edit tx: Tx) -> http.Response {
  used = user.id.token_hash else fail error.forbidden()  // The admin's token is a setting.
  token = auth.new_token()
  _ = tx.execute_one<Int>("""
    update {access.own_account(user)} set token_hash = {token.hash}
    where token_hash = {used} returning id
    """)
    else fail error.new(401, "this token has been replaced")
  http.json_with_token(201, "token", token)
}
