// Who may add an account, and who may replace a token.
import keys
import tasks
import server/scenarios { TestClient, anonymous }
import ../main { with_server }
import ../serving { add_account, admin, open_case, read_case, server_keys, with_token }
import ./families { small_family }

with scenarios
with Keys, KeyChecks = server_keys()

test "only an adviser adds accounts" {
  with_server(() => {
    body = each(`{"name":"eve","role":"client"}`, `{"name":"eve","role":"adviser"}`)
    expect anonymous().post("/accounts", body).status() == 401
    expect add_account("ann").post("/accounts", body).status() == 403
    expect admin().post("/accounts", body).status() == 201
  })
}

test "an adviser adds clients, but only the admin adds an adviser" {
  with_server(() => {
    adviser = add_account(each("ida", "admin"), "adviser")
    expect adviser.post("/accounts", `{"name":"ann","role":"client"}`).status() == 201

    (before, spare) = (admin().get("/accounts").body, `{"name":"spare","role":"adviser"}`)
    expect adviser.post("/accounts", spare).status() == 403
    expect admin().get("/accounts").body == before
    expect admin().post("/accounts", spare).status() == 201
  })
}

// ## Tokens

test "a new token takes the place of the old one" {
  with_server(() => {
    ann = add_account("ann")
    id = admin().get("/accounts").int_at("items.1.id")
    renewed = with_token("ann", admin().post("/accounts/{id}/token", "").text_at("token"))
    expect ann.get("/cases").status() == 401 and renewed.get("/cases").status() == 200
    expect admin().post("/accounts/1/token", "").status() == 404
  })
}

test "a token is replaced again, even if the request repeats an idempotency key" {
  with_server(() => {
    _ = add_account("ann")
    repeating = admin().with_header("idempotency-key", "replace-ann")
    replies = List.filled_by(2, _ => repeating.post("/accounts/2/token", ""))
    expect replies.map(reply => reply.status()) == [201, 201]
    expect replies.map(reply => with_token("ann", reply.text_at("token")).get("/cases").status())
      == [401, 200]
  })
}

test "only the admin replaces a token by its account's number" {
  with_server(() => {
    ann = add_account("ann")
    (ida, joe) = (add_account("ida", "adviser"), add_account("joe", "adviser"))
    path = open_case(ann, small_family())
    for user in [ida, ann] {
      for id in ["2", "4", "3", "1", "9999", "nobody"] {
        expect user.post("/accounts/{id}/token", "").status() == 403
      }
    }

    expect [ann, ida, joe, admin()].all(user => user.get(path).status() == 200)

    reply = admin().post("/accounts/2/token", "")
    expect reply.status() == 201 and ann.get(path).status() == 401
    expect read_case(with_token("ann", reply.text_at("token")), path) == small_family()
  })
}

test "a client who replaces her token shuts out the adviser who added her" {
  with_server(() => {
    ida = add_account("ida", "adviser").with_header("idempotency-key", "add-ann")
    body = `{"name":"ann","role":"client"}`
    first = with_token("first", ida.post("/accounts", body).text_at("token"))
    path = open_case(first, small_family())
    ann = with_new_token(first)
    expect first.delete(path).status() == 401 and first.post("/token", "").status() == 401
    expect ida.post("/accounts", body).status() == 409
    expect read_case(ann, path) == small_family()
    expect read_case(with_new_token(ann), path) == small_family()
  })
}

fn with_new_token(user: TestClient) -> TestClient {
  reply = user.post("/token", "")
  expect reply.status() == 201
  with_token(user.name, reply.text_at("token"))
}

test "an adviser replaces their own token too, but the admin and a stranger can't" {
  with_server(() => {
    expect with_new_token(add_account("ida", "adviser")).get("/accounts").status() == 200
    expect admin().post("/token", "").status() == 403
    expect anonymous().post("/token", "").status() == 401
  })
}

test "a token is good for one replacement, even if ten are asked for at once" {
  with_server(() => {
    ann = add_account("ann")
    replies = simulate(only: [], () => tasks.map_index(10, _ => ann.post("/token", "")))
      .sorted_by(reply => reply.status())
    expect replies[0].status() == 201 and replies[1..].all(reply => reply.status() == 401)
    expect with_token("ann", replies[0].text_at("token")).get("/cases").status() == 200
  })
}

test "the admin's replacement shuts out a thief who is replacing the same token" {
  with_server(() => {
    thief = add_account("ann")
    replies = simulate(only: [], () => tasks.map_index(2, at => if at == 0 {
      admin().post("/accounts/2/token", "")
    } else {
      thief.post("/token", "")
    }))

    expect with_token("ann", replies[0].text_at("token")).get("/cases").status() == 200
    expect replies[1].status() == 401
      or with_token("thief", replies[1].text_at("token")).get("/cases").status() == 401
  })
}

test "a request that's held open with the old token can't take the account back" {
  with_server(() => {
    first = add_account("ann")
    replies = tasks.map_index(2, at => if at == 0 {
      first.with_slow_body(2s).post("/token", `{"padding":"to send slowly"}`)
    } else {
      scenarios.wait(1s)
      first.post("/token", "")
    })

    expect replies.map(reply => reply.status()) == [401, 201]
    expect with_token("ann", replies[1].text_at("token")).get("/cases").status() == 200
  })
}

test "a slow body doesn't keep a replaced token alive" {
  with_server(() => {
    ida = add_account("ida", "adviser").with_slow_body(20s)
    body = `{"name":"eve","role":"client"}`
    expect ida.post("/accounts", body).status() == 201

    _ = tasks.map_index(2, at => if at == 0 {
      expect ida.post("/accounts", body).status() == 503
    } else {
      scenarios.wait(1s)
      expect admin().post("/accounts/2/token", "").status() == 201
    })

    expect admin().get("/accounts").int_at("items.size") == 3
  })
}
