import keys
import tasks
import server/scenarios { Reply, TestClient, anonymous, wait }
import server/test_db
import ./scenes { owner, test_keys, with_server }

with scenarios
with Keys, keys.KeyChecks = test_keys()

test "only owners hand out tokens, and a new token ends the last one" {
  with_server(() => {
    ann = scenes.add_account("ann", "worker")
    expect ann.get("/plots").status() == 200 and anonymous().get("/plots").status() == 401
    expect ann.post("/accounts", `{"name":"ann","role":"owner"}`).status() == 403
    expect ann.post("/accounts/2/token", "").status() == 403
    expect owner().post("/accounts/2/token", "").status() == 201
    expect ann.get("/plots").status() == 401
  })
}

test "an owner finds someone who has left, and shuts them out" {
  with_server(() => {
    ann = scenes.add_account("ann", "adviser")
    expect ann.get("/accounts").status() == 403
    expect owner().get("/accounts").json_at("items.1") == `{"id":2,"name":"ann","role":"adviser"}`
    expect owner().delete("/accounts/2/token").status() == 204
    expect ann.get("/plots").status() == 401
  })
}

// Sends a request whose body takes half a second, and has the admin act in the meantime. Returns
// the status of each.
fn overtake(client: TestClient, method: Str, path: Str, by_admin: fn() -> Reply) -> (Int, Int) {
  (admin_status, status) = tasks.all(
    () => {
      wait(100ms)
      by_admin().status()
    },
    () => client.with_slow_body(500ms).call(method, path, `{  }`).status(),
  )
  (status, admin_status)
}

test "an owner who is shut out can't get back in by a request that was on its way" {
  with_server(() => {
    ann = scenes.add_account("ann", "owner")
    path = "/accounts/2/token"
    expect overtake(ann, "POST", path, () => owner().delete(path)) == (401, 204)
  })
}

test "no route that writes accepts a token that ended while the request was on its way" {
  ending = each("DELETE", "POST")
  with_server(() => {
    var id = 1, let_in = List<Text>()
    for (method, pattern) in scenarios.served_routes() {
      if method == "GET" or pattern == "/readiness" { continue }
      is_advice =
        ["/crops", "/treatments/", "/waiting-periods"].any(path => pattern.starts_with(path))
      client = scenes.add_account("ann", if is_advice { "adviser" } else { "owner" })
      id += 1
      (status, _) = overtake(
        client,
        method,
        pattern.replace(":id", "{id}"),
        () => owner().call(ending, "/accounts/{id}/token", ""),
      )
      if status != 401 { let_in.push("{method} {pattern}") }
    }

    expect id > 1
    expect let_in == []
  })
}

test "nobody is told that the admin's token has ended, since it's a setting" {
  with_server(() => {
    ann = scenes.add_account("ann", "owner")
    refused = ann.delete("/accounts/1/token")
    expect refused.status() == 409 and refused.contains("ADMIN_TOKEN")
  })
}

test "a token stops working exactly when a request to end or replace it succeeds" {
  (method, id) = (each("DELETE", "POST"), each(1..=4))
  with_server(() => {
    roles = ["owner", "adviser", "worker"]
    holders = [owner()] + roles.map(role => scenes.add_account(role, role))
    has_ended = owner().call(method, "/accounts/{id}/token", "").status() < 300
    for at, holder in holders {
      expect holder.get("/plots").status() == if has_ended and at + 1 == id { 401 } else { 200 }
    }
  })
}

test "a second token that an older build gave the admin is ended, and nobody else's" {
  inserts: [Sql] = [
    "update account set token_hash = 'a'",
    "insert into account (name, role, token_hash) values ('ann', 'owner', 'b')",
  ]
  scenes.with_database_from(:before_admin_was_fixed, inserts, () => {
    expect test_db.rows("select name from account where token_hash is not null") == [["ann"]]
    expect owner().get("/plots").status() == 200
  })
}
