import keys
import server/scenarios { anonymous }
import ./scenes { owner, test_keys, with_server }

with scenarios
with Keys, keys.KeyChecks = test_keys()

test "only owners hand out tokens, and a new token ends the last one" {
  with_server(() => {
    ann = scenes.add_account("ann", "worker")
    expect ann.get("/plots").status() == 200 and anonymous().get("/plots").status() == 401
    expect ann.post("/accounts", `{"name":"ann","role":"owner"}`).status() == 403
    expect ann.post("/accounts/2/token", "").status() == 403
    expect owner().post("/accounts/2/token", "").status() == 201
    expect ann.get("/plots").status() == 401
  })
}

test "an owner finds someone who has left, and shuts them out" {
  with_server(() => {
    ann = scenes.add_account("ann", "adviser")
    expect ann.get("/accounts").status() == 403
    expect owner().get("/accounts").json_at("items.1") == `{"id":2,"name":"ann","role":"adviser"}`
    expect owner().delete("/accounts/2/token").status() == 204
    expect ann.get("/plots").status() == 401
  })
}
