import keys
import tasks
import server/scenarios
import ./scenes { broken_rule, owner, plant, refusal, test_keys, with_farm }

with scenarios
with Keys, keys.KeyChecks = test_keys()

test "only an owner voids an event, and it stays on file" {
  with_farm(:home_and_hill, farm => {
    _ = plant(farm.worker, 1, "wheat", "2026-04-01")
    expect scenes.void(farm.worker, 1).status() == 403
    expect scenes.void(owner(), 1).status() == 200
    expect refusal(scenes.void(owner(), 1)) == "409 already_void"
    expect owner().get("/events").text_at("items.0.void_reason") == "wrong field"
  })
}

test "of two voids of an event at once, one is kept" {
  with_farm(:home_and_hill, farm => {
    _ = plant(farm.worker, 1, "wheat", "2026-04-01")
    statuses = simulate(only: [], () => tasks.map_index(2, _ => scenes.void(owner(), 1).status()))
    expect statuses.sorted() == [200, 409]
  })
}

test "the database keeps who voided an event, and why" {
  with_farm(:home_and_hill, farm => {
    _ = plant(farm.worker, 1, "wheat", "2026-04-01")
    _ = scenes.void(owner(), 1)
    expect broken_rule("update event_void set voided_by = 2") == "void_never_changes"
    expect broken_rule("delete from event_void") == "void_is_kept"
  })
}
