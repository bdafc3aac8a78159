// Tests of the whole service, with every route tried by every role.
import json
import keys
import server/access_test { Customer }
import server/request_search
import server/scenarios
import server/test_db
import ./scenes { owner, test_keys, with_server }

with scenarios
with Keys, keys.KeyChecks = test_keys()

// Adds some ground, advice and history, with a request that works for each route.
fn set_up_family(name: Str) -> Customer {
  (head, worker, adviser) = (
    scenes.add_account("{name} senior", "owner"),
    scenes.add_account(name, "worker"),
    scenes.add_account("{name}'s adviser", "adviser"),
  )
  (crop, spray) = ("{name}-wheat", "{name}-spray")
  crop_id = adviser.post("/crops", json.object().put("name", crop).finish()).int_at("id")
  _ = scenes.give_season(adviser, crop_id, 20)
  _ = worker.post("/treatments", json.object().put("name", spray).finish())
  _ = scenes.advise(adviser, spray, crop, 30)
  _ = scenes.advise(adviser, crop, crop, 10, "harvest")

  // This plot is left off the map, so that there's room for another field.
  spare_id = scenes.add_plot("{name}'s spare", "1").int_at("id")
  _ = scenes.set_acres(head, spare_id, "1.5")
  _ = scenes.redraw("2020-01-01", [scenes.draw(name, [spare_id], "2020-01-01").int_at("id")], [])

  plot_ids = ["north", "south"].map(side => scenes.add_plot("{name}'s {side}", "2.5").int_at("id"))
  whole_id = scenes.draw(name, plot_ids, "2020-01-01").int_at("id")
  split = scenes.redraw("2022-01-01", [whole_id], plot_ids.map(id => (name, [id])))
  half_ids = [split.int_at("fields.0.id"), split.int_at("fields.1.id")]
  field_id = scenes.redraw("2024-01-01", half_ids, [(name, plot_ids)]).int_at("fields.0.id")
  spraying_id = scenes.treat(worker, field_id, spray, "2026-06-01").int_at("id")
  _ = scenes.void(head, spraying_id)
  _ = scenes.restore(head, spraying_id)
  _ = scenes.void(head, scenes.plant(worker, field_id, crop, "2026-04-01").int_at("id"))
  planting_id = scenes.plant(worker, field_id, crop, "2026-04-02").int_at("id")
  _ = scenes.void(head, scenes.harvest(worker, field_id, planting_id, "2026-05-01").int_at("id"))
  _ = scenes.ask(plot_ids, crop, "2027-04-15")
  _ = worker.get("/fields/{field_id}/readiness?crop={crop}&date=2027-04-15")
  _ = worker.get("/approvals/{scenes.approve(worker, field_id, crop, "2027-04-15").int_at("id")}")
  approval_id = scenes.approve(worker, field_id, crop, "2027-03-03").int_at("id")
  _ = scenes.void(
    head,
    scenes.plant(worker, field_id, crop, "2027-03-01", approval_id).int_at("id"),
  )

  // A list needs two items to have a second page.
  _ = adviser.post("/crops", json.object().put("name", "{name}-lentils").finish())
  _ = worker.post("/treatments", json.object().put("name", "{name}-lime").finish())
  for path in ["/crops", "/treatments", "/events"] {
    next = worker.get("{path}?limit=1").text_at("next")
    expect worker.get("{path}?after={next}").status() == 200
  }

  // Nothing names these, so they can be removed.
  for path in ["/crops", "/treatments"] {
    id = adviser.post(path, json.object().put("name", "{name}-slip").finish()).int_at("id")
    expect adviser.delete("{path}/{id}").status() == 204
  }

  Customer {
    people: [head, adviser, worker],
    never_changes: [
      ([head, worker], "select * from waiting_period"),
      ([head, worker], "select * from crop_season"),
      ([head, worker], "select * from subject where kind = 'crop'"),
      ([adviser], "select * from event"),
      ([adviser, worker], "select * from event_void"),
      ([adviser, worker], "select * from event_restore"),
      ([adviser, worker], "select id, name, role, token_hash::text from account"),
      ([adviser, worker], "select * from plot"),
      ([adviser, worker], "select * from field"),
    ],
    refused: [(head, "DELETE /treatments/:id"), (worker, "DELETE /treatments/:id")],
  }
}

test "no route lets a role change what isn't its own" {
  set_time_limit(5m)
  access_test.run(with_server, set_up_family, [:shared("/*")], read_rows: test_db.rows)
}

test "no request causes a panic or a 500" (seed: request_search.Seed) {
  set_time_limit(5m)
  request_search.run(with_server, seed, set_up_family)
}
