import keys
import server/scenarios { wait }
import ./scenes { broken_rule, listed_events, owner, plant, refusal, test_keys, treat, with_farm }

with scenarios
with Keys, keys.KeyChecks = test_keys()

test "a plot's history runs through every field that it has been in" {
  with_farm(:home_and_hill, farm => {
    _ = scenes.redraw("2026-01-01", [1, 2], [("West", [1, 3]), ("East", [2, 4])])
    _ = treat(farm.worker, 3, "clopyralid", "2026-06-01")
    _ = plant(farm.worker, 2, "wheat", "2025-04-02")
    _ = plant(farm.worker, 1, "Wheat", "2025-04-01")

    listed = farm.adviser.get("/events?plot_id=1")
    expect listed.int_at("items.size") == 2 and listed.text_at("items.1.field_name") == "West"
    expect listed.json_at("items.0")
      == `{"id":3,"kind":"planting","name":"wheat","date":"2025-04-01","field_id":1,`
        + `"field_name":"Home","entered_by":"will"}`

    next = owner().get("/events?limit=2").text_at("next")
    expect owner().get("/events?after={next}").json_at("items") == "[{listed.json_at("items.1")}]"
    expect owner().get("/events?kind=planting").int_at("items.size") == 2
    expect owner().get("/events?field_id=2").int_at("items.size") == 1
  })
}

test "a plot lists only the harvests that cover it, void or not" {
  with_farm(:north_and_south, farm => {
    north = plant(farm.worker, 1, "wheat", "2025-09-20").int_at("id")
    south = plant(farm.worker, 2, "wheat", "2025-10-20").int_at("id")
    whole = scenes.redraw("2026-07-01", [1, 2], [("Whole", [1, 2])]).int_at("fields.0.id")
    harvest = scenes.harvest(farm.worker, whole, north, "2026-07-05").int_at("id")
    voided: Int? = each(none, harvest, north)
    if voided is some(id) { expect scenes.void(owner(), id).status() == 200 }

    expect listed_events("plot_id=1") == [north, harvest]
    expect listed_events("plot_id=2") == [south]
    expect listed_events("plot_id=2&kind=harvest").is_empty()
    expect listed_events("field_id={whole}") == [harvest]
    expect listed_events("field_id={whole}&plot_id=2").is_empty()
  })
}

test "an event needs a known name, and a field that was on the map that day" {
  with_farm(:home_and_hill, farm => {
    _ = scenes.redraw("2026-01-01", [1], [("Top", [1, 2])])
    expect refusal(plant(farm.worker, 1, "wheat", "2026-01-01")) == "409 field_not_on_map"
    expect refusal(plant(farm.worker, 3, "wheat", "2025-12-31")) == "409 field_not_on_map"
    expect refusal(plant(farm.worker, 3, "weat", "2026-01-01")) == "422 no_such_name"
    expect refusal(treat(farm.worker, 3, "wheat", "2026-01-01")) == "422 wrong_kind"
    expect plant(farm.worker, 9, "wheat", "2026-01-01").status() == 404
    expect plant(farm.adviser, 3, "wheat", "2026-01-01").status() == 403
  })
}

test "a day can be recorded once it has begun somewhere" {
  with_farm(:home_and_hill, farm => {
    expect refusal(treat(farm.worker, 1, "clopyralid", "2027-03-02")) == "422 date_in_future"
    expect refusal(plant(farm.worker, 1, "wheat", "2027-03-02")) == "422 date_in_future"
    wait(1h)
    expect treat(farm.worker, 1, "clopyralid", "2027-03-02").status() == 201
  })
}

test "the database refuses to change or delete an event" {
  with_farm(:home_and_hill, farm => {
    _ = plant(farm.worker, 1, "wheat", "2026-04-01")
    expect broken_rule("update event set field_id = 2") == "event_never_changes"
    expect broken_rule("delete from event") == "event_is_kept"
  })
}
