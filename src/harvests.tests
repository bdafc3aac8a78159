import keys
import tasks
import server/scenarios
import ./scenes {
  approve, ask, harvest, owner, plant, refusal, restrictions, sown_wheat, test_keys, with_farm,
  with_standing_wheat,
}

with scenarios
with Keys, keys.KeyChecks = test_keys()

test "a harvest ends its planting on the plots that they share, whatever has been redrawn" {
  with_standing_wheat(farm => {
    _ = scenes.redraw("2026-07-01", [1], [("East", [1]), ("West", [2])])
    first = harvest(farm.worker, 2, sown_wheat, "2026-07-05")
    expect first.status() == 201
    expect first.body
      == `{"id":2,"kind":"harvest","name":"wheat","date":"2026-07-05","field_id":2,`
        + `"field_name":"East","entered_by":"will","planting_id":1}`
    expect owner().get("/events?kind=harvest").json_at("items") == "[{first.body}]"

    barley = ask([1, 2], "barley", "2026-07-05")
    expect barley.json_at("acres")
      == `{"total":160.0000,"clear":100.0000,"restricted":60.0000,"unknown":0.0000}`
    expect barley.text_at("ready_on") == "2026-07-17"

    _ = scenes.redraw("2026-07-20", [2, 3], [("Whole", [1, 2])])
    expect harvest(owner(), 4, sown_wheat, "2026-08-01").status() == 201
    expect restrictions(ask([1, 2], "canola", "2026-08-02"))
      == ["waiting 1 on [2] until 2026-08-31", "waiting 1 on [1] until 2026-08-04"]
    expect restrictions(ask([1, 2], "barley", "2026-07-04"))
      == ["growing 1 on [2] until 2026-08-01", "growing 1 on [1] until 2026-07-05"]
    expect refusal(harvest(farm.worker, 4, sown_wheat, "2026-08-02")) == "409 nothing_to_harvest"

    _ = scenes.void(owner(), first.int_at("id"))
    expect restrictions(ask([1, 2], "canola", "2026-08-02"))
      == ["waiting 1 on [1,2] until 2026-08-31"]
  })
}

test "a harvest needs a farmer, a day that has come, and a field that has the crop" {
  with_standing_wheat(farm => {
    _ = scenes.rent_plot_c()
    _ = scenes.redraw("2026-07-01", [1], [("Whole", [1, 2])])
    expect harvest(farm.adviser, 3, sown_wheat, "2026-07-05").status() == 403
    expect harvest(farm.worker, 9, sown_wheat, "2026-07-05").status() == 404
    expect refusal(harvest(farm.worker, 3, sown_wheat, "2027-04-01")) == "422 date_in_future"
    expect refusal(harvest(farm.worker, 1, sown_wheat, "2026-07-05")) == "409 field_not_on_map"
    expect refusal(harvest(farm.worker, 2, sown_wheat, "2027-01-01")) == "409 nothing_to_harvest"
  })
}

test "a harvest's date is checked first, and then its planting, the map and the ground" {
  with_farm(:north_and_south, farm => {
    id = plant(farm.worker, 1, "wheat", "2025-09-20").int_at("id")
    expect scenes.redraw("2026-01-01", [2], []).status() == 201
    expect refusal(harvest(farm.worker, 2, 99, "2099-01-01")) == "422 date_in_future"
    expect refusal(harvest(farm.worker, 2, 99, "2026-07-05")) == "422 wrong_planting"
    expect refusal(harvest(farm.worker, 2, id, "2026-07-05")) == "409 field_not_on_map"
    expect refusal(harvest(farm.worker, 2, id, "2025-12-31")) == "409 nothing_to_harvest"
  })
}

test "a harvest names a planting that's in force, and no later than itself" {
  with_standing_wheat(farm => {
    expect refusal(harvest(farm.worker, 1, sown_wheat, "2025-09-19")) == "422 wrong_planting"

    _ = farm.worker.post("/treatments", `{"name":"lime"}`)
    others = [
      approve(farm.worker, 1, "barley", "2027-03-01"),
      scenes.treat(farm.worker, 1, "lime", "2026-01-01"),
      harvest(farm.worker, 1, sown_wheat, "2025-09-20"),
      scenes.void(owner(), sown_wheat),
    ]
    for id in others.map(reply => reply.int_at("id")) + [99] {
      expect refusal(harvest(farm.worker, 1, id, "2027-03-01")) == "422 wrong_planting"
    }
  })
}

test "a harvest leaves another sowing of its crop standing, and can be redone once it's void" {
  with_standing_wheat(farm => {
    _ = plant(farm.worker, 1, "wheat", "2025-09-20")
    id = harvest(farm.worker, 1, sown_wheat, "2026-07-01").int_at("id")
    expect restrictions(ask([1], "barley", "2026-07-01")) == ["growing 2 on [1] until 2026-07-17"]

    _ = scenes.void(owner(), id)
    expect harvest(farm.worker, 1, sown_wheat, "2026-07-02").status() == 201
  })
}

test "a harvest after the season's end makes the crop stand until then" {
  with_farm(:north_and_south, farm => {
    id = plant(farm.worker, 1, "lentils", "2026-04-20").int_at("id")
    expect ask([1], "canola", "2026-06-01").json_at("plot_ids.clear") == "[1]"

    expect harvest(farm.worker, 1, id, "2026-08-10").status() == 201
    report = ask([1], "canola", "2026-06-01")
    expect restrictions(report) == ["growing 1 on [1] until 2026-08-10"]
    expect report.text_at("ready_on") == "2026-08-10"
  })
}

test "the next crop can be approved from the day of the harvest" {
  with_standing_wheat(farm => {
    id = plant(farm.worker, 1, "wheat", "2026-09-20").int_at("id")
    _ = harvest(farm.worker, 1, id, "2027-03-01")
    expect refusal(approve(farm.worker, 1, "barley", "2027-02-28")) == "409 not_ready"
    expect approve(farm.worker, 1, "barley", "2027-03-01").status() == 201
  })
}

test "of two harvests of the same plots at once, one is kept" {
  with_standing_wheat(farm => {
    _ = scenes.redraw("2026-07-01", [1], [("Whole", [1, 2])])
    statuses = simulate(only: [], () => {
      tasks.map([(1, "2026-06-30"), (2, "2026-07-01")], ((field_id, date)) => {
        harvest(farm.worker, field_id, sown_wheat, date).status()
      })
    })

    expect statuses.sorted() == [201, 409]
  })
}

test "the database refuses a harvest of no planting, of another crop or before the sowing" {
  with_standing_wheat(_ => {
    wrong: [(Int?, Int, Int)] = [(none, 1, 0), (sown_wheat, 2, 0), (sown_wheat, 1, -1)]
    for (planting_id, crop_id, days) in wrong {
      broken = scenes.broken_rule("""
        insert into event (kind, field_id, subject_id, date, entered_by, planting_id)
        values ('harvest', 1, {crop_id}, date '2025-09-20' + {days}::int, 1, {planting_id})
        """)
      expect broken == "harvest_follows_its_planting"
    }
  })
}
