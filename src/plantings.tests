import keys
import tasks
import server/scenarios
import ./scenes {
  approve, ask, owner, plant, refusal, restrictions, stands, test_keys, with_farm,
  with_standing_wheat,
}

with scenarios
with Keys, keys.KeyChecks = test_keys()

test "a sowing may name an approval that's up to 30 days away, and then shows it" {
  (approved_on, too_far, sown_on) =
    each(("2027-03-03", "2027-01-31", "2027-02-01"), ("2027-03-01", "2027-04-01", "2027-03-31"))
  with_standing_wheat(farm => {
    id = approve(farm.worker, 1, "canola", approved_on).int_at("id")
    scenarios.move_clock(31 * 24h)
    expect refusal(plant(farm.worker, 1, "canola", too_far, id)) == "422 wrong_approval"

    sown = plant(farm.worker, 1, "Canola", sown_on, id)
    expect sown.status() == 201 and sown.int_at("approval_id") == id
    expect owner().get("/events?kind=planting").json_at("items.1") == sown.body
  })
}

test "what a sowing names has to be an approval that's in force, and shares a plot" {
  with_standing_wheat(farm => {
    _ = scenes.redraw("2027-02-01", [1], [("East", [1]), ("West", [2])])
    voided = scenes.void(owner(), approve(farm.worker, 2, "canola", "2027-03-03").int_at("id"))
    elsewhere = approve(farm.worker, 3, "canola", "2027-03-03")
    sown = plant(farm.worker, 2, "canola", "2027-03-01")
    for id in [voided.int_at("id"), elsewhere.int_at("id"), sown.int_at("id"), 99] {
      expect refusal(plant(farm.worker, 2, "canola", "2027-03-01", id)) == "422 wrong_approval"
    }

    id = elsewhere.int_at("id")
    expect refusal(plant(farm.worker, 1, "canola", "2027-03-01", id)) == "409 field_not_on_map"
    expect refusal(plant(farm.worker, 3, "canola", "2027-03-03", id)) == "422 date_in_future"

    body = `{"crop":"canola","date":"2028-03-03","approval_id":3}`
    expect farm.worker.post("/fields/3/approvals", body).status() == 400
  })
}

test "a sowing that names an approval needs clear ground on its own day" {
  with_standing_wheat(farm => {
    _ = farm.worker.post("/treatments", `{"name":"glyphosate"}`)
    _ = scenes.advise(farm.adviser, "glyphosate", "canola", 7)
    _ = scenes.treat(farm.worker, 1, "glyphosate", "2027-02-24")
    id = approve(farm.worker, 1, "canola", "2027-03-03").int_at("id")
    expect refusal(plant(farm.worker, 1, "barley", "2027-03-01", id)) == "422 wrong_approval"
    expect refusal(plant(farm.worker, 1, "canola", "2027-01-31", id)) == "422 wrong_approval"

    early = plant(farm.worker, 1, "canola", "2027-03-01", id)
    expect refusal(early) == "409 not_ready" and early.text_at("report.ready_on") == "2027-03-03"
    expect owner().get("/events").int_at("items.size") == 3

    expect plant(farm.worker, 1, "canola", "2027-03-01").status() == 201
    expect not stands(id)
  })
}

test "the sowing's plots that weren't approved have to be clear too" {
  with_standing_wheat(farm => {
    id = approve(farm.worker, 1, "canola", "2027-03-01").int_at("id")
    _ = scenes.redraw("2027-02-01", [1], [("Wider", [1, 2, 3])])
    refused = plant(farm.worker, 2, "canola", "2027-03-01", id)
    expect refusal(refused) == "409 not_ready"
    expect refused.json_at("report.plot_ids") == `{"clear":[1,2],"restricted":[],"unknown":[3]}`
  })
}

test "a sowing takes its approval's place on the plots that they share, until it's voided" {
  with_standing_wheat(farm => {
    expect approve(farm.worker, 1, "canola", "2027-03-03").int_at("id") == 2
    _ = scenes.redraw("2027-02-01", [1], [("East", [1]), ("West", [2])])
    expect plant(farm.worker, 2, "canola", "2027-03-01", 2).status() == 201

    expect stands(2) and owner().get("/approvals/2").json_at("sown_plot_ids") == "[1]"
    barley = ask([1, 2], "barley", "2027-06-19")
    expect barley.json_at("plot_ids.clear") == "[1]"
    expect restrictions(barley) == ["growing 2 on [2] until 2027-06-21"]

    _ = scenes.void(owner(), 3)
    expect restrictions(ask([1, 2], "barley", "2027-06-19"))
      == ["growing 2 on [1,2] until 2027-06-21"]
    expect owner().get("/approvals/2").json_at("sown_plot_ids") == "[]"
  })
}

test "a late sowing may overtake the next approval, and outlasts the void of its own" {
  with_farm(:north_and_south, farm => {
    canola = approve(farm.worker, 1, "canola", "2027-03-01").int_at("id")
    lentils = approve(farm.worker, 1, "lentils", "2027-06-19").int_at("id")
    scenarios.move_clock(24h)
    sown = plant(farm.worker, 1, "canola", "2027-03-02", canola)
    expect sown.status() == 201
    expect stands(canola)

    expect not stands(lentils)
    expect owner().get("/approvals/{lentils}").text_at("report.ready_on") == "2027-06-20"

    expect scenes.void(owner(), canola).status() == 200
    expect not stands(canola)
    expect owner().get("/approvals/{canola}").json_at("sown_plot_ids") == "[1]"
    expect restrictions(ask([1], "lentils", "2027-06-19"))
      == ["growing {sown.int_at("id")} on [1] until 2027-06-20"]
  })
}

test "an approval can be upset only where it hasn't been sown" {
  with_standing_wheat(farm => {
    id = approve(farm.worker, 1, "canola", "2027-03-03").int_at("id")
    _ = scenes.redraw("2027-02-01", [1], [("West", [2]), ("East", [1])])
    sown = plant(farm.worker, 2, "canola", "2027-02-10", id).int_at("id")
    _ = scenes.harvest(farm.worker, 2, sown, "2027-02-20")
    expect refusal(approve(farm.worker, 3, "barley", "2027-03-01")) == "409 upsets_approval"
    _ = scenes.void(owner(), approve(farm.worker, 2, "barley", "2027-03-01").int_at("id"))

    _ = scenes.redraw("2027-02-25", [2, 3], [("Whole", [1, 2])])
    expect refusal(approve(farm.worker, 4, "barley", "2027-03-01")) == "409 upsets_approval"

    rest = plant(farm.worker, 3, "canola", "2027-02-11", id).int_at("id")
    _ = scenes.harvest(farm.worker, 3, rest, "2027-02-20")
    expect owner().get("/approvals/{id}").json_at("sown_plot_ids") == "[1,2]"
    expect approve(farm.worker, 4, "barley", "2027-03-01").status() == 201
  })
}

test "of two sowings of one approval on the same plots at once, one is kept" {
  with_standing_wheat(farm => {
    id = approve(farm.worker, 1, "canola", "2027-03-03").int_at("id")
    statuses = simulate(only: [], () => {
      tasks.map_index(2, _ => plant(farm.worker, 1, "canola", "2027-03-01", id).status())
    })

    expect statuses.sorted() == [201, 409]
  })
}

test "the database lets only a planting name an approval, and only one of its crop" {
  with_standing_wheat(farm => {
    id = approve(farm.worker, 1, "wheat", "2027-03-01").int_at("id")
    wrong: [(Str, Int, Int)] = [
      ("approval", 1, id),
      ("planting", 2, id),
      ("planting", 1, scenes.sown_wheat),
    ]
    for (kind, crop_id, approval_id) in wrong {
      broken = scenes.broken_rule("""
        insert into event (kind, field_id, subject_id, date, entered_by, approval_id)
        values ({kind}, 1, {crop_id}, '2027-03-01', 1, {approval_id})
        """)
      expect broken == "sowing_follows_its_approval"
    }
  })
}
