import keys
import tasks
import server/scenarios
import ./scenes { owner, refusal, set_acres, test_keys, with_farm, with_server }

with scenarios
with Keys, keys.KeyChecks = test_keys()

test "a plot keeps its exact area, under a name of its own" {
  with_server(() => {
    expect scenes.add_plot("A1", "2.0625").status() == 201
    expect refusal(scenes.add_plot(" a1", "3")) == "409 name_taken"
    expect owner().get("/plots").json_at("items") == `[{"id":1,"name":"A1","acres":2.0625}]`
  })
}

test "a plot needs a name, and an area that needs no rounding" {
  with_server(() => {
    for acres in ["0", "-1", "0.00001", "1.00005", "100000.0001"] {
      expect scenes.add_plot("A1", acres).status() == 400
    }

    expect scenes.add_plot(" ", "1").status() == 400
    expect scenes.add_plot("A1", "100000").status() == 201
  })
}

test "a plot's acres are corrected for every date, and it keeps its history" {
  with_farm(:north_and_south, farm => {
    _ = scenes.treat(farm.worker, 1, "clopyralid", "2026-06-01")
    corrected = set_acres(owner(), 1, "10")
    expect corrected.status() == 200 and corrected.body == `{"id":1,"name":"A","acres":10.0000}`
    expect owner().get("/fields/1").json_at("acres") == "10.0000"
    expect scenes.ask([1], "lentils", "2024-01-01").json_at("acres.clear") == "10.0000"

    report = scenes.ask([1, 2], "lentils", "2027-04-15")
    expect report.json_at("acres")
      == `{"total":70.0000,"clear":60.0000,"restricted":10.0000,"unknown":0.0000}`
    expect report.text_at("ready_on") == "2027-11-23"
    expect refusal(scenes.approve(farm.worker, 1, "lentils", "2027-04-15")) == "409 not_ready"
  })
}

test "only an owner corrects acres, of a real plot and within a new one's limits" {
  with_farm(:north_and_south, farm => {
    before = owner().get("/plots").body
    expect set_acres(farm.worker, 1, "10").status() == 403
    expect set_acres(farm.adviser, 1, "10").status() == 403
    expect set_acres(owner(), 9, "10").status() == 404
    for acres in ["0", "0.00001", "100001"] { expect set_acres(owner(), 1, acres).status() == 400 }
    expect owner().get("/plots").body == before

    for acres in ["0.0001", "100000.0000", "100000.0000"] {
      expect set_acres(owner(), 1, acres).json_at("acres") == acres
    }
  })
}

test "a report that races a correction has one figure throughout" {
  with_farm(:north_and_south, _ => {
    replies = simulate(only: [], () => tasks.map_index(2, i => if i == 0 {
      scenes.ask([1], "lentils", "2027-04-15")
    } else {
      set_acres(owner(), 1, "10")
    }))

    expect replies[1].status() == 200
    expect replies[0].json_at("acres.total") == replies[0].json_at("layouts.0.acres")
  })
}
