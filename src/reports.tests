import keys
import server/scenarios
import ./scenes { advise, ask, owner, plant, ready_on, refusal, test_keys, treat, with_farm }

with scenarios
with Keys, keys.KeyChecks = test_keys()

test "a report gives the restricted acres, the event responsible and the first date" {
  with_farm(:home_and_hill, farm => {
    sprayed = treat(farm.worker, 1, "clopyralid", "2026-06-01")
    report = ask([4, 2], "lentils", "2027-04-15")
    expect report.json_at("is_ready") == "false" and report.text_at("ready_on") == "2027-11-23"
    expect report.json_at("acres")
      == `{"total":68.8000,"clear":8.8000,"restricted":60.0000,"unknown":0.0000}`
    expect report.json_at("plot_ids") == `{"clear":[4],"restricted":[2],"unknown":[]}`
    expect report.json_at("restrictions")
      == `[{"reason":"waiting","event":`
        + sprayed.body
        + `,"gap":null,"clears_on":"2027-11-23","acres":60.0000,"plot_ids":[2]}]`

    expect ask([2, 4], "lentils", "2027-11-22").json_at("is_ready") == "false"
    expect ask([2, 4], "lentils", "2027-11-23").json_at("is_ready") == "true"
  })
}

test "a restriction follows its plots through a rename, a merge and a split" {
  with_farm(:home_and_hill, farm => {
    _ = treat(farm.worker, 1, "clopyralid", "2026-06-01")
    _ = scenes.redraw("2026-07-01", [1], [("Top", [1, 2])])
    _ = scenes.redraw("2026-08-01", [2, 3], [("Big", [1, 2, 3, 4])])
    _ = scenes.redraw("2026-09-01", [4], [("West", [1, 3]), ("East", [2, 4])])

    report = farm.worker.get("/fields/5/readiness?crop=lentils&date=2027-04-15")
    expect report.json_at("plot_ids") == `{"clear":[3],"restricted":[1],"unknown":[]}`
    expect report.text_at("restrictions.0.event.field_name") == "Home"
    expect List.filled_by(report.int_at("layouts.size"), i => report.text_at("layouts.{i}.name"))
      == ["Home", "Hill", "Top", "Big", "West"]
    expect report.json_at("layouts.3.acres") == "120.0000"
    expect refusal(farm.worker.get("/fields/1/readiness?crop=lentils&date=2027-04-15"))
      == "409 field_not_on_map"
  })
}

test "a redraw that's dated before an event doesn't clear it" {
  with_farm(:home_and_hill, farm => {
    _ = treat(farm.worker, 1, "clopyralid", "2026-06-01")
    expect scenes.redraw("2020-01-01", [1], [("Fresh", [1, 2])]).status() == 201
    expect ask([1, 2], "lentils", "2027-04-15").json_at("plot_ids.restricted") == "[1,2]"
  })
}

test "restrictions that overlap are each listed, the longest first, until they're voided" {
  with_farm(:home_and_hill, farm => {
    scenes.rest_lentils(farm)
    _ = treat(farm.worker, 1, "clopyralid", "2026-06-01")
    _ = plant(farm.worker, 1, "lentils", "2026-04-01")
    report = ask([1, 2], "lentils", "2027-04-15")
    expect report.int_at("restrictions.size") == 2
      and report.json_at("acres.restricted") == "160.0000"
    expect report.int_at("restrictions.0.event.id") == 2
      and report.text_at("ready_on") == "2028-03-31"

    _ = scenes.void(owner(), 2)
    expect ask([1, 2], "lentils", "2027-04-15").text_at("ready_on") == "2027-11-23"
  })
}

test "new ground is unknown until its records reach back as far as the longest wait" {
  with_farm(:home_and_hill, farm => {
    scenes.rest_lentils(farm)
    _ = scenes.add_plot("Bought", "10")
    unmapped = ask([4, 5], "lentils", "2027-04-15")
    expect unmapped.json_at("acres.unknown") == "10.0000" and unmapped.json_at("ready_on") == "null"
    expect unmapped.json_at("doubts.0.gap") == `{"first_day":null,"last_day":null}`

    _ = scenes.draw("New", [5], "2027-01-01")
    mapped = ask([4, 5], "lentils", "2027-04-15")
    expect mapped.json_at("doubts.0.gap") == `{"first_day":null,"last_day":"2026-12-31"}`
    expect mapped.text_at("ready_on") == "2028-12-30"

    _ = scenes.draw("The seller's", [5], "2020-01-01", "2027-01-01")
    expect ask([4, 5], "lentils", "2027-04-15").json_at("is_ready") == "true"
  })
}

test "new ground is unknown for 730 days for a crop that lacks advice, even once it's merged" {
  with_farm(:north_and_south, _ => {
    rented = scenes.rent_plot_c()
    apart = ask([2, 3], "wheat", "2027-05-01")
    expect scenes.redraw("2027-02-01", [2, rented], [("Big", [2, 3])]).status() == 201
    merged = owner().get("/fields/4/readiness?crop=wheat&date=2027-05-01")
    for report in [apart, merged, ask([2, 3], "wheat", "2027-05-01")] {
      expect report.json_at("acres")
        == `{"total":80.0000,"clear":60.0000,"restricted":0.0000,"unknown":20.0000}`
      expect report.text_at("ready_on") == "2028-12-30"
      expect report.json_at("doubts")
        == `[{"reason":"no_records","event":null,"gap":{"first_day":null,"last_day":"2026-12-31"},`
          + `"clears_on":"2028-12-30","acres":20.0000,"plot_ids":[3]}]`
    }
  })
}

test "new ground waits only for the longest period if the crop's advice is complete" {
  with_farm(:north_and_south, farm => {
    _ = scenes.rent_plot_c()
    expect ask([3], "canola", "2027-05-01").json_at("plot_ids.clear") == "[3]"
    expect ask([3], "lentils", "2027-05-01").json_at("plot_ids.unknown") == "[3]"
    expect ready_on(3, "lentils") == "2028-06-23"

    _ = advise(farm.adviser, "clopyralid", none, 300)
    expect ready_on(3, "wheat") == "2027-10-27"
  })
}

test "while advice is incomplete, only a period of over 730 days changes new ground's date" {
  with_farm(:north_and_south, farm => {
    _ = scenes.rent_plot_c()
    _ = advise(farm.adviser, "wheat", "wheat", 30)
    expect ready_on(3, "wheat") == "2028-12-30"
    _ = advise(farm.adviser, "wheat", "wheat", 1_095)
    expect ready_on(3, "wheat") == "2029-12-30"
  })
}

test "a farm with no treatments and no periods has no advice for its new ground" {
  scenes.with_server(() => {
    _ = scenes.add_account("ada", "adviser").post("/crops", `{"name":"Wheat"}`)
    _ = scenes.add_plot("A", "160")
    _ = scenes.draw("Rented", [1], "2027-01-01")
    expect ask([1], "wheat", "2027-05-01").json_at("plot_ids.unknown") == "[1]"
    expect ready_on(1, "wheat") == "2028-12-30"
  })
}

test "a plot that's both waiting and in doubt is restricted, and the report lists both" {
  with_farm(:north_and_south, farm => {
    field_id = scenes.draw("New", [3], "2026-12-01").int_at("id")
    _ = treat(farm.worker, field_id, "clopyralid", "2027-01-04")

    report = ask([3], "lentils", "2027-04-15")
    expect report.json_at("acres")
      == `{"total":20.0000,"clear":0.0000,"restricted":20.0000,"unknown":0.0000}`
    expect scenes.restrictions(report) == ["waiting 1 on [3] until 2028-06-27"]
    expect report.int_at("doubts.size") == 1 and report.text_at("doubts.0.reason") == "no_records"
    expect report.text_at("doubts.0.clears_on") == "2028-05-23"
    expect report.text_at("ready_on") == "2028-06-27"
  })
}

test "two months off the map make a plot unknown, for as long as the crop's longest wait" {
  with_farm(:north_and_south, _ => {
    expect scenes.redraw("2026-01-01", [1], []).status() == 201
    expect scenes.draw("Again", [1], "2026-03-01").status() == 201

    report = ask([1], "lentils", "2027-04-15")
    expect report.json_at("acres.unknown") == "100.0000" and report.int_at("doubts.size") == 1
    expect report.json_at("doubts.0.gap") == `{"first_day":"2026-01-01","last_day":"2026-02-28"}`
    expect report.text_at("ready_on") == "2027-08-22"
    expect ask([1], "canola", "2027-04-15").json_at("plot_ids.clear") == "[1]"
  })
}

test "a field that was withdrawn on its first day doesn't end a gap in the records" {
  with_farm(:home_and_hill, _ => {
    _ = scenes.add_plot("Bought", "10")
    mistake = scenes.draw("Mistake", [5], "2027-01-01").int_at("id")
    expect scenes.redraw("2027-01-01", [mistake], []).status() == 201
    for date in ["2026-12-31", "2027-01-01"] {
      expect ask([5], "lentils", date).json_at("doubts")
        == `[{"reason":"no_records","event":null,"gap":{"first_day":null,"last_day":null},`
          + `"clears_on":null,"acres":10.0000,"plot_ids":[5]}]`
    }
  })
}

test "treated ground is unknown for a crop until the adviser has given a period" {
  with_farm(:home_and_hill, farm => {
    _ = treat(farm.worker, 1, "clopyralid", "2021-06-01")
    report = ask([1, 3], "wheat", "2027-04-15")
    expect report.json_at("plot_ids.unknown") == "[1]" and report.json_at("ready_on") == "null"
    expect report.text_at("doubts.0.reason") == "no_advice"
      and report.int_at("doubts.0.event.id") == 1

    _ = advise(farm.adviser, "clopyralid", "wheat", 0)
    expect ask([1, 3], "wheat", "2027-04-15").json_at("is_ready") == "true"
  })
}

test "a question about an unlisted crop or plot gets no answer" {
  with_farm(:home_and_hill, _ => {
    expect refusal(ask([1], "lentil", "2027-04-15")) == "422 no_such_name"
    expect refusal(ask([1, 9], "lentils", "2027-04-15")) == "422 no_such_plot"
    expect ask([], "lentils", "2027-04-15").status() == 400
    expect ask([1, 1], "lentils", "2027-04-15").status() == 400
  })
}

test "a standing crop keeps every crop off its plots, by the season as it is now" {
  scenes.with_standing_wheat(farm => {
    for date in ["2025-09-20", "2026-06-01", "2026-07-16"] {
      report = ask([1, 2], "barley", date)
      expect scenes.restrictions(report) == ["growing 1 on [1,2] until 2026-07-17"]
      expect report.json_at("acres.restricted") == "160.0000"
      expect report.text_at("ready_on") == "2026-07-17"
    }

    for date in ["2025-09-19", "2026-07-17"] {
      expect ask([1, 2], "barley", date).json_at("is_ready") == "true"
    }

    _ = scenes.give_season(farm.adviser, scenes.wheat, 0)
    expect ask([1, 2], "barley", "2026-06-01").json_at("is_ready") == "true"
  })
}

test "a standing crop keeps its plots and its end through a split, a rename and a merge" {
  scenes.with_standing_wheat(_ => {
    expect scenes.redraw("2025-01-01", [1], [("East", [1]), ("West", [2])]).status() == 201
    expect scenes.redraw("2026-01-01", [2], [("Top", [1])]).status() == 201
    expect scenes.redraw("2026-02-01", [3, 4], [("Whole", [1, 2])]).status() == 201
    expect scenes.restrictions(owner().get("/fields/5/readiness?crop=barley&date=2026-06-01"))
      == ["growing 1 on [1,2] until 2026-07-17"]
  })
}

test "a wait from harvest begins with the sowing, and is listed beside the standing crop" {
  scenes.with_standing_wheat(farm => {
    report = ask([1, 2], "canola", "2026-06-01")
    expect report.json_at("acres.restricted") == "160.0000"
    expect report.text_at("ready_on") == "2026-08-16"
    expect scenes.restrictions(report)
      == ["waiting 1 on [1,2] until 2026-08-16", "growing 1 on [1,2] until 2026-07-17"]

    _ = scenes.give_season(farm.adviser, scenes.wheat, 0)
    expect ask([1, 2], "canola", "2026-06-01").json_at("is_ready") == "true"
  })
}

test "of a period from sowing and one from harvest, the last to finish counts" {
  scenes.with_standing_wheat(farm => {
    for (days, until) in [(329, "2026-08-16"), (331, "2026-08-17")] {
      _ = advise(farm.adviser, "wheat", none, days)
      expect scenes.restrictions(ask([1], "canola", "2026-08-01"))
        == ["waiting 1 on [1] until {until}"]
    }
  })
}

test "missing records matter for a period from harvest and the season before it" {
  scenes.with_standing_wheat(farm => {
    _ = scenes.rent_plot_c()
    expect ask([3], "canola", "2027-05-01").json_at("plot_ids.unknown") == "[3]"
    expect ready_on(3, "canola") == "2027-11-26"

    _ = advise(farm.adviser, "wheat", "canola", 30)
    expect owner().get("/waiting-periods").int_at("items.size") == 3
    expect owner().get("/waiting-periods").json_at("items.2")
      == `{"id":3,"after":"wheat","before":"canola","days":30,"from":"sowing"}`
    expect ask([3], "canola", "2027-05-01").json_at("plot_ids.clear") == "[3]"
  })
}

test "the longest season and the longest wait add up, for a sowing and for missing records" {
  scenes.with_standing_wheat(farm => {
    _ = scenes.give_season(farm.adviser, scenes.wheat, 36_500)
    _ = advise(farm.adviser, "wheat", "canola", 36_500, "harvest")
    report = ask([1], "canola", "2200-01-01")
    expect scenes.restrictions(report) == ["waiting 1 on [1] until 2225-08-03"]
    expect report.text_at("doubts.0.clears_on") == "2219-11-13"
  })
}
