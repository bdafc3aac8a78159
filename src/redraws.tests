import keys
import tasks
import server/scenarios { Reply }
import ./scenes { owner, refusal, test_keys, treat, with_farm }

with scenarios
with Keys, keys.KeyChecks = test_keys()

fn map_on(date: Str) -> Text {
  listed = owner().get("/fields?date={date}")
  List
    .filled_by(
      listed.int_at("items.size"),
      i => listed.text_at("items.{i}.name") + listed.json_at("items.{i}.plot_ids"),
    )
    .join(" ")
}

test "fields are merged, split and renamed, and each layout stays on file" {
  with_farm(:home_and_hill, _ => {
    _ = scenes.redraw("2022-01-01", [1, 2], [("Big", [1, 2, 3, 4])])
    _ = scenes.redraw("2023-01-01", [3], [("West", [1, 3]), ("East", [2, 4])])
    _ = scenes.redraw("2024-01-01", [4], [("Creek", [1, 3])])
    expect map_on("2021-12-31") == "Home[1,2] Hill[3,4]"
    expect map_on("2022-01-01") == "Big[1,2,3,4]"
    expect map_on("2023-01-01") == "West[1,3] East[2,4]"
    expect map_on("2024-01-01") == "East[2,4] Creek[1,3]"
  })
}

test "a redraw that's refused changes nothing" {
  with_farm(:home_and_hill, _ => {
    expect scenes.redraw("2022-01-01", [1], [("Wide", [1, 2, 3])]).status() == 409
    expect scenes.redraw("2022-01-01", [1], [("A", [1, 2]), ("B", [2])]).status() == 409
    expect refusal(scenes.redraw("2022-01-01", [1], [("A", [1]), ("B", [9])])) == "422 no_such_plot"
    expect refusal(scenes.redraw("2022-01-01", [1, 9], [])) == "422 no_such_field"
    expect refusal(scenes.redraw("2019-12-31", [1], [])) == "409 field_not_on_map"
    expect map_on("2022-01-01") == "Home[1,2] Hill[3,4]"
  })
}

test "a redraw takes up to 1,000 new fields, and returns them in the order that they were sent" {
  with_farm(:north_and_south, _ => {
    too_many = List.filled<(Str, List<Int>)>(1_001, ("Strip", [1]))
    expect scenes.redraw("2026-01-01", [1, 2], too_many).status() == 400

    drawn = scenes.redraw("2026-01-01", [1, 2], [("Strip", [3, 2]), ("Strip", [1])])
    expect drawn.status() == 201 and drawn.int_at("fields.size") == 2
    for at, (plot_ids, acres) in [("[2,3]", "80.0000"), ("[1]", "100.0000")] {
      expect drawn.json_at("fields.{at}.plot_ids") == plot_ids
      expect drawn.json_at("fields.{at}.acres") == acres
    }
  })
}

test "a backdated redraw doesn't bring retired ground back" {
  with_farm(:home_and_hill, _ => {
    _ = scenes.redraw("2025-01-01", [1], [])
    expect refusal(scenes.redraw("2022-01-01", [1, 2], [("Big", [1, 2, 3, 4])]))
      == "409 retirements_differ"

    _ = scenes.redraw("2022-01-01", [1], [("Top", [1, 2])])
    expect map_on("2024-12-31") == "Hill[3,4] Top[1,2]"
    expect map_on("2025-01-01") == "Hill[3,4]"
  })
}

test "a redraw on a field's first day replaces it altogether" {
  with_farm(:home_and_hill, _ => {
    _ = scenes.redraw("2020-01-01", [1], [("Home", [1])])
    expect map_on("2020-01-01") == "Hill[3,4] Home[1]"
  })
}

test "of two redraws of a field at once, one is kept" {
  with_farm(:home_and_hill, _ => {
    statuses =
      tasks.map_index(2, i => scenes.redraw("2022-01-01", [1], [("Half", [i + 1])]).status())
    expect statuses.sorted() == [201, 409]
  })
}

test "a treatment that races a rename is either refused or restricts the new field" {
  with_farm(:home_and_hill, farm => {
    statuses = simulate(only: [], () => tasks.map_index(2, i => if i == 0 {
      scenes.redraw("2026-01-01", [1], [("Top", [1, 2])]).status()
    } else {
      treat(farm.worker, 1, "clopyralid", "2026-06-01").status()
    }))

    restricted = scenes.ask([1, 2], "lentils", "2027-04-15").json_at("plot_ids.restricted")
    expect (statuses == [201, 201] and restricted == "[1,2]")
      or (statuses == [201, 409] and restricted == "[]")
  })
}

// ## Fields that are drawn over earlier work

fn spray_north() -> Int { treat(owner(), 1, "clopyralid", "2026-06-01").int_at("id") }
fn merge(date: Str) -> Reply { scenes.redraw(date, [1, 2], [("Whole", [1, 2])]) }
fn lentils_on(plot_ids: [Int]) -> Reply { scenes.ask(plot_ids, "lentils", "2027-04-15") }

fn is_refused_for(reply: Reply, event_id: Int, date: Str) -> Bool {
  reply.status() == 409
    and reply.text_at("code") == "partly_covered"
    and reply.text_at("error").starts_with("Event {event_id}, on {date}, ")
}

test "a merge can't be dated on or before a spraying of one of its halves" {
  with_farm(:north_and_south, _ => {
    id = spray_north()
    before = owner().get("/fields").body
    for date in ["2020-01-01", "2026-03-01", "2026-06-01"] {
      expect is_refused_for(merge(date), id, "2026-06-01")
      expect owner().get("/fields").body == before
    }

    expect merge("2026-06-02").status() == 201
    report = lentils_on([1, 2])
    expect report.json_at("acres")
      == `{"total":160.0000,"clear":60.0000,"restricted":100.0000,"unknown":0.0000}`
    expect report.text_at("ready_on") == "2027-11-23"
  })
}

test "a sprayed field can't take in unknown ground, even once it's renamed or off the map" {
  with_farm(:north_and_south, _ => {
    id = spray_north()
    expect is_refused_for(scenes.redraw("2020-01-01", [1], [("Wider", [1, 3])]), id, "2026-06-01")
    expect lentils_on([3]).json_at("plot_ids.unknown") == "[3]"

    top = scenes.redraw("2020-01-01", [1], [("Top", [1])]).int_at("fields.0.id")
    expect is_refused_for(scenes.redraw("2020-01-01", [top], [("Top", [1, 3])]), id, "2026-06-01")

    expect scenes.redraw("2020-01-01", [top], []).status() == 201
    expect is_refused_for(scenes.draw("Wide", [1, 3], "2020-01-01"), id, "2026-06-01")
    expect is_refused_for(scenes.draw("Wide", [1, 3], "2020-01-01", "2026-06-02"), id, "2026-06-01")
    expect scenes.draw("Wide", [1, 3], "2020-01-01", "2026-06-01").status() == 201
  })
}

test "a void spraying lets a merge through, and can then be recorded again or restored" {
  with_farm(:north_and_south, _ => {
    id = spray_north()
    _ = scenes.void(owner(), id)
    whole = merge("2020-01-01").int_at("fields.0.id")

    if each(true, false) {
      expect treat(owner(), whole, "clopyralid", "2026-06-01").status() == 201
      expect lentils_on([1, 2]).json_at("acres.restricted") == "160.0000"
    } else {
      expect scenes.restore(owner(), id).status() == 200
      expect lentils_on([1, 2]).json_at("acres")
        == `{"total":160.0000,"clear":60.0000,"restricted":100.0000,"unknown":0.0000}`
      expect is_refused_for(
        scenes.redraw("2020-01-01", [whole], [("Big", [1, 2])]),
        id,
        "2026-06-01",
      )
    }
  })
}

test "a sowing holds up a merge, but a harvest or an approval doesn't, and nothing holds up a split" {
  with_farm(:north_and_south, farm => {
    id = scenes.plant(farm.worker, 1, "wheat", "2025-09-20").int_at("id")
    expect scenes.harvest(farm.worker, 1, id, "2026-07-05").status() == 201
    expect scenes.approve(farm.worker, 1, "canola", "2027-04-15").status() == 201
    expect is_refused_for(merge("2025-09-01"), id, "2025-09-20")
    whole = merge("2026-07-01").int_at("fields.0.id")

    spraying = treat(farm.worker, whole, "clopyralid", "2026-10-01").int_at("id")
    expect scenes.redraw("2026-08-01", [whole], [("A", [1]), ("B", [2])]).status() == 201
    expect scenes.restrictions(lentils_on([1, 2]))
      .has("waiting {spraying} on [1,2] until 2028-03-24")
  })
}

test "the refusal names the earliest event on any of the new fields, and the first of a tie" {
  with_farm(:home_and_hill, farm => {
    _ = scenes.redraw("2021-01-01", [1, 2], [("A", [1]), ("B", [2]), ("C", [3]), ("D", [4])])
    for (field_id, date) in [(3, "2026-06-02"), (6, "2026-06-01"), (5, "2026-06-01")] {
      expect treat(farm.worker, field_id, "clopyralid", date).status() == 201
    }

    merged = scenes.redraw("2026-01-01", [3, 4, 5, 6], [("Home", [1, 2]), ("Hill", [3, 4])])
    expect is_refused_for(merged, 2, "2026-06-01")
  })
}

test "of a spraying and a merge dated before it that arrive together, one is kept" {
  with_farm(:north_and_south, farm => {
    replies = simulate(only: [], () => tasks.map_index(2, i => if i == 0 {
      merge("2026-03-01")
    } else {
      treat(farm.worker, 1, "clopyralid", "2026-06-01")
    }))

    outcomes = replies.map(reply => if reply.status() == 201 { "201" } else { refusal(reply) })
    expect outcomes == ["201", "409 field_not_on_map"] or outcomes == ["409 partly_covered", "201"]
  })
}
