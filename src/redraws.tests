import keys
import tasks
import server/scenarios
import ./scenes { owner, refusal, test_keys, treat, with_farm }

with scenarios
with Keys, keys.KeyChecks = test_keys()

fn map_on(date: Str) -> Text {
  listed = owner().get("/fields?date={date}")
  List
    .filled_by(
      listed.int_at("items.size"),
      i => listed.text_at("items.{i}.name") + listed.json_at("items.{i}.plot_ids"),
    )
    .join(" ")
}

test "fields are merged, split and renamed, and each layout stays on file" {
  with_farm(:home_and_hill, _ => {
    _ = scenes.redraw("2022-01-01", [1, 2], [("Big", [1, 2, 3, 4])])
    _ = scenes.redraw("2023-01-01", [3], [("West", [1, 3]), ("East", [2, 4])])
    _ = scenes.redraw("2024-01-01", [4], [("Creek", [1, 3])])
    expect map_on("2021-12-31") == "Home[1,2] Hill[3,4]"
    expect map_on("2022-01-01") == "Big[1,2,3,4]"
    expect map_on("2023-01-01") == "West[1,3] East[2,4]"
    expect map_on("2024-01-01") == "East[2,4] Creek[1,3]"
  })
}

test "a redraw that's refused changes nothing" {
  with_farm(:home_and_hill, _ => {
    expect scenes.redraw("2022-01-01", [1], [("Wide", [1, 2, 3])]).status() == 409
    expect scenes.redraw("2022-01-01", [1], [("A", [1, 2]), ("B", [2])]).status() == 409
    expect refusal(scenes.redraw("2022-01-01", [1], [("A", [1]), ("B", [9])])) == "422 no_such_plot"
    expect refusal(scenes.redraw("2022-01-01", [1, 9], [])) == "422 no_such_field"
    expect refusal(scenes.redraw("2019-12-31", [1], [])) == "409 field_not_on_map"
    expect map_on("2022-01-01") == "Home[1,2] Hill[3,4]"
  })
}

test "a redraw takes up to 1,000 new fields, and returns them in the order that they were sent" {
  with_farm(:north_and_south, _ => {
    too_many = List.filled<(Str, List<Int>)>(1_001, ("Strip", [1]))
    expect scenes.redraw("2026-01-01", [1, 2], too_many).status() == 400

    drawn = scenes.redraw("2026-01-01", [1, 2], [("Strip", [3, 2]), ("Strip", [1])])
    expect drawn.status() == 201 and drawn.int_at("fields.size") == 2
    for at, (plot_ids, acres) in [("[2,3]", "80.0000"), ("[1]", "100.0000")] {
      expect drawn.json_at("fields.{at}.plot_ids") == plot_ids
      expect drawn.json_at("fields.{at}.acres") == acres
    }
  })
}

test "a backdated redraw doesn't bring retired ground back" {
  with_farm(:home_and_hill, _ => {
    _ = scenes.redraw("2025-01-01", [1], [])
    expect refusal(scenes.redraw("2022-01-01", [1, 2], [("Big", [1, 2, 3, 4])]))
      == "409 retirements_differ"

    _ = scenes.redraw("2022-01-01", [1], [("Top", [1, 2])])
    expect map_on("2024-12-31") == "Hill[3,4] Top[1,2]"
    expect map_on("2025-01-01") == "Hill[3,4]"
  })
}

test "a redraw on a field's first day replaces it altogether" {
  with_farm(:home_and_hill, _ => {
    _ = scenes.redraw("2020-01-01", [1], [("Home", [1])])
    expect map_on("2020-01-01") == "Hill[3,4] Home[1]"
  })
}

test "of two redraws of a field at once, one is kept" {
  with_farm(:home_and_hill, _ => {
    statuses =
      tasks.map_index(2, i => scenes.redraw("2022-01-01", [1], [("Half", [i + 1])]).status())
    expect statuses.sorted() == [201, 409]
  })
}

test "a treatment that races a rename is either refused or restricts the new field" {
  with_farm(:home_and_hill, farm => {
    statuses = simulate(only: [], () => tasks.map_index(2, i => if i == 0 {
      scenes.redraw("2026-01-01", [1], [("Top", [1, 2])]).status()
    } else {
      treat(farm.worker, 1, "clopyralid", "2026-06-01").status()
    }))

    restricted = scenes.ask([1, 2], "lentils", "2027-04-15").json_at("plot_ids.restricted")
    expect (statuses == [201, 201] and restricted == "[1,2]")
      or (statuses == [201, 409] and restricted == "[]")
  })
}
