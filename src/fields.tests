import keys
import tasks
import server/scenarios { Reply }
import ./scenes { add_four_plots, broken_rule, owner, refusal, test_keys, with_farm, with_server }

with scenarios
with Keys, keys.KeyChecks = test_keys()

test "a field has its plots' area, and is on the map between its dates" {
  with_server(() => {
    add_four_plots()
    expect scenes.draw("Top", [4, 1], "2020-01-01", "2024-01-01").status() == 201
    expect owner().get("/fields/1").body
      == `{"id":1,"name":"Top","starts_on":"2020-01-01","retired_on":"2024-01-01",`
        + `"acres":108.8000,"plot_ids":[1,4]}`

    for (date, count) in [
      ("2019-12-31", 0),
      ("2020-01-01", 1),
      ("2023-12-31", 1),
      ("2024-01-01", 0),
    ] {
      expect owner().get("/fields?date={date}").int_at("items.size") == count
    }
  })
}

test "a field needs real plots, each once, and dates in order" {
  with_server(() => {
    add_four_plots()
    expect refusal(scenes.draw("Top", [1, 9], "2020-01-01")) == "422 no_such_plot"
    expect scenes.draw("Top", [1, 1], "2020-01-01").status() == 400
    expect scenes.draw("Top", [], "2020-01-01").status() == 400
    expect scenes.draw("Top", [1], "0000-01-01").status() == 400
    expect scenes.draw("Top", [1], "2020-01-01", "2020-01-01").status() == 400
    expect owner().get("/fields").int_at("items.size") == 0
  })
}

test "a plot is in one field at a time" {
  with_server(() => {
    add_four_plots()
    expect scenes.draw("Top", [1, 2], "2020-01-01", "2024-01-01").status() == 201
    overlapping = scenes.draw("Later", [2, 3], "2023-12-31")
    expect overlapping.status() == 409 and overlapping.contains("in another field")
    expect scenes.draw("Earlier", [2, 3], "2010-01-01", "2020-01-02").status() == 409
    expect scenes.draw("Later", [2, 3], "2024-01-01").status() == 201
    expect scenes.draw("Earlier", [2, 3], "2010-01-01", "2020-01-01").status() == 201
  })
}

test "of three fields drawn on one plot at once, one is kept" {
  with_server(() => {
    add_four_plots()
    statuses = tasks.map_index(3, i => scenes.draw("Top", [i + 1, 4], "2020-01-01").status())
    expect statuses.sorted() == [201, 409, 409]
  })
}

test "the database refuses to move a field's plots, or to stretch its dates" {
  with_server(() => {
    add_four_plots()
    drawn = scenes.draw("Top", [1], "2020-01-01", "2024-01-01")
    expect broken_rule("delete from field_plot") == "field_plot_is_kept"
    expect broken_rule("update field_plot set plot_id = 2") == "field_plot_never_changes"
    expect broken_rule("update field set retired_on = null") == "field_is_only_cut_short"
    expect broken_rule("update field set starts_on = '2019-01-01'") == "field_is_only_cut_short"
    expect owner().get("/fields/1").body == drawn.body
  })
}

// Postgres may read the whole farm for any one statement, when its statistics mislead it.
test "a request's calls to the database don't grow with its fields, plots or events" {
  expect calls_on_strips(each(5, 12)) == calls_on_strips(2)
}

// Counts the calls for each of several requests about a field that's cut into strips.
fn calls_on_strips(count: Size) -> List<Int> {
  var calls = List<Int>()
  with_farm(:north_and_south, farm => {
    plot_ids = List.filled_by(count, n => scenes.add_plot("P{n}", "1").int_at("id"))
    strips: List<(Str, List<Int>)> = plot_ids.map(id => ("Strip", [id]))
    whole = counted(edit calls, () => scenes.draw("Whole", plot_ids, "2020-01-01")).int_at("id")
    split = counted(edit calls, () => scenes.redraw("2024-01-01", [whole], strips))
    strip_ids = List.filled_by(count, at => split.int_at("fields.{at}.id"))
    for id in strip_ids {
      _ = scenes.treat(farm.worker, id, "clopyralid", "2026-06-01")
    }

    _ = counted(edit calls, () => scenes.redraw("2025-01-01", strip_ids, strips))
    _ = counted(edit calls, () => scenes.ask(plot_ids, "lentils", "2027-04-15"))
    _ = counted(edit calls, () => owner().get("/fields"))
    _ = counted(edit calls, () => owner().get("/events"))
  })

  calls
}

fn counted(edit calls: List<Int>, send: fn() -> Reply) -> Reply {
  before = scenarios.checkpoint().requests
  reply = send()
  expect reply.status() < 300
  calls.push(scenarios.checkpoint().requests - before)
  reply
}
