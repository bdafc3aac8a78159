import keys
import tasks
import server/scenarios { Reply }
import ./scenes { owner, refusal, test_keys, treat, with_farm }

with scenarios
with Keys, keys.KeyChecks = test_keys()

fn spray_north() -> Int { treat(owner(), 1, "clopyralid", "2026-06-01").int_at("id") }
fn merge(date: Str) -> Reply { scenes.redraw(date, [1, 2], [("Whole", [1, 2])]) }
fn lentils_on(plot_ids: [Int]) -> Reply { scenes.ask(plot_ids, "lentils", "2027-04-15") }

fn is_refused_for(reply: Reply, event_id: Int, date: Str) -> Bool {
  reply.status() == 409
    and reply.text_at("code") == "partly_covered"
    and reply.text_at("error").starts_with("Event {event_id}, on {date}, ")
}

test "a merge can't be dated on or before a spraying of one of its halves" {
  with_farm(:north_and_south, _ => {
    id = spray_north()
    before = owner().get("/fields").body
    for date in ["2020-01-01", "2026-03-01", "2026-06-01"] {
      expect is_refused_for(merge(date), id, "2026-06-01")
      expect owner().get("/fields").body == before
    }

    expect merge("2026-06-02").status() == 201
    report = lentils_on([1, 2])
    expect report.json_at("acres")
      == `{"total":160.0000,"clear":60.0000,"restricted":100.0000,"unknown":0.0000}`
    expect report.text_at("ready_on") == "2027-11-23"
  })
}

test "a sprayed field can't take in unknown ground, even once it's renamed or off the map" {
  with_farm(:north_and_south, _ => {
    id = spray_north()
    expect is_refused_for(scenes.redraw("2020-01-01", [1], [("Wider", [1, 3])]), id, "2026-06-01")
    expect lentils_on([3]).json_at("plot_ids.unknown") == "[3]"

    top = scenes.redraw("2020-01-01", [1], [("Top", [1])]).int_at("fields.0.id")
    expect is_refused_for(scenes.redraw("2020-01-01", [top], [("Top", [1, 3])]), id, "2026-06-01")

    expect scenes.redraw("2020-01-01", [top], []).status() == 201
    expect is_refused_for(scenes.draw("Wide", [1, 3], "2020-01-01"), id, "2026-06-01")
    expect is_refused_for(scenes.draw("Wide", [1, 3], "2020-01-01", "2026-06-02"), id, "2026-06-01")
    expect scenes.draw("Wide", [1, 3], "2020-01-01", "2026-06-01").status() == 201
  })
}

test "a void spraying lets a merge through, and can then be recorded again or restored" {
  with_farm(:north_and_south, _ => {
    id = spray_north()
    _ = scenes.void(owner(), id)
    whole = merge("2020-01-01").int_at("fields.0.id")

    if each(true, false) {
      expect treat(owner(), whole, "clopyralid", "2026-06-01").status() == 201
      expect lentils_on([1, 2]).json_at("acres.restricted") == "160.0000"
    } else {
      expect scenes.restore(owner(), id).status() == 200
      expect lentils_on([1, 2]).json_at("acres")
        == `{"total":160.0000,"clear":60.0000,"restricted":100.0000,"unknown":0.0000}`
      expect is_refused_for(
        scenes.redraw("2020-01-01", [whole], [("Big", [1, 2])]),
        id,
        "2026-06-01",
      )
    }
  })
}

test "a sowing holds up a merge, but a harvest or an approval doesn't, and nothing holds up a split" {
  with_farm(:north_and_south, farm => {
    id = scenes.plant(farm.worker, 1, "wheat", "2025-09-20").int_at("id")
    expect scenes.harvest(farm.worker, 1, id, "2026-07-05").status() == 201
    expect scenes.approve(farm.worker, 1, "canola", "2027-04-15").status() == 201
    expect is_refused_for(merge("2025-09-01"), id, "2025-09-20")
    whole = merge("2026-07-01").int_at("fields.0.id")

    spraying = treat(farm.worker, whole, "clopyralid", "2026-10-01").int_at("id")
    expect scenes.redraw("2026-08-01", [whole], [("A", [1]), ("B", [2])]).status() == 201
    expect scenes.restrictions(lentils_on([1, 2]))
      .has("waiting {spraying} on [1,2] until 2028-03-24")
  })
}

test "the refusal names the earliest event on any of the new fields, and the first of a tie" {
  with_farm(:home_and_hill, farm => {
    _ = scenes.redraw("2021-01-01", [1, 2], [("A", [1]), ("B", [2]), ("C", [3]), ("D", [4])])
    for (field_id, date) in [(3, "2026-06-02"), (6, "2026-06-01"), (5, "2026-06-01")] {
      expect treat(farm.worker, field_id, "clopyralid", date).status() == 201
    }

    merged = scenes.redraw("2026-01-01", [3, 4, 5, 6], [("Home", [1, 2]), ("Hill", [3, 4])])
    expect is_refused_for(merged, 2, "2026-06-01")
  })
}

test "of a spraying and a merge dated before it that arrive together, one is kept" {
  with_farm(:north_and_south, farm => {
    replies = simulate(only: [], () => tasks.map_index(2, i => if i == 0 {
      merge("2026-03-01")
    } else {
      treat(farm.worker, 1, "clopyralid", "2026-06-01")
    }))

    outcomes = replies.map(reply => if reply.status() == 201 { "201" } else { refusal(reply) })
    expect outcomes == ["201", "409 field_not_on_map"] or outcomes == ["409 partly_covered", "201"]
  })
}

test "a refusal writes a date as the rest of the service does" (date: Date) {
  expect "{spelled(date)}" == "{date}"
}
