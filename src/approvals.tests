import keys
import sql
import tasks
import server/scenarios
import ./scenes { approve, owner, plant, refusal, stands, test_keys, treat, with_farm }

with scenarios
with Keys, keys.KeyChecks = test_keys()

fn count_approvals() -> Int { owner().get("/events?kind=approval").int_at("items.size") }

test "one waiting plot holds up its whole field, until the day its wait ends" {
  with_farm(:home_and_hill, farm => {
    _ = treat(farm.worker, 1, "clopyralid", "2026-06-01")
    _ = scenes.redraw("2027-01-01", [1, 2], [("Corner", [1]), ("Rest", [2, 3, 4])])
    refused = approve(farm.worker, 4, "lentils", "2027-11-22")
    expect refusal(refused) == "409 not_ready"
      and refused.text_at("report.ready_on") == "2027-11-23"
    expect count_approvals() == 0
    expect approve(farm.worker, 4, "lentils", "2027-11-23").status() == 201
  })
}

test "unknown ground isn't approved, and nor is a day that has passed" {
  with_farm(:home_and_hill, farm => {
    _ = treat(farm.worker, 1, "clopyralid", "2021-06-01")
    expect refusal(approve(farm.worker, 1, "wheat", "2027-04-15")) == "409 not_ready"
    expect refusal(approve(farm.worker, 2, "wheat", "2027-02-27")) == "422 date_in_past"
    expect approve(farm.worker, 2, "wheat", "2027-02-28").status() == 201
  })
}

test "a crop that lacks advice isn't approved on new ground until it has 730 days of records" {
  with_farm(:north_and_south, farm => {
    rented = scenes.rent_plot_c()
    for date in ["2027-05-01", "2028-12-29"] {
      expect refusal(approve(farm.worker, rented, "wheat", date)) == "409 not_ready"
    }

    expect approve(farm.worker, rented, "wheat", "2028-12-30").status() == 201
  })
}

test "this morning's spraying can't be dodged by a plan for yesterday" {
  with_farm(:home_and_hill, farm => {
    expect treat(farm.worker, 1, "clopyralid", "2027-03-01").status() == 201
    expect refusal(approve(farm.worker, 1, "lentils", "2027-03-01")) == "409 not_ready"
    expect refusal(approve(farm.worker, 1, "lentils", "2027-02-28")) == "422 date_in_past"

    expect scenes.void(owner(), 1).status() == 200
    expect scenes.redraw("2027-01-01", [1, 2], [("Big", [1, 2, 3, 4])]).status() == 201
    expect scenes.restore(owner(), 1).status() == 200
    expect refusal(approve(farm.worker, 3, "lentils", "2027-02-28")) == "422 date_in_past"

    expect scenes.void(owner(), 1).status() == 200
    expect approve(farm.worker, 3, "lentils", "2027-02-28").status() == 201
  })
}

test "a sowing today rules out a plan for yesterday, on its own plots" {
  with_farm(:home_and_hill, farm => {
    scenes.rest_lentils(farm)
    expect plant(farm.worker, 1, "lentils", "2027-03-01").status() == 201
    expect refusal(approve(farm.worker, 1, "lentils", "2027-02-28")) == "422 date_in_past"
    expect approve(farm.worker, 2, "lentils", "2027-02-28").status() == 201
  })
}

test "plans that clash aren't both approved, in either order, unless one is voided" {
  with_farm(:home_and_hill, farm => {
    scenes.rest_lentils(farm)
    expect approve(farm.worker, 1, "lentils", "2030-01-01").status() == 201
    _ = scenes.redraw("2027-06-01", [1, 2], [("Big", [1, 2, 3, 4])])
    expect refusal(approve(farm.worker, 3, "lentils", "2031-12-31")) == "409 not_ready"
    expect refusal(approve(farm.worker, 3, "lentils", "2028-01-03")) == "409 upsets_approval"
    expect approve(farm.worker, 3, "lentils", "2028-01-02").status() == 201

    _ = scenes.void(owner(), 1)
    expect not stands(1)
    expect approve(farm.worker, 3, "lentils", "2030-01-01").status() == 201
  })
}

test "of three clashing plans that are sent at once, one is approved" {
  with_farm(:home_and_hill, farm => {
    scenes.rest_lentils(farm)
    statuses = tasks.map_index(3, i => approve(farm.worker, 1, "lentils", "2027-04-1{i}").status())
    expect statuses.sorted() == [201, 409, 409] and count_approvals() == 1
  })
}

test "of two clashing plans that are sent at once for fields that share a plot, one is approved" {
  with_farm(:home_and_hill, farm => {
    scenes.rest_lentils(farm)
    _ = scenes.redraw("2028-01-01", [1, 2], [("Middle", [2, 3])])
    plans = [(1, "2027-04-15"), (3, "2028-04-15")]
    statuses = simulate(
      only: [],
      () => tasks.map(
        plans,
        ((field_id, date)) => approve(farm.worker, field_id, "lentils", date).status(),
      ),
    )
    expect statuses.sorted() == [201, 409] and count_approvals() == 1
  })
}

test "a retry gets the first approval, even if a reply is lost" {
  with_farm(:home_and_hill, farm => {
    scenes.rest_lentils(farm)
    worker = farm.worker.with_header("idempotency-key", "k")
    _ = simulate(only: [:lost_reply], () => approve(worker, 1, "lentils", "2027-04-15"))
    expect approve(worker, 1, "lentils", "2027-04-15").status() == 201 and count_approvals() == 1
  })
}

test "nothing is approved over a crop that stands, or is approved to" {
  scenes.with_standing_wheat(farm => {
    _ = plant(farm.worker, 1, "wheat", "2026-09-20")
    early = approve(farm.worker, 1, "barley", "2027-04-15")
    expect refusal(early) == "409 not_ready" and early.text_at("report.ready_on") == "2027-07-17"

    id = approve(farm.worker, 1, "barley", "2027-07-17").int_at("id")
    again = approve(farm.worker, 1, "barley", "2027-07-17")
    expect refusal(again) == "409 not_ready" and again.text_at("report.ready_on") == "2027-10-25"
    expect stands(id)

    _ = scenes.give_season(farm.adviser, scenes.wheat, 310)
    expect not stands(id)
    expect owner().get("/approvals/{id}").text_at("report.ready_on") == "2027-07-27"
  })
}

test "a crop isn't approved if it would still stand on the day of another approval" {
  scenes.with_standing_wheat(farm => {
    expect approve(farm.worker, 1, "wheat", "2027-09-01").status() == 201
    expect refusal(approve(farm.worker, 1, "barley", "2027-05-25")) == "409 upsets_approval"
    expect approve(farm.worker, 1, "barley", "2027-05-24").status() == 201
  })
}

test "of three crops that are planned at once for one field and day, one is approved" {
  scenes.with_standing_wheat(farm => {
    crops = ["canola", "barley", "barley"]
    statuses = tasks.map(crops, crop => approve(farm.worker, 1, crop, "2027-04-15").status())
    expect statuses.sorted() == [201, 409, 409] and count_approvals() == 1
  })
}

test "a database from before seasons keeps its waits, and its approvals that share a day" {
  inserts: [Sql] = [
    """
      insert into event (kind, field_id, subject_id, date, entered_by)
      values ('planting', 1, 1, '2027-02-20', 1),
        ('approval', 1, 1, '2027-05-01', 1), ('approval', 1, 2, '2027-05-01', 1)
      """,
  ]
  scenes.with_database_from(:before_seasons, inserts, () => {
    expect owner().get("/crops").int_at("items.0.season_days") == 0
    expect owner().get("/waiting-periods").text_at("items.0.from") == "sowing"
    expect scenes.restrictions(scenes.ask([1], "rye", "2027-02-20"))
      == ["waiting 1 on [1] until 2027-03-22"]
    for id in [2, 3] { expect stands(id) }
  })
}
