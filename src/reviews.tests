import keys
import sql
import server/scenarios
import ./scenes {
  advise, approve, owner, plant, refusal, stands, test_keys, treat, with_farm, with_standing_wheat,
}

with scenarios
with Keys, keys.KeyChecks = test_keys()

test "an approval stands after its own sowing, but not after a late record" {
  with_farm(:home_and_hill, farm => {
    scenes.rest_lentils(farm)
    _ = approve(farm.worker, 1, "lentils", "2027-03-01")
    expect plant(farm.worker, 1, "lentils", "2027-03-01").status() == 201
    expect stands(1)
    expect owner().get("/approvals/2").status() == 404

    _ = treat(farm.worker, 1, "clopyralid", "2027-02-01")
    expect not stands(1)
    reviewed = owner().get("/approvals/1")
    expect reviewed.int_at("report.restrictions.0.event.id") == 3

    _ = advise(farm.adviser, "clopyralid", "lentils", 28)
    expect stands(1)
  })
}

test "once an approved crop has been sown, the date for sowing it again waits for that" {
  with_farm(:home_and_hill, farm => {
    scenes.rest_lentils(farm)
    _ = approve(farm.worker, 1, "lentils", "2027-03-01")
    _ = plant(farm.worker, 1, "lentils", "2027-03-01")
    _ = treat(farm.worker, 1, "clopyralid", "2026-06-01")
    expect owner().get("/approvals/1").text_at("report.ready_on") == "2029-02-28"

    _ = scenes.void(owner(), 1)
    expect refusal(approve(farm.worker, 1, "lentils", "2029-02-27")) == "409 not_ready"
    expect approve(farm.worker, 1, "lentils", "2029-02-28").status() == 201
  })
}

test "a review's later date waits for the approval's own sowing" {
  with_standing_wheat(farm => {
    id = approve(farm.worker, 1, "canola", "2027-03-03").int_at("id")
    _ = plant(farm.worker, 1, "canola", "2027-03-01", id)
    _ = scenes.advise(farm.adviser, "wheat", "canola", 230, "harvest")

    reviewed = owner().get("/approvals/{id}")
    expect reviewed.int_at("report.restrictions.size") == 1
    expect reviewed.text_at("report.restrictions.0.clears_on") == "2027-03-04"
    expect reviewed.text_at("report.ready_on") == "2027-06-19"
  })
}

test "a review that leaves out another approval's sowing doesn't bring that approval back" {
  with_standing_wheat(farm => {
    _ = scenes.give_season(farm.adviser, scenes.wheat, 0)
    earlier = approve(farm.worker, 1, "wheat", "2027-02-28").int_at("id")
    later = approve(farm.worker, 1, "wheat", "2027-03-01").int_at("id")
    expect plant(farm.worker, 1, "wheat", "2027-03-01", earlier).status() == 201

    _ = scenes.give_season(farm.adviser, scenes.wheat, 300)
    expect stands(later)
  })
}

test "an older build's approval on new ground doesn't stand if its crop lacks advice" {
  inserts: [Sql] = [
    "insert into plot (name, name_key, acres) values ('B', 'b', 60)",
    "insert into field (name, starts_on) values ('Rented', '2027-01-01')",
    "insert into field_plot values (2, 2)",
    """
      insert into event (kind, field_id, subject_id, date, entered_by)
      values ('approval', 2, 2, '2027-05-01', 1)
      """,
  ]
  scenes.with_database_from(:before_seasons, inserts, () => {
    expect not stands(1)
    reviewed = owner().get("/approvals/1")
    expect reviewed.text_at("report.doubts.0.reason") == "no_records"
    expect reviewed.text_at("report.ready_on") == "2028-12-30"
  })
}
