import keys
import sql
import tasks
import server/scenarios { Reply }
import server/test_db
import ./scenes {
  Farm, approve, ask, broken_rule, harvest, owner, plant, refusal, restore, restrictions, stands,
  test_keys, treat, void, with_farm,
}

with scenarios
with Keys, keys.KeyChecks = test_keys()

// It's event 1.
fn void_a_spraying(farm: Farm, reason: Str = "wrong field") {
  expect treat(farm.worker, 1, "clopyralid", "2026-06-01").int_at("id") == 1
  expect void(owner(), 1, reason).status() == 200
}

// That event as it's shown, with a `void_reason` or a `restore_reason`.
fn spraying(key: Str, reason: Str) -> Text {
  `{"id":1,"kind":"treatment","name":"clopyralid","date":"2026-06-01","field_id":1,`
    + `"field_name":"Home","entered_by":"will",`
    + "\"{key}\":\"{reason}\"}"
}

fn listed() -> Text { owner().get("/events").json_at("items") }
fn lentils() -> Reply { ask([1, 2], "lentils", "2027-04-15") }

test "a restored spraying is the same event, and restricts its ground again" {
  with_farm(:home, farm => {
    void_a_spraying(farm)
    expect lentils().json_at("acres.clear") == "160.0000"

    restored = restore(owner(), 1, "wrong line")
    expect restored.status() == 200 and restored.body == spraying("restore_reason", "wrong line")
    expect lentils().json_at("acres.restricted") == "160.0000"
    expect lentils().text_at("ready_on") == "2027-11-23"
  })
}

test "an event is restored on its own field, though that has retired" {
  with_farm(:home, farm => {
    void_a_spraying(farm)
    _ = scenes.redraw("2026-10-01", [1], [("East", [1]), ("West", [2])])
    expect restore(owner(), 1, "wrong line").status() == 200

    west = ask([2], "lentils", "2027-04-15")
    expect west.json_at("acres.restricted") == "60.0000"
    expect west.text_at("ready_on") == "2027-11-23"
    expect west.json_at("restrictions.0.event") == spraying("restore_reason", "wrong line")
  })
}

test "a restored spraying overtakes an approval, and changes no other event" {
  with_farm(:home, farm => {
    void_a_spraying(farm)
    approval = approve(farm.worker, 1, "lentils", "2027-04-15")
    restored = restore(owner(), 1)
    expect restored.status() == 200 and not stands(2)
    expect owner().get("/approvals/2").text_at("report.ready_on") == "2027-11-23"
    expect listed() == "[{restored.body},{approval.body}]"
  })
}

test "a planting's harvest counts again with it, unless that's void too" {
  (voided_ids, ready_on) = each((List.filled(1, 1), "2026-08-24"), ([1, 2], "2026-08-16"))
  with_farm(:home, farm => {
    scenes.rest_after_wheat(farm)
    _ = plant(farm.worker, 1, "wheat", "2025-09-20")
    _ = harvest(farm.worker, 1, 1, "2026-07-25")
    for id in voided_ids { expect void(owner(), id).status() == 200 }
    expect ask([1, 2], "canola", "2026-08-01").json_at("is_ready") == "true"

    expect restore(owner(), 1).status() == 200
    expect ask([1, 2], "canola", "2026-08-01").text_at("ready_on") == ready_on
  })
}

test "a restored harvest counts once its planting does, and only if it's the earliest" {
  (redone_on, ready_on) = each(("2026-07-20", "2026-08-19"), ("2026-07-30", "2026-08-24"))
  with_farm(:home, farm => {
    scenes.rest_after_wheat(farm)
    _ = plant(farm.worker, 1, "wheat", "2025-09-20")
    _ = void(owner(), harvest(farm.worker, 1, 1, "2026-07-25").int_at("id"))
    expect harvest(farm.worker, 1, 1, redone_on).status() == 201
    _ = void(owner(), 1)

    expect restore(owner(), 2).status() == 200
    expect ask([1, 2], "canola", "2026-08-01").json_at("is_ready") == "true"
    expect restore(owner(), 1).status() == 200
    expect ask([1, 2], "canola", "2026-08-01").text_at("ready_on") == ready_on
  })
}

test "a restored approval stands, and keeps its ground" {
  with_farm(:home, farm => {
    _ = void(owner(), approve(farm.worker, 1, "canola", "2027-04-15").int_at("id"))
    expect not stands(1) and ask([1, 2], "lentils", "2027-05-01").json_at("is_ready") == "true"

    restored = restore(owner(), 1)
    expect restored.status() == 200 and stands(1)
    expect owner().get("/approvals/1").json_at("approval") == restored.body
    report = ask([1, 2], "lentils", "2027-05-01")
    expect restrictions(report) == ["growing 1 on [1,2] until 2027-08-03"]
    expect report.json_at("acres.restricted") == "160.0000"
    expect report.text_at("ready_on") == "2027-08-03"
  })
}

test "an approval stays void while another has its day or its season" {
  (crop, date, code) = each(
    ("wheat", "2027-03-15", "not_clear"),
    ("canola", "2027-04-15", "not_clear"),
    ("lentils", "2027-04-15", "upsets_approval"),
    ("lentils", "2027-08-02", "upsets_approval"),
  )
  with_farm(:home, farm => {
    _ = void(owner(), approve(farm.worker, 1, "canola", "2027-04-15").int_at("id"))
    _ = scenes.redraw("2027-02-01", [1], [("East", [1]), ("West", [2])])
    expect approve(farm.worker, 3, crop, date).status() == 201
    before = listed()
    expect refusal(restore(owner(), 1)) == "409 {code}"
    expect listed() == before and stands(2)

    _ = void(owner(), 2)
    expect restore(owner(), 1).status() == 200 and stands(1)
  })
}

test "an approval stays void while its ground is waiting, or unknown" {
  treatment = each("clopyralid", "lime")
  with_farm(:home, farm => {
    _ = void(owner(), approve(farm.worker, 1, "lentils", "2027-04-15").int_at("id"))
    _ = farm.worker.post("/treatments", `{"name":"lime"}`)
    _ = treat(farm.worker, 1, treatment, "2027-03-01")
    expect refusal(restore(owner(), 1)) == "409 not_clear"

    _ = scenes.advise(farm.adviser, treatment, "lentils", 45)
    expect restore(owner(), 1).status() == 200 and stands(1)
  })
}

test "a past approval is restored unless another crop has stood in its season" {
  (crop, sown_on, status) = each(
    ("canola", "2027-03-01", 200),
    ("canola", "2027-03-02", 409),
    ("wheat", "2027-06-18", 409),
    ("wheat", "2027-06-19", 200),
    ("lentils", "2027-04-01", 200),
  )
  with_farm(:home, farm => {
    _ = void(owner(), approve(farm.worker, 1, "canola", "2027-03-01").int_at("id"))
    scenarios.move_clock(200 * 24h)
    expect plant(farm.worker, 1, crop, sown_on).status() == 201
    expect restore(owner(), 1).status() == status
  })
}

test "an approval's ground needn't be free where it has been sown" {
  with_farm(:home, farm => {
    _ = approve(farm.worker, 1, "canola", "2027-03-03")
    _ = scenes.redraw("2027-02-01", [1], [("East", [1]), ("West", [2])])
    _ = plant(farm.worker, 2, "canola", "2027-02-10", 1)
    _ = harvest(farm.worker, 2, 2, "2027-02-20")
    expect approve(farm.worker, 2, "wheat", "2027-03-01").status() == 201
    _ = void(owner(), 1)
    expect restore(owner(), 1).status() == 200

    expect plant(farm.worker, 3, "canola", "2027-02-10", 1).status() == 201
    _ = void(owner(), 1)
    expect restore(owner(), 1).status() == 200

    for id in [1, 2] { _ = void(owner(), id) }
    expect refusal(restore(owner(), 1)) == "409 not_clear"
  })
}

test "of two restores and a plan that want the same ground at once, one gets it" {
  with_farm(:home, farm => {
    for crop in ["canola", "wheat"] {
      _ = void(owner(), approve(farm.worker, 1, crop, "2027-04-15").int_at("id"))
    }

    statuses = simulate(only: [], () => tasks.map_index(3, id => {
      reply = if id == 0 {
        approve(farm.worker, 1, "canola", "2027-05-01")
      } else {
        restore(owner(), id)
      }

      reply.status()
    }))

    expect statuses.count(status => status == 409) == 2 and statuses.any(status => status < 300)
  })
}

test "a restored sowing takes its approval's place again" {
  with_farm(:home, farm => {
    _ = approve(farm.worker, 1, "canola", "2027-03-03")
    _ = void(owner(), plant(farm.worker, 1, "canola", "2027-03-01", 1).int_at("id"))
    expect restore(owner(), 2).int_at("approval_id") == 1
    expect owner().get("/approvals/1").json_at("sown_plot_ids") == "[1,2]"
    expect restrictions(lentils()) == ["growing 2 on [1,2] until 2027-06-19"]
  })
}

test "an event shows only its latest reason, and the others stay on file" {
  with_farm(:home, farm => {
    void_a_spraying(farm, "a")
    expect restore(owner(), 1, "b").status() == 200
    expect void(owner(), 1, "c").body == spraying("void_reason", "c")
    expect listed() == "[{spraying("void_reason", "c")}]" and restrictions(lentils()) == []
    expect refusal(void(owner(), 1)) == "409 already_void"

    expect restore(owner(), 1, "d").body == spraying("restore_reason", "d")
    expect listed() == "[{spraying("restore_reason", "d")}]"
    expect lentils().json_at("acres.restricted") == "160.0000"
    expect refusal(restore(owner(), 1)) == "409 not_void"
    expect test_db.rows("select reason from event_void order by turn") == [["a"], ["c"]]
    expect test_db.rows("select reason from event_restore order by turn") == [["b"], ["d"]]
  })
}

test "a restore needs an owner, a reason and an event that's void" {
  with_farm(:home, farm => {
    void_a_spraying(farm, "a")
    for (client, reason, status) in [
      (farm.worker, "b", 403),
      (farm.adviser, "b", 403),
      (owner(), " ", 400),
      (owner(), "é".repeat(1_001), 400),
    ] {
      expect restore(client, 1, reason).status() == status
      expect listed() == "[{spraying("void_reason", "a")}]"
    }

    never_voided = plant(farm.worker, 1, "wheat", "2025-09-20").int_at("id")
    expect refusal(restore(owner(), never_voided)) == "409 not_void"
    expect restore(owner(), 99).status() == 404
    expect restore(owner(), 1, "é".repeat(1_000)).status() == 200
  })
}

test "of two restores at once one is kept, and so is one of two voids after that" {
  with_farm(:home, farm => {
    void_a_spraying(farm)
    simulate(only: [], () => {
      expect tasks.map_index(2, _ => restore(owner(), 1).status()).sorted() == [200, 409]
      expect tasks.map_index(2, _ => void(owner(), 1).status()).sorted() == [200, 409]
    })
  })
}

test "the database keeps each restore, and has voids and restores take turns" {
  with_farm(:home, farm => {
    void_a_spraying(farm)
    expect broken_rule(
      "insert into event_void (event_id, turn, reason, voided_by) values (1, 2, 'again', 1)"
    ) == "void_follows_a_restore"

    _ = restore(owner(), 1)
    expect broken_rule("update event_restore set restored_by = 2") == "restore_never_changes"
    expect broken_rule("delete from event_restore") == "restore_is_kept"
  })
}

test "an event that an older build voided is still void, and can be restored" {
  inserts: [Sql] = [
    """
      insert into event (kind, field_id, subject_id, date, entered_by)
      values ('planting', 1, 1, '2027-02-20', 1)
      """,
    "insert into event_void (event_id, reason, voided_by) values (1, 'a', 1)",
  ]
  scenes.with_database_from(:before_restores, inserts, () => {
    expect owner().get("/events").text_at("items.0.void_reason") == "a"
    expect restrictions(ask([1], "rye", "2027-03-01")) == []

    expect restore(owner(), 1).status() == 200
    expect restrictions(ask([1], "rye", "2027-03-01")) == ["waiting 1 on [1] until 2027-03-22"]
    expect void(owner(), 1).status() == 200
  })
}
