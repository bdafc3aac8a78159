import keys
import tasks
import server/scenarios { Reply }
import ./scenes {
  Farm, advise, approve, ask, clopyralid, give_season, lentils, owner, plant, ready_on, refusal,
  stands, test_keys, treat, wheat, with_farm, with_server,
}

with scenarios
with Keys, keys.KeyChecks = test_keys()

fn add_barley_by_mistake(farm: Farm) -> Int {
  farm.worker.post("/treatments", `{"name":"barley"}`).int_at("id")
}

test "crops and treatments share one list of names, whatever their case" {
  with_server(() => {
    adviser = scenes.add_adviser_and_subjects()
    expect refusal(adviser.post("/treatments", `{"name":"WHEAT "}`)) == "409 name_taken"
    expect owner().get("/crops").int_at("items.size") == 3
    expect owner().get("/treatments").json_at("items")
      == `[{"id":4,"kind":"treatment","name":"clopyralid"}]`
  })
}

test "the database refuses to change a crop or a treatment" {
  with_server(() => {
    _ = scenes.add_adviser_and_subjects()
    expect scenes.broken_rule("update subject set kind = 'crop'") == "subject_never_changes"
  })
}

test "a treatment that was added by mistake holds up new ground until it's removed" {
  with_farm(:north_and_south, farm => {
    rented = scenes.rent_plot_c()
    _ = give_season(farm.adviser, scenes.canola, 0)  // So its approval restricts nothing.
    expect approve(farm.worker, rented, "canola", "2027-05-01").status() == 201
    barley = add_barley_by_mistake(farm)
    for crop in ["canola", "lentils"] {
      expect ready_on(3, crop) == "2028-12-30"
      expect ask([2], crop, "2027-05-01").json_at("is_ready") == "true"
    }

    expect not stands(1)

    expect farm.adviser.delete("/treatments/{barley}").status() == 204
    expect not owner().get("/treatments").contains("barley")
    expect ready_on(3, "canola") == "2027-05-01" and ready_on(3, "lentils") == "2028-06-23"
    expect stands(1)
    expect farm.adviser.post("/crops", `{"name":"barley"}`).status() == 201
  })
}

test "only the adviser removes a name, by an id of the right kind" {
  with_farm(:north_and_south, farm => {
    barley = add_barley_by_mistake(farm)
    for other in [farm.worker, owner()] {
      expect other.delete("/crops/{wheat}").status() == 403
      expect other.delete("/treatments/{barley}").status() == 403
    }

    for path in ["/crops/{clopyralid}", "/crops/{barley}", "/treatments/{wheat}", "/crops/99"] {
      expect farm.adviser.delete(path).status() == 404
    }

    expect owner().get("/crops").int_at("items.size") == 3
    expect owner().get("/treatments").int_at("items.size") == 2
  })
}

test "a name is in use on either side of a period, until that's deleted" {
  with_farm(:north_and_south, farm => {
    for path in ["/treatments/{clopyralid}", "/crops/{lentils}"] {
      expect refusal(farm.adviser.delete(path)) == "409 name_in_use"
    }

    expect farm.adviser.delete("/waiting-periods/1").status() == 204
    expect farm.adviser.delete("/crops/{lentils}").status() == 204
    expect farm.adviser.delete("/crops/{lentils}").status() == 404
    expect refusal(ask([2], "lentils", "2027-05-01")) == "422 no_such_name"
    expect farm.worker.post("/treatments", `{"name":"lentils"}`).status() == 201
  })
}

type Use = planting | approval | treatment | period_before | period_after

// Adds a name if it has to, and returns the path that would remove the one that this use is of.
fn Use.unused_name(self, farm: Farm) -> Text {
  if self is :treatment | :period_after {
    "/treatments/{add_barley_by_mistake(farm)}"
  } else {
    "/crops/{wheat}"
  }
}

fn Use.send(self, farm: Farm) -> Reply {
  match self {
    :planting => plant(farm.worker, 2, "wheat", "2026-05-01")
    :approval => approve(farm.worker, 2, "wheat", "2027-05-01")
    :treatment => treat(farm.worker, 2, "barley", "2026-05-01")
    :period_before => advise(farm.adviser, "clopyralid", "wheat", 30)
    :period_after => advise(farm.adviser, "barley", none, 30)
  }
}

fn records() -> List<Text> {
  ["/crops", "/treatments", "/waiting-periods", "/events"].map(path => copy owner().get(path).body)
}

test "any use keeps a name, even once it's voided, and the refusal changes nothing" {
  use = each(Use.all)
  with_farm(:north_and_south, farm => {
    path = use.unused_name(farm)
    expect use.send(farm).status() < 300
    before = records()
    expect refusal(farm.adviser.delete(path)) == "409 name_in_use"
    expect records() == before

    if use is :planting | :approval | :treatment {
      expect scenes.void(owner(), 1).status() == 200
      expect refusal(farm.adviser.delete(path)) == "409 name_in_use"
    }
  })
}

test "of a removal and a first use that are sent at once, one is refused as if it came second" {
  use = each(Use.all)
  with_farm(:north_and_south, farm => {
    path = use.unused_name(farm)
    (removed, used) =
      simulate(only: [], () => tasks.all(() => farm.adviser.delete(path), () => use.send(farm)))
    if removed.status() == 204 {
      expect refusal(used) == "422 no_such_name"
    } else {
      expect refusal(removed) == "409 name_in_use" and used.status() < 300
    }
  })
}

test "a retry gets the first removal's answer, and a retried addition doesn't undo it" {
  with_farm(:north_and_south, farm => {
    worker = farm.worker.with_header("idempotency-key", "k")
    barley = add_barley_by_mistake(Farm { ..farm, worker })
    adviser = farm.adviser.with_header("idempotency-key", "k")
    for _ in 0..2 {
      expect adviser.delete("/treatments/{barley}").status() == 204
    }

    expect worker.post("/treatments", `{"name":"barley"}`).status() == 409
    expect not owner().get("/treatments").contains("barley")
  })
}

test "a crop's season is 0 days until the adviser sets it" {
  with_farm(:north_and_south, farm => {
    expect farm.adviser.post("/crops", `{"name":"Oats"}`).int_at("season_days") == 0
    for days in [36_500, 0, 110] {
      crop = give_season(farm.adviser, lentils, days)
      expect crop.status() == 200
      expect crop.body == `{"id":3,"kind":"crop","name":"lentils","season_days":` + "{days}}"

      listed = owner().get("/crops")
      expect listed.json_at("items.2") == crop.body and listed.int_at("items.3.season_days") == 0
    }
  })
}

test "a season needs the adviser, a crop and a real number of days" {
  with_farm(:north_and_south, farm => {
    for other in [farm.worker, owner()] { expect give_season(other, lentils, 1).status() == 403 }
    for id in [clopyralid, 99] { expect give_season(farm.adviser, id, 1).status() == 404 }
    for days in [-1, 36_501] {
      expect give_season(farm.adviser, lentils, days).status() == 400
    }
  })
}

test "a season doesn't complete a crop's advice, or keep its name in use" {
  with_farm(:north_and_south, farm => {
    _ = scenes.rent_plot_c()
    expect give_season(farm.adviser, wheat, 100).status() == 200
    expect ready_on(3, "wheat") == "2028-12-30"
    expect farm.adviser.delete("/crops/{wheat}").status() == 204
    expect farm.adviser.post("/crops", `{"name":"wheat"}`).int_at("season_days") == 0
  })
}

test "a crop is removed even if its season is set at the same time" {
  with_farm(:north_and_south, farm => {
    oats = scenes.add_crop(farm.adviser, "oats")
    (removed, set) = simulate(
      only: [],
      () => tasks.all(
        () => farm.adviser.delete("/crops/{oats}"),
        () => give_season(farm.adviser, oats, 100),
      ),
    )
    expect removed.status() == 204 and set.status() is 200 | 404
    expect not owner().get("/crops").contains("oats")
  })
}
