import keys
import server/scenarios
import ./scenes { advise, owner, refusal, test_keys, with_server }

with scenarios
with Keys, keys.KeyChecks = test_keys()

test "the adviser sets, replaces and removes waiting periods" {
  with_server(() => {
    adviser = scenes.add_adviser_and_subjects()
    for days in [100, 540] {
      expect advise(adviser, "Clopyralid", "Lentils", days).int_at("id") == 1
    }

    for days in [10, 30] {
      expect advise(adviser, "clopyralid", none, days).json_at("before") == "null"
    }

    listed = owner().get("/waiting-periods")
    expect listed.json_at("items.0")
      == `{"id":1,"after":"clopyralid","before":"lentils","days":540,"from":"sowing"}`
    expect listed.int_at("items.1.days") == 30 and listed.int_at("items.size") == 2
    expect adviser.delete("/waiting-periods/1").status() == 204
    expect adviser.delete("/waiting-periods/1").status() == 404
  })
}

test "a period needs known names, a crop to protect and a real number of days" {
  with_server(() => {
    adviser = scenes.add_adviser_and_subjects()
    expect refusal(advise(adviser, "wheat", "lentls", 1)) == "422 no_such_name"
    expect refusal(advise(adviser, "wheat", "clopyralid", 1)) == "422 wrong_kind"
    for days in [-1, 36_501] {
      expect advise(adviser, "wheat", "wheat", days).status() == 400
    }
  })
}

test "only a period after a crop runs from harvest" {
  with_server(() => {
    adviser = scenes.add_adviser_and_subjects()
    expect advise(adviser, "wheat", none, 30, "harvest").text_at("from") == "harvest"
    expect advise(adviser, "wheat", none, 30, "flowering").status() == 400
    expect advise(adviser, "clopyralid", none, 30, "sowing").text_at("from") == "sowing"
    expect refusal(advise(adviser, "clopyralid", none, 30, "harvest")) == "422 wrong_kind"
  })
}

test "nobody but the adviser adds a crop or changes a period" {
  with_server(() => {
    _ = advise(scenes.add_adviser_and_subjects(), "wheat", "wheat", 300)
    for other in [owner(), scenes.add_account("will", "worker")] {
      expect advise(other, "wheat", "wheat", 0).status() == 403
      expect other.delete("/waiting-periods/1").status() == 403
      expect other.post("/crops", `{"name":"Wheat 2"}`).status() == 403
    }
  })
}
