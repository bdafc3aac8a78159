import keys
import server/scenarios
import ./scenes { owner, refusal, test_keys, with_server }

with scenarios
with Keys, keys.KeyChecks = test_keys()

test "a plot keeps its exact area, under a name of its own" {
  with_server(() => {
    expect scenes.add_plot("A1", "2.0625").status() == 201
    expect refusal(scenes.add_plot(" a1", "3")) == "409 name_taken"
    expect owner().get("/plots").json_at("items") == `[{"id":1,"name":"A1","acres":2.0625}]`
  })
}

test "a plot needs a name, and an area that needs no rounding" {
  with_server(() => {
    for acres in ["0", "-1", "0.00001", "1.00005", "100000.0001"] {
      expect scenes.add_plot("A1", acres).status() == 400
    }

    expect scenes.add_plot(" ", "1").status() == 400
    expect scenes.add_plot("A1", "100000").status() == 201
  })
}
