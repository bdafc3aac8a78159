// Helpers for scenes, which run the real server beside an empty database, on a simulated network
// and clock. The clock starts on 2027-03-01.
import json
import keys { FakeKeys }
import sql
import server/db { Schema }
import server/scenarios { Reply, TestClient, as_user }
import server/test_db
import ./database
import ./main

const admin_token: Str = "the admin's token for tests"

// The test database accepts any client, so its password is empty.
pub fn test_keys() -> FakeKeys {
  FakeKeys.with_keys([("DATABASE_URL", "".bytes), ("ADMIN_TOKEN", admin_token.bytes)])
}

pub fn with_server(scene: fn()) { test_db.run(main.main, database.Migrations.steps, scene) }

fn with_token(name: Str, token: Str) -> TestClient {
  as_user(name).with_header("authorization", "Bearer {token}")
}

pub fn owner() -> TestClient { with_token("admin", admin_token) }

pub fn add_account(name: Str, role: Str) -> TestClient {
  body = json.object().put("name", name).put("role", role).finish()
  id = owner().post("/accounts", body).int_at("id")
  with_token(name, owner().post("/accounts/{id}/token", "").text_at("token"))
}

// A refusal's status and code, as in "409 name_taken".
pub fn refusal(reply: Reply) -> Text { "{reply.status()} {reply.text_at("code")}" }

pub fn add_plot(name: Str, acres: Str) -> Reply {
  owner().post("/plots", "\{\"name\":{json.quote(name)},\"acres\":{acres}}")
}

pub fn set_acres(client: TestClient, plot_id: Int, acres: Str) -> Reply {
  client.put("/plots/{plot_id}/acres", "\{\"acres\":{acres}}")
}

// Plots 1 to 4. No two sets of them have the same area.
pub fn add_four_plots() {
  for (name, acres) in [("A", "100"), ("B", "60"), ("C", "20"), ("D", "8.8")] {
    expect add_plot(name, acres).status() == 201
  }
}

pub fn draw(name: Str, plot_ids: [Int], starts_on: Str, retired_on: Str? = none) -> Reply {
  body = json.object().put("name", name).put("plot_ids", plot_ids).put("starts_on", starts_on)
  owner().post("/fields", body.put("retired_on", retired_on).finish())
}

// Sends a write that no route makes, and returns the name of the database's rule that refuses it.
pub fn broken_rule(statement: sql.Statement) -> Text? {
  with db.Pool = db.new_pool(), db.Db = test_db.of_scene() {
    _ = db.execute(statement) catch e { return "{e.log_tag()}" }
  }

  none
}

data Outline is json.Json { name: Text, plot_ids: List<Int> }

pub fn redraw(date: Str, retire: [Int], drawn: [(Str, List<Int>)]) -> Reply {
  outlines = drawn.map(((name, plot_ids)) => Outline { name, plot_ids })
  body = json.object().put("date", date).put("retire", retire).put("draw", outlines)
  owner().post("/redraws", body.finish())
}

pub fn add_crop(adviser: TestClient, name: Str) -> Int {
  adviser.post("/crops", json.object().put("name", name).finish()).int_at("id")
}

pub fn advise(
  adviser: TestClient,
  after: Str,
  before: Str?,
  days: Int,
  from: Str? = none,
) -> Reply {
  var body = json.object().put("after", after).put("before", before).put("days", days)
  if from is some(stage) { body = body.put("from", stage) }
  adviser.put("/waiting-periods", body.finish())
}

pub fn give_season(client: TestClient, crop_id: Int, days: Int) -> Reply {
  client.put("/crops/{crop_id}/season", json.object().put("days", days).finish())
}

pub fn plant(
  client: TestClient,
  field_id: Int,
  crop: Str,
  date: Str,
  approval_id: Int? = none,
) -> Reply {
  var body = json.object().put("crop", crop).put("date", date)
  if approval_id is some(id) { body = body.put("approval_id", id) }
  client.post("/fields/{field_id}/plantings", body.finish())
}

pub fn treat(client: TestClient, field_id: Int, treatment: Str, date: Str) -> Reply {
  body = json.object().put("treatment", treatment).put("date", date)
  client.post("/fields/{field_id}/treatments", body.finish())
}

pub fn harvest(client: TestClient, field_id: Int, planting_id: Int, date: Str) -> Reply {
  body = json.object().put("planting_id", planting_id).put("date", date)
  client.post("/fields/{field_id}/harvests", body.finish())
}

pub fn void(client: TestClient, event_id: Int, reason: Str = "wrong field") -> Reply {
  client.post("/events/{event_id}/void", json.object().put("reason", reason).finish())
}

pub fn restore(client: TestClient, event_id: Int, reason: Str = "wrong line") -> Reply {
  client.post("/events/{event_id}/restore", json.object().put("reason", reason).finish())
}

data Listed { id: Int }
data Listing is json.Json { items: List<Listed>, next: Text? = none }

// The ids of the events that a query such as "plot_id=1" lists, on all of its pages.
pub fn listed_events(query: Str) -> List<Int> {
  var ids = List<Int>(), after = ""
  loop {
    page = json.decode<Listing>(owner().get("/events?{query}&limit=10&after={after}").body)
    ids += page.items.map(event => event.id)
    after = page.next else return ids
  }
}

pub fn ask(plot_ids: [Int], crop: Str, date: Str) -> Reply {
  body = json.object().put("plot_ids", plot_ids).put("crop", crop).put("date", date)
  owner().post("/readiness", body.finish())
}

pub fn stands(approval_id: Int) -> Bool {
  json.decode<Bool>(owner().get("/approvals/{approval_id}").json_at("still_stands"))
}

// A report's restrictions, each as in "growing 1 on [1,2] until 2026-07-17", where 1 is the event.
pub fn restrictions(report: Reply) -> List<Text> {
  List.filled_by(report.int_at("restrictions.size"), i => {
    at = "restrictions.{i}"
    "{report.text_at("{at}.reason")} {report.int_at("{at}.event.id")} "
      + "on {report.json_at("{at}.plot_ids")} until {report.text_at("{at}.clears_on")}"
  })
}

// The first date from 2027-05-01 on when the plot is clear.
pub fn ready_on(plot_id: Int, crop: Str) -> Text {
  ask([plot_id], crop, "2027-05-01").text_at("ready_on")
}

pub fn approve(client: TestClient, field_id: Int, crop: Str, date: Str) -> Reply {
  body = json.object().put("crop", crop).put("date", date)
  client.post("/fields/{field_id}/approvals", body.finish())
}

// ## The test farm

pub data Farm { worker: TestClient, adviser: TestClient }

// The farm's fields, which all date from 2020. A name always stands for the same plots.
pub type FarmMap = north_and_south | home | home_and_hill

// In the order of their ids.
fn FarmMap.fields(self) -> List<(Str, List<Int>)> {
  match self {
    :north_and_south => [("North", [1]), ("South", [2])]
    :home => [("Home", [1, 2])]
    :home_and_hill => [("Home", [1, 2]), ("Hill", [3, 4])]
  }
}

// The ids that `add_adviser_and_subjects` gives them.
pub const wheat = 1
pub const canola = 2
pub const lentils = 3
pub const clopyralid = 4

pub fn add_adviser_and_subjects() -> TestClient {
  adviser = add_account("ada", "adviser")
  expect add_crop(adviser, "wheat") == wheat and add_crop(adviser, "canola") == canola
  expect add_crop(adviser, "lentils") == lentils
  expect adviser.post("/treatments", `{"name":"clopyralid"}`).int_at("id") == clopyralid
  adviser
}

// A farm of four plots, with no events. Wheat's season is 300 days, canola's 110 and lentils' 0.
// After clopyralid, lentils wait 540 days and canola none, and there's no advice for wheat.
pub fn with_farm(map: FarmMap, scene: fn(Farm)) {
  with_server(() => {
    add_four_plots()
    for (name, plot_ids) in map.fields() {
      expect draw(name, plot_ids, "2020-01-01").status() == 201
    }

    adviser = add_adviser_and_subjects()
    expect give_season(adviser, wheat, 300).status() == 200
    expect give_season(adviser, canola, 110).status() == 200
    expect advise(adviser, "clopyralid", "lentils", 540).status() == 200
    expect advise(adviser, "clopyralid", "canola", 0).status() == 200
    scene(Farm { worker: add_account("will", "worker"), adviser })
  })
}

// Has lentils wait 730 days after lentils, so that two plantings of them can clash.
pub fn rest_lentils(farm: Farm) {
  expect advise(farm.adviser, "lentils", "lentils", 730).status() == 200
}

// Draws a field of plot 3, which has no history before 2027.
pub fn rent_plot_c() -> Int { draw("Rented", [3], "2027-01-01").int_at("id") }

// Has canola wait 30 days from the harvest of wheat.
pub fn rest_after_wheat(farm: Farm) {
  expect advise(farm.adviser, "wheat", "canola", 30, "harvest").status() == 200
}

pub const sown_wheat = 1

// Home was sown with wheat on 2025-09-20, as the event `sown_wheat`. Barley, whose season is 100
// days, waits for nothing.
pub fn with_standing_wheat(scene: fn(Farm)) {
  with_farm(:home, farm => {
    rest_after_wheat(farm)
    expect give_season(farm.adviser, add_crop(farm.adviser, "barley"), 100).status() == 200
    expect plant(farm.worker, 1, "wheat", "2025-09-20").int_at("id") == sown_wheat
    scene(farm)
  })
}

// ## Databases that older builds left

// A step's name is private, so each build has some words from the first step that it didn't run.
pub table OlderBuild     | next_step: Str {
  before_admin_was_fixed | "set token_hash = null"
  before_seasons         | "create table crop_season"
  before_restores        | "add column turn"
}

// Plot 1 has been in field 1 since 2020. Rye (crop 1) waits 30 days after rye, and nothing comes
// before oats (crop 2).
const older_farm: List<Sql> = [
  "insert into plot (name, name_key, acres) values ('A', 'a', 100)",
  "insert into field (name, starts_on) values ('North', '2020-01-01')",
  "insert into field_plot values (1, 1)",
  "insert into subject (kind, name, name_key) values ('crop', 'rye', 'rye'), ('crop', 'oats', 'oats')",
  "insert into waiting_period (after_id, before_id, days) values (1, 1, 30)",
]

// Starts the server on that build's tables, which hold `older_farm` and then the `inserts`.
pub fn with_database_from(build: OlderBuild, inserts: [Sql], scene: fn()) {
  steps = database.Migrations.steps
  count = steps.find_where(step => step.statement().with_placeholders().contains(build.next_step))
    else panic("a step that has run is never edited")
  test_db.run(main.main, steps[..count], inserts: older_farm + inserts, scene)
}
