// Tests of the whole service: against a plain model, and with every route tried by every role.
import json
import keys
import time { Date }
import server/access_test { Customer }
import server/request_search
import server/scenarios
import server/test_db
import ./scenes { owner, test_keys, with_server }

with scenarios
with Keys, keys.KeyChecks = test_keys()

// ## A diary for each plot
// The model knows nothing of fields. It notes what happens to each plot on each day, and answers a
// question by trying one day after another.

type Crop = wheat | lentils
type Thing = wheat | lentils | clopyralid
type Days = Int where 0 <= it <= 5
type Side = west | east | off_the_map

// A day's layout, which gives each of the four plots a side, and what's done on each side.
data Day { sides: [Side; 4], on_west: Thing?, on_east: Thing? }
type Season = List<Day> where it.size <= 7

data Advice { after: Thing, before: Crop?, days: Days }
type Leaflet = List<Advice> where it.size <= 5

data Model { season: List<Day>, advice: Map<(Thing, Crop?), Int> }

fn Model.standing(self, plot: Int, crop: Crop, day: Int) -> Text {
  var is_unknown = false
  for earlier in -5..=day {
    // The last layout stays in force once the season is over.
    entry = @season.get(min(earlier, @season.size - 1))
    side = entry?.sides[plot] else Side.off_the_map
    done: Thing? = match side {
      _ if earlier >= @season.size => none
      :west => entry?.on_west
      :east => entry?.on_east
      :off_the_map => none
    }

    var is_advised = false
    for (after, before), days in @advice {
      if before is some(only) and only != crop { continue }
      if done == after { is_advised = true }
      if done == after and day - earlier < days { return "restricted" }
      if side == :off_the_map and day - earlier < days { is_unknown = true }
    }

    if done == Thing.clopyralid and not is_advised { is_unknown = true }
    if side == :off_the_map and earlier == day { is_unknown = true }
  }

  if is_unknown { "unknown" } else { "clear" }
}

fn date(day: Int) -> Text { "{Date.from_day_number(19_778 + day)}" }  // from 2024-02-25

// Redraws the whole farm each day, and records that day's work.
fn live_through(season: [Day]) {
  var field_ids = List<Int>()
  for at, day in season {
    if not field_ids.is_empty() {
      expect scenes.redraw(date(at), field_ids, []).status() == 201
    }

    field_ids.clear()

    for (side, done) in [(Side.west, day.on_west), (Side.east, day.on_east)] {
      plot_ids = [1, 2, 3, 4].filter(id => day.sides[id - 1] == side)
      if plot_ids.is_empty() { continue }
      id = scenes.draw(side.name, plot_ids, date(at)).int_at("id")
      field_ids.push(id)

      match done {
        some(:clopyralid) =>
          expect scenes.treat(owner(), id, "clopyralid", date(at)).status() == 201
        some(crop) => expect scenes.plant(owner(), id, crop.name, date(at)).status() == 201
        none => {}
      }
    }
  }
}

test "the service agrees with a diary for each plot" (
  season: Season,
  leaflet: Leaflet,
  crop: Crop,
) {
  set_time_limit(5m)
  with_server(() => {
    scenes.add_four_plots()
    adviser = scenes.add_adviser_and_subjects()
    live_through(season)

    var model = Model { season, advice: Map() }
    for line in leaflet {
      _ = scenes.advise(adviser, line.after.name, line.before?.name, line.days)
      model.advice[(line.after, line.before)] = line.days
    }

    for day in 0..10 {
      report = scenes.ask([1, 2, 3, 4], crop.name, date(day))
      for standing in ["clear", "restricted", "unknown"] {
        ids = [1, 2, 3, 4].filter(id => model.standing(id - 1, crop, day) == standing)
        tenths = ids.sum(id => 11 << (id - 1))
        expect report.json_at("plot_ids.{standing}") == json.encode(ids)
        expect report.json_at("acres.{standing}") == "{tenths / 10}.{tenths % 10}000"
      }

      // Nothing changes once the season and the longest wait are over.
      first = List
        .filled_by(15, i => day + i)
        .first_where(
          later => [0, 1, 2, 3].all(plot => model.standing(plot, crop, later) == "clear")
        )
      expect report.json_at("ready_on") == json.encode(first.map(found => date(found)))
      expect report.json_at("is_ready") == "{first == day}"
    }
  })
}

// ## Roles

// Adds some ground, advice and history, with a request that works for each route.
fn set_up_family(name: Str) -> Customer {
  (head, worker, adviser) = (
    scenes.add_account("{name} senior", "owner"),
    scenes.add_account(name, "worker"),
    scenes.add_account("{name}'s adviser", "adviser"),
  )
  (crop, spray) = ("{name}-wheat", "{name}-spray")
  _ = adviser.post("/crops", json.object().put("name", crop).finish())
  _ = worker.post("/treatments", json.object().put("name", spray).finish())
  _ = scenes.advise(adviser, spray, crop, 30)

  // This plot is left off the map, so that there's room for another field.
  spare_id = scenes.add_plot("{name}'s spare", "1").int_at("id")
  _ = scenes.redraw("2020-01-01", [scenes.draw(name, [spare_id], "2020-01-01").int_at("id")], [])

  plot_id = scenes.add_plot(name, "2.5").int_at("id")
  old_id = scenes.draw(name, [plot_id], "2020-01-01").int_at("id")
  field_id = scenes.redraw("2024-01-01", [old_id], [(name, [plot_id])]).int_at("fields.0.id")
  _ = scenes.treat(worker, field_id, spray, "2026-06-01")
  _ = scenes.void(head, scenes.plant(worker, field_id, crop, "2026-04-01").int_at("id"))
  _ = scenes.ask([plot_id], crop, "2027-04-15")
  _ = worker.get("/fields/{field_id}/readiness?crop={crop}&date=2027-04-15")
  _ = worker.get("/approvals/{scenes.plan(worker, field_id, crop, "2027-04-15").int_at("id")}")

  Customer {
    people: [head, adviser, worker],
    never_changes: [
      ([head, worker], "select * from waiting_period"),
      ([head, worker], "select * from subject where kind = 'crop'"),
      ([adviser], "select * from event"),
      ([adviser, worker], "select * from event_void"),
      ([adviser, worker], "select id, name, role, token_hash::text from account"),
      ([adviser, worker], "select * from plot"),
      ([adviser, worker], "select * from field"),
    ],
  }
}

test "no route lets a role change what isn't its own" {
  set_time_limit(5m)
  access_test.run(with_server, set_up_family, [:shared("/*")], read_rows: test_db.rows)
}

test "no request causes a panic or a 500" (seed: request_search.Seed) {
  set_time_limit(5m)
  request_search.run(with_server, seed, set_up_family)
}
