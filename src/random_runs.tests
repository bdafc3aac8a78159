// Takes random runs of steps, in the service and in a plain diary, and expects them to agree on
// which requests are accepted and on every report. Steps are dated in any order.
import json
import keys
import random { Rng }
import server/scenarios { Reply, TestClient }
import ./diary { Advice, Diary, Entry, Field, Report, Thing, date, last_day, today }
import ./scenes { owner, test_keys, with_server }

with scenarios
with Keys, keys.KeyChecks = test_keys()

const all_plots: List<Int> = [1, 2, 3, 4]
const crops: List<Thing> = [:wheat, :lentils]
const usable: List<Thing> = [:wheat, :lentils, :clopyralid, :picloram]

// `seen` has each kind of request that was sent, with each way that it ended.
type Run { rng: Rng, adviser: TestClient, diary: Diary = Diary {}, seen: Set<Text> = Set() }

fn Run.pick<T: Copy>(edit self, items: [T]) -> T { items[@rng.below(items.size)] }

fn Run.some_plots(edit self) -> List<Int> {
  count = @rng.between(1, 4)
  @rng.sample(all_plots, count).sorted()
}

// It's usually one that's on the map that day.
fn Run.some_field(edit self, day: Int) -> Field {
  on_map = @diary.fields.filter(field => field.is_on_map(day))
  if on_map.is_empty() or @rng.chance(0.1) { @pick(@diary.fields) } else { @pick(on_map) }
}

// `expected` is a status, and then a code if that matters. Returns whether the request was
// accepted.
fn Run.ends(edit self, step: Str, reply: Reply, expected: Str) -> Bool {
  expect expected == if expected.has(' ') { scenes.refusal(reply) } else { "{reply.status()}" }
  @seen.add("{step} {expected}")
  reply.status() < 300
}

fn list_of(thing: Thing) -> Str {
  if thing.is_treatment() { "/treatments" } else { "/crops" }
}

fn Run.list(edit self, thing: Thing) {
  if @diary.listed.has(thing) { return }
  reply = @adviser.post(list_of(thing), json.object().put("name", thing.name).finish())
  @diary.listed[thing] = reply.int_at("id")
}

// A crop that's removed is added again at once, so that it can still be asked about.
fn Run.list_or_remove(edit self, thing: Thing) {
  id = @diary.listed.get(thing) else return @list(thing)
  expected = if @diary.mentions(thing) { "409 name_in_use" } else { "204" }
  if @ends("remove", @adviser.delete("{list_of(thing)}/{id}"), expected) {
    _ = @diary.listed.swap_remove(thing)
    _ = @diary.seasons.swap_remove(thing)
  }

  if crops.has(thing) { @list(thing) }
}

fn Run.correct_acres(edit self) {
  id = @pick(all_plots)
  acres = @pick<diary.Acres>([0.0001, 0.3333, 7, 160.25, 100_000])
  _ = @ends("acres", scenes.set_acres(owner(), id, "{acres}"), "200")
  @diary.acres[id - 1] = acres
}

fn Run.draw(edit self, starts: Int) {
  retires: Int? = if @rng.chance(0.25) { @rng.between(max(starts + 1, 1), last_day) } else { none }
  plot_ids = @some_plots()
  reply = scenes.draw("Drawn", plot_ids, date(starts), retires.map(day => date(day)))

  var next = @diary
  next.fields.push(Field { id: id_at(reply, "id"), plot_ids, starts, retires })
  @change_map("draw", reply, next)
}

// `next` is the diary with the new fields at the end of its list.
fn Run.change_map(edit self, step: Str, reply: Reply, take next: Diary) {
  if next.has_overlap() {
    _ = @ends(step, reply, "409")
  } else if next.work_on_part_of(next.fields[@diary.fields.size..]) is some(work) {
    _ = @ends(step, reply, "409 partly_covered")
    expect reply.text_at("error").starts_with("Event {work.id}, on {date(work.day)}, ")
  } else if @ends(step, reply, "201") {
    @diary = next
  }
}

// What's refused has no id, and isn't kept.
fn id_at(reply: Reply, path: Str) -> Int {
  if reply.status() == 201 { reply.int_at(path) } else { 0 }
}

// Retires a field or two, and deals out the plots that are then free into as many as two new ones.
fn Run.redraw(edit self, day: Int) {
  retiring = [@some_field(day), @some_field(day)]
  ids = Set.of(retiring.map(field => field.id)).keys()
  var next = @diary
  for edit field in next.fields {
    if ids.has(field.id) { field.retires = day }
  }

  // Now and then a free plot is left out, or one is taken from a field that's staying.
  dealt = all_plots.filter(id => next.is_mapped(id, day) == @rng.chance(0.1))
  outlines = dealt.group_by(_ => @rng.below(2)).values()
  reply = scenes.redraw(date(day), ids, outlines.map(plot_ids => ("Redrawn", plot_ids)))
  for at, plot_ids in outlines {
    id = id_at(reply, "fields.{at}.id")
    next.fields.push(Field { id, plot_ids, starts: day, retires: retiring[0].retires })
  }

  if retiring.any(field => not field.is_on_map(day)) {
    _ = @ends("redraw", reply, "409 field_not_on_map")
  } else if not outlines.is_empty() and retiring[0].retires != retiring[1].retires {
    _ = @ends("redraw", reply, "409 retirements_differ")
  } else {
    @change_map("redraw", reply, next)
  }
}

// Takes every field off the map from its first day. What was done on them stays in the ground.
fn Run.wipe_map(edit self) {
  for edit field in @diary.fields {
    if not field.is_on_map(field.starts) { continue }
    expect scenes.redraw(date(field.starts), [field.id], []).status() == 201
    field.retires = field.starts
  }
}

fn Run.work(edit self, day: Int) { @record(@some_field(day), @pick(usable), day) }

fn Run.record(edit self, field: Field, thing: Thing, day: Int) {
  @list(thing)
  reply = if crops.has(thing) {
    scenes.plant(owner(), field.id, thing.name, date(day))
  } else {
    scenes.treat(owner(), field.id, thing.name, date(day))
  }

  expected = if day > today {
    "422 date_in_future"
  } else if not field.is_on_map(day) {
    "409 field_not_on_map"
  } else {
    "201"
  }

  if @ends("record", reply, expected) {
    @diary.entries.push(Entry { id: reply.int_at("id"), thing, day, plot_ids: field.plot_ids })
  }
}

// It usually names a planting.
fn Run.harvest(edit self, day: Int) {
  plantings = @diary.entries.filter(entry => entry.is_work() and crops.has(entry.thing))
  if plantings.is_empty() { return }
  named = if @rng.chance(0.1) { @pick(@diary.entries) } else { @pick(plantings) }
  field = @some_field(day)
  plot_ids = field.plot_ids.filter(id => named.plot_ids.has(id))
  reply = scenes.harvest(owner(), field.id, named.id, date(day))

  expected = if day > today {
    "422 date_in_future"
  } else if not plantings.has(named) or named.is_void or named.day > day {
    "422 wrong_planting"
  } else if not field.is_on_map(day) {
    "409 field_not_on_map"
  } else if plot_ids.all(id => @diary.harvest_day(named, id) is not none) {
    "409 nothing_to_harvest"
  } else {
    "201"
  }

  if @ends("harvest", reply, expected) {
    id = reply.int_at("id")
    @diary.entries.push(Entry { id, thing: named.thing, day, plot_ids, harvest_of: named.id })
  }
}

fn Run.approve(edit self, day: Int) {
  field = @some_field(day)
  crop = @pick(crops)
  reply = scenes.approve(owner(), field.id, crop.name, date(day))
  plan = Entry {
    id: id_at(reply, "id"),
    thing: crop,
    day,
    plot_ids: field.plot_ids,
    is_approval: true,
  }

  report = @diary.report(field.plot_ids, crop, day)

  // It's morning in UTC, so yesterday is still today in the far west.
  expected = if day < today - 1 {
    "422 date_in_past"
  } else if not field.is_on_map(day) {
    "409 field_not_on_map"
  } else if not report.is_ready {
    "409 not_ready"
  } else if @diary.beside(plan).any(other => other.is_work() and other.day > day) {
    "422 date_in_past"
  } else if @diary.is_upset_by(plan) {
    "409 upsets_approval"
  } else {
    "201"
  }

  if @ends("approve", reply, expected) { @diary.entries.push(plan) }
  if expected == "409 not_ready" { @compare(reply.json_at("report"), report) }
  if expected == "201" and @rng.chance(0.4) { @void_for_a_while(@diary.entries.size - 1) }
  if expected == "201" and day <= today and @rng.chance(0.8) { @record(field, crop, day) }
}

// It usually names an approval, and is of that one's crop.
fn Run.sow(edit self, day: Int) {
  approvals = @diary.entries.filter(entry => entry.is_approval)
  if approvals.is_empty() { return }
  named = if @rng.chance(0.1) { @pick(@diary.entries) } else { @pick(approvals) }
  crop = if crops.has(named.thing) and @rng.chance(0.9) { named.thing } else { @pick(crops) }
  field = @some_field(day)
  reply = scenes.plant(owner(), field.id, crop.name, date(day), named.id)
  report = @diary.leaving_out(entry => entry.id == named.id).report(field.plot_ids, crop, day)

  shares_plot = field.plot_ids.any(id => named.plot_ids.has(id))
  expected = if day > today {
    "422 date_in_future"
  } else if not named.is_approval or named.is_void or named.thing != crop or not shares_plot {
    "422 wrong_approval"
  } else if not field.is_on_map(day) {
    "409 field_not_on_map"
  } else if not report.is_ready {
    "409 not_ready"
  } else {
    "201"
  }

  if @ends("sow", reply, expected) {
    id = reply.int_at("id")
    @diary.entries.push(Entry {
      id,
      thing: crop,
      day,
      plot_ids: field.plot_ids,
      sowing_of: named.id,
    })
  }

  if expected == "409 not_ready" { @compare(reply.json_at("report"), report) }
}

fn Run.void_one(edit self) {
  if not @diary.entries.is_empty() { @void(@rng.below(@diary.entries.size)) }
}

fn Run.void(edit self, at: Int) {
  entry = @diary.entries[at]
  _ = @ends(
    "void",
    scenes.void(owner(), entry.id),
    if entry.is_void { "409 already_void" } else { "200" },
  )
  @diary.entries[at].is_void = true
}

// It usually names an event that's void.
fn Run.restore_one(edit self) {
  voided = @diary.entries.filter(entry => entry.is_void)
  if voided.is_empty() { return }
  named = if @rng.chance(0.1) { @pick(@diary.entries) } else { @pick(voided) }
  @restore(@diary.entries.find(named) else panic("it was picked from those"))
}

fn Run.restore(edit self, at: Int) {
  entry = @diary.entries[at]
  expected: Text = if not entry.is_void {
    "409 not_void"
  } else if entry.is_approval and @diary.objection_to(entry) is some(code) {
    "409 {code}"
  } else {
    "200"
  }

  if @ends("restore", scenes.restore(owner(), entry.id), expected) {
    @diary.entries[at].is_void = false
  }
}

// Voids an approval, and tries to restore it once something else may have taken its ground.
fn Run.void_for_a_while(edit self, at: Int) {
  approval = @diary.entries[at]
  @void(at)
  day = min(approval.day + @rng.between(-1, 2), last_day)
  if day <= today and @rng.chance(0.5) { @work(day) } else { @approve(day) }
  @restore(at)
  @review(@diary.entries[at])
}

fn Run.advise(edit self) {
  after = @pick(usable)
  before: Thing? = if @rng.chance(0.5) { @pick(crops) } else { none }
  days = @rng.between(0, diary.longest_wait)
  @list(after)
  is_from_harvest = crops.has(after) and @rng.chance(0.5)
  from: Str = if is_from_harvest { "harvest" } else { "sowing" }
  id = scenes.advise(@adviser, after.name, before?.name, days, from).int_at("id")
  @diary.advice.retain(line => line.after != after or line.before != before)
  @diary.advice.push(Advice { id, after, before, days, is_from_harvest })
}

fn Run.give_season(edit self) {
  crop = @pick(crops)
  days = @rng.between(0, diary.longest_season)
  id = @diary.listed.get(crop) else panic("every crop is listed")
  _ = @ends("season", scenes.give_season(@adviser, id, days), "200")
  @diary.seasons[crop] = days
}

fn Run.withdraw_advice(edit self) {
  withdrawn = @rng.choice(@diary.advice) else return
  _ = @ends("withdraw", @adviser.delete("/waiting-periods/{withdrawn.id}"), "204")
  @diary.advice.retain(line => line != withdrawn)
}

fn Run.compare(edit self, sent: Str, expected: Report) {
  report = json.decode<Report>(sent)
  for listed in [report.restrictions, report.doubts] {
    expect listed
      .map(found => (found.clears_on is none, found.clears_on else ""))
      .reversed()
      .is_sorted()
    for found in listed { @seen.add("report {found.reason}") }
  }

  expect in_fixed_order(report) == in_fixed_order(expected)
}

// Obstacles that end on the same day may come in any order.
fn in_fixed_order(take report: Report) -> Report {
  report.restrictions.sort_by(found => json.encode(found))
  report.doubts.sort_by(found => json.encode(found))
  report
}

fn Run.ask(edit self, plot_ids: [Int], crop: Thing, day: Int) {
  @compare(scenes.ask(plot_ids, crop.name, date(day)).body, @diary.report(plot_ids, crop, day))
}

fn Run.ask_about_field(edit self, day: Int) {
  field = @some_field(day)
  crop = @pick(crops)
  reply = owner().get("/fields/{field.id}/readiness?crop={crop.name}&date={date(day)}")
  if @ends("ask", reply, if field.is_on_map(day) { "200" } else { "409 field_not_on_map" }) {
    @compare(reply.body, @diary.report(field.plot_ids, crop, day))
  }
}

// Rule 12. Void events are listed too.
fn Run.check_lists(self) {
  in_order = @diary.entries.sorted_by(entry => (entry.day, entry.id))
  for plot_id in all_plots {
    covering = in_order.filter(entry => entry.plot_ids.has(plot_id))
    expect scenes.listed_events("plot_id={plot_id}") == covering.map(entry => entry.id)
  }
}

fn Run.review(edit self, approval: Entry) {
  reply = owner().get("/approvals/{approval.id}")
  report = @diary.review(approval)
  stands = report.is_ready and not approval.is_void
  expect reply.json_at("still_stands") == "{stands}"
  expect reply.json_at("sown_plot_ids") == json.encode(@diary.sown_plots(approval))
  @compare(reply.json_at("report"), report)
  @seen.add(
    if stands {
      "review stands"
    } else if approval.is_void {
      "review void"
    } else {
      "review overtaken"
    }
  )
}

fn Run.step(edit self) {
  day = @rng.between(0, last_day)
  match @rng.below(29) {
    0 => @draw(@rng.below(last_day))
    1..=3 => @redraw(day)
    4..=6 => @work(@rng.between(0, today + 1))
    7..=11 => @approve(@rng.between(today - 2, last_day))
    12 => @withdraw_advice()
    13 => @list_or_remove(@pick(Thing.all))
    14 => @give_season()
    15..=17 => @harvest(@rng.between(3, today + 1))
    18..=20 => @sow(@rng.between(today - 4, today + 1))
    21..=23 => @void_one()
    24..=25 => @restore_one()
    26 => @correct_acres()
    else => @advise()
  }

  approval = @rng.choice(@diary.entries.filter(entry => entry.is_approval))
  match @rng.below(3) {
    0 if approval is some(entry) => @review(entry)
    1 => @ask_about_field(day)
    else => @ask(@some_plots(), @pick(crops), day)
  }
}

fn outcomes_of_run(seed: Int) -> Set<Text> {
  var seen = Set<Text>()
  with_server(() => {
    scenes.add_four_plots()
    var run = Run { rng: random.new(seed), adviser: scenes.add_account("ada", "adviser") }
    for crop in crops { run.list(crop) }

    // Some of these have their 730 days of records from the start, and some get them on the way.
    for _ in 0..3 {
      run.draw(run.pick([0, 1, run.rng.below(last_day)]) - diary.two_years)
    }

    run.draw(0)
    for _ in 0..run.rng.below(12) { run.advise() }
    for _ in 0..run.rng.below(4) { run.give_season() }
    for _ in 0..4 { run.list_or_remove(run.pick(Thing.all)) }
    for _ in 0..100 { run.step() }
    for day in 0..=last_day {
      for crop in crops { run.ask(all_plots, crop, day) }
    }

    for at in 0..run.diary.entries.size {
      if run.diary.entries[at].is_approval { run.void_for_a_while(at) }
    }

    // New advice overtakes approvals, including those that have been sown.
    for _ in 0..8 {
      if run.rng.chance(0.25) { run.give_season() }
      run.advise()
      for entry in run.diary.entries.filter(entry => entry.is_approval) { run.review(entry) }
    }

    run.check_lists()
    for _ in 0..4 {
      run.wipe_map()
      run.draw(run.rng.below(last_day))
    }

    run.check_lists()
    seen = run.seen
  })

  seen
}

test "the service agrees with a diary for each plot" (seed: u32) {
  set_time_limit(5m)
  _ = outcomes_of_run(seed)
}

test "a few runs reach every outcome" {
  set_time_limit(5m)
  var seen = Set<Text>()
  for seed in 0..12 { seen.add_all(outcomes_of_run(seed)) }
  expect seen.keys().sorted() == [
    "acres 200",
    "approve 201",
    "approve 409 field_not_on_map",
    "approve 409 not_ready",
    "approve 409 upsets_approval",
    "approve 422 date_in_past",
    "ask 200",
    "ask 409 field_not_on_map",
    "draw 201",
    "draw 409",
    "draw 409 partly_covered",
    "harvest 201",
    "harvest 409 field_not_on_map",
    "harvest 409 nothing_to_harvest",
    "harvest 422 date_in_future",
    "harvest 422 wrong_planting",
    "record 201",
    "record 409 field_not_on_map",
    "record 422 date_in_future",
    "redraw 201",
    "redraw 409",
    "redraw 409 field_not_on_map",
    "redraw 409 partly_covered",
    "redraw 409 retirements_differ",
    "remove 204",
    "remove 409 name_in_use",
    "report growing",
    "report no_advice",
    "report no_records",
    "report waiting",
    "restore 200",
    "restore 409 not_clear",
    "restore 409 not_void",
    "restore 409 upsets_approval",
    "review overtaken",
    "review stands",
    "review void",
    "season 200",
    "sow 201",
    "sow 409 field_not_on_map",
    "sow 409 not_ready",
    "sow 422 date_in_future",
    "sow 422 wrong_approval",
    "void 200",
    "void 409 already_void",
    "withdraw 204",
  ]
}
