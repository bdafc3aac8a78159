// A plain model of the farm, which random_runs.tests compares with the service. It shares no code
// with the service: it writes each event against its plots, and answers by trying one day after
// another.
import json { Json }
import time { Date }

// Everything is dated from day 0 to `last_day`, but a field may start `two_years` earlier than
// that. The scenes' clock is on `today`.
pub const today = 10
pub const last_day = 15
pub const longest_wait = 5
pub const longest_season = 4
pub const two_years = 730

pub fn date(day: Int) -> Text { "{Date.from_day_number(20_878 - today + day)}" }

expect date(today) == "2027-03-01"

// Barley is on the list only as a treatment, by mistake.
pub type Thing = wheat | lentils | clopyralid | picloram | barley

pub fn Thing.is_treatment(self) -> Bool { self is not :wheat | :lentils }

pub data Field { id: Int, plot_ids: List<Int>, starts: Int, retires: Int? }
pub data Advice { id: Int, after: Thing, before: Thing?, days: Int, is_from_harvest: Bool }

// A harvest has the id of the planting that it's a `harvest_of`, and just the plots that they
// share.
pub data Entry {
  id: Int,
  thing: Thing,
  day: Int,
  plot_ids: List<Int>,
  is_approval: Bool = false,
  is_void: Bool = false,
  harvest_of: Int? = none,
  sowing_of: Int? = none,
}

// Whether it's a planting or a treatment.
pub fn Entry.is_work(self) -> Bool { not @is_approval and @harvest_of is none }

// `listed` has the id of each thing that's on the farm's list. `acres` has the areas of plots 1 to
// 4, which begin as those of `scenes.add_four_plots`.
pub data Diary {
  acres: List<Acres> = [100, 60, 20, 8.8],
  listed: Map<Thing, Int> = Map(),
  fields: List<Field> = [],
  entries: List<Entry> = [],
  advice: List<Advice> = [],
  seasons: Map<Thing, Int> = Map(),
}

fn Diary.season(self, thing: Thing) -> Int { @seasons.get(thing) else 0 }

pub fn Diary.harvest_day(self, planting: Entry, plot_id: Int) -> Int? {
  @entries
    .filter(
      entry => entry.harvest_of == planting.id and not entry.is_void and entry.plot_ids.has(plot_id)
    )
    .map(entry => entry.day)
    .min()
}

pub fn Diary.sown_plots(self, approval: Entry) -> List<Int> {
  approval.plot_ids.filter(id => {
    @entries.any(
      entry => entry.sowing_of == approval.id and not entry.is_void and entry.plot_ids.has(id)
    )
  })
}

fn Diary.unsown_plots(self, entry: Entry) -> List<Int> {
  if not entry.is_approval { return entry.plot_ids }
  sown = @sown_plots(entry)
  entry.plot_ids.filter(id => not sown.has(id))
}

// An approval stays off the plots where it was sown, even if that sowing is left out.
pub fn Diary.leaving_out(self, is_left_out: fn(Entry) -> Bool) -> Diary {
  kept = @entries.filter(entry => entry.harvest_of is not none or not is_left_out(entry))
  Diary { ..self, entries: kept.map(entry => Entry { ..entry, plot_ids: @unsown_plots(entry) }) }
}

pub fn Diary.mentions(self, thing: Thing) -> Bool {
  @entries.any(entry => entry.thing == thing)
    or @advice.any(line => line.after == thing or line.before == thing)
}

pub fn Field.is_on_map(self, day: Int) -> Bool {
  @starts <= day and not (@retires is some(end) and end <= day)
}

pub fn Diary.is_mapped(self, plot_id: Int, day: Int) -> Bool {
  @fields.any(field => field.plot_ids.has(plot_id) and field.is_on_map(day))
}

pub fn Diary.has_overlap(self) -> Bool {
  days.any(day => {
    mapped = @fields.filter(field => field.is_on_map(day)).flat_map(field => field.plot_ids)
    Set.of(mapped).size < mapped.size
  })
}

// The first planting or treatment that was done, on one of these fields' days, to only part of it.
pub fn Diary.work_on_part_of(self, drawn: [Field]) -> Entry? {
  partial = @entries.filter(entry => {
    entry.is_work() and not entry.is_void and drawn.any(field => {
      covered = field.plot_ids.count(id => entry.plot_ids.has(id))
      field.is_on_map(entry.day) and 0 < covered < field.plot_ids.size
    })
  })

  partial.min_by(entry => (entry.day, entry.id))
}

// The days that are worth trying. Nothing begins or ends on any other.
const days: List<Int> = [-two_years, 0, two_years].flat_map(
  start => List.filled_by(last_day + longest_season + longest_wait + 2, i => start - 1 + i)
)

fn first_date(from: Int, suits: fn(Int) -> Bool) -> Text? {
  date(try days.first_where(day => day >= from and suits(day)))
}

// ## The report, as a client reads it

pub type Acres = Decimal(4)
pub data Areas { total: Acres, clear: Acres, restricted: Acres, unknown: Acres }
pub data PlotIds { clear: List<Int>, restricted: List<Int>, unknown: List<Int> }
pub data Event { id: Int, date: Text }
pub data Gap { first_day: Text?, last_day: Text? }
pub data Layout { id: Int, starts_on: Text, retired_on: Text?, acres: Acres, plot_ids: List<Int> }

pub data Obstacle is Json {
  reason: Text,
  event: Event? = none,
  gap: Gap? = none,
  clears_on: Text? = none,
  acres: Acres = 0,
  plot_ids: List<Int> = [],
}

fn Obstacle.restricts(self) -> Bool { @reason == "waiting" or @reason == "growing" }

pub data Report is Json {
  is_ready: Bool,
  ready_on: Text?,
  acres: Areas,
  plot_ids: PlotIds,
  restrictions: List<Obstacle>,
  doubts: List<Obstacle>,
  layouts: List<Layout>,
}

fn Diary.area(self, plot_ids: [Int]) -> Acres { plot_ids.sum(id => @acres[id - 1]) }

pub fn Diary.report(self, plot_ids: [Int], crop: Thing, day: Int) -> Report {
  var sorted = PlotIds { clear: [], restricted: [], unknown: [] }
  var held = Map<Obstacle, List<Int>>()
  for id in plot_ids {
    found = @obstacles(id, crop, day)
    for obstacle in found { held.get_or_insert(obstacle, []).push_unique(id) }

    if found.is_empty() {
      sorted.clear.push(id)
    } else if found.any(obstacle => obstacle.restricts()) {
      sorted.restricted.push(id)
    } else {
      sorted.unknown.push(id)
    }
  }

  obstacles = held.map((obstacle, ids) => Obstacle { ..obstacle, acres: @area(ids), plot_ids: ids })
  Report {
    is_ready: obstacles.is_empty(),
    ready_on: first_date(day, later => plot_ids.all(id => @obstacles(id, crop, later).is_empty())),
    acres: Areas {
      total: @area(plot_ids),
      clear: @area(sorted.clear),
      restricted: @area(sorted.restricted),
      unknown: @area(sorted.unknown),
    },
    plot_ids: sorted,
    restrictions: obstacles.filter(obstacle => obstacle.restricts()),
    doubts: obstacles.filter(obstacle => not obstacle.restricts()),
    layouts: @layouts(plot_ids),
  }
}

fn Diary.obstacles(self, plot_id: Int, crop: Thing, day: Int) -> List<Obstacle> {
  advice = @advice.filter(line => line.before is none or line.before == crop)
  var found = List<Obstacle>()
  for entry in @entries {
    if entry.is_void or entry.day > day or not entry.plot_ids.has(plot_id) { continue }
    if entry.harvest_of is not none or not @unsown_plots(entry).has(plot_id) { continue }
    event = Event { id: entry.id, date: date(entry.day) }
    end = @harvest_day(entry, plot_id) else (entry.day + @season(entry.thing))
    if day < end {
      found.push(Obstacle { reason: "growing", event, clears_on: date(end) })
    }

    lines = advice.filter(line => line.after == entry.thing)
    if not has_waited(lines, day - entry.day, day - end) {
      clears_on = first_date(day, later => has_waited(lines, later - entry.day, later - end))
      found.push(Obstacle { reason: "waiting", event, clears_on })
    } else if lines.is_empty() and entry.thing.is_treatment() {
      found.push(Obstacle { reason: "no_advice", event })
    }
  }

  is_incomplete = advice.is_empty()
    or @listed.any(
      (thing, _) => thing.is_treatment() and not advice.any(line => line.after == thing)
    )
  at_least = if is_incomplete { two_years } else { 1 }
  for missed in days {
    if missed > day or @is_mapped(plot_id, missed) { continue }
    if day - missed >= at_least and @is_over(advice, day - missed) { continue }

    // One day of each gap is enough.
    if missed < day and not @is_mapped(plot_id, missed + 1) { continue }
    first = days.last_where(at => at <= missed and @is_mapped(plot_id, at - 1))
    last = days.first_where(at => at >= missed and @is_mapped(plot_id, at + 1))
    found.push(Obstacle {
      reason: "no_records",
      gap: Gap { first_day: first.map(at => date(at)), last_day: last.map(at => date(at)) },
      clears_on: first_date(
        day,
        later => last is some(end) and later - end >= at_least and @is_over(advice, later - end),
      ),
    })
  }

  found
}

fn has_waited(advice: [Advice], since_sowing: Int, since_end: Int) -> Bool {
  advice.all(line => line.days <= if line.is_from_harvest { since_end } else { since_sowing })
}

// Whether anything that was done on a day with no records would have stopped mattering.
fn Diary.is_over(self, advice: [Advice], days_since: Int) -> Bool {
  advice.all(line => {
    grown = if line.is_from_harvest { @season(line.after) } else { 0 }
    days_since - grown >= line.days
  })
}

fn Diary.layouts(self, plot_ids: [Int]) -> List<Layout> {
  @fields.sorted_by(field => field.starts).filter_map(field => {
    common = field.plot_ids.filter(id => plot_ids.has(id))
    if common.is_empty() { return none }
    Layout {
      id: field.id,
      starts_on: date(field.starts),
      retired_on: field.retires.map(day => date(day)),
      acres: @area(common),
      plot_ids: common,
    }
  })
}

// ## Approvals

// The entries in force that share a plot with this one.
pub fn Diary.beside(self, entry: Entry) -> List<Entry> {
  @entries.filter(other => not other.is_void and other.plot_ids.any(id => entry.plot_ids.has(id)))
}

// Whether this plan, on its own, would restrict a planting that's already approved.
pub fn Diary.is_upset_by(self, plan: Entry) -> Bool {
  alone = Diary { ..self, entries: [plan] }
  @beside(plan).any(
    other => other.is_approval
      and not alone.report(@unsown_plots(other), other.thing, other.day).restrictions.is_empty()
  )
}

// An approval doesn't wait for itself, or on its own day for its own sowing. Any later date is one
// that would do if the approval were voided.
pub fn Diary.review(self, approval: Entry) -> Report {
  others = @leaving_out(entry => {
    entry.sowing_of == approval.id or (entry.thing == approval.thing and entry.day == approval.day)
  })

  report = others.report(approval.plot_ids, approval.thing, approval.day)
  if report.is_ready { return report }

  voided = @leaving_out(entry => entry.id == approval.id)
  later = voided.report(approval.plot_ids, approval.thing, approval.day + 1)
  Report { ..report, ready_on: later.ready_on }
}

// Why a void approval can't come back, if it can't. That goes by the plots where it wasn't sown.
pub fn Diary.objection_to(self, approval: Entry) -> Text? {
  plan = Entry { ..approval, is_void: false, plot_ids: @unsown_plots(approval) }
  others =
    @leaving_out(entry => entry.is_work() and entry.thing == plan.thing and entry.day == plan.day)
  if not others.report(plan.plot_ids, plan.thing, plan.day).is_ready { return "not_clear" }
  if @is_upset_by(plan) { return "upsets_approval" }

  for day in plan.day..plan.day + @season(plan.thing) {
    found = others.report(plan.plot_ids, plan.thing, day).restrictions
    if found.any(obstacle => obstacle.reason == "growing") { return "not_clear" }
  }

  none
}
