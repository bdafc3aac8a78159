// Answers whether a crop can be sown on some ground, and if not, why not and when.
import error
import json { Json }
import time { Date, DayNumber }
import server/db { Tx }
import server/http
import server/verbs { Verbs }
import ./access { Member }
import ./events { Event }
import ./fields
import ./ground { Overlap }
import ./holds { Hold }
import ./inputs { FarmDate, Ids, Name }
import ./readiness { Acres, Areas, Assessment, Plot, Proposal, Standing }
import ./subjects

pub fn add_routes(edit router: http.Router<Text>) {
  router.query("POST /readiness", report_on_plots)
  router.query("GET /fields/:id/readiness", report_on_field)
}

data Question is Json { plot_ids: Ids, crop: Name, date: FarmDate }

// The plots needn't be a field yet.
fn report_on_plots(_: Member, edit tx: Tx, asked: Question) -> Report {
  crop = subjects.named(edit tx, asked.crop, :crop)
  land = ground.load(edit tx, asked.plot_ids)
  proposal = Proposal { plots: land.plots, crop_id: crop.id.value, day: asked.date.day_number() }
  explain(edit tx, readiness.assess(land.history, proposal), land.overlaps)
}

data FieldQuestion is http.Query { crop: Name, date: FarmDate }

fn report_on_field(member: Member, edit tx: Tx, id: Int, asked: FieldQuestion) -> Report {
  field = error.found(fields.find(edit tx, id))
  field.check_on_map(asked.date)
  report_on_plots(member, edit tx, Question {
    plot_ids: field.plot_ids,
    crop: asked.crop,
    date: asked.date,
  })
}

pub data Report {
  is_ready: Bool,
  ready_on: Date?,
  acres: Areas,
  plot_ids: PlotIds,
  restrictions: List<Obstacle>,
  doubts: List<Obstacle>,
  layouts: List<Overlap>,
}

pub Report is Json { writes_null = true }

pub data PlotIds { clear: List<Int>, restricted: List<Int>, unknown: List<Int> }

pub type Reason = waiting | no_advice | no_records

// The days on which some plots were in no field. An end that's none is open.
pub data Gap { first_day: Date?, last_day: Date? }
pub Gap is Json { writes_null = true }

// One hold, with every plot that's under it. A plot can be under several.
pub data Obstacle {
  reason: Reason,
  event: Event?,
  gap: Gap?,
  clears_on: Date?,
  acres: Acres,
  plot_ids: List<Int>,
}

pub Obstacle is Json { writes_null = true }

pub fn explain(edit tx: Tx, assessment: Assessment, layouts: [Overlap]) -> Report {
  obstacles = find_obstacles(edit tx, assessment)
  Report {
    is_ready: assessment.is_ready(),
    ready_on: assessment.ready_on.map(day => Date.from_day_number(day)),
    acres: assessment.areas(),
    plot_ids: PlotIds {
      clear: plots_that_are(:clear, assessment),
      restricted: plots_that_are(:restricted, assessment),
      unknown: plots_that_are(:unknown, assessment),
    },
    restrictions: obstacles.filter(obstacle => obstacle.reason == :waiting),
    doubts: obstacles.filter(obstacle => obstacle.reason != :waiting),
    layouts,
  }
}

fn plots_that_are(standing: Standing, assessment: Assessment) -> List<Int> {
  assessment.findings.filter_map(found => if found.standing == standing {
    found.plot.id
  } else {
    none
  })
}

// The one that lasts longest comes first.
fn find_obstacles(edit tx: Tx, assessment: Assessment) -> List<Obstacle> {
  var held = Map<Hold, List<Plot>>()
  for finding in assessment.findings {
    for hold in finding.holds { held.get_or_insert(hold, []).push(finding.plot) }
  }

  blamed = events.find_all(edit tx, held.filter_map((hold, _) => hold.cause.event_id()))
  held.entry_list()
    .sorted_by(entry => -entry.key.span.until)
    .map(entry => describe(entry.key, entry.value, blamed))
}

fn describe(hold: Hold, plots: [Plot], blamed: Map<Int, Event>) -> Obstacle {
  Obstacle {
    reason: match hold.cause {
      :waiting(_) => :waiting
      :no_advice(_) => :no_advice
      :no_records(_) => :no_records
    },
    event: hold.cause.event_id().map(id => copy blamed.get(id) else panic("no event is deleted")),
    gap: if hold.cause is :no_records(gap) {
      Gap { first_day: date_of(gap.from), last_day: date_of(gap.until)?.plus_days(-1) }
    } else {
      none
    },
    clears_on: date_of(hold.span.until),
    acres: plots.sum(plot => plot.acres),
    plot_ids: plots.map(plot => plot.id),
  }
}

fn date_of(day: Int) -> Date? { Date.from_day_number(try DayNumber.of(day)) }
