// Answers whether a crop can be sown on some ground, and if not, why not and when.
import error
import json { Json }
import time { Date, DayNumber }
import server/db { Tx }
import server/http
import server/verbs { Verbs }
import ./access { Bearer, Member }
import ./events { Event }
import ./fields
import ./ground { LayoutEntry, Survey }
import ./history { History, has_enough_records, is_clear, is_restricted }
import ./holds { Hold }
import ./inputs { FarmDate, Ids, Name }
import ./readiness { Acres, Areas, Assessment, Plot, PlotState, can_sow }
import ./spans { calendar }
import ./subjects

pub fn add_routes(edit router: http.Router<Bearer>) {
  router.query("POST /readiness", report_on_plots)
  router.query("GET /fields/:id/readiness", report_on_field)
}

data Question is Json { plot_ids: Ids, crop: Name, date: FarmDate }

// The plots needn't be a field yet.
fn report_on_plots(_: Member, edit tx: Tx, asked: Question) -> Report {
  claim if succeeds { answers(result, asked.plot_ids, asked.crop, asked.date) }

  crop = subjects.named(edit tx, asked.crop, :crop)
  explain(edit tx, ground.survey(edit tx, asked.plot_ids, crop, asked.date))
}

data FieldQuestion is http.Query { crop: Name, date: FarmDate }

fn report_on_field(member: Member, edit tx: Tx, id: Int, asked: FieldQuestion) -> Report {
  claim if succeeds {
    any fields.find(_, field_id) returned some(field) {
      field_id == id and answers(result, field.plot_ids, asked.crop, asked.date)
    }
  }

  field = error.found(fields.find(edit tx, id))
  field.check_on_map(asked.date)
  report_on_plots(member, edit tx, Question {
    plot_ids: field.plot_ids,
    crop: asked.crop,
    date: asked.date,
  })
}

pub data Report {
  is_ready: Bool,
  ready_on: Date?,
  acres: Areas,
  plot_ids: PlotIds,
  restrictions: List<Obstacle>,
  doubts: List<Obstacle>,
  layouts: List<LayoutEntry>,
}

pub Report is Json { writes_null = true }

pub data PlotIds { clear: List<Int>, restricted: List<Int>, unknown: List<Int> }

pub type Reason = waiting | growing | no_advice | no_records

// The days on which some plots were in no field. An end that's none is open.
pub data Gap { first_day: Date?, last_day: Date? }
pub Gap is Json { writes_null = true }

// One hold, with every plot that's under it. A plot can be under several.
pub data Obstacle {
  reason: Reason,
  event: Event?,
  gap: Gap?,
  clears_on: Date?,
  acres: Acres,
  plot_ids: List<Int>,
}

pub Obstacle is Json { writes_null = true }

// The report is true of the history that was read for these very plots.
pub spec fn answers(report: Report, plot_ids: [Int], crop_name: Str, date: Date) -> Bool {
  any subjects.named(_, name, _) returned crop {
    any ground.survey(_, loaded_ids, _, _) returned land {
      plots = land.proposal.plots
      name == crop_name
        and loaded_ids == plot_ids
        and sorts_rightly(report, land.history, crop.id.value, plots, date.day_number())
        and dates_rightly(report, land.history, crop.id.value, plots, date.day_number())
        and rests_on_records(report, land.history, crop.id.value, plots, date.day_number())
    }
  }
}

// Rules 3 and 4.
pub spec fn sorts_rightly(
  report: Report,
  past: History,
  crop_id: Int,
  plots: [Plot],
  day: Int,
) -> Bool {
  acres = report.acres
  acres.clear.units + acres.restricted.units + acres.unknown.units == acres.total.units
    and acres.total.units == plots.sum(plot => plot.acres.units)
    and acres.clear.units
      == plots.sum(plot => if is_clear(past, crop_id, plot.id, day) { plot.acres.units } else { 0 })
    and acres.restricted.units == plots.sum(plot => if is_restricted(past, crop_id, plot.id, day) {
      plot.acres.units
    } else {
      0
    })
    and report.is_ready == can_sow(past, crop_id, plots, day)
    and every plot in plots {
      clear = is_clear(past, crop_id, plot.id, day)
      restricted = is_restricted(past, crop_id, plot.id, day)
      report.plot_ids.clear.has(plot.id) == clear
        and report.plot_ids.restricted.has(plot.id) == restricted
        and report.plot_ids.unknown.has(plot.id) == not (clear or restricted)
    }
}

// Rule 5.
pub spec fn dates_rightly(
  report: Report,
  past: History,
  crop_id: Int,
  plots: [Plot],
  day: Int,
) -> Bool {
  first = report.ready_on?.day_number() else calendar.until
  day <= first
    and (report.ready_on is none or can_sow(past, crop_id, plots, first))
    and every sooner in day..first { not can_sow(past, crop_id, plots, sooner) }
}

// The 730 days of rule 4, on the proposed day and on the first date.
pub spec fn rests_on_records(
  report: Report,
  past: History,
  crop_id: Int,
  plots: [Plot],
  day: Int,
) -> Bool {
  every plot in plots {
    (if report.is_ready or report.plot_ids.clear.has(plot.id) {
      has_enough_records(past, crop_id, plot.id, day)
    })
      and if report.ready_on is some(first) {
        has_enough_records(past, crop_id, plot.id, first.day_number())
      }
  }
}

pub fn explain(edit tx: Tx, land: Survey) -> Report {
  spec asked = land.proposal
  claim if succeeds {
    sorts_rightly(result, land.history, asked.crop_id, asked.plots, asked.day)
  }

  claim if succeeds {
    dates_rightly(result, land.history, asked.crop_id, asked.plots, asked.day)
  }

  claim if succeeds {
    rests_on_records(result, land.history, asked.crop_id, asked.plots, asked.day)
  }

  write_up(edit tx, readiness.assess(land.history, land.proposal), land.layouts)
}

pub fn write_up(edit tx: Tx, assessment: Assessment, layouts: [LayoutEntry]) -> Report {
  obstacles = find_obstacles(edit tx, assessment)
  Report {
    is_ready: assessment.is_ready(),
    ready_on: assessment.ready_on.map(day => Date.from_day_number(day)),
    acres: assessment.areas(),
    plot_ids: PlotIds {
      clear: plots_that_are(:clear, assessment),
      restricted: plots_that_are(:restricted, assessment),
      unknown: plots_that_are(:unknown, assessment),
    },
    restrictions: obstacles.filter(obstacle => obstacle.reason is :waiting | :growing),
    doubts: obstacles.filter(obstacle => obstacle.reason is :no_advice | :no_records),
    layouts,
  }
}

fn plots_that_are(state: PlotState, assessment: Assessment) -> List<Int> {
  claim every id: Int {
    result.has(id)
      == any found in assessment.findings { found.plot.id == id and found.state == state }
  }

  assessment.findings.filter_map(found => if found.state == state { found.plot.id } else { none })
}

// The one that lasts longest comes first.
fn find_obstacles(edit tx: Tx, assessment: Assessment) -> List<Obstacle> {
  var held = Map<Hold, List<Plot>>()
  for finding in assessment.findings {
    for hold in finding.holds { held.get_or_insert(hold, []).push(finding.plot) }
  }

  blamed = events.find_all(edit tx, held.filter_map((hold, _) => hold.cause.event_id()))
  held.entry_list()
    .sorted_by(entry => -entry.key.span.until)
    .map(entry => describe(entry.key, entry.value, blamed))
}

fn describe(hold: Hold, plots: [Plot], blamed: Map<Int, Event>) -> Obstacle {
  Obstacle {
    reason: match hold.cause {
      :waiting(_) => :waiting
      :growing(_) => :growing
      :no_advice(_) => :no_advice
      :no_records(_) => :no_records
    },
    event: hold.cause.event_id().map(id => copy blamed.get(id) else panic("no event is deleted")),
    gap: if hold.cause is :no_records(gap) {
      Gap { first_day: date_of(gap.from), last_day: date_of(gap.until)?.plus_days(-1) }
    } else {
      none
    },
    clears_on: date_of(hold.span.until),
    acres: plots.sum(plot => plot.acres),
    plot_ids: plots.map(plot => plot.id),
  }
}

fn date_of(day: Int) -> Date? { Date.from_day_number(try DayNumber.of(day)) }
