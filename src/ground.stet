// Reads the history of some plots from the database. It reads all of it, however old, so that only
// the proved code decides what still matters.
import json { Json }
import sql { Row }
import time { Date }
import server/db { Tx }
import server/row_ids { Id }
import ./access { Fields }
import ./events
import ./fields
import ./history { History, Period, SubjectKind, WaitDays }
import ./inputs { Ids }
import ./plots
import ./readiness { Acres, Plot, Proposal }
import ./spans { Span, calendar }
import ./subjects { Subject }

// A field of any layout, cut down to the plots that were asked about.
pub data LayoutEntry is Row {
  id: Id<Fields>,
  name: Text,
  starts_on: Date,
  retired_on: Date?,
  acres: Acres,
  plot_ids: List<Int>,
}

pub LayoutEntry is Json { writes_null = true }

// A proposed planting, with all that's on file about its plots.
pub data Survey { proposal: Proposal, history: History, layouts: List<LayoutEntry> }

pub fn Survey.without_event(take self, id: Int) -> Survey {
  Survey { ..self, history: @history.without_event(id) }
}

pub fn survey(edit tx: Tx, plot_ids: Ids, crop: Subject, date: Date) -> Survey {
  claim if succeeds {
    result.proposal.plots.map(plot => plot.id) == plot_ids.sorted()
      and result.proposal.crop_id == crop.id.value
      and result.proposal.day == date.day_number()
  }

  found =
    plots.find_all(edit tx, plot_ids).map(plot => Plot { id: plot.id.value, acres: plot.acres })
  asked = access.field_plots().where("plot_id = any({plot_ids})")
  layouts =
    tx.all<LayoutEntry>("select * from {fields.made_of(asked)} entry order by starts_on, id")

  by_field = rows_by_field(edit tx, layouts.map(entry => entry.id.value))
  records = layouts.map(entry => entry.with_records(by_field.get(entry.id.value) else []))

  periods = tx.all<Period>("select * from {access.periods()}")
  treatment_ids = tx.all<Int>("select id from {access.subjects()} where kind = 'treatment'")
  seasons = seasons_by_crop(edit tx)
  Survey {
    proposal: Proposal { plots: found, crop_id: crop.id.value, day: date.day_number() },
    history: History { fields: records, periods, treatment_ids, seasons },
    layouts,
  }
}

data SeasonRow is Row { crop_id: Int, days: WaitDays }

fn seasons_by_crop(edit tx: Tx) -> Map<Int, WaitDays> {
  Map.of(tx.all<SeasonRow>("select * from {access.seasons()}"), row => (row.crop_id, row.days))
}

fn LayoutEntry.life(self) -> Span {
  Span { from: @starts_on.day_number(), until: @retired_on?.day_number() else calendar.until }
}

data EventRow is Row {
  id: Int,
  field_id: Int,
  subject_id: Int,
  kind: SubjectKind,
  date: Date,
  is_approval: Bool,
  planting_id: Int?,
  approval_id: Int?,
}

fn rows_by_field(edit tx: Tx, field_ids: [Int]) -> Map<Int, List<EventRow>> {
  rows = tx.all<EventRow>("""
    select event.id, event.field_id, event.subject_id, subject.kind, event.date,
      event.kind = 'approval' as is_approval, event.planting_id, event.approval_id
    from {events.in_force()} join {access.subjects()} on subject.id = event.subject_id
    where event.field_id = any({field_ids})
    order by event.id
    """)
  rows.group_by(row => row.field_id)
}

fn LayoutEntry.with_records(self, rows: [EventRow]) -> history.Field {
  var field = history.Field { plot_ids: Set.of(@plot_ids), life: @life(), events: [] }
  for row in rows {
    day = row.date.day_number()
    if row.planting_id is some(planting_id) {
      field.harvests.push(history.Harvest { planting_id, day })
      continue
    }

    if row.approval_id is some(approval_id) {
      field.approval_links.push(history.ApprovalLink { planting_id: row.id, approval_id })
    }

    field.events.push(history.Event {
      id: row.id,
      subject_id: row.subject_id,
      kind: row.kind,
      day,
      is_approval: row.is_approval,
    })
  }

  field
}
