import tasks
import ./history { Event, Field, Period }

const lentils = 1
const herbicide = 2

const periods: List<Period> = [
  Period { after_id: herbicide, before_id: lentils, days: 50 },
  Period { after_id: lentils, before_id: lentils, days: 100 },
]

const plots: List<Plot> = [
  Plot { id: 1, acres: 0.1 },
  Plot { id: 2, acres: 0.2 },
  Plot { id: 3, acres: 0.0001 },
]

fn field_since(from: Int, plot_ids: [Int], events: [Event] = []) -> Field {
  Field { plot_ids: Set.of(plot_ids), life: Span { from, until: calendar.until }, events }
}

fn sprayed(day: DayNumber) -> Event {
  Event { id: 1, subject_id: herbicide, kind: :treatment, day }
}

fn sown(day: DayNumber) -> Event { Event { id: 2, subject_id: lentils, kind: :crop, day } }

fn lentils_on(day: DayNumber, fields: [Field]) -> Assessment {
  assess(
    History { fields, periods, treatment_ids: [herbicide] },
    Proposal { plots, crop_id: lentils, day },
  )
}

test "a field's acres are sorted into clear, restricted and unknown" {
  found = lentils_on(210, [
    field_since(0, [1], [sprayed(200)]),
    field_since(0, [2]),
    field_since(180, [3]),
  ])
  expect found.areas() == Areas { total: 0.3001, clear: 0.2, restricted: 0.1, unknown: 0.0001 }
  expect found.ready_on == 279  // Lentils may have been sown on plot 3 on day 179.
}

test "a wait begins on its event's day, and is over after exactly its days" {
  fields = [field_since(0, [1, 2, 3], [sprayed(200)])]
  expect lentils_on(199, fields).ready_on == 199
  expect lentils_on(200, fields).ready_on == 250
  expect lentils_on(249, fields).ready_on == 250
  expect lentils_on(250, fields).areas().clear == 0.3001
}

test "a later event on a plot that's clear now can put off the first day" {
  sprayed_field = field_since(0, [1], [sprayed(200)])
  expect lentils_on(210, [field_since(0, [2, 3], [sown(250)]), sprayed_field]).ready_on == 350
  expect lentils_on(210, [field_since(0, [2, 3], [sown(251)]), sprayed_field]).ready_on == 250
}

test "a plot with several holds is counted once" {
  found = lentils_on(210, [field_since(200, [1, 2, 3], [sprayed(200), sown(200)])])
  expect found.areas() == Areas { total: 0.3001, clear: 0, restricted: 0.3001, unknown: 0 }
  expect found.findings[0].holds.size == 3
}

test "no day is promised for ground in no field, or past the calendar's end" {
  expect lentils_on(210, []).areas().unknown == 0.3001
  expect lentils_on(210, []).ready_on is none

  last_day = calendar.until - 1
  expect lentils_on(last_day, [field_since(0, [1, 2, 3])]).ready_on == last_day
  expect lentils_on(last_day, [field_since(0, [1, 2, 3], [sown(last_day)])]).ready_on is none
}

// The database ends a transaction that has been idle for 3 s, so a slower report is never sent.
test "the largest field is assessed in time, however finely it was divided" {
  width = each(10_000, 100, 10, 1)
  var fields = List<Field>()
  for layout in 0..10 {
    life = Span { from: layout * 100, until: layout * 100 + 100 }
    for first in 0..10_000 by width {
      plot_ids = Set.of(List.filled_by(width, at => first + at))
      fields.push(Field { plot_ids, life, events: [sprayed(life.from)] })
    }
  }

  all_plots = List.filled_by(10_000, id => Plot { id, acres: 1 })
  proposal = Proposal { plots: all_plots, crop_id: lentils, day: 900 }
  past = History { fields, periods, treatment_ids: [herbicide] }
  found = tasks.isolated(limits: tasks.Limits { cpu: :total(3s) }, () => assess(past, proposal))
  expect found.ready_on == 950 and found.areas().restricted == 10_000
}

// A report lists what's in force on its day. Nothing else may be kept for each event of each plot,
// which here would take 16 MB.
test "a report's memory follows the records, wherever its day falls among them" {
  width = each(1_000, 100)
  day: DayNumber = each(999, 1_000, 4_500, 7_993, 9_000)
  var fields = List<Field>()
  for first in 0..1_000 by width {
    events = List.filled_by(1_000, week => {
      Event { ..sprayed(1_000 + 7 * week), id: first * 1_000 + week }
    })

    fields.push(field_since(0, List.filled_by(width, at => first + at), events))
  }

  all_plots = List.filled_by(1_000, id => Plot { id, acres: 1 })
  proposal = Proposal { plots: all_plots, crop_id: lentils, day }
  one_day = Period { after_id: herbicide, before_id: lentils, days: 1 }
  past = History { fields, periods: [one_day], treatment_ids: [herbicide] }
  found = tasks.isolated(limits: tasks.Limits { memory: 2 << 20 }, () => assess(past, proposal))
  expect found.ready_on == if [1_000, 4_500, 7_993].has(day) { day + 1 } else { day }
}
