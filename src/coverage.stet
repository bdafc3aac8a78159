// Rule 10: a new field can't lie across the edge of a planting or a treatment on one of its days.
// This isn't one of the database's rules, since that would make all who record events take turns.
import error
import time { Date }
import server/db { Tx }
import server/row
import ./access
import ./events
import ./fields { FieldPlot }

// An event covers its own field's plots, even if that field has since lost the day. So the inner
// query gives each of the `members` the `size` of its new field, and counts the plots that each old
// field shares with each new one. An old field that shares some, but fewer than `size`, covers that
// one only in part. The outer query finds the first work on such a field in the new ones' days.
//
// The shape is for speed, and was timed with 10,000 members on a farm of 200,000 plots.
// `any(array(…))` makes Postgres find the old fields first, where `in (…)` took up to 20 times as
// long. A subquery for `size` took up to 9 times as long as the window, and testing each event in
// turn took over 20 s.
pub fn refuse_partly_covered(
  edit tx: Tx,
  members: [FieldPlot],
  starts_on: Date,
  retired_on: Date?,
) {
  field_ids = members.map(member => member.field_id)
  plot_ids = members.map(member => member.plot_id)
  first_id = tx.one<Int>("""
    select event.id from {events.in_force()}
    where event.kind in ('planting', 'treatment')
      and event.date >= {starts_on} and event.date < coalesce({retired_on}::date, 'infinity')
      and event.field_id = any(array(
        select field_plot.field_id
        from (
          select *, count(*) over (partition by id) as size
          from unnest({field_ids}::bigint[], {plot_ids}::bigint[]) member (id, plot_id)
        ) drawn
        join {access.field_plots()} on field_plot.plot_id = drawn.plot_id
        group by field_plot.field_id, drawn.id, drawn.size having count(*) < drawn.size))
    order by event.date, event.id limit 1
    """)
    else return

  event = row.required(events.find(edit tx, first_id))
  fail error.conflict(
    "Event {first_id}, on {spelled(event.date)}, covers only part of a new field.",
    code: "partly_covered",
  )
}

// An error's message can have numbers in it, but not a Date or other text.
fn spelled(date: Date) -> error.Sentence {
  year: error.Sentence = "{two_digits(date.year / 100)}{two_digits(date.year % 100)}"
  "{year}-{two_digits(date.month)}-{two_digits(date.day)}"
}

fn two_digits(n: Int) -> error.Sentence { "{n / 10}{n % 10}" }
