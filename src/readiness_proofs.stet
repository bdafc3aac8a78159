// Proofs of what assessments guarantee: what can and can't change an answer, or make it unsafe.
part of readiness

// Rule 11. A history has no acres in it, so correcting some changes only the proposal's plots.
pub proof fn acres_decide_nothing(past: History, first: Proposal, second: Proposal) {
  require first.crop_id == second.crop_id and first.day == second.day
  require first.plots.map(plot => plot.id) == second.plots.map(plot => plot.id)

  spec was = assess(past, first)
  spec now = assess(past, second)
  claim every at in 0..first.plots.size { was.findings[at].state == now.findings[at].state }
  claim was.ready_on == now.ready_on
}

// Ground never looks safer for what we don't know of it. If a plot is clear, then no listed
// treatment could have kept the crop off it from a day in the last 730 that has no records.
pub proof fn missing_records_hide_no_treatment(
  past: History,
  proposal: Proposal,
  at: Size,
  missed: Int,
) {
  require at < proposal.plots.size and proposal.day - 730 < missed <= proposal.day
  require not history.is_recorded(past.fields, proposal.plots[at].id, missed)

  claim if assess(past, proposal).findings[at].state == :clear {
    every id in past.treatment_ids {
      history.has_advice(past.periods, id, proposal.crop_id) and every period in past.periods {
        if period.after_id == id and history.protects(period, proposal.crop_id) {
          missed + period.days <= proposal.day
        }
      }
    }
  }
}

// Rule 1. A redraw ends some fields and adds others. So this lets any field's dates change, and any
// fields be added, which covers any number of renames, splits and merges. The plot may have other
// neighbors in the second proposal, and so in the history that's read for it.
pub proof fn redrawing_clears_nothing(
  before: History,
  after: History,
  first: Proposal,
  second: Proposal,
  at: Size,
  now_at: Size,
) {
  require first.crop_id == second.crop_id and first.day == second.day
  require at < first.plots.size and now_at < second.plots.size
  require first.plots[at].id == second.plots[now_at].id
  require before.periods == after.periods and identical(before.seasons, after.seasons)
  require every field in before.fields {
    if field.plot_ids.has(first.plots[at].id) {
      any kept in after.fields {
        kept.plot_ids.has(first.plots[at].id)
          and kept.events == field.events
          and kept.harvests == field.harvests
          and kept.approval_links == field.approval_links
      }
    }
  }

  // A new field has no harvests or links to approvals yet.
  require every field in after.fields {
    if field.plot_ids.has(first.plots[at].id) {
      (field.harvests.size == 0 and field.approval_links.size == 0)
        or any old_field in before.fields {
          old_field.plot_ids.has(first.plots[at].id)
            and old_field.harvests == field.harvests
            and old_field.approval_links == field.approval_links
        }
    }
  }

  spec was = assess(before, first).findings[at]
  spec now = assess(after, second).findings[now_at]

  // No hold is lost, apart from a gap in the records, which a new field may fill.
  claim every hold in was.holds { hold.cause is :no_records(_) or is_kept(hold, now.holds) } by {
    if hold.cause is not :no_records(_) {
      nothing_else_shortens(hold, was, now, before, after, first.crop_id, first.day)
    }
  }

  claim if was.state == :restricted { now.state == :restricted }
}

// A standing crop keeps its very dates, and any other hold lasts at least as long.
pub spec fn is_kept(hold: Hold, found: [Hold]) -> Bool {
  if hold.cause is :growing(_) { return found.has(hold) }
  any kept in found {
    kept.cause == hold.cause and kept.span.until >= hold.span.until
  }
}

// Rule 7, for two findings on one plot. While the advice stays the same and no event there is
// voided, a hold is only shortened by a harvest or a sowing that names its own event, on this very
// plot.
pub proof fn nothing_else_shortens(
  hold: Hold,
  was: Finding,
  now: Finding,
  before: History,
  after: History,
  crop_id: Int,
  day: Int,
) {
  require was.plot.id == now.plot.id and was.holds.has(hold)
  require is_right(was, before, crop_id, day) and is_right(now, after, crop_id, day)
  require before.periods == after.periods and identical(before.seasons, after.seasons)
  require every field in before.fields {
    every event in field.events {
      if field.plot_ids.has(was.plot.id) {
        any kept in after.fields { kept.plot_ids.has(was.plot.id) and kept.events.has(event) }
      }
    }
  }

  require hold.cause.event_id() is some(id) and history.ends_alike(before, after, id, was.plot.id)
  claim is_kept(hold, now.holds)

  prove every field in before.fields {
    every event in field.events {
      if field.plot_ids.has(was.plot.id)
          and blame.is_due_to(hold, event, before, crop_id, was.plot.id) {
        is_kept(hold, now.holds)
      }
    }
  } by {
    unfold blame.is_due_to(hold, event, before, crop_id, was.plot.id)
    history.keeps_its_end(before, after, event, was.plot.id)
  }
}
