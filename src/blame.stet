// What the claims ask of a plot's holds: each names a real cause and has its exact dates, and no
// cause is left out.
import ./history { Field, History, Period, has_advice, is_recorded, protects }
import ./holds { Hold, within_memory }
import ./spans { Span, calendar }

pub spec fn is_fair(hold: Hold, past: History, crop_id: Int, plot_id: Int) -> Bool {
  match hold.cause {
    :waiting(event_id) => is_wait(hold.span, event_id, past, crop_id, plot_id)
    :growing(event_id) => is_growth(hold.span, event_id, past, plot_id)
    :no_advice(event_id) => is_unadvised(hold.span, event_id, past, crop_id, plot_id)
    :no_records(gap) =>
      is_whole_gap(gap, past.fields, plot_id) and is_doubt_after(hold.span, gap, past, crop_id)
  }
}

// The event was on this very plot, and the span runs from its day for the longest of its periods.
pub spec fn is_wait(span: Span, event_id: Int, past: History, crop_id: Int, plot_id: Int) -> Bool {
  any field in past.fields {
    field.plot_ids.has(plot_id) and any event in field.events {
      event.id == event_id
        and span.from == event.day
        and is_longest(span.until - span.from, past.periods, event.subject_id, crop_id)
    }
  }
}

pub spec fn is_longest(days: Int, periods: [Period], subject_id: Int, crop_id: Int) -> Bool {
  (any period in periods {
    period.after_id == subject_id and protects(period, crop_id) and period.days == days
  })
    and every period in periods {
      if period.after_id == subject_id and protects(period, crop_id) { period.days <= days }
    }
}

// The event is a crop on this plot, and the span runs from its day to its end there.
pub spec fn is_growth(span: Span, event_id: Int, past: History, plot_id: Int) -> Bool {
  any field in past.fields {
    field.plot_ids.has(plot_id) and any event in field.events {
      event.id == event_id
        and event.kind == :crop
        and span.from == event.day
        and span.until == event.day + past.season_of(event.subject_id)
    }
  }
}

// The event is a treatment on this plot with no period before the crop, and the span never ends.
pub spec fn is_unadvised(
  span: Span,
  event_id: Int,
  past: History,
  crop_id: Int,
  plot_id: Int,
) -> Bool {
  span.until == calendar.until and any field in past.fields {
    field.plot_ids.has(plot_id) and any event in field.events {
      event.id == event_id
        and span.from == event.day
        and event.kind == :treatment
        and not has_advice(past.periods, event.subject_id, crop_id)
    }
  }
}

// The plot was in no field on any of these days, and was in one just before them and just after.
pub spec fn is_whole_gap(gap: Span, fields: [Field], plot_id: Int) -> Bool {
  gap.from < gap.until
    and (every day in gap.from..gap.until { not is_recorded(fields, plot_id, day) })
    and (gap.from == within_memory.from or is_recorded(fields, plot_id, gap.from - 1))
    and (gap.until == within_memory.until or is_recorded(fields, plot_id, gap.until))
}

// The span begins with the gap, and ends as soon as the gap's last day stops mattering.
pub spec fn is_doubt_after(span: Span, gap: Span, past: History, crop_id: Int) -> Bool {
  span.from == gap.from
    and history.still_matters(past, crop_id, gap.until - 1, span.until - 1)
    and not history.still_matters(past, crop_id, gap.until - 1, span.until)
}

// Whatever keeps the crop off the plot on `day` has a hold of its own, which is in force then.
pub spec fn names_every_cause(
  found: [Hold],
  past: History,
  crop_id: Int,
  plot_id: Int,
  day: Int,
) -> Bool {
  names_every_wait(found, past, crop_id, plot_id, day)
    and names_every_unadvised(found, past, crop_id, plot_id, day)
    and names_every_gap(found, past, crop_id, plot_id, day)
}

pub spec fn names_every_wait(
  found: [Hold],
  past: History,
  crop_id: Int,
  plot_id: Int,
  day: Int,
) -> Bool {
  every field in past.fields {
    every event in field.events {
      every period in past.periods {
        if field.plot_ids.has(plot_id)
            and period.after_id == event.subject_id
            and protects(period, crop_id)
            and event.day <= day < event.day + period.days {
          any hold in found {
            hold.cause is :waiting(id)
              and id == event.id
              and hold.span.from == event.day
              and hold.span.until >= event.day + period.days
          }
        }
      }
    }
  }
}

pub spec fn names_every_unadvised(
  found: [Hold],
  past: History,
  crop_id: Int,
  plot_id: Int,
  day: Int,
) -> Bool {
  every field in past.fields {
    every event in field.events {
      if field.plot_ids.has(plot_id)
          and event.kind == :treatment
          and event.day <= day
          and not has_advice(past.periods, event.subject_id, crop_id) {
        any hold in found {
          hold.cause is :no_advice(id)
            and id == event.id
            and hold.span.from == event.day
            and hold.span.until == calendar.until
        }
      }
    }
  }
}

pub spec fn names_every_gap(
  found: [Hold],
  past: History,
  crop_id: Int,
  plot_id: Int,
  day: Int,
) -> Bool {
  every missed: Int {
    if not is_recorded(past.fields, plot_id, missed)
        and history.still_matters(past, crop_id, missed, day) {
      any hold in found {
        hold.cause is :no_records(gap)
          and gap.from <= missed < gap.until
          and hold.span.from <= day < hold.span.until
      }
    }
  }
}

pub proof fn keeps_every_cause(
  found: [Hold],
  kept: [Hold],
  past: History,
  crop_id: Int,
  plot_id: Int,
  day: Int,
) {
  require day < calendar.until and names_every_cause(found, past, crop_id, plot_id, day)
  require every hold in found {
    if hold.span.from <= day < hold.span.until { kept.has(hold) }
  }

  claim names_every_cause(kept, past, crop_id, plot_id, day)
}
