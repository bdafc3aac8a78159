// What the claims ask of a plot's holds: each names a real cause and has its exact dates, and no
// cause is left out.
import ./history {
  Event, Field, History, Period, counts_on, end_of, has_advice, is_recorded, over_on, protects,
}
import ./holds { Hold, within_memory }
import ./spans { Span, calendar }

pub spec fn is_fair(hold: Hold, past: History, crop_id: Int, plot_id: Int) -> Bool {
  if hold.cause is :no_records(gap) {
    return is_whole_gap(gap, past.fields, plot_id) and is_doubt_after(hold.span, gap, past, crop_id)
  }

  any field in past.fields {
    field.plot_ids.has(plot_id)
      and any event in field.events { is_due_to(hold, event, past, crop_id, plot_id) }
  }
}

// The span runs from the event's day. A wait lasts until its last period is over, a crop until its
// end on this plot, and a treatment with no period before the crop for ever.
pub spec fn is_due_to(hold: Hold, event: Event, past: History, crop_id: Int, plot_id: Int) -> Bool {
  opaque
  (until, end) = (hold.span.until, end_of(past, event, plot_id))
  counts_on(past, event, plot_id) and hold.span.from == event.day and match hold.cause {
    :waiting(id) => id == event.id and is_last_over(until, past.periods, event, end, crop_id)
    :growing(id) => id == event.id and event.kind == :crop and until == end
    :no_advice(id) => id == event.id
      and event.kind == :treatment
      and not has_advice(past.periods, event.subject_id, crop_id)
      and until == calendar.until
    :no_records(_) => false
  }
}

pub spec fn is_last_over(
  day: Int,
  periods: [Period],
  event: Event,
  end: Int,
  crop_id: Int,
) -> Bool {
  (any period in periods {
    period.after_id == event.subject_id
      and protects(period, crop_id)
      and over_on(period, event.day, end) == day
  })
    and every period in periods {
      if period.after_id == event.subject_id and protects(period, crop_id) {
        over_on(period, event.day, end) <= day
      }
    }
}

// The plot was in no field on any of these days, and was in one just before them and just after.
pub spec fn is_whole_gap(gap: Span, fields: [Field], plot_id: Int) -> Bool {
  gap.from < gap.until
    and (every day in gap.from..gap.until { not is_recorded(fields, plot_id, day) })
    and (gap.from == within_memory.from or is_recorded(fields, plot_id, gap.from - 1))
    and (gap.until == within_memory.until or is_recorded(fields, plot_id, gap.until))
}

// The span begins with the gap, and ends as soon as the gap's last day stops mattering.
pub spec fn is_doubt_after(span: Span, gap: Span, past: History, crop_id: Int) -> Bool {
  span.from == gap.from
    and history.still_matters(past, crop_id, gap.until - 1, span.until - 1)
    and not history.still_matters(past, crop_id, gap.until - 1, span.until)
}

// Whatever keeps the crop off the plot on `day` has a hold of its own, which is in force then.
pub spec fn names_every_cause(
  found: [Hold],
  past: History,
  crop_id: Int,
  plot_id: Int,
  day: Int,
) -> Bool {
  names_every_wait(found, past, crop_id, plot_id, day)
    and names_every_crop(found, past, plot_id, day)
    and names_every_unadvised(found, past, crop_id, plot_id, day)
    and names_every_gap(found, past, crop_id, plot_id, day)
}

pub spec fn names_every_wait(
  found: [Hold],
  past: History,
  crop_id: Int,
  plot_id: Int,
  day: Int,
) -> Bool {
  every field in past.fields {
    every event in field.events {
      every period in past.periods {
        until = over_on(period, event.day, end_of(past, event, plot_id))
        if field.plot_ids.has(plot_id)
            and counts_on(past, event, plot_id)
            and period.after_id == event.subject_id
            and protects(period, crop_id)
            and event.day <= day < until {
          any hold in found {
            hold.cause is :waiting(id)
              and id == event.id
              and hold.span.from == event.day
              and hold.span.until >= until
          }
        }
      }
    }
  }
}

pub spec fn names_every_crop(found: [Hold], past: History, plot_id: Int, day: Int) -> Bool {
  every field in past.fields {
    every event in field.events {
      if field.plot_ids.has(plot_id)
          and counts_on(past, event, plot_id)
          and event.kind == :crop
          and event.day <= day < end_of(past, event, plot_id) {
        any hold in found {
          hold.cause is :growing(id)
            and id == event.id
            and hold.span.from == event.day
            and hold.span.until == end_of(past, event, plot_id)
        }
      }
    }
  }
}

// Whatever this one event does to keep the crop off the plot has a hold of its own.
pub spec fn names_event(
  found: [Hold],
  event: Event,
  past: History,
  crop_id: Int,
  plot_id: Int,
) -> Bool {
  opaque
  end = end_of(past, event, plot_id)
  if counts_on(past, event, plot_id) {
    (every period in past.periods {
      if period.after_id == event.subject_id and protects(period, crop_id) {
        any hold in found {
          hold.cause == :waiting(event.id)
            and hold.span.from == event.day
            and hold.span.until >= over_on(period, event.day, end)
        }
      }
    })
      and (if event.day < end {
        any hold in found {
          hold.cause == :growing(event.id)
            and hold.span.from == event.day
            and hold.span.until == end
        }
      })
      and if event.kind == :treatment and not has_advice(past.periods, event.subject_id, crop_id) {
        any hold in found {
          hold.cause == :no_advice(event.id)
            and hold.span.from == event.day
            and hold.span.until == calendar.until
        }
      }
  }
}

pub spec fn names_every_unadvised(
  found: [Hold],
  past: History,
  crop_id: Int,
  plot_id: Int,
  day: Int,
) -> Bool {
  every field in past.fields {
    every event in field.events {
      if field.plot_ids.has(plot_id)
          and counts_on(past, event, plot_id)
          and event.kind == :treatment
          and event.day <= day
          and not has_advice(past.periods, event.subject_id, crop_id) {
        any hold in found {
          hold.cause is :no_advice(id)
            and id == event.id
            and hold.span.from == event.day
            and hold.span.until == calendar.until
        }
      }
    }
  }
}

pub spec fn names_every_gap(
  found: [Hold],
  past: History,
  crop_id: Int,
  plot_id: Int,
  day: Int,
) -> Bool {
  every missed: Int {
    if not is_recorded(past.fields, plot_id, missed)
        and history.still_matters(past, crop_id, missed, day) {
      any hold in found {
        hold.cause is :no_records(gap)
          and gap.from <= missed < gap.until
          and hold.span.from <= day < hold.span.until
      }
    }
  }
}

pub proof fn keeps_every_cause(
  found: [Hold],
  kept: [Hold],
  past: History,
  crop_id: Int,
  plot_id: Int,
  day: Int,
) {
  require day < calendar.until and names_every_cause(found, past, crop_id, plot_id, day)
  require every hold in found {
    if hold.span.from <= day < hold.span.until { kept.has(hold) }
  }

  claim names_every_cause(kept, past, crop_id, plot_id, day)
}

pub proof fn events_account_for_all(
  found: [Hold],
  past: History,
  crop_id: Int,
  plot_id: Int,
  day: Int,
) {
  require every hold in found {
    hold.cause is not :no_records(_) and is_fair(hold, past, crop_id, plot_id)
  }

  require every field in past.fields {
    every event in field.events {
      if field.plot_ids.has(plot_id) { names_event(found, event, past, crop_id, plot_id) }
    }
  }

  claim holds.restricts(found, day) == history.is_restricted(past, crop_id, plot_id, day)
  claim if day < calendar.until {
    holds.casts_doubt(found, day) == history.lacks_advice(past, crop_id, plot_id, day)
  }

  claim names_every_wait(found, past, crop_id, plot_id, day)
  claim names_every_crop(found, past, plot_id, day)
  claim names_every_unadvised(found, past, crop_id, plot_id, day)
}
