// Traces one plot through every layout, and finds the runs of days on which a crop is kept off it.
import ./blame
import ./history { Event, Field, History, Period, WaitDays, max_wait, protects }
import ./spans { Span, calendar, covers }
import ./lineage { Trails }

pub type Cause =
  | waiting(event_id: Int)
  | growing(event_id: Int)
  | no_advice(event_id: Int)
  | no_records(gap: Span)

pub fn Cause.event_id(self) -> Int? {
  match self {
    :waiting(id) | :growing(id) | :no_advice(id) => id
    :no_records(_) => none
  }
}

pub data Hold { cause: Cause, span: Span }

// How long missing records matter, at least, for a crop whose advice is incomplete.
const unadvised_lookback = 730

// The waiting periods before one crop, indexed so that each plot needn't search them all. A day
// with no records matters for `lookback` days.
pub data Waits { crop_id: Int, by_subject: Map<Int, WaitDays>, lookback: WaitDays }

pub spec fn Waits.stands_for(self, past: History) -> Bool {
  least = if history.has_complete_advice(past, @crop_id) { 0 } else { unadvised_lookback }
  (every period in past.periods {
    if protects(period, @crop_id) {
      period.days <= @lookback
        and @by_subject.get(period.after_id) is some(days)
        and period.days <= days
    }
  })
    and (every subject_id: Int {
      if @by_subject.get(subject_id) is some(days) {
        any period in past.periods {
          period.after_id == subject_id and protects(period, @crop_id) and period.days == days
        }
      }
    })
    and @lookback >= least
    and (@lookback == least
      or any period in past.periods { protects(period, @crop_id) and period.days == @lookback })
}

// Every period has to finish, so where several follow one subject, the longest is what counts.
pub fn waits_before(past: History, crop_id: Int) -> Waits {
  claim result.crop_id == crop_id and result.stands_for(past)

  var waits = Waits { crop_id, by_subject: Map(), lookback: 0 }
  for period in past.periods {
    invariant waits.lookback == 0 or any longest in past.periods {
      protects(longest, crop_id) and longest.days == waits.lookback
    }

    if period.before_id is some(before_id) and before_id != crop_id { continue }
    waits.by_subject[period.after_id] =
      max(period.days, waits.by_subject.get(period.after_id) else 0)
    waits.lookback = max(period.days, waits.lookback)
  }

  is_complete =
    not waits.by_subject.is_empty() and past.treatment_ids.all(id => waits.by_subject.has(id))

  // Until the advice is complete, the longest period so far says little about the longest wait.
  if not is_complete { waits.lookback = max(unadvised_lookback, waits.lookback) }

  waits
}

fn Waits.hold_after(self, event: Event) -> Hold? {
  if @by_subject.get(event.subject_id) is some(days) {
    return Hold {
      cause: :waiting(event.id),
      span: Span { from: event.day, until: event.day + days },
    }
  }

  match event.kind {
    :crop => none
    :treatment => Hold {
      cause: :no_advice(event.id),
      span: Span { from: event.day, until: calendar.until },
    }
  }
}

// Anything could have been done on the gap's last day, so the lookback runs from then.
fn Waits.hold_after_gap(self, gap: Span) -> Hold {
  until = max(gap.until, gap.until - 1 + @lookback)
  Hold { cause: :no_records(gap), span: Span { from: gap.from, until } }
}

pub spec fn restricts(holds: [Hold], day: Int) -> Bool {
  any hold in holds {
    hold.cause is :waiting(_) | :growing(_) and hold.span.from <= day < hold.span.until
  }
}

pub spec fn casts_doubt(holds: [Hold], day: Int) -> Bool {
  any hold in holds {
    hold.cause is :no_advice(_) | :no_records(_) and hold.span.from <= day < hold.span.until
  }
}

fn event_holds(past: History, waits: Waits, trails: Trails, plot_id: Int) -> List<Hold> {
  proved require waits.stands_for(past) and trails.stands_for(past.fields)
  claim every hold in result { blame.is_fair(hold, past, waits.crop_id, plot_id) }
  claim every day: Int {
    restricts(result, day) == history.is_waiting(past, waits.crop_id, plot_id, day)
  }

  claim every day in calendar.from..calendar.until {
    casts_doubt(result, day) == history.lacks_advice(past, waits.crop_id, plot_id, day)
  }

  claim every day in calendar.from..calendar.until {
    blame.names_every_wait(result, past, waits.crop_id, plot_id, day)
      and blame.names_every_unadvised(result, past, waits.crop_id, plot_id, day)
  }

  events = trails.of(plot_id).flat_map(at => past.fields[at].events)
  prove every field in past.fields {
    every event in field.events {
      if field.plot_ids.has(plot_id) { events.has(event) }
    }
  }

  events.filter_map(event => waits.hold_after(event))
}

fn growing_holds(past: History, trails: Trails, plot_id: Int) -> List<Hold> {
  proved require trails.stands_for(past.fields)

  trails.of(plot_id).flat_map(at => past.fields[at].events).filter_map(event => {
    end = event.day + past.season_of(event.subject_id)
    if event.kind != :crop or end <= event.day { return none }
    Hold { cause: :growing(event.id), span: Span { from: event.day, until: end } }
  })
}

// A wait that's running on a day of the calendar began in this range.
pub const within_memory = Span { from: calendar.from - max_wait, until: calendar.until }

fn gap_holds(past: History, waits: Waits, trails: Trails, plot_id: Int) -> List<Hold> {
  proved require waits.stands_for(past) and trails.stands_for(past.fields)
  claim every hold in result { hold.cause is :no_records(_) }
  claim every hold in result { blame.is_fair(hold, past, waits.crop_id, plot_id) }
  claim every day in calendar.from..calendar.until {
    casts_doubt(result, day) == history.lacks_records(past, waits.crop_id, plot_id, day)
  }

  claim every day in calendar.from..calendar.until {
    blame.names_every_gap(result, past, waits.crop_id, plot_id, day)
  }

  lives = trails.of(plot_id).map(at => past.fields[at].life)
  gaps = spans.gaps(lives, within_memory)
  prove every day: Int {
    covers(lives, day) == history.is_recorded(past.fields, plot_id, day)
  }

  // The latest day of a gap so far is the one whose wait would run longest.
  prove every gap in gaps {
    every day in gap.from..calendar.until { covers(gaps, min(day, gap.until - 1)) }
  }

  gaps.map(gap => waits.hold_after_gap(gap))
}

pub fn on_plot(past: History, waits: Waits, trails: Trails, plot_id: Int) -> List<Hold> {
  proved require waits.stands_for(past) and trails.stands_for(past.fields)
  claim every hold in result { blame.is_fair(hold, past, waits.crop_id, plot_id) }
  claim every day: Int {
    restricts(result, day) == history.is_restricted(past, waits.crop_id, plot_id, day)
  }

  claim every day in calendar.from..calendar.until {
    casts_doubt(result, day) == history.is_in_doubt(past, waits.crop_id, plot_id, day)
  }

  claim every day in calendar.from..calendar.until {
    blame.names_every_cause(result, past, waits.crop_id, plot_id, day)
  }

  event_holds(past, waits, trails, plot_id)
    + growing_holds(past, trails, plot_id)
    + gap_holds(past, waits, trails, plot_id)
}
