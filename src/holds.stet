// Traces one plot through every layout, and finds the runs of days on which a crop is kept off it.
import ./blame
import ./endings { Endings }
import ./history { Event, Field, History, Period, WaitDays, max_wait, protects }
import ./spans { Span, calendar, covers }
import ./lineage { Trails }

pub type Cause =
  | waiting(event_id: Int)
  | growing(event_id: Int)
  | no_advice(event_id: Int)
  | no_records(gap: Span)

pub fn Cause.event_id(self) -> Int? {
  match self {
    :waiting(id) | :growing(id) | :no_advice(id) => id
    :no_records(_) => none
  }
}

pub data Hold { cause: Cause, span: Span }

// How long missing records matter, at least, for a crop whose advice is incomplete.
const unadvised_lookback = 730

// A period from harvest can follow a season that's as long as it is.
const max_lookback = 2 * max_wait
pub type Lookback = Int where 0 <= it <= max_lookback

// The waiting periods before one crop, indexed so that each plot needn't search them all. A day
// with no records matters for `lookback` days.
pub data Waits { crop_id: Int, by_subject: Map<Int, List<Period>>, lookback: Lookback }

pub spec fn Waits.indexes(self, periods: [Period]) -> Bool {
  (every period in periods {
    if protects(period, @crop_id) {
      @by_subject.get(period.after_id) is some(listed) and listed.has(period)
    }
  })
    and every subject_id: Int {
      if @by_subject.get(subject_id) is some(listed) {
        listed.size > 0 and every period in listed {
          periods.has(period) and period.after_id == subject_id and protects(period, @crop_id)
        }
      }
    }
}

pub spec fn Waits.stands_for(self, past: History) -> Bool {
  least = if history.has_complete_advice(past, @crop_id) { 0 } else { unadvised_lookback }
  @indexes(past.periods)
    and (every period in past.periods {
      if protects(period, @crop_id) { history.length_of(period, past) <= @lookback }
    })
    and @lookback >= least
    and (@lookback == least or any period in past.periods {
      protects(period, @crop_id) and history.length_of(period, past) == @lookback
    })
}

fn clears_on(period: Period, day: Int, end: Int) -> Int {
  match period.runs_from {
    :sowing => day + period.days
    :harvest => end + period.days
  }
}

pub fn waits_before(past: History, crop_id: Int) -> Waits {
  claim result.crop_id == crop_id and result.stands_for(past)

  var waits = Waits { crop_id, by_subject: Map(), lookback: 0 }
  for period in past.periods {
    invariant waits.lookback == 0 or any longest in past.periods {
      protects(longest, crop_id) and history.length_of(longest, past) == waits.lookback
    }

    if period.before_id is some(before_id) and before_id != crop_id { continue }
    waits.by_subject.get_or_insert(period.after_id, []).push(period)
    waits.lookback = max(clears_on(period, 0, past.season_of(period.after_id)), waits.lookback)
  }

  is_complete =
    not waits.by_subject.is_empty() and past.treatment_ids.all(id => waits.by_subject.has(id))

  // Until the advice is complete, the longest period so far says little about the longest wait.
  if not is_complete { waits.lookback = max(unadvised_lookback, waits.lookback) }

  waits
}

// When the wait after a subject is over, if it has one. Every period has to finish.
pub fn Waits.until(self, subject_id: Int, day: Int, end: Int) -> Int? {
  claim (result is none) == not @by_subject.has(subject_id)
  claim if result is some(last) and @by_subject.get(subject_id) is some(listed) {
    (any period in listed { history.over_on(period, day, end) == last })
      and every period in listed { history.over_on(period, day, end) <= last }
  }

  periods = try @by_subject.get(subject_id)
  var until = clears_on(periods[0], day, end)
  for period in periods[1..] { until = max(until, clears_on(period, day, end)) }

  until
}

fn Waits.hold_after(self, event: Event, end: Int) -> Hold? {
  if @until(event.subject_id, event.day, end) is some(until) {
    return Hold { cause: :waiting(event.id), span: Span { from: event.day, until } }
  }

  match event.kind {
    :crop => none
    :treatment => Hold {
      cause: :no_advice(event.id),
      span: Span { from: event.day, until: calendar.until },
    }
  }
}

// Anything could have been done on the gap's last day, so the lookback runs from then.
fn Waits.hold_after_gap(self, gap: Span) -> Hold {
  until = max(gap.until, gap.until - 1 + @lookback)
  Hold { cause: :no_records(gap), span: Span { from: gap.from, until } }
}

pub spec fn restricts(holds: [Hold], day: Int) -> Bool {
  any hold in holds {
    hold.cause is :waiting(_) | :growing(_) and hold.span.from <= day < hold.span.until
  }
}

pub spec fn casts_doubt(holds: [Hold], day: Int) -> Bool {
  any hold in holds {
    hold.cause is :no_advice(_) | :no_records(_) and hold.span.from <= day < hold.span.until
  }
}

fn add_holds(edit found: List<Hold>, event: Event, past: History, waits: Waits, ends: Endings) {
  proved require waits.stands_for(past) and ends.stands_for(past)
  claim every hold in found {
    (old found).has(hold)
      or (hold.cause is not :no_records(_)
        and blame.is_due_to(hold, event, past, waits.crop_id, ends.plot_id))
  }

  claim blame.names_event(found, event, past, waits.crop_id, ends.plot_id)
  claim every other: Event {
    if blame.names_event(old found, other, past, waits.crop_id, ends.plot_id) {
      blame.names_event(found, other, past, waits.crop_id, ends.plot_id)
    }
  }

  if not ends.counts(event) { return }
  end = ends.end_of(event, past)
  if waits.hold_after(event, end) is some(hold) { found.push(hold) }
  if event.day < end {
    found.push(Hold { cause: :growing(event.id), span: Span { from: event.day, until: end } })
  }
}

fn event_holds(past: History, waits: Waits, trails: Trails, plot_id: Int) -> List<Hold> {
  proved require waits.stands_for(past) and trails.stands_for(past.fields)
  claim every hold in result { blame.is_fair(hold, past, waits.crop_id, plot_id) }
  claim every day: Int {
    restricts(result, day) == history.is_restricted(past, waits.crop_id, plot_id, day)
  } by {
    blame.events_account_for_all(result, past, waits.crop_id, plot_id, day)
  }

  claim every day in calendar.from..calendar.until {
    casts_doubt(result, day) == history.lacks_advice(past, waits.crop_id, plot_id, day)
  } by {
    blame.events_account_for_all(result, past, waits.crop_id, plot_id, day)
  }

  claim every day in calendar.from..calendar.until {
    blame.names_every_wait(result, past, waits.crop_id, plot_id, day)
      and blame.names_every_crop(result, past, plot_id, day)
      and blame.names_every_unadvised(result, past, waits.crop_id, plot_id, day)
  } by {
    blame.events_account_for_all(result, past, waits.crop_id, plot_id, day)
  }

  ends = endings.on_plot(past, trails, plot_id)
  var found = List<Hold>()
  trail = trails.of(plot_id)
  for done, at in trail {
    invariant every hold in found {
      hold.cause is not :no_records(_) and blame.is_fair(hold, past, waits.crop_id, plot_id)
    }

    invariant every passed in trail[..done] {
      every event in past.fields[passed].events {
        blame.names_event(found, event, past, waits.crop_id, plot_id)
      }
    }

    for seen, event in past.fields[at].events {
      invariant every hold in found {
        hold.cause is not :no_records(_) and blame.is_fair(hold, past, waits.crop_id, plot_id)
      }

      invariant every passed in trail[..done] {
        every earlier in past.fields[passed].events {
          blame.names_event(found, earlier, past, waits.crop_id, plot_id)
        }
      }

      invariant every earlier in past.fields[at].events[..seen] {
        blame.names_event(found, earlier, past, waits.crop_id, plot_id)
      }

      add_holds(edit found, event, past, waits, ends)
    }
  }

  found
}

// A wait that's running on a day of the calendar began in this range.
pub const within_memory = Span { from: calendar.from - max_lookback, until: calendar.until }

fn gap_holds(past: History, waits: Waits, trails: Trails, plot_id: Int) -> List<Hold> {
  proved require waits.stands_for(past) and trails.stands_for(past.fields)
  claim every hold in result { hold.cause is :no_records(_) }
  claim every hold in result { blame.is_fair(hold, past, waits.crop_id, plot_id) }
  claim every day in calendar.from..calendar.until {
    casts_doubt(result, day) == history.lacks_records(past, waits.crop_id, plot_id, day)
  }

  claim every day in calendar.from..calendar.until {
    blame.names_every_gap(result, past, waits.crop_id, plot_id, day)
  }

  lives = trails.of(plot_id).map(at => past.fields[at].life)
  gaps = spans.gaps(lives, within_memory)
  prove every day: Int {
    covers(lives, day) == history.is_recorded(past.fields, plot_id, day)
  }

  // The latest day of a gap so far is the one whose wait would run longest.
  prove every gap in gaps {
    every day in gap.from..calendar.until { covers(gaps, min(day, gap.until - 1)) }
  }

  gaps.map(gap => waits.hold_after_gap(gap))
}

pub fn on_plot(past: History, waits: Waits, trails: Trails, plot_id: Int) -> List<Hold> {
  proved require waits.stands_for(past) and trails.stands_for(past.fields)
  claim every hold in result { blame.is_fair(hold, past, waits.crop_id, plot_id) }
  claim every day: Int {
    restricts(result, day) == history.is_restricted(past, waits.crop_id, plot_id, day)
  }

  claim every day in calendar.from..calendar.until {
    casts_doubt(result, day) == history.is_in_doubt(past, waits.crop_id, plot_id, day)
  }

  claim every day in calendar.from..calendar.until {
    blame.names_every_cause(result, past, waits.crop_id, plot_id, day)
  }

  event_holds(past, waits, trails, plot_id) + gap_holds(past, waits, trails, plot_id)
}
