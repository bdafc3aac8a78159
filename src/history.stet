// What the soil remembers, and when that keeps a crop off one plot. An event belongs to the plots
// of the field that it was recorded on, whatever has become of that field since.
import json { Json }
import sql { Row }
import time { DayNumber }
import ./spans { Span }

pub const max_wait = 36_500
pub type WaitDays = Int where 0 <= it <= max_wait

// A subject is something that goes on the ground.
pub type SubjectKind = crop | treatment
pub SubjectKind is Json
pub SubjectKind is Row

// A planting or a treatment that has been done, or a planting that has been approved.
pub data Event {
  id: Int,
  subject_id: Int,
  kind: SubjectKind,
  day: DayNumber,
  is_approval: Bool = false,
}

pub data Harvest { planting_id: Int, day: DayNumber }

// Says that one of a field's plantings named an approval.
pub data ApprovalLink { planting_id: Int, approval_id: Int }

// One field of one layout, past or present.
pub data Field {
  plot_ids: Set<Int>,
  life: Span,
  events: List<Event>,
  harvests: List<Harvest> = [],
  approval_links: List<ApprovalLink> = [],
}

// What a period's days are counted from. After a treatment it's `sowing`, the event's own day.
pub type Stage = sowing | harvest
pub Stage is Json
pub Stage is Row

// An adviser's waiting period. With no `before_id`, it comes before every crop.
pub data Period is Row {
  after_id: Int,
  before_id: Int?,
  days: WaitDays,
  runs_from: Stage = :sowing,
}

// `treatment_ids` has every treatment on the farm's list, whether or not it has been used.
// `seasons` has those that the adviser has set, by the crop's id.
pub data History {
  fields: List<Field>,
  periods: List<Period>,
  treatment_ids: List<Int>,
  seasons: Map<Int, WaitDays> = Map(),
}

pub fn History.season_of(self, crop_id: Int) -> WaitDays { @seasons.get(crop_id) else 0 }

pub fn History.has_work_after(self, day: DayNumber) -> Bool {
  @fields.any(field => field.events.any(event => not event.is_approval and event.day > day))
}

// The ids of the plantings that name this approval.
pub fn History.plantings_that_name(self, approval_id: Int) -> Set<Int> {
  claim every id: Int { result.has(id) == carries_out(self, id, approval_id) }

  links = @fields.flat_map(field => field.approval_links)
  Set.of(links.filter(link => link.approval_id == approval_id).map(link => link.planting_id))
}

// The plots of those plantings.
pub fn History.sown_plots(self, approval_id: Int) -> Set<Int> {
  claim every plot_id: Int { result.has(plot_id) == is_sown(self, approval_id, plot_id) }

  var plot_ids = Set<Int>()
  for field in @fields {
    if field.approval_links.any(link => link.approval_id == approval_id) {
      plot_ids.add_all(field.plot_ids)
    }
  }

  plot_ids
}

// Leaving a planting out doesn't bring back an approval whose place it took.
pub fn History.without(self, is_left_out: pure fn(Event) -> Bool) -> History {
  claim every crop_id: Int {
    every plot_id: Int {
      every day: Int {
        has_enough_records(result, crop_id, plot_id, day)
          == has_enough_records(self, crop_id, plot_id, day)
      }
    }
  }

  claim every crop_id: Int {
    every plot_id: Int {
      every day: Int {
        is_restricted(result, crop_id, plot_id, day) == any field in @fields {
          field.plot_ids.has(plot_id) and any event in field.events {
            not is_left_out(event) and holds_back(self, event, crop_id, plot_id, day)
          }
        }
      }
    }
  }

  fields = @fields.map(field => Field {
    ..field,
    events: field.events.filter(event => not is_left_out(event)),
  })

  rest = History { fields, periods: @periods, treatment_ids: @treatment_ids, seasons: @seasons }
  prove every event: Event {
    every plot_id: Int {
      every crop_id: Int {
        every day: Int {
          holds_back(rest, event, crop_id, plot_id, day)
            == holds_back(self, event, crop_id, plot_id, day)
        }
      }
    }
  } by {
    keeps_its_end(rest, self, event, plot_id)
  }

  rest
}

pub fn History.without_event(self, id: Int) -> History {
  claim every crop_id: Int {
    every plot_id: Int {
      every day: Int {
        is_clear(result, crop_id, plot_id, day) == is_clear_but_for(id, self, crop_id, plot_id, day)
      }
    }
  } by {
    prove lacks_records(result, crop_id, plot_id, day) == lacks_records(self, crop_id, plot_id, day)
    prove every event: Event {
      counts_on(result, event, plot_id) == counts_on(self, event, plot_id)
    }

    prove lacks_advice(result, crop_id, plot_id, day) == any field in @fields {
      field.plot_ids.has(plot_id) and any event in field.events {
        event.id != id and needs_advice(self, event, crop_id, plot_id, day)
      }
    }
  }

  @without(event => event.id == id)
}

// ## The rules, as the claims state them

pub spec fn protects(period: Period, crop_id: Int) -> Bool {
  period.before_id is none or period.before_id == crop_id
}

pub spec fn carries_out(history: History, planting_id: Int, approval_id: Int) -> Bool {
  any field in history.fields {
    any link in field.approval_links {
      link.planting_id == planting_id and link.approval_id == approval_id
    }
  }
}

// A planting has taken this approval's place on the plot.
pub spec fn is_sown(history: History, approval_id: Int, plot_id: Int) -> Bool {
  any field in history.fields {
    field.plot_ids.has(plot_id)
      and any link in field.approval_links { link.approval_id == approval_id }
  }
}

// Whether an event on one of the plot's fields counts there.
pub spec fn counts_on(history: History, event: Event, plot_id: Int) -> Bool {
  opaque
  not (event.is_approval and is_sown(history, event.id, plot_id))
}

pub spec fn is_harvested_on(history: History, planting_id: Int, plot_id: Int, day: Int) -> Bool {
  any field in history.fields {
    field.plot_ids.has(plot_id) and any harvest in field.harvests {
      harvest.planting_id == planting_id and harvest.day == day
    }
  }
}

pub spec fn first_harvest(history: History, planting_id: Int, plot_id: Int) -> Int? {
  opaque

  claim if result is some(day) { is_harvested_on(history, planting_id, plot_id, day) }
  claim every day: Int {
    if is_harvested_on(history, planting_id, plot_id, day) {
      result is some(earliest) and earliest <= day
    }
  }

  var first: Int? = none
  for field in history.fields {
    for harvest in field.harvests {
      if field.plot_ids.has(plot_id) and harvest.planting_id == planting_id {
        first = min(first else harvest.day, harvest.day)
      }
    }
  }

  first
}

// A crop ends on a plot at its earliest harvest there, or with none, when its season does.
pub spec fn end_of(history: History, event: Event, plot_id: Int) -> Int {
  opaque
  if event.kind == :treatment { return event.day }
  first_harvest(history, event.id, plot_id) else (event.day + history.season_of(event.subject_id))
}

// The day when a period is over, after something that went on the ground on `day` and ended on
// `end`.
pub spec fn over_on(period: Period, day: Int, end: Int) -> Int {
  if period.runs_from == :harvest { end + period.days } else { day + period.days }
}

// On `day`, the event's crop stands on the plot, or one of its periods before this crop is running.
pub spec fn holds_back(
  history: History,
  event: Event,
  crop_id: Int,
  plot_id: Int,
  day: Int,
) -> Bool {
  opaque
  end = end_of(history, event, plot_id)
  counts_on(history, event, plot_id)
    and event.day <= day
    and (day < end or any period in history.periods {
      period.after_id == event.subject_id
        and protects(period, crop_id)
        and day < over_on(period, event.day, end)
    })
}

pub spec fn is_restricted(history: History, crop_id: Int, plot_id: Int, day: Int) -> Bool {
  any field in history.fields {
    field.plot_ids.has(plot_id)
      and any event in field.events { holds_back(history, event, crop_id, plot_id, day) }
  }
}

// Both histories have the same harvests and plantings that name this event on the plot.
pub spec fn ends_alike(one: History, other: History, event_id: Int, plot_id: Int) -> Bool {
  is_sown(one, event_id, plot_id) == is_sown(other, event_id, plot_id) and every day: Int {
    is_harvested_on(one, event_id, plot_id, day) == is_harvested_on(other, event_id, plot_id, day)
  }
}

pub proof fn keeps_its_end(one: History, other: History, event: Event, plot_id: Int) {
  require identical(one.seasons, other.seasons) and ends_alike(one, other, event.id, plot_id)
  claim counts_on(one, event, plot_id) == counts_on(other, event, plot_id)
  claim end_of(one, event, plot_id) == end_of(other, event, plot_id)
}

pub spec fn has_advice(periods: [Period], subject_id: Int, crop_id: Int) -> Bool {
  any period in periods { period.after_id == subject_id and protects(period, crop_id) }
}

pub spec fn has_complete_advice(history: History, crop_id: Int) -> Bool {
  (any period in history.periods { protects(period, crop_id) })
    and every id in history.treatment_ids { has_advice(history.periods, id, crop_id) }
}

// The event is a treatment that has been done, and nobody has said how long this crop has to wait
// after it.
pub spec fn needs_advice(
  history: History,
  event: Event,
  crop_id: Int,
  plot_id: Int,
  day: Int,
) -> Bool {
  event.kind == :treatment
    and counts_on(history, event, plot_id)
    and event.day <= day
    and not has_advice(history.periods, event.subject_id, crop_id)
}

pub spec fn lacks_advice(history: History, crop_id: Int, plot_id: Int, day: Int) -> Bool {
  any field in history.fields {
    field.plot_ids.has(plot_id)
      and any event in field.events { needs_advice(history, event, crop_id, plot_id, day) }
  }
}

pub spec fn is_recorded(fields: [Field], plot_id: Int, day: Int) -> Bool {
  any field in fields {
    field.plot_ids.has(plot_id) and field.life.from <= day < field.life.until
  }
}

// How long a period runs from its event's day, if no harvest is recorded.
pub spec fn length_of(period: Period, history: History) -> Int {
  over_on(period, 0, history.season_of(period.after_id))
}

// Records that are missing for the day `missed` matter on that day, for as long as a wait that
// began then could be running, and for 730 days if the crop's advice is incomplete.
pub spec fn still_matters(history: History, crop_id: Int, missed: Int, day: Int) -> Bool {
  missed == day
    or (missed < day and any period in history.periods {
      protects(period, crop_id) and day < missed + length_of(period, history)
    })
    or (missed < day < missed + 730 and not has_complete_advice(history, crop_id))
}

pub spec fn lacks_records(history: History, crop_id: Int, plot_id: Int, day: Int) -> Bool {
  any missed: Int {
    not is_recorded(history.fields, plot_id, missed)
      and still_matters(history, crop_id, missed, day)
  }
}

pub spec fn is_in_doubt(history: History, crop_id: Int, plot_id: Int, day: Int) -> Bool {
  lacks_advice(history, crop_id, plot_id, day) or lacks_records(history, crop_id, plot_id, day)
}

pub spec fn is_clear(history: History, crop_id: Int, plot_id: Int, day: Int) -> Bool {
  not is_restricted(history, crop_id, plot_id, day)
    and not is_in_doubt(history, crop_id, plot_id, day)
}

pub spec fn is_clear_but_for(
  event_id: Int,
  history: History,
  crop_id: Int,
  plot_id: Int,
  day: Int,
) -> Bool {
  opaque
  not lacks_records(history, crop_id, plot_id, day) and every field in history.fields {
    every event in field.events {
      if field.plot_ids.has(plot_id) and event.id != event_id {
        not holds_back(history, event, crop_id, plot_id, day)
          and not needs_advice(history, event, crop_id, plot_id, day)
      }
    }
  }
}

// The 730 days of rule 4, which a plot needs wherever it's called clear.
pub spec fn has_enough_records(history: History, crop_id: Int, plot_id: Int, day: Int) -> Bool {
  opaque
  has_complete_advice(history, crop_id)
    or every earlier in (day - 729)..=day { is_recorded(history.fields, plot_id, earlier) }
}
