// What an approval needs of each of its plots, as the claims state it.
import ./history {
  Event, History, counts_on, end_of, has_enough_records, holds_back, lacks_records, needs_advice,
  over_on, protects,
}

// A new planting of `sown_id` on the day `sown` would keep the crop `crop_id` off its plots on
// `day`.
pub spec fn keeps_off(past: History, sown_id: Int, sown: Int, crop_id: Int, day: Int) -> Bool {
  end = sown + past.season_of(sown_id)
  sown <= day < end or any period in past.periods {
    period.after_id == sown_id
      and protects(period, crop_id)
      and sown <= day < over_on(period, sown, end)
  }
}

// The harm that an approval must never do. No work on the plot, whatever its date, has a wait left
// to run, and the crop's own wait doesn't reach a planting that's already approved there.
pub spec fn is_harmless(past: History, crop_id: Int, plot_id: Int, day: Int) -> Bool {
  every field in past.fields {
    every event in field.events {
      every period in past.periods {
        harms_this = not event.is_approval
          and period.after_id == event.subject_id
          and protects(period, crop_id)
          and day < over_on(period, event.day, end_of(past, event, plot_id))
        harms_other = event.is_approval
          and counts_on(past, event, plot_id)
          and period.after_id == crop_id
          and protects(period, event.subject_id)
          and day <= event.day < over_on(period, day, day + past.season_of(crop_id))
        not (field.plot_ids.has(plot_id) and (harms_this or harms_other))
      }
    }
  }
}

// Rule 8. No crop stands on the plot, or is approved to, on this one's day or in its season.
pub spec fn has_room(past: History, crop_id: Int, plot_id: Int, day: Int) -> Bool {
  every field in past.fields {
    every other in field.events {
      every taken in other.day..end_of(past, other, plot_id) {
        if field.plot_ids.has(plot_id) and counts_on(past, other, plot_id) {
          taken != day and not (day <= taken < day + past.season_of(crop_id))
        }
      }
    }
  }
}

// Rules 2, 4 and 8, for an approval that's restored. Apart from a sowing of its crop on its day,
// nothing holds it back or stands in its season, and it holds back no other approval.
pub spec fn is_still_free(past: History, crop_id: Int, plot_id: Int, day: Int) -> Bool {
  opaque
  has_enough_records(past, crop_id, plot_id, day)
    and not lacks_records(past, crop_id, plot_id, day)
    and every field in past.fields {
      every other in field.events {
        is_own = not other.is_approval and other.subject_id == crop_id and other.day == day
        if field.plot_ids.has(plot_id) and not is_own {
          not is_in_the_way(past, other, crop_id, plot_id, day)
        }
      }
    }
}

// The same, with no sowing left out.
pub spec fn is_free(past: History, crop_id: Int, plot_id: Int, day: Int) -> Bool {
  has_enough_records(past, crop_id, plot_id, day)
    and not lacks_records(past, crop_id, plot_id, day)
    and every field in past.fields {
      every other in field.events {
        not (field.plot_ids.has(plot_id) and is_in_the_way(past, other, crop_id, plot_id, day))
      }
    }
}

pub spec fn is_in_the_way(
  past: History,
  other: Event,
  crop_id: Int,
  plot_id: Int,
  day: Int,
) -> Bool {
  opaque
  is_upset = other.is_approval and keeps_off(past, crop_id, day, other.subject_id, other.day)
  holds_back(past, other, crop_id, plot_id, day)
    or needs_advice(past, other, crop_id, plot_id, day)
    or stands_during(past, other, crop_id, plot_id, day)
    or (is_upset and counts_on(past, other, plot_id))
}

// The other crop stands on the plot, or is approved to, on this one's day or in its season.
pub spec fn stands_during(
  past: History,
  other: Event,
  crop_id: Int,
  plot_id: Int,
  day: Int,
) -> Bool {
  opaque
  counts_on(past, other, plot_id) and any taken in other.day..end_of(past, other, plot_id) {
    taken == day or day <= taken < day + past.season_of(crop_id)
  }
}

pub spec fn meets_no_crop(past: History, crop_id: Int, plot_id: Int, day: Int) -> Bool {
  every field in past.fields {
    every other in field.events {
      not (field.plot_ids.has(plot_id) and stands_during(past, other, crop_id, plot_id, day))
    }
  }
}
