// What an approval needs of each of its plots, as the claims state it: rules 2, 4 and 8.
// main.stet claims `may_approve` of each one that's saved, and `may_restore` of each that's
// restored.
import ./history {
  Event, History, counts_on, end_of, has_enough_records, holds_back, is_clear, lacks_records,
  needs_advice, over_on, protects,
}

// Nothing is in the way. Nor has any work a wait left to run, even if it's dated after this day.
pub spec fn may_approve(past: History, crop_id: Int, plot_id: Int, day: Int) -> Bool {
  opaque
  is_on_record(past, crop_id, plot_id, day) and every field in past.fields {
    every other in field.events {
      if field.plot_ids.has(plot_id) {
        not is_in_the_way(past, other, crop_id, plot_id, day)
          and not has_wait_left(past, other, crop_id, plot_id, day)
      }
    }
  }
}

// Restoring asks less in two ways, since the approved day may have passed. A sowing of the crop on
// that day is the approval's own, and later work matters only if it's a crop in this one's season.
pub spec fn may_restore(past: History, crop_id: Int, plot_id: Int, day: Int) -> Bool {
  opaque
  is_on_record(past, crop_id, plot_id, day) and every field in past.fields {
    every other in field.events {
      is_own = not other.is_approval and other.subject_id == crop_id and other.day == day
      if field.plot_ids.has(plot_id) and not is_own {
        not is_in_the_way(past, other, crop_id, plot_id, day)
      }
    }
  }
}

// Rule 4. No day that still matters is missing from the plot's records.
pub spec fn is_on_record(past: History, crop_id: Int, plot_id: Int, day: Int) -> Bool {
  has_enough_records(past, crop_id, plot_id, day) and not lacks_records(past, crop_id, plot_id, day)
}

// The other event keeps the plot from being clear on the day, or clashes with this planting later.
pub spec fn is_in_the_way(
  past: History,
  other: Event,
  crop_id: Int,
  plot_id: Int,
  day: Int,
) -> Bool {
  opaque
  holds_back(past, other, crop_id, plot_id, day)
    or needs_advice(past, other, crop_id, plot_id, day)
    or stands_during(past, other, crop_id, plot_id, day)
    or is_upset(past, other, crop_id, plot_id, day)
}

// Rule 8. The other crop stands on the plot, or is approved to, on this one's day or in its season.
pub spec fn stands_during(
  past: History,
  other: Event,
  crop_id: Int,
  plot_id: Int,
  day: Int,
) -> Bool {
  opaque
  counts_on(past, other, plot_id) and any taken in other.day..end_of(past, other, plot_id) {
    taken == day or day <= taken < day + past.season_of(crop_id)
  }
}

pub spec fn meets_no_crop(past: History, crop_id: Int, plot_id: Int, day: Int) -> Bool {
  every field in past.fields {
    every other in field.events {
      not (field.plot_ids.has(plot_id) and stands_during(past, other, crop_id, plot_id, day))
    }
  }
}

// The other event is an approval that's unsown on the plot, and this planting would hold it back.
pub spec fn is_upset(past: History, other: Event, crop_id: Int, plot_id: Int, day: Int) -> Bool {
  other.is_approval
    and counts_on(past, other, plot_id)
    and keeps_off(past, crop_id, day, other.subject_id, other.day)
}

pub spec fn upsets_no_approval(past: History, crop_id: Int, plot_id: Int, day: Int) -> Bool {
  every field in past.fields {
    every other in field.events {
      not (field.plot_ids.has(plot_id) and is_upset(past, other, crop_id, plot_id, day))
    }
  }
}

// A new planting of `sown_id` on the day `sown` would keep the crop `crop_id` off its plots on
// `day`.
pub spec fn keeps_off(past: History, sown_id: Int, sown: Int, crop_id: Int, day: Int) -> Bool {
  end = sown + past.season_of(sown_id)
  sown <= day < end or any period in past.periods {
    period.after_id == sown_id
      and protects(period, crop_id)
      and sown <= day < over_on(period, sown, end)
  }
}

// The harm behind rule 2: a planting or a treatment, whatever its date, has a wait that isn't over.
pub spec fn has_wait_left(
  past: History,
  other: Event,
  crop_id: Int,
  plot_id: Int,
  day: Int,
) -> Bool {
  not other.is_approval and any period in past.periods {
    period.after_id == other.subject_id
      and protects(period, crop_id)
      and day < over_on(period, other.day, end_of(past, other, plot_id))
  }
}

// Why approving needn't look for another crop in the season, as restoring does. With no later work,
// any crop that begins in it is an approval, which this planting would upset.
pub proof fn clear_ground_is_enough(past: History, crop_id: Int, plot_id: Int, day: Int) {
  require is_clear(past, crop_id, plot_id, day) and has_enough_records(past, crop_id, plot_id, day)
  require upsets_no_approval(past, crop_id, plot_id, day)
  require every field in past.fields {
    every other in field.events { other.is_approval or other.day <= day }
  }

  claim may_approve(past, crop_id, plot_id, day)
}
