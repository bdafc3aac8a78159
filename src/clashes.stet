// Finds what a proposed planting would run into on a later day: another approval, or another crop.
// An assessment can't see those, since it asks only whether the ground is clear on the day.
import time { DayNumber }
import ./approval_rules { keeps_off, meets_no_crop, stands_during, upsets_no_approval }
import ./endings { Endings }
import ./history { Event, History }
import ./holds
import ./lineage { Trails }
import ./readiness { Proposal }

// The earliest approval in the history that would have to wait for this planting, on a plot where
// it hasn't been sown.
pub fn first_upset(proposal: Proposal, past: History) -> Event? {
  claim (result is none) == every plot_id: Int {
    upsets_no_approval(past, proposal.crop_id, plot_id, proposal.day)
  }

  upset = past.fields.flat_map(field => field.events.filter(event => {
    event.is_approval
      and would_restrict(proposal, event.subject_id, event.day, past)
      and not past.sown_plots(event.id).has_all(field.plot_ids)
  }))

  upset.min_by(approval => (approval.day, approval.id))
}

// Whether the proposed planting would keep the crop `crop_id` off its plots on `day`.
fn would_restrict(proposal: Proposal, crop_id: Int, day: DayNumber, past: History) -> Bool {
  claim result == keeps_off(past, proposal.crop_id, proposal.day, crop_id, day)

  end = proposal.day + past.season_of(proposal.crop_id)
  waits = holds.waits_before(past, crop_id)
  proposal.day <= day
    and (day < end
      or (waits.until(proposal.crop_id, proposal.day, end) is some(until) and day < until))
}

// Whether each plot is free of other crops on the proposed day, and through this one's season.
pub fn has_room(proposal: Proposal, past: History) -> Bool {
  claim result
    == every plot in proposal.plots { meets_no_crop(past, proposal.crop_id, plot.id, proposal.day) }

  trails = lineage.trace_plots(past.fields)
  proposal.plots.all(plot => has_room_on(proposal, plot.id, past, trails))
}

fn has_room_on(proposal: Proposal, plot_id: Int, past: History, trails: Trails) -> Bool {
  proved require trails.stands_for(past.fields)
  claim result == meets_no_crop(past, proposal.crop_id, plot_id, proposal.day)

  ends = endings.on_plot(past, trails, plot_id)
  trails.of(plot_id)
    .all(at => past.fields[at].events.all(other => not meets(proposal, other, past, ends)))
}

// Whether the other crop stands on the plot on the proposed day, or in this one's season.
fn meets(proposal: Proposal, other: Event, past: History, ends: Endings) -> Bool {
  proved require ends.stands_for(past)
  claim result == stands_during(past, other, proposal.crop_id, ends.plot_id, proposal.day)

  first_shared = max(proposal.day, other.day)
  ends.counts(other)
    and first_shared < ends.end_of(other, past)
    and (first_shared == proposal.day
      or first_shared < proposal.day + past.season_of(proposal.crop_id))
}
