// Decides which acres of a proposed planting are ready, and when all of them will be.
part readiness_proofs

import time { DayNumber }
import ./blame
import ./endings { Endings }
import ./history { History, is_clear, is_in_doubt, is_restricted }
import ./holds { Hold }
import ./lineage { Trails }
import ./spans { Span, calendar, covers }

pub type Acres = Decimal(4)
pub type PlotAcres = Acres where 0 < it <= 100_000

pub data Plot { id: Int, acres: PlotAcres }
pub data Proposal { plots: List<Plot>, crop_id: Int, day: DayNumber }

// A plot that's known to be waiting or under a crop is restricted, even if there's doubt about it
// too.
pub type Standing = clear | restricted | unknown

// `holds` has those that are in force on the proposed day.
pub data Finding { plot: Plot, standing: Standing, holds: List<Hold> }

// `ready_on` is none if no day will do until someone adds to the records or the advice.
pub data Assessment { findings: List<Finding>, ready_on: DayNumber? }

pub spec fn is_right(finding: Finding, past: History, crop_id: Int, day: Int) -> Bool {
  plot_id = finding.plot.id
  (finding.standing == :restricted) == is_restricted(past, crop_id, plot_id, day)
    and (finding.standing == :clear) == is_clear(past, crop_id, plot_id, day)
    and (finding.standing == :restricted) == holds.restricts(finding.holds, day)
    and blame.names_every_cause(finding.holds, past, crop_id, plot_id, day)
    and every hold in finding.holds {
      hold.span.has(day) and blame.is_fair(hold, past, crop_id, plot_id)
    }
}

fn finding_on(day: DayNumber, plot: Plot, all_holds: [Hold]) -> Finding {
  claim result.plot == plot
  claim (result.standing == :restricted) == holds.restricts(all_holds, day)
  claim (result.standing == :restricted) == holds.restricts(result.holds, day)
  claim (result.standing == :clear)
    == not (holds.restricts(all_holds, day) or holds.casts_doubt(all_holds, day))
  claim every hold in result.holds { hold.span.has(day) and all_holds.has(hold) }
  claim every hold in all_holds {
    if hold.span.has(day) { result.holds.has(hold) }
  }

  in_force = all_holds.filter(hold => hold.span.has(day))
  standing: Standing = if in_force.any(hold => hold.cause is :waiting(_) | :growing(_)) {
    :restricted
  } else if in_force.is_empty() {
    :clear
  } else {
    :unknown
  }

  Finding { plot, standing, holds: in_force }
}

pub spec fn can_sow(past: History, crop_id: Int, plots: [Plot], day: Int) -> Bool {
  every plot in plots { is_clear(past, crop_id, plot.id, day) }
}

// Adds the spans of the holds that last past the day `from`.
fn close_days(edit closed: Set<Span>, found: [Hold], from: Int) {
  claim every day in from..calendar.until {
    covers(closed.keys(), day)
      == (covers((old closed).keys(), day)
        or holds.restricts(found, day)
        or holds.casts_doubt(found, day))
  }

  closed.extend(found.map(hold => hold.span).filter(span => span.until > from))
}

pub fn assess(past: History, proposal: Proposal) -> Assessment {
  claim result.findings.map(finding => finding.plot) == proposal.plots
  claim every finding in result.findings { is_right(finding, past, proposal.crop_id, proposal.day) }

  // The whole field can be sown on the day that's reported, and no sooner.
  claim if result.ready_on is some(day) {
    day >= proposal.day and can_sow(past, proposal.crop_id, proposal.plots, day)
  }

  claim every day in proposal.day..calendar.until {
    if can_sow(past, proposal.crop_id, proposal.plots, day) {
      result.ready_on is some(first) and first <= day
    }
  }

  waits = holds.waits_before(past, proposal.crop_id)
  trails = lineage.trace_plots(past.fields)

  // Plots that have shared a field have many of the same spans, so each is kept only once.
  var findings = List<Finding>(), closed = Set<Span>()
  for at, plot in proposal.plots {
    invariant every day in proposal.day..calendar.until {
      covers(closed.keys(), day) == not can_sow(past, proposal.crop_id, proposal.plots[..at], day)
    }

    all_holds = holds.on_plot(past, waits, trails, plot.id)
    finding = finding_on(proposal.day, plot, all_holds)
    proof blame.keeps_every_cause(
      all_holds, finding.holds, past, proposal.crop_id, plot.id, proposal.day,
    )
    findings.push(finding)

    // A hold that begins after the proposed day can still put off the first day that's free.
    close_days(edit closed, all_holds, proposal.day)
  }

  ready_on = spans.first_free_day(closed.keys(), Span { from: proposal.day, until: calendar.until })
  Assessment { findings, ready_on }
}

pub fn Assessment.is_ready(self) -> Bool { @findings.all(finding => finding.standing == :clear) }

// The earliest approval in the history that would have to wait for this planting, on a plot where
// it hasn't been sown.
pub fn Proposal.first_upset(self, past: History) -> history.Event? {
  claim (result is none) == every field in past.fields {
    every event in field.events {
      every plot_id in field.plot_ids {
        not (event.is_approval
          and history.counts_on(past, event, plot_id)
          and history.keeps_off(past, @crop_id, @day, event.subject_id, event.day))
      }
    }
  }

  upset = past.fields.flat_map(field => field.events.filter(event => {
    event.is_approval
      and @would_restrict(event.subject_id, event.day, past)
      and not past.sown_plots(event.id).has_all(field.plot_ids)
  }))

  upset.min_by(approval => (approval.day, approval.id))
}

// Whether sowing this would keep the crop `crop_id` off its plots on `day`.
fn Proposal.would_restrict(self, crop_id: Int, day: DayNumber, past: History) -> Bool {
  claim result == history.keeps_off(past, @crop_id, @day, crop_id, day)

  end = @day + past.season_of(@crop_id)
  waits = holds.waits_before(past, crop_id)
  @day <= day and (day < end or (waits.until(@crop_id, @day, end) is some(until) and day < until))
}

// Whether each plot is free of other crops on the proposed day, and through this one's season.
pub fn Proposal.has_room(self, past: History) -> Bool {
  claim result == every plot in @plots { history.meets_no_crop(past, @crop_id, plot.id, @day) }

  trails = lineage.trace_plots(past.fields)
  @plots.all(plot => @has_room_on(plot.id, past, trails))
}

fn Proposal.has_room_on(self, plot_id: Int, past: History, trails: Trails) -> Bool {
  proved require trails.stands_for(past.fields)
  claim result == history.meets_no_crop(past, @crop_id, plot_id, @day)

  ends = endings.on_plot(past, trails, plot_id)
  trails.of(plot_id).all(at => past.fields[at].events.all(other => not @meets(other, past, ends)))
}

// Whether the other crop stands on the plot on the proposed day, or in this one's season.
fn Proposal.meets(self, other: history.Event, past: History, ends: Endings) -> Bool {
  proved require ends.stands_for(past)
  claim result == history.stands_during(past, other, @crop_id, ends.plot_id, @day)

  first_shared = max(@day, other.day)
  ends.counts(other)
    and first_shared < ends.end_of(other, past)
    and (first_shared == @day or first_shared < @day + past.season_of(@crop_id))
}

pub data Areas { total: Acres, clear: Acres, restricted: Acres, unknown: Acres }

pub spec fn acres_that_are(standing: Standing, findings: [Finding]) -> Int {
  findings.sum(finding => if finding.standing == standing { finding.plot.acres.units } else { 0 })
}

pub fn Assessment.areas(self) -> Areas {
  claim result.clear + result.restricted + result.unknown == result.total
  claim result.total.units == @findings.sum(finding => finding.plot.acres.units)
  claim result.clear.units == acres_that_are(:clear, @findings)
  claim result.restricted.units == acres_that_are(:restricted, @findings)
  claim result.unknown.units == acres_that_are(:unknown, @findings)

  var areas = Areas { total: 0, clear: 0, restricted: 0, unknown: 0 }
  for finding in @findings {
    areas.total += finding.plot.acres
    match finding.standing {
      :clear => areas.clear += finding.plot.acres
      :restricted => areas.restricted += finding.plot.acres
      :unknown => areas.unknown += finding.plot.acres
    }
  }

  areas
}
