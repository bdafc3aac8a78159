// Decides which acres of a proposed planting are ready, and when all of them will be.
part readiness_proofs

import time { DayNumber }
import ./blame
import ./endings { Endings }
import ./history { History, is_clear, is_in_doubt, is_restricted }
import ./holds { Hold }
import ./lineage { Trails }
import ./spans { Span, calendar, covers }

pub type Acres = Decimal(4)
pub type PlotAcres = Acres where 0 < it <= 100_000

pub data Plot { id: Int, acres: PlotAcres }
pub data Proposal { plots: List<Plot>, crop_id: Int, day: DayNumber }

// A plot that's known to be waiting or under a crop is restricted, even if there's doubt about it
// too.
pub type PlotState = clear | restricted | unknown

// `holds` has those that are in force on the proposed day.
pub data Finding { plot: Plot, state: PlotState, holds: List<Hold> }

// `ready_on` is none if no day will do until someone adds to the records or the advice.
pub data Assessment { findings: List<Finding>, ready_on: DayNumber? }

pub spec fn is_right(finding: Finding, past: History, crop_id: Int, day: Int) -> Bool {
  plot_id = finding.plot.id
  (finding.state == :restricted) == is_restricted(past, crop_id, plot_id, day)
    and (finding.state == :clear) == is_clear(past, crop_id, plot_id, day)
    and (finding.state == :restricted) == holds.restricts(finding.holds, day)
    and blame.names_every_cause(finding.holds, past, crop_id, plot_id, day)
    and every hold in finding.holds {
      hold.span.has(day) and blame.is_fair(hold, past, crop_id, plot_id)
    }
}

fn finding_on(day: DayNumber, plot: Plot, all_holds: [Hold]) -> Finding {
  claim result.plot == plot
  claim (result.state == :restricted) == holds.restricts(all_holds, day)
  claim (result.state == :restricted) == holds.restricts(result.holds, day)
  claim (result.state == :clear)
    == not (holds.restricts(all_holds, day) or holds.casts_doubt(all_holds, day))
  claim every hold in result.holds { hold.span.has(day) and all_holds.has(hold) }
  claim every hold in all_holds {
    if hold.span.has(day) { result.holds.has(hold) }
  }

  in_force = all_holds.filter(hold => hold.span.has(day))
  state: PlotState = if in_force.any(hold => hold.cause is :waiting(_) | :growing(_)) {
    :restricted
  } else if in_force.is_empty() {
    :clear
  } else {
    :unknown
  }

  Finding { plot, state, holds: in_force }
}

pub spec fn can_sow(past: History, crop_id: Int, plots: [Plot], day: Int) -> Bool {
  every plot in plots { is_clear(past, crop_id, plot.id, day) }
}

// Adds the spans of the holds that last past the day `from`.
fn close_days(edit closed: Set<Span>, found: [Hold], from: Int) {
  claim every day in from..calendar.until {
    covers(closed.keys(), day)
      == (covers((old closed).keys(), day)
        or holds.restricts(found, day)
        or holds.casts_doubt(found, day))
  }

  closed.extend(found.map(hold => hold.span).filter(span => span.until > from))
}

pub fn assess(past: History, proposal: Proposal) -> Assessment {
  claim result.findings.map(finding => finding.plot) == proposal.plots
  claim every finding in result.findings { is_right(finding, past, proposal.crop_id, proposal.day) }

  // The whole field can be sown on the day that's reported, and no sooner.
  claim if result.ready_on is some(day) {
    day >= proposal.day and can_sow(past, proposal.crop_id, proposal.plots, day)
  }

  claim every day in proposal.day..calendar.until {
    if can_sow(past, proposal.crop_id, proposal.plots, day) {
      result.ready_on is some(first) and first <= day
    }
  }

  waits = holds.waits_before(past, proposal.crop_id)
  trails = lineage.trace_plots(past.fields)

  // Plots that have shared a field have many of the same spans, so each is kept only once.
  var findings = List<Finding>(), closed = Set<Span>()
  for at, plot in proposal.plots {
    invariant every day in proposal.day..calendar.until {
      covers(closed.keys(), day) == not can_sow(past, proposal.crop_id, proposal.plots[..at], day)
    }

    all_holds = holds.on_plot(past, waits, trails, plot.id)
    finding = finding_on(proposal.day, plot, all_holds)
    proof blame.keeps_every_cause(
      all_holds, finding.holds, past, proposal.crop_id, plot.id, proposal.day,
    )
    findings.push(finding)

    // A hold that begins after the proposed day can still put off the first day that's free.
    close_days(edit closed, all_holds, proposal.day)
  }

  ready_on = spans.first_free_day(closed.keys(), Span { from: proposal.day, until: calendar.until })
  Assessment { findings, ready_on }
}

pub fn Assessment.is_ready(self) -> Bool { @findings.all(finding => finding.state == :clear) }

pub data Areas { total: Acres, clear: Acres, restricted: Acres, unknown: Acres }

pub spec fn acres_that_are(state: PlotState, findings: [Finding]) -> Int {
  findings.sum(finding => if finding.state == state { finding.plot.acres.units } else { 0 })
}

pub fn Assessment.areas(self) -> Areas {
  claim result.clear + result.restricted + result.unknown == result.total
  claim result.total.units == @findings.sum(finding => finding.plot.acres.units)
  claim result.clear.units == acres_that_are(:clear, @findings)
  claim result.restricted.units == acres_that_are(:restricted, @findings)
  claim result.unknown.units == acres_that_are(:unknown, @findings)

  var areas = Areas { total: 0, clear: 0, restricted: 0, unknown: 0 }
  for finding in @findings {
    areas.total += finding.plot.acres
    match finding.state {
      :clear => areas.clear += finding.plot.acres
      :restricted => areas.restricted += finding.plot.acres
      :unknown => areas.unknown += finding.plot.acres
    }
  }

  areas
}
