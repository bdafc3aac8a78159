// Says whether an approval still stands, by today's records and advice.
import error
import json { Json }
import server/db { Tx }
import server/http
import server/verbs { Verbs }
import ./access { Bearer, Member }
import ./events { Event }
import ./ground
import ./history { History, has_enough_records }
import ./readiness { Assessment, Proposal }
import ./reports { Report }
import ./subjects

pub fn add_routes(edit router: http.Router<Bearer>) { router.query("GET /approvals/:id", review) }

data Review is Json {
  still_stands: Bool,
  approval: Event,
  sown_plot_ids: List<Int>,
  report: Report,
}

// Nothing restricts the plot on `day`, but for the approval itself. On the approved day, a sowing
// that names it is the same planting, and so is any record of that crop with that date.
spec fn waits_only_for(
  approval: Event,
  past: History,
  crop_id: Int,
  plot_id: Int,
  day: Int,
) -> Bool {
  opaque
  every field in past.fields {
    every event in field.events {
      if field.plot_ids.has(plot_id) and history.holds_back(past, event, crop_id, plot_id, day) {
        is_same = history.carries_out(past, event.id, approval.id.value)
          or (event.subject_id == crop_id and event.day == day)
        event.id == approval.id.value or (is_same and day == approval.date.day_number())
      }
    }
  }
}

// A treatment, a late record or new advice can overtake an approval, so this assesses it afresh.
fn review(_: Member, edit tx: Tx, id: Int) -> Review {
  claim if succeeds and result.still_stands {
    result.approval.void_reason is none
      and result.report.ready_on?.day_number() == result.approval.date.day_number()
  }

  claim if succeeds and result.report.ready_on is some(date) {
    any subjects.named(_, name, _) returned crop {
      name == result.approval.name and any ground.survey(_, _, _, _) returned loaded {
        every plot in loaded.proposal.plots {
          waits_only_for(result.approval, loaded.history, crop.id.value, plot.id, date.day_number())
        }
      }
    }
  }

  // Rule 4 holds for a review too, however old the approval.
  claim if succeeds {
    any subjects.named(_, name, _) returned crop {
      name == result.approval.name and any ground.survey(_, _, _, _) returned loaded {
        reports.rests_on_records(
          result.report,
          loaded.history,
          crop.id.value,
          loaded.proposal.plots,
          result.approval.date.day_number(),
        )
      }
    }
  }

  approval = error.found(events.find(edit tx, id))
  if approval.kind != :approval { fail error.not_found() }

  field = events.field_of(edit tx, approval)
  crop = subjects.named(edit tx, approval.name)
  land = ground.survey(edit tx, field.plot_ids, crop, approval.date)
  report = reports.write_up(edit tx, reassess(approval, land.history, land.proposal), land.layouts)
  Review {
    still_stands: report.is_ready and approval.void_reason is none,
    approval,
    sown_plot_ids: land.history.sown_plots(approval.id.value).keys().sorted(),
    report,
  }
}

// On the approved day, a planting doesn't wait for itself, whether as the approval or as the record
// of its sowing. Sowing on a later day would be another planting, which does wait for that record.
fn reassess(approval: Event, past: History, proposal: Proposal) -> Assessment {
  proved require proposal.day == approval.date.day_number()
  claim result.findings.map(finding => finding.plot) == proposal.plots
  claim if result.is_ready() { result.ready_on == proposal.day }
  claim every finding in result.findings {
    if finding.state == :clear {
      has_enough_records(past, proposal.crop_id, finding.plot.id, proposal.day)
    }
  }

  claim if result.ready_on is some(day) {
    every plot in proposal.plots {
      waits_only_for(approval, past, proposal.crop_id, plot.id, day)
        and has_enough_records(past, proposal.crop_id, plot.id, day)
    }
  }

  own_ids = past.plantings_that_name(approval.id.value)
  others = past.without(event => {
    own_ids.has(event.id) or (event.subject_id == proposal.crop_id and event.day == proposal.day)
  })

  on_the_day = readiness.assess(others, proposal)
  prove if on_the_day.is_ready() {
    readiness.can_sow(others, proposal.crop_id, proposal.plots, proposal.day)
  }

  prove if on_the_day.is_ready() {
    every plot in proposal.plots {
      waits_only_for(approval, past, proposal.crop_id, plot.id, proposal.day)
    }
  }

  if on_the_day.is_ready() { return on_the_day }

  unapproved = past.without_event(approval.id.value)
  Assessment {
    findings: on_the_day.findings,
    ready_on: readiness.assess(unapproved, proposal).ready_on,
  }
}
