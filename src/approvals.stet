// Approves plantings. An approval is kept as an event, and restricts the ground as a sowing on
// its date would, so that two plans which clash can't both be approved.
import error
import json { Json }
import time { Date }
import server/db { Tx }
import server/http
import server/verbs { Verbs }
import ./access { Bearer, Farmer, Member }
import ./approval_rules
import ./clashes
import ./events { Event }
import ./fields
import ./ground { Survey }
import ./history { History }
import ./inputs { FarmDate, Name }
import ./readiness { Proposal }
import ./reports { Report }
import ./subjects
import ./today

pub fn add_routes(edit router: http.Router<Bearer>) {
  router.change("POST /fields/:id/approvals", approve)
  router.query("GET /approvals/:id", review)
}

// The reply to a request that needs clear ground.
pub type Decision = saved(Event) | refused(Report)
data Refusal is Json { error: Text, code: Text, report: Report }

pub Decision is http.Reply {
  fn respond(take self) -> http.Response {
    match self {
      :saved(event) => http.json(201, json.encode(event))
      :refused(report) => {
        refusal = Refusal { error: "Some of the field isn't ready.", code: "not_ready", report }
        http.json(409, json.encode(refusal))
      }
    }
  }
}

data Plan is Json { crop: Name, date: FarmDate }

fn approve(farmer: Farmer, edit tx: Tx, id: Int, planned: Plan) -> Decision {
  // A field is only called not ready if it isn't.
  claim if succeeds and result is :refused(report) {
    not report.is_ready and any fields.find(_, field_id) returned some(field) {
      field_id == id and reports.answers(report, field.plot_ids, planned.crop, planned.date)
    }
  }

  field = error.found(fields.find(edit tx, id))
  crop = subjects.named(edit tx, planned.crop, :crop)
  today.refuse_past(edit tx, planned.date)
  field.check_on_map(planned.date)

  land = ground.survey(edit tx, field.plot_ids, crop, planned.date)
  report = reports.explain(edit tx, land)
  if not report.is_ready { return :refused(report) }

  // Yesterday is often still today somewhere, but not on a farm that has recorded a later day's
  // work.
  if land.history.has_work_after(land.proposal.day) { fail today.date_in_past() }

  refuse_upset(land.proposal, land.history)
  prove every plot_id in field.plot_ids {
    approval_rules.may_approve(land.history, crop.id.value, plot_id, land.proposal.day)
  } by {
    approval_rules.clear_ground_is_enough(land.history, crop.id.value, plot_id, land.proposal.day)
  }

  :saved(events.add(farmer, edit tx, :approval, field, crop, planned.date))
}

pub fn refuse_upset(proposal: Proposal, past: History) {
  if clashes.first_upset(proposal, past) is some(other) {
    fail error.conflict(
      "Its wait would still be running on the day of approval {other.id}.",
      code: "upsets_approval",
    )
  }
}

data Review is Json {
  still_stands: Bool,
  approval: Event,
  sown_plot_ids: List<Int>,
  report: Report,
}

// Nothing restricts the plot on `day`, but for the approval itself. On the approved day, a sowing
// that names it is the same planting, and so is any record of that crop with that date.
spec fn waits_only_for(
  approval: Event,
  past: History,
  crop_id: Int,
  plot_id: Int,
  day: Int,
) -> Bool {
  opaque
  every field in past.fields {
    every event in field.events {
      if field.plot_ids.has(plot_id) and history.holds_back(past, event, crop_id, plot_id, day) {
        is_same = history.carries_out(past, event.id, approval.id.value)
          or (event.subject_id == crop_id and event.day == day)
        event.id == approval.id.value or (is_same and day == approval.date.day_number())
      }
    }
  }
}

// A treatment, a late record or new advice can overtake an approval, so this assesses it afresh.
fn review(_: Member, edit tx: Tx, id: Int) -> Review {
  claim if succeeds and result.still_stands {
    result.approval.void_reason is none
      and result.report.ready_on?.day_number() == result.approval.date.day_number()
  }

  claim if succeeds and result.report.ready_on is some(date) {
    any subjects.named(_, name, _) returned crop {
      name == result.approval.name and any ground.survey(_, _, _, _) returned loaded {
        every plot in loaded.proposal.plots {
          waits_only_for(result.approval, loaded.history, crop.id.value, plot.id, date.day_number())
        }
      }
    }
  }

  // Rule 4 holds for a review too, however old the approval.
  claim if succeeds {
    any subjects.named(_, name, _) returned crop {
      name == result.approval.name and any ground.survey(_, _, _, _) returned loaded {
        reports.rests_on_records(
          result.report,
          loaded.history,
          crop.id.value,
          loaded.proposal.plots,
          result.approval.date.day_number(),
        )
      }
    }
  }

  approval = error.found(events.find(edit tx, id))
  if approval.kind != :approval { fail error.not_found() }

  field = fields.find(edit tx, approval.field_id) else panic("an event's field is a foreign key")
  land =
    ground.survey(edit tx, field.plot_ids, subjects.named(edit tx, approval.name), approval.date)
  proposal = land.proposal
  (crop_id, day) = (proposal.crop_id, proposal.day)
  spec past = land.history

  // A planting doesn't wait for itself, whether as the approval or as the record of its sowing.
  sowing_ids = land.history.sowings_of(approval.id.value)
  others = land.history.without(event => {
    sowing_ids.has(event.id) or (event.subject_id == crop_id and event.day == day)
  })

  var report = reports.explain(edit tx, Survey { ..land, history: others })
  prove if report.is_ready { report.ready_on?.day_number() == day }
  prove if report.is_ready {
    every plot in proposal.plots { waits_only_for(approval, past, crop_id, plot.id, day) }
  }

  // Sowing on a later day would be another planting, which does wait for the first.
  if not report.is_ready {
    unapproved = land.history.without_event(approval.id.value)
    ready_on = readiness.assess(unapproved, proposal).ready_on
    prove if ready_on is some(first) {
      every plot in proposal.plots {
        history.has_enough_records(unapproved, crop_id, plot.id, first)
      }
    }

    prove if ready_on is some(first) {
      every plot in proposal.plots { waits_only_for(approval, past, crop_id, plot.id, first) }
    }

    report.ready_on = ready_on.map(first => Date.from_day_number(first))
  }

  Review {
    still_stands: report.is_ready and approval.void_reason is none,
    approval,
    sown_plot_ids: land.history.sown_plots(approval.id.value).keys().sorted(),
    report,
  }
}
