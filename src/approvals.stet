// Approves plantings. An approval is kept as an event, and restricts the ground as a sowing on
// its date would, so that two plans which clash can't both be approved.
import error
import json { Json }
import server/db { Tx }
import server/http
import server/verbs { Verbs }
import ./access { Bearer, Farmer }
import ./approval_rules
import ./clashes
import ./events { Event }
import ./fields
import ./ground
import ./history { History }
import ./inputs { FarmDate, Name }
import ./readiness { Proposal }
import ./reports { Report }
import ./subjects
import ./today

pub fn add_routes(edit router: http.Router<Bearer>) {
  router.change("POST /fields/:id/approvals", approve_planting)
}

// The reply to a request that needs clear ground.
pub type Decision = saved(Event) | refused(Report)
data Refusal is Json { error: Text, code: Text, report: Report }

pub Decision is http.Reply {
  fn respond(take self) -> http.Response {
    match self {
      :saved(event) => http.json(201, json.encode(event))
      :refused(report) => {
        refusal = Refusal { error: "Some of the field isn't ready.", code: "not_ready", report }
        http.json(409, json.encode(refusal))
      }
    }
  }
}

data Plan is Json { crop: Name, date: FarmDate }

fn approve_planting(farmer: Farmer, edit tx: Tx, id: Int, planned: Plan) -> Decision {
  // A field is only called not ready if it isn't.
  claim if succeeds and result is :refused(report) {
    not report.is_ready and any fields.find(_, field_id) returned some(field) {
      field_id == id and reports.answers(report, field.plot_ids, planned.crop, planned.date)
    }
  }

  field = error.found(fields.find(edit tx, id))
  crop = subjects.named(edit tx, planned.crop, :crop)
  today.refuse_past(edit tx, planned.date)
  field.check_on_map(planned.date)

  land = ground.survey(edit tx, field.plot_ids, crop, planned.date)
  report = reports.explain(edit tx, land)
  if not report.is_ready { return :refused(report) }

  // Yesterday is often still today somewhere, but not on a farm that has recorded a later day's
  // work.
  if land.history.has_work_after(land.proposal.day) { fail today.date_in_past() }

  refuse_upset(land.proposal, land.history)
  prove every plot_id in field.plot_ids {
    approval_rules.may_approve(land.history, crop.id.value, plot_id, land.proposal.day)
  } by {
    approval_rules.clear_ground_is_enough(land.history, crop.id.value, plot_id, land.proposal.day)
  }

  :saved(events.add(farmer, edit tx, :approval, field, crop, planned.date))
}

pub fn refuse_upset(proposal: Proposal, past: History) {
  if clashes.first_upset(proposal, past) is some(other) {
    fail error.conflict(
      "Its wait would still be running on the day of approval {other.id}.",
      code: "upsets_approval",
    )
  }
}
