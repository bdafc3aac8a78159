// Records a sowing, which may name the approval that it carries out.
import error
import json { Json }
import time { Date }
import server/db { Tx }
import server/http
import server/verbs { Verbs }
import ./access { Bearer, Farmer }
import ./approvals { Decision }
import ./events
import ./fields { Field }
import ./ground
import ./inputs { FarmDate, Name }
import ./reports
import ./subjects { Subject }
import ./today

pub fn add_routes(edit router: http.Router<Bearer>) {
  router.change("POST /fields/:id/plantings", record_planting)
}

data Planting is Json { crop: Name, date: FarmDate, approval_id: Int? = none }

// With no approval named, this doesn't look at the ground: the soil has had the crop, clear or not.
fn record_planting(farmer: Farmer, edit tx: Tx, id: Int, done: Planting) -> Decision {
  claim if succeeds and done.approval_id is none { result is :saved(_) }

  field = error.found(fields.find(edit tx, id))
  crop = subjects.named(edit tx, done.crop, :crop)
  today.refuse_future(edit tx, done.date)

  if done.approval_id is some(approval_id) {
    check_approval(edit tx, approval_id, field, crop, done.date)
    field.check_on_map(done.date)

    land = ground.survey(edit tx, field.plot_ids, crop, done.date)
    report = reports.explain(edit tx, land.without_event(approval_id))
    if not report.is_ready { return :refused(report) }
  }

  :saved(
    events.add(farmer, edit tx, :planting, field, crop, done.date, approval_id: done.approval_id)
  )
}

// How many days before or after its approved date a crop may be sown.
const leeway = 30

fn check_approval(edit tx: Tx, id: Int, field: Field, crop: Subject, date: Date) {
  approval = events.find_in_force(edit tx, id, :approval)
    else fail wrong_approval("That isn't an approval, or it's void.")
  if approval.name != crop.name { fail wrong_approval("That approval is for another crop.") }
  if (approval.date.day_number() - date.day_number()).abs() > leeway {
    fail wrong_approval("That approval is more than {leeway} days from the sowing.")
  }

  approved = events.field_of(edit tx, approval)
  if not Set.of(approved.plot_ids).has_any(Set.of(field.plot_ids)) {
    fail wrong_approval("That approval has none of this field's plots.")
  }
}

fn wrong_approval(why: error.Sentence) -> error.Error {
  error.new(422, why, code: "wrong_approval")
}
