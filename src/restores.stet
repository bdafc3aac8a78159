// Takes back a void. The event itself was never changed, so it counts again just as it did.
import error
import json { Json }
import server/db { Tx }
import server/http
import server/verbs { Verbs }
import ./access { Bearer, Owner }
import ./approval_rules
import ./approvals
import ./clashes
import ./events { Event }
import ./ground
import ./history { History }
import ./inputs { Reason }
import ./readiness { Proposal }
import ./subjects

pub fn add_routes(edit router: http.Router<Bearer>) {
  // Rule 9: only an owner restores an event, and that adds no event and voids none.
  claim before http.Router.adds(_, route, _) {
    route.text == "POST /events/:id/restore" and route.entry is :staff
  }

  claim never uses access.events_for
  claim never uses access.voids_for

  router.change("POST /events/:id/restore", restore_event)
}

data Restoring is Json { reason: Reason }

fn restore_event(owner: Owner, edit tx: Tx, id: Int, restoring: Restoring) -> Event {
  event = error.found(events.find(edit tx, id))
  if event.void_reason is none {
    fail error.conflict("That event isn't void.", code: "not_void")
  }

  if event.kind == :approval { check_ground(edit tx, event) }
  events.restore(owner, edit tx, event, restoring.reason)
}

// Rules 2, 4 and 8. Other events only record what was done, but this one approves a planting, and
// nothing kept its ground for it while it was void.
fn check_ground(edit tx: Tx, approval: Event) {
  plot_ids = unsown_plots(edit tx, approval)
  if plot_ids.is_empty() { return }

  crop_id = subjects.named(edit tx, approval.name).id.value

  // allow(slow-guard): these are some of one field's plots, and reading their history costs more.
  land = ground.load(edit tx, plot_ids)
  check_free(Proposal { plots: land.plots, crop_id, day: approval.date.day_number() }, land.history)
}

fn check_free(proposal: Proposal, past: History) {
  claim if succeeds {
    every plot in proposal.plots {
      approval_rules.is_still_free(past, proposal.crop_id, plot.id, proposal.day)
    }
  }

  // A planting doesn't wait for the record of its own sowing.
  others = past.without_sowing(proposal.crop_id, proposal.day)
  if not readiness.assess(others, proposal).is_ready() {
    fail error.conflict("Some of its ground isn't clear on the approved day.", code: "not_clear")
  }

  approvals.refuse_upset(proposal, others)
  if not clashes.has_room(proposal, others) {
    fail error.conflict("Another crop stands on its ground in its season.", code: "not_clear")
  }

  prove every plot in proposal.plots {
    approval_rules.is_free(others, proposal.crop_id, plot.id, proposal.day)
  }
}

// Where a sowing has taken an approval's place, restoring it approves nothing.
pub fn unsown_plots(edit tx: Tx, approval: Event) -> List<Int> {
  tx.all<Int>("""
    select plot_id from {access.field_plots()} where field_id = {approval.field_id}
    except select plot_id from {access.field_plots()} where field_id in (
      select event.field_id from {events.in_force()} where event.approval_id = {approval.id})
    """)
}
