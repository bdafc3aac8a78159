// Takes back a void. The event itself was never changed, so it counts again just as it did.
import error
import json { Json }
import time { DayNumber }
import server/db { Tx }
import server/http
import server/verbs { Verbs }
import ./access { Bearer, Owner }
import ./approval_rules { is_in_the_way }
import ./approvals
import ./clashes
import ./events { Event }
import ./ground
import ./history { History }
import ./inputs { Reason }
import ./readiness { Proposal }
import ./subjects
import ./voids

pub fn add_routes(edit router: http.Router<Bearer>) {
  // Rule 9: only an owner restores an event, and that adds no event and voids none.
  claim before http.Router.adds(_, route, _) {
    route.text == "POST /events/:id/restore" and route.entry is :staff
  }

  claim never uses access.events_for
  claim never uses access.voids_for

  router.change("POST /events/:id/restore", restore_event)
}

data Restoring is Json { reason: Reason }

fn restore_event(owner: Owner, edit tx: Tx, id: Int, restoring: Restoring) -> Event {
  event = error.found(events.find(edit tx, id))
  if event.void_reason is none {
    fail error.conflict("That event isn't void.", code: "not_void")
  }

  if event.kind == :approval { check_ground(edit tx, event) }
  save(owner, edit tx, event, restoring.reason)
}

pub fn save(owner: Owner, edit tx: Tx, event: Event, reason: Reason) -> Event {
  turn = voids.times_voided(edit tx, event)
  tx.execute("""
    insert into {access.restores_for(owner)} (event_id, turn, reason, restored_by)
    values ({event.id}, {turn}, {reason}, {owner.account_id})
    """)
  Event { ..event, void_reason: none, restore_reason: reason }
}

// Rules 2, 4 and 8. Other events only record what was done, but this one approves a planting, and
// nothing kept its ground for it while it was void.
fn check_ground(edit tx: Tx, approval: Event) {
  plot_ids = unsown_plots(edit tx, approval)
  if plot_ids.is_empty() { return }

  crop = subjects.named(edit tx, approval.name)

  // allow(slow-guard): these are some of one field's plots, and reading their history costs more.
  land = ground.survey(edit tx, plot_ids, crop, approval.date)
  check_free(land.proposal, land.history)
}

fn check_free(proposal: Proposal, past: History) {
  claim if succeeds {
    every plot in proposal.plots {
      approval_rules.may_restore(past, proposal.crop_id, plot.id, proposal.day)
    }
  }

  others = without_own_planting(past, proposal.crop_id, proposal.day)
  if not readiness.assess(others, proposal).is_ready() {
    fail error.conflict("Some of its ground isn't clear on the approved day.", code: "not_clear")
  }

  approvals.refuse_upset(proposal, others)
  if not clashes.has_room(proposal, others) {
    fail error.conflict("Another crop stands on its ground in its season.", code: "not_clear")
  }
}

// An approval doesn't wait for the record of its own planting.
fn without_own_planting(past: History, crop_id: Int, day: DayNumber) -> History {
  claim every plot_id: Int {
    if history.is_clear(result, crop_id, plot_id, day)
        and history.has_enough_records(result, crop_id, plot_id, day)
        and approval_rules.meets_no_crop(result, crop_id, plot_id, day)
        and approval_rules.upsets_no_approval(result, crop_id, plot_id, day) {
      approval_rules.may_restore(past, crop_id, plot_id, day)
    }
  } by {
    prove history.lacks_records(result, crop_id, plot_id, day)
      == history.lacks_records(past, crop_id, plot_id, day)
    prove every other: history.Event {
      is_in_the_way(result, other, crop_id, plot_id, day)
        == is_in_the_way(past, other, crop_id, plot_id, day)
    } by {
      history.keeps_its_end(result, past, other, plot_id)
    }

    prove every field in result.fields {
      every other in field.events {
        if field.plot_ids.has(plot_id) { not is_in_the_way(result, other, crop_id, plot_id, day) }
      }
    }
  }

  past.without(event => not event.is_approval and event.subject_id == crop_id and event.day == day)
}

// Where a sowing has taken an approval's place, restoring it approves nothing.
pub fn unsown_plots(edit tx: Tx, approval: Event) -> List<Int> {
  tx.all<Int>("""
    select plot_id from {access.field_plots()} where field_id = {approval.field_id}
    except select plot_id from {access.field_plots()} where field_id in (
      select event.field_id from {events.in_force()} where event.approval_id = {approval.id})
    """)
}
