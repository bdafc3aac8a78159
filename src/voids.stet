// Voids an event that was a mistake. It stays on file, and counts for nothing until it's restored.
import error
import json { Json }
import server/db { Tx }
import server/http
import server/row
import server/verbs { Verbs }
import ./access { Bearer, Owner }
import ./events { Event }
import ./inputs { Reason }

pub fn add_routes(edit router: http.Router<Bearer>) {
  claim before http.Router.adds(_, route, _) {
    route.text == "POST /events/:id/void" and route.entry is :staff
  }

  router.change("POST /events/:id/void", void_event)
}

data Voiding is Json { reason: Reason }

fn void_event(owner: Owner, edit tx: Tx, id: Int, voiding: Voiding) -> Event {
  event = error.found(events.find(edit tx, id))
  if event.void_reason is not none {
    fail error.conflict("That event is already void.", code: "already_void")
  }

  turn = times_voided(edit tx, event) + 1
  tx.execute("""
    insert into {access.voids_for(owner)} (event_id, turn, reason, voided_by)
    values ({id}, {turn}, {voiding.reason}, {owner.account_id})
    """)
  Event { ..event, void_reason: voiding.reason, restore_reason: none }
}

pub fn times_voided(edit tx: Tx, event: Event) -> Int {
  row.required(tx.one<Int>("select count(*) from {access.voids()} where event_id = {event.id}"))
}
