// Takes back a void. The event itself was never changed, so it counts again just as it did.
import error
import json { Json }
import server/db { Tx }
import server/http
import server/verbs { Verbs }
import ./access { Bearer, Owner }
import ./events { Event }
import ./inputs { Reason }

pub fn add_routes(edit router: http.Router<Bearer>) {
  // Rule 13: only an owner restores an event, and that adds no event and voids none.
  claim before http.Router.adds(_, route, _) {
    route.text == "POST /events/:id/restore" and route.entry is :staff
  }

  claim never uses access.events_for
  claim never uses access.voids_for

  router.change("POST /events/:id/restore", restore_event)
}

data Restoring is Json { reason: Reason }

fn restore_event(owner: Owner, edit tx: Tx, id: Int, restoring: Restoring) -> Event {
  event = error.found(events.find(edit tx, id))
  if event.void_reason is none {
    fail error.conflict("That event isn't void.", code: "not_void")
  }

  events.restore(owner, edit tx, event, restoring.reason)
}
