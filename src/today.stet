// The service doesn't know the farm's time zone, so a date is today's if it's today anywhere.
import error
import time { Date }
import server/db { Tx }
import server/row

fn now(edit tx: Tx) -> Moment { row.required(tx.one<Moment>("select now()")) }

// A treatment that was dated 2072 by mistake would leave its ground looking clear until then.
pub fn refuse_future(edit tx: Tx, date: Date) {
  if date > time.date(now(edit tx) + 14h) {
    fail error.new(422, "Only what has already been done can be recorded.", code: "date_in_future")
  }
}

// An approval for an earlier day would overlook all that has been done since.
pub fn refuse_past(edit tx: Tx, date: Date) {
  if date < time.date(now(edit tx) - 12h) { fail date_in_past() }
}

pub fn date_in_past() -> error.Error {
  error.new(422, "That day has passed.", code: "date_in_past")
}
