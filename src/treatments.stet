// Records a treatment. This doesn't look at the ground, since the soil has had it either way.
import error
import json { Json }
import server/db { Tx }
import server/http { Created }
import server/verbs { Verbs }
import ./access { Bearer, Farmer }
import ./events { Event }
import ./fields
import ./inputs { FarmDate, Name }
import ./subjects
import ./today

pub fn add_routes(edit router: http.Router<Bearer>) {
  router.change("POST /fields/:id/treatments", record_treatment)
}

data Treatment is Json { treatment: Name, date: FarmDate }

fn record_treatment(farmer: Farmer, edit tx: Tx, id: Int, done: Treatment) -> Created<Event> {
  field = error.found(fields.find(edit tx, id))
  treatment = subjects.named(edit tx, done.treatment, :treatment)
  today.refuse_future(edit tx, done.date)
  Created(events.add(farmer, edit tx, :treatment, field, treatment, done.date))
}
