// A harvest ends one planting, on the plots that its field shares with that planting's.
import error
import json { Json }
import server/db { Tx }
import server/http { Created }
import server/verbs { Verbs }
import ./access { Bearer, Farmer }
import ./events { Event }
import ./fields { Field }
import ./inputs { FarmDate }
import ./subjects
import ./today

pub fn add_routes(edit router: http.Router<Bearer>) {
  router.change("POST /fields/:id/harvests", record_harvest)
}

data Harvest is Json { planting_id: Int, date: FarmDate }

fn record_harvest(farmer: Farmer, edit tx: Tx, id: Int, done: Harvest) -> Created<Event> {
  field = error.found(fields.find(edit tx, id))
  today.refuse_future(edit tx, done.date)

  planting = events.find_in_force(edit tx, done.planting_id, :planting) else fail wrong_planting()
  if planting.date > done.date { fail wrong_planting() }

  field.check_on_map(done.date)
  if not has_plot_to_harvest(edit tx, field, planting) {
    fail error.conflict("None of that planting is left on this field.", code: "nothing_to_harvest")
  }

  crop = subjects.named(edit tx, planting.name)
  Created(
    events.add(farmer, edit tx, :harvest, field, crop, done.date, planting_id: done.planting_id)
  )
}

fn wrong_planting() -> error.Error {
  error.new(
    422,
    "That has to be a planting that isn't void, dated no later than the harvest.",
    code: "wrong_planting",
  )
}

fn has_plot_to_harvest(edit tx: Tx, field: Field, planting: Event) -> Bool {
  left = tx.one<Int>("""
    select plot_id from {access.field_plots()} where field_id = {field.id}
    intersect select plot_id from {access.field_plots()} where field_id = {planting.field_id}
    except select plot_id from {access.field_plots()} where field_id in (
      select event.field_id from {events.in_force()} where event.planting_id = {planting.id})
    limit 1
    """)
  left is not none
}
