// Renaming, splitting and merging are all one step: on a date, some fields retire and others take
// their place. The retired ones keep their plots and their events, so no history has to move.
import error
import json { Json }
import server/db { Tx }
import server/http { Created }
import server/verbs { Verbs }
import ./access { Bearer, Owner }
import ./fields { Field, Outline }
import ./inputs { FarmDate, Ids }

pub fn add_routes(edit router: http.Router<Bearer>) {
  // Rule 1: a redraw leaves every event in force, and the advice as it was. The database keeps each
  // field's plots, and `readiness.redrawing_clears_nothing` assumes no more than that.
  claim never uses access.events_for
  claim never uses access.voids_for
  claim never uses access.periods_for
  claim never uses access.seasons_for

  router.change("POST /redraws", redraw)
}

type Outlines = List<Outline> where it.size <= 1_000

data Redraw is Json { date: FarmDate, retire: Ids, draw: Outlines }
data Drawn is Json { fields: List<Field> }

fn redraw(owner: Owner, edit tx: Tx, change: Redraw) -> Created<Drawn> {
  // The new fields last as long as the old ones would have. Otherwise a backdated rename would
  // vouch for later years in which the ground was off the map.
  ends = find_all_on(edit tx, change.retire, change.date).map(field => field.retired_on)
  if not change.draw.is_empty() and ends.any(end => end != ends[0]) {
    fail error.conflict(
      "Those fields already retire on different dates.",
      code: "retirements_differ",
    )
  }

  tx.must_change(
    "update {access.fields_for(owner)} set retired_on = {change.date} where id = any({change.retire})"
  )

  Created(Drawn { fields: fields.draw(owner, edit tx, change.draw, change.date, ends[0]) })
}

fn find_all_on(edit tx: Tx, ids: Ids, date: FarmDate) -> List<Field> {
  found = fields.find_all(edit tx, ids)
  by_id = Map.of(found, field => (field.id.value, field))
  for id in ids {
    field = by_id.get(id) else fail error.new(422, "There's no field {id}.", code: "no_such_field")
    field.check_on_map(date)
  }

  found
}
