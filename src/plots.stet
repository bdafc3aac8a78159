// Plots are the small, permanent pieces of ground that fields are made of.
import error
import json { Json }
import sql { Row }
import unicode
import server/db { Page, Tx }
import server/http { Created }
import server/row_ids { Id }
import server/verbs { Verbs }
import ./access { Bearer, Member, Owner, Plots }
import ./inputs { Ids, Name, Paging }
import ./readiness { PlotAcres }

pub fn add_routes(edit router: http.Router<Bearer>) {
  // Rule 11: correcting acres changes nothing that a history is read from. Main's claims rule out
  // the other tables.
  claim never uses access.fields_for
  claim never uses access.events_for
  claim never uses access.subjects_for

  router.read("GET /plots", list_plots)
  router.change("POST /plots", add_plot)
  router.change("PUT /plots/:id/acres", correct_acres)
}

pub data Plot is Json, Row { id: Id<Plots>, name: Text, acres: PlotAcres }

fn list_plots(_: Member, paging: Paging) -> Page<Plot> {
  db.page<Plot>(access.plots(), "id", paging.page())
}

data NewPlot is Json { name: Name, acres: PlotAcres }

fn add_plot(owner: Owner, edit tx: Tx, new: NewPlot) -> Created<Plot> {
  added = tx.execute_one<Plot>("""
    insert into {access.plots_for(owner)} (name, name_key, acres)
    values ({new.name}, {unicode.name_key(new.name)}, {new.acres})
    on conflict (name_key) do nothing returning *
    """)
  Created(added else fail error.conflict("Another plot has that name.", code: "name_taken"))
}

data Correction is Json { acres: PlotAcres }

fn correct_acres(owner: Owner, edit tx: Tx, id: Int, correction: Correction) -> Plot {
  error.found(
    tx.execute_one<Plot>(
      "update {access.plots_for(owner)} set acres = {correction.acres} where id = {id} returning *"
    )
  )
}

// The plots with these ids, which all have to exist, in order of id.
pub fn find_all(edit tx: Tx, ids: Ids) -> List<Plot> {
  claim if succeeds { result.map(plot => plot.id.value) == ids.sorted() }

  found = tx.all<Plot>("select * from {access.plots()} where id = any({ids}) order by id")
  if found.map(plot => plot.id.value) != ids.sorted() { fail no_such_plot() }
  found
}

pub fn check_exist(edit tx: Tx, ids: [Int]) {
  count = tx.one<Int>("select count(*) from {access.plots()} where id = any({ids})")
  if count != Set.of(ids).size { fail no_such_plot() }
}

fn no_such_plot() -> error.Error {
  error.new(422, "One of those plots doesn't exist.", code: "no_such_plot")
}
