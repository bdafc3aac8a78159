// Plots are the small, permanent pieces of ground that fields are made of.
import error
import json { Json }
import sql { Row }
import unicode
import server/db { Page, Tx }
import server/http { Created }
import server/row_ids { Id }
import server/verbs { Verbs }
import ./access { Owner, Plots, Reader }
import ./inputs { Name, Paging }
import ./readiness { PlotAcres }

pub fn add_routes(edit router: http.Router<Text>) {
  router.read("GET /plots", list_plots)
  router.change("POST /plots", add_plot)
}

pub data Plot is Json, Row { id: Id<Plots>, name: Text, acres: PlotAcres }

fn list_plots(_: Reader, paging: Paging) -> Page<Plot> {
  db.page<Plot>(access.plots(), "id", paging.page())
}

data NewPlot is Json { name: Name, acres: PlotAcres }

fn add_plot(owner: Owner, edit tx: Tx, new: NewPlot) -> Created<Plot> {
  added = tx.execute_one<Plot>("""
    insert into {access.plots_for(owner)} (name, name_key, acres)
    values ({new.name}, {unicode.name_key(new.name)}, {new.acres})
    on conflict (name_key) do nothing returning *
    """)
  Created(added else fail error.conflict("Another plot has that name.", code: "name_taken"))
}
