// A field is a name for some plots, between two dates. Its plots never change.
import error
import json { Json }
import sql { Row }
import time { Date }
import server/db { Page, Tx }
import server/http { Created }
import server/row
import server/row_ids { Id }
import server/verbs { Verbs }
import ./access { Bearer, Fields, Member, Owner }
import ./inputs { FarmDate, Ids, Name, Paging }
import ./plots
import ./readiness { Acres }

pub fn add_routes(edit router: http.Router<Bearer>) {
  router.read("GET /fields", list_fields)
  router.query("GET /fields/:id", show_field)
  router.change("POST /fields", add_field)
}

pub data Field is Row {
  id: Id<Fields>,
  name: Text,
  starts_on: Date,
  retired_on: Date?,
  acres: Acres,
  plot_ids: Ids,
}

pub Field is Json { writes_null = true }

fn fields_with_plots() -> sql.Rows<Field> {
  """
    select field.*,
      (select coalesce(sum(plot.acres), 0) from {access.field_plots()}
        join {access.plots()} on plot.id = field_plot.plot_id
        where field_plot.field_id = field.id) as acres,
      array(select plot_id from {access.field_plots()}
        where field_plot.field_id = field.id order by plot_id) as plot_ids
    from {access.fields()}
    """
}

data Filter is http.Query { date: FarmDate? = none }

fn list_fields(_: Member, filter: Filter, paging: Paging) -> Page<Field> {
  var rows = fields_with_plots()
  if filter.date is some(date) {
    rows = rows.where("daterange(starts_on, retired_on) @> {date}::date")
  }

  db.page<Field>(rows, "id", paging.page())
}

pub fn find(edit tx: Tx, id: Int) -> Field? { tx.find<Field>(fields_with_plots(), id) }

fn show_field(_: Member, edit tx: Tx, id: Int) -> Field { error.found(find(edit tx, id)) }

pub fn Field.check_on_map(self, date: Date) {
  if date < @starts_on or (@retired_on is some(retired_on) and retired_on <= date) {
    fail error.conflict(
      "Field {@id.value} isn't on the map on that date.",
      code: "field_not_on_map",
    )
  }
}

pub data NewField is Json {
  name: Name,
  plot_ids: Ids,
  starts_on: FarmDate,
  retired_on: FarmDate? = none,
}

fn add_field(owner: Owner, edit tx: Tx, new: NewField) -> Created<Field> {
  Created(draw(owner, edit tx, new))
}

data FieldPlot is Row { field_id: Int, plot_id: Int }

// If the field overlaps another, the database refuses the commit, and the reply is a 409.
pub fn draw(owner: Owner, edit tx: Tx, new: NewField) -> Field {
  if new.retired_on is some(retired_on) and retired_on <= new.starts_on {
    fail error.bad_request("retired_on has to be after starts_on.")
  }

  members = plots.find_all(edit tx, new.plot_ids)
  field_id = row.required(tx.execute_one<Int>("""
    insert into {access.fields_for(owner)} (name, starts_on, retired_on)
    values ({new.name}, {new.starts_on}, {new.retired_on}) returning id
    """))
  _ = tx.insert_all(
    access.field_plots_for(owner),
    members.map(plot => FieldPlot { field_id, plot_id: plot.id.value }),
  )
  row.required(find(edit tx, field_id))
}
