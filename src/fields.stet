// A field is a name for some plots, between two dates. Its plots never change.
import error
import json { Json }
import sql { Row }
import time { Date }
import server/db { Page, Tx }
import server/http { Created }
import server/row_ids { Id }
import server/verbs { Verbs }
import ./access { Bearer, FieldPlots, Fields, Member, Owner }
import ./coverage
import ./inputs { FarmDate, Ids, Name, Paging }
import ./plots
import ./readiness { Acres }

pub fn add_routes(edit router: http.Router<Bearer>) {
  router.read("GET /fields", list_fields)
  router.query("GET /fields/:id", show_field)
  router.change("POST /fields", add_field)
}

pub data Field is Row {
  id: Id<Fields>,
  name: Text,
  starts_on: Date,
  retired_on: Date?,
  acres: Acres,
  plot_ids: Ids,
}

pub Field is Json { writes_null = true }

// With a join to the plots, Postgres may read every plot on the farm for each field.
fn fields_with_plots() -> sql.Rows<Field> {
  """
    select field.*,
      (select coalesce(sum(plot.acres), 0) from {access.plots()} where plot.id = any(array(
        select plot_id from {access.field_plots()} where field_plot.field_id = field.id))) as acres,
      array(select plot_id from {access.field_plots()}
        where field_plot.field_id = field.id order by plot_id) as plot_ids
    from {access.fields()}
    """
}

data Filter is http.Query { date: FarmDate? = none }

fn list_fields(_: Member, filter: Filter, paging: Paging) -> Page<Field> {
  var rows = fields_with_plots()
  if filter.date is some(date) {
    rows = rows.where("daterange(starts_on, retired_on) @> {date}::date")
  }

  db.page<Field>(rows, "id", paging.page())
}

pub fn find(edit tx: Tx, id: Int) -> Field? { tx.find<Field>(fields_with_plots(), id) }

// Each field that has any of these rows, with just those plots and their acres. The subqueries of
// `fields_with_plots` suit a page, but can be far slower than this one join for thousands of
// fields.
pub fn made_of(members: sql.Rows<FieldPlots>) -> sql.Rows<Field> {
  """
    select field.*, totals.acres, totals.plot_ids from {access.fields()}
    join (
      select field_id, sum(plot.acres) as acres, array_agg(plot.id order by plot.id) as plot_ids
      from {members} join {access.plots()} on plot.id = field_plot.plot_id
      group by field_id
    ) totals on totals.field_id = field.id
    """
}

// Those of the fields that exist, in order of id.
pub fn find_all(edit tx: Tx, ids: [Int]) -> List<Field> {
  members = access.field_plots().where("field_id = any({ids})")
  tx.all<Field>("select * from {made_of(members)} whole order by id")
}

fn show_field(_: Member, edit tx: Tx, id: Int) -> Field { error.found(find(edit tx, id)) }

pub fn Field.check_on_map(self, date: Date) {
  if date < @starts_on or (@retired_on is some(retired_on) and retired_on <= date) {
    fail error.conflict(
      "Field {@id.value} isn't on the map on that date.",
      code: "field_not_on_map",
    )
  }
}

data NewField is Json {
  name: Name,
  plot_ids: Ids,
  starts_on: FarmDate,
  retired_on: FarmDate? = none,
}

fn add_field(owner: Owner, edit tx: Tx, new: NewField) -> Created<Field> {
  if new.retired_on is some(retired_on) and retired_on <= new.starts_on {
    fail error.bad_request("retired_on has to be after starts_on.")
  }

  outline = Outline { name: new.name, plot_ids: new.plot_ids }
  Created(draw(owner, edit tx, [outline], new.starts_on, new.retired_on)[0])
}

pub data Outline { name: Name, plot_ids: Ids }
pub data FieldPlot is Row { field_id: Int, plot_id: Int }

// If a field overlaps another, the database refuses the commit, and the reply is a 409.
pub fn draw(
  owner: Owner,
  edit tx: Tx,
  outlines: [Outline],
  starts_on: Date,
  retired_on: Date?,
) -> List<Field> {
  plots.check_exist(edit tx, outlines.flat_map(outline => outline.plot_ids))

  // The ids are given out in the order of the outlines.
  names = outlines.map(outline => outline.name)
  ids = tx.execute_all<Int>("""
    insert into {access.fields_for(owner)} (name, starts_on, retired_on)
    select name, {starts_on}::date, {retired_on}::date
    from unnest({names}::text[]) with ordinality outline (name, place) order by place
    returning id
    """)
    .sorted()

  var members = List<FieldPlot>()
  for at, outline in outlines {
    members += outline.plot_ids.map(plot_id => FieldPlot { field_id: ids[at], plot_id })
  }

  coverage.refuse_partly_covered(edit tx, members, starts_on, retired_on)
  _ = tx.insert_all(access.field_plots_for(owner), members)
  find_all(edit tx, ids)
}
