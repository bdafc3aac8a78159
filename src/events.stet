// The record of what has gone on the ground. Each kind of event has its route in a file of its own,
// and is saved by `add`. An event is never edited or deleted, but it may be void.
import json { Json }
import sql { Row }
import time { Date }
import server/db { Page, Tx }
import server/http
import server/row
import server/row_ids { Id }
import server/verbs { Verbs }
import ./access { Bearer, Events, Farmer, Member, Voids }
import ./fields { Field }
import ./inputs { Paging }
import ./subjects { Subject }

pub fn add_routes(edit router: http.Router<Bearer>) { router.read("GET /events", list_events) }

pub type Kind = planting | treatment | approval | harvest
pub Kind is Json
pub Kind is Row

// A harvest has the `planting_id` that it ends, and a planting the `approval_id` that it named. An
// event that has ever been voided has one reason, which is the latest.
pub data Event is Json, Row {
  id: Id<Events>,
  kind: Kind,
  name: Text,
  date: Date,
  field_id: Int,
  field_name: Text,
  entered_by: Text,
  void_reason: Text?,
  restore_reason: Text?,
  planting_id: Int?,
  approval_id: Int?,
}

fn named_events() -> sql.Rows<Event> {
  """
    select event.id, event.kind, subject.name, event.date, event.field_id,
      field.name as field_name, author.name as entered_by, event.planting_id, event.approval_id,
      (select reason from {voids_in_force()} where event_void.event_id = event.id) as void_reason,
      (select reason from {access.restores()}
        where event_restore.event_id = event.id and event_restore.turn = (
          select max(turn) from {access.voids()} where event_void.event_id = event.id)
      ) as restore_reason
    from {access.events()}
    join {access.subjects()} on subject.id = event.subject_id
    join {access.fields()} on field.id = event.field_id
    join {access.authors()} author on author.id = event.entered_by
    """
}

// The voids that no restore has undone. An event has one at most.
fn voids_in_force() -> sql.Rows<Voids> {
  access.voids().where("""
    not exists (
      select 1 from {access.restores()}
      where event_restore.event_id = event_void.event_id and event_restore.turn = event_void.turn)
    """)
}

// The events that aren't void.
pub fn in_force() -> sql.Rows<Events> {
  access.events()
    .where("not exists (select 1 from {voids_in_force()} where event_void.event_id = event.id)")
}

pub fn find(edit tx: Tx, id: Int) -> Event? { tx.find<Event>(named_events(), id) }

pub fn find_in_force(edit tx: Tx, id: Int, kind: Kind) -> Event? {
  event = try find(edit tx, id)
  if event.kind == kind and event.void_reason is none { event } else { none }
}

pub fn field_of(edit tx: Tx, event: Event) -> Field {
  fields.find(edit tx, event.field_id) else panic("an event's field is a foreign key")
}

pub fn find_all(edit tx: Tx, ids: [Int]) -> Map<Int, Event> {
  found = tx.all<Event>("select * from {named_events()} named where id = any({ids})")
  Map.of(found, event => (event.id.value, event))
}

data Filter is http.Query { field_id: Int? = none, plot_id: Int? = none, kind: Kind? = none }

fn list_events(_: Member, filter: Filter, paging: Paging) -> Page<Event> {
  var rows = named_events()
  if filter.kind is some(kind) { rows = rows.where("kind = {kind}") }
  if filter.field_id is some(id) { rows = rows.where("field_id = {id}") }
  if filter.plot_id is some(id) { rows = covering(rows, id) }

  db.page<Event>(rows, "date, id", paging.page())
}

// Rule 12. A harvest covers just those of its field's plots that its planting did.
fn covering(take rows: sql.Rows<Event>, plot_id: Int) -> sql.Rows<Event> {
  rows
    .where(
      "field_id in (select field_plot.field_id from {access.field_plots()} where plot_id = {plot_id})"
    )
    .where("""
      planting_id is null or planting_id in (
        select event.id from {access.events()}
        join {access.field_plots()} on field_plot.field_id = event.field_id
        where field_plot.plot_id = {plot_id})
      """)
}

pub fn add(
  farmer: Farmer,
  edit tx: Tx,
  kind: Kind,
  field: Field,
  subject: Subject,
  date: Date,
  planting_id: Int? = none,
  approval_id: Int? = none,
) -> Event {
  field.check_on_map(date)
  id = row.required(tx.execute_one<Int>("""
    insert into {access.events_for(farmer)}
      (kind, field_id, subject_id, date, entered_by, planting_id, approval_id)
    values ({kind}, {field.id}, {subject.id}, {date}, {farmer.account_id},
      {planting_id}, {approval_id})
    returning id
    """))
  row.required(find(edit tx, id))
}
