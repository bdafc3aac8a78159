// The record of what has gone on the ground. An event is never edited or deleted, but an owner can
// void one that was a mistake, and restore it if the void was.
import error
import json { Json }
import sql { Row }
import time { Date }
import server/db { Page, Tx }
import server/http { Created }
import server/row
import server/row_ids { Id }
import server/verbs { Verbs }
import ./access { Bearer, Events, Farmer, Member, Owner, Voids }
import ./fields { Field }
import ./inputs { FarmDate, Name, Paging, Reason }
import ./subjects { Subject }
import ./today

pub fn add_routes(edit router: http.Router<Bearer>) {
  router.read("GET /events", list_events)
  router.change("POST /fields/:id/treatments", record_treatment)
  add_void_route(edit router)
}

fn add_void_route(edit router: http.Router<Bearer>) {
  claim before http.Router.adds(_, route, _) {
    route.text == "POST /events/:id/void" and route.entry is :staff
  }

  router.change("POST /events/:id/void", void_event)
}

pub type Kind = planting | treatment | approval | harvest
pub Kind is Json
pub Kind is Row

// A harvest has the `planting_id` that it ends, and a planting the `approval_id` that it named. An
// event that has ever been voided has one reason, which is the latest.
pub data Event is Json, Row {
  id: Id<Events>,
  kind: Kind,
  name: Text,
  date: Date,
  field_id: Int,
  field_name: Text,
  entered_by: Text,
  void_reason: Text?,
  restore_reason: Text?,
  planting_id: Int?,
  approval_id: Int?,
}

fn named_events() -> sql.Rows<Event> {
  """
    select event.id, event.kind, subject.name, event.date, event.field_id,
      field.name as field_name, author.name as entered_by, event.planting_id, event.approval_id,
      (select reason from {voids_in_force()} where event_void.event_id = event.id) as void_reason,
      (select reason from {access.restores()}
        where event_restore.event_id = event.id and event_restore.turn = (
          select max(turn) from {access.voids()} where event_void.event_id = event.id)
      ) as restore_reason
    from {access.events()}
    join {access.subjects()} on subject.id = event.subject_id
    join {access.fields()} on field.id = event.field_id
    join {access.authors()} author on author.id = event.entered_by
    """
}

// The voids that no restore has undone. An event has one at most.
fn voids_in_force() -> sql.Rows<Voids> {
  access.voids().where("""
    not exists (
      select 1 from {access.restores()}
      where event_restore.event_id = event_void.event_id and event_restore.turn = event_void.turn)
    """)
}

// The events that aren't void.
pub fn in_force() -> sql.Rows<Events> {
  access.events()
    .where("not exists (select 1 from {voids_in_force()} where event_void.event_id = event.id)")
}

pub fn find(edit tx: Tx, id: Int) -> Event? { tx.find<Event>(named_events(), id) }

pub fn find_in_force(edit tx: Tx, id: Int, kind: Kind) -> Event? {
  event = try find(edit tx, id)
  if event.kind == kind and event.void_reason is none { event } else { none }
}

pub fn field_of(edit tx: Tx, event: Event) -> Field {
  fields.find(edit tx, event.field_id) else panic("an event's field is a foreign key")
}

pub fn find_all(edit tx: Tx, ids: [Int]) -> Map<Int, Event> {
  found = tx.all<Event>("select * from {named_events()} named where id = any({ids})")
  Map.of(found, event => (event.id.value, event))
}

data Filter is http.Query { field_id: Int? = none, plot_id: Int? = none, kind: Kind? = none }

fn list_events(_: Member, filter: Filter, paging: Paging) -> Page<Event> {
  var rows = named_events()
  if filter.kind is some(kind) { rows = rows.where("kind = {kind}") }
  if filter.field_id is some(id) { rows = rows.where("field_id = {id}") }
  if filter.plot_id is some(id) { rows = covering(rows, id) }

  db.page<Event>(rows, "date, id", paging.page())
}

// Rule 12. A harvest covers just those of its field's plots that its planting did.
fn covering(take rows: sql.Rows<Event>, plot_id: Int) -> sql.Rows<Event> {
  rows
    .where(
      "field_id in (select field_plot.field_id from {access.field_plots()} where plot_id = {plot_id})"
    )
    .where("""
      planting_id is null or planting_id in (
        select event.id from {access.events()}
        join {access.field_plots()} on field_plot.field_id = event.field_id
        where field_plot.plot_id = {plot_id})
      """)
}

data Treatment is Json { treatment: Name, date: FarmDate }

fn record_treatment(farmer: Farmer, edit tx: Tx, id: Int, done: Treatment) -> Created<Event> {
  field = error.found(fields.find(edit tx, id))
  treatment = subjects.named(edit tx, done.treatment, :treatment)
  today.refuse_future(edit tx, done.date)
  Created(add(farmer, edit tx, :treatment, field, treatment, done.date))
}

pub fn add(
  farmer: Farmer,
  edit tx: Tx,
  kind: Kind,
  field: Field,
  subject: Subject,
  date: Date,
  planting_id: Int? = none,
  approval_id: Int? = none,
) -> Event {
  field.check_on_map(date)
  id = row.required(tx.execute_one<Int>("""
    insert into {access.events_for(farmer)}
      (kind, field_id, subject_id, date, entered_by, planting_id, approval_id)
    values ({kind}, {field.id}, {subject.id}, {date}, {farmer.account_id},
      {planting_id}, {approval_id})
    returning id
    """))
  row.required(find(edit tx, id))
}

fn times_voided(edit tx: Tx, event: Event) -> Int {
  row.required(tx.one<Int>("select count(*) from {access.voids()} where event_id = {event.id}"))
}

data Voiding is Json { reason: Reason }

fn void_event(owner: Owner, edit tx: Tx, id: Int, voiding: Voiding) -> Event {
  event = error.found(find(edit tx, id))
  if event.void_reason is not none {
    fail error.conflict("That event is already void.", code: "already_void")
  }

  turn = times_voided(edit tx, event) + 1
  tx.execute("""
    insert into {access.voids_for(owner)} (event_id, turn, reason, voided_by)
    values ({id}, {turn}, {voiding.reason}, {owner.account_id})
    """)
  Event { ..event, void_reason: voiding.reason, restore_reason: none }
}

pub fn restore(owner: Owner, edit tx: Tx, event: Event, reason: Reason) -> Event {
  turn = times_voided(edit tx, event)
  tx.execute("""
    insert into {access.restores_for(owner)} (event_id, turn, reason, restored_by)
    values ({event.id}, {turn}, {reason}, {owner.account_id})
    """)
  Event { ..event, void_reason: none, restore_reason: reason }
}
