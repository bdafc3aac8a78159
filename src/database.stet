// The tables, and the rules that the database keeps whichever route writes to them.
import server/db
import server/db_rules
import server/idempotency_sql

pub type Migrations {}

// At startup the server runs any of these that it hasn't run before. To change a table, add a step
// at the end, and never edit one that has run.
pub Migrations is db.Schema {
  steps = [
    db.app_id("c1245bb9c5d8be04"),
    idempotency_sql.create_table,
    db.step(
      "create_account",
      """
        create table account (
          id bigserial primary key,
          name text not null,
          role text not null check (role in ('worker', 'adviser', 'owner')),
          token_hash bytea unique);
        insert into account (name, role) values ('admin', 'owner')
        """,
    ),
    db.step(
      "create_plot",
      """
        create table plot (
          id bigserial primary key,
          name text not null,
          name_key text not null unique,
          acres numeric(10, 4) not null check (acres > 0))
        """,
    ),

    // A field is on the map from `starts_on` up to the day before `retired_on`.
    db.step(
      "create_field",
      """
        create table field (
          id bigserial primary key,
          name text not null,
          starts_on date not null,
          retired_on date check (retired_on >= starts_on));
        create table field_plot (
          field_id bigint not null references field,
          plot_id bigint not null references plot,
          primary key (field_id, plot_id));
        create index field_plot_by_plot on field_plot (plot_id, field_id)
        """,
    ),

    // With a join in place of the two lookups, Postgres scans every field for each plot.
    db_rules.on_insert(
      "plot_in_one_field_at_a_time",
      "field_plot",
      """
        not exists (
          select 1 from field_plot taken
          where taken.plot_id = new.plot_id and taken.field_id <> new.field_id
            and (select daterange(starts_on, retired_on) from field where id = taken.field_id)
              && (select daterange(starts_on, retired_on) from field where id = new.field_id))
        """,
      message: "One of those plots is in another field on one of those days.",
    ),
    db_rules.on_update(
      "field_is_only_cut_short",
      "field",
      """
        new.starts_on = old.starts_on
          and coalesce(new.retired_on, 'infinity') <= coalesce(old.retired_on, 'infinity')
        """,
    ),

    // An event reaches its plots through these rows, so they outlive their field.
    db_rules.on_update("field_plot_never_changes", "field_plot", "false"),
    db_rules.on_delete("field_plot_is_kept", "field_plot", "false"),
    db.step(
      "create_waiting_period",
      """
        create table subject (
          id bigserial primary key,
          kind text not null check (kind in ('crop', 'treatment')),
          name text not null,
          name_key text not null unique);
        create table waiting_period (
          id bigserial primary key,
          after_id bigint not null references subject,
          before_id bigint references subject,
          days integer not null check (days >= 0));
        create unique index one_period_per_pair on waiting_period (after_id, coalesce(before_id, 0))
        """,
    ),
    db.step(
      "create_event",
      """
        create table event (
          id bigserial primary key,
          kind text not null,
          field_id bigint not null references field,
          subject_id bigint not null references subject,
          date date not null,
          entered_by bigint not null references account,
          entered_at timestamptz not null default now());
        create index event_by_field on event (field_id);
        create index event_by_date on event (date, id);
        create table event_void (
          event_id bigint primary key references event,
          reason text not null,
          voided_by bigint not null references account,
          voided_at timestamptz not null default now())
        """,
    ),
    db_rules.on_update("event_never_changes", "event", "false"),
    db_rules.on_delete("event_is_kept", "event", "false"),
    db_rules.on_update("void_never_changes", "event_void", "false").ignorable(),
    db_rules.on_delete("void_is_kept", "event_void", "false").ignorable(),

    // A crop that took another's name would escape its waits, and a treatment that became a crop
    // would need no advice.
    db_rules.on_update("subject_never_changes", "subject", "false").ignorable(),

    // No route can end the admin's token, and a stored one would outlast a change of the setting.
    db.step("end_stored_admin_token", "update account set token_hash = null where id = 1")
      .ignorable(),
    db_rules.on_update(
      "admin_never_changes",
      "account",
      "old.id <> 1",
      message: "To end the admin's token, restart the service with another ADMIN_TOKEN.",
    ).ignorable(),

    // A season isn't a use of its crop's name, so it goes when the crop does.
    db.step(
      "create_crop_season",
      """
        create table crop_season (
          crop_id bigint primary key references subject on delete cascade,
          days integer not null check (days >= 0))
        """,
    ),
    db.step(
      "add_period_runs_from",
      """
        alter table waiting_period add column runs_from text not null default 'sowing'
          check (runs_from in ('sowing', 'harvest'))
        """,
    ),
    db.step(
      "add_event_planting_id",
      """
        alter table event add column planting_id bigint references event
          check (planting_id is null or kind = 'harvest');
        create index event_by_planting on event (planting_id) where planting_id is not null
        """,
    ),
    db_rules.on_insert(
      "harvest_follows_its_planting",
      "event",
      """
        new.kind <> 'harvest' or exists (
          select 1 from event planting
          where planting.id = new.planting_id and planting.kind = 'planting'
            and planting.subject_id = new.subject_id and planting.date <= new.date)
        """,
    ),
    db.step(
      "add_event_approval_id",
      "alter table event add column approval_id bigint references event",
    ),
    db_rules.on_insert(
      "sowing_follows_its_approval",
      "event",
      """
        new.approval_id is null or (new.kind = 'planting' and exists (
          select 1 from event approval
          where approval.id = new.approval_id and approval.kind = 'approval'
            and approval.subject_id = new.subject_id))
        """,
    ),

    // An event's voids are numbered from 1, and a restore undoes the one that has its `turn`.
    db.step(
      "add_void_turn",
      """
        alter table event_void add column turn bigint not null default 1,
          drop constraint event_void_pkey,
          add constraint event_void_pkey primary key (event_id, turn)
        """,
    ),

    // An older build would take a restored event to be void, and call its ground clear.
    db.step(
      "create_event_restore",
      """
        create table event_restore (
          event_id bigint not null,
          turn bigint not null,
          reason text not null,
          restored_by bigint not null references account,
          restored_at timestamptz not null default now(),
          primary key (event_id, turn),
          foreign key (event_id, turn) references event_void)
        """,
    ).block_rollback(),
    db_rules.on_insert(
      "void_follows_a_restore",
      "event_void",
      """
        new.turn = 1 or exists (
          select 1 from event_restore where event_id = new.event_id and turn = new.turn - 1)
        """,
    ),
    db_rules.on_update("restore_never_changes", "event_restore", "false"),
    db_rules.on_delete("restore_is_kept", "event_restore", "false"),
  ]
}
