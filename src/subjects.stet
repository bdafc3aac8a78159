// The farm's crops and treatments. Every other route has to name one from this list, so that a
// misspelled name can't slip past its waiting periods.
import error
import json { Json }
import sql { Row }
import unicode
import server/db { Page, Tx }
import server/http { Created }
import server/row
import server/row_ids { Id }
import server/verbs { Verbs }
import ./access { Adviser, Bearer, Member, Subjects }
import ./history { SubjectKind, WaitDays }
import ./inputs { Name, Paging }

pub fn add_routes(edit router: http.Router<Bearer>) {
  router.read("GET /crops", (_: Member, paging: Paging) => list(:crop, paging))
  router.read("GET /treatments", (_: Member, paging: Paging) => list(:treatment, paging))
  router.change("POST /crops", add_crop)
  router.change("POST /treatments", add_treatment)
  router.change("DELETE /crops/:id", remove_crop)
  router.change("DELETE /treatments/:id", remove_treatment)
  add_season_route(edit router)
}

fn add_season_route(edit router: http.Router<Bearer>) {
  claim before http.Router.adds(_, route, _) { route.text == "PUT /crops/:id/season" }

  router.change("PUT /crops/:id/season", set_season)
}

// A treatment has no `season_days`.
pub data Subject is Json, Row {
  id: Id<Subjects>,
  kind: SubjectKind,
  name: Text,
  season_days: WaitDays?,
}

fn subjects_with_seasons() -> sql.Rows<Subject> {
  """
    select subject.*,
      case when subject.kind = 'crop' then coalesce(crop_season.days, 0) end as season_days
    from {access.subjects()} left join {access.seasons()} on crop_season.crop_id = subject.id
    """
}

fn list(kind: SubjectKind, paging: Paging) -> Page<Subject> {
  db.page<Subject>(subjects_with_seasons().where("kind = {kind}"), "id", paging.page())
}

data NewSubject is Json { name: Name }

fn add_crop(adviser: Adviser, edit tx: Tx, new: NewSubject) -> Created<Subject> {
  add(edit tx, access.subjects_for(adviser), :crop, new.name)
}

fn add_treatment(caller: Member, edit tx: Tx, new: NewSubject) -> Created<Subject> {
  add(edit tx, access.treatments_for(caller), :treatment, new.name)
}

fn add(
  edit tx: Tx,
  rows: sql.Writable<Subjects, sql.Everyone>,
  kind: SubjectKind,
  name: Str,
) -> Created<Subject> {
  id = tx.execute_one<Int>("""
    insert into {rows} (kind, name, name_key) values ({kind}, {name}, {unicode.name_key(name)})
    on conflict (name_key) do nothing returning id
    """)
    else fail error.conflict("A crop or a treatment has that name.", code: "name_taken")
  Created(row.required(tx.find<Subject>(subjects_with_seasons(), id)))
}

data NewSeason is Json { days: WaitDays }

fn set_season(adviser: Adviser, edit tx: Tx, id: Int, new: NewSeason) -> Subject {
  crop = error.found(tx.find<Subject>(subjects_with_seasons().where("kind = 'crop'"), id))
  tx.execute("""
    insert into {access.seasons_for(adviser)} (crop_id, days) values ({id}, {new.days})
    on conflict (crop_id) do update set days = excluded.days
    """)
  Subject { ..crop, season_days: new.days }
}

fn remove_crop(adviser: Adviser, edit tx: Tx, id: Int) { remove(adviser, edit tx, :crop, id) }

fn remove_treatment(adviser: Adviser, edit tx: Tx, id: Int) {
  remove(adviser, edit tx, :treatment, id)
}

// The foreign keys decide whether a name is in use, so they see a use that has only just been
// saved.
fn remove(adviser: Adviser, edit tx: Tx, kind: SubjectKind, id: Int) {
  count = tx.execute_and_count(
    "delete from {access.subjects_for(adviser)} where id = {id} and kind = {kind}"
  ) catch error.Error { cause: :foreign_key(_), .. } {
    fail error.conflict("An event or a waiting period has that name.", code: "name_in_use")
  }

  if count == 0 { fail error.not_found() }
}

// With no `kind`, it may be either a crop or a treatment.
pub fn named(edit tx: Tx, name: Str, kind: SubjectKind? = none) -> Subject {
  subject = tx.one<Subject>("""
    select * from {subjects_with_seasons()} listed
    where id = (select id from {access.subjects()} where name_key = {unicode.name_key(name)})
    """)
    else fail error.new(422, "No crop or treatment has that name.", code: "no_such_name")
  if kind is some(wanted) and subject.kind != wanted {
    fail error.new(422, "That's a {subject.kind}, and not a {wanted}.", code: "wrong_kind")
  }

  subject
}
