// The adviser's waiting periods: how many days a crop waits after a planting or a treatment.
import json { Json }
import sql { Row }
import server/db { Page, Tx }
import server/http
import server/row
import server/row_ids { Id }
import server/verbs { Verbs }
import ./access { Adviser, Bearer, Member, Periods }
import ./history { Stage, WaitDays }
import ./inputs { Name, Paging }
import ./subjects

pub fn add_routes(edit router: http.Router<Bearer>) {
  claim before http.Router.adds(_, route, _) {
    if route.writes {
      route.text == "PUT /waiting-periods" or route.text == "DELETE /waiting-periods/:id"
    }
  }

  router.read("GET /waiting-periods", list_periods)
  router.change("PUT /waiting-periods", set_period)
  router.change("DELETE /waiting-periods/:id", remove_period)
}

data Period is Row { id: Id<Periods>, after: Text, before: Text?, days: WaitDays, runs_from: Stage }

Period is Json {
  writes_null = true
  runs_from as "from"
}

fn named_periods() -> sql.Rows<Period> {
  """
    select waiting_period.id, waiting_period.days, waiting_period.runs_from, subject.name as after,
      (select name from {access.subjects()} crop where crop.id = waiting_period.before_id) as before
    from {access.periods()} join {access.subjects()} on subject.id = waiting_period.after_id
    """
}

fn list_periods(_: Member, paging: Paging) -> Page<Period> {
  db.page<Period>(named_periods(), "id", paging.page())
}

// With no `before`, the period comes before every crop.
data NewPeriod is Json { after: Name, before: Name? = none, days: WaitDays, from: Stage = :sowing }

fn set_period(adviser: Adviser, edit tx: Tx, new: NewPeriod) -> Period {
  after_id = subjects.named(edit tx, new.after, if new.from == :harvest { :crop } else { none }).id
  before_id = new.before.map(name => subjects.named(edit tx, name, :crop).id)
  id = row.required(tx.execute_one<Int>("""
    insert into {access.periods_for(adviser)} (after_id, before_id, days, runs_from)
    values ({after_id}, {before_id}, {new.days}, {new.from})
    on conflict (after_id, coalesce(before_id, 0))
      do update set days = excluded.days, runs_from = excluded.runs_from
    returning id
    """))
  row.required(tx.find<Period>(named_periods(), id))
}

fn remove_period(adviser: Adviser, edit tx: Tx, id: Int) {
  tx.must_change("delete from {access.periods_for(adviser)} where id = {id}")
}
