// Who is calling, and what they may change. The service holds one farm, and everyone who is signed
// in may read its records. To write to a table, a handler has to show the right kind of caller.

import error
import json { Json }
import keys
import sql { Row }
import server/auth
import server/db { Tx }
import server/http { SignedIn, Staff }
import server/row_ids
import server/tables
import server/verbs

// ## Callers

// The library knows a role by its number, and takes the last of these for its staff.
pub type Role = worker | adviser | owner
pub Role is Json
pub Role is Row

// Who signed in, and with which stored token. The admin's isn't stored.
pub type Bearer { account_id: Int, token_hash: [u8; 32]? }

// A token can end between sign-in and the handler's transaction, so each kind of caller looks again
// inside that. Otherwise an owner who was being shut out could still issue themselves a new one.
fn Bearer.check_token(self, edit tx: Tx) {
  hash = @token_hash else return
  holder = tx.one<Int>("select id from {Accounts.whole().shared()} where token_hash = {hash}")
  if holder is none { fail error.new(401, "That token has ended.") }
}

// Anyone who is signed in.
pub check Member {}

pub Member is verbs.Caller<Bearer> {
  checks = ["live token"]
  fn admit(take by: SignedIn<Bearer>, _given: (), edit tx: Tx) -> Member {
    by.id.check_token(edit tx)
    Member {}
  }
}

pub check Owner { pub account_id: Int, staff: Staff<Bearer> }

pub Owner is verbs.Caller<Bearer> {
  checks = ["live token"]
  fn admit(take by: Staff<Bearer>, _given: (), edit tx: Tx) -> Owner {
    by.id.check_token(edit tx)
    Owner { account_id: by.id.account_id, staff: by }
  }
}

pub check Adviser {}

pub Adviser is verbs.Caller<Bearer> {
  checks = ["live token", "adviser"]
  fn admit(take by: SignedIn<Bearer>, _given: (), edit tx: Tx) -> Adviser {
    claim succeeds == (Bearer.check_token returned _ and by.role == Int(Role.adviser))

    by.id.check_token(edit tx)
    if by.role != Int(Role.adviser) { fail error.forbidden("Only an adviser may do that.") }
    Adviser {}
  }
}

// A worker or an owner.
pub check Farmer { pub account_id: Int }

pub Farmer is verbs.Caller<Bearer> {
  checks = ["live token", "worker or owner"]
  fn admit(take by: SignedIn<Bearer>, _given: (), edit tx: Tx) -> Farmer {
    claim succeeds
      == (Bearer.check_token returned _ and [Int(Role.worker), Int(Role.owner)].has(by.role))

    by.id.check_token(edit tx)
    if by.role != Int(Role.worker) and by.role != Int(Role.owner) {
      fail error.forbidden("Only a worker or an owner may do that.")
    }

    Farmer { account_id: by.id.account_id }
  }
}

// The first migration adds this account, which is an owner.
const admin = Bearer { account_id: 1, token_hash: none }

data TokenHolder is Row { id: Int, role: Role }

// The admin's token is a setting. Every other is stored, as its hash.
pub fn sign_in(request: http.SignInRequest, admin_token: keys.Key) -> auth.SignIn<Bearer> {
  proof = auth.verify_key("ADMIN_TOKEN", request.bearer(), admin_token) catch e {
    return auth.key_unavailable(e)
  }

  if proof is not none {
    return auth.by_proof_lookup_with_id(proof, _ => :found(admin, Int(Role.owner)), id_of)
  }

  auth.by_hash_with_id(request.bearer(), find_holder, id_of)
}

fn find_holder(take hash: [u8; 32]) -> auth.LookupResult<Bearer> {
  holder = Accounts.whole().find_by_token<TokenHolder>("token_hash", hash) else return :unknown
  :found(Bearer { account_id: holder.id, token_hash: hash }, Int(holder.role))
}

// The library keeps a caller's idempotency keys under this.
fn id_of(bearer: Bearer) -> Text { "{bearer.account_id}" }

// ## Accounts

pub type Accounts {}

Accounts is tables.OfMember {
  name = "account"
  member_column = "id"
}

pub fn accounts_for(owner: Owner) -> sql.Writable<Accounts, sql.Everyone> {
  Accounts.whole().for_staff(owner.staff)
}

pub data Author is Row { id: Int, name: Text }

// Everyone may see who entered a record, but no more of an account.
pub fn authors() -> sql.Rows<Author> { "select id, name from {Accounts.whole().shared()}" }

// ## The map, which owners draw

pub type Plots {}

Plots is tables.Shared {
  name = "plot"
  fixed = ["id", "name", "name_key"]
}

pub Plots is row_ids.Table {
  Key = Int
  fn column() -> row_ids.Column { Plots.whole().ids_in("id") }
}

pub fn plots() -> sql.Rows<Plots> { Plots.rows().read_only() }
pub fn plots_for(_: Owner) -> sql.Writable<Plots, sql.Everyone> { Plots.rows() }

pub type Fields {}
Fields is tables.Shared { name = "field" }

pub Fields is row_ids.Table {
  Key = Int
  fn column() -> row_ids.Column { Fields.whole().ids_in("id") }
}

pub fn fields() -> sql.Rows<Fields> { Fields.rows().read_only() }
pub fn fields_for(_: Owner) -> sql.Writable<Fields, sql.Everyone> { Fields.rows() }

pub type FieldPlots {}
FieldPlots is tables.Shared { name = "field_plot" }

pub fn field_plots() -> sql.Rows<FieldPlots> { FieldPlots.rows().read_only() }
pub fn field_plots_for(_: Owner) -> sql.Writable<FieldPlots, sql.Everyone> { FieldPlots.rows() }

// ## The advice

pub type Subjects {}
Subjects is tables.Shared { name = "subject" }

pub Subjects is row_ids.Table {
  Key = Int
  fn column() -> row_ids.Column { Subjects.whole().ids_in("id") }
}

pub fn subjects() -> sql.Rows<Subjects> { Subjects.rows().read_only() }
pub fn subjects_for(_: Adviser) -> sql.Writable<Subjects, sql.Everyone> { Subjects.rows() }

// Anyone may add a treatment, since it leaves the ground unknown until the adviser has seen it. A
// new crop would start out free of the waits between crops.
pub fn treatments_for(_: Member) -> sql.Writable<Subjects, sql.Everyone> {
  Subjects.rows().restrict_to("kind = 'treatment'")
}

pub type Seasons {}
Seasons is tables.Shared { name = "crop_season" }

pub fn seasons() -> sql.Rows<Seasons> { Seasons.rows().read_only() }
pub fn seasons_for(_: Adviser) -> sql.Writable<Seasons, sql.Everyone> { Seasons.rows() }

pub type Periods {}
Periods is tables.Shared { name = "waiting_period" }

pub Periods is row_ids.Table {
  Key = Int
  fn column() -> row_ids.Column { Periods.whole().ids_in("id") }
}

pub fn periods() -> sql.Rows<Periods> { Periods.rows().read_only() }
pub fn periods_for(_: Adviser) -> sql.Writable<Periods, sql.Everyone> { Periods.rows() }

// ## The history

pub type Events {}
Events is tables.Shared { name = "event" }

pub Events is row_ids.Table {
  Key = Int
  fn column() -> row_ids.Column { Events.whole().ids_in("id") }
}

pub fn events() -> sql.Rows<Events> { Events.rows().read_only() }
pub fn events_for(_: Farmer) -> sql.Writable<Events, sql.Everyone> { Events.rows() }

pub type Voids {}
Voids is tables.Shared { name = "event_void" }

pub fn voids() -> sql.Rows<Voids> { Voids.rows().read_only() }
pub fn voids_for(_: Owner) -> sql.Writable<Voids, sql.Everyone> { Voids.rows() }

pub type Restores {}
Restores is tables.Shared { name = "event_restore" }

pub fn restores() -> sql.Rows<Restores> { Restores.rows().read_only() }
pub fn restores_for(_: Owner) -> sql.Writable<Restores, sql.Everyone> { Restores.rows() }
