// Who is calling, and what they may change. The service holds one farm, and everyone who is signed
// in may read its records. To write to a table, a handler has to show the right kind of caller.

import error
import json { Json }
import keys
import sql { Row }
import server/auth
import server/http { SignedIn, Staff }
import server/row_ids
import server/tables
import server/verbs

// ## Callers

// The library knows a role by its number, and takes the last of these for its staff.
pub type Role = worker | adviser | owner
pub Role is Json
pub Role is Row

pub type Member = SignedIn<Text>
pub type Owner = Staff<Text>

pub check Adviser {}

pub Adviser is verbs.Caller<Text> {
  checks = ["adviser"]
  fn admit(take by: SignedIn<Text>, _given: (), edit _tx: verbs.NoDatabase) -> Adviser {
    claim succeeds == (by.role == Int(Role.adviser))

    if by.role != Int(Role.adviser) { fail error.forbidden("Only an adviser may do that.") }
    Adviser {}
  }
}

// A worker or an owner.
pub check Farmer { pub account_id: Int }

pub Farmer is verbs.Caller<Text> {
  checks = ["worker or owner"]
  fn admit(take by: SignedIn<Text>, _given: (), edit _tx: verbs.NoDatabase) -> Farmer {
    claim succeeds == (by.role == Int(Role.worker) or by.role == Int(Role.owner))

    if by.role != Int(Role.worker) and by.role != Int(Role.owner) {
      fail error.forbidden("Only a worker or an owner may do that.")
    }

    Farmer { account_id: account_id(by.id) }
  }
}

pub fn account_id(caller_id: Str) -> Int {
  caller_id.to_int() else panic("sign_in names each caller by their account's id")
}

// The first migration adds this account, which is an owner.
const admin_id: Str = "1"

data TokenHolder is Row { id: Int, role: Role }

// The admin's token is a setting. Every other is stored, as its hash.
pub fn sign_in(request: http.SignInRequest, admin_token: keys.Key) -> auth.SignIn<Text> {
  proof = auth.verify_key("ADMIN_TOKEN", request.bearer(), admin_token) catch e {
    return auth.key_unavailable(e)
  }

  if proof is not none {
    return auth.by_proof_lookup(proof, _ => :found(copy admin_id, Int(Role.owner)))
  }

  auth.by_hash(request.bearer(), hash => {
    holder = Accounts.whole().find_by_token<TokenHolder>("token_hash", hash) else return :unknown
    :found("{holder.id}", Int(holder.role))
  })
}

// ## Accounts

pub type Accounts {}

Accounts is tables.OfMember {
  name = "account"
  member_column = "id"
}

pub fn accounts_for(owner: Owner) -> sql.Writable<Accounts, sql.Everyone> {
  Accounts.whole().for_staff(owner)
}

pub data Author is Row { id: Int, name: Text }

// Everyone may see who entered a record, but no more of an account.
pub fn authors() -> sql.Rows<Author> { "select id, name from {Accounts.whole().shared()}" }

// ## The map, which owners draw

pub type Plots {}

Plots is tables.Shared {
  name = "plot"
  fixed = ["acres"]
}

pub Plots is row_ids.Table {
  Key = Int
  fn column() -> row_ids.Column { Plots.whole().ids_in("id") }
}

pub fn plots() -> sql.Rows<Plots> { Plots.rows().read_only() }
pub fn plots_for(_: Owner) -> sql.Writable<Plots, sql.Everyone> { Plots.rows() }

pub type Fields {}
Fields is tables.Shared { name = "field" }

pub Fields is row_ids.Table {
  Key = Int
  fn column() -> row_ids.Column { Fields.whole().ids_in("id") }
}

pub fn fields() -> sql.Rows<Fields> { Fields.rows().read_only() }
pub fn fields_for(_: Owner) -> sql.Writable<Fields, sql.Everyone> { Fields.rows() }

pub type FieldPlots {}
FieldPlots is tables.Shared { name = "field_plot" }

pub fn field_plots() -> sql.Rows<FieldPlots> { FieldPlots.rows().read_only() }
pub fn field_plots_for(_: Owner) -> sql.Writable<FieldPlots, sql.Everyone> { FieldPlots.rows() }

// ## The advice

pub type Subjects {}
Subjects is tables.Shared { name = "subject" }

pub Subjects is row_ids.Table {
  Key = Int
  fn column() -> row_ids.Column { Subjects.whole().ids_in("id") }
}

pub fn subjects() -> sql.Rows<Subjects> { Subjects.rows().read_only() }
pub fn subjects_for(_: Adviser) -> sql.Writable<Subjects, sql.Everyone> { Subjects.rows() }

// Anyone may add a treatment, since it leaves the ground unknown until the adviser has seen it. A
// new crop would start out free of the waits between crops.
pub fn treatments_for(_: Member) -> sql.Writable<Subjects, sql.Everyone> {
  Subjects.rows().restrict_to("kind = 'treatment'")
}

pub type Periods {}
Periods is tables.Shared { name = "waiting_period" }

pub Periods is row_ids.Table {
  Key = Int
  fn column() -> row_ids.Column { Periods.whole().ids_in("id") }
}

pub fn periods() -> sql.Rows<Periods> { Periods.rows().read_only() }
pub fn periods_for(_: Adviser) -> sql.Writable<Periods, sql.Everyone> { Periods.rows() }

// ## The history

pub type Events {}
Events is tables.Shared { name = "event" }

pub Events is row_ids.Table {
  Key = Int
  fn column() -> row_ids.Column { Events.whole().ids_in("id") }
}

pub fn events() -> sql.Rows<Events> { Events.rows().read_only() }
pub fn events_for(_: Farmer) -> sql.Writable<Events, sql.Everyone> { Events.rows() }

pub type Voids {}
Voids is tables.Shared { name = "event_void" }

pub fn voids() -> sql.Rows<Voids> { Voids.rows().read_only() }
pub fn voids_for(_: Owner) -> sql.Writable<Voids, sql.Everyone> { Voids.rows() }
