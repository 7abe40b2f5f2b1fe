// Who is calling, and which rows they may reach. A statement takes each table from one of these
// functions, and the library adds the owner's condition, so a handler can't forget it.

import json { Json }
import keys
import sql { Row }
import server/auth
import server/http { MaybeStaff, SignedIn, Staff }
import server/row_ids
import server/tables
import server/verbs
import ./tariff { Tariff }

// Every row of a table, whoever owns it.
pub type All<T> = sql.Writable<T, sql.Everyone>

// ## Callers
// A handler's first parameter says who may call it. `Staff` is an operator or an admin.

// In order of rank, since the library knows a role by its number.
pub type Role = customer | operator | admin
pub Role is Json
pub Role is Row

pub check Admin { pub staff: Staff<Text> }

pub Admin is verbs.Caller<Text> {
  checks = ["admin"]
  role = Int(Role.admin)
  fn admit(take by: Staff<Text>, _: (), edit _tx: verbs.NoDatabase) -> Admin { Admin { staff: by } }
}

// The first migration adds this account, which is an admin.
const admin_id: Str = "1"

data TokenOwner is Row { id: Int, role: Role }

// The admin's token is a setting. Every other is stored, as its hash.
pub fn sign_in(request: http.SignInRequest, admin_token: keys.Key) -> auth.SignIn<Text> {
  proof = auth.verify_key("ADMIN_TOKEN", request.bearer(), admin_token) catch e {
    return auth.key_unavailable(e)
  }

  if proof is not none {
    return auth.by_proof_lookup(proof, _ => :found(copy admin_id, Int(Role.admin)))
  }

  auth.by_hash(request.bearer(), hash => {
    owner = Accounts.whole().find_by_token<TokenOwner>("token_hash", hash) else return :unknown
    :found("{owner.id}", Int(owner.role))
  })
}

// ## Accounts

pub type Accounts {}

Accounts is tables.OfMember {
  name = "account"
  member_column = "id"
}

pub fn accounts(admin: Admin) -> All<Accounts> { Accounts.whole().for_staff(admin.staff) }

// ## Scenes

pub type Scenes {}
Scenes is tables.Unowned { name = "scene" }

pub Scenes is row_ids.Table {
  Key = Int
  fn column() -> row_ids.Column { Scenes.whole().ids_in("id") }
}

pub type Pictures {}

Pictures is tables.Unowned {
  name = "picture"
  fixed = ["taken_on", "cloud", "sharpness"]
}

pub fn scenes(staff: Staff<Text>) -> All<Scenes> { Scenes.whole().for_staff(staff) }
pub fn pictures(staff: Staff<Text>) -> All<Pictures> { Pictures.whole().for_staff(staff) }

// ## The tariff

pub type Tariffs {}

Tariffs is tables.Unowned {
  name = "tariff"
  Public = Tariff
}

pub fn public_tariff() -> sql.Rows<Tariff> { Tariffs.readable() }
pub fn editable_tariff(admin: Admin) -> All<Tariffs> { Tariffs.whole().for_staff(admin.staff) }

// ## Orders
// Staff see everyone's, and a customer only their own.

pub type Orders {}

Orders is tables.OfMember {
  name = "customer_order"
  member_column = "customer_id"
}

pub Orders is row_ids.Table {
  Key = Int
  fn column() -> row_ids.Column { Orders.whole().ids_in("id") }
}

pub type Lines {}

Lines is tables.OfMember {
  name = "line"
  member_column = "customer_id"
}

pub type Slots {}

Slots is tables.OfParent {
  Parent = Lines
  name = "slot"
  parent_column = "line_id"
}

pub fn own_orders(user: MaybeStaff<Text>) -> sql.Writable<Orders> {
  Orders.writable(user.caller.owner())
}

pub fn own_lines(user: MaybeStaff<Text>) -> sql.Writable<Lines> {
  Lines.writable(user.caller.owner())
}

pub fn own_slots(user: MaybeStaff<Text>) -> sql.Writable<Slots, sql.Children> {
  Slots.under(Lines.as_parents(user.caller.owner())).writable()
}

pub fn lines(staff: Staff<Text>) -> All<Lines> { Lines.whole().for_staff(staff) }
pub fn slots(staff: Staff<Text>) -> All<Slots> { Slots.whole(Lines.whole()).for_staff(staff) }

fn visible<T: tables.OfMember>(user: MaybeStaff<Text>) -> sql.Rows<T> {
  if user.staff is some(staff) { return T.whole().for_staff(staff).read_only() }
  T.readable(user.caller.owner())
}

pub fn visible_orders(user: MaybeStaff<Text>) -> sql.Rows<Orders> { visible<Orders>(user) }
pub fn visible_lines(user: MaybeStaff<Text>) -> sql.Rows<Lines> { visible<Lines>(user) }

pub fn visible_slots(user: MaybeStaff<Text>) -> sql.Rows<Slots> {
  if user.staff is some(staff) { slots(staff).read_only() } else { own_slots(user).read_only() }
}

// ## Deliveries

pub type Runs {}
Runs is tables.Unowned { name = "run" }

pub type Notes {}

Notes is tables.OfMember {
  name = "note"
  member_column = "customer_id"
}

pub type Deliveries {}

Deliveries is tables.OfParent {
  Parent = Lines
  name = "delivery"
  parent_column = "line_id"
}

pub type Sales {}

Sales is tables.OfParent {
  Parent = Notes
  name = "sale"
  parent_column = "note_id"
}

pub fn runs(staff: Staff<Text>) -> All<Runs> { Runs.whole().for_staff(staff) }
pub fn visible_notes(user: MaybeStaff<Text>) -> sql.Rows<Notes> { visible<Notes>(user) }

pub fn visible_deliveries(user: MaybeStaff<Text>) -> sql.Rows<Deliveries> {
  if user.staff is some(staff) {
    return Deliveries.whole(Lines.whole()).for_staff(staff).read_only()
  }

  Deliveries.under(Lines.as_parents(user.caller.owner())).readable()
}

// ## Complaints

pub type Complaints {}

Complaints is tables.OfMember {
  name = "complaint"
  outlives = ["tiles"]  // An array can have no foreign key, but slots are never deleted.
  member_column = "customer_id"
}

pub Complaints is row_ids.Table {
  Key = Int
  fn column() -> row_ids.Column { Complaints.whole().ids_in("id") }
}

pub fn own_complaints(user: MaybeStaff<Text>) -> sql.Writable<Complaints> {
  Complaints.writable(user.caller.owner())
}

pub fn visible_complaints(user: MaybeStaff<Text>) -> sql.Rows<Complaints> {
  visible<Complaints>(user)
}

pub fn complaints(staff: Staff<Text>) -> All<Complaints> { Complaints.whole().for_staff(staff) }

// ## Credit notes

pub type Credits {}

Credits is tables.OfMember {
  name = "credit"
  outlives = ["tiles"]  // as for a complaint
  member_column = "customer_id"
}

pub fn own_credits(user: MaybeStaff<Text>) -> sql.Writable<Credits> {
  Credits.writable(user.caller.owner())
}

pub fn visible_credits(user: MaybeStaff<Text>) -> sql.Rows<Credits> { visible<Credits>(user) }
pub fn credits(staff: Staff<Text>) -> All<Credits> { Credits.whole().for_staff(staff) }

// ## What a run reaches

pub data RunTables {
  runs: All<Runs>,
  scenes: All<Scenes>,
  pictures: All<Pictures>,
  lines: All<Lines>,
  slots: All<Slots>,
  notes: All<Notes>,
  sales: All<Sales>,
  deliveries: All<Deliveries>,
}

// Everyone's rows, with no caller. package.stet lets only a run's modules call this.
pub fn for_run() -> RunTables {
  RunTables {
    runs: Runs.whole().shared(),
    scenes: Scenes.whole().shared(),
    pictures: Pictures.whole().shared(),
    lines: Lines.whole().shared(),
    slots: Slots.whole(Lines.whole()).shared(),
    notes: Notes.whole().shared(),
    sales: Sales.whole(Notes.whole()).shared(),
    deliveries: Deliveries.whole(Lines.whole()).shared(),
  }
}
