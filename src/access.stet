// Who is calling, and which tables they may reach. A statement takes each table from one of these
// functions, and one that allows a write asks for the caller who may make it.

import error
import json { Json }
import keys
import sql { Everyone, Row, Rows, Writable }
import server/auth
import server/http { SignedIn, Staff }
import server/row_ids
import server/tables
import server/verbs { NoDatabase }

// ## Callers
// A handler's first parameter is one of the types below, a Staff for an admin, or a SignedIn.

// The library knows a role by its position, and takes the last for staff.
pub type Role = receiver | seller | bookkeeper | manager | admin
pub Role is Json
pub Role is Row

// The first migration adds this account, which is an admin.
const admin_id: Str = "1"

data TokenOwner is Row { id: Int, role: Role }

// The admin's token is a setting. Every other is stored, as its hash.
pub fn sign_in(request: http.SignInRequest, admin_token: keys.Key) -> auth.SignIn<Text> {
  proof = auth.verify_key("ADMIN_TOKEN", request.bearer(), admin_token) catch e {
    return auth.key_unavailable(e)
  }

  if proof is not none {
    return auth.by_proof_lookup(proof, _ => :found(copy admin_id, Int(Role.admin)))
  }

  auth.by_hash(request.bearer(), hash => {
    owner = Accounts.whole().find_by_token<TokenOwner>("token_hash", hash) else return :unknown
    :found("{owner.id}", Int(owner.role))
  })
}

pub trait Roles { const roles: [Role] }

// An admin may do what any role may.
fn is_among(role: Role, allowed: [Role]) -> Bool { role == :admin or allowed.has(role) }

// A caller who has one of R's roles.
pub check OneOf<R> {}

pub OneOf<R: Roles> is verbs.Caller<Text> {
  checks = Role.all.filter(role => not is_among(role, R.roles)).map(role => role.name)
  fn admit(take by: SignedIn<Text>, _given: (), edit _tx: NoDatabase) -> OneOf<R> {
    if not is_among(Role.all[by.role], R.roles) { fail error.forbidden() }
    OneOf<R> {}
  }
}

pub type Receivers {}
pub Receivers is Roles { roles = [:receiver] }
pub type Receiver = OneOf<Receivers>

pub type Sellers {}
pub Sellers is Roles { roles = [:seller] }
pub type Seller = OneOf<Sellers>

pub type Bookkeepers {}
pub Bookkeepers is Roles { roles = [:bookkeeper] }
pub type Bookkeeper = OneOf<Bookkeepers>

pub type Managers {}
pub Managers is Roles { roles = [:manager] }
pub type Manager = OneOf<Managers>

// Sellers are left out, since a shipment shows what its goods cost.
pub type ShipmentReaders {}
pub ShipmentReaders is Roles { roles = [:receiver, :bookkeeper, :manager] }
pub type ShipmentReader = OneOf<ShipmentReaders>

pub type CostReaders {}
pub CostReaders is Roles { roles = [:bookkeeper, :manager] }
pub type CostReader = OneOf<CostReaders>

// Only a manager is both this and a CostReader, so nobody else can work out a margin.
pub type SaleReaders {}
pub SaleReaders is Roles { roles = [:seller, :manager] }
pub type SaleReader = OneOf<SaleReaders>

// ## Tables
// The service keeps one importer's books, so the rows have no owner, apart from the accounts.
//
// A line for `row_ids.Table` allows an `Id` of that table. A change that replies with a row's text
// needs one, so that the reply isn't repeated after the row has been deleted.

pub type Accounts {}

Accounts is tables.OfMember {
  name = "account"
  member_column = "id"
}

pub fn accounts_for_staff(staff: Staff<Text>) -> Writable<Accounts, Everyone> {
  Accounts.whole().for_staff(staff)
}

pub type Warehouses {}
Warehouses is tables.Shared { name = "warehouse" }

pub Warehouses is row_ids.Table {
  Key = Int
  fn column() -> row_ids.Column { Warehouses.whole().ids_in("id") }
}

pub fn warehouses() -> Rows<Warehouses> { Warehouses.rows().read_only() }
pub fn warehouses_to_change(_: Manager) -> Writable<Warehouses, Everyone> { Warehouses.rows() }

pub type Products {}
Products is tables.Shared { name = "product" }

pub Products is row_ids.Table {
  Key = Int
  fn column() -> row_ids.Column { Products.whole().ids_in("id") }
}

pub fn products() -> Rows<Products> { Products.rows().read_only() }
pub fn products_to_change(_: Receiver) -> Writable<Products, Everyone> { Products.rows() }

pub type Shipments {}
Shipments is tables.Shared { name = "shipment" }

pub Shipments is row_ids.Table {
  Key = Int
  fn column() -> row_ids.Column { Shipments.whole().ids_in("id") }
}

pub fn shipments() -> Rows<Shipments> { Shipments.rows().read_only() }
pub fn shipments_to_change(_: Receiver) -> Writable<Shipments, Everyone> { Shipments.rows() }
pub fn shipments_to_close(_: Bookkeeper) -> Writable<Shipments, Everyone> { Shipments.rows() }

// package.stet lets only shipments.stet call this.
pub fn shipments_to_lock() -> Writable<Shipments, Everyone> { Shipments.rows() }

pub type Lines {}
Lines is tables.Shared { name = "line" }

pub fn lines() -> Rows<Lines> { Lines.rows().read_only() }
pub fn lines_to_change(_: Receiver) -> Writable<Lines, Everyone> { Lines.rows() }

pub type Bills {}
Bills is tables.Shared { name = "bill" }

pub Bills is row_ids.Table {
  Key = Int
  fn column() -> row_ids.Column { Bills.whole().ids_in("id") }
}

pub fn bills() -> Rows<Bills> { Bills.rows().read_only() }
pub fn bills_to_change(_: Bookkeeper) -> Writable<Bills, Everyone> { Bills.rows() }

pub type Shares {}
Shares is tables.Shared { name = "share" }

pub fn shares() -> Rows<Shares> { Shares.rows().read_only() }
pub fn shares_to_change(_: Bookkeeper) -> Writable<Shares, Everyone> { Shares.rows() }

pub type Movements {}
Movements is tables.Shared { name = "movement" }

pub type Postings {}
Postings is tables.Shared { name = "posting" }

pub fn movements() -> Rows<Movements> { Movements.rows().read_only() }
pub fn postings() -> Rows<Postings> { Postings.rows().read_only() }

pub type Periods {}
Periods is tables.Shared { name = "period" }

pub Periods is row_ids.Table {
  Key = Int
  fn column() -> row_ids.Column { Periods.whole().ids_in("id") }
}

pub fn periods() -> Rows<Periods> { Periods.rows().read_only() }
pub fn periods_to_close(_: Bookkeeper) -> Writable<Periods, Everyone> { Periods.rows() }
pub fn periods_to_reopen(_: Manager) -> Writable<Periods, Everyone> { Periods.rows() }

pub type PeriodRows {}
PeriodRows is tables.Shared { name = "period_product" }

pub fn period_rows() -> Rows<PeriodRows> { PeriodRows.rows().read_only() }
pub fn period_rows_to_add(_: Bookkeeper) -> Writable<PeriodRows, Everyone> { PeriodRows.rows() }

pub type StaleProducts {}
StaleProducts is tables.Shared { name = "stale_product" }

// package.stet lets only stale.stet call this.
pub fn stale_products() -> Writable<StaleProducts, Everyone> { StaleProducts.rows() }

// It lets only ledger.stet call these.
pub fn products_to_lock() -> Writable<Products, Everyone> { Products.rows() }
pub fn movements_to_change() -> Writable<Movements, Everyone> { Movements.rows() }

// And it lets only replay.stet call these. A product is marked while it's in stock.
pub fn products_to_mark() -> Writable<Products, Everyone> { Products.rows() }
pub fn postings_to_change() -> Writable<Postings, Everyone> { Postings.rows() }

// ## Functions

// The database's own functions that a statement may call. This one reads no table.
pub const functions = tables.views_and_functions(["name_key"])
pub fn allow_functions() { tables.any_views_and_functions() }
