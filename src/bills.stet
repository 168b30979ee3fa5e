// Bookkeepers attach each bill to the shipments that it covers. An estimate is a bill too.
import error
import format
import json { Json }
import sql { Row }
import server/db { Page, Tx }
import server/http { Created }
import server/row
import server/row_ids { Id }
import ./access { Bills, Bookkeeper, CostReader }
import ./allocation { Basis, Kind, Measures }
import ./inputs { Cents, Name, Paging }
import ./ledger
import ./pricing
import ./reads
import ./shipments
import ./turns

pub fn add_routes(edit router: http.Router<Text>) {
  turns.change(edit router, "POST /bills", add_bill)
  reads.read(edit router, "GET /bills", list_bills)
  reads.query(edit router, "GET /bills/:id", show_bill)
  reads.query(edit router, "GET /bills/:id/shares", list_shares)
  turns.change(edit router, "DELETE /bills/:id", delete_bill)
}

type ShipmentIds = List<Int> where 1 <= it.size <= 100

// A real bill needs its vendor and reference, by which it's kept from being entered twice.
data NewBill is Json {
  is_estimate: Bool = false,
  is_partial: Bool = false,  // More of its kind is to come, on each of its shipments.
  kind: Kind,
  basis: Basis,
  amount_cents: Cents,
  vendor: Name? = none,
  reference: Name? = none,
  shipment_ids: ShipmentIds,
}

fn add_bill(bookkeeper: Bookkeeper, edit tx: Tx, new: NewBill) -> Created<WithShipments> {
  if Set.of(new.shipment_ids).size < new.shipment_ids.size {
    fail error.bad_request("a shipment is listed twice", code: "repeated_shipment")
  }

  if new.is_estimate and new.is_partial {
    fail error.bad_request("an estimate can't be partial", code: "partial_estimate")
  }

  if not new.is_estimate {
    vendor = error.check_field("vendor", new.vendor, "is needed for a real bill")
    reference = error.check_field("reference", new.reference, "is needed for a real bill")
    inputs.require_not_blank(edit tx, "vendor", vendor)
    inputs.require_not_blank(edit tx, "reference", reference)
  }

  shipments.lock_open(edit tx, new.shipment_ids)
  if new.is_estimate {
    require_room_for_estimate(edit tx, new.kind, new.shipment_ids)
  }

  inserted = tx.execute_one<Int>("""
    insert into {access.bills_to_change(bookkeeper)}
      (is_estimate, is_partial, kind, basis, amount_cents, vendor, reference)
    values
      ({new.is_estimate}, {new.is_partial}, {new.kind}, {new.basis}, {new.amount_cents},
        {new.vendor}, {new.reference})
    returning id
    """) catch error.Error { cause: :duplicate("entered_once"), .. } {
    fail error.conflict("that bill has already been entered", code: "duplicate_bill")
  }

  id = row.required(inserted)
  add_shares(bookkeeper, edit tx, id, new)
  ledger.recost_shipments(edit tx, new.shipment_ids)
  Created(with_shipments(edit tx, id))
}

data Attached is Row { shipment_id: Int, is_estimate: Bool }

// An estimate that came after an ordinary bill would never count, and a second would count twice.
fn require_room_for_estimate(edit tx: Tx, kind: Kind, shipment_ids: [Int]) {
  found = tx.one<Attached>("""
    select shipment_id, is_estimate
    from {access.shares()} join {access.bills()} on bill.id = share.bill_id
    where shipment_id = any({shipment_ids}) and kind = {kind} and not is_partial
    order by is_estimate, shipment_id limit 1
    """)
    else return

  id = found.shipment_id
  if found.is_estimate {
    fail error.conflict("shipment {id} already has a {kind} estimate", code: "already_estimated")
  }

  fail error.conflict("shipment {id} already has a real {kind} bill", code: "already_billed")
}

data Covered is Row { id: Int, shipment_id: Int, measures: Measures }
data Share is Json, Row { bill_id: Int, shipment_id: Int, line_id: Int, cents: Int }

fn add_shares(bookkeeper: Bookkeeper, edit tx: Tx, bill_id: Int, new: NewBill) {
  lines = tx.all<Covered>(
    "select * from {access.lines()} where shipment_id = any({new.shipment_ids}) order by id"
  )
  amounts = allocation.divide(new.amount_cents, new.basis, lines.map(line => line.measures))
    else fail error.conflict("those shipments have no value to divide by", code: "no_basis")

  shares = List.filled_by(lines.size, at => {
    Share { bill_id, shipment_id: lines[at].shipment_id, line_id: lines[at].id, cents: amounts[at] }
  })

  _ = tx.insert_all(access.shares_to_change(bookkeeper), shares)
}

// The costs are left as if it had never been entered, so an estimate may count again.
fn delete_bill(bookkeeper: Bookkeeper, edit tx: Tx, id: Int) {
  shipment_ids = with_shipments(edit tx, id).shipments.map(part => part.shipment_id)
  shipments.lock_open(edit tx, shipment_ids)
  tx.must_change("delete from {access.bills_to_change(bookkeeper)} where id = {id}")
  ledger.recost_shipments(edit tx, shipment_ids)
}

// ## Reading

data Bill is Json, Row {
  id: Id<Bills>,
  is_estimate: Bool,
  is_partial: Bool,
  kind: Kind,
  basis: Basis,
  amount_cents: Int,
  vendor: Text?,
  reference: Text?,
}

// A shipment's part of a bill. An estimate's part no longer counts once it's replaced.
data Subtotal is Json, Row { shipment_id: Int, cents: Int, is_replaced: Bool }
data WithShipments is Json { bill: format.Flat<Bill>, shipments: List<Subtotal> }

fn with_shipments(edit tx: Tx, id: Int) -> WithShipments {
  bill = error.found(tx.find<Bill>(access.bills(), id))
  var subtotals = tx.all<Subtotal>("""
    select shipment_id, sum(cents)::bigint as cents, false as is_replaced from {access.shares()}
    where bill_id = {id} group by shipment_id order by shipment_id
    """)
  if bill.is_estimate {
    charges = pricing.charges_on_shipments(edit tx, subtotals.map(part => part.shipment_id))
    for edit subtotal in subtotals {
      subtotal.is_replaced = allocation.counts_real_bills(charges[subtotal.shipment_id], bill.kind)
    }
  }

  WithShipments { bill: format.Flat(bill), shipments: subtotals }
}

fn show_bill(_: CostReader, edit tx: Tx, id: Int) -> WithShipments { with_shipments(edit tx, id) }

data Filter is http.Query { shipment_id: Int? = none }

fn list_bills(_: CostReader, filter: Filter, paging: Paging) -> Page<Bill> {
  var rows = access.bills()
  if filter.shipment_id is some(id) {
    rows = rows.where(
      "id in (select share.bill_id from {access.shares()} where share.shipment_id = {id})"
    )
  }

  db.page<Bill>(rows, "id", paging.page())
}

fn list_shares(_: CostReader, edit tx: Tx, id: Int, paging: Paging) -> Page<Share> {
  _ = error.found(tx.find<Bill>(access.bills(), id))
  tx.page<Share>(access.shares().where("bill_id = {id}"), "line_id", paging.page())
}
