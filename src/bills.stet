// Bookkeepers attach each bill to the shipments that it covers. An estimate is a bill too.
import error
import format
import json { Json }
import sql { Row }
import server/db { Page, Tx }
import server/http { Created }
import server/row_ids { Id }
import server/verbs { Verbs }
import ./access { Bills, Bookkeeper, CostReader }
import ./allocation { Basis, Kind, Measures }
import ./inputs { Cents, Name, Paging }
import ./ledger
import ./shipments

pub fn add_routes(edit router: http.Router<Text>) {
  router.change("POST /bills", add_bill)
  router.read("GET /bills", list_bills)
  router.query("GET /bills/:id", show_bill)
  router.query("GET /bills/:id/shares", list_shares)
}

type ShipmentIds = List<Int> where 1 <= it.size <= 100

data NewBill is Json {
  kind: Kind,
  basis: Basis,
  amount_cents: Cents,
  vendor: Name,
  reference: Name,
  shipment_ids: ShipmentIds,
}

fn add_bill(bookkeeper: Bookkeeper, edit tx: Tx, new: NewBill) -> Created<WithShipments> {
  if Set.of(new.shipment_ids).size < new.shipment_ids.size {
    fail error.bad_request("a shipment is listed twice", code: "repeated_shipment")
  }

  shipments.lock(edit tx, new.shipment_ids)

  id = tx.execute_one<Int>("""
    insert into {access.bills_to_change(bookkeeper)} (kind, basis, amount_cents, vendor, reference)
    values ({new.kind}, {new.basis}, {new.amount_cents}, {new.vendor}, {new.reference})
    on conflict do nothing returning id
    """)
    else fail error.conflict("that bill has already been entered", code: "duplicate_bill")

  add_shares(bookkeeper, edit tx, id, new)
  ledger.recost_shipments(edit tx, new.shipment_ids)
  Created(with_shipments(edit tx, id))
}

data Covered is Row { id: Int, shipment_id: Int, measures: Measures }
data Share is Json, Row { bill_id: Int, shipment_id: Int, line_id: Int, cents: Int }

fn add_shares(bookkeeper: Bookkeeper, edit tx: Tx, bill_id: Int, new: NewBill) {
  lines = tx.all<Covered>(
    "select * from {access.lines()} where shipment_id = any({new.shipment_ids}) order by id"
  )
  amounts = allocation.divide(new.amount_cents, new.basis, lines.map(line => line.measures))
    else fail error.conflict("those shipments have no value to divide by", code: "no_basis")

  shares = List.filled_by(lines.size, at => {
    Share { bill_id, shipment_id: lines[at].shipment_id, line_id: lines[at].id, cents: amounts[at] }
  })

  _ = tx.insert_all(access.shares_to_change(bookkeeper), shares)
}

// ## Reading

data Bill is Json, Row {
  id: Id<Bills>,
  kind: Kind,
  basis: Basis,
  amount_cents: Int,
  vendor: Text,
  reference: Text,
}

data Subtotal is Json, Row { shipment_id: Int, cents: Int }
data WithShipments is Json { bill: format.Flat<Bill>, shipments: List<Subtotal> }

fn with_shipments(edit tx: Tx, id: Int) -> WithShipments {
  bill = error.found(tx.find<Bill>(access.bills(), id))
  subtotals = tx.all<Subtotal>("""
    select shipment_id, sum(cents)::bigint as cents from {access.shares()}
    where bill_id = {id} group by shipment_id order by shipment_id
    """)
  WithShipments { bill: format.Flat(bill), shipments: subtotals }
}

fn show_bill(_: CostReader, edit tx: Tx, id: Int) -> WithShipments { with_shipments(edit tx, id) }

data Filter is http.Query { shipment_id: Int? = none }

fn list_bills(_: CostReader, filter: Filter, paging: Paging) -> Page<Bill> {
  var rows = access.bills()
  if filter.shipment_id is some(id) {
    rows = rows.where(
      "id in (select share.bill_id from {access.shares()} where share.shipment_id = {id})"
    )
  }

  db.page<Bill>(rows, "id", paging.page())
}

fn list_shares(_: CostReader, edit tx: Tx, id: Int, paging: Paging) -> Page<Share> {
  _ = error.found(tx.find<Bill>(access.bills(), id))
  tx.page<Share>(access.shares().where("bill_id = {id}"), "line_id", paging.page())
}
