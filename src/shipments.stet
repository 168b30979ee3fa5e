// Receivers log the shipments that arrive.
import error
import format
import json { Json }
import sql { Row }
import time { Date }
import server/db { Page, Tx }
import server/http { Created }
import server/row
import server/row_ids { Id }
import ./access { Receiver, ShipmentReader, Shipments }
import ./catalog
import ./inputs { Cents, Measure, Name, Paging, Quantity }
import ./ledger
import ./periods
import ./reads
import ./turns

pub fn add_routes(edit router: http.Router<Text>) {
  turns.change(edit router, "POST /shipments", add_shipment)
  reads.read(edit router, "GET /shipments", list_shipments)
  reads.query(edit router, "GET /shipments/:id", show_shipment)
  turns.change(edit router, "PUT /shipments/:id", correct_arrival)
  turns.change(edit router, "PUT /shipments/:id/lines/:line_id", correct_line)
  turns.change(edit router, "DELETE /shipments/:id", delete_shipment)
}

// The value, the weight and the volume are those of the whole line, and not of one unit.
data Goods is Json, Row {
  product_id: Int,
  quantity: Quantity,
  value_cents: Cents,
  weight_grams: Measure,
  volume_cm3: Measure,
}

type Contents = List<Goods> where 1 <= it.size <= 1000
data NewShipment is Json { reference: Name, warehouse_id: Int, received_on: Date, lines: Contents }
data NewLine is Row { shipment_id: Int, goods: Goods }

data Shipment is Json, Row {
  id: Id<Shipments>,
  reference: Text,
  warehouse_id: Int,
  received_on: Date,
  is_closed: Bool,
}

data Line is Json, Row {
  id: Int,
  product_id: Int,
  quantity: Int,
  value_cents: Int,
  weight_grams: Int,
  volume_cm3: Int,
}

data WithLines is Json { shipment: format.Flat<Shipment>, lines: List<Line> }

fn with_lines(edit tx: Tx, id: Int) -> WithLines {
  shipment = error.found(tx.find<Shipment>(access.shipments(), id))
  lines = tx.all<Line>("select * from {access.lines()} where shipment_id = {id} order by id")
  WithLines { shipment: format.Flat(shipment), lines }
}

fn add_shipment(receiver: Receiver, edit tx: Tx, new: NewShipment) -> Created<WithLines> {
  inputs.require_entry_day("received_on", new.received_on)
  inputs.require_not_blank(edit tx, "reference", new.reference)
  catalog.require_warehouse(edit tx, new.warehouse_id)
  catalog.require_products(edit tx, new.lines.map(line => line.product_id))
  periods.require_open(edit tx, new.received_on)

  inserted = tx.execute_one<Int>("""
    insert into {access.shipments_to_change(receiver)} (reference, warehouse_id, received_on)
    values ({new.reference}, {new.warehouse_id}, {new.received_on}) returning id
    """) catch error.Error { cause: :duplicate("logged_once"), .. } {
    fail error.conflict("another shipment has that reference", code: "reference_taken")
  }

  id = row.required(inserted)
  lines = new.lines.map(goods => NewLine { shipment_id: id, goods })
  _ = tx.insert_all(access.lines_to_change(receiver), lines)

  added = with_lines(edit tx, id)
  receipts = added.lines.map(line => ledger.Receipt {
    product_id: line.product_id,
    day: new.received_on,
    quantity: line.quantity,
    to_warehouse_id: new.warehouse_id,
    line_id: line.id,
  })

  ledger.record_receipts(edit tx, id, receipts)
  Created(added)
}

data Filter is http.Query { reference: Name? = none, is_closed: Bool? = none }

fn list_shipments(_: ShipmentReader, filter: Filter, paging: Paging) -> Page<Shipment> {
  var rows = access.shipments()
  if filter.reference is some(reference) {
    rows = rows.where("name_key(reference) = name_key({reference})")
  }

  if filter.is_closed is some(is_closed) { rows = rows.where("is_closed = {is_closed}") }
  db.page<Shipment>(rows, "id", paging.page())
}

fn show_shipment(_: ShipmentReader, edit tx: Tx, id: Int) -> WithLines { with_lines(edit tx, id) }

data Arrival is Json { warehouse_id: Int, received_on: Date }

// Its bills can stay, since their shares don't depend on when or where the goods came in.
fn correct_arrival(receiver: Receiver, edit tx: Tx, id: Int, new: Arrival) -> WithLines {
  claim access.lines_to_change never called
  claim access.bills_to_change never called and access.shares_to_change never called

  inputs.require_entry_day("received_on", new.received_on)
  catalog.require_warehouse(edit tx, new.warehouse_id)

  // This read takes the lock, so a shipment that's deleted meanwhile gets 404 too.
  was_on = error.found(
    tx.one<Date>(
      "select received_on from {access.shipments_to_lock()} where id = {id} for no key update"
    )
  )
  periods.require_open(edit tx, min(was_on, new.received_on))
  lock_open(edit tx, [id])

  tx.must_change("""
    update {access.shipments_to_change(receiver)}
    set warehouse_id = {new.warehouse_id}, received_on = {new.received_on} where id = {id}
    """)
  ledger.move_receipts(edit tx, id, new.received_on, new.warehouse_id)
  with_lines(edit tx, id)
}

data Correction is Json {
  quantity: Quantity,
  value_cents: Cents,
  weight_grams: Measure,
  volume_cm3: Measure,
}

fn correct_line(receiver: Receiver, edit tx: Tx, id: Int, line_id: Int, new: Correction) -> Line {
  lock_changeable(edit tx, id)
  line = error.found(tx.execute_one<Line>("""
    update {access.lines_to_change(receiver)}
    set quantity = {new.quantity}, value_cents = {new.value_cents},
      weight_grams = {new.weight_grams}, volume_cm3 = {new.volume_cm3}
    where id = {line_id} and shipment_id = {id} returning *
    """))
  ledger.correct_receipt(edit tx, line.product_id, line.id, line.quantity)
  line
}

fn delete_shipment(receiver: Receiver, edit tx: Tx, id: Int) {
  lock_changeable(edit tx, id)
  ledger.erase_receipts(edit tx, id)
  tx.must_change("delete from {access.shipments_to_change(receiver)} where id = {id}")
}

// A bill's shares and a period's statement are worked out from the lines, so those can't change
// under either.
fn lock_changeable(edit tx: Tx, id: Int) {
  shipment = error.found(tx.find<Shipment>(access.shipments(), id))
  periods.require_open(edit tx, shipment.received_on)
  lock_open(edit tx, [id])
  bill = tx.one<Int>("select bill_id from {access.shares()} where shipment_id = {id} limit 1")
  if bill is some(bill_id) {
    fail error.conflict("bill {bill_id} is attached to that shipment", code: "shipment_billed")
  }
}

data Locked is Row { id: Int, is_closed: Bool }

// Locks shipments in the order of their ids, and fails unless they're all open. Whatever changes
// their costs does this first.
pub fn lock_open(edit tx: Tx, ids: [Int]) {
  found = tx.all<Locked>(
    "select * from {access.shipments_to_lock()} where id = any({ids}) order by id for no key update"
  )
  for id in ids {
    shipment = found.first_where(one => one.id == id)
      else fail error.bad_request("there's no shipment {id}", code: "unknown_shipment")
    if shipment.is_closed {
      fail error.conflict("shipment {id} is closed", code: "shipment_closed")
    }
  }
}
