// The movements of stock: receipts, transfers and sales. A movement says only what happened, and
// only this module writes one. After each change, it has replay.stet work out what they cost.
//
// Every write first locks its products, in the order of their ids, and then reads what it needs.
// A request that locks shipments too does that before it comes here.
import error
import sql { Row }
import time { Date }
import server/db { Tx }
import server/row
import ./access
import ./inputs { first_year }
import ./postings { Place }
import ./replay
import ./turns

// ## Transfers and sales
// Recording one returns its id. It fails if a warehouse would go short, on that day or a later one.

pub data Transfer {
  product_id: Int,
  day: Date,
  quantity: Int,
  from_warehouse_id: Int,
  to_warehouse_id: Int,
}

pub fn record_transfer(edit tx: Tx, new: Transfer) -> Int {
  require new.day.year >= first_year

  lock_products(edit tx, [new.product_id])
  place = row.required(tx.execute_one<Place>("""
    insert into {access.movements_to_change()}
      (product_id, day, quantity, from_warehouse_id, to_warehouse_id)
    values ({new.product_id}, {new.day}, {new.quantity}, {new.from_warehouse_id}, {new.to_warehouse_id})
    returning *
    """))
  replay.post_from(edit tx, [place])
  place.id
}

pub data Sale {
  product_id: Int,
  day: Date,
  quantity: Int,
  from_warehouse_id: Int,
  revenue_cents: Int,
}

pub fn record_sale(edit tx: Tx, new: Sale) -> Int {
  require new.day.year >= first_year

  lock_products(edit tx, [new.product_id])
  place = row.required(tx.execute_one<Place>("""
    insert into {access.movements_to_change()}
      (product_id, day, quantity, from_warehouse_id, revenue_cents)
    values ({new.product_id}, {new.day}, {new.quantity}, {new.from_warehouse_id}, {new.revenue_cents})
    returning *
    """))
  replay.post_from(edit tx, [place])
  place.id
}

// Erases a transfer or a sale, unless a later movement needs the units that it brought.
pub fn erase(edit tx: Tx, product_id: Int, id: Int) {
  lock_products(edit tx, [product_id])
  place = error.found(
    tx.execute_one<Place>("delete from {access.movements_to_change()} where id = {id} returning *")
  )
  replay.post_from(edit tx, [place])
}

// ## Receipts

// The arrival of one of a shipment's lines.
pub data Receipt is Row {
  product_id: Int,
  day: Date,
  quantity: Int,
  to_warehouse_id: Int,
  line_id: Int,
}

pub fn record_receipts(edit tx: Tx, shipment_id: Int, receipts: [Receipt]) {
  require receipts.all(receipt => receipt.day.year >= first_year)

  lock_products(edit tx, receipts.map(receipt => receipt.product_id))
  _ = tx.insert_all(access.movements_to_change(), receipts)
  places = first_receipts(edit tx, [shipment_id])
  replay.post_from(edit tx, places)
}

// The caller has locked the shipment.
pub fn erase_receipts(edit tx: Tx, shipment_id: Int) {
  places = first_receipts(edit tx, [shipment_id])
  lock_products(edit tx, places.map(place => place.product_id))
  tx.execute("""
    delete from {access.movements_to_change()}
    where line_id in (select line.id from {access.lines()} where line.shipment_id = {shipment_id})
    """)
  replay.post_from(edit tx, places)
}

// The receipt keeps its place among the movements. The caller has locked its shipment.
pub fn correct_receipt(edit tx: Tx, product_id: Int, line_id: Int, quantity: Int) {
  lock_products(edit tx, [product_id])
  place = row.required(tx.execute_one<Place>("""
    update {access.movements_to_change()} set quantity = {quantity} where line_id = {line_id}
    returning *
    """))
  replay.post_from(edit tx, [place])
}

// The receipts keep their ids, and so their order of logging within the new day. It fails if a
// warehouse would go short. The caller has locked the shipment.
pub fn move_receipts(edit tx: Tx, shipment_id: Int, day: Date, warehouse_id: Int) {
  require day.year >= first_year

  places = first_receipts(edit tx, [shipment_id])
  lock_products(edit tx, places.map(place => place.product_id))
  ids = tx.execute_all<Int>("""
    update {access.movements_to_change()} set day = {day}, to_warehouse_id = {warehouse_id}
    where line_id in (select line.id from {access.lines()} where line.shipment_id = {shipment_id})
    returning id
    """)
  replay.erase_postings(edit tx, ids)
  replay.post_from(edit tx, places.map(place => Place { ..place, day: min(place.day, day) }))
}

// ## Costing again

// Carries a change in these shipments' costs through all that has happened to their goods since.
// The caller has locked the shipments.
pub fn recost_shipments(edit tx: Tx, shipment_ids: [Int]) {
  places = first_receipts(edit tx, shipment_ids)
  lock_products(edit tx, places.map(place => place.product_id))
  replay.post_from(edit tx, places)
}

// Works out all of these products' postings again, from their first movements.
pub fn recost_products(edit tx: Tx, ids: [Int]) {
  lock_products(edit tx, ids)
  first_day = Date { year: 1, month: 1, day: 1 }
  replay.post_from(edit tx, ids.map(product_id => Place { product_id, day: first_day, id: 0 }))
}

// ## Helpers

fn lock_products(edit tx: Tx, ids: [Int]) {
  _ = tx.all<Int>(
    "select id from {access.products_to_lock()} where id = any({ids}) order by id for no key update"
  )
  turns.keep_turn(edit tx)
}

// Where each product's movements first meet one of these shipments.
fn first_receipts(edit tx: Tx, shipment_ids: [Int]) -> List<Place> {
  tx.all<Place>("""
    select distinct on (movement.product_id) movement.product_id, movement.day, movement.id
    from {access.lines()} join {access.movements()} on movement.line_id = line.id
    where line.shipment_id = any({shipment_ids})
    order by movement.product_id, movement.day, movement.id
    """)
}
