// Receivers log the goods that move from one warehouse to another.
import error
import json { Json }
import sql { Row }
import time { Date }
import server/db { Page, Tx }
import server/http { Created }
import server/row
import ./access { Receiver, ShipmentReader }
import ./catalog
import ./inputs { Paging, Quantity }
import ./ledger
import ./periods
import ./reads
import ./turns

pub fn add_routes(edit router: http.Router<Text>) {
  turns.change(edit router, "POST /transfers", add_transfer)
  reads.read(edit router, "GET /transfers", list_transfers)
  turns.change(edit router, "DELETE /transfers/:id", delete_transfer)
}

data NewTransfer is Json {
  product_id: Int,
  from_warehouse_id: Int,
  to_warehouse_id: Int,
  quantity: Quantity,
  moved_on: Date,
}

data Transfer is Json, Row {
  id: Int,
  product_id: Int,
  from_warehouse_id: Int,
  to_warehouse_id: Int,
  quantity: Int,
  moved_on: Date,
}

fn transfers() -> sql.Rows<Transfer> {
  """
    select id, product_id, from_warehouse_id, to_warehouse_id, quantity, day as moved_on
    from {access.movements()} where from_warehouse_id is not null and to_warehouse_id is not null
    """
}

fn add_transfer(_: Receiver, edit tx: Tx, new: NewTransfer) -> Created<Transfer> {
  inputs.require_entry_day("moved_on", new.moved_on)
  if new.from_warehouse_id == new.to_warehouse_id {
    fail error.bad_request("a transfer needs two warehouses", code: "same_warehouse")
  }

  catalog.require_warehouse(edit tx, new.from_warehouse_id)
  catalog.require_warehouse(edit tx, new.to_warehouse_id)
  catalog.require_products(edit tx, [new.product_id])
  periods.require_open(edit tx, new.moved_on)

  id = ledger.record_transfer(edit tx, ledger.Transfer {
    product_id: new.product_id,
    day: new.moved_on,
    quantity: new.quantity,
    from_warehouse_id: new.from_warehouse_id,
    to_warehouse_id: new.to_warehouse_id,
  })

  Created(row.required(tx.find<Transfer>(transfers(), id)))
}

fn delete_transfer(_: Receiver, edit tx: Tx, id: Int) {
  transfer = error.found(tx.find<Transfer>(transfers(), id))
  periods.require_open(edit tx, transfer.moved_on)
  ledger.erase(edit tx, transfer.product_id, id)
}

data Filter is http.Query { product_id: Int? = none }

fn list_transfers(_: ShipmentReader, filter: Filter, paging: Paging) -> Page<Transfer> {
  var rows = transfers()
  if filter.product_id is some(id) { rows = rows.where("product_id = {id}") }
  db.page<Transfer>(rows, "id", paging.page())
}
