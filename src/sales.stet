// Sellers log sales. They don't see what the goods cost.
import error
import json { Json }
import sql { Row }
import time { Date }
import server/db { Page, Tx }
import server/http { Created }
import server/row
import ./access { SaleReader, Seller }
import ./catalog
import ./inputs { Cents, Paging, Quantity }
import ./ledger
import ./periods
import ./reads
import ./turns

pub fn add_routes(edit router: http.Router<Text>) {
  turns.change(edit router, "POST /sales", add_sale)
  reads.read(edit router, "GET /sales", list_sales)
  turns.change(edit router, "DELETE /sales/:id", delete_sale)
}

// The revenue is that of the whole sale, and not of one unit.
data NewSale is Json {
  product_id: Int,
  warehouse_id: Int,
  quantity: Quantity,
  revenue_cents: Cents,
  sold_on: Date,
}

data Sale is Json, Row {
  id: Int,
  product_id: Int,
  warehouse_id: Int,
  quantity: Int,
  revenue_cents: Int,
  sold_on: Date,
}

fn sales() -> sql.Rows<Sale> {
  """
    select id, product_id, from_warehouse_id as warehouse_id, quantity, revenue_cents, day as sold_on
    from {access.movements()} where from_warehouse_id is not null and revenue_cents is not null
    """
}

fn add_sale(_: Seller, edit tx: Tx, new: NewSale) -> Created<Sale> {
  inputs.require_entry_day("sold_on", new.sold_on)
  catalog.require_warehouse(edit tx, new.warehouse_id)
  catalog.require_products(edit tx, [new.product_id])
  periods.require_open(edit tx, new.sold_on)

  id = ledger.record_sale(edit tx, ledger.Sale {
    product_id: new.product_id,
    day: new.sold_on,
    quantity: new.quantity,
    from_warehouse_id: new.warehouse_id,
    revenue_cents: new.revenue_cents,
  })

  Created(row.required(tx.find<Sale>(sales(), id)))
}

fn delete_sale(_: Seller, edit tx: Tx, id: Int) {
  sale = error.found(tx.find<Sale>(sales(), id))
  periods.require_open(edit tx, sale.sold_on)
  ledger.erase(edit tx, sale.product_id, id)
}

data Filter is http.Query { product_id: Int? = none }

fn list_sales(_: SaleReader, filter: Filter, paging: Paging) -> Page<Sale> {
  var rows = sales()
  if filter.product_id is some(id) { rows = rows.where("product_id = {id}") }
  db.page<Sale>(rows, "id", paging.page())
}
