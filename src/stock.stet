// What each warehouse holds, and what that cost.
import json { Json }
import sql { Row }
import time { Date }
import server/db { Page, Tx }
import server/http { SignedIn }
import server/verbs { Verbs }
import ./access { CostReader }
import ./average { Cost }
import ./inputs { Day, Paging }
import ./ledger

pub fn add_routes(edit router: http.Router<Text>) {
  router.read("GET /stock", list_quantities)
  router.query("GET /stock/costs", list_costs)
}

// With `on`, it's the stock at the end of that day.
data Filter is http.Query { product_id: Int? = none, warehouse_id: Int? = none, on: Day? = none }

fn Filter.last_day(self) -> Date { @on else Date { year: 9999, month: 12, day: 31 } }

data Counted is Json, Row { product_id: Int, warehouse_id: Int, quantity: Int }

// A warehouse's latest posting for a product says what it holds.
fn in_stock(filter: Filter) -> sql.Rows<Counted> {
  var rows: sql.Rows<Counted> = """
    select product.id as product_id, warehouse.id as warehouse_id, held_quantity as quantity
    from {access.products()} cross join {access.warehouses()} cross join lateral (
      select * from {access.postings()}
      where product_id = product.id and warehouse_id = warehouse.id and day <= {filter.last_day()}
      order by day desc, movement_id desc limit 1) as latest
    where held_quantity > 0
    """
  if filter.product_id is some(id) { rows = rows.where("product_id = {id}") }
  if filter.warehouse_id is some(id) { rows = rows.where("warehouse_id = {id}") }
  rows
}

fn list_quantities(_: SignedIn<Text>, filter: Filter, paging: Paging) -> Page<Counted> {
  db.page<Counted>(in_stock(filter), "product_id, warehouse_id", paging.page())
}

data Costed is Json {
  product_id: Int,
  warehouse_id: Int,
  quantity: Int,
  estimated_cost_cents: Int,
  cost_cents: Int,
  is_final: Bool,
}

fn costed(row: Counted, cost: Cost) -> Costed {
  Costed {
    product_id: row.product_id,
    warehouse_id: row.warehouse_id,
    quantity: row.quantity,
    estimated_cost_cents: cost.estimated,
    cost_cents: cost.current,
    is_final: cost.is_final,
  }
}

// A product's warehouses are rounded together, so this reads those that aren't on the page too.
fn list_costs(_: CostReader, edit tx: Tx, filter: Filter, paging: Paging) -> Page<Costed> {
  page = tx.page<Counted>(in_stock(filter), "product_id, warehouse_id", paging.page())
  product_ids = Set.of(page.items.map(row => row.product_id)).keys()

  var costs = Map<(Int, Int), Cost>()
  for product_id, stock in ledger.stocks_on(edit tx, product_ids, filter.last_day()) {
    warehouse_ids = stock.holdings.keys()
    for at, cost in stock.costs() { costs[(product_id, warehouse_ids[at])] = cost }
  }

  items = page.items.map(row => costed(row, costs[(row.product_id, row.warehouse_id)]))
  Page { items, next: page.next }
}
