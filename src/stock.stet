// What each warehouse holds, and what that cost.
import json { Json }
import sql { Row }
import server/db { Page }
import server/http { SignedIn }
import server/verbs { Verbs }
import ./access { CostReader }
import ./inputs { Day, Paging }
import ./ledger { InStock }

pub fn add_routes(edit router: http.Router<Text>) {
  router.read("GET /stock", list_quantities)
  router.read("GET /stock/costs", list_costs)
}

// With `on`, it's the stock at the end of that day.
data Filter is http.Query { product_id: Int? = none, warehouse_id: Int? = none, on: Day? = none }

// A warehouse's latest posting for a product says what it holds.
fn in_stock(filter: Filter, paging: Paging) -> Page<InStock> {
  var postings = access.postings()
  if filter.on is some(day) { postings = postings.where("day <= {day}") }

  var rows: sql.Rows<InStock> = """
    select product.id as product_id, warehouse.id as warehouse_id, held_quantity, pooled_quantity,
      pooled_estimated_cents, pooled_current_cents, pooled_is_final
    from {access.products()} cross join {access.warehouses()} cross join lateral (
      select * from {postings} where product_id = product.id and warehouse_id = warehouse.id
      order by day desc, movement_id desc limit 1) as latest
    where held_quantity > 0
    """
  if filter.product_id is some(id) { rows = rows.where("product_id = {id}") }
  if filter.warehouse_id is some(id) { rows = rows.where("warehouse_id = {id}") }
  db.page<InStock>(rows, "product_id, warehouse_id", paging.page())
}

data Counted is Json { product_id: Int, warehouse_id: Int, quantity: Int }

fn list_quantities(_: SignedIn<Text>, filter: Filter, paging: Paging) -> Page<Counted> {
  page = in_stock(filter, paging)
  items = page.items.map(row => Counted {
    product_id: row.product_id,
    warehouse_id: row.held.warehouse_id,
    quantity: row.held.held_quantity,
  })

  Page { items, next: page.next }
}

data Costed is Json {
  product_id: Int,
  warehouse_id: Int,
  quantity: Int,
  estimated_cost_cents: Int,
  cost_cents: Int,
  is_final: Bool,
}

fn costed(row: InStock) -> Costed {
  cost = row.held.holding().cost()
  Costed {
    product_id: row.product_id,
    warehouse_id: row.held.warehouse_id,
    quantity: row.held.held_quantity,
    estimated_cost_cents: cost.estimated,
    cost_cents: cost.current,
    is_final: cost.is_final,
  }
}

fn list_costs(_: CostReader, filter: Filter, paging: Paging) -> Page<Costed> {
  page = in_stock(filter, paging)
  Page { items: page.items.map(row => costed(row)), next: page.next }
}
