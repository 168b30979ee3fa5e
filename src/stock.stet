// What each warehouse holds, and what that cost.
import error
import json { Json }
import sql { Row }
import time { Date }
import server/db { Page, Tx }
import server/http { SignedIn }
import ./access { CostReader, Products }
import ./average { Cost }
import ./holdings
import ./inputs { Day, Paging }
import ./reads

pub fn add_routes(edit router: http.Router<Text>) {
  reads.query(edit router, "GET /stock", list_quantities)
  reads.query(edit router, "GET /stock/costs", list_costs)
}

// With `on`, it's the stock at the end of that day.
data Filter is http.Query { product_id: Int? = none, warehouse_id: Int? = none, on: Day? = none }

fn Filter.last_day(self) -> Date { @on else Date { year: 9999, month: 12, day: 31 } }

data Counted is Json, Row { product_id: Int, warehouse_id: Int, quantity: Int }

// The products that may be held on a day. One that's sold out now can only have been held between
// its first movement and its last.
fn maybe_held(on: Date?) -> sql.Rows<Products> {
  day = on else return access.products().where("is_in_stock")
  access.products().where("""
    {day} >= (select min(movement.day) from {access.movements()} where movement.product_id = product.id)
      and (is_in_stock
        or {day} < (select max(movement.day) from {access.movements()} where movement.product_id = product.id))
    """)
}

// A warehouse's latest posting for a product says what it holds. The recursion skips through the
// index to just those that have ever had the product.
fn in_stock(filter: Filter) -> sql.Rows<Counted> {
  (first, last) = (filter.warehouse_id else 1, filter.warehouse_id else Int.max_value())
  var rows: sql.Rows<Counted> = """
    select product.id as product_id, held.warehouse_id, held_quantity as quantity
    from {maybe_held(filter.on)} cross join lateral (
      with recursive site (id) as (
        select 0::bigint
        union all
        select next.warehouse_id from site cross join lateral (
          select warehouse_id from {access.postings()}
          where product_id = product.id and warehouse_id > site.id
            and warehouse_id between {first} and {last}
          order by warehouse_id limit 1) as next)
      select latest.* from site cross join lateral (
        select warehouse_id, held_quantity from {access.postings()}
        where product_id = product.id and warehouse_id = site.id and day <= {filter.last_day()}
        order by day desc, movement_id desc limit 1) as latest
      where site.id > 0) as held
    where held_quantity > 0
    """
  if filter.product_id is some(id) { rows = rows.where("product_id = {id}") }
  rows
}

// The library's cursor compares a pair of columns from two tables, which no index serves. So this
// list has its own, with the last row's product and warehouse, as in "12-3".
fn page_in_stock(edit tx: Tx, filter: Filter, paging: Paging) -> Page<Counted> {
  wanted = paging.page()
  var rows = in_stock(filter)
  if wanted.after is some(cursor) {
    [some(product_id), some(warehouse_id)] = cursor.split('-').map(part => part.to_int())
      else fail error.bad_request("after has to be the value of next from an earlier page")
    rows = rows.where("""
      product_id >= {product_id} and (product_id, warehouse_id) > ({product_id}, {warehouse_id})
      """)
  }

  page = tx.page<Counted>(rows, "product_id, warehouse_id", db.PageRequest { limit: wanted.limit })
  last = if page.next is none { none } else { page.items.last() }
  next = last.map(row => "{row.product_id}-{row.warehouse_id}")
  Page { items: page.items, next }
}

fn list_quantities(
  _: SignedIn<Text>,
  edit tx: Tx,
  filter: Filter,
  paging: Paging,
) -> Page<Counted> {
  page_in_stock(edit tx, filter, paging)
}

data Costed is Json {
  product_id: Int,
  warehouse_id: Int,
  quantity: Int,
  estimated_cost_cents: Int,
  cost_cents: Int,
  is_final: Bool,
}

fn costed(row: Counted, cost: Cost) -> Costed {
  Costed {
    product_id: row.product_id,
    warehouse_id: row.warehouse_id,
    quantity: row.quantity,
    estimated_cost_cents: cost.estimated,
    cost_cents: cost.current,
    is_final: cost.is_final,
  }
}

// A product's warehouses are rounded together, so this reads those that aren't on the page too.
fn list_costs(_: CostReader, edit tx: Tx, filter: Filter, paging: Paging) -> Page<Costed> {
  page = page_in_stock(edit tx, filter, paging)
  product_ids = Set.of(page.items.map(row => row.product_id)).keys()

  listed = Set.of(page.items.map(row => (row.product_id, row.warehouse_id)))
  var costs = Map<(Int, Int), Cost>()
  holdings.visit_stocks_on(edit tx, product_ids, filter.last_day(), (product_id, stock) => {
    warehouse_ids = stock.holdings.keys()
    for at, cost in stock.costs() {
      key = (product_id, warehouse_ids[at])
      if listed.has(key) { costs[key] = cost }
    }
  })

  items = page.items.map(row => costed(row, costs[(row.product_id, row.warehouse_id)]))
  Page { items, next: page.next }
}
