// Reads back what each warehouse held of a product at some point, from its latest posting by then.
import sql { Row }
import time { Date }
import server/db { Tx }
import server/row
import ./access
import ./average { Stock }
import ./postings { Held, Place }

// The most holdings that are in memory at once, unless one product has more.
const most_holdings = 20_000

// Splits places into groups of up to `most`, whose stocks fit in memory even if each product is in
// every warehouse.
pub fn in_groups(edit tx: Tx, places: [Place], most: Int = most_holdings) -> List<[Place]> {
  from places

  places.chunks(min(most, products_at_once(edit tx, places.size))).list()
}

fn products_at_once(edit tx: Tx, products: Int) -> Int {
  if products <= 1 { return 1 }
  warehouses = row.required(tx.one<Int>("select count(*) from {access.warehouses()}"))
  max(1, most_holdings / max(1, warehouses))
}

data InStock is Row { product_id: Int, held: Held }

// What each product's warehouses held just before its place, in the order of their ids. The places
// are one of the groups from `in_groups`.
//
// The recursion skips through the index to just those that have ever had the product. The arrays
// are in subqueries so that Postgres doesn't see their size, and spend longer compiling than
// running.
pub fn stocks_before(edit tx: Tx, places: [Place]) -> Map<Int, Stock> {
  rows = tx.all<InStock>("""
    with recursive site (product_id, day, id, warehouse_id) as (
      select *, 0::bigint from unnest(
        (select {places.map(place => place.product_id)}::bigint[]),
        (select {places.map(place => place.day)}::date[]),
        (select {places.map(place => place.id)}::bigint[]))
      union all
      select site.product_id, site.day, site.id, next.warehouse_id
      from site cross join lateral (
        select warehouse_id from {access.postings()}
        where product_id = site.product_id and warehouse_id > site.warehouse_id
        order by warehouse_id limit 1) as next)
    select latest.*
    from site cross join lateral (
      select * from {access.postings()}
      where product_id = site.product_id and warehouse_id = site.warehouse_id
        and (day, movement_id) < (site.day, site.id)
      order by day desc, movement_id desc limit 1) as latest
    where site.warehouse_id > 0
    order by latest.warehouse_id
    """)

  var stocks = Map.of(places, place => (place.product_id, Stock()))
  for found in rows {
    stocks[found.product_id].put(found.held.warehouse_id, found.held.holding())
  }

  stocks
}

// Passes `visit` each product's id, and its stock at the end of a day. A large chain's don't all
// fit in memory, so keep only what's needed of each.
pub fn visit_stocks_on(edit tx: Tx, product_ids: [Int], day: Date, visit: fn(Int, Stock)) {
  places = product_ids.map(product_id => Place { product_id, day, id: Int.max_value() })
  for group in in_groups(edit tx, places) {
    for product_id, stock in stocks_before(edit tx, group) { visit(product_id, stock) }
  }
}
