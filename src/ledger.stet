// The movements of stock, and what each one cost. A movement says only what happened. Its costs are
// in its postings, one for each warehouse that it touches, which are worked out again from the
// first movement that a change can affect. Only this module writes either table.
//
// Every write first locks its products, in the order of their ids, and then reads what it needs.
// A request that locks shipments too does that before it comes here.
import error
import sql { Row }
import time { Date }
import server/db { Tx }
import server/row
import ./access
import ./average { Cost, Count, Movement, Stock }
import ./holdings
import ./inputs { first_year, spelled }
import ./postings { Place, Posting }
import ./pricing { Pricer }
import ./turns

// A receipt has no source, and a sale has no destination.
pub data NewMovement is Row {
  product_id: Int,
  day: Date,
  quantity: Int,
  from_warehouse_id: Int? = none,
  to_warehouse_id: Int? = none,
  line_id: Int? = none,
  revenue_cents: Int? = none,
}

// Records a transfer or a sale, and returns its id. It fails if a warehouse would go short, on that
// day or on a later one.
pub fn record(edit tx: Tx, new: NewMovement) -> Int {
  require new.day.year >= first_year

  lock_products(edit tx, [new.product_id])
  place = row.required(tx.execute_one<Place>("""
    insert into {access.movements_to_change()}
      (product_id, day, quantity, from_warehouse_id, to_warehouse_id, revenue_cents)
    values ({new.product_id}, {new.day}, {new.quantity}, {new.from_warehouse_id},
      {new.to_warehouse_id}, {new.revenue_cents})
    returning *
    """))
  replay(edit tx, [place])
  place.id
}

// Erases a transfer or a sale, unless a later movement needs the units that it brought.
pub fn erase(edit tx: Tx, product_id: Int, id: Int) {
  lock_products(edit tx, [product_id])
  place = error.found(
    tx.execute_one<Place>("delete from {access.movements_to_change()} where id = {id} returning *")
  )
  replay(edit tx, [place])
}

pub fn record_receipts(edit tx: Tx, shipment_id: Int, receipts: [NewMovement]) {
  require receipts.all(receipt => receipt.day.year >= first_year)

  lock_products(edit tx, receipts.map(receipt => receipt.product_id))
  _ = tx.insert_all(access.movements_to_change(), receipts)
  places = first_receipts(edit tx, [shipment_id])
  replay(edit tx, places)
}

// The caller has locked the shipment.
pub fn erase_receipts(edit tx: Tx, shipment_id: Int) {
  places = first_receipts(edit tx, [shipment_id])
  lock_products(edit tx, places.map(place => place.product_id))
  tx.execute("""
    delete from {access.movements_to_change()}
    where line_id in (select line.id from {access.lines()} where line.shipment_id = {shipment_id})
    """)
  replay(edit tx, places)
}

// The receipt keeps its place among the movements. The caller has locked its shipment.
pub fn correct_receipt(edit tx: Tx, product_id: Int, line_id: Int, quantity: Int) {
  lock_products(edit tx, [product_id])
  place = row.required(tx.execute_one<Place>("""
    update {access.movements_to_change()} set quantity = {quantity} where line_id = {line_id}
    returning *
    """))
  replay(edit tx, [place])
}

// The receipts keep their ids, and so their order of logging within the new day. It fails if a
// warehouse would go short. The caller has locked the shipment.
pub fn move_receipts(edit tx: Tx, shipment_id: Int, day: Date, warehouse_id: Int) {
  require day.year >= first_year

  places = first_receipts(edit tx, [shipment_id])
  lock_products(edit tx, places.map(place => place.product_id))
  ids = tx.execute_all<Int>("""
    update {access.movements_to_change()} set day = {day}, to_warehouse_id = {warehouse_id}
    where line_id in (select line.id from {access.lines()} where line.shipment_id = {shipment_id})
    returning id
    """)

  // A replay only rewrites a posting's figures, so it would leave these where they were.
  tx.execute("delete from {access.postings_to_change()} where movement_id = any({ids})")
  replay(edit tx, places.map(place => Place { ..place, day: min(place.day, day) }))
}

// Carries a change in these shipments' costs through all that has happened to their goods since.
// The caller has locked the shipments.
pub fn recost_shipments(edit tx: Tx, shipment_ids: [Int]) {
  places = first_receipts(edit tx, shipment_ids)
  lock_products(edit tx, places.map(place => place.product_id))
  replay(edit tx, places)
}

// Costs afresh some of the products that a migration has listed, and returns false if there were
// none. A copy of the server that starts meanwhile waits for these, and so serves no stale cost.
pub fn recost_stale_products(edit tx: Tx) -> Bool {
  ids = tx.all<Int>(
    "select product_id from {access.stale_products()} order by product_id limit 100 for update"
  )
  if ids.is_empty() { return false }

  recost_products(edit tx, ids)
  tx.execute("delete from {access.stale_products()} where product_id = any({ids})")
  true
}

// Works out all of these products' postings again, from their first movements.
fn recost_products(edit tx: Tx, ids: [Int]) {
  lock_products(edit tx, ids)
  first_day = Date { year: 1, month: 1, day: 1 }
  replay(edit tx, ids.map(product_id => Place { product_id, day: first_day, id: 0 }))
}

fn lock_products(edit tx: Tx, ids: [Int]) {
  _ = tx.all<Int>(
    "select id from {access.products_to_lock()} where id = any({ids}) order by id for no key update"
  )
  turns.keep_turn(edit tx)
}

// Where each product's movements first meet one of these shipments.
fn first_receipts(edit tx: Tx, shipment_ids: [Int]) -> List<Place> {
  tx.all<Place>("""
    select distinct on (movement.product_id) movement.product_id, movement.day, movement.id
    from {access.lines()} join {access.movements()} on movement.line_id = line.id
    where line.shipment_id = any({shipment_ids})
    order by movement.product_id, movement.day, movement.id
    """)
}

// ## Replaying

data Logged is Row {
  place: Place,
  quantity: Count,
  from_warehouse_id: Int?,
  to_warehouse_id: Int?,
  line_id: Int?,
}

// The most movements that are in memory at once.
const usual_batch_size = 1000

// Works out each product's postings from its place on. A product has only one of `starts`.
//
// Products share their round trips to the database, since a shipment can have a thousand. Each gets
// an equal part of a batch, and those that fill their part go round again.
fn replay(edit tx: Tx, starts: [Place], batch_size: Int = usual_batch_size) {
  require batch_size >= 2

  var pricer = Pricer()
  for group in holdings.in_groups(edit tx, starts, most: batch_size / 2) {
    var stocks = holdings.stocks_before(edit tx, group)
    var pending = copy group
    while not pending.is_empty() {
      part = batch_size / pending.size
      batch = movements_from(edit tx, pending, part)
      runs = batch.group_by(logged => logged.place.product_id).values()
      line_costs = pricer.costs_of_lines(edit tx, batch.filter_map(logged => logged.line_id))
      var posted = List<Posting>()
      for run in runs {
        edit stock = stocks[run[0].place.product_id]
        for rows in post_run(edit stock, run, line_costs) { posted.extend(rows) }
      }

      save(edit tx, posted)
      pending = runs.filter(run => run.size == part).map(run => run[part - 1].place.next())
    }

    mark_in_stock(edit tx, stocks)
  }
}

// Marks the products that some warehouse holds, so that the list of stock can skip the rest.
// `stocks` are as all of their movements left them, and the caller has locked those products.
fn mark_in_stock(edit tx: Tx, stocks: Map<Int, Stock>) {
  ids = stocks.keys()
  held = ids.filter(id => stocks[id].holdings.any((_, holding) => holding.quantity > 0))
  tx.execute("""
    update {access.products_to_lock()} set is_in_stock = not is_in_stock
    where id = any({ids}) and is_in_stock <> (id = any({held}))
    """)
}

// Up to `most` movements from each place on, with each product's in order.
fn movements_from(edit tx: Tx, starts: [Place], most: Int) -> List<Logged> {
  tx.all<Logged>("""
    select later.*
    from unnest(
        {starts.map(place => place.product_id)}::bigint[],
        {starts.map(place => place.day)}::date[],
        {starts.map(place => place.id)}::bigint[]) as start (product_id, day, id)
      cross join lateral (
        select * from {access.movements()}
        where product_id = start.product_id and (day, id) >= (start.day, start.id)
        order by day, id limit {most}) as later
    order by later.day, later.id
    """)
}

fn Logged.route(self, line_costs: Map<Int, Cost>) -> average.Route {
  match (@from_warehouse_id, @to_warehouse_id, @line_id) {
    (none, some(to), some(line_id)) => :receipt(to, line_costs[line_id])
    (some(from), some(to), none) => :transfer(from, to)
    (some(from), none, none) => :sale(from)
    else => panic("the table's checks allow no other movement")
  }
}

fn not_enough_stock(logged: Logged, shortage: average.Shortage) -> error.Error {
  what: error.Sentence =
    "{logged.quantity - shortage.held} short of product {logged.place.product_id}"
  error.conflict(
    "warehouse {shortage.warehouse_id} would be {what} on {spelled(logged.place.day)}",
    code: "not_enough_stock",
  )
}

// A run is one product's movements, in order.
fn post_run(edit stock: Stock, run: [Logged], line_costs: Map<Int, Cost>) -> List<List<Posting>> {
  places = run.map(logged => logged.place)
  movements =
    run.map(logged => Movement { quantity: logged.quantity, route: logged.route(line_costs) })
  postings.post(edit stock, places, movements) catch refused {
    fail not_enough_stock(run[refused.at], refused.shortage)
  }
}

fn save(edit tx: Tx, rows: [Posting]) {
  _ = tx.insert_all(access.postings_to_change(), rows, on_conflict: """
    (movement_id, warehouse_id) do update set
      estimated_cents = excluded.estimated_cents,
      current_cents = excluded.current_cents,
      is_final = excluded.is_final,
      held_quantity = excluded.held_quantity,
      pooled_quantity = excluded.pooled_quantity,
      pooled_estimated_cents = excluded.pooled_estimated_cents,
      pooled_estimated_parts = excluded.pooled_estimated_parts,
      pooled_current_cents = excluded.pooled_current_cents,
      pooled_current_parts = excluded.pooled_current_parts,
      pooled_is_final = excluded.pooled_is_final
    """)
}
