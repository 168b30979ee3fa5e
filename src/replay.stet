// Costs the movements again, from the first that a change can affect. A movement's costs are in its
// postings, one for each warehouse that it touches, and only this module writes those. Only the
// ledger calls it, once it has locked the products.
import error
import sql { Row }
import server/db { Tx }
import ./access
import ./average { Cost, Count, Movement, Stock }
import ./holdings
import ./inputs { full_date }
import ./postings { Place, Posting }
import ./pricing { Pricer }

data Logged is Row {
  place: Place,
  quantity: Count,
  from_warehouse_id: Int?,
  to_warehouse_id: Int?,
  line_id: Int?,
}

// The most movements that are in memory at once.
const usual_batch_size = 1000

// Works out each product's postings from its place on. A product has only one of `starts`. It fails
// if a warehouse would go short.
pub fn post_from(edit tx: Tx, starts: [Place], batch_size: Int = usual_batch_size) {
  require batch_size >= 2

  var pricer = Pricer()
  for group in holdings.in_groups(edit tx, starts, most: batch_size / 2) {
    stocks = post_group(edit tx, group, edit pricer, batch_size)
    mark_in_stock(edit tx, stocks)
  }
}

// Returns each product's stock, as all of its movements leave it.
//
// Products share their round trips to the database, since a shipment can have a thousand. Each gets
// an equal part of a batch, and those that fill their part go round again.
fn post_group(
  edit tx: Tx,
  starts: [Place],
  edit pricer: Pricer,
  batch_size: Int,
) -> Map<Int, Stock> {
  var stocks = holdings.stocks_before(edit tx, starts)
  var pending = copy starts
  while not pending.is_empty() {
    part = batch_size / pending.size
    batch = movements_from(edit tx, pending, part)
    runs = batch.group_by(logged => logged.place.product_id).values()
    line_costs = pricer.costs_of_lines(edit tx, batch.filter_map(logged => logged.line_id))
    var posted = List<Posting>()
    for run in runs {
      edit stock = stocks[run[0].place.product_id]
      for rows in post_run(edit stock, run, line_costs) { posted.extend(rows) }
    }

    save(edit tx, posted)
    pending = runs.filter(run => run.size == part).map(run => run[part - 1].place.next())
  }

  stocks
}

// Up to `most` movements from each place on, with each product's in order.
fn movements_from(edit tx: Tx, starts: [Place], most: Int) -> List<Logged> {
  tx.all<Logged>("""
    select later.*
    from unnest(
        {starts.map(place => place.product_id)}::bigint[],
        {starts.map(place => place.day)}::date[],
        {starts.map(place => place.id)}::bigint[]) as start (product_id, day, id)
      cross join lateral (
        select * from {access.movements()}
        where product_id = start.product_id and (day, id) >= (start.day, start.id)
        order by day, id limit {most}) as later
    order by later.day, later.id
    """)
}

fn Logged.route(self, line_costs: Map<Int, Cost>) -> average.Route {
  match (@from_warehouse_id, @to_warehouse_id, @line_id) {
    (none, some(to), some(line_id)) => :receipt(to, line_costs[line_id])
    (some(from), some(to), none) => :transfer(from, to)
    (some(from), none, none) => :sale(from)
    else => panic("the table's checks allow no other movement")
  }
}

fn not_enough_stock(logged: Logged, shortage: average.Shortage) -> error.Error {
  what: error.Sentence =
    "{logged.quantity - shortage.held} short of product {logged.place.product_id}"
  error.conflict(
    "warehouse {shortage.warehouse_id} would be {what} on {full_date(logged.place.day)}",
    code: "not_enough_stock",
  )
}

// A run is one product's movements, in order.
fn post_run(edit stock: Stock, run: [Logged], line_costs: Map<Int, Cost>) -> List<List<Posting>> {
  places = run.map(logged => logged.place)
  movements =
    run.map(logged => Movement { quantity: logged.quantity, route: logged.route(line_costs) })
  postings.post(edit stock, places, movements) catch refused {
    fail not_enough_stock(run[refused.at], refused.shortage)
  }
}

// ## Saving

fn save(edit tx: Tx, rows: [Posting]) {
  _ = tx.insert_all(access.postings_to_change(), rows, on_conflict: """
    (movement_id, warehouse_id) do update set
      estimated_cents = excluded.estimated_cents,
      current_cents = excluded.current_cents,
      is_final = excluded.is_final,
      held_quantity = excluded.held_quantity,
      pooled_quantity = excluded.pooled_quantity,
      pooled_estimated_cents = excluded.pooled_estimated_cents,
      pooled_estimated_parts = excluded.pooled_estimated_parts,
      pooled_current_cents = excluded.pooled_current_cents,
      pooled_current_parts = excluded.pooled_current_parts,
      pooled_is_final = excluded.pooled_is_final
    """)
}

// `save` only rewrites a posting's figures. So when movements change their day or their warehouse,
// their postings have to go before the replay.
pub fn erase_postings(edit tx: Tx, movement_ids: [Int]) {
  tx.execute("delete from {access.postings_to_change()} where movement_id = any({movement_ids})")
}

// Marks the products that some warehouse holds, so that the list of stock can skip the rest.
// `stocks` are as all of their movements left them.
fn mark_in_stock(edit tx: Tx, stocks: Map<Int, Stock>) {
  ids = stocks.keys()
  held = ids.filter(id => stocks[id].holdings.any((_, holding) => holding.quantity > 0))
  tx.execute("""
    update {access.products_to_mark()} set is_in_stock = not is_in_stock
    where id = any({ids}) and is_in_stock <> (id = any({held}))
    """)
}
