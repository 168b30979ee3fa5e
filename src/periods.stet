// A bookkeeper closes the books through a day, and gets a statement that never changes. Bills go on
// changing the costs behind it, and the next statement shows by how much.
import error
import format
import json { Json }
import sql { Row }
import time { Date }
import server/db { Page, Tx }
import server/http { Created }
import server/row
import server/row_ids { Id }
import ./access { Bookkeeper, CostReader, Manager, Periods }
import ./allocation { Kind }
import ./average { Amount, Stock }
import ./figures { Figures, Stated, ToDate }
import ./holdings
import ./inputs { Day, Paging, full_date }
import ./pricing
import ./reads
import ./turns

pub fn add_routes(edit router: http.Router<Text>) {
  turns.change(edit router, "POST /periods", close_period, :alone)
  reads.read(edit router, "GET /periods", list_periods)
  reads.query(edit router, "GET /periods/draft", show_draft)
  reads.query(edit router, "GET /periods/:id", show_period)
  reads.query(edit router, "GET /periods/:id/products", list_products)
  turns.change(edit router, "DELETE /periods/:id", reopen_period, :alone)
}

fn last_closed_day(edit tx: Tx) -> Date? {
  tx.one<Date>("select through from {access.periods()} order by through desc limit 1")
}

// Refuses a day that's in a closed period. In a change, the answer holds until the commit, since a
// period is only closed in a turn of its own.
pub fn require_open(edit tx: Tx, day: Date) {
  if last_closed_day(edit tx) is some(last) and day <= last {
    fail error.conflict("the books are closed through {full_date(last)}", code: "period_closed")
  }
}

// ## Closing

data NewPeriod is Json { through: Day }
data Statement is Row { first_day: Date?, through: Date, total: Figures, accrued_cents: Int }
data Period is Row { id: Id<Periods>, statement: Statement }
data NewRow is Row { through: Date, product_id: Int, figures: Figures }

fn close_period(bookkeeper: Bookkeeper, edit tx: Tx, new: NewPeriod) -> Created<PeriodView> {
  statement = draw_up(edit tx, new.through, (same, rows) => {
    _ = same.insert_all(access.period_rows_to_add(bookkeeper), rows)
  })

  tx.insert(access.periods_to_close(bookkeeper), statement)
  saved = tx.one<Period>("select * from {access.periods()} where through = {new.through}")
  Created(row.required(saved).view())
}

data Draft is http.Query { through: Day }

fn show_draft(_: CostReader, edit tx: Tx, wanted: Draft) -> StatementView {
  draw_up(edit tx, wanted.through, (_, _) => {}).view()
}

// The most products, or shipments, that are in memory at once.
const usual_batch_size = 1000

// Works out the next period's statement, and passes its rows to `save` in batches. The books have
// to stand still meanwhile, so `tx` is a snapshot, or has its turn alone.
fn draw_up(
  edit tx: Tx,
  through: Date,
  save: fn(edit Tx, [NewRow]) fails error.Error,
  batch_size: Int = usual_batch_size,
) -> Statement {
  inputs.require_ended("through", through)
  require_open(edit tx, through)
  last_closed = last_closed_day(edit tx)

  var total = Figures {}, after_id = 0
  loop {
    rows = rows_after(edit tx, after_id, batch_size, last_closed, through)
    after_id = rows.last()?.product_id else break
    for one in rows { total = total.plus(one.figures) }
    save(edit tx, rows.filter(one => one.figures != Figures {}))
  }

  accrued_cents = accrued_through(edit tx, through, batch_size)
  Statement { first_day: last_closed?.plus_days(1), through, total, accrued_cents }
}

// What a product had received before the period and by its end.
data Received is Row { product_id: Int, start_cents: Amount, end_cents: Amount }

// A row for each of the next `most` products, even if it's all zeros.
fn rows_after(
  edit tx: Tx,
  after_id: Int,
  most: Int,
  last_closed: Date?,
  through: Date,
) -> List<NewRow> {
  products = tx.all<Received>("""
    select next.id as product_id, received.*
    from (select id from {access.products()} where id > {after_id} order by id limit {most}) as next
      cross join lateral (
        select coalesce(sum(current_cents) filter (where day <= {last_closed}), 0)::bigint as start_cents,
          coalesce(sum(current_cents), 0)::bigint as end_cents
        from {access.movements()} cross join lateral (
          select current_cents from {access.postings()} where movement_id = movement.id limit 1) as posted
        where product_id = next.id and from_warehouse_id is null and day <= {through}) as received
    order by next.id
    """)

  ids = products.map(product => product.product_id)
  stated = stated_so_far(edit tx, ids, last_closed)
  start = to_date(edit tx, Map.of(products, one => (one.product_id, one.start_cents)), last_closed)
  end = to_date(edit tx, Map.of(products, one => (one.product_id, one.end_cents)), through)
  ids.map(id => NewRow {
    through,
    product_id: id,
    figures: Figures.of(stated[id], start[id], end[id]),
  })
}

// What each product had received by the end of a day, and what was left. Before the first period,
// there's no such day, and no stock.
fn to_date(edit tx: Tx, received: Map<Int, Amount>, day: Date?) -> Map<Int, ToDate> {
  ids = received.keys()
  last = day else return Map.of(ids, id => (id, ToDate.of(received[id], Stock())))
  var found = Map<Int, ToDate>()
  holdings.visit_stocks_on(
    edit tx,
    ids,
    last,
    (id, stock) => found[id] = ToDate.of(received[id], stock),
  )
  found
}

data ProductStated is Row { product_id: Int, stated: Stated }

// This isn't part of the join above, where a plan that was made while there were few rows would
// scan them all for each product.
fn stated_so_far(edit tx: Tx, ids: [Int], last_closed: Date?) -> Map<Int, Stated> {
  var stated = Map.of(ids, id => (id, Stated { stock_cents: 0, sold_cents: 0 }))
  for found in tx.all<ProductStated>("""
    select product_id, sum(sold_cents + late_sold_cents)::bigint as sold_cents,
      coalesce(sum(closing_cents) filter (where through = {last_closed}), 0)::bigint as stock_cents
    from {access.period_rows()} where product_id = any({ids}) group by product_id
    """) {
    stated[found.product_id] = found.stated
  }

  stated
}

// A closed shipment awaits no bill, so only the open ones are read.
fn accrued_through(edit tx: Tx, through: Date, batch_size: Int) -> Int {
  var cents = 0, after_id = 0
  loop {
    ids = tx.all<Int>("""
      select id from {access.shipments()}
      where id > {after_id} and received_on <= {through} and not is_closed order by id limit {batch_size}
      """)
    after_id = ids.last() else return cents
    for _, charges in pricing.charges_on_shipments(edit tx, ids) {
      cents += Kind.all.sum(kind => allocation.accrued(charges, kind))
    }
  }
}

// ## Reopening

// Its rows go with it, and they're all that a later statement would have known of it.
fn reopen_period(manager: Manager, edit tx: Tx, id: Int) {
  period = error.found(tx.find<Period>(access.periods(), id))
  if last_closed_day(edit tx) != period.statement.through {
    fail error.conflict("a later period has to be reopened first", code: "later_period")
  }

  tx.must_change("delete from {access.periods_to_reopen(manager)} where id = {id}")
}

// ## Reading

data StatementView { from: Date?, through: Date, total: format.Flat<Figures>, accrued_cents: Int }
StatementView is Json { writes_null = true }

fn Statement.view(self) -> StatementView {
  StatementView {
    from: @first_day,
    through: @through,
    total: format.Flat(@total),
    accrued_cents: @accrued_cents,
  }
}

data PeriodView is Json { id: Id<Periods>, statement: format.Flat<StatementView> }

fn Period.view(self) -> PeriodView {
  PeriodView { id: @id, statement: format.Flat(@statement.view()) }
}

fn list_periods(_: CostReader, paging: Paging) -> Page<PeriodView> {
  page = db.page<Period>(access.periods(), "id", paging.page())
  Page { items: page.items.map(period => period.view()), next: page.next }
}

fn show_period(_: CostReader, edit tx: Tx, id: Int) -> PeriodView {
  error.found(tx.find<Period>(access.periods(), id)).view()
}

data Product is Row { product_id: Int, sku: Text, name: Text, figures: Figures }
data ProductView is Json { product_id: Int, sku: Text, name: Text, figures: format.Flat<Figures> }

fn list_products(_: CostReader, edit tx: Tx, id: Int, paging: Paging) -> Page<ProductView> {
  through = error.found(tx.find<Period>(access.periods(), id)).statement.through
  rows: sql.Rows<Product> = """
    select period_product.*, sku, name
    from {access.period_rows()} join {access.products()} on product.id = product_id
    where through = {through}
    """
  page = tx.page<Product>(rows, "product_id", paging.page())
  items = page.items.map(product => ProductView {
    product_id: product.product_id,
    sku: product.sku,
    name: product.name,
    figures: format.Flat(product.figures),
  })

  Page { items, next: page.next }
}
