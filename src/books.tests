// Compares the server with a plain model of an importer's books, which calls none of its code. The
// model keeps every entry, and works out all costs from the start, in exact fractions.
import json { Json }
import keys
import server/scenarios { Reply }
import ./fraction { Fraction, whole }
import ./scene { Goods, admin, january, with_catalog }

with scenarios, Keys, keys.KeyChecks = scene.secrets()

type Two = Int where 1 <= it <= 2  // A product, or how many warehouses further on.
type Site = Int where 1 <= it <= 3
type Day = Int where 1 <= it <= 4
type Few = Int where 1 <= it <= 7
type Kind = freight | insurance | handling
type Basis = weight | volume | value
type Form = estimate | partial | ordinary

// A Few that stands for an entry picks one of those that there are.
type Action =
  | receive(to: Site, day: Day, quantity: Few, price: Few)
  | correct(line: Few, quantity: Few, price: Few)
  | correct_arrival(shipment: Few, to: Site, day: Day)
  | transfer(product: Two, from: Site, step: Two, day: Day, quantity: Few)
  | sell(product: Two, from: Site, day: Day, quantity: Few)
  | bill(form: Form, kind: Kind, basis: Basis, size: Few, first: Few, second: Few)
  | delete_bill(Few)
  | delete_entry(Few)
  | set_closed(Few, Bool)

type Actions = List<Action> where it.size <= 16

// Warehouse 0 is the outside world. Only a receipt has a shipment, and its id is its line's.
data Entry { id: Int, day: Int, from: Int, to: Int, goods: Goods, shipment: Int = 0 }
data Bill { id: Int, form: Form, kind: Kind, basis: Basis, cents: Int, shipments: Set<Int> }

data Books {
  entries: List<Entry> = [],
  bills: List<Bill> = [],
  closed: Set<Int> = Set(),
  periods: List<Period> = [],
}

// Some units, with the shipments that went into their cost.
data Lot {
  quantity: Int = 0,
  estimated: Fraction = whole(0),
  cost: Fraction = whole(0),
  sources: Set<Int> = Set(),

  // The server keeps 18 places of a cent, so it can be a hair out once a cost has needed more.
  is_inexact: Bool = false,
}

fn Lot.part(self, quantity: Int) -> Lot {
  if quantity == 0 { return Lot {} }
  (estimated, cost) = (@estimated.times(quantity, @quantity), @cost.times(quantity, @quantity))
  fits = [estimated, cost].all(cents => cents.times(10.pow(18), 1).is_whole())
  Lot { quantity, estimated, cost, sources: @sources, is_inexact: @is_inexact or not fits }
}

fn Lot.plus(self, other: Lot) -> Lot {
  Lot {
    quantity: @quantity + other.quantity,
    estimated: @estimated.plus(other.estimated),
    cost: @cost.plus(other.cost),
    sources: @sources.union(other.sources),
    is_inexact: @is_inexact or other.is_inexact,
  }
}

// Each check of a cost is made for both of these, which are named as the reports name them.
type Column = estimated_cost_cents | cost_cents

fn Lot.by(self, column: Column) -> Fraction {
  if column == :cost_cents { @cost } else { @estimated }
}

fn Books.bills_on(self, shipment: Int, kind: Kind, form: Form) -> List<Bill> {
  @bills.filter(bill => bill.shipments.has(shipment) and bill.kind == kind and bill.form == form)
}

fn Books.has_bill(self, shipment: Int, kind: Kind, form: Form) -> Bool {
  not @bills_on(shipment, kind, form).is_empty()
}

fn Books.awaited(self, shipment: Int) -> List<Kind> {
  Kind.all.filter(kind => {
    (@has_bill(shipment, kind, :estimate) or @has_bill(shipment, kind, :partial))
      and not @has_bill(shipment, kind, :ordinary)
  })
}

fn Books.shipments(self) -> List<Int> {
  Set.of(@entries.map(entry => entry.shipment).filter(id => id != 0)).keys()
}

fn Books.lines(self, shipment: Int) -> List<Entry> {
  @entries.filter(entry => entry.shipment == shipment)
}

fn Books.may_change(self, shipment: Int) -> Bool {
  not @closed.has(shipment) and not @bills.any(bill => bill.shipments.has(shipment))
}

fn measure(goods: Goods, basis: Basis) -> Int {
  match basis {
    :weight => goods.weight_grams
    :volume => goods.volume_cm3
    :value => goods.value_cents
  }
}

// By line. Each is rounded down, and then each cent that's left goes to whichever has lost the
// most.
fn Books.shares(self, bill: Bill) -> Map<Int, Int> {
  lines = @entries.filter(entry => bill.shipments.has(entry.shipment))
  total = lines.sum(line => measure(line.goods, bill.basis))
  var shares =
    Map.of(lines, line => (line.id, bill.cents * measure(line.goods, bill.basis) / total))
  by_loss =
    lines.sorted_by(line => (-(bill.cents * measure(line.goods, bill.basis) % total), line.id))
  for line in by_loss.first_items(bill.cents - shares.values().sum()) { shares[line.id] += 1 }
  shares
}

fn Books.subtotal(self, shipment: Int, kind: Kind, form: Form) -> Int {
  @bills_on(shipment, kind, form).sum(bill => @lines(shipment).sum(line => @shares(bill)[line.id]))
}

fn Books.counts_real_bills(self, shipment: Int, kind: Kind) -> Bool {
  is_short = @subtotal(shipment, kind, :partial) < @subtotal(shipment, kind, :estimate)
  @has_bill(shipment, kind, :ordinary) or (@has_bill(shipment, kind, :partial) and not is_short)
}

fn Books.landed(self, receipt: Entry) -> Lot {
  var estimated = receipt.goods.value_cents, cost = receipt.goods.value_cents
  for bill in @bills {
    share = @shares(bill).get(receipt.id) else continue
    is_real = bill.form != :estimate
    if not is_real { estimated += share }
    if is_real == @counts_real_bills(receipt.shipment, bill.kind) { cost += share }
  }

  Lot {
    quantity: receipt.goods.quantity,
    estimated: whole(estimated),
    cost: whole(cost),
    sources: Set.of([receipt.shipment]),
  }
}

// What one entry moved, and what all of its product's warehouses held afterward.
data Step { entry: Entry, moved: Lot, stock: Map<Int, Lot>, is_inexact: Bool }

fn Step.total(self) -> Lot {
  var total = Lot {}
  for _, lot in @stock { total = total.plus(lot) }
  total
}

// One product's entries, in order. It's none if a warehouse goes short.
fn Books.steps(self, product: Int) -> List<Step>? {
  var steps = List<Step>(), stock = Map<Int, Lot>(), is_inexact = false
  for entry in @entries.filter(one => one.goods.product_id == product).sorted_by(one => one.day) {
    quantity = entry.goods.quantity
    held = stock.get(entry.from) else Lot {}
    if entry.from != 0 and held.quantity < quantity { return none }
    moved = if entry.from == 0 { @landed(entry) } else { held.part(quantity) }
    if entry.from != 0 { stock[entry.from] = held.part(held.quantity - quantity) }
    if entry.to != 0 {
      stock[entry.to] = (stock.get(entry.to) else Lot {}).plus(moved)
    }

    is_inexact = is_inexact or moved.is_inexact
    steps.push(Step { entry, moved, stock, is_inexact })
  }

  steps
}

// Takes on `wanted` if the model allows it, and expects the server to have decided the same.
fn Books.settle(edit self, take wanted: Books, is_allowed: Bool, reply: Reply) {
  is_taken = is_allowed and [1, 2].all(product => wanted.steps(product) is not none)
  expect if is_taken { reply.status() is 200 | 201 | 204 } else { reply.status() == 409 }
  if is_taken { self = wanted }
}

fn id_of(reply: Reply) -> Int {
  if reply.status() == 201 { reply.int_at("id") } else { 0 }
}

const revenue_cents = 20_000  // Of each sale.

fn Books.act(edit self, action: Action, serial: Int) {
  var wanted = copy self
  shipments = @shipments()
  match action {
    :receive(to, day, quantity, price) => {
      lines = [
        Goods { quantity, value_cents: price * 10_007, weight_grams: 90 * price, volume_cm3: 11 },
        Goods { product_id: 2, quantity: 9, value_cents: 30_011, weight_grams: 7, volume_cm3: 50 },
      ]
      reply = scene.log_shipment("S-{serial}", lines, to, january(day))
      if not @is_open(day) { return @settle(wanted, false, reply) }
      shipment = scene.added(reply)
      saved = admin().get("/shipments/{shipment}")
      for at, goods in lines {
        @entries.push(Entry {
          id: saved.int_at("lines.{at}.id"),
          day,
          from: 0,
          to,
          goods,
          shipment,
        })
      }
    }
    :correct(pick, quantity, price) => if not shipments.is_empty() {
      receipts = @entries.filter(entry => entry.from == 0)
      line = receipts[receipts.size - 1 - pick % receipts.size]
      goods = Goods {
        ..line.goods,
        quantity,
        value_cents: price,
        weight_grams: 8 - price,
        volume_cm3: pick,
      }

      for edit entry in wanted.entries {
        if entry == line { entry.goods = goods }
      }

      is_allowed = @is_open(line.day) and @may_change(line.shipment)
      @settle(wanted, is_allowed, scene.correct(line.shipment, line.id, goods))
    }
    :correct_arrival(pick, to, day) => if not shipments.is_empty() {
      id = shipments[pick % shipments.size]
      for edit entry in wanted.entries {
        if entry.shipment == id { entry = Entry { ..entry, day, to } }
      }

      is_allowed = @is_open(@lines(id)[0].day) and @is_open(day) and not @closed.has(id)
      @settle(wanted, is_allowed, scene.correct_arrival(id, january(day), to))
    }
    :transfer(product_id, from, step, day, quantity) => {
      to = (from - 1 + step) % 3 + 1
      reply = scene.transfer(quantity, from, to, january(day), product_id)
      goods = Goods { product_id, quantity, value_cents: 0 }
      wanted.entries.push(Entry { id: id_of(reply), day, from, to, goods })
      @settle(wanted, @is_open(day), reply)
    }
    :sell(product_id, from, day, quantity) => {
      reply = scene.sell(quantity, revenue_cents, from, january(day), product_id)
      goods = Goods { product_id, quantity, value_cents: 0 }
      wanted.entries.push(Entry { id: id_of(reply), day, from, to: 0, goods })
      @settle(wanted, @is_open(day), reply)
    }
    :bill(form, kind, basis, size, first, second) => if not shipments.is_empty() {
      ids = Set.of([first, second].map(pick => shipments[pick % shipments.size]))
      cents = size * 9_973
      reply = scene.attach(scene.Bill {
        is_estimate: form == :estimate,
        is_partial: if form == :partial { true } else { none },
        kind: kind.name,
        basis: basis.name,
        amount_cents: cents,
        reference: "F-{serial}",
        shipment_ids: ids.keys(),
      })

      wanted.bills.push(Bill { id: id_of(reply), form, kind, basis, cents, shipments: ids })
      has_kind = ids.any(id => @has_bill(id, kind, :estimate) or @has_bill(id, kind, :ordinary))
      @settle(wanted, not @closed.has_any(ids) and not (form == :estimate and has_kind), reply)
    }
    :delete_bill(pick) => if not @bills.is_empty() {
      bill = wanted.bills.remove(pick % @bills.size)
      @settle(wanted, not @closed.has_any(bill.shipments), admin().delete("/bills/{bill.id}"))
    }
    :delete_entry(pick) => if not @entries.is_empty() {
      entry = @entries[@entries.size - 1 - pick % @entries.size]
      wanted.entries.retain(other => {
        if entry.from == 0 { other.shipment != entry.shipment } else { other != entry }
      })

      route = if entry.from == 0 {
        "shipments"
      } else if entry.to == 0 {
        "sales"
      } else {
        "transfers"
      }

      reply = admin().delete("/{route}/{if entry.from == 0 { entry.shipment } else { entry.id }}")
      @settle(wanted, @is_open(entry.day) and @may_change(entry.shipment), reply)
    }
    :set_closed(pick, is_closed) => if not shipments.is_empty() {
      id = shipments[pick % shipments.size]
      if is_closed { wanted.closed.add(id) } else { wanted.closed.retain(other => other != id) }
      is_waiting = not @awaited(id).is_empty()
      reply = admin().post("/shipments/{id}/{if is_closed { "close" } else { "reopen" }}", "")
      @settle(wanted, not (is_closed and is_waiting), reply)
    }
  }
}

// ## Comparing

data Row is Json {
  id: Int = 0,
  line_id: Int = 0,
  product_id: Int = 0,
  warehouse_id: Int = 0,
  quantity: Int = 0,
  cents: Int = 0,
  estimated_cost_cents: Int = 0,
  cost_cents: Int = 0,
  is_final: Bool = false,
  final_margin_cents: Int? = none,
}

fn Row.by(self, column: Column) -> Int {
  if column == :cost_cents { @cost_cents } else { @estimated_cost_cents }
}

fn report(path: Str) -> List<Row> {
  json.parse(admin().get(path).body).at("items").decode<List<Row>>()
}

// What the product's receipts cost, less what the server says that its sales did.
fn cents_left(steps: [Step], sales: Map<Int, Row>, column: Column) -> Int {
  steps.filter(step => step.entry.from == 0).sum(step => step.moved.by(column).floor())
    - steps.filter(step => step.entry.to == 0).sum(step => sales[step.entry.id].by(column))
}

// Is `gap` under a cent? It can be just one, where the server was a hair under a whole number.
fn Step.is_under_a_cent(self, gap: Fraction) -> Bool {
  gap.floor() < 1 or (@is_inexact and gap == whole(1))
}

// The sale is the last of `steps`. It leaves the stock at its exact cost, rounded down.
fn Books.expect_sale(self, steps: [Step], sales: Map<Int, Row>) {
  step = steps[steps.size - 1]
  (row, left) = (sales[step.entry.id], step.total())
  expect row.quantity == step.moved.quantity and row.warehouse_id == step.entry.from
  for column in Column.all {
    gap = left.by(column).minus(whole(cents_left(steps, sales, column)))
    expect gap.floor() >= 0 and step.is_under_a_cent(gap)
  }

  expect (row.final_margin_cents is not none) == @closed.has_all(step.moved.sources)
}

// `rows` are the product's stock after `steps`.
fn Books.expect_stock(self, steps: [Step], sales: Map<Int, Row>, rows: [Row]) {
  step = steps.last() else {
    expect rows.is_empty()
    return
  }

  expect rows.size == step.stock.count((_, lot) => lot.quantity > 0)
  for row in rows {
    lot = step.stock[row.warehouse_id]
    expect row.quantity == lot.quantity and row.is_final == @closed.has_all(lot.sources)
  }

  for column in Column.all {
    expect rows.sum(row => row.by(column)) == cents_left(steps, sales, column)

    // The spare cents went to those that had lost the most, the earliest first.
    losses = rows.map(row => step.stock[row.warehouse_id].by(column).minus(whole(row.by(column))))
    for at, loss in losses {
      expect step.is_under_a_cent(loss) and whole(0).minus(loss).floor() < 1
      for later in losses[at + 1..] {
        expect step.is_under_a_cent(loss.minus(later)) and loss.minus(later).floor() >= -1
      }
    }
  }
}

// Compares the sales, and the stock at the end of `day`.
fn Books.expect_same(self, day: Day = 4) {
  sales = Map.of(report("/margins/sales"), row => (row.id, row))
  stock = report(if day == 4 { "/stock/costs" } else { "/stock/costs?on={january(day)}" })
  totals = report("/margins/products")
  expect sales.size == @entries.count(entry => entry.to == 0)
  for product in 1..=2 {
    steps = @steps(product) else panic("the model only takes entries that leave no warehouse short")
    for at, step in steps {
      if step.entry.to == 0 { @expect_sale(steps[..=at], sales) }
    }

    so_far = steps.filter(step => step.entry.day <= day)
    @expect_stock(so_far, sales, stock.filter(row => row.product_id == product))

    sold = sales.values().filter(row => row.product_id == product)
    total = totals.first_where(row => row.product_id == product) else Row { final_margin_cents: 0 }
    expect Column.all.all(column => total.by(column) == sold.sum(row => row.by(column)))
    expect (total.final_margin_cents is none) == sold.any(row => row.final_margin_cents is none)
  }
}

fn Books.expect_same_shares(self, bill: Bill) {
  expect Map.of(report("/bills/{bill.id}/shares"), row => (row.line_id, row.cents)) == @shares(bill)
}

data Costs is Json { awaited_bills: List<Kind>, lines: List<Row> }

fn costs_of(shipment: Int) -> Costs {
  json.decode<Costs>(admin().get("/shipments/{shipment}/costs").body)
}

fn total_cost_of(shipment: Int) -> Int { costs_of(shipment).lines.sum(line => line.cost_cents) }

// Compares what each shipment costs and awaits, and where each estimate is replaced.
fn Books.expect_same_billing(self) {
  for id in @shipments() {
    costs = costs_of(id)
    expect Set.of(costs.awaited_bills) == Set.of(@awaited(id))
    expect costs.lines.map(line => whole(line.cost_cents))
      == @lines(id).map(line => @landed(line).cost)
  }

  for bill in @bills {
    shown = admin().get("/bills/{bill.id}")
    for at, id in bill.shipments.keys().sorted() {
      is_replaced = bill.form == :estimate and @counts_real_bills(id, bill.kind)
      expect shown.json_at("shipments.{at}.is_replaced") == "{is_replaced}"
    }
  }
}

// A final sale at one time, as the server and the model had it.
data Final { row: Row, step: Step }

fn Books.final_sales(self) -> Map<Int, Final> {
  steps = [1, 2].flat_map(product => @steps(product) else panic("no warehouse is short"))
  sales = Map.of(steps.filter(step => step.entry.to == 0), step => (step.entry.id, step))
  Map.of(
    report("/margins/sales?is_final=true"),
    row => (row.id, Final { row, step: sales[row.id] }),
  )
}

// Its cost may have moved by a cent, but only if it's rounded, with stock whose cost has changed.
fn Final.expect_kept(self, was: Final) {
  expect @row.final_margin_cents == revenue_cents - @row.cost_cents
  for column in Column.all {
    is_rounded = @step.moved.is_inexact or not @step.moved.by(column).is_whole()
    may_move = is_rounded and @step.total().by(column) != was.step.total().by(column)
    expect (@row.by(column) - was.row.by(column)).abs() <= if may_move { 1 } else { 0 }
  }
}

// With these first, few of the generated actions are refused for want of something to act on.
const opening: List<Action> = [
  :receive(1, 1, 7, 3),
  :receive(2, 2, 6, 5),
  :receive(3, 1, 7, 2),
  :bill(:estimate, :freight, :weight, 4, 1, 3),
  :transfer(1, 1, 1, 2, 3),
  :sell(1, 2, 3, 4),
]

fn check(actions: [Action]) {
  with_catalog(() => {
    _ = scene.added(admin().post("/warehouses", `{"name":"North"}`))
    var books = Books {}, finals = List<Final>()
    for serial, action in opening + actions {
      // Whatever the model says, a partial bill lowers no shipment's total cost.
      watched = if action is :bill(:partial, ..) { books.shipments() } else { [] }
      totals = Map.of(watched, id => (id, total_cost_of(id)))
      books.act(action, serial)
      expect totals.all((id, was) => total_cost_of(id) >= was)

      if serial >= opening.size - 1 { books.expect_same() }
      if action is :bill(..) | :delete_bill(_) | :correct_arrival(..) {
        books.expect_same_billing()
      }

      // Through any run of bills and closings, a final sale is held to each cost that it has had.
      if action is not (:bill(..) | :delete_bill(_) | :set_closed(_, true)) { finals.clear() }
      still = books.final_sales()
      for was in finals { still[was.row.id].expect_kept(was) }
      finals.extend(still.values())
    }

    for day in 1..4 { books.expect_same(day) }
    for bill in books.bills { books.expect_same_shares(bill) }
  })
}

test "the server agrees with the model, and accounts for every cent" (actions: Actions) {
  set_time_limit(5m)
  check(actions)
}

// These are all for freight, so that estimates, partial bills and ordinary ones often meet.
type Billing =
  | partial(Basis, size: Few, first: Few, second: Few)
  | bill(Form, Basis, size: Few, shipment: Few)
  | delete_bill(Few)
  | set_closed(Few, Bool)

type Billings = List<Billing> where it.size <= 12

test "it agrees while one kind's bills come and go, in any order" (billings: Billings) {
  set_time_limit(5m)
  check(billings.map(billing => match billing {
    :partial(basis, size, first, second) =>
      Action.bill(:partial, :freight, basis, size, first, second)
    :bill(form, basis, size, pick) => Action.bill(form, :freight, basis, size, pick, pick)
    :delete_bill(pick) => Action.delete_bill(pick)
    :set_closed(pick, is_closed) => Action.set_closed(pick, is_closed)
  }))
}

// The first bill is under the estimate on each shipment, but over it on the second product's lines.
test "it agrees when a backdated entry replays just one line of a partly billed shipment" {
  check([
    :bill(:partial, :freight, :volume, 1, 1, 3),
    :sell(2, 3, 1, 2),
    :bill(:partial, :freight, :volume, 2, 1, 1),
    :sell(1, 3, 1, 2),
    :delete_bill(1),
  ])
}

// Generated actions seldom get this far, since a shipment has to be billed before it's closed.
test "it agrees while bills come for one warehouse, after another's shipments have closed" {
  check([
    :correct(1, 6, 1),
    :bill(:ordinary, :insurance, :volume, 1, 2, 2),
    :set_closed(2, true),
    :sell(1, 3, 1, 2),
    :sell(2, 3, 3, 2),
    :sell(1, 1, 3, 1),
    :sell(1, 3, 4, 1),
    :bill(:ordinary, :freight, :value, 5, 1, 3),
    :set_closed(3, true),
    :transfer(1, 3, 1, 4, 1),
    :bill(:ordinary, :handling, :volume, 2, 1, 1),
    :delete_bill(3),
    :set_closed(1, true),
  ])
}

// The third correction would leave a warehouse short, and the last is of a closed shipment.
test "it agrees while billed shipments move among the days and the warehouses" {
  check([
    :bill(:partial, :freight, :volume, 1, 1, 3),
    :correct_arrival(2, 2, 3),
    :correct_arrival(1, 1, 1),
    :correct_arrival(2, 2, 4),
    :sell(2, 1, 1, 7),
    :correct_arrival(3, 3, 4),
    :bill(:ordinary, :freight, :value, 5, 1, 1),
    :set_closed(1, true),
    :correct_arrival(3, 1, 2),
    :correct_arrival(1, 1, 2),
  ])
}

// ## Periods

data Figures is Json {
  opening_cents: Int = 0,
  late_stock_cents: Int = 0,
  late_sold_cents: Int = 0,
  received_cents: Int = 0,
  sold_cents: Int = 0,
  closing_cents: Int = 0,
}

fn Figures.all(self) -> List<Int> {
  [
    @opening_cents,
    @late_stock_cents,
    @late_sold_cents,
    @received_cents,
    @sold_cents,
    @closing_cents,
  ]
}

// One product's figures, and what all of its sales up to the period's end cost at the closing.
data Stated { figures: Figures = Figures {}, sales_cents: Int = 0 }
data Period { id: Int, through: Day, products: Map<Int, Stated>, statement: Text }

fn Books.last_closed_day(self) -> Int { @periods.last()?.through else 0 }
fn Books.is_open(self, day: Int) -> Bool { day > @last_closed_day() }

// The costs of sales and stock are the server's, which `expect_same` has compared with the model's.
fn Books.stated(self, product: Int, through: Day) -> Stated {
  sales = Map.of(report("/margins/sales"), row => (row.id, row.cost_cents))
  var earlier_sales = 0, sold_cents = 0, received_cents = 0
  for entry in @entries.filter(one => one.goods.product_id == product and one.day <= through) {
    match (@is_open(entry.day), entry.from, entry.to) {
      (true, 0, _) => received_cents += @landed(entry).cost.floor()
      (true, _, 0) => sold_cents += sales[entry.id]
      (false, _, 0) => earlier_sales += sales[entry.id]
      else => {}
    }
  }

  last = @periods.last().map(period => period.products[product]) else Stated {}
  opening_stock = @periods.last().map(period => stock_cost(product, period.through)) else 0
  figures = Figures {
    opening_cents: last.figures.closing_cents,
    late_stock_cents: opening_stock - last.figures.closing_cents,
    late_sold_cents: earlier_sales - last.sales_cents,
    received_cents,
    sold_cents,
    closing_cents: stock_cost(product, through),
  }

  Stated { figures, sales_cents: earlier_sales + sold_cents }
}

fn stock_cost(product: Int, day: Day) -> Int {
  report("/stock/costs?product_id={product}&on={january(day)}").sum(row => row.cost_cents)
}

fn Books.accrued(self, through: Day) -> Int {
  @shipments().filter(id => @lines(id)[0].day <= through).sum(id => {
    Kind.all
      .filter(kind => not @counts_real_bills(id, kind))
      .sum(kind => @subtotal(id, kind, :estimate) - @subtotal(id, kind, :partial))
  })
}

fn Books.close_period(edit self, through: Day) {
  reply = scene.close_through(january(through))
  if not @is_open(through) {
    expect reply.status() == 409
    return
  }

  products = Map.of([1, 2], product => (product, @stated(product, through)))
  for at, total in json.decode<Figures>(reply.body).all() {
    expect total == products.values().sum(stated => stated.figures.all()[at])
  }

  expect reply.int_at("accrued_cents") == @accrued(through)
  @periods.push(Period { id: scene.added(reply), through, products, statement: reply.body })

  // No cost has been posted twice, or missed.
  for product, stated in products {
    rows = @periods.filter_map(period => rows_of(period.id).get(product))
    expect rows.sum(row => row.sold_cents + row.late_sold_cents) == stated.sales_cents
  }
}

fn Books.reopen_period(edit self, pick: Few) {
  if @periods.is_empty() { return }
  at = pick % @periods.size
  is_latest = at == @periods.size - 1
  expect admin().delete("/periods/{@periods[at].id}").status() == if is_latest { 204 } else { 409 }
  if is_latest { @periods.truncate(at) }
}

fn rows_of(period_id: Int) -> Map<Int, Figures> {
  page = json.parse(admin().get("/periods/{period_id}/products").body)
  var rows = Map<Int, Figures>()
  for row in page.at("items").items() { rows[row.at("product_id").int()] = row.decode<Figures>() }
  rows
}

fn Books.expect_same_periods(self) {
  statements = @periods.map(period => period.statement).join(",")
  expect admin().get("/periods").json_at("items") == "[{statements}]"
  for period in @periods {
    var rows = Map.of([1, 2], product => (product, period.products[product].figures))
    rows.retain((_, figures) => figures != Figures {})
    expect rows_of(period.id) == rows
  }
}

// Some work, perhaps after a reopening, and then a closing that's a day or two past the last.
data Month { reopened: Few?, actions: FewActions, days: Two }
type FewActions = List<Action> where it.size <= 5
type Months = List<Month> where it.size <= 4

fn check_months(months: [Month]) {
  with_catalog(() => {
    _ = scene.added(admin().post("/warehouses", `{"name":"North"}`))
    var books = Books {}
    for serial, action in opening { books.act(action, serial) }
    for number, month in months {
      if month.reopened is some(pick) { books.reopen_period(pick) }
      for at, action in month.actions { books.act(action, 100 * (number + 1) + at) }
      books.expect_same()
      books.close_period(min(books.last_closed_day() + month.days, 4))
      books.expect_same_periods()
    }
  })
}

test "it agrees on each period's statement, which then stands still" (months: Months) {
  set_time_limit(5m)
  check_months(months)
}

test "it agrees when a shipment is moved into a period before its closing, and past one" {
  work: List<List<Action>> = [
    [:correct_arrival(1, 2, 1), :correct_arrival(2, 3, 3), :sell(2, 1, 1, 7)],
    [:correct_arrival(1, 2, 2), :correct_arrival(2, 1, 1), :correct_arrival(2, 2, 2)],
    [:bill(:ordinary, :freight, :weight, 1, 3, 3)],
  ]
  check_months(work.map(actions => Month { reopened: none, actions, days: 1 }))
}

test "it agrees when bills raise and lower the same sales over four periods" {
  work: List<List<Action>> = [
    [:sell(1, 3, 1, 2), :sell(2, 1, 1, 7), :bill(:partial, :freight, :volume, 1, 1, 3)],
    [:bill(:ordinary, :handling, :value, 5, 1, 2), :sell(2, 2, 2, 1), :sell(1, 1, 1, 1)],
    [:delete_bill(2), :receive(1, 3, 5, 1)],
    [:bill(:ordinary, :freight, :weight, 1, 3, 3), :sell(2, 1, 4, 3)],
  ]
  check_months(work.map(actions => Month { reopened: none, actions, days: 1 }))
}
