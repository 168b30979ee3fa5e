// Compares the server with a plain model of an importer's books, which calls none of its code. The
// model keeps every entry, and works out all costs from the start, in fractions of a cent.
import json
import keys
import server/scenarios { Reply }
import ./scene { Goods, admin, with_catalog }

with scenarios, Keys, keys.KeyChecks = scene.secrets()

type Two = Int where 1 <= it <= 2  // A warehouse or a product.
type Day = Int where 1 <= it <= 4
type Few = Int where 1 <= it <= 7
type Kind = freight | handling
type Basis = weight | volume | value

// A Few that stands for an entry picks one of those that there are.
type Action =
  | receive(to: Two, day: Day, quantity: Few, price: Few)
  | transfer(product: Two, from: Two, day: Day, quantity: Few)
  | sell(product: Two, from: Two, day: Day, quantity: Few)
  | bill(is_estimate: Bool, kind: Kind, basis: Basis, size: Few, first: Few, second: Few)
  | delete_bill(Few)
  | delete_entry(Few)
  | set_closed(Few, Bool)

type Actions = List<Action> where it.size <= 16

// Warehouse 0 is the outside world. Only a receipt has a shipment.
data Entry { id: Int, day: Int, from: Int, to: Int, goods: Goods, shipment: Int = 0 }
data Bill { id: Int, is_estimate: Bool, kind: Kind, basis: Basis, cents: Int, shipments: Set<Int> }
data Books { entries: List<Entry> = [], bills: List<Bill> = [], closed: Set<Int> = Set() }

// Some units, with the shipments that went into their cost.
data Lot { quantity: Int = 0, estimated: F64 = 0.0, cost: F64 = 0.0, sources: Set<Int> = Set() }

fn Books.has_bill(self, shipment: Int, kind: Kind, is_estimate: Bool) -> Bool {
  @bills.any(bill => {
    bill.shipments.has(shipment) and bill.kind == kind and bill.is_estimate == is_estimate
  })
}

fn measure(goods: Goods, basis: Basis) -> Int {
  match basis {
    :weight => goods.weight_grams
    :volume => goods.volume_cm3
    :value => goods.value_cents
  }
}

fn Books.landed(self, receipt: Entry) -> Lot {
  value = F64(receipt.goods.value_cents)
  var lot = Lot { quantity: receipt.goods.quantity, estimated: value, cost: value }
  lot.sources.add(receipt.shipment)
  for bill in @bills {
    if not bill.shipments.has(receipt.shipment) { continue }
    covered = @entries.filter(entry => bill.shipments.has(entry.shipment))
    whole = covered.sum(entry => measure(entry.goods, bill.basis))
    share = F64(bill.cents) * F64(measure(receipt.goods, bill.basis)) / F64(whole)
    if bill.is_estimate { lot.estimated += share }
    if not (bill.is_estimate and @has_bill(receipt.shipment, bill.kind, false)) {
      lot.cost += share
    }
  }

  lot
}

// Stock is by product and warehouse, and sales by id.
data Outcome { stock: Map<(Int, Int), Lot> = Map(), sales: Map<Int, Lot> = Map() }

// Returns none if a warehouse goes short.
fn Books.outcome(self) -> Outcome? {
  var outcome = Outcome {}
  for entry in @entries.sorted_by(entry => entry.day) {
    (product, quantity) = (entry.goods.product_id, entry.goods.quantity)
    var moved = @landed(entry)
    if entry.from != 0 {
      edit held = outcome.stock.get_or_insert((product, entry.from), Lot {})
      if held.quantity < quantity { return none }
      part = F64(quantity) / F64(held.quantity)
      moved = Lot {
        ..copy held,
        quantity,
        estimated: held.estimated * part,
        cost: held.cost * part,
      }

      held.quantity -= quantity
      held.estimated -= moved.estimated
      held.cost -= moved.cost
      if held.quantity == 0 { held = Lot {} }
    }

    if entry.to == 0 {
      outcome.sales[entry.id] = moved
      continue
    }

    edit held = outcome.stock.get_or_insert((product, entry.to), Lot {})
    held.quantity += quantity
    held.estimated += moved.estimated
    held.cost += moved.cost
    held.sources.add_all(moved.sources)
  }

  outcome
}

// Takes on `wanted` if the model allows it, and expects the server to have decided the same.
fn Books.settle(edit self, take wanted: Books, is_allowed: Bool, reply: Reply) {
  is_taken = is_allowed and wanted.outcome() is not none
  expect if is_taken { reply.status() is 201 | 204 } else { reply.status() == 409 }
  if is_taken { self = wanted }
}

fn id_of(reply: Reply) -> Int {
  if reply.status() == 201 { reply.int_at("id") } else { 0 }
}

fn Books.act(edit self, action: Action, serial: Int) {
  var wanted = copy self
  shipments = Set.of(@entries.map(entry => entry.shipment).filter(id => id != 0)).keys()
  match action {
    :receive(to, day, quantity, price) => {
      lines = [
        Goods { quantity, value_cents: price * 10_007, weight_grams: 90 * price, volume_cm3: 11 },
        Goods { product_id: 2, quantity: 9, value_cents: 30_011, weight_grams: 7, volume_cm3: 50 },
      ]
      shipment = scene.receive("S-{serial}", lines, to, day)
      for goods in lines {
        @entries.push(Entry { id: 0, day, from: 0, to, goods, shipment })
      }
    }
    :transfer(product_id, from, day, quantity) => {
      reply = scene.transfer(quantity, from, 3 - from, day, product_id)
      goods = Goods { product_id, quantity, value_cents: 0 }
      wanted.entries.push(Entry { id: id_of(reply), day, from, to: 3 - from, goods })
      @settle(wanted, true, reply)
    }
    :sell(product_id, from, day, quantity) => {
      reply = scene.sell(quantity, 20_000, from, day, product_id)
      goods = Goods { product_id, quantity, value_cents: 0 }
      wanted.entries.push(Entry { id: id_of(reply), day, from, to: 0, goods })
      @settle(wanted, true, reply)
    }
    :bill(is_estimate, kind, basis, size, first, second) => if not shipments.is_empty() {
      ids = Set.of([first, second].map(pick => shipments[pick % shipments.size]))
      cents = size * 9_973
      reply = scene.attach(scene.Bill {
        is_estimate,
        kind: kind.name,
        basis: basis.name,
        amount_cents: cents,
        reference: "F-{serial}",
        shipment_ids: ids.keys(),
      })

      wanted.bills.push(Bill { id: id_of(reply), is_estimate, kind, basis, cents, shipments: ids })
      has_kind = ids.any(id => @has_bill(id, kind, true) or @has_bill(id, kind, false))
      @settle(wanted, not @closed.has_any(ids) and not (is_estimate and has_kind), reply)
    }
    :delete_bill(pick) => if not @bills.is_empty() {
      bill = wanted.bills.remove(pick % @bills.size)
      @settle(wanted, not @closed.has_any(bill.shipments), admin().delete("/bills/{bill.id}"))
    }
    :delete_entry(pick) => if not @entries.is_empty() {
      entry = @entries[@entries.size - 1 - pick % @entries.size]
      wanted.entries.retain(other => (other.id, other.shipment) != (entry.id, entry.shipment))
      route = if entry.from == 0 {
        "shipments"
      } else if entry.to == 0 {
        "sales"
      } else {
        "transfers"
      }

      is_billed = @bills.any(bill => bill.shipments.has(entry.shipment))
      reply = admin().delete("/{route}/{entry.id + entry.shipment}")
      @settle(wanted, not is_billed and not @closed.has(entry.shipment), reply)
    }
    :set_closed(pick, is_closed) => if not shipments.is_empty() {
      id = shipments[pick % shipments.size]
      if is_closed { wanted.closed.add(id) } else { wanted.closed.retain(other => other != id) }
      is_waiting =
        Kind.all.any(kind => @has_bill(id, kind, true) and not @has_bill(id, kind, false))
      reply = admin().post("/shipments/{id}/{if is_closed { "close" } else { "reopen" }}", "")
      @settle(wanted, not (is_closed and is_waiting), reply)
    }
  }
}

// Each share and each movement rounds by less than a cent, and the amounts here are in thousands.
fn Books.expect_near(self, row: json.Node, lot: Lot) {
  rounding = F64(2 * @bills.size * 2 + @entries.size)
  expect row.at("quantity").int() == lot.quantity
  expect (F64(row.at("estimated_cost_cents").int()) - lot.estimated).abs() <= rounding
  expect (F64(row.at("cost_cents").int()) - lot.cost).abs() <= rounding
}

// The goods, the real bills, and the parts of estimates that the model says still count.
fn Books.total_cents(self) -> Int {
  var total = @entries.sum(entry => entry.goods.value_cents)
  for bill in @bills {
    total += bill.cents
    replaced = bill.shipments.filter(id => bill.is_estimate and @has_bill(id, bill.kind, false))
    if replaced.is_empty() { continue }
    parts = json.parse(admin().get("/bills/{bill.id}").body)
    for part in parts.at("shipments").items() {
      if replaced.has(part.at("shipment_id").int()) { total -= part.at("cents").int() }
    }
  }

  total
}

fn Books.expect_same(self) {
  outcome = @outcome() else panic("the model only takes entries that leave no warehouse short")
  stock = json.parse(admin().get("/stock/costs").body)
  sales = json.parse(admin().get("/margins/sales").body)
  var cents = 0, rows = 0
  for row in stock.at("items").items() {
    lot = outcome.stock[(row.at("product_id").int(), row.at("warehouse_id").int())]
    @expect_near(row, lot)
    expect row.at("is_final").bool() == @closed.has_all(lot.sources)
    cents += row.at("cost_cents").int()
    rows += 1
  }

  for row in sales.at("items").items() {
    lot = outcome.sales[row.at("id").int()]
    @expect_near(row, lot)
    expect (row.at("final_margin_cents").opt_int() is not none) == @closed.has_all(lot.sources)
    cents += row.at("cost_cents").int()
    rows += 1
  }

  expect rows == outcome.stock.count((_, lot) => lot.quantity > 0) + outcome.sales.size
  expect cents == @total_cents()
}

// With these first, few of the generated actions are refused for want of something to act on.
const opening: List<Action> = [
  :receive(1, 1, 7, 3),
  :receive(2, 2, 6, 5),
  :bill(true, :freight, :weight, 4, 1, 2),
  :transfer(1, 1, 2, 3),
  :sell(1, 2, 3, 4),
]

test "the server agrees with the model, and accounts for every cent" (actions: Actions) {
  set_time_limit(5m)
  with_catalog(() => {
    var books = Books {}
    for serial, action in opening + actions {
      books.act(action, serial)
      if serial >= opening.size - 1 { books.expect_same() }
    }
  })
}
