const east = 1
const west = 2
const north = 3

fn cents(amount: Amount) -> Cost { Cost { estimated: amount, current: amount, is_final: false } }
fn closed(amount: Amount) -> Cost { Cost { ..cents(amount), is_final: true } }

fn Stock.receive(edit self, quantity: Count, cost: Cost, to: Int = east) {
  _ = @apply(Movement { quantity, route: :receipt(to, cost) })
}

fn Stock.move(edit self, quantity: Count, from: Int, to: Int) -> Cost {
  @apply(Movement { quantity, route: :transfer(from, to) })
}

fn Stock.sell(edit self, quantity: Count, from: Int = east) -> Cost {
  @apply(Movement { quantity, route: :sale(from) })
}

fn Stock.listed(self) -> List<Int> { @costs().map(cost => Int(cost.current)) }

test "an arrival is averaged with what's left, and not with what has gone" {
  var stock = Stock {}
  stock.receive(10, cents(1000))
  expect stock.sell(6).current == 600
  stock.receive(4, cents(1200))
  expect stock.sell(2).current == 400
  expect stock.listed() == [1200]
}

test "small sales don't leave their cost to the units that remain" {
  var stock = Stock {}
  stock.receive(1000, cents(400))
  for _ in 0..500 { _ = stock.sell(1) }
  expect stock.listed() == [200]
}

test "the last unit takes the last cent" {
  var stock = Stock {}
  stock.receive(3, cents(100))
  expect [1, 1, 1].map(quantity => stock.sell(quantity).current) == [34, 33, 33]
  expect stock.costs() == [closed(0)]
}

test "a transfer takes its source's average into its destination's" {
  var stock = Stock {}
  stock.receive(10, cents(1000))
  stock.receive(5, cents(2000), to: west)
  expect stock.move(5, east, west).current == 500
  expect stock.sell(2, from: west).current == 500
  expect stock.sell(2).current == 200
  expect stock.sell(4) fails Shortage { warehouse_id: east, held: 3 }
}

test "a warehouse that has been emptied forgets the shipments that it held" {
  var stock = Stock {}
  stock.receive(1, cents(100))
  expect not stock.sell(1).is_final
  stock.receive(1, closed(300))
  expect stock.sell(1) == closed(300)
}

test "transfers' spare cents don't pile up, whichever side is sold" {
  kept = each(1, 50, 51, 99)
  is_source_sold = each(true, false)
  var stock = Stock {}, sold = 0
  for _ in 0..200 {
    stock.receive(100, cents(1))
    _ = stock.move(if is_source_sold { kept } else { 100 - kept }, east, west)
    sold += stock.sell(100 - kept, from: if is_source_sold { east } else { west }).current
    _ = stock.move(kept, if is_source_sold { west } else { east }, north)
  }

  expect stock.listed() == [0, 0, 2 * kept] and sold == 200 - 2 * kept
}

test "small transfers carry their cost, and leave none to the next sale" {
  var stock = Stock {}
  stock.receive(1000, cents(400))
  for _ in 0..500 { _ = stock.move(1, east, west) }
  expect stock.listed() == [200, 200]
  expect stock.sell(5).current == 2
}

test "a cent that warehouses share is listed where the most of it is, or else in the first" {
  var stock = Stock {}
  stock.receive(10, cents(1))
  _ = stock.move(5, east, west)
  expect stock.listed() == [1, 0]
  _ = stock.move(1, east, west)
  expect stock.listed() == [0, 1]
}

test "many warehouses' fractions add up, though their sum doesn't fit in an Int" {
  var stock = Stock {}
  stock.receive(100, cents(99))
  for to in 2..=100 { _ = stock.move(1, east, to) }
  expect stock.listed() == List.filled(99, 1) + [0]
}

test "a sale doesn't wait for the product's other warehouses, even if it has to be rounded" {
  var stock = Stock {}
  stock.receive(6, closed(200))
  stock.receive(2, cents(5), to: west)
  expect stock.sell(3) == closed(100)
  expect stock.sell(1) == closed(34)
  _ = stock.sell(2, from: west)
  expect stock.sell(1) == closed(33)
}
