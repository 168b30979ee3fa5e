fn cents(amount: Amount) -> Cost { Cost { estimated: amount, current: amount, is_final: false } }

test "an arrival is averaged with what's left, and not with what has gone" {
  var holding = Holding {}.after_arrival(10, cents(1000))
  expect holding.give_out(6).current == 600
  holding = holding.after_arrival(4, cents(1200))
  expect holding.give_out(2).current == 400
  expect holding.cost().current == 1200
}

test "small sales don't leave their cost to the units that remain" {
  var holding = Holding {}.after_arrival(1000, cents(400))
  for _ in 0..500 { _ = holding.give_out(1) }
  expect holding.cost().current == 200
}

test "the last unit takes the last cent" {
  var holding = Holding {}.after_arrival(3, cents(100))
  expect [1, 1, 1].map(quantity => holding.give_out(quantity).current) == [34, 33, 33]
  expect holding.cost() == no_cost
}

const east = 1
const west = 2

test "a transfer takes its source's average into its destination's" {
  var stock = Stock {}
  _ = stock.apply(Movement { quantity: 10, route: :receipt(east, cents(1000)) })
  _ = stock.apply(Movement { quantity: 5, route: :receipt(west, cents(2000)) })
  expect stock.apply(Movement { quantity: 5, route: :transfer(east, west) }).current == 500
  expect stock.apply(Movement { quantity: 2, route: :sale(west) }).current == 500
  expect stock.apply(Movement { quantity: 2, route: :sale(east) }).current == 200
  expect stock.apply(Movement { quantity: 4, route: :sale(east) }) fails Shortage {
    warehouse_id: east,
    held: 3,
  }
}

test "a warehouse that has been emptied forgets the shipments that it held" {
  var stock = Stock {}
  _ = stock.apply(Movement { quantity: 1, route: :receipt(east, cents(100)) })
  expect not stock.apply(Movement { quantity: 1, route: :sale(east) }).is_final
  closed = Cost { ..cents(300), is_final: true }
  _ = stock.apply(Movement { quantity: 1, route: :receipt(east, closed) })
  expect stock.apply(Movement { quantity: 1, route: :sale(east) }) == closed
}
