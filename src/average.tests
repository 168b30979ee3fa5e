fn cents(amount: Amount) -> Cost { Cost { estimated: amount, current: amount, is_final: false } }

test "an arrival is averaged with what's left, and not with what has gone" {
  var holding = Holding {}.after_arrival(10, cents(1000))
  expect holding.give_out(6).current == 600
  holding = holding.after_arrival(4, cents(1200))
  expect holding.give_out(2).current == 400
  expect holding.cost().current == 1200
}

test "small sales don't leave their cost to the units that remain" {
  var holding = Holding {}.after_arrival(1000, cents(400))
  for _ in 0..500 { _ = holding.give_out(1) }
  expect holding.cost().current == 200
}

test "the last unit takes the last cent" {
  var holding = Holding {}.after_arrival(3, cents(100))
  expect [1, 1, 1].map(quantity => holding.give_out(quantity).current) == [34, 33, 33]
  expect holding.cost() == no_cost
}
