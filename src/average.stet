// The running average cost of one product in each warehouse. Nothing here reads or saves anything.

pub type Amount = Int where 0 <= it
pub type Count = Int where 0 <= it

// What some units cost, in cents, worked out in two ways.
pub data Cost {
  estimated: Amount,  // The goods and the estimates, with no real bills.
  current: Amount,    // The goods, the real bills, and the estimates that those haven't replaced.
  is_final: Bool,     // Every shipment that went into this cost has had all of its bills.
}

const no_cost = Cost { estimated: 0, current: 0, is_final: true }

// What one warehouse holds of one product. The average is kept as an exact fraction, `pooled` over
// `pooled_quantity`, which only an arrival changes. If it were worked out again from the cents left
// after each sale, the rounding of many small sales would pile up on the units that remain.
pub data Holding { quantity: Count = 0, pooled_quantity: Count = 0, pooled: Cost = no_cost }
  where quantity <= pooled_quantity

// The cents that `part` units out of `whole` carry, rounded down.
spec fn portion(cents: Int, part: Int, whole: Int) -> Int {
  if part <= 0 or whole <= 0 { 0 } else { cents * part / whole }
}

spec fn Holding.estimated(self) -> Int { portion(@pooled.estimated, @quantity, @pooled_quantity) }
spec fn Holding.current(self) -> Int { portion(@pooled.current, @quantity, @pooled_quantity) }
spec fn Holding.is_final(self) -> Bool { @quantity == 0 or @pooled.is_final }

fn Holding.remaining_part(self, cents: Amount) -> Amount {
  require @quantity > 0
  claim result == portion(cents, @quantity, @pooled_quantity)

  cents.mul_div(@quantity, @pooled_quantity, :floor) else never
}

// The cost of the units that are in the warehouse.
pub fn Holding.cost(self) -> Cost {
  claim result.estimated == @estimated() and result.current == @current()
  claim result.is_final == @is_final()

  // They never carry more than their own part of the pool, not even by a fraction of a cent.
  claim result.estimated * @pooled_quantity <= @pooled.estimated * @quantity
  claim result.current * @pooled_quantity <= @pooled.current * @quantity

  if @quantity == 0 { return no_cost }
  Cost {
    estimated: @remaining_part(@pooled.estimated),
    current: @remaining_part(@pooled.current),
    is_final: @pooled.is_final,
  }
}

pub fn Holding.after_arrival(self, quantity: Count, cost: Cost) -> Holding {
  require quantity > 0
  claim result.quantity == @quantity + quantity and result.pooled_quantity == result.quantity
  claim result.estimated() == @estimated() + cost.estimated
  claim result.current() == @current() + cost.current
  claim result.is_final() == (@is_final() and cost.is_final)

  held = @cost()
  pooled = Cost {
    estimated: held.estimated + cost.estimated,
    current: held.current + cost.current,
    is_final: held.is_final and cost.is_final,
  }

  Holding { quantity: @quantity + quantity, pooled_quantity: @quantity + quantity, pooled }
}

// Is `cents` less than a cent away from the exact cost of `part` units out of `whole`?
spec fn is_at_average(cents: Int, pooled: Int, part: Int, whole: Int) -> Bool {
  (cents - 1) * whole < pooled * part < (cents + 1) * whole
}

// Takes units out, and returns their cost.
pub fn Holding.give_out(edit self, quantity: Count) -> Cost {
  require 0 < quantity <= @quantity
  claim @quantity == old @quantity - quantity
  claim @pooled == old @pooled and @pooled_quantity == old @pooled_quantity
  claim result.estimated + @estimated() == (old self).estimated()
  claim result.current + @current() == (old self).current()
  claim result.is_final == (old self).is_final()
  claim is_at_average(result.estimated, @pooled.estimated, quantity, @pooled_quantity)
  claim is_at_average(result.current, @pooled.current, quantity, @pooled_quantity)

  before = @cost()
  @quantity -= quantity
  after = @cost()
  Cost {
    estimated: before.estimated - after.estimated,
    current: before.current - after.current,
    is_final: before.is_final,
  }
}

// Warehouses are named by their ids.
pub type Route = receipt(to: Int, cost: Cost) | transfer(from: Int, to: Int) | sale(from: Int)

pub data Movement { quantity: Count, route: Route }
  where quantity > 0 and route.source() != route.destination()

pub fn Route.source(self) -> Int? {
  match self {
    :receipt(_, _) => none
    :transfer(from, _) | :sale(from) => from
  }
}

pub fn Route.destination(self) -> Int? {
  match self {
    :receipt(to, _) | :transfer(_, to) => to
    :sale(_) => none
  }
}

// One product's holdings, by warehouse. A warehouse that's left out holds nothing.
pub data Stock { holdings: Map<Int, Holding> = Map() }

pub data Shortage { warehouse_id: Int, held: Count }

spec fn Stock.estimated(self) -> Int { @holdings.values().sum(holding => holding.estimated()) }
spec fn Stock.current(self) -> Int { @holdings.values().sum(holding => holding.current()) }

pub fn Stock.at(self, warehouse_id: Int) -> Holding { @holdings.get(warehouse_id) else Holding {} }

fn Stock.add(edit self, to: Int, quantity: Count, cost: Cost) {
  require quantity > 0
  claim @estimated() == (old self).estimated() + cost.estimated
  claim @current() == (old self).current() + cost.current

  @holdings[to] = @at(to).after_arrival(quantity, cost)
}

fn Stock.remove(edit self, from: Int, quantity: Count) -> Cost {
  require quantity > 0
  claim if succeeds { @estimated() == (old self).estimated() - result.estimated }
  claim if succeeds { @current() == (old self).current() - result.current }

  var holding = @at(from)
  if holding.quantity < quantity { fail Shortage { warehouse_id: from, held: holding.quantity } }
  cost = holding.give_out(quantity)
  @holdings[from] = holding
  cost
}

// How a movement changes the cost of all the stock, if the units that moved cost `cents`.
spec fn net_change(route: Route, cents: Int) -> Int {
  match route {
    :receipt(_, _) => cents
    :transfer(_, _) => 0
    :sale(_) => -cents
  }
}

spec fn has_left(before: Holding, after: Holding, quantity: Int, cost: Cost) -> Bool {
  after.quantity == before.quantity - quantity
    and after.pooled == before.pooled
    and after.pooled_quantity == before.pooled_quantity
    and is_at_average(cost.estimated, before.pooled.estimated, quantity, before.pooled_quantity)
    and is_at_average(cost.current, before.pooled.current, quantity, before.pooled_quantity)
    and cost.is_final == before.is_final()
}

spec fn has_arrived(before: Holding, after: Holding, quantity: Int, cost: Cost) -> Bool {
  after.quantity == before.quantity + quantity
    and after.pooled_quantity == after.quantity
    and after.estimated() == before.estimated() + cost.estimated
    and after.current() == before.current() + cost.current
    and after.is_final() == (before.is_final() and cost.is_final)
}

// Makes the movement, and returns the cost of the units that moved.
pub fn Stock.apply(edit self, movement: Movement) -> Cost {
  spec before = old self
  spec route = movement.route

  // It's refused exactly when the warehouse holds too few units.
  claim fails == (route.source() is some(from) and before.at(from).quantity < movement.quantity)

  // No cent is lost or made up.
  claim if succeeds {
    @estimated() == before.estimated() + net_change(route, result.estimated)
      and @current() == before.current() + net_change(route, result.current)
  }

  claim if succeeds and route is :receipt(_, cost) { result == cost }

  // Units leave at their own warehouse's average, and that average stays as it was.
  claim if succeeds and route.source() is some(from) {
    has_left(before.at(from), @at(from), movement.quantity, result)
  }

  claim if succeeds and route.destination() is some(to) {
    has_arrived(before.at(to), @at(to), movement.quantity, result)
  }

  claim every other: Int {
    if route.source() != other and route.destination() != other { @at(other) == before.at(other) }
  }

  match movement.route {
    :receipt(to, cost) => {
      @add(to, movement.quantity, cost)
      cost
    }
    :transfer(from, to) => {
      cost = @remove(from, movement.quantity)
      @add(to, movement.quantity, cost)
      cost
    }
    :sale(from) => @remove(from, movement.quantity)
  }
}

// A late bill is carried by replaying the movements with the receipt at its new cost. This is the
// harm that replaying has to avoid: when `sold` units of a shipment have gone before its bill
// comes, the rest take only their own part of the bill, to the cent.
pub proof fn sold_units_keep_their_part(
  received: Count,
  sold: Count,
  unbilled: Cost,
  billed: Cost,
) {
  require 0 < sold <= received
  claim is_at_average(
    left_after_sale(received, sold, billed) - left_after_sale(received, sold, unbilled),
    billed.current - unbilled.current,
    received - sold,
    received,
  )
}

fn left_after_sale(received: Count, sold: Count, cost: Cost) -> Amount {
  require 0 < sold <= received

  var holding = Holding {}.after_arrival(received, cost)
  _ = holding.give_out(sold)
  holding.cost().current
}
