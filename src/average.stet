// The running average cost of one product in each warehouse. Nothing here reads or saves anything.

pub type Amount = Int where 0 <= it
pub type Count = Int where 0 <= it

// What some units cost, in cents, worked out in two ways.
pub data Cost {
  estimated: Amount,  // The goods and the estimates, with no real bills.
  current: Amount,    // The goods, the real bills, and the estimates that those haven't replaced.
  is_final: Bool,     // Every shipment that went into this cost has had all of its bills.
}

const no_cost = Cost { estimated: 0, current: 0, is_final: true }

// What one warehouse holds of one product. The average is kept as an exact fraction, `pooled` over
// `pooled_quantity`, which only an arrival changes. If it were worked out again from the cents left
// after each sale, the rounding of many small sales would pile up on the units that remain.
pub data Holding { quantity: Count = 0, pooled_quantity: Count = 0, pooled: Cost = no_cost }
  where quantity <= pooled_quantity

// The cents that `part` units out of `whole` carry, rounded down.
spec fn portion(cents: Int, part: Int, whole: Int) -> Int {
  if part <= 0 or whole <= 0 { 0 } else { cents * part / whole }
}

spec fn Holding.estimated(self) -> Int { portion(@pooled.estimated, @quantity, @pooled_quantity) }
spec fn Holding.current(self) -> Int { portion(@pooled.current, @quantity, @pooled_quantity) }
spec fn Holding.is_final(self) -> Bool { @quantity == 0 or @pooled.is_final }

fn Holding.remaining_part(self, cents: Amount) -> Amount {
  require @quantity > 0
  claim result == portion(cents, @quantity, @pooled_quantity)

  cents.mul_div(@quantity, @pooled_quantity, :floor) else never
}

// The cost of the units that are in the warehouse.
pub fn Holding.cost(self) -> Cost {
  claim result.estimated == @estimated() and result.current == @current()
  claim result.is_final == @is_final()

  // They never carry more than their own part of the pool, not even by a fraction of a cent.
  claim result.estimated * @pooled_quantity <= @pooled.estimated * @quantity
  claim result.current * @pooled_quantity <= @pooled.current * @quantity

  if @quantity == 0 { return no_cost }
  Cost {
    estimated: @remaining_part(@pooled.estimated),
    current: @remaining_part(@pooled.current),
    is_final: @pooled.is_final,
  }
}

pub fn Holding.after_arrival(self, quantity: Count, cost: Cost) -> Holding {
  require quantity > 0
  claim result.quantity == @quantity + quantity and result.pooled_quantity == result.quantity
  claim result.estimated() == @estimated() + cost.estimated
  claim result.current() == @current() + cost.current
  claim result.is_final() == (@is_final() and cost.is_final)

  held = @cost()
  pooled = Cost {
    estimated: held.estimated + cost.estimated,
    current: held.current + cost.current,
    is_final: held.is_final and cost.is_final,
  }

  Holding { quantity: @quantity + quantity, pooled_quantity: @quantity + quantity, pooled }
}

// Is `cents` less than a cent away from the exact cost of `part` units out of `whole`?
spec fn is_at_average(cents: Int, pooled: Int, part: Int, whole: Int) -> Bool {
  (cents - 1) * whole < pooled * part < (cents + 1) * whole
}

// Takes units out, and returns their cost.
pub fn Holding.give_out(edit self, quantity: Count) -> Cost {
  require 0 < quantity <= @quantity
  claim @quantity == old @quantity - quantity
  claim @pooled == old @pooled and @pooled_quantity == old @pooled_quantity
  claim result.estimated + @estimated() == (old self).estimated()
  claim result.current + @current() == (old self).current()
  claim result.is_final == (old self).is_final()
  claim is_at_average(result.estimated, @pooled.estimated, quantity, @pooled_quantity)
  claim is_at_average(result.current, @pooled.current, quantity, @pooled_quantity)

  before = @cost()
  @quantity -= quantity
  after = @cost()
  Cost {
    estimated: before.estimated - after.estimated,
    current: before.current - after.current,
    is_final: before.is_final,
  }
}
