// The running average cost of one product in each warehouse. Nothing here reads or saves anything.
//
// Warehouses keep their costs in tiny parts of a cent, and a product's stock is rounded to cents
// only once, as a whole. If each transfer moved whole cents, one of its two warehouses would get a
// spare cent, and those would pile up in whichever didn't sell.
//
// Two rules have their proofs in parts of this module. exact.stet shows that no cost of sold units
// lands on those that remain, and rebilled.stet that bills move a final sale by at most a cent.
import decimal

part exact, rebilled

pub type Amount = Int where 0 <= it
pub type Count = Int where 0 <= it

// What some units cost, in cents, worked out in two ways.
pub data Cost {
  estimated: Amount,  // The goods and the estimates, with no real bills.
  current: Amount,    // The goods, the real bills, and the estimates that those haven't replaced.
  is_final: Bool,     // Every shipment that went into this cost has had all of its bills.
}

pub const parts_per_cent = 1_000_000_000_000_000_000
pub type Parts = i128 where 0 <= it

// A Cost, in parts of a cent.
pub data FineCost { estimated: Parts, current: Parts, is_final: Bool }

const no_cost = FineCost { estimated: 0, current: 0, is_final: true }

fn Cost.in_parts(self) -> FineCost {
  FineCost {
    estimated: i128(@estimated) * parts_per_cent,
    current: i128(@current) * parts_per_cent,
    is_final: @is_final,
  }
}

// ## One warehouse

// What one warehouse holds of one product. The average is kept as an exact fraction, `pooled` over
// `pooled_quantity`, which only an arrival changes.
pub data Holding { quantity: Count = 0, pooled_quantity: Count = 0, pooled: FineCost = no_cost }
  where quantity <= pooled_quantity

// What `units` out of `whole` carry, rounded down.
spec fn portion(parts: Int, units: Int, whole: Int) -> Int {
  if units <= 0 or whole <= 0 { 0 } else { parts * units / whole }
}

spec fn Holding.estimated(self) -> Int { portion(@pooled.estimated, @quantity, @pooled_quantity) }
spec fn Holding.current(self) -> Int { portion(@pooled.current, @quantity, @pooled_quantity) }

fn Holding.is_final(self) -> Bool { @quantity == 0 or @pooled.is_final }

fn Holding.remaining_part(self, parts: Parts) -> Parts {
  require @quantity > 0
  claim result == portion(parts, @quantity, @pooled_quantity)

  parts.mul_div(@quantity, @pooled_quantity, :floor) else never
}

// The cost of the units that are in the warehouse.
fn Holding.cost(self) -> FineCost {
  claim result.estimated == @estimated() and result.current == @current()
  claim result.is_final == (@quantity == 0 or @pooled.is_final)

  // They never carry more than their own part of the pool.
  claim result.estimated * @pooled_quantity <= @pooled.estimated * @quantity
  claim result.current * @pooled_quantity <= @pooled.current * @quantity

  if @quantity == 0 { return no_cost }
  FineCost {
    estimated: @remaining_part(@pooled.estimated),
    current: @remaining_part(@pooled.current),
    is_final: @pooled.is_final,
  }
}

spec fn has_arrived(
  before: Holding,
  after: Holding,
  quantity: Int,
  estimated: Int,
  current: Int,
  is_final: Bool,
) -> Bool {
  after.quantity == before.quantity + quantity
    and after.pooled_quantity == after.quantity
    and after.pooled.estimated == before.estimated() + estimated
    and after.pooled.current == before.current() + current
    and after.pooled.is_final == (before.is_final() and is_final)
}

fn Holding.after_arrival(self, quantity: Count, cost: FineCost) -> Holding {
  require quantity > 0
  claim has_arrived(self, result, quantity, cost.estimated, cost.current, cost.is_final)
  claim result.estimated() == @estimated() + cost.estimated
  claim result.current() == @current() + cost.current

  held = @cost()
  pooled = FineCost {
    estimated: held.estimated + cost.estimated,
    current: held.current + cost.current,
    is_final: held.is_final and cost.is_final,
  }

  Holding { quantity: @quantity + quantity, pooled_quantity: @quantity + quantity, pooled }
}

// Is `parts` less than `margin` away from the exact cost of `units` out of `whole`?
spec fn is_within(margin: Int, parts: Int, pooled: Int, units: Int, whole: Int) -> Bool {
  (parts - margin) * whole < pooled * units < (parts + margin) * whole
}

// Is `cost` less than one part from what that many units cost at the holding's average?
spec fn is_part_of(cost: FineCost, quantity: Int, holding: Holding) -> Bool {
  is_within(1, cost.estimated, holding.pooled.estimated, quantity, holding.pooled_quantity)
    and is_within(1, cost.current, holding.pooled.current, quantity, holding.pooled_quantity)
}

// The units are gone, and the average is as it was.
spec fn has_left(before: Holding, after: Holding, quantity: Int) -> Bool {
  after.quantity == before.quantity - quantity
    and after.pooled == before.pooled
    and after.pooled_quantity == before.pooled_quantity
}

// Takes units out, and returns their cost.
fn Holding.give_out(edit self, quantity: Count) -> FineCost {
  require 0 < quantity <= @quantity
  claim has_left(old self, self, quantity)
  claim result.estimated + @estimated() == (old self).estimated()
  claim result.current + @current() == (old self).current()
  claim result.is_final == @pooled.is_final
  claim is_part_of(result, quantity, old self)

  before = @cost()
  @quantity -= quantity
  after = @cost()
  FineCost {
    estimated: before.estimated - after.estimated,
    current: before.current - after.current,
    is_final: before.is_final,
  }
}

// ## All of a product's warehouses

// Warehouses are named by their ids.
pub type Route = receipt(to: Int, cost: Cost) | transfer(from: Int, to: Int) | sale(from: Int)

pub data Movement { quantity: Count, route: Route }
  where quantity > 0 and route.source() != route.destination()

pub fn Route.source(self) -> Int? {
  match self {
    :receipt(_, _) => none
    :transfer(from, _) | :sale(from) => from
  }
}

pub fn Route.destination(self) -> Int? {
  match self {
    :receipt(to, _) | :transfer(_, to) => to
    :sale(_) => none
  }
}

// One product's holdings, by warehouse, and their total cost. A warehouse that's left out holds
// nothing.
pub type Stock {
  pub readonly holdings: Map<Int, Holding> = Map(),
  estimated: Parts = 0,
  current: Parts = 0,
}
  claim @estimated == @holdings.values().sum(holding => holding.estimated())
  claim @current == @holdings.values().sum(holding => holding.current())

pub data Shortage { warehouse_id: Int, held: Count }

// What the books say that the stock costs. It's rounded down, so a spare cent has gone with a sale.
pub spec fn Stock.estimated_cents(self) -> Int { @estimated / parts_per_cent }
pub spec fn Stock.current_cents(self) -> Int { @current / parts_per_cent }

pub fn Stock.new() -> Stock { Stock {} }

pub fn Stock.at(self, warehouse_id: Int) -> Holding { @holdings.get(warehouse_id) else Holding {} }

pub fn Stock.put(edit self, warehouse_id: Int, holding: Holding) {
  spec before = old self
  claim @at(warehouse_id) == holding
  claim every other: Int { other == warehouse_id or @at(other) == before.at(other) }
  claim @estimated == before.estimated - before.at(warehouse_id).estimated() + holding.estimated()
  claim @current == before.current - before.at(warehouse_id).current() + holding.current()

  (was, now) = (@at(warehouse_id).cost(), holding.cost())
  @holdings[warehouse_id] = holding
  @estimated = @estimated - was.estimated + now.estimated
  @current = @current - was.current + now.current
}

fn Stock.add(edit self, to: Int, quantity: Count, cost: FineCost) {
  require quantity > 0
  spec before = old self
  claim @estimated == before.estimated + cost.estimated
    and @current == before.current + cost.current
  claim has_arrived(before.at(to), @at(to), quantity, cost.estimated, cost.current, cost.is_final)
  claim every other: Int { other == to or @at(other) == before.at(other) }

  @put(to, @at(to).after_arrival(quantity, cost))
}

fn Stock.remove(edit self, from: Int, quantity: Count) -> FineCost {
  require quantity > 0
  spec before = old self
  spec held = before.at(from)
  claim fails == (held.quantity < quantity)
  claim every other: Int { other == from or @at(other) == before.at(other) }
  claim if succeeds {
    has_left(held, @at(from), quantity)
      and @estimated == before.estimated - result.estimated
      and @current == before.current - result.current
      and result.estimated == held.estimated() - @at(from).estimated()
      and result.current == held.current() - @at(from).current()
      and result.is_final == held.pooled.is_final
  }

  claim if succeeds { is_part_of(result, quantity, held) }

  var holding = @at(from)
  if holding.quantity < quantity { fail Shortage { warehouse_id: from, held: holding.quantity } }
  cost = holding.give_out(quantity)
  @put(from, holding)
  cost
}

fn whole_cents(parts: Parts) -> Amount { Int(parts / parts_per_cent) }

// Is `cents` what `parts` comes to, rounded one way or the other?
spec fn is_rounded(cents: Int, parts: Int) -> Bool {
  (cents - 1) * parts_per_cent < parts < (cents + 1) * parts_per_cent
}

// How far the whole cents of a total fell when `gone` was taken from it, leaving `left`.
fn fall_in_cents(left: Parts, gone: Parts) -> Amount {
  claim result == (left + gone) / parts_per_cent - left / parts_per_cent
  claim is_rounded(result, gone)

  whole_cents(left % parts_per_cent + gone)
}

// Which way a sale's cost is rounded depends on the rest of the product's stock, wherever that is.
// Whether it's final depends only on its own warehouse's average.
fn Stock.sale_cost(self, gone: FineCost) -> Cost {
  Cost {
    estimated: fall_in_cents(@estimated, gone.estimated),
    current: fall_in_cents(@current, gone.current),
    is_final: gone.is_final,
  }
}

// How a movement changes the cost of all the stock, if the units that moved cost `cents`.
pub spec fn net_change(route: Route, cents: Int) -> Int {
  match route {
    :receipt(_, _) => cents
    :transfer(_, _) => 0
    :sale(_) => -cents
  }
}

// Is `cost` less than a cent from what that many units cost at the holding's average?
spec fn is_at_average(cost: Cost, quantity: Int, holding: Holding) -> Bool {
  cent = parts_per_cent
  whole = holding.pooled_quantity
  is_within(cent, cost.estimated * cent, holding.pooled.estimated, quantity, whole)
    and is_within(cent, cost.current * cent, holding.pooled.current, quantity, whole)
}

// Units leave at their own warehouse's average, and their cost is final exactly if that is.
pub spec fn is_outflow(cost: Cost, quantity: Int, holding: Holding) -> Bool {
  is_at_average(cost, quantity, holding) and cost.is_final == holding.pooled.is_final
}

proof fn rounding_stays_at_average(cost: Cost, fine: FineCost, quantity: Int, holding: Holding) {
  require is_part_of(fine, quantity, holding)
  require is_rounded(cost.estimated, fine.estimated) and is_rounded(cost.current, fine.current)
  claim is_at_average(cost, quantity, holding)

  whole = holding.pooled_quantity
  mul_monotonic((cost.estimated - 1) * parts_per_cent, fine.estimated - 1, whole)
  mul_monotonic(fine.estimated + 1, (cost.estimated + 1) * parts_per_cent, whole)
  mul_monotonic((cost.current - 1) * parts_per_cent, fine.current - 1, whole)

  // As for the other three.
  mul_monotonic(fine.current + 1, (cost.current + 1) * parts_per_cent, whole)
}

// What the movement does to each warehouse. A transfer brings just the cost that it took away.
pub spec fn has_moved(before: Stock, after: Stock, movement: Movement) -> Bool {
  Movement { quantity, route } = movement
  are_others_alone = every other: Int {
    if route.source() != other and route.destination() != other {
      after.at(other) == before.at(other)
    }
  }

  are_others_alone and match route {
    :receipt(to, cost) => has_arrived(
      before.at(to),
      after.at(to),
      quantity,
      cost.estimated * parts_per_cent,
      cost.current * parts_per_cent,
      cost.is_final,
    )
    :transfer(from, to) => has_left(before.at(from), after.at(from), quantity)
      and has_arrived(
        before.at(to),
        after.at(to),
        quantity,
        before.at(from).estimated() - after.at(from).estimated(),
        before.at(from).current() - after.at(from).current(),
        before.at(from).is_final(),
      )
    :sale(from) => has_left(before.at(from), after.at(from), quantity)
  }
}

// Makes the movement, and returns the cost of the units that moved.
pub fn Stock.apply(edit self, movement: Movement) -> Cost {
  spec before = old self
  spec route = movement.route

  // It's refused exactly when the warehouse holds too few units.
  claim fails == (route.source() is some(from) and before.at(from).quantity < movement.quantity)

  // No cent is lost or made up.
  claim if succeeds {
    @estimated_cents() == before.estimated_cents() + net_change(route, result.estimated)
      and @current_cents() == before.current_cents() + net_change(route, result.current)
  }

  claim if succeeds { has_moved(before, self, movement) }

  // Whatever has been sold or moved, the units that remain carry just their own cost.
  claim every history: List<Movement> {
    if succeeds and before.follows(history) { @follows(history + [movement]) }
  } by {
    if succeeds { movement_follows(before, self, history, movement) }
  }

  claim every other: Int {
    if route.source() != other and route.destination() != other { @at(other) == before.at(other) }
  }

  claim if succeeds and route is :receipt(_, cost) { result == cost }

  claim if succeeds and route.source() is some(from) {
    is_outflow(result, movement.quantity, before.at(from))
  }

  // A sale is rounded by `sale_cost`, so what rebilled.stet proves of that holds for every sale.
  claim if succeeds and route is :sale(_) {
    result == @sale_cost(FineCost {
      estimated: before.estimated - @estimated,
      current: before.current - @current,
      is_final: result.is_final,
    })
  }

  match movement.route {
    :receipt(to, cost) => {
      @add(to, movement.quantity, cost.in_parts())
      cost
    }
    :transfer(from, to) => {
      moved = @remove(from, movement.quantity)
      @add(to, movement.quantity, moved)
      cost = Cost {
        estimated: whole_cents(moved.estimated),
        current: whole_cents(moved.current),
        is_final: moved.is_final,
      }

      proof rounding_stays_at_average(cost, moved, movement.quantity, before.at(from))
      cost
    }
    :sale(from) => {
      gone = @remove(from, movement.quantity)
      cost = @sale_cost(gone)
      proof rounding_stays_at_average(cost, gone, movement.quantity, before.at(from))
      cost
    }
  }
}

// Rounds each amount down or up to a cent, so that they add up to their total, rounded down. Those
// with the largest fractions go up, the earliest first.
fn round_together(amounts: [Parts]) -> List<Amount> {
  claim result.size == amounts.size and result.sum() == amounts.sum() / parts_per_cent
  claim every i in 0..amounts.size { is_rounded(result[i], amounts[i]) }

  fractions = amounts.map(parts => Int(parts % parts_per_cent))
  spare_cents = spare_cents_of(fractions)
  var rounded = List<Amount>()
  for i, parts in amounts {
    invariant rounded.size == i
    invariant rounded.sum() * parts_per_cent + fractions[..i].sum()
      == amounts[..i].sum() + spare_cents[..i].sum() * parts_per_cent
    invariant every j in 0..i { is_rounded(rounded[j], amounts[j]) }

    rounded.push(whole_cents(parts) + spare_cents[i])
  }

  rounded
}

// Hands out the whole cents that some fractions of a cent add up to.
fn spare_cents_of(fractions: [Int]) -> List<Int> {
  require fractions.all(fraction => 0 <= fraction < parts_per_cent)
  spec whole = fractions.sum()
  claim result.size == fractions.size and result.sum() == whole / parts_per_cent
  claim every i in 0..fractions.size { result[i] == 0 or (result[i] == 1 and fractions[i] > 0) }

  cents = whole_cents(fractions.sum(fraction => i128(fraction)))
  decimal.split_by_weights(cents, fractions) else List.filled(fractions.size, 0)
}

// Each warehouse's part of the stock's cost, in the order of `holdings`.
pub fn Stock.costs(self) -> List<Cost> {
  spec held = @holdings.values()
  claim result.size == held.size
  claim result.sum(cost => cost.estimated) == @estimated_cents()
  claim result.sum(cost => cost.current) == @current_cents()
  claim every i in 0..held.size { is_cost_of(result[i], held[i]) }

  holdings = @holdings.values()
  var estimated = List<Parts>(), current = List<Parts>()
  for i, holding in holdings {
    invariant estimated == holdings[..i].map(one => one.estimated())
    invariant current == holdings[..i].map(one => one.current())

    cost = holding.cost()
    estimated.push(cost.estimated)
    current.push(cost.current)
  }

  (estimated_cents, current_cents) = (round_together(estimated), round_together(current))
  var costs = List<Cost>()
  for i, holding in holdings {
    invariant costs.size == i and every j in 0..i { is_cost_of(costs[j], holdings[j]) }
    invariant costs.sum(cost => cost.estimated) == estimated_cents[..i].sum()
    invariant costs.sum(cost => cost.current) == current_cents[..i].sum()

    costs.push(Cost {
      estimated: estimated_cents[i],
      current: current_cents[i],
      is_final: holding.is_final(),
    })
  }

  costs
}

spec fn is_cost_of(cost: Cost, holding: Holding) -> Bool {
  is_rounded(cost.estimated, holding.estimated())
    and is_rounded(cost.current, holding.current())
    and cost.is_final == holding.is_final()
}
