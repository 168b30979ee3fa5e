// The proofs that no cost of sold units lands on those that remain. Neither says all that the other
// does.
// - `Stock.follows` says that each unit carries its own cost, which is worked out in exact
//   fractions from the movements alone, and which no sale changes. `movement_follows` proves that
//   for any history, in parts of a cent, for `Stock.apply` and `postings.post` to claim.
// - `sold_units_keep_their_part` is about just one shipment and one sale. It adds the harm as a
//   user would see it, by comparing the whole cents in stock before and after a late bill.
part of average

// ## A unit's own cost

pub type View = estimated | current

spec fn Cost.by(self, view: View) -> Int {
  if view == :estimated { @estimated } else { @current }
}

spec fn FineCost.by(self, view: View) -> Int {
  if view == :estimated { @estimated } else { @current }
}

// A cost for each unit: `parts` of a cent for every `units`.
spec data Rate { parts: Int, units: Int } where units > 0

// The average of `a_units` at one rate and `b_units` at another.
spec fn blend(a: Rate, a_units: Int, b: Rate, b_units: Int) -> Rate {
  if a_units <= 0 or b_units <= 0 { return b }
  Rate {
    parts: a.parts * b.units * a_units + b.parts * a.units * b_units,
    units: a.units * b.units * (a_units + b_units),
  }
}

// What has come into a warehouse, less what has left it.
pub spec fn units_after(history: [Movement], id: Int) -> Int {
  last = history.last() else return 0
  came = if last.route.destination() == id { last.quantity } else { 0 }
  went = if last.route.source() == id { last.quantity } else { 0 }
  units_after(history[..history.size - 1], id) + came - went
}

// The own cost of each unit in a warehouse. Only an arrival changes it.
spec fn own_rate(history: [Movement], id: Int, view: View) -> Rate {
  last = history.last() else return Rate { parts: 0, units: 1 }
  earlier = history[..history.size - 1]
  held = own_rate(earlier, id, view)
  arriving = match last.route {
    :receipt(to, cost) if to == id => Rate {
      parts: cost.by(view) * parts_per_cent,
      units: last.quantity,
    }
    :transfer(from, to) if to == id => own_rate(earlier, from, view)
    else => return held
  }

  blend(held, units_after(earlier, id), arriving, last.quantity)
}

// The costs of the receipts that are in a warehouse's average, including those that came by
// transfer. A warehouse that has been emptied starts afresh with its next arrival.
spec fn receipts_in(history: [Movement], id: Int) -> [Cost] {
  last = history.last() else return []
  earlier = history[..history.size - 1]
  held = receipts_in(earlier, id)
  arriving: [Cost] = match last.route {
    :receipt(to, cost) if to == id => [cost]
    :transfer(from, to) if to == id => receipts_in(earlier, from)
    else => return held
  }

  if units_after(earlier, id) > 0 { held + arriving } else { arriving }
}

spec fn is_all_closed(history: [Movement], id: Int) -> Bool {
  receipts_in(history, id).all(cost => cost.is_final)
}

// Do these units cost `parts` at this rate, give or take `margin` parts for each?
spec fn is_near(parts: Int, units: Int, rate: Rate, margin: Int) -> Bool {
  opaque
  (parts - margin * units) * rate.units <= rate.parts * units
    and rate.parts * units <= (parts + margin * units) * rate.units
}

// The warehouse holds just the units that the history leaves it. Its average is their own cost, to
// within one part in 10^18 of a cent for each movement, and is final exactly if all of its receipts
// are.
pub spec fn Holding.follows(self, history: [Movement], id: Int) -> Bool {
  @quantity == units_after(history, id)
    and @pooled.is_final == is_all_closed(history, id)
    and every view: View {
      is_near(@pooled.by(view), @pooled_quantity, own_rate(history, id, view), history.size)
    }
}

pub spec fn Stock.follows(self, history: [Movement]) -> Bool {
  every id: Int { @at(id).follows(history, id) }
}

// A product's first replay starts from this.
pub proof fn new_stock_follows_no_history() { claim Stock().follows([]) }

// ## The steps of its proof

proof fn wider_margin(parts: Int, units: Int, rate: Rate, margin: Int) {
  require units >= 0 and is_near(parts, units, rate, margin)
  claim is_near(parts, units, rate, margin + 1)
}

// Some of a pool's units are as near as the pool is, but for one part of rounding.
proof fn part_is_near(parts: Int, units: Int, pooled: Int, whole: Int, rate: Rate, margin: Int) {
  require units > 0 and whole > 0
  require is_near(pooled, whole, rate, margin) and is_within(1, parts, pooled, units, whole)
  claim is_near(parts, units, rate, margin + 1)
}

proof fn arrival_is_near(
  held: Holding,
  view: View,
  rate: Rate,
  parts: Int,
  units: Int,
  arriving: Rate,
  margin: Int,
) {
  require units > 0 and is_near(parts, units, arriving, margin + 1)
  require is_near(held.pooled.by(view), held.pooled_quantity, rate, margin)

  spec left = portion(held.pooled.by(view), held.quantity, held.pooled_quantity)
  claim is_near(
    left + parts,
    held.quantity + units,
    blend(rate, held.quantity, arriving, units),
    margin + 1,
  )

  if held.quantity > 0 {
    part_is_near(left, held.quantity, held.pooled.by(view), held.pooled_quantity, rate, margin)
  }
}

proof fn outflow_is_within(before: Holding, after: Holding, quantity: Int, view: View) {
  require quantity > 0 and has_left(before, after, quantity)

  spec pooled = before.pooled.by(view)
  spec whole = before.pooled_quantity
  claim is_within(
    1,
    portion(pooled, before.quantity, whole) - portion(pooled, after.quantity, whole),
    pooled,
    quantity,
    whole,
  )
}

proof fn average_follows(
  before: Stock,
  after: Stock,
  history: [Movement],
  movement: Movement,
  id: Int,
  view: View,
) {
  require before.follows(history) and has_moved(before, after, movement)

  spec held = after.at(id)
  claim is_near(
    held.pooled.by(view),
    held.pooled_quantity,
    own_rate(history + [movement], id, view),
    history.size + 1,
  )

  prove (history + [movement])[..history.size] == history
  was = before.at(id)
  prove was.follows(history, id)
  rate = own_rate(history, id, view)
  (quantity, margin) = (movement.quantity, history.size)
  match movement.route {
    :receipt(to, cost) if to == id => {
      parts = cost.by(view) * parts_per_cent
      arrival_is_near(was, view, rate, parts, quantity, Rate { parts, units: quantity }, margin)
    }
    :transfer(from, to) if to == id => {
      (source, arriving) = (before.at(from), own_rate(history, from, view))
      (pooled, whole) = (source.pooled.by(view), source.pooled_quantity)
      parts =
        portion(pooled, source.quantity, whole) - portion(pooled, after.at(from).quantity, whole)
      outflow_is_within(source, after.at(from), quantity, view)
      part_is_near(parts, quantity, pooled, whole, arriving, margin)
      arrival_is_near(was, view, rate, parts, quantity, arriving, margin)
    }
    else => wider_margin(was.pooled.by(view), was.pooled_quantity, rate, margin)
  }
}

proof fn finality_follows(
  before: Stock,
  after: Stock,
  history: [Movement],
  movement: Movement,
  id: Int,
) {
  require before.follows(history) and has_moved(before, after, movement)
  claim after.at(id).pooled.is_final == is_all_closed(history + [movement], id)

  if movement.route is :transfer(from, _) { prove before.at(from).follows(history, from) }
}

pub proof fn movement_follows(
  before: Stock,
  after: Stock,
  history: [Movement],
  movement: Movement,
) {
  require has_moved(before, after, movement)
  claim if before.follows(history) { after.follows(history + [movement]) }

  if before.follows(history) {
    prove every id: Int { after.at(id).follows(history + [movement], id) } by {
      finality_follows(before, after, history, movement, id)
      average_follows(before, after, history, movement, id, :estimated)
      average_follows(before, after, history, movement, id, :current)
    }
  }
}

// ## A late bill, in whole cents

// A late bill is carried by replaying the movements with the receipt at its new cost. This is the
// harm that replaying has to avoid: when `sold` units of a shipment have gone before its bill
// comes, the rest take only their own part of the bill, to the cent.
pub proof fn sold_units_keep_their_part(
  received: Count,
  sold: Count,
  unbilled: Cost,
  billed: Cost,
) {
  require 0 < sold <= received
  claim is_within(
    1,
    left_after_sale(received, sold, billed) - left_after_sale(received, sold, unbilled),
    billed.current - unbilled.current,
    received - sold,
    received,
  )
}

fn left_after_sale(received: Count, sold: Count, cost: Cost) -> Amount fails nothing {
  require 0 < sold <= received
  claim result * received <= cost.current * (received - sold) < (result + 1) * received

  var stock = Stock()
  _ = stock.apply(Movement { quantity: received, route: :receipt(1, cost) }) catch _ { never }
  _ = stock.apply(Movement { quantity: sold, route: :sale(1) }) catch _ { never }
  left = stock.current
  prove left == stock.at(1).current()
  prove Int(cost.current) * parts_per_cent * (received - sold) < (left + 1) * received
  proof mul_monotonic(left + 1, (left / parts_per_cent + 1) * parts_per_cent, received)
  whole_cents(left)
}
