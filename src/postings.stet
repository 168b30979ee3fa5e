// Joins a product's movements up into the postings that a replay saves. Nothing here reads or
// saves anything.
import sql { Row }
import time { Date }
import ./average {
  Amount, Cost, Count, FineCost, Holding, Movement, Shortage, Stock, net_change, parts_per_cent,
  units_after,
}

// A product's movements are in order of their days, and then of their ids.
pub data Place is Row { product_id: Int, day: Date, id: Int }

pub fn Place.next(self) -> Place { Place { ..self, id: @id + 1 } }

type Fraction = Int where 0 <= it < parts_per_cent

// A Holding, as a posting's columns have it. Each cost is its cents, and its parts of one more.
pub data Held is Row {
  warehouse_id: Int,
  held_quantity: Count,
  pooled_quantity: Count,
  pooled_estimated_cents: Amount,
  pooled_estimated_parts: Fraction,
  pooled_current_cents: Amount,
  pooled_current_parts: Fraction,
  pooled_is_final: Bool,
} where held_quantity <= pooled_quantity

fn Held.of(warehouse_id: Int, holding: Holding) -> Held {
  claim result.warehouse_id == warehouse_id and result.holding() == holding

  pooled = holding.pooled
  Held {
    warehouse_id,
    held_quantity: holding.quantity,
    pooled_quantity: holding.pooled_quantity,
    pooled_estimated_cents: Int(pooled.estimated / parts_per_cent),
    pooled_estimated_parts: Int(pooled.estimated % parts_per_cent),
    pooled_current_cents: Int(pooled.current / parts_per_cent),
    pooled_current_parts: Int(pooled.current % parts_per_cent),
    pooled_is_final: pooled.is_final,
  }
}

pub fn Held.holding(self) -> Holding {
  pooled = FineCost {
    estimated: i128(@pooled_estimated_cents) * parts_per_cent + @pooled_estimated_parts,
    current: i128(@pooled_current_cents) * parts_per_cent + @pooled_current_parts,
    is_final: @pooled_is_final,
  }

  Holding { quantity: @held_quantity, pooled_quantity: @pooled_quantity, pooled }
}

// The cost of the units that moved, and what one warehouse held afterward.
pub data Posting is Row {
  movement_id: Int,
  product_id: Int,
  day: Date,
  estimated_cents: Amount,
  current_cents: Amount,
  is_final: Bool,
  held: Held,
}

spec fn Posting.cost(self) -> Cost {
  Cost { estimated: @estimated_cents, current: @current_cents, is_final: @is_final }
}

spec fn Posting.is_for(self, place: Place, warehouse_id: Int) -> Bool {
  @movement_id == place.id
    and @product_id == place.product_id
    and @day == place.day
    and @held.warehouse_id == warehouse_id
}

spec fn Posting.is_outflow(self, quantity: Int) -> Bool {
  average.is_outflow(@cost(), quantity, @held.holding())
}

// A movement has one posting for each warehouse that it touches. A receipt's has its line's cost,
// and units leave at their warehouse's average.
spec fn are_postings_of(rows: [Posting], place: Place, movement: Movement) -> Bool {
  match movement.route {
    :receipt(to, cost) => rows.size == 1 and rows[0].is_for(place, to) and rows[0].cost() == cost
    :transfer(from, to) => rows.size == 2
      and rows[0].is_for(place, from)
      and rows[0].is_outflow(movement.quantity)
      and rows[1].is_for(place, to)
      and rows[1].cost() == rows[0].cost()
    :sale(from) =>
      rows.size == 1 and rows[0].is_for(place, from) and rows[0].is_outflow(movement.quantity)
  }
}

// `stock` is as the movement left it.
fn postings_of(place: Place, movement: Movement, cost: Cost, stock: Stock) -> List<Posting> {
  claim every row in result { row.held.holding() == stock.at(row.held.warehouse_id) }

  match movement.route {
    :receipt(id, _) | :sale(id) => [Posting.of(place, cost, stock, id)]
    :transfer(from, to) => [
      Posting.of(place, cost, stock, from),
      Posting.of(place, cost, stock, to),
    ]
  }
}

fn Posting.of(place: Place, cost: Cost, stock: Stock, warehouse_id: Int) -> Posting {
  claim result.is_for(place, warehouse_id) and result.cost() == cost
  claim result.held.holding() == stock.at(warehouse_id)

  Posting {
    movement_id: place.id,
    product_id: place.product_id,
    day: place.day,
    estimated_cents: cost.estimated,
    current_cents: cost.current,
    is_final: cost.is_final,
    held: Held.of(warehouse_id, stock.at(warehouse_id)),
  }
}

// What the postings say came in with receipts, less what they say went out with sales.
spec fn net_cents(posted: [List<Posting>], movements: [Movement]) -> (Int, Int) {
  rows = posted.last() else return (0, 0)
  movement = movements.last() else return (0, 0)
  (estimated, current) = net_cents(posted[..posted.size - 1], movements[..movements.size - 1])
  row = rows.first() else return (estimated, current)
  (
    estimated + net_change(movement.route, row.estimated_cents),
    current + net_change(movement.route, row.current_cents),
  )
}

// What a warehouse's latest posting says that it holds, or else what it held before them all.
spec fn read_back(posted: [List<Posting>], before: Stock, id: Int) -> Holding {
  rows = posted.last() else return before.at(id)
  if rows.size > 0 and rows[0].held.warehouse_id == id { return rows[0].held.holding() }
  if rows.size > 1 and rows[1].held.warehouse_id == id { return rows[1].held.holding() }
  read_back(posted[..posted.size - 1], before, id)
}

spec fn is_short(before: Stock, movements: [Movement], at: Int) -> Bool {
  0 <= at < movements.size
    and movements[at].route.source() is some(from)
    and before.at(from).quantity + units_after(movements[..at], from) < movements[at].quantity
}

spec fn all_follow(rows: [Posting], history: [Movement]) -> Bool {
  every row in rows { row.held.holding().follows(history, row.held.warehouse_id) }
}

pub data Refused { at: Size, shortage: Shortage }

// Makes the movements in turn, and returns each one's postings.
pub fn post(edit stock: Stock, places: [Place], movements: [Movement]) -> List<List<Posting>> {
  require places.size == movements.size
  spec before = old stock
  spec count = movements.size

  // They're refused exactly when one of them would leave a warehouse short.
  claim fails == any at in 0..count { is_short(before, movements, at) }

  claim if succeeds {
    result.size == count
      and every at in 0..count { are_postings_of(result[at], places[at], movements[at]) }
  }

  // No cent is lost or made up.
  claim if succeeds {
    stock.estimated_cents() == before.estimated_cents() + net_cents(result, movements).0
      and stock.current_cents() == before.current_cents() + net_cents(result, movements).1
  }

  // The latest postings give the stock back exactly, so a later replay can carry on from them.
  claim every id: Int {
    if succeeds { read_back(result, before, id) == stock.at(id) }
  }

  // In the end and in every posting, the units that remain carry just their own cost.
  claim every history: List<Movement> {
    if succeeds and before.follows(history) {
      stock.follows(history + movements)
        and every at in 0..count { all_follow(result[at], history + movements[..at + 1]) }
    }
  }

  var posted = List<List<Posting>>()
  for at, movement in movements {
    invariant posted.size == at
    invariant every id: Int {
      stock.at(id).quantity == before.at(id).quantity + units_after(movements[..at], id)
    }

    invariant every i in 0..at { not is_short(before, movements, i) }
    invariant every i in 0..at { are_postings_of(posted[i], places[i], movements[i]) }
    invariant stock.estimated_cents()
      == before.estimated_cents() + net_cents(posted, movements[..at]).0
    invariant stock.current_cents() == before.current_cents() + net_cents(posted, movements[..at]).1
    invariant every id: Int { read_back(posted, before, id) == stock.at(id) }
    invariant every history: List<Movement> {
      if before.follows(history) {
        stock.follows(history + movements[..at])
          and every i in 0..at { all_follow(posted[i], history + movements[..i + 1]) }
      }
    }

    spec was = stock
    spec earlier = posted
    prove movements[..at + 1][..at] == movements[..at]
    cost = stock.apply(movement) catch shortage {
      prove is_short(before, movements, at)
      fail Refused { at, shortage }
    }

    posted.push(postings_of(places[at], movement, cost, stock))
    prove posted[..at] == earlier
    prove every history: List<Movement> {
      if before.follows(history) { stock.follows(history + movements[..at + 1]) }
    } by {
      prove history + movements[..at + 1] == history + movements[..at] + [movement]
      average.movement_follows(was, stock, history + movements[..at], movement)
    }
  }

  posted
}
