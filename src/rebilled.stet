// The proofs that bills move a final sale by at most a cent. Neither says all that the other does.
// - `final_sale_moves_a_cent_at_most` is the rule itself. It follows a sale through two replays of
//   a whole history, and shows that its average stays as it was, so that only its rounding can
//   move.
// - `rounding_moves_a_cent_at_most` takes it as given that the units' exact cost is the same. It
//   adds when the rounding can't move at all, and its limit holds for any two stocks, replayed or
//   not.
part of average

spec fn is_within_a_cent(a: Cost, b: Cost) -> Bool {
  -1 <= a.estimated - b.estimated <= 1
    and -1 <= a.current - b.current <= 1
    and a.is_final == b.is_final
}

// ## Over a whole history
// This compares two replays of the same movements, between which any bills have come or gone on the
// shipments that weren't closed.

// `stocks` has the stock before each movement and after the last, as `Stock.apply` leaves it.
spec fn is_replay(stocks: [Stock], history: [Movement]) -> Bool {
  stocks.size == history.size + 1
    and every at in 0..history.size { has_moved(stocks[at], stocks[at + 1], history[at]) }
}

// It's the same movement, but a receipt that wasn't final may now have any cost.
spec fn Movement.may_become(self, later: Movement) -> Bool {
  if @route is :receipt(to, cost) and not cost.is_final {
    later.quantity == @quantity and later.route is :receipt(same, _) and same == to
  } else {
    later == self
  }
}

// It has the same units, and the same average too if that was final.
spec fn Holding.may_become(self, later: Holding) -> Bool {
  later.quantity == @quantity and (later == self or not @pooled.is_final)
}

spec fn is_rebilled(
  stocks: [Stock],
  history: [Movement],
  later_stocks: [Stock],
  later_history: [Movement],
) -> Bool {
  is_replay(stocks, history)
    and is_replay(later_stocks, later_history)
    and later_history.size == history.size
    and (every id: Int { later_stocks[0].at(id) == stocks[0].at(id) })
    and every at in 0..history.size { history[at].may_become(later_history[at]) }
}

// `cost` and `later_cost` are what `Stock.apply` returns for the sale in each replay.
pub proof fn final_sale_moves_a_cent_at_most(
  stocks: [Stock],
  history: [Movement],
  later_stocks: [Stock],
  later_history: [Movement],
  sale_at: Size,
  from: Int,
  cost: Cost,
  later_cost: Cost,
) {
  require is_rebilled(stocks, history, later_stocks, later_history)
  require sale_at < history.size and history[sale_at].route == :sale(from)
  require is_outflow(cost, history[sale_at].quantity, stocks[sale_at].at(from))
  require is_outflow(later_cost, later_history[sale_at].quantity, later_stocks[sale_at].at(from))
  claim if cost.is_final { is_within_a_cent(cost, later_cost) }

  final_averages_stay(stocks, history, later_stocks, later_history, sale_at, from)
}

// Bills on open shipments never change a final average.
proof fn final_averages_stay(
  stocks: [Stock],
  history: [Movement],
  later_stocks: [Stock],
  later_history: [Movement],
  count: Size,
  id: Int,
) {
  require is_rebilled(stocks, history, later_stocks, later_history) and count <= history.size
  claim stocks[count].at(id).may_become(later_stocks[count].at(id))

  if count > 0 {
    last = count - 1
    final_averages_stay(stocks, history, later_stocks, later_history, last, id)
    if history[last].route is :transfer(from, _) {
      final_averages_stay(stocks, history, later_stocks, later_history, last, from)
    }

    prove has_moved(stocks[last], stocks[count], history[last])
    prove has_moved(later_stocks[last], later_stocks[count], later_history[last])
    prove history[last].may_become(later_history[last])
  }
}

// ## One sale's rounding

// Later bills can change only the holdings that aren't final. However they do, a sale's rounding
// moves by at most a cent. It doesn't move at all if there's nothing to round, or all holdings are
// final.
pub proof fn rounding_moves_a_cent_at_most(now: Stock, later: Stock, gone: FineCost) {
  spec held = now.holdings.values()
  spec changed = later.holdings.values()
  spec is_whole = gone.estimated % parts_per_cent == 0 and gone.current % parts_per_cent == 0

  require held.size == changed.size
  require every i in 0..held.size {
    if held[i].is_final() {
      changed[i].is_final()
        and changed[i].estimated() == held[i].estimated()
        and changed[i].current() == held[i].current()
    }
  }

  claim is_within_a_cent(later.sale_cost(gone), now.sale_cost(gone))
  claim if is_whole or held.all(holding => holding.is_final()) {
    later.sale_cost(gone) == now.sale_cost(gone)
  }
}
