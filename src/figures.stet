// What a period's statement says of one product, or of them all. Nothing here reads or saves
// anything.
import json { Json }
import sql { Row }
import ./average { Amount, Stock }

pub data Figures {
  opening_cents: Int = 0,
  late_stock_cents: Int = 0,
  late_sold_cents: Int = 0,
  received_cents: Int = 0,
  sold_cents: Int = 0,
  closing_cents: Int = 0,
}

pub Figures is Json
pub Figures is Row

pub spec fn Figures.balances(self) -> Bool {
  @opening_cents + @late_stock_cents + @received_cents - @sold_cents == @closing_cents
}

// All that a product had received by the end of some day, and what was left, at today's costs.
pub data ToDate { received_cents: Amount, stock_cents: Amount }

pub fn ToDate.of(received_cents: Amount, stock: Stock) -> ToDate {
  claim result.received_cents == received_cents and result.stock_cents == stock.current_cents()

  ToDate { received_cents, stock_cents: stock.costs().sum(cost => cost.current) }
}

// `postings.post` loses no cent, so what isn't in stock is in sales. That spares reading them.
fn ToDate.sold_cents(self) -> Int { @received_cents - @stock_cents }

// What the earlier statements say of a product: the last one's closing, and all of their sold and
// late sold.
pub data Stated { stock_cents: Amount, sold_cents: Amount }
pub Stated is Row

// `start` is for the last period's last day, and `end` for this one's.
pub fn Figures.of(stated: Stated, start: ToDate, end: ToDate) -> Figures {
  claim result.balances()
  claim result.opening_cents == stated.stock_cents and result.closing_cents == end.stock_cents
  claim result.opening_cents + result.late_stock_cents == start.stock_cents
  claim start.received_cents + result.received_cents == end.received_cents

  // Each cent that has ever been received is in stock, or has been posted as sold just once.
  claim stated.sold_cents + result.late_sold_cents + result.sold_cents + result.closing_cents
    == end.received_cents

  // The late figures hold what bills have since added to earlier receipts, and nothing else.
  claim result.late_stock_cents + result.late_sold_cents
    == start.received_cents - (stated.stock_cents + stated.sold_cents)

  Figures {
    opening_cents: stated.stock_cents,
    late_stock_cents: start.stock_cents - stated.stock_cents,
    late_sold_cents: start.sold_cents() - stated.sold_cents,
    received_cents: end.received_cents - start.received_cents,
    sold_cents: end.sold_cents() - start.sold_cents(),
    closing_cents: end.stock_cents,
  }
}

pub fn Figures.plus(self, other: Figures) -> Figures {
  claim if @balances() and other.balances() { result.balances() }

  Figures {
    opening_cents: @opening_cents + other.opening_cents,
    late_stock_cents: @late_stock_cents + other.late_stock_cents,
    late_sold_cents: @late_sold_cents + other.late_sold_cents,
    received_cents: @received_cents + other.received_cents,
    sold_cents: @sold_cents + other.sold_cents,
    closing_cents: @closing_cents + other.closing_cents,
  }
}
