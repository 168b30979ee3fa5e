// Six of ten units were sold at 1,100 each. They now cost 1,400 each, and one more has been sold.
test "a late bill is split between the opening stock and the earlier sales" {
  stated = Stated { stock_cents: 4400, sold_cents: 6600 }
  start = ToDate { received_cents: 14_000, stock_cents: 5600 }
  expect Figures.of(stated, start, ToDate { ..start, stock_cents: 4200 }) == Figures {
    opening_cents: 4400,
    late_stock_cents: 1200,
    late_sold_cents: 1800,
    sold_cents: 1400,
    closing_cents: 4200,
  }
}

test "a product that has sold out has no figures, until its cost changes" {
  stated = Stated { stock_cents: 0, sold_cents: 700 }
  late_sold_cents = each(-5, 0, 5)
  now = ToDate { received_cents: 700 + late_sold_cents, stock_cents: 0 }
  expect Figures.of(stated, now, now) == Figures { late_sold_cents }
}
