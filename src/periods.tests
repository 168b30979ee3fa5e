import keys
import tasks
import server/scenarios { Reply, move_clock }
import server/test_db
import ./scene {
  Bill, Goods, added, admin, anvil, at_once, attach, close_through, draft, east, estimate, hire,
  log_shipment, pillow, receive, refusal, reopen, sell, transfer, west, with_catalog,
}

with scenarios, Keys, keys.KeyChecks = scene.secrets()

const anvils = Goods { quantity: 10, value_cents: 10_000 }

fn expect_statement(reply: Reply, from: Text?, total: Figures, accrued_cents: Int = 0) {
  expect reply.json_at("from") == json.encode(from)
  expect json.decode<Figures>(reply.body) == total
    and reply.int_at("accrued_cents") == accrued_cents
}

// Closes a period, and expects its draft, and what's read back, to say the same.
fn closed(through: Str) -> Reply {
  drafted = draft(through)
  reply = close_through(through)
  id = added(reply)
  expect reply.body.replace("\"id\":{id},", "") == drafted.body
  expect reply.text_at("through") == through and admin().get("/periods/{id}").body == reply.body
  reply
}

fn rows_of(period_id: Int) -> List<Figures> {
  json.decode<List<Figures>>(admin().get("/periods/{period_id}/products").json_at("items"))
}

const september = Figures { received_cents: 11_000, sold_cents: 6600, closing_cents: 4400 }

const october = Figures {
  opening_cents: 4400,
  late_stock_cents: 1200,
  late_sold_cents: 1800,
  sold_cents: 1400,
  closing_cents: 4200,
}

const november = Figures {
  opening_cents: 4200,
  late_stock_cents: -1050,
  late_sold_cents: -2450,
  closing_cents: 3150,
}

fn close_september() -> Reply {
  _ = added(estimate(1000, [receive("S-1", [anvils], on: "2026-09-05")]))
  _ = added(sell(6, 7200, on: "2026-09-20"))
  closed("2026-09-30")
}

fn close_october() -> Reply {
  _ = added(attach(Bill { amount_cents: 4000, shipment_ids: [1] }))
  _ = added(sell(1, 1200, on: "2026-10-10"))
  closed("2026-10-31")
}

fn close_november() -> Reply {
  expect admin().delete("/bills/2").status() == 204
  _ = added(attach(Bill { amount_cents: 500, shipment_ids: [1] }))
  expect scene.close(1).status() == 204
  closed("2026-11-30")
}

test "a period's statement stands still, and the next shows what late bills moved" {
  with_catalog(() => {
    first = close_september()
    expect_statement(first, none, september, accrued_cents: 1000)
    expect rows_of(1) == [september]

    second = close_october()
    expect_statement(second, "2026-10-01", october)
    expect admin().get("/margins/sales").int_at("items.0.margin_cents") == -1200
    expect admin().get("/stock/costs?on=2026-09-30").int_at("items.0.cost_cents") == 5600
    expect admin().get("/periods/1").body == first.body and rows_of(1) == [september]

    third = close_november()
    expect_statement(third, "2026-11-01", november)
    expect admin().get("/periods").json_at("items") == "[{first.body},{second.body},{third.body}]"
    expect [1, 2, 3].flat_map(id => rows_of(id)) == [september, october, november]

    next = admin().get("/periods?limit=2").text_at("next")
    expect admin().get("/periods?after={next}").json_at("items") == "[{third.body}]"
    for path in ["/periods/4", "/periods/4/products"] { expect admin().get(path).status() == 404 }
  })
}

fn close_three_products() -> Reply {
  crate = added(admin().post("/products", `{"sku":"C","name":"Crate"}`))
  lines = [
    Goods { quantity: 3, value_cents: 100 },
    Goods { product_id: pillow, quantity: 1, value_cents: 500 },
  ]
  _ = receive("S-1", lines, on: "2026-09-01")
  _ = receive("S-2", [Goods { product_id: crate, quantity: 1, value_cents: 700 }], on: "2026-09-01")
  _ = added(transfer(1, east, west, "2026-09-02"))
  for (from, product_id) in [(west, anvil), (east, pillow), (east, crate)] {
    _ = added(sell(1, 1200, from, "2026-09-03", product_id))
  }

  closed("2026-09-30")
}

test "a period has a row for each product whose figures aren't all 0" {
  with_catalog(() => {
    expect_statement(close_three_products(), none, Figures {
      received_cents: 1300,
      sold_cents: 1234,
      closing_cents: 66,
    })

    next = admin().get("/periods/1/products?limit=2").text_at("next")
    last = admin().get("/periods/1/products?after={next}")
    expect last.json_at("items").starts_with(`[{"product_id":3,"sku":"C","name":"Crate",`)

    _ = added(attach(Bill { amount_cents: 8, shipment_ids: [1] }))
    total = Figures {
      opening_cents: 66,
      late_stock_cents: 3,
      late_sold_cents: 5,
      closing_cents: 69,
    }

    expect_statement(closed("2026-10-31"), "2026-10-01", total)
    expect rows_of(2) == [Figures { ..total, late_sold_cents: 1 }, Figures { late_sold_cents: 4 }]
  })
}

test "a period accrues the estimates on its shipments, less their partial bills" {
  with_catalog(() => {
    goods = Goods { quantity: 1, value_cents: 1000 }
    shipment_ids = ["2026-09-30", "2026-10-01"].map(day => receive(day, [goods], on: day))
    _ = added(estimate(1000, shipment_ids))
    _ = added(attach(Bill { is_partial: true, amount_cents: 400, shipment_ids }))
    first = Figures { received_cents: 1500, closing_cents: 1500 }
    expect_statement(closed("2026-09-30"), none, first, accrued_cents: 300)
    drafted = Figures { opening_cents: 1500, received_cents: 1500, closing_cents: 3000 }
    expect_statement(draft("2026-10-31"), "2026-10-01", drafted, accrued_cents: 600)

    _ = added(attach(Bill { is_partial: true, amount_cents: 800, reference: "F-2", shipment_ids }))
    second = Figures {
      opening_cents: 1500,
      late_stock_cents: 100,
      received_cents: 1600,
      closing_cents: 3200,
    }

    expect_statement(closed("2026-10-31"), "2026-10-01", second)
  })
}

test "a period's statement is the same however small its batches are" {
  with_catalog(() => {
    _ = close_three_products()
    _ = added(estimate(91, [1, 2, receive("S-3", [anvils], on: "2026-10-02")]))
    with db.Pool = db.new_pool(), db.Db = test_db.of_scene() {
      through = Date { year: 2026, month: 10, day: 31 }
      for batch_size in 1..=3 {
        statement = db.snapshot(tx => draw_up(edit tx, through, (_, _) => {}, batch_size))
        expect json.encode(statement.view()) == draft("{through}").body
      }
    }
  })
}

// A scene begins just after 09:00 UTC on 2027-03-01.
test "a period ends after the last one, on a day that has ended everywhere" {
  with_catalog(() => {
    expect_statement(closed("0987-01-02"), none, Figures {})
    for day in ["0987-01-02", "0001-01-01"] {
      refused = close_through(day)
      expect refusal(refused) == "409 period_closed"
      expect refused.text_at("error") == "the books are closed through 0987-01-02"
      expect draft(day).status() == 409 and draft(day).body == refused.body
    }

    move_clock(2h + 55m)
    for day in ["2027-02-28", "2027-03-01", "9999-12-31", "0000-01-01", "2026-09-31", ""] {
      expect close_through(day).status() == 400 and draft(day).status() == 400
    }

    move_clock(5m)
    expect_statement(closed("2027-02-28"), "0987-01-03", Figures {})
  })
}

fn log_each_kind(on: Str) -> List<Reply> {
  [log_shipment("S-3", [anvils], east, on), transfer(1, east, west, on), sell(1, 1200, east, on)]
}

fn expect_locked(reply: Reply) {
  expect refusal(reply) == "409 period_closed"
  expect reply.text_at("error").contains("2026-09-30")
}

test "nothing that's dated in a closed period is logged, corrected or deleted" {
  with_catalog(() => {
    for reference in ["S-1", "S-2"] { _ = receive(reference, [anvils], on: "2026-09-05") }
    moved = added(transfer(1, east, west, "2026-09-06"))
    sold = added(sell(1, 1200, on: "2026-09-07"))
    _ = closed("2026-09-30")
    lists = ["/shipments", "/shipments/2", "/transfers", "/sales", "/stock/costs", "/periods"]
    before = lists.map(path => admin().get(path).body)

    for reply in log_each_kind("2026-09-30") + log_each_kind("2026-08-01") { expect_locked(reply) }
    for path in ["/sales/{sold}", "/transfers/{moved}", "/shipments/2"] {
      expect_locked(admin().delete(path))
    }

    expect_locked(scene.correct(2, 2, Goods { ..anvils, value_cents: 5 }))
    for day in ["2026-09-30", "2026-09-15"] {
      expect_locked(close_through(day))
      expect_locked(draft(day))
    }

    expect lists.map(path => admin().get(path).body) == before
    for reply in log_each_kind("2026-10-01") { _ = added(reply) }
  })
}

// Otherwise someone might reopen it and delete its bills, only to be refused anyway.
test "a shipment that's billed and closed is refused for its period first" {
  with_catalog(() => {
    _ = close_september()
    _ = added(attach(Bill { amount_cents: 4000, shipment_ids: [1] }))
    expect scene.close(1).status() == 204
    expect_locked(scene.correct(1, 1, anvils))
    expect_locked(admin().delete("/shipments/1"))
    expect reopen(1).status() == 204
  })
}

test "a manager reopens the latest period, and it's as if that had never been closed" {
  with_catalog(() => {
    _ = (close_september(), close_october(), close_november())
    manager = hire(:manager)
    expect hire(:bookkeeper).delete("/periods/3").status() == 403
    refused = manager.delete("/periods/2")
    expect refusal(refused) == "409 later_period"
    expect [3, 2, 2].map(id => manager.delete("/periods/{id}").status()) == [204, 204, 404]

    expect_locked(sell(1, 1200, on: "2026-09-30"))
    _ = added(sell(1, 1200, on: "2026-10-01"))
    total = Figures {
      opening_cents: 4400,
      late_stock_cents: -200,
      late_sold_cents: -300,
      sold_cents: 2100,
      closing_cents: 2100,
    }

    expect_statement(closed("2026-11-30"), "2026-10-01", total)
  })
}

test "a repeated closing gets its statement, until the period is reopened" {
  with_catalog(() => {
    bookkeeper = hire(:bookkeeper).with_header("idempotency-key", "k")
    first = close_through("2026-09-30", bookkeeper)
    expect close_through("2026-09-30", bookkeeper).body == first.body
    expect admin().delete("/periods/{added(first)}").status() == 204
    expect close_through("2026-09-30", bookkeeper).status() == 409
    expect admin().get("/periods").int_at("items.size") == 0
  })
}

// ## Races

test "each sale that races with two closings is either in the one statement, or refused" {
  with_catalog(() => {
    _ = receive("S-1", [Goods { ..anvils, quantity: 100 }], on: "2026-09-01")
    statuses = tasks.map_index(18, i => {
      reply = if i is 8 | 9 { close_through("2026-09-30") } else { sell(1, 1200, on: "2026-09-30") }
      reply.status()
    })

    sales = statuses[..8] + statuses[10..]
    expect statuses[8..10].sorted() == [201, 409] and sales.all(status => status is 201 | 409)
    sold_cents = 100 * sales.count(status => status == 201)
    total = Figures { received_cents: 10_000, sold_cents, closing_cents: 10_000 - sold_cents }
    expect_statement(admin().get("/periods/1"), none, total)
  })
}

type Rival = sale | deletion | correction | new_date | bill | reopening | later_closing

fn send(rival: Rival) -> Reply {
  match rival {
    :sale => sell(1, 1200, on: "2026-10-31")
    :deletion => admin().delete("/sales/2")
    :correction => scene.correct(1, 1, Goods { ..anvils, value_cents: 20_000 })
    :new_date => scene.correct_arrival(2, "2026-10-10")
    :bill => estimate(500, [1])
    :reopening => admin().delete("/periods/1")
    :later_closing => close_through("2026-11-30")
  }
}

// The rival's status, and what October's statement has as from, received, sold and accrued.
fn outcomes(rival: Rival) -> List<Text> {
  match rival {
    :sale => ["201 2026-10-01 10000 7000 0", "409 2026-10-01 10000 6000 0"]
    :deletion => ["204 2026-10-01 10000 0 0", "409 2026-10-01 10000 6000 0"]
    :correction => ["200 2026-10-01 20000 12000 0", "409 2026-10-01 10000 6000 0"]
    :new_date => ["200 2026-10-01 30000 9000 0", "409 2026-10-01 10000 6000 0"]
    :bill => ["201 2026-10-01 10500 6300 500", "201 2026-10-01 10000 6000 0"]
    :reopening => ["204 null 10000 6000 0", "409 2026-10-01 10000 6000 0"]
    :later_closing => ["201 period_closed", "201 2026-10-01 10000 6000 0"]
  }
}

fn summary(closing: Reply) -> Text {
  if closing.status() != 201 { return closing.text_at("code") }
  fields = ["from", "received_cents", "sold_cents", "accrued_cents"]
  fields.map(field => closing.json_at(field)).join(" ").replace("\"", "")
}

test "a change that races with a period's closing comes wholly before it, or wholly after" {
  set_time_limit(5m)
  rival = each(Rival.all)
  with_catalog(() => {
    _ = added(close_through("2026-09-30"))
    _ = receive("S-1", [anvils], on: "2026-10-05")
    _ = added(sell(6, 7200, on: "2026-10-20"))
    if rival == :new_date {
      _ = receive("S-2", [Goods { ..anvils, value_cents: 20_000 }], on: "2026-11-05")
    }

    replies = at_once(2, i => if i == 0 { close_through("2026-10-31") } else { send(rival) })
    expect outcomes(rival).has("{replies[1].status()} {summary(replies[0])}")
  })
}
