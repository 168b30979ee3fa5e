import keys
import tasks
import server/scenarios
import server/test_db
import ./scene { Goods, admin, anvil, east, january, pillow, receive, stock_at, west, with_catalog }

with scenarios, Keys, keys.KeyChecks = scene.secrets()

test "shipments add up in their own warehouses, in the order of their days" {
  with_catalog(() => {
    _ = receive("S-1", [Goods { quantity: 10, value_cents: 1000 }], on: january(5))
    _ = receive("S-2", [
      Goods { quantity: 1, value_cents: 70 },
      Goods { quantity: 2, value_cents: 30 },
    ])
    _ = receive("S-3", [Goods { quantity: 4, value_cents: 900 }], to: west)
    expect stock_at(east) == (13, 1100) and stock_at(west) == (4, 900)
    expect admin().get("/stock?on=2027-01-04").int_at("items.0.quantity") == 3
    expect admin().get("/stock?product_id={pillow}").int_at("items.size") == 0
  })
}

test "stock is listed a page at a time" {
  with_catalog(() => {
    for to in [east, west] {
      _ = receive("S-{to}", [Goods { quantity: 1, value_cents: 1 }], to)
    }

    next = admin().get("/stock?limit=1").text_at("next")
    expect admin().get("/stock?after={next}").int_at("items.0.warehouse_id") == west
  })
}

test "pages of any size have all of the stock, once and in order" {
  path = each("/stock", "/stock/costs")
  limit = each(1..=4)
  with_catalog(() => {
    goods = Goods { quantity: 1, value_cents: 1 }
    for to in [west, east] {
      _ = receive("S-{to}", [Goods { ..goods, product_id: pillow }, goods], to)
    }

    var listed = List<(Int, Int)>(), after = ""
    loop {
      page = json.parse(admin().get("{path}?limit={limit}&after={after}").body)
      for row in page.at("items").items() {
        listed.push((row.at("product_id").int(), row.at("warehouse_id").int()))
      }

      after = page.at("next").opt_text() else break
    }

    expect listed == [(anvil, east), (anvil, west), (pillow, east), (pillow, west)]
    for cursor in ["1", "1-", "1-x", "1-2-3"] {
      expect admin().get("{path}?after={cursor}").status() == 400
    }
  })
}

test "a warehouse's cost is the same whether it's listed alone or with the others, on any day" {
  with_catalog(() => {
    _ = receive("S-1", [Goods { quantity: 3, value_cents: 100 }])
    _ = scene.added(scene.transfer(2, east, west, on: january(10)))
    expect stock_at(east) == (1, 33) and stock_at(west) == (2, 67)
    _ = scene.added(scene.sell(1, 50, on: january(11)))
    expect stock_at(west) == (2, 66)
    expect admin().get("/stock/costs?on=2027-01-10").int_at("items.1.cost_cents") == 67
    expect admin().get("/stock/costs?on=2027-01-09").int_at("items.0.cost_cents") == 100
  })
}

// Each row's product, warehouse and quantity.
fn listed(query: Str = "") -> List<(Int, Int, Int)> {
  page = json.parse(admin().get("/stock?{query}").body)
  var rows = List<(Int, Int, Int)>()
  for row in page.at("items").items() {
    rows.push((row.at("product_id").int(), row.at("warehouse_id").int(), row.at("quantity").int()))
  }

  rows
}

test "a product is off the list while it's sold out, but is still there on the days that it was held" {
  with_catalog(() => {
    anvils = Goods { quantity: 10, value_cents: 1000 }
    id = receive("S-1", [anvils, Goods { ..anvils, product_id: pillow }], on: january(2))
    _ = scene.added(scene.transfer(4, east, west, on: january(3)))
    _ = scene.added(scene.sell(6, 900, on: january(4)))
    sale = scene.added(scene.sell(4, 900, from: west, on: january(5)))
    pillows = (pillow, east, 10)
    expect listed() == [pillows] and listed("on=2027-01-05") == [pillows]
    expect listed("on=2027-01-04") == [(anvil, west, 4), pillows]
    expect listed("on=2027-01-02") == [(anvil, east, 10), pillows] and listed("on=2027-01-01") == []

    // It comes back and goes again in each way that it can.
    expect scene.correct(id, 1, Goods { ..anvils, quantity: 11 }).status() == 200
    expect listed() == [(anvil, east, 1), pillows]
    expect scene.correct(id, 1, anvils).status() == 200 and listed() == [pillows]

    other = receive("S-2", [anvils], to: west, on: january(9))
    expect listed() == [(anvil, west, 10), pillows] and listed("on=2027-01-08") == [pillows]
    expect admin().delete("/shipments/{other}").status() == 204 and listed() == [pillows]
    expect test_db.rows("select id from product where is_in_stock").size == 1

    expect admin().delete("/sales/{sale}").status() == 204
    expect listed() == [(anvil, west, 4), pillows]
  })
}

fn sell_out_or_restock(turn: Int) -> Int {
  if turn == 0 { return scene.sell(10, 900).status() }
  scene.log_shipment("S-2", [Goods { quantity: 10, value_cents: 1000 }], west).status()
}

test "a product stays on the list if its last units are sold just as more come" {
  set_time_limit(5m)
  with_catalog(() => {
    _ = receive("S-1", [Goods { quantity: 10, value_cents: 1000 }])
    statuses = simulate(only: [:slow], () => tasks.map_index(2, turn => sell_out_or_restock(turn)))

    // A transaction that's held up for seconds is rolled back with 503, and its client tries again.
    for turn, status in statuses {
      expect (if status == 503 { sell_out_or_restock(turn) } else { status }) == 201
    }

    expect listed() == [(anvil, west, 10)]
  })
}
