import keys
import server/scenarios
import server/test_db
import ./scene {
  Goods, admin, anvil, at_once, east, january, log_shipment, pillow, receive, sell, stock_at,
  ten_anvils, west, with_catalog,
}

with scenarios, Keys, keys.KeyChecks = scene.secrets()

test "shipments add up in their own warehouses, in the order of their days" {
  with_catalog(() => {
    _ = receive("S-1", [ten_anvils], on: january(5))
    _ = receive("S-2", [
      Goods { quantity: 1, value_cents: 70 },
      Goods { quantity: 2, value_cents: 30 },
    ])
    _ = receive("S-3", [Goods { quantity: 4, value_cents: 900 }], to: west)
    expect stock_at(east) == (13, 1100) and stock_at(west) == (4, 900)
    expect admin().get("/stock?on=2027-01-04").int_at("items.0.quantity") == 3
    expect admin().get("/stock?product_id={pillow}").int_at("items.size") == 0
  })
}

test "stock is listed a page at a time" {
  with_catalog(() => {
    for to in [east, west] {
      _ = receive("S-{to}", [Goods { quantity: 1, value_cents: 1 }], to)
    }

    next = admin().get("/stock?limit=1").text_at("next")
    expect admin().get("/stock?after={next}").int_at("items.0.warehouse_id") == west
  })
}

test "pages of any size have all of the stock, once and in order" {
  path = each("/stock", "/stock/costs")
  limit = each(1..=4)
  with_catalog(() => {
    goods = Goods { quantity: 1, value_cents: 1 }
    for to in [west, east] {
      _ = receive("S-{to}", [Goods { ..goods, product_id: pillow }, goods], to)
    }

    var listed = List<(Int, Int)>(), after = ""
    loop {
      page = json.parse(admin().get("{path}?limit={limit}&after={after}").body)
      for row in page.at("items").items() {
        listed.push((row.at("product_id").int(), row.at("warehouse_id").int()))
      }

      after = page.at("next").opt_text() else break
    }

    expect listed == [(anvil, east), (anvil, west), (pillow, east), (pillow, west)]
    for cursor in ["1", "1-", "1-x", "1-2-3"] {
      expect admin().get("{path}?after={cursor}").status() == 400
    }
  })
}

test "a warehouse's cost is the same whether it's listed alone or with the others, on any day" {
  with_catalog(() => {
    _ = receive("S-1", [Goods { quantity: 3, value_cents: 100 }])
    _ = scene.added(scene.transfer(2, east, west, on: january(10)))
    expect stock_at(east) == (1, 33) and stock_at(west) == (2, 67)
    _ = scene.added(sell(1, 50, on: january(11)))
    expect stock_at(west) == (2, 66)
    expect admin().get("/stock/costs?on=2027-01-10").int_at("items.1.cost_cents") == 67
    expect admin().get("/stock/costs?on=2027-01-09").int_at("items.0.cost_cents") == 100
  })
}

// Each row's product, warehouse and quantity.
fn listed(query: Str = "") -> List<(Int, Int, Int)> {
  page = json.parse(admin().get("/stock?{query}").body)
  var rows = List<(Int, Int, Int)>()
  for row in page.at("items").items() {
    rows.push((row.at("product_id").int(), row.at("warehouse_id").int(), row.at("quantity").int()))
  }

  rows
}

test "a product is off the list while it's sold out, but is still there on the days that it was held" {
  with_catalog(() => {
    id = receive("S-1", [ten_anvils, Goods { ..ten_anvils, product_id: pillow }], on: january(2))
    _ = scene.added(scene.transfer(4, east, west, on: january(3)))
    _ = scene.added(sell(6, 900, on: january(4)))
    sale = scene.added(sell(4, 900, from: west, on: january(5)))
    pillows = (pillow, east, 10)
    expect listed() == [pillows] and listed("on=2027-01-05") == [pillows]
    expect listed("on=2027-01-04") == [(anvil, west, 4), pillows]
    expect listed("on=2027-01-02") == [(anvil, east, 10), pillows] and listed("on=2027-01-01") == []

    // It comes back and goes again in each way that it can.
    expect scene.correct(id, 1, Goods { ..ten_anvils, quantity: 11 }).status() == 200
    expect listed() == [(anvil, east, 1), pillows]
    expect scene.correct(id, 1, ten_anvils).status() == 200 and listed() == [pillows]

    other = receive("S-2", [ten_anvils], to: west, on: january(9))
    expect listed() == [(anvil, west, 10), pillows] and listed("on=2027-01-08") == [pillows]
    expect admin().delete("/shipments/{other}").status() == 204 and listed() == [pillows]
    expect test_db.rows("select id from product where is_in_stock").size == 1

    expect admin().delete("/sales/{sale}").status() == 204
    expect listed() == [(anvil, west, 4), pillows]
  })
}

test "a product stays on the list if its last units are sold just as more come" {
  set_time_limit(5m)
  with_catalog(() => {
    _ = receive("S-1", [ten_anvils])
    replies =
      at_once(2, i => if i == 0 { sell(10, 900) } else { log_shipment("S-2", [ten_anvils], west) })
    expect replies.all(reply => reply.status() == 201) and listed() == [(anvil, west, 10)]
  })
}
