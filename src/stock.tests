import keys
import server/scenarios
import ./scene { Goods, admin, anvil, east, pillow, receive, stock_at, west, with_catalog }

with scenarios, Keys, keys.KeyChecks = scene.secrets()

test "shipments add up in their own warehouses, in the order of their days" {
  with_catalog(() => {
    _ = receive("S-1", [Goods { quantity: 10, value_cents: 1000 }], day: 5)
    _ = receive("S-2", [
      Goods { quantity: 1, value_cents: 70 },
      Goods { quantity: 2, value_cents: 30 },
    ])
    _ = receive("S-3", [Goods { quantity: 4, value_cents: 900 }], to: west)
    expect stock_at(east) == (13, 1100) and stock_at(west) == (4, 900)
    expect admin().get("/stock?on=2027-01-04").int_at("items.0.quantity") == 3
    expect admin().get("/stock?product_id={pillow}").int_at("items.size") == 0
  })
}

test "stock is listed a page at a time" {
  with_catalog(() => {
    for to in [east, west] {
      _ = receive("S-{to}", [Goods { quantity: 1, value_cents: 1 }], to)
    }

    next = admin().get("/stock?limit=1").text_at("next")
    expect admin().get("/stock?after={next}").int_at("items.0.warehouse_id") == west
  })
}

test "pages of any size have all of the stock, once and in order" {
  path = each("/stock", "/stock/costs")
  limit = each(1..=4)
  with_catalog(() => {
    goods = Goods { quantity: 1, value_cents: 1 }
    for to in [west, east] {
      _ = receive("S-{to}", [Goods { ..goods, product_id: pillow }, goods], to)
    }

    var listed = List<(Int, Int)>(), after = ""
    loop {
      page = json.parse(admin().get("{path}?limit={limit}&after={after}").body)
      for row in page.at("items").items() {
        listed.push((row.at("product_id").int(), row.at("warehouse_id").int()))
      }

      after = page.at("next").opt_text() else break
    }

    expect listed == [(anvil, east), (anvil, west), (pillow, east), (pillow, west)]
    for cursor in ["1", "1-", "1-x", "1-2-3"] {
      expect admin().get("{path}?after={cursor}").status() == 400
    }
  })
}

test "a warehouse's cost is the same whether it's listed alone or with the others, on any day" {
  with_catalog(() => {
    _ = receive("S-1", [Goods { quantity: 3, value_cents: 100 }])
    _ = scene.added(scene.transfer(2, east, west, day: 10))
    expect stock_at(east) == (1, 33) and stock_at(west) == (2, 67)
    _ = scene.added(scene.sell(1, 50, day: 11))
    expect stock_at(west) == (2, 66)
    expect admin().get("/stock/costs?on=2027-01-10").int_at("items.1.cost_cents") == 67
    expect admin().get("/stock/costs?on=2027-01-09").int_at("items.0.cost_cents") == 100
  })
}
