import keys
import tasks
import server/scenarios
import ./scene {
  Goods, added, admin, east, january, receive, refusal, sell, stock_at, ten_anvils, transfer, west,
  with_catalog,
}

with scenarios, Keys, keys.KeyChecks = scene.secrets()

test "transfers and sales leave at their warehouse's running average" {
  with_catalog(() => {
    _ = receive("S-1", [ten_anvils])
    _ = receive("S-2", [Goods { quantity: 5, value_cents: 2000 }], to: west)
    _ = added(transfer(5, east, west))
    _ = added(sell(2, 900, from: west))
    expect stock_at(east) == (5, 500) and stock_at(west) == (8, 2000)
    expect admin().get("/transfers").int_at("items.size") == 1
    expect admin().get("/sales").int_at("items.size") == 1
    expect transfer(1, east, east).text_at("code") == "same_warehouse"
  })
}

test "the spare cents of transfers don't pile up on the units that remain" {
  set_time_limit(2m)
  with_catalog(() => {
    for round in 0..200 {
      _ = receive("S-{round}", [Goods { quantity: 100, value_cents: 1 }])
      _ = added(transfer(1, east, west, on: january(1)))
      _ = added(sell(99, 5, on: january(1)))
    }

    expect stock_at(east) == (0, 0) and stock_at(west) == (200, 2)
    expect admin().get("/margins/products").int_at("items.0.cost_cents") == 198
  })
}

test "a shipment that's logged late joins the average on its own day" {
  with_catalog(() => {
    _ = receive("S-1", [ten_anvils])
    _ = added(sell(10, 5000, on: january(9)))
    _ = receive("S-2", [Goods { quantity: 10, value_cents: 3000 }], on: january(5))
    expect stock_at(east) == (10, 2000)
  })
}

test "nothing leaves before it has come, or if a later day would go short" {
  with_catalog(() => {
    _ = receive("S-1", [ten_anvils], on: january(5))
    expect sell(1, 100, on: january(4)).text_at("code") == "not_enough_stock"
    expect sell(1, 100, from: west).text_at("code") == "not_enough_stock"
    _ = added(sell(8, 100, on: january(20)))
    expect transfer(3, east, west, on: january(10)).text_at("error")
      == "warehouse 1 would be 1 short of product 1 on 2027-01-20"
    expect stock_at(east) == (2, 200) and stock_at(west) == (0, 0)
  })
}

test "an entry's place within its day changes only if it's deleted and logged again" {
  with_catalog(() => {
    _ = receive("S-1", [ten_anvils], on: "2026-11-01")
    first = added(sell(10, 900, on: "2026-11-10"))
    _ = receive("S-2", [Goods { ..ten_anvils, value_cents: 3000 }], on: "2026-11-10")
    refused = sell(5, 900, on: "2026-11-05")
    expect refusal(refused) == "409 not_enough_stock"
    expect refused.text_at("error") == "warehouse 1 would be 5 short of product 1 on 2026-11-10"

    expect admin().delete("/sales/{first}").status() == 204
    _ = added(sell(10, 900, on: "2026-11-10"))
    _ = added(sell(5, 900, on: "2026-11-05"))
    sales = admin().get("/margins/sales")
    expect sales.int_at("items.0.cost_cents") == 2334 and sales.int_at("items.1.cost_cents") == 500
    expect stock_at(east) == (5, 1166)
  })
}

test "sellers who race for the last units can't oversell" {
  with_catalog(() => {
    _ = receive("S-1", [ten_anvils])
    statuses = tasks.map_index(4, _ => sell(4, 100).status())
    expect statuses.sorted() == [201, 201, 409, 409]
    expect stock_at(east) == (2, 200)
  })
}

test "a retry doesn't sell twice, even if a reply is lost" {
  with_catalog(() => {
    _ = receive("S-1", [ten_anvils])
    seller = admin().with_header("idempotency-key", "k")
    _ = simulate(only: [:lost_reply], () => sell(4, 100, by: seller))
    _ = added(sell(4, 100, by: seller))
    expect stock_at(east) == (6, 600)
  })
}

test "a repeated sale gets its first reply, and its key can't be used for another" {
  with_catalog(() => {
    _ = receive("S-1", [ten_anvils], on: "2026-11-01")
    seller = admin().with_header("idempotency-key", "k")
    (first, again) = (sell(4, 900, by: seller), sell(4, 900, by: seller))
    expect first.status() == 201 and again.status() == 201 and again.body == first.body
    expect refusal(sell(5, 900, by: seller)) == "409 key_reused" and stock_at(east) == (6, 600)
  })
}

test "a transfer or a sale is deleted by its own route, once nothing needs it" {
  with_catalog(() => {
    _ = receive("S-1", [ten_anvils])
    (moved, sold) = (added(transfer(5, east, west)), added(sell(2, 900, from: west)))
    expect admin().delete("/transfers/{moved}").text_at("code") == "not_enough_stock"
    for path in ["/sales/{moved}", "/transfers/{sold}", "/sales/1", "/transfers/1"] {
      expect admin().delete(path).status() == 404
    }

    expect admin().delete("/sales/{sold}").status() == 204 and stock_at(west) == (5, 500)
    expect admin().delete("/transfers/{moved}").status() == 204
    expect stock_at(east) == (10, 1000) and stock_at(west) == (0, 0)
  })
}
