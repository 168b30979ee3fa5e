import json
import keys
import server/scenarios
import ./scene { Goods, added, admin, with_catalog }

with scenarios, Keys, keys.KeyChecks = scene.secrets()

fn sell(quantity: Int, revenue_cents: Int, on: Str) {
  body = json.object()
    .put("product_id", scene.anvil)
    .put("warehouse_id", scene.east)
    .put("quantity", quantity)
    .put("revenue_cents", revenue_cents)
    .put("sold_on", on)
  _ = added(admin().post("/sales", body.finish()))
}

fn expect_unknown(target: Str, name: Str) {
  reply = admin().get(target)
  expect (target, reply.status()) == (target, 400)
  expect reply.text_at("code") == "unknown_name" and reply.text_at("field") == name
}

test "a month's loss isn't shown as a profit because its filter has the wrong name" {
  with_catalog(() => {
    goods = [Goods { quantity: 10, value_cents: 1000 }]
    _ = added(admin().post("/shipments", scene.shipment_body("S-1", goods, on: "2026-11-01")))
    sell(5, 300, "2026-11-10")
    sell(3, 900, "2026-12-10")
    for (query, margin) in [
      ("to=2026-11-30&limit=1", -200),
      ("t%6f=2026-11-30&", -200),
      ("to=", 400),
    ] {
      expect admin().get("/margins/products?{query}").int_at("items.0.margin_cents") == margin
    }

    expect_unknown("/margins/products?through=2026-11-30", "through")
    expect_unknown("/margins/sales?is_los=true", "is_los")
    expect_unknown("/stock/costs?through=2026-11-30", "through")
    expect_unknown("/stock?to=", "to")
    expect_unknown("/sales?warehouse_id=1", "warehouse_id")
    expect_unknown("/periods/draft?through=2026-11-30&product_id=1", "product_id")
    expect_unknown("/shipments/1?on=2026-11-30", "on")
    expect admin().get("/healthz?x=1").status() == 200
  })
}
