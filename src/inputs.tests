import json
import keys
import server/scenarios { Reply }
import ./scene { Goods, added, admin, anvil, east, west, with_catalog }

with scenarios, Keys, keys.KeyChecks = scene.secrets()

fn receive(reference: Str, value_cents: Int, on: Str) -> Reply {
  goods = [Goods { quantity: 10, value_cents }]
  admin().post("/shipments", scene.shipment_body(reference, goods, east, on))
}

fn sell(quantity: Int, on: Str) -> Reply {
  body = json.object()
    .put("product_id", anvil)
    .put("warehouse_id", east)
    .put("quantity", quantity)
    .put("revenue_cents", 900)
    .put("sold_on", on)
  admin().post("/sales", body.finish())
}

fn move_one_west(on: Str) -> Reply {
  body = json.object()
    .put("product_id", anvil)
    .put("quantity", 1)
    .put("from_warehouse_id", east)
    .put("to_warehouse_id", west)
    .put("moved_on", on)
  admin().post("/transfers", body.finish())
}

fn cost_of_first_sale() -> Int { admin().get("/margins/sales").int_at("items.0.cost_cents") }

test "a shipment whose year is mistyped doesn't turn an earlier sale into a loss" {
  with_catalog(() => {
    id = added(receive("S-1", 1000, "2026-11-01"))
    _ = added(sell(5, "2026-11-10"))
    for reply in [
      receive("S-2", 3000, "0026-11-20"),
      receive("S-2", 3000, "1999-12-31"),
      sell(1, "1999-12-31"),
      move_one_west("1999-12-31"),
      scene.correct_arrival(id, "1999-12-31"),
    ] {
      expect reply.status() == 400 and reply.text_at("code") == "early_date"
    }

    expect cost_of_first_sale() == 500
    _ = added(receive("S-2", 3000, "2000-01-01"))
    expect cost_of_first_sale() == 1000
  })
}

test "a refusal for short stock writes its date in full" {
  with_catalog(() => {
    _ = added(receive("S-1", 1000, "2026-11-01"))
    refused = sell(1, "2026-01-02")
    expect refused.status() == 409 and refused.text_at("code") == "not_enough_stock"
    expect refused.text_at("error") == "warehouse 1 would be 1 short of product 1 on 2026-01-02"
  })
}
