import keys
import server/scenarios
import ./scene {
  Goods, added, admin, east, estimate, log_shipment, pillow, receive, sell, stock_at, ten_anvils,
  with_catalog,
}

with scenarios, Keys, keys.KeyChecks = scene.secrets()

test "a shipment is logged with its lines, once" {
  with_catalog(() => {
    id = receive("S-1", [ten_anvils, Goods { ..ten_anvils, product_id: pillow }])
    expect admin().get("/shipments/{id}").int_at("lines.1.product_id") == pillow
    expect admin().get("/shipments?reference=S-1").int_at("items.0.id") == id
    expect admin().get("/shipments/99").status() == 404
    again = log_shipment("S-1", [ten_anvils])
    expect again.text_at("code") == "reference_taken"
  })
}

test "a shipment that makes no sense is refused" {
  with_catalog(() => {
    for reply in [
      log_shipment("S-1", []),
      log_shipment("S-1", [ten_anvils], to: 99),
      log_shipment("S-1", [ten_anvils], east, "2027-03-02"),
      log_shipment("S-1", [ten_anvils], east, "0000-01-01"),
      log_shipment("S-1", [ten_anvils, Goods { ..ten_anvils, product_id: 99 }]),
      log_shipment("S-1", [Goods { ..ten_anvils, quantity: 0 }]),
      log_shipment("S-1", [Goods { ..ten_anvils, value_cents: -1 }]),
      log_shipment("S-1", [Goods { ..ten_anvils, weight_grams: 0 }]),
    ] {
      expect reply.status() == 400
    }

    expect admin().get("/shipments").int_at("items.size") == 0
  })
}

fn correction(quantity: Int, value_cents: Int) -> Text {
  json.encode(Correction { quantity, value_cents, weight_grams: 1, volume_cm3: 1 })
}

test "a corrected line changes the cost of what was sold from it" {
  with_catalog(() => {
    (id, other) = (receive("S-1", [ten_anvils]), receive("S-2", [ten_anvils], to: scene.west))
    _ = added(sell(4, 900))
    path = "/shipments/{id}/lines/1"
    expect admin().put(path, correction(3, 1000)).text_at("code") == "not_enough_stock"
    expect admin().put("/shipments/{other}/lines/1", correction(8, 1600)).status() == 404
    expect admin().put(path, correction(8, 1600)).status() == 200 and stock_at(east) == (4, 800)
    _ = added(estimate(5, [id]))
    expect admin().put(path, correction(9, 1600)).text_at("code") == "shipment_billed"
  })
}

test "a shipment is deleted only if no bill or sale needs it" {
  with_catalog(() => {
    id = receive("S-1", [Goods { ..ten_anvils, value_cents: 9999 }])
    _ = added(sell(4, 900))
    expect admin().delete("/shipments/{id}").text_at("code") == "not_enough_stock"
    other = receive("S-2", [ten_anvils])
    expect admin().delete("/shipments/{id}").status() == 204 and stock_at(east) == (6, 600)
    expect admin().delete("/shipments/{id}").status() == 404
    _ = added(estimate(5, [other]))
    expect admin().delete("/shipments/{other}").text_at("code") == "shipment_billed"
  })
}
