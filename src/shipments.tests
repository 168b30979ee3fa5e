import keys
import server/scenarios
import ./scene { admin, east, pillow, receive, shipment_body, with_catalog }

with scenarios, Keys, keys.KeyChecks = scene.secrets()

const anvils = scene.Goods { quantity: 10, value_cents: 1000 }

test "a shipment is logged with its lines, once" {
  with_catalog(() => {
    id = receive("S-1", [anvils, scene.Goods { ..anvils, product_id: pillow }])
    expect admin().get("/shipments/{id}").int_at("lines.1.product_id") == pillow
    expect admin().get("/shipments?reference=S-1").int_at("items.0.id") == id
    expect admin().get("/shipments/99").status() == 404
    again = admin().post("/shipments", shipment_body("S-1", [anvils]))
    expect again.text_at("code") == "reference_taken"
  })
}

test "a shipment that makes no sense is refused" {
  with_catalog(() => {
    for body in [
      shipment_body("S-1", []),
      shipment_body("S-1", [anvils], to: 99),
      shipment_body("S-1", [anvils], east, "2027-03-02"),
      shipment_body("S-1", [anvils], east, "0000-01-01"),
      shipment_body("S-1", [anvils, scene.Goods { ..anvils, product_id: 99 }]),
      shipment_body("S-1", [scene.Goods { ..anvils, quantity: 0 }]),
      shipment_body("S-1", [scene.Goods { ..anvils, value_cents: -1 }]),
      shipment_body("S-1", [scene.Goods { ..anvils, weight_grams: 0 }]),
    ] {
      expect admin().post("/shipments", body).status() == 400
    }

    expect admin().get("/shipments").int_at("items.size") == 0
  })
}
