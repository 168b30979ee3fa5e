import keys
import tasks
import server/scenarios
import ./scene {
  Bill, Goods, added, admin, anvil, attach, east, estimate, january, pillow, receive, reopen, sell,
  stock_at, transfer, west, with_catalog,
}

with scenarios, Keys, keys.KeyChecks = scene.secrets()

const anvils = Goods { quantity: 10, value_cents: 1000, weight_grams: 900, volume_cm3: 100 }
const pillows = Goods { ..anvils, product_id: pillow, weight_grams: 100, volume_cm3: 300 }

test "a bill is divided over the lines of all its shipments" {
  with_catalog(() => {
    shipment_ids = [receive("S-1", [anvils, pillows]), receive("S-2", [anvils], to: west)]
    id = added(attach(Bill { amount_cents: 1001, basis: "volume", shipment_ids }))
    bill = admin().get("/bills/{id}")
    expect bill.int_at("shipments.0.cents") == 801 and bill.int_at("shipments.1.cents") == 200
    expect admin().get("/bills/{id}/shares").int_at("items.1.cents") == 601
    expect stock_at(east, anvil) == (10, 1200) and stock_at(east, pillow) == (10, 1601)
    expect admin().get("/bills?shipment_id=2").int_at("items.0.id") == id
    expect admin().get("/bills?shipment_id=3").int_at("items.size") == 0
  })
}

test "a late bill follows its units, and those that were sold keep their part" {
  with_catalog(() => {
    id = receive("S-1", [anvils])
    _ = added(transfer(6, east, west))
    _ = added(sell(5, 900, from: west))
    _ = added(attach(Bill { amount_cents: 500, shipment_ids: [id] }))
    expect stock_at(east) == (4, 600) and stock_at(west) == (1, 150)
  })
}

test "the bill of a shipment that sold out leaves the next shipment alone" {
  with_catalog(() => {
    id = receive("S-1", [anvils], on: january(20))
    _ = added(sell(10, 900, on: january(20)))
    _ = receive("S-2", [anvils], on: january(20))
    _ = added(attach(Bill { amount_cents: 500, shipment_ids: [id] }))
    expect stock_at(east) == (10, 1000)
  })
}

test "an invoice is entered once for each kind of charge on it" {
  with_catalog(() => {
    bill = Bill { amount_cents: 500, reference: "inv-7", shipment_ids: [receive("S-1", [anvils])] }
    _ = added(attach(bill))
    expect attach(Bill { ..bill, reference: "INV-7 " }).text_at("code") == "duplicate_bill"
    _ = added(attach(Bill { ..bill, kind: "handling" }))
    expect stock_at(east) == (10, 2000)
  })
}

test "a bill that can't be divided is refused" {
  with_catalog(() => {
    id = receive("S-1", [Goods { ..anvils, value_cents: 0 }])
    bill = Bill { amount_cents: 500, shipment_ids: [id] }
    expect attach(Bill { ..bill, basis: "value" }).text_at("code") == "no_basis"
    expect attach(Bill { ..bill, shipment_ids: [id, id] }).text_at("code") == "repeated_shipment"
    expect attach(Bill { ..bill, shipment_ids: [id, 99] }).text_at("code") == "unknown_shipment"
    expect attach(Bill { ..bill, shipment_ids: [] }).status() == 400
    expect attach(Bill { ..bill, amount_cents: -1 }).status() == 400
    expect admin().get("/bills").int_at("items.size") == 0
  })
}

test "a real bill replaces the estimate of its kind, even if it's divided in another way" {
  with_catalog(() => {
    shipment_ids = [receive("S-1", [anvils, pillows])]
    _ = added(estimate(1000, shipment_ids))
    _ = added(estimate(10, shipment_ids, "handling"))
    expect stock_at(east, anvil) == (10, 1909) and stock_at(east, pillow) == (10, 1101)
    _ = added(attach(Bill { amount_cents: 800, basis: "volume", shipment_ids }))
    expect stock_at(east, anvil) == (10, 1209) and stock_at(east, pillow) == (10, 1601)
    expect admin().get("/stock/costs").int_at("items.0.estimated_cost_cents") == 1909
  })
}

test "an estimate still counts on the shipments that the real bill doesn't cover" {
  with_catalog(() => {
    (first, second) = (receive("S-1", [anvils]), receive("S-2", [anvils], to: west))
    id = added(estimate(400, [first, second]))
    _ = added(attach(Bill { amount_cents: 350, shipment_ids: [first] }))
    expect stock_at(east) == (10, 1350) and stock_at(west) == (10, 1200)
    parts = admin().get("/bills/{id}")
    expect parts.json_at("shipments.0.is_replaced") == "true"
    expect parts.json_at("shipments.1.is_replaced") == "false"
  })
}

test "a shipment has one estimate of a kind, which has to come before the real bill" {
  with_catalog(() => {
    shipment_ids = [receive("S-1", [anvils])]
    expect tasks.map_index(2, _ => estimate(400, shipment_ids).status()).sorted() == [201, 409]
    expect estimate(400, shipment_ids).text_at("code") == "already_estimated"
    _ = added(attach(Bill { kind: "insurance", amount_cents: 5, shipment_ids }))
    expect estimate(400, shipment_ids, "insurance").text_at("code") == "already_billed"
    expect stock_at(east) == (10, 1405)
  })
}

test "a real bill needs its vendor and reference" {
  with_catalog(() => {
    _ = receive("S-1", [anvils])
    body = `{"kind":"freight","basis":"weight","amount_cents":1,"shipment_ids":[1],"vendor":"V"}`
    expect admin().post("/bills", body).text_at("field") == "reference"
  })
}

test "deleting a real bill brings its estimate back, unless the shipment is closed" {
  with_catalog(() => {
    shipment_ids = [receive("S-1", [anvils])]
    _ = added(estimate(200, shipment_ids))
    id = added(attach(Bill { amount_cents: 9000, shipment_ids }))
    expect scene.close(1).status() == 204
    expect admin().delete("/bills/{id}").text_at("code") == "shipment_closed"
    expect reopen(1).status() == 204
    expect admin().delete("/bills/{id}").status() == 204 and stock_at(east) == (10, 1200)
    expect admin().delete("/bills/{id}").status() == 404
  })
}
