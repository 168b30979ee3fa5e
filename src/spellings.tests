// Vendors, bills' references and shipments' references are all compared by one rule.
import keys
import server/scenarios { Reply }
import ./scene { Bill, Goods, added, admin, attach, east, receive, stock_at, with_catalog }

with scenarios, Keys, keys.KeyChecks = scene.secrets()

const anvils = Goods { quantity: 10, value_cents: 1000 }

fn log(reference: Str, goods: Goods = anvils) -> Reply {
  admin().post("/shipments", scene.shipment_body(reference, [goods]))
}

fn refusal(reply: Reply) -> Text { "{reply.status()} {reply.text_at("code")}" }

test "an invoice isn't taken again in Turkish capitals, or with other spaces or invisible marks" {
  with_catalog(() => {
    bill = Bill {
      amount_cents: 400,
      vendor: "Deniz Nakliyat",
      reference: "INV-77",
      shipment_ids: [receive("S-1", [anvils])],
    }

    _ = added(attach(bill))
    for vendor in [
      "DEN\u{130}Z NAKL\u{130}YAT",
      "Deniz  Nakliyat",
      "Deniz\u{a0}Nakliyat",
      "DenizNakliyat",
      "De\u{ad}niz Nakliyat",
    ] {
      expect refusal(attach(Bill { ..bill, vendor })) == "409 duplicate_bill"
    }

    for reference in ["INV-77\u{200b}", "\u{feff}INV-77", "inv - 77"] {
      expect refusal(attach(Bill { ..bill, reference })) == "409 duplicate_bill"
    }

    expect refusal(attach(Bill { ..bill, is_partial: true })) == "409 duplicate_bill"
    expect refusal(attach(Bill { ..bill, vendor: " " })) == "400 blank_name"
    expect refusal(attach(Bill { ..bill, reference: "\u{200b}" })) == "400 blank_name"
    expect stock_at(east) == (10, 1400)

    _ = added(attach(Bill { ..bill, kind: "handling" }))
    expect stock_at(east) == (10, 1800)

    // An estimate needs no names, so its own may be blank.
    _ = added(attach(Bill { ..bill, is_estimate: true, kind: "insurance", vendor: " " }))
  })
}

test "accents don't tell invoices apart, but punctuation and other marks do" {
  with_catalog(() => {
    bill = Bill { amount_cents: 100, reference: "1-23", shipment_ids: [receive("S-1", [anvils])] }
    for vendor in ["Société", "Παπαδόπουλος", "O'Neil", "ハン", "パン"] {
      _ = added(attach(Bill { ..bill, vendor }))
    }

    for vendor in ["SOCIETE", "ΠΑΠΑΔΟΠΟΥΛΟΣ"] {
      expect refusal(attach(Bill { ..bill, vendor })) == "409 duplicate_bill"
    }

    _ = added(attach(Bill { ..bill, vendor: "O’Neil" }))
    _ = added(attach(Bill { ..bill, vendor: "Société", reference: "12-3" }))
    expect stock_at(east) == (10, 1700)
  })
}

test "a shipment isn't logged again in another spelling, until it has been deleted" {
  with_catalog(() => {
    id = added(log("S-1"))
    for reference in ["s-1", "S-1 ", "S-1\u{200b}"] {
      expect refusal(log(reference)) == "409 reference_taken"
    }

    expect refusal(log(" ")) == "400 blank_name" and stock_at(east) == (10, 1000)
    found = admin().get("/shipments?reference=s-1")
    expect found.int_at("items.size") == 1 and found.text_at("items.0.reference") == "S-1"

    _ = added(log("S1"))
    expect stock_at(east) == (20, 2000)
    expect admin().delete("/shipments/{id}").status() == 204
    expect log("s-1").text_at("reference") == "s-1"
  })
}

test "SKUs and warehouses' names are compared exactly" {
  with_catalog(() => {
    _ = added(admin().post("/warehouses", `{"name":"east"}`))
    _ = added(admin().post("/products", `{"sku":"Anvil ","name":"Anvil"}`))
    expect admin().get("/products?sku=anvil").int_at("items.size") == 0
  })
}
