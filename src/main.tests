// Tests of the whole server under races, crashes and generated requests.
import json
import server/access_test { Customer }
import server/request_search
import server/scenarios { Reply }
import ./scene {
  Bill, Goods, added, admin, at_once, attach, east, estimate, january, pillow, receive, reopen,
  sell, stock_at, transfer, west, with_catalog,
}

with scenarios, Keys, keys.KeyChecks = scene.secrets()

const anvils = Goods { quantity: 10, value_cents: 1003, weight_grams: 7 }
const pillows = Goods { product_id: pillow, quantity: 10, value_cents: 502 }

fn reports() -> List<Text> {
  ["/stock/costs", "/margins/sales"].map(path => admin().get(path).body)
}

fn cents_in(report: Str) -> Int {
  var total = 0
  parsed = json.parse(report)
  for row in parsed.at("items").items() { total += row.at("cost_cents").int() }
  total
}

// The two shipments list their products in opposite orders, and the bills their shipments.
fn race(turn: Int) -> Reply {
  match turn {
    0 => attach(Bill { amount_cents: 701, shipment_ids: [1, 2] })
    1 => attach(Bill { kind: "handling", amount_cents: 53, shipment_ids: [2, 1] })
    2 => attach(Bill { kind: "insurance", amount_cents: 19, shipment_ids: [3] })
    3 => sell(3, 900, on: january(12))
    4 => sell(3, 900, from: west, on: january(11), product_id: pillow)
    5 => transfer(4, east, west, on: january(5))
    else => scene.log_shipment("S-4", [pillows, anvils])
  }
}

test "bills, sales, transfers and shipments that come at once all end up in the books" {
  set_time_limit(5m)
  with_catalog(() => {
    _ = receive("S-1", [anvils, pillows])
    _ = receive("S-2", [pillows, anvils], to: west)
    _ = receive("S-3", [anvils], on: january(2))
    _ = added(estimate(400, [1, 2]))
    for reply in at_once(7, turn => race(turn)) { _ = added(reply) }

    raced = reports()
    expect raced.sum(report => cents_in(report)) == 4 * 1003 + 3 * 502 + 701 + 53 + 19

    // Reopening a shipment works its costs out afresh, which mustn't find anything new.
    for at in 0..4 {
      id = admin().get("/shipments").int_at("items.{at}.id")
      expect reopen(id).status() == 204
    }

    expect reports() == raced
  })
}

test "whatever fails, a bill is in the costs whole or not at all" {
  set_time_limit(5m)
  with_catalog(() => {
    shipment_ids = [receive("S-1", [anvils, pillows])]
    _ = added(sell(5, 900))
    _ = simulate(() => attach(Bill { amount_cents: 800, shipment_ids }))
    bills = admin().get("/bills").int_at("items.size")
    expect reports().sum(report => cents_in(report)) == 1003 + 502 + 800 * bills

    expect attach(Bill { amount_cents: 800, shipment_ids }).status()
      == if bills == 0 { 201 } else { 409 }
    expect stock_at(east) == (5, 851) and stock_at(east, pillow) == (10, 602)
  })
}

fn set_up_books(name: Str) -> Customer {
  shipment_ids = [receive(name, [anvils, pillows])]
  _ = added(estimate(400, shipment_ids))
  _ = added(transfer(4, east, west))
  _ = added(sell(2, 900, from: west))
  _ = added(attach(Bill { amount_cents: 701, reference: name, shipment_ids }))
  _ = receive("{name}'s second", [anvils])
  Customer { people: [admin()] }
}

test "no request breaks a rule or gets a 500" (seed: request_search.Seed) {
  set_time_limit(5m)
  request_search.run(with_catalog, seed, set_up_books, requests: 300)
}
