// Correcting the day on which a shipment came in, or its warehouse.
import json
import keys
import server/scenarios
import ./scene {
  Bill, Goods, added, admin, correct_arrival, east, hire, january, receive, refusal, reopen, sell,
  stock_at, west,
}

with scenarios, Keys, keys.KeyChecks = scene.secrets()

fn anvils(value_cents: Int) -> List<Goods> { [Goods { quantity: 10, value_cents }] }

// Both are in the east. Shipment 1 is worth 1,000 on the 1st, and 2 is worth 3,000 on the 20th.
fn with_two_shipments(scene_body: fn()) {
  scene.with_catalog(() => {
    _ = receive("S-1", anvils(1000))
    _ = receive("S-2", anvils(3000), on: january(20))
    scene_body()
  })
}

fn move(shipment_id: Int, day: Int, to: Int = east) {
  expect correct_arrival(shipment_id, january(day), to).status() == 200
}

fn sell_five() { _ = added(sell(5, 900, on: january(10))) }
fn of_sale(field: Str) -> Text { admin().get("/margins/sales").json_at("items.0.{field}") }

// Each warehouse that held anything at the end of a day, with the quantity and its cost.
fn stock_on(day: Int) -> List<List<Int>> {
  page = json.parse(admin().get("/stock/costs?on={january(day)}").body)
  var rows = List<List<Int>>()
  for row in page.at("items").items() {
    rows.push(["warehouse_id", "quantity", "cost_cents"].map(field => row.at(field).int()))
  }

  rows
}

// The shipments, and the stock and the margins that follow from them.
fn books() -> List<Text> {
  paths: List<Text> = [
    "/shipments", "/shipments/2", "/shipments/2/costs", "/sales", "/transfers", "/margins/sales",
    "/margins/products",
  ]
  days = List.filled_by(21, at => "/stock/costs?on={january(at + 1)}")
  (paths + days).map(path => admin().get(path).body)
}

test "a shipment that's moved to before a sale joins its average" {
  with_two_shipments(() => {
    sell_five()
    expect of_sale("cost_cents") == "500"
    (receiver, was) = (hire(:receiver), admin().get("/shipments/2").body)
    reply = correct_arrival(2, january(2), by: receiver)
    expect reply.status() == 200 and reply.body == was.replace(january(20), january(2))
    expect admin().get("/shipments/2").body == reply.body
    expect of_sale("cost_cents") == "1000" and of_sale("margin_cents") == "-100"
    expect stock_at(east) == (15, 3000) and stock_on(2) == [[east, 20, 4000]]

    corrected = books()
    again = correct_arrival(2, january(2), by: receiver)
    expect again.status() == 200 and again.body == reply.body and books() == corrected
  })
}

test "a shipment that's moved to after a sale leaves its average" {
  with_two_shipments(() => {
    sell_five()
    for day in [2, 15] { move(2, day) }
    expect of_sale("cost_cents") == "500"
    expect stock_at(east) == (15, 3500) and stock_on(2) == [[east, 10, 1000]]
  })
}

test "a shipment that's moved to another warehouse leaves nothing in the first" {
  with_two_shipments(() => {
    sell_five()
    for to in [east, west] { move(2, 2, to) }
    expect of_sale("cost_cents") == "500" and stock_at(east) == (5, 500)
    expect stock_at(west) == (10, 3000) and stock_on(2) == [[east, 10, 1000], [west, 10, 3000]]
    expect admin().get("/shipments/2").int_at("warehouse_id") == west
  })
}

test "a shipment's estimates and bills go with it, as they are" {
  with_two_shipments(() => {
    sell_five()
    estimate = added(scene.estimate(400, [1, 2]))
    real = added(scene.attach(Bill { amount_cents: 1000, shipment_ids: [1, 2] }))
    expect of_sale("estimated_cost_cents") == "600" and of_sale("cost_cents") == "750"

    move(2, 2)
    for (id, cents) in [(estimate, 200), (real, 500)] {
      shares = admin().get("/bills/{id}/shares")
      expect [0, 1].all(at => shares.int_at("items.{at}.cents") == cents)
    }

    expect of_sale("estimated_cost_cents") == "1100" and of_sale("cost_cents") == "1250"
    expect stock_at(east) == (15, 3750)
    expect refusal(scene.correct(2, 2, anvils(5)[0])) == "409 shipment_billed"
    expect refusal(admin().delete("/shipments/2")) == "409 shipment_billed"
    expect admin().delete("/bills/{real}").status() == 204 and of_sale("cost_cents") == "1100"
  })
}

test "within its new day, a shipment keeps its place in the order of logging" {
  with_two_shipments(() => {
    sell_five()
    for id in [receive("S-3", anvils(8000), on: january(20)), 2] { move(id, 10) }
    expect of_sale("cost_cents") == "1000" and stock_at(east) == (25, 11_000)
  })
}

test "a sale isn't final while an open shipment is in its average, and a closed one stays put" {
  with_two_shipments(() => {
    expect scene.close(1).status() == 204
    _ = added(scene.transfer(4, east, west, on: january(5)))
    _ = added(sell(2, 500, from: west, on: january(6)))
    expect of_sale("final_margin_cents") == "300"
    move(2, 2)
    expect of_sale("margin_cents") == "100" and of_sale("final_margin_cents") == "null"
    move(2, 20)
    expect of_sale("final_margin_cents") == "300"

    for day in ["2026-12-31", january(1)] {
      expect refusal(correct_arrival(1, day)) == "409 shipment_closed"
    }

    expect reopen(1).status() == 204
    expect correct_arrival(1, "2026-12-31").status() == 200
  })
}

// A scene begins on 2027-03-01.
test "a correction that makes no sense, or isn't a receiver's, changes nothing" {
  with_two_shipments(() => {
    before = books()
    expect refusal(correct_arrival(2, "2027-03-04")) == "400 future_date"
    expect refusal(correct_arrival(2, january(2), to: 99)) == "400 unknown_warehouse"
    expect correct_arrival(2, "0000-01-01").status() == 400
    for body in [`{"received_on":"2027-01-02"}`, `{"warehouse_id":2}`] {
      expect admin().put("/shipments/2", body).status() == 400
    }

    for by in [hire(:seller), hire(:bookkeeper), hire(:manager)] {
      expect correct_arrival(2, january(2), east, by).status() == 403
    }

    expect correct_arrival(99, january(2)).status() == 404
    expect books() == before
  })
}

test "a shipment isn't moved away from a sale or a transfer that needs its units" {
  is_sale = each(true, false)
  with_two_shipments(() => {
    _ = added(
      if is_sale {
        sell(5, 900, on: january(10))
      } else {
        scene.transfer(5, east, west, on: january(10))
      }
    )
    before = books()

    // Shipment 2 was logged before them too, so it would be in time on their own day.
    for (day, to) in [(11, east), (1, west)] {
      expect refusal(correct_arrival(1, january(day), to)) == "409 not_enough_stock"
    }

    expect books() == before
    move(2, 10)
    move(1, 11, west)
    expect stock_on(10)[0] == [east, 5, 1500]
  })
}

test "a shipment isn't moved into a closed period, out of it or within it" {
  with_two_shipments(() => {
    period = added(scene.close_through(january(10)))
    before = books()
    for (id, day, to) in [(2, 10, east), (1, 11, east), (1, 2, east), (1, 1, west), (1, 1, east)] {
      expect refusal(correct_arrival(id, january(day), to)) == "409 period_closed"
    }

    expect books() == before and correct_arrival(99, january(2)).status() == 404
    move(2, 11, west)
    expect scene.close(2).status() == 204
    expect refusal(correct_arrival(2, january(10))) == "409 period_closed"
    expect admin().delete("/periods/{period}").status() == 204
    move(1, 11)
  })
}

// ## As if it had been logged that way

type Site = Int where east <= it <= west
type Day = Int where 1 <= it <= 4
data Spot { to: Site, day: Day }
type Spots = List<Spot> where it.size <= 3

// Shipment 3 is logged at `spot`, amid entries on each day that can do without its units. It has
// two lines of one product, its bills cover others too, and few of the costs divide evenly.
fn log_history(spot: Spot) {
  lines = [
    Goods { quantity: 31, value_cents: 1000, weight_grams: 7 },
    Goods { product_id: scene.pillow, quantity: 17, value_cents: 503 },
  ]
  for to in [east, west] { _ = receive("S-{to}", lines, to) }
  for day in [3, 1, 4, 2] {
    if day == 4 {
      _ = receive("S-3", lines + anvils(7001), spot.to, january(spot.day))
    }

    _ = added(scene.transfer(3, east, west, january(day)))
    _ = added(sell(5, 900, west, january(day)))
    _ = added(sell(4, 100, east, january(day), scene.pillow))
  }

  _ = added(scene.estimate(77, [1, 3]))
  _ = added(scene.attach(Bill { amount_cents: 101, shipment_ids: [1, 2] }))
  _ = added(scene.attach(Bill {
    is_partial: true,
    kind: "handling",
    amount_cents: 53,
    shipment_ids: [3],
  }))

  for id in [1, 2] { expect scene.close(id).status() == 204 }
}

fn shares_and_line_costs() -> List<Text> {
  [1, 2, 3].flat_map(
    id => ["/bills/{id}/shares", "/shipments/{id}/costs"].map(path => admin().get(path).body)
  )
}

// The model in books.tests allows for a cent of rounding, but this compares each byte.
test "corrections leave the books as if it had been logged that way, and no share or line's cost moves" (
  first: Spot,
  between: Spots,
  last: Spot,
) {
  set_time_limit(5m)
  var corrected = List<Text>()
  scene.with_catalog(() => {
    log_history(first)
    before = shares_and_line_costs()
    for spot in between + [last] {
      move(3, spot.day, spot.to)
      expect shares_and_line_costs() == before
    }

    corrected = books()
  })

  scene.with_catalog(() => {
    log_history(last)
    expect books() == corrected
  })
}
