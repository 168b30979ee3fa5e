// Helpers for tests that run the real server beside an empty database, on a simulated network and
// clock. A scene begins on 2027-03-01.
import json { Json }
import keys { FakeKeys }
import tasks
import server/db { Schema }
import server/scenarios { Reply, TestClient, as_user }
import server/test_db
import ./access { Role }
import ./database
import ./main

const admin_token: Str = "the admin's token for tests"

// The test database accepts any client, so its password is empty.
pub fn secrets() -> FakeKeys {
  FakeKeys.with_keys([("DATABASE_URL", "".bytes), ("ADMIN_TOKEN", admin_token.bytes)])
}

pub fn with_server(scene: fn()) { test_db.run(main.main, database.Migrations.steps, scene) }

pub fn with_token(name: Str, token: Str) -> TestClient {
  as_user(name).with_header("authorization", "Bearer {token}")
}

pub fn admin() -> TestClient { with_token("admin", admin_token) }

// Returns the id of what a request has added, and fails the test if it was refused.
pub fn added(reply: Reply) -> Int {
  expect reply.status() == 201
  reply.int_at("id")
}

// The status and the code, as in "409 period_closed".
pub fn refusal(reply: Reply) -> Text { "{reply.status()} {reply.text_at("code")}" }

// Sends `count` requests at once, in each order that the simulation finds, and returns the replies.
// A transaction that's held up for seconds is rolled back with 503, and its client tries again.
pub fn at_once(count: Size, send: concurrent fn(Int) -> Reply) -> List<Reply> {
  var replies = simulate(only: [:slow], () => tasks.map_index(count, at => send(at)))
  for at in 0..count {
    if replies[at].status() == 503 { replies[at] = send(at) }
  }

  replies
}

pub fn hire(role: Role) -> TestClient {
  body = json.object().put("name", role.name).put("role", role).finish()
  id = added(admin().post("/accounts", body))
  with_token(role.name, admin().post("/accounts/{id}/token", "").text_at("token"))
}

pub const east = 1
pub const west = 2
pub const anvil = 1
pub const pillow = 2

// Runs a scene on a server that has the warehouses and the products above.
pub fn with_catalog(scene: fn()) {
  with_server(() => {
    for name in ["East", "West"] {
      _ = added(admin().post("/warehouses", json.object().put("name", name).finish()))
    }

    for name in ["Anvil", "Pillow"] {
      _ = added(
        admin().post("/products", json.object().put("sku", name).put("name", name).finish())
      )
    }

    scene()
  })
}

pub data Goods {
  product_id: Int = anvil,
  quantity: Int,
  value_cents: Int,
  weight_grams: Int = 1,
  volume_cm3: Int = 1,
}

pub Goods is Json

pub const ten_anvils = Goods { quantity: 10, value_cents: 1000 }

pub fn january(day: Int) -> Text { "2027-01-{day.zero_pad(2)}" }

pub fn log_shipment(
  reference: Str,
  lines: [Goods],
  to: Int = east,
  on: Str = "2027-01-01",
) -> Reply {
  body = json.object()
    .put("reference", reference)
    .put("warehouse_id", to)
    .put("received_on", on)
    .put("lines", lines)
  admin().post("/shipments", body.finish())
}

// Logs a shipment that has to be taken, and returns its id.
pub fn receive(reference: Str, lines: [Goods], to: Int = east, on: Str = "2027-01-01") -> Int {
  added(log_shipment(reference, lines, to, on))
}

// The quantity that a warehouse holds, and its cost.
pub fn stock_at(warehouse_id: Int, product_id: Int = anvil) -> (Int, Int) {
  reply = admin().get("/stock/costs?warehouse_id={warehouse_id}&product_id={product_id}")
  if reply.int_at("items.size") == 0 { return (0, 0) }
  (reply.int_at("items.0.quantity"), reply.int_at("items.0.cost_cents"))
}

pub fn transfer(
  quantity: Int,
  from: Int,
  to: Int,
  on: Str = "2027-01-10",
  product_id: Int = anvil,
) -> Reply {
  body = json.object()
    .put("product_id", product_id)
    .put("quantity", quantity)
    .put("from_warehouse_id", from)
    .put("to_warehouse_id", to)
    .put("moved_on", on)
  admin().post("/transfers", body.finish())
}

pub fn sell(
  quantity: Int,
  revenue_cents: Int,
  from: Int = east,
  on: Str = "2027-01-20",
  product_id: Int = anvil,
  by: TestClient = admin(),
) -> Reply {
  body = json.object()
    .put("product_id", product_id)
    .put("quantity", quantity)
    .put("warehouse_id", from)
    .put("revenue_cents", revenue_cents)
    .put("sold_on", on)
  by.post("/sales", body.finish())
}

// A figure from the first row of the margins by sale.
pub fn first_sale(field: Str) -> Int { admin().get("/margins/sales").int_at("items.0.{field}") }

pub data Bill {
  is_estimate: Bool = false,
  is_partial: Bool? = none,
  kind: Text = "freight",
  basis: Text = "weight",
  amount_cents: Int,
  vendor: Text = "Oceanic",
  reference: Text = "F-1",
  shipment_ids: List<Int>,
}

pub Bill is Json

pub fn attach(bill: Bill) -> Reply { admin().post("/bills", json.encode(bill)) }

pub fn estimate(amount_cents: Int, shipment_ids: [Int], kind: Str = "freight") -> Reply {
  body = json.object()
    .put("is_estimate", true)
    .put("kind", kind)
    .put("basis", "weight")
    .put("amount_cents", amount_cents)
    .put("shipment_ids", shipment_ids)
  admin().post("/bills", body.finish())
}

pub fn close(shipment_id: Int) -> Reply { admin().post("/shipments/{shipment_id}/close", "") }

pub fn reopen(shipment_id: Int) -> Reply { admin().post("/shipments/{shipment_id}/reopen", "") }

pub fn correct(shipment_id: Int, line_id: Int, goods: Goods) -> Reply {
  body = json.object()
    .put("quantity", goods.quantity)
    .put("value_cents", goods.value_cents)
    .put("weight_grams", goods.weight_grams)
    .put("volume_cm3", goods.volume_cm3)
  admin().put("/shipments/{shipment_id}/lines/{line_id}", body.finish())
}

pub fn correct_arrival(
  shipment_id: Int,
  on: Str,
  to: Int = east,
  by: TestClient = admin(),
) -> Reply {
  body = json.object().put("received_on", on).put("warehouse_id", to)
  by.put("/shipments/{shipment_id}", body.finish())
}

pub fn close_through(through: Str, by: TestClient = admin()) -> Reply {
  by.post("/periods", json.object().put("through", through).finish())
}

pub fn draft(through: Str) -> Reply { admin().get("/periods/draft?through={through}") }
