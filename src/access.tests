import server/scenarios { Reply, TestClient, anonymous, served_routes }
import server/two_worlds
import ./scene { Bill, Goods, added, attach, east, hire, january, west, with_server }

with scenarios, Keys, keys.KeyChecks = scene.secrets()

const everyone: List<Role> = [:receiver, :seller, :bookkeeper, :manager]

// Who may use each route, besides an admin.
const allowed: List<(Text, List<Role>)> = [
  ("POST /accounts", []),
  ("GET /accounts", []),
  ("POST /accounts/:id/token", []),
  ("DELETE /accounts/:id/token", []),
  ("POST /warehouses", [:manager]),
  ("GET /warehouses", everyone),
  ("POST /products", [:receiver]),
  ("GET /products", everyone),
  ("POST /shipments", [:receiver]),
  ("GET /shipments", [:receiver, :bookkeeper, :manager]),
  ("GET /shipments/:id", [:receiver, :bookkeeper, :manager]),
  ("PUT /shipments/:id", [:receiver]),
  ("PUT /shipments/:id/lines/:line_id", [:receiver]),
  ("DELETE /shipments/:id", [:receiver]),
  ("POST /shipments/:id/close", [:bookkeeper]),
  ("POST /shipments/:id/reopen", [:bookkeeper]),
  ("GET /shipments/:id/costs", [:bookkeeper, :manager]),
  ("POST /transfers", [:receiver]),
  ("GET /transfers", [:receiver, :bookkeeper, :manager]),
  ("DELETE /transfers/:id", [:receiver]),
  ("POST /sales", [:seller]),
  ("GET /sales", [:seller, :manager]),
  ("DELETE /sales/:id", [:seller]),
  ("POST /bills", [:bookkeeper]),
  ("GET /bills", [:bookkeeper, :manager]),
  ("GET /bills/:id", [:bookkeeper, :manager]),
  ("GET /bills/:id/shares", [:bookkeeper, :manager]),
  ("DELETE /bills/:id", [:bookkeeper]),
  ("GET /stock", everyone),
  ("GET /stock/costs", [:bookkeeper, :manager]),
  ("GET /margins/sales", [:manager]),
  ("GET /margins/products", [:manager]),
  ("POST /periods", [:bookkeeper]),
  ("GET /periods", [:bookkeeper, :manager]),
  ("GET /periods/draft", [:bookkeeper, :manager]),
  ("GET /periods/:id", [:bookkeeper, :manager]),
  ("GET /periods/:id/products", [:bookkeeper, :manager]),
  ("DELETE /periods/:id", [:manager]),
]

test "the list above has every route that the server has" {
  with_server(() => {
    served = served_routes().map(((method, pattern)) => "{method} {pattern}")
    expect served.sorted() == (allowed.map(pair => pair.0) + ["GET /healthz"]).sorted()
  })
}

test "each route is open to its own roles, and to nobody else" {
  with_server(() => {
    clients = everyone.map(role => hire(role))
    for (route, roles) in allowed {
      (method, rest) = route.cut(' ')
      pattern = rest else panic("a route has a path")
      path = pattern.replace(":id", "99").replace(":line_id", "99")
      expect anonymous().call(method, path, "").status() == 401
      for at, role in everyone {
        status = clients[at].call(method, path, "").status()
        expect (route, role, status == 403) == (route, role, not roles.has(role))
      }
    }
  })
}

// Two shipments come in, some units move and are sold, and then an estimate and a bill come. The
// first shipment is closed, and the second can still be corrected. An earlier shipment and sale are
// in a closed period.
fn keep_books(value_cents: Int, bill_cents: Int, revenue_cents: Int) -> Reply {
  goods = Goods { quantity: 7, value_cents }
  (first, _) =
    (scene.receive("S-1", [goods], on: january(2)), scene.receive("S-2", [goods], on: january(25)))
  _ = scene.receive("S-0", [goods])
  _ = added(scene.sell(2, revenue_cents, on: january(1)))
  _ = added(scene.close_through(january(1)))
  _ = added(scene.transfer(3, east, west))
  _ = added(scene.sell(2, revenue_cents, from: west))
  _ = added(scene.estimate(bill_cents / 2, [first]))
  _ = added(attach(Bill { amount_cents: bill_cents, shipment_ids: [first] }))
  scene.close(first)
}

// Each pair of worlds has a sale that makes a profit in one, and a loss in the other.
fn expect_hidden(from: [Role], first: (Int, Int, Int), second: (Int, Int, Int)) {
  two_worlds.run(scene.with_catalog, worlds => {
    (owner, outsiders) = (hire(:manager), from.map(role => hire(role)))
    _ = worlds.secretly_either(
      owner,
      outsiders,
      () => keep_books(first.0, first.1, first.2),
      () => keep_books(second.0, second.1, second.2),
    )

    // No generated correction gets through, so this is one that changes a sale's margin.
    for by in outsiders { _ = scene.correct_arrival(2, january(15), west, by) }
    worlds.also_get([
      "/stock?on=2027-01-15", "/sales?product_id=1", "/margins/sales?is_loss=true",
      "/periods/draft?through=2027-01-31",
    ])
  })
}

test "nothing that a seller is sent depends on what the goods or their bills cost" {
  set_time_limit(5m)
  expect_hidden([:seller], (0, 0, 5000), (90_001, 70_003, 5000))
}

test "nothing that a bookkeeper or a receiver is sent depends on revenue" {
  set_time_limit(5m)
  expect_hidden([:bookkeeper, :receiver], (1000, 300, 0), (1000, 300, 90_001))
}
