import server/scenarios { anonymous }
import ./scene { hire, with_server }

with scenarios, Keys, keys.KeyChecks = scene.secrets()

const everyone: List<Role> = [:receiver, :seller, :bookkeeper, :manager]

// Who may use each route, besides an admin.
const allowed: List<(Text, List<Role>)> = [
  ("POST /accounts", []),
  ("GET /accounts", []),
  ("POST /accounts/99/token", []),
  ("DELETE /accounts/99/token", []),
  ("POST /warehouses", [:manager]),
  ("GET /warehouses", everyone),
  ("POST /products", [:receiver]),
  ("GET /products", everyone),
  ("POST /shipments", [:receiver]),
  ("GET /shipments", [:receiver, :bookkeeper, :manager]),
  ("GET /shipments/1", [:receiver, :bookkeeper, :manager]),
  ("PUT /shipments/1/lines/1", [:receiver]),
  ("DELETE /shipments/1", [:receiver]),
  ("POST /shipments/1/close", [:bookkeeper]),
  ("POST /shipments/1/reopen", [:bookkeeper]),
  ("GET /shipments/1/costs", [:bookkeeper, :manager]),
  ("POST /transfers", [:receiver]),
  ("GET /transfers", [:receiver, :bookkeeper, :manager]),
  ("DELETE /transfers/1", [:receiver]),
  ("POST /sales", [:seller]),
  ("GET /sales", [:seller, :manager]),
  ("DELETE /sales/1", [:seller]),
  ("POST /bills", [:bookkeeper]),
  ("GET /bills", [:bookkeeper, :manager]),
  ("GET /bills/1", [:bookkeeper, :manager]),
  ("GET /bills/1/shares", [:bookkeeper, :manager]),
  ("DELETE /bills/1", [:bookkeeper]),
  ("GET /stock", everyone),
  ("GET /stock/costs", [:bookkeeper, :manager]),
  ("GET /margins/sales", [:manager]),
  ("GET /margins/products", [:manager]),
]

test "each route is open to its own roles, and to nobody else" {
  with_server(() => {
    clients = everyone.map(role => hire(role))
    for (route, roles) in allowed {
      (method, rest) = route.cut(' ')
      path = rest else panic("a route has a path")
      expect anonymous().call(method, path, "").status() == 401
      for at, role in everyone {
        status = clients[at].call(method, path, "").status()
        expect (route, role, status == 403) == (route, role, not roles.has(role))
      }
    }
  })
}
