import keys
import server/scenarios { anonymous }
import ./scene { admin, hire, with_server, with_token }

with scenarios, Keys, keys.KeyChecks = scene.secrets()

test "only an admin hands out tokens, and a new token ends the last one" {
  with_server(() => {
    manager = hire(:manager)
    expect manager.get("/products").status() == 200
    expect anonymous().post("/accounts/2/token", "").status() == 401
    expect manager.post("/accounts/2/token", "").status() == 403
    expect admin().post("/accounts/2/token", "").status() == 201
    expect manager.get("/products").status() == 401
  })
}

test "someone who has left is shut out" {
  with_server(() => {
    seller = hire(:seller)
    expect admin().get("/accounts").text_at("items.1.role") == "seller"
    expect admin().delete("/accounts/2/token").status() == 204
    expect seller.get("/products").status() == 401
  })
}

fn status_with(token: Str) -> Int { with_token("holder", token).get("/accounts").status() }

test "the first admin's own token is handed out afresh each time, and ends apart from ADMIN_TOKEN" {
  with_server(() => {
    sender = admin().with_header("idempotency-key", "k")
    first = sender.post("/accounts/1/token", "").text_at("token")
    second = sender.post("/accounts/1/token", "").text_at("token")
    expect first != second and status_with(first) == 401 and status_with(second) == 200
    expect admin().get("/accounts").status() == 200

    expect admin().delete("/accounts/1/token").status() == 204
    expect status_with(second) == 401 and admin().get("/accounts").status() == 200
    expect admin().post("/accounts/99/token", "").status() == 404
    expect admin().delete("/accounts/99/token").status() == 404
  })
}
