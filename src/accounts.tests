import keys
import server/scenarios { anonymous }
import ./scene { admin, hire, with_server }

with scenarios, Keys, keys.KeyChecks = scene.secrets()

test "only an admin hands out tokens, and a new token ends the last one" {
  with_server(() => {
    manager = hire(:manager)
    expect manager.get("/products").status() == 200
    expect anonymous().post("/accounts/2/token", "").status() == 401
    expect manager.post("/accounts/2/token", "").status() == 403
    expect admin().post("/accounts/2/token", "").status() == 201
    expect manager.get("/products").status() == 401
  })
}

test "someone who has left is shut out" {
  with_server(() => {
    seller = hire(:seller)
    expect admin().get("/accounts").text_at("items.1.role") == "seller"
    expect admin().delete("/accounts/2/token").status() == 204
    expect seller.get("/products").status() == 401
  })
}
