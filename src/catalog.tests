import keys
import server/scenarios
import ./scene { admin, with_server }

with scenarios, Keys, keys.KeyChecks = scene.secrets()

test "a warehouse's name is used once" {
  with_server(() => {
    expect admin().post("/warehouses", `{"name":"East"}`).text_at("name") == "East"
    expect admin().post("/warehouses", `{"name":"East"}`).text_at("code") == "name_taken"
    expect admin().get("/warehouses").int_at("items.size") == 1
  })
}

test "a product is found by its SKU, which is used once" {
  with_server(() => {
    expect admin().post("/products", `{"sku":"A-1","name":"Anvil"}`).status() == 201
    expect admin().post("/products", `{"sku":"P-1","name":"Pillow"}`).status() == 201
    expect admin().post("/products", `{"sku":"A-1","name":"Axe"}`).text_at("code") == "sku_taken"
    expect admin().get("/products?sku=P-1").text_at("items.0.name") == "Pillow"
  })
}
