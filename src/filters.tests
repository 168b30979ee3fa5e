import keys
import server/scenarios
import ./scene {
  Goods, added, admin, east, pillow, receive, sell, ten_anvils, transfer, west, with_catalog,
}

with scenarios, Keys, keys.KeyChecks = scene.secrets()

fn expect_unknown(target: Str, name: Str) {
  reply = admin().get(target)
  expect (target, reply.status()) == (target, 400)
  expect reply.text_at("code") == "unknown_name" and reply.text_at("field") == name
}

test "a month's loss isn't shown as a profit because its filter has the wrong name" {
  with_catalog(() => {
    _ = receive("S-1", [ten_anvils], on: "2026-11-01")
    _ = added(sell(5, 300, on: "2026-11-10"))
    _ = added(sell(3, 900, on: "2026-12-10"))
    for (query, margin) in [
      ("to=2026-11-30&limit=1", -200),
      ("t%6f=2026-11-30&", -200),
      ("to=", 400),
    ] {
      expect admin().get("/margins/products?{query}").int_at("items.0.margin_cents") == margin
    }

    expect_unknown("/margins/products?through=2026-11-30", "through")
    expect_unknown("/margins/sales?is_los=true", "is_los")
    expect_unknown("/stock/costs?through=2026-11-30", "through")
    expect_unknown("/stock?to=", "to")
    expect_unknown("/sales?warehouse_id=1", "warehouse_id")
    expect_unknown("/periods/draft?through=2026-11-30&product_id=1", "product_id")
    expect_unknown("/shipments/1?on=2026-11-30", "on")
    expect admin().get("/healthz?x=1").status() == 200
  })
}

// One field of each row in a list.
fn column(target: Str, field: Str) -> List<Int> {
  page = admin().get(target)
  List.filled_by(page.int_at("items.size"), at => page.int_at("items.{at}.{field}"))
}

test "filters pick transfers and sales by product, and losses by sale or by a product's total" {
  with_catalog(() => {
    _ = receive("S-1", [ten_anvils, Goods { ..ten_anvils, product_id: pillow }], on: "2026-11-01")
    _ = added(transfer(2, east, west, "2026-11-02"))
    _ = added(transfer(3, east, west, "2026-11-02", pillow))
    _ = added(sell(1, 100, west, "2026-11-03"))
    _ = added(sell(1, 99, west, "2026-11-04"))
    _ = added(sell(1, 101, east, "2026-11-05"))

    expect column("/transfers?product_id={pillow}", "quantity") == [3]
    expect column("/sales?product_id={pillow}", "id") == []
    expect column("/margins/sales?is_loss=true", "revenue_cents") == [99]
    expect column("/margins/products?is_loss=true", "product_id") == []
    western = "/margins/products?is_loss=true&warehouse_id={west}"
    expect column(western, "margin_cents") == [-1] and column(western, "quantity") == [2]
    expect column("/margins/products?from=2026-11-05&to=2026-11-04", "product_id") == []
  })
}

const paged: List<Text> = ["after", "limit"]
const of_stock: List<Text> = paged + ["product_id", "warehouse_id", "on"]

const of_margins: List<Text> =
  paged + ["product_id", "warehouse_id", "from", "to", "is_final", "is_loss"]

// The names that README.md gives each route. One that isn't here takes none.
const taken: List<(Text, List<Text>)> = [
  ("/accounts", paged),
  ("/warehouses", paged),
  ("/products", paged + ["sku"]),
  ("/shipments", paged + ["reference", "is_closed"]),
  ("/transfers", paged + ["product_id"]),
  ("/sales", paged + ["product_id"]),
  ("/bills", paged + ["shipment_id"]),
  ("/bills/:id/shares", paged),
  ("/stock", of_stock),
  ("/stock/costs", of_stock),
  ("/margins/sales", of_margins),
  ("/margins/products", of_margins),
  ("/periods", paged),
  ("/periods/draft", ["through"]),
  ("/periods/:id/products", paged),
]

table value_for(name: Str) -> Str {
  "through" => "2027-02-01"
  "limit"   => "1"
  else      => ""
}

test "every GET that the server has takes its own names, and refuses any other" {
  set_time_limit(2m)
  strays: List<Text> = ["id", "TO", "to ", "filter", "paging", "product_id[]"]
  names = Set.of(taken.flat_map(route => copy route.1) + strays).keys()
  with_catalog(() => {
    shipment_ids = [receive("S-1", [ten_anvils])]
    _ = added(scene.estimate(5, shipment_ids))
    _ = added(scene.close_through("2027-01-31"))

    for (method, pattern) in scenarios.served_routes() {
      if method != "GET" or pattern == "/healthz" { continue }
      own = taken.first_where(route => route.0 == pattern)?.1 else List<Text>()
      path = pattern.replace(":id", "1")
      query = own.map(name => "{name}={value_for(name)}")
      target = "{path}?{query.join("&")}"
      expect (target, admin().get(target).status()) == (target, 200)

      for name in names.filter(name => not own.has(name)) {
        for value in ["", "=", "=1"] {
          expect_unknown("{target}&{name.percent_encode()}{value}", name)
        }
      }
    }
  })
}

test "a caller who may not read a report learns nothing of its filters" {
  scene.with_server(() => {
    expect scenarios.anonymous().get("/margins/sales?x=1").status() == 401
    expect scene.hire(:seller).get("/margins/sales?x=1").status() == 403
    expect scene.hire(:manager).get("/accounts?x=1").status() == 403
  })
}
