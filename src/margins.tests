import keys
import server/scenarios { Reply }
import ./scene {
  Bill, Goods, added, admin, attach, close, east, estimate, january, pillow, receive, sell,
  transfer, west, with_catalog,
}

with scenarios, Keys, keys.KeyChecks = scene.secrets()

const anvils = Goods { quantity: 10, value_cents: 1000, weight_grams: 900 }
const pillows = Goods { ..anvils, product_id: pillow, weight_grams: 100 }

// The estimated, current and final margins of a report's first row.
fn first_margins(report: Reply) -> Text {
  ["estimated_margin_cents", "margin_cents", "final_margin_cents"]
    .map(field => report.json_at("items.0.{field}"))
    .join(" ")
}

test "a product that looked profitable turns out to lose money" {
  with_catalog(() => {
    id = receive("S-1", [anvils, pillows])
    _ = added(estimate(200, [id]))
    _ = added(transfer(6, east, west))
    _ = added(sell(5, 700, from: west))
    _ = added(sell(5, 700, product_id: pillow))
    expect first_margins(admin().get("/margins/products")) == "110 110 null"
    expect admin().get("/margins/products?is_loss=true").int_at("items.size") == 0

    _ = added(attach(Bill { amount_cents: 1000, shipment_ids: [id] }))
    expect first_margins(admin().get("/margins/products")) == "110 -250 null"

    expect close(id).status() == 204
    for report in ["products", "sales"] {
      losses = admin().get("/margins/{report}?is_loss=true")
      expect losses.int_at("items.size") == 1 and first_margins(losses) == "110 -250 -250"
      expect losses.json_at("items.0.is_unexpected_loss") == "true"
      expect first_margins(admin().get("/margins/{report}?is_loss=false")) == "190 150 150"
    }
  })
}

test "a product's margin adds up the sales that are asked for" {
  with_catalog(() => {
    expect close(receive("S-1", [anvils])).status() == 204
    _ = receive("S-2", [anvils], to: west)
    _ = added(sell(1, 101, on: january(10)))
    _ = added(sell(1, 120, on: january(11)))
    _ = added(sell(1, 400, from: west, on: january(12)))
    for (query, margins) in [
      ("", "321 321 null"),
      ("is_final=false", "321 321 null"),
      ("is_final=true&warehouse_id={east}", "21 21 21"),
      ("warehouse_id={west}", "300 300 null"),
      ("from=2027-01-11&to=2027-01-11", "20 20 20"),
    ] {
      expect first_margins(admin().get("/margins/products?{query}")) == margins
    }

    expect admin().get("/margins/products?product_id={pillow}").int_at("items.size") == 0
  })
}

fn west_margins_on(day: Int) -> Text {
  first_margins(admin().get("/margins/sales?warehouse_id={west}&from={january(day)}"))
}

test "a sale waits for the shipments in its own average, and for no others" {
  with_catalog(() => {
    goods = [Goods { quantity: 3, value_cents: 100 }]
    eastern = receive("S-1", goods)
    expect close(receive("S-2", goods, to: west)).status() == 204
    _ = added(sell(1, 50, on: january(2)))
    _ = added(sell(1, 50, from: west, on: january(2)))
    expect first_margins(admin().get("/margins/sales")) == "16 16 null"
    expect west_margins_on(2) == "17 17 17"

    _ = added(attach(Bill { amount_cents: 2, shipment_ids: [eastern] }))
    expect west_margins_on(2) == "17 16 16"

    // A transfer brings the open shipment into the west's average. As estimated, the next sale
    // leaves stock worth exactly 100 cents, which shows as 99.
    _ = added(transfer(1, east, west, on: january(3)))
    _ = added(sell(1, 50, from: west, on: january(4)))
    expect west_margins_on(4) == "16 17 null" and west_margins_on(2) == "17 16 16"
    expect close(eastern).status() == 204
    expect west_margins_on(4) == "16 17 17" and west_margins_on(2) == "17 16 16"
  })
}

test "many bills on another warehouse's shipment move a final sale by one cent in all" {
  with_catalog(() => {
    goods = [Goods { quantity: 7, value_cents: 102 }]
    shipment_ids = [receive("S-1", goods)]
    expect close(receive("S-2", goods, to: west)).status() == 204
    _ = added(sell(1, 50, on: january(2)))
    _ = added(sell(1, 50, from: west, on: january(2)))
    var seen = Set<Text>()
    for n in 0..14 {
      _ = added(attach(Bill { amount_cents: 1000, reference: "F-{n}", shipment_ids }))
      seen.add(west_margins_on(2))
    }

    expect seen.keys().sorted() == ["35 35 35", "35 36 36"]
  })
}

test "a product that's losing money doesn't show the profit of its final sales alone" {
  with_catalog(() => {
    expect close(receive("S-1", [anvils], on: january(1))).status() == 204
    first = added(sell(10, 1450, on: january(2)))
    _ = receive("S-2", [Goods { ..anvils, value_cents: 10_000 }], on: january(3))
    _ = added(sell(10, 1000, on: january(4)))
    expect admin().get("/margins/products?is_final=true").int_at("items.size") == 0

    open = admin().get("/margins/products?is_final=false")
    expect open.int_at("items.0.quantity") == 20 and first_margins(open) == "-8550 -8550 null"
    early = admin().get("/margins/products?is_final=true&to=2027-01-02")
    expect first_margins(early) == "450 450 450"
    sales = admin().get("/margins/sales?is_final=true")
    expect sales.int_at("items.size") == 1 and sales.int_at("items.0.id") == first
  })
}

type Two = Int where 1 <= it <= 2  // A product, a warehouse or a day.
data DrawnSale { product_id: Two, from: Two, day: Two, revenue_cents: u8 }
type DrawnSales = List<DrawnSale> where it.size <= 8

data Listed is Json { product_id: Int, margins: format.Flat<Margins> }

fn Listed.is_final(self) -> Bool { @margins.value.final_margin_cents is not none }

fn listed(path: Str) -> List<Listed> {
  json.parse(admin().get(path).body).at("items").decode<List<Listed>>()
}

fn expect_filters_to_pick_whole_rows(path: Str) {
  rows = listed(path)
  for is_final in [true, false] {
    picked = rows.filter(row => row.is_final() == is_final)
    expect listed("{path}&is_final={is_final}") == picked
    for is_loss in [true, false] {
      expect listed("{path}&is_final={is_final}&is_loss={is_loss}")
        == picked.filter(row => row.margins.value.is_loss == is_loss)
    }
  }
}

test "asking for is_final picks rows, and never changes their figures" (drawn: DrawnSales) {
  set_time_limit(2m)
  with_catalog(() => {
    // Only the sales in the east on the first day are final.
    expect close(receive("S-1", [anvils, pillows])).status() == 204
    _ = receive("S-2", [anvils, pillows], on: january(2))
    _ = receive("S-3", [anvils, pillows], to: west)
    for sale in drawn {
      _ = added(sell(1, sale.revenue_cents, sale.from, january(sale.day), sale.product_id))
    }

    for query in ["", "product_id=2", "warehouse_id=1", "from=2027-01-02", "to=2027-01-01"] {
      (sales, products) = (listed("/margins/sales?{query}"), listed("/margins/products?{query}"))
      by_product = sales.group_by(sale => sale.product_id)
      expect products.size == by_product.size
      for row in products {
        own = by_product[row.product_id]
        expect row.margins.value.margin_cents == own.sum(sale => sale.margins.value.margin_cents)
        expect row.is_final() == own.all(sale => sale.is_final())
      }

      expect_filters_to_pick_whole_rows("/margins/sales?{query}")
      expect_filters_to_pick_whole_rows("/margins/products?{query}")
    }
  })
}

test "breaking even isn't a loss, and a loss that was estimated isn't unexpected" {
  even = Sold {
    quantity: 1,
    revenue_cents: 5,
    estimated_cost_cents: 5,
    cost_cents: 5,
    is_final: true,
  }

  expect not even.margins().is_loss and not even.margins().is_unexpected_loss
  expect Sold { ..even, cost_cents: 6 }.margins().is_unexpected_loss
  expect not Sold { ..even, estimated_cost_cents: 6, cost_cents: 7 }.margins().is_unexpected_loss
}
