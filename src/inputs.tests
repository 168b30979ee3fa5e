import json
import keys
import server/scenarios { Reply }
import ./scene { Goods, added, admin, anvil, east, west, with_catalog }

with scenarios, Keys, keys.KeyChecks = scene.secrets()

fn receive(reference: Str, value_cents: Int, on: Str) -> Reply {
  goods = [Goods { quantity: 10, value_cents }]
  admin().post("/shipments", scene.shipment_body(reference, goods, east, on))
}

fn sell(quantity: Int, on: Str) -> Reply {
  body = json.object()
    .put("product_id", anvil)
    .put("warehouse_id", east)
    .put("quantity", quantity)
    .put("revenue_cents", 900)
    .put("sold_on", on)
  admin().post("/sales", body.finish())
}

fn move_one_west(on: Str) -> Reply {
  body = json.object()
    .put("product_id", anvil)
    .put("quantity", 1)
    .put("from_warehouse_id", east)
    .put("to_warehouse_id", west)
    .put("moved_on", on)
  admin().post("/transfers", body.finish())
}

fn cost_of_first_sale() -> Int { admin().get("/margins/sales").int_at("items.0.cost_cents") }

test "a shipment whose year is mistyped doesn't turn an earlier sale into a loss" {
  with_catalog(() => {
    id = added(receive("S-1", 1000, "2026-11-01"))
    _ = added(sell(5, "2026-11-10"))
    for reply in [
      receive("S-2", 3000, "0026-11-20"),
      receive("S-2", 3000, "1999-12-31"),
      sell(1, "1999-12-31"),
      move_one_west("1999-12-31"),
      scene.correct_arrival(id, "1999-12-31"),
    ] {
      expect reply.status() == 400 and reply.text_at("code") == "early_date"
    }

    expect cost_of_first_sale() == 500
    _ = added(receive("S-2", 3000, "2000-01-01"))
    expect cost_of_first_sale() == 1000
  })
}

test "a refusal for short stock writes its date in full" {
  with_catalog(() => {
    _ = added(receive("S-1", 1000, "2026-11-01"))
    refused = sell(1, "2026-01-02")
    expect refused.status() == 409 and refused.text_at("code") == "not_enough_stock"
    expect refused.text_at("error") == "warehouse 1 would be 1 short of product 1 on 2026-01-02"
  })
}

type Year = Int where 0 <= it <= 2030
type Month = Int where 1 <= it <= 12
type DayOfMonth = Int where 1 <= it <= 28

// A scene begins on 2027-03-01. Each year is also tried as one that's near the limits.
test "every entry takes just the days from 2000 to today, and a refusal writes them as they're sent" (
  year: Year,
  month: Month,
  day: DayOfMonth,
) {
  set_time_limit(5m)
  on = "{each(year, 1998 + year % 32).zero_pad(4)}-{month.zero_pad(2)}-{day.zero_pad(2)}"
  with_catalog(() => {
    id = added(receive("S-1", 1000, "2027-03-01"))
    (short, moved) = (sell(99, on), scene.correct_arrival(id, on))
    entries: List<Reply> = [receive("S-2", 1000, on), move_one_west(on), sell(1, on)]
    if "2000-01-01" <= on <= "2027-03-01" {
      expect short.text_at("error").ends_with(" on {on}") and moved.status() == 200
      expect entries.all(reply => reply.status() == 201)
    } else {
      code = if on < "2000-01-01" { "early_date" } else { "future_date" }
      for reply in [short, moved] + entries {
        expect reply.status() == 400 and reply.text_at("code") == code
      }
    }

    // Filters and periods take any day that Postgres has.
    if on < "0001" { return }
    for path in [
      "/stock?on=", "/stock/costs?on=", "/margins/sales?from=", "/margins/products?to=",
    ] {
      expect admin().get("{path}{on}").status() == 200
    }

    if on >= "2027-02-28" { return }
    _ = added(scene.close_through(on))
    expect scene.close_through(on).text_at("error").ends_with(" through {on}")
  })
}
