import keys
import server/scenarios { Reply }
import ./scene {
  Bill, Goods, added, admin, anvil, attach, close_through, east, first_sale, log_shipment, receive,
  refusal, sell, stock_at, ten_anvils, transfer, west, with_catalog,
}

with scenarios, Keys, keys.KeyChecks = scene.secrets()

const dear_anvils = Goods { ..ten_anvils, value_cents: 3000 }

test "a shipment whose year is mistyped doesn't turn an earlier sale into a loss" {
  with_catalog(() => {
    id = receive("S-1", [ten_anvils], on: "2026-11-01")
    _ = added(sell(5, 900, on: "2026-11-10"))
    for reply in [
      log_shipment("S-2", [dear_anvils], on: "0026-11-20"),
      log_shipment("S-2", [dear_anvils], on: "1999-12-31"),
      sell(1, 900, on: "1999-12-31"),
      transfer(1, east, west, "1999-12-31"),
      scene.correct_arrival(id, "1999-12-31"),
    ] {
      expect refusal(reply) == "400 early_date"
    }

    expect first_sale("cost_cents") == 500
    _ = receive("S-2", [dear_anvils], on: "2000-01-01")
    expect first_sale("cost_cents") == 1000
  })
}

test "a refusal for short stock writes its date in full" {
  with_catalog(() => {
    _ = receive("S-1", [ten_anvils], on: "2026-11-01")
    refused = sell(1, 900, on: "2026-01-02")
    expect refusal(refused) == "409 not_enough_stock"
    expect refused.text_at("error") == "warehouse 1 would be 1 short of product 1 on 2026-01-02"
  })
}

type Year = Int where 0 <= it <= 2030
type Month = Int where 1 <= it <= 12
type DayOfMonth = Int where 1 <= it <= 28

// A scene begins on 2027-03-01. Each year is also tried as one that's near the limits.
test "every entry takes just the days from 2000 to today, and a refusal writes them as they're sent" (
  year: Year,
  month: Month,
  day: DayOfMonth,
) {
  set_time_limit(5m)
  on = "{each(year, 1998 + year % 32).zero_pad(4)}-{month.zero_pad(2)}-{day.zero_pad(2)}"
  with_catalog(() => {
    id = receive("S-1", [ten_anvils], on: "2027-03-01")
    (short, moved) = (sell(99, 900, east, on), scene.correct_arrival(id, on))
    entries: List<Reply> = [
      log_shipment("S-2", [ten_anvils], east, on),
      transfer(1, east, west, on),
      sell(1, 900, east, on),
    ]
    if "2000-01-01" <= on <= "2027-03-01" {
      expect short.text_at("error").ends_with(" on {on}") and moved.status() == 200
      expect entries.all(reply => reply.status() == 201)
    } else {
      code = if on < "2000-01-01" { "early_date" } else { "future_date" }
      for reply in [short, moved] + entries { expect refusal(reply) == "400 {code}" }
    }

    // Filters and periods take any day that Postgres has.
    if on < "0001" { return }
    for path in [
      "/stock?on=", "/stock/costs?on=", "/margins/sales?from=", "/margins/products?to=",
    ] {
      expect admin().get("{path}{on}").status() == 200
    }

    if on >= "2027-02-28" { return }
    _ = added(close_through(on))
    expect close_through(on).text_at("error").ends_with(" through {on}")
  })
}

test "a sale or a transfer with several faults is refused for the first of them" {
  with_catalog(() => {
    _ = added(close_through("2026-10-31"))
    for (on, from, product_id, wanted) in [
      ("1999-12-31", 99, 99, "400 early_date"),
      ("2026-10-01", 99, 99, "400 unknown_warehouse"),
      ("2026-10-01", east, 99, "400 unknown_product"),
      ("2026-10-01", east, anvil, "409 period_closed"),
      ("2026-11-01", east, anvil, "409 not_enough_stock"),
    ] {
      expect refusal(sell(1, 900, from, on, product_id)) == wanted
      expect refusal(transfer(1, from, west, on, product_id)) == wanted
    }

    expect refusal(transfer(1, 99, 99, "2026-10-01")) == "400 same_warehouse"
  })
}

fn expect_bad_field(reply: Reply, field: Str) {
  expect reply.status() == 400 and reply.text_at("field") == field
}

test "the largest values are taken, and one more is refused by the name of its field" {
  most = Goods {
    quantity: 1_000_000_000,
    value_cents: 100_000_000_000,
    weight_grams: 1_000_000_000_000,
    volume_cm3: 1_000_000_000_000,
  }

  with_catalog(() => {
    id = receive("r".repeat(200), [most], on: "2026-11-01")
    bill = Bill { amount_cents: 100_000_000_000, shipment_ids: [id] }
    for (field, line) in [
      ("quantity", Goods { ..most, quantity: most.quantity + 1 }),
      ("value_cents", Goods { ..most, value_cents: most.value_cents + 1 }),
      ("weight_grams", Goods { ..most, weight_grams: most.weight_grams + 1 }),
      ("volume_cm3", Goods { ..most, volume_cm3: most.volume_cm3 + 1 }),
    ] {
      expect_bad_field(log_shipment("S-2", [line]), "lines[0].{field}")
    }

    expect_bad_field(log_shipment("r".repeat(201), [most]), "reference")
    expect_bad_field(log_shipment("S-2", List.filled(1001, ten_anvils)), "lines")
    too_many = List.filled_by(101, at => at + 1)
    expect_bad_field(attach(Bill { ..bill, shipment_ids: too_many }), "shipment_ids")
    expect_bad_field(attach(Bill { ..bill, amount_cents: bill.amount_cents + 1 }), "amount_cents")
    for limit in [0, 101] {
      expect_bad_field(admin().get("/shipments?limit={limit}"), "limit")
    }

    _ = added(attach(bill))
    expect stock_at(east) == (1_000_000_000, 200_000_000_000)
  })
}
