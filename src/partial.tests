// Real bills that say that more of their kind is to come.
import keys
import server/scenarios
import ./scene {
  Bill, Goods, added, admin, attach, close, draft, estimate, first_sale, pillow, receive, refusal,
  reopen, sell, ten_anvils, with_catalog,
}

with scenarios, Keys, keys.KeyChecks = scene.secrets()

fn partial(reference: Str, amount_cents: Int, shipment_ids: [Int]) -> Bill {
  Bill { is_partial: true, reference, amount_cents, shipment_ids }
}

fn awaited(id: Int) -> Text {
  admin().get("/shipments/{id}/costs").json_at("awaited_bills")
}

fn line_costs(id: Int) -> List<Int> {
  costs = admin().get("/shipments/{id}/costs")
  List.filled_by(costs.int_at("lines.size"), at => costs.int_at("lines.{at}.cost_cents"))
}

fn is_replaced(id: Int) -> Bool {
  admin().get("/bills/{id}").json_at("shipments.0.is_replaced") == "true"
}

test "a small partial bill doesn't hide a loss, and its shipment waits for the rest" {
  with_catalog(() => {
    id = receive("S-1", [Goods { quantity: 100, value_cents: 1_000_000 }])
    _ = added(estimate(500_000, [id]))
    _ = added(sell(100, 1_400_000))
    _ = added(attach(partial("P-1", 40_000, [id])))
    expect first_sale("margin_cents") == -100_000 and awaited(id) == `["freight"]`
    expect close(id).status() == 409

    ocean = added(attach(Bill { amount_cents: 470_000, shipment_ids: [id] }))
    expect awaited(id) == "[]" and close(id).status() == 204
    expect first_sale("final_margin_cents") == -110_000
    expect first_sale("estimated_margin_cents") == -100_000

    expect reopen(id).status() == 204
    expect admin().delete("/bills/{ocean}").status() == 204
    expect first_sale("margin_cents") == -100_000 and awaited(id) == `["freight"]`

    _ = added(attach(partial("P-2", 480_000, [id])))
    expect first_sale("margin_cents") == -120_000 and close(id).status() == 409
    _ = added(attach(Bill { amount_cents: 0, shipment_ids: [id] }))
    expect close(id).status() == 204 and first_sale("final_margin_cents") == -120_000
  })
}

test "partial bills are weighed against the estimate on the whole shipment, and not line by line" {
  with_catalog(() => {
    id = receive("S-1", [
      Goods { ..ten_anvils, weight_grams: 3 },
      Goods { ..ten_anvils, volume_cm3: 3 },
    ])
    guess = added(estimate(400, [id]))
    expect line_costs(id) == [1300, 1100]
    _ = added(attach(Bill { ..partial("P-1", 200, [id]), basis: "volume" }))
    expect line_costs(id) == [1300, 1100] and not is_replaced(guess)
    _ = added(attach(Bill { ..partial("P-2", 200, [id]), basis: "volume" }))
    expect line_costs(id) == [1100, 1300] and is_replaced(guess)
  })
}

test "a partial bill is weighed on each of its shipments, which may still take an estimate" {
  with_catalog(() => {
    (first, second) = (receive("S-1", [ten_anvils]), receive("S-2", [ten_anvils]))
    _ = added(estimate(500, [first]))
    _ = added(attach(partial("P-1", 600, [first, second])))
    expect line_costs(first) == [1500] and line_costs(second) == [1300]
    expect awaited(first) == `["freight"]` and awaited(second) == `["freight"]`

    expect attach(Bill { ..partial("E-1", 450, [second]), is_estimate: true }).status() == 400
    _ = added(estimate(450, [second]))
    expect line_costs(second) == [1450]
  })
}

test "an ordinary bill makes all the real ones count, whichever came first" {
  is_ordinary_first = each(true, false)
  with_catalog(() => {
    id = receive("S-1", [ten_anvils])
    guess = added(estimate(500, [id]))
    bills = [partial("P-1", 40, [id]), Bill { amount_cents: 0, shipment_ids: [id] }]
    for at in if is_ordinary_first { [1, 0] } else { [0, 1] } { _ = added(attach(bills[at])) }
    expect line_costs(id) == [1040] and is_replaced(guess) and close(id).status() == 204
  })
}

test "a partly billed shipment isn't closed, and takes one estimate until its ordinary bill" {
  with_catalog(() => {
    id = receive("S-1", [ten_anvils])
    _ = added(attach(partial("P-1", 40, [id])))
    expect close(id).text_at("code") == "partly_billed"
    guess = added(estimate(30, [id]))
    expect line_costs(id) == [1040] and is_replaced(guess)
    expect estimate(50, [id]).text_at("code") == "already_estimated"

    expect admin().delete("/bills/{guess}").status() == 204
    _ = added(attach(Bill { amount_cents: 0, shipment_ids: [id] }))
    expect estimate(50, [id]).text_at("code") == "already_billed"
  })
}

test "an estimate of nothing is replaced by a partial bill of nothing, and not before" {
  with_catalog(() => {
    id = receive("S-1", [ten_anvils])
    guess = added(estimate(0, [id]))
    expect not is_replaced(guess)
    _ = added(attach(partial("P-1", 0, [id])))
    expect is_replaced(guess) and awaited(id) == `["freight"]`
  })
}

test "a bill shows whether it's partial, and isn't entered again either way" {
  (first, again) = (each(true, false), each(true, false))
  with_catalog(() => {
    bill = Bill { is_partial: first, amount_cents: 5, shipment_ids: [receive("S-1", [ten_anvils])] }
    expect attach(bill).json_at("is_partial") == "{first}"
    expect admin().get("/bills/1").json_at("is_partial") == "{first}"
    expect admin().get("/bills").json_at("items.0.is_partial") == "{first}"
    expect attach(Bill { ..bill, is_partial: again }).text_at("code") == "duplicate_bill"
  })
}

fn accrued() -> Int { draft("2026-11-30").int_at("accrued_cents") }

test "the first kind that a shipment awaits says why it can't be closed" {
  with_catalog(() => {
    id = receive("S-1", [ten_anvils], on: "2026-11-01")
    _ = added(estimate(100, [id], "insurance"))
    _ = added(attach(Bill { ..partial("P-1", 50, [id]), kind: "handling" }))
    expect line_costs(id) == [1150] and awaited(id) == `["handling","insurance"]`
    expect refusal(close(id)) == "409 partly_billed"

    _ = added(estimate(200, [id]))
    expect line_costs(id) == [1350] and awaited(id) == `["freight","handling","insurance"]`
    expect refusal(close(id)) == "409 still_estimated" and accrued() == 300
  })
}

test "an estimate can count on one shipment while its partial bill counts on another" {
  with_catalog(() => {
    heavy = Goods { ..ten_anvils, weight_grams: 900 }
    dear = Goods { ..ten_anvils, product_id: pillow, value_cents: 9000, weight_grams: 100 }
    ids = [receive("S-1", [heavy], on: "2026-11-01"), receive("S-2", [dear], on: "2026-11-01")]
    _ = added(estimate(1000, ids))
    _ = added(attach(Bill { ..partial("P-1", 1000, ids), basis: "value" }))
    expect ids.flat_map(id => line_costs(id)) == [1900, 9900] and accrued() == 800

    _ = added(attach(Bill { amount_cents: 0, shipment_ids: ids }))
    expect ids.flat_map(id => line_costs(id)) == [1100, 9900] and accrued() == 0
  })
}
