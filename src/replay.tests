import keys
import server/scenarios
import server/test_db
import ./scene {
  Bill, Goods, added, attach, east, january, pillow, receive, sell, ten_anvils, transfer, west,
  with_catalog,
}

with scenarios, Keys, keys.KeyChecks = scene.secrets()

// The entries aren't logged in the order of their days, and the products have different numbers.
fn log_mixed_history() {
  goods = [
    Goods { quantity: 31, value_cents: 1000 },
    Goods { product_id: pillow, quantity: 17, value_cents: 503 },
  ]
  shipment_ids = [
    receive("S-1", goods, on: january(2)),
    receive("S-2", goods.reversed(), to: west, on: january(6)),
  ]
  for day in [9, 3, 7, 3, 5] {
    _ = added(transfer(3, east, west, january(day)))
    _ = added(sell(2, 90, west, january(day)))
    _ = added(sell(1, 50, on: january(day + 1)))
    if day > 3 { _ = added(transfer(2, east, west, january(day), pillow)) }
    if day > 5 { _ = added(sell(3, 70, west, january(day), pillow)) }
  }

  _ = added(transfer(7, west, east, on: january(8)))
  _ = added(scene.estimate(77, shipment_ids))
  _ = added(attach(Bill { amount_cents: 101, shipment_ids }))

  // This bill is short of the estimate on each shipment, though not on each line.
  _ = added(scene.estimate(100, shipment_ids, "handling"))
  _ = added(attach(Bill {
    is_partial: true,
    kind: "handling",
    basis: "value",
    amount_cents: 90,
    shipment_ids,
  }))

  expect scene.close(receive("S-3", [ten_anvils], on: january(1))).status() == 204
}

fn all_postings() -> List<List<Text?>> {
  test_db.rows("select * from posting order by movement_id, warehouse_id")
}

test "a replay saves the same postings from any place, however small its batches are" {
  set_time_limit(2m)
  batch_size = each(2, 3, 4, 5, 7)
  with_catalog(() => {
    log_mixed_history()
    in_one_batch = all_postings()
    with db.Pool = db.new_pool(), db.Db = test_db.of_scene() {
      places = db.all<Place>("select * from movement order by day, id")
      runs = places.group_by(place => place.product_id).values()
      for at in 0..runs[0].size {
        starts = runs.map(run => run[at % run.size])
        for start in starts {
          _ = db.execute("""
            update posting set estimated_cents = 9, current_cents = 9, is_final = not is_final,
              held_quantity = 99, pooled_quantity = 99, pooled_is_final = not pooled_is_final,
              pooled_estimated_cents = 9, pooled_estimated_parts = 9,
              pooled_current_cents = 9, pooled_current_parts = 9
            where product_id = {start.product_id} and (day, movement_id) >= ({start.day}, {start.id})
            """)
        }

        db.transaction(tx => post_from(edit tx, starts, batch_size))
        expect all_postings() == in_one_batch
      }
    }
  })
}
