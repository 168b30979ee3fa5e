// Writes straight to the database, as a later route or another program might, to try its checks.
import error
import keys
import server/scenarios
import server/test_db
import ./scene { Bill, Goods, added, east, january, receive, ten_anvils, west }

with scenarios, Keys, keys.KeyChecks = scene.secrets()

// Shipment 1 has a freight estimate of 20, which a real bill of 30 has replaced. Shipment 2 has
// only an estimate, 3 has a real bill and is closed, 4 has nothing, and 5 has nothing and is
// closed.
fn with_shipments(scene_body: fn()) {
  scene.with_catalog(() => {
    for n in 1..=5 {
      _ = receive("S-{n}", [Goods { quantity: 10, value_cents: 100 }])
    }

    _ = added(scene.estimate(40, [1, 2]))
    _ = added(scene.attach(Bill { amount_cents: 30, shipment_ids: [1] }))
    _ = added(scene.attach(Bill { amount_cents: 0, reference: "F-2", shipment_ids: [3] }))
    expect scene.close(3).status() == 204 and scene.close(5).status() == 204
    scene_body()
  })
}

fn add_bill(edit tx: db.Tx, shipment_id: Int, cents: Int, is_estimate: Bool = false) {
  tx.execute("insert into bill values (9, 'freight', 'weight', {cents}, 'V', 'R', {is_estimate})")
  tx.execute("insert into share values (9, {shipment_id}, {shipment_id}, {cents})")
}

fn add_partial_bill(edit tx: db.Tx, shipment_id: Int, cents: Int) {
  tx.execute("insert into bill values (7, 'freight', 'weight', {cents}, 'V', 'P', false, true)")
  tx.execute("insert into share values (7, {shipment_id}, {shipment_id}, {cents})")
}

// Moves a shipment, its receipt and its posting, which all have the same id, unless one is `left`.
fn move_arrival(edit tx: db.Tx, id: Int, to: Int, days: Int, left: Str = "") {
  tx.execute("""
    update shipment set warehouse_id = {to}, received_on = received_on + {days}::bigint::int
    where id = {id}
    """)
  if left != "receipt" {
    tx.execute(
      "update movement set to_warehouse_id = {to}, day = day + {days}::bigint::int where id = {id}"
    )
  }

  if left != "posting" {
    tx.execute(
      "update posting set warehouse_id = {to}, day = day + {days}::bigint::int where movement_id = {id}"
    )
  }
}

// What a later route might do wrong. Each has only the one fault.
type Slip =
  | bill_not_carried
  | deleted_bill_not_carried
  | estimate_counted_too
  | short_partial_bill_counted
  | large_partial_bill_not_counted
  | closed_with_partial_bill
  | partial_estimate
  | second_estimate
  | shares_over_their_bill
  | real_bill_made_an_estimate
  | closed_too_soon
  | final_after_reopening
  | bill_on_closed_shipment
  | bill_deleted_from_closed_shipment
  | line_moved_to_closed_shipment
  | bill_on_closed_line_by_another_shipment
  | closed_line_changed
  | closed_shipment_deleted
  | billed_line_changed
  | correction_not_carried
  | line_not_received
  | closed_shipment_moved
  | receipt_left_on_its_day
  | receipt_left_in_its_warehouse
  | posting_left_on_its_day
  | posting_left_in_its_warehouse

fn make(edit tx: db.Tx, slip: Slip) {
  match slip {
    :bill_not_carried => add_bill(edit tx, 4, 1)
    :deleted_bill_not_carried => tx.execute("delete from bill where id = 2")
    :estimate_counted_too => {
      add_bill(edit tx, 2, 30)
      tx.execute("update posting set current_cents = 150 where movement_id = 2")
    }
    :short_partial_bill_counted => {
      add_partial_bill(edit tx, 2, 19)
      tx.execute("update posting set current_cents = 119 where movement_id = 2")
    }
    :large_partial_bill_not_counted => add_partial_bill(edit tx, 2, 21)
    :closed_with_partial_bill => {
      add_partial_bill(edit tx, 4, 0)
      tx.execute("update shipment set is_closed = true where id = 4")
      tx.execute("update posting set is_final = true where movement_id = 4")
    }
    :partial_estimate => {
      tx.execute("insert into bill values (6, 'handling', 'weight', 0, null, null, true, true)")
      tx.execute("insert into share values (6, 4, 4, 0)")
    }
    :second_estimate => add_bill(edit tx, 2, 0, is_estimate: true)
    :shares_over_their_bill => {
      tx.execute("update share set cents = 31 where bill_id = 2")
      tx.execute("update posting set current_cents = 131 where movement_id = 1")
    }
    :real_bill_made_an_estimate => tx.execute("update bill set is_estimate = true where id = 2")
    :closed_too_soon => {
      tx.execute("update shipment set is_closed = true where id = 2")
      tx.execute("update posting set is_final = true where movement_id = 2")
    }
    :final_after_reopening => tx.execute("update shipment set is_closed = false where id = 3")
    :bill_on_closed_shipment => add_bill(edit tx, 3, 0)
    :bill_deleted_from_closed_shipment => tx.execute("delete from bill where id = 3")
    :bill_on_closed_line_by_another_shipment => {
      tx.execute("insert into bill values (8, 'freight', 'weight', 5, 'V', 'R-8', false)")
      tx.execute("insert into share values (8, 4, 5, 5)")
    }
    :line_moved_to_closed_shipment => tx.execute("update line set shipment_id = 5 where id = 4")
    :closed_line_changed => tx.execute("update line set weight_grams = 2 where id = 5")
    :closed_shipment_deleted => {
      tx.execute("delete from movement where line_id = 5")
      tx.execute("delete from shipment where id = 5")
    }
    :billed_line_changed => tx.execute("update line set weight_grams = 2 where id = 1")
    :correction_not_carried => tx.execute("update line set quantity = 9 where id = 4")
    :line_not_received => tx.execute("insert into line values (9, 4, 1, 1, 0, 1, 1)")
    :closed_shipment_moved => move_arrival(edit tx, 5, west, 1)
    :receipt_left_on_its_day => move_arrival(edit tx, 4, east, 1, left: "receipt")
    :receipt_left_in_its_warehouse => move_arrival(edit tx, 4, west, 0, left: "receipt")
    :posting_left_on_its_day => move_arrival(edit tx, 4, east, 1, left: "posting")
    :posting_left_in_its_warehouse => move_arrival(edit tx, 4, west, 0, left: "posting")
  }
}

test "the database refuses a write that breaks a shipment's rules, whoever sends it" {
  with_shipments(() => {
    with db.Pool = db.new_pool(), db.Db = test_db.of_scene() {
      saved = Slip.all.filter(slip => {
        db.transaction(tx => make(edit tx, slip)) catch _ { return false }
        true
      })

      expect saved == []

      // The same kinds of write are taken when they keep the rules.
      db.transaction(tx => add_partial_bill(edit tx, 2, 0))
      db.transaction(tx => move_arrival(edit tx, 1, west, 1))
      db.transaction(tx => {
        add_bill(edit tx, 2, 30)
        tx.execute("update posting set current_cents = 130 where movement_id = 2")
        tx.execute("update line set weight_grams = 2 where id = 4")
      })
    }
  })
}

test "the database refuses shares that don't add up to their bill" {
  scene.with_catalog(() => {
    _ = added(scene.attach(Bill {
      amount_cents: 500,
      shipment_ids: [receive("S-1", [ten_anvils])],
    }))

    with db.Pool = db.new_pool(), db.Db = test_db.of_scene() {
      expect db.execute("update share set cents = 499") fails error.Error { .. }
      expect db.execute("update share set cents = 500") == 1
    }
  })
}

// Each shipment has one line, with the same id.
fn move(edit tx: db.Tx, column: Str, from: Int, to: Int) {
  match column {
    "line's shipment" => tx.must_change("update line set shipment_id = {to} where id = {from}")
    "share's shipment" =>
      tx.must_change("update share set shipment_id = {to} where line_id = {from}")
    "share's line" => tx.must_change("update share set line_id = {to} where line_id = {from}")
    else =>
      tx.must_change("update share set line_id = {to}, shipment_id = {to} where line_id = {from}")
  }
}

test "no line or share can be moved to another shipment and leave its costs behind" {
  column = each("line's shipment", "share's shipment", "share's line", "both of a share's")
  with_shipments(() => {
    with db.Pool = db.new_pool(), db.Db = test_db.of_scene() {
      for from in 1..=5 {
        for to in 1..=5 {
          if from == to { continue }
          expect db.transaction(tx => move(edit tx, column, from, to)) fails error.Error { .. }
        }
      }
    }
  })
}

// What a later route might do to a closed period, and the status of its refusal. The library gives
// 400 for a trigger's check, and 500 for one of its db_rules.
table Rewrite            | status: Int {
  sale_added             | 400
  sale_deleted           | 400
  revenue_changed        | 400
  sale_moved_out         | 400
  sale_moved_in          | 400
  shipment_added         | 400
  shipment_moved_out     | 400
  line_changed           | 400
  statement_changed      | 500
  row_changed            | 500
  row_added              | 500
  row_deleted            | 500
  earlier_period_deleted | 500
}

// Movement 6 is a sale in the first period, and 7 is one after the last. Shipment 8 has no lines,
// so nothing but its period keeps it from moving.
fn rewrite(edit tx: db.Tx, change: Rewrite) {
  match change {
    :sale_added =>
      tx.must_change("insert into movement values (9, 1, '2027-01-20', 1, 1, null, null, 5)")
    :sale_deleted => tx.must_change("delete from movement where id = 6")
    :revenue_changed => tx.must_change("update movement set revenue_cents = 1 where id = 6")
    :sale_moved_out => tx.must_change("update movement set day = '2027-01-21' where id = 6")
    :sale_moved_in => tx.must_change("update movement set day = '2027-01-20' where id = 7")
    :shipment_added => tx.must_change("insert into shipment values (9, 'S-9', 1, '2027-01-20')")
    :shipment_moved_out =>
      tx.must_change("update shipment set received_on = '2027-01-21' where id = 8")
    :line_changed => tx.must_change("update line set weight_grams = 2 where id = 4")
    :statement_changed => tx.must_change("update period set accrued_cents = 0")
    :row_changed => tx.must_change("update period_product set product_id = 2")
    :row_added =>
      tx.must_change("insert into period_product values ('2027-01-10', 2, 0, 0, 1, 0, 0, 0)")
    :row_deleted => tx.must_change("delete from period_product where through = '2027-01-20'")
    :earlier_period_deleted => tx.must_change("delete from period where id = 1")
  }
}

test "the database refuses a change to a closed period, whoever sends it" {
  with_shipments(() => {
    for day in [5, 21] { _ = added(scene.sell(1, 50, on: january(day))) }
    with db.Pool = db.new_pool(), db.Db = test_db.of_scene() {
      _ = db.execute("insert into shipment values (8, 'S-8', 1, '2027-01-01')")
      for day in [10, 20] { _ = added(scene.close_through(january(day))) }
      for change in Rewrite.all {
        status = {
          db.transaction(tx => rewrite(edit tx, change))
          200
        } catch error.Error(e) {
          e.status
        }

        expect (change, status) == (change, change.status)
      }

      db.transaction(tx => tx.must_change("update movement set revenue_cents = 1 where id = 7"))
    }
  })
}
