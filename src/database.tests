import error
import keys
import sql
import server/scenarios
import server/test_db
import ./main
import ./scene { Bill, Goods, added, admin, east, january, receive, stock_at, ten_anvils, west }

with scenarios, Keys, keys.KeyChecks = scene.secrets()

// The migrations that older builds had. The first had only `first_tables`.
const before_final_sales: List<db.Step> = first_tables + parts_of_a_cent + shipment_checks

const before_one_rule_for_names: List<db.Step> =
  before_final_sales + final_sales + partial_bills + closed_periods + corrected_arrivals

// For each of 150 products, the first build received 100 units worth 1 cent, moved 1 and sold the
// other 99. It left the cent on the one that remains.
const whole_cent_books: Sql = """
  insert into warehouse (name) values ('East'), ('West');
  insert into product (sku, name) select n, n from generate_series(1, 150) n;
  insert into shipment (reference, warehouse_id, received_on) values ('S-1', 1, '2027-01-01');
  insert into line (id, shipment_id, product_id, quantity, value_cents, weight_grams, volume_cm3)
    select id, 1, id, 100, 1, 1, 1 from product;
  insert into movement
      (product_id, day, quantity, from_warehouse_id, to_warehouse_id, line_id, revenue_cents)
    select id, date '2027-01-01', 100, null::bigint, 1, id, null::bigint from product
    union all select id, '2027-01-02', 1, 1, 2, null, null from product
    union all select id, '2027-01-03', 99, 1, null, null, 5 from product;
  insert into posting
    select id, warehouse_id, product_id, day, cents, cents, false, held, pooled, 1, 1, false
    from movement join (values (100, 1, 1, 100, 100), (1, 1, 1, 99, 100), (1, 2, 1, 1, 1),
      (99, 1, 0, 0, 100)) as old (quantity, warehouse_id, cents, held, pooled) using (quantity)
  """

test "books that were kept in whole cents are put right before the server answers" {
  test_db.run(main.main, first_tables, inserts: [whole_cent_books], () => {
    for product_id in [1, 150] {
      expect stock_at(east, product_id) == (0, 0) and stock_at(west, product_id) == (1, 0)
      expect admin().get("/margins/sales?product_id={product_id}").int_at("items.0.cost_cents") == 1
    }

    expect test_db.rows("select * from stale_product").is_empty()
  })
}

// As an older build wrote them. Each warehouse has sold one of its three units, and only West's
// shipment is closed, but West's sale waits for East's. The block makes it all one transaction.
const sale_that_waited: Sql = """
  do $$ begin
  insert into warehouse (name) values ('East'), ('West');
  insert into product (sku, name) values ('A', 'Anvil');
  insert into shipment values (1, 'S-1', 1, '2027-01-01'), (2, 'S-2', 2, '2027-01-01');
  insert into line values (1, 1, 1, 3, 100, 1, 1), (2, 2, 1, 3, 100, 1, 1);
  insert into movement values
    (1, 1, '2027-01-01', 3, null, 1, 1, null), (2, 1, '2027-01-01', 3, null, 2, 2, null),
    (3, 1, '2027-01-02', 1, 1, null, null, 50), (4, 1, '2027-01-02', 1, 2, null, null, 50);
  insert into posting values
    (1, 1, 1, '2027-01-01', 100, 100, false, 3, 3, 100, 100, false, 0, 0),
    (2, 2, 1, '2027-01-01', 100, 100, true, 3, 3, 100, 100, true, 0, 0),
    (3, 1, 1, '2027-01-02', 34, 34, false, 2, 3, 100, 100, false, 0, 0),
    (4, 2, 1, '2027-01-02', 33, 33, false, 2, 3, 100, 100, true, 0, 0);
  update shipment set is_closed = true where id = 2;
  end $$
  """

test "a sale that waited for another warehouse is final after an upgrade, with no write" {
  test_db.run(main.main, before_final_sales, inserts: [sale_that_waited], () => {
    sales = admin().get("/margins/sales")
    expect sales.int_at("items.0.margin_cents") == 16
    expect sales.json_at("items.0.final_margin_cents") == "null"
    expect sales.json_at("items.1.final_margin_cents") == "17"
  })
}

const invoice_entered_twice: Sql = """
  insert into warehouse (name) values ('East');
  insert into product (sku, name) values ('A', 'Anvil');
  insert into shipment (reference, warehouse_id, received_on) values ('S-1', 1, '2027-01-01');
  insert into line (shipment_id, product_id, quantity, value_cents, weight_grams, volume_cm3)
    values (1, 1, 10, 100, 1, 1);
  insert into movement (product_id, day, quantity, to_warehouse_id, line_id)
    values (1, '2027-01-01', 10, 1, 1);
  with added as (
    insert into bill (kind, basis, amount_cents, vendor, reference)
    select 'freight', 'weight', 5, 'Oceanic', unnest(array['F-1', 'F-1' || chr(9)]) returning id)
  insert into share select id, 1, 1, 5 from added
  """

test "books that have an invoice twice are upgraded, and either copy keeps a third out" {
  deleted = each(1, 2)
  test_db.run(main.main, first_tables, inserts: [invoice_entered_twice], () => {
    expect admin().delete("/bills/{deleted}").status() == 204
    again = scene.attach(Bill { amount_cents: 5, shipment_ids: [1] })
    expect again.text_at("code") == "duplicate_bill" and stock_at(east) == (10, 105)
    expect admin().get("/bills").json_at("items.0.is_partial") == "false"
  })
}

// Each product came to East, and half of it went West. The first then sold out in both, the second
// only in West, and the third only in East. The sales were logged before the transfers.
const partly_sold_out: Sql = """
  do $$ begin
  insert into warehouse (name) values ('East'), ('West');
  insert into product (sku, name) select n, n from generate_series(1, 3) n;
  insert into shipment values (1, 'S-1', 1, '2027-01-01');
  insert into line select id, 1, id, 2, 200, 1, 1 from product;
  insert into movement select id, id, '2027-01-01', 2, null, 1, id, null from product;
  insert into movement values
    (4, 1, '2027-01-03', 1, 1, null, null, 5), (5, 1, '2027-01-03', 1, 2, null, null, 5),
    (6, 2, '2027-01-03', 1, 2, null, null, 5), (7, 3, '2027-01-03', 1, 1, null, null, 5);
  insert into movement select 7 + id, id, '2027-01-02', 1, 1, 2, null, null from product;
  insert into posting
    select movement.id, site, product_id, day, 100 * quantity, 100 * quantity, false,
      '2027-01-03' - day, 3 - site, 300 - 100 * site, 300 - 100 * site, false, 0, 0
    from movement join generate_series(1, 2) as site on site in (from_warehouse_id, to_warehouse_id);
  end $$
  """

test "an upgrade leaves all stock on the list, and skips what has sold out" {
  test_db.run(main.main, before_one_rule_for_names, inserts: [partly_sold_out], () => {
    expect admin().get("/stock").int_at("items.size") == 2
    expect stock_at(east, 2) == (1, 100) and stock_at(west, 3) == (1, 100)
    expect admin().get("/stock?on=2027-01-02").int_at("items.size") == 6
    expect test_db.rows("select id from product where is_in_stock").size == 2
  })
}

// The same goods were logged as S-1, as s-1, and in the year 26 as S-2. S-1 has one invoice twice.
// West's shipment has a blank reference.
const repeats_and_blanks: Sql = """
  do $$ begin
  insert into warehouse (name) values ('East'), ('West');
  insert into product (sku, name) values ('A', 'Anvil');
  insert into shipment (reference, warehouse_id, received_on) values
    ('S-1', 1, '2026-11-01'), ('s-1', 1, '2026-11-01'), ('S-2', 1, '0026-11-01'), (' ', 2, '2026-11-01');
  insert into line (shipment_id, product_id, quantity, value_cents, weight_grams, volume_cm3)
    select id, 1, 10, 1000, 1, 1 from shipment order by id;
  insert into movement (product_id, day, quantity, to_warehouse_id, line_id)
    select 1, received_on, 10, warehouse_id, id from shipment order by id;
  insert into bill (kind, basis, amount_cents, vendor, reference)
    values ('freight', 'weight', 400, 'Société', '7'), ('freight', 'weight', 400, 'SOCIETE', '7');
  insert into share select id, 1, 1, 400 from bill;
  insert into posting values
    (3, 1, 1, '0026-11-01', 1000, 1000, false, 10, 10, 1000, 1000, false, 0, 0),
    (1, 1, 1, '2026-11-01', 1000, 1800, false, 20, 20, 2000, 2800, false, 0, 0),
    (2, 1, 1, '2026-11-01', 1000, 1000, false, 30, 30, 3000, 3800, false, 0, 0),
    (4, 2, 1, '2026-11-01', 1000, 1000, false, 10, 10, 1000, 1000, false, 0, 0);
  end $$
  """

test "repeats, blanks and early dates that are in the books count until they're put right" {
  test_db.run(main.main, before_one_rule_for_names, inserts: [repeats_and_blanks], () => {
    expect stock_at(east) == (30, 3800) and stock_at(west) == (10, 1000)
    expect admin().get("/shipments?reference=S-1").int_at("items.size") == 2
    again = Bill { amount_cents: 400, vendor: "societe", reference: "7", shipment_ids: [3] }
    expect scene.attach(again).text_at("code") == "duplicate_bill"

    for id in [3, 2] {
      expect scene.correct_arrival(id, "2026-11-01").status() == 200
    }

    expect scene.close(4).status() == 204

    for path in ["/shipments/2", "/bills/1"] { expect admin().delete(path).status() == 204 }
    expect stock_at(east) == (20, 2400) and scene.attach(again).text_at("code") == "duplicate_bill"
    third = scene.log_shipment("S - 1", [ten_anvils])
    expect third.text_at("code") == "reference_taken"
  })
}

// Shipment 1 has a freight estimate of 20, which a real bill of 30 has replaced. Shipment 2 has
// only an estimate, 3 has a real bill and is closed, 4 has nothing, and 5 has nothing and is
// closed.
fn with_shipments(scene_body: fn()) {
  scene.with_catalog(() => {
    for n in 1..=5 {
      _ = receive("S-{n}", [Goods { quantity: 10, value_cents: 100 }])
    }

    _ = added(scene.estimate(40, [1, 2]))
    _ = added(scene.attach(Bill { amount_cents: 30, shipment_ids: [1] }))
    _ = added(scene.attach(Bill { amount_cents: 0, reference: "F-2", shipment_ids: [3] }))
    expect scene.close(3).status() == 204 and scene.close(5).status() == 204
    scene_body()
  })
}

fn add_bill(edit tx: db.Tx, shipment_id: Int, cents: Int, is_estimate: Bool = false) {
  tx.execute("insert into bill values (9, 'freight', 'weight', {cents}, 'V', 'R', {is_estimate})")
  tx.execute("insert into share values (9, {shipment_id}, {shipment_id}, {cents})")
}

fn add_partial_bill(edit tx: db.Tx, shipment_id: Int, cents: Int) {
  tx.execute("insert into bill values (7, 'freight', 'weight', {cents}, 'V', 'P', false, true)")
  tx.execute("insert into share values (7, {shipment_id}, {shipment_id}, {cents})")
}

// Moves a shipment, its receipt and its posting, which all have the same id, unless one is `left`.
fn move_arrival(edit tx: db.Tx, id: Int, to: Int, days: Int, left: Str = "") {
  tx.execute("""
    update shipment set warehouse_id = {to}, received_on = received_on + {days}::bigint::int
    where id = {id}
    """)
  if left != "receipt" {
    tx.execute(
      "update movement set to_warehouse_id = {to}, day = day + {days}::bigint::int where id = {id}"
    )
  }

  if left != "posting" {
    tx.execute(
      "update posting set warehouse_id = {to}, day = day + {days}::bigint::int where movement_id = {id}"
    )
  }
}

// What a later route might do wrong. Each has only the one fault.
type Slip =
  | bill_not_carried
  | deleted_bill_not_carried
  | estimate_counted_too
  | short_partial_bill_counted
  | large_partial_bill_not_counted
  | closed_with_partial_bill
  | partial_estimate
  | second_estimate
  | shares_over_their_bill
  | real_bill_made_an_estimate
  | closed_too_soon
  | final_after_reopening
  | bill_on_closed_shipment
  | bill_deleted_from_closed_shipment
  | line_moved_to_closed_shipment
  | bill_on_closed_line_by_another_shipment
  | closed_line_changed
  | closed_shipment_deleted
  | billed_line_changed
  | correction_not_carried
  | line_not_received
  | closed_shipment_moved
  | receipt_left_on_its_day
  | receipt_left_in_its_warehouse
  | posting_left_on_its_day
  | posting_left_in_its_warehouse

fn make(edit tx: db.Tx, slip: Slip) {
  match slip {
    :bill_not_carried => add_bill(edit tx, 4, 1)
    :deleted_bill_not_carried => tx.execute("delete from bill where id = 2")
    :estimate_counted_too => {
      add_bill(edit tx, 2, 30)
      tx.execute("update posting set current_cents = 150 where movement_id = 2")
    }
    :short_partial_bill_counted => {
      add_partial_bill(edit tx, 2, 19)
      tx.execute("update posting set current_cents = 119 where movement_id = 2")
    }
    :large_partial_bill_not_counted => add_partial_bill(edit tx, 2, 21)
    :closed_with_partial_bill => {
      add_partial_bill(edit tx, 4, 0)
      tx.execute("update shipment set is_closed = true where id = 4")
      tx.execute("update posting set is_final = true where movement_id = 4")
    }
    :partial_estimate => {
      tx.execute("insert into bill values (6, 'handling', 'weight', 0, null, null, true, true)")
      tx.execute("insert into share values (6, 4, 4, 0)")
    }
    :second_estimate => add_bill(edit tx, 2, 0, is_estimate: true)
    :shares_over_their_bill => {
      tx.execute("update share set cents = 31 where bill_id = 2")
      tx.execute("update posting set current_cents = 131 where movement_id = 1")
    }
    :real_bill_made_an_estimate => tx.execute("update bill set is_estimate = true where id = 2")
    :closed_too_soon => {
      tx.execute("update shipment set is_closed = true where id = 2")
      tx.execute("update posting set is_final = true where movement_id = 2")
    }
    :final_after_reopening => tx.execute("update shipment set is_closed = false where id = 3")
    :bill_on_closed_shipment => add_bill(edit tx, 3, 0)
    :bill_deleted_from_closed_shipment => tx.execute("delete from bill where id = 3")
    :bill_on_closed_line_by_another_shipment => {
      tx.execute("insert into bill values (8, 'freight', 'weight', 5, 'V', 'R-8', false)")
      tx.execute("insert into share values (8, 4, 5, 5)")
    }
    :line_moved_to_closed_shipment => tx.execute("update line set shipment_id = 5 where id = 4")
    :closed_line_changed => tx.execute("update line set weight_grams = 2 where id = 5")
    :closed_shipment_deleted => {
      tx.execute("delete from movement where line_id = 5")
      tx.execute("delete from shipment where id = 5")
    }
    :billed_line_changed => tx.execute("update line set weight_grams = 2 where id = 1")
    :correction_not_carried => tx.execute("update line set quantity = 9 where id = 4")
    :line_not_received => tx.execute("insert into line values (9, 4, 1, 1, 0, 1, 1)")
    :closed_shipment_moved => move_arrival(edit tx, 5, west, 1)
    :receipt_left_on_its_day => move_arrival(edit tx, 4, east, 1, left: "receipt")
    :receipt_left_in_its_warehouse => move_arrival(edit tx, 4, west, 0, left: "receipt")
    :posting_left_on_its_day => move_arrival(edit tx, 4, east, 1, left: "posting")
    :posting_left_in_its_warehouse => move_arrival(edit tx, 4, west, 0, left: "posting")
  }
}

test "the database refuses a write that breaks a shipment's rules, whoever sends it" {
  with_shipments(() => {
    with db.Pool = db.new_pool(), db.Db = test_db.of_scene() {
      saved = Slip.all.filter(slip => {
        db.transaction(tx => make(edit tx, slip)) catch _ { return false }
        true
      })

      expect saved == []

      // The same kinds of write are taken when they keep the rules.
      db.transaction(tx => add_partial_bill(edit tx, 2, 0))
      db.transaction(tx => move_arrival(edit tx, 1, west, 1))
      db.transaction(tx => {
        add_bill(edit tx, 2, 30)
        tx.execute("update posting set current_cents = 130 where movement_id = 2")
        tx.execute("update line set weight_grams = 2 where id = 4")
      })
    }
  })
}

// Each shipment has one line, with the same id.
fn move(edit tx: db.Tx, column: Str, from: Int, to: Int) {
  match column {
    "line's shipment" => tx.must_change("update line set shipment_id = {to} where id = {from}")
    "share's shipment" =>
      tx.must_change("update share set shipment_id = {to} where line_id = {from}")
    "share's line" => tx.must_change("update share set line_id = {to} where line_id = {from}")
    else =>
      tx.must_change("update share set line_id = {to}, shipment_id = {to} where line_id = {from}")
  }
}

test "no line or share can be moved to another shipment and leave its costs behind" {
  column = each("line's shipment", "share's shipment", "share's line", "both of a share's")
  with_shipments(() => {
    with db.Pool = db.new_pool(), db.Db = test_db.of_scene() {
      for from in 1..=5 {
        for to in 1..=5 {
          if from == to { continue }
          expect db.transaction(tx => move(edit tx, column, from, to)) fails error.Error { .. }
        }
      }
    }
  })
}

// What a later route might do to a closed period.
type Rewrite =
  | sale_added
  | sale_deleted
  | revenue_changed
  | sale_moved_out
  | sale_moved_in
  | shipment_added
  | shipment_moved_out
  | line_changed
  | statement_changed
  | row_changed
  | row_added
  | row_deleted
  | earlier_period_deleted

// Movement 6 is a sale in the first period, and 7 is one after the last. Shipment 8 has no lines,
// so nothing but its period keeps it from moving.
fn rewrite(edit tx: db.Tx, change: Rewrite) {
  match change {
    :sale_added =>
      tx.must_change("insert into movement values (9, 1, '2027-01-20', 1, 1, null, null, 5)")
    :sale_deleted => tx.must_change("delete from movement where id = 6")
    :revenue_changed => tx.must_change("update movement set revenue_cents = 1 where id = 6")
    :sale_moved_out => tx.must_change("update movement set day = '2027-01-21' where id = 6")
    :sale_moved_in => tx.must_change("update movement set day = '2027-01-20' where id = 7")
    :shipment_added => tx.must_change("insert into shipment values (9, 'S-9', 1, '2027-01-20')")
    :shipment_moved_out =>
      tx.must_change("update shipment set received_on = '2027-01-21' where id = 8")
    :line_changed => tx.must_change("update line set weight_grams = 2 where id = 4")
    :statement_changed => tx.must_change("update period set accrued_cents = 0")
    :row_changed => tx.must_change("update period_product set product_id = 2")
    :row_added =>
      tx.must_change("insert into period_product values ('2027-01-10', 2, 0, 0, 1, 0, 0, 0)")
    :row_deleted => tx.must_change("delete from period_product where through = '2027-01-20'")
    :earlier_period_deleted => tx.must_change("delete from period where id = 1")
  }
}

test "the database refuses a change to a closed period, whoever sends it" {
  with_shipments(() => {
    for day in [5, 21] { _ = added(scene.sell(1, 50, on: january(day))) }
    with db.Pool = db.new_pool(), db.Db = test_db.of_scene() {
      _ = db.execute("insert into shipment values (8, 'S-8', 1, '2027-01-01')")
      for day in [10, 20] { _ = added(scene.close_through(january(day))) }
      for change in Rewrite.all {
        // The library gives 500 for one of its db_rules, and 400 for a trigger's check.
        wanted = if Int(change) >= Int(Rewrite.statement_changed) { 500 } else { 400 }
        status = {
          db.transaction(tx => rewrite(edit tx, change))
          200
        } catch error.Error(e) {
          e.status
        }

        expect (change, status) == (change, wanted)
      }

      db.transaction(tx => tx.must_change("update movement set revenue_cents = 1 where id = 7"))
    }
  })
}
