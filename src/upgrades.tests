// Starts the server on books that an older build kept, with just the migrations that it had.
import keys
import sql
import server/db
import server/scenarios
import server/test_db
import ./database {
  closed_periods, corrected_arrivals, final_sales, first_tables, partial_bills, parts_of_a_cent,
  shipment_checks,
}
import ./main
import ./scene { Bill, admin, east, stock_at, ten_anvils, west }

with scenarios, Keys, keys.KeyChecks = scene.secrets()

// The first build had only `first_tables`. These are the migrations of two later ones.
const before_final_sales: List<db.Step> = first_tables + parts_of_a_cent + shipment_checks

const before_one_rule_for_names: List<db.Step> =
  before_final_sales + final_sales + partial_bills + closed_periods + corrected_arrivals

// For each of 150 products, the first build received 100 units worth 1 cent, moved 1 and sold the
// other 99. It left the cent on the one that remains.
const whole_cent_books: Sql = """
  insert into warehouse (name) values ('East'), ('West');
  insert into product (sku, name) select n, n from generate_series(1, 150) n;
  insert into shipment (reference, warehouse_id, received_on) values ('S-1', 1, '2027-01-01');
  insert into line (id, shipment_id, product_id, quantity, value_cents, weight_grams, volume_cm3)
    select id, 1, id, 100, 1, 1, 1 from product;
  insert into movement
      (product_id, day, quantity, from_warehouse_id, to_warehouse_id, line_id, revenue_cents)
    select id, date '2027-01-01', 100, null::bigint, 1, id, null::bigint from product
    union all select id, '2027-01-02', 1, 1, 2, null, null from product
    union all select id, '2027-01-03', 99, 1, null, null, 5 from product;
  insert into posting
    select id, warehouse_id, product_id, day, cents, cents, false, held, pooled, 1, 1, false
    from movement join (values (100, 1, 1, 100, 100), (1, 1, 1, 99, 100), (1, 2, 1, 1, 1),
      (99, 1, 0, 0, 100)) as old (quantity, warehouse_id, cents, held, pooled) using (quantity)
  """

test "books that were kept in whole cents are put right before the server answers" {
  test_db.run(main.main, first_tables, inserts: [whole_cent_books], () => {
    for product_id in [1, 150] {
      expect stock_at(east, product_id) == (0, 0) and stock_at(west, product_id) == (1, 0)
      expect admin().get("/margins/sales?product_id={product_id}").int_at("items.0.cost_cents") == 1
    }

    expect test_db.rows("select * from stale_product").is_empty()
  })
}

// As an older build wrote them. Each warehouse has sold one of its three units, and only West's
// shipment is closed, but West's sale waits for East's. The block makes it all one transaction.
const sale_that_waited: Sql = """
  do $$ begin
  insert into warehouse (name) values ('East'), ('West');
  insert into product (sku, name) values ('A', 'Anvil');
  insert into shipment values (1, 'S-1', 1, '2027-01-01'), (2, 'S-2', 2, '2027-01-01');
  insert into line values (1, 1, 1, 3, 100, 1, 1), (2, 2, 1, 3, 100, 1, 1);
  insert into movement values
    (1, 1, '2027-01-01', 3, null, 1, 1, null), (2, 1, '2027-01-01', 3, null, 2, 2, null),
    (3, 1, '2027-01-02', 1, 1, null, null, 50), (4, 1, '2027-01-02', 1, 2, null, null, 50);
  insert into posting values
    (1, 1, 1, '2027-01-01', 100, 100, false, 3, 3, 100, 100, false, 0, 0),
    (2, 2, 1, '2027-01-01', 100, 100, true, 3, 3, 100, 100, true, 0, 0),
    (3, 1, 1, '2027-01-02', 34, 34, false, 2, 3, 100, 100, false, 0, 0),
    (4, 2, 1, '2027-01-02', 33, 33, false, 2, 3, 100, 100, true, 0, 0);
  update shipment set is_closed = true where id = 2;
  end $$
  """

test "a sale that waited for another warehouse is final after an upgrade, with no write" {
  test_db.run(main.main, before_final_sales, inserts: [sale_that_waited], () => {
    sales = admin().get("/margins/sales")
    expect sales.int_at("items.0.margin_cents") == 16
    expect sales.json_at("items.0.final_margin_cents") == "null"
    expect sales.json_at("items.1.final_margin_cents") == "17"
  })
}

const invoice_entered_twice: Sql = """
  insert into warehouse (name) values ('East');
  insert into product (sku, name) values ('A', 'Anvil');
  insert into shipment (reference, warehouse_id, received_on) values ('S-1', 1, '2027-01-01');
  insert into line (shipment_id, product_id, quantity, value_cents, weight_grams, volume_cm3)
    values (1, 1, 10, 100, 1, 1);
  insert into movement (product_id, day, quantity, to_warehouse_id, line_id)
    values (1, '2027-01-01', 10, 1, 1);
  with added as (
    insert into bill (kind, basis, amount_cents, vendor, reference)
    select 'freight', 'weight', 5, 'Oceanic', unnest(array['F-1', 'F-1' || chr(9)]) returning id)
  insert into share select id, 1, 1, 5 from added
  """

test "books that have an invoice twice are upgraded, and either copy keeps a third out" {
  deleted = each(1, 2)
  test_db.run(main.main, first_tables, inserts: [invoice_entered_twice], () => {
    expect admin().delete("/bills/{deleted}").status() == 204
    again = scene.attach(Bill { amount_cents: 5, shipment_ids: [1] })
    expect again.text_at("code") == "duplicate_bill" and stock_at(east) == (10, 105)
    expect admin().get("/bills").json_at("items.0.is_partial") == "false"
  })
}

// Each product came to East, and half of it went West. The first then sold out in both, the second
// only in West, and the third only in East. The sales were logged before the transfers.
const partly_sold_out: Sql = """
  do $$ begin
  insert into warehouse (name) values ('East'), ('West');
  insert into product (sku, name) select n, n from generate_series(1, 3) n;
  insert into shipment values (1, 'S-1', 1, '2027-01-01');
  insert into line select id, 1, id, 2, 200, 1, 1 from product;
  insert into movement select id, id, '2027-01-01', 2, null, 1, id, null from product;
  insert into movement values
    (4, 1, '2027-01-03', 1, 1, null, null, 5), (5, 1, '2027-01-03', 1, 2, null, null, 5),
    (6, 2, '2027-01-03', 1, 2, null, null, 5), (7, 3, '2027-01-03', 1, 1, null, null, 5);
  insert into movement select 7 + id, id, '2027-01-02', 1, 1, 2, null, null from product;
  insert into posting
    select movement.id, site, product_id, day, 100 * quantity, 100 * quantity, false,
      '2027-01-03' - day, 3 - site, 300 - 100 * site, 300 - 100 * site, false, 0, 0
    from movement join generate_series(1, 2) as site on site in (from_warehouse_id, to_warehouse_id);
  end $$
  """

test "an upgrade leaves all stock on the list, and skips what has sold out" {
  test_db.run(main.main, before_one_rule_for_names, inserts: [partly_sold_out], () => {
    expect admin().get("/stock").int_at("items.size") == 2
    expect stock_at(east, 2) == (1, 100) and stock_at(west, 3) == (1, 100)
    expect admin().get("/stock?on=2027-01-02").int_at("items.size") == 6
    expect test_db.rows("select id from product where is_in_stock").size == 2
  })
}

// The same goods were logged as S-1, as s-1, and in the year 26 as S-2. S-1 has one invoice twice.
// West's shipment has a blank reference.
const repeats_and_blanks: Sql = """
  do $$ begin
  insert into warehouse (name) values ('East'), ('West');
  insert into product (sku, name) values ('A', 'Anvil');
  insert into shipment (reference, warehouse_id, received_on) values
    ('S-1', 1, '2026-11-01'), ('s-1', 1, '2026-11-01'), ('S-2', 1, '0026-11-01'), (' ', 2, '2026-11-01');
  insert into line (shipment_id, product_id, quantity, value_cents, weight_grams, volume_cm3)
    select id, 1, 10, 1000, 1, 1 from shipment order by id;
  insert into movement (product_id, day, quantity, to_warehouse_id, line_id)
    select 1, received_on, 10, warehouse_id, id from shipment order by id;
  insert into bill (kind, basis, amount_cents, vendor, reference)
    values ('freight', 'weight', 400, 'Société', '7'), ('freight', 'weight', 400, 'SOCIETE', '7');
  insert into share select id, 1, 1, 400 from bill;
  insert into posting values
    (3, 1, 1, '0026-11-01', 1000, 1000, false, 10, 10, 1000, 1000, false, 0, 0),
    (1, 1, 1, '2026-11-01', 1000, 1800, false, 20, 20, 2000, 2800, false, 0, 0),
    (2, 1, 1, '2026-11-01', 1000, 1000, false, 30, 30, 3000, 3800, false, 0, 0),
    (4, 2, 1, '2026-11-01', 1000, 1000, false, 10, 10, 1000, 1000, false, 0, 0);
  end $$
  """

test "repeats, blanks and early dates that are in the books count until they're put right" {
  test_db.run(main.main, before_one_rule_for_names, inserts: [repeats_and_blanks], () => {
    expect stock_at(east) == (30, 3800) and stock_at(west) == (10, 1000)
    expect admin().get("/shipments?reference=S-1").int_at("items.size") == 2
    again = Bill { amount_cents: 400, vendor: "societe", reference: "7", shipment_ids: [3] }
    expect scene.attach(again).text_at("code") == "duplicate_bill"

    for id in [3, 2] {
      expect scene.correct_arrival(id, "2026-11-01").status() == 200
    }

    expect scene.close(4).status() == 204

    for path in ["/shipments/2", "/bills/1"] { expect admin().delete(path).status() == 204 }
    expect stock_at(east) == (20, 2400) and scene.attach(again).text_at("code") == "duplicate_bill"
    third = scene.log_shipment("S - 1", [ten_anvils])
    expect third.text_at("code") == "reference_taken"
  })
}
