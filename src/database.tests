import keys
import sql
import server/scenarios
import server/test_db
import ./main
import ./scene { admin, east, stock_at, west }

with scenarios, Keys, keys.KeyChecks = scene.secrets()

// For each of 150 products, the last build received 100 units worth 1 cent, moved 1 and sold the
// other 99. It left the cent on the one that remains.
const whole_cent_books: Sql = """
  insert into warehouse (name) values ('East'), ('West');
  insert into product (sku, name) select n, n from generate_series(1, 150) n;
  insert into shipment (reference, warehouse_id, received_on) values ('S-1', 1, '2027-01-01');
  insert into line (id, shipment_id, product_id, quantity, value_cents, weight_grams, volume_cm3)
    select id, 1, id, 100, 1, 1, 1 from product;
  insert into movement
      (product_id, day, quantity, from_warehouse_id, to_warehouse_id, line_id, revenue_cents)
    select id, date '2027-01-01', 100, null::bigint, 1, id, null::bigint from product
    union all select id, '2027-01-02', 1, 1, 2, null, null from product
    union all select id, '2027-01-03', 99, 1, null, null, 5 from product;
  insert into posting
    select id, warehouse_id, product_id, day, cents, cents, false, held, pooled, 1, 1, false
    from movement join (values (100, 1, 1, 100, 100), (1, 1, 1, 99, 100), (1, 2, 1, 1, 1),
      (99, 1, 0, 0, 100)) as old (quantity, warehouse_id, cents, held, pooled) using (quantity)
  """

test "books that were kept in whole cents are put right before the server answers" {
  steps = Migrations.steps[..12]
  test_db.run(main.main, steps, inserts: [whole_cent_books], () => {
    for product_id in [1, 150] {
      expect stock_at(east, product_id) == (0, 0) and stock_at(west, product_id) == (1, 0)
      expect admin().get("/margins/sales?product_id={product_id}").int_at("items.0.cost_cents") == 1
    }

    expect test_db.rows("select * from stale_product").is_empty()
  })
}
