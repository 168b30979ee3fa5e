// The tables. `stet test` checks every statement in the program against them.
import server/db
import server/idempotency_sql

pub type Migrations {}

// At startup the server runs any of these that it hasn't run before. To change a table, add a step
// at the end, and never edit one that has run. For a rule that spans rows, such as a total, add a
// step from server/db_rules (`stet doc SQL-RULES.checked`).
pub Migrations is db.Schema {
  steps = [
    // Another app has another id, so neither starts on the other's database. Only change it if you
    // copy this project to begin a new app.
    db.app_id("c1c7d1646709102c"),
    idempotency_sql.create_table,
    db.step(
      "create_account",
      """
        create table account (
          id bigserial primary key,
          name text not null,
          role text not null,
          token_hash bytea unique);
        insert into account (name, role) values ('admin', 'admin')
        """,
    ),
    db.step(
      "create_warehouse",
      "create table warehouse (id bigserial primary key, name text not null unique)",
    ),
    db.step(
      "create_product",
      "create table product (id bigserial primary key, sku text not null unique, name text not null)",
    ),
    db.step(
      "create_shipment",
      """
        create table shipment (
          id bigserial primary key,
          reference text not null unique,
          warehouse_id bigint not null references warehouse,
          received_on date not null);
        create table line (
          id bigserial primary key,
          shipment_id bigint not null references shipment on delete cascade,
          product_id bigint not null references product,
          quantity bigint not null check (quantity > 0),
          value_cents bigint not null check (value_cents >= 0),
          weight_grams bigint not null check (weight_grams > 0),
          volume_cm3 bigint not null check (volume_cm3 > 0));
        create index line_by_shipment on line (shipment_id, id)
        """,
    ),
  ]
}
