// The tables. `stet test` checks every statement in the program against them.
import server/db
import server/db_rules
import server/idempotency_sql

pub type Migrations {}

// At startup the server runs any of these that it hasn't run before. To change a table, add a step
// at the end, and never edit one that has run. For a rule that spans rows, such as a total, add a
// step from server/db_rules (`stet doc SQL-RULES.checked`).
pub Migrations is db.Schema {
  steps = [
    // Another app has another id, so neither starts on the other's database. Only change it if you
    // copy this project to begin a new app.
    db.app_id("c1c7d1646709102c"),
    idempotency_sql.create_table,
    db.step(
      "create_account",
      """
        create table account (
          id bigserial primary key,
          name text not null,
          role text not null,
          token_hash bytea unique);
        insert into account (name, role) values ('admin', 'admin')
        """,
    ),
    db.step(
      "create_warehouse",
      "create table warehouse (id bigserial primary key, name text not null unique)",
    ),
    db.step(
      "create_product",
      "create table product (id bigserial primary key, sku text not null unique, name text not null)",
    ),
    db.step(
      "create_shipment",
      """
        create table shipment (
          id bigserial primary key,
          reference text not null unique,
          warehouse_id bigint not null references warehouse,
          received_on date not null);
        create table line (
          id bigserial primary key,
          shipment_id bigint not null references shipment on delete cascade,
          product_id bigint not null references product,
          quantity bigint not null check (quantity > 0),
          value_cents bigint not null check (value_cents >= 0),
          weight_grams bigint not null check (weight_grams > 0),
          volume_cm3 bigint not null check (volume_cm3 > 0));
        create index line_by_shipment on line (shipment_id, id)
        """,
    ),
    db.step(
      "create_movement",
      """
        create table movement (
          id bigserial primary key,
          product_id bigint not null references product,
          day date not null,
          quantity bigint not null check (quantity > 0),
          from_warehouse_id bigint references warehouse,
          to_warehouse_id bigint references warehouse,
          line_id bigint unique references line,
          constraint goes_somewhere check (from_warehouse_id is distinct from to_warehouse_id),
          constraint receipt_has_line check ((from_warehouse_id is null) = (line_id is not null)));
        create index movement_in_order on movement (product_id, day, id);
        create table posting (
          movement_id bigint not null references movement on delete cascade,
          warehouse_id bigint not null,
          product_id bigint not null,
          day date not null,
          estimated_cents bigint not null,
          current_cents bigint not null,
          is_final boolean not null,
          held_quantity bigint not null check (held_quantity >= 0),
          pooled_quantity bigint not null,
          pooled_estimated_cents bigint not null,
          pooled_current_cents bigint not null,
          pooled_is_final boolean not null,
          primary key (movement_id, warehouse_id));
        create index posting_in_order on posting (product_id, warehouse_id, day, movement_id)
        """,
    ),
    db.step(
      "add_revenue",
      """
        alter table movement
          add revenue_cents bigint check (revenue_cents >= 0),
          add constraint sale_has_revenue
            check ((to_warehouse_id is null) = (revenue_cents is not null))
        """,
    ),
    db.step(
      "create_bill",
      """
        create table bill (
          id bigserial primary key,
          kind text not null,
          basis text not null,
          amount_cents bigint not null check (amount_cents >= 0),
          vendor text not null,
          reference text not null);
        create unique index entered_once on bill (lower(btrim(vendor)), lower(btrim(reference)), kind);
        create table share (
          bill_id bigint not null references bill on delete cascade,
          shipment_id bigint not null,
          line_id bigint not null references line,
          cents bigint not null check (cents >= 0),
          primary key (bill_id, line_id));
        create index share_by_line on share (line_id);
        create index share_by_shipment on share (shipment_id, bill_id)
        """,
    ),
    db_rules.always(
      "shares_add_up",
      "bill",
      "amount_cents = (select sum(cents) from share where bill_id = bill.id)",
    ),
    db.step(
      "add_estimates",
      """
        alter table bill
          add is_estimate boolean not null default false,
          alter vendor drop not null,
          alter reference drop not null,
          add constraint real_bill_is_named
            check (is_estimate or (vendor is not null and reference is not null));
        drop index entered_once;
        create unique index entered_once on bill (lower(btrim(vendor)), lower(btrim(reference)), kind)
          where not is_estimate
        """,
    ),
    db.step("add_closing", "alter table shipment add is_closed boolean not null default false"),

    // An older build would round to whole cents. With no defaults, it can't save a posting.
    db.step(
      "add_parts_of_a_cent",
      """
        alter table posting
          add pooled_estimated_parts bigint not null default 0,
          add pooled_current_parts bigint not null default 0;
        alter table posting
          alter pooled_estimated_parts drop default,
          alter pooled_current_parts drop default
        """,
    ).block_rollback(),

    // The server costs these products afresh before it serves, and takes each off the list.
    db.step(
      "recost_in_parts_of_a_cent",
      """
        create table stale_product (product_id bigint primary key references product);
        insert into stale_product
          select id from product where exists (select from movement where product_id = product.id)
        """,
    ),
  ]
}
