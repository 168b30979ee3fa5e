// The tables, and the rules that the database keeps. `stet test` checks every statement in the
// program against them.
//
// The migrations are below in the order that they run, and each group is followed by its longer
// statements. One that has run is never edited, so a comment that begins "Replaced in part" says
// what's no longer in force. Apart from the tables' own constraints, the rules in force are these:
// - A bill's shares add up to it, and it isn't edited: `shares_add_up` and `bill_is_fixed`.
// - A line is posted at its cost, a shipment has one estimate of a kind, and a closed shipment
//   awaits no bill: `check_partly_billed_shipments`.
// - A closed shipment and a billed one's lines don't change: `guard_shipments` and
//   `closed_shipment_is_kept`.
// - A line or a share keeps its shipment: `line_stays_in_shipment` and `share_stays_in_shipment`.
// - A shipment's date or warehouse changes only while it's open, and its receipts go with it:
//   `check_arrivals`.
// - No invoice or shipment is taken twice: the triggers in `compare_invoices_by_name_key` and
//   `compare_shipments_by_name_key`, which go by the `name_key` in `ignore_accents_and_spaces`.
// - A closed period's entries don't change: `guard_closed_days`.
// - A period's rows add up to it, and neither is edited: `rows_add_up`, `period_is_fixed` and
//   `period_row_is_fixed`.
// - Only the latest period is deleted: `only_latest_period_is_reopened`.
import sql
import server/db
import server/db_rules
import server/idempotency_sql
import ./access

pub type Migrations {}

// At startup the server runs any of these that it hasn't run before. To change a table, add a group
// at the end. For a rule that spans rows, such as a total, use a step from server/db_rules
// (`stet doc SQL-RULES.checked`).
pub Migrations is db.Schema {
  plain = access.functions
  steps = first_tables
    + parts_of_a_cent
    + shipment_checks
    + final_sales
    + partial_bills
    + closed_periods
    + corrected_arrivals
    + one_rule_for_names
    + products_in_stock
}

// ## The first build's tables

pub const first_tables: List<db.Step> = [
  // Another app has another id, so neither starts on the other's database. Only change it if you
  // copy this project to begin a new app.
  db.app_id("c1c7d1646709102c"),
  idempotency_sql.create_table,
  db.step(
    "create_account",
    """
      create table account (
        id bigserial primary key,
        name text not null,
        role text not null,
        token_hash bytea unique);
      insert into account (name, role) values ('admin', 'admin')
      """,
  ),
  db.step(
    "create_warehouse",
    "create table warehouse (id bigserial primary key, name text not null unique)",
  ),
  db.step(
    "create_product",
    "create table product (id bigserial primary key, sku text not null unique, name text not null)",
  ),

  // Replaced in part: `drop_line_by_shipment` drops its index.
  db.step(
    "create_shipment",
    """
      create table shipment (
        id bigserial primary key,
        reference text not null unique,
        warehouse_id bigint not null references warehouse,
        received_on date not null);
      create table line (
        id bigserial primary key,
        shipment_id bigint not null references shipment on delete cascade,
        product_id bigint not null references product,
        quantity bigint not null check (quantity > 0),
        value_cents bigint not null check (value_cents >= 0),
        weight_grams bigint not null check (weight_grams > 0),
        volume_cm3 bigint not null check (volume_cm3 > 0));
      create index line_by_shipment on line (shipment_id, id)
      """,
  ),
  db.step(
    "create_movement",
    """
      create table movement (
        id bigserial primary key,
        product_id bigint not null references product,
        day date not null,
        quantity bigint not null check (quantity > 0),
        from_warehouse_id bigint references warehouse,
        to_warehouse_id bigint references warehouse,
        line_id bigint unique references line,
        constraint goes_somewhere check (from_warehouse_id is distinct from to_warehouse_id),
        constraint receipt_has_line check ((from_warehouse_id is null) = (line_id is not null)));
      create index movement_in_order on movement (product_id, day, id);
      create table posting (
        movement_id bigint not null references movement on delete cascade,
        warehouse_id bigint not null,
        product_id bigint not null,
        day date not null,
        estimated_cents bigint not null,
        current_cents bigint not null,
        is_final boolean not null,
        held_quantity bigint not null check (held_quantity >= 0),
        pooled_quantity bigint not null,
        pooled_estimated_cents bigint not null,
        pooled_current_cents bigint not null,
        pooled_is_final boolean not null,
        primary key (movement_id, warehouse_id));
      create index posting_in_order on posting (product_id, warehouse_id, day, movement_id)
      """,
  ),
  db.step(
    "add_revenue",
    """
      alter table movement
        add revenue_cents bigint check (revenue_cents >= 0),
        add constraint sale_has_revenue
          check ((to_warehouse_id is null) = (revenue_cents is not null))
      """,
  ),

  // Replaced in part: `add_estimates` drops `entered_once`, and
  // `tie_share_to_its_lines_shipment` replaces the reference from a share to its line.
  db.step(
    "create_bill",
    """
      create table bill (
        id bigserial primary key,
        kind text not null,
        basis text not null,
        amount_cents bigint not null check (amount_cents >= 0),
        vendor text not null,
        reference text not null);
      create unique index entered_once on bill (lower(btrim(vendor)), lower(btrim(reference)), kind);
      create table share (
        bill_id bigint not null references bill on delete cascade,
        shipment_id bigint not null,
        line_id bigint not null references line,
        cents bigint not null check (cents >= 0),
        primary key (bill_id, line_id));
      create index share_by_line on share (line_id);
      create index share_by_shipment on share (shipment_id, bill_id)
      """,
  ),
  db_rules.always(
    "shares_add_up",
    "bill",
    "amount_cents = (select sum(cents) from share where bill_id = bill.id)",
  ),

  // Replaced in part: `compare_invoices_by_name_key` makes `entered_once` a trigger.
  db.step(
    "add_estimates",
    """
      alter table bill
        add is_estimate boolean not null default false,
        alter vendor drop not null,
        alter reference drop not null,
        add constraint real_bill_is_named
          check (is_estimate or (vendor is not null and reference is not null));
      drop index entered_once;
      create unique index entered_once on bill (lower(btrim(vendor)), lower(btrim(reference)), kind)
        where not is_estimate
      """,
  ),
  db.step("add_closing", "alter table shipment add is_closed boolean not null default false"),
]

// ## Costs in parts of a cent

pub const parts_of_a_cent: List<db.Step> = [
  // An older build would round to whole cents. With no defaults, it can't save a posting.
  db.step(
    "add_parts_of_a_cent",
    """
      alter table posting
        add pooled_estimated_parts bigint not null default 0,
        add pooled_current_parts bigint not null default 0;
      alter table posting
        alter pooled_estimated_parts drop default,
        alter pooled_current_parts drop default
      """,
  ).block_rollback(),

  // The server costs these products afresh before it serves, and takes each off the list.
  db.step(
    "recost_in_parts_of_a_cent",
    """
      create table stale_product (product_id bigint primary key references product);
      insert into stale_product
        select id from product where exists (select from movement where product_id = product.id)
      """,
  ),
]

// ## The checks on shipments and their bills

pub const shipment_checks: List<db.Step> = [
  // These check a whole shipment once, as a change to it commits. A db_rules step would run for
  // every share and every posting, which doubles the time of a wide bill.
  db.step("check_shipments", check_shipments),
  db.step("guard_shipments", guard_shipments),
  db_rules.on_delete("closed_shipment_is_kept", "shipment", "not old.is_closed"),

  // A change to a bill's own row wouldn't have its shipments checked.
  db_rules.on_update("bill_is_fixed", "bill", "false"),
  db.step("compare_invoices_by_name_key", compare_invoices_by_name_key),

  // A shipment's checks find its lines and shares by their shipment_id, so that has to be right.
  db_rules.on_update("line_stays_in_shipment", "line", "new.shipment_id = old.shipment_id"),
  db_rules.on_update("share_stays_in_shipment", "share", "new.shipment_id = old.shipment_id"),
  db.step(
    "index_line_in_shipment",
    "create unique index concurrently if not exists line_in_shipment on line (shipment_id, id)",
  ),
  db.step("drop_line_by_shipment", "drop index concurrently if exists line_by_shipment"),
  db.step(
    "tie_share_to_its_lines_shipment",
    """
      alter table share
        drop constraint share_line_id_fkey,
        add foreign key (shipment_id, line_id) references line (shipment_id, id) not valid
      """,
  ),
]

// Replaced in part: `check_partly_billed_shipments` has the function that's in force. Only the
// trigger at the end, which calls that, is still as it's written here.
const check_shipments: Sql = """
  create function check_shipment() returns trigger language plpgsql
    set jit = off set plan_cache_mode = force_custom_plan as $$
  declare
    broken text;
  begin
    select rule into broken
    from line join shipment on shipment.id = line.shipment_id
      cross join lateral (
        select line.value_cents + coalesce(sum(estimated), 0) as estimated,
          line.value_cents + coalesce(sum(coalesce(billed, estimated)), 0) as counted,
          max(estimates) as estimates, bool_or(billed is null) as is_awaited
        from (
          select sum(cents) filter (where is_estimate) as estimated,
            sum(cents) filter (where not is_estimate) as billed,
            count(*) filter (where is_estimate) as estimates
          from share join bill on bill.id = share.bill_id
          where share.line_id = line.id group by kind) as of_kind) as cost
      left join lateral (
        select quantity, estimated_cents, current_cents, is_final
        from movement join posting on posting.movement_id = movement.id
        where movement.line_id = line.id limit 1) as receipt on true
      cross join lateral (select case
        when estimates > 1 then 'one_estimate_of_a_kind'
        when is_closed and is_awaited then 'closed_shipment_awaits_no_bill'
        when (receipt.quantity, estimated_cents, current_cents, is_final)
          is distinct from (line.quantity, estimated, counted, is_closed)
          then 'line_is_posted_at_its_cost'
        end as rule) as verdict
    where line.shipment_id = new.id and rule is not null limit 1;

    if broken is not null then
      raise check_violation using message = 'the change would break the rule ' || broken;
    end if;
    return null;
  end $$;
  create constraint trigger check_shipment after update on shipment
    deferrable initially deferred for each row execute function check_shipment()
  """

// A change to lines or shares also updates their shipments, which locks those and has them checked.
const guard_shipments: Sql = """
  create function guard_shipments() returns trigger language plpgsql as $$
  declare
    ids bigint[] := array(select distinct shipment_id from changed);
  begin
    update shipment set is_closed = is_closed where id = any(ids);
    if exists (select from shipment where id = any(ids) and is_closed) then
      raise check_violation using message = 'the change would break the rule closed_shipment_is_fixed';
    end if;
    if tg_table_name = 'line' and exists (select from share where shipment_id = any(ids)) then
      raise check_violation using message = 'the change would break the rule billed_lines_are_fixed';
    end if;
    return null;
  end $$;
  create trigger guard_insert after insert on line
    referencing new table as changed execute function guard_shipments();
  create trigger guard_update after update on line
    referencing old table as changed execute function guard_shipments();
  create trigger guard_delete after delete on line
    referencing old table as changed execute function guard_shipments();
  create trigger guard_insert after insert on share
    referencing new table as changed execute function guard_shipments();
  create trigger guard_update after update on share
    referencing old table as changed execute function guard_shipments();
  create trigger guard_delete after delete on share
    referencing old table as changed execute function guard_shipments()
  """

// Replaced in part: `ignore_accents_and_spaces` has the `name_key` and the index that are in force.
//
// The trigger and its function are still as they're written here. They refuse a real bill whose
// vendor and reference have the keys of another of its kind. A unique index can't be built on books
// that already have an invoice twice, so this keeps the rule for new bills.
const compare_invoices_by_name_key: Sql = """
  create function name_key(name text) returns text language sql immutable strict
    return normalize(lower(upper(lower(normalize(btrim(name,
      U&'\\0009\\000a\\000b\\000c\\000d\\0020\\0085\\00a0\\1680\\2000\\2001\\2002\\2003'
        || U&'\\2004\\2005\\2006\\2007\\2008\\2009\\200a\\2028\\2029\\202f\\205f\\3000'
      ), nfd) collate "und-x-icu"))), nfc);
  create index bill_by_reference on bill (name_key(reference));
  create function refuse_repeated_invoice() returns trigger language plpgsql as $$
  begin
    perform pg_advisory_xact_lock(hashtext(current_schema() || ' ' || name_key(new.reference)));
    if exists (
      select from bill
      where name_key(reference) = name_key(new.reference)
        and name_key(vendor) = name_key(new.vendor) and kind = new.kind and not is_estimate)
    then
      raise unique_violation
        using constraint = 'entered_once', message = 'the change would break the rule entered_once';
    end if;
    return new;
  end $$;
  create trigger entered_once before insert on bill
    for each row when (not new.is_estimate) execute function refuse_repeated_invoice();
  drop index entered_once
  """

// ## Sales that wait only for their own warehouse

pub const final_sales: List<db.Step> = [
  // An older build would have these sales wait for other warehouses again.
  db.step(
    "recost_sales_that_waited",
    """
      insert into stale_product
        select distinct product_id from posting where pooled_is_final and not is_final
        on conflict do nothing
      """,
  ).block_rollback(),
]

// ## Partial bills

pub const partial_bills: List<db.Step> = [
  // An older build would take a partial bill for the whole charge.
  db.step(
    "add_partial_bills",
    """
      alter table bill
        add is_partial boolean not null default false,
        add constraint estimate_is_whole check (not (is_estimate and is_partial))
      """,
  ).block_rollback(),
  db.step("check_partly_billed_shipments", check_partly_billed_shipments),
]

// Each line has to be posted at its value and its shares, where of each kind the current cost has
// the real bills or else the estimate. A kind whose real bills are all partial is still awaited,
// and they don't count while they're short of the estimate on the whole shipment. That's worked out
// here afresh, with none of the server's code.
const check_partly_billed_shipments: Sql = """
  create or replace function check_shipment() returns trigger language plpgsql
    set jit = off set plan_cache_mode = force_custom_plan as $$
  declare
    broken text;
    short_kinds text[] := array(
      select kind from share join bill on bill.id = share.bill_id
      where shipment_id = new.id group by kind
      having bool_and(is_estimate or is_partial)
        and sum(cents) filter (where is_partial) < sum(cents) filter (where is_estimate));
  begin
    select rule into broken
    from line join shipment on shipment.id = line.shipment_id
      cross join lateral (
        select line.value_cents + coalesce(sum(estimated), 0) as estimated,
          line.value_cents + coalesce(sum(coalesce(billed, estimated)), 0) as counted,
          max(estimates) as estimates, bool_or(is_awaited) as is_awaited
        from (
          select sum(cents) filter (where is_estimate) as estimated,
            sum(cents) filter (where not is_estimate and kind <> all(short_kinds)) as billed,
            bool_and(is_estimate or is_partial) as is_awaited,
            count(*) filter (where is_estimate) as estimates
          from share join bill on bill.id = share.bill_id
          where share.line_id = line.id group by kind) as of_kind) as cost
      left join lateral (
        select quantity, estimated_cents, current_cents, is_final
        from movement join posting on posting.movement_id = movement.id
        where movement.line_id = line.id limit 1) as receipt on true
      cross join lateral (select case
        when estimates > 1 then 'one_estimate_of_a_kind'
        when is_closed and is_awaited then 'closed_shipment_awaits_no_bill'
        when (receipt.quantity, estimated_cents, current_cents, is_final)
          is distinct from (line.quantity, estimated, counted, is_closed)
          then 'line_is_posted_at_its_cost'
        end as rule) as verdict
    where line.shipment_id = new.id and rule is not null limit 1;

    if broken is not null then
      raise check_violation using message = 'the change would break the rule ' || broken;
    end if;
    return null;
  end $$
  """

// ## Closed periods

pub const closed_periods: List<db.Step> = [
  // An older build would change the books while a period is being closed.
  db.step("create_period", create_period).block_rollback(),
  db.step(
    "index_receipts",
    """
      create index concurrently if not exists receipt_by_product on movement (product_id, day)
        where from_warehouse_id is null
      """,
  ),
  db.step("guard_closed_days", guard_closed_days),
  db_rules.always(
    "rows_add_up",
    "period",
    """
      (select coalesce(sum(opening_cents), 0) = period.opening_cents
          and coalesce(sum(late_stock_cents), 0) = period.late_stock_cents
          and coalesce(sum(late_sold_cents), 0) = period.late_sold_cents
          and coalesce(sum(received_cents), 0) = period.received_cents
          and coalesce(sum(sold_cents), 0) = period.sold_cents
          and coalesce(sum(closing_cents), 0) = period.closing_cents
        from period_product where through = period.through)
      """,
  ),
  db_rules.on_update("period_is_fixed", "period", "false"),
  db_rules.on_update("period_row_is_fixed", "period_product", "false"),
  db_rules.on_delete(
    "only_latest_period_is_reopened",
    "period",
    "not exists (select 1 from period where through > old.through)",
  ),
]

// A period's rows are saved before it is, since it has their totals. So they go by its last day.
const create_period: Sql = """
  create table period (
    id bigserial primary key,
    first_day date,
    through date not null unique check (through >= first_day),
    opening_cents bigint not null,
    late_stock_cents bigint not null,
    late_sold_cents bigint not null,
    received_cents bigint not null,
    sold_cents bigint not null,
    closing_cents bigint not null,
    accrued_cents bigint not null);
  create table period_product (
    through date not null references period (through) on delete cascade deferrable initially deferred,
    product_id bigint not null references product,
    opening_cents bigint not null,
    late_stock_cents bigint not null,
    late_sold_cents bigint not null,
    received_cents bigint not null,
    sold_cents bigint not null,
    closing_cents bigint not null,
    primary key (through, product_id),
    constraint row_balances
      check (opening_cents + late_stock_cents + received_cents - sold_cents = closing_cents));
  create index period_by_product on period_product (product_id)
  """

// This takes the same lock as turns.stet, so that another program's write also waits for a closing.
const guard_closed_days: Sql = """
  create function guard_closed_days() returns trigger language plpgsql as $$
  declare
    earliest date;
  begin
    perform pg_advisory_xact_lock_shared(hashtext(current_schema()), hashtext('books'));
    if tg_table_name = 'movement' then
      earliest := least(old.day, new.day);
    elsif tg_table_name = 'shipment' then
      earliest := least(old.received_on, new.received_on);
    else
      select received_on into earliest from shipment
      where id = coalesce(old.shipment_id, new.shipment_id);
    end if;

    if earliest <= (select max(through) from period) then
      raise check_violation using message = 'the change would break the rule closed_day_is_fixed';
    end if;
    return null;
  end $$;
  create trigger guard_closed_days after insert or update or delete on movement
    for each row execute function guard_closed_days();
  create trigger guard_closed_days after insert or update or delete on line
    for each row execute function guard_closed_days();
  create trigger guard_closed_days
    after insert or update of reference, warehouse_id, received_on or delete on shipment
    for each row execute function guard_closed_days()
  """

// ## Correcting a shipment's date or warehouse

pub const corrected_arrivals: List<db.Step> = [db.step("check_arrivals", check_arrivals)]

// A shipment whose date or warehouse changes has to be open, and to take its receipts and their
// postings with it. No other write runs this.
const check_arrivals: Sql = """
  create function check_arrival() returns trigger language plpgsql
    set jit = off set plan_cache_mode = force_custom_plan as $$
  begin
    if old.is_closed then
      raise check_violation using message = 'the change would break the rule closed_shipment_is_fixed';
    end if;
    if exists (
      select from line join shipment on shipment.id = line.shipment_id
        join movement on movement.line_id = line.id
        join posting on posting.movement_id = movement.id
      where line.shipment_id = new.id
        and (movement.day, to_warehouse_id, posting.day, posting.warehouse_id)
          <> (received_on, shipment.warehouse_id, received_on, shipment.warehouse_id))
    then
      raise check_violation using message = 'the change would break the rule receipts_go_with_shipment';
    end if;
    return null;
  end $$;
  create constraint trigger check_arrival after update of warehouse_id, received_on on shipment
    deferrable initially deferred for each row
    when ((old.warehouse_id, old.received_on) <> (new.warehouse_id, new.received_on))
    execute function check_arrival()
  """

// ## One rule for names

pub const one_rule_for_names: List<db.Step> = [
  db.step("ignore_accents_and_spaces", ignore_accents_and_spaces),
  db.step("compare_shipments_by_name_key", compare_shipments_by_name_key),
]

// Two names are the same if they have the same key. The pattern drops accents, white space and
// default ignorable characters, which it lists in that order. Case is folded only after that, since
// the capital of one accent, U+0345, is a letter. The collation is named so that the database's
// locale doesn't matter.
const ignore_accents_and_spaces: Sql = """
  drop index bill_by_reference;
  create or replace function name_key(name text) returns text language sql immutable strict
    return normalize(upper(lower(regexp_replace(normalize(name, nfd),
      U&'[\\0300-\\036f'
        || U&'\\0009-\\000d\\0020\\0085\\00a0\\1680\\2000-\\200a\\2028\\2029\\202f\\205f\\3000'
        || U&'\\00ad\\061c\\115f\\1160\\17b4\\17b5\\180b-\\180f\\200b-\\200f\\202a-\\202e'
        || U&'\\2060-\\206f\\3164\\fe00-\\fe0f\\feff\\ffa0\\fff0-\\fff8'
        || U&'\\+01bca0-\\+01bca3\\+01d173-\\+01d17a\\+0e0000-\\+0e0fff]',
      '', 'g') collate "und-x-icu")), nfc);
  create index bill_by_reference on bill (name_key(reference))
  """

// As for invoices, this is a trigger since the books may already have repeats. The index has the id
// so that it also serves a list's order.
const compare_shipments_by_name_key: Sql = """
  create index shipment_by_reference on shipment (name_key(reference), id);
  create function refuse_repeated_shipment() returns trigger language plpgsql as $$
  begin
    perform pg_advisory_xact_lock(
      hashtext(current_schema() || ' shipment ' || name_key(new.reference)));
    if exists (
      select from shipment where name_key(reference) = name_key(new.reference) and id <> new.id)
    then
      raise unique_violation
        using constraint = 'logged_once', message = 'the change would break the rule logged_once';
    end if;
    return new;
  end $$;
  create trigger logged_once before insert or update of reference on shipment
    for each row execute function refuse_repeated_shipment()
  """

// ## The mark on products that are in stock

pub const products_in_stock: List<db.Step> = [
  // An older build wouldn't keep this up to date, and so would hide stock from the lists.
  db.step("add_is_in_stock", add_is_in_stock).block_rollback(),
  db.step(
    "index_products_in_stock",
    "create index concurrently if not exists product_in_stock on product (id) where is_in_stock",
  ),
]

// A product is in stock if some warehouse's latest posting says that it holds any.
const add_is_in_stock: Sql = """
  alter table product add is_in_stock boolean not null default false;
  update product set is_in_stock = true where id = any(array(
    select distinct product_id from (
      select distinct on (product_id, warehouse_id) product_id, held_quantity from posting
      order by product_id desc, warehouse_id desc, day desc, movement_id desc) as latest
    where held_quantity > 0))
  """
