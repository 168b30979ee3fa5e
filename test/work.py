#!/usr/bin/env python3
"""Counts the rows that Postgres reads for a request, which unlike its time is the same anywhere.

It tries the reads, unless its argument is `replays`, `periods` or `stock`, as from the work_of_ scripts.
"""
import sys
import time

from harness import (bill, call, line, load_books, load_chain, require_empty_database, serving,
                     shipment, sql)


def rows_read():
    """A session's counts are only sure to be in once it has ended."""
    while sql("""select pid from pg_stat_activity where datname = current_database()
            and backend_type = 'client backend' and pid <> pg_backend_pid()"""):
        time.sleep(0.02)
    return int(sql("""select (select sum(seq_tup_read) from pg_stat_user_tables)
        + (select sum(idx_tup_read) from pg_stat_user_indexes)"""))


def expect_to_read_under(most, method, path, body=None):
    before = rows_read()
    with serving():
        call(method, path, body)
    read = rows_read() - before
    print(f"{read:9,} rows  {method} {path}", flush=True)
    assert read < most, f"{method} {path} read {read:,} rows, and should read under {most:,}"


def last_cursor(path):
    """Where a list's last page begins, or None if it has only one."""
    cursor, page = None, call("GET", path)
    while page.get("next"):
        cursor = page["next"]
        page = call("GET", f"{path}?after={cursor}")
    return cursor


def stocked_products(catalog, stocked, **_):
    return range(catalog - stocked + 1, catalog + 1)


def load_shape(catalog, stocked, warehouses, sales):
    """The last `stocked` products of the catalog come in, go to each warehouse, and are sold there.

    Each has `sales` sales. Returns how many movements there are.
    """
    products = stocked_products(catalog, stocked)
    each_product = f"generate_series({products[0]}, {catalog}) as product"
    load_books(
        catalog, warehouses,
        shipments=[shipment("S-1", [line(product) for product in products])],
        bills=[bill("F-1", 1_000, [1])],
        transfers=f"""select product, '2020-01-02', {sales}, 1, site
            from generate_series(2, {warehouses}) as site, {each_product}""",
        sales=f"""select product, '2020-01-03', 1, 1 + n % {warehouses}, 5
            from generate_series(1, {sales}) as n, {each_product}""")
    return stocked * (warehouses + sales)


LISTS = ["/products", "/shipments", "/transfers", "/sales", "/bills", "/bills/1/shares", "/stock",
         "/stock/costs", "/margins/sales", "/margins/products"]
OTHER_READS = ["/shipments/1", "/shipments/1/costs", "/bills/1", "/stock/costs?on=2020-01-02",
               "/margins/sales?is_final=true", "/margins/products?is_loss=true",
               "/margins/products?is_final=true", "/margins/products?is_final=false",
               "/margins/products?warehouse_id=1&from=2020-01-03"]

SHAPES = [
    {"catalog": 2_000, "stocked": 2, "warehouses": 1, "sales": 5_000},
    {"catalog": 20_000, "stocked": 1_000, "warehouses": 10, "sales": 5},
    {"catalog": 250, "stocked": 250, "warehouses": 40, "sales": 40},
]


def reads(movements):
    # Whatever the books are like, no request goes over them more than a few times.
    for path in LISTS + OTHER_READS:
        expect_to_read_under(10 * movements, "GET", path)

    # A page doesn't go over what came before it.
    with serving():
        cursors = {path: cursor for path in LISTS if (cursor := last_cursor(path))}
    for path, cursor in cursors.items():
        expect_to_read_under(1_000, "GET", f"{path}?limit=1&after={cursor}")


def periods(catalog, stocked, warehouses, **_):
    # Every change waits for a closing, so its work mustn't grow with the sales.
    most = 5 * (catalog + 2 * stocked * warehouses)
    for through in ["2020-01-02", "2020-01-31"]:
        expect_to_read_under(most, "POST", "/periods", {"through": through})

    with serving():
        cursor = last_cursor("/periods/2/products")
    expect_to_read_under(1_000, "GET", f"/periods/2/products?limit=1&after={cursor or ''}")


def replays(shape, movements):
    # Each of these replays the whole history.
    late = shipment("S-2", [line(product) for product in stocked_products(**shape)])
    arrival = {"warehouse_id": shape["warehouses"], "received_on": "2020-01-04"}
    handling = bill("H-1", 1_000, [1]) | {"kind": "handling"}
    for request in [("POST", "/bills", bill("F-2", 1_000, [1])), ("DELETE", "/bills/1"),
                    ("POST", "/shipments/1/close"), ("POST", "/shipments/1/reopen"),
                    ("POST", "/shipments", late), ("PUT", "/shipments/2", arrival),
                    ("DELETE", "/shipments/2"),
                    ("POST", "/bills", handling | {"is_estimate": True}),
                    ("POST", "/bills", handling | {"is_partial": True})]:
        expect_to_read_under(15 * movements, *request)


def stock(products, warehouses, sold_out):
    # A page of today's stock reads only its own products, however many have sold out.
    load_chain(products, warehouses, sold_out)
    for path in ["/stock", "/stock/costs"]:
        for query in ["", "&warehouse_id=2", "&after=1-1"]:
            expect_to_read_under(100 + 10 * warehouses, "GET", f"{path}?limit=1{query}")

    # For a past day, it may look at each product, but not in each of its warehouses.
    for day in ["2026-10-31", "2026-11-01", "2026-11-10"]:
        expect_to_read_under(5 * products + 10 * warehouses, "GET", f"/stock/costs?limit=1&on={day}")


require_empty_database()
if sys.argv[1:] == ["stock"]:
    for shape in [(2_000, 10, 1_500), (200, 100, 190), (500, 20, 500)]:
        print(shape, flush=True)
        stock(*shape)
    sys.exit()

for shape in SHAPES:
    print(shape, flush=True)
    movements = load_shape(**shape)
    if sys.argv[1:] == ["replays"]:
        replays(shape, movements)
    elif sys.argv[1:] == ["periods"]:
        periods(**shape)
    else:
        reads(movements)
