#!/usr/bin/env python3
"""Runs the largest requests, and histories of several batches, through the built program.

The first argument is how many shipments the bill covers, and the second how many products there
are. slow/largest.sh passes the most that the limits allow.
"""
import random
import sys
import time
from concurrent.futures import ThreadPoolExecutor
from fractions import Fraction

from harness import bill, call, serving, shipment, timed

SHIPMENTS, PRODUCTS = map(int, sys.argv[1:] or [5, 1000])
LINES = 1000
MOST_CENTS = 10**11


def rows(path):
    page = call("GET", path)
    yield from page["items"]
    while page.get("next"):
        page = call("GET", f"{path}{'&' if '?' in path else '?'}after={page['next']}")
        yield from page["items"]


def cost(path):
    return sum(row["cost_cents"] for row in rows(path))


def in_parallel(action, count):
    with ThreadPoolExecutor(8) as pool:
        return list(pool.map(action, range(count)))


def add_product(sku):
    return call("POST", "/products", {"sku": str(sku), "name": "Thing"})["id"]


def sell(product_id, quantity):
    call("POST", "/sales", {"product_id": product_id, "warehouse_id": 1, "quantity": quantity,
                            "revenue_cents": MOST_CENTS, "sold_on": "2020-01-02"})


def widest_bill():
    products = in_parallel(add_product, PRODUCTS)

    def receive(n):
        lines = [{"product_id": products[(n * LINES + i) % PRODUCTS], "quantity": 10**9,
                  "value_cents": MOST_CENTS, "weight_grams": 10**12 - i, "volume_cm3": 10**12}
                 for i in range(LINES)]
        return (call if n else timed)("POST", "/shipments", shipment(f"S-{n}", lines))["id"]

    ids = [receive(n) for n in range(SHIPMENTS)]
    sell(products[0], 10**9 - 1)
    first = timed("POST", "/periods", {"through": "2020-01-31"})
    estimate = timed("POST", "/bills", bill("E-1", 7, ids) | {"is_estimate": True})
    partial = timed("POST", "/bills", bill("P-1", 0, ids) | {"is_partial": True})
    assert cost("/stock/costs") + cost("/margins/products") == SHIPMENTS * LINES * MOST_CENTS + 7
    assert timed("GET", "/periods/draft?through=2020-02-29")["accrued_cents"] == 7
    real = timed("POST", "/bills", bill("F-1", MOST_CENTS, ids))
    assert sum(part["cents"] for part in real["shipments"]) == MOST_CENTS
    assert cost("/stock/costs") + cost("/margins/products") == (SHIPMENTS * LINES + 1) * MOST_CENTS

    second = timed("POST", "/periods", {"through": "2020-02-29"})
    assert second["late_stock_cents"] + second["late_sold_cents"] == MOST_CENTS
    assert first["sold_cents"] + second["late_sold_cents"] == cost("/margins/products")
    listed = [row["product_id"] for row in rows(f"/periods/{second['id']}/products")]
    assert listed == sorted(products)
    for period in [second, first]:
        timed("DELETE", f"/periods/{period['id']}")

    for path in [f"/bills/{estimate['id']}", f"/bills/{real['id']}/shares", "/stock",
                 f"/shipments/{ids[0]}/costs", "/margins/products?is_loss=true",
                 "/margins/products?is_final=true"]:
        timed("GET", path)
    billed = cost("/stock/costs") + cost("/margins/products")
    timed("PUT", f"/shipments/{ids[-1]}", {"warehouse_id": 2, "received_on": "2019-12-31"})
    assert len(list(rows("/stock?warehouse_id=2&on=2019-12-31"))) == LINES
    assert cost("/stock/costs") + cost("/margins/products") == billed
    timed("DELETE", f"/bills/{partial['id']}")
    timed("DELETE", f"/bills/{estimate['id']}")
    timed("POST", f"/shipments/{ids[0]}/close")


def long_history():
    """2,500 of 10,000 units are sold one at a time, by eight sellers, before the bill comes."""
    product = add_product("screw")
    line = {"product_id": product, "quantity": 10_000, "value_cents": 3_000, "weight_grams": 1,
            "volume_cm3": 1}
    shipment_id = call("POST", "/shipments", shipment("screws", [line]))["id"]
    began = time.monotonic()
    in_parallel(lambda _: sell(product, 1), 2_500)
    print(f"{time.monotonic() - began:7.2f} s  2,500 sales of one product")
    timed("POST", "/bills", bill("F-2", 1_000, [shipment_id]))
    assert cost(f"/stock/costs?product_id={product}") == 3_000
    assert cost(f"/margins/products?product_id={product}") == 1_000


def check_exactly(product, entries):
    """Follows a product's entries in exact fractions, and expects the server's cents to keep up.

    They're in the order of logging. Warehouse 0 is the outside world, and only a receipt has `cents`.
    """
    sales = {row["id"]: row["cost_cents"] for row in rows(f"/margins/sales?product_id={product}")}
    units, exact, booked = [0] * 4, [Fraction(0)] * 4, 0
    for entry in sorted(entries, key=lambda entry: entry["day"]):
        source, to, quantity = entry["from"], entry["to"], entry["quantity"]
        moved = exact[source] * quantity / units[source] if source else entry["cents"]
        for warehouse, sign in [(source, -1), (to, 1)]:
            units[warehouse] += sign * quantity
            exact[warehouse] += sign * moved
        booked += entry.get("cents", 0) - (0 if to else sales.pop(entry["id"]))
        assert 0 <= sum(exact[1:]) - booked <= 1, entry

    stock = list(rows(f"/stock/costs?product_id={product}"))
    assert not sales and sum(row["cost_cents"] for row in stock) == booked
    assert [row["quantity"] for row in stock] == units[1:]
    assert all(abs(row["cost_cents"] - exact[row["warehouse_id"]]) <= 1 for row in stock)


def mixed_history():
    """Two products go through three warehouses for several batches, and then their past changes."""
    entries = {add_product("nut"): [], add_product("bolt"): []}
    nut, bolt = entries
    rng = random.Random(1)

    def date(day):
        return f"2020-01-{day:02}"

    def receive(to, day, quantity, cents):
        lines = [{"product_id": product, "quantity": quantity, "value_cents": cents,
                  "weight_grams": 1, "volume_cm3": 1} for product in entries]
        body = shipment(f"mixed-{to}-{day}", lines) | {"warehouse_id": to, "received_on": date(day)}
        shipment_id = call("POST", "/shipments", body)["id"]
        for log in entries.values():
            log.append({"day": day, "from": 0, "to": to, "quantity": quantity, "cents": cents})
        return shipment_id

    def move(product, day, source, to, quantity, refused_with=None):
        path, body = (
            ("/transfers", {"from_warehouse_id": source, "to_warehouse_id": to, "moved_on": date(day)})
            if to else ("/sales", {"warehouse_id": source, "revenue_cents": 1, "sold_on": date(day)}))
        reply = call("POST", path, body | {"product_id": product, "quantity": quantity}, refused_with)
        if not refused_with:
            entries[product].append(
                {"id": reply["id"], "day": day, "from": source, "to": to, "quantity": quantity})

    def check():
        for product, log in entries.items():
            check_exactly(product, log)

    first, _, _ = [receive(to, 1, 5_003, 1_001 * to) for to in [1, 2, 3]]
    for n in range(1_700):
        source = rng.randint(1, 3)
        to = rng.choice([other for other in range(4) if other != source])
        move(bolt if n % 3 == 0 else nut, 3 + n // 70, source, to, rng.randint(1, 7))
    check()

    timed("POST", "/bills", bill("F-3", 2 * 777, [first]))
    for log in entries.values():
        log[0]["cents"] += 777
    check()

    late = receive(2, 2, 11, 9_001)
    receipts = [log[-1] for log in entries.values()]
    move(nut, 2, 1, 3, 13)
    move(bolt, 4, 3, 0, 5)
    check()

    for to, day in [(3, 26), (1, 2)]:
        timed("PUT", f"/shipments/{late}", {"warehouse_id": to, "received_on": date(day)})
        for receipt in receipts:
            receipt.update(to=to, day=day)
        check()

    # Only the very last sale goes short, in the second batch.
    held = next(rows(f"/stock?product_id={nut}&warehouse_id=1"))["quantity"]
    move(nut, 31, 1, 0, held - 1)
    move(nut, 2, 1, 0, 2, refused_with=409)
    call("DELETE", f"/sales/{entries[bolt].pop()['id']}")
    check()


with serving():
    for name in ["East", "West", "North"]:
        call("POST", "/warehouses", {"name": name})
    widest_bill()
    long_history()
    mixed_history()
