#!/usr/bin/env python3
"""Lists the stock when 100,000 products have been through 60 warehouses, and most are sold out.

Like the scripts in test/, it needs PROGRAM, PORT, and an empty database in DATABASE_URL. Keeping
the books takes about 20 minutes.
"""
import sys
import time
from pathlib import Path

sys.path.append(str(Path(__file__).resolve().parents[1] / "test"))
from harness import call, line, load_chain, require_empty_database, serving, shipment, sql, timed


def soon(path):
    began = time.monotonic()
    page = timed("GET", path)
    assert time.monotonic() - began < 5, path
    return page


def row(product_id, warehouse_id):
    return {"product_id": product_id, "warehouse_id": warehouse_id, "quantity": 10}


require_empty_database()
load_chain(100_000, 60, sold_out=95_000)
with serving():
    first = soon("/stock?limit=1")
    assert first["items"] == [row(95_001, 1)]
    assert soon(f"/stock?limit=1&after={first['next']}")["items"] == [row(95_001, 2)]
    costs = {"estimated_cost_cents": 1_000, "cost_cents": 1_000, "is_final": False}
    assert soon("/stock/costs")["items"][0] == row(95_001, 1) | costs
    assert timed("GET", "/stock?on=2026-10-01")["items"] == []

    sale_id = sql("select id from movement where product_id = 7 and from_warehouse_id = 3")
    call("DELETE", f"/sales/{sale_id}")
    assert soon("/stock?limit=2")["items"] == [row(7, 3), row(95_001, 1)]

    # The slowest day is one on which the products were sold out, if they have since come back.
    for at in range(1, 95_000, 1_000):
        lines = [line(product) for product in range(at, at + 1_000)]
        call("POST", "/shipments", shipment(f"back-{at}", lines) | {"received_on": "2026-12-01"})
    assert timed("GET", "/stock?limit=2&on=2026-11-30")["items"] == [row(7, 3), row(95_001, 1)]
