#!/usr/bin/env python3
"""No request's memory may grow with its products times their warehouses.

This tries each one that loads several products' stock. All of theirs at once would take over 50 MB.
"""
import os
import re
import sys
from pathlib import Path

from harness import bill, call, line, load_chain, require_empty_database, serving, shipment

PRODUCTS, WAREHOUSES = 100, 2_000
MOST_MB = 25


def peak_mb(server):
    status = Path(f"/proc/{server.pid}/status").read_text()
    return int(re.search(r"VmHWM:\s*(\d+) kB", status)[1]) // 1024


def lightly(method, path, body=None):
    with serving() as server:
        before = peak_mb(server)
        reply = call(method, path, body)
        used = peak_mb(server) - before
    print(f"{used:4} MB  {method} {path}", flush=True)
    assert used < MOST_MB, f"{method} {path} took {used} MB, and should take under {MOST_MB}"
    return reply


if not Path("/proc/self/status").exists():
    Path(os.environ["SKIP_FILE"]).write_text("it reads the server's memory from /proc")
    sys.exit()

require_empty_database()
load_chain(PRODUCTS, WAREHOUSES)
cents = 1_000 * PRODUCTS * WAREHOUSES

assert lightly("POST", "/periods", {"through": "2026-11-30"})["closing_cents"] == cents
draft = lightly("GET", "/periods/draft?through=2026-12-31")
assert draft["opening_cents"] == draft["closing_cents"] == cents

# Bills, corrections and deletions replay their products just as this shipment does.
lines = [line(product) | {"value_cents": product} for product in range(1, PRODUCTS + 1)]
late = lightly("POST", "/shipments", shipment("late", lines) | {"received_on": "2026-12-01"})
lightly("POST", "/bills", bill("F-1", 7 * PRODUCTS, [late["id"]]))

page = lightly("GET", "/stock/costs?warehouse_id=1")
assert [row["cost_cents"] for row in page["items"]] == [1_007 + one["product_id"] for one in lines]
