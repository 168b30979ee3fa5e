#!/usr/bin/env python3
"""Times a bill and each month's closing, in a year with a million sales of 1,000 products.

Like the scripts in test/, it needs PROGRAM, PORT, and an empty database in DATABASE_URL.
"""
import calendar
import sys
import time
from pathlib import Path

sys.path.append(str(Path(__file__).resolve().parents[1] / "test"))
from harness import (bill, call, line, load_books, require_empty_database, serving, shipment, sql,
                     timed)

require_empty_database()
lines = [line(product) for product in range(1, 1001)]
load_books(
    products=1_000, warehouses=3,
    shipments=[shipment(f"S-{site}", lines) | {"warehouse_id": site} for site in [1, 2, 3]],
    sales="""select product, date '2020-01-01' + n * 366 / 1000, 1, 1 + n % 3, 5
        from generate_series(0, 999) as n, generate_series(1, 1000) as product""")

with serving():
    timed("POST", "/bills", bill("E-1", 10**9, [1, 2, 3]) | {"is_estimate": True})

    sold = 0
    for month in range(1, 13):
        through = f"2020-{month:02}-{calendar.monthrange(2020, month)[1]}"
        began = time.monotonic()
        sold += call("POST", "/periods", {"through": through})["sold_cents"]
        print(f"{time.monotonic() - began:7.2f} s  closing through {through}", flush=True)

    assert sold == int(sql("""select sum(current_cents) from posting
        join movement on movement.id = movement_id where revenue_cents is not null"""))
