#!/usr/bin/env python3
"""A page of today's stock reads only its own products, however many have sold out."""
from harness import load_chain, require_empty_database
from work import expect_to_read_under

require_empty_database()
for products, warehouses, sold_out in [(2_000, 10, 1_500), (200, 100, 190), (500, 20, 500)]:
    print(f"{products} products in {warehouses} warehouses, {sold_out} sold out", flush=True)
    load_chain(products, warehouses, sold_out)
    for path in ["/stock", "/stock/costs"]:
        for query in ["", "&warehouse_id=2", "&after=1-1"]:
            expect_to_read_under(100 + 10 * warehouses, "GET", f"{path}?limit=1{query}")

    # For a past day, it may look at each product, but not in each of its warehouses.
    for day in ["2026-10-31", "2026-11-01", "2026-11-10"]:
        expect_to_read_under(5 * products + 10 * warehouses, "GET", f"/stock/costs?limit=1&on={day}")
