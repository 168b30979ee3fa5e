#!/usr/bin/env python3
"""Closes two months for chains of 600 and 1,100 warehouses, which each hold all of 1,000 products.

Like the scripts in test/, it needs PROGRAM, PORT, and an empty database in DATABASE_URL.
"""
import sys
from pathlib import Path

sys.path.append(str(Path(__file__).resolve().parents[1] / "test"))
from harness import load_chain, require_empty_database, serving, timed

require_empty_database()
for warehouses in [600, 1_100]:
    load_chain(1_000, warehouses)
    cents = 1_000_000 * warehouses
    december = {"from": "2026-12-01", "through": "2026-12-31", "opening_cents": cents,
                "late_stock_cents": 0, "late_sold_cents": 0, "received_cents": 0, "sold_cents": 0,
                "closing_cents": cents, "accrued_cents": 0}
    with serving():
        assert timed("POST", "/periods", {"through": "2026-11-30"})["closing_cents"] == cents
        assert timed("GET", "/periods/draft?through=2026-12-31") == december
        assert timed("POST", "/periods", {"through": "2026-12-31"}) == december | {"id": 2}
