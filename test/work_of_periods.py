#!/usr/bin/env python3
"""Every change waits for a period's closing, so its work mustn't grow with the sales."""
from harness import require_empty_database, serving
from work import SHAPES, expect_to_read_under, last_cursor

require_empty_database()
for shape in SHAPES:
    shape.load()
    most = 5 * (shape.catalog + 2 * shape.stocked * shape.warehouses)
    for through in ["2020-01-02", "2020-01-31"]:
        expect_to_read_under(most, "POST", "/periods", {"through": through})

    with serving():
        cursor = last_cursor("/periods/2/products")
    expect_to_read_under(1_000, "GET", f"/periods/2/products?limit=1&after={cursor or ''}")
