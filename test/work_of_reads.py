#!/usr/bin/env python3
"""Whatever the books are like, no list or report goes over them more than a few times."""
from harness import require_empty_database, serving
from work import SHAPES, expect_to_read_under, last_cursor

LISTS = ["/products", "/shipments", "/transfers", "/sales", "/bills", "/bills/1/shares", "/stock",
         "/stock/costs", "/margins/sales", "/margins/products"]
OTHER_READS = ["/shipments/1", "/shipments/1/costs", "/bills/1", "/stock/costs?on=2020-01-02",
               "/margins/sales?is_final=true", "/margins/products?is_loss=true",
               "/margins/products?is_final=true", "/margins/products?is_final=false",
               "/margins/products?warehouse_id=1&from=2020-01-03"]

require_empty_database()
for shape in SHAPES:
    shape.load()
    for path in LISTS + OTHER_READS:
        expect_to_read_under(10 * shape.movements(), "GET", path)

    # A page doesn't go over what came before it.
    with serving():
        cursors = {path: cursor for path in LISTS if (cursor := last_cursor(path))}
    for path, cursor in cursors.items():
        expect_to_read_under(1_000, "GET", f"{path}?limit=1&after={cursor}")
