#!/usr/bin/env python3
"""Each of these changes replays the whole history, and mustn't go over it more than a few times."""
from harness import bill, require_empty_database, shipment
from work import SHAPES, expect_to_read_under

require_empty_database()
for shape in SHAPES:
    shape.load()
    late = shipment("S-2", shape.lines())
    arrival = {"warehouse_id": shape.warehouses, "received_on": "2020-01-04"}
    handling = bill("H-1", 1_000, [1]) | {"kind": "handling"}
    for request in [("POST", "/bills", bill("F-2", 1_000, [1])), ("DELETE", "/bills/1"),
                    ("POST", "/shipments/1/close"), ("POST", "/shipments/1/reopen"),
                    ("POST", "/shipments", late), ("PUT", "/shipments/2", arrival),
                    ("DELETE", "/shipments/2"),
                    ("POST", "/bills", handling | {"is_estimate": True}),
                    ("POST", "/bills", handling | {"is_partial": True})]:
        expect_to_read_under(15 * shape.movements(), *request)
