#!/usr/bin/env python3
"""Writes that wait for a long bill mustn't hold up anyone else, however many of them there are."""
import contextlib
import time
from concurrent.futures import ThreadPoolExecutor, wait

from harness import call, line, psql, sale, serving, shipment

BUSY, FREE = 1, 2  # Products.
WAITERS = range(20)  # That's more than the server has connections.


@contextlib.contextmanager
def long_bill():
    """Holds the locks that a bill for all of the busy product's shipments would."""
    with psql() as session:
        print(f"""begin; select count(*) from (
            select from shipment join line on shipment_id = shipment.id
              join product on product.id = product_id
            where product_id = {BUSY} for no key update of shipment, product) as locked;""",
              file=session.stdin, flush=True)
        assert int(session.stdout.readline()) > 0
        yield


def serve_others():
    call("POST", "/sales", sale(FREE))
    call("GET", "/stock/costs")


def behind_long_bill(requests):
    """Each request has to wait, and then get through. Returns their replies."""
    with ThreadPoolExecutor(len(requests) + 1) as pool:
        with long_bill():
            waiting = [pool.submit(call, *request) for request in requests]
            time.sleep(0.5)
            others = pool.submit(serve_others)
            assert wait([others], timeout=20).done, f"{requests[0][:2]} held others up"
            others.result()
            assert not any(request.done() for request in waiting)
        return [request.result() for request in waiting]


with serving():
    call("POST", "/warehouses", {"name": "East"})
    for product in [BUSY, FREE]:
        call("POST", "/products", {"sku": str(product), "name": "Thing"})
        call("POST", "/shipments", shipment(f"first-{product}", [line(product)]))

    behind_long_bill([("POST", "/sales", sale(BUSY)) for _ in WAITERS])
    assert len(call("GET", f"/sales?product_id={BUSY}")["items"]) == len(WAITERS)
