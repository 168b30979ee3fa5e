#!/usr/bin/env python3
"""Writes that wait for a long bill mustn't hold up anyone else, however many of them there are."""
import contextlib
import threading
import time
import uuid
from concurrent.futures import ThreadPoolExecutor, wait

from harness import bill, call, line, psql, sale, serving, shipment

BUSY, FREE = 1, 2  # Products.
WAITERS = range(20)  # That's more than the server has connections.
SHARE_BOOKS = "pg_advisory_xact_lock_shared(hashtext(current_schema()), hashtext('books'))"


@contextlib.contextmanager
def long_bill():
    """Holds the locks that a bill for all of the busy product's shipments would."""
    with psql() as session:
        print(f"""begin; select count(*) from {SHARE_BOOKS}, (
            select from shipment join line on shipment_id = shipment.id
              join product on product.id = product_id
            where product_id = {BUSY} for no key update of shipment, product) as locked;""",
              file=session.stdin, flush=True)
        assert int(session.stdout.readline()) > 0
        yield


@contextlib.contextmanager
def stream_of_bills():
    """Holds the books as overlapping bills of 0.6 s would, so that they're never free."""
    done = threading.Event()

    def send(delay):
        time.sleep(delay)
        with psql() as session:
            while not done.is_set():
                print(f"select 1, pg_sleep(0.6) from {SHARE_BOOKS};", file=session.stdin, flush=True)
                assert session.stdout.readline()

    with ThreadPoolExecutor(3) as pool:
        senders = [pool.submit(send, delay) for delay in [0, 0.2, 0.4]]
        time.sleep(1)
        try:
            yield
        finally:
            done.set()
        for sender in senders:
            sender.result()


def serve_others():
    call("POST", "/sales", sale(FREE))
    call("GET", "/stock/costs")


def behind_long_bill(requests):
    """Each request has to wait, and then be done once. Returns the ids that they reply with."""
    keys = [str(uuid.uuid4()) for _ in requests]
    with ThreadPoolExecutor(len(requests) + 1) as pool:
        with long_bill():
            waiting = [pool.submit(call, *request, key=key) for request, key in zip(requests, keys)]
            time.sleep(0.5)
            others = pool.submit(serve_others)
            assert wait([others], timeout=20).done, f"{requests[0][:2]} held others up"
            others.result()
            assert not any(request.done() for request in waiting)
        replies = [request.result() for request in waiting]

    assert call(*requests[0], key=keys[0]) == replies[0]
    return [reply and reply["id"] for reply in replies]


def busy_stock():
    return call("GET", f"/stock/costs?product_id={BUSY}")


with serving():
    for name in ["East", "West"]:
        call("POST", "/warehouses", {"name": name})
    for product in [BUSY, FREE]:
        call("POST", "/products", {"sku": str(product), "name": "Thing"})
        call("POST", "/shipments", shipment(f"first-{product}", [line(product)]))
    at_first = busy_stock()

    # Every route that changes the books has a turn, and the last ones undo the first.
    sales = behind_long_bill([("POST", "/sales", sale(BUSY)) for _ in WAITERS])
    assert len(call("GET", f"/sales?product_id={BUSY}")["items"]) == len(WAITERS)

    transfer = {"product_id": BUSY, "from_warehouse_id": 1, "to_warehouse_id": 2, "quantity": 1,
                "moved_on": "2020-01-02"}
    transfers = behind_long_bill([("POST", "/transfers", transfer) for _ in WAITERS])
    shipments = behind_long_bill(
        [("POST", "/shipments", shipment(f"S-{n}", [line(BUSY)])) for n in WAITERS])

    correction = {"quantity": 3, "value_cents": 5, "weight_grams": 1, "volume_cm3": 1}
    lines = {id: call("GET", f"/shipments/{id}")["lines"][0]["id"] for id in shipments}
    behind_long_bill([("PUT", f"/shipments/{id}/lines/{lines[id]}", correction) for id in shipments])
    bills = behind_long_bill([("POST", "/bills", bill(f"F-{id}", 9, [id])) for id in shipments])
    arrival = {"warehouse_id": 2, "received_on": "2020-01-03"}
    behind_long_bill([("PUT", f"/shipments/{id}", arrival) for id in shipments])
    for action in ["close", "reopen"]:
        behind_long_bill([("POST", f"/shipments/{id}/{action}") for id in shipments])

    for path, ids in [
            ("bills", bills), ("shipments", shipments), ("transfers", transfers), ("sales", sales)]:
        behind_long_bill([("DELETE", f"/{path}/{id}") for id in ids])
    assert busy_stock() == at_first

    # A closing waits for any bill, even to be refused. But bills can't keep it out for good.
    period = {"through": "2019-11-30"}
    with ThreadPoolExecutor(len(WAITERS) + 1) as pool:
        call("POST", "/periods", period)
        with long_bill():
            repeats = [pool.submit(call, "POST", "/periods", period, 409) for _ in WAITERS]
            time.sleep(0.5)
            pool.submit(serve_others).result(timeout=20)
            assert not any(request.done() for request in repeats)
        assert all(request.result()["code"] == "period_closed" for request in repeats)

        [id] = behind_long_bill([("POST", "/periods", {"through": "2019-12-31"})])
        behind_long_bill([("DELETE", f"/periods/{id}")])

        with stream_of_bills():
            pool.submit(call, "POST", "/periods", {"through": "2019-12-31"}).result(timeout=45)
