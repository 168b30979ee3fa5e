#!/usr/bin/env python3
"""Runs the largest requests, and a history of several batches, through the built program.

The first argument is how many shipments the bill covers, and the second how many products there
are. slow/largest.sh passes the most that the limits allow.
"""
import http.client
import json
import os
import subprocess
import sys
import time
from concurrent.futures import ThreadPoolExecutor

SHIPMENTS, PRODUCTS = map(int, sys.argv[1:] or [5, 1000])
LINES = 1000
MOST_CENTS = 10**11
TOKEN = "an-admin-token-for-this-script"


def call(method, path, body=None):
    connection = http.client.HTTPConnection("127.0.0.1", int(os.environ["PORT"]), timeout=900)
    headers = {"authorization": f"Bearer {TOKEN}", "content-type": "application/json"}
    connection.request(method, path, body and json.dumps(body), headers)
    reply = connection.getresponse()
    text = reply.read()
    connection.close()
    assert reply.status < 300, (method, path, reply.status, text)
    return json.loads(text) if text.startswith(b"{") else None


def timed(method, path, body=None):
    began = time.monotonic()
    reply = call(method, path, body)
    print(f"{time.monotonic() - began:7.2f} s  {method} {path}", flush=True)
    return reply


def rows(path):
    page = call("GET", path)
    yield from page["items"]
    while page.get("next"):
        page = call("GET", f"{path}{'&' if '?' in path else '?'}after={page['next']}")
        yield from page["items"]


def cost(path):
    return sum(row["cost_cents"] for row in rows(path))


def in_parallel(action, count):
    with ThreadPoolExecutor(8) as pool:
        return list(pool.map(action, range(count)))


def add_product(sku):
    return call("POST", "/products", {"sku": str(sku), "name": "Thing"})["id"]


def shipment(reference, lines):
    return {"reference": reference, "warehouse_id": 1, "received_on": "2020-01-01", "lines": lines}


def bill(reference, cents, shipment_ids):
    return {"kind": "freight", "basis": "weight", "amount_cents": cents, "vendor": "Oceanic",
            "reference": reference, "shipment_ids": shipment_ids}


def sell(product_id, quantity):
    call("POST", "/sales", {"product_id": product_id, "warehouse_id": 1, "quantity": quantity,
                            "revenue_cents": MOST_CENTS, "sold_on": "2020-01-02"})


def widest_bill():
    products = in_parallel(add_product, PRODUCTS)

    def receive(n):
        lines = [{"product_id": products[(n * LINES + i) % PRODUCTS], "quantity": 10**9,
                  "value_cents": MOST_CENTS, "weight_grams": 10**12 - i, "volume_cm3": 10**12}
                 for i in range(LINES)]
        return (call if n else timed)("POST", "/shipments", shipment(f"S-{n}", lines))["id"]

    ids = [receive(n) for n in range(SHIPMENTS)]
    sell(products[0], 10**9 - 1)
    estimate = timed("POST", "/bills", bill("E-1", 7, ids) | {"is_estimate": True})
    real = timed("POST", "/bills", bill("F-1", MOST_CENTS, ids))
    assert sum(part["cents"] for part in real["shipments"]) == MOST_CENTS
    assert cost("/stock/costs") + cost("/margins/products") == (SHIPMENTS * LINES + 1) * MOST_CENTS

    for path in [f"/bills/{estimate['id']}", f"/bills/{real['id']}/shares", "/stock",
                 f"/shipments/{ids[0]}/costs", "/margins/products?is_loss=true"]:
        timed("GET", path)
    timed("DELETE", f"/bills/{estimate['id']}")
    timed("POST", f"/shipments/{ids[0]}/close")


def long_history():
    """2,500 of 10,000 units are sold one at a time, by eight sellers, before the bill comes."""
    product = add_product("screw")
    line = {"product_id": product, "quantity": 10_000, "value_cents": 3_000, "weight_grams": 1,
            "volume_cm3": 1}
    shipment_id = call("POST", "/shipments", shipment("screws", [line]))["id"]
    began = time.monotonic()
    in_parallel(lambda _: sell(product, 1), 2_500)
    print(f"{time.monotonic() - began:7.2f} s  2,500 sales of one product")
    timed("POST", "/bills", bill("F-2", 1_000, [shipment_id]))
    assert cost(f"/stock/costs?product_id={product}") == 3_000
    assert cost(f"/margins/products?product_id={product}") == 1_000


def wait_for_server():
    for _ in range(600):
        try:
            return call("GET", "/healthz")
        except (OSError, AssertionError):
            time.sleep(0.1)
    sys.exit("the server didn't start")


with open("server.log", "w") as log:
    server = subprocess.Popen(
        [os.environ["PROGRAM"]], env=os.environ | {"ADMIN_TOKEN": TOKEN}, stderr=log)
try:
    wait_for_server()
    call("POST", "/warehouses", {"name": "East"})
    widest_bill()
    long_history()
finally:
    server.terminate()
    server.wait()
