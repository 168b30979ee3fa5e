"""What the scripts in this folder share: the built program, and calls to it."""
import contextlib
import http.client
import json
import os
import subprocess
import sys
import time

TOKEN = "an-admin-token-for-this-script"


def call(method, path, body=None, refused_with=None, key=None):
    connection = http.client.HTTPConnection("127.0.0.1", int(os.environ["PORT"]), timeout=900)
    headers = {"authorization": f"Bearer {TOKEN}", "content-type": "application/json"}
    if key:
        headers["idempotency-key"] = key
    connection.request(method, path, body and json.dumps(body), headers)
    reply = connection.getresponse()
    text = reply.read()
    connection.close()
    is_expected = reply.status == refused_with if refused_with else reply.status < 300
    assert is_expected, (method, path, reply.status, text)
    return json.loads(text) if text.startswith(b"{") else None


def timed(method, path, body=None):
    began = time.monotonic()
    reply = call(method, path, body)
    print(f"{time.monotonic() - began:7.2f} s  {method} {path}", flush=True)
    return reply


def psql():
    return subprocess.Popen(["psql", "-XAtq", "-v", "ON_ERROR_STOP=1", os.environ["DATABASE_URL"]],
                            stdin=subprocess.PIPE, stdout=subprocess.PIPE, text=True)


def sql(statements):
    session = psql()
    printed, _ = session.communicate(f"set client_min_messages = error; {statements}")
    assert session.returncode == 0, statements
    return printed.strip()


def require_empty_database():
    tables = sql("select relname from pg_stat_user_tables")
    assert not tables, "this wipes its database, so it needs an empty one"


def line(product_id):
    return {"product_id": product_id, "quantity": 10**6, "value_cents": 10**6 + 7,
            "weight_grams": 1, "volume_cm3": 1}


def sale(product_id):
    return {"product_id": product_id, "warehouse_id": 1, "quantity": 1, "revenue_cents": 5,
            "sold_on": "2020-01-02"}


def shipment(reference, lines):
    return {"reference": reference, "warehouse_id": 1, "received_on": "2020-01-01", "lines": lines}


def bill(reference, cents, shipment_ids):
    return {"kind": "freight", "basis": "weight", "amount_cents": cents, "vendor": "Oceanic",
            "reference": reference, "shipment_ids": shipment_ids}


def wait_for_server(seconds):
    for _ in range(10 * seconds):
        try:
            return call("GET", "/healthz")
        except (OSError, AssertionError):
            time.sleep(0.1)
    sys.exit("the server didn't start")


@contextlib.contextmanager
def serving(patience=60):
    with open("server.log", "a") as log:
        server = subprocess.Popen(
            [os.environ["PROGRAM"]], env=os.environ | {"ADMIN_TOKEN": TOKEN}, stderr=log)
    try:
        wait_for_server(patience)
        yield server
    finally:
        server.terminate()
        server.wait()


def load_books(products, warehouses, shipments, bills=(), transfers=None, sales=None):
    """Wipes the database, and fills it with more than could be logged a request at a time.

    `shipments` and `bills` are bodies, which go through the API. `transfers` and `sales` are queries
    whose rows psql inserts, and the server then costs those as it starts. Each row has a product, a
    day, a quantity and the warehouse that it leaves, and then its other warehouse or its revenue.
    """
    sql("drop schema public cascade; create schema public")
    with serving():
        sql(f"""
            insert into warehouse (name) select generate_series(1, {warehouses});
            insert into product (sku, name) select generate_series(1, {products}), 'Thing'""")
        for body in shipments:
            call("POST", "/shipments", body)
        for body in bills:
            call("POST", "/bills", body)

    for rows, last in [(transfers, "to_warehouse_id"), (sales, "revenue_cents")]:
        if rows:
            sql(f"insert into movement (product_id, day, quantity, from_warehouse_id, {last}) {rows}")
    sql("insert into stale_product select distinct product_id from line; analyze")

    # Real books grow a sale at a time, so Postgres has counted their rows.
    with serving(patience=3600):
        sql("vacuum analyze")


def load_chain(products, warehouses, sold_out=0):
    """Brings 10 units of each product, worth 1,000, to each warehouse on 2026-11-01.

    The first `sold_out` products are then sold out everywhere.
    """
    goods = {"quantity": 10 * warehouses, "value_cents": 1_000 * warehouses}
    lines = [line(product) | goods for product in range(1, products + 1)]
    load_books(
        products, warehouses,
        shipments=[shipment(f"S-{at}", lines[at:at + 1_000]) | {"received_on": "2026-11-01"}
                   for at in range(0, products, 1_000)],
        transfers=f"""select product, '2026-11-01', 10, 1, site
            from generate_series(1, {products}) as product, generate_series(2, {warehouses}) as site""",
        sales=f"""select product, '2026-11-10', 10, site, 1500
            from generate_series(1, {sold_out}) as product, generate_series(1, {warehouses}) as site""")
