"""What the scripts in this folder share: the built program, and calls to it."""
import contextlib
import http.client
import json
import os
import subprocess
import sys
import time

TOKEN = "an-admin-token-for-this-script"


def call(method, path, body=None, refused_with=None, key=None):
    connection = http.client.HTTPConnection("127.0.0.1", int(os.environ["PORT"]), timeout=900)
    headers = {"authorization": f"Bearer {TOKEN}", "content-type": "application/json"}
    if key:
        headers["idempotency-key"] = key
    connection.request(method, path, body and json.dumps(body), headers)
    reply = connection.getresponse()
    text = reply.read()
    connection.close()
    is_expected = reply.status == refused_with if refused_with else reply.status < 300
    assert is_expected, (method, path, reply.status, text)
    return json.loads(text) if text.startswith(b"{") else None


def psql():
    return subprocess.Popen(["psql", "-XAtq", "-v", "ON_ERROR_STOP=1", os.environ["DATABASE_URL"]],
                            stdin=subprocess.PIPE, stdout=subprocess.PIPE, text=True)


def sql(statements):
    session = psql()
    printed, _ = session.communicate(f"set client_min_messages = error; {statements}")
    assert session.returncode == 0, statements
    return printed.strip()


def line(product_id):
    return {"product_id": product_id, "quantity": 10**6, "value_cents": 10**6 + 7,
            "weight_grams": 1, "volume_cm3": 1}


def sale(product_id):
    return {"product_id": product_id, "warehouse_id": 1, "quantity": 1, "revenue_cents": 5,
            "sold_on": "2020-01-02"}


def shipment(reference, lines):
    return {"reference": reference, "warehouse_id": 1, "received_on": "2020-01-01", "lines": lines}


def bill(reference, cents, shipment_ids):
    return {"kind": "freight", "basis": "weight", "amount_cents": cents, "vendor": "Oceanic",
            "reference": reference, "shipment_ids": shipment_ids}


def wait_for_server():
    for _ in range(600):
        try:
            return call("GET", "/healthz")
        except (OSError, AssertionError):
            time.sleep(0.1)
    sys.exit("the server didn't start")


@contextlib.contextmanager
def serving():
    with open("server.log", "a") as log:
        server = subprocess.Popen(
            [os.environ["PROGRAM"]], env=os.environ | {"ADMIN_TOKEN": TOKEN}, stderr=log)
    try:
        wait_for_server()
        yield
    finally:
        server.terminate()
        server.wait()
