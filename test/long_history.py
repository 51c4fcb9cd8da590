#!/usr/bin/env python3
"""Sends the built server five of the largest snapshots, and lists their totals in well under a
second, both before and after it's killed."""
import json
import time

from harness import FORM_TYPE, ORDERS, PASSWORD, call, form, post, start


def check_history(token):
    began = time.monotonic()
    reply = call("/tables", token)
    assert time.monotonic() - began < 0.5
    totals = [(t["orders"], t["moved"], t["cancelled"]) for t in json.loads(reply)["tables"]]
    assert totals == [(ORDERS, ORDERS, 0)] * 5


def main():
    body = form(
        "2999-01-01",
        ORDERS,
        table=["from,to,tick", "0,,0.05"],
        orders=["order_id,firm,instrument,side,price"]
        + [f"{n},ACME,ABC,buy,10.03" for n in range(ORDERS)],
        best_prices=["instrument,best_bid,best_ask", "ABC,,"],
    )

    server = start()
    try:
        admin = post("/login", None, name="admin", password=PASSWORD)["token"]
        for _ in range(5):
            call("/tables", admin, body, FORM_TYPE)
        check_history(admin)

        server.kill()
        server.wait()
        server = start()
        check_history(admin)
    finally:
        server.kill()


main()
