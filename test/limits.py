#!/usr/bin/env python3
"""Sends the built server an upload that's one over each limit, which is refused and not saved, and
then one that's just at it, which is saved."""
import json

from harness import BANDS, BODY_BYTES, FIRMS, FORM_TYPE, INSTRUMENTS, ORDERS, PASSWORD
from harness import call, form, post, send, start


def sized(bands=1, orders=1, firms=1, instruments=1, padding=0):
    """An upload whose orders are all off the grid. Its blank rows don't count toward a limit."""
    return form(
        "2999-01-01",
        table=["from,to,tick", ",,"] + [f"{n},{n + 1},0.5" for n in range(bands)],
        orders=["order_id,firm,instrument,side,price", ",,,,"]
        + [f"{n},F{n % firms},S0,buy,0.7" for n in range(orders)],
        best_prices=["instrument,best_bid,best_ask", ",," + " " * padding]
        + [f"S{n},," for n in range(instruments)],
    )


def grouped(groups=1, instruments=1):
    """An upload with one band in each group, and one order, which is off the grid."""
    return form(
        "2999-01-01",
        table=["group,from,to,tick", ",,,"] + [f"G{n},0,,0.5" for n in range(groups)],
        instruments=["instrument,group", ","] + [f"S{n},G{n % groups}" for n in range(instruments)],
        orders=["order_id,firm,instrument,side,price", "1,F,S0,buy,0.7"],
        best_prices=["instrument,best_bid,best_ask", "S0,,"],
    )


def of_bytes(size):
    body = sized(padding=size - len(sized()))
    assert len(body) == size
    return body


def in_chunks(size):
    """With no Content-Length, the server only learns the size as it reads."""
    return iter([of_bytes(size)])


# Each has a limit, a function that makes an upload of a given size, and the refusal of one too many.
CASES = [
    (BANDS, lambda n: sized(bands=n), 400, "table: has over 1000 rows"),
    (ORDERS, lambda n: sized(orders=n), 400, "orders: has over 500000 rows"),
    (FIRMS, lambda n: sized(orders=2 * n, firms=n), 400, "orders: has over 5000 firms"),
    (INSTRUMENTS, lambda n: sized(instruments=n), 400, "best_prices: has over 100000 rows"),
    (BANDS, lambda n: grouped(groups=n), 400, "table: has over 1000 rows"),
    (INSTRUMENTS, lambda n: grouped(instruments=n), 400, "instruments: has over 100000 rows"),
    (BODY_BYTES, of_bytes, 413, "the request is too large"),
    (BODY_BYTES, in_chunks, 413, "the request is too large"),
]


def main():
    server = start()
    try:
        admin = post("/login", None, name="admin", password=PASSWORD)["token"]
        for revision, (limit, make, status, message) in enumerate(CASES, 1):
            refused, reply = send("/tables", admin, make(limit + 1), FORM_TYPE)
            assert (refused, json.loads(reply)["message"]) == (status, message), (refused, reply)

            receipt = json.loads(call("/tables", admin, make(limit), FORM_TYPE))
            assert receipt["revision"] == revision and receipt["moved"] == receipt["orders"] > 0
    finally:
        server.kill()


main()
