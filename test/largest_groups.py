#!/usr/bin/env python3
"""Sends the built server the most groups, instruments and orders that an upload may have, and then
the longest list of instruments. It kills the server, and reads each upload back."""
import json

from harness import BANDS, BODY_BYTES, FIRMS, FORM_TYPE, INSTRUMENTS, ORDERS, PASSWORD
from harness import call, form, post, start


def files(names, groups, orders):
    """Group g's tick is g + 1, and each order is a sell at 0.5. So it moves to its group's tick."""
    ordered = names[:orders]
    return {
        "table": ["group,from,to,tick"] + [f"{name},0,,{g + 1}" for g, name in enumerate(groups)],
        "instruments": ["instrument,group"] + listing(names, groups),
        "orders": ["order_id,firm,instrument,side,price"]
        + [f"{n:033},F{n % FIRMS},{names[n % INSTRUMENTS]},sell,0.5" for n in range(orders)],
        "best_prices": ["instrument,best_bid,best_ask"] + [f"{name},," for name in ordered],
    }


def listing(names, groups):
    return [f"{name},{groups[n % BANDS]}" for n, name in enumerate(names)]


def rows(path, token):
    return call(path, token).decode().splitlines()[1:]


def main():
    server = start()
    try:
        admin = post("/login", None, name="admin", password=PASSWORD)["token"]
        key = post("/firms/F0/keys", admin, label="gateway")["key"]
        for date, name_size, group_size, orders in [
            ("2999-01-01", 6, 4, ORDERS),
            ("2999-01-02", 200, 64, 0),
        ]:
            # Neither is in the order of its bytes.
            names = [f"{n:0{name_size}}"[::-1] for n in range(INSTRUMENTS)]
            groups = [f"{g:0{group_size}}"[::-1] for g in range(BANDS)]
            body = form(date, orders, **files(names, groups, orders))
            assert 0.75 * BODY_BYTES < len(body) <= BODY_BYTES, len(body)
            share = orders // BANDS
            totals = dict(instruments=INSTRUMENTS // BANDS, orders=share, moved=share, cancelled=0)
            receipt = json.loads(call("/tables", admin, body, FORM_TYPE))
            assert receipt["groups"] == [{"group": group, **totals} for group in groups]

            server.kill()
            server.wait()
            server = start()
            assert rows(f"/tables/{date}/instruments", key) == sorted(listing(names, groups))
            assert rows(f"/tables/{date}/report?format=plain", admin) == [
                f"F{n % FIRMS},{n:033},{names[n % INSTRUMENTS]},sell,0.5,move,{n % BANDS + 1},"
                for n in sorted(range(orders), key=lambda n: f"F{n % FIRMS}")
            ]

            latest = json.loads(call("/tables", key))["tables"][0]
            assert [shown["group"] for shown in latest["groups"]] == groups

            latest = json.loads(call("/tables", admin))["tables"][0]
            assert (latest["orders"], latest["moved"], latest["cancelled"]) == (orders, orders, 0)
            for shown in latest["groups"]:
                del shown["bands"]
            assert latest["groups"] == receipt["groups"]

            for n in [0, 12_345, INSTRUMENTS - 1]:
                found = json.loads(call(f"/in-force?instrument={names[n]}&on={date}", key))
                assert found["group"] == groups[n % BANDS]
                assert found["bands"] == [{"from": "0", "to": None, "tick": f"{n % BANDS + 1}"}]
    finally:
        server.kill()


main()
