#!/usr/bin/env python3
"""Sends the largest upload that the limits allow to the built server, kills it, and compares its
sheets with a plain model that lists every price on the grid."""
import bisect
import csv
import io
import json
import random
from decimal import Decimal

from harness import BANDS, BODY_BYTES, FIRMS, FORM_TYPE, INSTRUMENTS, ORDERS, PASSWORD
from harness import call, form, post, start

COLUMNS = ["firm", "order_id", "instrument", "side", "price", "action", "new_price", "reason"]


def upload(token, date, **files):
    body = form(date, ORDERS, **files)
    assert 0.9 * BODY_BYTES < len(body) <= BODY_BYTES, len(body)
    return json.loads(call("/tables", token, body, FORM_TYPE))


def fetch(path, token):
    header, *rows = csv.reader(io.StringIO(call(path, token).decode("utf-8-sig")))
    assert header == COLUMNS
    return rows


def text(units):
    """Prices here are whole numbers of ten-thousandths."""
    return "" if units is None else f"{Decimal(units).scaleb(-4).normalize():f}"


def expected_action(bands, grid, side, price, bid, ask):
    at = bisect.bisect_left(grid, price)
    if grid[at : at + 1] == [price]:
        return None
    neighbors = grid[max(at - 1, 0) : at] if side == "buy" else grid[at : at + 1]
    _, _, tick = bands[max(bisect.bisect_left(bands, (price + 1,)) - 1, 0)]
    if not neighbors or abs(neighbors[0] - price) > tick:
        return ["cancel", "", "no_price_within_tick"]
    (new,) = neighbors
    if (ask and new >= ask) if side == "buy" else (bid and new <= bid):
        return ["cancel", "", "crosses_spread"]
    return ["move", text(new), ""]


def largest_case(rng, firm_count):
    edges = sorted(rng.sample(range(1_000, 1_000_000), BANDS + 1))
    bands = [(low, high, rng.choice([7, 50, 100, 500])) for low, high in zip(edges, edges[1:])]
    grid = [price for band in bands for price in range(*band)]
    middles = [rng.randrange(500, 1_002_000) for _ in range(INSTRUMENTS)]
    books = [[rng.choice([None, m + rng.randrange(-300, 300)]) for _ in range(2)] for m in middles]

    orders, expected = ["order_id,firm,instrument,side,price"], []
    for number in range(ORDERS):
        firm, order_id = f"F{number % firm_count}", f"order{number:030}"
        book, side = rng.randrange(INSTRUMENTS), rng.choice(["buy", "sell"])
        price = middles[book] + rng.randrange(-400, 400)
        cells = [f"S{book}", side, text(price)]
        orders.append(",".join([order_id, firm, *cells]))
        if action := expected_action(bands, grid, side, price, *books[book]):
            expected.append([firm, order_id, *cells, *action])

    files = {
        "table": ["from,to,tick"] + [",".join(map(text, band)) for band in bands],
        "orders": orders,
        "best_prices": ["instrument,best_bid,best_ask"]
        + [f"S{n},{text(bid)},{text(ask)}" for n, (bid, ask) in enumerate(books)],
    }
    return files, sorted(expected, key=lambda row: row[0])


def main():
    server = start()
    try:
        admin = post("/login", None, name="admin", password=PASSWORD)["token"]
        key = post("/firms/F0/keys", admin, label="gateway")["key"]

        # The most rows that one upload can save, and then the largest sheet for one firm.
        for date, firm_count in [("2999-01-01", FIRMS), ("2999-01-02", 1)]:
            files, expected = largest_case(random.Random(firm_count), firm_count)
            assert {row[7] for row in expected} == {"", "crosses_spread", "no_price_within_tick"}
            receipt = upload(admin, date, **files)
            assert receipt["orders"] == ORDERS
            assert receipt["moved"] == sum(row[5] == "move" for row in expected)
            assert receipt["cancelled"] == sum(row[5] == "cancel" for row in expected)

            server.kill()
            server.wait()
            server = start()
            marked = [[f"'{code}" for code in row[:3]] + row[3:] for row in expected]
            assert fetch(f"/tables/{date}/report", admin) == marked
            assert fetch(f"/tables/{date}/report?format=plain", admin) == expected
            assert fetch(f"/reports/{date}", key) == [row for row in expected if row[0] == "F0"]

        history = json.loads(call("/tables", key))["tables"]
        assert [len(table["bands"]) for table in history] == [BANDS, BANDS]
        server.terminate()
        assert server.wait(30) == 0, "the server didn't stop cleanly"
    finally:
        server.kill()


main()
