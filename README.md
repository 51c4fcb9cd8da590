# Tick Table Change Impact

An HTTP service that stores a venue's effective-dated tick tables. Operations staff upload a new table with a snapshot of the resting orders and best prices. Each order that falls off the new grid is given a new price, down for a buy and up for a sell, or is marked for cancellation. Each member firm fetches its own orders as a CSV sheet. NOTES.md has the open questions and the finer rules.

## Running it

    stet build
    ADMIN_NAME=admin ADMIN_PASSWORD='a long password' tmp/main

It listens on `HOST` and `PORT` (127.0.0.1:8080), and keeps its data in the folder `DATA` (data). Set `HOSTS` to the names that it's called by. In another shell, with curl and jq:

    url=127.0.0.1:8080
    token=$(curl -s $url/login --json '{"name": "admin", "password": "a long password"}' | jq -r .token)
    key=$(curl -s $url/firms/ACME/keys --oauth2-bearer $token --json '{"label": "gateway"}' | jq -r .key)

    curl -s $url/tables --oauth2-bearer $token -F effective_date=2035-04-02 \
      -F table=@sample/table.csv -F orders=@sample/orders.csv -F best_prices=@sample/best_prices.csv
    curl -s $url/reports/2035-04-02 --oauth2-bearer $key

The last two print:

    {"effective_date":"2035-04-02","revision":1,"orders":5,"moved":3,"cancelled":1,"firms_without_keys":["BOLT"]}

    firm,order_id,instrument,side,price,action,new_price,reason
    ACME,A1,ABC,buy,10.12,move,10.1,
    ACME,A3,XYZ,buy,200.7,cancel,,crosses_spread
    ACME,A4,XYZ,sell,200.9,move,201,

A cancellation's reason is `crosses_spread` or `no_price_within_tick`.

## An upload
It's a multipart form of up to 32 MiB, with an `effective_date` and three UTF-8 CSV files. Prices have up to 8 decimal places, and go up to 10,000,000,000.

| File | Columns | Most rows |
|-|-|-|
| `table` | `from`, `to`, `tick`. A band includes `from` and not `to`, which is the next band's `from`. The last `to` may be blank | 1,000 |
| `orders` | `order_id`, `firm`, `instrument`, `side` (`buy` or `sell`), `price` | 500,000, of 5,000 firms |
| `best_prices` | `instrument`, `best_bid`, `best_ask`. An empty side of the book is blank | 100,000 |

A refusal is a 400 that says where and why, as in `table: gap from 1.00000000 to 1.50000000, between lines 2 and 3`. To correct a table or refresh its snapshot, upload again for the same date. That makes a new revision, and the old ones stay in the history.

## Routes
Staff send their session's token as a bearer token, and firms send a key.

| Route | Who | What |
|-|-|-|
| `POST /tables` | staff | Uploads a table and a snapshot |
| `GET /tables` | staff, firms | The history, latest date first. Takes `limit`, and `from` set to the last page's `next` |
| `GET /tables/:date/report` | staff | Every firm's affected orders, for a spreadsheet. Takes `revision` |
| `GET /reports/:date` | firms | The firm's own affected orders, from the latest revision |
| `POST`, `GET /firms/:firm/keys`, `DELETE /firms/:firm/keys/:id` | staff | Issues (`label`), lists and revokes a firm's keys |
| `POST /login`, `POST /logout`, `PUT /password` | staff | Logs in (`name`, `password`) or out, or changes a password (`password`, `new_password`) |
| `GET /staff` | staff | Lists staff |
| `POST /staff`, `DELETE /staff/:id` | admin | Adds (`name`, `password`) or removes staff |
| `GET /healthz` | anyone | Says whether it's up |

## How it's checked
**Proved,** for every table and snapshot once their files have been read:
- A firm's report has exactly its orders that are off the new grid, in the snapshot's order.
- A proposed price is the next one on the grid, down for a buy and up for a sell, and is within one tick of the original. A proposed buy is below the best ask, and a proposed sell is above the best bid.
- An order is only cancelled if that next price is missing, is over a tick away or would cross, and the reason given is true.
- A table is accepted exactly when it has bands and they're contiguous and ascending. Otherwise the fault that's found is the first, with the exact prices of a gap or an overlap.
- A stored report can only be opened for staff, or for a key of the firm that owns it. That takes sign-in on trust.

**Checked on every change:** an upload is never changed or removed, and its reports are only written along with it, each under its own firm.

**Only tested:** reading the files, matching each order with its best prices, wording a refusal, saving the reports and writing the sheets, signing in and who may call each route, and uploads that race or are cut off by a crash. test/largest.py, which needs Python 3, also runs the largest upload through the built server and compares its sheets with a plain model. That upload takes a little over a second, and runs within 1 GB of memory.
