# Tick Table Change Impact

When a trading venue changes its price increments, or ticks, some resting orders fall off the grid of allowed prices. This HTTP service finds them. Operations staff upload the new tick table with its effective date, and a snapshot of the resting orders and best prices. Each order that's off the new grid is given a new price, down for a buy and up for a sell, or is marked for cancellation. Each member firm then fetches its own orders as a CSV sheet. NOTES.md has the finer rules.

## Running it
Build the server, and start it with its first admin:

    stet build
    ADMIN_NAME=admin ADMIN_PASSWORD='a long password' tmp/main

It listens on `HOST` and `PORT` (127.0.0.1:8080), and keeps its data in the folder `DATA` (data). Set `HOSTS` to the names that it's called by.

Run these in another shell, from this folder, with curl and jq. They log in, issue the firm ACME a key, upload a table and a snapshot, and fetch ACME's sheet.

    url=127.0.0.1:8080
    token=$(curl -s $url/login --json '{"name": "admin", "password": "a long password"}' | jq -r .token)
    key=$(curl -s $url/firms/ACME/keys --oauth2-bearer $token --json '{"label": "gateway"}' | jq -r .key)

    curl -s $url/tables --oauth2-bearer $token -F effective_date=2035-04-02 -F order_count=5 \
      -F table=@sample/table.csv -F orders=@sample/orders.csv \
      -F best_prices=@sample/best_prices.csv | jq -c .
    curl -s $url/reports/2035-04-02 --oauth2-bearer $key

The last two print:

    {"effective_date":"2035-04-02","revision":1,"orders":5,"moved":3,"cancelled":1,"firms_without_keys":["BOLT"]}
    firm,order_id,instrument,side,price,action,new_price,reason
    ACME,A1,ABC,buy,10.12,move,10.1,
    ACME,A3,XYZ,buy,200.7,cancel,,crosses_spread
    ACME,A4,XYZ,sell,200.9,move,201,

A cancellation's reason is `crosses_spread` or `no_price_within_tick`. The receipt says that BOLT has affected orders too, but no key to fetch them with.

## Routes
Staff send their session's token as a bearer token, and firms send a key.

| Route | Who | What it does |
|-|-|-|
| `POST /tables` | staff | It uploads a table and a snapshot. |
| `GET /reports/:date` | firms | It sends the firm's own affected orders, from the latest revision. |
| `GET /tables/:date/report` | staff | It sends every firm's, for a spreadsheet, or for a program with `format=plain`. It uses the latest revision unless you give a `revision`. |
| `GET /tables` | staff, firms | It lists the uploads, latest date first, with their `bands` or `groups`. It takes a `limit`, and a `from` that's the last page's `next`. |
| `GET /tables/:date/instruments` | staff, firms | It sends an upload's instruments and their groups, or 404 if it has no groups. It takes a `revision` too. |
| `GET /in-force` | staff, firms | It gives the table for `instrument` (percent-encoded) on the day `on`, which defaults to today in UTC, or 404 if there's none. |
| `POST`, `GET /firms/:firm/keys`, `DELETE /firms/:firm/keys/:id` | staff | They issue (`label`), list and revoke a firm's keys. |
| `GET /keys` | staff | It lists every firm's working keys. |
| `POST /login`, `POST /logout`, `PUT /password` | staff | They log in (`name`, `password`), log out, and change a password (`password`, `new_password`). |
| `GET /staff` | staff | It lists the staff. |
| `POST /staff`, `DELETE /staff/:id` | admin | They add staff (`name`, `password`), and remove staff or an earlier admin. |
| `GET /healthz` | anyone | It says whether the server is up. |

## Uploading
An upload is a multipart form of up to 32 MiB, with an `effective_date`, an optional `order_count` and three UTF-8 CSV files of up to 100 columns, or four with groups. Prices have up to 8 decimal places, and go up to 10,000,000,000.

| File | Columns | Most rows |
|-|-|-|
| `table` | `from`, `to`, `tick`, and an optional `group` | 1,000, of all groups together |
| `instruments` | `instrument`, `group` | 100,000 |
| `orders` | `order_id`, `firm`, `instrument`, `side` (`buy` or `sell`), `price` | 500,000, of 5,000 firms |
| `best_prices` | `instrument`, `best_bid`, `best_ask` (blank for an empty side of the book) | 100,000 |

Each row of `table` is a band of prices. It includes its `from` and not its `to`, which is the next band's `from`. The last `to` may be blank. Ticks are counted from a band's `from`, so a band from 0.015 by 0.01 has the prices 0.015, 0.025 and so on, but not 0.02.

A refusal is a 400 that says where and why, as in `table: gap from 1.00000000 to 1.50000000, between lines 2 and 3`.

Send `order_count`, so that a snapshot that has lost rows can't replace a good one. It's the number of orders as the exporting system gave it, and any other number of them gets 400 `wrong_count`. Without it, two stray quotes can swallow a row, and a snapshot with no orders gets 400 `no_orders`.

Each file must end with a line ending, LF or CRLF, or it gets 400 `cut_short`, since a cut can turn a price of 10.27 into 10.2. **A cut that falls just between two rows can still go unseen,** and NOTES.md says when.

### Groups of instruments
To give instruments different tables, add a `group` column to `table`, and send `instruments`. A group's rows are its own table, which judges the orders in its instruments. There's no default group, so an order in an instrument that isn't listed refuses the upload. This goes on from the first example:

    curl -s $url/tables --oauth2-bearer $token -F effective_date=2035-05-01 -F order_count=5 \
      -F table=@sample/groups/table.csv -F instruments=@sample/groups/instruments.csv \
      -F orders=@sample/groups/orders.csv -F best_prices=@sample/groups/best_prices.csv | jq -c '.groups[]'
    curl -s "$url/in-force?instrument=XYZ&on=2035-05-01" --oauth2-bearer $key | jq -c .

These print:

    {"group":"LIQ","instruments":2,"orders":2,"moved":1,"cancelled":0}
    {"group":"ILL","instruments":1,"orders":3,"moved":2,"cancelled":1}
    {"group":"SPARE","instruments":0,"orders":0,"moved":0,"cancelled":0}
    {"instrument":"XYZ","effective_date":"2035-05-01","revision":1,"group":"ILL","bands":[{"from":"0","to":"10","tick":"0.05"},{"from":"10","to":null,"tick":"0.25"}]}

The table in force comes from the latest effective date, on or before that day, whose latest revision covers the instrument. An upload with groups covers those that it lists, so a date may change just a few. One without groups covers every instrument, even those that an earlier date put in a group.

### Correcting an upload
To correct a table or refresh its snapshot, upload again for the same date. That makes a new revision, and the old ones stay in the history. It replaces all of that date's groups and instruments, so an instrument that it drops goes back to an earlier date's table.

An upload can't be withdrawn. **One for a wrong, later date stays in force from then on, even over a newer upload for an earlier date.** Correct it with the tables and instruments that should apply then, no orders and an `order_count` of 0. Do that again after each change for an earlier date.

To retry safely, send an `idempotency-key` header. Once a key has saved an upload, it never saves another, however late and whoever sends it. A retry gets 409 `already_done`, even if its date or its files differ. So give each upload a key that none of the staff has ever used. A refused upload doesn't use up its key.

## Limits
- The largest upload takes under three seconds. In 1 GB of memory, two of those can run at once, and more may get 500.
- A sheet is built whole in memory. In 1 GB, about eight of the largest can be fetched at once, and more may get 503 or 507.
- The history has to fit in memory. Once that's full, uploads get 507 until the service is restarted with more.
- `GET /healthz` says `ok` even when uploads can't be saved.
- A firm can have 100 working keys, and a session lasts 30 days.

## If a password is stolen
If it isn't an admin's, start at step 2, as any admin.

1. Restart with a new `ADMIN_NAME` and `ADMIN_PASSWORD`. That adds nobody if the password is weak, if an admin has ever had the name, if one of the staff has it now, or if an earlier restart tried it while one of them had it. The server starts anyway, so check that you can log in. The restart removes nobody, so go straight on.
2. Log in, find the stolen account's id in `GET /staff`, and remove it by `DELETE /staff/:id`. Its password and sessions stop working at once.
3. List the staff again, and remove any account that the thief may have added.
4. Find the keys that those accounts issued in `GET /keys`, where they have `creator_removed`. They still work, so give each firm a new key, and revoke the old by `DELETE /firms/:firm/keys/:id`.
5. Look in `GET /tables` for uploads by those accounts, and upload again for any date that's wrong.

## Older data
Data from an earlier build opens as it is, but **back it up before you run this build on it,** since you may not be able to go back. A build from before groups refuses the data once this one has opened it. A build from before totals refuses it after the next upload, and one from before lasting idempotency keys does once an upload has been saved with a key.

What an earlier build saved differs in these ways:
- An upload from before groups has none, and one from before totals has no numbers in the history.
- An upload from when only spaces and tabs were dropped around a cell keeps any other white space in its names.
- An idempotency key from before they were kept for good only holds for a day, and for its own sender.
- A firm's key from before `GET /keys` still works, but is left out of that list until the firm is issued another. So after a password is stolen, look in each firm's own `GET /firms/:firm/keys` too.
- Admins from before their order was recorded come first, in the order of the clock when each was added.

## What's proved, and what's only tested
In short, it's proved that a table with a gap or an overlap is refused, that a firm's report has exactly its orders that are off the grid, and that each new price is on the grid, within one tick and clear of the uploaded spread. It's also proved that a saved upload never changes, and, with the exceptions below, that a firm's replies don't depend on other firms' orders. Reading the files, writing the replies, logging in and recovering from a crash are only tested.

Apart from the one about line endings, the proofs begin once an upload's files have been read into bands, instruments, best prices and orders. Those about a reply stop before it's written as JSON or CSV, except that the proof of privacy covers a firm's sheets. They're about the calls that finish, and take the store and the sign-in library on trust.

**These are proved of every upload:**
- Its files only pass if each ends with a line ending. Refusing a cut inside a quoted cell is only tested.
- A table is only accepted if its bands are contiguous and ascending, and a refusal names its first band that's out of place, with the exact prices of any gap or overlap. Without groups, every good table passes this check. With groups, that's only tested, as is which group's fault is named.
- A group's table has just that group's rows, and each order is judged by its own instrument's table. Every upload is checked for an order that has none.
- A firm's report has exactly its orders that are off that grid, in the snapshot's order.
- A proposed price is the next on the grid, down for a buy and up for a sell, and is within one tick. A proposed buy is below its instrument's uploaded best ask, and a sell is above the best bid. An order is only cancelled if that next price is missing, too far or would cross, and the reason given is true.
- Its `orders` is the number in its snapshot, and its groups add up to its own counts. That the other counts are right, and are in the right groups, is only tested.

**These are proved of saving and fetching:**
- An upload is saved as its date's next revision, and changes nothing that another saved. A firm's report for that date is then the new one, with just its own affected orders. The staff's sheet is only tested.
- The history gives staff just the totals that were saved with each upload, and gives a firm no count of orders. That the receipt has the same totals is only tested.
- The table in force is found as described above. After an upload, the one in force on its date for an order's instrument is the one that judged the order, whatever is uploaded for other dates.

**Privacy is proved** of the four functions that a firm's routes call (src/privacy.stet). Other firms' orders make no difference to its sheet, the history, the lists of instruments or the tables in force, between accepted uploads with the same tables, instruments, best prices and time. So a firm can still learn something from the best prices, which are public, or from how long a reply takes. It can tell that there's no new revision when another's bad row got one refused, and which instruments have orders if staff list only those.

**These are proved of every route,** including any that's added later:
- An upload is never changed or removed, or saved for a date that's over. Its instruments, totals and reports are only written along with it, each report under its own firm.
- Each order in a stored report is off its table's grid, and its new price or its reason is right for that table. Best prices aren't stored, so this leaves out the spread. Reports from before this was proved aren't checked again.
- A stored report can only be opened for staff, or for a key of the firm that owns it.
- An upload is only saved with as many orders as its `order_count` says, or at least one if it has none. This check never refuses the right number.
- An upload with an idempotency key is only saved after finding that key unused and marking it used, and a saved mark stays. It's only tested that the mark is saved exactly when the upload is.
- The recorded order of admins only grows at its end, and no firm is dropped from the list that `GET /keys` uses.
- A route asks for staff, unless it's one of the nine that src/main.stet lists. Who may call those is only tested, as is what takes an admin.

It's also proved that the rule for removing an admin never lets one remove themselves, or two remove each other. That the route follows that rule is only tested.

**Checked, but not proved:** Each change to the data is checked for an upload by anyone but staff. The compiler checks that only one route issues a key.

**The rest is only tested,** by `stet test --scripts`:
- Tests cover reading the form, its count, its files, a query and an idempotency key, including each limit and each file cut at each byte.
- They cover the wording of refusals, the receipt, the rest of the history and its paging, the lists of instruments, and the sheets and their marks. Generated uploads go through the whole server, and are compared with a plain model.
- They check that the routes pass the right date, instrument and caller to the proved functions.
- Generated histories check who can remove whom, that it ends their access, that an admin is always left, that `GET /keys` has just the keys that work, and what a retry is told.
- Others cover logging in and out, keys, older data, and uploads that race, arrive across midnight or are cut off by a crash.
- Four scripts in test/, which need Python 3, run the largest uploads through the built server.
