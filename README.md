# Tick Table Change Impact

An HTTP service that stores a venue's effective-dated tick tables. Operations staff upload a new table, or one for each group of instruments, with a snapshot of the resting orders and best prices. Each order that falls off the new grid is given a new price, down for a buy and up for a sell, or is marked for cancellation. Each member firm fetches its own orders as a CSV sheet. NOTES.md has the finer rules.

## Running it

    stet build
    ADMIN_NAME=admin ADMIN_PASSWORD='a long password' tmp/main

It listens on `HOST` and `PORT` (127.0.0.1:8080), and keeps its data in the folder `DATA` (data). Set `HOSTS` to the names that it's called by. In another shell, with curl and jq:

    url=127.0.0.1:8080
    token=$(curl -s $url/login --json '{"name": "admin", "password": "a long password"}' | jq -r .token)
    key=$(curl -s $url/firms/ACME/keys --oauth2-bearer $token --json '{"label": "gateway"}' | jq -r .key)

    curl -s $url/tables --oauth2-bearer $token -F effective_date=2035-04-02 -F order_count=5 \
      -F table=@sample/table.csv -F orders=@sample/orders.csv -F best_prices=@sample/best_prices.csv
    curl -s $url/reports/2035-04-02 --oauth2-bearer $key

The last two print:

    {"effective_date":"2035-04-02","revision":1,"orders":5,"moved":3,"cancelled":1,"firms_without_keys":["BOLT"]}

    firm,order_id,instrument,side,price,action,new_price,reason
    ACME,A1,ABC,buy,10.12,move,10.1,
    ACME,A3,XYZ,buy,200.7,cancel,,crosses_spread
    ACME,A4,XYZ,sell,200.9,move,201,

A cancellation's reason is `crosses_spread` or `no_price_within_tick`.

## An upload
It's a multipart form of up to 32 MiB, with an `effective_date`, an optional `order_count` and three UTF-8 CSV files of up to 100 columns, or four with groups. A part with any other name gets 400, and a larger form gets 413. Prices have up to 8 decimal places, and go up to 10,000,000,000. White space around a cell or a column name is dropped, including a no-break space.

| File | Columns | Most rows |
|-|-|-|
| `table` | `from`, `to`, `tick`. A band includes `from` and not `to`, which is the next band's `from`. The last `to` may be blank. It may also have a `group` | 1,000, of all groups together |
| `instruments` | `instrument`, `group`. It's sent exactly when `table` has a `group` column, and needs at least one row | 100,000 |
| `orders` | `order_id`, `firm`, `instrument`, `side` (`buy` or `sell`), `price` | 500,000, of 5,000 firms |
| `best_prices` | `instrument`, `best_bid`, `best_ask`. An empty side of the book is blank | 100,000 |

Ticks are counted from a band's `from`, and not from zero. So a band from 0.015 by 0.01 has the prices 0.015, 0.025, 0.035 and so on, and 0.02 is off its grid.

Send `order_count`, so that a snapshot that was cut short can't replace a good one. It's the number of orders as the exporting system gave it, in digits alone, and leaves out the header and blank rows. If `orders` has any other number, the upload gets 400 `wrong_count`. A snapshot with no orders gets 400 `no_orders`, unless a count of 0 says that it's meant.

Each file must end with a line ending, LF or CRLF, with or without a count, since a cut can turn a price of 10.27 into 10.2. Otherwise the upload gets 400 `cut_short`, with that file as its `field`. Any other fault in that file is named first.

**A cut that falls just between two rows can still go unseen:**
- In `orders`, if there's no `order_count` and at least one order is left.
- In `table`, unless it loses every band, or every band of a group that `instruments` names. A table that loses its last bands just ends lower.
- In `instruments`, if a row is left and no order is in an instrument that was lost. Those instruments keep an earlier date's table, if they have one.
- In `best_prices`, if no order is in an instrument that was lost, so that no report changes.

A refusal is a 400 that says where and why, as in `table: gap from 1.00000000 to 1.50000000, between lines 2 and 3`. To correct a table or refresh its snapshot, upload again for the same date. That makes a new revision, and the old ones stay in the history.

To retry safely, send an `idempotency-key` header. Once a key has saved an upload, it never saves another, however late and whoever sends it. A retry gets 409 `already_done`, even if its date has since passed. So give each upload a key that none of the staff has ever used. A refused upload doesn't use up its key.

## Groups of instruments
A group's rows in `table`, in the order listed, are its own table, and may be mixed with other groups' rows. `instruments` puts each instrument in one group, and each order is judged by its own instrument's table. There's no default group, so an order in an instrument that isn't listed refuses the upload. Going on from the example above:

    curl -s $url/tables --oauth2-bearer $token -F effective_date=2035-05-01 -F order_count=5 \
      -F table=@sample/groups/table.csv -F instruments=@sample/groups/instruments.csv \
      -F orders=@sample/groups/orders.csv -F best_prices=@sample/groups/best_prices.csv | jq -c '.groups[]'
    curl -s $url/reports/2035-05-01 --oauth2-bearer $key
    curl -s $url/tables/2035-05-01/instruments --oauth2-bearer $key
    curl -s "$url/in-force?instrument=XYZ&on=2035-05-01" --oauth2-bearer $key

These print:

    {"group":"LIQ","instruments":2,"orders":2,"moved":1,"cancelled":0}
    {"group":"ILL","instruments":1,"orders":3,"moved":2,"cancelled":1}
    {"group":"SPARE","instruments":0,"orders":0,"moved":0,"cancelled":0}

    firm,order_id,instrument,side,price,action,new_price,reason
    ACME,A2,XYZ,buy,10.06,move,10,
    ACME,A3,ABC,sell,10.31,move,10.32,

    instrument,group
    ABC,LIQ
    EUR/USD,LIQ
    XYZ,ILL

    {"instrument":"XYZ","effective_date":"2035-05-01","revision":1,"group":"ILL","bands":[{"from":"0","to":"10","tick":"0.05"},{"from":"10","to":null,"tick":"0.25"}]}

The table in force comes from the latest effective date, on or before that day, whose latest revision covers the instrument. An upload with groups covers those that it lists, so a date may change just a few. One without groups covers every instrument. A new revision replaces all of its date's groups and instruments.

**Back up data from before there were groups, before running this build on it.** It opens as it is, and its uploads have no groups, but the earlier build then refuses it.

## Routes
Staff send their session's token as a bearer token, and firms send a key.

On `/tables` and the routes under it, `/reports/:date`, `/in-force` and `/keys`, a query name that the route doesn't take gets 400, with that name as its `field`. Names are compared exactly. A blank value gets 400 too, except that a blank `from` is the first page.

| Route | Who | What |
|-|-|-|
| `POST /tables` | staff | Uploads a table and a snapshot |
| `GET /tables` | staff, firms | The history, latest date first. Each upload has `bands`, or else `groups`, each with its `group` and `bands`. It also has its receipt's numbers: each group's `instruments`, and for staff only, the upload's and each group's `orders`, `moved` and `cancelled`. Takes `limit`, and `from` set to the last page's `next` |
| `GET /tables/:date/instruments` | staff, firms | The upload's instruments and their groups, as a sheet with no marks, or 404 if it has no groups. Takes `revision`, and otherwise uses the latest |
| `GET /in-force` | staff, firms | The table that applies to `instrument` (percent-encoded) on the day `on`, which defaults to today in UTC, or 404 if nothing covers it |
| `GET /tables/:date/report` | staff | Every firm's affected orders, for a spreadsheet. Takes `revision`, and `format=plain` for a program, which writes them as a firm's sheet is, with no marks |
| `GET /reports/:date` | firms | The firm's own affected orders, from the latest revision |
| `POST`, `GET /firms/:firm/keys`, `DELETE /firms/:firm/keys/:id` | staff | Issues (`label`), lists and revokes a firm's keys |
| `GET /keys` | staff | Every firm's working keys, by firm code and then oldest first. Each has its `firm`, its `creator`'s id and `creator_removed`, but never its secret |
| `POST /login`, `POST /logout`, `PUT /password` | staff | Logs in (`name`, `password`) or out, or changes a password (`password`, `new_password`) |
| `GET /staff` | staff | Lists staff |
| `POST /staff`, `DELETE /staff/:id` | admin | Adds staff (`name`, `password`), or removes staff or an earlier admin |
| `GET /healthz` | anyone | Says whether it's up |

**An upload that was saved before the history had totals has none of those numbers.** Such data opens as it is, but back it up first, since an earlier build refuses it after the next upload.

**An idempotency key that an earlier build saw still only holds for a day, and for its own sender.** That build's data opens as it is, but back it up first, since that build refuses it once an upload has been saved with a key.

**A key that was issued before `GET /keys` was added is left out of it,** until its firm is issued another. It still works, and is in `GET /firms/:firm/keys`.

## If a password is stolen
If it isn't an admin's, start at step 2, as any admin.

1. Restart with a new `ADMIN_NAME` and `ADMIN_PASSWORD`. The name has to be one that no admin has ever had, and that none of the staff has now. Otherwise nobody is added, and you won't be able to log in with it. The restart removes nobody, so go straight on.
2. Log in, find the stolen account's id in `GET /staff`, and remove it by `DELETE /staff/:id`. Its password and sessions stop working at once.
3. List the staff again, and remove any account that the thief may have added.
4. Find the keys that those accounts issued in `GET /keys`, where they have `creator_removed`. For the older keys that it leaves out, look in each firm's own list. They still work, so give each firm a new key, and revoke the old by `DELETE /firms/:firm/keys/:id`.
5. Look in `GET /tables` for uploads by those accounts, and upload again for any date that's wrong.

## How it's checked
Apart from the one about line endings, the proofs begin once an upload's files have been read into bands, instruments, best prices and orders. Those about a reply stop before it's written as JSON or CSV, except that the proof of privacy covers a firm's sheets. They're about the calls that finish, and take the store and the sign-in library on trust.

**Proved of every table and snapshot:**
- An upload's files only pass their checks if each ends with a line ending. That a cut inside a quoted cell is refused, even just after a line break, is only tested.
- A group's table has just that group's rows, in order. An instrument is only listed once, in a group that has a table.
- Each order is judged by the table of its own instrument's group, or by the one table if there are no groups. "The grid" below is that table's. Every upload is checked for an order that has no table.
- A firm's report has exactly its orders that are off the new grid, in the snapshot's order.
- A proposed price is the next one on the grid, down for a buy and up for a sell, and is within one tick of the original. A proposed buy is below the best ask that was uploaded for its own instrument, and a proposed sell is above the best bid.
- An order is only cancelled if that next price is missing, is over a tick away or would cross, and the reason given is true.
- An upload's `orders` is the number of orders in its snapshot, and its groups add up to its own `orders`, `moved` and `cancelled`. That the other counts are right, and that each order is counted in its own group, is only tested.
- A table is only accepted if it has bands and they're contiguous and ascending. Without groups, every such table passes this check. With groups, that's only tested.
- A refused table's fault is at its first band that's out of place. A gap or an overlap has its exact prices, and an overlap is with the earliest band that it overlaps. A band that doesn't end above its start is named as that, wherever it starts. With groups, which group's fault is named is only tested.

**Proved of saving and fetching:**
- An upload is saved as its date's next revision, with its tables, instruments, totals and reports. It changes nothing that another upload saved.
- After an upload, a firm's report for that date is the new revision's, with just that firm's affected orders, in order (src/guarantees.stet). The staff's sheet is only tested.
- Each upload that the history lists for staff has just the totals that were saved with it, or no numbers if none were. That the receipt has the same totals is only tested.
- A firm's history has no count of orders, moves or cancellations.
- The table that's found to be in force is from the latest date, on or before the day, whose latest revision covers the instrument, and one is found whenever there's such a date.
- After an upload, the table that's in force on its date for each order's instrument is the one that judged the order, and an upload for another date doesn't change that (src/guarantees.stet).

**Proved of privacy** (src/privacy.stet): other firms' orders make no difference to a firm's sheet or its 404, the history, the lists of instruments or the tables in force. That's proved of the four functions that a firm's routes call, and compares accepted uploads with the same tables, instruments, best prices and time of upload. So a firm can still learn:
- Something about the best prices, which are public, though other firms' orders may have set them. They decide whether its own order is moved or cancelled.
- That there's no new revision, when another firm's bad row got one refused.
- Which instruments have orders, if staff list only those.
- Whatever it can tell from how long a reply takes.

**Proved of every route,** including any that's added later:
- An upload is never changed or removed, or saved for a date that's over in UTC. Its instruments, totals and reports are only written along with it, each report under its own firm. These are also checked on every change.
- Each order in a stored report is off the grid of its instrument's table in that upload, and its new price or its reason for cancelling is right for that table. Best prices aren't stored, so the spread is only covered by the proofs above. Reports that were saved before this was proved aren't checked again.
- A stored report can only be opened for staff, or for a key of the firm that owns it.
- An upload is only saved if it has as many orders as its `order_count` says, or at least one if it has no count. This check never refuses the right number.
- An upload with an idempotency key is only saved after its request has found that key unused, and marked it used. Once that mark is saved it stays, which is also checked on every change. That it's saved exactly when the upload is, and so not for one that's refused, is only tested.
- The recorded order of admins never changes, except to add one at the end. No firm is dropped from the list of firms that `GET /keys` uses. These are also checked on every change.
- A route asks for staff, unless it's one of the nine that src/main.stet lists. Who may call those is only tested, as is what takes an admin.

**Proved of removing an admin:** the rule that allows it never lets an admin remove themselves, or two remove each other. That the route follows that rule, with the right order, is only tested.

**Checked on every change:** only staff upload a table.

**Only tested:**
- Reading the form, its count and its files, including each limit, one over it, files that aren't UTF-8, each kind of white space, and each file cut at each byte.
- Wording a refusal, the receipt, the rest of the history and its paging, the lists of instruments, and writing the sheets, including the marks that keep a spreadsheet from altering a cell. Generated uploads go through the whole server and are compared with a plain model (src/plain_model.tests).
- That the routes pass the right date, instrument and caller to the proved functions. A test plays the same scene with and without other firms' orders, and compares every reply that a firm gets.
- Who can remove whom, that it ends their password and sessions, and that an admin is always left. Generated histories of restarts and removals are compared with a plain model.
- That issuing a key records its firm, and that `GET /keys` has just the keys that work, through generated histories and crashes. The compiler checks that no other route issues a key.
- Reading an idempotency key, and what a retry is told. Generated histories of senders, delays, removals and restarts are compared with a plain model.
- Reading a query, and refusing a name that its route doesn't take.
- Opening data from before there were groups, totals or lasting idempotency keys.
- Logging in and out, keys, and uploads that race, arrive across midnight or are cut off by a crash.

Four scripts, which need Python 3, run the built server. test/limits.py tries the limits on rows, firms and bytes. test/largest.py compares the largest upload's sheets with a plain model, and test/largest_groups.py reads back the largest uploads with groups. Each of those uploads takes under three seconds, and runs within 1 GB of memory. test/long_history.py times the history after five snapshots of 500,000 orders. A sheet is built whole in memory, so in 1 GB about eight of the largest can be fetched at once, and more may get 503 or 507.
