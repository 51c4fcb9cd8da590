# Notes

## Rules that must always hold
1. My order is reported exactly when its price is off the new grid.
2. A price that's proposed to me is on the new grid, within one tick of mine, and lower if I buy or higher if I sell.
3. My buy is never moved to or above the best ask, nor my sell to or below the best bid.
4. My order is only cancelled if the next grid price on its side breaks rule 2 or 3, or there is none.
5. A table whose bands aren't contiguous and ascending is never stored, and the refusal names its first gap or overlap.
6. No other firm sees my orders, or can tell from its sheet, the history, a list of instruments or the table in force what they are, and only operations staff upload a table. Best prices are public, so a sheet may hint at them.
7. An upload's tables, instruments, reports and totals are saved together or not at all, and are never changed or lost afterward.
8. Once someone is removed, neither their password nor any of their sessions works, and no removal leaves us without an admin.
9. An upload that gives a count is only saved if it has exactly that many orders.
10. Every key that's been issued since `GET /keys` was added is in that list for as long as it works.
11. My order is judged by the table of its own instrument's group, and by no other.
12. For each of my orders in a date's latest revision, the table that's in force for its instrument on that date is the one that judged it.
13. The numbers that the history gives for an upload are the ones in its receipt, whatever is uploaded afterward, and across restarts.
14. An upload's groups add up to its own `orders`, `moved` and `cancelled`.
15. A file that's cut in the middle of a row is never saved.
16. An idempotency key saves one upload at most. Uses from before the service kept these keys for good don't count.

## Other rules
These are the ones that neither SPEC.md nor README.md gives.

### Moving an order
- An order goes to the next grid price on its side, or is cancelled. It never skips one to stay clear of the spread, even where a finer band next door has another price within one of its own ticks.
- "One tick" is the tick of the band that holds the order's price, or of the nearest band if it's outside the table. A move of exactly one tick is allowed. An order with no grid price that near, such as a buy below the whole table, is cancelled as `no_price_within_tick`. Zero isn't a price, so a buy is never moved there.
- Best prices are taken as uploaded, and aren't compared with the orders. They may be locked or crossed, as in an auction. An order that's on the grid is left alone even then. If the ask is blank or out of date, a buy can be moved onto a sell in the same snapshot that it already crossed.

### Reading an upload
- A part of the form with an unknown name gets 400, and a form that's too large gets 413. `instruments` is sent exactly when `table` has a `group` column, and needs at least one row. A group's rows may be mixed with other groups'.
- One bad row refuses the whole upload. So does an order whose instrument has no row of best prices, an instrument with two such rows, an order id that a firm has twice in one instrument, or a column or a part of the form that's given twice.
- A browser's file input that was left empty counts as not sent, whatever its name.
- An `order_count` leaves out the header and blank rows, and is 0 for a snapshot that's meant to be empty. It's in digits alone, and may have leading zeros. One that's sent as a file, or is 2^63 or more, is refused as malformed.
- Column names may be in any order and case, and other columns are ignored.
- Unicode white space, such as a no-break space, is dropped around a cell or a column name before anything is compared, both inside its quotes and outside them. White space inside a cell stays, and a row with nothing else is skipped as blank. But a file that ends in white space after its last line ending gets `cut_short`.
- A CR that's outside quotes and isn't followed by an LF is refused for that, even if the file was cut just after it.
- A firm's code or a group's name has 1 to 64 letters, digits, hyphens or underscores, and an instrument or an order id has 1 to 200 bytes. These and idempotency keys are compared exactly, case included, and `GET /in-force` doesn't even drop spaces from its instrument. Firm codes and instruments are ordered by their bytes, so `B` comes before `a`.
- A cut just between two rows goes unseen:
  - in `orders`, if there's no `order_count` and at least one order is left.
  - in `table`, unless it loses every band, or every band of a group that `instruments` names. A table that loses its last bands just ends lower.
  - in `instruments`, if a row is left and no order is in an instrument that was lost. Those instruments keep an earlier date's table, if they have one.
  - in `best_prices`, if no order is in an instrument that was lost, so that no report changes.

### Queries
- On `/tables` and the routes under it, `/reports/:date`, `/in-force` and `/keys`, a name that the route doesn't take gets 400, with that name as its `field`, or no `field` if it's empty, as in `?=1`. Names are compared exactly. A blank value gets 400 too, except in `from`. The other routes ignore their queries.
- A page of the history has up to `limit` uploads, which is 1 to 100 and defaults to 20. It may have fewer if they're large, so only a `next` of null ends the history. A `from` that isn't a page's `next` gives the first page.

### Which refusal comes first
A request with several faults is refused for the first of these. Those after the second are an upload's.
1. The caller isn't signed in (401).
2. The query has an unknown name. If it has several, the first is named, ahead of any other fault in the query.
3. The form has an unknown part.
4. The `effective_date` is missing or malformed.
5. A file has a fault, in the order `table`, `instruments`, `best_prices`, `orders`. An `instruments` that's missing or unwanted counts as that file's fault, and each file's `cut_short`, which has that file as its `field`, comes after its other faults.
   - Each group's bands are judged in the order that they're listed, even if no instrument uses the group. The band that's out of place on the earliest line is named, and a gap or an overlap counts as being on the later of its two lines. If the band is empty or reversed, or is wholly below all those before it, the refusal says that, and names no gap or overlap.
   - An order whose instrument is in neither `instruments` nor `best_prices` is refused for the first.
6. The `order_count` is malformed.
7. The idempotency key has saved an upload (`already_done`).
8. The date is over (`date_passed`).
9. The number of orders is wrong (`wrong_count` or `no_orders`).

### Saving an upload
- Dates are in UTC. An upload is refused once its effective date is over, so past tables can't be loaded.
- An upload's date and session are judged, and its revision is numbered, when it's saved. So one that's still arriving at midnight, or when its session ends, is refused. A large upload supersedes a small one that was sent after it but saved first.
- On other routes, an idempotency key lasts a day, and only for its own sender. For that day, an upload that they send with it gets 409, which may be `key_reused`.

### Sheets and the history
- Firms aren't registered. A firm with no affected orders gets a sheet with just its header, and a date with no upload gets 404. A misspelled code shows in the receipt's `firms_without_keys`, which lists the affected firms that have no working key.
- A report can still be fetched after its effective date. Its file name has the date and the revision.
- The staff's sheet has a byte-order mark, and a ' before any cell that a spreadsheet would run or alter. So a code with a digit gets one, unless it's a short whole number, and if any price is over 11 characters, the sheet's prices are marked in the same way. A firm's sheet and a list of instruments have no marks of either kind, nor has the staff's sheet with `format=plain`. Any other `format` gets 400.
- In the history, only staff see who uploaded a table, and its or its groups' `orders`, `moved` and `cancelled`. Firms do see each group's `instruments`, which they could count from the list. An uploader is given only by their name, which can go to someone else once they're removed.

### Staff and keys
- A key is shown once, and works until it's revoked, even if whoever issued it is removed. Ten minutes after logging in, issuing one needs the `password` too.
- `GET /keys` is ordered by firm code, and then oldest first. Each key has its `firm`, its `creator`'s id and `creator_removed`, but never its secret.
- Logging out ends only that session.
- Admins only come from the settings `ADMIN_NAME` and `ADMIN_PASSWORD`. A name is only used once, whatever its case, so a restart doesn't change an admin's password or bring back one who was removed.
- An admin gets 403 for removing themselves, or an admin who was added after them.
