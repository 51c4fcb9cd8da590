# Notes

## Open questions for the owner
None.

## Rules that must always hold
1. My order is reported exactly when its price is off the new grid.
2. A price that's proposed to me is on the new grid, within one tick of mine, and lower if I buy or higher if I sell.
3. My buy is never moved to or above the best ask, nor my sell to or below the best bid.
4. My order is only cancelled if the next grid price on its side breaks rule 2 or 3, or there is none.
5. A table whose bands aren't contiguous and ascending is never stored, and the refusal names its first gap or overlap.
6. No other firm sees my orders, or can tell from its sheet, the history, a list of instruments or the table in force what they are, and only operations staff upload a table. Best prices are public, so a sheet may hint at them.
7. An upload's tables, instruments, reports and totals are saved together or not at all, and are never changed or lost afterward.
8. Once someone is removed, neither their password nor any of their sessions works, and no removal leaves us without an admin.
9. An upload that gives a count is only saved if it has exactly that many orders.
10. Every key that's been issued since `GET /keys` was added is in that list for as long as it works.
11. My order is judged by the table of its own instrument's group, and by no other.
12. For each of my orders in a date's latest revision, the table that's in force for its instrument on that date is the one that judged it.
13. The numbers that the history gives for an upload are the ones in its receipt, whatever is uploaded afterward, and across restarts.
14. An upload's groups add up to its own `orders`, `moved` and `cancelled`.
15. A file that's cut in the middle of a row is never saved.
16. An idempotency key saves one upload at most. Uses from before the service kept these keys for good don't count.

## Other rules
- An order goes to the next grid price on its side, or is cancelled. It never skips one to stay clear of the spread, even where a finer band next door has another price within one of its own ticks.
- An order that has no grid price within one tick, such as a buy below the whole table, is cancelled with a reason of its own.
- Prices are positive, so a buy is cancelled sooner than moved to zero.
- An upload with groups covers just the instruments that it lists, and has no default group. One without groups covers every instrument, even those that an earlier date put in a group.
- The table in force comes from the latest effective date, on or before the day, whose latest revision covers the instrument. A new revision replaces all of its date's groups and instruments, so an instrument that it drops goes back to an earlier date's table.
- `GET /in-force` takes the instrument exactly as it's sent, spaces included.
- An unknown name in a query is reported ahead of any other fault in the query or in an upload's parts, but after a 401. If there are several, the first is named. One that's empty, as in `?=1`, gets 400 with no `field`. The routes that README.md doesn't list for this ignore their queries.
- Dates are in UTC. An upload is refused once its effective date is over, so past tables can't be loaded.
- "One tick" is the tick of the band that holds the order's price, or of the nearest band if it's outside the table. A move of exactly one tick is allowed.
- Bands are judged in the order that they're listed, and the first that's out of place is named. If it's empty or reversed, or is wholly below all those before it, the refusal says that, and names no gap or overlap.
- Each group's bands are judged in that way, even if no instrument uses the group. Of the groups with a band out of place, the one whose band is on the earliest line is named. A gap or an overlap counts as being on the later of its two lines.
- A last band's `to` isn't on the grid.
- Best prices are taken as uploaded, and aren't compared with the orders. They may be locked or crossed, as in an auction. An order that's on the grid is left alone even then. If the ask is blank or out of date, a buy can be moved onto a sell in the same snapshot that it already crossed.
- One bad row refuses the whole upload. So does an order whose instrument has no row of best prices, an instrument with two such rows, or an order id that a firm has twice in one instrument.
- The files are checked in the order `table`, `instruments`, `best_prices`, `orders`. So a fault in `table` is reported ahead of an `instruments` that's missing or unwanted. An order whose instrument is in neither `instruments` nor `best_prices` is refused for the first.
- A file that ends in white space after its last line ending gets `cut_short` too. One that ends between a CR and its LF is refused for that CR.
- A column or a part of the form that's given twice refuses the upload too. A browser's file input that was left empty counts as not sent, whatever its name.
- An `order_count` may have leading zeros. One that's sent as a file, or is 2^63 or more, is refused as malformed.
- An unknown part of the form is reported first. A fault in a file, which includes `cut_short`, and then a date that's over, are reported ahead of `wrong_count` and `no_orders`.
- An upload's date and session are judged when it's saved, so one that's still arriving at midnight, or when its session ends, is refused.
- Column names may be in any order and case, and other columns are ignored. Unicode white space, such as a no-break space, is dropped around a cell or a column name before anything is compared, both inside its quotes and outside them. White space inside a cell stays, and a row with nothing else is skipped as blank. A CR that's outside quotes and isn't followed by an LF is refused.
- An upload that was saved when only spaces and tabs were dropped keeps any other white space in its names.
- Firm codes, group names, instruments and order ids are compared exactly, case included. A firm's code or a group's name has 1 to 64 letters, digits, hyphens or underscores, and the other two have 1 to 200 bytes.
- Firms aren't registered. A firm with no affected orders gets a sheet with just its header, and a date with no upload gets 404. An upload's receipt lists the affected firms that have no key, which is how a misspelled code shows.
- A report can still be fetched after its effective date. Its file name has the date and the revision.
- Revisions are numbered as they're saved, so a large upload supersedes a small one that was sent after it but saved first.
- The history names an uploader only by their name, which can be given to someone else once they're removed.
- The history has to fit in memory. Once that's full, uploads get 507 until the service is restarted with more.
- An upload can't be withdrawn. For one with the wrong date, upload the tables and instruments that should apply then, with no orders and an `order_count` of 0. That revision is in force like any other, so a table without groups would replace every group's.
- The staff's sheet has a byte-order mark, and a ' before any cell that a spreadsheet would run or alter. So a code with a digit gets one, unless it's a short whole number, and if any price is over 11 characters, the sheet's prices are marked in the same way. A firm's sheet has no marks of either kind, nor has the staff's with `format=plain`. Any other `format`, even a blank one, gets 400.
- An upload whose `idempotency-key` has already saved one gets 409 `already_done`, even if its date or its files differ. A fault in its form or its files is reported ahead of that, and `date_passed`, `wrong_count` and `no_orders` come after it. Keys are compared exactly.
- On other routes, an idempotency key lasts a day, and only for its own sender. For that day, an upload that they send with it gets 409, which may be `key_reused`.
- A key is shown once, and works until it's revoked, even if whoever issued it is removed. Ten minutes after logging in, issuing one needs the `password` too.
- Firm codes and instruments are ordered by their bytes, so `B` comes before `a`.
- A page of the history may have fewer tables than its `limit`, if they're large. Only a `next` of null ends it.
- Logging out ends only that session.
- Admins come from the settings `ADMIN_NAME` and `ADMIN_PASSWORD`, which are only used the first time that the name is seen, whatever its case. So a restart doesn't change an admin's password or bring back one who was removed, and it removes nobody.
- An admin can remove any admin who was added before them. Removing themselves or a later one gets 403. Admins from before that order was recorded come first, in the order of the clock when each was added.
- Only staff see who uploaded a table, and its or its groups' `orders`, `moved` and `cancelled`. Firms do see each group's `instruments`, which they could count from the list.
