# Reviews

Both reviews' bugs have since been fixed, and the owner has settled all of their questions. Files that are cut in a row, idempotency keys, query names and no-break spaces are now handled as README.md says. The rest stay as the program answered them.

## 2027-01-07, at 936bf35
One small bug, in the wording of a refusal. I found no wrong price, wrong total, lost upload, panic or leak between firms.

### What I tried, on the built server
- 1,500 random uploads (52,586 orders, most with groups) against a separate brute-force model, with restarts. Every sheet, receipt, list of instruments, table in force and page of the history agreed.
- Odd prices, dates, codes, headers, quotes, byte-order marks and query values, and a form cut at each byte.
- Fifteen routes as a stranger, a firm, a wrong key and staff. Repeated idempotency keys, and reused admin names.
- 25 kills and stops during four uploads at once. All 653 acknowledged uploads were kept whole.
- A second server on the same data, and each data file but the spare room cut, altered or removed. The server refused to start, gave a 500 or gave whole sheets.
- 30 uploads of 500,000 orders in 1 GB (about 1 s each), and files of 100 columns, 30 MB cells or 33 million blank lines (under 2 s).
- Data written by the real builds from before groups and before totals, and going back to the latter.

### Bugs
1. **An empty or reversed band is reported as a gap, if it starts above the end of the band before it.** Upload this `table`, whose line 3 has `from` and `to` swapped, with any good snapshot:

       from,to,tick
       0,10,0.01
       20,10,0.05
       20,,0.1

   - **Right answer:** 400 `not_ascending`, `table: the band on line 3 must end above its start`. NOTES.md says of the first band that's out of place, "If it's empty, […] the refusal says that, and names no gap or overlap." With `10,10` on line 3, that's the answer.
   - **What it did:** 400 `gap`, `table: gap from 10.00000000 to 20.00000000, between lines 2 and 3`. It does the same for `20,20`, and within a group. The table is still refused, at the right line, and the claims allow either answer.

### For the owner to decide
Each of these was tried, and could hurt a user.

1. **Should `best_prices` and `table` be checked for a cut, as `orders` is?** README.md names this gap. Each of these got 201 with a true `order_count`, and replaced a good revision. The order is a buy at 10.27, with a tick of 0.05.
   - With the best prices `ABC,10.10,10.20` it's cancelled. With that row cut to `ABC,10.10,` it's moved to 10.25, above the real ask.
   - With the table `0,10,0.01` and `10,,0.05`, and an ask of 11, it's moved. With the last row lost, it's cancelled as `no_price_within_tick`, as anything over a tick above the table would be.
   - With its own price cut to 10.2, it's left off the firm's sheet.
2. **Should `order_count` be required?** Without it, orders can be lost from a file that wasn't cut. Of three orders, the last two had a ditto mark (`"`) in an ignored `note` column. CSV reads that as one cell over two lines, so the upload got 201 with two orders. With a count, it got `wrong_count`.
3. **Should staff be able to withdraw an upload?** One for 2053-04-02, in place of 2035-04-02, stays for good. I corrected it as NOTES.md says, and then uploaded a new table for 2040. `GET /in-force` for 2054 gave the correction's older table. So the wrong date needs another upload after every later change.
4. **May a firm learn from its sheet where the best prices are?** NOTES.md's rule 6 says that it can't tell what others' orders are. But others' orders set the best prices: that same buy is cancelled if the ask is 10.20, and moved if it's 10.30. That's harmless if best prices are public. README.md's privacy proof left this out, and now says it.
5. **Should an idempotency key hold across staff?** NOTES.md says that an upload that repeats one isn't saved. That's so for the same person, even after a restart. A colleague who sent the same upload with the same key got 201, and a new revision.
6. **Should a firm's sheet be safe to open in a spreadsheet?** It has no marks, as NOTES.md says, so an order id of `=1+1` is written as it is, and would run.

### Also noticed
- `GET /staff` calls a field `shut`, where `POST /staff` and `POST /login` call it `disabled`.
- A sell at 10,000,000,000 with a tick of 3 is moved to 10,000,000,002, which is over the limit on an uploaded price.
- In 1 GB, three of four largest uploads at once got 500 `unsure`. Two at once both worked. README.md only gives such a limit for sheets.

## 2027-01-07, a second review, at 9614779
One small bug, in a late retry. I found no wrong price, lost upload, panic or leak between firms. The code hasn't changed since the review above, so its bug and its questions still stand.

### What I tried
On the built server:
- 6,000 `orders` files with random quoting, line endings, blank rows, unnamed columns and cells of several lines. Every order id came back whole, and every refusal named the right line.
- Forms as other clients write them, prices with exponents, and instruments with control characters, through the sheets and `GET /in-force`.
- Odd staff names, passwords and labels, firm codes that differ by case or length, and 15,000 keys. Sixty races of a login, a new password, a new key and an upload, half of them with a removal. No ended session still worked.
- 5,000 firms fetching, 500 at a time, during uploads of 500,000 orders. A firm that stops reading its downloads, a client that hangs up, and an upload that takes 150 s to arrive.
- A history of 1,843 uploads, until memory was full, and a restart on it.
- A data folder that's linked, copied or removed while in use, and data from the real build before `GET /keys`.

In scenario tests that I didn't commit: a full disk, a clock set back two days or on ten years, and retries a day later.

### Bugs
1. **An upload that's retried after a day is saved again, and replaces a correction.** As one person, with the default `Sent` of src/main.tests:
   1. Upload with `idempotency-key: nightly-1`. That's revision 1.
   2. Correct it, with no key and the one band `0,,1`. That's revision 2.
   3. Send the first request again, 25 hours later (`wait(25h)` in a scene).

   - **Right answer:** 409 `already_done`, as it is after 23 hours. NOTES.md says, with no time limit, "An upload that repeats an `idempotency-key` isn't saved". A job that lost its reply on Friday and retries on Monday would rely on that.
   - **What it did:** 201, as revision 3. The firm's sheet went back to the old table, so its buy at 10.12 is moved to 10.1 and not 10. If a day is meant to be the limit, neither README.md nor NOTES.md says so.

### For the owner to decide
Each of these was tried, and could hurt a user.

1. **Should an unknown name in a query be refused, as an unknown part of the form is?** Each of these succeeded, with no warning.
   - `GET /in-force?instrument=ABC&date=2035-04-02`, with `date` for `on`, gave today's table.
   - `POST /tables?order_count=7` saved a snapshot of two orders.
   - `GET /tables/2035-04-02/report?rev=1` gave the latest revision. So did a blank `revision`, though a blank `format` or `on` gets 400.
2. **Should an upload be able to say which revision it replaces?** Revisions are numbered as they're saved. I sent 500,000 orders, and 0.4 s later a small correction for the same date. The correction became revision 1, and the older snapshot superseded it. Both got 201. On a slow line, that window is as long as the upload takes.
3. **Should the history identify an uploader by more than a name?** I removed `bob`, added another `bob` and uploaded as him. Both men's uploads have `"uploaded_by":"bob"`. A thief with an admin's password can do that, and step 5 of "If a password is stolen" then can't tell which uploads are the thief's.
4. **Should staff be able to list every firm that has a key?** README.md names this gap. A key from the build before `GET /keys` still fetched its firm's sheet after its issuer was removed, while `GET /keys` was empty. It can only be found by knowing the firm's code.
5. **Should a no-break space around a cell be dropped?** Text that's pasted from a web page can have one. With one after `XYZ` in `instruments`, and no orders in XYZ, the upload got 201. `GET /in-force` for `XYZ` then gave an earlier date's table.
6. **Should README.md say that the history has to fit in memory?** In 1 GB, uploads of 1,000 groups with the longest names got 507 after 1,842 of them. So did a small upload and a new key, and no upload can be removed to make room. In a like test in 256 MB, sheets, logins and removals still worked, and a restart with more memory cured it.

### Also noticed
- Step 1 of "If a password is stolen" leaves out two ways to get no new admin. One is a short or common `ADMIN_PASSWORD`. The other is a name that an earlier restart tried while one of the staff had it, even if they've since been removed. The server starts anyway, and warns in its log.
- `GET /healthz` says `ok` while uploads are refused for full memory, a full disk or a missing data folder.
- A firm can have 100 keys, and a session lasts 30 days. Neither README.md nor NOTES.md gives those limits.
- A price of `1027e-2` is read as 10.27, but `1.027E+01` is refused, with "must be a number with at most 8 decimal places".
