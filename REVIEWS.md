# Reviews

## 2027-01-07, at 936bf35
One small bug, in the wording of a refusal. I found no wrong price, wrong total, lost upload, panic or leak between firms.

### What I tried, on the built server
- 1,500 random uploads (52,586 orders, most with groups) against a separate brute-force model, with restarts. Every sheet, receipt, list of instruments, table in force and page of the history agreed.
- Odd prices, dates, codes, headers, quotes, byte-order marks and query values, and a form cut at each byte.
- Fifteen routes as a stranger, a firm, a wrong key and staff. Repeated idempotency keys, and reused admin names.
- 25 kills and stops during four uploads at once. All 653 acknowledged uploads were kept whole.
- A second server on the same data, and each data file but the spare room cut, altered or removed. The server refused to start, gave a 500 or gave whole sheets.
- 30 uploads of 500,000 orders in 1 GB (about 1 s each), and files of 100 columns, 30 MB cells or 33 million blank lines (under 2 s).
- Data written by the real builds from before groups and before totals, and going back to the latter.

### Bugs
1. **An empty or reversed band is reported as a gap, if it starts above the end of the band before it.** Upload this `table`, whose line 3 has `from` and `to` swapped, with any good snapshot:

       from,to,tick
       0,10,0.01
       20,10,0.05
       20,,0.1

   - **Right answer:** 400 `not_ascending`, `table: the band on line 3 must end above its start`. NOTES.md says of the first band that's out of place, "If it's empty, […] the refusal says that, and names no gap or overlap." With `10,10` on line 3, that's the answer.
   - **What it did:** 400 `gap`, `table: gap from 10.00000000 to 20.00000000, between lines 2 and 3`. It does the same for `20,20`, and within a group. The table is still refused, at the right line, and the claims allow either answer.

### For the owner to decide
Each of these was tried, and could hurt a user.

1. **Should `best_prices` and `table` be checked for a cut, as `orders` is?** README.md names this gap. Each of these got 201 with a true `order_count`, and replaced a good revision. The order is a buy at 10.27, with a tick of 0.05.
   - With the best prices `ABC,10.10,10.20` it's cancelled. With that row cut to `ABC,10.10,` it's moved to 10.25, above the real ask.
   - With the table `0,10,0.01` and `10,,0.05`, and an ask of 11, it's moved. With the last row lost, it's cancelled as `no_price_within_tick`, as anything over a tick above the table would be.
   - With its own price cut to 10.2, it's left off the firm's sheet.
2. **Should `order_count` be required?** Without it, orders can be lost from a file that wasn't cut. Of three orders, the last two had a ditto mark (`"`) in an ignored `note` column. CSV reads that as one cell over two lines, so the upload got 201 with two orders. With a count, it got `wrong_count`.
3. **Should staff be able to withdraw an upload?** One for 2053-04-02, in place of 2035-04-02, stays for good. I corrected it as NOTES.md says, and then uploaded a new table for 2040. `GET /in-force` for 2054 gave the correction's older table. So the wrong date needs another upload after every later change.
4. **May a firm learn from its sheet where the best prices are?** NOTES.md's rule 6 says that it can't tell what others' orders are. But others' orders set the best prices: that same buy is cancelled if the ask is 10.20, and moved if it's 10.30. That's harmless if best prices are public. README.md's privacy proof left this out, and now says it.
5. **Should an idempotency key hold across staff?** NOTES.md says that an upload that repeats one isn't saved. That's so for the same person, even after a restart. A colleague who sent the same upload with the same key got 201, and a new revision.
6. **Should a firm's sheet be safe to open in a spreadsheet?** It has no marks, as NOTES.md says, so an order id of `=1+1` is written as it is, and would run.

### Also noticed
- `GET /staff` calls a field `shut`, where `POST /staff` and `POST /login` call it `disabled`.
- A sell at 10,000,000,000 with a tick of 3 is moved to 10,000,000,002, which is over the limit on an uploaded price.
- In 1 GB, three of four largest uploads at once got 500 `unsure`. Two at once both worked. README.md only gives such a limit for sheets.
