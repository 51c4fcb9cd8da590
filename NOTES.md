# Notes

## Open questions for the owner
- **Where does a band's grid start?** Ticks are counted from the band's `from`. That's the same as "a multiple of the tick" whenever `from` is one. If it isn't, the two differ: from 0.015 by 0.01 gives 0.025, and not 0.02.
- **May an order skip a grid price to stay clear of the spread?** No. It goes to the next grid price, or is cancelled, even where a finer band next door has another price within one of its own ticks.
- **What about an order that has no grid price within one tick,** such as a buy below the whole table? The spec only cancels for crossing, but no proposal could meet its rules, so it's cancelled too, with a reason of its own.
- **Can a price be zero or negative?** Taken as no. A buy is cancelled sooner than moved to zero.
- **Is there one table for the whole venue?** Taken as yes: an upload's table applies to every instrument in its snapshot.
- **When does a date begin?** The spec gives no time zone or hour. An upload is refused once its effective date is over in UTC, so past tables can't be loaded.

## Rules that must always hold
1. My order is reported exactly when its price is off the new grid.
2. A price that's proposed to me is on the new grid, within one tick of mine, and lower if I buy or higher if I sell.
3. My buy is never moved to or above the best ask, nor my sell to or below the best bid.
4. My order is only cancelled if the next grid price on its side breaks rule 2 or 3, or there is none.
5. A table whose bands aren't contiguous and ascending is never stored, and the refusal names its first gap or overlap.
6. No other firm sees my orders, and only operations staff upload a table.
7. An upload is saved whole or not at all, and is never changed or lost afterward.
