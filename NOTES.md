# Notes

## Rules that must always hold
1. The packs for a filled order add up to exactly the quantity requested.
2. They're the fewest that make it, however long that takes to find, and no order is refused for being hard. Ties go to the most of the largest size. With `--stock`, they're the fewest that the remaining stock has, and a tie that's left goes to the next largest size, and so on. Without it, such a tie may go either way.
3. An order is called impossible only when no combination of packs makes it, whatever the stock. It's called short of stock only when some combination makes it, and none from the remaining stock does.
4. The amounts offered for an unfilled order can be filled, and nothing nearer can. With `--stock`, that's from the stock that remains at its turn.
5. If all sizes share a divisor above one, no largest unfillable order is claimed. Otherwise the one that's given can't be filled, and every larger order can.
6. The quantities said to be lost by retiring a size are exactly those that can be filled with it and not without it, whatever the stock.
7. The sizes and orders that are answered are the ones that were typed, all of them. Orders are answered in the order given, those on the command line first.
8. A list of sizes is refused just when it's malformed, repeats a size, or has one outside 1 to 10000000.
9. With `--stock`, each order is served from what the earlier ones left. An unfilled order takes nothing, and no order is repacked to help a later one.
10. No more packs are picked than are held. Each size's pick is the sum over the order lines, and for a listed size, the pick and what's left add up to its count.
11. The `--carry` line, given as the next `--stock`, is just the stock that the pick list leaves. So a size that has run out is listed with 0.

## Other rules
- Without `--stock`, any one order on a few sizes up to 100,000 takes seconds at most, and well under 1 GB.
- Sizes, orders and stock counts are read, and all numbers are printed, as plain digits with no sign or separators. Spaces around them are ignored, and so are blank lines in a file of orders.
- Sizes are compared as numbers, so `6,06` and `--stock 6=1,06=2` each list one twice. A comma at the end of either list is refused.
- One message covers every bad list of sizes. It gives the limit, and says that no size may be listed twice and that sizes take no thousands commas.
- An option that's given twice is refused, so a second `--file` never replaces the first.
- One bad order stops the run before anything is printed.
- A repeated order is answered, and counted as lost, each time.
- An order of 0 is filled with no packs. But 0 is never offered for an unfilled order: one below the smallest pack that's to be had is told that there's nothing below.
- The pick list and the `--carry` line are printed even when there are no orders. They give the smallest size first, and `--show` doesn't shorten them.
- Each retirement is costed alone, in lost quantities only, with all the other sizes kept. Retiring the only size loses every quantity, and none are listed.
