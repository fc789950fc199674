# Notes

## Open questions
None.

## Rules that must always hold
1. The packs for a filled order add up to exactly the quantity requested.
2. An order is called impossible only when no combination of packs makes it, whatever the stock. It's called short of stock only when some combination makes it, and none from the remaining stock does.
3. No combination fills an order with fewer packs than the one that's given. With `--stock`, that's no combination from the remaining stock.
4. The amounts offered for an unfilled order can be filled, and nothing nearer can. With `--stock`, that's from the stock that remains at its turn.
5. If all sizes share a divisor above one, no largest unfillable order is claimed.
6. The largest unfillable order can't be filled, and every larger order can.
7. The quantities said to be lost by retiring a size are exactly those that can be filled with it and not without it.
8. Of the combinations with the fewest packs, the one that's given has the most of the largest size. With `--stock`, it then has the most of the next largest, and so on.
9. The sizes and orders that are answered are the ones that were typed, all of them. Orders are answered in the order given, those on the command line first.
10. With `--stock`, each order is served from what the earlier ones left. An unfilled order takes nothing, and no order is repacked to help a later one.
11. No more packs are picked than are held. Each size's pick is the sum over the order lines, and for a listed size, the pick and what's left add up to its count.
12. Stock changes neither the two opening lines nor the retirement sections.
13. Each count on the `--carry` line is the one that the pick list leaves for that size. Given as the next `--stock`, the line's list is just the stock that was left, so a size that has run out is listed with 0.
14. `--carry` adds that one line, and changes nothing else in the report.
15. A list of sizes is refused just when it's malformed, repeats a size, or has one outside 1 to 10000000. Sizes are compared as numbers, so `6,06` repeats one.
16. Speed costs no exactness. However long a search takes, it never settles for more packs or a further amount, and no order is refused.

## Other rules
- Without `--stock`, any one order on a few sizes up to 100,000 takes seconds at most, and well under 1 GB.
- One message covers every bad list of sizes. It gives the limit, and says that no size may be listed twice and that sizes take no thousands commas.
- Sizes, orders and stock counts are read, and all numbers are printed, as plain digits with no sign or separators.
- Spaces around a size or a count in `--stock` are ignored. Its sizes are compared as numbers, so `6=1,06=2` lists one twice. A comma at its end is a malformed entry.
- A repeated order is answered, and counted as lost, each time.
- An option that's given twice is refused, so a second `--file` never replaces the first.
- Blank lines and spaces around an order are ignored. One bad order stops the run before anything is printed.
- An order of 0 is filled with no packs. But 0 is never offered for an unfilled order: one below the smallest pack that's to be had is told that there's nothing below.
- Without `--stock`, if several combinations meet rules 3 and 8, any of them may be given.
- Each retirement is costed alone, in lost quantities only, with all the other sizes kept. Retiring the only size loses every quantity, and none are listed.
