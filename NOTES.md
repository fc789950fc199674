# Notes

## Open questions
- SPEC.md gives no limit on a pack's size. The table of remainders holds amounts up to the square of the largest size, in 64 bits, so sizes above 2,147,483,647 are refused. Awkward sizes run out of memory well below that. Should they be refused at some lower limit, and at which? For now they aren't.
- An order below the square of the largest size can need memory in proportion to the order, for sets with a size near half the largest, among others. `1,5001,10000` needs up to about 620 MB, and `1,50001,100000` with an order of 1,000,099,999 would exhaust most machines. Are packs ever that large? If so, such orders could be refused at a limit, or searched for one at a time, which saves the memory but can take very long with many sizes. For now they're attempted.
- "What retiring each size would cost in lost quantities" is read as the quantities that can be filled today and couldn't be without that size. The extra packs that other orders would need aren't counted as a cost.

## Rules that must always hold
1. The packs for a filled order add up to exactly the quantity requested.
2. An order is called impossible only when no combination of packs makes it.
3. No combination fills an order with fewer packs than the one that's given.
4. The amounts offered for an impossible order can be filled, and nothing nearer can.
5. If all sizes share a divisor above one, no largest unfillable order is claimed.
6. The largest unfillable order can't be filled, and every larger order can.
7. The quantities said to be lost by retiring a size are exactly those that can be filled with it and not without it.
8. Of the combinations with the fewest packs, the one that's given has the most of the largest size.
9. The sizes and orders that are answered are the ones that were typed, all of them. Orders are answered in the order given, those on the command line first.

## Other rules
- Sizes may come in any order, and a repeated size counts once. A comma always separates two sizes, so `1,500` is the sizes 1 and 500.
- Sizes and orders are read, and all numbers are printed, as plain digits with no sign or separators.
- A repeated order is answered, and counted as lost, each time.
- An option that's given twice is refused, so a second `--file` never replaces the first.
- Blank lines and spaces around an order are ignored. One bad order stops the run before anything is printed.
- An order of 0 is filled with no packs. But 0 is never offered for an impossible order: one below the smallest size is told that there's nothing below.
- If several combinations meet rules 3 and 8, any of them may be given.
- Each retirement is costed alone, with all the other sizes kept. Retiring the only size loses every quantity, and none are listed.
