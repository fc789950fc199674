# packs

Makes exact order quantities from fixed pack sizes, with the fewest packs, however large the order. It offers the nearest amounts for an impossible order, finds the largest order that can't be filled, and shows which quantities would be lost by retiring each size. Given the stock on the shelf, it fills the orders from that, and adds up the picking.

Build it with `stet release -o out/packs`.

    $ out/packs 6,9,20 44 43 1000000000000000000001 --show 6
    Pack sizes: 6, 9, 20
    The largest unfillable order is 43. In all, 22 quantities can't be filled.

    Order 44: 1 x 20 + 2 x 9 + 1 x 6 (4 packs)
    Order 43: impossible, nearest are 42 and 44
    Order 1000000000000000000001: 49999999999999999999 x 20 + 1 x 9 + 2 x 6 (50000000000000000002 packs)

    Retiring 6 loses 54 quantities: 6, 12, 15, 21, 24, 26, ...
      The largest unfillable order would be 151.
      It would lose 1 of the orders above: 44

    Retiring 9 loses infinitely many quantities: 9, 15, 21, 27, 29, 33, ...
      Every remaining size is a multiple of 2.
      It would lose 1 of the orders above: 1000000000000000000001

    Retiring 20 loses infinitely many quantities: 20, 26, 29, 32, 35, 38, ...
      Every remaining size is a multiple of 3.
      It would lose 2 of the orders above: 44, 1000000000000000000001

## Usage

    packs SIZES [ORDER...] [--file FILE] [--stock LIST [--carry]] [--show N]

- `SIZES` are whole numbers from 1 to 10000000, with commas between them, in any order. A size that's listed twice is refused. Sizes take no thousands commas, and one is only noticed if it makes a repeat or a 0: `250,500,1,500` is refused, but `250,1,500` is still three sizes.
- An `ORDER` is a whole number with any number of digits.
- `--file` reads more orders, one on each line. `-` is standard input, as in `seq 40 45 | out/packs 6,9,20 --file -`.
- `--stock` says how many packs of each size are held, as in `6=4,20=2`. A count is from 0 to 1000000000, and a size that isn't listed is unlimited. Each size has to be on sale, and listed at most once.
- `--carry` ends the pick list with what's left, as the `--stock` to paste into the next run. It's refused without `--stock`.
- `--show` sets how many lost quantities and lost orders are listed for each size. The default is 10.

It exits with 0 once it has printed the report, even if some orders aren't filled, with 2 for bad input, with 3 if the report couldn't be written, with 141 if its reader stops early, as `head` does, and with 102 if it's refused memory.

## Filling from stock

    $ out/packs 6,9,20 44 40 43 18 60 --stock 6=4,9=3,20=2
    ...
    Order 44: 1 x 20 + 2 x 9 + 1 x 6 (4 packs)
    Order 40: short of stock, nearest are 38 and 41
    Order 43: impossible, nearest are 41 and 47
    Order 18: 3 x 6 (3 packs)
    Order 60: short of stock, nearest is 29 (nothing above)

    Orders filled: 2 of 5
    Size 6: pick 4, leaving 0
    Size 9: pick 2, leaving 1
    Size 20: pick 1, leaving 1
    ...

Orders are served in the order given, each from what the earlier ones left. Each gets the fewest packs that the remaining stock allows, and of those, the most of the largest size, then of the next largest, and so on. An order that isn't filled takes nothing, and is offered the nearest amounts that the remaining stock makes. It's `short of stock` if more packs would fill it, and otherwise `impossible`. The two opening lines and the retirement sections don't depend on the stock.

## Carrying the stock to the next run

    $ out/packs 6,9,20 44 43 40 --stock 6=4,20=3 --carry
    ...
    Orders filled: 2 of 3
    Size 6: pick 1, leaving 3
    Size 9: pick 2
    Size 20: pick 3, leaving 0
    Carry over: --stock 6=3,20=0
    ...

The line gives each size that `--stock` listed, smallest first, with the number left after all the orders. A size that has run out is there with 0, since the next run would take it as unlimited if it were left out. An unlimited size isn't listed. The line is printed even when there are no orders, and `--show` doesn't shorten it.

## Time and memory

It builds tables with a row for each remainder by the largest size, after dividing out the sizes' common divisor: two for the orders, and one for each size that might be retired. Sizes in the thousands are usually instant. Five awkward sizes up to a million took 2 s and 300 MB, and up to ten million, 17 s and 3 GB. A thousand sizes from 1000 to 2000 took half a minute. Two million orders for small sizes took 3 s. The whole report is held in memory before it's printed.

An order that's at least the square of the largest size needs no larger a table than a tiny one. Below that, some sets need a table that grows with the order, such as those with one size near half the largest. It may grow by about 12 MB for each such order, and 700 MB in all, and an order that's still beyond it is searched for. So one order of any size, on up to eight sizes up to 100,000, took at worst 2 s and 100 MB in 1,000 drawn to be hard.

With `--stock`, each order is searched for. A busy day, of 1,000 orders up to 100,000 on five sizes up to 1,000, usually takes under a tenth of a second. Two million orders for small sizes took 4 s and 400 MB.

A search that's taking long is dropped for a table of the amounts near the order. That table's cost grows with the number of sizes, their sum and the order's number of digits, whatever the stock. The hard shelves are those with close sizes, and those whose plentiful sizes share a divisor that only a scarce one breaks. These are the worst times that were seen on drawn shelves of both kinds, most of which were far quicker:

| Shelf | Orders | Worst seen |
|-|-|-|
| 40 sizes up to 1,000, one of them scarce | 1 | 0.2 s |
| 13 sizes up to 1,000, one of them scarce | 100 | 1 s |
| 5 sizes up to 100,000, one of them scarce | 1 | 1 s |
| 10 close sizes near 10,000 | 1 | 2 s |
| 6 close sizes near 10,000 | 100 | 2 s |

Such shelves are still slow when the sizes are larger or more, or when a day has many hard orders on large sizes:

| Shelf | Orders | Worst seen |
|-|-|-|
| 5 to 10 sizes up to 100,000, close or with a scarce one | 30 to 100 | 7 to 20 s, and sometimes more |
| 10 close sizes near 100,000, or 20 up to it with a scarce one | 1 | 8 s |
| 30 close sizes near 10,000 | 1 | 17 s |
| 5 or 6 sizes up to a million, close or with a scarce one | 1 | 14 s and 800 MB |
| 5 sizes up to ten million, one of them scarce | 1 | a minute and 9 GB |

Without `--stock`, one hard order on five sizes up to a million took 9 s and 500 MB.

## What's proved

The proofs run from the text of the sizes, the stock and the orders to the bytes that are printed. They hold for all sizes and for orders of any size. They don't promise that a run finishes: some are slow or run out of memory, as "Time and memory" says.

**The input**
- The report's sizes are the ones that were typed, each once and smallest first, and no others.
- Its orders are the ones that were typed, all of them and in their order: those on the command line, and then each line of the file that isn't blank, to the end of the file. No other file is read.
- Each size that `--stock` lists has the count that was typed, and every other size is unlimited.
- Once the options have been recognized, input is refused only in these cases, and always in them. It then exits with 2 and prints no report.
  - A size, a count or an order isn't a whole number in its range.
  - A size is listed twice, as in `6,06`.
  - The stock list is malformed, names a size twice, or names one that isn't on sale.
  - `--carry` comes without `--stock`, or twice. Spotting the second one is only tested.
  - The file can't be read. A long line is never the reason.
- All other input gets its report, unless the output can't be written.

**The answers without `--stock`**
- The packs for a filled order are of the sizes on sale, and add up to exactly the quantity requested. No combination has fewer packs. Ties go to the most of the largest size.
- An order is called impossible exactly when no combination makes it. The amounts offered below and above it can be filled, and nothing between them can.

**The answers with `--stock`**
- Each order is answered from the stock, less what the orders before it took. An unfilled order takes nothing.
- The packs for a filled order are in that stock, and add up to exactly its quantity. That stock has no way to make it with fewer packs. Ties go to the most of the largest size, then of the next largest, and so on.
- An order goes unfilled just when that stock can't make it. It's then called impossible if no combination of the sizes makes it, and otherwise short of stock. The amounts offered can be made from that stock, and nothing nearer can. "Nothing below", "nothing above" and "nothing is left" are said just when they're true, not counting an amount of 0.
- The count of filled orders is right. Each size's pick is the sum over the order lines, and no more than is held. For a listed size, the pick and what's left add up to its count.
- The "Carry over" line is printed just when `--carry` is given, straight after the line for the largest size. It has each listed size, smallest first, with the count that the pick list leaves, and no other size.
- Given as `--stock` with the same sizes, that line's list is accepted, and is read as exactly the stock that was left. A size that has run out stays at 0, and an unlimited one stays unlimited.

**The range, whatever the stock**
- If all sizes share a divisor above one, no largest unfillable order is claimed, and the divisor that's named is the greatest. Otherwise the order that's given can't be filled, every larger order can, and the count of unfillable quantities is right. "Every order can be filled" is only said when it's true.
- For each retired size, the count of lost quantities is right, "infinitely many" included. Those that are listed are the smallest, with none skipped, and as many as `--show` allows. The lost orders and the new largest unfillable order are right too.

**The report**
- What's printed is those answers and nothing else, with a line for each order, a pick list if there's stock, and a section for each size, in turn. Each number is the one that its sentence speaks of, including the total in "(4 packs)". A list ends in "..." just when it leaves something out.

Start from the claims on `main` in src/main.stet. They use `is_true_report` in src/wording.stet, which gives the report's text and rests on `is_answer` in src/orders.stet, `is_day` in src/picking.stet, `are_gaps_of` in src/gaps.stet and `is_cost` in src/retirement.stet. Those are in the terms that src/combinations.stet and src/ways.stet define. That the carried list reads back is `stock_reads_back` in src/stock.stet.

## What's only tested, or checked at run time

- The proofs start once Stet's library has split the command line into options, and the file into lines. That splitting is only tested, including unknown or repeated options, line endings and a byte order mark. A command line that the library refuses is proved to exit with 2. The help and the error messages are only tested.
- The report is proved to use the sentences in src/wording.stet. That those are the right words is only tested, against reports that are written separately.
- The answers are proved right with and without `--carry`. That the two reports are the same byte for byte, but for that line, is only tested. So is that two runs joined by the line serve their orders as one run would.
- That the program finishes, and doesn't run out of memory, is only tested. src/main.tests compares whole reports with a slow model's, for drawn sizes up to 24. test/large.py reads back the built program's reports, retirements included, for fixed and drawn sets of large sizes. test/stock.py does so for busy days, enormous orders and the largest counts.
- Speed is only tested. test/speed.py times enormous orders, many orders, and long lists of losses, for fixed and drawn sizes. It and test/stock_speed.py limit the time and memory of hard orders.
- That no number overflows, that every row of a table gets an entry, that the table near an order reaches an amount that can be made, and that there are as many lost quantities to list as were counted, are checked at run time. A failure would stop the program, and couldn't give a wrong answer.
