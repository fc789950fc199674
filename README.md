# packs

Makes exact order quantities from fixed pack sizes, with the fewest packs, however large the order. It offers the nearest amounts for an impossible order, finds the largest order that can't be filled, and shows which quantities would be lost by retiring each size.

Build it with `stet release -o out/packs`.

    $ out/packs 6,9,20 44 43 1000000000000000000001 --show 6
    Pack sizes: 6, 9, 20
    The largest unfillable order is 43. In all, 22 quantities can't be filled.

    Order 44: 1 x 20 + 2 x 9 + 1 x 6 (4 packs)
    Order 43: impossible, nearest are 42 and 44
    Order 1000000000000000000001: 49999999999999999999 x 20 + 1 x 9 + 2 x 6 (50000000000000000002 packs)

    Retiring 6 loses 54 quantities: 6, 12, 15, 21, 24, 26, ...
      The largest unfillable order would be 151.
      It would lose 1 of the orders above: 44

    Retiring 9 loses infinitely many quantities: 9, 15, 21, 27, 29, 33, ...
      Every remaining size is a multiple of 2.
      It would lose 1 of the orders above: 1000000000000000000001

    Retiring 20 loses infinitely many quantities: 20, 26, 29, 32, 35, 38, ...
      Every remaining size is a multiple of 3.
      It would lose 2 of the orders above: 44, 1000000000000000000001

## Usage

    packs SIZES [ORDER...] [--file FILE] [--show N]

- `SIZES` are whole numbers from 1 to 2147483647, with commas between them.
- An `ORDER` is a whole number with any number of digits.
- `--file` reads more orders, one on each line. `-` is standard input, as in `seq 40 45 | out/packs 6,9,20 --file -`.
- `--show` sets how many lost quantities and lost orders are listed for each size. The default is 10.

It exits with 0 once it has printed the report, even if some orders are impossible, with 2 for bad input, with 3 if the report couldn't be written, with 141 if its reader stops early, as `head` does, and with 102 if it's refused memory.

## Time and memory

It builds tables with a row for each remainder by the largest size, after dividing out the sizes' common divisor: two for the orders, and one for each size that might be retired. Sizes in the thousands are usually instant. Five awkward sizes up to a million took 2 s and 300 MB, and up to ten million, 17 s and 3 GB. A thousand sizes from 1000 to 2000 took half a minute. Two million orders for small sizes took 3 s. The whole report is held in memory before it's printed.

An order that's at least the square of the largest size needs no larger a table than a tiny one. Below that, some sets need a table that grows with the order, such as those with one size near half the largest. For `1,50001,100000`, an order of 10,099,999 took 1.5 s and 500 MB, and one a hundred times as large would need over 20 GB.

## What's proved

The proofs run from the text of the sizes and orders to the bytes that are printed. They hold for all sizes and for orders of any size, in every run that finishes.

**The input**
- The report's sizes are the ones that were typed, each once and smallest first, and no others.
- Its orders are the ones that were typed, all of them and in their order: those on the command line, and then each line of the file that isn't blank, to the end of the file. No other file is read.
- A command line that Stet's library refuses exits with 2. Other input is refused just when a size or an order isn't a whole number in its range, or the file can't be read. Then nothing is printed. No line is refused for its length. All the rest gets its report, unless the output can't be written.

**The answers**
- The packs for a filled order are of the sizes on sale, and add up to exactly the quantity requested. No combination has fewer packs, and none with as few has more of the largest size.
- An order is called impossible exactly when no combination makes it. The amounts offered below and above it can be filled, and nothing between them can.
- If all sizes share a divisor above one, no largest unfillable order is claimed, and the divisor that's named is the greatest. Otherwise the order that's given can't be filled, every larger order can, and the count of unfillable quantities is right. "Every order can be filled" is only said when it's true.
- For each retired size, the count of lost quantities is right, "infinitely many" included. Those that are listed are the smallest, with none skipped, and as many as `--show` allows. The lost orders and the new largest unfillable order are right too.

**The report**
- What's printed is those answers and nothing else, with a line for each order and a section for each size, in turn. Each number is the one that its sentence speaks of, including the total in "(4 packs)". A list ends in "..." just when it leaves something out.

Start from the claims on `main` in src/main.stet. They use `is_true_report` in src/wording.stet, which gives the report's text and rests on `is_answer` in src/orders.stet, `are_gaps_of` in src/gaps.stet and `is_cost` in src/retirement.stet. Those are in the terms that src/combinations.stet defines.

## What's only tested, or checked at run time

- The proofs start once Stet's library has split the command line into options, and the file into lines. That splitting is only tested, with which command lines it refuses and its handling of line endings and a byte order mark. So are the help and the error messages.
- The report is proved to use the sentences in src/wording.stet. That those are the right words is only tested, against reports that are written separately.
- That the program finishes, and doesn't run out of memory, is only tested. src/main.tests compares whole reports with a slow model's, for drawn sizes up to 24. test/large.py reads back the built program's reports, retirements included, for fixed and drawn sets of large sizes.
- Speed is only tested. test/speed.py times enormous orders, many orders and long lists of losses, for fixed and drawn sizes.
- That no number overflows, that every row of a table gets an entry, and that there are as many lost quantities to list as were counted, are checked at run time. A failure would stop the program, and couldn't give a wrong answer.
