# packs

`packs` is for a wholesaler who sells screws in sealed packs of a few awkward sizes, to customers who order any number they like. It tells whoever fills the orders which packs make each one exactly, using as few as possible. If no packs make an order, it gives the nearest amounts to offer instead. It also helps whoever chooses the range, by showing the largest order that can't be filled and the quantities that would be lost by retiring each size.

## Filling orders

Build the program with `stet release -o out/packs`. Then give it the pack sizes and the orders:

    $ out/packs 6,9,20 44 43 100 --show 4
    Pack sizes: 6, 9, 20
    The largest unfillable order is 43. In all, 22 quantities can't be filled.

    Order 44: 1 x 20 + 2 x 9 + 1 x 6 (4 packs)
    Order 43: impossible, nearest are 42 and 44
    Order 100: 5 x 20 (5 packs)

    Retiring 6 loses 54 quantities: 6, 12, 15, 21, ...
      The largest unfillable order would be 151.
      It would lose 1 of the orders above: 44

    Retiring 9 loses infinitely many quantities: 9, 15, 21, 27, ...
      Every remaining size is a multiple of 2.

    Retiring 20 loses infinitely many quantities: 20, 26, 29, 32, ...
      Every remaining size is a multiple of 3.
      It would lose 2 of the orders above: 44, 100

An order is a whole number with any number of digits. The sizes are whole numbers from 1 to 10000000, in any order, and none may be listed twice.

Don't write a size with a thousands comma. It's only noticed if it makes a repeat or a 0, so `250,500,1,500` is refused, but `250,1,500` is read as three sizes.

## Filling them from stock

Every size is unlimited unless `--stock` says how many packs of it are held. With `--stock`, the orders are served in turn from what the earlier ones left, and the report adds up the packs to pick. This run is shown without its retirements:

    $ out/packs 6,9,20 44 40 43 18 --stock 6=4,9=3,20=2 --carry | head -13
    Pack sizes: 6, 9, 20
    The largest unfillable order is 43. In all, 22 quantities can't be filled.

    Order 44: 1 x 20 + 2 x 9 + 1 x 6 (4 packs)
    Order 40: short of stock, nearest are 38 and 41
    Order 43: impossible, nearest are 41 and 47
    Order 18: 3 x 6 (3 packs)

    Orders filled: 2 of 4
    Size 6: pick 4, leaving 0
    Size 9: pick 2, leaving 1
    Size 20: pick 1, leaving 1
    Carry over: --stock 6=0,9=1,20=1

An order is `short of stock` if more packs would fill it, and `impossible` if none would. Either way, it takes nothing. The two opening lines and the retirements don't depend on the stock.

## Options

    packs SIZES [ORDER...] [--file FILE] [--stock LIST [--carry]] [--show N]

- `--file` reads more orders, one on each line. Give `-` to read them from standard input.
- `--stock` lists sizes that are on sale, each at most once, with a count from 0 to 1000000000.
- `--carry` adds one line with the stock that's left, to paste into the next run. It needs `--stock`.
- `--show` sets how many lost quantities and lost orders are listed for each size. The default is 10.

The program exits with 0 once it has printed the report, even if some orders aren't filled. It exits with 2 for bad input, 3 if the report couldn't be written, 102 if it's refused memory, and 141 if its reader stops early.

## What can be slow

A day of 1,000 orders on a few sizes in the thousands usually takes well under a second, however large the orders are. Time and memory grow with the sizes: five awkward ones near ten million take about 20 s and 3 GB, and a thousand sizes take half a minute.

With `--stock`, two kinds of shelf are hard. One has sizes that are close together. The other has plentiful sizes that share a divisor, and a scarce size that doesn't. Such shelves are still slow when the sizes are large or many:

| Shelf | Orders | Worst seen |
|-|-|-|
| 5 to 10 sizes up to 100,000, close or with a scarce one | 30 to 100 | 7 to 20 s, and sometimes more |
| 10 close sizes near 100,000, or 20 up to it with a scarce one | 1 | 8 s |
| 30 close sizes near 10,000 | 1 | 17 s |
| 5 or 6 sizes up to a million, close or with a scarce one | 1 | 14 s and 800 MB |
| 5 sizes up to ten million, one of them scarce | 1 | a minute and 9 GB |

Without `--stock`, one hard order on five sizes up to a million took 9 s and 500 MB, and a long list of hard orders can take 700 MB.

## What's proved

Stet's compiler proves these for all sizes, stock and orders, in any run that finishes.

- The report is on just the sizes, stock and orders that were typed. Bad input exits with 2 and prints no report, and all other input gets its report, unless that can't be written.
- The packs for an order add up to exactly its quantity, and no fewer would do. Ties go to the most of the largest size, and with `--stock`, then to the next largest, and so on.
- An order is called impossible just when no packs make it, and short of stock just when some would but those that are left don't. The amounts that it's offered can be filled, and nothing nearer can.
- Each order is served from the stock that the earlier ones left. The pick list adds up the order lines, and never picks more than is held. Given to the next run, the `--carry` line is read as exactly what was left.
- The largest unfillable order and the number of unfillable quantities are right. No largest one is claimed if all the sizes share a divisor above one.
- The quantities and orders that a retirement is said to lose are right, and so are their counts.
- What's printed is those answers and nothing else, in the sentences of src/wording.stet.

To read the claims, start from those on `main` in src/main.stet.

## What's only tested

- It's only tested that a run finishes, and how much time and memory it takes.
- Splitting the command line into options and a file into lines is only tested. That includes refusing an unknown or repeated option.
- The help, the error messages and the choice of words in src/wording.stet are only tested.
- It's only tested that `--carry` changes nothing but its own line, and that two runs joined by it serve their orders as one run would.

A few facts, such as that no number overflows, are checked as the program runs. If one failed, the program would stop without giving an answer.

`stet prove` checks the proofs, and `stet test --scripts` runs the tests. Those in src/ compare whole reports with a slow model's, and the scripts in test/ try the built program on large and hard input.
