# Reviews

## 2027-01-07, at 1bdc6c1

No wrong answer was found. Two searches from stock are far too slow.

### Bugs, worst first

**1. One order that's short of stock takes a minute and a half.**

    packs 1,240,350,420,460,580,610,650,670,720,820,900,930 5000005 --stock 1=3,240=1000,350=1000,420=1000,460=1000,580=1000,610=1000,650=1000,670=1000,720=1000,820=1000,900=1000,930=1000

- Right: `short of stock, nearest are 5000003 and 5000010`, within seconds. The packs are in tens, with three loose screws, so nothing that ends in 5 can be made. A Python script listed every amount that this shelf makes in under 0.1 s. It's an ordinary shelf, and the stock ticket wants enormous orders answered "whether or not the stock covers them".
- Seen: that answer, after 91 s and 430 MB (104 s on a second run). The order 5000003 takes 0.1 s. Nothing is printed meanwhile, so one such order holds up the whole day's report.
- README.md admits to slow searches of this kind, but it's still minutes where seconds would do. Its own example, `1,30003,60009,90021,99999 1000000000000000000001 --stock 1=1`, took 122 s.

**2. Large orders on five sizes up to 1,000 aren't as quick as README.md says.**

    packs 1,876,918,942,996 20000000 --stock 1=1,876=41000,918=1594,942=1851,996=3040

- Right: `short of stock, nearest are 19999999 and 20000004`, at once. README.md says that on five such sizes enormous orders are "about as quick" as a busy day, whose 1,000 orders took 2 s at worst.
- Seen: that answer, after 2.2 s for the one order. The 100 orders from `seq 20000000 6006 20594594` took 14 s. So did 100 orders from 10^21 + 2 upwards, in steps of 4, on `1,900,932,940,948 --stock 1=1,932=500000,940=35000,948=15000`.

### Known gaps, for the owner to decide
- **Should `--carry` list a size that has run out?** `6,9,20 40 --stock 6=4,20=2 --carry` ends with `6=4,20=0`, though the ticket says "the sizes that we still have packs of". I'd keep it: given just `6=4`, the next run picks 2 x 20 that aren't there.
- **Should an order be able to take all the memory?** `1,50001,100000 1009999999` passed 5 GB in 10 s, and I stopped it. With `--stock 1=1000000000`, which is no real limit here, it's answered in 0.03 s: 20199 x 50001 + 29800 x 1.
- **Should a size be able to?** `2,1000000000 5` passed 5 GB in 4 s, and I stopped it. `1,2147483647 5` exits with 102 and a stack trace. So a long order number that's typed among the sizes can fill the machine's memory with no warning.

### What was tried, and held
- 3,000 drawn reports, with and without `--stock` and `--carry`, against a new brute-force model. All matched, retirements included. Without stock, only the number of packs was compared, since ties may go either way.
- About 70 odd command lines and files: repeated options, signs, separators, other scripts' digits, CR and CR LF, byte order marks, UTF-16, a folder, closed input, closed or full output, and the report piped back in. Each was read rightly or refused.
- Orders around 2^63, 2^64 and 2^127, an order of a million digits, the largest sizes with the largest counts, and `--show 3000000`. Nothing overflowed.
- 13,000 drawn busy days on five sizes, and 29,000 on more, larger or round sizes. None took a second. Larger orders gave the bugs above. Of 5,000 further runs on 6 to 16 sizes, one of them scarce, 49 took over a second, and on one shelf a single order of 433,152 was stopped after 20 s.
- Each sentence that README.md calls proved, against its claims. None says more than they do.

## 2027-01-07, second review, at 01b5f21

No wrong answer was found. Another kind of search from stock is far too slow. The code hasn't changed since the review above, so its bugs and questions stand.

### Bug

**One order from an evenly stocked shelf takes minutes, if the sizes are close together.** Unlike the bugs above, it needs no scarce size and no shared divisor, and it slows filled orders too.

    packs 9996,9997,9998,9999,10000 58194625 --stock 9996=1600,9997=1600,9998=1600,9999=1600,10000=1600

- Right: `46 x 10000 + 975 x 9999 + 1600 x 9998 + 1600 x 9997 + 1600 x 9996 (5821 packs)`, within seconds. A Python script worked that out in 0.03 s, and without `--stock` the order takes 0.01 s. The spec asks for "a few awkward sizes" and "enormous quantities", and this is five sizes and an order that the shelf covers.
- Seen: that answer, after 370 s and 990 MB, with nothing printed meanwhile.
- README.md doesn't warn of it. The only slow searches that it names have a scarce size, and it says that even "with sizes near a million, an order can take half a second".

More of the same, each with the right answer in the end. The script took under 0.1 s for each.

| Sizes | Held of each | Order | Answer | Seen |
|-|-|-|-|-|
| 9996 to 10000 | 1000 | 35000000 | short of stock, nearest are 34995500 and 35000499 | 190 s, 790 MB |
| 9991 to 10000 | 200 | 10000001 | impossible, nearest are 9998000 and 10002996 | 63 s, 530 MB |
| 4996 to 5000 | 800 | 14547656 | filled with 2911 packs | 39 s, 190 MB |

The sizes needn't be consecutive, or the counts equal: `4974,4980,4985,4986,4988,4989,4991,4996 5633239 --stock 4974=14,4980=44,4985=2,4986=902,4988=663,4989=3,4991=454,4996=33` took 22 s. It does take close sizes in the thousands and an order in the millions, so few shelves will meet it. On close sizes up to 1,000, the slowest order that I found took half a second.

### Known gap, for the owner to decide
- **Should a size that's typed with a thousands comma be read as two sizes?** NOTES.md says so. `250,500,1,500 760` exits with 0, says "Every order can be filled", and picks `1 x 500 + 1 x 250 + 10 x 1`, though there's no pack of 1. With `250,500,1500` the order is impossible. The only sign is the line "Pack sizes: 1, 250, 500". A comma can't be told from a separator in general, but refusing a repeated size would catch this case.

### What was tried, and held
- 2,000 drawn days on up to 12 sizes up to 3,000, in the release build. Each was run whole, and as five runs joined by `--carry`, with the same order lines and final stock. A new model agreed on which orders are filled, their sums, the stock that's left and every offer. It didn't judge the fewest packs.
- Orders through links (relative, absolute, looped and dangling), a named pipe, `/dev/stdin`, a terminal and a non-blocking pipe fed a byte at a time. Also a file replaced while it's read, files with odd or non-UTF-8 names, and a file named `--carry`. Each was read rightly or refused.
- About 50 more odd command lines, such as `--no-carry`, `--carry=false`, `--` and a stock list that's broken by a space or a line end. Each was read rightly or refused.
- SIGINT, SIGTERM and SIGHUP while reading, searching and printing, and output that's cut off by a file size limit. No unfinished report exited with 0. A slow non-blocking reader got every byte.
- For speed, 4,000 drawn days from stock: nearly empty shelves, round catalogue sizes, close sizes, sizes up to 100,000, and up to 150 sizes. Six were stopped after 5 s. Five of those had close sizes, and one had a scarce size, as in the review above. A search for a slow busy day on five sizes found none over 2 s, as README.md says.
- 1,000 orders from a stock of 1,000 sizes took 49 s, and 500,000 orders on five sizes took 11 s.
