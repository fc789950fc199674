# Reviews

## 2027-01-07, at 1bdc6c1

No wrong answer was found. Two searches from stock are far too slow.

### Bugs, worst first

**1. One order that's short of stock takes a minute and a half.**

    packs 1,240,350,420,460,580,610,650,670,720,820,900,930 5000005 --stock 1=3,240=1000,350=1000,420=1000,460=1000,580=1000,610=1000,650=1000,670=1000,720=1000,820=1000,900=1000,930=1000

- Right: `short of stock, nearest are 5000003 and 5000010`, within seconds. The packs are in tens, with three loose screws, so nothing that ends in 5 can be made. A Python script listed every amount that this shelf makes in under 0.1 s. It's an ordinary shelf, and the stock ticket wants enormous orders answered "whether or not the stock covers them".
- Seen: that answer, after 91 s and 430 MB (104 s on a second run). The order 5000003 takes 0.1 s. Nothing is printed meanwhile, so one such order holds up the whole day's report.
- README.md admits to slow searches of this kind, but it's still minutes where seconds would do. Its own example, `1,30003,60009,90021,99999 1000000000000000000001 --stock 1=1`, took 122 s.

**2. Large orders on five sizes up to 1,000 aren't as quick as README.md says.**

    packs 1,876,918,942,996 20000000 --stock 1=1,876=41000,918=1594,942=1851,996=3040

- Right: `short of stock, nearest are 19999999 and 20000004`, at once. README.md says that on five such sizes enormous orders are "about as quick" as a busy day, whose 1,000 orders took 2 s at worst.
- Seen: that answer, after 2.2 s for the one order. The 100 orders from `seq 20000000 6006 20594594` took 14 s. So did 100 orders from 10^21 + 2 upwards, in steps of 4, on `1,900,932,940,948 --stock 1=1,932=500000,940=35000,948=15000`.

### Known gaps, for the owner to decide
- **Should `--carry` list a size that has run out?** `6,9,20 40 --stock 6=4,20=2 --carry` ends with `6=4,20=0`, though the ticket says "the sizes that we still have packs of". I'd keep it: given just `6=4`, the next run picks 2 x 20 that aren't there.
- **Should an order be able to take all the memory?** `1,50001,100000 1009999999` passed 5 GB in 10 s, and I stopped it. With `--stock 1=1000000000`, which is no real limit here, it's answered in 0.03 s: 20199 x 50001 + 29800 x 1.
- **Should a size be able to?** `2,1000000000 5` passed 5 GB in 4 s, and I stopped it. `1,2147483647 5` exits with 102 and a stack trace. So a long order number that's typed among the sizes can fill the machine's memory with no warning.

### What was tried, and held
- 3,000 drawn reports, with and without `--stock` and `--carry`, against a new brute-force model. All matched, retirements included. Without stock, only the number of packs was compared, since ties may go either way.
- About 70 odd command lines and files: repeated options, signs, separators, other scripts' digits, CR and CR LF, byte order marks, UTF-16, a folder, closed input, closed or full output, and the report piped back in. Each was read rightly or refused.
- Orders around 2^63, 2^64 and 2^127, an order of a million digits, the largest sizes with the largest counts, and `--show 3000000`. Nothing overflowed.
- 13,000 drawn busy days on five sizes, and 29,000 on more, larger or round sizes. None took a second. Larger orders gave the bugs above. Of 5,000 further runs on 6 to 16 sizes, one of them scarce, 49 took over a second, and on one shelf a single order of 433,152 was stopped after 20 s.
- Each sentence that README.md calls proved, against its claims. None says more than they do.
