#!/usr/bin/env python3
# Checks that the built program, $PROGRAM, doesn't slow down where it needn't. It's timed against
# itself, in processor time, so the limits suit a slow or a busy machine. Only orders from stock
# have a fixed limit.
import math
import random

from program import run

SMALL_SIZES = [6, 9, 20]


# A report should take about as long as these sizes do with nothing to answer or list, plus what
# small sizes take to answer and list as much.
def check_speed(sizes, orders=(), shown=0):
    tables = run(sizes, [], shown=0, most_seconds=60).seconds
    answers = run(SMALL_SIZES, orders, shown=shown, most_seconds=60).seconds
    run(sizes, orders, shown=shown, most_seconds=math.ceil(1 + 5 * tables + 20 * answers))


# Sizes that are drawn freely are seldom the slow ones, so most are put near a simple fraction of
# the largest, such as none, half or all of it.
def draw_sizes(draw):
    largest = draw.randint(30_000, 100_000)
    sizes = {largest}
    for _ in range(draw.randint(1, 4)):
        parts = draw.choice([1, 2, 2, 3, 4, 1000])
        size = largest * draw.randint(0, parts) // parts + draw.randint(-3, 3)
        sizes.add(min(max(size, 1), largest - 1))
    factor = draw.choice([1, 1, 6])
    return sorted(size * factor for size in sizes)


# From the square of the largest size on, an order costs no more than a tiny one.
def check_enormous_orders(draw):
    sizes = draw_sizes(draw)
    orders = [sizes[-1] ** 2 + draw.randint(0, 10 ** draw.choice([6, 12, 40])) for _ in range(50)]
    check_speed(sizes, orders + [draw.randint(0, 1000)])


# Orders of a few packs are often impossible, and enormous ones take the longest recipes. Those
# between can need a larger table or a search, and test/stalls.py times them.
def check_many_orders(draw):
    sizes = draw_sizes(draw)
    ends = [3 * sizes[-1], 10**20]
    check_speed(sizes, [draw.randint(0, end) for end in ends for _ in range(15_000)])


# Sizes that are close together lose the fewest quantities, and so have the longest way between them.
def check_many_losses(draw):
    sizes = draw_sizes(draw)
    close = [sizes[-1] - below for below in draw.sample(range(6), draw.randint(2, 5))]
    check_speed(sizes, shown=30_000)
    check_speed(close, shown=30_000)


# A busy day should take seconds, not minutes.
def check_stock_speed(sizes, stock, orders):
    run(sizes, orders, stock, shown=0, most_seconds=30)


# A search is slowest when the plentiful sizes share a divisor that only scarce ones break.
def check_drawn_stock(draw):
    divisor, least = draw.choice([1, 2, 3, 5, 10]), draw.choice([1, 150, 450, 900])
    most = draw.choice([least + 60, 1000])
    plentiful = set(draw.sample([n for n in range(least, most + 1) if n % divisor == 0], 4))
    scarce = {draw.choice([1, 7, min(plentiful) + 1]): draw.randint(0, 2)}
    sizes = sorted(plentiful | set(scarce))

    running_out = {size: draw.randint(0, 15_000_000 // size) for size in plentiful}
    check_stock_speed(sizes, running_out | scarce, [draw.randint(1, 100_000) for _ in range(1000)])
    full = {size: 10**9 for size in plentiful if draw.random() < 0.7}
    check_stock_speed(sizes, full | scarce, [draw.randint(1, 10**n) for n in range(6, 30)])


# With just one pack of size 1, no order that's 2 more than a multiple of the divisor is filled.
def check_scarce_stock(sizes, divisor, orders):
    check_stock_speed(sizes, {1: 1}, [order - order % divisor + 2 for order in orders])


for seed in range(60):
    check_enormous_orders(random.Random(seed))
for seed in range(12):
    check_many_orders(random.Random(seed))
    check_many_losses(random.Random(seed))
check_speed([1, 50_001, 100_000], [10**21 + 99_999])
check_speed([1, 1_000_000], range(900_000, 920_000))  # Each takes many small packs.
check_speed([99_991, 100_003], range(1, 20_000))  # Each is far from what can be filled.
check_speed([100_000, 100_001, 100_002, 100_003], shown=40_000)  # The losses are far apart.

for seed in range(40):
    check_drawn_stock(random.Random(seed))
check_scarce_stock([1, 291, 297, 300, 303], 3, range(90_000, 100_000, 10))
check_scarce_stock([1, 985, 990, 995, 1000], 5, range(100_000, 90_000, -10))
check_scarce_stock([1, 485, 490, 495, 500], 5, random.Random(0).sample(range(100_000), 1000))
check_scarce_stock([1, 501, 591, 669, 753, 831, 921, 993], 3, [10**n for n in range(5, 25)])
check_stock_speed(range(702, 1000, 9), {size: 1 for size in range(702, 1000, 9)}, [14_000, 9005])
