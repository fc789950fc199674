#!/usr/bin/env python3
# Checks that the built program, $PROGRAM, doesn't slow down where it needn't, without --stock.
# Most runs are timed against the program itself, so the limits suit a slow machine. An order that
# may need a large table or a search has the fixed limits of `check_no_stall`. A slow case with
# --stock belongs in stock_speed.py.
import math
import random

from program import check_no_stall, packs_in, run

SMALL_SIZES = [6, 9, 20]


# A report should take about as long as these sizes do with nothing to answer or list, plus what
# small sizes take to answer and list as much.
def check_speed(sizes, orders=(), shown=0):
    tables = run(sizes, [], shown=0, most_seconds=60).seconds
    answers = run(SMALL_SIZES, orders, shown=shown, most_seconds=60).seconds
    run(sizes, orders, shown=shown, most_seconds=math.ceil(1 + 5 * tables + 20 * answers))


# Sizes that are drawn freely are seldom the slow ones. So this draws one below `largest`, and just
# off a simple fraction of it, with at least `least_parts` out of `parts`.
def near_fraction(draw, largest, parts, least_parts=0, most_under=3):
    size = largest * draw.randint(least_parts, parts) // parts + draw.randint(-most_under, 3)
    return min(max(size, 1), largest - 1)


def draw_sizes(draw):
    largest = draw.randint(30_000, 100_000)
    sizes = {largest}
    for _ in range(draw.randint(1, 4)):
        sizes.add(near_fraction(draw, largest, parts=draw.choice([1, 2, 2, 3, 4, 1000])))
    factor = draw.choice([1, 1, 6])
    return sorted(size * factor for size in sizes)


# From the square of the largest size on, an order costs no more than a tiny one.
def check_enormous_orders(draw):
    sizes = draw_sizes(draw)
    orders = [sizes[-1] ** 2 + draw.randint(0, 10 ** draw.choice([6, 12, 40])) for _ in range(50)]
    check_speed(sizes, orders + [draw.randint(0, 1000)])


# Orders of a few packs are often impossible, and enormous ones take the longest recipes. Those
# between can need a larger table or a search, and `check_large_order` times them.
def check_many_orders(draw):
    sizes = draw_sizes(draw)
    ends = [3 * sizes[-1], 10**20]
    check_speed(sizes, [draw.randint(0, end) for end in ends for _ in range(15_000)])


# Sizes that are close together lose the fewest quantities, which are then the furthest apart.
def check_many_losses(draw):
    sizes = draw_sizes(draw)
    close = [sizes[-1] - below for below in draw.sample(range(6), draw.randint(2, 5))]
    check_speed(sizes, shown=30_000)
    check_speed(close, shown=30_000)


# The largest tables are for one tiny size among large ones, and for orders below the square of the
# largest. `draw_sizes` seldom gives those. A stock that can't run out has to give as few packs, and
# as many of the largest.
def check_large_order(draw):
    largest = draw.randint(50_000, 100_000)
    sizes = {draw.randint(1, 3), largest}
    for parts in draw.choices([1, 2, 2, 3, 4], k=draw.randint(1, 4)):
        sizes.add(near_fraction(draw, largest, parts, least_parts=1, most_under=2))
    order = draw.randint(1, largest**2 // draw.choice([2, 10, 100]))

    [answer] = check_no_stall(sorted(sizes), [order])
    [from_stock] = check_no_stall(sorted(sizes), [order], {largest: 10**9})
    if "packs" in from_stock:
        packs, expected = packs_in(answer, order), packs_in(from_stock, order)
        assert sum(packs.values()) == sum(expected.values()), (sizes, answer, from_stock)
        assert packs.get(largest) == expected.get(largest), (sizes, answer, from_stock)
    else:
        assert answer == from_stock, (sizes, answer, from_stock)


def check_orders_in_neither_table():
    sizes = [1, 50_001, 100_000]
    first = "20199 x 50001 + 29800 x 1 (49999 packs)"
    second = "2001 x 50001 + 47998 x 1 (49999 packs)"
    assert check_no_stall(sizes, [1009999999]) == [first]
    assert check_no_stall(sizes, [1009999999, 100099999]) == [first, second]


for seed in range(60):
    check_enormous_orders(random.Random(seed))
for seed in range(12):
    check_many_orders(random.Random(seed))
    check_many_losses(random.Random(seed))
check_speed([1, 50_001, 100_000], [10**21 + 99_999])
check_speed([1, 1_000_000], range(900_000, 920_000))  # Each takes many small packs.
check_speed([99_991, 100_003], range(1, 20_000))  # Each is far from what can be filled.
check_speed([100_000, 100_001, 100_002, 100_003], shown=40_000)  # The losses are far apart.

check_orders_in_neither_table()
for seed in range(40):
    check_large_order(random.Random(seed))
