#!/usr/bin/env python3
# Checks that the built program, $PROGRAM, doesn't stall on busy days or hard orders from stock.
# Every run has the limits of `check_no_stall`. A slow case without --stock belongs in speed.py.
import random
import re

from program import check_no_stall, packs_in


def check(sizes, stock, expected):
    printed = check_no_stall(sizes, list(expected), stock)
    assert printed == list(expected.values()), (sizes, stock, printed)


def short(below, above):
    return f"short of stock, nearest are {below} and {above}"


def check_few_loose_screws():
    tens = [240, 350, 420, 460, 580, 610, 650, 670, 720, 820, 900, 930]
    check([1, *tens], {1: 3} | dict.fromkeys(tens, 1000), {5000005: short(5000003, 5000010)})
    check([1, 30003, 60009, 90021, 99999], {1: 1}, {10**21 + 1: short(10**21, 10**21 + 2)})

    stock = {1: 1, 876: 41000, 918: 1594, 942: 1851, 996: 3040}
    orders = range(20_000_000, 20_594_595, 6006)
    check(list(stock), stock, {order: short(order - 1, order + 4) for order in orders})

    # A window for each of these would take too long, so the search has to manage without.
    sizes = [1, 41_000, 52_100, 69_500, 73_500, 92_200]
    orders = range(300_000_050, 900_000_000, 2_000_000)
    check(sizes, {1: 4}, {order: short(order - 46, order + 50) for order in orders})


def check_close_sizes():
    stock = dict.fromkeys(range(9996, 10001), 1600)
    packs = "46 x 10000 + 975 x 9999 + 1600 x 9998 + 1600 x 9997 + 1600 x 9996 (5821 packs)"
    check(list(stock), stock, {58194625: packs})

    stock = {4974: 14, 4980: 44, 4985: 2, 4986: 902, 4988: 663, 4989: 3, 4991: 454, 4996: 33}
    check(list(stock), stock, {5633239: short(5633081, 5634082)})

    # A window for each of these would take too long, so the search has to manage without.
    # They're too large for `amounts_made`, so they're only timed.
    stock = dict.fromkeys(range(99_991, 100_001), 1600)
    check_no_stall(list(stock), range(1_181_946_250, 1_181_946_260), stock)


# With just one pack of size 1, no order that's 2 more than a multiple of the divisor is filled.
def check_unfilled_day(sizes, divisor, orders):
    check_no_stall(sizes, [order - order % divisor + 2 for order in orders], {1: 1})


# Days are only timed here. stock.py checks the answers of some like them.
def check_busy_days():
    check_unfilled_day([1, 291, 297, 300, 303], 3, range(90_000, 100_000, 10))
    check_unfilled_day([1, 985, 990, 995, 1000], 5, range(100_000, 90_000, -10))
    check_unfilled_day([1, 485, 490, 495, 500], 5, random.Random(0).sample(range(100_000), 1000))
    check_unfilled_day([1, 501, 591, 669, 753, 831, 921, 993], 3, [10**n for n in range(5, 25)])

    one_of_each = dict.fromkeys(range(702, 1000, 9), 1)
    check_no_stall(list(one_of_each), [14_000, 9005], one_of_each)


# Returns a number with a bit set for each amount below `end` that the stock makes.
def amounts_made(sizes, stock, end):
    made, below_end = 1, (1 << end) - 1
    for size in sizes:
        left, lot = min(stock.get(size, end), end // size), 1
        while left > 0:
            lot = min(lot, left)
            made = (made | made << lot * size) & below_end
            left, lot = left - lot, 2 * lot
    return made


# Checks all but that the packs are the fewest, which a table would take too long to find.
def check_order(sizes, stock, order):
    [answer] = check_no_stall(sizes, [order], stock)
    made = amounts_made(sizes, stock, order + 2 * max(sizes))
    below, higher = (made & (2 << order) - 1).bit_length() - 1, made >> order
    if below == order:
        for size, count in packs_in(answer, order).items():
            assert count <= stock.get(size, count), (stock, answer)
    else:
        above = order + (higher & -higher).bit_length() - 1
        nearest = [below] * (below > 0) + [above] * (higher > 0)
        assert [int(amount) for amount in re.findall(r"\d+", answer)] == nearest, (stock, answer)


def draw_order(draw, stock):
    return draw.randint(1, min(sum(size * count for size, count in stock.items()), 30_000_000))


# A search is slowest on a *scarce* shelf, whose plentiful sizes share a divisor that only scarce
# ones break. This one has five sizes, often close, and serves a whole day.
def check_drawn_scarce_day(draw):
    divisor, least = draw.choice([1, 2, 3, 5, 10]), draw.choice([1, 150, 450, 900])
    most = draw.choice([least + 60, 1000])
    plentiful = set(draw.sample([n for n in range(least, most + 1) if n % divisor == 0], 4))
    scarce = {draw.choice([1, 7, min(plentiful) + 1]): draw.randint(0, 2)}
    sizes = sorted(plentiful | set(scarce))

    running_out = {size: draw.randint(0, 15_000_000 // size) for size in plentiful}
    check_no_stall(sizes, [draw.randint(1, 100_000) for _ in range(1000)], running_out | scarce)
    full = {size: 10**9 for size in plentiful if draw.random() < 0.7}
    check_no_stall(sizes, [draw.randint(1, 10**n) for n in range(6, 30)], full | scarce)


# This one has more or larger sizes, and one or two scarce ones of any size, for a single order.
def check_drawn_scarce_order(draw):
    largest, most_sizes = draw.choice([(1000, 16), (1000, 16), (10_000, 8), (100_000, 4)])
    divisor = draw.choice([3, 6, 10, 50])
    multiples = range(largest // divisor // 5 * divisor, largest, divisor)
    plentiful = draw.sample(multiples, draw.randint(3, most_sizes))
    stock = {size: draw.choice([1000, draw.randint(100, 50_000), 10**9]) for size in plentiful}
    for _ in range(draw.choice([1, 1, 2])):
        stock[draw.choice([1, 1, 7, draw.randint(1, largest)])] = draw.randint(1, divisor // 3)

    unlimited = draw.sample(plentiful, draw.randint(0, 2))
    limited = {size: count for size, count in stock.items() if size not in unlimited}
    check_order(sorted(stock), limited, draw_order(draw, stock))

    # This order is too large for `amounts_made`, so it's only timed.
    check_no_stall(sorted(stock), [draw.randint(1, 10 ** draw.choice([9, 13, 21]))], limited)


# The sizes are close, perhaps in steps of two or three, and perhaps with a stray one.
def check_drawn_close_sizes(draw):
    largest, step = draw.choice([5000, 10_000, 20_000]), draw.choice([1, 1, 2, 3])
    gaps = draw.sample(range(draw.choice([10, 30])), draw.randint(4, 10))
    held, is_even = draw.choice([200, 1000, 1600]), draw.random() < 0.5
    stock = {largest - step * gap: held if is_even else draw.randint(0, held) for gap in gaps}
    if draw.random() < 0.3:
        stock[draw.choice([1, largest // 2, largest + 1])] = draw.randint(1, 4)
    check_order(sorted(stock), stock, draw_order(draw, stock))


check_few_loose_screws()
check_close_sizes()
check_busy_days()
for seed in range(40):
    check_drawn_scarce_day(random.Random(seed))
    check_drawn_scarce_order(random.Random(seed))
    check_drawn_close_sizes(random.Random(seed))
