#!/usr/bin/env python3
# Runs the built program, $PROGRAM, on orders that are hard to search for. Each run has to give the
# right answers within seconds, and in well under 1 GB.
import random
import re

from program import run

# In processor time. It allows for a slow machine and a development build.
MOST_SECONDS = 10
MOST_KILOBYTES = 500_000


def answers(sizes, stock, orders):
    limits = {"most_seconds": MOST_SECONDS, "most_kilobytes": MOST_KILOBYTES}
    return run(sizes, orders, stock, shown=0, **limits).answers(orders)


def check(sizes, stock, expected):
    printed = answers(sizes, stock, list(expected))
    assert printed == list(expected.values()), (sizes, stock, printed)


def short(below, above):
    return f"short of stock, nearest are {below} and {above}"


def check_few_loose_screws():
    tens = [240, 350, 420, 460, 580, 610, 650, 670, 720, 820, 900, 930]
    check([1, *tens], {1: 3} | dict.fromkeys(tens, 1000), {5000005: short(5000003, 5000010)})
    check([1, 30003, 60009, 90021, 99999], {1: 1}, {10**21 + 1: short(10**21, 10**21 + 2)})

    stock = {1: 1, 876: 41000, 918: 1594, 942: 1851, 996: 3040}
    orders = range(20_000_000, 20_594_595, 6006)
    check(list(stock), stock, {order: short(order - 1, order + 4) for order in orders})

    # A window for each of these would take too long, so the search has to manage without.
    sizes = [1, 41_000, 52_100, 69_500, 73_500, 92_200]
    orders = range(300_000_050, 900_000_000, 2_000_000)
    check(sizes, {1: 4}, {order: short(order - 46, order + 50) for order in orders})


def check_close_sizes():
    stock = dict.fromkeys(range(9996, 10001), 1600)
    packs = "46 x 10000 + 975 x 9999 + 1600 x 9998 + 1600 x 9997 + 1600 x 9996 (5821 packs)"
    check(list(stock), stock, {58194625: packs})

    stock = {4974: 14, 4980: 44, 4985: 2, 4986: 902, 4988: 663, 4989: 3, 4991: 454, 4996: 33}
    check(list(stock), stock, {5633239: short(5633081, 5634082)})

    # A window for each of these would take too long, so the search has to manage without.
    stock = dict.fromkeys(range(99_991, 100_001), 1600)
    answers(list(stock), stock, range(1_181_946_250, 1_181_946_260))


def check_large_orders_without_stock():
    sizes = [1, 50_001, 100_000]
    first = "20199 x 50001 + 29800 x 1 (49999 packs)"
    second = "2001 x 50001 + 47998 x 1 (49999 packs)"
    check(sizes, {}, {1009999999: first})
    check(sizes, {}, {1009999999: first, 100099999: second})


# Returns a number with a bit set for each amount below `end` that the stock makes.
def amounts_made(sizes, stock, end):
    made, below_end = 1, (1 << end) - 1
    for size in sizes:
        left, lot = min(stock.get(size, end), end // size), 1
        while left > 0:
            lot = min(lot, left)
            made = (made | made << lot * size) & below_end
            left, lot = left - lot, 2 * lot
    return made


# Returns the packs of each size, once they have been checked against the order and the stock.
def packs_in(answer, stock, order):
    packs = {int(size): int(count) for count, size in re.findall(r"(\d+) x (\d+)", answer)}
    assert sum(size * count for size, count in packs.items()) == order, (stock, order, answer)
    assert all(count <= stock.get(size, count) for size, count in packs.items()), (stock, answer)
    return packs


# Checks all but that the packs are the fewest, which a table would take too long to find.
def check_order(sizes, stock, order):
    [answer] = answers(sizes, stock, [order])
    made = amounts_made(sizes, stock, order + 2 * max(sizes))
    below, higher = (made & (2 << order) - 1).bit_length() - 1, made >> order
    if below == order:
        packs_in(answer, stock, order)
    else:
        above = order + (higher & -higher).bit_length() - 1
        nearest = [below] * (below > 0) + [above] * (higher > 0)
        assert [int(amount) for amount in re.findall(r"\d+", answer)] == nearest, (stock, answer)


def draw_order(draw, stock):
    return draw.randint(1, min(sum(size * count for size, count in stock.items()), 30_000_000))


# The plentiful sizes share a divisor, and one or two scarce ones of any size break it.
def check_drawn_scarce_sizes(draw):
    largest, most_sizes = draw.choice([(1000, 16), (1000, 16), (10_000, 8), (100_000, 4)])
    divisor = draw.choice([3, 6, 10, 50])
    multiples = range(largest // divisor // 5 * divisor, largest, divisor)
    plentiful = draw.sample(multiples, draw.randint(3, most_sizes))
    stock = {size: draw.choice([1000, draw.randint(100, 50_000), 10**9]) for size in plentiful}
    for _ in range(draw.choice([1, 1, 2])):
        stock[draw.choice([1, 1, 7, draw.randint(1, largest)])] = draw.randint(1, divisor // 3)

    unlimited = draw.sample(plentiful, draw.randint(0, 2))
    limited = {size: count for size, count in stock.items() if size not in unlimited}
    check_order(sorted(stock), limited, draw_order(draw, stock))
    answers(sorted(stock), limited, [draw.randint(1, 10 ** draw.choice([9, 13, 21]))])


# The sizes are close, perhaps in steps of two or three, and perhaps with a stray one.
def check_drawn_close_sizes(draw):
    largest, step = draw.choice([5000, 10_000, 20_000]), draw.choice([1, 1, 2, 3])
    gaps = draw.sample(range(draw.choice([10, 30])), draw.randint(4, 10))
    held, is_even = draw.choice([200, 1000, 1600]), draw.random() < 0.5
    stock = {largest - step * gap: held if is_even else draw.randint(0, held) for gap in gaps}
    if draw.random() < 0.3:
        stock[draw.choice([1, largest // 2, largest + 1])] = draw.randint(1, 4)
    check_order(sorted(stock), stock, draw_order(draw, stock))


# The largest tables are for sizes near a simple fraction of the largest, and for orders below its
# square. A stock that can't run out has to give as few packs, and as many of the largest.
def check_drawn_order_without_stock(draw):
    largest = draw.randint(50_000, 100_000)
    sizes = {draw.randint(1, 3), largest}
    for parts in draw.choices([1, 2, 2, 3, 4], k=draw.randint(1, 4)):
        sizes.add(min(largest * draw.randint(1, parts) // parts + draw.randint(-2, 3), largest - 1))
    order = draw.randint(1, largest**2 // draw.choice([2, 10, 100]))

    [answer] = answers(sorted(sizes), {}, [order])
    [from_stock] = answers(sorted(sizes), {largest: 10**9}, [order])
    if "packs" in from_stock:
        packs, expected = packs_in(answer, {}, order), packs_in(from_stock, {}, order)
        assert sum(packs.values()) == sum(expected.values()), (sizes, answer, from_stock)
        assert packs.get(largest) == expected.get(largest), (sizes, answer, from_stock)
    else:
        assert answer == from_stock, (sizes, answer, from_stock)


check_few_loose_screws()
check_close_sizes()
check_large_orders_without_stock()
for seed in range(40):
    check_drawn_scarce_sizes(random.Random(seed))
    check_drawn_close_sizes(random.Random(seed))
    check_drawn_order_without_stock(random.Random(seed))
