#!/usr/bin/env python3
# Runs the built program, $PROGRAM, with --stock on busy days, enormous orders and the largest
# counts. It works out the order lines, the pick list and the --carry line in its own way, with no
# search.
import math
import random

from program import run, stock_list

MAX_COUNT = 10**9


# The best way to make each amount below `end`, from a table with a row for every amount.
class Ways:
    def __init__(self, sizes, stock, end):
        # A way's cost is its number of packs, and then its counts as digits, negated.
        self.sizes, self.base = sizes, end + 1
        self.costs = [0] + [math.inf] * (end - 1)
        for at, size in enumerate(sizes):
            left, lot = min(stock.get(size, end), end // size), 1
            while left > 0:
                lot = min(lot, left)
                self.allow(lot * size, lot * (self.base ** len(sizes) - self.base**at))
                left, lot = left - lot, 2 * lot

    def allow(self, amount, cost):
        with_lot = (other + cost for other in self.costs)
        self.costs[amount:] = list(map(min, self.costs[amount:], with_lot))

    def counts(self, amount):
        if self.costs[amount] == math.inf:
            return None
        digits = -self.costs[amount]
        return [digits // self.base**at % self.base for at in range(len(self.sizes))]

    # Returns the counts of the nearest way at or below the order, and of the nearest above it.
    def around(self, order):
        below = (self.counts(amount) for amount in range(order, -1, -1))
        above = (self.counts(amount) for amount in range(order + 1, len(self.costs)))
        return next(filter(None, below)), next(filter(None, above), None)


def amount_of(sizes, counts):
    return sum(size * count for size, count in zip(sizes, counts))


def filled_wording(sizes, counts):
    terms = [f"{count} x {size}" for size, count in zip(sizes, counts) if count]
    return f"{' + '.join(reversed(terms))} ({sum(counts)} pack{'s' * (sum(counts) > 1)})"


def offer_wording(below, above):
    if below and above:
        return f"nearest are {below} and {above}"
    if below or above:
        return f"nearest is {below or above} (nothing {'above' if below else 'below'})"
    return "nothing is left"


# `around` takes the remaining stock and an order, and answers as `Ways.around` does.
def check_day(sizes, stock, orders, around):
    heading, order_lines, pick_list, *retirements = run(sizes, orders, stock).paragraphs()
    plain_heading, plain_lines, *plain_retirements = run(sizes, orders).paragraphs()
    assert (heading, retirements) == (plain_heading, plain_retirements), (sizes, stock)

    left, picks, filled = dict(stock), dict.fromkeys(sizes, 0), 0
    lines = zip(orders, order_lines.split("\n"), plain_lines.split("\n"), strict=True)
    for order, line, plain_line in lines:
        below, above = around(left, order)
        if amount_of(sizes, below) == order:
            expected = filled_wording(sizes, below)
            picks = {size: picks[size] + count for size, count in zip(sizes, below)}
            left = {size: count - picks[size] for size, count in stock.items()}
            filled += 1
        else:
            expected = "impossible, " if "impossible" in plain_line else "short of stock, "
            expected += offer_wording(amount_of(sizes, below), above and amount_of(sizes, above))
        assert line == f"Order {order}: {expected}", (sizes, left, line, expected)

    assert pick_list.split("\n") == [f"Orders filled: {filled} of {len(orders)}"] + [
        f"Size {size}: pick {picks[size]}" + (f", leaving {left[size]}" if size in left else "")
        for size in sizes
    ], (sizes, stock, pick_list)

    carried = stock_list(dict(sorted(left.items())))
    carrying = [heading, order_lines, f"{pick_list}\nCarry over: --stock {carried}", *retirements]
    assert run(sizes, orders, stock, carry=True).paragraphs() == carrying, (sizes, stock)


# Stock only shrinks, so the table is made again only when one of its ways is no longer there.
def check_by_table(sizes, stock, orders):
    end = max(orders) + 2 * sizes[-1]
    ways = Ways(sizes, stock, end)

    def around(left, order):
        nonlocal ways
        for counts in filter(None, ways.around(order)):
            if any(count > left.get(size, count) for size, count in zip(sizes, counts)):
                ways = Ways(sizes, left, end)
                break
        return ways.around(order)

    check_day(sizes, stock, orders, around)


# If one size is small enough, every count of the other that matters can be tried.
def check_two_sizes(small, large, stock, orders):
    def around(left, order):
        most_small, most_large = left.get(small, math.inf), left.get(large, math.inf)
        start = min(most_large, order // large + 1)
        ways = []
        for larges in range(start, max(start - small - 2, -1), -1):
            fitting = max((order - larges * large) // small, -1)
            ways += [[min(n, most_small), larges] for n in (fitting, fitting + 1) if n >= 0]
        below = [way for way in ways if amount_of([small, large], way) <= order]
        above = [way for way in ways if amount_of([small, large], way) > order]
        distance = lambda way: abs(amount_of([small, large], way) - order)
        return min(below, key=distance), min(above, key=distance, default=None)

    check_day([small, large], stock, orders, around)


def check_drawn_day(draw):
    divisor, largest = draw.choice([1, 1, 3, 10]), draw.choice([100, 300, 1000])
    sizes = {draw.randint(1, largest // divisor) * divisor for _ in range(draw.randint(1, 5))}
    sizes = sorted(sizes | {draw.randint(1, largest)})
    listed = draw.sample(sizes, draw.randint(1, len(sizes)))
    stock = {size: draw.randint(0, draw.choice([2, 30, 300])) for size in listed}
    check_by_table(sizes, stock, [draw.randint(1, 10 * largest) for _ in range(40)])


def check_drawn_pair(draw):
    small = draw.randint(1, 2000)
    large = small + draw.randint(1, draw.choice([10, 100_000]))
    listed = draw.choice([[small], [large], [small, large]])
    stock = {size: draw.choice([3, 5000, MAX_COUNT]) for size in listed}
    check_two_sizes(small, large, stock, [draw.randint(1, 10**n) for n in [*range(5, 16), 40, 400]])


busy = random.Random(1)
check_by_table(
    [137, 251, 499, 751, 997],
    {137: 40_000, 251: 30_000, 499: 20_000, 751: 15_000, 997: 10_000},
    [busy.randint(1, 100_000) for _ in range(1000)],
)
check_by_table([1, 291, 297, 300, 303], {1: 2, 303: 20_000}, range(100_000, 0, -101))
check_two_sizes(1, 2, {1: MAX_COUNT, 2: MAX_COUNT}, [3 * MAX_COUNT + 1, 3 * MAX_COUNT, 1])
check_two_sizes(3, 999_983, {3: 2, 999_983: MAX_COUNT}, [10**15, 999_983 * 10**8 + 6, 10**4000])
for seed in range(40):
    check_drawn_day(random.Random(seed))
    check_drawn_pair(random.Random(seed))
