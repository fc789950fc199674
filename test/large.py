#!/usr/bin/env python3
# Runs the built program, $PROGRAM, on large sizes, enormous orders and many orders. It reads the
# answers back from the printed report, and checks them with Python's own arithmetic.
import heapq
import itertools
import math
import random
import re

from program import packs_in, run

DEFAULT_SHOWN = 10


# Returns each order's number of packs and how many are the largest, once they have been added up.
# For an impossible order, it returns the nearest amounts.
def read_answers(sizes, orders, result):
    answers = []
    for order, answer in zip(orders, result.answers(orders)):
        if answer.startswith("impossible"):
            nearest = [int(amount) for amount in re.findall(r"\d+", answer)]
            answers.append(("nearest", *([0] + nearest)[-2:]))
            continue
        packs = packs_in(answer, order)
        assert all(size in sizes for size in packs), answer
        answers.append(("packs", sum(packs.values()), packs.get(max(sizes), 0)))
    return answers


# Which amounts some sizes can make, found by marking every sum of packs. It uses no remainders.
class Fillable:
    def __init__(self, sizes):
        self.divisor = math.gcd(*sizes)
        steps = [size // self.divisor for size in sizes]

        # Once a whole smallest pack's worth of amounts in a row is marked, so is all that follows.
        self.end = 2 * max(steps)
        while (missed := self.unmarked(steps)).bit_length() > self.end - min(steps):
            self.end *= 2
        self.missed = missed.to_bytes(self.end // 8 + 1, "little")
        self.missed_multiples = missed.bit_count()
        self.last_missed_multiple = (missed.bit_length() - 1) * self.divisor

    def unmarked(self, steps):
        everything = (1 << self.end) - 1
        marked = 1
        for step in steps:
            while step < self.end:
                marked = (marked | marked << step) & everything
                step *= 2
        return everything ^ marked

    def __contains__(self, amount):
        at, left_over = divmod(amount, self.divisor)
        return left_over == 0 and (at >= self.end or not self.missed[at // 8] >> at % 8 & 1)


# Yields every amount that the sizes can make, smallest first.
def amounts_made(sizes):
    waiting, last = [0], None
    while True:
        amount = heapq.heappop(waiting)
        if amount != last:
            last = amount
            yield amount
            for size in sizes:
                heapq.heappush(waiting, amount + size)


def quantities(count):
    if count == math.inf:
        return "infinitely many quantities"
    return "1 quantity" if count == 1 else f"{count} quantities"


def listing(items, total, shown):
    first = [str(item) for item in itertools.islice(items, min(total, shown))]
    return ": " + ", ".join(first + ["..."] * (total > shown)) if first else "."


def expected_heading(sizes, today):
    if today.divisor > 1:
        gaps = f"Unfillable orders never end: every size is a multiple of {today.divisor}."
    elif today.missed_multiples == 0:
        gaps = "Every order can be filled."
    else:
        gaps = f"The largest unfillable order is {today.last_missed_multiple}. "
        gaps += f"In all, {quantities(today.missed_multiples)} can't be filled."
    return f"Pack sizes: {', '.join(map(str, sizes))}\n{gaps}"


def expected_retirement(size, sizes, today, filled_orders, shown):
    if sizes == [size]:
        return f"Retiring {size} loses every quantity, as it's the only size."
    after = Fillable([other for other in sizes if other != size])
    if size in after:
        return f"Retiring {size} loses nothing, as the other sizes make it."

    is_endless = size % after.divisor != 0
    count = math.inf if is_endless else after.missed_multiples - today.missed_multiples
    lost = (amount for amount in amounts_made(sizes) if amount not in after)
    lines = [f"Retiring {size} loses {quantities(count)}{listing(lost, count, shown)}"]
    if after.divisor > 1:
        lines.append(f"  Every remaining size is a multiple of {after.divisor}.")
    else:
        lines.append(f"  The largest unfillable order would be {after.last_missed_multiple}.")

    orders = [order for order in filled_orders if order not in after]
    if orders:
        listed = listing(orders, len(orders), shown)
        lines.append(f"  It would lose {len(orders)} of the orders above{listed}")
    return "\n".join(lines)


# `today` is only used for a loss that ends, so two coprime sizes don't need it.
def check_retirements(result, sizes, today, filled_orders, shown=DEFAULT_SHOWN):
    printed = result.paragraphs()[2:]
    expected = [expected_retirement(size, sizes, today, filled_orders, shown) for size in sizes]
    assert printed == expected, (sizes, printed, expected)


# Checks all of a report but the numbers of packs, and returns the answers to its orders.
def check_report(typed_sizes, orders, shown=DEFAULT_SHOWN):
    result = run(typed_sizes, orders, shown=shown)
    sizes = sorted(typed_sizes)
    today = Fillable(sizes)
    heading = result.paragraphs()[0]
    assert heading == expected_heading(sizes, today), (sizes, heading)
    check_retirements(result, sizes, today, [order for order in orders if order in today], shown)

    answers = read_answers(sizes, orders, result)
    for order, answer in zip(orders, answers):
        if order in today:
            assert answer[0] == "packs", (sizes, order, answer)
        else:
            start, step = order - order % today.divisor, today.divisor
            below = next(n for n in itertools.count(start, -step) if n in today)
            above = next(n for n in itertools.count(start + step, step) if n in today)
            assert answer == ("nearest", below, above), (sizes, order, answer)
    return answers


def check_every_order_up_to(sizes, last):
    fewest = [0]
    for amount in range(1, last + sizes[0] + 1):
        smaller = [fewest[amount - size] for size in sizes if size <= amount]
        fewest.append(min((packs + 1 for packs in smaller if packs is not None), default=None))

    # Of the ways with the fewest packs, the most largest packs that any has.
    most = [0] * len(fewest)
    for amount in range(sizes[-1], len(fewest)):
        rest = amount - sizes[-1]
        if fewest[rest] is not None and fewest[rest] + 1 == fewest[amount]:
            most[amount] = most[rest] + 1

    orders = range(1, last + 1)
    for order, answer in zip(orders, check_report(sizes, orders)):
        if fewest[order] is None:
            below = next(n for n in range(order, -1, -1) if fewest[n] is not None)
            above = next(n for n in range(order, len(fewest)) if fewest[n] is not None)
            assert answer == ("nearest", below, above), (sizes, order, answer)
        else:
            assert answer == ("packs", fewest[order], most[order]), (sizes, order, answer)


# With two sizes there are formulas for everything.
def check_two_sizes(small, large):
    last_gap = small * large - small - large
    orders = [last_gap, last_gap + 1, 2**63, 2**64 + 1, 10**4000 + 7]
    result = run([small, large], orders)
    assert f"order is {last_gap}. In all, {(last_gap + 1) // 2} quantities" in result.report

    answers = read_answers([small, large], orders, result)
    assert answers[0] == ("nearest", last_gap - 1, last_gap + 1)
    for order, answer in zip(orders[1:], answers[1:]):
        small_packs = order * pow(small, -1, large) % large
        large_packs = (order - small_packs * small) // large
        assert answer == ("packs", small_packs + large_packs, large_packs), order
    check_retirements(result, [small, large], None, orders[1:])


def check_largest_size():
    size = 10_000_000
    orders = [size * 10**30, size * 10**30 + 1]
    answers = check_report([size], orders)
    assert answers == [("packs", 10**30, 10**30), ("nearest", size * 10**30, size * (10**30 + 1))]


# Sizes that are drawn freely seldom share a divisor or make one another, so some are made to.
def check_drawn_sizes(seed):
    draw = random.Random(seed)
    factor = draw.choice([1, 1, 2, 15])
    drawn = [draw.randint(1, 3000 // factor) * factor for _ in range(draw.randint(1, 5))]
    extra = draw.choice([{draw.randint(1, 3000)}, {drawn[0] + drawn[-1]}, set()])
    scale = draw.choice([1, 1, 1, 6, 1666])
    sizes = sorted(extra.union(drawn))
    draw.shuffle(sizes)

    units = [draw.randint(1, 10 ** draw.choice([4, 5, 6, 19, 40])) for _ in range(60)] + sizes
    orders = [unit * scale + draw.choice([0, 0, 0, 1]) for unit in units]
    check_report([size * scale for size in sizes], orders, draw.choice([0, 1, 10, 200]))


check_every_order_up_to([137, 251, 499, 997, 1009], 100_000)
check_every_order_up_to([3, 253, 500], 100_000)  # These need many recipes in each row.
check_every_order_up_to([1494, 1500, 2994], 50_000)
check_two_sizes(999_983, 1_000_003)
check_largest_size()
check_report([70_001, 85_007, 91_237, 99_991, 100_003], [10**n + 1 for n in range(30)] + [155_008])
for seed in range(100):
    check_drawn_sizes(seed)
