#!/usr/bin/env python3
# Runs the built program, $PROGRAM, on large sizes, enormous orders and many orders. It reads the
# answers back from the printed report, and checks them with Python's own arithmetic.
import os
import re
import subprocess


def run(sizes, orders):
    command = [os.environ["PROGRAM"], ",".join(map(str, sizes)), "--file", "-"]
    text = "".join(f"{order}\n" for order in orders)
    return subprocess.run(command, input=text, capture_output=True, text=True, check=True).stdout


# Returns each order's number of packs, or its nearest amounts, once its packs have been added up.
def read_answers(sizes, orders, report):
    lines = re.findall(r"^Order (\d+): (.*)$", report, re.MULTILINE)
    assert [int(order) for order, _ in lines] == list(orders)
    answers = []
    for order, answer in lines:
        if answer.startswith("impossible"):
            nearest = [int(amount) for amount in re.findall(r"\d+", answer)]
            answers.append(tuple([0] + nearest)[-2:])
            continue
        packs = [(int(count), int(size)) for count, size in re.findall(r"(\d+) x (\d+)", answer)]
        assert all(size in sizes for _, size in packs), answer
        assert sum(count * size for count, size in packs) == int(order), answer
        total = int(re.search(r"\((\d+) packs?\)$", answer)[1])
        assert total == sum(count for count, _ in packs), answer
        answers.append(total)
    return answers


def check_every_order_up_to(sizes, last):
    fewest = [0]
    for amount in range(1, last + sizes[0] + 1):
        smaller = [fewest[amount - size] for size in sizes if size <= amount]
        fewest.append(min((packs + 1 for packs in smaller if packs is not None), default=None))

    orders = range(1, last + 1)
    for order, answer in zip(orders, read_answers(sizes, orders, run(sizes, orders))):
        if fewest[order] is None:
            below = next(n for n in range(order, -1, -1) if fewest[n] is not None)
            above = next(n for n in range(order, len(fewest)) if fewest[n] is not None)
            assert answer == (below, above), (sizes, order, answer)
        else:
            assert answer == fewest[order], (sizes, order, answer)


# With two sizes there are formulas for everything.
def check_two_sizes(small, large):
    last_gap = small * large - small - large
    orders = [last_gap, last_gap + 1, 2**63, 2**64 + 1, 10**4000 + 7]
    report = run([small, large], orders)
    assert f"order is {last_gap}. In all, {(last_gap + 1) // 2} quantities" in report

    answers = read_answers([small, large], orders, report)
    assert answers[0] == (last_gap - 1, last_gap + 1)
    for order, answer in zip(orders[1:], answers[1:]):
        small_packs = order * pow(small, -1, large) % large
        assert answer == small_packs + (order - small_packs * small) // large, order


def check_largest_size():
    size = 2**31 - 1
    orders = [size * 10**30, size * 10**30 + 1]
    answers = read_answers([size], orders, run([size], orders))
    assert answers == [10**30, (size * 10**30, size * (10**30 + 1))]


check_every_order_up_to([137, 251, 499, 997, 1009], 100_000)
check_every_order_up_to([3, 253, 500], 100_000)  # These need many recipes in each row.
check_every_order_up_to([1494, 1500, 2994], 50_000)
check_two_sizes(999_983, 1_000_003)
check_largest_size()
