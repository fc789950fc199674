#!/usr/bin/env python3
# Checks that the built program, $PROGRAM, doesn't slow down where it needn't. It's timed against
# itself, in processor time, so the limits suit a slow or a busy machine.
import math
import os
import random
import resource
import subprocess

SMALL_SIZES = [6, 9, 20]


# Stops the program at the limit, before it can take all the memory.
def processor_seconds(sizes, orders, shown, limit=60):
    command = [os.environ["PROGRAM"], ",".join(map(str, sizes)), "-f", "-", "--show", str(shown)]
    before = resource.getrusage(resource.RUSAGE_CHILDREN)
    result = subprocess.run(
        command,
        input="".join(f"{order}\n" for order in orders).encode(),
        stdout=subprocess.DEVNULL,
        preexec_fn=lambda: resource.setrlimit(resource.RLIMIT_CPU, (limit, limit)),
    )
    after = resource.getrusage(resource.RUSAGE_CHILDREN)
    case = f"{sizes} with {len(orders)} orders and --show {shown}"
    assert result.returncode == 0, f"{case} ended with {result.returncode}, given {limit} s"
    return after.ru_utime + after.ru_stime - before.ru_utime - before.ru_stime


# A report should take about as long as these sizes do with nothing to answer or list, plus what
# small sizes take to answer and list as much.
def check_speed(sizes, orders=(), shown=0):
    tables = processor_seconds(sizes, [], 0)
    answers = processor_seconds(SMALL_SIZES, orders, shown)
    processor_seconds(sizes, orders, shown, limit=math.ceil(1 + 5 * tables + 20 * answers))


# Sizes that are drawn freely are seldom the slow ones, so most are put near a simple fraction of
# the largest, such as none, half or all of it.
def draw_sizes(draw):
    largest = draw.randint(30_000, 100_000)
    sizes = {largest}
    for _ in range(draw.randint(1, 4)):
        parts = draw.choice([1, 2, 2, 3, 4, 1000])
        size = largest * draw.randint(0, parts) // parts + draw.randint(-3, 3)
        sizes.add(min(max(size, 1), largest - 1))
    factor = draw.choice([1, 1, 6])
    return sorted(size * factor for size in sizes)


# From the square of the largest size on, an order costs no more than a tiny one.
def check_enormous_orders(draw):
    sizes = draw_sizes(draw)
    orders = [sizes[-1] ** 2 + draw.randint(0, 10 ** draw.choice([6, 12, 40])) for _ in range(50)]
    check_speed(sizes, orders + [draw.randint(0, 1000)])


# Orders of a few packs are often impossible, and enormous ones take the longest recipes. Those
# between can need a larger table, as README.md says.
def check_many_orders(draw):
    sizes = draw_sizes(draw)
    ends = [3 * sizes[-1], 10**20]
    check_speed(sizes, [draw.randint(0, end) for end in ends for _ in range(15_000)])


# Sizes that are close together lose the fewest quantities, and so have the longest way between them.
def check_many_losses(draw):
    sizes = draw_sizes(draw)
    close = [sizes[-1] - below for below in draw.sample(range(6), draw.randint(2, 5))]
    check_speed(sizes, shown=30_000)
    check_speed(close, shown=30_000)


for seed in range(60):
    check_enormous_orders(random.Random(seed))
for seed in range(12):
    check_many_orders(random.Random(seed))
    check_many_losses(random.Random(seed))
check_speed([1, 50_001, 100_000], [10**21 + 99_999])
check_speed([1, 1_000_000], range(900_000, 920_000))  # Each takes many small packs.
check_speed([99_991, 100_003], range(1, 20_000))  # Each is far from what can be filled.
check_speed([100_000, 100_001, 100_002, 100_003], shown=40_000)  # The losses are far apart.
