#!/usr/bin/env python3
# Checks that the built program, $PROGRAM, doesn't slow down where it needn't. It's timed against
# itself, in processor time, so the limits suit a slow or a busy machine.
import math
import os
import resource
import subprocess

SMALL_SIZES = [6, 9, 20]


# Stops the program at the limit, before it can take all the memory.
def processor_seconds(sizes, orders, shown, limit=60):
    command = [os.environ["PROGRAM"], ",".join(map(str, sizes)), "-f", "-", "--show", str(shown)]
    before = resource.getrusage(resource.RUSAGE_CHILDREN)
    result = subprocess.run(
        command,
        input="".join(f"{order}\n" for order in orders).encode(),
        stdout=subprocess.DEVNULL,
        preexec_fn=lambda: resource.setrlimit(resource.RLIMIT_CPU, (limit, limit)),
    )
    after = resource.getrusage(resource.RUSAGE_CHILDREN)
    case = f"{sizes} with {len(orders)} orders and --show {shown}"
    assert result.returncode == 0, f"{case} ended with {result.returncode}, given {limit} s"
    return after.ru_utime + after.ru_stime - before.ru_utime - before.ru_stime


# A report should take about as long as these sizes do with nothing to answer or list, plus what
# small sizes take to answer and list as much.
def check_speed(sizes, orders=(), shown=0):
    tables = processor_seconds(sizes, [], 0)
    answers = processor_seconds(SMALL_SIZES, orders, shown)
    processor_seconds(sizes, orders, shown, limit=math.ceil(1 + 5 * tables + 20 * answers))


check_speed([1, 50_001, 100_000], [10**21 + 99_999])
