#!/usr/bin/env python3
# Runs the built program, $PROGRAM, on orders that are hard to search for. Each run has to give the
# right answers within seconds, and in well under 1 GB.
import os
import resource
import subprocess

# In processor time. It allows for a slow machine and a development build.
MOST_SECONDS = 10
MOST_KILOBYTES = 500_000


# Returns what each order line says after its number.
def answers(sizes, stock, orders):
    command = [os.environ["PROGRAM"], ",".join(map(str, sizes)), "--file", "-", "--show", "0"]
    if stock:
        command += ["--stock", ",".join(f"{size}={count}" for size, count in stock.items())]
    result = subprocess.run(
        command,
        input="".join(f"{order}\n" for order in orders),
        capture_output=True,
        text=True,
        preexec_fn=lambda: resource.setrlimit(resource.RLIMIT_CPU, (MOST_SECONDS, MOST_SECONDS)),
    )
    case = f"{sizes} from the stock {stock}, for {len(orders)} orders from {orders[0]},"
    assert result.returncode == 0, f"{case} ended with {result.returncode}, given {MOST_SECONDS} s"
    kilobytes = resource.getrusage(resource.RUSAGE_CHILDREN).ru_maxrss
    assert kilobytes < MOST_KILOBYTES, f"{case} took {kilobytes} KB"

    lines = result.stdout.split("\n\n")[1].split("\n")
    pairs = zip(orders, lines, strict=True)
    return [line.removeprefix(f"Order {order}: ") for order, line in pairs]


def check(sizes, stock, expected):
    printed = answers(sizes, stock, list(expected))
    assert printed == list(expected.values()), (sizes, stock, printed)


def short(below, above):
    return f"short of stock, nearest are {below} and {above}"


def check_few_loose_screws():
    tens = [240, 350, 420, 460, 580, 610, 650, 670, 720, 820, 900, 930]
    check([1, *tens], {1: 3} | dict.fromkeys(tens, 1000), {5000005: short(5000003, 5000010)})
    check([1, 30003, 60009, 90021, 99999], {1: 1}, {10**21 + 1: short(10**21, 10**21 + 2)})

    stock = {1: 1, 876: 41000, 918: 1594, 942: 1851, 996: 3040}
    orders = range(20_000_000, 20_594_595, 6006)
    check(list(stock), stock, {order: short(order - 1, order + 4) for order in orders})


def check_close_sizes():
    stock = dict.fromkeys(range(9996, 10001), 1600)
    packs = "46 x 10000 + 975 x 9999 + 1600 x 9998 + 1600 x 9997 + 1600 x 9996 (5821 packs)"
    check(list(stock), stock, {58194625: packs})

    stock = {4974: 14, 4980: 44, 4985: 2, 4986: 902, 4988: 663, 4989: 3, 4991: 454, 4996: 33}
    check(list(stock), stock, {5633239: short(5633081, 5634082)})


check_few_loose_screws()
check_close_sizes()
