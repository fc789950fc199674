# Runs the built program, $PROGRAM, for the scripts beside this one.
import os
import re
import resource
import subprocess
from dataclasses import dataclass

# What any run on hard orders may take. They allow for a slow machine and a development build.
MOST_SECONDS = 10
MOST_KILOBYTES = 500_000


@dataclass
class Run:
    report: str
    seconds: float  # of processor time, so a busy machine doesn't add to it
    kilobytes: int  # this run's peak memory, or the script's own at the time, if that's more

    def paragraphs(self):
        return self.report.removesuffix("\n").split("\n\n")

    # What each order line says after its number.
    def answers(self, orders):
        answers = []
        for order, line in zip(orders, self.paragraphs()[1].split("\n"), strict=True):
            heading, answer = line.split(": ")
            assert heading == f"Order {order}", (order, line)
            answers.append(answer)
        return answers


def stock_list(stock):
    return ",".join(f"{size}={count}" for size, count in stock.items())


# The run has to succeed within the limits that are given. It's stopped at `most_seconds`, before
# it can take all the memory.
def run(sizes, orders, stock=None, shown=None, carry=False, most_seconds=None, most_kilobytes=None):
    arguments = [",".join(map(str, sizes)), "--file", "-"]
    if stock:
        arguments += ["--stock", stock_list(stock)]
    if shown is not None:
        arguments += ["--show", str(shown)]
    if carry:
        arguments.append("--carry")

    def limit_time():
        if most_seconds is not None:
            resource.setrlimit(resource.RLIMIT_CPU, (most_seconds, most_seconds))

    with subprocess.Popen(
        [os.environ["PROGRAM"], *arguments],
        stdin=subprocess.PIPE,
        stdout=subprocess.PIPE,
        text=True,
        preexec_fn=limit_time,
    ) as child:
        # The program reads every order before it prints, so neither side waits for the other.
        child.stdin.write("".join(f"{order}\n" for order in orders))
        child.stdin.close()
        report = child.stdout.read()
        _, status, usage = os.wait4(child.pid, 0)
        child.returncode = os.waitstatus_to_exitcode(status)

    result = Run(report, usage.ru_utime + usage.ru_stime, usage.ru_maxrss)
    case = f"{' '.join(arguments)}, with {len(orders)} orders from {list(orders[:1])},"
    assert child.returncode == 0, f"{case} ended with {child.returncode} after {result.seconds} s"
    if most_kilobytes is not None:
        assert result.kilobytes < most_kilobytes, f"{case} took {result.kilobytes} KB"
    return result


# Fails unless the run keeps within those limits, and returns its answers.
def check_no_stall(sizes, orders, stock=None):
    limits = {"most_seconds": MOST_SECONDS, "most_kilobytes": MOST_KILOBYTES}
    return run(sizes, orders, stock, shown=0, **limits).answers(orders)


# Returns how many packs of each size an answer has, once they have been added up.
def packs_in(answer, order):
    terms = [(int(size), int(count)) for count, size in re.findall(r"(\d+) x (\d+)", answer)]
    packs = dict(terms)
    assert len(packs) == len(terms), answer
    assert sum(size * count for size, count in terms) == order, (order, answer)
    assert int(re.search(r"\((\d+) packs?\)$", answer)[1]) == sum(packs.values()), answer
    return packs
