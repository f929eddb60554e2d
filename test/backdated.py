#!/usr/bin/env python3
"""Checks that many backdated refusals take about as long as ones with no later declarations.

Only the last of the completed declarations takes from a line that had arrived, so a search for
each refusal would go through them all. Runs are compared by CPU time.

The first argument, if any, is the number of refusals and of completed declarations.
"""
import os
import resource
import subprocess
import sys

SIZE = int(sys.argv[1]) if len(sys.argv) > 1 else 100_000
MOST_SLOWDOWN = 4


def header(number, direction, day):
    return f"H {number:16} {direction:3} {day} AE-1001\n"


def line(kind, boxes, value="", source=""):
    return f"{kind}    1 {'TEA':16} IN {boxes:15} BOX    {value:>15} {source and f'{source:16}    1'}\n"


def completed(number, day, source):
    return header(number, "OUT", day) + line("I", 1) + line("W", 1, 1, source)


with open("history.txt", "w") as file:
    file.write(header("OLD", "IN", "2027-01-05") + line("I", 1, 1))
    file.write(header("NEW", "IN", "2027-02-01") + line("I", SIZE, SIZE))
    file.writelines(completed(f"DONE-{n}", "2027-02-10", "NEW") for n in range(SIZE))
    file.write(completed("LAST", "2027-02-11", "OLD"))


def seconds(day, ending):
    with open("out.txt", "w") as file:
        for n in range(SIZE):
            file.write(header(f"OUT-{n}", "OUT", day) + line("I", 1, source="OLD" if n % 2 else ""))
    before = resource.getrusage(resource.RUSAGE_CHILDREN)
    command = [os.environ["PROGRAM"], "history.txt", "out.txt", "--out", day]
    result = subprocess.run(command, stdout=subprocess.PIPE, text=True)
    after = resource.getrusage(resource.RUSAGE_CHILDREN)
    reasons = result.stdout.splitlines()[:-1]
    assert result.returncode == 1 and len(reasons) == SIZE
    assert all(reason.endswith(("short" + ending, "left" + ending)) for reason in reasons)
    return after.ru_utime + after.ru_stime - before.ru_utime - before.ru_stime


latest = seconds("2027-03-01", "")
backdated = seconds("2027-01-10", "; LAST of 2027-02-11 has taken some")
print(f"{latest:.1f} s with no later declarations, {backdated:.1f} s backdated")
assert backdated < MOST_SLOWDOWN * latest
