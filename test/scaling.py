#!/usr/bin/env python3
"""Checks that items take about as long in one long declaration as in many short ones.

Both runs are timed on the same machine and by CPU time, so a slow or busy one makes no difference.
"""
import os
import resource
import shutil
import subprocess

ITEMS = 9999  # The most that a declaration can have.
LINES = 200_000
MOST_SLOWDOWN = 4


def declarations(direction, day, items, per_declaration):
    for at, (product, quantity, unit, value) in enumerate(items):
        if at % per_declaration == 0:
            yield f"H {f'{direction}-{at:06}':16} {direction:3} {day} AE-1001\n"
        yield f"I {at % per_declaration + 1:4} {product:16} CN {quantity:15} {unit:6} {value:>15}\n"


def seconds(items, per_declaration, exit_code):
    with open("out.txt", "w") as file:
        file.writelines(declarations("OUT", "2027-01-02", items, per_declaration))
    shutil.rmtree("results", ignore_errors=True)
    before = resource.getrusage(resource.RUSAGE_CHILDREN)
    command = [os.environ["PROGRAM"], "in.txt", "out.txt", "--out", "results"]
    assert subprocess.run(command, stdout=subprocess.DEVNULL).returncode == exit_code
    after = resource.getrusage(resource.RUSAGE_CHILDREN)
    return after.ru_utime + after.ru_stime - before.ru_utime - before.ru_stime


with open("in.txt", "w") as file:
    file.writelines(declarations("IN", "2027-01-01", [("P", 1, "PCS", 100)] * LINES, 100))

items = [("P", LINES // ITEMS, "PCS", "")] * ITEMS
short, long = seconds(items, 10, 0), seconds(items, ITEMS, 0)
print(f"{short:.1f} s in short declarations, {long:.1f} s in a long one")
assert long < MOST_SLOWDOWN * short
