"""What the scripts share: the layout of declarations, and running the built program."""
import os
import resource
import subprocess
import sys
from typing import NamedTuple


def size_asked_for():
    """Returns the script's first argument, or the size that the gate runs it at."""
    return int(sys.argv[1]) if len(sys.argv) > 1 else 100_000


def header(number, direction, day):
    return f"H {number:16} {direction:3} {day} AE-1001\n"


def item_line(item, product, quantity, unit, value="", source=None, kind="I"):
    """Lays out an I or a W line. `source` is an incoming declaration and its item number."""
    named = f"{source[0]:16} {source[1]:4}" if source else ""
    return f"{kind} {item:4} {product:16} CN {quantity:15} {unit:6} {value:>15} {named}".rstrip() + "\n"


class Run(NamedTuple):
    printed: list
    cpu_seconds: float  # Unlike the time on the clock, a busy machine makes little difference to it.


def cpu_seconds_so_far():
    usage = resource.getrusage(resource.RUSAGE_CHILDREN)
    return usage.ru_utime + usage.ru_stime


def run(*arguments, out, exit_codes):
    """Runs the program into the folder `out`, and checks its exit code."""
    before = cpu_seconds_so_far()
    result = subprocess.run([os.environ["PROGRAM"], *arguments, "--out", out], stdout=subprocess.PIPE, text=True)
    assert result.returncode in exit_codes, result.returncode
    return Run(result.stdout.splitlines(), cpu_seconds_so_far() - before)


def warnings_of_run(*arguments, out, exit_codes=(1,)):
    """Runs the program with recipes.txt, and returns its warnings, which its statement has to end with."""
    printed = run(*arguments, "--recipes", "recipes.txt", out=out, exit_codes=exit_codes).printed
    print(printed[-1])
    warnings = [line for line in printed if line.startswith("warning")]
    assert open(f"{out}/statement.txt").read().partition("\nWARNINGS\n\n")[2].splitlines() == warnings
    return warnings
