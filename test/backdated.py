#!/usr/bin/env python3
"""Checks that many backdated refusals take about as long as ones with no later declarations.

Only the last of the completed declarations takes from a line that had arrived, so a search for
each refusal would go through them all. Runs are compared by CPU time.

The first argument, if any, is the number of refusals and of completed declarations.
"""
from helpers import header, item_line, run, size_asked_for

SIZE = size_asked_for()
MOST_SLOWDOWN = 4


def tea(boxes, value="", source=None, kind="I"):
    return item_line(1, "TEA", boxes, "BOX", value, source and (source, 1), kind=kind)


def completed(number, day, source):
    return header(number, "OUT", day) + tea(1) + tea(1, 1, source, kind="W")


with open("history.txt", "w") as file:
    file.write(header("OLD", "IN", "2027-01-05") + tea(1, 1))
    file.write(header("NEW", "IN", "2027-02-01") + tea(SIZE, SIZE))
    file.writelines(completed(f"DONE-{n}", "2027-02-10", "NEW") for n in range(SIZE))
    file.write(completed("LAST", "2027-02-11", "OLD"))


def refuse_all(day, ending):
    with open("out.txt", "w") as file:
        for n in range(SIZE):
            file.write(header(f"OUT-{n}", "OUT", day) + tea(1, source="OLD" if n % 2 else None))
    result = run("history.txt", "out.txt", out=day, exit_codes=[1])
    reasons = result.printed[:-1]
    assert len(reasons) == SIZE
    assert all(reason.endswith(("short" + ending, "left" + ending)) for reason in reasons)
    return result


latest = refuse_all("2027-03-01", "").cpu_seconds
backdated = refuse_all("2027-01-10", "; LAST of 2027-02-11 has taken some").cpu_seconds
print(f"{latest:.1f} s with no later declarations, {backdated:.1f} s backdated")
assert backdated < MOST_SLOWDOWN * latest
