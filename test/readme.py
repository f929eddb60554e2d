#!/usr/bin/env python3
"""Runs each command that README.md shows after a $, and compares what it prints with what's shown."""
import os
import re
import shutil
import subprocess
from pathlib import Path

PROJECT = Path(__file__).resolve().parent.parent
shutil.copytree(PROJECT / "example", "example")
os.mkdir("tmp")

# What a command prints runs to the next command, or to the end of its indented block.
shown = re.findall(r"^    \$ (.*)\n((?:\n*    (?!\$).*\n)*)", (PROJECT / "README.md").read_text(), re.MULTILINE)
exit_codes = []
for command, output in shown:
    result = subprocess.run(command.replace("tmp/main", '"$PROGRAM"'), shell=True, capture_output=True, text=True)
    assert result.stdout.splitlines() == [line[4:] for line in output.splitlines()], (command, result)
    assert result.stderr == "", (command, result)
    if command.startswith("tmp/main"):
        exit_codes.append(result.returncode)

assert exit_codes == [1, 0, 0], exit_codes
