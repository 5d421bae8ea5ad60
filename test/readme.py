#!/usr/bin/env python3
# Runs each example in README.md on the built program, $PROGRAM, and checks what it prints.
import os
import re
import shutil
import subprocess
from pathlib import Path

PROJECT = Path(__file__).resolve().parent.parent

shutil.copytree(PROJECT / "samples", "samples")
os.mkdir("tmp")
os.symlink(os.environ["PROGRAM"], "tmp/main")

# An example is an indented line that starts with $, and the indented lines below it.
readme = (PROJECT / "README.md").read_text()
examples = re.findall(r"^    \$ (.*)\n((?:    [^$].*\n)*)", readme, re.MULTILINE)
assert examples
for command, shown in examples:
    run = subprocess.run(command, shell=True, capture_output=True, text=True)
    expected = re.sub(r"^    ", "", shown, flags=re.MULTILINE)
    assert run.stdout + run.stderr == expected, (command, run.stdout, run.stderr)
    assert (run.returncode != 0) == expected.startswith("error: "), (command, run.returncode)
