#!/usr/bin/env python3
"""Runs README.md's examples, and checks that each prints what's shown, even after all of the others."""
import re
import shutil
import subprocess
from pathlib import Path

from harness import PROGRAM, answered

PROJECT = Path(__file__).resolve().parent.parent

shutil.copytree(PROJECT / "example", "example")
Path("tmp").mkdir()
Path("tmp/main").symlink_to(PROGRAM)

blocks = re.findall(r"```console\n(.*?)```", (PROJECT / "README.md").read_text(), re.DOTALL)
examples = re.findall(r"(?m)^\$ (.*)\n((?:(?!\n?\$ ).*\n)*)", "".join(blocks))
assert examples

for command, shown in examples * 2:
    printed = answered(subprocess.run(command, shell=True, capture_output=True, encoding="utf-8"))
    assert printed == shown, (command, printed)
