#!/usr/bin/env python3
"""Replaces files over and over during runs, as `sed -i` does. A disk such as ext4 then gives one
file's inode to the next, though no file ever has two names."""
import threading
from pathlib import Path

from harness import answered, run

TENANTS = 10
texts = {f"t{n}.toml": f"timeout = {n}" for n in range(TENANTS)}
texts["order.toml"] = "".join(f't{n} = ["t{n}.toml"]\n' for n in range(TENANTS))
texts["schema.toml"] = 'timeout = "integer"'


def replace_all():
    for file, text in texts.items():
        Path("next").write_text(text)
        Path("next").rename(file)


def churn():
    while True:
        replace_all()


replace_all()
threading.Thread(target=churn, daemon=True).start()
for command in [["check"], ["explain", "t0"], ["suggest", "t0", "timeout", "7"]] * 15:
    answered(run(*command))
