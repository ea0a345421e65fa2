#!/usr/bin/env python3
"""Holds a folder's lock, and checks that edits wait for it however they spell the folder."""
import fcntl
import os
import shutil
import subprocess
import time
from pathlib import Path

from harness import PROGRAM

Path("c/sub").mkdir(parents=True)
Path("link").symlink_to("c")
Path("c/order.toml").write_text('prod = ["prod.toml"]')
Path("c/schema.toml").write_text('"*" = "integer"')
Path("c/prod.toml").write_text("")

# Each is a working folder, and a path from there.
SPELLINGS = [
    *[(".", path) for path in ["c", "c/", "c/.", "./c/.", "c/./", "c/./.", "c//", "c/sub/..", "link", "link/."]],
    *[("c", path) for path in [".", "./.", f"{Path.cwd()}/c/."]],
    ("c/sub", "../."),
]

lock = os.open("c", os.O_RDONLY)
fcntl.flock(lock, fcntl.LOCK_EX)
runs = [
    subprocess.Popen([PROGRAM, path, "set", "prod", f"k{at}", "1"], cwd=cwd)
    for at, (cwd, path) in enumerate(SPELLINGS)
]
time.sleep(2)
early = [spelling for spelling, run in zip(SPELLINGS, runs) if run.poll() is not None]
os.close(lock)
codes = [run.wait() for run in runs]

assert early == [], early
assert codes == [0] * len(runs), codes
assert sorted(Path("c/prod.toml").read_text().splitlines()) == sorted(f"k{at} = 1" for at in range(len(runs)))

# If a copy takes the folder's place during the wait, the old folder's lock no longer gives a turn.
shutil.copytree("c", "new")
old_lock, new_lock = os.open("c", os.O_RDONLY), os.open("new", os.O_RDONLY)
fcntl.flock(old_lock, fcntl.LOCK_EX)
fcntl.flock(new_lock, fcntl.LOCK_EX)
run = subprocess.Popen([PROGRAM, "c/.", "set", "prod", "late", "1"])
time.sleep(1)
os.rename("c", "old")
os.rename("new", "c")
os.close(old_lock)
time.sleep(1)
text = Path("c/prod.toml").read_text()
os.close(new_lock)
run.wait()
assert "late" not in text  # It may have waited, or been refused.
