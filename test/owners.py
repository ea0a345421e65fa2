#!/usr/bin/env python3
"""Edits a service's file, with and without the right to give files away."""
import os
import shutil
import subprocess
import sys
from pathlib import Path

SERVICE = 1234
NO_CHOWN = ["setpriv", "--bounding-set=-chown"]
FILE = Path("prod.toml")

if os.geteuid() != 0 or not shutil.which("setpriv") or subprocess.run([*NO_CHOWN, "true"]).returncode:
    Path(os.environ["SKIP_FILE"]).write_text("this takes root and setpriv")
    sys.exit()


def edit(prefix, mode):
    """Returns the exit code, and then the file's text, owner and mode."""
    FILE.unlink(missing_ok=True)
    FILE.write_text("timeout = 5")
    os.chown(FILE, SERVICE, os.getegid())
    FILE.chmod(mode)
    command = [*prefix, os.environ["PROGRAM"], ".", "set", "prod", "timeout", "7"]
    result = subprocess.run(command, capture_output=True, text=True)
    assert result.returncode == 0 or "prod.toml: wasn't edited, since its owner" in result.stderr, result
    assert sorted(os.listdir()) == ["order.toml", "prod.toml", "schema.toml"], os.listdir()
    return result.returncode, FILE.read_text(), FILE.stat().st_uid, FILE.stat().st_mode & 0o7777


Path("order.toml").write_text('prod = ["prod.toml"]')
Path("schema.toml").write_text('timeout = "integer"')

assert edit([], 0o660) == (0, "timeout = 7", SERVICE, 0o660)
assert edit([], 0o7664) == (0, "timeout = 7", SERVICE, 0o664)
assert edit(NO_CHOWN, 0o664) == (0, "timeout = 7", 0, 0o664)
assert edit(NO_CHOWN, 0o660) == (1, "timeout = 5", SERVICE, 0o660)
