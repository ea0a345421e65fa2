#!/usr/bin/env python3
"""Runs every command on 5,000 tenants with a file each, and gives it 10 seconds."""
import functools
from pathlib import Path

import harness

TENANTS = [f"t{n}" for n in range(1, 5001)]
run = functools.partial(harness.run, seconds=10)

Path("order.toml").write_text("".join(f'{name} = ["base.toml", "{name}.toml"]\n' for name in ["prod", *TENANTS]))
Path("schema.toml").write_text('timeout = "integer"\nlimit = "integer"\n')
Path("base.toml").write_text("timeout = 30\n")
Path("prod.toml").write_text("timeout = 5\n")
for name in TENANTS:
    Path(f"{name}.toml").write_text(f"timeout = {name[1:]}\n")

assert run("check").stdout == "Checked 5,001 environments, and found no problems.\n"
assert "timeout = 4999\n  set by     t4999.toml\n" in run("explain", "t4999").stdout
assert "change timeout from 4999 to 99\n" in run("suggest", "t4999", "timeout", "99").stdout
assert run("set", "t7", "timeout", "99").stdout == (
    "Edited t7.toml:\n  -1: timeout = 7\n  +1: timeout = 99\n\n"
    "timeout changes in:\n  t7: 7 from t7.toml -> 99 from t7.toml\n"
)
assert Path("t7.toml").read_text() == "timeout = 99\n"
assert run("unset", "t7", "timeout").stdout.endswith("t7: 99 from t7.toml -> 30 from base.toml\n")
consent = [word for name in TENANTS for word in ["--also", name]]
edit = run("set", "prod", "limit", "1", "--in", "base.toml", *consent)
assert edit.stdout.endswith(f"  prod, {', '.join(TENANTS)}: unset -> 1 from base.toml\n"), edit.stderr

# Each of these has its own problem. The first two would make one sound file if they were joined.
broken = {
    "t300.toml": ('timeout = """\n', "can't be parsed as TOML: Unterminated string (at end of document)"),
    "t301.toml": ('"""\n', "can't be parsed as TOML: Expected '=' after a key in a key/value pair (at line 1, column 3)"),
    "t599.toml": ('timeout = "599"\n', "timeout should be an integer, but is a string"),
    "t1000.toml": (f"k = {'[' * 1_000}", "can't be parsed as TOML: it's nested too deeply"),
    "t2000.toml": ("#" * ((1 << 20) + 1), "has more than 1,048,576 bytes"),
    "t5000.toml": (f"[{'k.' * 40}k]", "is nested more than 32 levels deep"),
}


def expect_problems(seconds):
    for file, (text, _) in broken.items():
        Path(file).write_text(text)
    files = sorted(broken, key=lambda file: int(file[1:-5]))
    result = run("check", seconds=seconds)
    assert (result.returncode, result.stdout) == (1, ""), result
    assert result.stderr == "".join(f"whoset: {file}: {broken[file][1]}\n" for file in files), result.stderr


expect_problems(10)

# This one may use its own 30 seconds.
broken["t3000.toml"] = (f"{'k.' * 20_000}k = 1", "can't be parsed as TOML: it needs too much memory")
expect_problems(40)
