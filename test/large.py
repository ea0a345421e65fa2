#!/usr/bin/env python3
"""Runs the built program on the largest files that it accepts, and on ones made to exhaust tomllib."""
import resource
from pathlib import Path

from harness import run


def expect_refusal(text, message):
    Path("high.toml").write_text(text)
    result = run("explain", "small")
    assert (result.returncode, result.stdout) == (1, ""), result
    assert result.stderr == f"whoset: high.toml: {message}\n", result.stderr


Path("schema.toml").write_text('"*" = "integer"')
Path("order.toml").write_text('large = ["low.toml", "high.toml"]\nsmall = ["high.toml"]')

# Each of these problems is a line of 6 KB. This goes first, since the peak is that of all runs so far.
long_name = '"' + r"\u0001" * 990 + '"'
Path("strings.toml").write_text('"*"."*" = "string"')
Path("high.toml").write_text(f"[{long_name}]\n" + "".join(f"k{n}=1\n" for n in range(99_000)))
Path("low.toml").write_text("")
result = run("--schema", "strings.toml", "check")
peak_bytes = resource.getrusage(resource.RUSAGE_CHILDREN).ru_maxrss * 1024
assert peak_bytes < 200_000_000, peak_bytes
problems = [f"{long_name}.k{n} should be a string, but is an integer" for n in range(100)]
assert (result.returncode, result.stdout) == (1, "")
assert result.stderr == "".join(f"whoset: high.toml: {each}\n" for each in [*problems, "and 98900 more problems"])

# With its top table, this has exactly 100,000 values, and 1,048,576 bytes.
Path("low.toml").write_text("".join(f"k{n}=1\n" for n in range(99_999)).ljust(1 << 20, "#"))
Path("high.toml").write_text("".join(f"k{n}=2\n" for n in range(99_990)))

assert run("check").returncode == 0
explanation = run("explain", "large").stdout
assert explanation.count("overrides  1 from low.toml") == 99_990
assert explanation.count("set by     low.toml") == 9
suggestion = run("suggest", "large", "k7", "3").stdout
assert "edit high.toml" in suggestion and "small (now 2 from high.toml)" in suggestion, suggestion

# `set` edits a file that's nearly full, and `unset` one that's full.
edit = run("set", "large", "k7", "3", "--also", "small").stdout
assert edit.startswith("Edited high.toml:\n  -8: k7=2\n  +8: k7=3\n"), edit
edit = run("set", "large", "k99995", "1", "--in", "high.toml", "--also", "small").stdout
assert edit.startswith("Edited high.toml:\n  +1: k99995 = 1\n"), edit
edit = run("unset", "large", "k99998").stdout
assert edit.startswith("Edited low.toml:\n  -99999: k99998=1\n"), edit

# The header that a new line goes under is found after nearly 100,000 tables with a long key.
Path("tables.toml").write_text('"*"."*"."*" = "integer"')
Path("low.toml").write_text("")
Path("high.toml").write_text(f"[{'t' * 990}]\n" + "".join(f"k{n}={{}}\n" for n in range(95_000)) + "[a]")
suggestion = run("--schema", "tables.toml", "suggest", "small", "a.b.c", "3").stdout
assert "in the table a, add b.c = 3" in suggestion, suggestion
edit = run("--schema", "tables.toml", "set", "small", "a.b.c", "3", "--also", "large").stdout
assert edit.startswith("Edited high.toml:\n  +95003: b.c = 3\n"), edit

# Each of nearly 100,000 sections is listed, with its line.
Path("arrays.toml").write_text("a = [{}]")
Path("high.toml").write_text("[[a]] # a\n" * 99_997)
suggestion = run("--schema", "arrays.toml", "suggest", "small", "a", "[]").stdout
removals = "".join(f"  remove the section [[a]] at line {n + 1}\n" for n in range(99_997))
assert f":\n{removals}  at the top of the file, add a = []\n" in suggestion, suggestion[:500]
edit = run("--schema", "arrays.toml", "set", "small", "a", "[]", "--also", "large").stdout
assert "".join(f"  -{n + 1}: [[a]] # a\n" for n in range(99_997)) + "  +1: a = []\n" in edit, edit[:500]
assert Path("high.toml").read_text() == "a = []\n"

# The last of nearly 100,000 entries in one pair of braces is removed.
entries = ",".join(f"k{n}=1" for n in range(99_997))
Path("braces.toml").write_text('t."*" = "integer"')
Path("high.toml").write_text(f"t={{{entries},last=1}}")
assert run("--schema", "braces.toml", "unset", "small", "t.last", "--also", "large").returncode == 0
assert Path("high.toml").read_text() == f"t={{{entries}}}"

expect_refusal("#" * ((1 << 20) + 1), "has more than 1,048,576 bytes")
expect_refusal(f"k = [{'1,' * 500_000}]", "has more than 100,000 values")
expect_refusal(f"[{'k.' * 5_000}k]", "is nested more than 32 levels deep")
expect_refusal(f"k = {'[' * 1_000_000}", "can't be parsed as TOML: it's nested too deeply")
expect_refusal(f"{'k.' * 20_000}k = 1", "can't be parsed as TOML: it needs too much memory")
