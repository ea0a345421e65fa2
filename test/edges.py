#!/usr/bin/env python3
"""Makes the largest edits that `suggest` allows at each limit, and checks that the file still loads."""
from pathlib import Path

from harness import answered, run
from layouts import parse_addition

MAX_BYTES = 1 << 20
NO_ROOM = (1, "whoset: app.toml: is the file to edit, but that may take it over the limits on size\n")


def suggest(text, key, value):
    Path("app.toml").write_bytes(text.encode())
    return run("suggest", "prod", key, value)


def expect_edit(text, key, value, add_line):
    _, line = parse_addition(answered(suggest(text, key, value)).split("\n")[1].strip())
    assert answered(suggest(add_line(text, line), key, value)).startswith("No edit is needed")


def expect_refusal(text, key, value, refusal):
    result = suggest(text, key, value)
    assert (result.returncode, result.stderr) == refusal and not result.stdout, result


def at_top(text, line):
    return f"{line}\r\n{text}"


def in_braces(text, line):
    return text.replace("{", f"{{ {line}, ", 1)


Path("order.toml").write_text('prod = ["app.toml"]')

# What counts is the bytes of the line as it's written, which can be far more than were typed.
Path("schema.toml").write_text('"*"."*" = "string"')
key, value = "t.'é\t'", "😀\x01" * 100
fullest = MAX_BYTES - len('t."é\\t" = ""'.encode()) - 100 * len("😀\\u0001".encode()) - 13
for start, add_line in [("", at_top), ("t = { a = '' }", in_braces)]:
    expect_edit(start.ljust(fullest, "#"), key, value, add_line)
    expect_refusal(start.ljust(fullest + 1, "#"), key, value, NO_ROOM)

# The edit adds six values: a, b, c's array, its table, d's array and 1. The file has two besides z's items.
Path("schema.toml").write_text('z = ["integer"]\na.b.c = [{ d = ["integer"] }]')
expect_edit(f"z = [{'0,' * 99_992}]", "a.b.c", "[{ d = [1] }]", at_top)
expect_refusal(f"z = [{'0,' * 99_993}]", "a.b.c", "[{ d = [1] }]", NO_ROOM)

deepest = ".".join("a" * 31)
Path("schema.toml").write_text(f'{deepest} = ["integer"]')
expect_edit("", deepest, "[1]", at_top)
expect_refusal("", deepest, "[[1]]", (2, "whoset: the value is nested more than 32 levels deep\n"))

longest = f"a.{'b' * 998}"
Path("schema.toml").write_text('"*"."*" = [{ "*" = "integer" }]')
expect_edit("", longest, "[{ c = 1 }]", at_top)
expect_refusal("", longest, "[{ cc = 1 }]", (2, "whoset: the value has a key of more than 1,000 bytes\n"))
