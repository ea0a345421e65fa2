#!/usr/bin/env python3
"""Adds each line that `suggest` gives to a file's text, exactly where it says, and parses the result.

The files are random, with names that need quotes, and with strings and arrays that look like tables.
"""
import datetime
import json
import tomllib
from pathlib import Path

from folders import put
from harness import answered, rounds, run
from layouts import Layout, draw_text, exact, instructions_in, parse_addition

NAMES = ["a", "a", "b", "1", "a.b", "", "é😀", "]#{=", "\\u0061", "\"'\\", "\b\t\n\f\r"]

# Each type in the schema, and how to draw one of its values.
SETTINGS = [
    ("integer", lambda rng: rng.randint(-1, 1)),
    ("float", lambda rng: rng.choice([1.5, 1e30])),
    ("datetime", lambda rng: datetime.datetime(2027, 1, rng.randint(1, 2))),
    ("string", lambda rng: draw_text(rng)),
    ("string", lambda rng: draw_text(rng)),
    ([["string"]], lambda rng: [[rng.choice(["a", "b", draw_text(rng)])] for _ in range(rng.randrange(3))]),
    ([{"a": {"b": "string"}}], lambda rng: [{"a": {"b": draw_text(rng)}} for _ in range(rng.randrange(3))]),
]


def draw_table(rng, key, unset):
    """Returns a schema and a tree that fits it, and lists in `unset` the settings that it lacks."""
    schema, tree = {}, {}
    for name in dict.fromkeys(rng.choices(NAMES, k=4)):
        if rng.random() < 0.6 - 0.15 * len(key):
            schema[name], table = draw_table(rng, (*key, name), unset)
            if table or rng.random() < 0.5:
                tree[name] = table
        else:
            schema[name], draw = rng.choice(SETTINGS)
            if rng.random() < 0.6:
                tree[name] = draw(rng)
            else:
                unset.append(((*key, name), draw(rng)))
    return schema, tree


def check_round(rng):
    unset = []
    while not unset:
        schema, tree = draw_table(rng, (), unset)
    key, value = rng.choice(unset)
    layout = Layout(rng, tree)
    Path("app.toml").write_bytes(layout.text.encode())
    Path("schema.toml").write_bytes(Layout(rng, schema).text.encode())

    typed_key = ".".join(json.dumps(name, ensure_ascii=False) for name in key)
    answer = answered(run("suggest", "--", "prod", typed_key, layout.value(value, None)))
    [instruction] = instructions_in(answer)
    table, _ = parse_addition(instruction)

    # The file still parses, the setting has the value, and nothing else has changed.
    put(tree, key, value)
    assert exact(tomllib.loads(layout.edited([instruction]))) == exact(tree), (layout.text, answer)

    assert table == layout.deepest_place(key), (layout.text, answer)


Path("order.toml").write_text('prod = ["app.toml"]')
for _, rng in rounds(120):
    check_round(rng)
