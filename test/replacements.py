#!/usr/bin/env python3
"""Replaces an array of tables in a file's text, exactly as `suggest` says, and parses the result.

The files are random. An array may be in brackets or in sections, with more sections inside its items,
other tables in between, and strings that look like headers. A lower layer has the same settings.
"""
import tomllib
from pathlib import Path

from folders import leaves, put, table_at
from harness import answered, rounds, run
from layouts import Layout, draw_text, exact, instructions_in, parse_addition, parse_removal

NAMES = ["a", "a", "ab", "b", "a.b", "", "é😀", "]]#", "\"'\\\n"]


def draw_table_shape(rng, depth):
    shape = {}
    for name in rng.choices(NAMES, k=3):
        if rng.random() < 0.9 - 0.2 * depth:
            table = draw_table_shape(rng, depth + 1)
            shape[name] = rng.choice([table, [table]])
        else:
            shape[name] = "string"
    return shape


def draw_value(rng, shape):
    if isinstance(shape, dict):
        return {name: draw_value(rng, each) for name, each in shape.items() if rng.random() < 0.8}
    if isinstance(shape, list):
        return [draw_value(rng, shape[0]) for _ in range(rng.randrange(4))]
    return draw_text(rng)


def check_round(rng):
    arrays = []
    while not arrays:
        schema = draw_table_shape(rng, 0)
        tree = draw_value(rng, schema)
        arrays = [(key, value) for key, value in leaves(tree) if isinstance(value, list)]
    [(key, old)] = rng.choices(arrays, weights=[len(key) ** 2 for key, _ in arrays])
    value = old
    while value == old:
        value = draw_value(rng, table_at(schema, key))

    layout = Layout(rng, tree)
    Path("schema.toml").write_bytes(Layout(rng, schema).text.encode())
    Path("base.toml").write_bytes(Layout(rng, tree).text.encode())
    Path("app.toml").write_bytes(layout.text.encode())
    answer = answered(run("suggest", "--", "prod", layout.key(key), layout.value(value, None)))
    assert answer.split("\n")[0].endswith(", edit app.toml:"), answer

    # The file still parses, it has the value itself, and nothing else has changed.
    instructions = instructions_in(answer)
    put(tree, key, value)
    assert exact(tomllib.loads(layout.edited(instructions))) == exact(tree), (layout.text, answer)

    own_headers = [header for header in layout.headers() if header[0][: len(key)] == key]
    assert [parse_removal(each) for each in instructions[:-1]] == own_headers, (layout.text, answer)
    if own_headers:
        assert parse_addition(instructions[-1])[0] == layout.deepest_place(key), (layout.text, answer)


Path("order.toml").write_text('prod = ["base.toml", "app.toml"]')
for _, rng in rounds(60):
    check_round(rng)
