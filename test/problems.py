#!/usr/bin/env python3
"""Fills random files with problems, and checks that each is either printed or counted.

A file has none, a few, about 100 or many more, spread over its tables and arrays at any depth.
The schema and the order get them too.
"""
import json
import re
import tomllib
from pathlib import Path

from folders import FILES, NAMES, SCALARS
from harness import answered, rounds, run
from layouts import Layout

COUNTS = [0, 1, 2, 99, 100, 101, 102, 350, 1_200]


def schema_of(depth):
    below = {"table": schema_of(depth - 1), "items": [schema_of(depth - 1)]} if depth else {}
    return {"numbers": ["integer"], "labels": {"*": "integer"}, **below}


def split(rng, count, parts):
    cuts = sorted(rng.choice([0, count, rng.randint(0, count)]) for _ in range(parts - 1))
    return [end - start for start, end in zip([0, *cuts], [*cuts, count])]


def draw_names(rng, count):
    return [f"{rng.choice(NAMES)}-{n}" for n in range(count)]


def draw_layer(rng, count, depth):
    """Returns a tree that would fit `schema_of(depth)`, but for `count` problems."""
    unknown, numbers, labels, *below = split(rng, count, 6 if depth else 3)
    tree = dict.fromkeys(draw_names(rng, unknown), "unknown")
    tree["numbers"] = rng.sample(["mistyped"] * numbers + [1, 2], numbers + 2)
    tree["labels"] = {"sound": 1, **dict.fromkeys(draw_names(rng, labels), "mistyped")}
    if depth:
        tree["table"], *tree["items"] = [draw_layer(rng, each, depth - 1) for each in below]
    return tree


def draw_schema(rng, count, depth):
    own, *below = split(rng, count, 3 if depth else 1)
    tree = {"sound": "date", **{name: rng.choice(["int", ["int"], []]) for name in draw_names(rng, own)}}
    if depth:
        tree["table"], *tree["items"] = [draw_schema(rng, each, depth - 1) for each in below]
    return tree


def draw_order(rng, count):
    order = {"prod": FILES}
    for name, share in zip(draw_names(rng, 5), split(rng, count, 5)):
        mistakes = [rng.choice([[f"../{n}"], [f"{n}", f"{n}"]]) for n in range(share)]
        order[name] = rng.choice([[], 1, ["a", 1]]) if share == 1 else sum(mistakes, ["sound"])
    return order


# Each value that's planted as a problem in a layer or the schema, and the words for it.
WORDS = {
    "unknown": "isn't in the schema",
    "mistyped": "should be an integer, but is a string",
    "int": f'is "int", and should be one of {", ".join(map(json.dumps, SCALARS))}',
}


def written(name):
    return name if re.fullmatch("[A-Za-z0-9_-]+", name) else json.dumps(name, ensure_ascii=False)


def planted(value, place=""):
    if isinstance(value, dict):
        for name, entry in value.items():
            yield from planted(entry, f"{place}.{written(name)}" if place else written(name))
    elif value == []:
        yield f'{place} should hold exactly one type, as in ["string"]'
    elif isinstance(value, list):
        for at, item in enumerate(value):
            yield from planted(item, f"{place}[{at}]")
    elif value in WORDS:
        yield f"{place} {WORDS[value]}"


def planted_in_order(order):
    for name, files in order.items():
        if files in ([], 1, ["a", 1]):
            yield f"{written(name)} should be an array of one or more file names"
            continue
        for at, file in enumerate(files):
            if file.startswith("../"):
                yield f"{written(name)} lists \"{file}\", which isn't a plain path inside the folder"
            elif file in files[:at]:
                yield f"{written(name)} lists {file} twice"


def save(rng, file, tree, find_problems=planted):
    """Writes the file, and returns what should be printed about it."""
    text = Layout(rng, tree).text
    Path(file).parent.mkdir(exist_ok=True)
    Path(file).write_bytes(text.encode())
    lines = list(find_problems(tomllib.loads(text)))
    if more := len(lines[100:]):
        lines[100:] = ["and 1 more problem" if more == 1 else f"and {more} more problems"]
    return "".join(f"whoset: {file}: {line}\n" for line in lines)


def expect_from_every_command(complaints):
    for result in [run("check"), run("explain", "prod"), run("suggest", "prod", "numbers", "[]")]:
        if complaints:
            assert (result.returncode, result.stdout, result.stderr) == (1, "", complaints), result
        else:
            answered(result)


def check_round(rng):
    files = rng.sample(FILES, rng.randint(1, 3))
    Path("order.toml").write_text(f"prod = {files}\ncanary = {files[::-1]}")
    save(rng, "schema.toml", schema_of(3))
    expect_from_every_command("".join(save(rng, file, draw_layer(rng, rng.choice(COUNTS), 3)) for file in files))
    expect_from_every_command(save(rng, "schema.toml", draw_schema(rng, rng.choice(COUNTS[1:]), 3)))
    expect_from_every_command(save(rng, "order.toml", draw_order(rng, rng.choice(COUNTS[1:])), planted_in_order))


for _, rng in rounds(16):
    check_round(rng)
