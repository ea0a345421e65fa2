#!/usr/bin/env python3
"""Fills random files with problems, and checks that each is either printed or counted.

A file has none, a few, about 100 or many more, spread over its tables and arrays at any depth.
"""
import json
import random
import re
import sys
import tomllib
from pathlib import Path

from folders import FILES, NAMES, answered, run
from layouts import Layout

ROUNDS = int(sys.argv[1]) if len(sys.argv) > 1 else 16
COUNTS = [0, 1, 2, 99, 100, 101, 102, 350, 1_200]


def schema_of(depth):
    below = {"table": schema_of(depth - 1), "items": [schema_of(depth - 1)]} if depth else {}
    return {"numbers": ["integer"], "labels": {"*": "integer"}, **below}


def split(rng, count, parts):
    cuts = sorted(rng.choice([0, count, rng.randint(0, count)]) for _ in range(parts - 1))
    return [end - start for start, end in zip([0, *cuts], [*cuts, count])]


def draw_names(rng, count):
    return [f"{rng.choice(NAMES)}-{n}" for n in range(count)]


def draw_layer(rng, count, depth):
    """Returns a tree that would fit `schema_of(depth)`, but for `count` problems."""
    unknown, numbers, labels, *below = split(rng, count, 6 if depth else 3)
    tree = dict.fromkeys(draw_names(rng, unknown), "unknown")
    tree["numbers"] = rng.sample(["mistyped"] * numbers + [1, 2], numbers + 2)
    tree["labels"] = {"sound": 1, **dict.fromkeys(draw_names(rng, labels), "mistyped")}
    if depth:
        tree["table"], *tree["items"] = [draw_layer(rng, each, depth - 1) for each in below]
    return tree


# Each value that's planted as a problem, and the words for it.
WORDS = {"unknown": "isn't in the schema", "mistyped": "should be an integer, but is a string"}


def planted(value, place=""):
    if isinstance(value, dict):
        for name, entry in value.items():
            written = name if re.fullmatch("[A-Za-z0-9_-]+", name) else json.dumps(name, ensure_ascii=False)
            yield from planted(entry, f"{place}.{written}" if place else written)
    elif isinstance(value, list):
        for at, item in enumerate(value):
            yield from planted(item, f"{place}[{at}]")
    elif value in WORDS:
        yield f"{place} {WORDS[value]}"


def save(rng, file, tree):
    """Writes the file, and returns what should be printed about it."""
    text = Layout(rng, tree).text
    Path(file).parent.mkdir(exist_ok=True)
    Path(file).write_bytes(text.encode())
    lines = list(planted(tomllib.loads(text)))
    if more := len(lines[100:]):
        lines[100:] = ["and 1 more problem" if more == 1 else f"and {more} more problems"]
    return "".join(f"whoset: {file}: {line}\n" for line in lines)


def expect_from_every_command(complaints):
    for result in [run("check"), run("explain", "prod"), run("suggest", "prod", "numbers", "[]")]:
        if complaints:
            assert (result.returncode, result.stdout, result.stderr) == (1, "", complaints), result
        else:
            answered(result)


def check_round(rng):
    files = rng.sample(FILES, rng.randint(1, 3))
    Path("order.toml").write_text(f"prod = {files}\ncanary = {files[::-1]}")
    save(rng, "schema.toml", schema_of(3))
    expect_from_every_command("".join(save(rng, file, draw_layer(rng, rng.choice(COUNTS), 3)) for file in files))


for seed in range(ROUNDS):
    print("seed", seed, flush=True)
    check_round(random.Random(seed))
