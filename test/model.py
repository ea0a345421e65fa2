#!/usr/bin/env python3
"""Compares the built program with a plain model of the spec, on random folders.

The model merges whole trees, and finds the best edit by trying it in every layer. Each suggested edit
is then made as it's worded, and the program is asked again.
"""
import copy
import json
import os
import random
import re
import subprocess
import tomllib
from pathlib import Path

from layouts import Layout, parse_addition

ROUNDS = 40
FILES = ["a.toml", "b.toml", "c.toml", "d.toml"]
ENVIRONMENTS = ["one", "two", "three", "four"]
SCHEMA = {"n": "integer", "t": {"list": ["integer"], "u": {"n": "integer", "v": {"s": "string"}}}}
CHOICES = {"n": [1, 2], "t.list": [[], [1], [1, 2]], "t.u.n": [1, 2, 3], "t.u.v.s": ["x", 'a "y"']}


def put(tree, key, value):
    *tables, name = key.split(".")
    for table in tables:
        tree = tree.setdefault(table, {})
    tree[name] = value


def leaves(tree, prefix=""):
    for name, value in tree.items():
        if isinstance(value, dict):
            yield from leaves(value, f"{prefix}{name}.")
        else:
            yield prefix + name, value


def save(rng, name, tree):
    layout = Layout(rng, tree)
    Path(name).write_text(layout.text)
    return layout


def merge_into(merged, tree, file):
    for name, value in tree.items():
        if isinstance(value, dict):
            merge_into(merged.setdefault(name, {}), value, file)
        else:
            merged[name] = [(value, file)] + merged.get(name, [])


def histories(trees, files):
    """Maps each key to its (value, file) pairs, with the winner first."""
    merged = {}
    for file in files:
        merge_into(merged, trees[file], file)
    return dict(leaves(merged))


def winners(trees, order, key):
    return {name: histories(trees, files).get(key, [(None, None)])[0] for name, files in order.items()}


def run(*arguments):
    command = [os.environ["PROGRAM"], ".", *arguments]
    return subprocess.run(command, check=True, stdout=subprocess.PIPE, text=True).stdout


def parse_value(text):
    return tomllib.loads(f"x = {text}")["x"]


def explained(environment):
    found = {}
    for block in run("explain", environment).split("\n\n")[1:]:
        if block != "No layer sets anything.\n":
            key, value, file = re.match(r"(\S+) = (.*)\n  set by +(\S+)", block).groups()
            pairs = [(value, file)] + re.findall(r"overrides +(.*) from (\S+)", block)
            found[key] = [(parse_value(value), file) for value, file in pairs]
    return found


def follow(rng, instruction, tree, layout):
    """Returns the file's text after the edit."""
    if match := re.fullmatch(r"change (\S+) from (.*) to (.*)", instruction):
        assert dict(leaves(tree))[match[1]] == parse_value(match[2])
        put(tree, match[1], parse_value(match[3]))
        return Layout(rng, tree).text

    return layout.with_line(*parse_addition(instruction))


def listed_under(heading, answer):
    match = re.search(rf"^{heading}.*\n((?:  .*\n)+)", answer, re.MULTILINE)
    lines = match[1].splitlines() if match else []
    return {name for line in lines for name in line.strip().split(" (now ")[0].split(", ")}


def check_suggestion(rng, trees, layouts, order):
    target, key = rng.choice(ENVIRONMENTS), rng.choice(list(CHOICES))
    value = rng.choice(CHOICES[key])
    answer = run("suggest", target, key, json.dumps(value))
    before = winners(trees, order, key)
    assert answer.startswith("No edit is needed") == (before[target][0] == value), answer
    if before[target][0] == value:
        return

    outcomes = {}
    for file in order[target]:
        edited = copy.deepcopy(trees)
        put(edited[file], key, value)
        after = winners(edited, order, key)
        if after[target][0] == value:
            affected = {name for name in order if name != target and after[name] != before[name]}
            changed = {name for name in affected if after[name][0] != before[name][0]}
            outcomes[file] = (changed, affected - changed)

    file, instruction = re.match(r".*, edit (\S+):\n  (.*)", answer).groups()
    changed, taken_over = outcomes[file]
    assert len(changed) == min(len(each) for each, _ in outcomes.values()), answer
    assert listed_under("The value also changes", answer) == changed, answer
    assert listed_under("The value stays the same", answer) == taken_over, answer
    assert ("No other environment is affected" in answer) == (not changed and not taken_over), answer
    assert set(re.findall(r"(\S+) would work too", answer)) == outcomes.keys() - {file}, answer

    Path(file).write_text(follow(rng, instruction, trees[file], layouts[file]))
    put(trees[file], key, value)
    assert tomllib.loads(Path(file).read_text()) == trees[file], answer
    assert explained(target)[key][0] == (value, file), answer


def check_round(rng):
    order = {name: rng.sample(FILES, rng.randint(1, 4)) for name in ENVIRONMENTS}
    trees = {file: {} for file in FILES}
    for tree in trees.values():
        for key, values in CHOICES.items():
            if rng.random() < 0.4:
                put(tree, key, rng.choice(values))
    layouts = {file: save(rng, file, tree) for file, tree in trees.items()}
    save(rng, "order.toml", order)
    save(rng, "schema.toml", SCHEMA)

    check_suggestion(rng, trees, layouts, order)
    environment = rng.choice(ENVIRONMENTS)
    assert explained(environment) == histories(trees, order[environment])


for seed in range(ROUNDS):
    print("seed", seed, flush=True)
    check_round(random.Random(seed))
