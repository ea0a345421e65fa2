"""Draws random folders, merges them as the spec says, and reads the built program's answers.

A key is a tuple of names. Each setting has only a few values, so that layers often agree.
"""
import datetime as dt
import math
import re
import tomllib
from pathlib import Path

from harness import answered, run
from layouts import Layout, exact, read_value

FILES = ["a.toml", "b.toml", "c.toml", "sub/a.toml"]
ENVIRONMENTS = ["one", "two", "three", "eu west"]
NAMES = ["a", "a", "b", "A", "ab", "1", "a.b", "", "é😀", "e\u0301", '"a"', "a = 1 #", "\t\n"]
NOON = dt.datetime(2027, 1, 6, 12)
UNSET = (None, None)  # The value and the file of a setting that no layer sets.

# These look alike, or are equal to Python, but are different values.
SCALARS = {
    "string": ["", "1", "true", "x", "X", 'a "y"', "\\ é😀\n[a]"],
    "integer": [0, 1, -1, 16, 2**64],
    "float": [0.0, -0.0, 1.0, 1e-7, 1e30, math.inf, math.nan],
    "boolean": [True, False],
    "datetime": [
        NOON,
        NOON.replace(tzinfo=dt.UTC),
        NOON.replace(hour=13, tzinfo=dt.timezone(dt.timedelta(hours=1))),
    ],
    "date": [NOON.date(), dt.date(1, 1, 1)],
    "time": [NOON.time(), dt.time(12, 0, 0, 500)],
}


def draw_shape(rng, depth):
    roll = rng.random()
    if roll < 0.65 - 0.15 * depth:
        return draw_table_shape(rng, depth)
    if roll > 0.7 and depth < 6:
        return [rng.choice([draw_shape, draw_shape, draw_table_shape])(rng, depth + 1)]
    return rng.choice(list(SCALARS))


def draw_table_shape(rng, depth):
    names = rng.choices(NAMES, k=2) + ["*"] * (rng.random() < 0.4)
    return {name: draw_shape(rng, depth + 1) for name in names}


def fields(rng, shape):
    """Lists some names that a table may have, with their shapes. A name can be "*" itself."""
    extra = rng.choices([*NAMES, "*"], k=2) if "*" in shape else []
    names = [name for name in shape if name != "*"] + extra
    return [(name, shape[name if name in shape else "*"]) for name in dict.fromkeys(names)]


def draw_value(rng, shape):
    if isinstance(shape, dict):
        return {name: draw_value(rng, each) for name, each in fields(rng, shape) if rng.random() < 0.6}
    if isinstance(shape, list):
        return [draw_value(rng, shape[0]) for _ in range(rng.randrange(3))]
    return rng.choice(SCALARS[shape])


def draw_settings(rng, shape, key=()):
    """Yields each setting's key, and the values that it may have."""
    if isinstance(shape, dict):
        for name, each in fields(rng, shape):
            yield from draw_settings(rng, each, (*key, name))
    else:
        yield key, [draw_value(rng, shape) for _ in range(3)]


def table_at(tree, key):
    for name in key:
        tree = tree.setdefault(name, {})
    return tree


def put(tree, key, value):
    table_at(tree, key[:-1])[key[-1]] = value


def leaves(tree, key=()):
    for name, value in tree.items():
        if isinstance(value, dict):
            yield from leaves(value, (*key, name))
        else:
            yield (*key, name), value


class Folder:
    """Writes a random folder that has no problems."""

    def __init__(self, rng):
        self.rng, self.schema = rng, draw_table_shape(rng, 0)
        if rng.random() < 0.15:  # This leaves just enough of the 32 levels for any shape.
            for name in rng.choices(NAMES, k=24):
                self.schema = {name: self.schema}

        self.settings = dict(draw_settings(rng, self.schema))
        self.order = {name: rng.sample(FILES, rng.randint(1, 4)) for name in ENVIRONMENTS}
        self.trees = {file: self.draw_tree() for file in FILES}
        self.layouts = {file: self.save(file, tree) for file, tree in self.trees.items()}
        self.save("order.toml", self.order)
        self.save("schema.toml", self.schema)

    def draw_tree(self):
        tree = {}
        for key, values in self.settings.items():
            if self.rng.random() < 0.4:
                put(tree, key, self.rng.choice(values))
            elif self.rng.random() < 0.2:
                table_at(tree, key[:-1])  # This may stay empty.
        return tree

    def save(self, name, tree):
        layout = Layout(self.rng, tree)
        Path(name).parent.mkdir(exist_ok=True)
        Path(name).write_bytes(layout.text.encode())
        return layout

    def draw_prefix(self):
        """Returns a setting's key, a table's, or the empty one."""
        key = self.rng.choice(list(self.settings))
        return key[: self.rng.randint(0, len(key))]

    def draw_proposal(self):
        key = self.rng.choice(list(self.settings))
        return self.rng.choice(ENVIRONMENTS), key, self.rng.choice(self.settings[key])

    def winners(self, key, trees=None):
        """Maps each environment, as order.toml lists them, to its value and the file that set it."""
        order = tomllib.loads(Path("order.toml").read_text())
        return {name: histories(trees or self.trees, files).get(key, [UNSET])[0] for name, files in order.items()}

    def typed_key(self, key):
        return Layout(self.rng, {}).key(key)

    def operands(self, environment, key, value):
        """Spells a proposal in a random way, as it's typed for `suggest` or `set`."""
        writer = Layout(self.rng, {})
        return [environment, writer.key(key), writer.value(value, None)]

    def explain(self, environment, prefix):
        return run("explain", "--", environment, *([self.typed_key(prefix)] if prefix else []))

    def suggest(self, environment, key, value):
        return run("suggest", "--", *self.operands(environment, key, value))

    def expect_explained(self, environment, prefix):
        merged = histories(self.trees, self.order[environment])
        expected = sorted(entry for entry in merged.items() if entry[0][: len(prefix)] == prefix)
        answer = answered(self.explain(environment, prefix))
        heading, *paragraphs = answer.removesuffix("\n").split("\n\n")
        assert heading.endswith(f", lowest first: {', '.join(self.order[environment])}"), answer
        if not expected:
            assert len(paragraphs) == 1 and paragraphs[0].startswith("No layer sets "), answer
        else:
            assert [read_paragraph(each) for each in paragraphs] == expected, answer


def merge_into(merged, tree, file):
    for name, value in tree.items():
        if isinstance(value, dict):
            merge_into(merged.setdefault(name, {}), value, file)
        else:
            merged[name] = [(exact(value), file)] + merged.get(name, [])


def histories(trees, files):
    """Maps each key to its (value, file) pairs, with the winner first."""
    merged = {}
    for file in files:
        merge_into(merged, trees[file], file)
    return dict(leaves(merged))


def read_paragraph(paragraph):
    pattern = r"(.*)\n  set by +(\S+)\n((?:  overrides .*\n)*)(  rule .*\n)?  to change  edit \2, .*"
    assignment, file, overridden, rule = re.fullmatch(pattern, paragraph).groups()
    [(key, value)] = leaves(tomllib.loads(assignment))
    assert bool(rule) == isinstance(value, list), paragraph
    lower = re.findall(r"  overrides +(.*) from (\S+)\n", overridden)
    return key, [(exact(value), file)] + [(read_value(text), source) for text, source in lower]
