#!/usr/bin/env python3
"""Damages layers of random folders, and checks that no answer is given from what's left.

An environment that has a damaged layer gets an error that names it, whichever setting is asked about
and whether or not that layer is overridden. The others are still explained.
"""
import copy
import tomllib
from pathlib import Path

from folders import ENVIRONMENTS, FILES, NAMES, SCALARS, Folder
from harness import answered, rounds, run

TYPES = {name: type(values[0]) for name, values in SCALARS.items()}


def fits(value, shape):
    if isinstance(shape, str):
        return type(value) is TYPES[shape]
    if type(value) is not type(shape):
        return False
    if isinstance(shape, list):
        return all(fits(item, shape[0]) for item in value)
    return all(
        (name in shape or "*" in shape) and fits(entry, shape.get(name, shape.get("*")))
        for name, entry in value.items()
    )


def slots(value):
    """Yields each table or array, with each of its names or indexes."""
    if isinstance(value, (dict, list)):
        for at in list(value) if isinstance(value, dict) else range(len(value)):
            yield value, at
            yield from slots(value[at])


def change_until_wrong(folder, file, change):
    """A change can happen to fit the schema, so this tries until one doesn't."""
    while True:
        tree = copy.deepcopy(folder.draw_tree())  # The other files share its arrays.
        if places := list(slots(tree)):
            change(folder.rng, *folder.rng.choice(places))
        if not fits(tree, folder.schema):
            return folder.save(file, tree)


def retype(rng, parent, at):
    scalar = rng.choice(SCALARS[rng.choice(list(SCALARS))])
    parent[at] = rng.choice([scalar, scalar, scalar, [parent[at]], [], {}, {"a": parent[at]}])


def misspell(rng, parent, at):
    if isinstance(parent, dict):
        parent[rng.choice([at + " ", at.swapcase(), *NAMES])] = parent.pop(at)

    # Under a "*", every spelling may be right.
    if rng.random() < 0.05:
        retype(rng, parent, rng.choice(list(parent)) if isinstance(parent, dict) else at)


def break_syntax(folder, file):
    text = folder.layouts[file].text
    while True:
        at = folder.rng.randint(0, len(text))
        inserted = text[:at] + folder.rng.choice(["=", '"', "[", "\0", "\r"]) + text[at:]
        damaged = folder.rng.choice([inserted, text[:at], text + text, "\ufeff" + text])
        try:
            tomllib.loads(damaged)
        except tomllib.TOMLDecodeError:
            return Path(file).write_bytes(damaged.encode())


def append(file, tail):
    Path(file).write_bytes(Path(file).read_bytes() + tail)


def replace_with_folder(_, file):
    Path(file).unlink()
    Path(file).mkdir()


# Each way to damage a layer, and words of which each of its problems has one.
WRONG = ("should be", "isn't in the schema")
DAMAGES = [
    (lambda folder, file: change_until_wrong(folder, file, retype), WRONG),
    (lambda folder, file: change_until_wrong(folder, file, misspell), WRONG),
    (break_syntax, ("can't be parsed as TOML",)),
    (lambda _, file: Path(file).unlink(), ("can't be read: no such file",)),
    (replace_with_folder, ("can't be read",)),
    (lambda _, file: append(file, b"# \xff"), ("isn't UTF-8",)),
    (lambda _, file: append(file, b"#" * (1 << 20) + b"\n"), ("has more than 1,048,576 bytes",)),
    (lambda _, file: append(file, b"[" + b"z." * 32 + b"z]"), ("more than 32 levels deep",)),
]


def expect_refused(result, damaged):
    """`damaged` maps each file that has to be named to the words for its problem."""
    assert (result.returncode, result.stdout) == (1, ""), result
    problems = [line.split(": ", 2) for line in result.stderr.removesuffix("\n").split("\n")]
    assert {file for _, file, _ in problems} == damaged.keys(), result
    for _, file, message in problems:
        assert any(words in message for words in damaged[file]), result


def check_round(rng, first_damage):
    folder, damaged = Folder(rng), {}
    files = rng.sample(FILES, rng.choice([1, 1, 2]))
    for file, (damage, words) in zip(files, [first_damage, rng.choice(DAMAGES)]):
        damage(folder, file)
        damaged[file] = words

    for environment in rng.sample(ENVIRONMENTS, 2):
        if own := {file: damaged[file] for file in folder.order[environment] if file in damaged}:
            expect_refused(folder.explain(environment, folder.draw_prefix()), own)
        else:
            folder.expect_explained(environment, folder.draw_prefix())

    listed = {file: damaged[file] for files in folder.order.values() for file in files if file in damaged}
    for result in [run("check"), folder.suggest(*folder.draw_proposal())]:
        if listed:
            expect_refused(result, listed)
        else:
            answered(result)

    for file in damaged:
        if Path(file).is_dir():
            Path(file).rmdir()


# Half of the rounds start with a wrong type or name, since those have the most places to hide.
SCHEDULE = DAMAGES[:2] * 2 + DAMAGES
for seed, rng in rounds(48):
    check_round(rng, SCHEDULE[seed % len(SCHEDULE)])
