"""Runs an edit that the model has made too, and compares the files and the answer with the model's."""
import re
import tomllib
from pathlib import Path

from folders import UNSET, leaves
from harness import answered, run
from layouts import exact, parse_key, read_value

ARRAY_RULE = "  (arrays are replaced whole, so no items come from lower layers)"


def all_files():
    return {str(path): path.read_bytes().decode() for path in Path().rglob("*") if path.is_file()}


def settings(tree):
    return {key: exact(value) for key, value in leaves(tree)}


def check_lines(listed, old, new):
    """The listed lines are the files' own, and every other line is kept, byte for byte."""
    rows = [re.fullmatch("  ([-+])([0-9]+): (.*)", row).groups() for row in listed]
    assert rows == sorted(rows, key=lambda row: (row[0] == "+", int(row[1]))), listed
    kept = []
    for sign, text in [("-", old), ("+", new)]:
        lines = dict(enumerate(re.findall(".*\n", text), 1))
        for number, shown in (row[1:] for row in rows if row[0] == sign):
            assert lines.pop(int(number)).rstrip("\r\n") == shown, (listed, text)
        kept.append(list(lines.values()))
    assert kept[0] == kept[1], (listed, old, new)


def read_winner(text):
    if text == "unset":
        return UNSET
    value, file = text.rsplit(" from ", 1)
    return read_value(value), file


def check_changes(listed, before, after):
    groups = {}
    for name in before:
        if before[name] != after[name]:
            sources = (before[name][1], after[name][1])
            groups.setdefault(sources, []).append(name)
    rows = [re.fullmatch("  (.*?): (.*) -> (.*)", row).groups() for row in listed]
    told = [(names.replace('"', "").split(", "), read_winner(was), read_winner(now)) for names, was, now in rows]
    assert told == [(names, before[names[0]], after[names[0]]) for names in groups.values()], listed


def check_edit(folder, command, operands, key, file, before, options=()):
    """`folder.trees` has the edit already. Returns the file's new text."""
    target, after, files = operands[0], folder.winners(key), all_files()
    others = [name for name in before if name != target and before[name] != after[name]]
    preview = answered(run(command, *options, "--dry-run", "--", *operands))
    if others:
        left_out = folder.rng.sample(others, folder.rng.randint(1, len(others)))
        named = [f"--also={name}" for name in before if name not in left_out]
        result = run(command, *options, *named, "--", *operands)
        assert (result.returncode, result.stdout) == (2, ""), result
        assert {name for name in before if name in result.stderr} == set(left_out), result
    assert all_files() == files

    answer = answered(run(command, *options, *(f"--also={name}" for name in others), "--", *operands))
    assert preview == answer.replace("Edited", "Would edit", 1), (preview, answer)
    text = all_files()[file]
    assert all_files() == files | {file: text}
    assert settings(tomllib.loads(text)) == settings(folder.trees[file]), (files[file], text)

    (title, *lines), (heading, *changes) = (part.split("\n") for part in answer[:-1].split("\n\n"))
    ending = " changes in no environment." if before == after else " changes in:"
    assert title == f"Edited {file}:" and parse_key(heading.removesuffix(ending)) == key, answer
    if isinstance(folder.settings[key][0], list):
        assert changes.pop() == ARRAY_RULE, answer
    check_lines(lines, files[file], text)
    check_changes(changes, before, after)
    return text
