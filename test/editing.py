#!/usr/bin/env python3
"""Runs `set` and `unset` on random folders, and compares the files and the answers with a plain model.

The model merges whole trees. The text that `set` should leave is made by following `suggest`'s words.
"""
import re
import tomllib
from pathlib import Path

from folders import Folder, histories, leaves, put, table_at
from harness import answered, rounds, run
from layouts import Layout, exact, instructions_in, parse_key, read_value

ARRAY_RULE = "  (arrays are replaced whole, so no items come from lower layers)"


def all_files():
    return {str(path): path.read_bytes().decode() for path in Path().rglob("*") if path.is_file()}


def winners(folder, key):
    order = tomllib.loads(Path("order.toml").read_text())
    return {name: histories(folder.trees, files).get(key, [None])[0] for name, files in order.items()}


def settings(tree):
    return {key: exact(value) for key, value in leaves(tree)}


def check_lines(listed, old, new):
    """The listed lines are the files' own, and every other line is kept, byte for byte."""
    rows = [re.fullmatch("  ([-+])([0-9]+): (.*)", row).groups() for row in listed]
    assert rows == sorted(rows, key=lambda row: (row[0] == "+", int(row[1]))), listed
    kept = []
    for sign, text in [("-", old), ("+", new)]:
        lines = dict(enumerate(re.findall(".*\n", text), 1))
        for number, shown in (row[1:] for row in rows if row[0] == sign):
            assert lines.pop(int(number)).rstrip("\r\n") == shown, (listed, text)
        kept.append(list(lines.values()))
    assert kept[0] == kept[1], (listed, old, new)


def read_winner(text):
    if text == "unset":
        return None
    value, file = text.rsplit(" from ", 1)
    return read_value(value), file


def check_changes(listed, before, after):
    groups = {}
    for name in before:
        if before[name] != after[name]:
            sources = tuple(winner and winner[1] for winner in (before[name], after[name]))
            groups.setdefault(sources, []).append(name)
    rows = [re.fullmatch("  (.*?): (.*) -> (.*)", row).groups() for row in listed]
    told = [(names.replace('"', "").split(", "), read_winner(was), read_winner(now)) for names, was, now in rows]
    assert told == [(names, before[names[0]], after[names[0]]) for names in groups.values()], listed


def check_edit(folder, command, operands, key, file, before, options=()):
    """`folder.trees` has the edit already. Returns the file's new text."""
    target, after, files = operands[0], winners(folder, key), all_files()
    others = [name for name in before if name != target and before[name] != after[name]]
    preview = answered(run(command, *options, "--dry-run", "--", *operands))
    if others:
        left_out = folder.rng.sample(others, folder.rng.randint(1, len(others)))
        named = [f"--also={name}" for name in before if name not in left_out]
        result = run(command, *options, *named, "--", *operands)
        assert (result.returncode, result.stdout) == (2, ""), result
        assert {name for name in before if name in result.stderr} == set(left_out), result
    assert all_files() == files

    answer = answered(run(command, *options, *(f"--also={name}" for name in others), "--", *operands))
    assert preview == answer.replace("Edited", "Would edit", 1), (preview, answer)
    text = all_files()[file]
    assert all_files() == files | {file: text}
    assert settings(tomllib.loads(text)) == settings(folder.trees[file]), (files[file], text)

    (title, *lines), (heading, *changes) = (part.split("\n") for part in answer[:-1].split("\n\n"))
    ending = " changes in no environment." if before == after else " changes in:"
    assert title == f"Edited {file}:" and parse_key(heading.removesuffix(ending)) == key, answer
    if isinstance(folder.settings[key][0], list):
        assert changes.pop() == ARRAY_RULE, answer
    check_lines(lines, files[file], text)
    check_changes(changes, before, after)
    return text


def check_set(folder):
    target, key, value = folder.draw_proposal()
    writer, before = Layout(folder.rng, {}), winners(folder, key)
    operands = [target, writer.key(key), writer.value(value, None)]
    advice = answered(run("suggest", "--", *operands))
    if advice.startswith("No edit is needed"):
        assert answered(run("set", "--", *operands)) == advice
        return

    file = re.match(r".*, edit (\S+):\n", advice)[1]
    layout = folder.layouts[file]
    put(folder.trees[file], key, value)
    text = check_edit(folder, "set", operands, key, file, before)
    assert winners(folder, key)[target] == (exact(value), file)

    # `suggest` doesn't say how to space an entry in braces, and an empty file has no line end to copy.
    by_hand = layout.edited(instructions_in(advice))
    assert text.count("\r") == by_hand.count("\r") or not layout.text, (text, by_hand)
    assert re.sub("[ \t\r]", "", text) == re.sub("[ \t\r]", "", by_hand), (text, by_hand)


def check_unset(folder):
    target, key, _ = folder.draw_proposal()
    before, operands = winners(folder, key), [target, Layout(folder.rng, {}).key(key)]
    history = histories(folder.trees, folder.order[target]).get(key)
    if not history:
        assert answered(run("unset", "--", *operands)).startswith("No edit is needed: no layer sets ")
        return

    file = history[0][1]
    del table_at(folder.trees[file], key[:-1])[key[-1]]
    check_edit(folder, "unset", operands, key, file, before)
    assert winners(folder, key)[target] == [*history, None][1]


if __name__ == "__main__":
    for _, rng in rounds(25):
        folder = Folder(rng)
        check_set(folder)
        check_unset(folder)
