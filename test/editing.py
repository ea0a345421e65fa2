#!/usr/bin/env python3
"""Runs `set` and `unset` on random folders, and compares the files and the answers with a plain model.

The model merges whole trees. The text that `set` should leave is made by following `suggest`'s words.
"""
import re

from edit_checks import check_edit
from folders import UNSET, Folder, histories, put, table_at
from harness import answered, rounds, run
from layouts import exact, instructions_in


def check_set(folder):
    target, key, value = folder.draw_proposal()
    operands, before = folder.operands(target, key, value), folder.winners(key)
    advice = answered(run("suggest", "--", *operands))
    if advice.startswith("No edit is needed"):
        assert answered(run("set", "--", *operands)) == advice
        return

    file = re.match(r".*, edit (\S+):\n", advice)[1]
    layout = folder.layouts[file]
    put(folder.trees[file], key, value)
    text = check_edit(folder, "set", operands, key, file, before)
    assert folder.winners(key)[target] == (exact(value), file)

    # `suggest` doesn't say how to space an entry in braces, and an empty file has no line end to copy.
    by_hand = layout.edited(instructions_in(advice))
    assert text.count("\r") == by_hand.count("\r") or not layout.text, (text, by_hand)
    assert re.sub("[ \t\r]", "", text) == re.sub("[ \t\r]", "", by_hand), (text, by_hand)


def check_unset(folder):
    target, key, _ = folder.draw_proposal()
    operands, before = [target, folder.typed_key(key)], folder.winners(key)
    history = histories(folder.trees, folder.order[target]).get(key)
    if not history:
        assert answered(run("unset", "--", *operands)).startswith("No edit is needed: no layer sets ")
        return

    file = history[0][1]
    del table_at(folder.trees[file], key[:-1])[key[-1]]
    check_edit(folder, "unset", operands, key, file, before)
    assert folder.winners(key)[target] == [*history, UNSET][1]


for _, rng in rounds(25):
    folder = Folder(rng)
    check_set(folder)
    check_unset(folder)
