#!/usr/bin/env python3
"""Runs `set --in` on random folders, and compares it with a plain model, and with `set` alone."""
import copy
import re

from edit_checks import all_files, check_edit, settings
from folders import Folder, histories, put
from harness import answered, rounds, run
from layouts import exact


def check_set_in(folder):
    target, key, value = folder.draw_proposal()
    layers = folder.order[target]
    file, before = folder.rng.choice(layers), folder.winners(key)
    operands, files = folder.operands(target, key, value), all_files()
    edited = copy.deepcopy(folder.trees)
    put(edited[file], key, value)
    outcome, source = histories(edited, layers)[key][0]

    if outcome != exact(value):
        result = run("set", "--in", file, *(f"--also={name}" for name in before), "--", *operands)
        assert (result.returncode, result.stdout) == (2, "") and result.stderr.endswith(f" from {source}\n"), result
        assert all_files() == files
    elif settings(edited[file]) == settings(folder.trees[file]):
        answer = answered(run("set", "--in", file, "--", *operands))
        assert answer.startswith("No edit is needed") and answer.endswith(f" set by {source}.\n"), answer
        assert all_files() == files
    else:
        folder.trees = edited
        check_edit(folder, "set", operands, key, file, before, ["--in", file])


def check_same_choice(folder):
    rest = ["--dry-run", "--", *folder.operands(*folder.draw_proposal())]
    preview = answered(run("set", *rest))
    if chosen := re.match(r"Would edit (\S+):\n", preview):
        assert answered(run("set", "--in", chosen[1], *rest)) == preview


for _, rng in rounds(25):
    folder = Folder(rng)
    check_set_in(folder)
    check_same_choice(folder)
