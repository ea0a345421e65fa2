#!/usr/bin/env python3
"""Compares the built program with a plain model of the spec, on random folders.

The model merges whole trees, and finds the best edit by trying it in every layer. Each suggested edit
is then made to the file's text, as it's worded, and the program is asked again.
"""
import copy
import re
import tomllib
from pathlib import Path

from folders import ENVIRONMENTS, UNSET, Folder, put
from harness import answered, rounds
from layouts import exact, instructions_in, read_value


def read_names(text):
    return [name.strip('"') for name in text.split(", ")] if text else []


def listed_under(heading, answer):
    """Lists the environments under a heading, each with the value and the file that it has now."""
    match = re.search(rf"^{heading}.*\n((?:  .*\n)+)", answer, re.MULTILINE)
    lines = re.findall(r"  (.*?) \(now (?:unset|(.*) from (\S+))\)\n", match[1] if match else "")
    return sorted(
        (name, (read_value(value), file) if file else UNSET)
        for names, value, file in lines
        for name in read_names(names)
    )


def working_layers(answer):
    """Maps each other layer that's said to work to the environments that it changes and takes over."""
    pattern = (
        r"  (\S+) would work too(?:, and affect no other environment)?"
        r"(?:, and change the value in (.*?))?(?:, and become the source in (.*))?\n"
    )
    return {file: tuple(map(read_names, lists)) for file, *lists in re.findall(pattern, answer)}


def try_each_layer(folder, target, key, value):
    """Maps each layer that gives the value to the environments that it changes and takes over."""
    before, outcomes = folder.winners(key), {}
    for file in folder.order[target]:
        edited = copy.deepcopy(folder.trees)
        put(edited[file], key, value)
        after = folder.winners(key, edited)
        if after[target][0] == exact(value):
            affected = [name for name in before if name != target and after[name] != before[name]]
            changed = [name for name in affected if after[name][0] != before[name][0]]
            outcomes[file] = (changed, [name for name in affected if name not in changed])
    return outcomes


def check_suggestion(folder):
    target, key, value = folder.draw_proposal()
    answer = answered(folder.suggest(target, key, value))
    before = folder.winners(key)
    now, source = before[target]
    assert answer.startswith("No edit is needed") == (now == exact(value)), answer
    if now == exact(value):
        assert answer.endswith(f" already, set by {source}.\n"), answer
        return

    outcomes = try_each_layer(folder, target, key, value)
    file = re.match(r".*, edit (\S+):\n", answer)[1]
    assert file == min(reversed(outcomes), key=lambda each: len(outcomes[each][0])), answer

    changed, taken_over = outcomes.pop(file)
    for heading, names in [("The value also changes", changed), ("The value stays the same", taken_over)]:
        assert listed_under(heading, answer) == sorted((name, before[name]) for name in names), answer
    assert ("No other environment is affected" in answer) == (not changed and not taken_over), answer
    assert working_layers(answer) == outcomes, answer
    hidden = {each: source for each in folder.order[target] if each != file and each not in outcomes}
    assert dict(re.findall(r"(\S+) would be overridden by (\S+)", answer)) == hidden, answer

    text = folder.layouts[file].edited(instructions_in(answer))
    Path(file).write_bytes(text.encode())
    put(folder.trees[file], key, value)
    assert exact(tomllib.loads(text)) == exact(folder.trees[file]), answer
    folder.expect_explained(target, ())


for _, rng in rounds(60):
    folder = Folder(rng)
    check_suggestion(folder)
    folder.expect_explained(folder.rng.choice(ENVIRONMENTS), folder.draw_prefix())
