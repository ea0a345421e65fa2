#!/usr/bin/env python3
"""Links the files of random folders together, and checks what's said about who shares a file.

The file that an answer names is edited on the real disk. Each environment is then read as its own
program would read it, through any links, to see whom the edit reached.
"""
import os
import re
import tomllib
from pathlib import Path

from harness import answered, rounds, run

FILES = ["a.toml", "b.toml", "c.toml", "sub/a.toml", "sub/b.toml"]
NAMES = FILES + ["linked/a.toml"]  # `linked` leads to `sub`.
ENVIRONMENTS = ["one", "two", "three"]


def make_files(rng):
    """Each file is new, or a link to an earlier one. Returns the names that lead out of the folder."""
    Path("sub").mkdir()
    Path("linked").symlink_to("sub")
    files, outside = rng.sample(FILES, len(FILES)), set()
    for at, file in enumerate(files):
        kind = rng.choice(["new"] * 5 + ["relative", "absolute", "hard", "out and back"]) if at else "new"
        target = rng.choice(files[: max(at, 1)])
        match kind:
            case "new":
                Path(file).write_text("n = 1")
            case "hard":
                Path(file).hardlink_to(Path(target).resolve())
            case "relative":
                Path(file).symlink_to(os.path.relpath(target, Path(file).parent))
            case "absolute":
                Path(file).symlink_to(Path(target).absolute())
            case "out and back":
                Path(file).symlink_to(f"{'../' * len(Path(file).parts)}{Path.cwd().name}/{target}")
        if kind == "out and back" or kind in ("relative", "absolute") and target in outside:
            outside.add(file)
    return outside | ({"linked/a.toml"} if "sub/a.toml" in outside else set())


def reached_by_edit(order, file):
    """Lists the environments that see an edit to the file in any layer, and those where it wins."""
    Path(file).write_text("n = 2")
    values = {name: [tomllib.loads(Path(each).read_text())["n"] for each in order[name]] for name in order}
    Path(file).write_text("n = 1")
    return {name for name in order if 2 in values[name]}, {name for name in order if values[name][-1] == 2}


def named_on_stderr(result):
    return set(re.findall(r"^whoset: (\S+): ", result.stderr, re.MULTILINE))


def check_round(rng):
    outside = make_files(rng)
    order = {name: rng.sample(NAMES, rng.randint(1, 2)) for name in ENVIRONMENTS}
    Path("order.toml").write_text("".join(f"{name} = {files}\n" for name, files in order.items()))
    Path("schema.toml").write_text('n = "integer"')
    listed = {file for files in order.values() for file in files}

    def is_refused(file):
        return file in outside or any(Path(file).samefile(other) for other in listed - outside - {file})

    for environment, files in order.items():
        result = run("explain", environment)
        if any(map(is_refused, files)):
            assert (result.returncode, result.stdout) == (1, ""), (order, result)
            continue

        # There's a warning for each name that can't be followed, and only those can go uncounted.
        assert result.returncode == 0 and named_on_stderr(result) == listed & outside, (order, result)
        file, count = re.search(r"edit (\S+), which (?:no other|is shared with (\d+))", result.stdout).groups()
        users, _ = reached_by_edit(order, file)
        unseen = {name for name in users if file not in order[name] and outside & set(order[name])}
        assert len(users - unseen - {environment}) == int(count or 0), (order, result)

    result = run("suggest", "one", "n", "2")
    if any(map(is_refused, listed)):
        assert (result.returncode, result.stdout) == (1, ""), (order, result)
    else:
        advice = answered(result).split("The other layers")[0]
        _, changed = reached_by_edit(order, re.search(r"edit (\S+):", advice)[1])
        assert changed == set(re.findall("|".join(ENVIRONMENTS), advice)), result


top = Path.cwd()
for seed, rng in rounds(40):
    (top / str(seed)).mkdir()
    os.chdir(top / str(seed))
    check_round(rng)
