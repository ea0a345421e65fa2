"""Writes a tree as TOML in a random layout, and edits that text as an operator would.

The writer remembers where it put each header, brace and value, so it never has to find them again.
"""
import re
import tomllib
from collections import namedtuple

COMMENTS = ["", "", " # [a]", "# a = {", " # it's \"}]", ' # """']
ESCAPES = {'"': r"\"", "\\": r"\\", "\b": r"\b", "\t": r"\t", "\n": r"\n", "\f": r"\f", "\r": r"\r"}
FRAGMENTS = ["\n[a]\n", "\n[a.b]\n", "\n[[a]]\n", "\nb = {}\n", '"', '"""', "'", "''", "\\", "#", "}", ",", "]"]

# `brackets` is 1 for a table's header, 2 for an item's, and 0 for the top of the file, which has none.
Section = namedtuple("Section", "key brackets text")


class Layout:
    """`places` has the key of each table with its own header or braces, and () for the top.
    `assigned` has the key of each value that follows an equals sign.

    In an array's sections, a key has the item's index among its names. In its brackets, a key is None.
    """

    def __init__(self, rng, tree):
        self.rng, self.newline = rng, rng.choice(["\n", "\r\n"])
        self.places, self.assigned, self.mark_count = {}, {}, 0
        self.sections = self.sections_of(tree, (), 0)
        self.text = self.unmarked("".join(section.text for section in self.sections))
        assert exact(tomllib.loads(self.text)) == exact(tree), self.text

    def headers(self):
        """Lists each section's key, brackets and line."""
        line = 1
        for section in self.sections:
            yield section.key, section.brackets, line
            line += section.text.count("\n")

    def deepest_place(self, key):
        """Returns the key of the deepest table on the way to `key` that has its own header or braces."""
        return max((place for place in self.places if place == key[: len(place)]), key=len)

    def edited(self, instructions):
        """Returns the text after doing just what the instructions say. All that they name has to be there."""
        *removals, last = instructions
        kept = dict(zip(self.headers(), self.sections))
        for removal in removals:
            assert kept.pop(parse_removal(removal), None), f"can't {removal} of:\n{self.text}"
        text = "".join(section.text for section in kept.values())

        if change := re.fullmatch("change (.+) from (.*) to (.*)", last):
            key = parse_key(change[1])
            assert key in self.assigned, f"{key} has no line to change in:\n{self.text}"
            before, old, after = text.split(self.assigned[key])
            assert read_value(self.unmarked(old)) == read_value(change[2]), last
            return self.unmarked(before + change[3] + after)

        table, line = parse_addition(last)
        assert table in self.places, f"{table} has no header or braces in:\n{self.text}"
        mark, form = self.places[table]
        before, after = text.split(mark)
        return self.unmarked(before + form.format(line) + after)

    def mark(self):
        self.mark_count += 1
        return f"\0{self.mark_count}\1"

    def unmarked(self, text):
        return re.sub("\0[0-9]+\1", "", text).replace("\n", self.newline)

    def place(self, key, form):
        if key is None:
            return ""
        self.places[key] = (self.mark(), form)
        return self.places[key][0]

    def assigned_value(self, value, key):
        mark = "" if key is None else self.assigned.setdefault(key, self.mark())
        return mark + self.value(value, key) + mark

    def section(self, tree, key, brackets, runs):
        names = tuple(name for name in key if isinstance(name, str))
        header = self.lines(["[" * brackets + self.key(names) + "]" * brackets] if brackets else [])
        body = self.place(key, "{}\n") + self.lines(self.entries(tree, key, (), runs))
        return Section(names, brackets, header + body)

    def sections_of(self, tree, key, brackets):
        """Lists a file's or an item's own section, and then those inside it, in any order that TOML allows."""
        runs = []
        first = self.section(tree, key, brackets, runs)
        turns = [run for run in runs for _ in run]
        self.rng.shuffle(turns)
        return [first] + [run.pop(0) for run in turns]

    def entries(self, tree, key, dotted, runs):
        """Lists a table's `key = value` texts, and adds the rest of it to `runs`.

        A run is a list of sections that have to stay in order. `runs` is None where there can be no header.
        """
        entries = []
        for name, value in tree.items():
            below = None if key is None else (*key, name)
            styles = ["value"]
            if isinstance(value, dict):
                styles += ["dotted"] * (2 if value else 0) + ["header"] * (runs is not None)
            elif isinstance(value, list) and value and all(isinstance(item, dict) for item in value):
                styles += ["headers"] * (2 if runs is not None else 0)

            match self.rng.choice(styles):
                case "value":
                    entries.append(f"{self.key((*dotted, name))}={self.gap()}{self.assigned_value(value, below)}")
                case "dotted":  # If all that's in it gets a header, the table is only implied.
                    entries += self.entries(value, below, (*dotted, name), runs)
                case "header":
                    runs.append([self.section(value, below, 1, runs)])
                case "headers":
                    items = [self.sections_of(item, (*below, at), 2) for at, item in enumerate(value)]
                    runs.append([section for item in items for section in item])
        self.rng.shuffle(entries)
        return entries

    def value(self, value, key):
        if isinstance(value, dict):
            entries = self.entries(value, key, (), None)
            place = self.place(key, "{}," if entries else "{}")
            return "{" + place + self.gap() + f"{self.gap()},".join(entries) + self.gap() + "}"
        if isinstance(value, list):
            items = [self.value(item, None) for item in value]
            if self.rng.random() < 0.5:
                return f"[{', '.join(items)}]"
            return "[\n" + self.lines(f"{item}," for item in items[:-1]) + self.lines(items[-1:]) + "]"
        if isinstance(value, str):
            return self.rng.choice(self.one_line_strings(value) + multiline_strings(value))
        return self.rng.choice(scalar_spellings(value))

    def key(self, key):
        names = []
        for name in key:
            bare = [name] * 3 if re.fullmatch("[A-Za-z0-9_-]+", name) else []
            names.append(self.gap() + self.rng.choice(bare + self.one_line_strings(name)) + self.gap())
        return ".".join(names)

    def one_line_strings(self, text):
        plain = "".join(ESCAPES.get(char, char) for char in text)
        by_number = "".join(
            self.rng.choice([f"\\U{ord(char):08x}"] + [f"\\u{ord(char):04X}"] * (ord(char) <= 0xFFFF))
            for char in text
        )
        return [f'"{plain}"', f'"{by_number}"'] + [f"'{text}'"] * (not re.search("['\b\n\f\r]", text))

    def gap(self):
        return self.rng.choice(["", "", " ", "\t "])

    def lines(self, lines):
        return "".join(f"{self.gap()}{line}{self.rng.choice(COMMENTS)}\n" for line in lines)


def exact(value):
    """Returns a form in which nan equals itself, and 1 isn't 1.0 or true, nor one time zone another."""
    if isinstance(value, dict):
        return {name: exact(entry) for name, entry in value.items()}
    return [exact(item) for item in value] if isinstance(value, list) else repr(value)


def read_value(text):
    return exact(tomllib.loads(f"x = {text}")["x"])


def draw_text(rng):
    """Draws a string that looks like parts of a file."""
    return "".join(rng.choices(FRAGMENTS, k=rng.randrange(5)))


def scalar_spellings(value):
    if isinstance(value, bool):
        return [str(value).lower()]
    if isinstance(value, int):
        return [str(value), f"{value:+_}"] + [hex(value)] * (value >= 0)
    if isinstance(value, float):
        return [repr(value), f"{value:+.17e}"]
    return [str(value), value.isoformat().replace("+00:00", "Z")]


def multiline_strings(text):
    escaped = text.replace("\\", r"\\").replace('"""', r'""\"')
    spellings = [f'"""\n{escaped}"""']
    if not text[:1].isspace():  # A backslash at the end of a line drops the space that follows.
        spellings.append(f'"""\\\n{escaped}"""')
    if "'''" not in text:
        spellings.append(f"'''\n{text}'''")
    return spellings


def parse_key(text):
    tree, key = tomllib.loads(f"{text} = 0"), ()
    while tree:
        [(name, tree)] = tree.items()
        key += (name,)
    return key


def instructions_in(answer):
    """Lists the steps of a suggested edit, without the note on arrays."""
    _, *lines = answer.split("\n\n")[0].split("\n  ")
    return [line for line in lines if not line.startswith("(")]


def parse_removal(instruction):
    """Returns the key, the brackets and the line of the header that an instruction names."""
    pattern = r"remove the section (\[+)(.+?)(\]+) at line ([0-9]+)"
    opening, key, closing, line = re.fullmatch(pattern, instruction).groups()
    assert len(opening) == len(closing), instruction
    return parse_key(key), len(opening), int(line)


def parse_addition(instruction):
    """Returns the key of the table that an instruction names, and the line to add there."""
    pattern = "(?:at the top of the file|in the table (.+?)), add (.*)"
    table, line = re.fullmatch(pattern, instruction).groups()
    return parse_key(table) if table else (), line
