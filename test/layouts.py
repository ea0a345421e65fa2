"""Writes a tree as TOML in a random layout, and edits that text as an operator would.

The writer remembers where it put each header and brace, so it never has to find them again.
"""
import re
import tomllib

COMMENTS = ["", "", " # [a]", "# a = {", " # it's \"}]", ' # """']
ESCAPES = {'"': r"\"", "\\": r"\\", "\b": r"\b", "\t": r"\t", "\n": r"\n", "\f": r"\f", "\r": r"\r"}


class Layout:
    """`places` has the key of each table with its own header or braces, and () for the top."""

    def __init__(self, rng, tree):
        self.rng, self.places, self.newline = rng, {}, rng.choice(["\n", "\r\n"])
        sections = []
        top = self.place((), "{}\n") + self.lines(self.entries(tree, (), (), sections))
        rng.shuffle(sections)
        self.marked = top + "".join(sections)
        self.text = self.with_line((), None)
        assert exact(tomllib.loads(self.text)) == exact(tree), self.text

    def with_line(self, table, line):
        """Returns the text, with the line at the table's place."""
        assert table in self.places, f"{table} has no header or braces in:\n{self.text}"
        mark, form = self.places[table]
        text = self.marked.replace(mark, "" if line is None else form.format(line))
        return re.sub("\0[0-9]+\0", "", text).replace("\n", self.newline)

    def place(self, key, form):
        if key is None:  # What's in an array has no key.
            return ""
        self.places[key] = (f"\0{len(self.places)}\0", form)
        return self.places[key][0]

    def entries(self, tree, key, dotted, sections):
        """Lists a table's `key = value` texts. `sections` is None where there can be no header."""
        entries = []
        for name, value in tree.items():
            below = None if key is None else (*key, name)
            styles = ["value"]
            if isinstance(value, dict):
                styles += ["dotted"] * (2 if value else 0) + ["header"] * (sections is not None)
            elif isinstance(value, list) and value and all(isinstance(item, dict) for item in value):
                styles += ["headers"] * (sections is not None)

            match self.rng.choice(styles):
                case "value":
                    entries.append(f"{self.key((*dotted, name))}={self.gap()}{self.value(value, below)}")
                case "dotted":  # If all that's in it gets a header, the table is only implied.
                    entries += self.entries(value, below, (*dotted, name), sections)
                case "header":
                    header = self.lines([f"[{self.key(below)}]"]) + self.place(below, "{}\n")
                    sections.append(header + self.lines(self.entries(value, below, (), sections)))
                case "headers":
                    items = [[f"[[{self.key(below)}]]", *self.entries(item, None, (), None)] for item in value]
                    sections.append("".join(map(self.lines, items)))
        self.rng.shuffle(entries)
        return entries

    def value(self, value, key):
        if isinstance(value, dict):
            entries = self.entries(value, key, (), None)
            place = self.place(key, "{}," if entries else "{}")
            return "{" + place + self.gap() + f"{self.gap()},".join(entries) + self.gap() + "}"
        if isinstance(value, list):
            items = [self.value(item, None) for item in value]
            if self.rng.random() < 0.5:
                return f"[{', '.join(items)}]"
            return "[\n" + self.lines(f"{item}," for item in items[:-1]) + self.lines(items[-1:]) + "]"
        if isinstance(value, str):
            return self.rng.choice(self.one_line_strings(value) + multiline_strings(value))
        return self.rng.choice(scalar_spellings(value))

    def key(self, key):
        names = []
        for name in key:
            bare = [name] * 3 if re.fullmatch("[A-Za-z0-9_-]+", name) else []
            names.append(self.gap() + self.rng.choice(bare + self.one_line_strings(name)) + self.gap())
        return ".".join(names)

    def one_line_strings(self, text):
        plain = "".join(ESCAPES.get(char, char) for char in text)
        by_number = "".join(
            self.rng.choice([f"\\U{ord(char):08x}"] + [f"\\u{ord(char):04X}"] * (ord(char) <= 0xFFFF))
            for char in text
        )
        return [f'"{plain}"', f'"{by_number}"'] + [f"'{text}'"] * (not re.search("['\b\n\f\r]", text))

    def gap(self):
        return self.rng.choice(["", "", " ", "\t "])

    def lines(self, lines):
        return "".join(f"{self.gap()}{line}{self.rng.choice(COMMENTS)}\n" for line in lines)


def exact(value):
    """Returns a form in which nan equals itself, and 1 isn't 1.0 or true, nor one time zone another."""
    if isinstance(value, dict):
        return {name: exact(entry) for name, entry in value.items()}
    return [exact(item) for item in value] if isinstance(value, list) else repr(value)


def scalar_spellings(value):
    if isinstance(value, bool):
        return [str(value).lower()]
    if isinstance(value, int):
        return [str(value), f"{value:+_}"] + [hex(value)] * (value >= 0)
    if isinstance(value, float):
        return [repr(value), f"{value:+.17e}"]
    return [str(value), value.isoformat().replace("+00:00", "Z")]


def multiline_strings(text):
    escaped = text.replace("\\", r"\\").replace('"""', r'""\"')
    spellings = [f'"""\n{escaped}"""']
    if not text[:1].isspace():  # A backslash at the end of a line drops the space that follows.
        spellings.append(f'"""\\\n{escaped}"""')
    if "'''" not in text:
        spellings.append(f"'''\n{text}'''")
    return spellings


def parse_key(text):
    tree, key = tomllib.loads(f"{text} = 0"), ()
    while tree:
        [(name, tree)] = tree.items()
        key += (name,)
    return key


def parse_addition(instruction):
    """Returns the key of the table that an instruction names, and the line to add there."""
    pattern = "(?:at the top of the file|in the table (.+?)), add (.*)"
    table, line = re.fullmatch(pattern, instruction).groups()
    return parse_key(table) if table else (), line
