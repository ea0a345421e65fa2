# Who Set This Value

`whoset` explains which layer of TOML configuration supplied each setting, what it overrode, and
which file to edit to change it. It never writes to your files. Python's tomllib parses them, in a
sandbox.

Build it with `stet build`, which needs Python 3.11 and a C compiler. The program is tmp/main, and
needs tmp/main.foreign beside it.

```console
$ tmp/main example explain production http.timeout
Layers of production, lowest first: defaults.toml, cloud.toml, production.toml

http.timeout = 5
  set by     production.toml
  overrides  10 from cloud.toml
  overrides  30 from defaults.toml
  to change  edit production.toml, which no other environment uses

$ tmp/main example suggest staging http.timeout 20
To get http.timeout = 20 in staging, edit cloud.toml:
  change http.timeout from 10 to 20

The value also changes in:
  preview (now 10 from cloud.toml)

The other layers:
  defaults.toml would be overridden by cloud.toml

$ tmp/main example check
Checked 4 environments, and found no problems.
```

Give `explain` a table's name to see all that's in it, or no key to see everything. Keys and values
are written as in TOML, but a string needs no quotes. Put `--` before a value such as `-x` or `-inf`.
The exit code is 1 for a problem in the files, 2 for a mistake in the question, and 3 if the output
couldn't be written.

## Adding a setting

If the file to edit doesn't have the setting yet, `suggest` says what to add, and where:

- **`in the table http, add retry.timeout = 2`** means on the line right under the header `[http]`, or
  as the first entry in the braces of `http = { … }`, with a comma if others follow.
- **`at the top of the file, add http.retry.timeout = 2`** means as the file's first line.

The table that's named is the deepest one on the way to the setting that has its own header or braces
in that file. One that's only made by a dotted key, or implied by a longer header, is never named.

## The folder

**order.toml** lists each environment's files, lowest first. **schema.toml** looks like the files that
it describes, with a type in place of each value. To keep them elsewhere, use `--order FILE` and
`--schema FILE`.

```toml
# order.toml
production = ["defaults.toml", "cloud.toml", "production.toml"]
```

```toml
# schema.toml
http.timeout = "integer"          # or string, float, boolean, datetime, date or time
hosts = ["string"]                # an array
servers = [{ port = "integer" }]  # an array of tables
labels."*" = "string"             # any name that the table doesn't list
```

Tables are merged name by name, at every depth. **Arrays are replaced whole,** and each answer about
one says so. A missing or broken file, a wrong type, or a key that isn't in the schema is an error,
even in a layer that's overridden.

A file may have 1 MiB, 100,000 values, 32 levels of nesting, and 1,000 bytes in the names of one key.
Parsing it may take 30 seconds and 1 GiB. A file at those limits on size takes about a second.

## What's proved

These hold for any parsed files. They rely on looking a key up in one file's nested tables, and on
comparing two values, which are only tested.

- A setting's source is the highest layer that sets it, and the value is that layer's. Its history
  has every other layer's value, in order, and nothing else.
- Setting the value in the suggested file gives that value to the environment you asked about.
  Every other environment whose value or source would change is listed, and no other layer that
  works would change the value in fewer.
- An environment that loads has every file that its order lists, in that order, and all of their
  names and types fit the schema. The types are checked on every run.
- Whatever Python returns, a document that's accepted is within the limits on depth and on the number
  of values. That's checked on every parse.

## What's only tested

The Python code; reading the files, the order, the schema and your question; the other limits;
refusing a file that has two names; listing a table's settings; finding where in the file a new line
goes; and the wording of the answers. test/model.py compares the built program with a separate model
on random folders, and makes each edit that it suggests. test/additions.py puts each suggested line
into the text of a file with a random layout, and checks that it still parses and that only that
setting has changed. test/large.py runs the largest files, and hostile ones.
