# Who Set This Value

Why is the timeout five seconds in production, when the defaults say thirty? `whoset` answers such questions
about a folder of layered TOML files. It shows which file set a value, what that overrode, and which file to
edit to change it. It can make the edit too.

The folder example/ has that very case. Its order.toml lists each environment's files, which are its *layers*,
and three of those set the timeout:

```console
$ cat example/order.toml
# Each environment's layers. A later file overrides an earlier one.
production = ["defaults.toml", "cloud.toml", "production.toml"]
staging = ["defaults.toml", "cloud.toml"]
preview = ["defaults.toml", "cloud.toml"]
dev = ["defaults.toml", "dev.toml"]

$ grep timeout example/defaults.toml example/cloud.toml example/production.toml
example/defaults.toml:timeout = 30
example/cloud.toml:timeout = 10
example/production.toml:timeout = 5
```

## Asking who set a value

Build the program with `stet build`, which needs Python 3.11 and a C compiler. That makes tmp/main, which
needs tmp/main.foreign beside it. Give it the folder, and then a command:

```console
$ tmp/main example explain production http.timeout
Layers of production, lowest first: defaults.toml, cloud.toml, production.toml

http.timeout = 5
  set by     production.toml
  overrides  10 from cloud.toml
  overrides  30 from defaults.toml
  to change  edit production.toml, which no other environment uses
```

The layer whose value won is called the setting's *source*. Give `explain` a table's name to see all that's in
it, or no key to see everything.

To get another value, ask `suggest`. It finds the layer that gives your environment that value and changes
the fewest others:

```console
$ tmp/main example suggest staging http.timeout 20
To get http.timeout = 20 in staging, edit cloud.toml:
  change http.timeout from 10 to 20

The value also changes in:
  preview (now 10 from cloud.toml)

The other layers:
  defaults.toml would be overridden by cloud.toml
```

`check` looks for problems in every environment's files:

```console
$ tmp/main example check
Checked 4 environments, and found no problems.
```

Keys and values are written as in TOML, but a string needs no quotes. Put `--` before a value such as `-x` or
`-inf`. The exit code is 1 for a problem in the files, 2 for a mistake in the question, and 3 if the output
couldn't be written, in which case an edit has still been made.

## Setting up a folder

Beside its layers, a folder needs two files. **order.toml** lists each environment's layers, lowest first, as
above. **schema.toml** looks like the files that it describes, with a type in place of each value. To keep
those two elsewhere, use `--order FILE` and `--schema FILE`. A schema can have these kinds of line:

```toml
http.timeout = "integer"          # or string, float, boolean, datetime, date or time
hosts = ["string"]                # an array
servers = [{ port = "integer" }]  # an array of tables
labels."*" = "string"             # any name that the table doesn't list
```

Tables are merged name by name, at every depth. **Arrays are replaced whole,** and each answer about
one says so. A missing or broken file, a wrong type, or a key that isn't in the schema is an error,
even in a layer that's overridden.

## Making the edit

Only `set` and `unset` write to the folder, so try them on a copy:

```console
$ rm -rf tmp/demo && cp -r example tmp/demo

$ tmp/main tmp/demo set staging http.timeout 20 --also preview
Edited cloud.toml:
  -2: timeout = 10
  +2: timeout = 20

http.timeout changes in:
  staging, preview: 10 from cloud.toml -> 20 from cloud.toml

$ tmp/main tmp/demo unset production http.timeout
Edited production.toml:
  -4: timeout = 5

http.timeout changes in:
  production: 5 from production.toml -> 20 from cloud.toml
```

`set ENVIRONMENT KEY VALUE` makes the edit that `suggest` gives, and refuses whatever it refuses.
`unset ENVIRONMENT KEY` removes one setting from the file that's its source. If there's nothing to do, both
say so and exit with 0. The `-` lines are numbered as before the edit, and the `+` lines as after it.

An edit needs your consent for each other environment whose value or source changes. Name each with
`--also NAME`, or the run is refused with exit code 2. `--dry-run` shows the answer, writes nothing and needs
no `--also`.

### Choosing the file

`set ENVIRONMENT KEY VALUE --in FILE` puts the value in FILE, even where another layer would disturb fewer
environments. FILE is one of that environment's layers, spelled exactly as in the order. Any other name
is refused with exit code 2, even with nothing to do. Only FILE needs room for the edit.

| If your environment gets | Then |
|-|-|
| no value, or another from FILE or a lower layer | FILE is edited. |
| that value from a lower layer | FILE is edited, which pins the value. |
| that value from FILE | No edit is needed. |
| that value from a higher layer | FILE is edited, unless it has the value too. The answer may say that the key `changes in no environment`. |
| another value from a higher layer | The run is refused with exit code 2, since you wouldn't get your value. Set or unset it in that layer first. |

In every other way, it works like any `set`.

### How the file is saved

The file is replaced in one step. If it's a symbolic link or can't be written, the run is refused with exit
code 1. If the disk fails during the save, the message says that the file may have been edited.

The file keeps its owner and its permissions, but not the setuid, setgid and sticky bits. If the owner can't
be kept, as when the file is someone else's and you have no right to give files away, the run is refused
with exit code 1. The one exception is a file whose mode lets owner, group and others all read it, and that
has no ACL which might then keep its owner from reading. That file is edited, and becomes yours. A dry run
doesn't ask about the owner.

Runs on one folder take turns, and each goes by the files as they are once its turn begins. If the order,
the schema or any layer has other text or is gone when it comes to save, the run is refused with exit code
1, and the message names that file.

### What changes in the file's text

- A change replaces just the value. New keys and values are spelled as in the answers.
- A new line goes where `suggest` would say (see below), and isn't indented. It ends as the file's first line
  did, or else with LF. A header just above it that has no line end gets the same.
- In braces, `key = value, ` goes just before the first entry. Empty braces become `{ key = value }`.
- Removing `key = value` takes its whole lines, with their comments. In braces, it takes everything up to
  the next entry or, for the last, back to the previous value. An only entry leaves `{}`. An emptied
  table keeps its header.
- An array's sections are removed as below, but blank and comment lines at a section's end stay.

## Following a suggestion by hand

### Adding a setting

If the file to edit doesn't have the setting yet, `suggest` says what to add, and where:

- **`in the table http, add retry.timeout = 2`** means on the line right under the header `[http]`, or
  as the first entry in the braces of `http = { … }`, with a comma if others follow.
- **`at the top of the file, add http.retry.timeout = 2`** means as the file's first line.

The table that's named is the deepest one on the way to the setting that has its own header or braces
in that file. One that's only made by a dotted key, or implied by a longer header, is never named.

### Replacing an array's sections

If the file writes an array as `[[servers]]` sections, there's no one line to change, so `suggest` gives
steps like these:

```text
remove the section [[servers]] at line 4
remove the section [servers.tls] at line 9
at the top of the file, add servers = []
```

A section runs from its header's line up to the next header's line, or to the end of the file. Text in
a comment or a string is never a header. Lines are counted from 1, before any edit, so it's easiest to
remove the last section first. Then add the line as above, even if the array is empty, or a lower
layer will win.

## Limits

- A file may have 1 MiB of text, 100,000 values, 32 levels of nesting, and 1,000 bytes in the names of one
  key. A file at those limits takes about a second to load. Python refuses an integer of more than 4,300 digits.
- Python's tomllib parses each file in a sandbox, and may take 30 seconds and 1 GiB to do so. Small files are
  parsed in batches, so a folder of 5,000 one-line files takes under a second. If a batch runs out of time or
  memory, the files that it left are parsed one at a time, each with its own limits.
- The parser may return 4 MiB (4,194,304 bytes) of names and values for a file, which only a faulty parser
  would reach. A name counts once in each table that has it, a string counts its own UTF-8 bytes, and a
  number, boolean, date or time counts the bytes that it's shown with.
- If the parser's process is killed or can't start, the run ends with exit code 101, and nothing is saved.
- Each file's first 100 problems are printed, and then a line such as `whoset: app.toml: and 3 more problems`.
- `suggest` and `set` refuse, with exit code 1, if the file to edit may be too full, and don't fall back on
  another. That file needs room within its 1 MiB for the whole `key = value` and 13 more bytes, and within
  its 100,000 values for the new ones and for each table in the key. What the edit would remove isn't taken
  off, so even one that would shrink a full file is refused. `unset` does edit a full file.
- `set` saves an integer of more than 64 bits, which other parsers may refuse.
- Consent with `--also` covers only the order in use, not another order that lists the same file.
- A change that another program makes in the instant before the save can be missed or, in the edited file, lost.
- The program can read only the folder and the files that the command line names. A link in the folder that
  leads out of it is refused with exit code 1, even as `--order` or `--schema`, so name its target there. A
  message about package.stet may come before that refusal, and you can ignore it.
- Two layers that are linked to each other are refused, but the link can go unnoticed if its target is
  replaced between the two reads. An edit looks again before it saves.

## What's proved

`stet prove` shows that the statements below hold for any files. The proofs start from the values that tomllib
found in each file, and take different names to be different files. Only **Listings** says anything about the
text of an answer.

- **Sources.** A setting's source is the highest layer that sets it, and the value is that layer's.
  Its history has every other layer's value, in order, and nothing else. Looking up a key finds just
  what its names lead to, at any depth. Two layers that fit the schema never have a table and a
  setting at the same key, so neither can wipe out a part of the other.
- **Listings.** The explanation of a table, or of everything, has one paragraph for each setting that
  any layer sets in it, and no others. Each begins with its key, and the value and the file that won.
- **Edits.** Setting the value in the suggested file gives that value to the environment you asked
  about. Every other environment in the order whose value or source would change is listed, and no
  other layer that works would change the value in fewer. Two values count as the same just when
  their types and all of their parts are, with an array's items in the same order.
- **Choosing the file.** With `--in FILE`, no layer but FILE is ever chosen for saving. If FILE is the
  suggested file, it's never judged to be overridden, or to need no edit.
- **The edited file.** Once the suggested file has the value, it still fits the schema, none of its
  other settings has changed, and it's within the limits on values, depth and keys. It's within
  1 MiB too, if its text grew by at most the whole `key = value` and 13 bytes.
- **What's saved.** `set` and `unset` only save a text that parses within the limits and fits the schema.
  In it, your setting has the new value or is gone, and no other is lost, changed or added. That's
  checked on every edit, by parsing the new text. The environment that you named then has the value that
  you set or, after `unset`, what its other layers give.
- **Consent.** Nothing is saved unless each other environment in the order was named with `--also`, or
  keeps that setting's value and source.
- **Changed files.** A run that saves reads no file's text before it has the folder's lock. Before it saves,
  it reads every layer in the order again, and each has the text that the edit was judged by.
- **Writing.** Only `set` and `unset` write, and never in a dry run. A run saves at most once, after
  taking the folder's lock. A run whose save succeeded isn't then refused.
- **Loading.** The order has just the environments and files that its file lists, and the schema has
  just the names and types that its file gives. `explain` and `suggest` answer for the environment that
  you named, and only if it has every file that its order lists, in that order, and all of them fit
  the schema. The types are checked on every run.
- **Limits.** A file that's accepted has at most 1 MiB of text. Whatever Python returns for it is
  within the limits on values, depth and keys, and has at most 4 MiB of names and values. That's
  checked on every parse.

## What's only tested

`stet test --scripts` runs the tests. Nothing in this list is proved.

- The Python code is only tested, as is building a file's tables from its answer. That includes the one
  spelling of each value, the limits on time and memory, and that a file ends up the same in a batch as alone.
- Tests check that the right file on disk is read and written for each name, and no other, and that just the
  files with two names are refused. They also cover reading your question and printing the answer.
- The proofs would allow saving nothing. Tests check that a run which says `Edited` has saved the edit, and
  that `No edit is needed` is said only when it's true.
- The proofs would allow refusing sound files and questions. Tests check that they're accepted, and that a real
  file within the other limits, edited or not, stays under 4 MiB of names and values.
- Tests check that all of a file's problems are found, and are either printed or counted.
- The text of an edit is only tested. That covers how a key or a value is written, which sections to remove,
  where a new line goes, that the file then parses to the values that the proofs expect, that the line is no
  longer than they allow, and that every other byte stays as it was.
- Tests check that `set` picks the same file as `suggest`, and that naming that file with `--in` gives the same
  text and answer.
- Much of saving is only tested. That covers that the file keeps its permissions and its readers, that a link
  or a changed order or schema is refused, that the files are read again as late as can be, that a killed run
  leaves the old text or the new, and that two runs at once do what they would in turn.
- The rest of the answers' text is only tested, such as the lines for overridden values, affected environments,
  other layers and an edit's `-` and `+` lines. So are the sorting of listings, and which layer gets a tie.

The tests in src/end_to_end/ run the whole program on a simulated machine. These scripts run the built one:

- test/model.py compares it with a separate model on random folders, which have every type, names
  that need quotes, and `"*"` in their schemas. It makes each suggested edit to the file's text.
- test/editing.py runs `set` and `unset` on such folders, and compares the files and the answers with
  the model's. test/choosing.py does the same for `set --in`.
- test/faults.py breaks, removes, mistypes or misspells layers of such folders, and checks that just
  the answers that depend on them are refused.
- test/problems.py plants up to 1,200 problems in each file, and checks that each is printed or counted.
- test/additions.py puts each suggested line into the text of a file with a random layout, and checks
  that it still parses and that only that setting has changed.
- test/replacements.py does the same for an array of tables, in brackets or in sections.
- test/links.py links the files of random folders together, edits the one that an answer names, and
  checks that the answer told of every environment that the edit reached.
- test/churn.py replaces files over and over during runs, and checks that none is taken for another.
- test/turns.py holds a folder's lock, and checks that edits wait for it however they spell the folder.
- test/owners.py edits another user's file, with and without the right to give files away. It needs root.
- test/edges.py makes the largest edit that's allowed at each limit, and loads the file again.
- test/tenants.py gives each command 10 seconds on 5,000 tenants' files, and then breaks some of them.
- test/large.py runs the largest files, and hostile ones.
- test/links_and_pipes.sh tries links and named pipes in place of files.
- test/readme.py runs the examples on this page, and compares their output with what's shown.
