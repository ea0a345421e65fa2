# Reviews

## 2027-01-06, of da5f0bb

I ran the built program, and found three bugs. None is particular to `--in`. I tried:

- `--in` with layers above and below the source, other names, a repeat, and a full layer beside FILE.
- 3,000 runs of `set` and `unset` on random layouts, with mixed line ends, escaped names, braces, arrays'
  sections and strings that look like headers. tomllib's values and the `-` and `+` lines agreed in all.
- Odd keys, values, options, and names of files and folders. Links, and files that were cut short.
- 24 runs at once on a folder and one inside it, kills during the save, files changed during a run, and
  output to a full disk.
- An edit among 99,990 settings (2 s), 2,000 environments (5 s) and 1,000 files (26 s).

### Bugs, worst first

Each starts from this folder:

```sh
mkdir c
echo 'prod = ["base.toml", "prod.toml"]' > c/order.toml
printf 'timeout = "integer"\nl."*" = "string"\n' > c/schema.toml
echo 'timeout = 30' > c/base.toml
echo 'timeout = 5' > c/prod.toml
```

**1. A run that has waited for its turn ignores changes to the order and the schema, and so can change an
environment without consent.**

```sh
flock c sleep 3 &    # Stands for another run that has its turn.
sleep 0.3; tmp/main c set prod timeout 7 &
sleep 1; echo 'canary = ["base.toml", "prod.toml"]' >> c/order.toml
wait; tmp/main c explain canary timeout
```

- Right: a refusal, with no file changed. canary was in the order well before this run's turn began, and
  rule 9 says that no other environment changes unless it's named with `--also`.
- Seen: exit code 0, and an answer that lists only prod. canary's timeout went from 5 to 7. It's the same
  without `flock`, behind a real `set` in a folder of 200 files.
- Likewise, if `l` is taken out of the schema while `set prod l.x y` waits, it edits the file and exits
  with 0. `check` then says `prod.toml: l isn't in the schema`, though rule 8 says that the file loads.

README.md says that the proof of consent goes by the files as they were read. I count this all the same,
since the change was finished before the run's turn, and the wait has no limit.

**2. `set` and `unset` can't edit a folder whose path ends in `/.`.**

```sh
tmp/main c/. set prod timeout 7
```

- Right: the same edit as for `c`. `check`, `explain`, `suggest` and `set --dry-run` all accept `c/.`, and
  a script gets such a path from `"$root/$dir"` when `dir` is `.`.
- Seen: exit code 1, no edit, and this message, which names no file. `./.` and `../.` do the same, while
  `.`, `c/` and `./c/./` work.

```text
whoset: (an invalid path, such as one with a name that's empty, . or .., or contains a slash): can't be locked: the path or the operation is invalid
```

**3. An edit drops a file's setuid, setgid and sticky bits.** This is minor, as they seldom matter on a
TOML file.

```sh
chmod 2664 c/prod.toml    # As `chmod -R g+s` leaves it in a shared folder.
tmp/main c set prod timeout 7
```

- Right: mode 2664, since README.md says that the file keeps its permissions, with no exception.
- Seen, as root on root's own file: exit code 0 and mode 664. 4755 became 755, and 1644 became 644.

### Known gaps, for the owner to decide

README.md or NOTES.md allows for each of these. I saw each happen.

- **Consent goes by the files as they were read.** dev's layers were prod.toml and then dev.toml, which set
  `timeout`. In a folder of 200 files, I emptied dev.toml 1.5 s into `set prod timeout 7 --in prod.toml`.
  It exited with 0 and listed only prod, but dev went from 5 to 7. The gap is as long as the run.
- **Another program's change just before the save is lost.** A line that I appended, timed to meet the
  save, vanished without a word in 5 of 60 tries. An earlier change was refused, as it should be.
- **The one spelling of a value can differ from what was typed, with no warning.** `set` wrote `1e400` as
  `inf`, and `07:32:00.987654321` as `07:32:00.987654`. With `07:32:00.123456789` in the file, asking for
  `07:32:00.123456001` said that no edit is needed.
- **A string that starts with a quote is read as TOML.** So `"a" # b` was saved as `"a"`.
