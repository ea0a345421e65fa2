# Reviews

## 2027-01-06, of da5f0bb

I ran the built program, and found three bugs. None is particular to `--in`. I tried:

- `--in` with layers above and below the source, other names, a repeat, and a full layer beside FILE.
- 3,000 runs of `set` and `unset` on random layouts, with mixed line ends, escaped names, braces, arrays'
  sections and strings that look like headers. tomllib's values and the `-` and `+` lines agreed in all.
- Odd keys, values, options, and names of files and folders. Links, and files that were cut short.
- 24 runs at once on a folder and one inside it, kills during the save, files changed during a run, and
  output to a full disk.
- An edit among 99,990 settings (2 s), 2,000 environments (5 s) and 1,000 files (26 s).

### Bugs, worst first

Each starts from this folder:

```sh
mkdir c
echo 'prod = ["base.toml", "prod.toml"]' > c/order.toml
printf 'timeout = "integer"\nl."*" = "string"\n' > c/schema.toml
echo 'timeout = 30' > c/base.toml
echo 'timeout = 5' > c/prod.toml
```

**1. A run that has waited for its turn ignores changes to the order and the schema, and so can change an
environment without consent.**

```sh
flock c sleep 3 &    # Stands for another run that has its turn.
sleep 0.3; tmp/main c set prod timeout 7 &
sleep 1; echo 'canary = ["base.toml", "prod.toml"]' >> c/order.toml
wait; tmp/main c explain canary timeout
```

- Right: a refusal, with no file changed. canary was in the order well before this run's turn began, and
  rule 9 says that no other environment changes unless it's named with `--also`.
- Seen: exit code 0, and an answer that lists only prod. canary's timeout went from 5 to 7. It's the same
  without `flock`, behind a real `set` in a folder of 200 files.
- Likewise, if `l` is taken out of the schema while `set prod l.x y` waits, it edits the file and exits
  with 0. `check` then says `prod.toml: l isn't in the schema`, though rule 8 says that the file loads.

README.md says that the proof of consent goes by the files as they were read. I count this all the same,
since the change was finished before the run's turn, and the wait has no limit.

**2. `set` and `unset` can't edit a folder whose path ends in `/.`.**

```sh
tmp/main c/. set prod timeout 7
```

- Right: the same edit as for `c`. `check`, `explain`, `suggest` and `set --dry-run` all accept `c/.`, and
  a script gets such a path from `"$root/$dir"` when `dir` is `.`.
- Seen: exit code 1, no edit, and this message, which names no file. `./.` and `../.` do the same, while
  `.`, `c/` and `./c/./` work.

```text
whoset: (an invalid path, such as one with a name that's empty, . or .., or contains a slash): can't be locked: the path or the operation is invalid
```

**3. An edit drops a file's setuid, setgid and sticky bits.** This is minor, as they seldom matter on a
TOML file.

```sh
chmod 2664 c/prod.toml    # As `chmod -R g+s` leaves it in a shared folder.
tmp/main c set prod timeout 7
```

- Right: mode 2664, since README.md says that the file keeps its permissions, with no exception.
- Seen, as root on root's own file: exit code 0 and mode 664. 4755 became 755, and 1644 became 644.

### Known gaps, for the owner to decide

README.md or NOTES.md allows for each of these. I saw each happen.

- **Consent goes by the files as they were read.** dev's layers were prod.toml and then dev.toml, which set
  `timeout`. In a folder of 200 files, I emptied dev.toml 1.5 s into `set prod timeout 7 --in prod.toml`.
  It exited with 0 and listed only prod, but dev went from 5 to 7. The gap is as long as the run.
- **Another program's change just before the save is lost.** A line that I appended, timed to meet the
  save, vanished without a word in 5 of 60 tries. An earlier change was refused, as it should be.
- **The one spelling of a value can differ from what was typed, with no warning.** `set` wrote `1e400` as
  `inf`, and `07:32:00.987654321` as `07:32:00.987654`. With `07:32:00.123456789` in the file, asking for
  `07:32:00.123456001` said that no edit is needed.
- **A string that starts with a quote is read as TOML.** So `"a" # b` was saved as `"a"`.

## 2027-01-07, of 867d6fc

I looked where the review above didn't, and found four more bugs. No code has changed since it, so its
three still stand. I saw no wrong value or source, and no wrong edit. I tried:

- Owners, ACLs, and files and folders that can't be read or written. For those I was root without its
  special rights, by `setpriv`, and not another user.
- A parser that's killed or stalls, low `ulimit`s, closed streams, and a planted `tomllib.py`. Some 50 files
  made to exhaust tomllib, and NUL, UTF-16 and other bad bytes in a layer, were all refused by name.
- Files replaced during a run by `sed -i` and `git checkout`, and a folder swapped during the wait.
- Options before FOLDER, absolute links, a Kubernetes-style folder of links, and 50 odd characters in
  names, values and comments.
- 1,500 runs of `set`, `set --in` and `unset`, in series of 25 on one folder. 694 made an edit. Each
  accepted run matched its dry run, and by tomllib, none changed a setting or an environment unasked.
- 40,000 environments (1 s), 100,000 settings in 200 layers (8 s), and 40 nearly full layers (33 s, 574 MB).

### Bugs, worst first

Each starts from the folder `c` of the review above.

**1. Editing a colleague's or a service's file takes it from its owner, who can lose all access to it.**

```sh
chown 1234:0 c/prod.toml; chmod 660 c/prod.toml    # The service owns it, and the operators' group edits it.
setpriv --bounding-set=-chown tmp/main c set prod timeout 7    # Like any user but root, this can't chown.
ls -ln c/prod.toml
```

- Right: user 1234 can still read the file, or else the run is refused. README.md says that the file keeps
  its permissions, and neither it nor NOTES.md says that the owner may change.
- Seen: exit code 0, no warning, and `-rw-rw---- 0 0`. That mode gives nothing to user 1234 unless it's in
  the group, so the service couldn't load its own configuration. With root's full rights, the owner is kept.

**2. With a file for each of 5,000 tenants, one `set` takes two and a half minutes.**

```sh
for i in $(seq 5000); do
  echo "timeout = $i" > c/t$i.toml; echo "t$i = [\"base.toml\", \"t$i.toml\"]" >> c/order.toml
done
time tmp/main c set t7 timeout 99
```

- Right: a few seconds. The files have one line each, no limit is near, and tomllib parses them all in 0.5 s.
- Seen: the right edit, after 151 s. Any other `set` or `unset` on the folder waits for its turn meanwhile.
  The review above saw the same rate, about 30 ms a file, at 1,000 files.

**3. If files are replaced during a run, it can refuse two separate files as being the same file.**

```sh
for i in $(seq 100); do
  echo "timeout = $i" > c/t$i.toml; echo "t$i = [\"base.toml\", \"t$i.toml\"]" >> c/order.toml
done
tmp/main c check & sleep 1; sed -i 's/$/ # note/' c/t1.toml c/t100.toml; wait
```

- Right: `Checked 101 environments, and found no problems.`, as it says before and after. Only comments
  were added, and the folder never had a link.
- Seen on ext4, every time: exit code 1, and the message below. `set` does the same. One of four `git checkout`s
  during `check` gave 19 such lines. With just two layers that were replaced over and over, 6 of 50 runs
  of `explain` were refused. No file is harmed, and a second try works.

```text
whoset: t100.toml: is the same file as t1.toml, and a file can have only one name here
```

**4. If the parser's process dies or can't start, the program panics, and names no file.** This is minor, as
nothing is saved, and I found no file's text that causes it.

```sh
(ulimit -f 100; tmp/main c check)
```

- Right: a `whoset:` line that names the file, and exit code 1, as when the parser stalls. README.md gives
  only the codes 1, 2 and 3.
- Seen: `Panic at std/foreign.stet:193`, a stack trace, and exit code 101. It blames `too many open files`,
  though the limit was on size. It also panics if Python gets `kill -9` while it parses a large layer, as
  it might on a machine that's short of memory.

### Known gaps, for the owner to decide

README.md or NOTES.md allows for each of these. I saw each happen.

- **Only the one order is asked for consent.** `c/order.toml` listed `in/prod.toml`, and `c/in` had an order
  of its own that listed that file too. `set` on `c` changed the inner environment's value without a word.
- **A hard link that the order doesn't list keeps the old text,** with no warning. Whatever read the file
  by that name still had `timeout = 5` after `set` said `Edited`.
- **The `-` and `+` lines pass a file's control characters to the terminal.** A comment with U+009B, which
  starts an escape sequence, and U+202E, which reverses text, came out as it was. So whoever wrote a line
  may be able to disguise a dry run's preview of it.
- **`set` saves an integer that needs more than 64 bits,** such as `99999999999999999999999`. tomllib reads
  it, but TOML lets other parsers refuse the whole file.
