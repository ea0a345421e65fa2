# Notes

## Rules that must always hold
1. The file that's named as a setting's source is the one whose value won, however deep the setting is.
2. I see every setting that I asked about, once. For each, I see every value that was overridden, in
   order, and none that wasn't.
3. A broken or missing file, a wrong type or a misspelled key is an error, and never quietly lets a lower
   layer win. Every file that's read and has a problem is named, and each of its problems is either
   printed or counted.
4. Whatever Python returns, a document is refused if it's too large or too deep, or has more than 4 MiB
   of names and values.
5. A file's values and problems never depend on which other files are parsed in the same run.
6. After an edit, the file loads, and no other setting has changed. That's so whether I follow `suggest`
   to the letter, or run `set` or `unset`, which change no byte that README.md's rules for the file's text
   don't name. My environment has the value that I asked for or, after `unset`, the one that was
   overridden last, if any. Unless I chose the file with `--in`, the value that I asked for comes from
   the edited file.
7. No other environment's value or source changes unless I was told beforehand and, for `set` and
   `unset`, named it with `--also`. Unless I chose the file with `--in`, no other layer would change the
   value in fewer environments.
8. With `--in`, no other file is ever edited. If it names the file that `set` would have edited anyway,
   the edit and the answer are the same as without it.
9. The program reads only the folder and the files that the command line names. Only `set` and `unset`
   write, and a refused or dry run changes no file.
10. No edit is saved on the strength of an order, schema or layer that has since changed, short of the
    instant before the save. Of two runs at once, neither loses an edit that the other reported, and a
    killed run leaves the old text or the new.
11. Whoever could read a file before an edit can read it afterward.

## Other rules

### The folder
- An environment lists at least one file, and none twice. Each is a regular file in the folder or below it.
- `explain` reads only its own environment's files. `suggest`, `set` and `unset` read every
  environment's, and refuse while any has a problem. A file that the order doesn't list is never read.
- A file that can't be read or parsed, or is over a limit, has just that one problem. Nothing more is
  read after an order or a schema that has problems.
- A file that starts with a byte-order mark is refused, as tomllib refuses it.
- Two names for one file, by a symbolic or hard link, are refused, since an edit would reach both.
  `explain` refuses if either name is one of its own layers. If it can't follow another environment's
  name, as when that leads out of the folder, it answers, and warns on standard error.
- The order and the schema can't be layers, or each other. The refusal says which of them the file is,
  whether it was reached by its own name or by a link.
- With 5,000 tenants that have a one-line file each, every command finishes within 10 seconds.

### Values
- No setting is required. Asking about one that no layer sets isn't an error.
- An empty table sets nothing, and removes nothing. An array's items have no keys of their own.
- Types aren't converted, so `1` isn't a float. "datetime" may have an offset or not.
- Values are shown and compared in one spelling, so `0x10` is `16`, `1e400` is `inf`, and a time is cut
  to the microsecond. The same moment in two time zones is two values.
- A proposed string that starts with a quote is read as TOML. Any other is taken as it's typed.
- A value that's typed for `suggest` or `set` isn't a file, so all of its problems are printed.

### Answers
- `explain` sorts settings by their names' bytes, a name at a time.
- `suggest` never proposes a new file or a change to the order, and sets one setting, not a table.
- If several layers would change the value in equally few other environments, `suggest` picks the highest.
- If the edit might take one of the other layers over the limits on size, `suggest` says so, and not
  that the layer would work too.
- A header counts as a place for a new setting however it's spaced or quoted.
- The `-` and `+` lines are shown as they are in the file, with nothing escaped. Every line of a value
  that's replaced is a `-` line.

### Edits
- An unknown name after `--also` is refused even in a dry run, or with nothing to do.
- If `--in` is given twice, the last one counts.
- A dry run refuses a symbolic link, as a real run would. It doesn't wait for its turn, or ask whether the
  file can be written, so someone who may only read can still preview an edit.
- A file that's rewritten with the same text during a run hasn't changed, unless it's now a link to
  another of the run's files. Only a run that comes to save looks for changes.
- An ACL might keep a file's old owner from reading if it denies that to the owner by name, or to any group.
- If a file's group can't be kept, and has other rights than everyone else, the file can't be written.
- An edit puts a new file in the old one's place, so its folder has to be writable too, and a hard link
  that the order doesn't list keeps the old text. A link to a folder on the way to the file is followed.
