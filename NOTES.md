# Notes

## Open questions
- A file whose owner can't be kept is edited if its mode lets everyone read it. But what if its ACL denies
  reading to that owner by name, or to any group? The edit could then break rule 15, so it's refused.

## Rules that must always hold
1. The file that's named as a setting's source is the one whose value won, however deep the setting is.
2. I see every setting that I asked about, once. For each, I see every value that was overridden, in
   order, and none that wasn't.
3. If I remove any sections that I'm told to, and put the suggested text, exactly as it's given, where
   I'm told, the file still loads, my environment gets the value that I asked for from that file, and
   no other setting changes.
4. No other environment changes unless I was told beforehand. Unless I chose the file with `--in`, no
   other layer would change fewer.
5. A broken or missing file, a wrong type or a misspelled key is an error. It never quietly lets a
   lower layer win.
6. Whatever Python returns, a document that's too large or too deep is refused. No file is accepted
   with more than 4 MiB of names and values.
7. Every file that's read and has a problem is named, and each of its problems is either printed or
   counted.
8. After `set` or `unset`, the file loads, and my environment has the value that I set or, after
   `unset`, the one that was overridden last, if any. No other setting changes, nor any byte that
   README.md's rules for the file's text don't name.
9. `set` and `unset` change no other environment's value or source unless I named it with `--also`.
10. Only `set` and `unset` write, and a refused or dry run changes no file. A killed run leaves the old
    text or the new, and of two runs at once, neither loses an edit that the other reported.
11. With `--in`, no other file is ever edited.
12. If `--in` names the file that `set` would have edited anyway, the edit and the answer are the same as
    without it.
13. The program reads only the folder and the files that the command line names.
14. No edit is saved on the strength of an order, schema or layer that has since changed, short of the
    instant before the save.
15. Whoever could read a file before an edit can read it afterward.
16. A file's values and problems never depend on which other files are parsed in the same run.

## Other rules
- `explain` reads only its own environment's files. `suggest`, `set` and `unset` read every
  environment's, and refuse while any has a problem. A file that the order doesn't list is never read.
- An environment whose value stays the same, but would come from another file after the edit, is
  mentioned. Only a changed value counts when the layers are compared.
- If several layers would change equally few other environments, `suggest` picks the highest.
- `suggest` never proposes a new file or a change to the order, and sets one setting, not a table.
- A header counts as a place for a new setting however it's spaced or quoted. Text in a comment or a
  string is never a header.
- If the edit might take one of the other layers over the limits on size, `suggest` says so, and not
  that the layer would work too.
- A file that can't be read or parsed, or is over a limit, has just that one problem. Nothing more is
  read after an order or a schema that has problems.
- With 5,000 tenants that have a one-line file each, every command finishes within 10 seconds.
- A value that's typed for `suggest` or `set` isn't a file, so all of its problems are printed.
- `explain` sorts settings by their names' bytes, a name at a time.
- A file that starts with a byte-order mark is refused, as tomllib refuses it.
- No setting is required. Asking about one that no layer sets isn't an error.
- Types aren't converted, so `1` isn't a float. "datetime" may have an offset or not.
- Values are shown in one spelling, so `0x10` is shown as `16`, and equals it. The same moment in two
  time zones is two values. Python refuses an integer of more than 4,300 digits.
- Toward the 4 MiB, a name counts once in each table that has it, a string counts its own UTF-8 bytes,
  and any other value counts those of its one spelling.
- An empty table sets nothing, and removes nothing. An array's items have no keys of their own.
- A proposed string that starts with a quote is read as TOML. Any other is taken as it's typed.
- An environment lists at least one file, and none twice.
- A layer is a regular file in the folder or below it. A link to it can't lead out of the folder.
- Two names for one file, by a symbolic or hard link, are refused, since an edit would reach both.
  `explain` refuses if either name is one of its own layers. If it can't follow another environment's
  name, as when that leads out of the folder, it answers, and warns on standard error.
- The order and the schema can't be layers, or each other. The refusal says which of them the file is,
  whether it was reached by its own name or by a link.
- Runs of `set` and `unset` on one folder take turns, even for different files, since one's edit can
  change whom the other's reaches. A dry run doesn't wait.
- A file that's rewritten with the same text during a run hasn't changed, unless it's now a link to
  another of the run's files. Only a run that comes to save looks for changes.
- An unknown name after `--also` is refused even in a dry run, or with nothing to do.
- If `--in` is given twice, the last one counts.
- A dry run refuses a symbolic link, as a real run would. It doesn't ask whether the file can be written,
  so someone who may only read can still preview an edit.
- The `-` and `+` lines are shown as they are in the file, with nothing escaped. Every line of a value
  that's replaced is a `-` line.
- If a file's group can't be kept, and has other rights than everyone else, the file can't be written.
- An edit puts a new file in the old one's place, so its folder has to be writable too, and a hard link
  that the order doesn't list keeps the old text. A link to a folder on the way to the file is followed.
