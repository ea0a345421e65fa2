# Notes

## Open questions
None.

## Rules that must always hold
1. The file that's named as a setting's source is the one whose value won, however deep the setting is.
2. I see every setting that I asked about, once. For each, I see every value that was overridden, in
   order, and none that wasn't.
3. If I remove any sections that I'm told to, and put the suggested text, exactly as it's given, where
   I'm told, the file still loads, my environment gets the value that I asked for from that file, and
   no other setting changes.
4. No other environment changes unless I was told beforehand, and no other layer would change fewer.
5. A broken or missing file, a wrong type or a misspelled key is an error. It never quietly lets a
   lower layer win.
6. Whatever Python returns, a document that's too large or too deep is refused. No file is accepted
   with more than 4 MiB of names and values.
7. Every file that's read and has a problem is named, and each of its problems is either printed or
   counted.

## Other rules
- `explain` reads only its own environment's files. `suggest` reads every environment's, and gives no
  advice while any has a problem. A file that the order doesn't list is never read.
- An environment whose value stays the same, but would come from another file after the edit, is
  mentioned. Only a changed value counts when the layers are compared.
- If several layers would change equally few other environments, `suggest` picks the highest.
- `suggest` never proposes a new file or a change to the order, and sets one setting, not a table.
- A header counts as a place for a new setting however it's spaced or quoted. Text in a comment or a
  string is never a header.
- If the edit might take one of the other layers over the limits on size, `suggest` says so, and not
  that the layer would work too.
- A file that can't be read or parsed, or is over a limit, has just that one problem. Nothing more is
  read after an order or a schema that has problems.
- A value that's typed for `suggest` isn't a file, so all of its problems are printed.
- `explain` sorts settings by their names' bytes, a name at a time.
- A file that starts with a byte-order mark is refused, as tomllib refuses it.
- No setting is required. Asking about one that no layer sets isn't an error.
- Types aren't converted, so `1` isn't a float. "datetime" may have an offset or not.
- Values are shown in one spelling, so `0x10` is shown as `16`, and equals it. The same moment in two
  time zones is two values. Python refuses an integer of more than 4,300 digits.
- Toward the 4 MiB, a name counts once in each table that has it, a string counts its own UTF-8 bytes,
  and any other value counts those of its one spelling.
- An empty table sets nothing, and removes nothing. An array's items have no keys of their own.
- A proposed string that starts with a quote is read as TOML. Any other is taken as it's typed.
- An environment lists at least one file, and none twice.
- A layer is a regular file in the folder or below it. A link to it can't lead out of the folder.
- Two names for one file, by a symbolic or hard link, are refused, since an edit would reach both.
  `explain` refuses if either name is one of its own layers. If it can't follow another environment's
  name, as when that leads out of the folder, it answers, and warns on standard error.
