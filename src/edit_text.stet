// Makes an edit to a file's text, and leaves every other byte as it was.
import ./documents { Document }
import ./layout { Place, Span }
import ./toml { Value }

// A line's number is counted from 1, and its text has no line end.
pub data Line { number: Int, text: Text }

// An altered line is in both lists. `removed` is numbered as before the edit, and `added` as after.
pub data Rewrite { text: Text, removed: List<Line>, added: List<Line> }

// Replaces whole lines with whole lines. There may be none of either.
data Patch { lines: Span, text: Text }

pub fn set(document: Document, key: [Text], value: Value) -> Rewrite {
  original = document.text
  place = layout.find(document, key)
  if place.value is some(span) {
    return apply(original, [splice(original, span, value.written())])
  }

  entry = toml.assignment(key[place.depth..], value)
  addition = match place.opening {
    :line(at) => Patch { lines: Span { start: at, end: at }, text: entry + line_end(original) }
    :before_entry(at) => splice(original, Span { start: at, end: at }, "{entry}, ")
    :empty_braces(inside) => splice(original, inside, " {entry} ")
  }

  patches = removals(original, place) + [addition]
  apply(original, patches.sorted_by(patch => (patch.lines.start, patch.lines.end)))
}

pub fn unset(document: Document, key: [Text]) -> Rewrite {
  apply(document.text, removals(document.text, layout.find(document, key)))
}

fn removals(original: Str, place: Place) -> List<Patch> {
  place.removals.map(span => {
    if place.is_in_braces { splice(original, span, "") } else { Patch { lines: span, text: "" } }
  })
}

// A new line ends as the file's first one does.
fn line_end(original: Str) -> Str {
  if original.cut('\n') is (first, some(_)) and first.ends_with("\r") { "\r\n" } else { "\n" }
}

// Replaces a span, and keeps the rest of the lines that it's on.
fn splice(original: Str, span: Span, text: Str) -> Patch {
  lines = layout.whole_lines(original, span)
  Patch { lines, text: "{original[lines.start..span.start]}{text}{original[span.end..lines.end]}" }
}

// The patches are in the file's order, and don't overlap.
fn apply(original: Str, patches: [Patch]) -> Rewrite {
  var text = "", removed = List<Line>(), added = List<Line>(), done: Size = 0, kept_count = 0
  for patch in patches {
    kept = original[done..patch.lines.start]
    text.add(kept)
    kept_count += lines_in(kept).size

    // This is a header on the file's last line, with a new line to go under it.
    if not kept.is_empty() and not kept.ends_with("\n") { text.add(line_end(original)) }

    text.add(patch.text)
    add_lines(edit removed, original[patch.lines.start..patch.lines.end], kept_count)
    add_lines(edit added, patch.text, kept_count)
    done = patch.lines.end
  }

  Rewrite { text: text + original[done..], removed, added }
}

// Each line comes after the ones that were kept, and those that are in the list already.
fn add_lines(edit lines: List<Line>, text: Str, kept_count: Int) {
  for line in lines_in(text) {
    lines.push(Line { number: kept_count + lines.size + 1, text: line })
  }
}

// Unlike `lines()`, this keeps a U+FEFF at the start, which a line of a string may begin with.
fn lines_in(text: Str) -> List<Str> {
  if text.is_empty() { return [] }
  text.trim_suffix("\n").split('\n').map(line => line.trim_suffix("\r"))
}
