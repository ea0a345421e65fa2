// Finds where a setting is written in a file, or can be. That depends on how its tables were
// written, which tomllib doesn't report, so this goes through the text. tomllib has accepted that
// text, so nothing here checks it again, and its nesting is within the limit.
import scan { LineIndex, Scanner }
import ./documents { Document }
import ./toml { Key }

const bare_name_bytes = ascii_set_where(byte => toml.is_bare(byte))
const scalar_ends = ascii_set(",]\}#\n")

// A section's `[key]`, or its `[[key]]` if it's an item of an array. Lines are counted from 1.
pub data Header { key: Key, is_item: Bool, line: Int }

// A part of the text, in bytes.
pub data Span { start: Size, end: Size }

// Where a table's new first entry goes.
pub type Opening =
  | line(Size)          // on a new line here, at the top of the file or right under a header
  | before_entry(Size)  // in braces, whose first entry starts here
  | empty_braces(Span)  // in place of the space between them

pub data Place {
  // The setting's value, if it follows an equals sign.
  value: Span? = none,

  // The sections that make up the setting, in the file's order. Only an array can have any.
  sections: List<Header> = [],

  // What has to go for the setting to be removed, in the file's order. That's whole lines, unless
  // it's in braces.
  removals: List<Span> = [],
  is_in_braces: Bool = false,

  // How many of the key's names lead to the deepest table on its way that has its own header or
  // braces, or 0 if none has. TOML can't reopen a table, so a new line has to be written there.
  depth: Size = 0,
  opening: Opening = :line(0),
}

// A `key = value`, from the key's first character to the value's last.
data Entry { span: Span, is_the_setting: Bool }

// `path` is the key of what's being scanned, and `place` is the answer so far.
type Search {
  scanner: Scanner,
  lines: LineIndex,
  key: [Text],
  path: Key = [],
  place: Place = Place {},
}

// The key mustn't lead through an array, and the schema allows none that does. So a table in an
// array is never on its way, and needn't be told from any other. Nor may it name a table, so any
// header at or below it is part of an array.
pub fn find(document: Document, key: [Text]) -> Place {
  var search = Search {
    scanner: scan.new(document.text, scan.Comments { line: "#" }),
    lines: LineIndex(document.text),
    key,
  }

  while search.scanner.skip_to_token() is some(next) {
    if next == '[' { search.header() } else { search.entry_on_its_own_lines() }
  }

  search.place
}

pub fn Header.written(self) -> Text {
  key = toml.written_key(@key)
  if @is_item { "[[{key}]]" } else { "[{key}]" }
}

// Widens a span to whole lines. Its end goes past the next line end, or to the end of the text.
pub fn whole_lines(text: Str, span: Span) -> Span {
  Span {
    start: if text[..span.start].find_last('\n') is some(at) { at + 1 } else { 0 },
    end: if text[span.end..].find('\n') is some(at) { span.end + at + 1 } else { text.size },
  }
}

// Scans `[key]` or `[[key]]`.
fn Search.header(edit self) {
  start = @scanner.offset()
  is_item = @scanner.eat_while("[") == "[["
  @path = read_key(edit @scanner)
  @scanner.skip_while("]")
  line = whole_lines(@scanner.text, Span { start, end: @scanner.offset() })
  @found_table(:line(line.end))
  if @path.starts_with(@key) {
    @place.sections.push(Header { key: @path, is_item, line: @lines.line_at(start) })
    @place.removals.push(line)
  }
}

// Scans an entry that isn't in braces.
fn Search.entry_on_its_own_lines(edit self) {
  entry = @entry()
  lines = whole_lines(@scanner.text, entry.span)
  if entry.is_the_setting { @place.removals.push(lines) }

  // A section goes as far as its last entry, so the blank and comment lines after that stay.
  if @path.starts_with(@key) { @place.removals[@place.removals.size - 1].end = lines.end }
}

// Scans `key = value`.
fn Search.entry(edit self) -> Entry {
  start = @next_token()
  table_depth = @path.size
  @path.append(read_key(edit @scanner))
  if not @scanner.eat("=") { panic("tomllib found a value for each key") }
  value = @value()
  is_the_setting = @path == @key
  if is_the_setting { @place.value = value }
  @path.truncate(table_depth)
  Entry { span: Span { start, end: value.end }, is_the_setting }
}

fn Search.value(edit self) -> Span {
  start = @next_token()
  if @scanner.eat("\{") {
    @braces()
  } else if @scanner.eat("[") {
    while not @scanner.eat_token("]") {
      _ = @value()
      _ = @scanner.eat_token(",")
    }
  } else if read_string(edit @scanner) is none {
    scalar = @scanner.eat_until_one_of(scalar_ends).trim_end()
    if scalar.is_empty() { panic("tomllib found a value here") }
    return Span { start, end: start + scalar.size }
  }

  Span { start, end: @scanner.offset() }
}

// Scans what follows an opening brace.
fn Search.braces(edit self) {
  inside = @scanner.offset()
  first = @next_token()
  is_empty = @scanner.peek() == '}'
  @found_table(
    if is_empty { :empty_braces(Span { start: inside, end: first }) } else { :before_entry(first) }
  )

  var previous_end = inside
  while not @scanner.eat_token("}") {
    entry = @entry()
    is_last = not @scanner.eat_token(",")
    next = @next_token()
    if entry.is_the_setting {
      @place.is_in_braces = true
      @place.removals.push(
        if not is_last {
          Span { start: entry.span.start, end: next }
        } else if entry.span.start == first {
          Span { start: inside, end: next }  // An only entry leaves `{}`.
        } else {
          Span { start: previous_end, end: entry.span.end }
        }
      )
    }

    previous_end = entry.span.end
  }
}

fn Search.found_table(edit self, opening: Opening) {
  if @place.depth < @path.size < @key.size and @key[..@path.size] == @path {
    @place.depth = @path.size
    @place.opening = opening
  }
}

// Skips spaces and comments, and returns where the next token starts.
fn Search.next_token(edit self) -> Size {
  _ = @scanner.skip_to_token()
  @scanner.offset()
}

// Reads a dotted key, and the space after it.
fn read_key(edit scanner: Scanner) -> Key {
  var key: Key = []
  loop {
    _ = scanner.skip_to_token()
    key.push(read_name(edit scanner))
    if not scanner.eat_token(".") { return key }
  }
}

fn read_name(edit scanner: Scanner) -> Text {
  has_escapes = scanner.peek() == '"'
  name = read_string(edit scanner) else return scanner.eat_while(bare_name_bytes)
  if has_escapes { unescaped(name) } else { name }
}

// Returns what's between the quotes, as it's written, or none if no string comes next.
fn read_string(edit scanner: Scanner) -> Text? {
  quote = try [`"""`, "'''", `"`, "'"].first_where(each => scanner.rest.starts_with(each))
  _ = scanner.eat(quote)
  start = scanner.offset()

  // A string of several lines may end with quotes of its own, just before the closing three.
  while not scanner.rest.starts_with(quote)
      or (quote.size == 3 and scanner.rest[1..].starts_with(quote)) {
    char = scanner.next() else panic("tomllib found the end of each string")
    if char == '\\' and quote[0] == '"' { _ = scanner.next() }
  }

  text: Text = scanner.text_since(start)
  _ = scanner.eat(quote)
  text
}

fn unescaped(name: Str) -> Text {
  var scanner = scan.new(name), text = ""
  loop {
    text.add(scanner.eat_until('\\'))
    if not scanner.eat("\\") { return text }
    text.push_char(read_escape(edit scanner) else panic("tomllib accepted each escape"))
  }
}

// Reads what follows a backslash.
fn read_escape(edit scanner: Scanner) -> Char? {
  match try scanner.next() {
    '"' => '"'
    '\\' => '\\'
    'b' => '\u{8}'
    't' => '\t'
    'n' => '\n'
    'f' => '\u{c}'
    'r' => '\r'
    'u' => read_code_point(edit scanner, 4)
    'U' => read_code_point(edit scanner, 8)
    else => none
  }
}

fn read_code_point(edit scanner: Scanner, digit_count: Size) -> Char? {
  digits: Text = scanner.rest.first_bytes(digit_count)
  _ = scanner.eat(digits)
  Char.of(try u32.of(try digits.parse_digits(16)))
}
