// Parses TOML through Python, and limits the size and depth of what comes back.
import printf
import ./parser { Answer, Node, Parser }
import ./toml { Key, Value }

pub const max_bytes = 1 << 20
pub const max_values = 100_000  // Tables and arrays count, as well as what's in them.
pub const max_depth = 32

// Reports write each key in full, so one huge table name could be repeated for every value below
// it.
pub const max_key_bytes = 1_000

// This is for all the names and scalars that the parser returns. They can have more bytes than the
// text, since `1e15` comes back with all of its digits.
const max_parsed_bytes = 4 << 20

// Starting Python takes far longer than parsing a small file, so small files share a process. But
// tomllib's time and memory can grow with the square of a file's size, so the squares in a batch
// add up to no more than one file's of 16 KiB. At worst, that takes a few seconds and 300 MB.
const max_batch_cost = (16 << 10) * (16 << 10)

pub type Document {
  pub readonly text: Text,
  pub readonly root: Value,
  pub readonly value_count: Size,
}
  // Whatever Python returned, a document is within all five limits.
  claim is_within_limits(@root, @text.size)
  claim total_bytes(@root, 32) <= 4_194_304
  claim @value_count == total_values(@root, max_depth)

pub type ParseError =
  | not_toml(Text)
  | too_many_bytes
  | too_many_values
  | too_many_parsed_bytes
  | too_deep
  | key_too_long
  | timed_out
  | parser_broke

pub type Parsed = ok(Document) | failed(ParseError)

pub fn ParseError.message(self) -> Text {
  match self {
    :not_toml(reason) => "can't be parsed as TOML: {printf.replace_control_chars(reason)}"
    :too_many_bytes => "has more than {max_bytes.with_commas()} bytes"
    :too_many_values => "has more than {max_values.with_commas()} values"
    :too_many_parsed_bytes =>
      "has more than {max_parsed_bytes.with_commas()} bytes of names and values"
    :too_deep => "is nested more than {max_depth} levels deep"
    :key_too_long => "has a key of more than {max_key_bytes.with_commas()} bytes"
    :timed_out => "took too long to parse"
    :parser_broke => "got no usable answer from the parser"
  }
}

// The numbers are README.md's. They're repeated here, so that a slip in a constant breaks a proof.
pub spec fn is_within_limits(root: Value, bytes: Int) -> Bool {
  bytes <= 1_048_576 and total_values(root, 32) <= 100_000 and is_within(root, 32, 1_000)
}

// Says that nothing in the value is inside more than `levels` tables and arrays, and that the names
// on the way to it have at most `key_bytes` bytes in all.
pub spec fn is_within(value: Value, levels: Int, key_bytes: Int) -> Bool {
  levels >= 0 and key_bytes >= 0 and match value {
    :scalar(_) => true
    :array(items) => every item in items { is_within(item, levels - 1, key_bytes) }
    :table(entries) => every name, entry in entries {
      is_within(entry, levels - 1, key_bytes - name.size)
    }
  }
}

// Counts the values down to `levels`, which is all of them if `is_within` holds.
pub spec fn total_values(value: Value, levels: Int) -> Int {
  decreases max(levels, 0)

  if levels <= 0 { return 1 }
  match value {
    :scalar(_) => 1
    :array(items) => 1 + items.sum(item => total_values(item, levels - 1))
    :table(entries) => 1 + entries.values().sum(entry => total_values(entry, levels - 1))
  }
}

// Counts the bytes of every name and scalar, down to `levels` in the same way.
spec fn total_bytes(value: Value, levels: Int) -> Int {
  decreases max(levels, 0)

  match value {
    :scalar(scalar) => scalar.text.size
    _ if levels <= 0 => 0
    :array(items) => items.sum(item => total_bytes(item, levels - 1))
    :table(entries) =>
      entries.entry_list().sum(entry => entry.key.size + total_bytes(entry.value, levels - 1))
  }
}

pub fn parse(text: Str) -> Document {
  claim if succeeds { result.text == text }

  if text.size > max_bytes { fail ParseError.too_many_bytes }

  match Parser.parse(text) {
    :ok(answer) => build_document(text, answer)
    :timed_out => fail ParseError.timed_out
    :canceled | :malformed => fail ParseError.parser_broke
  }
}

fn parse_alone(text: Str) -> Parsed {
  Parsed.ok(parse(text)) catch e { :failed(e) }
}

// Gives `handle` each text's position and outcome, in order. Each ends up as it would from `parse`.
pub fn parse_all(texts: [Str], handle: fn(Size, take Parsed)) {
  var at: Size = 0
  while at < texts.size {
    for parsed in take parse_batch(texts[at..]) {
      handle(at, parsed)
      at += 1
    }
  }
}

// Parses the first of `texts`, and as many after it as can share its process.
fn parse_batch(texts: [Str]) -> List<Parsed> {
  require not texts.is_empty()

  claim 0 < result.size <= texts.size and every at, parsed in result {
    if parsed is :ok(document) { document.text == texts[at] }
  }

  batch = texts[..batch_size(texts)]
  if batch.size == 1 { return [parse_alone(batch[0])] }

  // If the batch as a whole fails, there's no telling which text is to blame.
  answers = ask_together(batch) else return batch.map(text => parse_alone(text))

  // A text has less stack and memory in a batch than alone (see parser.py). So one that ran out
  // gets another try, and one that didn't would have had the same answer alone.
  List.filled_by(batch.size, at => match answers[at] {
    :out_of_stack | :out_of_memory => parse_alone(batch[at])
    :nodes(_) | :rejected(_) => Parsed.ok(build_document(batch[at], answers[at])) catch e {
      :failed(e)
    }
  })
}

fn batch_size(texts: [Str]) -> Size {
  var cost: i128 = 0
  for at, text in texts {
    cost += i128(text.size) * text.size
    if cost > max_batch_cost { return max(at, 1) }
  }

  texts.size
}

// Returns none unless there's an answer for each text.
fn ask_together(batch: [Str]) -> List<Answer>? {
  :ok(answers) = Parser.parse_each(batch) else return none
  if answers.size == batch.size { answers } else { none }
}

fn build_document(text: Str, answer: Answer) -> Document {
  require text.size <= max_bytes

  match answer {
    :nodes(nodes) => Document { text, root: build_root(nodes), value_count: nodes.size }
    :rejected(reason) => fail ParseError.not_toml(reason)
    :out_of_stack => fail ParseError.not_toml("it's nested too deeply")
    :out_of_memory => fail ParseError.not_toml("it needs too much memory")
  }
}

// Says whether the document is sure to stay within the limits on size if this setting is added.
pub fn Document.has_room_for(self, key: [Text], value: Value) -> Bool {
  claim result
    == (@text.size + toml.assignment(key, value).size + 13 <= max_bytes
      and @value_count + key.size - 1 + total_values(value, max_depth - key.size) <= max_values)

  punctuation = 13  // For spaces, line ends, and a table's brackets or a comma.
  bytes = toml.assignment(key, value).size + punctuation
  new_tables = key.size - 1
  bytes <= max_bytes - @text.size
    and new_tables + count_values(value, max_depth - key.size) <= max_values - @value_count
}

fn count_values(value: Value, levels: Int) -> Int {
  claim result == total_values(value, levels)

  if levels <= 0 { return 1 }
  var count = 1
  match value {
    :scalar(_) => {}
    :array(items) => for item in items { count += count_values(item, levels - 1) }
    :table(entries) => for _, entry in entries { count += count_values(entry, levels - 1) }
  }

  count
}

fn build_root(nodes: [Node]) -> Value {
  if nodes.size > max_values { fail ParseError.too_many_values }
  if count_bytes(nodes) > max_parsed_bytes { fail ParseError.too_many_parsed_bytes }

  var next: Size = 0
  root = build(nodes, edit next, 0, 0)
  if root is not :table(_) or next != nodes.size { fail ParseError.parser_broke }

  root
}

spec fn bytes_in(node: Node) -> Int {
  match node {
    :scalar(scalar) => scalar.text.size
    :array(_) => 0
    :table(names) => names.sum(name => name.size)
  }
}

fn count_bytes(nodes: [Node]) -> Int {
  claim result == nodes.sum(node => bytes_in(node))

  var count = 0
  for node in nodes {
    match node {
      :scalar(scalar) => count += scalar.text.size
      :array(_) => {}
      :table(names) => for name in names { count += name.size }
    }
  }

  count
}

// Builds the value that starts at `nodes[next]`, and moves `next` past it. That value is inside
// `depth` tables and arrays, and the names in its key have `key_bytes` bytes in all.
fn build(nodes: [Node], edit next: Size, depth: Size, key_bytes: Int) -> Value {
  claim if succeeds {
    is_within(result, max_depth - depth, max_key_bytes - key_bytes)
  }

  claim if succeeds { total_values(result, max_depth - depth) == next - old next }
  claim if succeeds {
    old next <= next <= nodes.size
      and total_bytes(result, max_depth - depth)
        == nodes[old next..next].sum(node => bytes_in(node))
  }

  if depth > max_depth { fail ParseError.too_deep }
  if key_bytes > max_key_bytes { fail ParseError.key_too_long }

  node = nodes.get(next) else fail ParseError.parser_broke
  next += 1
  match node {
    :scalar(scalar) => :scalar(scalar)
    :array(size) => {
      var items = List<Value>()
      for _ in 0..size { items.push(build(nodes, edit next, depth + 1, key_bytes)) }
      :array(items)
    }
    :table(names) => {
      var entries = Map<Text, Value>()
      spec start = next
      for at, name in names {
        invariant start <= next <= nodes.size
        invariant entries.entry_list()
            .sum(entry => entry.key.size + total_bytes(entry.value, max_depth - depth - 1))
          == names[..at].sum(done => done.size) + nodes[start..next].sum(each => bytes_in(each))

        if entries.has(name) { fail ParseError.parser_broke }
        entries[name] = build(nodes, edit next, depth + 1, key_bytes + name.size)
      }

      :table(entries)
    }
  }
}
