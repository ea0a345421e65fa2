// TOML's values and keys, and how to write them.

pub table Kind | description: Str {
  string       | "a string"
  integer      | "an integer"
  float        | "a float"
  boolean      | "a boolean"
  datetime     | "a datetime"
  date         | "a date"
  time         | "a time"
}

// Nothing here computes with a scalar, so it's kept as text: a string's own characters, or one
// fixed spelling of any other value. So 0x10 equals 16, and nan equals itself.
pub data Scalar { kind: Kind, text: Text }

pub type Value = scalar(Scalar) | array(List<Value>) | table(Map<Text, Value>)

// The names that lead through nested tables. `a.b` has two, and `"a.b"` has one.
pub type Key = List<Text>

// What a key means: `a.b.c` is the entry named `c` in the table that's at `a.b`.
pub spec fn value_at(root: Value, key: [Text]) -> Value? {
  name = key.last() else return root
  :table(entries) = try value_at(root, key[..key.size - 1]) else return none
  entries.get(name)
}

// A setting is anything but a table.
pub spec fn setting_at(root: Value, key: [Text]) -> Value? {
  value = try value_at(root, key)
  if value is :table(_) { none } else { value }
}

// A key can be followed in two parts, wherever it's cut.
pub proof fn follow_in_parts(root: Value, key: [Text], cut: Int) {
  require 0 <= cut <= key.size

  claim if value_at(root, key[..cut]) is some(middle) {
    identical(value_at(root, key), value_at(middle, key[cut..]))
  } else {
    value_at(root, key) is none
  }

  if cut < key.size { follow_in_parts(root, key[..key.size - 1], cut) }
}

// Returns what's at `key` below this value. The items of an array have no keys.
pub fn Value.at(self, key: [Text]) -> read Value? {
  from self
  claim identical(result, value_at(self, key))

  proof follow_in_parts(self, key, min(key.size, 1))
  [name, ..] = key else return self
  :table(entries) = self else return none
  (try entries.get(name)).at(key[1..])
}

// What it means for two values to be the same. An array's order matters, and a table's doesn't.
pub spec fn is_same(a: Value, b: Value) -> Bool {
  match a {
    :scalar(ours) => b is :scalar(theirs) and ours.kind == theirs.kind and ours.text == theirs.text
    :array(ours) => b is :array(theirs)
      and ours.size == theirs.size
      and every at, item in ours { is_same(item, theirs[at]) }
    :table(ours) => b is :table(theirs)
      and (every name, _ in theirs { ours.has(name) })
      and every name, entry in ours { theirs.get(name) is some(other) and is_same(entry, other) }
  }
}

// This is written out, since the prover doesn't see inside `==` on a tree of Maps.
pub fn Value.equals(self, other: Value) -> Bool {
  claim result == is_same(self, other)

  match self {
    :scalar(ours) => other is :scalar(theirs) and ours == theirs
    :array(ours) => {
      :array(theirs) = other else return false
      if ours.size != theirs.size { return false }
      for at, item in ours {
        if not item.equals(theirs[at]) { return false }
      }

      true
    }
    :table(ours) => {
      :table(theirs) = other else return false
      for name, entry in ours {
        twin = theirs.get(name) else return false
        if not entry.equals(twin) { return false }
      }

      theirs.all((name, _) => ours.has(name))
    }
  }
}

pub fn Value.description(self) -> Str {
  match self {
    :scalar(scalar) => scalar.kind.description
    :array(_) => "an array"
    :table(_) => "a table"
  }
}

// Writes the value as one line of TOML, which is safe to show in a terminal.
pub fn Value.written(self) -> Text {
  match self {
    :scalar(scalar) => if scalar.kind == :string { quoted(scalar.text) } else { scalar.text }
    :array(items) => "[{items.map(item => item.written()).join(", ")}]"
    :table(entries) if entries.is_empty() => "\{}"
    :table(entries) => {
      pairs = entries.map((name, value) => "{written_name(name)} = {value.written()}")
      "\{ {pairs.join(", ")} }"
    }
  }
}

pub fn assignment(key: [Text], value: Value) -> Text { "{written_key(key)} = {value.written()}" }

pub fn written_key(key: [Text]) -> Text { key.map(name => written_name(name)).join(".") }

pub fn written_name(name: Str) -> Text {
  if not name.is_empty() and name.bytes.all(is_bare) { name } else { quoted(name) }
}

// Says whether a name can have this byte without being in quotes.
pub fn is_bare(byte: u8) -> Bool { byte.is_letter() or byte.is_digit() or byte is '_' | '-' }

pub fn quoted(text: Str) -> Text {
  var output = "\""
  for char in text.chars {
    match char {
      '"' => output.add(`\"`)
      '\\' => output.add(`\\`)
      '\n' => output.add(`\n`)
      '\t' => output.add(`\t`)
      _ if not char.is_unsafe_to_print() => output.push_char(char)
      _ if Int(char) <= 0xffff => output.add("\\u{Int(char).hex(4)}")
      else => output.add("\\U{Int(char).hex(8)}")
    }
  }

  output + "\""
}
