// Reads what the operator typed. tomllib parses it, so it means what it would in a file.
import system
import ./advice { Proposal }
import ./documents
import ./edit_proofs
import ./problems { Problems }
import ./schema { Shape }
import ./toml { Key, Scalar, Value }

pub data BadQuestion { problems: List<Text> }

pub fn bad_question(message: Str) -> BadQuestion { BadQuestion { problems: [message] } }

// Reads a key that the schema allows, such as `http.timeout` or `labels."a.b"`.
pub fn read_key(typed: Str, shape: Shape) -> Key {
  // This is too long for `typed` to spell, so text such as `a = 1 #` can't pass for a key.
  marker: Value = :scalar(Scalar { kind: :string, text: "x".repeat(typed.size) })
  not_a_key = bad_question("{toml.quoted(typed)} isn't a key, such as http.timeout")
  line = "{exact_text(typed)} = {marker.written()}"
  document = documents.parse(line) catch e {
    fail match e {
      :not_toml(_) => not_a_key
      :key_too_long =>
        bad_question("the key has more than {documents.max_key_bytes.with_commas()} bytes")
      else => bad_question("the key {e.message()}")
    }
  }

  (key, value) = only_setting(document.root) else fail not_a_key
  if value != marker { fail not_a_key }
  if shape.at(key) is none {
    fail bad_question("{toml.written_key(key)} isn't in the schema")
  }

  key
}

pub fn read_setting_key(typed: Str, shape: Shape) -> Key {
  key = read_key(typed, shape)
  if shape.at(key) is some(:table(_)) {
    fail bad_question("{toml.written_key(key)} is a table, so name one of the settings in it")
  }

  key
}

// Reads a value for one setting, and holds it to the same schema and limits as a file.
pub fn read_proposal(typed_key: Str, typed_value: Str, shape: Shape) -> Proposal {
  claim if succeeds { edit_proofs.is_valid(result, shape) }

  key = read_setting_key(typed_key, shape)
  name = toml.written_key(key)

  // A shell strips quotes, so a string may come without them.
  text = exact_text(typed_value)
  is_bare_string = shape.at(key) is some(:scalar(:string)) and text.get(0) is not some('"' | '\'')
  line = "{name} = {if is_bare_string { toml.quoted(text) } else { text }}"

  not_a_value = bad_question("{toml.quoted(text)} isn't a TOML value")
  document = documents.parse(line) catch e {
    fail if e is :not_toml(_) { not_a_value } else { bad_question("the value {e.message()}") }
  }

  // This isn't a file, so all of its problems are shown. Each value has at most one.
  var found = Problems(limit: document.value_count)
  schema.check(document.root, shape, edit found)
  if found.count > 0 { fail BadQuestion { problems: found.lines() } }

  if only_setting(document.root) is none { fail not_a_value }
  value = document.root.at(key) else fail not_a_value

  proof schema.part_fits(document.root, shape, key)
  proof edit_proofs.part_is_within(document.root, key, documents.max_depth, documents.max_key_bytes)
  Proposal { key, value }
}

// Returns none unless the tables hold exactly one setting, and nothing else.
fn only_setting(value: Value) -> (Key, Value)? {
  :table(entries) = value else return ([], value)
  [name] = entries.keys() else return none
  (below, setting) = try only_setting(entries[name])
  ([name] + below, setting)
}

// An argument's invalid bytes arrive as stand-in characters, which nobody meant to type.
fn exact_text(typed: Str) -> Text {
  system.raw_name_bytes(typed).into_text()
    else fail bad_question("{toml.quoted(typed)} isn't UTF-8 text")
}
