// Reads what the operator typed. tomllib parses it, so it means what it would in a file.
import system
import ./documents
import ./schema { Shape }
import ./toml { Key, Scalar, Value }

pub data BadQuestion { problems: List<Text> }

pub fn bad_question(message: Str) -> BadQuestion { BadQuestion { problems: [message] } }

// Reads a key that the schema allows, such as `http.timeout` or `labels."a.b"`.
pub fn read_key(typed: Str, shape: Shape) -> Key {
  // This is too long for `typed` to spell, so text such as `a = 1 #` can't pass for a key.
  marker: Value = :scalar(Scalar { kind: :string, text: "x".repeat(typed.size) })
  not_a_key = bad_question("{toml.quoted(typed)} isn't a key, such as http.timeout")
  line = "{exact_text(typed)} = {marker.written()}"
  document = documents.parse(line) catch e {
    fail if e is :not_toml(_) { not_a_key } else { bad_question("the key {e.message()}") }
  }

  (key, value) = only_setting(document.root) else fail not_a_key
  if value != marker { fail not_a_key }
  if shape.at(key) is none {
    fail bad_question("{toml.written_key(key)} isn't in the schema")
  }

  key
}

// Returns none unless the tables hold exactly one setting, and nothing else.
fn only_setting(value: Value) -> (Key, Value)? {
  :table(entries) = value else return ([], value)
  [name] = entries.keys() else return none
  (below, setting) = try only_setting(entries[name])
  ([name] + below, setting)
}

// An argument's invalid bytes arrive as stand-in characters, which nobody meant to type.
fn exact_text(typed: Str) -> Text {
  system.raw_name_bytes(typed).into_text()
    else fail bad_question("{toml.quoted(typed)} isn't UTF-8 text")
}
