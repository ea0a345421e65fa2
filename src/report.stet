// Words the answers.
import ./layers { Environment, History }
import ./order { Order }
import ./toml

const array_rule = "arrays are replaced whole, so no items come from lower layers"

// Explains each setting at or below `prefix`.
pub fn explanation(environment: Environment, prefix: [Text], order: Order) -> Text {
  files = environment.layers.map(layer => layer.file).join(", ")
  var output = "Layers of {toml.written_name(environment.name)}, lowest first: {files}\n"

  keys = environment.keys(prefix)
  if keys.is_empty() {
    subject = if prefix.is_empty() { "anything" } else { toml.written_key(prefix) }
    output.add("\nNo layer sets {subject}.\n")
  }

  users = count_users(order)
  for key in keys {
    history = environment.history(key) else panic("some layer sets each key that's listed")
    output.add("\n")
    output.add(setting(key, history, users[history.winner.file] - 1))
  }

  output
}

// Counts the environments that use each file.
fn count_users(order: Order) -> Map<Text, Int> {
  var users = Map<Text, Int>()
  for _, files in order {
    for file in files { users.increment(file) }
  }

  users
}

fn setting(key: [Text], history: History, other_users: Int) -> Text {
  winner = history.winner
  var output = "{toml.written_key(key)} = {winner.value.written()}\n  set by     {winner.file}\n"
  for origin in reverse history.overridden {
    output.add("  overrides  {origin.value.written()} from {origin.file}\n")
  }

  if winner.value is :array(_) { output.add("  rule       {array_rule}\n") }

  sharing = if other_users == 0 {
    "which no other environment uses"
  } else {
    "which is shared with {other_users.with_noun("other environment", "other environments")}"
  }

  output + "  to change  edit {winner.file}, {sharing}\n"
}
