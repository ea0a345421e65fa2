// Words the answers.
import ./advice { Advice, Prediction, Proposal }
import ./edit_text { Rewrite }
import ./layers { Environment, Layer, outcome }
import ./layout
import ./order { Order }
import ./schema { Shape }
import ./toml { Key, assignment }

const array_rule = "arrays are replaced whole, so no items come from lower layers"

// Explains each setting at or below `prefix`.
pub fn explanation(environment: Environment, prefix: [Text], order: Order) -> Text {
  // After the heading, there's one paragraph for each key that's listed, and nothing else.
  claim result.bytes
    == heading(environment, prefix, environment.keys(prefix)).bytes
      + environment.keys(prefix)
        .flat_map(key => { paragraph(environment, key, count_users(order)).bytes })

  keys = environment.keys(prefix)
  users = count_users(order)
  var output = heading(environment, prefix, keys)
  for key in keys { output.add(paragraph(environment, key, users)) }
  output
}

fn heading(environment: Environment, prefix: [Text], keys: [Key]) -> Text {
  files = environment.layers.map(layer => layer.file).join(", ")
  output = "Layers of {toml.written_name(environment.name)}, lowest first: {files}\n"
  if not keys.is_empty() { return output }

  subject = if prefix.is_empty() { "anything" } else { toml.written_key(prefix) }
  output + "\nNo layer sets {subject}.\n"
}

// Counts the environments that use each file.
fn count_users(order: Order) -> Map<Text, Int> {
  var users = Map<Text, Int>()
  for _, files in order {
    for file in files { users.increment(file) }
  }

  users
}

fn paragraph(environment: Environment, key: [Text], users: Map<Text, Int>) -> Text {
  // It begins with the key, and with the value and the file that won.
  claim outcome(environment.layers, key) is some(winner)
    and result.starts_with("\n{assignment(key, winner.value)}\n  set by     {winner.file}\n")

  history = environment.history(key) else panic("some layer sets each key that's listed")
  winner = history.winner
  var output = "\n{assignment(key, winner.value)}\n  set by     {winner.file}\n"
  for origin in reverse history.overridden {
    output.add("  overrides  {origin.value.written()} from {origin.file}\n")
  }

  if winner.value is :array(_) { output.add("  rule       {array_rule}\n") }

  other_users = users[winner.file] - 1
  sharing = if other_users == 0 {
    "which no other environment uses"
  } else {
    "which is shared with {other_users.with_noun("other environment", "other environments")}"
  }

  output + "  to change  edit {winner.file}, {sharing}\n"
}

pub fn no_edit_needed(environment: Environment, proposal: Proposal) -> Text {
  source = environment.source(proposal.key) else panic("the environment has the value")
  "No edit is needed: {goal(environment, proposal)} already, set by {source.file}.\n"
}

pub fn overridden(environment: Environment, file: Str, key: [Text]) -> Text {
  name = toml.written_name(environment.name)
  "{file} would be overridden, so {name} would still get {value_and_source(environment, key)}"
}

pub fn nothing_to_unset(environment: Environment, key: [Text]) -> Text {
  name = toml.written_name(environment.name)
  "No edit is needed: no layer sets {toml.written_key(key)} in {name}.\n"
}

pub fn suggestion(
  environments: [Environment],
  target: Size,
  proposal: Proposal,
  advice: Advice,
) -> Text {
  environment = environments[target]
  best = advice.predictions[advice.best]
  var output = "To get {goal(environment, proposal)}, edit {best.file}:\n"
  for step in instructions(environment.layer(best.file), proposal) { output.add("  {step}\n") }
  if proposal.value is :array(_) { output.add("  ({array_rule})\n") }

  output.add("\n")
  output.add(side_effects(environments, best, proposal.key))
  if environment.layers.size > 1 {
    output.add("\nThe other layers:\n")
    output.add(alternatives(environments, environment, advice, proposal))
  }

  output
}

fn goal(environment: Environment, proposal: Proposal) -> Text {
  "{assignment(proposal.key, proposal.value)} in {toml.written_name(environment.name)}"
}

fn instructions(layer: Layer, proposal: Proposal) -> List<Text> {
  key = proposal.key
  place = layout.find(layer.document, key)
  if place.sections.is_empty() and layer.setting(key) is some(current) {
    return ["change {toml.written_key(key)} from {current.written()} to {proposal.value.written()}"]
  }

  removals =
    place.sections.map(header => "remove the section {header.written()} at line {header.line}")
  position = if place.depth == 0 {
    "at the top of the file"
  } else {
    "in the table {toml.written_key(key[..place.depth])}"
  }

  removals + ["{position}, add {assignment(key[place.depth..], proposal.value)}"]
}

fn side_effects(environments: [Environment], best: Prediction, key: [Text]) -> Text {
  if best.changed.is_empty() and best.taken_over.is_empty() {
    return "No other environment is affected.\n"
  }

  var output = ""
  if not best.changed.is_empty() {
    output.add("The value also changes in:\n{current_values(environments, best.changed, key)}")
  }

  if not best.taken_over.is_empty() {
    output.add("The value stays the same, but will come from {best.file}, in:\n")
    output.add(current_values(environments, best.taken_over, key))
  }

  output
}

// Environments with the same source share a line, so that a large value is written only once.
fn current_values(environments: [Environment], positions: [Size], key: [Text]) -> Text {
  var output = ""
  for _, group in positions.group_by(at => source_file(environments[at], key)) {
    output.add(
      "  {names(environments, group)} (now {value_and_source(environments[group[0]], key)})\n"
    )
  }

  output
}

fn value_and_source(environment: Environment, key: [Text]) -> Text {
  history = environment.history(key) else return "unset"
  "{history.winner.value.written()} from {history.winner.file}"
}

fn source_file(environment: Environment, key: [Text]) -> Text? {
  (try environment.source(key)).file
}

fn alternatives(
  environments: [Environment],
  target: Environment,
  advice: Advice,
  proposal: Proposal,
) -> Text {
  key = proposal.key
  var output = ""
  for layer in reverse target.layers {
    if layer.file == advice.predictions[advice.best].file { continue }

    verdict = if advice.predictions.first_where(each => each.file == layer.file) is some(other) {
      if layer.document.has_room_for(key, proposal.value) {
        "would work too, and {summary(environments, other)}"
      } else {
        "may go over the limits on size"
      }
    } else {
      "would be overridden by {source_file(target, key) else panic("only a source hides a layer")}"
    }

    output.add("  {layer.file} {verdict}\n")
  }

  output
}

fn summary(environments: [Environment], other: Prediction) -> Text {
  var effects = List<Text>()
  if not other.changed.is_empty() {
    effects.push("change the value in {names(environments, other.changed)}")
  }

  if not other.taken_over.is_empty() {
    effects.push("become the source in {names(environments, other.taken_over)}")
  }

  if effects.is_empty() { "affect no other environment" } else { effects.join(", and ") }
}

pub fn edited_lines(file: Str, rewritten: Rewrite, is_dry_run: Bool) -> Text {
  var output = "{if is_dry_run { "Would edit" } else { "Edited" }} {file}:\n"
  for line in rewritten.removed { output.add("  -{line.number}: {line.text}\n") }
  for line in rewritten.added { output.add("  +{line.number}: {line.text}\n") }
  output
}

// Environments with the same source before, and the same source after, share a line.
pub fn changes(
  before: [Environment],
  after: [Environment],
  affected: [Size],
  key: [Text],
  shape: Shape,
) -> Text {
  var output = "\n{toml.written_key(key)} changes in"
  output.add(if affected.is_empty() { " no environment.\n" } else { ":\n" })
  groups = affected.group_by(at => (source_file(before[at], key), source_file(after[at], key)))
  for _, group in groups {
    was = value_and_source(before[group[0]], key)
    output.add("  {names(before, group)}: {was} -> {value_and_source(after[group[0]], key)}\n")
  }

  // Every answer about an array gives the rule, even if an edit with --in changes no environment.
  if shape.at(key) is some(:array(_)) { output.add("  ({array_rule})\n") }

  output
}

pub fn names(environments: [Environment], positions: [Size]) -> Text {
  positions.map(at => toml.written_name(environments[at].name)).join(", ")
}
