// What an edit does to a file. This is only for proofs, since the program never writes one.
import ./advice { Proposal }
import ./documents { is_within, max_depth, max_key_bytes }
import ./schema { Shape, fits, shape_at }
import ./toml { Value, setting_at, value_at }

// Says that `after` is `before` with `value` at `key`. Tables on the way are made if they're
// missing, and their other entries stay as they were, in any order.
pub spec fn is_edit(before: Value?, after: Value, key: [Text], value: Value) -> Bool {
  [name, ..] = key else return identical(after, value)
  :table(entries) = after else return false
  entries.get(name) is some(entry)
    and is_edit(entry_in(before, name), entry, key[1..], value)
    and every other: Text {
      other == name or identical(entries.get(other), entry_in(before, other))
    }
}

spec fn entry_in(parent: Value?, name: Text) -> Value? {
  :table(entries) = try parent else return none
  entries.get(name)
}

// Says that a file could have this setting: it has the schema's type, and with its key, it's
// within the limits on depth and on the length of keys.
pub spec fn is_valid(proposal: Proposal, shape: Shape) -> Bool {
  has_its_type(shape, proposal.key, proposal.value)
    and is_within_at(proposal.key, proposal.value, max_depth, max_key_bytes)
}

spec fn has_its_type(shape: Shape, key: [Text], value: Value) -> Bool {
  shape_at(shape, key) is some(its_shape) and its_shape is not :table(_) and fits(value, its_shape)
}

spec fn is_within_at(key: [Text], value: Value, levels: Int, key_bytes: Int) -> Bool {
  is_within(value, levels - key.size, key_bytes - key.sum(name => name.size))
}

pub proof fn part_is_within(root: Value, key: [Text], levels: Int, key_bytes: Int) {
  require is_within(root, levels, key_bytes)

  claim if value_at(root, key) is some(part) { is_within_at(key, part, levels, key_bytes) }

  if key.size > 0 { part_is_within(root, key[..key.size - 1], levels, key_bytes) }
}

pub proof fn edit_still_fits(
  before: Value?,
  after: Value,
  key: [Text],
  value: Value,
  shape: Shape,
) {
  require is_edit(before, after, key, value), has_its_type(shape, key, value)
  require if before is some(root) { fits(root, shape) }

  claim fits(after, shape)

  if key.size > 0
      and entry_in(after, key[0]) is some(entry)
      and shape_at(shape, key[..1]) is some(field) {
    edit_still_fits(entry_in(before, key[0]), entry, key[1..], value, field)
  }
}

// The edit changes the setting at `key`, and leaves one at any `other` key as it was.
pub proof fn edit_changes_one_setting(
  before: Value?,
  after: Value,
  key: [Text],
  value: Value,
  shape: Shape,
  other: [Text],
) {
  require is_edit(before, after, key, value), has_its_type(shape, key, value)
  require if before is some(root) { fits(root, shape) }

  claim if other == key {
    identical(setting_at(after, other), value)
  } else if before is some(root) {
    identical(setting_at(after, other), setting_at(root, other))
  } else {
    setting_at(after, other) is none
  }

  if other.size > 0 {
    toml.follow_in_parts(after, other, 1)
    if before is some(root) { toml.follow_in_parts(root, other, 1) }
    if key.size > 0
        and entry_in(after, key[0]) is some(entry)
        and shape_at(shape, key[..1]) is some(field) {
      edit_changes_one_setting(entry_in(before, key[0]), entry, key[1..], value, field, other[1..])
    }
  }
}

pub proof fn edit_stays_within(
  before: Value?,
  after: Value,
  key: [Text],
  value: Value,
  levels: Int,
  key_bytes: Int,
) {
  require is_edit(before, after, key, value), is_within_at(key, value, levels, key_bytes)
  require if before is some(root) { is_within(root, levels, key_bytes) }

  claim is_within(after, levels, key_bytes)

  if key.size > 0 and entry_in(after, key[0]) is some(entry) {
    edit_stays_within(
      entry_in(before, key[0]),
      entry,
      key[1..],
      value,
      levels - 1,
      key_bytes - key[0].size,
    )
  }
}

// Makes the edit to a tree. Nothing calls this. It shows that every key and value has an edit, so
// that the claims about `is_edit` aren't true of nothing.
pub fn edited(before: Value?, key: [Text], value: Value) -> Value {
  claim is_edit(before, result, key, value)

  [name, ..] = key else return copy value
  var entries = if before is some(:table(had)) { had } else { Map<Text, Value>() }
  entry = edited(entries.get(name), key[1..], value)
  entries[name] = entry
  :table(entries)
}
