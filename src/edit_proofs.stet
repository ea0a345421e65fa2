// Proves that a suggested edit leaves a file's values sound, however it's made. Nothing here runs.
import ./advice { Proposal }
import ./documents { Document, is_within, is_within_limits, max_depth, max_key_bytes, total_values }
import ./schema { Shape, fits, shape_at }
import ./toml { Key, Value, setting_at, value_at }

// Says that `after` is `before` with `value` at `key`. Tables on the way are made if they're
// missing, and their other entries stay as they were, in any order.
pub spec fn is_edit(before: Value?, after: Value, key: [Text], value: Value) -> Bool {
  [name, ..] = key else return identical(after, value)
  :table(entries) = after else return false
  entries.get(name) is some(entry)
    and is_edit(entry_in(before, name), entry, key[1..], value)
    and every other: Text {
      other == name or identical(entries.get(other), entry_in(before, other))
    }
}

spec fn entry_in(parent: Value?, name: Text) -> Value? {
  :table(entries) = try parent else return none
  entries.get(name)
}

// Says that a file could have this setting: it has the schema's type, and with its key, it's
// within the limits on depth and on the length of keys.
pub spec fn is_valid(proposal: Proposal, shape: Shape) -> Bool {
  has_its_type(shape, proposal.key, proposal.value)
    and is_within_at(proposal.key, proposal.value, max_depth, max_key_bytes)
}

spec fn has_its_type(shape: Shape, key: [Text], value: Value) -> Bool {
  shape_at(shape, key) is some(its_shape) and its_shape is not :table(_) and fits(value, its_shape)
}

spec fn is_within_at(key: [Text], value: Value, levels: Int, key_bytes: Int) -> Bool {
  is_within(value, levels - key.size, key_bytes - key.sum(name => name.size))
}

// Says that however the edit is made, the file is within the limits and fits the schema, and that
// this one setting has changed. The text may grow by the whole `key = value`, and 13 more bytes.
// It leaves out the limit on the bytes that the parser returns, which only a faulty one can reach.
pub spec fn is_safe(document: Document, proposal: Proposal, line: Str, shape: Shape) -> Bool {
  every after: Value {
    if is_edit(document.root, after, proposal.key, proposal.value) {
      is_within_limits(after, document.text.size + line.size + 13)
        and fits(after, shape)
        and identical(setting_at(after, proposal.key), proposal.value)
        and every other: Key {
          other == proposal.key
            or identical(setting_at(after, other), setting_at(document.root, other))
        }
    }
  }
}

pub proof fn room_makes_it_safe(document: Document, proposal: Proposal, shape: Shape) {
  require fits(document.root, shape), is_valid(proposal, shape)

  claim if document.has_room_for(proposal.key, proposal.value) {
    is_safe(document, proposal, toml.assignment(proposal.key, proposal.value), shape)
  }

  (root, key, value) = (document.root, proposal.key, proposal.value)
  prove every after: Value {
    if is_edit(root, after, key, value) {
      fits(after, shape)
        and is_within(after, max_depth, max_key_bytes)
        and total_values(after, max_depth)
          <= document.value_count + key.size - 1 + total_values(value, max_depth - key.size)
        and identical(setting_at(after, key), value)
        and every other: Key {
          other == key or identical(setting_at(after, other), setting_at(root, other))
        }
    }
  } by {
    edit_still_fits(root, after, key, value, shape)
    edit_stays_within(root, after, key, value, max_depth, max_key_bytes)
    edit_adds_few_values(root, after, key, value, max_depth)
    edit_changes_one_setting(root, after, key, value, shape, key)
    prove every other: Key {
      other == key or identical(setting_at(after, other), setting_at(root, other))
    } by {
      edit_changes_one_setting(root, after, key, value, shape, other)
    }
  }
}

pub proof fn part_is_within(root: Value, key: [Text], levels: Int, key_bytes: Int) {
  require is_within(root, levels, key_bytes)

  claim if value_at(root, key) is some(part) { is_within_at(key, part, levels, key_bytes) }

  if key.size > 0 { part_is_within(root, key[..key.size - 1], levels, key_bytes) }
}

proof fn edit_still_fits(before: Value?, after: Value, key: [Text], value: Value, shape: Shape) {
  require is_edit(before, after, key, value), has_its_type(shape, key, value)
  require if before is some(root) { fits(root, shape) }

  claim fits(after, shape)

  if key.size > 0
      and entry_in(after, key[0]) is some(entry)
      and shape_at(shape, key[..1]) is some(field) {
    edit_still_fits(entry_in(before, key[0]), entry, key[1..], value, field)
  }
}

// The edit changes the setting at `key`, and leaves one at any `other` key as it was.
proof fn edit_changes_one_setting(
  before: Value?,
  after: Value,
  key: [Text],
  value: Value,
  shape: Shape,
  other: [Text],
) {
  require is_edit(before, after, key, value), has_its_type(shape, key, value)
  require if before is some(root) { fits(root, shape) }

  claim if other == key {
    identical(setting_at(after, other), value)
  } else if before is some(root) {
    identical(setting_at(after, other), setting_at(root, other))
  } else {
    setting_at(after, other) is none
  }

  if other.size > 0 {
    toml.follow_in_parts(after, other, 1)
    if before is some(root) { toml.follow_in_parts(root, other, 1) }
    if key.size > 0
        and entry_in(after, key[0]) is some(entry)
        and shape_at(shape, key[..1]) is some(field) {
      edit_changes_one_setting(entry_in(before, key[0]), entry, key[1..], value, field, other[1..])
    }
  }
}

proof fn edit_stays_within(
  before: Value?,
  after: Value,
  key: [Text],
  value: Value,
  levels: Int,
  key_bytes: Int,
) {
  require is_edit(before, after, key, value), is_within_at(key, value, levels, key_bytes)
  require if before is some(root) { is_within(root, levels, key_bytes) }

  claim is_within(after, levels, key_bytes)

  if key.size > 0 and entry_in(after, key[0]) is some(entry) {
    edit_stays_within(
      entry_in(before, key[0]),
      entry,
      key[1..],
      value,
      levels - 1,
      key_bytes - key[0].size,
    )
  }
}

proof fn edit_adds_few_values(
  before: Value?,
  after: Value,
  key: [Text],
  value: Value,
  levels: Int,
) {
  require is_edit(before, after, key, value), key.size <= levels

  claim total_values(after, levels)
    <= (if before is some(root) { total_values(root, levels) } else { 1 })
      + key.size
      - 1
      + total_values(value, levels - key.size)

  if before is some(root) { counts_itself(root, levels) }
  if key.size > 0 and after is :table(now) and now.get(key[0]) is some(entry) {
    name = key[0]
    edit_adds_few_values(entry_in(before, name), entry, key[1..], value, levels - 1)
    count_by_name(now, name, levels - 1)
    if before is some(:table(was)) {
      count_by_name(was, name, levels - 1)
      count_included(now.entry_list(), was.entry_list(), name, levels - 1)
    } else {
      count_included(now.entry_list(), [], name, levels - 1)
    }
  }
}

proof fn counts_itself(value: Value, levels: Int) {
  decreases max(levels, 0)
  claim total_values(value, levels) >= 1

  if levels > 0 {
    prove every part: Value { total_values(part, levels - 1) >= 1 } by {
      counts_itself(part, levels - 1)
    }
  }
}

// Counts the values in all of a table's entries but the one with this name.
spec fn count_others(entries: [MapEntry<Text, Value>], name: Text, levels: Int) -> Int {
  entries.sum(entry => if entry.key == name { 0 } else { total_values(entry.value, levels) })
}

proof fn count_by_name(entries: Map<Text, Value>, name: Text, levels: Int) {
  claim entries.values().sum(entry => total_values(entry, levels))
    == count_others(entries.entry_list(), name, levels)
      + if entries.get(name) is some(entry) { total_values(entry, levels) } else { 0 }

  if entries.position(name) is some(at) {
    sum_differs_at(
      entries.entry_list(),
      at,
      entry => total_values(entry.value, levels),
      entry => if entry.key == name { 0 } else { total_values(entry.value, levels) },
    )
  }
}

// Some of a table's entries, in any order, have no more values than all of them.
proof fn count_included(
  some_of: [MapEntry<Text, Value>],
  all: [MapEntry<Text, Value>],
  name: Text,
  levels: Int,
) {
  require some_of.all_distinct(entry => entry.key)
  require every entry in some_of {
    entry.key == name or any twin in all { identical(twin, entry) }
  }

  claim count_others(some_of, name, levels) <= count_others(all, name, levels)

  if some_of.last() is some(last) {
    rest = some_of[..some_of.size - 1]
    if last.key != name and all.find_where(twin => identical(twin, last)) is some(at) {
      count_included(rest, all.without(at), name, levels)
    } else {
      count_included(rest, all, name, levels)
    }
  } else {
    prove every entry in all { total_values(entry.value, levels) >= 1 } by {
      counts_itself(entry.value, levels)
    }
  }
}

// Makes the edit to a tree. Nothing calls this. It shows that every key and value has an edit, so
// that the claims about `is_edit` aren't true of nothing.
pub fn edited(before: Value?, key: [Text], value: Value) -> Value {
  claim is_edit(before, result, key, value)

  [name, ..] = key else return copy value
  var entries = if before is some(:table(had)) { had } else { Map<Text, Value>() }
  entry = edited(entries.get(name), key[1..], value)
  entries[name] = entry
  :table(entries)
}
