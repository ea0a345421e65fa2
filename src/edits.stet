// What an edit does to a file. This is only for proofs, since the program never writes one.
import ./advice { Proposal }
import ./documents { is_within, max_depth, max_key_bytes }
import ./schema { Shape, fits, shape_at }
import ./toml { Value }

// Says that a file could have this setting: it has the schema's type, and with its key, it's
// within the limits on depth and on the length of keys.
pub spec fn is_valid(proposal: Proposal, shape: Shape) -> Bool {
  has_its_type(shape, proposal.key, proposal.value)
    and is_within_at(proposal.key, proposal.value, max_depth, max_key_bytes)
}

spec fn has_its_type(shape: Shape, key: [Text], value: Value) -> Bool {
  shape_at(shape, key) is some(its_shape) and its_shape is not :table(_) and fits(value, its_shape)
}

spec fn is_within_at(key: [Text], value: Value, levels: Int, key_bytes: Int) -> Bool {
  is_within(value, levels - key.size, key_bytes - key.sum(name => name.size))
}

pub proof fn part_is_within(root: Value, key: [Text], levels: Int, key_bytes: Int) {
  require is_within(root, levels, key_bytes)

  claim if toml.value_at(root, key) is some(part) { is_within_at(key, part, levels, key_bytes) }

  if key.size > 0 { part_is_within(root, key[..key.size - 1], levels, key_bytes) }
}
