// Checks an edit before it's saved, and finds whom it affects. The new text is parsed again, and
// judged by what it really holds, so a slip in edit_text.stet can't reach the disk.
import ./advice { Proposal, gets_value, outcome_after }
import ./documents
import ./layers { Environment, Layer, has_setting, outcome }
import ./problems { Problems }
import ./schema { Shape }
import ./toml { Key, Value, is_same, setting_at }

pub data BadEdit { reason: Text }

spec fn are_same(one: Value?, another: Value?) -> Bool {
  ours = one else return another is none
  another is some(theirs) and is_same(ours, theirs)
}

// Says that `another` has each of the settings in `one`, but for the one at `key`.
spec fn keeps_settings(one: Value, another: Value, key: [Text]) -> Bool {
  every other: Key {
    other == key
      or setting_at(one, other) is none
      or are_same(setting_at(one, other), setting_at(another, other))
  }
}

// Says that the file gives `value` to `key`, or doesn't set it if that's none, and that no other
// setting was lost, changed or added.
pub spec fn is_revision(before: Layer, after: Layer, key: [Text], value: Value?) -> Bool {
  after.file == before.file
    and are_same(setting_at(after.document.root, key), value)
    and keeps_settings(before.document.root, after.document.root, key)
    and keeps_settings(after.document.root, before.document.root, key)
}

// An environment's layers, once `edited` has taken its file's place.
pub spec fn layers_after(layers: [Frozen<Layer>], edited: Frozen<Layer>) -> [Frozen<Layer>] {
  layers.map(layer => if layer.file == edited.file { edited } else { layer })
}

// Says that the key has the same value, from the same file, or that neither sets it. This is what
// `advice.would_keep_outcome` predicts, and `is_affected` is the code that's proved to test it.
pub spec fn keeps_outcome(before: [Frozen<Layer>], after: [Frozen<Layer>], key: [Text]) -> Bool {
  was = outcome(before, key) else return outcome(after, key) is none
  outcome(after, key) is some(now) and was.file == now.file and is_same(was.value, now.value)
}

// Says that with `edited`, the key gets just what the other layers give to it.
pub spec fn falls_back(layers: [Frozen<Layer>], edited: Frozen<Layer>, key: [Text]) -> Bool {
  identical(
    outcome(layers_after(layers, edited), key),
    outcome(layers.filter(layer => layer.file != edited.file), key),
  )
}

pub proof fn set_value_wins(layers: [Frozen<Layer>], edited: Frozen<Layer>, proposal: Proposal) {
  claim if are_same(setting_at(edited.document.root, proposal.key), proposal.value)
      and (gets_value(layers, proposal)
        or (outcome_after(layers, edited.file, proposal) is some(predicted)
          and predicted.file == edited.file)) {
    gets_value(layers_after(layers, edited), proposal)
  }

  if layers.size > 0 {
    lower = layers[..layers.size - 1]
    set_value_wins(lower, edited, proposal)
  }
}

pub proof fn unset_falls_back(layers: [Frozen<Layer>], edited: Frozen<Layer>, key: [Text]) {
  claim if setting_at(edited.document.root, key) is none { falls_back(layers, edited, key) }

  if layers.size > 0 {
    lower = layers[..layers.size - 1]
    unset_falls_back(lower, edited, key)
  }
}

// Loads a layer's new text, which has to differ from the old in just this: it gives `value` to
// `key`, or doesn't set it if that's none.
pub fn reload(before: Layer, text: Str, key: [Text], value: Value?, shape: Shape) -> Layer {
  claim if succeeds {
    result.document.text == text
      and schema.fits(result.document.root, shape)
      and is_revision(before, result, key, value)
  }

  document = documents.parse(text) catch e { fail BadEdit { reason: e.message() } }
  after = Layer { file: before.file, document }

  var found = Problems()
  schema.check(document.root, shape, edit found)
  is_right = found.count == 0
    and are_equal(after.setting(key), value)
    and are_kept(before.document.root, [], after, key)
    and are_kept(after.document.root, [], before, key)
  if not is_right {
    fail BadEdit { reason: "doesn't have the settings that it should" }
  }

  after
}

fn are_equal(one: read Value?, another: read Value?) -> Bool {
  claim result == are_same(one, another)

  ours = one else return another is none
  another is some(theirs) and ours.equals(theirs)
}

// Says whether `layer` has each setting in `value`, which is at `place`, but for the one at `key`.
fn are_kept(value: Value, place: [Text], layer: Layer, key: [Text]) -> Bool {
  claim if result {
    every other: Key {
      other == key or not has_setting(value, place, other) or is_kept(value, place, layer, other)
    }
  }

  if value is :table(entries) {
    for name, entry in entries {
      invariant every done, its_value in entries {
        _rest.has(done) or every other: Key {
          other == key
            or not has_setting(its_value, place + [done], other)
            or is_kept(its_value, place + [done], layer, other)
        }
      }

      if not are_kept(entry, place + [name], layer, key) { return false }
    }
  } else if place != key and not are_equal(value, layer.setting(place)) {
    return false
  }

  prove every other: Key {
    other == key or not has_setting(value, place, other) or is_kept(value, place, layer, other)
  } by {
    if place.is_prefix_of(other) and other.size > place.size {
      toml.follow_in_parts(value, other[place.size..], 1)
    }
  }

  true
}

spec fn is_kept(value: Value, place: [Text], layer: Layer, key: [Text]) -> Bool {
  place.size <= key.size
    and are_same(setting_at(value, key[place.size..]), setting_at(layer.document.root, key))
}

// Returns the environments as they are once `edited` has taken its file's place.
pub fn with_layer(environments: [Environment], edited: Frozen<Layer>) -> List<Environment> {
  claim result.size == environments.size and every at, environment in environments {
    identical(result[at].layers, layers_after(environment.layers, edited))
  }

  environments.map(environment => Environment {
    name: environment.name,
    layers: environment.layers.map(layer => if layer.file == edited.file { edited } else { layer }),
  })
}

// Returns the positions of the environments in which the key's value or source differs.
pub fn affected(before: [Environment], after: [Environment], key: [Text]) -> List<Size> {
  require before.size == after.size

  claim every at in 0..before.size {
    result.has(at) == not keeps_outcome(before[at].layers, after[at].layers, key)
  }

  var positions = List<Size>()
  for at, environment in before {
    if is_affected(environment, after[at], key) { positions.push(at) }
  }

  positions
}

fn is_affected(before: Environment, after: Environment, key: [Text]) -> Bool {
  claim result == not keeps_outcome(before.layers, after.layers, key)

  was = before.source(key) else return after.source(key) is not none
  now = after.source(key) else return true
  was.file != now.file or not are_equal(was.setting(key), now.setting(key))
}
