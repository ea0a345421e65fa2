// Merges an environment's layers, and keeps the history of each setting.
//
// Tables are merged name by name, at every depth. Anything else is a setting, which a higher layer
// replaces whole. That includes an array, so every setting has exactly one source.
import ./documents { Document }
import ./toml { Key, Value, setting_at, value_at }

pub data Layer { file: Text, document: Document }

// The layers go from lowest to highest. Environments often share one, so it's frozen.
pub data Environment { name: Text, layers: List<Frozen<Layer>> }

// A file, and the value that it gives to some setting.
pub data Origin { file: Text, value: Value }

// `overridden` goes from lowest to highest.
pub data History { winner: Origin, overridden: List<Origin> }

// Says that the layer at `at` sets `key`, and that no higher one does.
pub spec fn wins(layers: [Frozen<Layer>], at: Int, key: [Text]) -> Bool {
  0 <= at < layers.size
    and layers[at].setting(key) is not none
    and every higher in at + 1..layers.size { layers[higher].setting(key) is none }
}

// The value that the layers end up with, and its file.
pub spec fn outcome(layers: [Frozen<Layer>], key: [Text]) -> Origin? {
  top = layers.last() else return none
  if top.setting(key) is some(value) { return Origin { file: top.file, value } }
  outcome(layers[..layers.size - 1], key)
}

// Every value that the layers give to `key`, each with its file, from lowest to highest.
spec fn origins_in(layers: [Frozen<Layer>], key: [Text]) -> [Origin] {
  top = layers.last() else return []
  below = origins_in(layers[..layers.size - 1], key)
  if top.setting(key) is some(value) { below + [Origin { file: top.file, value }] } else { below }
}

pub fn Layer.setting(self, key: [Text]) -> read Value? {
  from self
  claim identical(result, setting_at(@document.root, key))

  value = try @document.root.at(key)
  if value is :table(_) { none } else { value }
}

pub fn Environment.layer(self, file: Str) -> read Layer {
  from self
  claim result.file == file and any layer in @layers { identical(layer.value, result) }

  (@layers.first_where(layer => layer.file == file) else panic("the file is a layer")).value
}

// Returns the layer whose value wins. Unlike `history`, this copies nothing.
pub fn Environment.source(self, key: [Text]) -> read Layer? {
  from self
  claim (result is none) == (outcome(@layers, key) is none)
  claim if result is some(source) and outcome(@layers, key) is some(winner) {
    source.file == winner.file and identical(source.setting(key), winner.value)
  }

  for layer in reverse @layers {
    if layer.setting(key) is not none { return layer.value }
  }

  none
}

// Returns none if no layer sets `key`.
pub fn Environment.history(self, key: [Text]) -> History? {
  claim (result is none) == every layer in @layers { layer.setting(key) is none }

  // The file that's named is the highest one that sets the key, and the value is that file's.
  claim if result is some(history) {
    every at in 0..@layers.size {
      if wins(@layers, at, key) {
        history.winner.file == @layers[at].file
          and identical(@layers[at].setting(key), history.winner.value)
      }
    }
  }

  claim if result is some(history) { identical(history.winner, outcome(@layers, key)) }

  // No value is left out, made up or out of order.
  claim if result is some(history) {
    identical(history.overridden + [history.winner], origins_in(@layers, key))
  }

  var origins = List<Origin>()
  for at, layer in @layers {
    invariant identical(origins, origins_in(@layers[..at], key))
    invariant identical(origins.last(), outcome(@layers[..at], key))

    if layer.setting(key) is some(value) { origins.push(Origin { file: layer.file, value }) }
  }

  winner = try origins.pop()
  History { winner, overridden: origins }
}

// Says that `key` is at or below `prefix`, and that some layer sets it.
pub spec fn is_set_below(layers: [Frozen<Layer>], prefix: [Text], key: [Text]) -> Bool {
  prefix.is_prefix_of(key)
    and any layer in layers { setting_at(layer.document.root, key) is not none }
}

// Lists the settings at or below `prefix` that any layer sets, sorted.
pub fn Environment.keys(self, prefix: [Text]) -> List<Key> {
  // No setting is left out, made up or listed twice.
  claim every key: Key { result.has(key) == is_set_below(@layers, prefix, key) }
  claim result.all_distinct(key => key)

  var keys = Set<Key>()
  for at, layer in @layers {
    invariant every key: Key { keys.has(key) == is_set_below(@layers[..at], prefix, key) }

    prove every key: Key {
      if prefix.is_prefix_of(key) {
        (setting_at(layer.document.root, key) is not none)
          == (value_at(layer.document.root, prefix) is some(value)
            and has_setting(value, prefix, key))
      }
    } by {
      toml.follow_in_parts(layer.document.root, key, prefix.size)
    }

    if layer.document.root.at(prefix) is some(value) { add_keys(value, prefix, edit keys) }
  }

  keys.keys().sorted()
}

// Says that `key` names a setting in `value`, which is itself at `place`.
pub spec fn has_setting(value: Value, place: [Text], key: [Text]) -> Bool {
  place.is_prefix_of(key) and setting_at(value, key[place.size..]) is not none
}

pub proof fn setting_is_in_an_entry(value: Value, place: [Text], key: [Text]) {
  claim has_setting(value, place, key)
    == if value is :table(entries) {
      any name, entry in entries { has_setting(entry, place + [name], key) }
    } else {
      key == place
    }

  if place.is_prefix_of(key) and key.size > place.size {
    toml.follow_in_parts(value, key[place.size..], 1)
  }
}

fn add_keys(value: Value, place: [Text], edit keys: Set<Key>) {
  claim every key: Key {
    keys.has(key) == ((old keys).has(key) or has_setting(value, place, key))
  }

  if value is :table(entries) {
    for name, entry in entries {
      invariant every key: Key {
        keys.has(key)
          == ((old keys).has(key) or any done, its_value in entries {
            not _rest.has(done) and has_setting(its_value, place + [done], key)
          })
      }

      add_keys(entry, place + [name], edit keys)
    }
  } else {
    _ = keys.add(place)
  }

  prove every key: Key {
    keys.has(key) == ((old keys).has(key) or has_setting(value, place, key))
  } by {
    setting_is_in_an_entry(value, place, key)
  }
}
