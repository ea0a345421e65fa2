// Works out what an edit would do. The new text is parsed again, and everything is judged by what
// it really holds, so a slip in rewrite.stet can't reach the disk.
import ./documents
import ./layers { Environment, Layer }
import ./problems { Problems }
import ./schema { Shape }
import ./toml { Value }

pub data BadEdit { reason: Text }

// Loads a layer's new text, which has to differ from the old in just this: it gives `value` to
// `key`, or doesn't set it if that's none.
pub fn reload(before: Layer, text: Str, key: [Text], value: Value?, shape: Shape) -> Layer {
  document = documents.parse(text) catch e { fail BadEdit { reason: e.message() } }
  after = Layer { file: before.file, document }

  var found = Problems()
  schema.check(document.root, shape, edit found)
  is_right = found.count == 0
    and are_equal(after.setting(key), value)
    and are_kept(before.document.root, [], after, key)
    and are_kept(after.document.root, [], before, key)
  if not is_right {
    fail BadEdit { reason: "doesn't have the settings that it should" }
  }

  after
}

fn are_equal(one: read Value?, another: read Value?) -> Bool {
  ours = one else return another is none
  another is some(theirs) and ours.equals(theirs)
}

// Says whether `layer` has each setting in `value`, which is at `place`, but for the one at `key`.
fn are_kept(value: Value, place: [Text], layer: Layer, key: [Text]) -> Bool {
  :table(entries) = value else return place == key or are_equal(value, layer.setting(place))
  for name, entry in entries {
    if not are_kept(entry, place + [name], layer, key) { return false }
  }

  true
}

// Returns the environments as they are once `edited` has taken its file's place.
pub fn with_layer(environments: [Environment], edited: Frozen<Layer>) -> List<Environment> {
  environments.map(environment => Environment {
    name: environment.name,
    layers: environment.layers.map(layer => if layer.file == edited.file { edited } else { layer }),
  })
}

// Returns the positions of the environments in which the key's value or source differs.
pub fn affected(before: [Environment], after: [Environment], key: [Text]) -> List<Size> {
  require before.size == after.size

  var positions = List<Size>()
  for at, environment in before {
    if not is_unchanged(environment, after[at], key) { positions.push(at) }
  }

  positions
}

fn is_unchanged(before: Environment, after: Environment, key: [Text]) -> Bool {
  was = before.source(key) else return after.source(key) is none
  after.source(key) is some(now)
    and was.file == now.file
    and are_equal(was.setting(key), now.setting(key))
}
