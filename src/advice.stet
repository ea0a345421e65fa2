// Chooses the file in which to set a value, so that it reaches one environment and changes the
// fewest others.
import ./layers { Environment }
import ./toml { Key, Value }

pub data Proposal { key: Key, value: Value }

// What setting the value in `file` does to the other environments, which are given by position.
pub data Edit {
  file: Text,
  changed: List<Size>,     // These get a different value.
  taken_over: List<Size>,  // These have the value already, and get it from `file` instead.
}

// `edits` has one for each layer that works, from lowest to highest. `best` is a position in it.
pub data Advice { edits: List<Edit>, best: Size }

type Effect = unaffected | changed | taken_over

// Returns none if the target has the value already.
pub fn advise(environments: [Environment], target: Size, proposal: Proposal) -> Advice? {
  environment = environments[target]
  if has_value(environment, proposal) { return none }

  var edits = List<Edit>()
  for layer in environment.layers {
    if reaches(environment, layer.file, proposal.key) {
      edits.push(predict(environments, target, layer.file, proposal))
    }
  }

  // A tie goes to the highest layer, which is the most specific to the target.
  var best: Size = 0
  for at, candidate in edits {
    if candidate.changed.size <= edits[best].changed.size { best = at }
  }

  Advice { edits, best }
}

fn has_value(environment: Environment, proposal: Proposal) -> Bool {
  source = environment.source(proposal.key) else return false
  source.setting(proposal.key) == proposal.value
}

// Says whether a value in `file` would win: it's one of the layers, and no higher one sets `key`.
fn reaches(environment: Environment, file: Str, key: [Text]) -> Bool {
  for layer in reverse environment.layers {
    if layer.file == file { return true }
    if layer.setting(key) is not none { return false }
  }

  false
}

fn effect(environment: Environment, file: Str, proposal: Proposal) -> Effect {
  if not reaches(environment, file, proposal.key) { return :unaffected }
  if not has_value(environment, proposal) { return :changed }
  if environment.source(proposal.key) is some(source) and source.file == file {
    :unaffected
  } else {
    :taken_over
  }
}

fn predict(environments: [Environment], target: Size, file: Str, proposal: Proposal) -> Edit {
  var changed = List<Size>(), taken_over = List<Size>()
  for at, environment in environments {
    if at == target { continue }
    match effect(environment, file, proposal) {
      :unaffected => {}
      :changed => changed.push(at)
      :taken_over => taken_over.push(at)
    }
  }

  Edit { file, changed, taken_over }
}
