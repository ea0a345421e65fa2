// Chooses the file in which to set a value, so that it reaches one environment and changes the
// fewest others.
import ./layers { Environment, Layer, Origin, outcome }
import ./toml { Key, Value, is_same }

pub data Proposal { key: Key, value: Value }

// What setting the value in `file` would do to the other environments, which are given by position.
pub data Prediction {
  file: Text,
  changed: List<Size>,     // These get a different value.
  taken_over: List<Size>,  // These have the value already, and get it from `file` instead.
}

// `predictions` has one for each layer that works, from lowest to highest. `best` is a position in
// it.
pub data Advice { predictions: List<Prediction>, best: Size }

// What `set` is to do. It refuses a file that's `overridden`.
pub type Plan = set_in(file: Text) | overridden(file: Text) | nothing_to_do

type Effect = unaffected | changed | taken_over

// What the layers would end up with, if `file` had the proposed value.
pub spec fn outcome_after(layers: [Frozen<Layer>], file: Str, proposal: Proposal) -> Origin? {
  top = layers.last() else return none
  if top.file == file { return Origin { file: top.file, value: proposal.value } }
  if top.setting(proposal.key) is some(value) { return Origin { file: top.file, value } }
  outcome_after(layers[..layers.size - 1], file, proposal)
}

// Checks `outcome_after` against a real edit: any layers in which `file` has the value, and the
// other files are as they were.
pub proof fn prediction_comes_true(
  before: [Frozen<Layer>],
  after: [Frozen<Layer>],
  file: Str,
  proposal: Proposal,
) {
  require after.size == before.size
  require every at, layer in before {
    if layer.file == file {
      after[at].file == file and identical(after[at].setting(proposal.key), proposal.value)
    } else {
      identical(after[at], layer)
    }
  }

  claim identical(outcome(after, proposal.key), outcome_after(before, file, proposal))

  if before.size > 0 {
    prediction_comes_true(before[..before.size - 1], after[..after.size - 1], file, proposal)
  }
}

pub spec fn works(environment: Environment, file: Str, proposal: Proposal) -> Bool {
  outcome_after(environment.layers, file, proposal) is some(after)
    and after.file == file
    and identical(after.value, proposal.value)
}

// Says that the layers end up with the proposed value.
pub spec fn gets_value(layers: [Frozen<Layer>], proposal: Proposal) -> Bool {
  outcome(layers, proposal.key) is some(now) and is_same(now.value, proposal.value)
}

// Says that the environment has the value once `file` does, though perhaps from a higher layer.
pub spec fn will_get(environment: Environment, file: Str, proposal: Proposal) -> Bool {
  works(environment, file, proposal) or gets_value(environment.layers, proposal)
}

spec fn true_effect(environment: Environment, file: Str, proposal: Proposal) -> Effect {
  if not works(environment, file, proposal) { return :unaffected }
  before = outcome(environment.layers, proposal.key) else return :changed
  if not is_same(before.value, proposal.value) { return :changed }
  if before.file == file { :unaffected } else { :taken_over }
}

// Predicts that the environment has the same value, from the same file, before and after the edit.
// `suggest` goes by this, since it makes no edit. `set` and `unset` ask the same of the layers that
// their edit really gives, with `edit_check.keeps_outcome`.
spec fn would_keep_outcome(environment: Environment, file: Str, proposal: Proposal) -> Bool {
  before = outcome(environment.layers, proposal.key)
  after = outcome_after(environment.layers, file, proposal)
  identical(before, after)
    or (before is some(was)
      and after is some(now)
      and was.file == now.file
      and is_same(was.value, now.value))
}

// The positions of the other environments on which the edit has this effect.
spec fn others_with(
  wanted: Effect,
  environments: [Environment],
  target: Int,
  file: Str,
  proposal: Proposal,
) -> [Int] {
  last = environments.last() else return []
  at = environments.size - 1
  earlier = others_with(wanted, environments[..at], target, file, proposal)
  if at != target and true_effect(last, file, proposal) == wanted {
    earlier + [at]
  } else {
    earlier
  }
}

spec fn is_accurate(
  prediction: Prediction,
  environments: [Environment],
  target: Int,
  proposal: Proposal,
) -> Bool {
  prediction.changed == others_with(:changed, environments, target, prediction.file, proposal)
    and prediction.taken_over
      == others_with(:taken_over, environments, target, prediction.file, proposal)
}

spec fn mentions_all(
  prediction: Prediction,
  environments: [Environment],
  target: Int,
  proposal: Proposal,
) -> Bool {
  every at, other in environments {
    at == target
      or prediction.changed.has(at)
      or prediction.taken_over.has(at)
      or would_keep_outcome(other, prediction.file, proposal)
  }
}

// Returns none if the target has the value already.
pub fn advise(environments: [Environment], target: Size, proposal: Proposal) -> Advice? {
  require target < environments.size
  require not environments[target].layers.is_empty()  // The order file refuses an empty list.

  claim (result is none) == gets_value(environments[target].layers, proposal)

  // Each edit gives the value, and lists exactly the other environments that it affects.
  claim if result is some(advice) {
    advice.best < advice.predictions.size and every prediction in advice.predictions {
      works(environments[target], prediction.file, proposal)
        and is_accurate(prediction, environments, target, proposal)
    }
  }

  // Nobody is surprised: an environment that the best edit doesn't mention is left as it was.
  claim if result is some(advice) {
    mentions_all(advice.predictions[advice.best], environments, target, proposal)
  }

  // No layer that works would change fewer of them than the best does.
  claim if result is some(advice) {
    every layer in environments[target].layers {
      if works(environments[target], layer.file, proposal) {
        advice.predictions[advice.best].changed.size
          <= others_with(:changed, environments, target, layer.file, proposal).size
      }
    }
  }

  environment = environments[target]
  if has_value(environment, proposal) { return none }

  var predictions = List<Prediction>()
  for at, layer in environment.layers {
    invariant every lower in environment.layers[..at] {
      if works(environment, lower.file, proposal) {
        predictions.any(each => each.file == lower.file)
      }
    }

    if reaches(environment, layer.file, proposal) {
      predictions.push(predict(environments, target, layer.file, proposal))
    }
  }

  // A tie goes to the highest layer, which is the most specific to the target.
  var best: Size = 0
  for at, prediction in predictions {
    if prediction.changed.size <= predictions[best].changed.size { best = at }
  }

  Advice { predictions, best }
}

// `named_file` is the one that the operator named with --in, if any.
pub fn plan(
  environments: [Environment],
  target: Size,
  proposal: Proposal,
  named_file: Text?,
) -> Plan {
  require target < environments.size

  // The target ends up with the value: from the file that's edited, or as it did before.
  claim match result {
    :set_in(file) => will_get(environments[target], file, proposal)
    :nothing_to_do => gets_value(environments[target].layers, proposal)
    :overridden(file) => named_file == file and not will_get(environments[target], file, proposal)
  }

  // Unless a file is named, it's the one that's advised, and the value wins there.
  claim if named_file is none and result is :set_in(file) {
    works(environments[target], file, proposal)
      and advise(environments, target, proposal) is some(advice)
      and file == advice.predictions[advice.best].file
  }

  // No file takes the named one's place, and that's left alone only if it has the value.
  claim if named_file is some(file) {
    match result {
      :set_in(edited) => edited == file
      :nothing_to_do => is_set_in(environments[target].layer(file), proposal)
      :overridden(_) => true
    }
  }

  file = named_file else {
    advice = advise(environments, target, proposal) else return :nothing_to_do
    return :set_in(advice.predictions[advice.best].file)
  }

  environment = environments[target]
  if not has_value(environment, proposal) {
    return if reaches(environment, file, proposal) { :set_in(file) } else { :overridden(file) }
  }

  // The target keeps the value, whether its source is below the file or above it.
  if is_set_in(environment.layer(file), proposal) { :nothing_to_do } else { :set_in(file) }
}

pub proof fn naming_the_advised_file_changes_nothing(
  environments: [Environment],
  target: Size,
  proposal: Proposal,
) {
  require target < environments.size
  require not environments[target].layers.is_empty()  // The order file refuses an empty list.

  claim if plan(environments, target, proposal, none) is :set_in(file) {
    plan(environments, target, proposal, file) == :set_in(file)
  }
}

fn has_value(environment: Environment, proposal: Proposal) -> Bool {
  claim result == gets_value(environment.layers, proposal)

  source = environment.source(proposal.key) else return false
  is_set_in(source, proposal)
}

fn is_set_in(layer: Layer, proposal: Proposal) -> Bool {
  layer.setting(proposal.key) is some(value) and value.equals(proposal.value)
}

// Says whether a value in `file` would win: it's one of the layers, and no higher one sets the key.
fn reaches(environment: Environment, file: Str, proposal: Proposal) -> Bool {
  claim result == works(environment, file, proposal)
  claim result
    or identical(
      outcome_after(environment.layers, file, proposal),
      outcome(environment.layers, proposal.key),
    )

  spec all = environment.layers
  for at, layer in reverse environment.layers {
    invariant identical(
      outcome_after(all, file, proposal),
      outcome_after(all[..at], file, proposal),
    )
    invariant identical(outcome(all, proposal.key), outcome(all[..at], proposal.key))

    if layer.file == file { return true }
    if layer.setting(proposal.key) is not none { return false }
  }

  false
}

fn effect(environment: Environment, file: Str, proposal: Proposal) -> Effect {
  claim result == true_effect(environment, file, proposal)
  claim if result == :unaffected { would_keep_outcome(environment, file, proposal) }

  if not reaches(environment, file, proposal) { return :unaffected }
  if not has_value(environment, proposal) { return :changed }
  if environment.source(proposal.key) is some(source) and source.file == file {
    :unaffected
  } else {
    :taken_over
  }
}

fn predict(environments: [Environment], target: Size, file: Str, proposal: Proposal) -> Prediction {
  claim result.file == file and is_accurate(result, environments, target, proposal)
  claim mentions_all(result, environments, target, proposal)

  var changed = List<Size>(), taken_over = List<Size>()
  for at, environment in environments {
    if at == target { continue }
    match effect(environment, file, proposal) {
      :unaffected => {}
      :changed => changed.push(at)
      :taken_over => taken_over.push(at)
    }
  }

  Prediction { file, changed, taken_over }
}
