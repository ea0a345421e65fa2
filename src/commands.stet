// The five commands. Each returns the text of its answer.
import io
import ./advice { Proposal }
import ./command_line { Choice, Consent }
import ./edit_proofs
import ./editing { Edit }
import ./folder { Folder, has_all_layers, is_whole_order }
import ./layers { Environment, Layer }
import ./problems { broken }
import ./question { bad_question }
import ./report
import ./toml { Key }

// Returns the environment's position in the order file.
fn find_environment(config: Folder, name: Str) -> Size {
  config.order.position(name) else {
    known = config.order.keys().map(each => toml.written_name(each)).join(", ")
    fail bad_question("there's no environment named {toml.written_name(name)}, only {known}")
  }
}

fn require_layer(config: Folder, name: Str, file: Text) {
  files = config.order.values()[find_environment(config, name)]
  if not files.has(file) {
    environment = toml.written_name(name)
    fail bad_question("{environment} has no layer {toml.quoted(file)}, only {files.join(", ")}")
  }
}

// Only this environment's files are read, so that a mistake in another's doesn't hold up the
// answer.
pub fn explain(config: Folder, name: Str, typed_key: Text?) -> Text {
  // What's explained is the environment that was named, with all of its layers.
  claim before report.explanation(environment, _, _) {
    environment.name == name
      and config.order.get(name) is some(listed)
      and has_all_layers(environment, listed, config.shape)
  }

  files = config.order.values()[find_environment(config, name)]
  key: Key = if typed_key is some(typed) { question.read_key(typed, config.shape) } else { [] }
  loaded = config.load(Map.of_pairs([(name, files)]))[0]

  // The answer counts the environments that use a file by its name, so it mustn't have another.
  for warning in config.refuse_second_names(files) { io.print_error("whoset: {warning}") }
  report.explanation(loaded, key, config.order)
}

// Every environment is read, since an edit's effects can't be told while one of them is broken.
pub fn suggest(config: Folder, name: Str, typed_key: Str, typed_value: Str) -> Text {
  // The advice is for the environment that was named, and takes every other one into account.
  claim before advice.advise(all, at, _) {
    is_whole_order(all, config.order, config.shape) and all[at].name == name
  }

  claim before report.suggestion(all, at, wanted, offered) {
    last advice.advise(asked, asked_at, asked_for) returned some(given)
      and identical(all, asked)
      and at == asked_at
      and identical(wanted, asked_for)
      and identical(offered, given)
  }

  // No edit is suggested that would keep its file from loading, or change another setting.
  claim before report.suggestion(all, at, wanted, offered) {
    edit_proofs.is_safe(
      all[at].layer(offered.predictions[offered.best].file).document,
      wanted,
      toml.assignment(wanted.key, wanted.value),
      config.shape,
    )
  }

  target = find_environment(config, name)
  proposal = question.read_proposal(typed_key, typed_value, config.shape)
  environments = config.load(config.order)
  found = advice.advise(environments, target, proposal)
    else return report.no_edit_needed(environments[target], proposal)

  layer = layer_to_edit(environments[target], found.predictions[found.best].file, proposal)
  proof edit_proofs.room_makes_it_safe(layer.document, proposal, config.shape)
  report.suggestion(environments, target, proposal, found)
}

fn layer_to_edit(environment: Environment, file: Str, proposal: Proposal) -> read Layer {
  from environment

  // A file that grew past the limits would be refused, and not give the value.
  layer = environment.layer(file)
  if not layer.document.has_room_for(proposal.key, proposal.value) {
    fail broken(layer.file, "is the file to edit, but that may take it over the limits on size")
  }

  layer
}

pub fn set(
  config: Folder,
  name: Str,
  typed_key: Str,
  typed_value: Str,
  choice: Choice,
  consent: Consent,
) -> Text {
  // The edit gives the value to the environment that was named. It's to the file that was named, or
  // else to one where the value wins.
  claim before editing.carry_out(_, all, at, planned, _) {
    is_whole_order(all, config.order, config.shape)
      and all[at].name == name
      and last question.read_proposal(_, _, _) returned wanted
      and planned.key == wanted.key
      and planned.change is :set(value)
      and identical(value, wanted.value)
      and if choice.file is some(file) {
        planned.layer.file == file and advice.will_get(all[at], file, wanted)
      } else {
        advice.works(all[at], planned.layer.file, wanted)
      }
  }

  target = find_environment(config, name)
  for other in consent.also { _ = find_environment(config, other) }
  if choice.file is some(file) { require_layer(config, name, file) }
  proposal = question.read_proposal(typed_key, typed_value, config.shape)
  environments = config.load(config.order)
  environment = environments[target]
  match advice.plan(environments, target, proposal, choice.file) {
    :nothing_to_do => report.no_edit_needed(environment, proposal)
    :overridden(file) => fail bad_question(report.overridden(environment, file, proposal.key))
    :set_in(file) => {
      layer = layer_to_edit(environment, file, proposal)
      planned = Edit { layer, key: proposal.key, change: :set(proposal.value) }
      editing.carry_out(config, environments, target, planned, consent)
    }
  }
}

pub fn unset(config: Folder, name: Str, typed_key: Str, consent: Consent) -> Text {
  // The setting is removed from its source, in the environment that was named.
  claim before editing.carry_out(_, all, at, planned, _) {
    is_whole_order(all, config.order, config.shape)
      and all[at].name == name
      and planned.change is :unset
      and layers.outcome(all[at].layers, planned.key) is some(winner)
      and winner.file == planned.layer.file
  }

  target = find_environment(config, name)
  for other in consent.also { _ = find_environment(config, other) }
  key = question.read_setting_key(typed_key, config.shape)
  environments = config.load(config.order)
  layer =
    environments[target].source(key) else return report.nothing_to_unset(environments[target], key)

  editing.carry_out(config, environments, target, Edit { layer, key, change: :unset }, consent)
}

pub fn check(config: Folder) -> Text {
  environments = config.load(config.order)
  "Checked {environments.size.with_noun("environment", "environments")}, and found no problems.\n"
}
