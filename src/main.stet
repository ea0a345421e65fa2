// whoset FOLDER COMMAND
//
// Explains which layer of configuration supplied each setting, and which file to edit to change it.
// It can make that edit too.
import cli
import io
import ./advice { Proposal }
import ./edits
import ./folder { Folder, has_all_layers }
import ./inputs { Input, Role }
import ./layers { Environment, Layer }
import ./problems { Broken, broken }
import ./question { BadQuestion, bad_question }
import ./report
import ./revision
import ./rewrite
import ./saving
import ./schema
import ./toml { Key, Value }

// Explains which file set each value in a folder of layered TOML files.
data Options {
  folder: cli.File,
  order: cli.File?,   // each environment's files, in place of FOLDER/order.toml
  schema: cli.File?,  // each setting's type, in place of FOLDER/schema.toml
  command: Command,
}

type Command =
  // show who set a value, a table's values, or all of them
  | explain(environment: Text, key: Text?)
  | suggest(environment: Text, key: Text, value: Text)  // say which file to edit to get a value
  // make the edit that suggest gives, or put the value in the file that --in names
  | set(environment: Text, key: Text, value: Text, Choice, Consent)
  | unset(environment: Text, key: Text, Consent)  // remove a setting from the file that set it
  | check  // check every environment's files against the schema

data Choice {
  file: Text?,  // edit this layer, spelled as in the order
}

Choice is cli.Cli { file as "--in FILE" }

data Consent {
  also: List<Text> = [],  // let the edit change this environment too
  dry_run: Bool,          // show the edit, and write nothing
}

Consent is cli.Cli { also as "--also NAME", dry_run as "--dry-run" }

Options is cli.Cli {
  folder as "FOLDER", order as "--order FILE", schema as "--schema FILE", command as "COMMAND"
}

fn input_for(role: Role, option: cli.File?, folder: Path, usual_name: Str) -> Input {
  if option is some(file) { return Input { name: file.text(), path: file.path(), role } }
  Input { name: usual_name, path: "{folder}/{usual_name}", role }
}

// Returns the environment's position in the order file.
fn find_environment(config: Folder, name: Str) -> Size {
  config.order.position(name) else {
    known = config.order.keys().map(each => toml.written_name(each)).join(", ")
    fail bad_question("there's no environment named {toml.written_name(name)}, only {known}")
  }
}

fn require_layer(config: Folder, name: Str, file: Text) {
  files = config.order.values()[find_environment(config, name)]
  if not files.has(file) {
    environment = toml.written_name(name)
    fail bad_question("{environment} has no layer {toml.quoted(file)}, only {files.join(", ")}")
  }
}

// Only this environment's files are read, so that a mistake in another's doesn't hold up the
// answer.
fn explain(config: Folder, name: Str, typed_key: Text?) -> Text {
  // What's explained is the environment that was named, with all of its layers.
  claim before report.explanation(environment, _, _) {
    environment.name == name
      and config.order.get(name) is some(listed)
      and has_all_layers(environment, listed, config.shape)
  }

  files = config.order.values()[find_environment(config, name)]
  key: Key = if typed_key is some(typed) { question.read_key(typed, config.shape) } else { [] }
  loaded = config.load(Map.of_pairs([(name, files)]))[0]

  // The answer counts the environments that use a file by its name, so it mustn't have another.
  for warning in config.refuse_other_names(files) { io.print_error("whoset: {warning}") }
  report.explanation(loaded, key, config.order)
}

// Every environment is read, since an edit's effects can't be told while one of them is broken.
fn suggest(config: Folder, name: Str, typed_key: Str, typed_value: Str) -> Text {
  // The advice is for the environment that was named, and takes every other one into account.
  claim before advice.advise(all, at, _) {
    all.size == config.order.size
      and all[at].name == name
      and every i, entry in config.order.entry_list() {
        all[i].name == entry.key and has_all_layers(all[i], entry.value, config.shape)
      }
  }

  claim before report.suggestion(all, at, wanted, offered) {
    last advice.advise(asked, asked_at, asked_for) returned some(given)
      and identical(all, asked)
      and at == asked_at
      and identical(wanted, asked_for)
      and identical(offered, given)
  }

  // No edit is suggested that would keep its file from loading, or change another setting.
  claim before report.suggestion(all, at, wanted, offered) {
    edits.is_safe(
      all[at].layer(offered.edits[offered.best].file).document,
      wanted,
      toml.assignment(wanted.key, wanted.value),
      config.shape,
    )
  }

  target = find_environment(config, name)
  proposal = question.read_proposal(typed_key, typed_value, config.shape)
  environments = config.load(config.order)
  found = advice.advise(environments, target, proposal)
    else return report.no_edit_needed(environments[target], proposal)

  layer = layer_to_edit(environments[target], found.edits[found.best].file, proposal)
  proof edits.room_makes_it_safe(layer.document, proposal, config.shape)
  report.suggestion(environments, target, proposal, found)
}

fn layer_to_edit(environment: Environment, file: Str, proposal: Proposal) -> read Layer {
  from environment

  // A file that grew past the limits would be refused, and not give the value.
  layer = environment.layer(file)
  if not layer.document.has_room_for(proposal.key, proposal.value) {
    fail broken(layer.file, "is the file to edit, but that may take it over the limits on size")
  }

  layer
}

spec fn is_whole_order(all: [Environment], config: Folder) -> Bool {
  all.size == config.order.size and every at, entry in config.order.entry_list() {
    all[at].name == entry.key and has_all_layers(all[at], entry.value, config.shape)
  }
}

fn set(
  config: Folder,
  name: Str,
  typed_key: Str,
  typed_value: Str,
  choice: Choice,
  consent: Consent,
) -> Text {
  // The edit gives the value to the environment that was named. It's to the file that was named, or
  // else to one where the value wins.
  claim before make_edit(_, all, at, chosen, key, value, _) {
    is_whole_order(all, config)
      and all[at].name == name
      and last question.read_proposal(_, _, _) returned wanted
      and key == wanted.key
      and identical(value, wanted.value)
      and if choice.file is some(file) {
        chosen.file == file and advice.will_get(all[at], file, wanted)
      } else {
        advice.works(all[at], chosen.file, wanted)
      }
  }

  target = find_environment(config, name)
  for other in consent.also { _ = find_environment(config, other) }
  if choice.file is some(file) { require_layer(config, name, file) }
  proposal = question.read_proposal(typed_key, typed_value, config.shape)
  environments = config.load(config.order)
  environment = environments[target]
  match advice.plan(environments, target, proposal, choice.file) {
    :nothing_to_do => report.no_edit_needed(environment, proposal)
    :overridden(file) => fail bad_question(report.overridden(environment, file, proposal.key))
    :set_in(file) => {
      layer = layer_to_edit(environment, file, proposal)
      make_edit(config, environments, target, layer, proposal.key, proposal.value, consent)
    }
  }
}

fn unset(config: Folder, name: Str, typed_key: Str, consent: Consent) -> Text {
  // The setting is removed from its source, in the environment that was named.
  claim before make_edit(_, all, at, chosen, removed, value, _) {
    is_whole_order(all, config)
      and all[at].name == name
      and value is none
      and layers.outcome(all[at].layers, removed) is some(winner)
      and winner.file == chosen.file
  }

  target = find_environment(config, name)
  for other in consent.also { _ = find_environment(config, other) }
  key = question.read_setting_key(typed_key, config.shape)
  environments = config.load(config.order)
  layer =
    environments[target].source(key) else return report.nothing_to_unset(environments[target], key)

  make_edit(config, environments, target, layer, key, none, consent)
}

// Gives `value` to `key` in one of the target's layers, or removes the setting if that's none.
fn make_edit(
  config: Folder,
  environments: [Environment],
  target: Size,
  layer: Layer,
  key: [Text],
  value: Value?,
  consent: Consent,
) -> Text {
  require target < environments.size
  proved require folder.all_share_files(environments)

  // The files that have to be unchanged are those that the edit was judged by.
  claim before saving.save(_, _, _, all) { identical(all, environments) }

  // What's saved loads, and differs from what was read in just this setting.
  claim before saving.save(_, was, now) {
    identical(was, layer)
      and schema.fits(now.document.root, config.shape)
      and revision.is_revision(was, now.value, key, value)
  }

  // The target gets the value, or else what its other layers give.
  claim before saving.save(_, _, now) {
    if value is some(wanted) {
      if advice.will_get(environments[target], layer.file, Proposal { key, value: wanted }) {
        advice.gets_value(revision.layers_after(environments[target].layers, now), Proposal {
          key,
          value: wanted,
        })
      }
    } else {
      revision.falls_back(environments[target].layers, now, key)
    }
  }

  // Nobody is surprised: any other environment was named, or keeps its value and its source.
  claim before saving.save(_, _, now) {
    every at, other in environments {
      at == target
        or consent.also.has(other.name)
        or revision.is_undisturbed(other.layers, revision.layers_after(other.layers, now), key)
    }
  }

  saving.refuse_link(config, layer.file)
  rewritten = if value is some(wanted) {
    rewrite.set(layer.document, key, wanted)
  } else {
    rewrite.unset(layer.document, key)
  }

  edited = Frozen.of(revision.reload(layer, rewritten.text, key, value, config.shape) catch e {
    fail broken(layer.file, "wasn't edited, since its new text {e.reason}")
  })

  proof revision.unset_falls_back(environments[target].layers, edited, key)
  if value is some(wanted) {
    proof revision.set_value_wins(environments[target].layers, edited, Proposal {
      key,
      value: wanted,
    })
  }

  after = revision.with_layer(environments, edited)
  affected = revision.affected(environments, after, key)
  output = report.edited_lines(layer.file, rewritten, consent.dry_run)
    + report.changes(environments, after, affected, key)
  if consent.dry_run { return output }

  require_consent(environments, affected.filter(at => at != target), consent.also)
  saving.save(config, layer, edited, environments)
  output
}

fn require_consent(environments: [Environment], others: [Size], also: [Text]) {
  claim if succeeds {
    every at in others { also.has(environments[at].name) }
  }

  named = Set.of(also)
  left_out = others.filter(at => not named.has(environments[at].name))
  if not left_out.is_empty() {
    names = report.names(environments, left_out)
    fail bad_question("the edit would also change {names}, so name each with --also")
  }
}

fn check(config: Folder) -> Text {
  environments = config.load(config.order)
  "Checked {environments.size.with_noun("environment", "environments")}, and found no problems.\n"
}

fn Command.may_write(self) -> Bool {
  match self {
    :set(_, _, _, _, consent) | :unset(_, _, consent) => not consent.dry_run
    :explain(_, _) | :suggest(_, _, _) | :check => false
  }
}

fn answer(options: Options) -> Text {
  // Only a real run of `set` or `unset` writes, to one file, and only once it has had its turn.
  claim never uses files except [files.read, saving.lock, saving.save]
  claim saving.save.calls.size <= 1
  claim before saving.save(_, _, _) {
    saving.lock returned _ and match options.command {
      :set(_, _, _, _, consent) | :unset(_, _, consent) => not consent.dry_run
      else => false
    }
  }

  // A run that may write reads no file while it's still to have its turn.
  claim saving.lock.calls.size <= 1
  claim before io.read_text(_, _) {
    if options.command.may_write() { saving.lock returned _ or saving.lock failed _ }
  }

  // With --in, no other file is ever edited.
  claim before saving.save(_, was, _) {
    if options.command is :set(_, _, _, choice, _) and choice.file is some(file) {
      was.file == file
    }
  }

  // Nothing is refused after the file has been saved.
  claim if fails { saving.save never returned _ }

  path = options.folder.path()
  order_file = input_for(:order, options.order, path, "order.toml")
  schema_file = input_for(:schema, options.schema, path, "schema.toml")
  _lock: io.Lock? = if options.command.may_write() {
    saving.lock(path) catch e {
      // Any problem here is told as `suggest` would.
      _ = Folder.open(path, order_file, schema_file)
      fail e
    }
  } else {
    none
  }

  config = Folder.open(path, order_file, schema_file)
  match options.command {
    :explain(name, key) => explain(config, name, key)
    :suggest(name, key, value) => suggest(config, name, key, value)
    :set(name, key, value, choice, consent) => set(config, name, key, value, choice, consent)
    :unset(name, key, consent) => unset(config, name, key, consent)
    :check => check(config)
  }
}

fn complain(exit_code: u8, lines: [Text]) -> u8 {
  io.print_error(lines.map(line => "whoset: {line}").join("\n"))
  exit_code
}

fn main() -> u8 {
  options = cli.read<Options>("whoset") catch e { return cli.report(e) }
  output = answer(options) catch e {
    return match e {
      Broken(files) => complain(1, files.problems)
      BadQuestion(bad) => complain(2, bad.problems)
    }
  }

  io.with_stdout(add => add(output)) catch e { return complain(3, ["output was lost: {e}"]) }
  0
}
