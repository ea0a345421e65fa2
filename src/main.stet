// whoset FOLDER COMMAND
//
// Explains which layer of configuration supplied each setting, and which file to edit to change it.
// It can make that edit too.
import cli
import io
import ./command_line { Options }
import ./commands
import ./folder { Folder }
import ./inputs { Input, Role }
import ./problems { Broken }
import ./question { BadQuestion }
import ./saving

fn input_for(role: Role, option: cli.File?, folder: Path, usual_name: Str) -> Input {
  if option is some(file) { return Input { name: file.text(), path: file.path(), role } }
  Input { name: usual_name, path: "{folder}/{usual_name}", role }
}

fn answer(options: Options) -> Text {
  // Only a real run of `set` or `unset` writes, to one file, and only once it has had its turn.
  claim never uses files except [files.read, saving.lock, saving.save]
  claim saving.save.calls.size <= 1
  claim before saving.save(_, _, _) {
    saving.lock returned _ and match options.command {
      :set(_, _, _, _, consent) | :unset(_, _, consent) => not consent.dry_run
      else => false
    }
  }

  // A run that may write reads no file while it's still to have its turn.
  claim saving.lock.calls.size <= 1
  claim before io.read_text(_, _) {
    if options.command.may_write() { saving.lock returned _ or saving.lock failed _ }
  }

  // With --in, no other file is ever edited.
  claim before saving.save(_, was, _) {
    if options.command is :set(_, _, _, choice, _) and choice.file is some(file) {
      was.file == file
    }
  }

  // Nothing is refused after the file has been saved.
  claim if fails { saving.save never returned _ }

  path = options.folder.path()
  order_file = input_for(:order, options.order, path, "order.toml")
  schema_file = input_for(:schema, options.schema, path, "schema.toml")
  _lock: io.Lock? = if options.command.may_write() {
    saving.lock(path) catch e {
      // A folder that can't be locked is most likely missing or unreadable. It's opened here only
      // so that the run fails as any other command would. If it does open, the lock is to blame.
      _ = Folder.open(path, order_file, schema_file)
      fail e
    }
  } else {
    none
  }

  config = Folder.open(path, order_file, schema_file)
  match options.command {
    :explain(name, key) => commands.explain(config, name, key)
    :suggest(name, key, value) => commands.suggest(config, name, key, value)
    :set(name, key, value, choice, consent) =>
      commands.set(config, name, key, value, choice, consent)
    :unset(name, key, consent) => commands.unset(config, name, key, consent)
    :check => commands.check(config)
  }
}

fn complain(exit_code: u8, lines: [Text]) -> u8 {
  io.print_error(lines.map(line => "whoset: {line}").join("\n"))
  exit_code
}

fn main() -> u8 {
  options = cli.read<Options>("whoset") catch e { return cli.report(e) }
  output = answer(options) catch e {
    return match e {
      Broken(files) => complain(1, files.problems)
      BadQuestion(bad) => complain(2, bad.problems)
    }
  }

  io.with_stdout(add => add(output)) catch e { return complain(3, ["output was lost: {e}"]) }
  0
}
