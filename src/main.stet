// whoset FOLDER COMMAND
//
// Explains which layer of configuration supplied each setting, and which file to edit to change it.
import cli
import io
import ./folder { Broken, Folder, Source }

// Explains which file set each value in a folder of layered TOML files.
data Options {
  folder: cli.File,
  order: cli.File?,   // each environment's files, in place of FOLDER/order.toml
  schema: cli.File?,  // each setting's type, in place of FOLDER/schema.toml
  command: Command,
}

type Command =
  | check  // check every environment's files against the schema

Options is cli.Cli {
  folder as "FOLDER", order as "--order FILE", schema as "--schema FILE", command as "COMMAND"
}

fn source(chosen: cli.File?, folder: Path, usual_name: Str) -> Source {
  if chosen is some(file) { return Source { name: file.text(), path: file.path() } }
  Source { name: usual_name, path: "{folder}/{usual_name}" }
}

fn check(config: Folder) -> Text {
  environments = config.load(config.order)
  "Checked {environments.size.with_noun("environment", "environments")}, and found no problems.\n"
}

fn answer(options: Options) -> Text {
  path = options.folder.path()
  config = Folder.open(
    path,
    source(options.order, path, "order.toml"),
    source(options.schema, path, "schema.toml"),
  )

  match options.command {
    :check => check(config)
  }
}

fn complain(exit_code: u8, lines: [Text]) -> u8 {
  io.print_error(lines.map(line => "whoset: {line}").join("\n"))
  exit_code
}

fn main() -> u8 {
  options = cli.read<Options>("whoset") catch e { return cli.report(e) }
  output = answer(options) catch e { return complain(1, e.problems) }
  io.with_stdout(add => add(output)) catch e { return complain(3, ["output was lost: {e}"]) }
  0
}
