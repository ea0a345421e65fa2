// The commands and their options. The comments on these types are the text of --help.
import cli

// Explains which file set each value in a folder of layered TOML files.
pub data Options {
  folder: cli.File,
  order: cli.File?,   // each environment's files, in place of FOLDER/order.toml
  schema: cli.File?,  // each setting's type, in place of FOLDER/schema.toml
  command: Command,
}

pub type Command =
  // show who set a value, a table's values, or all of them
  | explain(environment: Text, key: Text?)
  | suggest(environment: Text, key: Text, value: Text)  // say which file to edit to get a value
  // make the edit that suggest gives, or put the value in the file that --in names
  | set(environment: Text, key: Text, value: Text, Choice, Consent)
  | unset(environment: Text, key: Text, Consent)  // remove a setting from the file that set it
  | check  // check every environment's files against the schema

pub data Choice {
  file: Text?,  // edit this layer, spelled as in the order
}

Choice is cli.Cli { file as "--in FILE" }

pub data Consent {
  also: List<Text> = [],  // let the edit change this environment too
  dry_run: Bool,          // show the edit, and write nothing
}

Consent is cli.Cli { also as "--also NAME", dry_run as "--dry-run" }

Options is cli.Cli {
  folder as "FOLDER", order as "--order FILE", schema as "--schema FILE", command as "COMMAND"
}

pub fn Command.may_write(self) -> Bool {
  match self {
    :set(_, _, _, _, consent) | :unset(_, _, consent) => not consent.dry_run
    :explain(_, _) | :suggest(_, _, _) | :check => false
  }
}
