// Loading a folder, and reporting its problems.
import server/scenarios { CommandResult, remove_file, run_command, start_command, write_file }
import ../main { answered, refused, with_folder }
import ../parser { Parser }
import ./motd_parser { string_node }
import ./samples { only_prod, web_service }

test "check accepts a sound folder" with scenarios {
  with_folder(web_service, () => {
    expect run_command("c check") == answered("Checked 3 environments, and found no problems.")
  })
}

test "check reports every file's problems, once each" with scenarios {
  with_folder(web_service, () => {
    write_file("c/defaults.toml", "[http]\ntimeout = '30'\ntimout = 30")
    write_file("c/cloud.toml", "[http")
    remove_file("c/production.toml")
    write_file("c/dev.toml", [0xff])
    expect run_command("c check") == refused(1, [
      "defaults.toml: http.timeout should be an integer, but is a string",
      "defaults.toml: http.timout isn't in the schema",
      "cloud.toml: can't be parsed as TOML: Expected ']' at the end of a table declaration (at end of document)",
      "production.toml: can't be read: no such file or folder",
      "dev.toml: can't be read: it isn't UTF-8 text",
    ])
  })
}

test "a file that the order doesn't list is never read" with scenarios {
  with_folder(web_service, () => {
    write_file("c/unlisted.toml", each("?", "unknown = 1"))
    command = each("check", "explain dev", "suggest dev hosts []", "set dev hosts []")
    result = run_command("c {command}")
    expect result.exit_code == 0 and result.stderr == ""
  })
}

test "the order and the schema can be kept elsewhere, and their mistakes are named" with scenarios {
  with_folder(web_service, () => {
    write_file("one", "dev = ['dev.toml']")
    write_file("odd", "log = []")
    expect run_command("c --order one check")
      == answered("Checked 1 environment, and found no problems.")
    expect run_command("c --order odd check")
      == refused(1, ["odd: log should be an array of one or more file names"])
    expect run_command("c --schema odd check")
      == refused(1, [`odd: log should hold exactly one type, as in ["string"]`])
    expect run_command("nowhere check")
      == refused(1, ["order.toml: can't be read: no such file or folder"])
  })
}

test "a bad layer stops the answer for its own environments, and no others" with scenarios {
  with_folder(web_service, () => {
    staging = run_command("c explain staging")
    for damage in [
      "http.timeout = ", "http.timeout = '5'", "http.timout = 5", "http = 5", "hosts = 1",
    ] {
      write_file("c/production.toml", damage)
      result = run_command("c explain production http.timeout")
      expect result.exit_code == 1 and result.stdout == ""
      expect result.stderr.starts_with("whoset: production.toml: ")
      expect run_command("c explain staging") == staging
    }
  })
}

fn unknown_keys(count: Size) -> Text { List.filled_by(count, at => "k{at + 1} = 1\n").join("") }

// A refusal that begins with the first 100 of the file's unknown keys.
fn refused_after_100(file: Str, rest: [Str]) -> CommandResult {
  first = List.filled_by(100, at => "whoset: {file}: k{at + 1} isn't in the schema\n")
  CommandResult { exit_code: 1, stderr: first.join("") + refused(1, rest).stderr }
}

test "a file's first 100 problems are printed, and the rest are counted" with scenarios {
  with_folder(only_prod(`motd = "string"`, [("app.toml", unknown_keys(103))]), () => {
    expect run_command("c check")
      == refused_after_100("app.toml", ["app.toml: and 3 more problems"])
  })
}

test "one file's problems don't hide the next file's" with scenarios {
  files: List<(Text, Text)> = [("base.toml", unknown_keys(101)), ("app.toml", "motd = 1\n")]
  with_folder(only_prod(`motd = "string"`, files), () => {
    wrong_motd = "app.toml: motd should be a string, but is an integer"
    expect run_command("c explain prod motd")
      == refused_after_100("base.toml", ["base.toml: and 1 more problem", wrong_motd])
    write_file("c/base.toml", unknown_keys(100))
    expect run_command("c suggest prod motd hello") == refused_after_100("base.toml", [wrong_motd])
  })
}

test "the schema's and the order's problems don't stop at the first" with scenarios {
  with_folder(web_service, () => {
    write_file("c/schema.toml", "a = []\nb.c = []")
    expect run_command("c check") == refused(1, [
      `schema.toml: a should hold exactly one type, as in ["string"]`,
      `schema.toml: b.c should hold exactly one type, as in ["string"]`,
    ])
    write_file("c/order.toml", "prod = ['../a', 'b', 'b']\ndev = []")
    expect run_command("c check") == refused(1, [
      `order.toml: prod lists "../a", which isn't a plain path inside the folder`,
      "order.toml: prod lists b twice",
      "order.toml: dev should be an array of one or more file names",
    ])
  })
}

fn parse_next_as_motd(text: Str) {
  Parser.parse.answer_next(:ok(:nodes([:table(["motd"]), string_node(text)])))
}

test "too much from the parser is a problem in that file" with scenarios {
  with_folder(only_prod(`motd = "string"`, [("app.toml", `motd = "x"`)]), () => {
    // The order is parsed first, then the schema, any typed key and value, and then the layer.
    command = each("check", "explain prod", "suggest prod motd hello")
    Parser.parse.answer_next(:ok(:nodes([:table(["prod"]), :array(1), string_node("app.toml")])))
    parse_next_as_motd("string")
    if command.starts_with("suggest") {
      parse_next_as_motd("xxxx")  // This is the marker that follows a typed key.
      parse_next_as_motd("hello")
    }

    parse_next_as_motd("x".repeat(5_000_000))
    expect run_command("c {command}")
      == refused(1, ["app.toml: has more than 4,194,304 bytes of names and values"])
  })
}

test "no command starts a parser for each small file" with scenarios {
  command = each(
    "check",
    "explain prod",
    "suggest prod timeout 7",
    "set prod timeout 7",
    "unset prod timeout",
  )
  files = List.filled_by(100, at => ("t{at}.toml", "timeout = {at}"))
  with_folder(only_prod("timeout = 'integer'", files), () => {
    expect run_command("c {command}").exit_code == 0

    // That's for the order, the schema, the layers, a typed key and value, and the edited file.
    expect Parser.parse.calls.size + Parser.parse_each.calls.size <= 6
  })
}

test "a reader that goes away ends the tool with 141" with scenarios {
  with_folder(web_service, () => {
    process = start_command("c check")
    process.close_output()
    expect process.wait_for_exit(1m) == 141
  })
}
