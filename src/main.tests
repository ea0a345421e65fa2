// These helpers run the real main, and the real tomllib, on a simulated machine. The tests that use
// them are in end_to_end/, by subject.
import file_details
import sim
import tasks
import server/scenarios {
  CommandResult, read_file, remove_file, run_command, start_command, write_file,
}
import ./parser { Parser }
import ./end_to_end/motd_parser { MotdParser, prod_and_dev }
import ./end_to_end/samples {
  Sample, base_and_prod, edits_schema, five_to_seven, only_prod, shared_braces, tuned, tuned_prod,
  two_layers, web_service,
}

// Runs `scene` on a machine where the folder `c` holds the sample, and nothing else.
pub fn with_folder(sample: Sample, scene: fn()) {
  scenarios.run(main, autostart: false, scene: () => {
    write_folder(sample)
    scene()
  })
}

fn write_folder(sample: Sample) {
  write_file("c/order.toml", sample.order)
  write_file("c/schema.toml", sample.schema)
  for (file, text) in sample.files { write_file("c/{file}", text) }
}

// Runs the command again and again, each time on a fresh copy of the sample. The first run is
// paused at its first file operation, the next at its second, and so on. `interrupt` is called
// during the pause, with how many writes and syncs the run has made. Then `judge` gets the run's
// result, and what `interrupt` returned. Returns true as soon as `judge` does, or false once a run
// has no operation left to be paused at.
fn interrupt_runs<T>(
  sample: Sample,
  command: Str,
  interrupt: concurrent fn(Int) -> T,
  judge: fn(CommandResult, T) -> Bool,
) -> Bool {
  var operation = 1
  loop {
    io.remove_tree("c")
    write_folder(sample)
    start = disk_changes()
    (result, paused) = sim.pause_at_file_operation(
      operation,
      1m,
      () => run_command(command),
      _ => interrupt(disk_changes() - start),
    )

    seen = paused else return false
    if judge(result, seen) { return true }
    operation += 1
  }
}

fn disk_changes() -> Int { scenarios.main_host().edit_disk(disk => disk.changes_tried) }

// Interrupts a run at each of its file operations, as `interrupt_runs` does.
pub fn interrupt_everywhere<T>(
  sample: Sample,
  command: Str,
  interrupt: concurrent fn(Int) -> T,
  judge: fn(CommandResult, T),
) {
  with_folder(sample, () => {
    _ = interrupt_runs(sample, command, interrupt, (result, seen) => {
      judge(result, seen)
      false
    })
  })
}

// Does the same until `is_far_enough` returns true, which it has to before the operations run out.
pub fn interrupt_until<T>(
  sample: Sample,
  command: Str,
  interrupt: concurrent fn(Int) -> T,
  is_far_enough: fn(CommandResult, T) -> Bool,
) {
  with_folder(sample, () => {
    expect interrupt_runs(sample, command, interrupt, is_far_enough)
  })
}

pub fn answered(text: Str) -> CommandResult { CommandResult { stdout: "{text}\n" } }

pub fn refused(exit_code: Int, lines: [Str]) -> CommandResult {
  CommandResult { exit_code, stderr: lines.map(line => "whoset: {line}\n").join("") }
}

test "set changes just the value, and a dry run only says so" with scenarios {
  with_folder(tuned("0x10"), () => {
    told = """
      prod.toml:
        -3:   "timeout"  =  0x10  # seconds
        +3:   "timeout"  =  20  # seconds

      http.timeout changes in:
        prod: 16 from prod.toml -> 20 from prod.toml
      """
    expect run_command("c set prod http.timeout 20 --dry-run") == answered("Would edit {told}")
    expect read_file("c/prod.toml") == tuned_prod("0x10")
    expect run_command("c set prod http.timeout 20") == answered("Edited {told}")
    expect read_file("c/prod.toml") == tuned_prod("20")
    expect run_command("c set prod http.timeout 20")
      == answered("No edit is needed: http.timeout = 20 in prod already, set by prod.toml.")
  })
}

test "set needs consent for each environment whose value or source changes" with scenarios {
  sample = Sample {
    order: """
      preview = ["base.toml", "cloud.toml"]
      canary = ["slow.toml", "cloud.toml"]
      staging = ["base.toml", "old.toml", "cloud.toml"]
      demo = ["old.toml"]
      qa = ["old.toml"]
      """,
    schema: edits_schema,
    files: [
      ("base.toml", "[http]\ntimeout = 30\n"),
      ("slow.toml", "http.timeout = 20\n"),
      ("old.toml", "http.timeout = 40\n"),
      ("cloud.toml", "# Cloud\n[http]"),
    ],
  }

  with_folder(sample, () => {
    command = "c set staging http.timeout 20"
    expect run_command(command)
      == refused(2, ["the edit would also change preview, canary, so name each with --also"])
    expect run_command("{command} --also preview")
      == refused(2, ["the edit would also change canary, so name each with --also"])
    expect run_command("{command} --also preview --also canary --also q")
      == refused(2, ["there's no environment named q, only preview, canary, staging, demo, qa"])
    expect read_file("c/cloud.toml") == "# Cloud\n[http]"

    expect run_command("{command} --also preview --also canary --also qa") == answered("""
      Edited cloud.toml:
        +3: timeout = 20

      http.timeout changes in:
        preview: 30 from base.toml -> 20 from cloud.toml
        canary: 20 from slow.toml -> 20 from cloud.toml
        staging: 40 from old.toml -> 20 from cloud.toml
      """)
    expect read_file("c/cloud.toml") == "# Cloud\n[http]\ntimeout = 20\n"
    expect run_command("{command} --also q").exit_code == 2
  })
}

test "set adds an entry in braces" with scenarios {
  with_folder(shared_braces, () => {
    expect run_command("c set bare http.retry.wait 0.5 --also prod --also canary --also dev")
      == answered("""
        Edited app.toml:
          -1: http = \{ timeout = 5 , retry.limit = 9 }  # tuned
          +1: http = \{ retry.wait = 0.5, timeout = 5 , retry.limit = 9 }  # tuned

        http.retry.wait changes in:
          canary, bare, prod, dev: unset -> 0.5 from app.toml
        """)
  })
}

test "set replaces an array's sections" with scenarios {
  text = "[[servers]]\r\n# The old one\r\nport = 2\r\n\r\n# Outgoing calls\r\n[http]\r\n"
    + "timeout = 3\r\n[servers.tls]\r\non = true\r\n# End\r\n"
  sample =
    only_prod(edits_schema, [("base.toml", "servers = [\{ port = 1 }]\n"), ("app.toml", text)])
  with_folder(sample, () => {
    expect run_command("c set prod servers [\{port=8}]") == answered("""
      Edited app.toml:
        -1: [[servers]]
        -2: # The old one
        -3: port = 2
        -8: [servers.tls]
        -9: on = true
        +1: servers = [\{ port = 8 }]

      servers changes in:
        prod: [\{ port = 2, tls = \{ on = true } }] from app.toml -> [\{ port = 8 }] from app.toml
        (arrays are replaced whole, so no items come from lower layers)
      """)
    expect read_file("c/app.toml")
      == "servers = [\{ port = 8 }]\r\n\r\n# Outgoing calls\r\n[http]\r\ntimeout = 3\r\n# End\r\n"
  })
}

test "set replaces a value of several lines" with scenarios {
  text = "http.timeout = 3\nhosts = [\n  'a',  # first ]\n  \"b]\",\n]  # public\n"
    + "http.retry.limit = 1\n"
  sample = only_prod(edits_schema, [("app.toml", text)])
  with_folder(sample, () => {
    expect run_command(`c set prod hosts '["c"]'`) == answered("""
      Edited app.toml:
        -2: hosts = [
        -3:   'a',  # first ]
        -4:   "b]",
        -5: ]  # public
        +2: hosts = ["c"]  # public

      hosts changes in:
        prod: ["a", "b]"] from app.toml -> ["c"] from app.toml
        (arrays are replaced whole, so no items come from lower layers)
      """)
  })
}

fn expect_same_refusal(arguments: Str) {
  refusal = run_command("c suggest {arguments}")
  expect refusal.exit_code != 0 and run_command("c set {arguments}") == refusal
}

test "set refuses whatever suggest does" with scenarios {
  with_folder(web_service, () => {
    for arguments in ["qa hosts []", "dev host []", "dev http \{}", "dev hosts 1"] {
      expect_same_refusal(arguments)
    }

    write_file("c/dev.toml", "#".repeat(1_048_570))
    expect_same_refusal("dev http.timeout 1")
    remove_file("c/dev.toml")
    expect_same_refusal("production http.timeout 1")
  })
}

const commented_base = "hosts = [\"localhost\"]\n[http]\ntimeout = 30\nretry.limit = 3  # tries\n"

const three_environments = Sample {
  order: """
    prod = ["base.toml", "cloud.toml", "env/prod.toml"]
    staging = ["base.toml", "cloud.toml"]
    dev = ["base.toml", "dev.toml"]
    """,
  schema: edits_schema,
  files: [
    ("base.toml", commented_base),
    ("cloud.toml", "http = \{ timeout = 10 }\n"),
    ("env/prod.toml", "# Production\n[http]\n"),
    ("dev.toml", "http.retry.limit = 0\n"),
  ],
}

test "--in raises a default, with consent" with scenarios {
  with_folder(three_environments, () => {
    command = "c set prod http.retry.limit 5 --in base.toml"
    expect run_command(command)
      == refused(2, ["the edit would also change staging, so name each with --also"])
    expect run_command("{command} --also staging") == answered("""
      Edited base.toml:
        -4: retry.limit = 3  # tries
        +4: retry.limit = 5  # tries

      http.retry.limit changes in:
        prod, staging: 3 from base.toml -> 5 from base.toml
      """)
    expect run_command(command)
      == answered("No edit is needed: http.retry.limit = 5 in prod already, set by base.toml.")
  })
}

test "--in pins a value that a lower layer gives" with scenarios {
  with_folder(three_environments, () => {
    expect run_command("c set prod http.timeout 10 --in env/prod.toml") == answered("""
      Edited env/prod.toml:
        +3: timeout = 10

      http.timeout changes in:
        prod: 10 from cloud.toml -> 10 from env/prod.toml
      """)
    expect read_file("c/env/prod.toml") == "# Production\n[http]\ntimeout = 10\n"
  })
}

test "--in can be tried in a dry run" with scenarios {
  with_folder(three_environments, () => {
    expect run_command(`c set prod hosts '["a"]' --in cloud.toml --dry-run`) == answered("""
      Would edit cloud.toml:
        +1: hosts = ["a"]

      hosts changes in:
        prod, staging: ["localhost"] from base.toml -> ["a"] from cloud.toml
        (arrays are replaced whole, so no items come from lower layers)
      """)
    expect read_file("c/cloud.toml") == "http = \{ timeout = 10 }\n"
  })
}

test "--in takes only one of the environment's layers, and only for set" with scenarios {
  with_folder(three_environments, () => {
    for file in ["dev.toml", "./cloud.toml", "c/cloud.toml", "prod.toml", "order.toml", ""] {
      expect run_command("c set prod http.timeout 10 --in '{file}'")
        == refused(2, ["prod has no layer \"{file}\", only base.toml, cloud.toml, env/prod.toml"])
    }

    for command in [
      "unset prod hosts --dry-run",
      "suggest prod hosts []",
      "explain prod",
      "check",
    ] {
      result = run_command("c {command} --in base.toml")
      expect result.exit_code == 2 and result.stderr.contains("--in")
    }
  })
}

test "--in refuses a file that a higher layer overrides with another value" with scenarios {
  with_folder(three_environments, () => {
    for rest in ["20 --also dev", "20 --dry-run", "30"] {
      expect run_command("c set prod http.timeout {rest} --in base.toml")
        == refused(2, ["base.toml would be overridden, so prod would still get 10 from cloud.toml"])
    }

    expect read_file("c/base.toml") == commented_base
  })
}

test "--in edits a file that a higher layer overrides with the same value" with scenarios {
  with_folder(three_environments, () => {
    command = "c set prod http.timeout 10 --in base.toml"
    expect run_command(command)
      == refused(2, ["the edit would also change dev, so name each with --also"])
    expect run_command("{command} --also dev") == answered("""
      Edited base.toml:
        -3: timeout = 30
        +3: timeout = 10

      http.timeout changes in:
        dev: 30 from base.toml -> 10 from base.toml
      """)
    expect run_command(command)
      == answered("No edit is needed: http.timeout = 10 in prod already, set by cloud.toml.")
  })
}

test "--in says so if its edit changes no environment" with scenarios {
  sample = only_prod(edits_schema, [("base.toml", ""), ("app.toml", "hosts = []")])
  with_folder(sample, () => {
    expect run_command("c set prod hosts [] --in base.toml") == answered("""
      Edited base.toml:
        +1: hosts = []

      hosts changes in no environment.
        (arrays are replaced whole, so no items come from lower layers)
      """)
  })
}

test "--in needs room in its own file, and in no other" with scenarios {
  sample = only_prod(edits_schema, [("base.toml", ""), ("app.toml", "")])
  with_folder(sample, () => {
    (full, empty) = each(("base.toml", "app.toml"), ("app.toml", "base.toml"))
    write_file("c/{full}", "#".repeat(1_048_570))
    expect run_command("c set prod http.timeout 1 --in {full}")
      == refused(1, ["{full}: is the file to edit, but that may take it over the limits on size"])
    expect run_command("c set prod http.timeout 1 --in {empty}").exit_code == 0
    expect read_file("c/{empty}") == "http.timeout = 1\n"
  })
}

test "unset uncovers each overridden value in turn" with scenarios {
  with_folder(tuned("20"), () => {
    expect run_command("c unset prod http.timeout") == answered("""
      Edited prod.toml:
        -3:   "timeout"  =  20  # seconds

      http.timeout changes in:
        prod: 20 from prod.toml -> 10 from cloud.toml
      """)
    expect read_file("c/prod.toml") == "# Was: timeout = 0x10\n[http]\nretry.limit = 16\n"
    expect run_command("c unset prod http.timeout")
      == refused(2, ["the edit would also change staging, so name each with --also"])
    expect run_command("c unset prod http.timeout --also staging").stdout
      .ends_with("  prod, staging: 10 from cloud.toml -> 30 from base.toml\n")
    expect run_command("c unset prod http.timeout --also staging").stdout
      .ends_with("  prod, staging: 30 from base.toml -> unset\n")
    expect run_command("c unset prod http.timeout")
      == answered("No edit is needed: no layer sets http.timeout in prod.")
  })
}

test "a dry run needs no consent, and groups environments by both sources" with scenarios {
  with_folder(shared_braces, () => {
    text = read_file("c/app.toml")
    expect run_command("c unset prod http.retry.limit --dry-run") == answered("""
      Would edit app.toml:
        -1: http = \{ timeout = 5 , retry.limit = 9 }  # tuned
        +1: http = \{ timeout = 5 }  # tuned

      http.retry.limit changes in:
        canary, prod: 9 from app.toml -> 3 from base.toml
        bare: 9 from app.toml -> unset
      """)
    expect read_file("c/app.toml") == text
  })
}

test "unset edits a full file, and shows the rule for arrays" with scenarios {
  sample = only_prod(edits_schema, [("app.toml", "hosts = []\n".pad_end(1 << 20, '#'))])
  with_folder(sample, () => {
    expect run_command("c unset prod hosts") == answered("""
      Edited app.toml:
        -1: hosts = []

      hosts changes in:
        prod: [] from app.toml -> unset
        (arrays are replaced whole, so no items come from lower layers)
      """)
  })
}

test "unset refuses a table, an unknown name, or any broken environment" with scenarios {
  with_folder(web_service, () => {
    expect run_command("c unset dev http.retry")
      == refused(2, ["http.retry is a table, so name one of the settings in it"])
    expect run_command("c unset dev log.levle") == refused(2, ["log.levle isn't in the schema"])
    expect run_command("c unset dev http.retry.jitter --dry-run --also qa")
      == refused(2, ["there's no environment named qa, only production, staging, dev"])
    remove_file("c/production.toml")
    expect run_command("c unset dev log.level")
      == refused(1, ["production.toml: can't be read: no such file or folder"])
    expect read_file("c/dev.toml") == "log.level = 'debug'\n"
  })
}

// The second command edits the same file, or one that the first would uncover.
test "two runs at once do what they would one after the other" with scenarios {
  set_time_limit(120s)
  with_folder(two_layers, () => {
    scenarios.check_concurrent(
      "c unset prod http.timeout",
      each("c set prod hosts []", "c set staging http.timeout 7"),
    )
  })
}

test "a kill, a power loss or a failing disk leaves the old text or the new"
    with scenarios, Parser = MotdParser() {
  with_folder(only_prod(`motd = "string"`, [("app.toml", `motd = "old"`)]), () => {
    // A second run that has nothing to do writes nothing, so it can't make up for a failed sync.
    scenarios.check_all_or_nothing("c set prod motd new", second_run_lasts: false)
    expect run_command("c set prod motd newer").stdout.starts_with("Edited")
  })
}

test "a file that's changed after it was read isn't edited" with scenarios {
  set_time_limit(120s)
  var refusals = 0, losses = 0
  interrupt_everywhere(
    two_layers,
    "c unset prod http.timeout",
    _ => write_file("c/app.toml", "hosts = []\nhttp.timeout = 5\n"),
    (result, _) => {
      text = read_file("c/app.toml")
      if result.exit_code != 0 {
        expect result
          == refused(1, ["app.toml: has changed since it was read, so it wasn't edited"])
        expect text == "hosts = []\nhttp.timeout = 5\n"
        refusals += 1
      } else if text is not some("hosts = []\n" | "hosts = []\nhttp.timeout = 5\n") {
        losses += 1
      }
    },
  )

  // The save's last look at the file comes after its sync. A change during the five operations
  // from there to the rename can't be seen.
  expect refusals > 0 and losses <= 5
}

test "a file that can't be written is named" with scenarios {
  with_folder(two_layers, () => {
    scenarios.main_host().edit_disk(disk => disk.free_bytes = 0)
    expect run_command("c set prod http.timeout 7")
      == refused(1, ["app.toml: can't be written: the disk is full"])
    file_details.chmod("c/app.toml", 0o444)
    expect run_command("c unset prod http.timeout")
      == refused(1, ["app.toml: can't be written: access is denied"])
    expect read_file("c/app.toml") == "http.timeout = 5\n"
  })
}

test "a folder is edited however its path ends" with scenarios {
  with_folder(base_and_prod, () => {
    path = each("c/", "c/.", "./c/.", "c/./")
    expect run_command("{path} set prod timeout 7") == answered(five_to_seven)
    expect read_file("c/prod.toml") == "timeout = 7\n"
    expect run_command("{path} unset prod timeout") == answered("""
      Edited prod.toml:
        -1: timeout = 7

      timeout changes in:
        prod: 7 from prod.toml -> 30 from base.toml
      """)
    expect read_file("c/prod.toml") == ""
  })
}

// Runs the command, and makes a change while it waits for its turn.
fn run_after_waiting(command: Str, change: fn()) -> CommandResult {
  lock = io.lock("c/")
  process = start_command(command)
  _ = tasks.sleep(5s)
  change()
  _ = take lock
  exit_code = process.wait_for_exit(1m) else panic("the run ends")
  CommandResult { exit_code, stdout: process.stdout(), stderr: process.stderr() }
}

test "an environment that's added while a run waits has to be named" with scenarios {
  with_folder(base_and_prod, () => {
    order = "prod = ['base.toml', 'prod.toml']\ncanary = ['base.toml', 'prod.toml']"
    expect run_after_waiting("c set prod timeout 7", () => write_file("c/order.toml", order))
      == refused(2, ["the edit would also change canary, so name each with --also"])
    expect read_file("c/prod.toml") == "timeout = 5\n"
  })
}

test "a key that leaves the schema while a run waits isn't written" with scenarios {
  with_folder(Sample { ..base_and_prod, schema: "timeout = 'integer'\nlimit = 'integer'" }, () => {
    expect run_after_waiting("c set prod limit 7", () => {
      write_file("c/schema.toml", base_and_prod.schema)
    }) == refused(2, ["limit isn't in the schema"])

    expect read_file("c/prod.toml") == "timeout = 5\n"
  })
}

test "an edit to a folder that's missing names the order, as any command does" with scenarios {
  with_folder(web_service, () => {
    expect run_command("nowhere set prod timeout 7")
      == refused(1, ["order.toml: can't be read: no such file or folder"])
    expect not io.exists("nowhere")
  })
}

test "a higher layer that's emptied after it was read stops the edit"
    with scenarios, Parser = MotdParser() {
  // The layer is emptied later and later, until it's too late for the run to ask for consent.
  interrupt_until(
    prod_and_dev,
    "c set prod motd new",
    _ => write_file("c/dev.toml", ""),
    (result, _) => {
      expect read_file("c/app.toml") == `motd = "old"`
      if result.exit_code == 2 { return false }

      expect result
        == refused(1, ["dev.toml: has changed since it was read, so app.toml wasn't edited"])
      true
    },
  )
}

test "whichever file breaks or goes during a run, only the instant before the save is missed"
    with scenarios, Parser = MotdParser() {
  file = each("order.toml", "schema.toml", "app.toml", "dev.toml")
  new_text: Str? = each(none, "?")
  command = each("c set prod motd new", "c unset prod motd")

  // For each change that's missed, this has how many writes and syncs the run had made by then.
  var missed_at = Set<Int>(), saved_at = Set<Int>()
  interrupt_everywhere(
    prod_and_dev,
    command,
    changes => {
      progress = (changes, read_file("c/app.toml") != `motd = "old"`)
      if new_text is some(text) { write_file("c/{file}", text) } else { remove_file("c/{file}") }
      progress
    },
    (result, (changes, was_saved)) => {
      if was_saved {
        saved_at.add(changes)
      } else if result.exit_code == 0 {
        missed_at.add(changes)
      } else {
        expect result.exit_code == 1 and result.stderr.starts_with("whoset: {file}: ")
        expect read_file("c/app.toml") == if file == "app.toml" { new_text } else { `motd = "old"` }
      }
    },
  )

  // The new text was on the disk, and all that was left to do was to give it the file's name.
  renamed_at = saved_at.keys().min() else panic("the run pauses after its save too")
  expect missed_at.keys() == [renamed_at - 1]
}

test "a layer that becomes a link during a run stops the edit, though its text is the same"
    with scenarios, Parser = MotdParser() {
  interrupt_until(
    Sample { ..prod_and_dev, files: [("app.toml", `motd = "old"`), ("dev.toml", `motd = "old"`)] },
    "c set prod motd new",
    _ => {
      io.remove("c/dev.toml")
      file_details.make_hard_link("c/app.toml", "c/dev.toml")
      io.list_names("c").any(name => name.starts_with("."))
    },
    (result, has_draft) => {
      expect result.exit_code == 1 and result.stderr.contains("is the same file as")
      has_draft
    },
  )
}

const service = 1234
const operator = 1000
const operators = 50

// Gives the file away, and makes later runs an operator's, who has no right to do that.
fn hand_over(path: Path, user: Int, group: Int, mode: Int) {
  scenarios.main_host().edit_disk(disk => disk.user = 0)
  file_details.chown(path, user, group)
  file_details.chmod(path, mode)
  scenarios.main_host().edit_disk(disk => (disk.user, disk.group) = (operator, operators))
}

test "a service's file isn't taken from it, unless anyone may read it" with scenarios {
  with_folder(base_and_prod, () => {
    hand_over("c/prod.toml", service, operators, 0o660)
    for command in ["set prod timeout 7", "unset prod timeout"] {
      expect run_command("c {command}") == refused(1, [
        "prod.toml: wasn't edited, since its owner can't be kept, and might no longer be able to read it",
      ])
      expect run_command("c {command} --dry-run").stdout.starts_with("Would edit prod.toml")
    }

    expect read_file("c/prod.toml") == "timeout = 5\n"
    hand_over("c/prod.toml", service, operators, 0o664)
    expect run_command("c set prod timeout 7") == answered(five_to_seven)
  })
}

const strangers = 60

// Says whether each kind of person may read the file, as the kernel would.
fn readers(path: Path) -> List<Bool> {
  file = file_details.metadata(path, true) else panic("the file is there")
  both: List<Int> = [operators, strangers]
  memberships: List<List<Int>> = [[], [operators], [strangers], both]
  var people: List<(Int, List<Int>)> = [(operator, [operators])]
  for groups in memberships { people.append([(service, groups), (4321, groups)]) }
  people.map(((user, groups)) => {
    bit = if user == file.user { 0o400 } else if groups.has(file.group) { 0o040 } else { 0o004 }
    (file.mode & bit) != 0
  })
}

test "whoever could read a file before an edit can read it afterward"
    with scenarios, Parser = MotdParser() {
  (user, group) = (each(operator, service), each(operators, strangers))
  mode = each(0o400, 0o600, 0o200) | each(0o000, 0o040, 0o060, 0o020) | each(0o0, 0o4, 0o6, 0o2)
  with_folder(prod_and_dev, () => {
    hand_over("c/app.toml", user, group, mode)
    before = readers("c/app.toml")
    result = run_command("c set prod motd new")
    after = readers("c/app.toml")
    for at, could_read in before { expect after[at] or not could_read }

    // Only an owner or a group that can't be kept is a reason to refuse a file that can be edited.
    if group == operators and (mode & 0o600) == 0o600 {
      expect result.exit_code == if user == operator or (mode & 0o444) == 0o444 { 0 } else { 1 }
    }
  })
}

test "the order or the schema in another role is called what it is" with scenarios {
  with_folder(base_and_prod, () => {
    expect run_command("c --schema c/order.toml check")
      == refused(1, ["c/order.toml: is the order, so it can't be the schema"])
    for role in ["schema", "order"] {
      write_file("c/order.toml", "prod = ['base.toml', '{role}.toml']")
      for command in [
        "check",
        "explain prod timeout",
        "--{role} c/{role}.toml set prod timeout 7",
      ] {
        expect run_command("c {command}")
          == refused(1, ["{role}.toml: is the {role}, so it can't be a layer"])
      }
    }
  })
}

test "files that are replaced by copies at any point in a run don't change its answer"
    with scenarios, Parser = MotdParser() {
  text = `motd = "string"`  // This does for the schema and for a layer.
  files = ["schema.toml", "app.toml", "dev.toml"]
  (one, another) = (each(files), each(files))
  if one == another { return }

  command =
    each("check", "explain prod", "explain dev", "suggest prod motd new", "set dev motd new")
  sample = Sample { ..prod_and_dev, schema: text, files: [("app.toml", text), ("dev.toml", text)] }
  var expected = CommandResult {}
  with_folder(sample, () => expected = run_command("c {command}"))
  expect expected.exit_code == 0

  interrupt_everywhere(
    sample,
    "c {command}",
    _ => {
      // One file's inode goes to the other, as when the disk uses it again.
      if read_file("c/dev.toml") == text {
        io.rename("c/{one}", "c/{another}")
        write_file("c/{one}", text)
      }
    },
    (result, _) => { expect result == expected },
  )
}

test "a file that becomes a symbolic link while its draft is written stays one"
    with scenarios, Parser = MotdParser() {
  interrupt_until(
    Sample { ..prod_and_dev, files: prod_and_dev.files + [("unlisted.toml", `motd = "old"`)] },
    "c set prod motd new",
    _ => {
      io.remove("c/app.toml")
      file_details.make_symlink_below(io.Folder.open_to_edit("c"), "app.toml", "unlisted.toml")
      io.list("c").any(entry => entry.name.starts_with(".") and entry.stat.size > 0)
    },
    (result, is_written) => {
      expect result.exit_code == 1 and io.stat_no_follow("c/app.toml")?.kind == :link
      is_written
    },
  )
}
