// These helpers run the real main, and the real tomllib, on a simulated machine. The tests that use
// them are in end_to_end/, by subject.
import file_details
import sim
import tasks
import server/scenarios {
  CommandResult, read_file, remove_file, run_command, start_command, write_file,
}
import ./parser { Parser }
import ./end_to_end/motd_parser { MotdParser, prod_and_dev }
import ./end_to_end/samples {
  Sample, base_and_prod, five_to_seven, only_prod, two_layers, web_service,
}

// Runs `scene` on a machine where the folder `c` holds the sample, and nothing else.
pub fn with_folder(sample: Sample, scene: fn()) {
  scenarios.run(main, autostart: false, scene: () => {
    write_folder(sample)
    scene()
  })
}

fn write_folder(sample: Sample) {
  write_file("c/order.toml", sample.order)
  write_file("c/schema.toml", sample.schema)
  for (file, text) in sample.files { write_file("c/{file}", text) }
}

// Runs the command again and again, each time on a fresh copy of the sample. The first run is
// paused at its first file operation, the next at its second, and so on. `interrupt` is called
// during the pause, with how many writes and syncs the run has made. Then `judge` gets the run's
// result, and what `interrupt` returned. Returns true as soon as `judge` does, or false once a run
// has no operation left to be paused at.
fn interrupt_runs<T>(
  sample: Sample,
  command: Str,
  interrupt: concurrent fn(Int) -> T,
  judge: fn(CommandResult, T) -> Bool,
) -> Bool {
  var operation = 1
  loop {
    io.remove_tree("c")
    write_folder(sample)
    start = disk_changes()
    (result, paused) = sim.pause_at_file_operation(
      operation,
      1m,
      () => run_command(command),
      _ => interrupt(disk_changes() - start),
    )

    seen = paused else return false
    if judge(result, seen) { return true }
    operation += 1
  }
}

fn disk_changes() -> Int { scenarios.main_host().edit_disk(disk => disk.changes_tried) }

// Interrupts a run at each of its file operations, as `interrupt_runs` does.
pub fn interrupt_everywhere<T>(
  sample: Sample,
  command: Str,
  interrupt: concurrent fn(Int) -> T,
  judge: fn(CommandResult, T),
) {
  with_folder(sample, () => {
    _ = interrupt_runs(sample, command, interrupt, (result, seen) => {
      judge(result, seen)
      false
    })
  })
}

// Does the same until `is_far_enough` returns true, which it has to before the operations run out.
pub fn interrupt_until<T>(
  sample: Sample,
  command: Str,
  interrupt: concurrent fn(Int) -> T,
  is_far_enough: fn(CommandResult, T) -> Bool,
) {
  with_folder(sample, () => {
    expect interrupt_runs(sample, command, interrupt, is_far_enough)
  })
}

pub fn answered(text: Str) -> CommandResult { CommandResult { stdout: "{text}\n" } }

pub fn refused(exit_code: Int, lines: [Str]) -> CommandResult {
  CommandResult { exit_code, stderr: lines.map(line => "whoset: {line}\n").join("") }
}

// The second command edits the same file, or one that the first would uncover.
test "two runs at once do what they would one after the other" with scenarios {
  set_time_limit(120s)
  with_folder(two_layers, () => {
    scenarios.check_concurrent(
      "c unset prod http.timeout",
      each("c set prod hosts []", "c set staging http.timeout 7"),
    )
  })
}

test "a kill, a power loss or a failing disk leaves the old text or the new"
    with scenarios, Parser = MotdParser() {
  with_folder(only_prod(`motd = "string"`, [("app.toml", `motd = "old"`)]), () => {
    // A second run that has nothing to do writes nothing, so it can't make up for a failed sync.
    scenarios.check_all_or_nothing("c set prod motd new", second_run_lasts: false)
    expect run_command("c set prod motd newer").stdout.starts_with("Edited")
  })
}

test "a file that's changed after it was read isn't edited" with scenarios {
  set_time_limit(120s)
  var refusals = 0, losses = 0
  interrupt_everywhere(
    two_layers,
    "c unset prod http.timeout",
    _ => write_file("c/app.toml", "hosts = []\nhttp.timeout = 5\n"),
    (result, _) => {
      text = read_file("c/app.toml")
      if result.exit_code != 0 {
        expect result
          == refused(1, ["app.toml: has changed since it was read, so it wasn't edited"])
        expect text == "hosts = []\nhttp.timeout = 5\n"
        refusals += 1
      } else if text is not some("hosts = []\n" | "hosts = []\nhttp.timeout = 5\n") {
        losses += 1
      }
    },
  )

  // The save's last look at the file comes after its sync. A change during the five operations
  // from there to the rename can't be seen.
  expect refusals > 0 and losses <= 5
}

test "a file that can't be written is named" with scenarios {
  with_folder(two_layers, () => {
    scenarios.main_host().edit_disk(disk => disk.free_bytes = 0)
    expect run_command("c set prod http.timeout 7")
      == refused(1, ["app.toml: can't be written: the disk is full"])
    file_details.chmod("c/app.toml", 0o444)
    expect run_command("c unset prod http.timeout")
      == refused(1, ["app.toml: can't be written: access is denied"])
    expect read_file("c/app.toml") == "http.timeout = 5\n"
  })
}

test "a folder is edited however its path ends" with scenarios {
  with_folder(base_and_prod, () => {
    path = each("c/", "c/.", "./c/.", "c/./")
    expect run_command("{path} set prod timeout 7") == answered(five_to_seven)
    expect read_file("c/prod.toml") == "timeout = 7\n"
    expect run_command("{path} unset prod timeout") == answered("""
      Edited prod.toml:
        -1: timeout = 7

      timeout changes in:
        prod: 7 from prod.toml -> 30 from base.toml
      """)
    expect read_file("c/prod.toml") == ""
  })
}

// Runs the command, and makes a change while it waits for its turn.
fn run_after_waiting(command: Str, change: fn()) -> CommandResult {
  lock = io.lock("c/")
  process = start_command(command)
  _ = tasks.sleep(5s)
  change()
  _ = take lock
  exit_code = process.wait_for_exit(1m) else panic("the run ends")
  CommandResult { exit_code, stdout: process.stdout(), stderr: process.stderr() }
}

test "an environment that's added while a run waits has to be named" with scenarios {
  with_folder(base_and_prod, () => {
    order = "prod = ['base.toml', 'prod.toml']\ncanary = ['base.toml', 'prod.toml']"
    expect run_after_waiting("c set prod timeout 7", () => write_file("c/order.toml", order))
      == refused(2, ["the edit would also change canary, so name each with --also"])
    expect read_file("c/prod.toml") == "timeout = 5\n"
  })
}

test "a key that leaves the schema while a run waits isn't written" with scenarios {
  with_folder(Sample { ..base_and_prod, schema: "timeout = 'integer'\nlimit = 'integer'" }, () => {
    expect run_after_waiting("c set prod limit 7", () => {
      write_file("c/schema.toml", base_and_prod.schema)
    }) == refused(2, ["limit isn't in the schema"])

    expect read_file("c/prod.toml") == "timeout = 5\n"
  })
}

test "an edit to a folder that's missing names the order, as any command does" with scenarios {
  with_folder(web_service, () => {
    expect run_command("nowhere set prod timeout 7")
      == refused(1, ["order.toml: can't be read: no such file or folder"])
    expect not io.exists("nowhere")
  })
}

test "a higher layer that's emptied after it was read stops the edit"
    with scenarios, Parser = MotdParser() {
  // The layer is emptied later and later, until it's too late for the run to ask for consent.
  interrupt_until(
    prod_and_dev,
    "c set prod motd new",
    _ => write_file("c/dev.toml", ""),
    (result, _) => {
      expect read_file("c/app.toml") == `motd = "old"`
      if result.exit_code == 2 { return false }

      expect result
        == refused(1, ["dev.toml: has changed since it was read, so app.toml wasn't edited"])
      true
    },
  )
}

test "whichever file breaks or goes during a run, only the instant before the save is missed"
    with scenarios, Parser = MotdParser() {
  file = each("order.toml", "schema.toml", "app.toml", "dev.toml")
  new_text: Str? = each(none, "?")
  command = each("c set prod motd new", "c unset prod motd")

  // For each change that's missed, this has how many writes and syncs the run had made by then.
  var missed_at = Set<Int>(), saved_at = Set<Int>()
  interrupt_everywhere(
    prod_and_dev,
    command,
    changes => {
      progress = (changes, read_file("c/app.toml") != `motd = "old"`)
      if new_text is some(text) { write_file("c/{file}", text) } else { remove_file("c/{file}") }
      progress
    },
    (result, (changes, was_saved)) => {
      if was_saved {
        saved_at.add(changes)
      } else if result.exit_code == 0 {
        missed_at.add(changes)
      } else {
        expect result.exit_code == 1 and result.stderr.starts_with("whoset: {file}: ")
        expect read_file("c/app.toml") == if file == "app.toml" { new_text } else { `motd = "old"` }
      }
    },
  )

  // The new text was on the disk, and all that was left to do was to give it the file's name.
  renamed_at = saved_at.keys().min() else panic("the run pauses after its save too")
  expect missed_at.keys() == [renamed_at - 1]
}

test "a layer that becomes a link during a run stops the edit, though its text is the same"
    with scenarios, Parser = MotdParser() {
  interrupt_until(
    Sample { ..prod_and_dev, files: [("app.toml", `motd = "old"`), ("dev.toml", `motd = "old"`)] },
    "c set prod motd new",
    _ => {
      io.remove("c/dev.toml")
      file_details.make_hard_link("c/app.toml", "c/dev.toml")
      io.list_names("c").any(name => name.starts_with("."))
    },
    (result, has_draft) => {
      expect result.exit_code == 1 and result.stderr.contains("is the same file as")
      has_draft
    },
  )
}

const service = 1234
const operator = 1000
const operators = 50

// Gives the file away, and makes later runs an operator's, who has no right to do that.
fn hand_over(path: Path, user: Int, group: Int, mode: Int) {
  scenarios.main_host().edit_disk(disk => disk.user = 0)
  file_details.chown(path, user, group)
  file_details.chmod(path, mode)
  scenarios.main_host().edit_disk(disk => (disk.user, disk.group) = (operator, operators))
}

test "a service's file isn't taken from it, unless anyone may read it" with scenarios {
  with_folder(base_and_prod, () => {
    hand_over("c/prod.toml", service, operators, 0o660)
    for command in ["set prod timeout 7", "unset prod timeout"] {
      expect run_command("c {command}") == refused(1, [
        "prod.toml: wasn't edited, since its owner can't be kept, and might no longer be able to read it",
      ])
      expect run_command("c {command} --dry-run").stdout.starts_with("Would edit prod.toml")
    }

    expect read_file("c/prod.toml") == "timeout = 5\n"
    hand_over("c/prod.toml", service, operators, 0o664)
    expect run_command("c set prod timeout 7") == answered(five_to_seven)
  })
}

const strangers = 60

// Says whether each kind of person may read the file, as the kernel would.
fn readers(path: Path) -> List<Bool> {
  file = file_details.metadata(path, true) else panic("the file is there")
  both: List<Int> = [operators, strangers]
  memberships: List<List<Int>> = [[], [operators], [strangers], both]
  var people: List<(Int, List<Int>)> = [(operator, [operators])]
  for groups in memberships { people.append([(service, groups), (4321, groups)]) }
  people.map(((user, groups)) => {
    bit = if user == file.user { 0o400 } else if groups.has(file.group) { 0o040 } else { 0o004 }
    (file.mode & bit) != 0
  })
}

test "whoever could read a file before an edit can read it afterward"
    with scenarios, Parser = MotdParser() {
  (user, group) = (each(operator, service), each(operators, strangers))
  mode = each(0o400, 0o600, 0o200) | each(0o000, 0o040, 0o060, 0o020) | each(0o0, 0o4, 0o6, 0o2)
  with_folder(prod_and_dev, () => {
    hand_over("c/app.toml", user, group, mode)
    before = readers("c/app.toml")
    result = run_command("c set prod motd new")
    after = readers("c/app.toml")
    for at, could_read in before { expect after[at] or not could_read }

    // Only an owner or a group that can't be kept is a reason to refuse a file that can be edited.
    if group == operators and (mode & 0o600) == 0o600 {
      expect result.exit_code == if user == operator or (mode & 0o444) == 0o444 { 0 } else { 1 }
    }
  })
}

test "the order or the schema in another role is called what it is" with scenarios {
  with_folder(base_and_prod, () => {
    expect run_command("c --schema c/order.toml check")
      == refused(1, ["c/order.toml: is the order, so it can't be the schema"])
    for role in ["schema", "order"] {
      write_file("c/order.toml", "prod = ['base.toml', '{role}.toml']")
      for command in [
        "check",
        "explain prod timeout",
        "--{role} c/{role}.toml set prod timeout 7",
      ] {
        expect run_command("c {command}")
          == refused(1, ["{role}.toml: is the {role}, so it can't be a layer"])
      }
    }
  })
}

test "files that are replaced by copies at any point in a run don't change its answer"
    with scenarios, Parser = MotdParser() {
  text = `motd = "string"`  // This does for the schema and for a layer.
  files = ["schema.toml", "app.toml", "dev.toml"]
  (one, another) = (each(files), each(files))
  if one == another { return }

  command =
    each("check", "explain prod", "explain dev", "suggest prod motd new", "set dev motd new")
  sample = Sample { ..prod_and_dev, schema: text, files: [("app.toml", text), ("dev.toml", text)] }
  var expected = CommandResult {}
  with_folder(sample, () => expected = run_command("c {command}"))
  expect expected.exit_code == 0

  interrupt_everywhere(
    sample,
    "c {command}",
    _ => {
      // One file's inode goes to the other, as when the disk uses it again.
      if read_file("c/dev.toml") == text {
        io.rename("c/{one}", "c/{another}")
        write_file("c/{one}", text)
      }
    },
    (result, _) => { expect result == expected },
  )
}

test "a file that becomes a symbolic link while its draft is written stays one"
    with scenarios, Parser = MotdParser() {
  interrupt_until(
    Sample { ..prod_and_dev, files: prod_and_dev.files + [("unlisted.toml", `motd = "old"`)] },
    "c set prod motd new",
    _ => {
      io.remove("c/app.toml")
      file_details.make_symlink_below(io.Folder.open_to_edit("c"), "app.toml", "unlisted.toml")
      io.list("c").any(entry => entry.name.starts_with(".") and entry.stat.size > 0)
    },
    (result, is_written) => {
      expect result.exit_code == 1 and io.stat_no_follow("c/app.toml")?.kind == :link
      is_written
    },
  )
}
