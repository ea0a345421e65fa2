// A save is all or nothing, and isn't made if a file that it was judged by has changed.
import file_details
import server/scenarios { read_file, remove_file, run_command, write_file }
import ../main { interrupt_everywhere, interrupt_until, refused, with_folder }
import ../parser { Parser }
import ./motd_parser { MotdParser, prod_and_dev }
import ./samples { only_prod, two_layers }

test "a kill, a power loss or a failing disk leaves the old text or the new"
    with scenarios, Parser = MotdParser() {
  with_folder(only_prod(`motd = "string"`, [("app.toml", `motd = "old"`)]), () => {
    // A second run that has nothing to do writes nothing, so it can't make up for a failed sync.
    scenarios.check_all_or_nothing("c set prod motd new", second_run_lasts: false)
    expect run_command("c set prod motd newer").stdout.starts_with("Edited")
  })
}

test "a file that can't be written is named" with scenarios {
  with_folder(two_layers, () => {
    scenarios.main_host().edit_disk(disk => disk.free_bytes = 0)
    expect run_command("c set prod http.timeout 7")
      == refused(1, ["app.toml: can't be written: the disk is full"])
    file_details.chmod("c/app.toml", 0o444)
    expect run_command("c unset prod http.timeout")
      == refused(1, ["app.toml: can't be written: access is denied"])
    expect read_file("c/app.toml") == "http.timeout = 5\n"
  })
}

test "a file that's changed after it was read isn't edited" with scenarios {
  set_time_limit(120s)
  var refusals = 0, losses = 0
  interrupt_everywhere(
    two_layers,
    "c unset prod http.timeout",
    _ => write_file("c/app.toml", "hosts = []\nhttp.timeout = 5\n"),
    (result, _) => {
      text = read_file("c/app.toml")
      if result.exit_code != 0 {
        expect result
          == refused(1, ["app.toml: has changed since it was read, so it wasn't edited"])
        expect text == "hosts = []\nhttp.timeout = 5\n"
        refusals += 1
      } else if text is not some("hosts = []\n" | "hosts = []\nhttp.timeout = 5\n") {
        losses += 1
      }
    },
  )

  // The save's last look at the file comes after its sync. A change during the five operations
  // from there to the rename can't be seen.
  expect refusals > 0 and losses <= 5
}

test "a higher layer that's emptied after it was read stops the edit"
    with scenarios, Parser = MotdParser() {
  // The layer is emptied later and later, until it's too late for the run to ask for consent.
  interrupt_until(
    prod_and_dev,
    "c set prod motd new",
    _ => write_file("c/dev.toml", ""),
    (result, _) => {
      expect read_file("c/app.toml") == `motd = "old"`
      if result.exit_code == 2 { return false }

      expect result
        == refused(1, ["dev.toml: has changed since it was read, so app.toml wasn't edited"])
      true
    },
  )
}

test "whichever file breaks or goes during a run, only the instant before the save is missed"
    with scenarios, Parser = MotdParser() {
  file = each("order.toml", "schema.toml", "app.toml", "dev.toml")
  new_text: Str? = each(none, "?")
  command = each("c set prod motd new", "c unset prod motd")

  // For each change that's missed, this has how many writes and syncs the run had made by then.
  var missed_at = Set<Int>(), saved_at = Set<Int>()
  interrupt_everywhere(
    prod_and_dev,
    command,
    changes => {
      progress = (changes, read_file("c/app.toml") != `motd = "old"`)
      if new_text is some(text) { write_file("c/{file}", text) } else { remove_file("c/{file}") }
      progress
    },
    (result, (changes, was_saved)) => {
      if was_saved {
        saved_at.add(changes)
      } else if result.exit_code == 0 {
        missed_at.add(changes)
      } else {
        expect result.exit_code == 1 and result.stderr.starts_with("whoset: {file}: ")
        expect read_file("c/app.toml") == if file == "app.toml" { new_text } else { `motd = "old"` }
      }
    },
  )

  // The new text was on the disk, and all that was left to do was to give it the file's name.
  renamed_at = saved_at.keys().min() else panic("the run pauses after its save too")
  expect missed_at.keys() == [renamed_at - 1]
}
