// Runs that edit one folder take turns.
import io
import tasks
import server/scenarios { CommandResult, read_file, run_command, start_command, write_file }
import ../main { answered, refused, with_folder }
import ./samples { Sample, base_and_prod, five_to_seven, two_layers, web_service }

// The second command edits the same file, or one that the first would uncover.
test "two runs at once do what they would one after the other" with scenarios {
  set_time_limit(120s)
  with_folder(two_layers, () => {
    scenarios.check_concurrent(
      "c unset prod http.timeout",
      each("c set prod hosts []", "c set staging http.timeout 7"),
    )
  })
}

test "a folder is edited however its path ends" with scenarios {
  with_folder(base_and_prod, () => {
    path = each("c/", "c/.", "./c/.", "c/./")
    expect run_command("{path} set prod timeout 7") == answered(five_to_seven)
    expect read_file("c/prod.toml") == "timeout = 7\n"
    expect run_command("{path} unset prod timeout") == answered("""
      Edited prod.toml:
        -1: timeout = 7

      timeout changes in:
        prod: 7 from prod.toml -> 30 from base.toml
      """)
    expect read_file("c/prod.toml") == ""
  })
}

// Runs the command, and makes a change while it waits for its turn.
fn run_after_waiting(command: Str, change: fn()) -> CommandResult {
  lock = io.lock("c/")
  process = start_command(command)
  _ = tasks.sleep(5s)
  change()
  _ = take lock
  exit_code = process.wait_for_exit(1m) else panic("the run ends")
  CommandResult { exit_code, stdout: process.stdout(), stderr: process.stderr() }
}

test "an environment that's added while a run waits has to be named" with scenarios {
  with_folder(base_and_prod, () => {
    order = "prod = ['base.toml', 'prod.toml']\ncanary = ['base.toml', 'prod.toml']"
    expect run_after_waiting("c set prod timeout 7", () => write_file("c/order.toml", order))
      == refused(2, ["the edit would also change canary, so name each with --also"])
    expect read_file("c/prod.toml") == "timeout = 5\n"
  })
}

test "a key that leaves the schema while a run waits isn't written" with scenarios {
  with_folder(Sample { ..base_and_prod, schema: "timeout = 'integer'\nlimit = 'integer'" }, () => {
    expect run_after_waiting("c set prod limit 7", () => {
      write_file("c/schema.toml", base_and_prod.schema)
    }) == refused(2, ["limit isn't in the schema"])

    expect read_file("c/prod.toml") == "timeout = 5\n"
  })
}

test "an edit to a folder that's missing names the order, as any command does" with scenarios {
  with_folder(web_service, () => {
    expect run_command("nowhere set prod timeout 7")
      == refused(1, ["order.toml: can't be read: no such file or folder"])
    expect not io.exists("nowhere")
  })
}
