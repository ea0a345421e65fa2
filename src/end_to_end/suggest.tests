// Which file `suggest` chooses, and what it refuses.
import server/scenarios { remove_file, run_command, write_file }
import ../main { answered, refused, with_folder }
import ./samples { web_service }

test "suggest names the edit, and making it gives the value" with scenarios {
  with_folder(web_service, () => {
    expect run_command("c suggest staging http.timeout 20") == answered("""
      To get http.timeout = 20 in staging, edit cloud.toml:
        change http.timeout from 10 to 20

      No other environment is affected.

      The other layers:
        defaults.toml would be overridden by cloud.toml
      """)
    write_file("c/cloud.toml", "http.timeout = 20")
    expect run_command("c suggest staging http.timeout 20")
      == answered("No edit is needed: http.timeout = 20 in staging already, set by cloud.toml.")
  })
}

test "suggest mentions every environment that's affected" with scenarios {
  with_folder(web_service, () => {
    write_file(
      "c/order.toml",
      web_service.order + "\nqa = ['dev.toml', 'cloud.toml']\neu = ['cloud.toml']",
    )
    expect run_command("c suggest staging log.level debug") == answered("""
      To get log.level = "debug" in staging, edit defaults.toml:
        at the top of the file, add log.level = "debug"

      The value also changes in:
        production (now unset)

      The other layers:
        cloud.toml would work too, and change the value in production, eu, and become the source in qa
      """)
    expect run_command("c suggest eu log.level debug") == answered("""
      To get log.level = "debug" in eu, edit cloud.toml:
        at the top of the file, add log.level = "debug"

      The value also changes in:
        production, staging (now unset)
      The value stays the same, but will come from cloud.toml, in:
        qa (now "debug" from dev.toml)
      """)
  })
}

test "suggest shows the rule for arrays" with scenarios {
  with_folder(web_service, () => {
    expect run_command("c suggest dev hosts []").stdout
      .contains("add hosts = []\n  (arrays are replaced whole")
  })
}

test "suggest refuses a wrong type, or to guess about a broken environment" with scenarios {
  with_folder(web_service, () => {
    expect run_command("c suggest dev http.timeout true")
      == refused(2, ["http.timeout should be an integer, but is a boolean"])
    remove_file("c/production.toml")
    expect run_command("c suggest dev http.timeout 1")
      == refused(1, ["production.toml: can't be read: no such file or folder"])
  })
}

test "suggest refuses an edit that would make the file too large to read" with scenarios {
  with_folder(web_service, () => {
    write_file("c/dev.toml", "#".repeat(1_048_570))
    expect run_command("c suggest dev http.timeout 1")
      == refused(1, ["dev.toml: is the file to edit, but that may take it over the limits on size"])
  })
}

test "suggest doesn't say that a layer would work if it has no room" with scenarios {
  with_folder(web_service, () => {
    write_file("c/defaults.toml", "#".repeat(1_048_570))
    expect run_command("c suggest dev http.timeout 1") == answered("""
      To get http.timeout = 1 in dev, edit dev.toml:
        at the top of the file, add http.timeout = 1

      No other environment is affected.

      The other layers:
        defaults.toml may go over the limits on size
      """)
  })
}
