// The edits and answers of `set`, when it chooses the file.
import server/scenarios { read_file, remove_file, run_command, write_file }
import ../main { answered, refused, with_folder }
import ./samples { Sample, edits_schema, only_prod, shared_braces, tuned, tuned_prod, web_service }

test "set changes just the value, and a dry run only says so" with scenarios {
  with_folder(tuned("0x10"), () => {
    told = """
      prod.toml:
        -3:   "timeout"  =  0x10  # seconds
        +3:   "timeout"  =  20  # seconds

      http.timeout changes in:
        prod: 16 from prod.toml -> 20 from prod.toml
      """
    expect run_command("c set prod http.timeout 20 --dry-run") == answered("Would edit {told}")
    expect read_file("c/prod.toml") == tuned_prod("0x10")
    expect run_command("c set prod http.timeout 20") == answered("Edited {told}")
    expect read_file("c/prod.toml") == tuned_prod("20")
    expect run_command("c set prod http.timeout 20")
      == answered("No edit is needed: http.timeout = 20 in prod already, set by prod.toml.")
  })
}

test "set needs consent for each environment whose value or source changes" with scenarios {
  sample = Sample {
    order: """
      preview = ["base.toml", "cloud.toml"]
      canary = ["slow.toml", "cloud.toml"]
      staging = ["base.toml", "old.toml", "cloud.toml"]
      demo = ["old.toml"]
      qa = ["old.toml"]
      """,
    schema: edits_schema,
    files: [
      ("base.toml", "[http]\ntimeout = 30\n"),
      ("slow.toml", "http.timeout = 20\n"),
      ("old.toml", "http.timeout = 40\n"),
      ("cloud.toml", "# Cloud\n[http]"),
    ],
  }

  with_folder(sample, () => {
    command = "c set staging http.timeout 20"
    expect run_command(command)
      == refused(2, ["the edit would also change preview, canary, so name each with --also"])
    expect run_command("{command} --also preview")
      == refused(2, ["the edit would also change canary, so name each with --also"])
    expect run_command("{command} --also preview --also canary --also q")
      == refused(2, ["there's no environment named q, only preview, canary, staging, demo, qa"])
    expect read_file("c/cloud.toml") == "# Cloud\n[http]"

    expect run_command("{command} --also preview --also canary --also qa") == answered("""
      Edited cloud.toml:
        +3: timeout = 20

      http.timeout changes in:
        preview: 30 from base.toml -> 20 from cloud.toml
        canary: 20 from slow.toml -> 20 from cloud.toml
        staging: 40 from old.toml -> 20 from cloud.toml
      """)
    expect read_file("c/cloud.toml") == "# Cloud\n[http]\ntimeout = 20\n"
    expect run_command("{command} --also q").exit_code == 2
  })
}

test "set adds an entry in braces" with scenarios {
  with_folder(shared_braces, () => {
    expect run_command("c set bare http.retry.wait 0.5 --also prod --also canary --also dev")
      == answered("""
        Edited app.toml:
          -1: http = \{ timeout = 5 , retry.limit = 9 }  # tuned
          +1: http = \{ retry.wait = 0.5, timeout = 5 , retry.limit = 9 }  # tuned

        http.retry.wait changes in:
          canary, bare, prod, dev: unset -> 0.5 from app.toml
        """)
  })
}

test "set replaces an array's sections" with scenarios {
  text = "[[servers]]\r\n# The old one\r\nport = 2\r\n\r\n# Outgoing calls\r\n[http]\r\n"
    + "timeout = 3\r\n[servers.tls]\r\non = true\r\n# End\r\n"
  sample =
    only_prod(edits_schema, [("base.toml", "servers = [\{ port = 1 }]\n"), ("app.toml", text)])
  with_folder(sample, () => {
    expect run_command("c set prod servers [\{port=8}]") == answered("""
      Edited app.toml:
        -1: [[servers]]
        -2: # The old one
        -3: port = 2
        -8: [servers.tls]
        -9: on = true
        +1: servers = [\{ port = 8 }]

      servers changes in:
        prod: [\{ port = 2, tls = \{ on = true } }] from app.toml -> [\{ port = 8 }] from app.toml
        (arrays are replaced whole, so no items come from lower layers)
      """)
    expect read_file("c/app.toml")
      == "servers = [\{ port = 8 }]\r\n\r\n# Outgoing calls\r\n[http]\r\ntimeout = 3\r\n# End\r\n"
  })
}

test "set replaces a value of several lines" with scenarios {
  text = "http.timeout = 3\nhosts = [\n  'a',  # first ]\n  \"b]\",\n]  # public\n"
    + "http.retry.limit = 1\n"
  sample = only_prod(edits_schema, [("app.toml", text)])
  with_folder(sample, () => {
    expect run_command(`c set prod hosts '["c"]'`) == answered("""
      Edited app.toml:
        -2: hosts = [
        -3:   'a',  # first ]
        -4:   "b]",
        -5: ]  # public
        +2: hosts = ["c"]  # public

      hosts changes in:
        prod: ["a", "b]"] from app.toml -> ["c"] from app.toml
        (arrays are replaced whole, so no items come from lower layers)
      """)
  })
}

fn expect_same_refusal(arguments: Str) {
  refusal = run_command("c suggest {arguments}")
  expect refusal.exit_code != 0 and run_command("c set {arguments}") == refusal
}

test "set refuses whatever suggest does" with scenarios {
  with_folder(web_service, () => {
    for arguments in ["qa hosts []", "dev host []", "dev http \{}", "dev hosts 1"] {
      expect_same_refusal(arguments)
    }

    write_file("c/dev.toml", "#".repeat(1_048_570))
    expect_same_refusal("dev http.timeout 1")
    remove_file("c/dev.toml")
    expect_same_refusal("production http.timeout 1")
  })
}
