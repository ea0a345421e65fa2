// `set --in FILE`.
import server/scenarios { read_file, run_command, write_file }
import ../main { answered, refused, with_folder }
import ./samples { Sample, edits_schema, only_prod }

const commented_base = "hosts = [\"localhost\"]\n[http]\ntimeout = 30\nretry.limit = 3  # tries\n"

const three_environments = Sample {
  order: """
    prod = ["base.toml", "cloud.toml", "env/prod.toml"]
    staging = ["base.toml", "cloud.toml"]
    dev = ["base.toml", "dev.toml"]
    """,
  schema: edits_schema,
  files: [
    ("base.toml", commented_base),
    ("cloud.toml", "http = \{ timeout = 10 }\n"),
    ("env/prod.toml", "# Production\n[http]\n"),
    ("dev.toml", "http.retry.limit = 0\n"),
  ],
}

test "--in raises a default, with consent" with scenarios {
  with_folder(three_environments, () => {
    command = "c set prod http.retry.limit 5 --in base.toml"
    expect run_command(command)
      == refused(2, ["the edit would also change staging, so name each with --also"])
    expect run_command("{command} --also staging") == answered("""
      Edited base.toml:
        -4: retry.limit = 3  # tries
        +4: retry.limit = 5  # tries

      http.retry.limit changes in:
        prod, staging: 3 from base.toml -> 5 from base.toml
      """)
    expect run_command(command)
      == answered("No edit is needed: http.retry.limit = 5 in prod already, set by base.toml.")
  })
}

test "--in pins a value that a lower layer gives" with scenarios {
  with_folder(three_environments, () => {
    expect run_command("c set prod http.timeout 10 --in env/prod.toml") == answered("""
      Edited env/prod.toml:
        +3: timeout = 10

      http.timeout changes in:
        prod: 10 from cloud.toml -> 10 from env/prod.toml
      """)
    expect read_file("c/env/prod.toml") == "# Production\n[http]\ntimeout = 10\n"
  })
}

test "--in can be tried in a dry run" with scenarios {
  with_folder(three_environments, () => {
    expect run_command(`c set prod hosts '["a"]' --in cloud.toml --dry-run`) == answered("""
      Would edit cloud.toml:
        +1: hosts = ["a"]

      hosts changes in:
        prod, staging: ["localhost"] from base.toml -> ["a"] from cloud.toml
        (arrays are replaced whole, so no items come from lower layers)
      """)
    expect read_file("c/cloud.toml") == "http = \{ timeout = 10 }\n"
  })
}

test "--in takes only one of the environment's layers, and only for set" with scenarios {
  with_folder(three_environments, () => {
    for file in ["dev.toml", "./cloud.toml", "c/cloud.toml", "prod.toml", "order.toml", ""] {
      expect run_command("c set prod http.timeout 10 --in '{file}'")
        == refused(2, ["prod has no layer \"{file}\", only base.toml, cloud.toml, env/prod.toml"])
    }

    for command in [
      "unset prod hosts --dry-run",
      "suggest prod hosts []",
      "explain prod",
      "check",
    ] {
      result = run_command("c {command} --in base.toml")
      expect result.exit_code == 2 and result.stderr.contains("--in")
    }
  })
}

test "--in refuses a file that a higher layer overrides with another value" with scenarios {
  with_folder(three_environments, () => {
    for rest in ["20 --also dev", "20 --dry-run", "30"] {
      expect run_command("c set prod http.timeout {rest} --in base.toml")
        == refused(2, ["base.toml would be overridden, so prod would still get 10 from cloud.toml"])
    }

    expect read_file("c/base.toml") == commented_base
  })
}

test "--in edits a file that a higher layer overrides with the same value" with scenarios {
  with_folder(three_environments, () => {
    command = "c set prod http.timeout 10 --in base.toml"
    expect run_command(command)
      == refused(2, ["the edit would also change dev, so name each with --also"])
    expect run_command("{command} --also dev") == answered("""
      Edited base.toml:
        -3: timeout = 30
        +3: timeout = 10

      http.timeout changes in:
        dev: 30 from base.toml -> 10 from base.toml
      """)
    expect run_command(command)
      == answered("No edit is needed: http.timeout = 10 in prod already, set by cloud.toml.")
  })
}

test "--in says so if its edit changes no environment" with scenarios {
  sample = only_prod(edits_schema, [("base.toml", ""), ("app.toml", "hosts = []")])
  with_folder(sample, () => {
    expect run_command("c set prod hosts [] --in base.toml") == answered("""
      Edited base.toml:
        +1: hosts = []

      hosts changes in no environment.
        (arrays are replaced whole, so no items come from lower layers)
      """)
  })
}

test "--in needs room in its own file, and in no other" with scenarios {
  sample = only_prod(edits_schema, [("base.toml", ""), ("app.toml", "")])
  with_folder(sample, () => {
    (full, empty) = each(("base.toml", "app.toml"), ("app.toml", "base.toml"))
    write_file("c/{full}", "#".repeat(1_048_570))
    expect run_command("c set prod http.timeout 1 --in {full}")
      == refused(1, ["{full}: is the file to edit, but that may take it over the limits on size"])
    expect run_command("c set prod http.timeout 1 --in {empty}").exit_code == 0
    expect read_file("c/{empty}") == "http.timeout = 1\n"
  })
}
