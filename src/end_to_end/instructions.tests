// Where `suggest` says to put a new setting, and which sections it says to remove.
import server/scenarios { run_command }
import ../main { answered, with_folder }
import ./samples { Sample, only_prod, web_service }

test "a new setting goes in the deepest table that has a header or braces" with scenarios {
  with_folder(web_service, () => {
    expect run_command("c suggest production http.retry.limit -1") == answered("""
      To get http.retry.limit = -1 in production, edit production.toml:
        in the table http, add retry.limit = -1

      No other environment is affected.

      The other layers:
        cloud.toml would work too, and change the value in staging
        defaults.toml would work too, and change the value in staging, dev
      """)
  })
}

const retry_schema = """
  motd = "string"
  [http]
  timeout = "integer"
  retry.limit = "integer"
  retry.timeout = "integer"
  retry.backoff.base = "float"
  """

// Asks for `setting` in an environment whose only layer has `text`, and checks the whole answer.
fn expect_instruction(text: Text, setting: (Str, Str), instruction: Str) {
  (key, value) = setting
  with_folder(only_prod(retry_schema, [("app.toml", text)]), () => {
    expect run_command("c suggest prod {key} {value}") == answered("""
      To get {key} = {value} in prod, edit app.toml:
        {instruction}

      No other environment is affected.
      """)
  })
}

test "a table that's only made by a dotted key isn't named" with scenarios {
  expect_instruction(
    each("[http]\nretry.limit = 3\n", "http = \{ timeout = 30, retry.limit = 3 }\n"),
    ("http.retry.timeout", "2"),
    "in the table http, add retry.timeout = 2",
  )
}

test "a table that's only implied by a longer header isn't named" with scenarios {
  expect_instruction(
    "[http.retry]\nlimit = 3\n",
    ("http.timeout", "5"),
    "at the top of the file, add http.timeout = 5",
  )
  expect_instruction(
    "[http.retry.backoff]\nbase = 1.5\n\n[http]\ntimeout = 30\n",
    ("http.retry.limit", "3"),
    "in the table http, add retry.limit = 3",
  )
}

test "a table is named for its own braces, or its header in any spelling" with scenarios {
  expect_instruction(
    "http.retry = \{ limit = 3 }\n",
    ("http.retry.backoff.base", "1.5"),
    "in the table http.retry, add backoff.base = 1.5",
  )
  expect_instruction(
    "[ \"http\" . retry ]  # retries\nbackoff.base = 1.5\n",
    ("http.retry.limit", "3"),
    "in the table http.retry, add limit = 3",
  )
}

test "text in a comment or a string isn't a header" with scenarios {
  expect_instruction(
    "# [http]\nmotd = \"\"\"\n[http]\n[http.retry]\n\"\"\"\nhttp.retry.limit = 3\n",
    ("http.retry.timeout", "2"),
    "at the top of the file, add http.retry.timeout = 2",
  )
}

test "a lower layer's header isn't named for the file to edit" with scenarios {
  sample = Sample {
    order: """
      prod = ["base.toml", "app.toml"]
      canary = ["base.toml", "app.toml"]
      dev = ["base.toml"]
      """,
    schema: retry_schema,
    files: [("base.toml", "[http]\ntimeout = 30\n"), ("app.toml", "http.retry.limit = 3\n")],
  }

  with_folder(sample, () => {
    expect run_command("c suggest prod http.timeout 5") == answered("""
      To get http.timeout = 5 in prod, edit app.toml:
        at the top of the file, add http.timeout = 5

      The value also changes in:
        canary (now 30 from base.toml)

      The other layers:
        base.toml would work too, and change the value in canary, dev
      """)
  })
}

const servers_schema = """
  motd = "string"
  servers = [\{ port = "integer", tls = \{ cert = "string" }, routes = [\{ path = "string" }] }]
  servers_old = [\{ port = "integer" }]
  [http]
  timeout = "integer"
  retry.limit = "integer"
  servers = [\{ port = "integer" }]
  """

const base_servers: (Text, Text) = ("base.toml", "[[servers]]\nport = 1\n")

test "an array's section is removed, and the new array is added" with scenarios {
  sample = only_prod(servers_schema, [
    base_servers,
    ("app.toml", "[http]\ntimeout = 3\n\n[[servers]]\nport = 2\n"),
  ])
  with_folder(sample, () => {
    expect run_command("c suggest prod servers []") == answered("""
      To get servers = [] in prod, edit app.toml:
        remove the section [[servers]] at line 4
        at the top of the file, add servers = []
        (arrays are replaced whole, so no items come from lower layers)

      No other environment is affected.

      The other layers:
        base.toml would be overridden by app.toml
      """)
  })
}

test "the sections inside an array's items are removed too, and no others" with scenarios {
  text = """
    [[servers]]
    port = 1
    [http]
    timeout = 3
    [servers.tls]
    cert = "a.pem"
    [[servers_old]]
    port = 7
    [[servers]]
    port = 2
    [[servers.routes]]
    path = "/"
    [[http.servers]]
    port = 8
    """
  sample = only_prod(servers_schema, [("app.toml", text)])
  with_folder(sample, () => {
    expect run_command("c suggest prod servers [\{port=9}]") == answered("""
      To get servers = [\{ port = 9 }] in prod, edit app.toml:
        remove the section [[servers]] at line 1
        remove the section [servers.tls] at line 5
        remove the section [[servers]] at line 9
        remove the section [[servers.routes]] at line 11
        at the top of the file, add servers = [\{ port = 9 }]
        (arrays are replaced whole, so no items come from lower layers)

      No other environment is affected.
      """)
  })
}

test "a section's header is named in one spelling, and CRLF is one line end" with scenarios {
  text = "# upstreams\r\n\r\n  [[ \"http\" . 'servers' ]]  # first\r\nport = 1\r\n"
    + "\r\n[http]\r\ntimeout = 3\r\n"
  sample = only_prod(servers_schema, [("app.toml", text)])
  with_folder(sample, () => {
    expect run_command("c suggest prod http.servers [\{port=1},\{port=2}]") == answered("""
      To get http.servers = [\{ port = 1 }, \{ port = 2 }] in prod, edit app.toml:
        remove the section [[http.servers]] at line 3
        in the table http, add servers = [\{ port = 1 }, \{ port = 2 }]
        (arrays are replaced whole, so no items come from lower layers)

      No other environment is affected.
      """)
  })
}

test "text in a comment or a string isn't a section, but its lines count" with scenarios {
  text = "# [[http.servers]]\nmotd = \"\"\"\n[http]\n[[http.servers]]\n\"\"\"\n"
    + "[http.retry]\nlimit = 3\n[[http.servers]]\nport = 1"
  order = "prod = ['app.toml']\ncanary = ['app.toml']"
  with_folder(Sample { order, schema: servers_schema, files: [("app.toml", text)] }, () => {
    expect run_command("c suggest prod http.servers []") == answered("""
      To get http.servers = [] in prod, edit app.toml:
        remove the section [[http.servers]] at line 8
        at the top of the file, add http.servers = []
        (arrays are replaced whole, so no items come from lower layers)

      The value also changes in:
        canary (now [\{ port = 1 }] from app.toml)
      """)
  })
}

test "an array that's written after an equals sign is changed there" with scenarios {
  text = "servers = [\{ port = 2 }]\n\n[[http.servers]]\nport = 8\n"
  sample = only_prod(servers_schema, [base_servers, ("app.toml", text)])
  with_folder(sample, () => {
    expect run_command("c suggest prod servers []") == answered("""
      To get servers = [] in prod, edit app.toml:
        change servers from [\{ port = 2 }] to []
        (arrays are replaced whole, so no items come from lower layers)

      No other environment is affected.

      The other layers:
        base.toml would be overridden by app.toml
      """)
  })
}
