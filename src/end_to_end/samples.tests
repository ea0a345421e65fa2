// The folders that more than one subject's tests start from.

// What a test's folder holds. Each of `files` is a name and its text.
pub data Sample { order: Text, schema: Text, files: List<(Text, Text)> }

// A folder whose one environment, prod, has these layers, lowest first.
pub fn only_prod(schema: Str, take files: List<(Text, Text)>) -> Sample {
  Sample { order: "prod = [{files.map(((file, _)) => "'{file}'").join(", ")}]", schema, files }
}

pub const web_service = Sample {
  order: """
    production = ["defaults.toml", "cloud.toml", "production.toml"]
    staging = ["defaults.toml", "cloud.toml"]
    dev = ["defaults.toml", "dev.toml"]
    """,
  schema: """
    hosts = ["string"]
    log.level = "string"
    http.timeout = "integer"
    http.retry.limit = "integer"
    http.retry.jitter = "float"
    """,
  files: [
    ("defaults.toml", "hosts = ['a', 'b']\n[http]\ntimeout = 30\nretry.limit = 3\n"),
    ("cloud.toml", "http.timeout = 10\n"),
    ("production.toml", "hosts = ['c']\nhttp = \{ timeout = 5 }\n"),
    ("dev.toml", "log.level = 'debug'\n"),
  ],
}

pub const edits_schema = """
  hosts = ["string"]
  servers = [\{ port = "integer", tls.on = "boolean" }]
  [http]
  timeout = "integer"
  retry.limit = "integer"
  retry.wait = "float"
  """

pub fn tuned(timeout: Str) -> Sample {
  Sample {
    order: "prod = ['base.toml', 'cloud.toml', 'prod.toml']\nstaging = ['base.toml', 'cloud.toml']",
    schema: edits_schema,
    files: [
      ("base.toml", "[http]\ntimeout = 30\n"),
      ("cloud.toml", "http.timeout = 10\n"),
      ("prod.toml", tuned_prod(timeout)),
    ],
  }
}

pub fn tuned_prod(timeout: Str) -> Text {
  "# Was: timeout = 0x10\n[http]\n  \"timeout\"  =  {timeout}  # seconds\nretry.limit = 16\n"
}

pub const shared_braces = Sample {
  order: """
    canary = ["base.toml", "app.toml"]
    bare = ["app.toml"]
    prod = ["base.toml", "app.toml"]
    dev = ["base.toml", "app.toml", "dev.toml"]
    """,
  schema: edits_schema,
  files: [
    ("base.toml", "[http.retry]\nlimit = 3\n"),
    ("app.toml", "http = \{ timeout = 5 , retry.limit = 9 }  # tuned\n"),
    ("dev.toml", "http.retry.limit = 0\n"),
  ],
}

pub const two_layers = Sample {
  order: "prod = ['base.toml', 'app.toml']\nstaging = ['base.toml']",
  schema: edits_schema,
  files: [("base.toml", "http.timeout = 30\n"), ("app.toml", "http.timeout = 5\n")],
}

pub const base_and_prod = Sample {
  order: "prod = ['base.toml', 'prod.toml']\n",
  schema: "timeout = 'integer'\n",
  files: [("base.toml", "timeout = 30\n"), ("prod.toml", "timeout = 5\n")],
}

pub const five_to_seven = """
  Edited prod.toml:
    -1: timeout = 5
    +1: timeout = 7

  timeout changes in:
    prod: 5 from prod.toml -> 7 from prod.toml
  """
