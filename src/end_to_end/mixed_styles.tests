// Each command on a folder whose files write their tables and values in many styles.
import io
import server/scenarios { read_file, run_command, write_file }
import ../main { answered, refused, with_folder }
import ./samples { Sample, only_prod }

const mixed = Sample {
  order: """
    prod = ["base.toml", "cloud.toml", "prod.toml"]
    staging = ["base.toml", "cloud.toml"]
    dev = ["base.toml", "dev.toml"]
    """,
  schema: """
    hosts = ["string"]
    start = "datetime"
    [http]
    timeout = "integer"
    ratio = "float"
    [labels]
    "*" = "string"
    """,
  files: [
    ("base.toml", "hosts = [\"a\", \"b\"]\n[http]\ntimeout = 0x1e\n[labels]\nteam = \"web\"\n"),
    ("cloud.toml", "http.timeout = 1_0\nlabels = \{ 'eu.zone' = 'b' }\n"),
    ("prod.toml", "hosts = []\nstart = 2027-01-07 05:00:00Z\nhttp = \{ timeout = 5 }  # tuned\n"),
    ("dev.toml", "http.ratio = -1e3\n"),
  ],
}

// Maps each file in the folder to its text.
fn all_files() -> Map<Text, Text?> {
  Map.of(io.list_names("c"), name => (name, read_file("c/{name}")))
}

test "explain shows every value in its one spelling" with scenarios {
  with_folder(mixed, () => {
    expect run_command("c explain prod") == answered("""
      Layers of prod, lowest first: base.toml, cloud.toml, prod.toml

      hosts = []
        set by     prod.toml
        overrides  ["a", "b"] from base.toml
        rule       arrays are replaced whole, so no items come from lower layers
        to change  edit prod.toml, which no other environment uses

      http.timeout = 5
        set by     prod.toml
        overrides  10 from cloud.toml
        overrides  30 from base.toml
        to change  edit prod.toml, which no other environment uses

      labels."eu.zone" = "b"
        set by     cloud.toml
        to change  edit cloud.toml, which is shared with 1 other environment

      labels.team = "web"
        set by     base.toml
        to change  edit base.toml, which is shared with 2 other environments

      start = 2027-01-07T05:00:00+00:00
        set by     prod.toml
        to change  edit prod.toml, which no other environment uses
      """)
  })
}

test "a refusal and a dry run change no file, and an edit changes just its own" with scenarios {
  with_folder(mixed, () => {
    var files = all_files()
    expect run_command("c set prod http.timeout 20 --in cloud.toml --also staging")
      == refused(2, ["cloud.toml would be overridden, so prod would still get 5 from prod.toml"])
    expect run_command(`c set staging "labels.'eu.zone'" b --in base.toml --dry-run`)
      == answered("""
        Would edit base.toml:
          +5: "eu.zone" = "b"

        labels."eu.zone" changes in:
          dev: unset -> "b" from base.toml
        """)
    expect all_files() == files

    expect run_command("c unset prod http.timeout") == answered("""
      Edited prod.toml:
        -3: http = \{ timeout = 5 }  # tuned
        +3: http = \{}  # tuned

      http.timeout changes in:
        prod: 5 from prod.toml -> 10 from cloud.toml
      """)
    files["prod.toml"] = "hosts = []\nstart = 2027-01-07 05:00:00Z\nhttp = \{}  # tuned\n"
    expect all_files() == files
  })
}

test "an integer for a float in another environment stops unset, but not explain" with scenarios {
  with_folder(mixed, () => {
    write_file("c/dev.toml", "http.ratio = 1\n")
    files = all_files()
    expect run_command("c explain staging http.ratio") == answered("""
      Layers of staging, lowest first: base.toml, cloud.toml

      No layer sets http.ratio.
      """)
    expect run_command("c unset prod start")
      == refused(1, ["dev.toml: http.ratio should be a float, but is an integer"])
    expect all_files() == files
  })
}

test "suggest takes -inf after --, and an order and a schema from elsewhere" with scenarios {
  with_folder(mixed, () => {
    order = """
      eu = ["cloud.toml"]
      qa = ["dev.toml", "cloud.toml"]
      staging = ["base.toml", "cloud.toml"]
      """
    write_file("meta/envs.toml", order)
    io.rename("c/schema.toml", "meta/types.toml")
    io.remove("c/order.toml")
    write_file("c/dev.toml", "http.ratio = -inf\n")
    options = "--order meta/envs.toml --schema meta/types.toml"
    expect run_command("c {options} suggest eu http.ratio -- -inf") == answered("""
      To get http.ratio = -inf in eu, edit cloud.toml:
        at the top of the file, add http.ratio = -inf

      The value also changes in:
        staging (now unset)
      The value stays the same, but will come from cloud.toml, in:
        qa (now -inf from dev.toml)
      """)
  })
}

test "--in changes an array that a higher layer hides with the new value" with scenarios {
  sample =
    only_prod(mixed.schema, [("base.toml", "hosts = [\"a\"]\n"), ("prod.toml", "hosts = []\n")])
  with_folder(sample, () => {
    var files = all_files()
    expect run_command("c set prod hosts [] --in base.toml") == answered("""
      Edited base.toml:
        -1: hosts = ["a"]
        +1: hosts = []

      hosts changes in no environment.
        (arrays are replaced whole, so no items come from lower layers)
      """)
    files["base.toml"] = "hosts = []\n"
    expect all_files() == files
  })
}
