// The answers of `explain`.
import server/scenarios { run_command, write_file }
import ../main { answered, refused, with_folder }
import ./samples { web_service }

const production_layers =
  "Layers of production, lowest first: defaults.toml, cloud.toml, production.toml"

test "explain shows the winner, and every value that it overrode" with scenarios {
  with_folder(web_service, () => {
    expect run_command("c explain production http.timeout") == answered("""
      {production_layers}

      http.timeout = 5
        set by     production.toml
        overrides  10 from cloud.toml
        overrides  30 from defaults.toml
        to change  edit production.toml, which no other environment uses
      """)
  })
}

test "explain shows the rule for arrays" with scenarios {
  with_folder(web_service, () => {
    expect run_command("c explain production hosts") == answered("""
      {production_layers}

      hosts = ["c"]
        set by     production.toml
        overrides  ["a", "b"] from defaults.toml
        rule       arrays are replaced whole, so no items come from lower layers
        to change  edit production.toml, which no other environment uses
      """)
  })
}

test "explain shows all of a table, or of an environment" with scenarios {
  with_folder(web_service, () => {
    write_file("c/defaults.toml", "[http]\ntimeout = 30\nretry.limit = 3")
    expect run_command(each("c explain staging http", "c explain staging")) == answered("""
      Layers of staging, lowest first: defaults.toml, cloud.toml

      http.retry.limit = 3
        set by     defaults.toml
        to change  edit defaults.toml, which is shared with 2 other environments

      http.timeout = 10
        set by     cloud.toml
        overrides  30 from defaults.toml
        to change  edit cloud.toml, which is shared with 1 other environment
      """)
  })
}

test "explain tells an unset key from a mistyped one" with scenarios {
  with_folder(web_service, () => {
    expect run_command("c explain production log.level")
      == answered("{production_layers}\n\nNo layer sets log.level.")
    expect run_command("c explain production log.levle")
      == refused(2, ["log.levle isn't in the schema"])
    expect run_command("c explain prod")
      == refused(2, ["there's no environment named prod, only production, staging, dev"])
  })
}
