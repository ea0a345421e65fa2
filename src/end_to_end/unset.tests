// The edits and answers of `unset`.
import server/scenarios { read_file, remove_file, run_command }
import ../main { answered, refused, with_folder }
import ./samples { edits_schema, only_prod, shared_braces, tuned, web_service }

test "unset uncovers each overridden value in turn" with scenarios {
  with_folder(tuned("20"), () => {
    expect run_command("c unset prod http.timeout") == answered("""
      Edited prod.toml:
        -3:   "timeout"  =  20  # seconds

      http.timeout changes in:
        prod: 20 from prod.toml -> 10 from cloud.toml
      """)
    expect read_file("c/prod.toml") == "# Was: timeout = 0x10\n[http]\nretry.limit = 16\n"
    expect run_command("c unset prod http.timeout")
      == refused(2, ["the edit would also change staging, so name each with --also"])
    expect run_command("c unset prod http.timeout --also staging").stdout
      .ends_with("  prod, staging: 10 from cloud.toml -> 30 from base.toml\n")
    expect run_command("c unset prod http.timeout --also staging").stdout
      .ends_with("  prod, staging: 30 from base.toml -> unset\n")
    expect run_command("c unset prod http.timeout")
      == answered("No edit is needed: no layer sets http.timeout in prod.")
  })
}

test "a dry run needs no consent, and groups environments by both sources" with scenarios {
  with_folder(shared_braces, () => {
    text = read_file("c/app.toml")
    expect run_command("c unset prod http.retry.limit --dry-run") == answered("""
      Would edit app.toml:
        -1: http = \{ timeout = 5 , retry.limit = 9 }  # tuned
        +1: http = \{ timeout = 5 }  # tuned

      http.retry.limit changes in:
        canary, prod: 9 from app.toml -> 3 from base.toml
        bare: 9 from app.toml -> unset
      """)
    expect read_file("c/app.toml") == text
  })
}

test "unset edits a full file, and shows the rule for arrays" with scenarios {
  sample = only_prod(edits_schema, [("app.toml", "hosts = []\n".pad_end(1 << 20, '#'))])
  with_folder(sample, () => {
    expect run_command("c unset prod hosts") == answered("""
      Edited app.toml:
        -1: hosts = []

      hosts changes in:
        prod: [] from app.toml -> unset
        (arrays are replaced whole, so no items come from lower layers)
      """)
  })
}

test "unset refuses a table, an unknown name, or any broken environment" with scenarios {
  with_folder(web_service, () => {
    expect run_command("c unset dev http.retry")
      == refused(2, ["http.retry is a table, so name one of the settings in it"])
    expect run_command("c unset dev log.levle") == refused(2, ["log.levle isn't in the schema"])
    expect run_command("c unset dev http.retry.jitter --dry-run --also qa")
      == refused(2, ["there's no environment named qa, only production, staging, dev"])
    remove_file("c/production.toml")
    expect run_command("c unset dev log.level")
      == refused(1, ["production.toml: can't be read: no such file or folder"])
    expect read_file("c/dev.toml") == "log.level = 'debug'\n"
  })
}
