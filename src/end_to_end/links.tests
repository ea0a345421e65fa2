// A file may have only one name, and a symbolic link is never edited.
import file_details
import io
import server/scenarios { CommandResult, read_file, run_command, write_file }
import ../main { interrupt_everywhere, interrupt_until, refused, with_folder }
import ../parser { Parser }
import ./motd_parser { MotdParser, prod_and_dev }
import ./samples { Sample, base_and_prod }

test "the order or the schema in another role is called what it is" with scenarios {
  with_folder(base_and_prod, () => {
    expect run_command("c --schema c/order.toml check")
      == refused(1, ["c/order.toml: is the order, so it can't be the schema"])
    for role in ["schema", "order"] {
      write_file("c/order.toml", "prod = ['base.toml', '{role}.toml']")
      for command in [
        "check",
        "explain prod timeout",
        "--{role} c/{role}.toml set prod timeout 7",
      ] {
        expect run_command("c {command}")
          == refused(1, ["{role}.toml: is the {role}, so it can't be a layer"])
      }
    }
  })
}

test "files that are replaced by copies at any point in a run don't change its answer"
    with scenarios, Parser = MotdParser() {
  text = `motd = "string"`  // This does for the schema and for a layer.
  files = ["schema.toml", "app.toml", "dev.toml"]
  (one, another) = (each(files), each(files))
  if one == another { return }

  command =
    each("check", "explain prod", "explain dev", "suggest prod motd new", "set dev motd new")
  sample = Sample { ..prod_and_dev, schema: text, files: [("app.toml", text), ("dev.toml", text)] }
  var expected = CommandResult {}
  with_folder(sample, () => expected = run_command("c {command}"))
  expect expected.exit_code == 0

  interrupt_everywhere(
    sample,
    "c {command}",
    _ => {
      // One file's inode goes to the other, as when the disk uses it again.
      if read_file("c/dev.toml") == text {
        io.rename("c/{one}", "c/{another}")
        write_file("c/{one}", text)
      }
    },
    (result, _) => { expect result == expected },
  )
}

test "a layer that becomes a link during a run stops the edit, though its text is the same"
    with scenarios, Parser = MotdParser() {
  interrupt_until(
    Sample { ..prod_and_dev, files: [("app.toml", `motd = "old"`), ("dev.toml", `motd = "old"`)] },
    "c set prod motd new",
    _ => {
      io.remove("c/dev.toml")
      file_details.make_hard_link("c/app.toml", "c/dev.toml")
      io.list_names("c").any(name => name.starts_with("."))
    },
    (result, has_draft) => {
      expect result.exit_code == 1 and result.stderr.contains("is the same file as")
      has_draft
    },
  )
}

test "a file that becomes a symbolic link while its draft is written stays one"
    with scenarios, Parser = MotdParser() {
  interrupt_until(
    Sample { ..prod_and_dev, files: prod_and_dev.files + [("unlisted.toml", `motd = "old"`)] },
    "c set prod motd new",
    _ => {
      io.remove("c/app.toml")
      file_details.make_symlink_below(io.Folder.open_to_edit("c"), "app.toml", "unlisted.toml")
      io.list("c").any(entry => entry.name.starts_with(".") and entry.stat.size > 0)
    },
    (result, is_written) => {
      expect result.exit_code == 1 and io.stat_no_follow("c/app.toml")?.kind == :link
      is_written
    },
  )
}
