// The order file lists each environment's layers, from lowest to highest:
//
//     production = ["defaults.toml", "cloud.toml", "production.toml"]
import ./toml { Value }

// Maps each environment's name to its files.
pub type Order = Map<Text, List<Text>>

pub data InvalidOrder { message: Text }

// Says that `files` is exactly the array's strings, in order. There's at least one, and none twice.
spec fn is_list_of(list: Value, files: [Text]) -> Bool {
  list is :array(items)
    and 0 < files.size == items.size
    and files.all_distinct(file => file)
    and every at, item in items {
      item is :scalar(scalar) and scalar.kind == :string and scalar.text == files[at]
    }
}

pub fn read_order(root: Value) -> Order {
  // No environment or layer is dropped, added or moved.
  claim if succeeds {
    root is :table(entries) and result.keys() == entries.keys() and every name, list in entries {
      result.get(name) is some(files) and is_list_of(list, files)
    }
  }

  :table(entries) = root else panic("a document is a table")
  if entries.is_empty() { fail InvalidOrder { message: "has no environments" } }

  var order = Map<Text, List<Text>>()
  for name, list in entries { order[name] = read_files(toml.written_name(name), list) }
  order
}

fn read_files(environment: Str, list: Value) -> List<Text> {
  claim if succeeds { is_list_of(list, result) }

  not_a_list = InvalidOrder {
    message: "{environment} should be an array of one or more file names",
  }

  :array(items) = list else fail not_a_list
  if items.is_empty() { fail not_a_list }

  var files = Set<Text>()
  for at, item in items {
    invariant files.size == at and every done in 0..at {
      items[done] is :scalar(scalar)
        and scalar.kind == :string
        and scalar.text == files.keys()[done]
    }

    :scalar(toml.Scalar { kind: :string, text: file }) = item else fail not_a_list
    if not is_plain_path(file) {
      fail InvalidOrder {
        message: "{environment} lists {item.written()}, which isn't a plain path inside the folder",
      }
    }

    if files.has(file) {
      fail InvalidOrder { message: "{environment} lists {file} twice" }
    }

    _ = files.add(file)
  }

  files.keys()
}

// Reports print a file's name as it is, so it can't have control characters.
fn is_plain_path(file: Str) -> Bool {
  file.split('/').all(name => name is not "" | "." | "..")
    and not file.char_list().any(char => char.is_unsafe_to_print())
}
