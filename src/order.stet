// The order file lists each environment's layers, from lowest to highest:
//
//     production = ["defaults.toml", "cloud.toml", "production.toml"]
import ./problems { Problems }
import ./toml { Value }

// Maps each environment's name to its files.
pub type Order = Map<Text, List<Text>>

// Says that `files` is exactly the array's strings, in order. There's at least one, and none twice.
spec fn is_list_of(list: Value, files: [Text]) -> Bool {
  list is :array(items)
    and 0 < files.size == items.size
    and files.all_distinct(file => file)
    and every at, item in items {
      item is :scalar(scalar) and scalar.kind == :string and scalar.text == files[at]
    }
}

// Returns none if it found any problems.
pub fn read_order(root: Value, edit found: Problems) -> Order? {
  claim if result is none { found.count > old found.count } else { found.count == old found.count }

  // No environment or layer is dropped, added or moved.
  claim if result is some(order) {
    root is :table(entries)
      and order.keys() == entries.keys()
      and every name, list in entries { order.get(name) is some(files) and is_list_of(list, files) }
  }

  :table(entries) = root else panic("a document is a table")
  if entries.is_empty() {
    found.add("has no environments")
    return none
  }

  var order = Map<Text, List<Text>>(), is_sound = true
  for name, list in entries {
    if read_files(toml.written_name(name), list, edit found) is some(files) {
      order[name] = files
    } else {
      is_sound = false
    }
  }

  if is_sound { order } else { none }
}

fn read_files(environment: Str, list: Value, edit found: Problems) -> List<Text>? {
  claim if result is none { found.count > old found.count } else { found.count == old found.count }
  claim if result is some(files) { is_list_of(list, files) }

  not_a_list = "{environment} should be an array of one or more file names"
  :array(items) = list else {
    found.add(not_a_list)
    return none
  }

  if items.is_empty() { found.add(not_a_list) }

  var files = Set<Text>()
  for at, item in items {
    invariant if files.size == at {
      every done in 0..at {
        items[done] is :scalar(scalar)
          and scalar.kind == :string
          and scalar.text == files.keys()[done]
      }
    }

    :scalar(toml.Scalar { kind: :string, text: file }) = item else {
      found.add(not_a_list)
      continue
    }

    if not is_plain_path(file) {
      found.add("{environment} lists {item.written()}, which isn't a plain path inside the folder")
    } else if not files.add(file) {
      found.add("{environment} lists {file} twice")
    }
  }

  if 0 < files.size == items.size { files.keys() } else { none }
}

// Reports print a file's name as it is, so it can't have control characters.
fn is_plain_path(file: Str) -> Bool {
  file.split('/').all(name => name is not "" | "." | "..")
    and not file.char_list().any(char => char.is_unsafe_to_print())
}
