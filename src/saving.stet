// Takes turns with other runs, and saves an edit if nothing that it was judged by has changed.
import io
import system { Disk }
import ./drafts
import ./folder { Folder, all_share_files }
import ./inputs { Names }
import ./layers { Environment, Layer }
import ./owners
import ./problems { Broken, broken }
import ./snapshots { Snapshot, is_confirmed }

// Waits for other runs that edit this folder. A lock on just one file wouldn't do, since whom an
// edit reaches depends on the other layers.
pub fn lock(path: Path) -> io.Lock {
  // The slash keeps a missing folder from being made as a file, but no Path may end in "/./".
  as_folder: Path = if path.display().ends_with("/.") { path } else { "{path}/" }
  io.lock(as_folder) catch io.Error(e) { fail broken(e.path, "can't be locked: {e.reason}") }
}

pub fn refuse_link(config: Folder, file: Str) {
  stat = io.stat_no_follow(config.input_of(file).path) catch io.Error(e) {
    fail broken(file, "can't be read: {e.reason}")
  }

  if stat?.kind == :link {
    fail broken(file, "is the file to edit, but is a symbolic link")
  }
}

// Saves a layer's new text in one step, if the order, the schema and the layers of `environments`
// all still have the text that was read.
pub fn save(config: Folder, was: Layer, now: Frozen<Layer>, environments: [Environment]) {
  proved require all_share_files(environments)

  claim before io.File.add(_, saved) { saved == now.document.text.bytes }
  claim before Disk.publish(_, _, _) {
    is_confirmed(was.file, was.document.text)
      and every snapshot in config.order_and_schema {
        is_confirmed(snapshot.input.name, snapshot.text)
      }
      and every environment in environments {
        every layer in environment.layers {
          layer.file == was.file or is_confirmed(layer.file, layer.document.text)
        }
      }
  }

  claim if succeeds { Disk.publish returned :done }

  basis = basis_of_edit(config, environments, was)
  path = config.input_of(was.file).path
  drafts.save(path, now.document.text, draft => {
    refuse_link(config, was.file)
    if owners.is_shut_out(path, draft) {
      reason = "its owner can't be kept, and might no longer be able to read it"
      fail broken(was.file, "wasn't edited, since {reason}")
    }

    refuse_changes(basis, was.file)
  }) catch io.Error(e) {
    fail broken(was.file, match e.reason {
      :changed => "has changed since it was read, so it wasn't edited"
      :other => "may or may not have been edited, since the disk failed"
      else => "can't be written: {e.reason}"
    })
  }
}

spec fn has_snapshot(basis: [Snapshot], file: Str, text: Str) -> Bool {
  any snapshot in basis { snapshot.input.name == file and snapshot.text == text }
}

// Lists what an edit is based on. Its own file is last, since a change that's missed there is lost.
fn basis_of_edit(config: Folder, environments: [Environment], edited: Layer) -> List<Snapshot> {
  proved require all_share_files(environments)

  claim if succeeds {
    has_snapshot(result, edited.file, edited.document.text)
      and every snapshot in config.order_and_schema {
        has_snapshot(result, snapshot.input.name, snapshot.text)
      }
      and every environment in environments {
        every layer in environment.layers {
          layer.file == edited.file or has_snapshot(result, layer.file, layer.document.text)
        }
      }
  }

  var basis = copy config.order_and_schema
  by_file = layers_by_file(environments)
  for file, layer in by_file {
    invariant every snapshot in config.order_and_schema {
      has_snapshot(basis, snapshot.input.name, snapshot.text)
    }

    invariant every name, done in by_file {
      _rest.has(name) or name == edited.file or has_snapshot(basis, done.file, done.document.text)
    }

    if file != edited.file { basis.push(snapshot_of(config, layer.value)) }
  }

  basis + [snapshot_of(config, edited)]
}

fn layers_by_file(environments: [Environment]) -> Map<Text, Frozen<Layer>> {
  proved require all_share_files(environments)

  claim every environment in environments {
    every layer in environment.layers { identical(result.get(layer.file), layer) }
  }

  Map.of(environments.flat_map(environment => environment.layers), layer => (layer.file, layer))
}

fn snapshot_of(config: Folder, layer: Layer) -> Snapshot {
  Snapshot { input: config.input_of(layer.file), text: layer.document.text }
}

// Also refuses a file that has gained a second name, though its text may be the same.
fn refuse_changes(basis: [Snapshot], edited: Str) {
  claim if succeeds {
    every snapshot in basis { is_confirmed(snapshot.input.name, snapshot.text) }
  }

  var names = Names(), problems = List<Text>()
  for snapshot in basis {
    file = snapshot.input.name
    is_current = snapshot.is_current(edit names) catch e {
      problems.append(e.problems)
      continue
    }

    if not is_current {
      subject = if file == edited { "it" } else { edited }
      problems.push("{file}: has changed since it was read, so {subject} wasn't edited")
    }
  }

  if not problems.is_empty() { fail Broken { problems } }
}
