// Reads a folder of configuration, and saves edits. An environment is loaded whole or not at all,
// so a file with a problem is never skipped in favor of the layers below it.
import io
import system { Disk }
import ./documents { Document, Parsed }
import ./drafts
import ./inputs { Input, Names }
import ./layers { Environment, Layer }
import ./order { Order }
import ./owners
import ./problems { Broken, Problems, broken, broken_by }
import ./schema { Shape }
import ./snapshots { Snapshot, is_confirmed }

pub type Folder {
  path: Path,
  names: Names,
  order_and_schema: List<Snapshot>,
  pub readonly shape: Shape,
  pub readonly order: Order,
}

pub fn Folder.open(take path: Path, order_file: Input, schema_file: Input) -> Folder {
  var names = Names(), found = Problems()
  listing = snapshots.of(order_file, edit names)
  files =
    order.read_order(parse(listing).root, edit found) else fail broken_by(order_file.name, found)

  types = snapshots.of(schema_file, edit names)
  shape =
    schema.read_shape(parse(types).root, edit found) else fail broken_by(schema_file.name, found)

  Folder { path, names, order_and_schema: [listing, types], shape, order: files }
}

pub spec fn has_all_layers(environment: Environment, files: [Text], shape: Shape) -> Bool {
  environment.layers.size == files.size and every at, layer in environment.layers {
    layer.file == files[at] and schema.fits(layer.document.root, shape)
  }
}

spec fn share_files(one: Environment, another: Environment) -> Bool {
  every ours in one.layers {
    every theirs in another.layers { ours.file != theirs.file or identical(ours, theirs) }
  }
}

pub spec fn all_share_files(environments: [Environment]) -> Bool {
  every one in environments {
    every another in environments { share_files(one, another) }
  }
}

// Loads the environments in `wanted`, or fails with the problems of all of their files.
pub fn Folder.load(self, wanted: Order) -> List<Environment> {
  // No layer is dropped or moved, and each one fits the schema.
  claim if succeeds {
    result.size == wanted.size and every at, entry in wanted.entry_list() {
      result[at].name == entry.key and has_all_layers(result[at], entry.value, @shape)
    }
  }

  // Environments that share a file see the same contents, so an edit to it means the same in each.
  claim if succeeds { all_share_files(result) }

  loaded = @read_layers(files_in(wanted).keys())
  wanted.map((name, list) => Environment { name, layers: list.map(file => loaded[file]) })
}

fn files_in(environments: Order) -> Set<Text> {
  var files = Set<Text>()
  for _, list in environments { files.extend(list) }
  files
}

// Fails if the rest of the order has another name for one of `files`, which `load` only notices if
// it reads both. This reads none. Returns a warning for each name that it couldn't follow.
pub fn Folder.refuse_other_names(self, files: [Text]) -> List<Text> {
  ours = Set.of(files)
  others = files_in(@order).filter(file => not ours.has(file))
  inputs.refuse_second_names(
    files.map(file => @input_of(file)),
    others.map(file => @input_of(file)),
  )
}

// Waits for other runs that edit this folder. A lock on just one file wouldn't do, since whom an
// edit reaches depends on the other layers.
pub fn lock(path: Path) -> io.Lock {
  // The slash keeps a missing folder from being made as a file, but no Path may end in "/./".
  folder: Path = if path.display().ends_with("/.") { path } else { "{path}/" }
  io.lock(folder) catch io.Error(e) { fail broken(e.path, "can't be locked: {e.reason}") }
}

pub fn Folder.refuse_link(self, file: Str) {
  stat = io.stat_no_follow(@path_of(file)) catch io.Error(e) {
    fail broken(file, "can't be read: {e.reason}")
  }

  if stat?.kind == :link {
    fail broken(file, "is the file to edit, but is a symbolic link")
  }
}

// Saves a layer's new text in one step, if the order, the schema and the layers of `environments`
// all still have the text that was read.
pub fn Folder.replace(self, was: Layer, now: Frozen<Layer>, environments: [Environment]) {
  proved require all_share_files(environments)

  claim before io.File.add(_, saved) { saved == now.document.text.bytes }
  claim before Disk.publish(_, _, _) {
    is_confirmed(was.file, was.document.text)
      and every snapshot in @order_and_schema { is_confirmed(snapshot.input.name, snapshot.text) }
      and every environment in environments {
        every layer in environment.layers {
          layer.file == was.file or is_confirmed(layer.file, layer.document.text)
        }
      }
  }

  claim if succeeds { Disk.publish returned :done }

  basis = @basis_of_edit(environments, was)
  path = @path_of(was.file)
  drafts.save(path, now.document.text, draft => {
    @refuse_link(was.file)
    if owners.is_shut_out(path, draft) {
      reason = "its owner can't be kept, and might no longer be able to read it"
      fail broken(was.file, "wasn't edited, since {reason}")
    }

    refuse_changes(basis, was.file)
  }) catch io.Error(e) {
    fail broken(was.file, match e.reason {
      :changed => "has changed since it was read, so it wasn't edited"
      :other => "may or may not have been edited, since the disk failed"
      else => "can't be written: {e.reason}"
    })
  }
}

spec fn has_snapshot(basis: [Snapshot], file: Str, text: Str) -> Bool {
  any snapshot in basis { snapshot.input.name == file and snapshot.text == text }
}

// Lists what an edit is based on. Its own file is last, since a change that's missed there is lost.
fn Folder.basis_of_edit(self, environments: [Environment], edited: Layer) -> List<Snapshot> {
  proved require all_share_files(environments)

  claim if succeeds {
    has_snapshot(result, edited.file, edited.document.text)
      and every snapshot in @order_and_schema {
        has_snapshot(result, snapshot.input.name, snapshot.text)
      }
      and every environment in environments {
        every layer in environment.layers {
          layer.file == edited.file or has_snapshot(result, layer.file, layer.document.text)
        }
      }
  }

  var basis = copy @order_and_schema
  by_file = layers_by_file(environments)
  for file, layer in by_file {
    invariant every snapshot in @order_and_schema {
      has_snapshot(basis, snapshot.input.name, snapshot.text)
    }

    invariant every name, done in by_file {
      _rest.has(name) or name == edited.file or has_snapshot(basis, done.file, done.document.text)
    }

    if file != edited.file { basis.push(@snapshot_of(layer.value)) }
  }

  basis + [@snapshot_of(edited)]
}

fn layers_by_file(environments: [Environment]) -> Map<Text, Frozen<Layer>> {
  proved require all_share_files(environments)

  claim every environment in environments {
    every layer in environment.layers { identical(result.get(layer.file), layer) }
  }

  Map.of(environments.flat_map(environment => environment.layers), layer => (layer.file, layer))
}

fn Folder.snapshot_of(self, layer: Layer) -> Snapshot {
  Snapshot { input: @input_of(layer.file), text: layer.document.text }
}

// Also refuses a file that has gained a second name, though its text may be the same.
fn refuse_changes(basis: [Snapshot], edited: Str) {
  claim if succeeds {
    every snapshot in basis { is_confirmed(snapshot.input.name, snapshot.text) }
  }

  var names = Names(), problems = List<Text>()
  for snapshot in basis {
    file = snapshot.input.name
    is_current = snapshot.is_current(edit names) catch e {
      problems.append(e.problems)
      continue
    }

    if not is_current {
      subject = if file == edited { "it" } else { edited }
      problems.push("{file}: has changed since it was read, so {subject} wasn't edited")
    }
  }

  if not problems.is_empty() { fail Broken { problems } }
}

fn Folder.path_of(self, file: Str) -> Path {
  @path.inside(file) else fail broken(file, "isn't a path inside the folder")
}

fn Folder.input_of(self, file: Str) -> Input {
  Input { name: file, path: @path_of(file), role: :layer }
}

// Every file is read before any is parsed, so that they're seen at nearly the same moment.
fn Folder.read_layers(self, files: [Text]) -> Map<Text, Frozen<Layer>> {
  claim if succeeds {
    every name, layer in result {
      layer.file == name and schema.fits(layer.document.root, @shape)
    }
  }

  var names = copy @names, readable = List<Text>(), texts = List<Text>()
  var problems = Map<Text, List<Text>>()
  for file in files {
    text = snapshots.of(@input_of(file), edit names).text catch e {
      problems[file] = e.problems
      continue
    }

    readable.push(file)
    texts.push(text)
  }

  var loaded = Map<Text, Frozen<Layer>>(), done: Size = 0
  while done < texts.size {
    for parsed in take documents.parse_batch(texts[done..]) {
      file = readable[done]
      done += 1
      layer = @check_layer(file, parsed) catch e {
        problems[file] = e.problems
        continue
      }

      loaded[file] = Frozen.of(layer)
    }
  }

  if not problems.is_empty() {
    fail Broken { problems: files.flat_map(file => problems.get(file) else []) }
  }

  loaded
}

fn Folder.check_layer(self, file: Str, take parsed: Parsed) -> Layer {
  claim if succeeds {
    result.file == file and schema.fits(result.document.root, @shape)
  }

  document = match take parsed {
    :ok(document) => document
    :failed(e) => fail broken(file, e.message())
  }

  var found = Problems()
  schema.check(document.root, @shape, edit found)
  if found.count > 0 { fail broken_by(file, found) }

  Layer { file, document }
}

fn parse(file: Snapshot) -> Document {
  documents.parse(file.text) catch e { fail broken(file.input.name, e.message()) }
}
