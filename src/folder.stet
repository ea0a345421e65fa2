// Reads a folder of configuration, and saves edits. An environment is loaded whole or not at all,
// so a file with a problem is never skipped in favor of the layers below it.
import io
import system { Disk }
import ./documents { Document, ParseError, Parsed }
import ./drafts
import ./inputs { Input, Names }
import ./layers { Environment, Layer }
import ./order { Order }
import ./owners
import ./problems { Broken, Problems, broken, broken_by }
import ./schema { Shape }

// A file, and the text that it had when it was read.
data Reading { input: Input, text: Text }

pub type Folder {
  path: Path,
  names: Names,
  order_and_schema: List<Reading>,
  pub readonly shape: Shape,
  pub readonly order: Order,
}

pub fn Folder.open(take path: Path, order_file: Input, schema_file: Input) -> Folder {
  var names = Names(), found = Problems()
  listing = read_document(order_file, edit names)
  files = order.read_order(listing.root, edit found) else fail broken_by(order_file.name, found)
  types = read_document(schema_file, edit names)
  shape = schema.read_shape(types.root, edit found) else fail broken_by(schema_file.name, found)
  order_and_schema: List<Reading> = [
    Reading { input: order_file, text: listing.text },
    Reading { input: schema_file, text: types.text },
  ]

  Folder { path, names, order_and_schema, shape, order: files }
}

pub spec fn has_all_layers(environment: Environment, files: [Text], shape: Shape) -> Bool {
  environment.layers.size == files.size and every at, layer in environment.layers {
    layer.file == files[at] and schema.fits(layer.document.root, shape)
  }
}

spec fn share_files(one: Environment, another: Environment) -> Bool {
  every ours in one.layers {
    every theirs in another.layers { ours.file != theirs.file or identical(ours, theirs) }
  }
}

pub spec fn all_share_files(environments: [Environment]) -> Bool {
  every one in environments {
    every another in environments { share_files(one, another) }
  }
}

// Loads the environments in `wanted`, or fails with the problems of all of their files.
pub fn Folder.load(self, wanted: Order) -> List<Environment> {
  // No layer is dropped or moved, and each one fits the schema.
  claim if succeeds {
    result.size == wanted.size and every at, entry in wanted.entry_list() {
      result[at].name == entry.key and has_all_layers(result[at], entry.value, @shape)
    }
  }

  // Environments that share a file see the same contents, so an edit to it means the same in each.
  claim if succeeds { all_share_files(result) }

  loaded = @read_layers(files_in(wanted).keys())
  wanted.map((name, list) => Environment { name, layers: list.map(file => loaded[file]) })
}

fn files_in(environments: Order) -> Set<Text> {
  var files = Set<Text>()
  for _, list in environments { files.extend(list) }
  files
}

// Fails if the rest of the order has another name for one of `files`, which `load` only notices if
// it reads both. This reads none. Returns a warning for each name that it couldn't follow.
pub fn Folder.refuse_other_names(self, files: [Text]) -> List<Text> {
  ours = Set.of(files)
  others = files_in(@order).filter(file => not ours.has(file))
  inputs.refuse_second_names(
    files.map(file => @input_of(file)),
    others.map(file => @input_of(file)),
  )
}

// Waits for other runs that edit this folder. A lock on just one file wouldn't do, since whom an
// edit reaches depends on the other layers.
pub fn lock(path: Path) -> io.Lock {
  // The slash keeps a missing folder from being made as a file, but no Path may end in "/./".
  folder: Path = if path.display().ends_with("/.") { path } else { "{path}/" }
  io.lock(folder) catch io.Error(e) { fail broken(e.path, "can't be locked: {e.reason}") }
}

pub fn Folder.refuse_link(self, file: Str) {
  stat = io.stat_no_follow(@path_of(file)) catch io.Error(e) {
    fail broken(file, "can't be read: {e.reason}")
  }

  if stat?.kind == :link {
    fail broken(file, "is the file to edit, but is a symbolic link")
  }
}

spec fn is_confirmed(file: Str, text: Str) -> Bool {
  any read_text(input, _) returned found { input.name == file and found == text }
}

// Saves a layer's new text in one step, if the order, the schema and the layers of `environments`
// all still have the text that was read.
pub fn Folder.replace(self, was: Layer, now: Frozen<Layer>, environments: [Environment]) {
  proved require all_share_files(environments)

  claim before io.File.add(_, saved) { saved == now.document.text.bytes }
  claim before Disk.publish(_, _, _) {
    is_confirmed(was.file, was.document.text)
      and every reading in @order_and_schema { is_confirmed(reading.input.name, reading.text) }
      and every environment in environments {
        every layer in environment.layers {
          layer.file == was.file or is_confirmed(layer.file, layer.document.text)
        }
      }
  }

  claim if succeeds { Disk.publish returned :done }

  readings = @readings(environments, was)
  path = @path_of(was.file)
  drafts.save(path, now.document.text, draft => {
    @refuse_link(was.file)
    if owners.is_shut_out(path, draft) {
      reason = "its owner can't be kept, and might no longer be able to read it"
      fail broken(was.file, "wasn't edited, since {reason}")
    }

    refuse_changes(readings, was.file)
  }) catch io.Error(e) {
    fail broken(was.file, match e.reason {
      :changed => "has changed since it was read, so it wasn't edited"
      :other => "may or may not have been edited, since the disk failed"
      else => "can't be written: {e.reason}"
    })
  }
}

spec fn has_reading(readings: [Reading], file: Str, text: Str) -> Bool {
  any reading in readings { reading.input.name == file and reading.text == text }
}

// Lists what an edit is based on. Its own file is last, since a change that's missed there is lost.
fn Folder.readings(self, environments: [Environment], edited: Layer) -> List<Reading> {
  proved require all_share_files(environments)

  claim if succeeds {
    has_reading(result, edited.file, edited.document.text)
      and every reading in @order_and_schema {
        has_reading(result, reading.input.name, reading.text)
      }
      and every environment in environments {
        every layer in environment.layers {
          layer.file == edited.file or has_reading(result, layer.file, layer.document.text)
        }
      }
  }

  var readings = copy @order_and_schema
  by_file = layers_by_file(environments)
  for file, layer in by_file {
    invariant every reading in @order_and_schema {
      has_reading(readings, reading.input.name, reading.text)
    }

    invariant every name, done in by_file {
      _rest.has(name) or name == edited.file or has_reading(readings, done.file, done.document.text)
    }

    if file != edited.file { readings.push(@reading_of(layer.value)) }
  }

  readings + [@reading_of(edited)]
}

fn layers_by_file(environments: [Environment]) -> Map<Text, Frozen<Layer>> {
  proved require all_share_files(environments)

  claim every environment in environments {
    every layer in environment.layers { identical(result.get(layer.file), layer) }
  }

  Map.of(environments.flat_map(environment => environment.layers), layer => (layer.file, layer))
}

fn Folder.reading_of(self, layer: Layer) -> Reading {
  Reading { input: @input_of(layer.file), text: layer.document.text }
}

// Also refuses a file that has gained a second name, though its text may be the same.
fn refuse_changes(readings: [Reading], edited: Str) {
  claim if succeeds {
    every reading in readings { is_confirmed(reading.input.name, reading.text) }
  }

  var names = Names(), problems = List<Text>()
  for reading in readings {
    refuse_change(reading, edited, edit names) catch e { problems.append(e.problems) }
  }

  if not problems.is_empty() { fail Broken { problems } }
}

fn refuse_change(reading: Reading, edited: Str, edit names: Names) {
  file = reading.input.name
  text: Text? = read_text(reading.input, edit names) catch io.Error(e) {
    if e.reason is not :missing | :not_file | :too_large | :not_utf8 | :changed {
      fail broken(file, "can't be read: {e.reason}")
    }

    none
  }

  if text != reading.text {
    subject = if file == edited { "it" } else { edited }
    fail broken(file, "has changed since it was read, so {subject} wasn't edited")
  }
}

fn Folder.path_of(self, file: Str) -> Path {
  @path.inside(file) else fail broken(file, "isn't a path inside the folder")
}

fn Folder.input_of(self, file: Str) -> Input {
  Input { name: file, path: @path_of(file), role: :layer }
}

// Every file is read before any is parsed, so that they're seen at nearly the same moment.
fn Folder.read_layers(self, files: [Text]) -> Map<Text, Frozen<Layer>> {
  claim if succeeds {
    every name, layer in result {
      layer.file == name and schema.fits(layer.document.root, @shape)
    }
  }

  var names = copy @names, readable = List<Text>(), texts = List<Text>()
  var problems = Map<Text, List<Text>>()
  for file in files {
    text = read_input(@input_of(file), edit names) catch e {
      problems[file] = e.problems
      continue
    }

    readable.push(file)
    texts.push(text)
  }

  var loaded = Map<Text, Frozen<Layer>>(), done: Size = 0
  while done < texts.size {
    for parsed in take documents.parse_batch(texts[done..]) {
      file = readable[done]
      done += 1
      layer = @check_layer(file, parsed) catch e {
        problems[file] = e.problems
        continue
      }

      loaded[file] = Frozen.of(layer)
    }
  }

  if not problems.is_empty() {
    fail Broken { problems: files.flat_map(file => problems.get(file) else []) }
  }

  loaded
}

fn Folder.check_layer(self, file: Str, take parsed: Parsed) -> Layer {
  claim if succeeds {
    result.file == file and schema.fits(result.document.root, @shape)
  }

  document = match take parsed {
    :ok(document) => document
    :failed(e) => fail broken(file, e.message())
  }

  var found = Problems()
  schema.check(document.root, @shape, edit found)
  if found.count > 0 { fail broken_by(file, found) }

  Layer { file, document }
}

fn read_document(input: Input, edit names: Names) -> Document {
  text = read_input(input, edit names)
  documents.parse(text) catch e { fail broken(input.name, e.message()) }
}

fn read_input(input: Input, edit names: Names) -> Text {
  read_text(input, edit names) catch io.Error(e) {
    fail broken(input.name, match e.reason {
      :too_large => ParseError.too_many_bytes.message()
      else => "can't be read: {e.reason}"
    })
  }
}

fn read_text(input: Input, edit names: Names) -> Text {
  stat = io.stat(input.path) else fail io.error(input.path, :missing)

  // A named pipe would keep the read waiting.
  if stat.kind != :file { fail io.error(input.path, :not_file) }

  names.add(input, stat)
  io.read_text(input.path, max_bytes: documents.max_bytes)
}
