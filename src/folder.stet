// Reads a folder of configuration. An environment is loaded whole or not at all, so a file with a
// problem is never skipped in favor of the layers below it.
import io
import system
import ./documents { Document, ParseError }
import ./layers { Environment, Layer }
import ./order { Order }
import ./schema { Shape }

// Each problem is a line that starts with its file's name.
pub data Broken { problems: List<Text> }

// `name` is what messages call the file.
pub data Source { name: Text, path: Path }

// Remembers the name under which each file was read, by its device and inode.
type Names = Map<(Int, Int), Text>

pub type Folder { path: Path, names: Names, pub readonly shape: Shape, pub readonly order: Order }

pub fn Folder.open(take path: Path, order_file: Source, schema_file: Source) -> Folder {
  var names: Names = Map()
  order_root = read_document(order_file, edit names).root
  files = order.read_order(order_root) catch e { fail broken(order_file.name, e.message) }
  schema_root = read_document(schema_file, edit names).root
  shape = schema.read_shape(schema_root) catch e { fail broken(schema_file.name, e.message) }
  Folder { path, names, shape, order: files }
}

pub spec fn has_all_layers(environment: Environment, files: [Text], shape: Shape) -> Bool {
  environment.layers.size == files.size and every at, layer in environment.layers {
    layer.file == files[at] and schema.fits(layer.document.root, shape)
  }
}

spec fn share_files(one: Environment, another: Environment) -> Bool {
  every ours in one.layers {
    every theirs in another.layers { ours.file != theirs.file or identical(ours, theirs) }
  }
}

// Loads the environments in `wanted`, or fails with the problems of all of their files.
pub fn Folder.load(self, wanted: Order) -> List<Environment> {
  // No layer is dropped or moved, and each one fits the schema.
  claim if succeeds {
    result.size == wanted.size and every at, entry in wanted.entry_list() {
      result[at].name == entry.key and has_all_layers(result[at], entry.value, @shape)
    }
  }

  // Environments that share a file see the same contents, so an edit to it means the same in each.
  claim if succeeds {
    every one in result {
      every another in result { share_files(one, another) }
    }
  }

  var files = Set<Text>()
  for _, list in wanted { files.extend(list) }

  var loaded = Map<Text, Frozen<Layer>>(), names = copy @names, problems = List<Text>()
  for file in files {
    // This makes the proof much quicker.
    invariant every name, layer in loaded {
      layer.file == name and schema.fits(layer.document.root, @shape)
    }

    layer = @read_layer(file, edit names) catch e {
      problems.append(e.problems)
      continue
    }

    loaded[file] = Frozen.of(layer)
  }

  if not problems.is_empty() { fail Broken { problems } }

  wanted.map((name, list) => Environment { name, layers: list.map(file => loaded[file]) })
}

fn Folder.read_layer(self, file: Str, edit names: Names) -> Layer {
  claim if succeeds {
    result.file == file and schema.fits(result.document.root, @shape)
  }

  path = @path.inside(file) else fail broken(file, "isn't a path inside the folder")
  document = read_document(Source { name: file, path }, edit names)
  mismatches = schema.mismatches(document.root, @shape)
  if not mismatches.is_empty() {
    fail Broken { problems: mismatches.map(mismatch => "{file}: {mismatch}") }
  }

  Layer { file, document }
}

fn read_document(source: Source, edit names: Names) -> Document {
  text = read_text(source, edit names) catch io.Error(e) {
    fail broken(source.name, match e.reason {
      :too_large => ParseError.too_many_bytes.message()
      else => "can't be read: {e.reason}"
    })
  }

  documents.parse(text) catch e { fail broken(source.name, e.message()) }
}

fn read_text(source: Source, edit names: Names) -> Text {
  stat = io.stat(source.path) else fail io.error(source.path, :missing)

  // A named pipe would keep the read waiting.
  if stat.kind != :file { fail io.error(source.path, :not_file) }

  // If a link gave a file two names, an edit under one would reach the other's environments unseen.
  identity = (stat.device, stat.inode)
  if names.get(identity) is some(other) {
    fail broken(source.name, "is the same file as {other}, and a file can have only one name here")
  }

  names[identity] = source.name
  io.read_text(source.path, max_bytes: documents.max_bytes)
}

fn broken(file: Str, message: Str) -> Broken { Broken { problems: ["{file}: {message}"] } }
