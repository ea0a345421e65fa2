// Loads a folder of configuration. An environment is loaded whole or not at all, so a file with a
// problem is never skipped in favor of the layers below it.
import ./documents { Document, Parsed }
import ./inputs { Input, Names }
import ./layers { Environment, Layer }
import ./order { Order }
import ./problems { Broken, Problems, broken, broken_by }
import ./schema { Shape }
import ./snapshots { Snapshot }

pub type Folder {
  path: Path,
  names: Names,
  pub readonly order_and_schema: List<Snapshot>,
  pub readonly shape: Shape,
  pub readonly order: Order,
}

pub fn Folder.open(take path: Path, order_file: Input, schema_file: Input) -> Folder {
  var names = Names(), found = Problems()
  listing = snapshots.of(order_file, edit names)
  files =
    order.read_order(parse(listing).root, edit found) else fail broken_by(order_file.name, found)

  types = snapshots.of(schema_file, edit names)
  shape =
    schema.read_shape(parse(types).root, edit found) else fail broken_by(schema_file.name, found)

  Folder { path, names, order_and_schema: [listing, types], shape, order: files }
}

pub spec fn has_all_layers(environment: Environment, files: [Text], shape: Shape) -> Bool {
  environment.layers.size == files.size and every at, layer in environment.layers {
    layer.file == files[at] and schema.fits(layer.document.root, shape)
  }
}

// Says that `all` has each of the order's environments, in its place and with all of its layers.
pub spec fn is_whole_order(all: [Environment], listed: Order, shape: Shape) -> Bool {
  all.size == listed.size and every at, entry in listed.entry_list() {
    all[at].name == entry.key and has_all_layers(all[at], entry.value, shape)
  }
}

spec fn share_files(one: Environment, another: Environment) -> Bool {
  every ours in one.layers {
    every theirs in another.layers { ours.file != theirs.file or identical(ours, theirs) }
  }
}

pub spec fn all_share_files(environments: [Environment]) -> Bool {
  every one in environments {
    every another in environments { share_files(one, another) }
  }
}

// Loads the environments in `wanted`, or fails with the problems of all of their files.
pub fn Folder.load(self, wanted: Order) -> List<Environment> {
  // No layer is dropped or moved, and each one fits the schema.
  claim if succeeds { is_whole_order(result, wanted, @shape) }

  // Environments that share a file see the same contents, so an edit to it means the same in each.
  claim if succeeds { all_share_files(result) }

  loaded = @load_layers(files_in(wanted).keys())
  wanted.map((name, list) => Environment { name, layers: list.map(file => loaded[file]) })
}

fn files_in(environments: Order) -> Set<Text> {
  var files = Set<Text>()
  for _, list in environments { files.extend(list) }
  files
}

// Fails if the rest of the order has another name for one of `files`, which `load` only notices if
// it reads both. This reads none. Returns a warning for each name that it couldn't follow.
pub fn Folder.refuse_second_names(self, files: [Text]) -> List<Text> {
  ours = Set.of(files)
  others = files_in(@order).filter(file => not ours.has(file))
  inputs.refuse_second_names(
    files.map(file => @input_of(file)),
    others.map(file => @input_of(file)),
  )
}

pub fn Folder.input_of(self, file: Str) -> Input {
  path = @path.inside(file) else fail broken(file, "isn't a path inside the folder")
  Input { name: file, path, role: :layer }
}

// Every file is read before any is parsed, so that they're seen at nearly the same moment.
fn Folder.load_layers(self, files: [Text]) -> Map<Text, Frozen<Layer>> {
  claim if succeeds {
    every name, layer in result {
      layer.file == name and schema.fits(layer.document.root, @shape)
    }
  }

  var names = copy @names, problems = Map<Text, List<Text>>()
  readable = files.filter_map(file => {
    snapshots.of(@input_of(file), edit names) catch e {
      problems[file] = e.problems
      return none
    }
  })

  var loaded = Map<Text, Frozen<Layer>>()
  documents.parse_all(readable.map(snapshot => snapshot.text[..]), (at, parsed) => {
    file = readable[at].input.name
    layer = @check_layer(file, parsed) catch e {
      problems[file] = e.problems
      return
    }

    loaded[file] = Frozen.of(layer)
  })

  if not problems.is_empty() {
    fail Broken { problems: files.flat_map(file => problems.get(file) else []) }
  }

  loaded
}

fn Folder.check_layer(self, file: Str, take parsed: Parsed) -> Layer {
  claim if succeeds {
    result.file == file and schema.fits(result.document.root, @shape)
  }

  document = match take parsed {
    :ok(document) => document
    :failed(e) => fail broken(file, e.message())
  }

  var found = Problems()
  schema.check(document.root, @shape, edit found)
  if found.count > 0 { fail broken_by(file, found) }

  Layer { file, document }
}

fn parse(file: Snapshot) -> Document {
  documents.parse(file.text) catch e { fail broken(file.input.name, e.message()) }
}
