// The files that a run reads, each of which may have only one name. If a link gave a file two, an
// edit under one would reach the other's environments unseen.
import io
import ./problems { Broken, broken }

pub table Role | title: Str {
  order        | "the order"
  schema       | "the schema"
  layer        | "a layer"
}

// `name` is what messages call the file.
pub data Input { name: Text, path: Path, role: Role }

// A file's device and inode, which are the same under all of its names. Once the file is removed
// or replaced, another may get them, so `is_one_file` has the last word.
type Identity = (Int, Int)

// Remembers the name under which each file was found.
pub type Names { by_identity: Map<Identity, Input> }

pub fn Names.new() -> Names { Names { by_identity: Map() } }

// Fails if the file, which has this `stat`, was found under another name before.
pub fn Names.add(edit self, input: Input, stat: io.Stat) {
  if @by_identity.get(identity(stat)) is some(first) and is_one_file(input.path, first.path) {
    fail second_name(input, first)
  }

  @by_identity[identity(stat)] = input
}

// Fails if any of `others` is a second name for one of `ours`, but not if two of `others` are one
// file. This reads none of them. Returns a warning for each name that it couldn't follow.
pub fn refuse_second_names(ours: [Input], others: [Input]) -> List<Text> {
  var found = Map<Identity, Input>(), problems = List<Text>(), warnings = List<Text>()
  for input in ours {
    {
      stat = io.stat(input.path) else continue
      found[identity(stat)] = input
    } catch io.Error(e) {
      warnings.push(cannot_tell(input, e))
    }
  }

  for input in others {
    {
      stat = io.stat(input.path) else continue
      if found.get(identity(stat)) is some(first) and is_one_file(first.path, input.path) {
        problems.append(second_name(input, first).problems)
      }
    } catch io.Error(e) {
      warnings.push(cannot_tell(input, e))
    }
  }

  if not problems.is_empty() { fail Broken { problems } }

  warnings
}

fn cannot_tell(input: Input, error: io.Error) -> Text {
  "{input.name}: can't tell if it's another name for one of these layers: {error.reason}"
}

fn identity(stat: io.Stat) -> Identity { (stat.device, stat.inode) }

// Keeps `one` open while it looks at `another`, so that its inode can't be given away meanwhile.
fn is_one_file(one: Path, another: Path) -> Bool {
  held = io.open(one) catch io.Error { reason: :missing, .. } { return false }
  io.stat(another) is some(stat) and stat.is_same_file(held.stat())
}

fn second_name(input: Input, first: Input) -> Broken {
  broken(
    input.name,
    if first.role == :layer {
      "is the same file as {first.name}, and a file can have only one name here"
    } else {
      "is {first.role.title}, so it can't be {input.role.title}"
    },
  )
}
