import ./documents
import ./layers { Environment, Layer }
import ./problems { Problems }
import ./schema { Shape }

// Makes an environment from each file's name and text, lowest first.
pub fn environment_of(name: Str, files: [(Str, Str)]) -> Environment {
  Environment {
    name,
    layers: files.map(((file, text)) => {
      Frozen.of(Layer { file, document: documents.parse(text) })
    }),
  }
}

// The message has a line for each problem.
pub data InvalidSchema { message: Text }

pub fn shape_of(text: Str) -> Shape {
  var found = Problems()
  schema.read_shape(documents.parse(text).root, edit found)
    else fail InvalidSchema { message: found.lines().join("\n") }
}
