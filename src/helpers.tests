import ./documents
import ./layers { Environment, Layer }
import ./problems { Problems }
import ./schema { Shape }

// Makes an environment from each file's name and text, lowest first.
pub fn environment_of(name: Str, files: [(Str, Str)]) -> Environment {
  Environment {
    name,
    layers: files.map(((file, source)) => {
      Frozen.of(Layer { file, document: documents.parse(source) })
    }),
  }
}

// The message has a line for each problem.
pub data InvalidSchema { message: Text }

pub fn shape_of(source: Str) -> Shape {
  var found = Problems()
  schema.read_shape(documents.parse(source).root, edit found)
    else fail InvalidSchema { message: found.lines().join("\n") }
}
