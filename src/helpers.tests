import ./documents
import ./layers { Environment, Layer }

// Makes an environment from each file's name and text, lowest first.
pub fn environment_of(name: Str, files: [(Str, Str)]) -> Environment {
  Environment {
    name,
    layers: files.map(((file, source)) => {
      Frozen.of(Layer { file, document: documents.parse(source) })
    }),
  }
}
