// Asks Python's tomllib to parse a document. parser.py answers the port.
import ./toml { Scalar }

// A document comes back as a flat list, so that nothing has to recurse before its depth is checked.
// An array or a table is followed by its values, in order.
pub type Node = scalar(Scalar) | array(Size) | table(List<Text>)

pub data Rejected { message: Text }

pub port Parser {
  parse(source: Str) readonly within 30s -> ok(List<Node>) | failed(Rejected)
}
