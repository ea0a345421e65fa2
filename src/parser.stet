// Asks Python's tomllib to parse a document. parser.py answers the port.
import ./toml { Scalar }

// A document comes back as a flat list, so that nothing has to recurse before its depth is checked.
// An array or a table is followed by its values, in order.
pub type Node = scalar(Scalar) | array(Size) | table(List<Text>)

pub data Rejected { message: Text }

// A document is `undecided` if the parser ran out of stack or memory, as it might not have alone.
pub type Answer = nodes(List<Node>) | rejected(Rejected) | undecided

// Each call has a process of its own, and its own limits on time and memory.
pub port Parser {
  parse(text: Str) readonly within 30s -> ok(List<Node>) | failed(Rejected)
  parse_each(texts: [Str]) readonly within 30s -> List<Answer>
}
