// Asks Python's tomllib to parse a document. parser.py answers the port.
import ./toml { Scalar }

// A document comes back as a flat list, so that nothing has to recurse before its depth is checked.
// An array or a table is followed by its values, in order.
pub type Node = scalar(Scalar) | array(Size) | table(List<Text>)

// `nodes` and `rejected` depend on the text alone. Whether the parser runs out of stack or memory
// can also depend on what else its process is doing.
pub type Answer = nodes(List<Node>) | rejected(Text) | out_of_stack | out_of_memory

// Each call has a process of its own, and its own limits on time and memory.
pub port Parser {
  parse(text: Str) readonly within 30s -> Answer
  parse_each(texts: [Str]) readonly within 30s -> List<Answer>
}
