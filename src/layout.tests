fn depth_in(text: Str, key: [Text] = ["a", "b", "c"]) -> Size {
  find(documents.parse(text), key).depth
}

test "the deepest header or braces on the way count, wherever they are in the file" {
  expect depth_in(
    each("[a]\n[a.b]", "[a.b]\r\n[a]\r\n", "[a]\nb = \{}", "a = \{x=1,b=\{y=1}}", "a.b = \{}")
  ) == 2
}

test "a table that's dotted, implied or off the way doesn't count" {
  expect depth_in(
    each("", "a.b.x = 1", "[a.b.x]", "[[a.b.x]]", "[x.a]", "[x]\na = \{}", "x = [\{ a = \{} }]")
  ) == 0
}

test "a name is the same in any spelling, and no other name is" {
  expect depth_in(each("\t[ 'a'\t. \"b\" ]#", `["\u0061"."\U00000062"]`, `"a" . 'b'={}`)) == 2
  expect depth_in(each(`["a.b"]`, `['\u0061']`, `[" a"]`, "[A]", "[ab]", `[""]`)) == 0
  expect depth_in(`[""."\b\t\n\f\r\"\\".'\']`, ["", "\u{8}\t\n\u{c}\r\"\\", "\\", "x"]) == 3
}

test "any name that's written can be found" (name: Text) {
  expect read_written_key(toml.written_key([name, name])) == [name, name]
}

fn read_written_key(written: Str) -> Key {
  var scanner = scan.new(written)
  read_key(edit scanner)
}

test "a comment, a string or an array is never a header, and doesn't hide one" {
  decoy = each(
    "# [a.b] '''",
    "x = \"\"\"\\\"\"\"\n[a.b]\n\"\"\"\"\"",
    "x = '''\n[a.b]\n\\''''",
    "x = ['\\', \"\\\\\", \"#\", '', \"\"\"\"\"\"]",
    "x = \"a.b = \{}\" # \"",
    "x = [ # ]\n['a'],\n[\"a\"]\n]",
    "x = 2027-01-06 05:00:00 # ,",
  )
  expect depth_in(decoy) == 0
  expect depth_in("{decoy}\n[a]") == 1
}

test "only LF and CRLF end a line, and they do in a string or an array too" {
  end = each("\n", "\r\n")
  lines = ["# \u{85}\u{2028}", "x = [", `"""\`, `""",`, "]", "[[a]]", "", "[ab]", "\t[a.b]"]
  expect find(documents.parse(lines.join(end)), ["a"]).sections == [
    Header { key: ["a"], is_item: true, line: 6 },
    Header { key: ["a", "b"], is_item: false, line: 9 },
  ]
}
