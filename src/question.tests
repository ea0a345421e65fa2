fn shape_of(source: Str) -> Shape { schema.read_shape(documents.parse(source).root) }

fn sample() -> Shape {
  shape_of(
    "a = 'integer'\nname = 'string'\nlabels.'*' = 'string'\nservers = [\{ port = 'integer' }]"
  )
}

test "a key is written as in TOML" {
  expect read_key("labels", sample()) == ["labels"]
  expect read_key(each(`labels."a.b"`, `"labels" . 'a.b'`), sample()) == ["labels", "a.b"]
}

test "anything but one key of the schema is refused" {
  typed = each("", "a.", "a b", "a = 1 #", "a = 'x' #", "a = 1\nname", "#", "servers.port", "b")
  expect read_key(typed, sample()) fails BadQuestion { .. }
}

test "a key that isn't UTF-8 is refused" {
  typed = system.decode_file_name(concat(["labels.'", [0xff], "'"]))
  expect read_key(typed, sample()) fails BadQuestion { .. }
}
