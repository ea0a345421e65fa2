import ./helpers { shape_of }

fn sample() -> Shape {
  shape_of(
    "a = 'integer'\nname = 'string'\nlabels.'*' = 'string'\nservers = [\{ port = 'integer' }]"
  )
}

test "a key is written as in TOML" {
  expect read_key("labels", sample()) == ["labels"]
  expect read_key(each(`labels."a.b"`, `"labels" . 'a.b'`), sample()) == ["labels", "a.b"]
}

test "anything but one key of the schema is refused" {
  typed = each("", "a.", "a b", "a = 1 #", "a = 'x' #", "a = 1\nname", "#", "servers.port", "b")
  expect read_key(typed, sample()) fails BadQuestion { .. }
}

test "a key that isn't UTF-8 is refused" {
  typed = system.decode_file_name(concat(["labels.'", [0xff], "'"]))
  expect read_key(typed, sample()) fails BadQuestion { .. }
}

fn proposed(key: Str, value: Str) -> Text { read_proposal(key, value, sample()).value.written() }

test "a value is TOML, but a string needs no quotes" {
  expect proposed("a", "0x10") == "16"
  expect proposed("servers", "[\{port=80}]") == "[\{ port = 80 }]"
  expect proposed("name", each("10", `"10"`, "'10'")) == `"10"`
  expect proposed("name", "it's # 1\na = 2") == `"it's # 1\na = 2"`
  expect proposed("name", "") == `""`
}

test "a value of the wrong type is refused" {
  expect proposed("a", "1.5") fails BadQuestion {
    problems: ["a should be an integer, but is a float"],
  }

  expect proposed("servers", "[\{prot=80}]") fails BadQuestion {
    problems: ["servers[0].prot isn't in the schema"],
  }

  expect proposed("labels", "\{}") fails BadQuestion {
    problems: ["labels is a table, so name one of the settings in it"],
  }
}

test "all of a typed value's problems are shown" {
  expected = List.filled_by(150, at => "servers[{at}] should be a table, but is an integer")
  shown = proposed("servers", "[{"1,".repeat(150)}]") catch BadQuestion(bad) {
    bad.problems.join("\n")
  }

  expect shown == expected.join("\n")
}

test "anything but one value is refused" {
  expect proposed("a", each("", "five", "1\nname = 'x'", "1\n[labels]")) fails BadQuestion { .. }
  expect proposed("name", each("'open", system.decode_file_name([0xff]))) fails BadQuestion { .. }
}

test "a value is held to the limits where it would be, below its key" {
  name = "n".repeat(994)
  expect proposed("labels.{name}", "x") == `"x"`
  expect proposed("labels.{name}n", "x") fails BadQuestion {
    problems: ["the key has more than 1,000 bytes"],
  }

  shape = shape_of("'*'.'*' = [\{ '*' = 'integer' }]")
  expect read_proposal("a.{name}", "[\{ 12345 = 1 }]", shape).key == ["a", name]
  expect read_proposal("a.{name}", "[\{ 123456 = 1 }]", shape) fails BadQuestion {
    problems: ["the value has a key of more than 1,000 bytes"],
  }

  deep = shape_of("'*' = {"[".repeat(31)}'integer'{"]".repeat(31)}")
  expect read_proposal("a", "{"[".repeat(31)}1{"]".repeat(31)}", deep).key == ["a"]
  expect read_proposal("a", "{"[".repeat(32)}1{"]".repeat(32)}", deep) fails BadQuestion {
    problems: ["the value is nested more than 32 levels deep"],
  }
}
