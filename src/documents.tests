import random
import ./toml { Scalar }

fn reworded(value: Str) -> Text {
  (parse("x = {value}").root.at(["x"]) else panic("x was set")).written()
}

test "each kind of value comes back in one spelling" {
  expect reworded(`[0x10, +1_000, 1e3, -0.0, +nan, -inf, true, 'a\b', "\u00e9"]`)
    == `[16, 1000, 1000.0, -0.0, nan, -inf, true, "a\\b", "é"]`
  expect reworded("[2027-01-06 05:00:00Z, 2027-01-06T05:00:00, 0001-01-06, 05:00:00.5]")
    == "[2027-01-06T05:00:00+00:00, 2027-01-06T05:00:00, 0001-01-06, 05:00:00.500000]"
}

test "headers, dotted keys and inline tables mean the same" {
  text = each("[a.b]\nc = 1\nd = 2", "a.b.d = 2\na.b.c = 1", "[a]\nb = \{ c = 1, d = 2 }")
  expect parse(text).root == parse("a = \{ b = \{ c = 1, d = 2 } }").root
}

test "any string can be written, and read back as a name and as a value" (text: Text) {
  line = "{toml.written_name(text)} = {toml.quoted(text)}"
  if text.size > 1000 {
    expect parse(line) fails :key_too_long
  } else {
    expect parse(line).root.at([text]) == :scalar(Scalar { kind: :string, text })
  }
}

test "a broken document is refused, with its line" {
  expect parse("a = 1\nb = ?\n") fails :not_toml("Invalid value (at line 2, column 5)")
  expect parse(each("a = 1\na = 2", "a = \0", "a = {"9".repeat(5000)}")) fails :not_toml(_)
}

fn nested_arrays(depth: Size) -> Text { "a = {"[".repeat(depth)}{"]".repeat(depth)}" }

test "the depth is limited" {
  expect parse("{"a.".repeat(31)}a = 1").value_count == 33
  expect parse("{"a.".repeat(32)}a = 1") fails :too_deep
  expect parse(nested_arrays(32)).value_count == 33
  expect parse(nested_arrays(33)) fails :too_deep
  expect parse(nested_arrays(5000)) fails :not_toml("it's nested too deeply")
}

test "the size is limited" {
  expect parse("#".repeat(1_048_576)).text.size == 1_048_576
  expect parse("#".repeat(1_048_577)) fails :too_many_bytes
  expect parse("a = [{"0,".repeat(99_998)}]").value_count == 100_000
  expect parse("a = [{"0,".repeat(99_999)}]") fails :too_many_values
  expect parse("[{"a".repeat(999)}]\nb = 1").value_count == 3
  expect parse("[{"a".repeat(999)}]\nbc = 1") fails :key_too_long
}

test "a new setting needs room for its tables, and for all that's in its value" {
  value = parse("x = [\{ y = 1 }]").root.at(["x"]) else panic("x was set")
  document = parse("z = [{"0,".repeat(99_994)}]")
  expect document.value_count == 99_996
  expect document.has_room_for(["a", "b"], value)
  expect not document.has_room_for(["a", "b", "c"], value)
}

test "an answer that isn't exactly one table is refused" {
  empty: Node = :table([])
  Parser.parse.answer_next(
    each(
      :ok(:nodes([])),
      :ok(:nodes([:array(0)])),
      :ok(:nodes([empty, empty])),
      :ok(:nodes([:table(["a"])])),
      :ok(:nodes([:table(["a", "a"]), empty, empty])),
      :ok(:nodes([:table(["a"]), :array(1 << 50)])),
      :malformed,
      :canceled,
    )
  )
  expect parse("") fails :parser_broke
}

const too_much = "has more than 4,194,304 bytes of names and values"

fn string_of(size: Size) -> Node { :scalar(Scalar { kind: :string, text: "x".repeat(size) }) }

// What becomes of a small file, if the parser returns this for it.
fn verdict_on(nodes: List<Node>) -> Text {
  Parser.parse.answer_next(:ok(:nodes(nodes)))
  _ = parse(`motd = "x"`) catch e { return e.message() }
  "accepted"
}

test "one huge string or name from the parser is refused" {
  expect verdict_on([:table(["motd"]), string_of(5_000_000)]) == too_much
  expect verdict_on([:table(["motd"]), string_of(4_194_301)]) == too_much
  expect verdict_on([:table(["motd"]), string_of(4_194_300)]) == "accepted"
  expect verdict_on([:table(["n".repeat(5_000_000)]), string_of(1)]) == too_much
}

test "bytes that are spread over many values are added up" {
  kilobyte: Node = :scalar(Scalar { kind: each(toml.Kind.all), text: "é".repeat(512) })
  array: List<Node> = [Node.array(4096)] + List.filled(4096, kilobyte)
  expect verdict_on([Node.table([""])] + array) == "accepted"
  expect verdict_on([Node.table(["a"])] + array) == too_much
}

test "bytes that are spread over many names are added up" {
  names = List.filled_by(8192, at => "{at}".pad_start(512))
  tables: List<Node> = [Node.table(names)] + List.filled(8192, Node.table([]))
  expect verdict_on([Node.table([""])] + tables) == "accepted"
  expect verdict_on([Node.table(["a"])] + tables) == too_much
}

test "a real file that's made to grow as it's parsed still loads" {
  // A float gains the most bytes, and a long hex number makes the most of the text that's left.
  floats = "1e15,".repeat(99_842)
  integers = "0x{"f".repeat(3_520)},".repeat(155)
  document = parse("a = [{floats}]\nb = [{integers}]")
  expect document.value_count == 100_000 and document.text.size > 1_045_000
}

test "a parse that takes too long is refused" {
  Parser.parse.answer_next(:timed_out)
  expect parse("") fails :timed_out
}

test "a document that runs out of stack or memory alone is refused" {
  Parser.parse.answer_next(:ok(:out_of_stack))
  expect parse("") fails :not_toml("it's nested too deeply")
  Parser.parse.answer_next(:ok(:out_of_memory))
  expect parse("") fails :not_toml("it needs too much memory")
}

fn parse_in_batches(texts: [Text]) -> List<Parsed> {
  var all = List<Parsed>()
  parse_all(texts.map(text => text[..]), (at, parsed) => {
    expect at == all.size
    all.push(parsed)
  })

  all
}

test "a document ends up the same, whichever others are parsed with it" {
  samples: List<Text> = [
    "",
    "a = 1",
    "a = 2",
    "[a]\nb = 2027-01-07T05:00:00+01:00",
    `a = """`,
    `"""`,
    "a = [",
    "]",
    "a = \0",
    "\u{feff}a = 1",
    "a = {"9".repeat(5000)}",
    "a = 0x{"f".repeat(5000)}",
    "{"a".repeat(1001)} = 1",
    nested_arrays(33),
    nested_arrays(5000),
    "#".repeat(12_000),
    "#".repeat(20_000),
  ]

  alone = samples.map(text => parse_alone(text))
  var rng = random.new(1)
  picks = List.filled_by(300, _ => rng.below(samples.size))
  expect parse_in_batches(picks.map(at => samples[at])) == picks.map(at => alone[at])
}

test "a document runs out of stack at the same depth in a batch as alone" {
  texts = List.filled_by(40, at => nested_arrays(470 + at))
  parsed = parse_in_batches(texts)
  expect parsed == texts.map(text => parse_alone(text))
  expect parsed.first() == :failed(:too_deep)
  expect parsed.last() == :failed(:not_toml("it's nested too deeply"))
}

test "a batch that fails gets no document blamed" {
  Parser.parse_each.answer_next(each(:timed_out, :malformed, :ok([]), :ok([:nodes([:table([])])])))
  Parser.parse.answer_next(:timed_out)
  expect parse_batch(["slow = 1", "a = 1"]) == [:failed(:timed_out), parse_alone("a = 1")]
}

test "a document that runs out of stack or memory in a batch is parsed again alone" {
  Parser.parse_each.answer_next(:ok([each(:out_of_stack, :out_of_memory), :rejected("no")]))
  expect parse_batch(["a = 1", "b = 1"]) == [parse_alone("a = 1"), :failed(:not_toml("no"))]
}

test "each document in a batch has its own limits on what the parser returns" {
  full: Answer = :nodes([:table(["a"]), string_of(4_194_303)])
  Parser.parse_each.answer_next(:ok([full, :nodes([:table(["a"]), string_of(4_194_304)]), full]))
  expect parse_batch(["", "", ""]) is [:ok(_), :failed(:too_many_parsed_bytes), :ok(_)]
}

test "a document that's large enough to be slow shares no process" {
  large = "#".repeat(16_385)
  expect parse_batch(["a = 1", "b = 1", large]).size == 2
  expect parse_batch([large, "a = 1"]).size == 1
}
