const five: Value = :scalar(Scalar { kind: :integer, text: "5" })

fn table_of(name: Str, take value: Value) -> Value { :table(Map.of_pairs([(name, value)])) }

test "a key leads through tables, and not through arrays or scalars" {
  root = table_of("a", table_of("b", five))
  expect root.at(["a", "b"]) == five
  expect root.at([]) == root
  expect root.at(["a.b"]) is none
  expect root.at(["a", "b", "c"]) is none
  expect table_of("a", :array([five])).at(["a", "0"]) is none
}

test "values are written as TOML" {
  expect Value.scalar(Scalar { kind: :string, text: "5" }).written() == `"5"`
  expect Value.array([five, table_of("a b", five), :table(Map()), :array([])]).written()
    == `[5, { "a b" = 5 }, {}, []]`
}

expect written_key(["http", "max-age_2"]) == "http.max-age_2"
expect written_key(["a.b", "", "é"]) == `"a.b".""."é"`
expect quoted("\"\\\n\t\u{1b}\u{202e}") == `"\"\\\n\t\u001b\u202e"`

test "comparing two values agrees with ==" (a: Value, b: Value) {
  expect a.equals(b) == (a == b) and a.equals(a)
}
