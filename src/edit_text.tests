import ./toml { Scalar }

const nine: Value = :scalar(Scalar { kind: :integer, text: "9" })

fn with_nine(text: Str) -> Rewrite { set(documents.parse(text), ["a", "b"], nine) }

fn Rewrite.lines(self) -> List<Text> {
  @removed.map(line => "-{line.number} {line.text}")
    + @added.map(line => "+{line.number} {line.text}")
}

test "a change replaces just the value" {
  value = each("0x10", "2027-01-06 05:00:00", `"#"`, "'''\n# ]\r\n''''", "[ # ]\n1,\n]")
  (before, after) = each(
    ("a.b=", ""),
    ("[a]\r\n  'b'\t=  ", " \t\r\n"),
    ("# a.b = 1\na . b = ", "  # 0x10\nc = 1"),
    ("a = \{ b = ", " , c = 1 }\n"),
    ("a = \{c=1,b=", "}"),
  )
  expect with_nine("{before}{value}{after}").text == "{before}9{after}"
}

test "a new line is unindented, and ends as the first line does" {
  expect with_nine("").text == "a.b = 9\n"
  expect with_nine("  c = 1").text == "a.b = 9\n  c = 1"
  expect with_nine("# c\r\nc = 1\n").text == "a.b = 9\r\n# c\r\nc = 1\n"
  expect with_nine("\n  [a] # x\r\n  c = 1\r\n").text == "\n  [a] # x\r\nb = 9\n  c = 1\r\n"
}

test "a header with no line end gets one, which isn't an alteration" {
  expect with_nine("[a]").text == "[a]\nb = 9\n"
  rewrite = with_nine("\r\n[a] # x")
  expect rewrite.text == "\r\n[a] # x\r\nb = 9\r\n"
  expect rewrite.lines() == ["+3 b = 9"]
}

test "in braces, a new entry goes first" {
  expect with_nine("a = \{c=1}").text == "a = \{b = 9, c=1}"
  expect with_nine("a = \{\t c = 1 } # x").text == "a = \{\t b = 9, c = 1 } # x"
  expect with_nine(each("a = \{}\n", "a = \{ \t }\n")).text == "a = \{ b = 9 }\n"
}

test "an array's sections go, but not the blank and comment lines at their ends" {
  rewrite =
    with_nine(" [[a.b]] # 1\n\n# 3\nc = '''\n# 5'''\n\n# 7\n[a]\n[[a.b]]\n# 10\n[a.b.d]\nc = 1")
  expect rewrite.text == "\n# 7\n[a]\nb = 9\n# 10\n"
  expect rewrite.lines() == [
    "-1  [[a.b]] # 1", "-2 ", "-3 # 3", "-4 c = '''", "-5 # 5'''", "-9 [[a.b]]", "-11 [a.b.d]",
    "-12 c = 1", "+4 b = 9",
  ]
}

test "a new line ends as the first line did, even if that was removed" {
  expect with_nine("[[a.b]]\r\n[c]\n").text == "a.b = 9\r\n[c]\n"
}

test "only the lines that a value is on are altered, and they're given whole" {
  expect with_nine("a = \{ c = '''\r\n\u{feff}\u{2028}''', b = [\r\n], d = [\r\n] }\r\n").lines()
    == ["-2 \u{feff}\u{2028}''', b = [", "-3 ], d = [", "+2 \u{feff}\u{2028}''', b = 9, d = ["]
}

fn without(text: Str) -> Rewrite { unset(documents.parse(text), ["a", "b"]) }

test "a setting goes with its whole lines, and an emptied table keeps its header" {
  rewrite = without("[a]\r\n# 2\r\n  b = [ # 3\r\n] # 4\r\n\r\n# 6")
  expect rewrite.text == "[a]\r\n# 2\r\n\r\n# 6"
  expect rewrite.lines() == ["-3   b = [ # 3", "-4 ] # 4"]
  expect without("c = 1\na.b = 2").text == "c = 1\n"
  expect without("a.b = 2\n").text == ""
}

test "in braces, an entry goes up to the next one, or the last goes back to the previous value" {
  expect without("a = \{  b = 1 ,\tc = 2 }").text == "a = \{  c = 2 }"
  expect without("a = \{ c = 1 , b = 2 ,  d = 3 }").text == "a = \{ c = 1 , d = 3 }"
  expect without("a = \{ c = 1 , b = 2  } # x").text == "a = \{ c = 1  } # x"
  expect without("a = \{ c = \{ b = 1 }, b = [\n] }").text == "a = \{ c = \{ b = 1 } }"
}

test "an only entry leaves empty braces" {
  rewrite = without(each("a = \{b=1} # x\n", "a = \{  b = [\n] } # x\n"))
  expect rewrite.text == "a = \{} # x\n"
  expect rewrite.added == [Line { number: 1, text: "a = \{} # x" }]
}

test "an array's sections are removed, and nothing is added" {
  expect without("[[a.b]]\nc = 1\n\n# x\n[[a.bc]]\n[[a.b]]").text == "\n# x\n[[a.bc]]\n"
}
