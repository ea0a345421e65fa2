import ./helpers { environment_of }

// Lists the winner, and then what it overrode from lowest to highest.
fn Environment.story(self, key: [Text]) -> List<Text> {
  history = @history(key) else return []
  ([history.winner] + history.overridden).map(origin => "{origin.file}: {origin.value.written()}")
}

fn production() -> Environment {
  environment_of("production", [
    ("low", "a.b.c = 1\na.b.d = 1\nlist = [1, 2]\nsame = 1"),
    ("middle", "[a.b]\nc = 2\ne = 2"),
    ("high", "a = \{ b = \{ c = 3 } }\nlist = []\nsame = 1\n'a.b'.c = 4"),
    ("top", "[a.b]\n[empty]"),
  ])
}

test "each setting of a nested table has its own source" {
  environment = production()
  expect environment.story(["a", "b", "c"]) == ["high: 3", "low: 1", "middle: 2"]
  expect environment.story(["a", "b", "d"]) == ["low: 1"]
  expect environment.story(["a", "b", "e"]) == ["middle: 2"]
  expect environment.story(["a.b", "c"]) == ["high: 4"]
}

test "an array is replaced whole, even by an empty one" {
  expect production().story(["list"]) == ["high: []", "low: [1, 2]"]
}

test "a layer that repeats a value is its source" {
  expect production().story(["same"]) == ["high: 1", "low: 1"]
}

test "a table isn't a setting, and an unset key has no history" {
  expect production().history(["a", "b"]) is none and production().history(["x"]) is none
  expect environment_of("bare", []).history(["x"]) is none
}

fn Environment.names(self, prefix: [Text]) -> List<Text> {
  @keys(prefix).map(key => toml.written_key(key))
}

test "every layer's settings are listed once" {
  environment = production()
  expect environment.names([]) == ["a.b.c", "a.b.d", "a.b.e", `"a.b".c`, "list", "same"]
  expect environment.names(["a"]) == ["a.b.c", "a.b.d", "a.b.e"]
  expect environment.names(["list"]) == ["list"] and environment.names(["empty"]).is_empty()
}
