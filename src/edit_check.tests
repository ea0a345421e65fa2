import ./helpers { environment_of, shape_of }
import ./toml { Scalar }

const nine: Value = :scalar(Scalar { kind: :integer, text: "9" })

fn layer_of(file: Str, text: Str) -> Layer { Layer { file, document: documents.parse(text) } }

// The edit is to a.b.
fn reloaded(text: Str, value: Value?) -> Layer {
  shape = shape_of(`"*"."*" = "integer"`)
  reload(layer_of("app", "a.b = 1\nc.d = 2"), text, ["a", "b"], value, shape)
}

test "a new text is accepted if just that one setting has changed" {
  expect reloaded("[c]\nd = 0x2\n[a]\nb = 9", nine).setting(["a", "b"]) == nine
  expect reloaded(each("c.d = 2", "a = \{}\nc.d = 2"), none).setting(["a", "b"]) is none
}

test "a new text is refused if it doesn't load, or any setting is wrong" {
  text = each(
    "a.b = 9\nc.d = ",
    "a.b = 9\nc.d = 2\ne.f = \{}",
    "a.b = 1\nc.d = 2",
    "c.d = 2",
    "a.b = 9",
    "a.b = 9\nc.d = 3",
    "a.b = 9\nc.d = 2\nc.e = 2",
    "[c]\nd = 2\na.b = 9",
  )
  expect reloaded(text, nine) fails BadEdit { .. }
  expect reloaded(each("a.b = 1\nc.d = 2", ""), none) fails BadEdit { .. }
}

const base = ("base", "a = 9")
const app = ("app", "b = 1")
const top = ("top", "a = 5")

test "an environment is affected if its value or its source changes" {
  before = [
    environment_of("taken over", [base, app]),
    environment_of("overrides it", [app, top]),
    environment_of("had none", [app]),
    environment_of("doesn't use it", [base]),
    environment_of("changed", [top, app]),
  ]
  after = with_layer(before, Frozen.of(layer_of("app", "a = 9\nb = 1")))
  expect affected(before, after, ["a"]) == [0, 2, 4]
  expect affected(after, before, ["a"]) == [0, 2, 4]
  expect affected(before, after, each(["b"], ["c"])).is_empty()
  expect affected(after, with_layer(after, Frozen.of(layer_of("app", "a = 8"))), ["a"]) == [0, 2, 4]
}
