import ./documents
import ./helpers { environment_of }
import ./toml { Scalar }

fn set_to(number: Int) -> Proposal {
  Proposal { key: ["a", "b"], value: :scalar(Scalar { kind: :integer, text: "{number}" }) }
}

fn predicted(file: Str, changed: [Size] = [], taken_over: [Size] = []) -> Prediction {
  Prediction { file, changed, taken_over }
}

const base = ("base", "a.b = 30")
const cloud = ("cloud", "a.b = 10")
const quiet = ("quiet", "[a]")

test "a layer below the winner is never offered" {
  environments = [environment_of("one", [base, cloud]), environment_of("two", [cloud])]
  expect advise(environments, 0, set_to(5))
    == Advice { predictions: [predicted("cloud", changed: [1])], best: 0 }
}

test "a lower layer is best if it changes fewer environments" {
  environments = [environment_of("one", [cloud, quiet]), environment_of("two", [base, quiet])]
  expect advise(environments, 0, set_to(5))
    == Advice { predictions: [predicted("cloud"), predicted("quiet", changed: [1])], best: 0 }
}

test "an environment that overrides the file isn't affected, and a tie goes to the highest layer" {
  environments = [environment_of("one", [base, quiet]), environment_of("two", [base, cloud])]
  expect advise(environments, 0, set_to(5))
    == Advice { predictions: [predicted("base"), predicted("quiet")], best: 1 }
}

test "an environment that keeps its value is mentioned if its source changes" {
  environments = [environment_of("one", [base, quiet]), environment_of("two", [cloud, quiet])]
  expect advise(environments, 0, set_to(10))
    == Advice { predictions: [predicted("base"), predicted("quiet", taken_over: [1])], best: 1 }
}

test "an environment that had no value is changed by getting one" {
  environments = [environment_of("one", [quiet]), environment_of("two", [quiet])]
  expect advise(environments, 1, set_to(5))
    == Advice { predictions: [predicted("quiet", changed: [0])], best: 0 }
}

fn list_is(written: Str) -> Proposal {
  value = documents.parse("x = {written}").root.at(["x"]) else panic("x was set")
  Proposal { key: ["list"], value }
}

test "a value is the same in any spelling, and different if any part of it is" {
  environments = [environment_of("one", [("base", "list = [\{ a = 16, b = ['x'] }, \{}]")])]
  expect advise(environments, 0, list_is(`[{ b = ["x"], a = 0x10 }, {}]`)) is none

  different = each(
    `[{}, { a = 16, b = ["x"] }]`,
    `[{ a = 16, b = ["x"] }]`,
    `[{ a = 16, b = ["x"] }, {}, {}]`,
    `[{ a = 16, b = ["x"] }, []]`,
    `[{ a = 16, b = ["x"] }, { c = 1 }]`,
    `[{ a = 16 }, {}]`,
    `[{ a = "16", b = ["x"] }, {}]`,
    `[{ a = 16, b = ["X"] }, {}]`,
  )
  expect advise(environments, 0, list_is(different)) is not none
}

test "no edit is needed for the value that wins, but one is for a value that was overridden" {
  environments = [environment_of("one", [base, cloud])]
  expect advise(environments, 0, set_to(10)) is none
  expect advise(environments, 0, set_to(30))
    == Advice { predictions: [predicted("cloud")], best: 0 }
}
