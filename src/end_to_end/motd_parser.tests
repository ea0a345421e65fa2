// Some tests run the tool hundreds of times, so they use a stand-in for Python.
import ../parser { Node, Parser }
import ../toml
import ./samples { Sample }

pub const prod_and_dev = Sample {
  order: "prod = ['app.toml']\ndev = ['app.toml', 'dev.toml']",
  schema: `motd = "string"`,
  files: [("app.toml", `motd = "old"`), ("dev.toml", `motd = "dev"`)],
}

// This knows the order above, `prod = ['app.toml']`, and `motd = "…"` with only letters in the
// quotes.
pub shared type MotdParser {}

pub fn MotdParser.new() -> MotdParser { MotdParser {} }

pub MotdParser is Parser {
  fn parse(self, text: Str) -> Parser.parse {
    if text == "prod = ['app.toml']" {
      return :ok([:table(["prod"]), :array(1), string_node("app.toml")])
    }

    if text == prod_and_dev.order {
      app = string_node("app.toml")
      return :ok([:table(["prod", "dev"]), :array(1), app, :array(2), app, string_node("dev.toml")])
    }

    if text == "" { return :ok([:table([])]) }
    if text.strip_prefix(`motd = "`) is some(rest)
        and rest.strip_suffix(`"`) is some(motd)
        and motd.bytes.all(byte => byte.is_letter()) {
      return :ok([:table(["motd"]), string_node(motd)])
    }

    :failed(parser.Rejected { message: "the test didn't write this" })
  }

  fn parse_each(self, texts: [Str]) -> Parser.parse_each {
    :ok(texts.map(_ => parser.Answer.undecided))
  }
}

pub fn string_node(text: Str) -> Node { :scalar(toml.Scalar { kind: :string, text }) }
