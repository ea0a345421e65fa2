// Some tests run the tool hundreds of times, so they use a stand-in for Python.
import ../parser { Answer, Node, Parser }
import ../toml
import ./samples { Sample }

pub const prod_and_dev = Sample {
  order: "prod = ['app.toml']\ndev = ['app.toml', 'dev.toml']",
  schema: `motd = "string"`,
  files: [("app.toml", `motd = "old"`), ("dev.toml", `motd = "dev"`)],
}

// This knows the order above, `prod = ['app.toml']`, and `motd = "…"` with only letters in the
// quotes.
pub shared type MotdParser {}

pub fn MotdParser.new() -> MotdParser { MotdParser {} }

pub MotdParser is Parser {
  fn parse(self, text: Str) -> Parser.parse { :ok(answer_for(text)) }

  fn parse_each(self, texts: [Str]) -> Parser.parse_each {
    :ok(texts.map(text => answer_for(text)))
  }
}

fn answer_for(text: Str) -> Answer {
  app = string_node("app.toml")
  if text == "prod = ['app.toml']" { return :nodes([:table(["prod"]), :array(1), app]) }
  if text == prod_and_dev.order {
    dev = string_node("dev.toml")
    return :nodes([:table(["prod", "dev"]), :array(1), app, :array(2), app, dev])
  }

  if text == "" { return :nodes([:table([])]) }
  if text.strip_prefix(`motd = "`) is some(rest)
      and rest.strip_suffix(`"`) is some(motd)
      and motd.bytes.all(byte => byte.is_letter()) {
    return :nodes([:table(["motd"]), string_node(motd)])
  }

  :rejected("the test didn't write this")
}

pub fn string_node(text: Str) -> Node { :scalar(toml.Scalar { kind: :string, text }) }
