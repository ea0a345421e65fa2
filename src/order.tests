import ./documents

// The message has a line for each problem.
data InvalidOrder { message: Text }

fn order_of(text: Str) -> Order {
  var found = Problems()
  read_order(documents.parse(text).root, edit found)
    else fail InvalidOrder { message: found.lines().join("\n") }
}

test "environments and their files keep the order that they were written in" {
  order = order_of("prod = ['z.toml', 'eu/a.toml']\ndev = ['z.toml']")
  expect order.keys() == ["prod", "dev"]
  expect order.values() == [["z.toml", "eu/a.toml"], ["z.toml"]]
}

test "an environment is a list of different files" {
  expect order_of("") fails InvalidOrder { message: "has no environments" }
  expect order_of(
    each("prod = []", "prod = 'a'", "prod = ['a', 1]", "prod.eu = ['a']")
  ) fails InvalidOrder { message: "prod should be an array of one or more file names" }
  expect order_of("prod = ['a', 'b', 'a']") fails InvalidOrder { message: "prod lists a twice" }
}

test "a file is inside the folder, and its name is safe to print" {
  file = toml.quoted(each("", "/etc/a", "../a", "./a", "a//b", "a/", "a\nb", "\u{1b}[2J"))
  message = "prod lists {file}, which isn't a plain path inside the folder"
  _ = order_of("prod = [{file}]") catch e {
    expect e is InvalidOrder(invalid) and invalid.message == message
    return
  }

  expect false
}
