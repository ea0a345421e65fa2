import ./documents
import ./helpers { InvalidSchema, shape_of }

const sample = """
  hosts = ["string"]
  http = \{ timeout = "integer", ratio = "float" }
  labels = \{ "*" = "string", rank = "integer" }
  [[servers]]
  port = "integer"
  """

fn mismatches_in(text: Str) -> List<Text> {
  var found = Problems()
  check(documents.parse(text).root, shape_of(sample), edit found)
  found.lines()
}

test "a file may set any part of the schema, or nothing" {
  expect mismatches_in(
    each(
      "",
      "hosts = []\n[http]",
      "http.timeout = 5\nlabels = \{ team = 'web', rank = 1 }\n[[servers]]\nport = 80\n[[servers]]",
    )
  ).is_empty()
}

test "every wrong type is found, and none is converted" {
  expect mismatches_in("hosts = ['a', 1]\nhttp = \{ timeout = true, ratio = 1 }\nlabels.rank = '1'")
    == [
      "hosts[1] should be a string, but is an integer",
      "http.timeout should be an integer, but is a boolean",
      "http.ratio should be a float, but is an integer",
      "labels.rank should be an integer, but is a string",
    ]
}

test "a table and a value can't replace each other" {
  expect mismatches_in("http = 5\nhosts.a = 'b'\nlabels.team.x = 'y'") == [
    "http should be a table, but is an integer",
    "hosts should be an array, but is a table",
    "labels.team should be a string, but is a table",
  ]
}

test "a misspelled name is found, even in an array or on an empty table" {
  expect mismatches_in("'http.timeout' = 5\n[htp]\n[[servers]]\nprot = 80") == [
    `"http.timeout" isn't in the schema`,
    "htp isn't in the schema",
    "servers[0].prot isn't in the schema",
  ]
}

test "a key's shape is its own, or else the wildcard's" {
  shape = shape_of(sample)
  expect shape.at(["labels", "rank"]) == :scalar(:integer)
  expect shape.at(["labels", "team"]) == :scalar(:string)
  expect shape.at(["http", "timout"]) is none and shape.at(["servers", "port"]) is none
}

test "a mistake in the schema says where it is" {
  expect shape_of("a.b = 'int'") fails InvalidSchema {
    message: `a.b is "int", and should be one of "string", "integer", "float", "boolean", "datetime", "date", "time"`,
  }

  expect shape_of(each("a = []", "a = ['string', 'date']")) fails InvalidSchema {
    message: `a should hold exactly one type, as in ["string"]`,
  }
}
