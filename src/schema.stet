// A schema looks like the files that it describes, with a type's name in place of each value:
//
//     hosts = ["string"]
//     http.timeout = "integer"
//     labels."*" = "string"
import ./problems { Problems }
import ./toml { Kind, Value, setting_at, value_at }

pub type Shape = scalar(Kind) | array(Shape) | table(Map<Text, Shape>)

// In a table of the schema, this stands for every name that the table doesn't list.
const any_name = "*"

// Says that the shape is the one that this part of the schema file spells out.
spec fn spells(value: Value, shape: Shape) -> Bool {
  match value {
    :scalar(scalar) =>
      shape is :scalar(kind) and scalar.kind == :string and scalar.text == kind.name
    :array(items) =>
      shape is :array(item_shape) and items.size == 1 and spells(items[0], item_shape)
    :table(entries) => shape is :table(fields)
      and (every name, _ in fields { entries.has(name) })
      and every name, entry in entries { fields.get(name) is some(field) and spells(entry, field) }
  }
}

// Returns none if it found any problems.
pub fn read_shape(value: Value, edit found: Problems, place: Str = "") -> Shape? {
  claim if result is none { found.count > old found.count } else { found.count == old found.count }
  claim if result is some(shape) { spells(value, shape) }

  match value {
    :scalar(scalar) if scalar.kind == :string and Kind.from_name(scalar.text) is some(kind) =>
      :scalar(kind)
    :scalar(_) => {
      kinds = Kind.all.map(kind => toml.quoted(kind.name)).join(", ")
      found.add("{place} is {value.written()}, and should be one of {kinds}")
      none
    }
    :array([item]) => :array(try read_shape(item, edit found, "{place}[0]"))
    :array(_) => {
      found.add("{place} should hold exactly one type, as in [\"string\"]")
      none
    }
    :table(entries) => {
      var fields = Map<Text, Shape>(), is_sound = true
      for name, entry in entries {
        invariant every done, _ in fields { entries.has(done) }
        invariant if is_sound {
          every done, its_value in entries {
            _rest.has(done)
              or (fields.get(done) is some(its_shape) and spells(its_value, its_shape))
          }
        }

        if read_shape(entry, edit found, place_of(place, name)) is some(field) {
          fields[name] = field
        } else {
          is_sound = false
        }
      }

      if is_sound { :table(fields) } else { none }
    }
  }
}

fn place_of(parent: Str, name: Str) -> Text {
  if parent.is_empty() { toml.written_name(name) } else { "{parent}.{toml.written_name(name)}" }
}

pub spec fn shape_at(shape: Shape, key: [Text]) -> Shape? {
  [name, ..] = key else return shape
  :table(fields) = shape else return none
  shape_at(try (fields.get(name) else fields.get(any_name)), key[1..])
}

// Returns the shape of what may be at `key`, or none if the schema doesn't allow that key.
pub fn Shape.at(self, key: [Text]) -> read Shape? {
  from self
  claim identical(result, shape_at(self, key))

  [name, ..] = key else return self
  :table(fields) = self else return none
  (try field_for(fields, name)).at(key[1..])
}

fn field_for(fields: Map<Text, Shape>, name: Str) -> read Shape? {
  from fields

  if fields.has(name) { fields.get(name) } else { fields.get(any_name) }
}

fn Shape.description(self) -> Str {
  match self {
    :scalar(kind) => kind.description
    :array(_) => "an array"
    :table(_) => "a table"
  }
}

pub spec fn fits(value: Value, shape: Shape) -> Bool {
  match value {
    :scalar(scalar) => shape is :scalar(kind) and scalar.kind == kind
    :array(items) => shape is :array(item_shape) and every item in items { fits(item, item_shape) }
    :table(entries) => shape is :table(fields) and every name, entry in entries {
      (fields.get(name) else fields.get(any_name)) is some(field) and fits(entry, field)
    }
  }
}

// Whatever is in a file that fits the schema has the type that the schema gives to its key.
pub proof fn part_fits(root: Value, shape: Shape, key: [Text]) {
  require fits(root, shape)

  claim if value_at(root, key) is some(part) {
    shape_at(shape, key) is some(its_shape) and fits(part, its_shape)
  }

  if key.size > 0 {
    toml.follow_in_parts(root, key, 1)
    if root is :table(entries)
        and entries.get(key[0]) is some(entry)
        and shape is :table(fields)
        and (fields.get(key[0]) else fields.get(any_name)) is some(field) {
      part_fits(entry, field, key[1..])
    }
  }
}

// Each key's source is found by itself. That would name a setting that had lost, if a higher layer
// could replace a table on its way with a value, or the setting with a table. Neither can happen.
pub proof fn layers_never_clash(one: Value, another: Value, shape: Shape, key: [Text]) {
  require fits(one, shape), fits(another, shape)

  claim if value_at(one, key) is some(:table(_)) { setting_at(another, key) is none }

  part_fits(one, shape, key)      // So the schema has a table at this key,
  part_fits(another, shape, key)  // and whatever the other layer has there is a table too.
}

// Adds a problem for each part of `value` that has the wrong type, or a name that the schema
// doesn't allow. An unknown name is a mistake because a misspelled setting would let a lower layer
// win.
pub fn check(value: Value, shape: Shape, edit found: Problems, place: Str = "") {
  claim if fits(value, shape) {
    found.count == old found.count
  } else {
    found.count > old found.count
  }

  if value is :scalar(scalar) and shape is :scalar(kind) and scalar.kind == kind { return }

  if value is :array(items) and shape is :array(item_shape) {
    for index, item in items { check(item, item_shape, edit found, "{place}[{index}]") }
  } else if value is :table(entries) and shape is :table(fields) {
    for name, entry in entries {
      if field_for(fields, name) is some(field) {
        check(entry, field, edit found, place_of(place, name))
      } else {
        found.add("{place_of(place, name)} isn't in the schema")
      }
    }
  } else {
    found.add("{place} should be {shape.description()}, but is {value.description()}")
  }
}
