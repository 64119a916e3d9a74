// Reading a save a part at a time, so that one that's damaged doesn't take the others with it.
import json { Json }

const options = json.Options { allow_duplicates: true }

// Text that isn't JSON has no parts, and so reads as null does.
pub fn parse(text: Str) -> json.Doc {
  json.parse_with(text, options) catch _ { json.Doc.read_json("null") else panic("null is JSON") }
}

pub fn value<T: Json + Owned>(part: json.Node) -> T? { json.try_decode<T>(part.json()) }

// If a name is there twice, this reads the first.
pub fn field<T: Json + Owned>(save: json.Doc, name: Str) -> T? {
  found = try (try save.root().as_object()).list().first_where(entry => entry.name == name)
  value<T>(found.value)
}

// Those of a list's items that can be read.
pub fn items<T: Json + Owned>(save: json.Doc, name: Str) -> List<T> {
  listed = save.at(name).as_list() else return []
  listed.filter_map(item => value<T>(item))
}
