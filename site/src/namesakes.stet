// Two children mustn't have the same name, or their notes could go to the wrong homes.
import unicode

// Names are the same if they differ only in their capitals and spaces.
pub fn key_of(name: Str) -> Text { unicode.name_key(unicode.words(name).join(" ")) }

pub spec fn are_alike(one: Str, other: Str) -> Bool {
  key_of(one) returns _ and key_of(other) returns _ and key_of(one) == key_of(other)
}

pub spec fn are_different(names: [Text]) -> Bool {
  every later in 0..names.size {
    every earlier in 0..later { key_of(names[earlier]) != key_of(names[later]) }
  }
}

// Each name that's listed more than once, as it's first spelled.
pub fn repeated(names: [Text]) -> List<Text> {
  claim result.is_empty() == are_different(names)

  keys = names.map(name => key_of(name))
  var found = List<Text>()
  for at, key in keys {
    first = keys[..at].find(key) else continue
    if not found.has(names[first]) { found.push(names[first]) }
  }

  found
}

expect repeated(["Ada", "Sam", "Cy", "SAM", "sam", "ada"]) == ["Sam", "Ada"]
expect key_of("Zoë Khan") == key_of(each("ZOË KHAN", " zoë \u{a0} khan\t", "Zoe\u{308} Khan"))
expect key_of("Zoë Khan") != key_of(each("Zoe Khan", "ZoëKhan", "Zoë K"))
