// Two children mustn't have the same name, or their notes could go to the wrong homes.
import ./spelling { key_of }

pub spec fn are_different(names: [Text]) -> Bool {
  every later in 0..names.size {
    every earlier in 0..later { key_of(names[earlier]) != key_of(names[later]) }
  }
}

// Each name that's listed more than once, as it's first spelled.
pub fn repeated(names: [Text]) -> List<Text> {
  claim result.is_empty() == are_different(names)

  keys = names.map(name => key_of(name))
  var found = List<Text>()
  for at, key in keys {
    first = keys[..at].find(key) else continue
    if not found.has(names[first]) { found.push(names[first]) }
  }

  found
}

expect repeated(["Ada", "Sam", "Cy", "SAM", "sam", "ada"]) == ["Sam", "Ada"]
