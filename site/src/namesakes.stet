// Two children mustn't have the same name, or their notes could go to the wrong homes.
import unicode

// Names are the same if they differ only in their capitals and spaces.
pub fn key_of(name: Str) -> Text { unicode.name_key(unicode.words(name).join(" ")) }

pub spec fn are_different(names: [Text]) -> Bool {
  every later in 0..names.size {
    every earlier in 0..later { key_of(names[earlier]) != key_of(names[later]) }
  }
}

expect key_of("Zoë Khan") == key_of(each("ZOË KHAN", " zoë \u{a0} khan\t", "Zoe\u{308} Khan"))
expect key_of("Zoë Khan") != key_of(each("Zoe Khan", "ZoëKhan", "Zoë K"))
