// When two spellings are the same name, whether of a child, a skill or a mistake.
import unicode

// With one space between its words, and none round them.
pub fn tidied(name: Str) -> Text { unicode.words(name).join(" ") }

// Names are the same if they differ only in their capitals and spaces.
pub fn key_of(name: Str) -> Text { unicode.name_key(tidied(name)) }

pub spec fn are_alike(one: Str, other: Str) -> Bool {
  key_of(one) returns _ and key_of(other) returns _ and key_of(one) == key_of(other)
}

expect key_of("Zoë Khan") == key_of(each("ZOË KHAN", " zoë \u{a0} khan\t", "Zoe\u{308} Khan"))
expect key_of("Zoë Khan") != key_of(each("Zoe Khan", "ZoëKhan", "Zoë K"))
