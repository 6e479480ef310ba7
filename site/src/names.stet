// Finds a child's name in something that the teacher wrote. It would rather see a name that isn't
// meant, as in "mark the tenths", than miss one that is.
import text_search
import unicode

// Any part of the name counts, whatever its capitals and accents. An initial only counts in a name
// that's all initials, and then they all have to be there.
pub fn mentions(text: Str, name: Str) -> Bool {
  words = words_of(text)
  parts = words_of(name)
  if parts.all(is_initial) {
    return not parts.is_empty() and parts.all(part => words.has(part))
  }

  parts.any(part => not is_initial(part) and words.any(word => is_form_of(word, part)))
}

fn words_of(text: Str) -> List<Text> {
  folded = text_search.fold(text)
  unicode
    .split_where(folded, c => not unicode.is_letter(c) and unicode.mark_category(c) is none)
    .filter(word => not word.is_empty())
    .map(word => "{word}")
}

fn is_initial(part: Text) -> Bool { part.char_count() == 1 and part.chars.all(unicode.is_lower) }

// Other scripts add endings to a name, or leave no spaces round it, so there it can be anywhere in
// a word. In this one, allow for a forgotten apostrophe, as in "Leos way".
fn is_form_of(word: Str, part: Str) -> Bool {
  if part.bytes.all(byte => byte >= 0x80) { return word.contains(part) }

  word == part or (part.size > 2 and word == "{part}s")
}
