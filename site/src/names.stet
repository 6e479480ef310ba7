// Finds a child's name in something that the teacher wrote. It would rather see a name that isn't
// meant, as in "mark the tenths", than miss one that is.
import text_search
import unicode

const longest_run = 5
const first_non_latin = '\u{370}'
const first_east_asian = '\u{2e80}'

// Any part of the name counts, whatever its capitals and accents. An initial only counts beside
// another, or in a name that's all initials, and then they all have to be there.
pub fn mentions(text: Str, name: Str) -> Bool {
  (plain_text, plain_name) = (plain(text), plain(name))
  words = words_of(plain_text) + run_together(plain_text.replace(". ", "."))
  parts = words_of(plain_name)
  if has_two_initials(text, parts) { return true }
  if parts.all(is_initial) {
    return not parts.is_empty() and parts.all(part => words.has(part))
  }

  // "A.S." isn't meant by every "as", nor "Tim E." by every "time".
  forms = parts
    + run_together(plain_name).filter(form => form.size > 2)
    + runs_of(parts.filter(part => not is_initial(part)))
  forms.any(form => not is_initial(form) and words.any(word => is_form_of(word, form)))
}

// Without capitals or accents. A capital inside a word, as in "MaryJane", begins a new part.
fn plain(text: Str) -> Text {
  var parted = "", was_lower = false
  for c in text.chars {
    if was_lower and unicode.is_upper(c) { parted.push('-') }
    parted.push_char(c)
    was_lower = unicode.is_lower(c)
  }

  text_search.fold(parted)
}

fn words_of(text: Str) -> List<Text> {
  var words = List<Text>(), word = "", was_latin = true
  for c in text.chars {
    is_in_word = unicode.is_letter(c) or unicode.mark_category(c) is not none
    is_latin = c < first_non_latin
    if not word.is_empty() and (not is_in_word or is_latin != was_latin) {
      words.push(replace(edit word, ""))
    }

    if is_in_word { word.push_char(c) }
    was_latin = is_latin
  }

  if not word.is_empty() { words.push(word) }
  words
}

// The words that have no space between them, joined, as "O'Neil-Smith" gives "ONeil".
fn run_together(text: Str) -> List<Text> {
  unicode.words(text).flat_map(unspaced => runs_of(words_of(unspaced)))
}

// Each two or more neighbours, as one word.
fn runs_of(words: [Text]) -> List<Text> {
  var runs = List<Text>()
  for first in 0..words.size {
    for end in first + 2..=min(first + longest_run, words.size) {
      runs.push(words[first..end].join(""))
    }
  }

  runs
}

fn is_initial(part: Text) -> Bool { part.char_count() == 1 and part.chars.all(unicode.is_lower) }

// They have to be in capitals, as in "TJ" or "T. J.".
fn has_two_initials(text: Str, parts: [Text]) -> Bool {
  for at in 1..parts.size {
    if is_initial(parts[at - 1]) and is_initial(parts[at]) {
      capitals = unicode.upper(parts[at - 1] + parts[at])
      if text.replace(".", "").replace(" ", "").contains(capitals) { return true }
    }
  }

  false
}

// Other scripts add endings to a name, or leave no spaces round it, so there it can be anywhere in
// a word. In this one, allow for a forgotten apostrophe, as in "Leos way".
fn is_form_of(word: Str, part: Str) -> Bool {
  if part.bytes.all(byte => byte >= 0x80) { return word.contains(part) or has_half_of(word, part) }

  word == part or (part.size > 2 and word == "{part}s")
}

// A Chinese, Japanese or Korean name is often written whole, with no space after the family name.
fn has_half_of(word: Str, part: Str) -> Bool {
  letters = part.chars.list()
  [first, second, _, ..] = letters else return false
  first >= first_east_asian
    and (word.contains("{first}{second}")
      or word.contains("{letters[letters.size - 2]}{letters[letters.size - 1]}"))
}
