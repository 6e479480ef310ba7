// A name in the register may have a reminder in brackets, as in "Sam (Leo's twin)". Square and
// curly ones count as round, and "Sam - Leo's twin" as having one that's never closed.
import unicode

pub data NamePart { text: Text, is_bracketed: Bool }

fn is_opening(c: Char) -> Bool { c is '(' | '[' | '{' | '（' | '［' | '\u{ff5b}' }

fn is_closing(c: Char) -> Bool { c is ')' | ']' | '}' | '）' | '］' | '\u{ff5d}' }

fn is_spaced_dash(chars: [Char], at: Size) -> Bool {
  chars[at] is '-' | '–' | '—'
    and (chars[..at].last()?.is_space() == true or chars.get(at + 1)?.is_space() == true)
}

// A part has its brackets, and any that are inside them. One that's never closed runs to the end,
// and so does a dash with a space next to it.
pub fn parts_of(name: Str) -> List<NamePart> {
  chars = name.chars.list()
  var parts = List<NamePart>(), text = "", depth = 0, is_after_dash = false
  for at, c in chars {
    if depth == 0 and (is_opening(c) or is_spaced_dash(chars, at)) {
      end_part(edit parts, edit text, false)
      is_after_dash = not is_opening(c)
      depth = 1
    } else if is_opening(c) {
      depth += 1
    }

    text.push_char(c)
    if is_closing(c) and depth > 0 and not is_after_dash {
      depth -= 1
      if depth == 0 { end_part(edit parts, edit text, true) }
    }
  }

  end_part(edit parts, edit text, depth > 0)
  parts
}

fn end_part(edit parts: List<NamePart>, edit text: Text, is_bracketed: Bool) {
  if not text.is_empty() {
    parts.push(NamePart { text: replace(edit text, ""), is_bracketed })
  }
}

// A part that has been emptied takes the space before it too.
pub fn joined(parts: [NamePart]) -> Text {
  var name = ""
  for part in parts {
    if part.text.is_empty() { name = "{unicode.trim(name)}" } else { name.add(part.text) }
  }

  unicode.trim(name)
}

const pieces: List<Str> = ["(", ")", "（", "）", "[", "]", "\{", "}", " - ", " ", "Mary-Zoë"]
type Pick = Int where 0 <= it < 11

test "a name's parts spell it, and every opening bracket or spaced dash is in one that's checked" (
  picks: List<Pick>,
) {
  name = picks.map(pick => pieces[pick]).join("")
  parts = parts_of(name)
  expect joined(parts) == name.trim()
  expect parts.all(part => {
    part.is_bracketed == ["(", "（", "[", "\{", "- "].any(sign => part.text.contains(sign))
  })
}
