// A name in the register may have a reminder in round brackets, as in "Sam (Leo's twin)".
import unicode

pub data NamePart { text: Text, is_bracketed: Bool }

// A part has its brackets, and any that are inside them. One that's never closed runs to the end.
pub fn parts_of(name: Str) -> List<NamePart> {
  var parts = List<NamePart>(), text = "", depth = 0
  for c in name.chars {
    if c is '(' | '（' {
      if depth == 0 { end_part(edit parts, edit text, false) }
      depth += 1
    }

    text.push_char(c)
    if c is ')' | '）' and depth > 0 {
      depth -= 1
      if depth == 0 { end_part(edit parts, edit text, true) }
    }
  }

  end_part(edit parts, edit text, depth > 0)
  parts
}

fn end_part(edit parts: List<NamePart>, edit text: Text, is_bracketed: Bool) {
  if not text.is_empty() {
    parts.push(NamePart { text: replace(edit text, ""), is_bracketed })
  }
}

// A part that has been emptied takes the space before it too.
pub fn joined(parts: [NamePart]) -> Text {
  var name = ""
  for part in parts {
    if part.text.is_empty() { name = "{unicode.trim(name)}" } else { name.add(part.text) }
  }

  unicode.trim(name)
}

const pieces: List<Str> = ["(", ")", "（", "）", " ", "Zoë"]
type Pick = Int where 0 <= it < 6

test "a name's parts spell it, and every opening bracket is in one that's checked" (
  picks: List<Pick>,
) {
  name = picks.map(pick => pieces[pick]).join("")
  parts = parts_of(name)
  expect joined(parts) == name.trim()
  expect parts.all(part => part.is_bracketed == part.text.chars.any(c => c is '(' | '（'))
}
