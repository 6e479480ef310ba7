test "a name is found however it's written" {
  text =
    each("Like Zoë.", "ZOE's way", "zoes way", "(Zoe’s)", "Ada/Zoe", "the O'Neils", "Zoe\u{308}")
  expect mentions(text, "Zoë O'Neil")
}

test "a name inside a longer word isn't a mention" {
  expect not mentions("the same total", "Sam") and not mentions("it has tens", "Ha")
}

test "an initial isn't a mention, unless the name has nothing else" {
  expect not mentions("draw a line", "Sam A.")
  expect mentions("sits by J.B.", "J. B.") and not mentions("part b", "J. B.")
}

test "a name is found in a script that has endings, or no spaces" {
  expect mentions("как у Ивана", "Иван П.") and not mentions("по порядку", "Иван П.")
  expect mentions("和小明一样", "小明")
}

test "a name with no letters is never found" {
  expect not mentions("12 and 13", "12") and not mentions("", "")
}

test "a name is found with or without its hyphen or apostrophe" {
  (one, other) = each(("O'Neil", "ONeil"), ("Mary-Jane", "Maryjane"), ("D’Arcy", "Darcy"))
  expect mentions("Like {one}.", other) and mentions("{other}'s way", one)
  expect mentions("{one}'s way", other)
}

test "a child who goes by two initials is found by them" {
  expect mentions("Sits with {each("T.J.", "TJ", "T. J.")}", each("T.J. Smith", "T. J.", "T.J."))
  expect mentions("Sits with T.J.", "TJ Smith")
}

test "a name is found where it touches another script" {
  expect mentions("和Leo一样", "Leo")
    and mentions("Leo와 같이", "Leo")
    and mentions("Like Leo", "小明Leo")
}

test "a given name is found when the register has no space before it" {
  expect mentions("和小明一样", "王小明") and mentions("민준이처럼", "김민준")
  expect mentions("山田さんと", "山田太郎") and not mentions("小数", "王小明")
}

test "everyday words aren't run together to make a name" {
  expect not mentions("It is a good time, as always.", each("Isa", "Tim E.", "A.S.", "A. S. Khan"))
}

test "any name that's written as the register has it is found, whatever is round it" (
  letters: List<Char>,
  before: Text,
  after: Text,
) {
  name = letters.map(c => "{c}").join("")
  if not text_search.fold(name).chars.any(unicode.is_letter) { return }
  expect mentions("{before} {name}{each(" ", ", ", ".\n", "'s ")}{after}", name)
}

test "parts of a name are found when they're run together, or the register has them so" {
  (written, listed) = each(
    ("Darcy", "D'Arcy-Smith"),
    ("O'Neil-Smith", "Oneil"),
    ("Minjun", "Kim Min Jun"),
    ("MaryJane", "Mary Jane"),
    ("LeoP", "Leo P"),
    ("Leo", "LeoP"),
    ("T. J.", "TJ"),
  )
  expect mentions("Sits with {written} now.", listed)
}

const syllables: List<Str> = ["Kim", "Min", "Jun"]
const joints: List<Str> = [" ", "-", "'", ""]

test "any neighbouring parts of a name are found, however either side has joined them" {
  listed = "Kim{each(joints)}Min{each(joints)}Jun"
  first = each(0..3)
  parts = syllables[first..each(first + 1..=3)]
  written = each(parts.join(" "), parts.join("-"), parts.join(""), parts.join("").lower_ascii())
  expect mentions("Ask {each("", "ex-")}{written}{each("", "'s", "-Smith")} first.", listed)
}
