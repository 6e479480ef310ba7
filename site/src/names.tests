test "a name is found however it's written" {
  text =
    each("Like Zoë.", "ZOE's way", "zoes way", "(Zoe’s)", "Ada/Zoe", "the O'Neils", "Zoe\u{308}")
  expect mentions(text, "Zoë O'Neil")
}

test "a name inside a longer word isn't a mention" {
  expect not mentions("the same total", "Sam") and not mentions("it has tens", "Ha")
}

test "an initial isn't a mention, unless the name has nothing else" {
  expect not mentions("draw a line", "Sam A.")
  expect mentions("sits by J.B.", "J. B.") and not mentions("part b", "J. B.")
}

test "a name is found in a script that has endings, or no spaces" {
  expect mentions("как у Ивана", "Иван П.") and not mentions("по порядку", "Иван П.")
  expect mentions("和小明一样", "小明")
}

test "a name with no letters is never found" {
  expect not mentions("12 and 13", "12") and not mentions("", "")
}
