import ./written { quiz_of }

// In `keys`, a newline is Enter, < is Backspace and > moves down.
fn typed(start: Quiz, keys: Str, from: Cell? = none) -> (Quiz, Cursor) {
  var quiz = start
  var cursor = if from is some(cell) { Cursor { cell } } else { Cursor(quiz) }
  for key in keys.chars {
    stroke: Stroke = match key {
      '\n' => :end_paper
      '<' => :backspace
      '>' => :move(:down)
      else => stroke_for("{key}") else panic("that key does nothing")
    }

    cursor = press(edit quiz, cursor, stroke)
  }

  (quiz, cursor)
}

fn empty() -> Quiz { quiz_of("...", ["Ada ...", "Ben ..."]) }

test "the key and then each paper are typed one letter after another" {
  expect typed(empty(), "abcA x312").0 == quiz_of("ABC", ["Ada A-?", "Ben CAB"])
}

test "a letter too many at the very end changes nothing" {
  (quiz, cursor) = typed(empty(), "abcabcabcd")
  expect quiz == quiz_of("ABC", ["Ada ABC", "Ben ABC"]) and cursor.arrival is :stopped
  expect typed(empty(), "abcabcabc<d").0 == quiz_of("ABC", ["Ada ABC", "Ben ABD"])
}

test "Enter leaves the rest of a paper blank" {
  expect typed(empty(), "abca\nbb\nc").0 == quiz_of("ABC", ["Ada A--", "Ben BB-"])
}

test "Enter after a whole paper doesn't skip the next child, but Down does" {
  expect typed(empty(), "abc\nabc\nd").0 == quiz_of("ABC", ["Ada ABC", "Ben D.."])
  expect typed(empty(), "abc>d").0 == quiz_of("ABC", ["Ada ...", "Ben D.."])
}

test "Enter keeps the answers that are already typed" {
  start = quiz_of("ABC", ["Ada A.C"])
  expect typed(start, "\n", from: Cell { line: 1, column: 0 }).0 == quiz_of("ABC", ["Ada A-C"])
}

test "Backspace takes back the last letters, even from the paper before" {
  expect typed(empty(), "abcabc<<dd").0 == quiz_of("ABC", ["Ada ADD", "Ben ..."])
  expect typed(empty(), "abca<<<").0 == quiz_of("ABC", ["Ada ...", "Ben ..."])
}

test "Backspace after a correction takes back the correction, and not the next answer" {
  start = quiz_of("ABC", ["Ada ABC"])
  expect typed(start, "d<", from: Cell { line: 1, column: 1 }).0 == quiz_of("ABC", ["Ada A.C"])
}

test "the cursor passes over papers that are already typed" {
  start = quiz_of("AB", ["Ada ..", "Ben AB", "Cy .."])
  expect typed(start, "ccdd").0 == quiz_of("AB", ["Ada CC", "Ben AB", "Cy DD"])
}

test "each key stands for the answer that the help says" {
  keys = "abcdeABCDE12345 -0xX?"
  expect typed(quiz_of("A".repeat(21), ["Ada {".".repeat(21)}"]), keys).0.children
    == quiz_of("A".repeat(21), ["Ada ABCDEABCDEABCDE---???"]).children
  expect stroke_for("Enter") == :end_paper and stroke_for("Backspace") == :backspace
  expect stroke_for("Delete") == :delete and stroke_for("f") is none and stroke_for("6") is none
}

test "a reload at any point in a pile changes nothing about where the letters go" {
  keys = "abcA x312"
  cut = each(0..=keys.size)
  expect typed(typed(empty(), keys[..cut]).0, keys[cut..]).0 == typed(empty(), keys).0
}
