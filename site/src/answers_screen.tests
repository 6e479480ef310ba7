import test_tabs { BoundingBox, BrowserTab, css, role }
import ./helpers { open_with, remove_child, saved_quiz, type_keys }
import ./written { quiz_of }

with test_tabs

fn open_empty() -> BrowserTab {
  open_with(quiz_of("...", ["Ada ...", "Ben ..."]), "/?show=answers")
}

fn position(tab: BrowserTab) -> Text { tab.texts(css(".position > *")).join(", ") }

test "the key and the papers are typed without touching the mouse" {
  tab = open_empty()
  expect position(tab) == "The key, Question 1"
  type_keys(tab, "abcA x2")
  expect position(tab) == "Ben, Question 2" and tab.is_visible("1 of 2 papers typed")
  tab.press("enter")
  expect position(tab) == "Ben, End of the line. Pick a cell or a child to go on."
  expect tab.texts(css(".entry td")) == ["A", "B", "C", "A", "–", "?", "B", "–", "–"]
  expect saved_quiz(tab) == quiz_of("ABC", ["Ada A-?", "Ben B--"])
  tab.click("Staircase")
  expect tab.texts(css(".marks tbody .score")) == ["1/3", "0/1"]
}

test "a letter that isn't a choice is refused, and the teacher is told" {
  tab = open_empty()
  type_keys(tab, "aev")
  expect position(tab) == "The key, Question 2"
  expect tab.is_visible("E isn't one of this quiz's choices, so the cursor hasn't moved.")
  expect tab.is_visible("V isn't one of this quiz's choices, so the cursor hasn't moved.")
}

test "a shortcut such as Ctrl+C types nothing" {
  tab = open_empty()
  tab.press("ctrl+c")
  expect position(tab) == "The key, Question 1"
}

test "Undo takes the cursor back with the answer, so typing carries on in step" {
  tab = open_empty()
  type_keys(tab, "abcddd")
  tab.press("ctrl+z")
  expect position(tab) == "Ada, Question 3"
  tab.click("Undo")
  type_keys(tab, "ab")
  expect saved_quiz(tab) == quiz_of("ABC", ["Ada DAB", "Ben ..."])
}

test "a click or an arrow moves the cursor, and a new key leaves the answers alone" {
  tab = open_with(quiz_of("ABC", ["Ada ABD", "Ben CCD"]), "/?show=answers")
  tab.click(css("#cell-1-1"))
  tab.press("up")
  tab.press("right")
  type_keys(tab, "d")
  expect saved_quiz(tab) == quiz_of("ABD", ["Ada ABD", "Ben CCD"])
}

test "the keypad types too, and hands the keyboard back" {
  tab = open_empty()
  for label in ["A", "B", "C", "D", "Backspace", "Unclear", "Rest blank", "Blank"] {
    tab.click(role(:button, label))
  }

  type_keys(tab, "b")
  expect saved_quiz(tab) == quiz_of("ABC", ["Ada ?--", "Ben -B."])
}

test "after a reload, typing starts at the first empty paper" {
  tab = open_empty()
  type_keys(tab, "abcddd")
  tab.reload()
  expect position(tab) == "Ben, Question 1"
}

test "after a reload, a half-typed paper goes on where it was left" {
  tab = open_with(quiz_of("ABCD", ["Ada A.CD", "Ben AB..", "Cy ...."]), "/?show=answers")
  type_keys(tab, "cda")
  expect saved_quiz(tab) == quiz_of("ABCD", ["Ada A.CD", "Ben ABCD", "Cy A..."])
}

test "with several half-typed papers, nothing is typed until a child is picked" {
  quiz = quiz_of("ABCD", ["Ada A...", "Ben AB..", "Cy ...."])
  tab = open_with(quiz, "/?show=answers")
  type_keys(tab, "cda")
  expect saved_quiz(tab) == quiz
  expect position(tab) == "Which paper?, Pick a cell or a child to type."

  tab.type("Find or add a child", "Ben")
  tab.press("enter")
  type_keys(tab, "cda")
  expect saved_quiz(tab) == quiz_of("ABCD", ["Ada A...", "Ben ABCD", "Cy A..."])
}

test "a half-typed paper goes on after another child is removed, even with no key" {
  tab = open_with(quiz_of("...", ["Ada ...", "Ben .B.", "Cy ABC"]), "/?show=answers")
  expect position(tab) == "Ben, Question 3"
  remove_child(tab, 1)
  expect position(tab) == "Ben, Question 3"
}

test "after a reload, a half-typed key goes on where it was left" {
  tab = open_with(quiz_of("AB..", ["Ada ...."]), "/?show=answers")
  type_keys(tab, "cda")
  expect saved_quiz(tab) == quiz_of("ABCD", ["Ada A..."])
}

test "a half-typed key isn't resumed once a paper is started" {
  tab = open_with(quiz_of("AB..", ["Ada ABCD", "Ben ...."]), "/?show=answers")
  expect position(tab) == "Ben, Question 1"
}

test "a letter after the last paper is refused, and the teacher is told" {
  tab = open_empty()
  type_keys(tab, "abcabcabcd")
  expect tab.is_visible("That wasn't typed, since the line has ended. Pick where to go on.")
  expect saved_quiz(tab) == quiz_of("ABC", ["Ada ABC", "Ben ABC"])
}

test "a key that's held down types one answer" {
  tab = open_empty()
  tab.key_down("a")
  for _ in 0..3 { tab.key_repeat("a") }
  tab.key_up("a")
  expect position(tab) == "The key, Question 2"
}

test "Delete empties just the cursor's cell, in a paper or in the key" {
  tab = open_with(quiz_of("ABC", ["Ada ABD", "Ben CCD"]), "/?show=answers")
  tab.click(css("#cell-2-1"))
  tab.press("delete")
  tab.click(css("#cell-0-2"))
  tab.press(each("delete", "backspace"))
  expect saved_quiz(tab) == quiz_of("AB.", ["Ada ABD", "Ben C.D"])
}

test "a key that's pressed on opening a finished quiz doesn't change its key" {
  finished = quiz_of("ABC", ["Ada ABD", "Ben C.C"])
  tab = open_with(finished, "/?show=answers")
  tab.press(each("space", "d", "backspace"))
  expect saved_quiz(tab) == finished
  expect position(tab) == "Which paper?, Pick a cell or a child to type."
}

test "a quiz with no questions, from a backup that was edited by hand, takes no keys" {
  tab = open_with(quiz_of("", ["Ada "]), "/?show=answers")
  tab.press(each("a", "down"))
  expect saved_quiz(tab) == quiz_of("", ["Ada "])
}

fn open_class_of_20(width: Int, height: Int, questions: Size) -> BrowserTab {
  papers = List.filled_by(20, at => "Child {at} {".".repeat(questions)}")
  tab = open_with(quiz_of("A".repeat(questions), papers.map(paper => paper[..])), "/?show=answers")
  tab.resize(width, height)
  tab
}

// The browser scrolls by whole pixels, so an edge may be out by a fraction of one.
fn inset(box: BoundingBox) -> BoundingBox {
  BoundingBox { x: box.x + 1, y: box.y + 1, width: box.width - 2, height: box.height - 2 }
}

fn is_inside(inner: BoundingBox, outer: BoundingBox) -> Bool {
  inner.x >= outer.x
    and inner.y >= outer.y
    and inner.x + inner.width <= outer.x + outer.width
    and inner.y + inner.height <= outer.y + outer.height
}

// Each is in the window, and isn't under the page's bars or the grid's headings.
fn expect_keypad_and_cursor_in_view(tab: BrowserTab, width: Int, height: Int) {
  window = BoundingBox { x: 0, y: 0, width: F64(width), height: F64(height) }
  bars = tab.bounding_boxes(css(".shell > header, .shell nav"))
  cell = inset(tab.bounding_box(css(".entry [aria-selected=true]")))
  for box in tab.bounding_boxes(css(".keypad button")).map(inset) + [cell] {
    expect is_inside(box, window) and not bars.any(bar => bar.overlaps(box))
  }

  expect is_inside(cell, tab.bounding_box(css(".scroller")))
  expect not tab.bounding_boxes(css(".entry thead, .entry .current .name"))
    .any(it => it.overlaps(cell))
}

test "on a phone held sideways, the keypad and the cursor stay in view" {
  set_time_limit(120s)
  tab = open_class_of_20(844, 390, 10)
  for _ in 0..60 {
    tab.tap(role(:button, "A"))
    expect_keypad_and_cursor_in_view(tab, 844, 390)
  }

  expect tab.is_visible("6 of 20 papers typed")
}

const windows: List<(Int, Int)> = [
  (480, 320), (568, 320), (667, 375), (740, 300), (932, 430), (1024, 400), (1024, 768),
  (320, 568), (360, 640), (390, 844), (768, 1024),
]

test "whatever the window's shape, they stay in view along a paper and down the class" {
  set_time_limit(120s)
  (width, height) = each(windows)
  tab = open_class_of_20(width, height, 18)
  (letter, rest) = (role(:button, "A"), role(:button, "Rest blank"))
  for button in List.filled(18, letter)
      + List.filled_by(20, at => if at % 2 == 0 { letter } else { rest }) {
    tab.click(button)
    expect_keypad_and_cursor_in_view(tab, width, height)
  }

  expect tab.is_visible("11 of 20 papers typed")
}
