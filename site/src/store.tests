import test_tabs { BrowserTab, css, open_tab }
import ./helpers { open_with, saved_quiz, type_keys }
import ./written { quiz_of }

with test_tabs

// The cursor is at Ben's second answer.
fn open_at_ben() -> BrowserTab {
  tab = open_with(quiz_of("ABC", ["Ada AAA", "Ben ...", "Cy CCC"]), "/?show=answers")
  type_keys(tab, "b")
  tab
}

test "a letter doesn't land on the child who moved up when another tab removed one" {
  tab = open_at_ben()
  other = open_tab("/?show=answers")
  other.click(css("#cell-1-0"))
  other.click("Edit this child")
  other.click("Remove")
  type_keys(tab, "d")
  expect saved_quiz(tab).children == quiz_of("ABC", ["Ben B..", "Cy CCC"]).children
}

test "a letter doesn't land in the quiz that's shown when another tab deletes this one" {
  tab = open_at_ben()
  other = open_tab("/")
  other.click("My quizzes")
  other.click("Delete Quiz")
  other.click("Delete")
  remaining = saved_quiz(tab)
  type_keys(tab, "d")
  expect saved_quiz(tab) == remaining
}

test "a tab that slept through another's save doesn't erase it with its next letter" {
  tab = open_at_ben()
  text = tab.stored(:unsent, "answer-grid") else panic("a letter has been typed")
  tab.store(:unsent, "answer-grid", text.replace(`"Cy"`, `"Cyrus"`), is_heard: false)
  type_keys(tab, "d")
  expect saved_quiz(tab) == quiz_of("ABC", ["Ada AAA", "Ben BD.", "Cyrus CCC"])
}
