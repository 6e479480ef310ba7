import json
import test_tabs { BrowserTab, css, open_tab }
import ./helpers { open_with, saved_library, saved_quiz, type_keys }
import ./words { key_letters }
import ./written { quiz_of }

with test_tabs

// The cursor is at Ben's second answer.
fn open_at_ben() -> BrowserTab {
  tab = open_with(quiz_of("ABC", ["Ada AAA", "Ben ...", "Cy CCC"]), "/?show=answers")
  type_keys(tab, "b")
  tab
}

test "a letter doesn't land on the child who moved up when another tab removed one" {
  tab = open_at_ben()
  other = open_tab("/?show=answers")
  other.click(css("#cell-1-0"))
  other.click("Edit this child")
  other.click("Remove")
  type_keys(tab, "d")
  expect saved_quiz(tab).children == quiz_of("ABC", ["Ben B..", "Cy CCC"]).children
}

test "a letter doesn't land in the quiz that's shown when another tab deletes this one" {
  tab = open_at_ben()
  other = open_tab("/")
  other.click("My quizzes")
  other.click("Delete Quiz")
  other.click("Delete")
  remaining = saved_quiz(tab)
  type_keys(tab, "d")
  expect saved_quiz(tab) == remaining
}

test "a tab that slept through another's save doesn't erase it with its next letter" {
  tab = open_at_ben()
  text = tab.stored(:unsent, "answer-grid") else panic("a letter has been typed")
  tab.store(:unsent, "answer-grid", text.replace(`"Cy"`, `"Cyrus"`), is_heard: false)
  type_keys(tab, "d")
  expect saved_quiz(tab) == quiz_of("ABC", ["Ada AAA", "Ben BD.", "Cyrus CCC"])
}

type Place = Int where 0 <= it < 3

type Edit =
  | remove_child(Place)
  | remove_question(Place)
  | answer(Place, Place)
  | add_child
  | add_question
  | retitle

fn make(edit quiz: Quiz, theirs: Edit) {
  (children, questions) = (quiz.children.size, quiz.questions.size)
  match theirs {
    :remove_child(child) => if child < children { quiz.remove_child(child) }
    :remove_question(at) => if at < questions and questions > 1 { quiz.remove_question(at) }
    :answer(child, at) => if child < children and at < questions {
      quiz.set_answer(child, at, :unclear)
    }
    :add_child => quiz.add_child("Di")
    :add_question => quiz.add_question()
    :retitle => quiz.title = "Theirs"
  }
}

// What a key pressed at Ben's second answer is meant to do, wherever he and the questions now are.
// Each question is known by its key.
fn as_meant(theirs: Quiz, key: Str) -> Quiz {
  var meant = theirs
  ben = theirs.children.find_where(child => child.name == "Ben") else return theirs
  for at, question in theirs.questions {
    match (key, key_letters(question)[..]) {
      ("d", "B") => meant.set_answer(ben, at, :chose(:d))
      ("enter", "B" | "C") => meant.set_answer(ben, at, :blank)
      ("backspace" | "ctrl+z", "A") => meant.set_answer(ben, at, :untyped)
      else => {}
    }
  }

  meant
}

test "whatever another tab has done, a key does what was meant or nothing at all" (
  edits: [Edit; 2],
  is_heard: Bool,
) {
  tab = open_at_ben()
  var stored = saved_library(tab)
  for theirs in edits {
    stored.change(stored.last_opened, it => make(edit it, theirs))
    tab.store(:unsent, "answer-grid", json.encode(stored), is_heard: is_heard)
  }

  theirs = saved_quiz(tab)
  key = each("d", "enter", "backspace", "delete", "ctrl+z")
  tab.press(key)
  expect saved_quiz(tab) == theirs or saved_quiz(tab) == as_meant(theirs, key)
}
