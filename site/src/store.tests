import test_tabs { BrowserTab, css, open_tab }
import ./helpers {
  change_as_another_tab, edit_child, open_with, remove_child, save_as_another_tab, saved_library,
  saved_quiz, type_keys,
}
import ./words { key_letters }
import ./written { quiz_of }

with test_tabs

test "when the browser's storage is full, the teacher is told" {
  tab = open_with(quiz_of("AB", ["Ada .."]), "/?show=answers")
  tab.set_storage_full(true)
  type_keys(tab, "cd")
  expect tab.is_visible("Your changes couldn't be saved on this device.")
  expect tab.texts(css(".entry tbody td")) == ["C", "D"]
}

test "two tabs typing different papers in turn lose nothing" {
  one = open_with(quiz_of("AB", ["Ada ..", "Ben .."]), "/?show=answers")
  other = open_tab("/?show=answers")
  other.press("down")
  for (tab, key) in [(one, "a"), (other, "c"), (one, "b"), (other, "d")] { tab.press(key) }
  expect saved_quiz(one) == quiz_of("AB", ["Ada AB", "Ben CD"])
  expect one.texts(css(".entry td")) == other.texts(css(".entry td"))
}

test "a second tab sees a change, and its own Undo can't erase it" {
  (one, other) = (open_tab("/"), open_tab("/"))
  one.click("Leave out")
  expect other.texts(css(".marks tbody .score"))[0] == "13/13" and other.is_disabled("Undo")
}

// The cursor is at Ben's second answer.
fn open_at_ben() -> BrowserTab {
  tab = open_with(quiz_of("ABC", ["Ada AAA", "Ben ...", "Cy CCC"]), "/?show=answers")
  type_keys(tab, "b")
  tab
}

test "a letter doesn't land on the child who moved up when another tab removed one" {
  tab = open_at_ben()
  remove_child(open_tab("/"), 1)
  type_keys(tab, "d")
  expect saved_quiz(tab).children == quiz_of("ABC", ["Ben B..", "Cy CCC"]).children
  expect tab.is_visible("That changed nothing. Pick a cell or a child first.")
  expect tab.texts(css(".position h2")) == ["Which paper?"]
  expect tab.count(css("[aria-selected=true]")) == 0

  tab.press("down")
  tab.press("right")
  type_keys(tab, "d")
  expect saved_quiz(tab).children == quiz_of("ABC", ["Ben BD.", "Cy CCC"]).children
  expect tab.texts(css(".entry [aria-selected=true]")) == [""]
}

test "a letter doesn't land in the quiz that's shown when another tab deletes this one" {
  tab = open_at_ben()
  other = open_tab("/")
  other.click("My quizzes")
  other.click("Delete Quiz")
  other.click("Delete")
  remaining = saved_quiz(tab)
  type_keys(tab, "d")
  expect saved_quiz(tab) == remaining
}

test "a tab that slept through another's save doesn't erase it with its next letter" {
  tab = open_at_ben()
  _ = change_as_another_tab(tab, it => it.rename_child(2, "Cyrus"), is_heard: false)
  type_keys(tab, "d")
  var both = quiz_of("ABC", ["Ada AAA", "Ben BD.", "Cy CCC"])
  both.rename_child(2, "Cyrus")
  expect saved_quiz(tab) == both
}

test "a tab that has slept shows the other's work as soon as it's looked at" {
  tab = open_at_ben()
  tab.hide()
  _ = change_as_another_tab(tab, it => it.rename_child(2, "Cyrus"), is_heard: false)
  tab.show()
  expect tab.texts(css(".entry tbody th")) == ["Ada", "Ben", "Cyrus"]
}

test "another tab's work on a different quiz leaves the cursor and Undo alone" {
  tab = open_at_ben()
  other = open_tab("/")
  other.click("New quiz")
  other.click("Start typing")
  type_keys(other, "abc")
  expect tab.texts(css(".position > *")) == ["Ben", "Question 2"] and tab.is_enabled("Undo")
}

test "Copy in a tab that has slept doesn't copy the note that has taken its place" {
  tab = open_with(quiz_of("A", ["Ada A", "Ben B"]), "/?show=notes")
  _ = change_as_another_tab(tab, it => it.remove_child(0), is_heard: false)
  tab.click("Copy the note for {each("Ada", "Ben")}")
  expect tab.copied() is none and tab.texts(css(".note p:first-child")) == ["Dear family of Ben,"]
}

test "a click in a tab that has slept doesn't remove whatever has taken its question's place" {
  tab = open_with(quiz_of("ABC", ["Ada AAA"]), "/?show=questions")
  tab.click("More for Q2")
  var stored = saved_library(tab)
  id = stored.last_opened
  if each(true, false) { stored.change(id, it => it.remove_question(0)) } else { stored.remove(id) }
  save_as_another_tab(tab, stored, is_heard: false)
  tab.click("Remove the question")
  expect saved_library(tab) == stored
}

test "two tabs can't give two children the same name between them" {
  tab = open_at_ben()
  edit_child(tab, 2, column: 1)
  tab.type("Name", "Di")
  stored = change_as_another_tab(tab, it => it.add_child("Di"), is_heard: each(true, false))
  if tab.is_visible("Rename") { tab.click("Rename") }
  expect saved_library(tab) == stored
}

type Place = Int where 0 <= it < 3

type Edit =
  | remove_child(Place)
  | remove_question(Place)
  | answer(Place, Place)
  | add_child
  | add_question
  | retitle

fn make(edit quiz: Quiz, theirs: Edit) {
  (children, questions) = (quiz.children.size, quiz.questions.size)
  match theirs {
    :remove_child(child) => if child < children { quiz.remove_child(child) }
    :remove_question(at) => if at < questions and questions > 1 { quiz.remove_question(at) }
    :answer(child, at) => if child < children and at < questions {
      quiz.set_answer(child, at, :unclear)
    }
    :add_child => quiz.add_child("Di {children + quiz.removed_names.size}")
    :add_question => quiz.add_question()
    :retitle => quiz.title = "Theirs"
  }
}

// What a key pressed at Ben's second answer is meant to do, wherever he and the questions now are.
// Each question is known by its key.
fn as_meant(theirs: Quiz, key: Str) -> Quiz {
  var meant = theirs
  ben = theirs.children.find_where(child => child.name == "Ben") else return theirs
  for at, question in theirs.questions {
    match (key, key_letters(question)[..]) {
      ("d", "B") => meant.set_answer(ben, at, :chose(:d))
      ("enter", "B" | "C") => meant.set_answer(ben, at, :blank)
      ("backspace" | "ctrl+z", "A") => meant.set_answer(ben, at, :untyped)
      else => {}
    }
  }

  meant
}

test "whatever another tab has done, the cursor is where it was meant to be or nowhere" (
  edits: [Edit; 3],
) {
  var ours = quiz_of("ABC", ["Ada AAA", "Ben ...", "Cy CCC"])
  left = typing.press(edit ours, Cursor(ours), :answer(:chose(:b)))
  var theirs = copy ours
  for one in edits { make(edit theirs, one) }

  (key, stroke) = each(
    ("d", Stroke.answer(:chose(:d))),
    ("enter", Stroke.end_paper),
    ("backspace", Stroke.backspace),
  )
  var typed = copy theirs
  _ = typing.press(edit typed, left.after_outside_change(ours, theirs), stroke)
  expect typed == theirs or typed == as_meant(theirs, key)
}

const each_kind: List<Edit> = [
  :remove_child(0), :remove_question(0), :answer(1, 2), :add_child, :add_question, :retitle,
]

test "a key does what was meant or nothing, whether or not this tab heard of the other's edit" {
  set_time_limit(120s)
  tab = open_at_ben()
  their_edit = each(each_kind)
  _ = change_as_another_tab(tab, it => make(edit it, their_edit), is_heard: each(true, false))

  theirs = saved_quiz(tab)
  key = each("d", "enter", "backspace", "delete", "ctrl+z")
  tab.press(key)
  expect saved_quiz(tab) == theirs or saved_quiz(tab) == as_meant(theirs, key)
}
