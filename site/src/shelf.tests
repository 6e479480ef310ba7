import json
import test_tabs { BrowserTab, css, open_tab, role }
import ./helpers {
  choose_backup, download_backup, enter, open_follow_up, open_quiz, open_with, saved_library,
  saved_quiz, start_follow_up, type_keys,
}
import ./written { quiz_of }

with test_tabs

const example_title = "Fractions, decimals and subtraction"

fn open_shelf() -> BrowserTab {
  tab = open_with(quiz_of("AB", ["Ada AC"]))
  tab.click("My quizzes")
  tab
}

test "the newest quiz is listed first, and an earlier one can be opened" {
  tab = open_shelf()
  expect tab.texts(css(".shelf small")) == ["1 child, 2 questions", "23 children, 14 questions"]
  tab.click(role(:button, example_title))
  tab.reload()
  expect tab.texts(css("h1")) == [example_title]
}

test "a quiz is deleted only after a yes, and the example returns when none is left" {
  tab = open_shelf()
  tab.click("Delete {example_title}")
  tab.click("Cancel")
  expect tab.count(css(".shelf li")) == 2
  tab.click("Delete {example_title}")
  tab.click("Delete")
  expect tab.texts(css(".shelf .link")) == ["Quiz"]
  tab.click("Delete Quiz")
  tab.click("Delete")
  expect tab.texts(css(".shelf .link")) == [example_title]
}

test "a backup carries quizzes to another browser, and opening it twice adds nothing" {
  backup = download_backup(open_shelf())
  home = open_tab("/", browser: "home")
  home.click("My quizzes")
  choose_backup(home, backup)
  expect home.is_visible("Added 1 quiz from the backup.")
  choose_backup(home, backup)
  expect home.is_visible("Every quiz in that backup is already here.")
  home.click(role(:button, "Quiz"))
  expect saved_quiz(home) == quiz_of("AB", ["Ada AC"])
}

test "a file that isn't a backup changes nothing" {
  tab = open_shelf()
  choose_backup(tab, each("", "Ada,A,B", `{"quizzes":[],"last_opened":1,"next_id":2}`))
  expect tab.is_visible("That file isn't a backup from this page. Nothing has changed.")
  expect tab.count(css(".shelf li")) == 2
}

test "the teacher is told if what was saved can't be read" {
  tab = open_tab("/")
  expect tab.count(css(".alert.danger")) == 0
  tab.store(:unsent, "answer-grid", "damaged")
  expect tab.has_text(css(".alert.danger"), "couldn't be read")
}

test "typing and Undo carry on after a visit to My quizzes that opens no other" {
  tab = open_with(quiz_of("AB", ["Ada ..", "Ben .."]), "/?show=answers")
  type_keys(tab, "c")
  tab.click("My quizzes")
  match each("back up", "restore", "delete another") {
    "back up" => tab.click("Save a backup")
    "restore" => choose_backup(tab, json.encode(saved_library(tab)))
    else => {
      tab.click("Delete {example_title}")
      tab.click("Delete")
    }
  }

  tab.click(role(:button, each("Done", "Quiz")))
  expect tab.texts(css(".position > *")) == ["Ada", "Question 2"] and tab.is_enabled("Undo")
}

fn delete_first(tab: BrowserTab) {
  tab.click("My quizzes")
  tab.click("Delete First")
  expect tab.has_text(css("dialog.confirm"), "Its follow-up, “Second”, will keep its own answers")
  tab.click("Delete")
  expect tab.count(css(".shelf .follows")) == 0
  tab.click("Done")
}

test "once its first quiz is deleted, a follow-up keeps its papers and still holds back its names" {
  tab = open_follow_up()
  tab.click("Notes")
  enter(tab, "Your own line for Ada", "She helped Finn.")
  papers = saved_quiz(tab).children
  expect tab.screen().contains("last time") and tab.is_enabled("Undo")

  delete_first(if each(true, false) { tab } else { open_tab("/") })
  expect saved_quiz(tab).children == papers and not tab.screen().contains("last time")
  expect tab.is_disabled("Undo")
  tab.reload()
  expect tab.has_text(css(".held"), "“She helped Finn.” is left out")
  expect tab.texts(css(".note")).all(note => not note.contains("Finn"))
  tab.click("Progress")
  expect tab.has_text(css(".empty"), "This quiz doesn't follow another")
}

test "the warning names every follow-up of that quiz, and no other" {
  tab = open_follow_up()
  start_follow_up(tab, [], title: "Third")
  open_quiz(tab, "First")
  start_follow_up(tab, [], title: "Again")
  tab.click("My quizzes")
  tab.click("Delete Third")
  expect not tab.has_text(css("dialog.confirm"), "follow-up")
  tab.click("Cancel")
  tab.click("Delete First")
  expect tab.has_text(css("dialog.confirm"), "Its follow-ups, “Second” and “Again”, will keep")
  tab.click("Delete")
  expect tab.texts(css(".shelf .follows")) == ["Follows “Second”"]
}
