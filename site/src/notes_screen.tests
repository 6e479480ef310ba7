import test_tabs { BrowserTab, css, open_tab }
import ./helpers { enter, open_with }
import ./written { quiz_of }

with test_tabs

fn open_notes() -> BrowserTab {
  open_with(quiz_of("AA", ["Ada AB", "Ben A.", "Leo AA"]), "/?show=notes")
}

test "each finished paper has a note, and the teacher is told whose haven't" {
  tab = open_notes()
  expect tab.texts(css(".note p:first-child")) == ["Dear family of Ada,", "Dear family of Leo,"]
  expect tab.has_text(css(".waiting"), "There's none for Ben, whose answers aren't all typed.")
  expect tab.is_visible("Print 2 notes")
}

test "one note can be picked, signed, added to and copied" {
  tab = open_notes()
  tab.type("Whose note", "Leo")
  expect tab.is_visible("Print 1 note")
  enter(tab, "Signed by", "Mr Lee")
  tab.type("Your own line for Leo", "Well done!")
  tab.click("Copy the note for Leo")
  expect tab.copied()
    == "Dear family of Leo,\n\nWe did a short quiz in class, “Quiz”. Leo got 2 out of 2.\n\nWell done!\n\nBest wishes,\nMr Lee"
}

test "a line that names a classmate is kept out of the note, and off the paper" {
  tab = open_notes()
  tab.type("Whose note", "Ada")
  enter(tab, "Your own line for Ada", "She helped Leo.")
  expect tab.texts(css(".held")) == [
    "“She helped Leo.” is left out of this note, since it may mention Leo. Reword it to put it back.",
  ]
  tab.set_printing(true)
  expect tab.screen().contains("Ada got 1 out of 2.")
  expect not tab.screen().contains("Leo") and not tab.screen().contains("Ben")
  tab.set_printing(false)
  enter(tab, "Your own line for Ada", "She helped a friend.")
  expect tab.has_text(css(".note"), "She helped a friend.") and tab.count(css(".held")) == 0
}

test "a corrected key reaches the notes" {
  tab = open_tab("/?show=notes")
  expect tab.has_text(css(".sheet:first-child"), "Amara got 13 out of 14.")
  tab.click("Check it in the staircase")
  tab.click("Change key to C")
  tab.click("Notes")
  expect tab.has_text(css(".sheet:first-child"), "Amara got 14 out of 14.")
}

test "with nothing typed, there's nothing to print" {
  tab = open_with(quiz_of("A", ["Ada ."]), "/?show=notes")
  expect tab.is_disabled("Print 0 notes") and tab.has_text(css(".empty"), "whole paper")
}

test "a title that names a classmate isn't printed above the note either" {
  var quiz = quiz_of("A", ["Ada A", "Leo ."])
  quiz.title = "Leo's quiz"
  tab = open_with(quiz, "/?show=notes")
  expect tab.screen().contains("Leo's quiz")
  tab.set_printing(true)
  expect tab.screen().contains("Ada got 1 out of 1.") and not tab.screen().contains("Leo")
}
