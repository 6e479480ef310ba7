import test_tabs { css, open_tab }
import ./fixtures { with_ben_unfinished }
import ./helpers {
  body_of, enter, note_of, open_follow_up, open_quiz, open_with, paragraphs_of, printed,
}
import ./quiz { Quiz }
import ./written { quiz_of, tag_mistake, tag_skill }

with test_tabs

test "each finished paper has a note, and the teacher is told whose haven't" {
  tab = open_with(with_ben_unfinished(), "/?show=notes")
  expect tab.texts(css(".note p:first-child")) == ["Dear family of Ada,", "Dear family of Leo,"]
  expect tab.has_text(css(".waiting"), "There's none for Ben, whose answers aren't all typed.")
  expect tab.is_visible("Print 2 notes") and tab.has_text(css(".waiting"), "on one side only")
}

test "one note can be picked, signed, added to and copied" {
  tab = open_with(with_ben_unfinished(), "/?show=notes")
  tab.type("Whose note", "Leo")
  expect tab.is_visible("Print 1 note")
  enter(tab, "Signed by", "Mr Lee")
  tab.type("Your own line for Leo", "Well done!")
  tab.click("Copy the note for Leo")
  expect tab.copied()
    == "Dear family of Leo,\n\nWe did a short quiz in class, “Quiz”. Leo got 2 out of 2.\n\nWell done!\n\nBest wishes,\nMr Lee"
}

test "with nothing typed, there's nothing to print" {
  tab = open_with(quiz_of("A", ["Ada ."]), "/?show=notes")
  expect tab.is_disabled("Print 0 notes") and tab.has_text(css(".empty"), "whole paper")
}

test "a corrected key reaches the notes" {
  tab = open_tab("/?show=notes")
  expect tab.has_text(css(".sheet:first-child"), "Amara got 13 out of 14.")
  tab.click("Check it in the staircase")
  tab.click("Change key to C")
  tab.click("Notes")
  expect tab.has_text(css(".sheet:first-child"), "Amara got 14 out of 14.")
}

// Leo's name is in every kind of phrase, and Ada comes last, so her card isn't at her own position.
fn full_of_leo() -> Quiz {
  var quiz = quiz_of("AAAAAAAA", ["Ben ........", "Leo AAAAAAAA", "Ada AABBCCDD"])
  (quiz.title, quiz.signature) = ("Leo's quiz", "Leo's mum")
  tag_skill(edit quiz, "Leo's sums", [0, 1])
  tag_skill(edit quiz, "Leo's shapes", [6, 7])
  tag_mistake(edit quiz, "Copies Leo", "..BB")
  tag_mistake(edit quiz, "Counts on", "....CC")
  quiz.tips["Counts on"] = "Ask Leo."
  quiz.set_comment(1, "Top of the class.")
  quiz.set_comment(2, "Nearly as good as Leo.")
  quiz
}

test "what's shown, copied and printed is the note, and not a word more" {
  note: List<Text> = [
    "Dear family of Ada,",
    "We did a short quiz in class. Ada got 2 out of 8.",
    "A mix-up showed in more than one question: “Counts on”. We will go over it in class.",
    "Best wishes",
  ]
  tab = open_with(full_of_leo(), "/?show=notes")
  expect paragraphs_of(tab, "Ada") == note
  tab.click("Copy the note for Ada")
  expect tab.copied() == note.join("\n\n")

  tab.type("Whose note", "Ada")
  expect printed(tab) == note.join(" ")
}

test "a dialog that's left open isn't printed over the notes" {
  tab = open_with(full_of_leo(), "/?show=notes")
  tab.type("Whose note", "Ada")
  alone = printed(tab)
  tab.click(each("New quiz", "My quizzes"))
  expect tab.is_visible(css("dialog h2"))
  expect printed(tab) == alone
}

test "a follow-up's notes tell of what has cleared, and of no other result" {
  tab = open_follow_up()
  tab.click("Notes")
  expect body_of(tab, "Ada") == [
    "What went well: Adding and Shapes.",
    "A mix-up from last time has cleared up: “Counts on”.",
  ]
  expect body_of(tab, "Ben") == [
    "What went well: Shapes.",
    "A mix-up showed in more than one question: “Counts on”. We will go over it in class. To try at home: Use coins.",
  ]
  expect body_of(tab, "Cy") == ["What went well: Adding and Shapes."]
    and body_of(tab, "Dev").is_empty()
  expect body_of(tab, "Eva") == [
    "What went well: Shapes.",
    "Better than last time: Shapes.",
    "More practice would help with: Adding.",
  ]
}

test "correcting either key reaches a follow-up's notes" {
  tab = open_follow_up()
  is_in_first = each(true, false)
  if is_in_first { open_quiz(tab, "First") }
  tab.click("Questions")
  tab.click(if is_in_first { "Q2 B is right" } else { "Q1 B is right" })
  open_quiz(tab, "Second")
  tab.click("Notes")
  expect body_of(tab, "Ada") == ["What went well: Adding and Shapes."]
  expect tab.has_text(note_of("Cy"), "has cleared up: “Counts on”.") == not is_in_first
}
