// The question that a note quotes as an example of a mix-up.
import test_tabs { BrowserTab, css, open_tab }
import ./fixtures { noticed, worded_quiz }
import ./helpers {
  body_of, enter, note_of, open_follow_up, open_quiz, open_with, printed, start_follow_up,
  type_keys,
}

with test_tabs

const tip = "To try at home: Use coins."

// Goes to Notes, and reads each example that's there, after the child's name.
fn examples(tab: BrowserTab) -> List<Text> {
  tab.click("Notes")
  tab.texts(css(".note")).flat_map(note => {
    name = note.cut(',').0.replace("Dear family of ", "")
    note.split_text("For example, we asked: “")
      .list()[1..]
      .map(rest => "{name}: {rest.cut_text("”").0}")
  })
}

test "a mix-up's example is the same on the screen, on paper and when copied" {
  tab = open_with(worded_quiz(), "/?show=questions")
  var lines: List<Text> = [noticed, "For example, we asked: “7 + 5”", tip]
  if each(false, true) {
    enter(tab, "Tip for Counts on", "")
    lines.truncate(2)
  }

  tab.click("Notes")
  tab.type("Whose note", "Ada")
  note: List<Text> = [
    "Dear family of Ada,",
    "We did a short quiz in class, “First”. Ada got 4 out of 6.",
    "What went well: Shapes.",
    lines.join("\n"),
    "Best wishes",
  ]
  expect tab.texts(css(".note p")) == note.map(paragraph => paragraph.replace("\n", " "))
  tab.click("Copy the note for Ada")
  expect tab.copied() == note.join("\n\n")
  expect printed(tab) == note.join(" ").replace("\n", " ")
}

test "a gap in a wording is kept on the screen, on paper and when copied" {
  var quiz = worded_quiz()
  quiz.change_question(0, question => question.wording = "7 +      = 12")
  quiz.change_question(1, question => question.wording = "7 + = 12")
  tab = open_with(quiz, "/?show=notes")
  tab.click("Copy the note for Ada")
  expect (tab.copied() else "").contains("“7 +      = 12”")

  tab.set_printing(each(false, true))
  with_gap = tab.bounding_box(css("[aria-label='Note for Ada'] .example"))
  without_gap = tab.bounding_box(css("[aria-label='Note for Cy'] .example"))
  expect with_gap.width > without_gap.width + 10.0
}

test "each child's example is the first question in which they showed the mix-up" {
  tab = open_with(worded_quiz())
  expect examples(tab)
    == ["Ada: 7 + 5", "Ben: 7 + 5", "Cy: 8 + 6", "Dev: 7 + 5", "Eva: 7 + 5", "Hal: 9 + 4"]
  expect body_of(tab, "Eva")
    == ["{noticed} For example, we asked: “7 + 5” {tip}", "More practice would help with: Shapes."]
}

test "each of a child's mix-ups has an example of its own" {
  tab = open_tab("/?show=notes")
  mix_ups = body_of(tab, "Finn").filter(paragraph => paragraph.starts_with("A mix-up"))
  expect mix_ups.map(paragraph => copy paragraph.cut_text(" To try at home").0)
    == [
      ("Adds the tops and the bottoms", "1/5 + 2/5"),
      ("Takes the smaller digit from the larger", "52 − 38"),
      ("Thinks a longer decimal is larger", "Which is largest: 0.8, 0.25, 0.125 or 0.5?"),
    ].map(
      ((name, wording)) => "{noticed.replace("Counts on", name)} For example, we asked: “{wording}”"
    )
}

test "a question with no wording is passed over, until Undo brings its wording back" {
  tab = open_with(worded_quiz(), "/?show=questions")
  enter(tab, "Q1 wording", each("", "  "))
  expect examples(tab)
    == ["Ada: 8 + 6", "Ben: 8 + 6", "Cy: 8 + 6", "Dev: 9 + 4", "Eva: 8 + 6", "Hal: 9 + 4"]
  tab.click("Questions")
  enter(tab, "Q2 wording", "")
  expect examples(tab) == ["Ben: 9 + 4", "Cy: 9 + 4", "Dev: 9 + 4", "Hal: 9 + 4"]
  for name in ["Ada", "Eva"] { expect body_of(tab, name).has("{noticed} {tip}") }

  tab.click("Undo")
  tab.click("Undo")
  expect examples(tab)[0] == "Ada: 7 + 5"
}

test "a question that the child now has right, or that isn't scored, is no example" {
  tab = open_with(worded_quiz(), "/?show=questions")
  for step in each(
    ["Q1 B is right"][..],
    ["Q1 A is right"][..],
    ["More for Q1", "Leave out of the scores"][..],
  ) {
    tab.click(step)
  }

  expect examples(tab) == ["Ben: 8 + 6", "Cy: 8 + 6", "Hal: 9 + 4"]
  for name in ["Ada", "Dev", "Eva"] { expect not tab.has_text(note_of(name), "mix-up") }
}

test "retyping an answer changes that child's example, and nobody else's" {
  tab = open_with(worded_quiz(), "/?show=answers")
  tab.click(css("#cell-2-0"))
  type_keys(tab, "a")
  expect examples(tab)
    == ["Ada: 7 + 5", "Ben: 8 + 6", "Cy: 8 + 6", "Dev: 7 + 5", "Eva: 7 + 5", "Hal: 9 + 4"]
}

test "a wording that names a classmate goes home only to that child, until it's reworded" {
  tab = open_with(worded_quiz(), "/?show=questions")
  enter(tab, "Q1 wording", "Ben has 7 and gets 5")
  expect examples(tab) == ["Ben: Ben has 7 and gets 5", "Cy: 8 + 6", "Hal: 9 + 4"]
  tab.type("Whose note", "Ada")
  expect tab.texts(css(".held")) == [
    "“Ben has 7 and gets 5” is left out of this note, since it may mention Ben. Reword it to put it back.",
  ]
  tab.click("Copy the note for Ada")
  expect (tab.copied() else "").contains("\n\n{noticed}\n{tip}\n\n")
  paper = printed(tab)
  expect paper.contains(tip) and not paper.contains("Ben")

  tab.click("Questions")
  enter(tab, "Q1 wording", "Jo has 7 and gets 5")
  expect examples(tab)[0] == "Ada: Jo has 7 and gets 5" and tab.count(css(".held")) == 0
}

test "a follow-up quotes its own questions, and none for what has cleared up" {
  tab = open_with(worded_quiz())
  start_follow_up(tab, [])
  type_keys(tab, "aaaaaaabbaaa")
  tab.click("Questions")
  enter(tab, "Q2 wording", "What is 9 + 9?")
  expect examples(tab) == ["Ben: What is 9 + 9?"]
  expect body_of(tab, "Ada").has("A mix-up from last time has cleared up: “Counts on”.")
  open_quiz(tab, "First")
  expect examples(tab).has("Cy: 8 + 6")
}

test "a follow-up doesn't quote a wording that names a child who's only in the first quiz" {
  tab = open_follow_up()
  tab.click("Questions")
  name = each("Finn", "Jo")
  enter(tab, "Q1 wording", "{name} has 7")
  expect examples(tab) == if name == "Jo" { ["Ben: Jo has 7"] } else { [] }
}
