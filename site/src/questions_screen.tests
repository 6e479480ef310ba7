import test_tabs { BrowserTab, css, open_tab }
import ./helpers { body_of, enter, open_with, saved_quiz, type_keys }
import ./written { quiz_of }

with test_tabs

fn open_questions() -> BrowserTab {
  open_with(quiz_of("AAA", ["Ada BCA", "Ben BAD", "Cy A--"]), "/?show=questions")
}

test "noting one mistake on two questions names it for the child who chose both" {
  tab = open_questions()
  enter(tab, "Q1 B mistake", "Counts on")
  tab.type("Q2 C mistake", "cou")
  tab.click(css("[role=option]", text: "Counts on"))
  expect tab.value("Q2 C mistake") == "Counts on"
  tab.click("Staircase")
  expect tab.texts(css(".pattern small")) == ["Ada · Q1, Q2"]
}

test "a skill is the same whatever its capitals and spaces, but not its accents" {
  tab = open_with(quiz_of("AAAA", ["Ada AAAA"]), "/?show=questions")
  for at, skill in ["Les décimales", "Les decimales", " LES  DÉCIMALES "] {
    enter(tab, "Q{at + 1} skill", skill)
  }

  expect List.filled_by(3, at => tab.value("Q{at + 1} skill"))
    == ["Les décimales", "Les decimales", "Les décimales"]
  tab.click("Notes")
  expect body_of(tab, "Ada") == ["What went well: Les décimales."]
}

test "the wording box says that parents may read it" {
  expect open_questions().attribute("Q1 wording", "placeholder")
    == "The question. Parents may read it."
}

test "each choice shows how many children chose it" {
  tab = open_questions()
  expect tab.texts(css(".chosen")).chunks(4).map(row => row.join(" "))
    == ["1 2 0 0", "1 0 1 0", "1 0 0 1"]
}

test "two answers can be right, and a question with none isn't scored" {
  tab = open_questions()
  tab.click("Q1 B is right")
  tab.click("Q3 A is right")
  expect tab.is_visible("Not scored until you tick the right answer")
  tab.click("Staircase")
  expect tab.texts(css(".marks tbody .score")) == ["2/2", "1/1", "1/2"]
}

test "a question that was left out can be counted again" {
  tab = open_tab("/")
  tab.click("Leave out")
  tab.click("Questions")
  expect tab.is_visible("Left out of the scores")
  tab.click("More for Q9")
  tab.click("Count it again")
  expect tab.is_visible("Most of the stronger pupils missed this. Is the key right?")
}

test "removing a question takes its answers and its wording with it" {
  tab = open_questions()
  enter(tab, "Q1 wording", "7 + 5")
  tab.click("More for Q1")
  tab.click("Remove the question")
  tab.click("Add a question")
  expect tab.value("Q1 wording") == ""
  expect saved_quiz(tab) == quiz_of("AA.", ["Ada CA.", "Ben AD.", "Cy --."])
}

test "the only question can't be removed" {
  tab = open_with(quiz_of("A", []), "/?show=questions")
  tab.click("More for Q1")
  expect tab.texts(css("[role=menuitem]")) == ["Leave out of the scores"]
}

test "typing carries on at the same child and question after another question is removed" {
  tab = open_with(quiz_of("AAA", ["Ada ...", "Ben ..."]), "/?show=answers")
  type_keys(tab, "bc")
  tab.click("Questions")
  tab.click("More for Q1")
  tab.click("Remove the question")
  tab.click("Answers")
  type_keys(tab, "d")
  expect saved_quiz(tab) == quiz_of("AA", ["Ada CD", "Ben .."])
}

test "typing stops if the last question is removed from under the cursor, until that's undone" {
  tab = open_with(quiz_of("AAA", ["Ada ...", "Ben ..."]), "/?show=answers")
  type_keys(tab, "bc")
  tab.click("Questions")
  tab.click("More for Q3")
  tab.click("Remove the question")
  tab.click("Answers")
  type_keys(tab, "d")
  expect saved_quiz(tab) == quiz_of("AA", ["Ada BC", "Ben .."])
  tab.click("Undo")
  type_keys(tab, "d")
  expect saved_quiz(tab) == quiz_of("AAA", ["Ada BCD", "Ben ..."])
}
