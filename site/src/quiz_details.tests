import test_tabs { css }
import ./helpers { enter, open_with, saved_quiz }
import ./written { quiz_of }

with test_tabs

test "the title and the choices can change, but not so as to hide a typed letter" {
  tab = open_with(quiz_of("AB", ["Ada CA"]), "/?show=questions")
  expect tab.texts(css("select option")) == ["A to C", "A to D", "A to E"]
  tab.type("Choices in each question", "A to C")
  enter(tab, "Quiz title", "Shapes")
  expect tab.count(css(".choice")) == 6 and saved_quiz(tab).title == "Shapes"
}

test "a mistake that's in one question is flagged, until a rename merges it with another" {
  tab = open_with(quiz_of("AA", []), "/?show=questions")
  enter(tab, "Q1 B mistake", "Counts on")
  enter(tab, "Q2 B mistake", "Counting on")
  expect tab.texts(css(".mistake small"))[0] == "It's only in Q1, so it can't be named yet."
  enter(tab, "Tip for Counting on", "Use coins.")
  enter(tab, "Rename Counting on", "counts on")
  expect tab.texts(css(".mistake small")) == ["In Q1 and Q2"]
  expect tab.value("Q2 B mistake") == "Counts on" and tab.value("Tip for Counts on") == "Use coins."
}

test "a mistake can't be renamed to nothing" {
  tab = open_with(quiz_of("A", []), "/?show=questions")
  enter(tab, "Q1 B mistake", "Counts on")
  enter(tab, "Rename Counts on", " ")
  expect tab.value("Rename Counts on") == "Counts on"
}
