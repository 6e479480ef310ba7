import test_tabs { BrowserTab, css }
import ./helpers { enter, open_with, press_and_release, saved_quiz, type_keys }
import ./quiz { Quiz }
import ./written { quiz_of, tag_mistake }

with test_tabs

test "a mistake that's in one question is flagged, until a rename merges it with another" {
  tab = open_with(quiz_of("AA", []), "/?show=questions")
  enter(tab, "Q1 B mistake", "Counts on")
  enter(tab, "Q2 B mistake", "Counting on")
  expect tab.texts(css(".mistake small"))[0] == "It's only in Q1, so it can't be named yet."
  enter(tab, "Tip for Counting on", "Use coins.")
  enter(tab, "Rename Counting on", "counts on")
  expect tab.texts(css(".mistake small")) == ["In Q1 and Q2"]
  expect tab.value("Q2 B mistake") == "Counts on" and tab.value("Tip for Counts on") == "Use coins."
}

test "a mistake can't be renamed to nothing" {
  tab = open_with(quiz_of("A", []), "/?show=questions")
  enter(tab, "Q1 B mistake", "Counts on")
  enter(tab, "Rename Counts on", " ")
  expect tab.value("Rename Counts on") == "Counts on"
}

test "the title and the choices can change, but not so as to hide a typed letter" {
  tab = open_with(quiz_of("AB", ["Ada CA"]), "/?show=questions")
  expect tab.texts(css("select option")) == ["A to C", "A to D", "A to E"]
  tab.type("Choices in each question", "A to C")
  enter(tab, "Quiz title", "Shapes")
  expect tab.count(css(".choice")) == 6 and saved_quiz(tab).title == "Shapes"
}

// `mistakes` are what B suggests in each question.
fn tagged(mistakes: [Str]) -> Quiz {
  var quiz = quiz_of("AAAA", ["Ada BBAA", "Ben AABB"])
  for at, name in mistakes {
    if not name.is_empty() { tag_mistake(edit quiz, name, "{".".repeat(at)}B") }
  }

  quiz
}

fn tips_in_notes(tab: BrowserTab) -> List<Text> {
  tab.click("Notes")
  tab.texts(css(".note span")).filter(line => line.starts_with("To try at home"))
}

test "a click straight after typing a new mistake goes to the mistake that was clicked" {
  tab = open_with(tagged(["", "", "Takes away", "Takes away"]), "/?show=questions")
  tab.type("Q1 B mistake", "Counts on")
  if each(true, false) {
    press_and_release(tab, "Tip for Takes away")
    type_keys(tab, "Use blocks.")
    expect tab.value("Tip for Counts on") == ""
    expect tips_in_notes(tab) == ["To try at home: Use blocks."]
    expect tab.has_text(css("[aria-label='Note for Ben']"), "Use blocks.")
  } else {
    press_and_release(tab, "Rename Takes away")
    tab.press("ctrl+a")
    type_keys(tab, "Subtracts")
    tab.press("tab")
    expect saved_quiz(tab) == tagged(["Counts on", "", "Subtracts", "Subtracts"])
  }
}

test "Tab from a name that merges two mistakes reaches the merged one's tip" {
  quiz = tagged(["Counts on", "Counts onn", "Takes away", "Takes away"])
  tab = open_with(quiz, "/?show=questions")
  enter(tab, "Rename Counts onn", "Counts on")
  type_keys(tab, "Use coins.")
  expect tips_in_notes(tab) == ["To try at home: Use coins."]
  expect tab.has_text(css("[aria-label='Note for Ada']"), "Use coins.")
}
