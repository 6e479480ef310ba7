import test_tabs { BoundingBox, css, wait }
import ./fixtures { first_quiz, with_twin_called }
import ./helpers {
  end_double_press, enter, note_of, open_with, results, save_as_another_tab, saved_library,
  saved_quiz, start_follow_up, type_keys,
}
import ./quiz { Quiz }
import ./written { quiz_of }

with test_tabs

test "a follow-up takes the questions and settings, but no answers or lines for home" {
  var first = first_quiz()
  (first.choice_count, first.group_size, first.signature) = (5, 3, "Mr Lee")
  first.change_question(0, question => question.wording = "7 + 5")
  first.set_comment(0, "She checked her work.")
  tab = open_with(first)
  start_follow_up(tab, ["Only the children in a group"])
  expect tab.texts(css(".entry tbody th")) == ["Ada", "Ben", "Cy", "Dev", "Eva"]
  expect tab.texts(css(".position > *")) == ["Ada", "Question 1 7 + 5"] and tab.is_disabled("Undo")

  second = saved_quiz(tab)
  expect second.title == "Second" and second.questions == first.questions
  expect (second.choice_count, second.group_size, second.signature) == (5, 3, "Mr Lee")
  expect second.tips == first.tips
  expect second.children.all(child => child.is_untouched() and child.comment.is_empty())

  type_keys(tab, "abc")
  expect saved_library(tab).find(2).quiz == first
}

test "with new questions and everybody, typing begins at an empty key" {
  tab = open_with(first_quiz())
  tab.click("Follow up")
  tab.click("New questions")
  expect tab.has_text(css(".sitters"), "7 children.")
  tab.type("Number of questions", each("", "0", "200"))
  tab.click("Start typing")
  expect saved_library(tab).quizzes.size == 2

  tab.type("Number of questions", "2")
  tab.click("Start typing")
  expect saved_quiz(tab).questions == [Question {}, Question {}]
  expect saved_quiz(tab).children.size == 7 and tab.texts(css(".position h2")) == ["The key"]
}

test "any quiz can have several follow-ups, and My quizzes says what each follows" {
  tab = open_with(first_quiz())
  start_follow_up(tab, [], title: "Monday")
  start_follow_up(tab, [], title: "Friday")
  tab.click("My quizzes")
  tab.click("First")
  start_follow_up(tab, [], title: "Tuesday")
  tab.reload()
  tab.click("My quizzes")
  expect tab.texts(css(".shelf .link"))[..4] == ["Tuesday", "Friday", "Monday", "First"]
  expect tab.texts(css(".shelf .follows"))
    == ["Follows “First”", "Follows “Monday”", "Follows “First”"]
}

test "with no groups, a follow-up is for everybody" {
  tab = open_with(quiz_of("A", ["Ada A"]))
  tab.click("Follow up")
  expect tab.is_disabled("Only the children in a group") and tab.is_checked("Everybody")
}

test "a follow-up doesn't start with two children of one name" {
  var quiz = first_quiz()
  quiz.rename_child(6, "Twin")
  tab = open_with(with_twin_called("ada", quiz))
  tab.click("Follow up")
  expect tab.is_disabled("Start typing")
  expect tab.has_text(css("dialog [role=alert]"), "This quiz has Ada more than once.")
  tab.click("Only the children in a group")
  expect tab.is_enabled("Start typing")
}

test "nothing is started from a quiz that another tab has deleted" {
  tab = open_with(first_quiz())
  tab.click("Follow up")
  var stored = saved_library(tab)
  stored.remove(stored.last_opened)
  save_as_another_tab(tab, stored, is_heard: each(true, false))
  if tab.is_visible("Start typing") { tab.click("Start typing") }
  expect saved_library(tab) == stored and tab.count(css("dialog")) == 0
}

test "new questions are tagged with the first quiz's skills and mistakes" {
  tab = open_with(first_quiz())
  tab.click("Follow up")
  tab.click("New questions")
  tab.type("Number of questions", "2")
  tab.click("Start typing")
  type_keys(tab, "aa" + "aa" + "bb")
  for (line, letters) in [(5, "aa"), (7, "ba")] {
    tab.click(css("#cell-{line}-0"))
    type_keys(tab, letters)
  }

  tab.click("Questions")
  for (field, offered) in [("Q1 skill", "Adding Shapes"), ("Q1 B mistake", "Counts on")] {
    tab.press_in(field, "down")
    expect tab.texts(css("[role=option]")).join(" ") == offered
    tab.press("escape")
  }

  for field in ["Q1 B mistake", "Q2 B mistake"] { enter(tab, field, "counts  ON") }
  expect results(tab, "Counts on") == [
    "Ada, Cleared, 2 of 2 right",
    "Ben, Still there, 0 of 2 right",
    "Cy, Not checked, Their paper isn't whole",
    "Dev, Not checked, Their paper isn't whole",
    "Eva, Cleared, 2 of 2 right",
  ]
  expect results(tab, "More practice: Shapes") == ["Eva, Not checked, Fewer than two chances"]
  expect not tab.screen().contains("Gus")

  tab.click("Groups")
  expect tab.texts(css(".members b")) == ["Ben"]
  tab.click("Notes")
  expect tab.has_text(note_of("Ben"), "To try at home: Use coins.")
  expect saved_library(tab).find(2).quiz == first_quiz()
}

test "the form is laid out the same from Progress as from the bar" {
  tab = open_with(first_quiz(), "/?show=progress")
  tab.resize(each(390, 1280), 800)
  var layouts = List<List<BoundingBox>>()
  for place in [".quiz-bar", ".empty"] {
    tab.click(css("{place} button", text: "Follow up"))
    wait(1s)  // The dialog grows as it opens.
    layouts.push(tab.bounding_boxes(css("dialog, dialog :is(legend, input, button)")))
    tab.click("Cancel")
    end_double_press()
  }

  expect layouts[0] == layouts[1]
}
