import test_tabs { BrowserTab, css, open_tab, role }
import ./fixtures { counting_on, first_quiz }
import ./helpers {
  choose_backup, download_backup, note_of, open_follow_up, open_quiz, open_with, printed,
  remove_child, rename_child, results, saved_library, start_follow_up, type_keys,
}
import ./quiz { Answer }
import ./written { quiz_of }

with test_tabs

const counts_on: List<Text> = [
  "Ada, Cleared, 3 of 4 right",
  "Ben, Still there, 2 of 4 right",
  "Cy, Not sure, 3 of 4 right",
  "Dev, Not checked, Fewer than two chances",
  "Eva, Not sure, 2 of 4 right",
]

fn counts(tab: BrowserTab, need: Str) -> Text {
  tab.texts(css("[aria-label='{need}'] .counts li")).join(", ")
}

fn expect_as_first_typed(tab: BrowserTab) {
  expect results(tab, "Counts on") == counts_on
  expect results(tab, "More practice: Shapes") == ["Eva, Cleared, 2 of 2 right"]
  expect results(tab, "More practice: Adding") == ["Eva, New"]
  expect tab.texts(css(".review h3"))
    == ["Counts on", "More practice: Shapes", "More practice: Adding"]
}

test "nobody is checked until their paper is typed, and then each has a result" {
  tab = open_with(first_quiz())
  start_follow_up(tab, ["Only the children in a group"])
  expect results(tab, "Counts on") == ["Ada", "Ben", "Cy", "Dev", "Eva"].map(
    name => "{name}, Not checked, Their paper isn't whole"
  )
  expect results(tab, "More practice: Shapes") == ["Eva, Not checked, Their paper isn't whole"]
  expect tab.texts(css(".since, .review h3"))
    == ["Progress since “First”", "Counts on", "More practice: Shapes"]

  tab.click("Answers")
  type_keys(tab, "aaacaa" + "babaaa" + "baaaaa" + "a     " + "ccaaaa")
  expect_as_first_typed(tab)
  expect counts(tab, "Counts on") == "1 Cleared, 1 Still there, 2 Not sure, 1 Not checked"
  expect counts(tab, "More practice: Shapes")
    == "1 Cleared, 0 Still there, 0 Not sure, 0 Not checked"
  expect counts(tab, "More practice: Adding") == "1 New"
  expect saved_library(tab).find(2).quiz == first_quiz()
}

test "Progress is the same in a browser that opens a backup among other quizzes" {
  school = open_follow_up()
  school.click("My quizzes")
  backup = download_backup(school)

  home = open_tab("/", browser: "home")
  for title in ["Spelling", "Phonics"] {
    home.click("New quiz")
    home.type("Title", title)
    home.click("Start typing")
  }

  home.click("My quizzes")
  for toast in ["Added 2 quizzes from the backup.", "Every quiz in that backup is already here."] {
    choose_backup(home, backup)
    expect home.is_visible(toast)
  }

  expect home.texts(css(".shelf .follows")) == ["Follows “First”"]
  home.click(role(:button, "Second"))
  expect_as_first_typed(home)
}

test "a child is judged only on a whole paper, and on the questions that they reached" {
  (paper, result, adding) = each(
    ("AA----", "Dev, Cleared, 2 of 2 right", "Eva, New"),
    ("AAAA..", "Dev, Not checked, Their paper isn't whole", "Eva, New"),
    ("AA---A", "Dev, Not sure, 2 of 4 right", "Dev, New; Eva, New"),
  )
  tab = open_follow_up(dev: paper)
  expect results(tab, "Counts on")[3] == result
  expect results(tab, "More practice: Adding").join("; ") == adding
}

test "a paper is whole without a question that has no key, though Answers doesn't count it" {
  tab = open_with(counting_on("AAA.", ["Ada BBAA", "Ben AAAA"]))
  start_follow_up(tab, [])
  tab.click(css("#cell-1-0"))
  type_keys(tab, "aaa")
  expect tab.is_visible("0 of 2 papers typed")
  expect results(tab, "Counts on") == ["Ada, Cleared, 3 of 3 right"]
  tab.click("Notes")
  expect tab.count(css(".note")) == 1 and tab.has_text(note_of("Ada"), "Ada got 3 out of 3.")
}

fn typed_answers(tab: BrowserTab) -> List<List<Answer>> {
  saved_library(tab).quizzes.flat_map(filed => filed.quiz.children.map(child => child.answers))
}

test "correcting either key updates Progress, and changes no typed answer" {
  tab = open_follow_up()
  typed = typed_answers(tab)
  tab.click("Questions")
  tab.click("Q1 B is right")
  expect results(tab, "Counts on") == [
    "Ada, Not sure, 2 of 3 right",
    "Ben, Not sure, 2 of 3 right",
    "Cy, Cleared, 3 of 3 right",
    "Dev, Not checked, Fewer than two chances",
    "Eva, Not sure, 2 of 3 right",
  ]
  expect typed_answers(tab) == typed
  tab.click("Undo")
  expect_as_first_typed(tab)

  open_quiz(tab, "First")
  tab.click("Questions")
  tab.click("Q2 B is right")
  open_quiz(tab, "Second")
  expect results(tab, "Counts on") == [counts_on[1], counts_on[3]]
  expect typed_answers(tab) == typed
}

test "a child keeps their result through renames, a reload, Undo and others' removal" {
  tab = open_follow_up()
  rename_child(tab, 1, "Ada Reed")
  other = open_tab("/")
  open_quiz(other, "First")
  rename_child(other, 3, "Cyrus")
  tab.reload()
  open_quiz(tab, "Second")
  renamed = ["Ada Reed, Cleared, 3 of 4 right"] + counts_on[1..]
  expect results(tab, "Counts on") == renamed

  remove_child(other, 2)
  expect results(tab, "Counts on") == renamed[..1] + renamed[2..] + ["Ben, New"]
  expect counts(tab, "Counts on") == "1 Cleared, 0 Still there, 2 Not sure, 1 Not checked, 1 New"
  expect results(tab, "More practice: Shapes") == ["Eva, Cleared, 2 of 2 right"]
  other.click("Undo")
  expect results(tab, "Counts on") == renamed
}

fn add_paper(tab: BrowserTab, name: Str, letters: Str) {
  tab.click("Answers")
  tab.type("Find or add a child", name)
  tab.press("enter")
  type_keys(tab, letters)
}

test "a child who's added to the follow-up is matched by name, or else has only new needs" {
  tab = open_follow_up()
  remove_child(tab, 1)
  expect results(tab, "Counts on") == ["Ada, Not checked, Not in the follow-up"] + counts_on[1..]

  add_paper(tab, "ada", "aaaaaa")
  add_paper(tab, "Hal", "bbaaaa")
  expect results(tab, "Counts on") == ["ada, Cleared, 4 of 4 right"] + counts_on[1..] + ["Hal, New"]
  expect saved_library(tab).find(2).quiz == first_quiz()
}

test "a follow-up of a follow-up is compared only with that" {
  tab = open_follow_up()
  start_follow_up(tab, ["Only the children in a group"], title: "Third")
  type_keys(tab, "aaaaaa" + "bbaaaa")
  expect results(tab, "Counts on") == ["Ben, Cleared, 4 of 4 right", "Eva, New"]
  expect results(tab, "More practice: Adding") == ["Eva, Not sure, 2 of 4 right"]
  expect tab.texts(css(".since")) == ["Progress since “Second”"] and tab.count(css(".review")) == 2
}

test "on a quiz that follows none, Progress explains itself and offers Follow up" {
  tab = open_with(quiz_of("A", ["Ada A"]), "/?show=progress")
  expect tab.has_text(css(".empty"), "This quiz doesn't follow another")
  tab.click(css(".empty button"))
  tab.click("Start typing")
  expect tab.texts(css(".position > *")) == ["Ada", "Question 1"]
  tab.click("Progress")
  expect tab.has_text(css(".empty"), "Neither quiz puts a child in a group")
}

test "Progress fits a phone, and prints without its buttons" {
  tab = open_follow_up()
  rename_child(tab, 1, "Wolfeschlegelsteinhausenbergerdorff-Montgomery")
  tab.click("Progress")
  tab.resize(320, 568)
  expect not tab.overflows_horizontally(css("html"))
  expect tab.bounding_boxes(css("nav a")).all(link => link.x >= 0 and link.x + link.width <= 320)
  paper = printed(tab)
  expect paper.contains("Still there") and paper.contains("Progress since “First”")
  expect not paper.contains("Print") and not paper.contains("Follow up")
}
