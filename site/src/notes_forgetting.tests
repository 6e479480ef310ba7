// The button that forgets a name, so that a phrase with it can go home.
import test_tabs { BrowserTab, css, open_tab, role }
import ./fixtures { counting_on, with_twin_called }
import ./helpers {
  body_of, choose_backup, download_backup, end_double_press, enter, note_of, open_with,
  press_and_release, press_twice, remove_child, rename_child, results, saved_quiz, start_follow_up,
  type_keys,
}
import ./quiz { Quiz }
import ./written { quiz_of }

with test_tabs

test "a name that was added by mistake and removed can be let into the notes again" {
  var quiz = with_twin_called("Ada", quiz_of("A", ["Ada A", "an .", "Twin .", "Leo ."]))
  quiz.remove_child(2)
  quiz.remove_child(1)
  quiz.set_comment(0, "Ada made an effort.")
  quiz.signature = "Leo's mum"
  tab = open_with(quiz, "/?show=notes")
  expect tab.texts(css(".sheet button.small")) == ["“an” isn't a child"]
  tab.click("“an” isn't a child")
  expect tab.has_text(css(".note"), "Ada made an effort.") and tab.count(css(".held")) == 1
}

fn holds_back_tom(tab: BrowserTab) -> Bool {
  tab.click("Notes")
  tab.has_text(note_of("Ada"), "Ada got 1 out of 1.")
    and not tab.has_text(note_of("Ada"), "Tom")
    and tab.texts(css(".held")) == [
      "“She worked well with Tom.” is left out of this note, since it may mention Tom. Reword it to put it back.",
    ]
}

test "a child's earlier name stays out of the other notes until it's forgotten" {
  var quiz = quiz_of("A", ["Ada A", "Tom A"])
  quiz.set_comment(0, "She worked well with Tom.")
  quiz.set_comment(1, "Tom tried hard.")
  school = open_with(quiz)
  for name in ["Thomas", "Thomas Reed"] { rename_child(school, 2, name) }
  school.reload()
  expect holds_back_tom(school) and school.has_text(note_of("Thomas Reed"), "Tom tried hard.")

  school.click("My quizzes")
  home = open_tab("/", browser: "home")
  home.click("My quizzes")
  choose_backup(home, download_backup(school))
  home.click(role(:button, "Quiz"))
  expect holds_back_tom(home) and home.has_text(note_of("Thomas Reed"), "Tom tried hard.")

  if each(true, false) {
    remove_child(home, 2)
    expect holds_back_tom(home)
  }

  home.click("“Tom” isn't a child")
  expect home.has_text(note_of("Ada"), "She worked well with Tom.")
}

test "a new child who has another's earlier name can have it let into their own note alone" {
  var quiz = quiz_of("A", ["Ada A", "Tom A", "New A"])
  quiz.rename_child(1, "Thomas")
  quiz.rename_child(2, "Tom")
  for child in [0, 2] { quiz.set_comment(child, "Tom tried hard.") }
  tab = open_with(quiz, "/?show=notes")
  expect tab.count(css(".held")) == 2
  tab.click("“Tom” isn't a child")
  expect tab.has_text(note_of("Tom"), "tried hard") and not tab.has_text(note_of("Ada"), "Tom")
}

// What's beside a held phrase: where its name comes from, or the button that forgets it.
fn beside_held(tab: BrowserTab) -> List<Text> { tab.texts(css(".source, .sheet button.small")) }

test "a name can be forgotten only if no classmate has it now, and the first quiz doesn't know it" {
  var first = quiz_of("AAAA", ["Ada ....", "Ben ...."])
  first.title = "First"
  tab = open_with(first)
  start_follow_up(tab, [])
  type_keys(tab, "aaaa" + "aaaa")
  for name in ["Benji", "Benjamin"] { rename_child(tab, 2, name) }

  tab.click("Notes")
  beside: List<(Str, List<Text>)> = [
    ("Benjamin", []),
    ("Ben", ["The name Ben comes from “First”."]),
    ("Benji", ["“Benji” isn't a child"]),
  ]
  for (name, expected) in beside {
    enter(tab, "Your own line for Ada", "She helped {name}.")
    expect tab.has_text(css(".held"), "“She helped {name}.” is left out")
    expect body_of(tab, "Ada").is_empty() and beside_held(tab) == expected
  }

  tab.click("“Benji” isn't a child")
  expect body_of(tab, "Ada") == ["She helped Benji."]
}

test "a first quiz's name can be forgotten in a follow-up once that quiz is deleted" {
  tab = open_with(counting_on("AAAA", ["Sam - Leo's twin BBAA", "Leo AAAA"]))
  start_follow_up(tab, ["Only the children in a group"])
  type_keys(tab, "aaaa")
  expect results(tab, "Counts on") == ["Sam - Leo's twin, Cleared, 4 of 4 right"]
  tab.click("Notes")
  expect tab.texts(css(".note p:first-child")) == ["Dear family of Sam,"]
  expect beside_held(tab) == ["The name Leo comes from “First”."]

  for step in ["My quizzes", "Delete First", "Delete", "Done"] { tab.click(step) }
  expect tab.texts(css(".note p:first-child")) == ["Dear family of Sam,"]
  expect beside_held(tab) == ["“Leo” isn't a child"]
}

// Well was a slip for Will, and Tom has been removed.
fn with_well_and_tom(others: [Str] = []) -> Quiz {
  var quiz = quiz_of("AAAA", ["Well AAAA", "Tom AAAA", "Ada AAAA"] + others)
  quiz.rename_child(0, "Will")
  quiz.remove_child(1)
  quiz
}

test "a double click or tap forgets one name, and a separate click can forget the next" {
  set_time_limit(120s)
  var quiz = with_well_and_tom()
  quiz.set_comment(1, "She worked well with Tom.")
  tab = open_with(quiz, "/?show=notes")
  width = each(1280, 390)
  tab.resize(width, 800)
  press_twice(tab, "“Well” isn't a child", is_by_finger: width == 390)
  expect not tab.has_text(note_of("Ada"), "Tom")
  expect tab.texts(css(".sheet button.small")) == ["“Tom” isn't a child"]

  end_double_press()
  if each(true, false) {
    tab.click("Undo")
    expect saved_quiz(tab) == quiz
  } else {
    tab.click("“Tom” isn't a child")
    expect tab.has_text(note_of("Ada"), "She worked well with Tom.")
  }
}

// These put a second name behind the first, below it, and in the notes that move up.
const lines_for_home: List<(Str, Str, Str)> = [
  ("Well done, Tom and Kit.", "", ""),
  ("Well done.", "Tom helped.", "Ms Kit"),
  ("Tom helped.", "Well done, Kit.", "Ms Well"),
]

fn with_three_to_forget(ada: Str, ben: Str, signature: Str) -> Quiz {
  var quiz = with_well_and_tom(["Ben AAAA", "Kit AAAA"])
  quiz.remove_child(3)
  quiz.set_comment(1, ada)
  quiz.set_comment(2, ben)
  quiz.signature = signature
  quiz
}

fn name_on(label: Str) -> Text { label.replace("“", "").cut_text("”").0 }

test "whichever name's button is pressed twice, that name is forgotten and nothing else happens" {
  set_time_limit(120s)
  (ada, ben, signature) = each(lines_for_home)
  quiz = with_three_to_forget(ada, ben, signature)
  tab = open_with(quiz, "/?show=notes")
  width = each(1280, 390)
  tab.resize(width, 800)
  for child in quiz.children {
    buttons = "[aria-label='Note for {child.name}'] button.small"
    for at, label in tab.texts(css(buttons)) {
      press_twice(tab, css("{buttons}:nth-of-type({at + 1})"), is_by_finger: width == 390)
      var expected = copy quiz
      expected.forget_name(name_on(label))
      expect saved_quiz(tab) == expected
      expect tab.copied() is none and tab.count(css("main :focus")) == 0
      end_double_press()
      tab.click("Undo")
    }
  }
}

test "whatever has just been typed, a name's button forgets that name or none" {
  set_time_limit(120s)
  quiz = with_three_to_forget("Well done.", "", "Ms Kit")
  tab = open_with(quiz, "/?show=notes")
  line = each("", "Tom helped.", "Very well done.")
  name = each("Well", "Kit")
  tab.type("Your own line for Ada", line)
  button = css("[aria-label='Note for Ada'] button", text: "“{name}” isn't a child")
  if each(true, false) { press_and_release(tab, button) } else { press_twice(tab, button) }

  // Well's button goes if the line no longer has that name.
  var expected = copy quiz
  expected.set_comment(1, line)
  if name == "Kit" or line.contains("well") { expected.forget_name(name) }
  expect saved_quiz(tab) == expected
}
