import test_tabs { BrowserTab, css }
import ./helpers { enter, open_with, press_and_release, press_twice, saved_quiz, type_keys }
import ./quiz { Quiz }
import ./text_field { TextField }
import ./written { quiz_of, tag_mistake }

with test_tabs

// There's a mistake for each question, or "" for none.
fn where_b_suggests(mistakes: [Str]) -> Quiz {
  var quiz = quiz_of("AAAA", ["Ada BBAA", "Ben AABB"])
  for at, name in mistakes {
    if not name.is_empty() { tag_mistake(edit quiz, name, "{".".repeat(at)}B") }
  }

  quiz
}

fn tips_in_notes(tab: BrowserTab) -> List<Text> {
  tab.click("Notes")
  tab.texts(css(".note span")).filter(line => line.starts_with("To try at home"))
}

test "a click straight after typing a new mistake goes to the mistake that was clicked" {
  tab = open_with(where_b_suggests(["", "", "Takes away", "Takes away"]), "/?show=questions")
  tab.type("Q1 B mistake", "Counts on")
  if each(true, false) {
    press_and_release(tab, "Tip for Takes away")
    type_keys(tab, "Use blocks.")
    expect tab.value("Tip for Counts on") == ""
    expect tips_in_notes(tab) == ["To try at home: Use blocks."]
    expect tab.has_text(css("[aria-label='Note for Ben']"), "Use blocks.")
  } else {
    press_and_release(tab, "Rename Takes away")
    tab.press("ctrl+a")
    type_keys(tab, "Subtracts")
    tab.press("tab")
    expect saved_quiz(tab) == where_b_suggests(["Counts on", "", "Subtracts", "Subtracts"])
  }
}

test "Tab from a name that merges two mistakes reaches the merged one's tip" {
  quiz = where_b_suggests(["Counts on", "Counts onn", "Takes away", "Takes away"])
  tab = open_with(quiz, "/?show=questions")
  enter(tab, "Rename Counts onn", "Counts on")
  type_keys(tab, "Use coins.")
  expect tips_in_notes(tab) == ["To try at home: Use coins."]
  expect tab.has_text(css("[aria-label='Note for Ada']"), "Use coins.")
}

test "Undo parts two mistakes that were merged, and each has its own row and tip again" {
  var quiz = where_b_suggests(["Counts on", "Counts onn"])
  quiz.tips["Counts on"] = "Use coins."
  quiz.tips["Counts onn"] = "Use cubes."
  tab = open_with(quiz, "/?show=questions")
  enter(tab, "Rename Counts onn", "Counts on")
  expect tab.count(css(".mistake")) == 1
  expect tab.value("Tip for Counts on") == "Use coins.\nUse cubes."

  tab.click("Undo")
  expect tab.count(css(".mistake")) == 2 and tab.value("Tip for Counts on") == "Use coins."
  expect tab.value("Tip for Counts onn") == "Use cubes."
  enter(tab, "Tip for Counts onn", "Use beads.")
  expect tab.value("Tip for Counts on") == "Use coins."
  expect saved_quiz(tab).tips.get("Counts onn") == "Use beads."
}

const three: List<Str> = ["One", "Two", "Three"]

// A box, what's typed in it, and what each of the three is called afterwards, if it's still there.
data Edit { box: Str, typed: Str, names: [Str; 3] }

const edits: List<Edit> = [
  Edit { box: "Q1 B mistake", typed: "New", names: ["One", "Two", "Three"] },
  Edit { box: "Q1 B mistake", typed: "Three", names: ["One", "Two", "Three"] },
  Edit { box: "Q2 B mistake", typed: "", names: ["", "Two", "Three"] },
  Edit { box: "Q2 B mistake", typed: "New", names: ["New", "Two", "Three"] },
  Edit { box: "Q2 B mistake", typed: "Two", names: ["", "Two", "Three"] },
  Edit { box: "Rename Two", typed: " ", names: ["One", "Two", "Three"] },
  Edit { box: "Rename Two", typed: "New", names: ["One", "New", "Three"] },
  Edit { box: "Rename Two", typed: "one", names: ["One", "One", "Three"] },
  Edit { box: "Rename One", typed: "Three", names: ["Three", "Two", "Three"] },
  Edit { box: "Rename Three", typed: "One", names: ["One", "Two", "One"] },
]

fn open_three() -> BrowserTab {
  var quiz = where_b_suggests([""] + three)
  for name in three { quiz.tips[name] = "Tip {name}" }
  open_with(quiz, "/?show=questions")
}

// She's in this box, and what she types changes only what it stands for. Undo then starts over.
fn expect_typing_in(tab: BrowserTab, kind: Str, mistake: Str) {
  var expected = saved_quiz(tab)
  if mistake.is_empty() {
    expect tab.count(css("main :focus")) == 0
  } else {
    expect tab.is_focused("{kind} {mistake}")
    tab.type(css("main :focus"), "Mine")
    tab.focus("Quiz title")
    field: TextField = if kind == "Rename" { :name_of(mistake) } else { :tip(mistake) }
    field.write(edit expected, "Mine", none)
  }

  expect saved_quiz(tab) == expected
  while tab.is_enabled("Undo") { tab.click("Undo") }
}

test "however the list changes as she goes to a mistake's box, she types for that mistake" {
  set_time_limit(120s)
  tab = open_three()
  (change, is_click) = (each(edits), each(true, false))
  for at, name in three {
    for kind in ["Rename", "Tip for"] {
      box = "{kind} {name}"
      if box == change.box { continue }
      tab.type(change.box, change.typed)
      if is_click { tab.click(box) } else { tab.focus(box) }
      expect_typing_in(tab, kind, change.names[at])
    }
  }
}

test "from a mistake's name, Enter stays, Tab reaches its tip, and Shift+Tab the one above" {
  set_time_limit(120s)
  tab = open_three()
  change = each(edits.filter(it => it.box.starts_with("Rename")))
  at = three.find_where(name => change.box == "Rename {name}") else panic("it's one of them")
  for (key, kind, row) in [
    ("enter", "Rename", at),
    ("tab", "Tip for", at),
    ("shift+tab", "Tip for", at - 1),
  ] {
    if row < 0 { continue }
    tab.type(change.box, change.typed)
    tab.press(key)
    if key == "enter" {
      expect tab.value("Rename {change.names[row]}") == change.names[row]
    }

    expect_typing_in(tab, kind, change.names[row])
  }
}

test "she stays in a mistake's name when she renames it and then renames it back" {
  tab = open_three()
  tab.focus("Rename One")
  for name in ["New", "One"] {
    tab.press("ctrl+a")
    type_keys(tab, name)
    tab.press("enter")
    expect tab.is_focused("Rename {name}")
  }
}

test "a double click or tap stays with its box, though the rows move after its first half" {
  set_time_limit(120s)
  tab = open_three()
  width = each(1280, 390)
  tab.resize(width, 2000)
  for change in [edits[0], edits[8]] {
    for kind in ["Rename", "Tip for"] {
      tab.type(change.box, change.typed)
      tab.press("escape")
      press_twice(tab, "{kind} Two", is_by_finger: width == 390)
      expect_typing_in(tab, kind, "Two")
    }
  }
}
