import json
import test_tabs { BrowserTab, css, open_tab }
import ./helpers {
  enter, open_with, press_and_release, printed, remove_child, saved_quiz, start_follow_up,
}
import ./written { quiz_of, tag_mistake }

with test_tabs

test "what's typed is kept when the teacher clicks straight to another screen" {
  tab = open_with(quiz_of("A", []), "/?show=questions")
  tab.type("Q1 wording", "7 + 5")
  tab.type("Q1 skill", "Adding")
  tab.click("Staircase")
  question = saved_quiz(tab).questions[0]
  expect (question.wording, question.skill) == ("7 + 5", "Adding")
}

test "Escape closes a question without losing what was being typed" {
  tab = open_tab("/")
  tab.click("Open Q1")
  tab.type("Q1 wording", "68 take 25")
  tab.press("escape")
  expect tab.count(css("dialog")) == 0
  expect tab.attribute("Open Q1", "data-tip") == "Q1 · Subtraction · 68 take 25"
}

test "a line that's still being typed isn't lost to Back or a reload" {
  tab = open_with(quiz_of("AA", ["Ada AB"]))
  tab.click("Notes")
  tab.type("Your own line for Ada", "She checked her work.")
  if each(true, false) {
    tab.back()
    tab.forward()
  } else {
    tab.reload()
  }

  expect tab.has_text(css(".note"), "She checked her work.")
}

test "a click or a tap on Print prints the line that was being typed" {
  tab = open_with(quiz_of("AAAA", ["Ada AAAA", "Ben AAAA"]), "/?show=notes")
  is_phone = each(false, true)
  if is_phone { tab.resize(390, 800) }
  tab.type("Your own line for Ben", "A lovely week.")
  if is_phone { tab.tap("Print 2 notes") } else { press_and_release(tab, "Print 2 notes") }
  (ada, ben) = printed(tab).cut_text("Dear family of Ben,")
  expect ada.starts_with("Dear family of Ada,") and not ada.contains("A lovely week.")
  expect ben?.contains("A lovely week.") == true
}

test "a click on Undo or Follow up finds what was being typed already saved" {
  tab = open_with(quiz_of("AAAA", ["Ada BBAA"]), "/?show=questions")
  enter(tab, "Q1 skill", "Adding")
  tab.type("Q1 B mistake", "Counts on")
  press_and_release(tab, "Undo")
  expect tab.value("Q1 skill") == "Adding" and tab.value("Q1 B mistake") == ""
  tab.click("Redo")
  expect tab.value("Q1 B mistake") == "Counts on"

  tab.type("Q2 B mistake", "Counts on")
  start_follow_up(tab, ["Only the children in a group"])
  expect tab.texts(css("h1, .entry tbody th")) == ["Second", "Ada"]
  expect saved_quiz(tab).questions[1].mistakes.get(:b) == "Counts on"
}

test "a line isn't lost if the press that left it is never released" {
  tab = open_with(quiz_of("A", ["Ada A", "Ben B"]), "/?show=notes")
  tab.type("Your own line for Ada", "Well done.")
  tab.hover("Your own line for Ben")
  tab.pointer_down()
  if each(true, false) { tab.press("ctrl") } else { tab.paste("Your own line for Ben", "Good.") }
  expect saved_quiz(tab).children[0].comment == "Well done."
}

test "a line for one child never goes to the next, when another tab removes the first" {
  tab = open_with(quiz_of("A", ["Ada A", "Ben B"]), "/?show=notes")
  tab.type("Your own line for Ada", "She may need glasses.")
  remove_child(open_tab("/"), 1)
  tab.press("tab")
  expect saved_quiz(tab).children == quiz_of("A", ["Ben B"]).children
}

const focused_field = ":is(input:not([type=checkbox]), textarea):focus"

type Exit = back | reload | close | hide

// They're found with Tab, so a field that's added later is tried too.
fn focus_field(tab: BrowserTab, number: Size) {
  tab.focus("New quiz")
  for _ in 0..number {
    tab.press("tab")
    while tab.count(css(focused_field)) == 0 { tab.press("tab") }
  }
}

test "whichever field is being typed in, and however the page is left, the text is saved" {
  set_time_limit(120s)
  var quiz = quiz_of("A", ["Ada B"])
  quiz.choice_count = 2
  tag_mistake(edit quiz, "Counts on", "B")
  tab = open_with(quiz, "/?show=answers")
  tab.click(each("Questions", "Notes"))
  fields = tab.count(css("input:not([type=checkbox]), textarea"))
  focus_field(tab, each(1..=fields))
  tab.type(css(focused_field), "Half done")

  match each(Exit.all) {
    :back => tab.back()
    :reload => tab.reload()
    :close => tab.close()
    :hide => tab.hide()
  }

  expect json.encode(saved_quiz(open_tab("/?show=answers"))).contains("Half done")
}

const controls = "main :is(a, button, input, select, textarea)"

test "whichever field is being typed in, no control moves under a press, and its release saves" {
  set_time_limit(120s)
  var quiz = quiz_of("AA", ["Ada BB", "Ben AA"])
  quiz.choice_count = 2
  tag_mistake(edit quiz, "Counts on", ".B")
  tab = open_with(quiz, "/?show={each("questions", "notes")}")
  tab.resize(each(390, 1280), 2000)
  for number in reverse 1..=tab.count(css("input:not([type=checkbox]), textarea")) {
    text = "Field {number} has enough words in it to take up more than one line of a note"
    focus_field(tab, number)
    tab.type(css(focused_field), text)
    places = tab.bounding_boxes(css(controls))
    tab.hover(css("h1"))
    tab.pointer_down()
    expect tab.bounding_boxes(css(controls)) == places
    tab.pointer_up()
    expect json.encode(saved_quiz(tab)).contains(text)
  }
}
