import json
import test_tabs { BrowserTab, css, open_tab }
import ./helpers { open_follow_up, open_with, saved_quiz, type_keys }
import ./written { quiz_of, tag_mistake, tag_skill }

with test_tabs

test "a first visit shows the example, sorted" {
  tab = open_tab("/")
  expect tab.texts(css("h1")) == ["Fractions, decimals and subtraction"]
  names = tab.texts(css(".marks tbody th"))
  expect names[..2] == ["Amara", "Mei"] and names[20..] == ["Finn", "Noah", "Quinn"]
  expect tab.texts(css(".marks tbody .score"))[20..] == ["3/12", "1/11", "–"]
  tab.click("As typed")
  expect tab.texts(css(".marks tbody th"))[..3] == ["Amara", "Ben", "Chloe"]
}

test "every screen fits a phone" {
  tab = open_tab("/?show={each(Screen.all).name}")
  tab.resize(360, 740)
  expect not tab.overflows_horizontally(css("html"))
}

test "the top bar fits a tablet" {
  tab = open_tab("/")
  tab.resize(each(768, 769, 780, 895, 896), 740)
  expect not tab.overflows_horizontally(css("html"))
  expect not tab.overflows_horizontally(css(".shell > header"))
}

test "no run of clicks and keys makes the page panic" {
  set_time_limit(120s)
  var quiz = quiz_of("AAB", ["Ada BB-", "Ben A.?", "Cy ..."])
  tag_mistake(edit quiz, "Counts on", "BB.")
  tag_skill(edit quiz, "Adding", [0, 2])
  tab = open_with(quiz, "/?show={each(Screen.all).name}")
  tab.run_random_steps(40)
}

test "no run of clicks and keys in a follow-up makes the page panic" {
  set_time_limit(120s)
  tab = open_follow_up()
  tab.click(each("Answers", "Notes", "Progress"))
  tab.run_random_steps(40)
}

test "two tabs typing different papers in turn lose nothing" {
  first = open_with(quiz_of("AB", ["Ada ..", "Ben .."]), "/?show=answers")
  second = open_tab("/?show=answers")
  second.press("down")
  for (tab, key) in [(first, "a"), (second, "c"), (first, "b"), (second, "d")] { tab.press(key) }
  expect saved_quiz(first) == quiz_of("AB", ["Ada AB", "Ben CD"])
  expect first.texts(css(".entry td")) == second.texts(css(".entry td"))
}

test "when the browser's storage is full, the teacher is told" {
  tab = open_with(quiz_of("AB", ["Ada .."]), "/?show=answers")
  tab.set_storage_full(true)
  type_keys(tab, "cd")
  expect tab.is_visible("Your changes couldn't be saved on this device.")
  expect tab.texts(css(".entry tbody td")) == ["C", "D"]
}

const focused_field = ":is(input:not([type=checkbox]), textarea):focus"

type Exit = back | reload | close | hide

// They're found with Tab, so a field that's added later is tried too.
fn focus_field(tab: BrowserTab, number: Size) {
  tab.focus("New quiz")
  for _ in 0..number {
    tab.press("tab")
    while tab.count(css(focused_field)) == 0 { tab.press("tab") }
  }
}

test "whichever field is being typed in, and however the page is left, the text is saved" {
  set_time_limit(120s)
  var quiz = quiz_of("A", ["Ada B"])
  quiz.choice_count = 2
  tag_mistake(edit quiz, "Counts on", "B")
  tab = open_with(quiz, "/?show=answers")
  tab.click(each("Questions", "Notes"))
  fields = tab.count(css("input:not([type=checkbox]), textarea"))
  focus_field(tab, each(1..=fields))
  tab.type(css(focused_field), "Half done")

  match each(Exit.all) {
    :back => tab.back()
    :reload => tab.reload()
    :close => tab.close()
    :hide => tab.hide()
  }

  expect json.encode(saved_quiz(open_tab("/?show=answers"))).contains("Half done")
}

const controls = "main :is(a, button, input, select, textarea)"

test "whichever field is being typed in, no control moves under a press, and its release saves" {
  set_time_limit(120s)
  var quiz = quiz_of("AA", ["Ada BB", "Ben AA"])
  quiz.choice_count = 2
  tag_mistake(edit quiz, "Counts on", ".B")
  tab = open_with(quiz, "/?show={each("questions", "notes")}")
  tab.resize(each(390, 1280), 2000)
  for number in reverse 1..=tab.count(css("input:not([type=checkbox]), textarea")) {
    text = "Field {number} has enough words in it to take up more than one line of a note"
    focus_field(tab, number)
    tab.type(css(focused_field), text)
    places = tab.bounding_boxes(css(controls))
    tab.hover(css("h1"))
    tab.pointer_down()
    expect tab.bounding_boxes(css(controls)) == places
    tab.pointer_up()
    expect json.encode(saved_quiz(tab)).contains(text)
  }
}
