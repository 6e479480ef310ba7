// The steps that several files' page tests share.
import json
import test_tabs { BrowserTab, css, open_tab, role, wait }
import ./fixtures { first_quiz, second_quiz }
import ./library { Library }
import ./quiz { Quiz }

// Opens the page with this quiz already saved.
pub fn open_with(quiz: Quiz, address: Str = "/") -> BrowserTab {
  var library = Library()
  library.last_opened = library.add(quiz)
  open_library(library, address)
}

pub fn open_library(library: Library, address: Str = "/") -> BrowserTab {
  tab = open_tab(address)
  tab.store(:unsent, "answer-grid", json.encode(library))
  tab.reload()
  tab
}

pub fn open_follow_up(dev: Str = "A-----") -> BrowserTab {
  var library = Library()
  first_id = library.add(first_quiz())
  library.last_opened = library.add(second_quiz(first_quiz(), dev), follows: first_id)
  open_library(library, "/?show=answers")
}

pub fn saved_library(tab: BrowserTab) -> Library {
  text = tab.stored(:unsent, "answer-grid") else panic("nothing is saved")
  json.try_decode<Library>(text) else panic("what's saved can't be read")
}

// The open quiz, as it's saved.
pub fn saved_quiz(tab: BrowserTab) -> Quiz {
  library = saved_library(tab)
  library.find(library.last_opened).quiz
}

// A tab that's asleep doesn't hear of what another saves.
pub fn save_as_another_tab(tab: BrowserTab, library: Library, is_heard: Bool) {
  tab.store(:unsent, "answer-grid", json.encode(library), is_heard: is_heard)
}

// Changes the open quiz behind this tab's back, and returns all that's then saved.
pub fn change_as_another_tab(
  tab: BrowserTab,
  make_change: pure fn(edit Quiz),
  is_heard: Bool,
) -> Library {
  var library = saved_library(tab)
  library.change(library.last_opened, make_change)
  save_as_another_tab(tab, library, is_heard)
  library
}

pub fn type_keys(tab: BrowserTab, keys: Str) {
  for key in keys.chars {
    tab.press(if key == ' ' { "space" } else { "{key}" })
  }
}

// Fills in a field, and leaves it.
pub fn enter(tab: BrowserTab, field: Str, text: Str) {
  tab.type(field, text)
  tab.press("tab")
}

// Clicks as a hand does, which takes a moment. Measuring moves the test to Chromium, where a
// control can move away in that time.
pub fn press_and_release(tab: BrowserTab, target: Str) {
  box = tab.bounding_box(target)
  tab.point_at(target, box.width / 2, box.height / 2)
  tab.pointer_down()
  wait(80ms)
  tab.pointer_up()
}

// The second press goes to the same place in the window, whatever is there by then.
pub fn press_twice(tab: BrowserTab, target: Str, is_by_finger: Bool = false) {
  if not is_by_finger {
    _ = tab.bounding_box(target)
    return tab.double_click(target)
  }

  tab.hover(target)
  box = tab.bounding_box(target)
  for _ in 0..2 {
    page = tab.bounding_box(css("html"))
    tab.finger_down(css("html"), box.x + box.width / 2 - page.x, box.y + box.height / 2 - page.y)
    tab.finger_up()
    wait(100ms)
  }
}

// A press that comes any sooner may be taken for the rest of a double click.
pub fn end_double_press() { wait(2s) }

// A message such as "Copied" may cover a button, or be mistaken for the next one.
pub fn let_toasts_go() { wait(10s) }

// Opens the form for the child on this line of the grid. The first child is on line 1.
pub fn edit_child(tab: BrowserTab, line: Size, column: Size = 0) {
  tab.click("Answers")
  tab.click(css("#cell-{line}-{column}"))
  tab.click("Edit this child")
}

pub fn rename_child(tab: BrowserTab, line: Size, name: Str) {
  edit_child(tab, line)
  tab.type("Name", name)
  tab.click("Rename")
}

pub fn remove_child(tab: BrowserTab, line: Size) {
  edit_child(tab, line)
  tab.click("Remove")
}

// `picks` are the form's options to choose.
pub fn start_follow_up(tab: BrowserTab, picks: [Str], title: Str = "Second") {
  tab.click("Follow up")
  tab.type("Title", title)
  for pick in picks { tab.click(pick) }
  tab.click("Start typing")
}

pub fn open_quiz(tab: BrowserTab, title: Str) {
  tab.click("My quizzes")
  tab.click(role(:button, title))
}

// These two take a tab that has My quizzes open.
pub fn download_backup(tab: BrowserTab) -> Text {
  tab.click("Save a backup")
  tab.downloads()[0].text()
}

pub fn choose_backup(tab: BrowserTab, text: Str) {
  tab.add_file("backup.json", "application/json", text.bytes)
  tab.type(css("input[type=file]"), "backup.json")
}

// Goes to Progress, and reads each child's line under one need.
pub fn results(tab: BrowserTab, need: Str) -> List<Text> {
  tab.click("Progress")
  lines = "[aria-label='{need}'] .results li"
  List.filled_by(
    tab.count(css(lines)),
    at => tab.texts(css("{lines}:nth-child({at + 1}) > *")).join(", "),
  )
}

// A child's note as a target, without what's round it for the teacher.
pub fn note_of(name: Str) -> Text { css("[aria-label='Note for {name}'] .note") }

pub fn paragraphs_of(tab: BrowserTab, name: Str) -> List<Text> {
  tab.texts(css("[aria-label='Note for {name}'] .note p"))
}

// What a note says between the score and the signature.
pub fn body_of(tab: BrowserTab, name: Str) -> List<Text> {
  paragraphs = paragraphs_of(tab, name)
  paragraphs[2..paragraphs.size - 1]
}

// Every word that would be on paper, with a space between each two.
pub fn printed(tab: BrowserTab) -> Text {
  tab.set_printing(true)
  words = tab.screen().words().list().join(" ")
  tab.set_printing(false)
  words.strip_prefix("at {tab.address()} ") else panic("a screen begins with its address")
}
