import json
import test_tabs { BrowserTab, css, open_tab, role, wait }
import ./library { Library }
import ./quiz { Quiz }
import ./written { quiz_of, tag_mistake, tag_skill }

// Opens the page with this quiz already saved.
pub fn open_with(quiz: Quiz, address: Str = "/") -> BrowserTab {
  var library = Library()
  library.last_opened = library.add(quiz)
  open_library(library, address)
}

pub fn open_library(library: Library, address: Str = "/") -> BrowserTab {
  tab = open_tab(address)
  tab.store(:unsent, "answer-grid", json.encode(library))
  tab.reload()
  tab
}

pub fn saved_library(tab: BrowserTab) -> Library {
  text = tab.stored(:unsent, "answer-grid") else panic("nothing is saved")
  json.try_decode<Library>(text) else panic("what's saved can't be read")
}

// The open quiz, as it's saved.
pub fn saved_quiz(tab: BrowserTab) -> Quiz {
  library = saved_library(tab)
  library.find(library.last_opened).quiz
}

pub fn type_keys(tab: BrowserTab, keys: Str) {
  for key in keys.chars {
    tab.press(if key == ' ' { "space" } else { "{key}" })
  }
}

// Fills in a field, and leaves it.
pub fn enter(tab: BrowserTab, field: Str, text: Str) {
  tab.type(field, text)
  tab.press("tab")
}

// Clicks as a hand does, which takes a moment. Measuring moves the test to Chromium, where a
// control can move away in that time.
pub fn press_and_release(tab: BrowserTab, target: Str) {
  box = tab.bounding_box(target)
  tab.point_at(target, box.width / 2, box.height / 2)
  tab.pointer_down()
  wait(80ms)
  tab.pointer_up()
}

// Five children have Counts on, and Eva also needs practice at Shapes.
pub fn first_quiz() -> Quiz {
  tagged_as_first([
    "Ada BBAAAA", "Ben BBBAAA", "Cy ABBAAA", "Dev BABAAA", "Eva BBAACC", "Finn AAAAAA",
    "Gus BAAAAA",
  ])
}

fn tagged_as_first(papers: [Str]) -> Quiz {
  var quiz = quiz_of("AAAAAA", papers)
  quiz.title = "First"
  tag_skill(edit quiz, "Adding", [0, 1, 2, 3])
  tag_skill(edit quiz, "Shapes", [4, 5])
  tag_mistake(edit quiz, "Counts on", "BBBB..")
  quiz.tips["Counts on"] = "Use coins."
  quiz
}

// The same questions, with a wording for all but Q6. Hal missed Q1 in another way.
pub fn worded_quiz() -> Quiz {
  var quiz = tagged_as_first([
    "Ada BBAAAA", "Ben BBBAAA", "Cy ABBAAA", "Dev BABAAA", "Eva BBAACC", "Gus BAAAAA",
    "Hal CABBAA",
  ])
  wordings: List<Str> = ["7 + 5", "8 + 6", "9 + 4", "6 + 7", "How many sides has a square?"]
  for at, wording in wordings {
    quiz.change_question(at, question => question.wording = wording)
  }

  quiz
}

// `picks` are the form's options to choose.
pub fn start_follow_up(tab: BrowserTab, picks: [Str], title: Str = "Second") {
  tab.click("Follow up")
  tab.type("Title", title)
  for pick in picks { tab.click(pick) }
  tab.click("Start typing")
}

// A follow-up of `first` on the same questions, for its first five children.
pub fn second_quiz(first: Quiz, dev: Str = "A-----") -> Quiz {
  typed = quiz_of("AAAAAA", ["Ada AAACAA", "Ben BABAAA", "Cy BAAAAA", "Dev {dev}", "Eva CCAAAA"])
  var quiz = first.follow_up("Second", first.questions, [0, 1, 2, 3, 4])
  for row, child in typed.children {
    for at, answer in child.answers { quiz.set_answer(row, at, answer) }
  }

  quiz
}

pub fn open_follow_up(dev: Str = "A-----") -> BrowserTab {
  var library = Library()
  first_id = library.add(first_quiz())
  library.last_opened = library.add(second_quiz(first_quiz(), dev), follows: first_id)
  open_library(library, "/?show=answers")
}

pub fn open_quiz(tab: BrowserTab, title: Str) {
  tab.click("My quizzes")
  tab.click(role(:button, title))
}

// Goes to Progress, and reads each child's line under one need.
pub fn results(tab: BrowserTab, need: Str) -> List<Text> {
  tab.click("Progress")
  lines = "[aria-label='{need}'] .results li"
  List.filled_by(
    tab.count(css(lines)),
    at => tab.texts(css("{lines}:nth-child({at + 1}) > *")).join(", "),
  )
}

// The second press goes to the same place in the window, whatever is there by then.
pub fn press_twice(tab: BrowserTab, target: Str, is_by_finger: Bool = false) {
  if not is_by_finger {
    _ = tab.bounding_box(target)
    return tab.double_click(target)
  }

  tab.hover(target)
  box = tab.bounding_box(target)
  for _ in 0..2 {
    page = tab.bounding_box(css("html"))
    tab.finger_down(css("html"), box.x + box.width / 2 - page.x, box.y + box.height / 2 - page.y)
    tab.finger_up()
    wait(100ms)
  }
}
