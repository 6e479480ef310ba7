import test_tabs { BrowserTab, css, open_tab, role }
import ./fixtures { noticed, with_twin_called, worded_quiz }
import ./helpers {
  body_of, choose_backup, download_backup, end_double_press, enter, let_toasts_go, note_of,
  open_follow_up, open_quiz, open_with, paragraphs_of, press_and_release, press_twice, printed,
  remove_child, rename_child, saved_quiz, start_follow_up, type_keys,
}
import ./quiz { Quiz }
import ./written { quiz_of, tag_mistake, tag_skill }

with test_tabs

fn open_notes() -> BrowserTab {
  open_with(quiz_of("AA", ["Ada AB", "Ben A.", "Leo AA"]), "/?show=notes")
}

test "each finished paper has a note, and the teacher is told whose haven't" {
  tab = open_notes()
  expect tab.texts(css(".note p:first-child")) == ["Dear family of Ada,", "Dear family of Leo,"]
  expect tab.has_text(css(".waiting"), "There's none for Ben, whose answers aren't all typed.")
  expect tab.is_visible("Print 2 notes") and tab.has_text(css(".waiting"), "on one side only")
}

test "one note can be picked, signed, added to and copied" {
  tab = open_notes()
  tab.type("Whose note", "Leo")
  expect tab.is_visible("Print 1 note")
  enter(tab, "Signed by", "Mr Lee")
  tab.type("Your own line for Leo", "Well done!")
  tab.click("Copy the note for Leo")
  expect tab.copied()
    == "Dear family of Leo,\n\nWe did a short quiz in class, “Quiz”. Leo got 2 out of 2.\n\nWell done!\n\nBest wishes,\nMr Lee"
}

test "a line that names a classmate is kept out of the note, and off the paper" {
  tab = open_notes()
  tab.type("Whose note", "Ada")
  enter(tab, "Your own line for Ada", "She helped Leo.")
  expect tab.texts(css(".held")) == [
    "“She helped Leo.” is left out of this note, since it may mention Leo. Reword it to put it back.",
  ]
  paper = printed(tab)
  expect paper.contains("Ada got 1 out of 2.")
  expect not paper.contains("Leo") and not paper.contains("Ben")
  enter(tab, "Your own line for Ada", "She helped a friend.")
  expect tab.has_text(css(".note"), "She helped a friend.") and tab.count(css(".held")) == 0
}

test "a corrected key reaches the notes" {
  tab = open_tab("/?show=notes")
  expect tab.has_text(css(".sheet:first-child"), "Amara got 13 out of 14.")
  tab.click("Check it in the staircase")
  tab.click("Change key to C")
  tab.click("Notes")
  expect tab.has_text(css(".sheet:first-child"), "Amara got 14 out of 14.")
}

test "with nothing typed, there's nothing to print" {
  tab = open_with(quiz_of("A", ["Ada ."]), "/?show=notes")
  expect tab.is_disabled("Print 0 notes") and tab.has_text(css(".empty"), "whole paper")
}

test "a title that names a classmate isn't printed above the note either" {
  var quiz = quiz_of("A", ["Ada A", "Leo ."])
  quiz.title = "Leo's quiz"
  tab = open_with(quiz, "/?show=notes")
  expect tab.screen().contains("Leo's quiz")
  paper = printed(tab)
  expect paper.contains("Ada got 1 out of 1.") and not paper.contains("Leo")
}

// Leo's name is in every kind of phrase, and Ada comes last, so her card isn't at her own position.
fn full_of_leo() -> Quiz {
  var quiz = quiz_of("AAAAAAAA", ["Ben ........", "Leo AAAAAAAA", "Ada AABBCCDD"])
  (quiz.title, quiz.signature) = ("Leo's quiz", "Leo's mum")
  tag_skill(edit quiz, "Leo's sums", [0, 1])
  tag_skill(edit quiz, "Leo's shapes", [6, 7])
  tag_mistake(edit quiz, "Copies Leo", "..BB")
  tag_mistake(edit quiz, "Counts on", "....CC")
  quiz.tips["Counts on"] = "Ask Leo."
  quiz.set_comment(1, "Top of the class.")
  quiz.set_comment(2, "Nearly as good as Leo.")
  quiz
}

test "what's shown, copied and printed is the note, and not a word more" {
  note: List<Text> = [
    "Dear family of Ada,",
    "We did a short quiz in class. Ada got 2 out of 8.",
    "A mix-up showed in more than one question: “Counts on”. We will go over it in class.",
    "Best wishes",
  ]
  tab = open_with(full_of_leo(), "/?show=notes")
  expect paragraphs_of(tab, "Ada") == note
  tab.click("Copy the note for Ada")
  expect tab.copied() == note.join("\n\n")

  tab.type("Whose note", "Ada")
  expect printed(tab) == note.join(" ")
}

test "a dialog that's left open isn't printed over the notes" {
  tab = open_with(full_of_leo(), "/?show=notes")
  tab.type("Whose note", "Ada")
  alone = printed(tab)
  tab.click(each("New quiz", "My quizzes"))
  expect tab.is_visible(css("dialog h2"))
  expect printed(tab) == alone
}

test "a line that's still being typed isn't lost to Back or a reload" {
  tab = open_with(quiz_of("AA", ["Ada AB"]))
  tab.click("Notes")
  tab.type("Your own line for Ada", "She checked her work.")
  if each(true, false) {
    tab.back()
    tab.forward()
  } else {
    tab.reload()
  }

  expect tab.has_text(css(".note"), "She checked her work.")
}

test "a child who's been removed from the quiz is still kept out of the notes" {
  var quiz = quiz_of("A", ["Ada A", "Leo ."])
  quiz.set_comment(0, "She missed Leo, who is in hospital.")
  tab = open_with(quiz, "/?show=answers")
  remove_child(tab, 2)
  tab.click("Notes")
  expect tab.has_text(css(".note"), "Ada got 1 out of 1.") and not tab.has_text(css(".note"), "Leo")
}

test "a name that was added by mistake and removed can be let into the notes again" {
  var quiz = with_twin_called("Ada", quiz_of("A", ["Ada A", "an .", "Twin .", "Leo ."]))
  quiz.remove_child(2)
  quiz.remove_child(1)
  quiz.set_comment(0, "Ada made an effort.")
  quiz.signature = "Leo's mum"
  tab = open_with(quiz, "/?show=notes")
  expect tab.texts(css(".sheet button.small")) == ["“an” isn't a child"]
  tab.click("“an” isn't a child")
  expect tab.has_text(css(".note"), "Ada made an effort.") and tab.count(css(".held")) == 1
}

fn holds_back_tom(tab: BrowserTab) -> Bool {
  tab.click("Notes")
  tab.has_text(note_of("Ada"), "Ada got 1 out of 1.")
    and not tab.has_text(note_of("Ada"), "Tom")
    and tab.texts(css(".held")) == [
      "“She worked well with Tom.” is left out of this note, since it may mention Tom. Reword it to put it back.",
    ]
}

test "a child's earlier name stays out of the other notes until it's forgotten" {
  var quiz = quiz_of("A", ["Ada A", "Tom A"])
  quiz.set_comment(0, "She worked well with Tom.")
  quiz.set_comment(1, "Tom tried hard.")
  school = open_with(quiz)
  for name in ["Thomas", "Thomas Reed"] { rename_child(school, 2, name) }
  school.reload()
  expect holds_back_tom(school) and school.has_text(note_of("Thomas Reed"), "Tom tried hard.")

  school.click("My quizzes")
  home = open_tab("/", browser: "home")
  home.click("My quizzes")
  choose_backup(home, download_backup(school))
  home.click(role(:button, "Quiz"))
  expect holds_back_tom(home) and home.has_text(note_of("Thomas Reed"), "Tom tried hard.")

  if each(true, false) {
    remove_child(home, 2)
    expect holds_back_tom(home)
  }

  home.click("“Tom” isn't a child")
  expect home.has_text(note_of("Ada"), "She worked well with Tom.")
}

test "a new child who has another's earlier name can have it let into their own note alone" {
  var quiz = quiz_of("A", ["Ada A", "Tom A", "New A"])
  quiz.rename_child(1, "Thomas")
  quiz.rename_child(2, "Tom")
  for child in [0, 2] { quiz.set_comment(child, "Tom tried hard.") }
  tab = open_with(quiz, "/?show=notes")
  expect tab.count(css(".held")) == 2
  tab.click("“Tom” isn't a child")
  expect tab.has_text(note_of("Tom"), "tried hard") and not tab.has_text(note_of("Ada"), "Tom")
}

test "a reminder in the register that names a classmate doesn't go home" {
  papers: List<Str> = ["Sam (Leo's twin) ABCD", "Leo ABCD", "Mia (Year 3) ABCD"]
  tab = open_with(quiz_of("ABCD", papers), "/?show=notes")
  expect tab.texts(css(".note p:first-child"))
    == ["Dear family of Sam,", "Dear family of Leo,", "Dear family of Mia (Year 3),"]
  expect tab.texts(css(".held")) == [
    "“(Leo's twin)” is left out of this note, since it may mention Leo. Reword it to put it back.",
  ]

  note: List<Text> = [
    "Dear family of Sam,",
    "We did a short quiz in class, “Quiz”. Sam got 4 out of 4.",
    "Best wishes",
  ]
  tab.type("Whose note", "Sam (Leo's twin)")
  expect tab.texts(css(".note p")) == note
  tab.click("Copy the note for Sam (Leo's twin)")
  expect tab.copied() == note.join("\n\n")
  expect printed(tab) == note.join(" ")

  tab.click("Answers")
  expect tab.texts(css(".entry tbody th"))[0] == "Sam (Leo's twin)"
}

// Each name in the register, and what its note calls the child.
const reminded: List<(Str, Str)> = [
  ("Sam - Leo's twin", "Sam"), ("Mia [Leo's cousin] Khan", "Mia Khan"), ("Kit \{Leo twin}", "Kit"),
  ("Leo", "Leo"), ("Ada - Year 3", "Ada - Year 3"), ("Mary-Jane", "Mary-Jane"), ("Jane", "Jane"),
  ("Khan, Ben", "Khan, Ben"),
]

test "a reminder in square or curly brackets, or after a dash, is checked like one in round" {
  papers = reminded.map(((listed, _)) => "{listed} AAAA")
  tab = open_with(quiz_of("AAAA", papers.map(paper => paper[..])), "/?show=notes")
  written = reminded.map(
    ((
      _,
      name,
    )) => "Dear family of {name},\n\nWe did a short quiz in class, “Quiz”. {name} got 4 out of 4.\n\nBest wishes"
  )
  shown = written.map(note => note.replace("\n\n", " "))
  expect tab.texts(css(".note")) == shown
  for at, (listed, _) in reminded {
    tab.click("Copy the note for {listed}")
    expect tab.copied() == written[at]
    let_toasts_go()
  }

  expect tab.texts(css(".held")).map(why => copy why.cut_text(" is left out").0)
    == ["“- Leo's twin”", "“[Leo's cousin]”", "“\{Leo twin}”"]
  expect tab.count(css(".namesakes")) == 0
  expect printed(tab) == shown.join(" ")

  tab.click("Answers")
  expect tab.texts(css(".entry tbody th")) == reminded.map(((listed, _)) => "{listed}")
  tab.type("Find or add a child", "Sam")
  tab.click(css("[role=option]", text: "Add “Sam”"))
  type_keys(tab, "aaaa")
  tab.click("Notes")
  expect tab.count(css(".namesakes")) == 1 and tab.has_text(css(".namesakes"), "goes by Sam,")
}

test "a saved quiz with two children of one name opens, with a warning that doesn't go home" {
  tab = open_with(with_twin_called("Sam", quiz_of("AA", ["Sam AA", "Twin AB"])), "/?show=notes")
  expect tab.texts(css(".note p:first-child")) == ["Dear family of Sam,", "Dear family of Sam,"]
  expect tab.texts(css(".namesakes")) == [
    "More than one child goes by Sam, so a note could go to the wrong home. Add an initial under Answers.",
  ]

  tab.click(css(".sheet:first-child .copy"))
  expect tab.copied()
    == "Dear family of Sam,\n\nWe did a short quiz in class, “Quiz”. Sam got 2 out of 2.\n\nBest wishes"
  paper = printed(tab)
  expect paper.contains("Sam got 1 out of 2.") and not paper.contains("initial")
}

test "there's a warning too if two names are the same once their brackets are left out" {
  tab = open_with(quiz_of("A", ["Sam (Leo's twin) A", "Leo A", "sam A"]), "/?show=notes")
  expect tab.count(css(".namesakes")) == 1 and tab.has_text(css(".namesakes"), "goes by Sam,")
  expect open_notes().count(css(".namesakes")) == 0
}

test "a follow-up's note leaves out a child who's only in the first quiz" {
  tab = open_follow_up()
  tab.click("Notes")
  enter(tab, "Your own line for Ada", "She helped Finn.")
  expect tab.has_text(note_of("Ada"), "Ada got 5 out of 6.")
    and not tab.has_text(note_of("Ada"), "Finn")
  expect tab.texts(css(".held, .source")) == [
    "“She helped Finn.” is left out of this note, since it may mention Finn. Reword it to put it back.",
    "The name Finn comes from “First”.",
  ]
  expect tab.count(css(".sheet button.small")) == 0
}

test "a name that the first quiz gains later is kept out of every note but that child's" {
  tab = open_follow_up()
  tab.click("Notes")
  for name in ["Ada", "Ben"] { enter(tab, "Your own line for {name}", "Well done, Jamin.") }
  expect tab.has_text(note_of("Ada"), "Jamin")
  open_quiz(tab, "First")
  rename_child(tab, 2, "Jamin")
  open_quiz(tab, "Second")
  tab.click("Notes")
  expect tab.has_text(note_of("Ben"), "Jamin") and not tab.has_text(note_of("Ada"), "Jamin")
}

test "a follow-up's notes tell of what has cleared, and of no other result" {
  tab = open_follow_up()
  tab.click("Notes")
  expect body_of(tab, "Ada") == [
    "What went well: Adding and Shapes.",
    "A mix-up from last time has cleared up: “Counts on”.",
  ]
  expect body_of(tab, "Ben") == [
    "What went well: Shapes.",
    "A mix-up showed in more than one question: “Counts on”. We will go over it in class. To try at home: Use coins.",
  ]
  expect body_of(tab, "Cy") == ["What went well: Adding and Shapes."]
    and body_of(tab, "Dev").is_empty()
  expect body_of(tab, "Eva") == [
    "What went well: Shapes.",
    "Better than last time: Shapes.",
    "More practice would help with: Adding.",
  ]
}

test "correcting either key reaches a follow-up's notes" {
  tab = open_follow_up()
  is_in_first = each(true, false)
  if is_in_first { open_quiz(tab, "First") }
  tab.click("Questions")
  tab.click(if is_in_first { "Q2 B is right" } else { "Q1 B is right" })
  open_quiz(tab, "Second")
  tab.click("Notes")
  expect body_of(tab, "Ada") == ["What went well: Adding and Shapes."]
  expect tab.has_text(note_of("Cy"), "has cleared up: “Counts on”.") == not is_in_first
}

const tip = "To try at home: Use coins."

// Goes to Notes, and reads each example that's there, after the child's name.
fn examples(tab: BrowserTab) -> List<Text> {
  tab.click("Notes")
  tab.texts(css(".note")).flat_map(note => {
    name = note.cut(',').0.replace("Dear family of ", "")
    note.split_text("For example, we asked: “")
      .list()[1..]
      .map(rest => "{name}: {rest.cut_text("”").0}")
  })
}

test "a mix-up's example is the same on the screen, on paper and when copied" {
  tab = open_with(worded_quiz(), "/?show=questions")
  var lines: List<Text> = [noticed, "For example, we asked: “7 + 5”", tip]
  if each(false, true) {
    enter(tab, "Tip for Counts on", "")
    lines.truncate(2)
  }

  tab.click("Notes")
  tab.type("Whose note", "Ada")
  note: List<Text> = [
    "Dear family of Ada,",
    "We did a short quiz in class, “First”. Ada got 4 out of 6.",
    "What went well: Shapes.",
    lines.join("\n"),
    "Best wishes",
  ]
  expect tab.texts(css(".note p")) == note.map(paragraph => paragraph.replace("\n", " "))
  tab.click("Copy the note for Ada")
  expect tab.copied() == note.join("\n\n")
  expect printed(tab) == note.join(" ").replace("\n", " ")
}

test "each child's example is the first question in which they showed the mix-up" {
  tab = open_with(worded_quiz())
  expect examples(tab)
    == ["Ada: 7 + 5", "Ben: 7 + 5", "Cy: 8 + 6", "Dev: 7 + 5", "Eva: 7 + 5", "Hal: 9 + 4"]
  expect body_of(tab, "Eva")
    == ["{noticed} For example, we asked: “7 + 5” {tip}", "More practice would help with: Shapes."]
}

test "a question with no wording is passed over, until Undo brings its wording back" {
  tab = open_with(worded_quiz(), "/?show=questions")
  enter(tab, "Q1 wording", each("", "  "))
  expect examples(tab)
    == ["Ada: 8 + 6", "Ben: 8 + 6", "Cy: 8 + 6", "Dev: 9 + 4", "Eva: 8 + 6", "Hal: 9 + 4"]
  tab.click("Questions")
  enter(tab, "Q2 wording", "")
  expect examples(tab) == ["Ben: 9 + 4", "Cy: 9 + 4", "Dev: 9 + 4", "Hal: 9 + 4"]
  for name in ["Ada", "Eva"] { expect body_of(tab, name).has("{noticed} {tip}") }

  tab.click("Undo")
  tab.click("Undo")
  expect examples(tab)[0] == "Ada: 7 + 5"
}

test "a question that the child now has right, or that isn't scored, is no example" {
  tab = open_with(worded_quiz(), "/?show=questions")
  for step in each(
    ["Q1 B is right"][..],
    ["Q1 A is right"][..],
    ["More for Q1", "Leave out of the scores"][..],
  ) {
    tab.click(step)
  }

  expect examples(tab) == ["Ben: 8 + 6", "Cy: 8 + 6", "Hal: 9 + 4"]
  for name in ["Ada", "Dev", "Eva"] { expect not tab.has_text(note_of(name), "mix-up") }
}

test "retyping an answer changes that child's example, and nobody else's" {
  tab = open_with(worded_quiz(), "/?show=answers")
  tab.click(css("#cell-2-0"))
  type_keys(tab, "a")
  expect examples(tab)
    == ["Ada: 7 + 5", "Ben: 8 + 6", "Cy: 8 + 6", "Dev: 7 + 5", "Eva: 7 + 5", "Hal: 9 + 4"]
}

test "a follow-up quotes its own questions, and none for what has cleared up" {
  tab = open_with(worded_quiz())
  start_follow_up(tab, [])
  type_keys(tab, "aaaaaaabbaaa")
  tab.click("Questions")
  enter(tab, "Q2 wording", "What is 9 + 9?")
  expect examples(tab) == ["Ben: What is 9 + 9?"]
  expect body_of(tab, "Ada").has("A mix-up from last time has cleared up: “Counts on”.")
  open_quiz(tab, "First")
  expect examples(tab).has("Cy: 8 + 6")
}

test "each of a child's mix-ups has an example of its own" {
  tab = open_tab("/?show=notes")
  mix_ups = body_of(tab, "Finn").filter(paragraph => paragraph.starts_with("A mix-up"))
  expect mix_ups.map(paragraph => copy paragraph.cut_text(" To try at home").0)
    == [
      ("Adds the tops and the bottoms", "1/5 + 2/5"),
      ("Takes the smaller digit from the larger", "52 − 38"),
      ("Thinks a longer decimal is larger", "Which is largest: 0.8, 0.25, 0.125 or 0.5?"),
    ].map(
      ((name, wording)) => "{noticed.replace("Counts on", name)} For example, we asked: “{wording}”"
    )
}

test "a wording that names a classmate goes home only to that child, until it's reworded" {
  tab = open_with(worded_quiz(), "/?show=questions")
  enter(tab, "Q1 wording", "Ben has 7 and gets 5")
  expect examples(tab) == ["Ben: Ben has 7 and gets 5", "Cy: 8 + 6", "Hal: 9 + 4"]
  tab.type("Whose note", "Ada")
  expect tab.texts(css(".held")) == [
    "“Ben has 7 and gets 5” is left out of this note, since it may mention Ben. Reword it to put it back.",
  ]
  tab.click("Copy the note for Ada")
  expect (tab.copied() else "").contains("\n\n{noticed}\n{tip}\n\n")
  paper = printed(tab)
  expect paper.contains(tip) and not paper.contains("Ben")

  tab.click("Questions")
  enter(tab, "Q1 wording", "Jo has 7 and gets 5")
  expect examples(tab)[0] == "Ada: Jo has 7 and gets 5" and tab.count(css(".held")) == 0
}

test "a follow-up doesn't quote a wording that names a child who's only in the first quiz" {
  tab = open_follow_up()
  tab.click("Questions")
  name = each("Finn", "Jo")
  enter(tab, "Q1 wording", "{name} has 7")
  expect examples(tab) == if name == "Jo" { ["Ben: Jo has 7"] } else { [] }
}

test "a gap in a wording is kept on the screen, on paper and when copied" {
  var quiz = worded_quiz()
  quiz.change_question(0, question => question.wording = "7 +      = 12")
  quiz.change_question(1, question => question.wording = "7 + = 12")
  tab = open_with(quiz, "/?show=notes")
  tab.click("Copy the note for Ada")
  expect (tab.copied() else "").contains("“7 +      = 12”")

  tab.set_printing(each(false, true))
  with_gap = tab.bounding_box(css("[aria-label='Note for Ada'] .example"))
  without_gap = tab.bounding_box(css("[aria-label='Note for Cy'] .example"))
  expect with_gap.width > without_gap.width + 10.0
}

// Opens the made-up class's notes, with Ben's on the clipboard.
fn open_after_copying_ben(width: Int) -> BrowserTab {
  tab = open_tab("/?show=notes")
  tab.resize(width, 800)
  tab.click("Copy the note for Ben")
  let_toasts_go()
  tab
}

fn expect_copied(tab: BrowserTab, name: Str) {
  expect tab.is_visible("Copied the note for {name}.")
  copied = tab.copied() else ""
  expect copied.starts_with("Dear family of {name},")
  expect [copied.words().list().join(" ")] == tab.texts(note_of(name))
}

test "one click or tap on Copy saves the line that's being typed, and copies that note" {
  set_time_limit(120s)
  (width, name) = each((1280, "Elif"), (390, "Chloe"))
  line = each("A lovely week.", "Tom helped.")
  tab = open_after_copying_ben(width)
  tab.type("Your own line for Ben", line)
  button = "Copy the note for {name}"
  if width == 390 { tab.tap(button) } else { press_and_release(tab, button) }
  expect_copied(tab, name)
  expect saved_quiz(tab).children[1].comment == line
  expect tab.has_text(note_of("Ben"), line) == (line == "A lovely week.")
}

test "Copy straight after emptying the signature copies the note without it" {
  tab = open_after_copying_ben(1280)
  tab.type("Signed by", "")
  press_and_release(tab, "Copy the note for Elif")
  expect_copied(tab, "Elif")
  expect (tab.copied() else "").ends_with("\n\nBest wishes")
}

type Press = mouse | finger | no_pointer

test "whichever box she's in and however she presses Copy, it copies its own note as it then reads" {
  set_time_limit(120s)
  names: List<Str> = ["Ada", "Ben", "Cy"]
  tab = open_with(quiz_of("A", ["Ada A", "Ben B", "Cy A"]), "/?show=notes")
  tab.resize(390, 2000)
  press = each(Press.all)
  for box in names.map(name => "Your own line for {name}") + ["Signed by"] {
    for at, name in names {
      // The notes grow, shrink, and hold a phrase back, in turn.
      text = ["A lovely week.", "", "Ben and Cy helped."][at]
      tab.type(box, text)
      button = "Copy the note for {name}"
      match press {
        :mouse => press_and_release(tab, button)
        :finger => tab.tap(button)
        :no_pointer => tab.fire_event(button, "click")
      }

      tab.focus("Whose note")
      expect_copied(tab, name)
      expect tab.value(box) == text
      let_toasts_go()
    }
  }
}

// Well was a slip for Will, and Tom has been removed.
fn with_well_and_tom(others: [Str] = []) -> Quiz {
  var quiz = quiz_of("AAAA", ["Well AAAA", "Tom AAAA", "Ada AAAA"] + others)
  quiz.rename_child(0, "Will")
  quiz.remove_child(1)
  quiz
}

test "a double click or tap forgets one name, and a separate click can forget the next" {
  set_time_limit(120s)
  var quiz = with_well_and_tom()
  quiz.set_comment(1, "She worked well with Tom.")
  tab = open_with(quiz, "/?show=notes")
  width = each(1280, 390)
  tab.resize(width, 800)
  press_twice(tab, "“Well” isn't a child", is_by_finger: width == 390)
  expect not tab.has_text(note_of("Ada"), "Tom")
  expect tab.texts(css(".sheet button.small")) == ["“Tom” isn't a child"]

  end_double_press()
  if each(true, false) {
    tab.click("Undo")
    expect saved_quiz(tab) == quiz
  } else {
    tab.click("“Tom” isn't a child")
    expect tab.has_text(note_of("Ada"), "She worked well with Tom.")
  }
}

// These put a second name behind the first, below it, and in the notes that move up.
const lines_for_home: List<(Str, Str, Str)> = [
  ("Well done, Tom and Kit.", "", ""),
  ("Well done.", "Tom helped.", "Ms Kit"),
  ("Tom helped.", "Well done, Kit.", "Ms Well"),
]

fn with_three_to_forget(ada: Str, ben: Str, signature: Str) -> Quiz {
  var quiz = with_well_and_tom(["Ben AAAA", "Kit AAAA"])
  quiz.remove_child(3)
  quiz.set_comment(1, ada)
  quiz.set_comment(2, ben)
  quiz.signature = signature
  quiz
}

fn name_on(label: Str) -> Text { label.replace("“", "").cut_text("”").0 }

test "whichever name's button is pressed twice, that name is forgotten and nothing else happens" {
  set_time_limit(120s)
  (ada, ben, signature) = each(lines_for_home)
  quiz = with_three_to_forget(ada, ben, signature)
  tab = open_with(quiz, "/?show=notes")
  width = each(1280, 390)
  tab.resize(width, 800)
  for child in quiz.children {
    buttons = "[aria-label='Note for {child.name}'] button.small"
    for at, label in tab.texts(css(buttons)) {
      press_twice(tab, css("{buttons}:nth-of-type({at + 1})"), is_by_finger: width == 390)
      var expected = copy quiz
      expected.forget_name(name_on(label))
      expect saved_quiz(tab) == expected
      expect tab.copied() is none and tab.count(css("main :focus")) == 0
      end_double_press()
      tab.click("Undo")
    }
  }
}

test "whatever has just been typed, a name's button forgets that name or none" {
  set_time_limit(120s)
  quiz = with_three_to_forget("Well done.", "", "Ms Kit")
  tab = open_with(quiz, "/?show=notes")
  line = each("", "Tom helped.", "Very well done.")
  name = each("Well", "Kit")
  tab.type("Your own line for Ada", line)
  button = css("[aria-label='Note for Ada'] button", text: "“{name}” isn't a child")
  if each(true, false) { press_and_release(tab, button) } else { press_twice(tab, button) }

  // Well's button goes if the line no longer has that name.
  var expected = copy quiz
  expected.set_comment(1, line)
  if name == "Kit" or line.contains("well") { expected.forget_name(name) }
  expect saved_quiz(tab) == expected
}
