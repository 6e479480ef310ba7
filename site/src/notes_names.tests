// The names that Notes keeps out of a note, and what it tells the teacher about them.
import test_tabs { css }
import ./fixtures { with_ben_unfinished, with_twin_called }
import ./helpers {
  enter, let_toasts_go, note_of, open_follow_up, open_quiz, open_with, printed, remove_child,
  rename_child, type_keys,
}
import ./written { quiz_of }

with test_tabs

test "a line that names a classmate is kept out of the note, and off the paper" {
  tab = open_with(with_ben_unfinished(), "/?show=notes")
  tab.type("Whose note", "Ada")
  enter(tab, "Your own line for Ada", "She helped Leo.")
  expect tab.texts(css(".held")) == [
    "“She helped Leo.” is left out of this note, since it may mention Leo. Reword it to put it back.",
  ]
  paper = printed(tab)
  expect paper.contains("Ada got 1 out of 2.")
  expect not paper.contains("Leo") and not paper.contains("Ben")
  enter(tab, "Your own line for Ada", "She helped a friend.")
  expect tab.has_text(css(".note"), "She helped a friend.") and tab.count(css(".held")) == 0
}

test "a title that names a classmate isn't printed above the note either" {
  var quiz = quiz_of("A", ["Ada A", "Leo ."])
  quiz.title = "Leo's quiz"
  tab = open_with(quiz, "/?show=notes")
  expect tab.screen().contains("Leo's quiz")
  paper = printed(tab)
  expect paper.contains("Ada got 1 out of 1.") and not paper.contains("Leo")
}

test "a child who's been removed from the quiz is still kept out of the notes" {
  var quiz = quiz_of("A", ["Ada A", "Leo ."])
  quiz.set_comment(0, "She missed Leo, who is in hospital.")
  tab = open_with(quiz, "/?show=answers")
  remove_child(tab, 2)
  tab.click("Notes")
  expect tab.has_text(css(".note"), "Ada got 1 out of 1.") and not tab.has_text(css(".note"), "Leo")
}

test "a follow-up's note leaves out a child who's only in the first quiz" {
  tab = open_follow_up()
  tab.click("Notes")
  enter(tab, "Your own line for Ada", "She helped Finn.")
  expect tab.has_text(note_of("Ada"), "Ada got 5 out of 6.")
    and not tab.has_text(note_of("Ada"), "Finn")
  expect tab.texts(css(".held, .source")) == [
    "“She helped Finn.” is left out of this note, since it may mention Finn. Reword it to put it back.",
    "The name Finn comes from “First”.",
  ]
  expect tab.count(css(".sheet button.small")) == 0
}

test "a name that the first quiz gains later is kept out of every note but that child's" {
  tab = open_follow_up()
  tab.click("Notes")
  for name in ["Ada", "Ben"] { enter(tab, "Your own line for {name}", "Well done, Jamin.") }
  expect tab.has_text(note_of("Ada"), "Jamin")
  open_quiz(tab, "First")
  rename_child(tab, 2, "Jamin")
  open_quiz(tab, "Second")
  tab.click("Notes")
  expect tab.has_text(note_of("Ben"), "Jamin") and not tab.has_text(note_of("Ada"), "Jamin")
}

test "a reminder in the register that names a classmate doesn't go home" {
  papers: List<Str> = ["Sam (Leo's twin) ABCD", "Leo ABCD", "Mia (Year 3) ABCD"]
  tab = open_with(quiz_of("ABCD", papers), "/?show=notes")
  expect tab.texts(css(".note p:first-child"))
    == ["Dear family of Sam,", "Dear family of Leo,", "Dear family of Mia (Year 3),"]
  expect tab.texts(css(".held")) == [
    "“(Leo's twin)” is left out of this note, since it may mention Leo. Reword it to put it back.",
  ]

  note: List<Text> = [
    "Dear family of Sam,",
    "We did a short quiz in class, “Quiz”. Sam got 4 out of 4.",
    "Best wishes",
  ]
  tab.type("Whose note", "Sam (Leo's twin)")
  expect tab.texts(css(".note p")) == note
  tab.click("Copy the note for Sam (Leo's twin)")
  expect tab.copied() == note.join("\n\n")
  expect printed(tab) == note.join(" ")

  tab.click("Answers")
  expect tab.texts(css(".entry tbody th"))[0] == "Sam (Leo's twin)"
}

// Each name in the register, and what its note calls the child.
const reminded: List<(Str, Str)> = [
  ("Sam - Leo's twin", "Sam"), ("Mia [Leo's cousin] Khan", "Mia Khan"), ("Kit \{Leo twin}", "Kit"),
  ("Leo", "Leo"), ("Ada - Year 3", "Ada - Year 3"), ("Mary-Jane", "Mary-Jane"), ("Jane", "Jane"),
  ("Khan, Ben", "Khan, Ben"),
]

test "a reminder in square or curly brackets, or after a dash, is checked like one in round" {
  papers = reminded.map(((listed, _)) => "{listed} AAAA")
  tab = open_with(quiz_of("AAAA", papers.map(paper => paper[..])), "/?show=notes")
  written = reminded.map(
    ((
      _,
      name,
    )) => "Dear family of {name},\n\nWe did a short quiz in class, “Quiz”. {name} got 4 out of 4.\n\nBest wishes"
  )
  shown = written.map(note => note.replace("\n\n", " "))
  expect tab.texts(css(".note")) == shown
  for at, (listed, _) in reminded {
    tab.click("Copy the note for {listed}")
    expect tab.copied() == written[at]
    let_toasts_go()
  }

  expect tab.texts(css(".held")).map(why => copy why.cut_text(" is left out").0)
    == ["“- Leo's twin”", "“[Leo's cousin]”", "“\{Leo twin}”"]
  expect tab.count(css(".namesakes")) == 0
  expect printed(tab) == shown.join(" ")

  tab.click("Answers")
  expect tab.texts(css(".entry tbody th")) == reminded.map(((listed, _)) => "{listed}")
  tab.type("Find or add a child", "Sam")
  tab.click(css("[role=option]", text: "Add “Sam”"))
  type_keys(tab, "aaaa")
  tab.click("Notes")
  expect tab.count(css(".namesakes")) == 1 and tab.has_text(css(".namesakes"), "goes by Sam,")
}

test "a saved quiz with two children of one name opens, with a warning that doesn't go home" {
  tab = open_with(with_twin_called("Sam", quiz_of("AA", ["Sam AA", "Twin AB"])), "/?show=notes")
  expect tab.texts(css(".note p:first-child")) == ["Dear family of Sam,", "Dear family of Sam,"]
  expect tab.texts(css(".namesakes")) == [
    "More than one child goes by Sam, so a note could go to the wrong home. Add an initial under Answers.",
  ]

  tab.click(css(".sheet:first-child .copy"))
  expect tab.copied()
    == "Dear family of Sam,\n\nWe did a short quiz in class, “Quiz”. Sam got 2 out of 2.\n\nBest wishes"
  paper = printed(tab)
  expect paper.contains("Sam got 1 out of 2.") and not paper.contains("initial")
}

test "there's a warning too if two names are the same once their brackets are left out" {
  tab = open_with(quiz_of("A", ["Sam (Leo's twin) A", "Leo A", "sam A"]), "/?show=notes")
  expect tab.count(css(".namesakes")) == 1 and tab.has_text(css(".namesakes"), "goes by Sam,")
  expect open_with(with_ben_unfinished(), "/?show=notes").count(css(".namesakes")) == 0
}
