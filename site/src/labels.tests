import ./fixtures { first_quiz }
import ./quiz { Question }
import ./written { quiz_of, tag_mistake }

test "a name that's typed carelessly joins the one that's already there" {
  var quiz = quiz_of("AA", [])
  set_skill(edit quiz, 0, "Place value")
  set_skill(edit quiz, 1, " place  VALUE ")
  set_mistake(edit quiz, 0, :b, "Counts on")
  set_mistake(edit quiz, 1, :c, "counts on ")
  expect skill_names(quiz.questions) == ["Place value"]
  expect questions_testing(quiz, "Counts on") == [0, 1]
}

test "a skill that's used once can have its capitals corrected" {
  var quiz = quiz_of("A", [])
  set_skill(edit quiz, 0, "adding")
  set_skill(edit quiz, 0, "Adding")
  expect skill_names(quiz.questions) == ["Adding"]
}

test "a blank takes the mistake off a choice" {
  var quiz = quiz_of("A", [])
  set_mistake(edit quiz, 0, :b, "Counts on")
  set_mistake(edit quiz, 0, :b, "  ")
  expect quiz == quiz_of("A", [])
}

test "renaming a mistake keeps its tip, and can merge it with another" {
  var quiz = quiz_of("AAA", [])
  tag_mistake(edit quiz, "counts on", "BB.")
  tag_mistake(edit quiz, "Off by one", "..C")
  set_tip(edit quiz, "counts on", "Use coins.")
  rename_mistake(edit quiz, "counts on", "")
  rename_mistake(edit quiz, "counts on", "Counts on")
  expect mistake_names(quiz.questions) == ["Counts on", "Off by one"]
  rename_mistake(edit quiz, "Counts on", "off by one")
  expect questions_testing(quiz, "Off by one") == [0, 1, 2]
  expect quiz.tips.get("Off by one") == "Use coins." and quiz.tips.size == 1
}

test "a question doesn't test a mistake through its right answer, or when it isn't scored" {
  var quiz = quiz_of("AB.", [])
  tag_mistake(edit quiz, "Counts on", "BBB")
  expect questions_testing(quiz, "Counts on") == [0]
}

test "a blank takes a tip away" {
  var quiz = quiz_of("A", [])
  set_tip(edit quiz, "Counts on", "Use coins.")
  set_tip(edit quiz, "Counts on", " ")
  expect quiz.tips.is_empty()
}

test "a tip that's showing isn't lost when its mistake takes another's name" {
  var quiz = quiz_of("AA", [])
  tag_mistake(edit quiz, "Counts on", "B.")
  tag_mistake(edit quiz, "Off by one", ".B")
  set_tip(edit quiz, "Counts on", "Use coins.")
  set_tip(edit quiz, "Off by one", "Use a number line.")
  is_in_use = each(true, false)
  if not is_in_use { set_mistake(edit quiz, 1, :b, "") }

  rename_mistake(edit quiz, "Counts on", "Off by one")
  expect quiz.tips.get("Off by one")
    == if is_in_use { "Use a number line.\nUse coins." } else { "Use coins." }
}

type Name = Int where 0 <= it < 3

const names: List<Str> = ["One", "Two", "Three"]

// The lines that the teacher can see beside her mistakes.
fn shown_tips(quiz: Quiz) -> List<Text> {
  mistake_names(quiz.questions)
    .flat_map(name => (quiz.tips.get(name) else "").lines().map(line => "{line}"))
    .sorted()
}

test "no renaming loses a tip that's showing, or brings back one that isn't" (
  used: [Name; 3],
  tipped: [Bool; 3],
  typed: Name,
) {
  var quiz = quiz_of("AAA", [])
  for at, name in used { set_mistake(edit quiz, at, :b, names[name]) }
  for at, name in names {
    if tipped[at] { set_tip(edit quiz, name, "Tip {at}") }
  }

  shown = shown_tips(quiz)
  rename_mistake(edit quiz, names[used[0]], names[typed])
  expect shown_tips(quiz) == shown
}

test "a name is the same whether its accent is one character or two" {
  var quiz = quiz_of("AA", [])
  set_mistake(edit quiz, 0, :b, "D\u{e9}cimale")
  set_mistake(edit quiz, 1, :b, "De\u{301}cimale")
  expect questions_testing(quiz, "D\u{e9}cimale") == [0, 1]
}

test "a follow-up is offered each of the first quiz's names once, as that quiz is now" {
  var first = first_quiz()
  var quiz = first.follow_up("Second", [Question {}, Question {}], [])
  set_skill(edit quiz, 0, "Time", first)
  set_skill(edit quiz, 1, " SHAPES", first)
  expect known_skills(quiz, first) == ["Time", "Shapes", "Adding"]

  set_mistake(edit first, 4, :c, "Counts corners")
  expect known_mistakes(quiz, first) == ["Counts on", "Counts corners"]
  expect known_mistakes(quiz, none).is_empty()
}

test "a follow-up's mistake finds its tip, however it comes by the first quiz's name" {
  var first = first_quiz()
  var quiz = first.follow_up("Second", [Question {}], [])
  if each(true, false) { rename_mistake(edit first, "Counts on", "Counts On") }
  if each(true, false) {
    set_mistake(edit quiz, 0, :b, "counts  ON", first)
  } else {
    set_mistake(edit quiz, 0, :b, "Cuonts on", first)
    rename_mistake(edit quiz, "Cuonts on", "counts on", first)
  }

  expect shown_tips(quiz) == ["Use coins."]
}
