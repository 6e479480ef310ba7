import ./fixtures { first_quiz, noticed, second_quiz, whole_note, worded_quiz }
import ./quiz { Answer }
import ./written { quiz_of, tag_mistake, tag_skill }

test "a note says how a child did, in plain words" {
  var quiz = quiz_of("AAAAAAAA", ["Ada AABBCC--"])
  tag_skill(edit quiz, "Adding", [0, 1])
  tag_skill(edit quiz, "Halving", [4, 5])
  tag_mistake(edit quiz, "Counts on", "..BB")
  quiz.tips["Counts on"] = "Use coins."
  quiz.signature = "Mr Lee"
  quiz.set_comment(0, "She checked her work.")
  expect note_for(quiz, 0) == [
    "Dear family of Ada,",
    "We did a short quiz in class, “Quiz”. Ada got 2 out of 6. Another 2 questions weren't reached, and aren't counted.",
    "What went well: Adding.",
    "A mix-up showed in more than one question: “Counts on”. We will go over it in class.\nTo try at home: Use coins.",
    "More practice would help with: Halving.",
    "She checked her work.",
    "Best wishes,\nMr Lee",
  ]
}

test "several skills are listed as they would be said" {
  var quiz = quiz_of("AAAAAAAAAA", ["Ada AAAAAABBBB"])
  for at, skill in ["Adding", "Halving", "Sharing", "Coins", "Time"] {
    tag_skill(edit quiz, skill, [2 * at, 2 * at + 1])
  }

  note = whole_note(quiz, 0)
  expect note[2..] == [
    "What went well: Adding, Halving and Sharing.",
    "More practice would help with: Coins and Time.",
    "Best wishes",
  ]
}

fn summary(key: Str, answers: Str) -> Text? {
  var quiz = quiz_of(key, ["Ada {answers}"])
  quiz.title = ""
  (try note_for(quiz, 0))[1].replace("We did a short quiz in class. ", "")
}

test "a note never counts what wasn't reached" {
  expect summary("AA", "AB") == "Ada got 1 out of 2."
  expect summary("AA", "A-")
    == "Ada got 1 out of 1. One more question wasn't reached, and isn't counted."
  expect summary("AA", "--") == "Ada didn't reach the questions, so there is no score this time."
}

test "there's no note for a paper that's half typed, or a quiz with no key" {
  expect summary("AA", "A.") is none and summary("..", "AB") is none
  expect summary("A.", "A.") == "Ada got 1 out of 1."
}

// The paragraphs about a child's mix-ups.
fn mix_ups_of(quiz: Quiz, child: Size) -> List<Text> {
  note = whole_note(quiz, child)
  note.filter(paragraph => paragraph.starts_with("A mix-up showed"))
}

test "a mix-up's example is its question's whole wording, and comes before the tip" {
  var quiz = worded_quiz()
  wording = each(
    "7 + 5",
    "Add 7 and 5.",
    "Is “7 + 5” <b>odd</b>?",
    "Ada has 7 and gets 5",
    "7 + ".repeat(200) + "5",
  )
  quiz.change_question(0, question => question.wording = wording)
  example = "For example, we asked: “{wording}”"
  expect mix_ups_of(quiz, 0) == ["{noticed}\n{example}\nTo try at home: Use coins."]
  quiz.tips.clear()
  expect mix_ups_of(quiz, 0) == ["{noticed}\n{example}"]
}

test "a wording that names another child is left out, and no later one takes its place" {
  var quiz = worded_quiz()
  quiz.rename_child(2, "Cyril")
  quiz.remove_child(5)
  wording = "{each("Ben", "Cy", "Gus")} has 7 apples and gets 5 more."
  quiz.change_question(0, question => question.wording = wording)
  expect mix_ups_of(quiz, 0) == ["{noticed}\nTo try at home: Use coins."]
  expect report.held_back(quiz, 0).map(held => held.phrase) == [wording]

  // Hal's example is Q3, so there's nothing to hold out of his note.
  expect mix_ups_of(quiz, 5)[0].contains("“9 + 4”") and report.held_back(quiz, 5).is_empty()
}

test "a mix-up that's held back takes its example with it" {
  var quiz = worded_quiz()
  tag_mistake(edit quiz, "Copies Ben", "BBBB")
  expect not whole_note(quiz, 0).join(" ").contains("7 + 5")
}

test "a follow-up's note has each cleared mix-up, and lists the cleared skills" {
  var first = quiz_of("AAAAAAAAAA", ["Ada BBBBCCCCCC"])
  tag_mistake(edit first, "Counts on", "BB")
  tag_mistake(edit first, "Doubles", "..BB")
  for at, skill in ["Coins", "Shapes", "Time"] {
    tag_skill(edit first, skill, [4 + 2 * at, 5 + 2 * at])
  }

  var quiz = first.follow_up("", first.questions, [0])
  for at in 0..10 {
    quiz.set_answer(0, at, :chose(if at == 7 { :c } else { :a }))
  }

  note = whole_note(quiz, 0, first)
  expect note[2..] == [
    "What went well: Coins and Time.",
    "Better than last time: Coins and Time.",
    "A mix-up from last time has cleared up: “Counts on”.",
    "A mix-up from last time has cleared up: “Doubles”.",
    "Best wishes",
  ]
}

type Classmate = Size where 1 <= it < 7
type Place = Size where it < 6

test "a follow-up's note is the same whatever anyone else answered in the first quiz" (
  changes: List<(Classmate, Place, Answer)>,
) {
  var first = first_quiz()
  quiz = second_quiz(first)
  note = note_for(quiz, 0, first)
  for (child, question, answer) in changes { first.set_answer(child, question, answer) }
  expect note_for(quiz, 0, first) == note
}
