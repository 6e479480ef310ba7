import json
import ./example { example_quiz }
import ./fixtures { first_quiz, noticed, second_quiz, worded_quiz }
import ./quiz { Answer }
import ./written { quiz_of, tag_mistake, tag_skill }

test "a note says how a child did, in plain words" {
  var quiz = quiz_of("AAAAAAAA", ["Ada AABBCC--"])
  tag_skill(edit quiz, "Adding", [0, 1])
  tag_skill(edit quiz, "Halving", [4, 5])
  tag_mistake(edit quiz, "Counts on", "..BB")
  quiz.tips["Counts on"] = "Use coins."
  quiz.signature = "Mr Lee"
  quiz.set_comment(0, "She checked her work.")
  expect note_for(quiz, 0) == [
    "Dear family of Ada,",
    "We did a short quiz in class, “Quiz”. Ada got 2 out of 6. Another 2 questions weren't reached, and aren't counted.",
    "What went well: Adding.",
    "A mix-up showed in more than one question: “Counts on”. We will go over it in class.\nTo try at home: Use coins.",
    "More practice would help with: Halving.",
    "She checked her work.",
    "Best wishes,\nMr Lee",
  ]
}

// The paragraphs about a child's mix-ups.
fn mix_ups_of(quiz: Quiz, child: Size) -> List<Text> {
  note = note_for(quiz, child) else panic("the paper is all typed")
  note.filter(paragraph => paragraph.starts_with("A mix-up showed"))
}

test "a mix-up's example is its question's whole wording, and comes before the tip" {
  var quiz = worded_quiz()
  wording = each(
    "7 + 5",
    "Add 7 and 5.",
    "Is “7 + 5” <b>odd</b>?",
    "Ada has 7 and gets 5",
    "7 + ".repeat(200) + "5",
  )
  quiz.change_question(0, question => question.wording = wording)
  example = "For example, we asked: “{wording}”"
  expect mix_ups_of(quiz, 0) == ["{noticed}\n{example}\nTo try at home: Use coins."]
  quiz.tips.clear()
  expect mix_ups_of(quiz, 0) == ["{noticed}\n{example}"]
}

test "a wording that names another child is left out, and no later one takes its place" {
  var quiz = worded_quiz()
  quiz.rename_child(2, "Cyril")
  quiz.remove_child(5)
  wording = "{each("Ben", "Cy", "Gus")} has 7 apples and gets 5 more."
  quiz.change_question(0, question => question.wording = wording)
  expect mix_ups_of(quiz, 0) == ["{noticed}\nTo try at home: Use coins."]
  expect report.held_back(quiz, 0).map(held => held.phrase) == [wording]

  // Hal's example is Q3, so there's nothing to hold out of his note.
  expect mix_ups_of(quiz, 5)[0].contains("“9 + 4”") and report.held_back(quiz, 5).is_empty()
}

test "a mix-up that's held back takes its example with it" {
  var quiz = worded_quiz()
  tag_mistake(edit quiz, "Copies Ben", "BBBB")
  expect not (note_for(quiz, 0) else panic("the paper is all typed")).join(" ").contains("7 + 5")
}

test "several skills are listed as they would be said" {
  var quiz = quiz_of("AAAAAAAAAA", ["Ada AAAAAABBBB"])
  for at, skill in ["Adding", "Halving", "Sharing", "Coins", "Time"] {
    tag_skill(edit quiz, skill, [2 * at, 2 * at + 1])
  }

  note = note_for(quiz, 0) else panic("the paper is all typed")
  expect note[2..] == [
    "What went well: Adding, Halving and Sharing.",
    "More practice would help with: Coins and Time.",
    "Best wishes",
  ]
}

fn summary(key: Str, answers: Str) -> Text? {
  var quiz = quiz_of(key, ["Ada {answers}"])
  quiz.title = ""
  (try note_for(quiz, 0))[1].replace("We did a short quiz in class. ", "")
}

test "a note never counts what wasn't reached" {
  expect summary("AA", "AB") == "Ada got 1 out of 2."
  expect summary("AA", "A-")
    == "Ada got 1 out of 1. One more question wasn't reached, and isn't counted."
  expect summary("AA", "--") == "Ada didn't reach the questions, so there is no score this time."
}

test "there's no note for a paper that's half typed, or a quiz with no key" {
  expect summary("AA", "A.") is none and summary("..", "AB") is none
  expect summary("A.", "A.") == "Ada got 1 out of 1."
}

test "no note in the example has another child's name" {
  quiz = example_quiz()
  for child in 0..quiz.children.size {
    text = (note_for(quiz, child) else continue).join(" ")
    expect quiz.children.filter(other => text.contains(other.name)) == [quiz.children[child]]
  }
}

type Phrase = Int where 0 <= it < 4

const phrases: List<Str> = ["Sharing", "Like Zoë", "zoë's way", "(ZOË)"]

test "wherever the teacher writes a classmate's name, it stays out of the note" (
  answers: [Answer; 4],
  picks: [Phrase; 7],
) {
  var quiz = quiz_of("AAAAAAAAAA", ["Ada AABBCC----", "Zoë AAAAAAAAAA"])
  for at, answer in answers {
    quiz.set_answer(0, 6 + at, if answer is :untyped { :blank } else { answer })
  }

  [title, skill, mistake, wording, tip, comment, signature] =
    picks.map(pick => phrases[pick]) else panic("there are seven")
  (quiz.title, quiz.signature) = (title, signature)
  tag_skill(edit quiz, skill, [0, 1, 6])
  tag_skill(edit quiz, "{skill} too", [4, 5, 7])
  tag_mistake(edit quiz, mistake, "..BB....BB")
  quiz.change_question(2, question => question.wording = wording)
  quiz.tips[mistake] = tip
  quiz.set_comment(0, comment)

  note = note_for(quiz, 0) else panic("the paper is all typed")
  expect not note.join(" ").lower_ascii().contains("zo")
}

type Name = Int where 0 <= it < 5
type Seat = Int where 0 <= it < 3
type Change = add(Name) | rename(Seat, Name) | remove(Seat) | forget(Name) | reload

const pool: List<Str> = ["Ada", "Ben", "Cy", "Dev", "Eva"]

test "a note has no name that another child has had, whatever has been done to the register" (
  changes: List<Change>,
) {
  var quiz = quiz_of("A", ["Ada A", "Ben A"])

  // Every name that each child has had, with their present one last.
  var had: List<List<Name>> = [[0], [1]], gone = List<Name>()
  for change in changes {
    match change {
      :add(name) => if had.all(own => own.last() != name) {
        quiz.add_child(pool[name])
        quiz.set_answer(had.size, 0, :blank)
        had.push([name])
      }
      :rename(child, name) => if child < had.size and had.all(own => own.last() != name) {
        quiz.rename_child(child, pool[name])
        had[child].push(name)
      }
      :remove(child) => if child < had.size {
        quiz.remove_child(child)
        gone += had.remove(child)
      }
      :forget(name) => {
        quiz.forget_name(pool[name])
        gone.retain(other => other != name)
        for edit own in had {
          own = own[..own.size - 1].filter(other => other != name) + own[own.size - 1..]
        }
      }
      :reload => quiz = json.try_decode<Quiz>(json.encode(quiz)) else panic("it reads back")
    }
  }

  for child, own in had {
    for name in 0..pool.size {
      line = "Works with {pool[name]}."
      quiz.set_comment(child, line)
      is_anothers = had.count(it => it.has(name)) > (if own.has(name) { 1 } else { 0 })
        or (gone.has(name) and own.last() != name)
      expect (note_for(quiz, child) else panic("the paper is typed")).has(line) == not is_anothers
    }
  }
}

// In each of these, * stands for the reminder.
const entries: List<Str> = [
  "Sam (*) Khan", "(*) Sam Khan", "Sam Khan(*)", "Sam Khan ( * )", "Sam (*) (*) Khan",
  "Sam (twin (of *)) Khan", "Sam ((twin) of *) Khan", "Sam Khan (*", "Sam Khan（*）",
]

test "whatever brackets a reminder is in, it's left out just when it names another child" {
  (reminder, is_harmless) = each(
    ("Leo's twin", false),
    ("sits by ZOE", false),
    ("with Tom", false),
    ("not Ivy", false),
    ("Year 3", true),
    ("Sam", true),
  )
  entry = each(entries).replace("*", reminder)
  var quiz = quiz_of("A", ["{entry} {each("A", "-")}", "Leo A", "Zoë A", "Tom A", "Ivy A"])
  quiz.remove_child(4)
  quiz.rename_child(3, "Thomas")

  note = note_for(quiz, 0) else panic("the paper is all typed")
  name = if is_harmless { entry } else { "Sam Khan" }
  expect note[0] == "Dear family of {name}," and note[1].contains(". {name} ")
  expect note.join(" ").contains(reminder) == is_harmless
  expect report.held_back(quiz, 0).is_empty() == is_harmless
}

const pairs: List<(Str, Str)> = [
  ("(", ")"),
  ("[", "]"),
  ("\{", "}"),
  ("（", "）"),
  ("［", "］"),
  ("\u{ff5b}", "\u{ff5d}"),
  ("[", ")"),
]

const dashes: List<Str> = ["-", "–", "—"]
const spacings: List<Str> = [" * ", " *", "* ", "\u{a0}*", "*\u{a0}"]
const surnames: List<Str> = [" Khan", "-Lee", "–Lee", "—Lee", ", Jo"]
const asides: List<Str> = ["", "twin - ", "[a] ", "(\{a}) "]

type Bracket = Size where it < 7
type Dash = Size where it < 3
type Spacing = Size where it < 5
type Surname = Size where it < 5
type Aside = Size where it < 4

data Reminder { aside: Aside, names_leo: Bool }
type Middle = surname(Surname) | closed(Bracket, Reminder)
type Ending = unclosed(Bracket, Reminder) | dashed(Dash, Spacing, Bracket?, Reminder)

fn Reminder.words(self) -> Text {
  asides[@aside] + if @names_leo { "Leo" } else { "Year 3" }
}

// Each gives what's typed in the register, and whether that's a reminder that names Leo.
fn Middle.typed(self) -> (Text, Bool) {
  match self {
    :surname(at) => ("{surnames[at]}", false)
    :closed(at, it) => (" {pairs[at].0}{it.words()}{pairs[at].1}", it.names_leo)
  }
}

fn Ending.typed(self) -> (Text, Bool) {
  match self {
    :unclosed(at, it) => (" {pairs[at].0}{it.words()}", it.names_leo)
    :dashed(dash, spacing, stray, it) => {
      // No bracket closes what a dash has begun.
      between = if stray is some(at) { "a{pairs[at].1} " } else { "" }
      (spacings[spacing].replace("*", dashes[dash]) + between + it.words(), it.names_leo)
    }
  }
}

test "however a name and its reminders are put together, it loses just those that name Leo" (
  middle: [Middle?; 3],
  ending: Ending?,
) {
  var typed: List<(Text, Bool)> = [("Sam", false)]
  typed.append(middle.filter_map(part => part?.typed()))
  if ending is some(last) { typed.push(last.typed()) }

  // The classmate called Lee shows that a surname isn't taken for a reminder.
  quiz = quiz_of("A", ["{typed.map(part => part.0).join("")} A", "Leo A", "Lee Jo A"])
  name = typed.filter(part => not part.1).map(part => part.0).join("")
  expect (note_for(quiz, 0) else panic("the paper is all typed"))[0] == "Dear family of {name},"
  expect report.held_back(quiz, 0).size == typed.count(part => part.1)
}

fn opening_for(entry: Str) -> Text {
  note = note_for(quiz_of("A", ["{entry} A", "Leo A"]), 0) else panic("the paper is all typed")
  note[..2].join(" ").replace("We did a short quiz in class, “Quiz”. ", "")
}

test opening_for {
  "Sam (Leo's twin) (Year 3)" => "Dear family of Sam (Year 3), Sam (Year 3) got 1 out of 1."
  "Khan (Leo's twin), Sam"    => "Dear family of Khan, Sam, Khan, Sam got 1 out of 1."
  "Leo K. (Leo's cousin)"     => "Dear family of Leo K., Leo K. got 1 out of 1."
  "(Leo's twin)"              => "Dear family, Your child got 1 out of 1."
}

test "a follow-up's note has each cleared mix-up, and lists the cleared skills" {
  var first = quiz_of("AAAAAAAAAA", ["Ada BBBBCCCCCC"])
  tag_mistake(edit first, "Counts on", "BB")
  tag_mistake(edit first, "Doubles", "..BB")
  for at, skill in ["Coins", "Shapes", "Time"] {
    tag_skill(edit first, skill, [4 + 2 * at, 5 + 2 * at])
  }

  var quiz = first.follow_up("", first.questions, [0])
  for at in 0..10 {
    quiz.set_answer(0, at, :chose(if at == 7 { :c } else { :a }))
  }

  note = note_for(quiz, 0, first) else panic("the paper is all typed")
  expect note[2..] == [
    "What went well: Coins and Time.",
    "Better than last time: Coins and Time.",
    "A mix-up from last time has cleared up: “Counts on”.",
    "A mix-up from last time has cleared up: “Doubles”.",
    "Best wishes",
  ]
}

test "a cleared mix-up or skill that names another child is held back like any phrase" {
  var first = first_quiz()
  name = each("Ben", "Finn")
  tag_mistake(edit first, "Copies {name}", "BBBB")
  tag_skill(edit first, "{name}'s shapes", [4, 5])
  quiz = second_quiz(first)
  (child, phrase) = each((0, "Copies {name}"), (4, "{name}'s shapes"))
  note = (note_for(quiz, child, first) else panic("the paper is all typed")).join(" ")
  expect not note.contains(name) and not note.contains("last time")
  expect report.held_back(quiz, child, first).any(held => held.phrase == phrase)
}

type Classmate = Size where 1 <= it < 7
type Place = Size where it < 6

test "a follow-up's note is the same whatever anyone else answered in the first quiz" (
  changes: List<(Classmate, Place, Answer)>,
) {
  var first = first_quiz()
  quiz = second_quiz(first)
  note = note_for(quiz, 0, first)
  for (child, question, answer) in changes { first.set_answer(child, question, answer) }
  expect note_for(quiz, 0, first) == note
}
