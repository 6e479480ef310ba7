import ./fixtures { whole_note }
import ./report { held_back }
import ./written { quiz_of }

// In each of these, * stands for the reminder.
const entries: List<Str> = [
  "Sam (*) Khan", "(*) Sam Khan", "Sam Khan(*)", "Sam Khan ( * )", "Sam (*) (*) Khan",
  "Sam (twin (of *)) Khan", "Sam ((twin) of *) Khan", "Sam Khan (*", "Sam Khan（*）",
]

test "whatever brackets a reminder is in, it's left out just when it names another child" {
  (reminder, is_harmless) = each(
    ("Leo's twin", false),
    ("sits by ZOE", false),
    ("with Tom", false),
    ("not Ivy", false),
    ("Year 3", true),
    ("Sam", true),
  )
  entry = each(entries).replace("*", reminder)
  var quiz = quiz_of("A", ["{entry} {each("A", "-")}", "Leo A", "Zoë A", "Tom A", "Ivy A"])
  quiz.remove_child(4)
  quiz.rename_child(3, "Thomas")

  note = whole_note(quiz, 0)
  name = if is_harmless { entry } else { "Sam Khan" }
  expect note[0] == "Dear family of {name}," and note[1].contains(". {name} ")
  expect note.join(" ").contains(reminder) == is_harmless
  expect held_back(quiz, 0).is_empty() == is_harmless
}

const pairs: List<(Str, Str)> = [
  ("(", ")"),
  ("[", "]"),
  ("\{", "}"),
  ("（", "）"),
  ("［", "］"),
  ("\u{ff5b}", "\u{ff5d}"),
  ("[", ")"),
]

const dashes: List<Str> = ["-", "–", "—"]
const spacings: List<Str> = [" * ", " *", "* ", "\u{a0}*", "*\u{a0}"]
const surnames: List<Str> = [" Khan", "-Lee", "–Lee", "—Lee", ", Jo"]
const asides: List<Str> = ["", "twin - ", "[a] ", "(\{a}) "]

type Bracket = Size where it < 7
type Dash = Size where it < 3
type Spacing = Size where it < 5
type Surname = Size where it < 5
type Aside = Size where it < 4

data Reminder { aside: Aside, names_leo: Bool }
type Middle = surname(Surname) | closed(Bracket, Reminder)
type Ending = unclosed(Bracket, Reminder) | dashed(Dash, Spacing, Bracket?, Reminder)

fn Reminder.words(self) -> Text {
  asides[@aside] + if @names_leo { "Leo" } else { "Year 3" }
}

// Each gives what's typed in the register, and whether that's a reminder that names Leo.
fn Middle.typed(self) -> (Text, Bool) {
  match self {
    :surname(at) => ("{surnames[at]}", false)
    :closed(at, it) => (" {pairs[at].0}{it.words()}{pairs[at].1}", it.names_leo)
  }
}

fn Ending.typed(self) -> (Text, Bool) {
  match self {
    :unclosed(at, it) => (" {pairs[at].0}{it.words()}", it.names_leo)
    :dashed(dash, spacing, stray, it) => {
      // No bracket closes what a dash has begun.
      between = if stray is some(at) { "a{pairs[at].1} " } else { "" }
      (spacings[spacing].replace("*", dashes[dash]) + between + it.words(), it.names_leo)
    }
  }
}

test "however a name and its reminders are put together, it loses just those that name Leo" (
  middle: [Middle?; 3],
  ending: Ending?,
) {
  var typed: List<(Text, Bool)> = [("Sam", false)]
  typed.append(middle.filter_map(part => part?.typed()))
  if ending is some(last) { typed.push(last.typed()) }

  // The classmate called Lee shows that a surname isn't taken for a reminder.
  quiz = quiz_of("A", ["{typed.map(part => part.0).join("")} A", "Leo A", "Lee Jo A"])
  name = typed.filter(part => not part.1).map(part => part.0).join("")
  expect whole_note(quiz, 0)[0] == "Dear family of {name},"
  expect held_back(quiz, 0).size == typed.count(part => part.1)
}

fn opening_for(entry: Str) -> Text {
  note = whole_note(quiz_of("A", ["{entry} A", "Leo A"]), 0)
  note[..2].join(" ").replace("We did a short quiz in class, “Quiz”. ", "")
}

test opening_for {
  "Sam (Leo's twin) (Year 3)" => "Dear family of Sam (Year 3), Sam (Year 3) got 1 out of 1."
  "Khan (Leo's twin), Sam"    => "Dear family of Khan, Sam, Khan, Sam got 1 out of 1."
  "Leo K. (Leo's cousin)"     => "Dear family of Leo K., Leo K. got 1 out of 1."
  "(Leo's twin)"              => "Dear family, Your child got 1 out of 1."
}
