// The brief's rules, tried on a whole class at once.
import ./doubts { doubts, stronger_pupils }
import ./groups { groups }
import ./marking { Sheet }
import ./misunderstandings { patterns }
import ./quiz { Answer, Choice }
import ./staircase { Staircase, surprises }

type Seat = Size where it < 23
type Place = Size where it < 14

fn varied(changes: [(Seat, Place, Answer)]) -> Quiz {
  var quiz = example_quiz()
  for (child, question, answer) in changes { quiz.set_answer(child, question, answer) }
  quiz
}

fn conclusions(quiz: Quiz) -> Text {
  sheet = Sheet(quiz)
  stairs = Staircase(sheet)
  marked = stairs.children.filter(child => stairs.child_scores[child].tried > 0)
  steps = marked.map(child => (child, stairs.child_scores[child], stairs.step(child)))
  "{steps} {surprises(sheet)} {doubts(sheet)} {patterns(quiz)} {groups(quiz)}"
}

test "a last question that nobody reached changes no conclusion" (
  changes: List<(Seat, Place, Answer)>,
  key: Choice,
) {
  quiz = varied(changes)
  var longer = copy quiz
  longer.add_question()
  longer.set_key(14, [key])
  tag_skill(edit longer, "Fractions", [14])
  tag_mistake(edit longer, "Adds the tops and the bottoms", "..............B")
  for child in 0..23 { longer.set_answer(child, 14, :blank) }
  expect conclusions(longer) == conclusions(quiz)
}

test "a child who reached nothing changes no conclusion" (changes: List<(Seat, Place, Answer)>) {
  quiz = varied(changes)
  var larger = copy quiz
  larger.add_child("Wren")
  for question in 0..14 { larger.set_answer(23, question, :blank) }
  expect conclusions(larger) == conclusions(quiz)
}

test "however well they did, children who stopped before a question take nobody's place for it" (
  changes: List<(Seat, Place, Answer)>,
  stop: Place,
  copied: List<Seat>,
) {
  quiz = varied(changes)
  var larger = copy quiz
  for at, seat in copied {
    larger.add_child("Wren {at}")
    for question, answer in quiz.children[seat].answers {
      larger.set_answer(23 + at, question, if question < stop { answer } else { :blank })
    }
  }

  for question in stop..14 {
    expect stronger_pupils(Sheet(larger), question) == stronger_pupils(Sheet(quiz), question)
  }
}

test "the stair line only ever steps to the left" (changes: List<(Seat, Place, Answer)>) {
  stairs = Staircase(Sheet(varied(changes)))
  expect stairs.children.map(child => -stairs.step(child)).is_sorted()
}

test "a slip in the key is caught wherever it is, and the right letter is offered" {
  var quiz = example_quiz()
  quiz.set_key(8, [:c])
  expect doubts(Sheet(quiz)).is_empty()

  question = each(0..13)
  right = quiz.questions[question].accepted[0]
  quiz.set_key(question, [if right == :a { :b } else { :a }])
  found = doubts(Sheet(quiz)).first_where(doubt => doubt.question == question)
  expect found?.rival?.choice == right
}
