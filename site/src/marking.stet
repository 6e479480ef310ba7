// Marks the typed answers against the key, and decides which of them are evidence.
import ./quiz { Answer, Child, Choice, Question, Quiz }

pub type Mark =
  | right
  | wrong(Choice)
  | unclear
  | skipped    // It's blank, but the child went on to answer a later question.
  | unreached  // It's blank, and the child answered nothing after it.
  | untyped
  | unscored  // The question has no key, or has been left out.

pub fn Mark.is_miss(self) -> Bool { self is :wrong(_) | :unclear | :skipped }

pub fn Mark.is_evidence(self) -> Bool { self is :right or @is_miss() }

// This is the brief's "never reached", written apart from the code that it checks.
pub spec fn never_reached(answers: [Answer], at: Int) -> Bool {
  every later in at..answers.size { answers[later] is :blank | :untyped }
}

// These two say what's evidence for and against a child, straight from what was typed.
pub spec fn got_right(question: Question, answer: Answer) -> Bool {
  not question.is_left_out and answer is :chose(choice) and question.accepted.has(choice)
}

pub spec fn missed(question: Question, answers: [Answer], at: Int) -> Bool {
  require 0 <= at < answers.size

  not question.is_left_out
    and question.accepted.size > 0
    and answers[at] != :untyped
    and not never_reached(answers, at)
    and not got_right(question, answers[at])
}

// Two versions of a quiz's questions that differ, if at all, only where this child never reached.
pub spec fn agree_where_reached(questions: [Question], others: [Question], child: Child) -> Bool {
  child.answers.size == questions.size == others.size and every at in 0..questions.size {
    never_reached(child.answers, at) or identical(questions[at], others[at])
  }
}

pub fn mark(question: Question, answers: [Answer], at: Size) -> Mark {
  require at < answers.size
  spec counts = not question.is_left_out and question.accepted.size > 0
  claim result.is_evidence()
    == (counts and answers[at] != :untyped and not never_reached(answers, at))
  claim every choice: Choice {
    if counts and answers[at] == :chose(choice) {
      result == if question.accepted.has(choice) { :right } else { :wrong(choice) }
    }
  }

  claim if result is :right | :wrong(_) { answers[at] is :chose(_) }
  claim (result is :right) == got_right(question, answers[at])
  claim result.is_miss() == missed(question, answers, at)
  claim (result is :unscored) == not counts
  claim (result is :untyped) == (counts and answers[at] is :untyped)
  claim (result is :unreached) == (counts and answers[at] is :blank and never_reached(answers, at))

  if not question.is_scored() { return :unscored }
  match answers[at] {
    :chose(choice) => if question.accepted.has(choice) { :right } else { :wrong(choice) }
    :unclear => :unclear
    :blank => if answers[at..].any(answer => answer.is_attempt()) { :skipped } else { :unreached }
    :untyped => :untyped
  }
}

pub fn marks_of(questions: [Question], child: Child) -> List<Mark> {
  require child.answers.size == questions.size

  List.filled_by(questions.size, at => mark(questions[at], child.answers, at))
}

// How many marks are right, out of those that are evidence.
pub data Tally { right: Size, tried: Size } where right <= tried

pub fn tally(marks: [Mark]) -> Tally {
  claim result.right == marks.count(mark => mark is :right)
  claim result.missed() == marks.count(mark => mark is :wrong(_) | :unclear | :skipped)

  right = marks.count(mark => mark is :right)
  Tally { right, tried: right + marks.count(mark => mark.is_miss()) }
}

pub fn Tally.missed(self) -> Size { @tried - @right }

// The share that's right, in millionths, for putting tallies in order. With no evidence it's -1,
// which comes after everything else.
pub fn Tally.standing(self) -> Int {
  claim result == @millionths()

  if @tried == 0 { -1 } else { @right * 1_000_000 / @tried }
}

// The same for claims, where it can't overflow.
pub spec fn Tally.millionths(self) -> Int {
  claim (result < 0) == (@tried == 0)
  claim if @tried > 0 {
    result * @tried <= @right * 1_000_000 < (result + 1) * @tried
  }

  if @tried > 0 { 1_000_000 * @right / @tried } else { -1 }
}

// The share that's right, to the nearest part in `whole`.
pub fn Tally.out_of(self, whole: Size) -> Int? {
  claim (result is none) == (@tried == 0)
  claim if result is some(parts) { -@tried < 2 * (parts * @tried - @right * whole) <= @tried }

  if @tried == 0 { none } else { (2 * @right * whole + @tried) / (2 * @tried) }
}

// Every child's marks, in the order of the register.
pub type Sheet { pub readonly rows: List<List<Mark>>, pub readonly question_count: Size }
  claim every row in @rows { row.size == @question_count }

pub fn Sheet.new(quiz: Quiz) -> Sheet {
  claim result.rows.size == quiz.children.size and result.question_count == quiz.questions.size
  claim every row, child in quiz.children {
    every at, question in quiz.questions {
      result.rows[row][at] == mark(question, child.answers, at)
    }
  }

  Sheet {
    rows: quiz.children.map(child => marks_of(quiz.questions, child)),
    question_count: quiz.questions.size,
  }
}

pub fn Sheet.column(self, question: Size) -> List<Mark> {
  require question < @question_count

  @rows.map(row => row[question])
}

// After the key is corrected, a child has that question right just when what they chose is in the
// new key, and all their other marks are as they were.
pub proof fn a_new_key_rescores_everyone(before: Quiz, question: Size, accepted: [Choice]) {
  require question < before.questions.size and not before.questions[question].is_left_out

  spec after = with_key(before, question, accepted)
  claim every row, child in before.children {
    (Sheet(after).rows[row][question] is :right)
      == (any choice in accepted { child.answers[question] == :chose(choice) })
  }

  claim every row in 0..before.children.size {
    every other in 0..before.questions.size {
      other == question or Sheet(after).rows[row][other] == Sheet(before).rows[row][other]
    }
  }
}

pub spec fn with_key(quiz: Quiz, question: Size, accepted: [Choice]) -> Quiz {
  require question < quiz.questions.size

  var corrected = quiz
  corrected.set_key(question, accepted)
  corrected
}

// A child's score can't be helped or harmed by a question that they never reached, whatever its
// key.
pub proof fn unreached_questions_change_no_score(
  questions: [Question],
  others: [Question],
  child: Child,
) {
  require agree_where_reached(questions, others, child)
  claim tally(marks_of(questions, child)) == tally(marks_of(others, child))
}
