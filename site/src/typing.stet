// What each key does while answers are being typed. Line 0 of the grid is the key, and each line
// after it is one child's paper.
import extra/data_table/cells { Cell, Move }
import ./quiz { Answer, Child, Choice, Quiz }

pub type Stroke = answer(Answer) | end_paper | backspace | delete | move(Move)

// How the cursor came to its cell. It's `stopped` at the end of a paper that has no empty one below
// it, and then takes no letters, so that one too many can't overwrite the last. When it's `nowhere`
// it isn't shown, and no key changes anything until the teacher has picked a cell.
pub type Arrival = placed | advanced(from: Cell) | stopped | nowhere

pub type Cursor { pub readonly cell: Cell, pub readonly arrival: Arrival = :placed }
  claim if @arrival is :advanced(from) { from.line <= @cell.line }
  claim if @arrival is :nowhere { @cell == Cell { line: 0, column: 0 } }

const page_lines = 10

pub fn is_in(cell: Cell, quiz: Quiz) -> Bool {
  cell.line <= quiz.children.size and cell.column < quiz.questions.size
}

// Where typing begins, which is where it was left off, if the grid shows where that was.
pub fn Cursor.new(quiz: Quiz) -> Cursor {
  // The teacher didn't put it there, so going on overwrites nothing, and skips nothing.
  claim result.arrival is :nowhere or (result.arrival is :placed and carries_on(quiz, result.cell))

  spec unfinished = quiz.children.count(is_unfinished)
  claim if unfinished > 1 { result.arrival is :nowhere }
  claim if unfinished == 1 {
    result.cell.line > 0 and is_unfinished(quiz.children[result.cell.line - 1])
  }

  claim if unfinished == 0 and not quiz.questions.is_empty() {
    if is_key_next(quiz) {
      result.shown_cell()?.line == 0
    } else {
      is_at_first_empty_paper(quiz, result)
    }
  }

  if quiz.questions.is_empty() { return nowhere }

  if quiz.children.count(child => resume_at(child) is not none) > 1 { return nowhere }
  if quiz.children.find_where(child => resume_at(child) is not none) is some(child) {
    return Cursor.on_paper(quiz, child)
  }

  keyed = (quiz.questions.find_last_where(question => not question.accepted.is_empty()) else -1) + 1
  if keyed == 0
      or (keyed < quiz.questions.size and quiz.children.all(child => child.is_untouched())) {
    return Cursor { cell: Cell { line: 0, column: keyed } }
  }

  Cursor { cell: Cell { line: empty_line_below(quiz, 0) else return nowhere, column: 0 } }
}

// Where typing begins on one child's paper. A finished one is picked to be typed again.
pub fn Cursor.on_paper(quiz: Quiz, child: Size) -> Cursor {
  require child < quiz.children.size
  claim result.arrival is :placed and result.cell.line == child + 1
  claim if is_unfinished(quiz.children[child]) {
    carries_on(quiz, result.cell)
  } else {
    result.cell.column == 0
  }

  Cursor { cell: Cell { line: child + 1, column: resume_at(quiz.children[child]) else 0 } }
}

// The question after the last typed answer, if the paper has both.
fn resume_at(child: Child) -> Size? {
  claim (result is not none) == is_unfinished(child)

  next = (try child.answers.find_last_where(answer => answer is not :untyped)) + 1
  if next < child.answers.size { next } else { none }
}

pub fn Cursor.at(cell: Cell) -> Cursor { Cursor { cell } }

pub const nowhere = Cursor { cell: Cell { line: 0, column: 0 }, arrival: :nowhere }

pub fn Cursor.shown_cell(self) -> Cell? {
  if @arrival is :nowhere { none } else { @cell }
}

// Where the cursor is once another tab has changed the quiz. A line and a column are all that it
// knows, so it stays only if the questions, and the papers that a key could reach, are as they
// were.
pub fn Cursor.after_outside_change(self, was: Quiz, now: Quiz) -> Cursor {
  last_typed = if @arrival is :advanced(from) { from } else { @cell }
  are_papers_kept = [@cell, last_typed].all(
    cell => was.children.get(cell.line - 1) == now.children.get(cell.line - 1)
  )
  if was.questions == now.questions and are_papers_kept { self } else { nowhere }
}

// Where the cursor is once a question has been removed from the quiz. It stays with its own
// question, or takes the next if its own has gone, and stops if there's no next.
pub fn Cursor.without_question(self, removed: Size, remaining: Size) -> Cursor {
  require removed <= remaining and @cell.column <= remaining and remaining > 0
  claim result.cell.line == @cell.line and result.cell.column < remaining
  claim if @cell.column > removed { result.cell.column == @cell.column - 1 }
  claim if @cell.column <= removed { result.cell.column == min(@cell.column, remaining - 1) }
  claim (result.arrival is :stopped)
    == (@arrival is :stopped or @cell.column == removed == remaining)
  claim (result.arrival is :nowhere) == (@arrival is :nowhere)

  is_past_end = @cell.column == removed and removed == remaining
  Cursor {
    cell: Cell {
      ..@cell,
      column: if @cell.column > removed or is_past_end { @cell.column - 1 } else { @cell.column },
    },
    arrival: if is_past_end {
      :stopped
    } else if @arrival is :advanced(_) {
      :placed
    } else {
      @arrival
    },
  }
}

fn empty_line_below(quiz: Quiz, line: Size) -> Size? {
  for at, child in quiz.children {
    if at + 1 > line and child.is_untouched() { return at + 1 }
  }

  none
}

// The cell holds this answer. In the key's line, anything but a letter leaves the question no key.
spec fn holds(quiz: Quiz, cell: Cell, answer: Answer) -> Bool {
  require is_in(cell, quiz)

  if cell.line > 0 {
    return quiz.children[cell.line - 1].answers[cell.column] == answer
  }

  accepted = quiz.questions[cell.column].accepted
  if answer is :chose(choice) { accepted == [choice] } else { accepted.is_empty() }
}

// The cell is the one after the last that's typed in its line, or the first if none is.
spec fn carries_on(quiz: Quiz, cell: Cell) -> Bool {
  is_in(cell, quiz)
    and (cell.column == 0 or not holds(quiz, Cell { ..cell, column: cell.column - 1 }, :untyped))
    and every column in cell.column..quiz.questions.size {
      holds(quiz, Cell { ..cell, column }, :untyped)
    }
}

spec fn is_unfinished(child: Child) -> Bool {
  not child.is_untouched() and child.answers.last() == :untyped
}

// The key is empty, or it's unfinished and no paper is started.
spec fn is_key_next(quiz: Quiz) -> Bool {
  require not quiz.questions.is_empty()

  quiz.questions.all(question => question.accepted.is_empty())
    or (quiz.questions[quiz.questions.size - 1].accepted.is_empty()
      and quiz.children.all(child => child.is_untouched()))
}

// It's nowhere if there's no such paper.
spec fn is_at_first_empty_paper(quiz: Quiz, cursor: Cursor) -> Bool {
  first = quiz.children.find_where(child => child.is_untouched()) else return cursor == nowhere
  cursor.cell.line == first + 1
}

// The same children are in the same lines, under as many questions.
spec fn keeps_register(was: Quiz, now: Quiz) -> Bool {
  now.questions.size == was.questions.size
    and now.children.size == was.children.size
    and every row, child in was.children {
      now.children[row] == Child { ..child, answers: now.children[row].answers }
    }
}

spec fn changes_only(was: Quiz, now: Quiz, cell: Cell) -> Bool {
  keeps_register(was, now) and every column, question in was.questions {
    (cell == Cell { line: 0, column } or identical(now.questions[column], question))
      and every row, child in was.children {
        (row + 1 == cell.line and column == cell.column)
          or now.children[row].answers[column] == child.answers[column]
      }
  }
}

// The cursor is at the start of the nearest empty paper below, or has stopped because there's none.
spec fn goes_to_next_paper(quiz: Quiz, from: Cell, cursor: Cursor) -> Bool {
  if cursor.arrival is :stopped {
    return cursor.cell == from
      and every row, child in quiz.children { row < from.line or not child.is_untouched() }
  }

  cursor.cell.line > from.line and cursor.cell.column == 0 and every row, child in quiz.children {
    if from.line < row + 1 < cursor.cell.line { not child.is_untouched() }
  }
}

// Changes the quiz as the stroke says, and returns where the cursor goes.
pub fn press(edit quiz: Quiz, cursor: Cursor, stroke: Stroke) -> Cursor {
  require is_in(cursor.cell, quiz)
  claim is_in(result.cell, quiz)

  // Typing never runs on by itself into a paper that already has answers.
  claim if stroke is :answer(_) | :end_paper and result.cell.line != cursor.cell.line {
    quiz.children[result.cell.line - 1].is_untouched()
  }

  // Typing in the key's line changes no answer.
  claim if cursor.cell.line == 0 { identical(quiz.children, old quiz.children) }

  // With no cursor, only an arrow does anything.
  spec has_cursor = cursor.arrival is not :nowhere
  claim has_cursor or stroke is :move(_) or (identical(quiz, old quiz) and result == cursor)
  claim (result.arrival is :nowhere) == (not has_cursor and stroke is not :move(_))

  // A letter lands in the cursor's cell and nowhere else, unless the cursor has stopped.
  claim if has_cursor and stroke is :answer(answer) {
    if cursor.arrival is :stopped {
      identical(quiz, old quiz) and result == cursor
    } else {
      holds(quiz, cursor.cell, answer) and changes_only(old quiz, quiz, cursor.cell)
    }
  }

  // Then the cursor goes to the next question, so that the next letter is in step with the paper.
  claim if has_cursor and stroke is :answer(_) and cursor.arrival is not :stopped {
    if cursor.cell.column + 1 < quiz.questions.size {
      result.cell == Cell { ..cursor.cell, column: cursor.cell.column + 1 }
        and result.arrival == :advanced(cursor.cell)
    } else {
      goes_to_next_paper(quiz, cursor.cell, result)
    }
  }

  // Enter makes blanks of the empty cells from the cursor on, in a paper that has been started.
  claim if stroke is :end_paper {
    identical(quiz.questions, old quiz.questions)
      and keeps_register(old quiz, quiz)
      and every row, child in old quiz.children {
        every column, answer in child.answers {
          is_in_rest = row + 1 == cursor.cell.line and column >= cursor.cell.column
          quiz.children[row].answers[column]
            == if is_in_rest and answer is :untyped and not child.is_untouched() {
              :blank
            } else {
              answer
            }
        }
      }
  }

  // Then it goes on to the next paper, but never away from one that hasn't been started.
  claim if has_cursor and stroke is :end_paper {
    if cursor.cell.line > 0 and (old quiz).children[cursor.cell.line - 1].is_untouched() {
      result == cursor
    } else {
      goes_to_next_paper(quiz, cursor.cell, result)
    }
  }

  // Backspace and Delete empty one cell, and leave the cursor on it.
  claim if has_cursor and stroke is :backspace | :delete {
    holds(quiz, result.cell, :untyped) and changes_only(old quiz, quiz, result.cell)
  }

  claim if stroke is :delete { result.cell == cursor.cell }
  claim if stroke is :backspace and cursor.arrival is :advanced(from) and is_in(from, old quiz) {
    result.cell == from
  }

  // Unless it's taking back the last letter, Backspace reaches no further than the cell before.
  claim if stroke is :backspace and cursor.arrival is not :advanced(_) {
    result.cell.line == cursor.cell.line
      and cursor.cell.column - 1 <= result.cell.column <= cursor.cell.column
  }

  claim if stroke is :move(_) { identical(quiz, old quiz) }

  if cursor.arrival is :nowhere and stroke is not :move(_) { return cursor }
  match stroke {
    :answer(answer) => type_answer(edit quiz, cursor, answer)
    :end_paper => end_paper(edit quiz, cursor)
    :backspace => erase(edit quiz, cell_behind(quiz, cursor))
    :delete => erase(edit quiz, cursor.cell)
    :move(move) => {
      last = Cell { line: quiz.children.size, column: quiz.questions.size - 1 }
      Cursor { cell: cursor.cell.after(move, last, page_lines) }
    }
  }
}

fn type_answer(edit quiz: Quiz, cursor: Cursor, answer: Answer) -> Cursor {
  if cursor.arrival is :stopped { return cursor }

  cell = cursor.cell
  write(edit quiz, cell, answer)
  if cell.column + 1 == quiz.questions.size { return next_paper(quiz, cell, :advanced(cell)) }
  Cursor { cell: Cell { ..cell, column: cell.column + 1 }, arrival: :advanced(cell) }
}

// The rest of the paper is blank. On a paper that hasn't been started this does nothing, so that an
// Enter from habit, after the cursor has moved on by itself, can't skip a child.
fn end_paper(edit quiz: Quiz, cursor: Cursor) -> Cursor {
  cell = cursor.cell
  if cell.line > 0 {
    child = cell.line - 1
    if quiz.children[child].is_untouched() { return cursor }
    for question in cell.column..quiz.questions.size {
      invariant every column, answer in (old quiz).children[child].answers {
        quiz.children[child].answers[column]
          == if cell.column <= column < question and answer is :untyped { :blank } else { answer }
      }

      if quiz.children[child].answers[question] is :untyped {
        quiz.set_answer(child, question, :blank)
      }
    }
  }

  next_paper(quiz, cell, :placed)
}

fn next_paper(quiz: Quiz, from: Cell, arrival: Arrival) -> Cursor {
  proved require arrival == :placed or arrival == :advanced(from)

  line = empty_line_below(quiz, from.line) else return Cursor { cell: from, arrival: :stopped }
  Cursor { cell: Cell { line, column: 0 }, arrival }
}

// Backspace takes back what was just typed, even on the paper before. Otherwise it stays in its
// line.
fn cell_behind(quiz: Quiz, cursor: Cursor) -> Cell {
  cell = cursor.cell
  if cursor.arrival is :advanced(from) and is_in(from, quiz) { return from }
  if is_filled(quiz, cell) { cell } else { Cell { ..cell, column: max(cell.column - 1, 0) } }
}

fn is_filled(quiz: Quiz, cell: Cell) -> Bool {
  if cell.line == 0 { return not quiz.questions[cell.column].accepted.is_empty() }
  quiz.children[cell.line - 1].answers[cell.column] is not :untyped
}

fn erase(edit quiz: Quiz, cell: Cell) -> Cursor {
  write(edit quiz, cell, :untyped)
  Cursor { cell }
}

fn write(edit quiz: Quiz, cell: Cell, answer: Answer) {
  if cell.line > 0 { return quiz.set_answer(cell.line - 1, cell.column, answer) }
  if answer is :chose(choice) {
    quiz.set_key(cell.column, [choice])
  } else {
    quiz.set_key(cell.column, [])
  }
}

// The digits stand for the letters too, so that a number pad will do.
pub table stroke_for(key: Str) -> Stroke? {
  "a" or "A" or "1" => :answer(:chose(:a))
  "b" or "B" or "2" => :answer(:chose(:b))
  "c" or "C" or "3" => :answer(:chose(:c))
  "d" or "D" or "4" => :answer(:chose(:d))
  "e" or "E" or "5" => :answer(:chose(:e))
  " " or "-" or "0" => :answer(:blank)
  "?" or "x" or "X" => :answer(:unclear)
  "Enter"           => :end_paper
  "Backspace"       => :backspace
  "Delete"          => :delete
  else              => none
}
