// The saved quizzes, and the one that's open in this tab, with its cursor and its history for Undo.
// A change to that quiz first takes in what other tabs have saved.
import storage
import extra/data_table/cells { Cell }
import extra/undo
import ./library { Library }
import ./marking { Sheet }
import ./quiz { Quiz, have_same_positions }
import ./typing { Cursor, Stroke }

// Undo brings the cursor back too, or the next letter would go under the wrong question.
data Snapshot { quiz: Quiz, cursor: Cursor }

var history = undo.History<Snapshot>.new(max_steps: 300)

// The area is the one that outlasts a crash.
live saved =
  storage.slot("answer-grid", Library(), area: :unsent, on.outside_change: take_in_news())

var wanted_id = @saved.value.last_opened
var left_at: Cursor? = none

pub live library = @saved.value
pub live is_unreadable = @saved.is_unreadable
pub live opened = @saved.value.find(@wanted_id)
pub live quiz = @opened.quiz
pub live first = @saved.value.first_of(@opened.id)
pub live sheet = Sheet(@quiz)

// The open quiz as this tab last left it, which is what the cursor and the history refer to.
var seen = @opened

// This goes up whenever news from elsewhere may put another child or question at a position.
pub var reshuffles = 0

pub live cursor = if @left_at is some(left) and typing.is_in(left.cell, @quiz) {
  left
} else {
  Cursor(@quiz)
}

pub live can_undo = @history.can_undo()
pub live can_redo = @history.can_redo()

// Undo would erase another tab's work, and the cursor may now be at another child.
fn take_in_news() {
  if @opened == @seen { return }

  is_same_quiz = @opened.id == @seen.id
  @history.clear()
  if not (is_same_quiz and have_same_positions(@seen.quiz, @quiz)) { @reshuffles += 1 }
  @left_at = if is_same_quiz {
    (@left_at else Cursor(@seen.quiz)).after_outside_change(@seen.quiz, @quiz)
  } else {
    typing.nowhere
  }

  @wanted_id = @opened.id
  @seen = @opened
}

// A tab that's asleep isn't told what another has saved.
pub fn catch_up() {
  @saved.read_again()
  take_in_news()
}

// Catches up, and says whether a position on the screen still means the same child or question.
fn was_screen_current() -> Bool {
  drawn = @opened
  catch_up()
  @opened.id == drawn.id and have_same_positions(drawn.quiz, @quiz)
}

pub fn open(id: Int) {
  @saved.change(it => it.open(id))
  @wanted_id = id
  if id == @seen.id { return }

  @seen = @opened
  @history.clear()
  restart_cursor()
}

pub fn add(new_quiz: Quiz) { open(@saved.change(it => it.add(new_quiz))) }

// Starts a quiz that follows the open one, unless another tab has changed who's in that.
pub fn follow_up(new_quiz: Quiz) -> Bool {
  if not was_screen_current() { return false }

  id = @opened.id
  open(@saved.change(it => it.add(new_quiz, follows: id)))
  true
}

pub fn merge(backup: Library) -> Size { @saved.change(it => it.merge(backup)) }

pub fn delete_quiz(id: Int) {
  was_open = id == @opened.id
  @saved.change(it => it.remove(id))
  if was_open { open(@opened.id) }

  // If the open quiz followed it, Undo would take away the names that have just been passed on.
  take_in_news()
}

// Changes the open quiz, as one step for Undo.
pub fn change(make_change: pure fn(edit Quiz)) {
  if not was_screen_current() { return }

  before = snapshot()
  save(make_change)
  if @quiz != before.quiz { @history.record(before) }
}

pub fn press(stroke: Stroke) {
  catch_up()
  if @quiz.questions.is_empty() { return }

  var after = snapshot()
  after.cursor = typing.press(edit after.quiz, @cursor, stroke)
  if after.quiz != @quiz { change(it => it = copy after.quiz) }
  @left_at = after.cursor
}

pub fn remove_question(question: Size) {
  if not was_screen_current() { return }

  moved = @cursor.without_question(question, @quiz.questions.size - 1)
  change(it => it.remove_question(question))
  if @left_at is not none { @left_at = moved }
}

pub fn place_cursor(cell: Cell) { @left_at = Cursor.at(cell) }

pub fn pick_paper(child: Size) { @left_at = Cursor.on_paper(@quiz, child) }

pub fn restart_cursor() { @left_at = none }

pub fn undo_change() {
  catch_up()
  var earlier = snapshot()
  if @history.undo(edit earlier) { restore(earlier) }
}

pub fn redo_change() {
  catch_up()
  var later = snapshot()
  if @history.redo(edit later) { restore(later) }
}

fn snapshot() -> Snapshot { Snapshot { quiz: @quiz, cursor: @cursor } }

fn restore(state: Snapshot) {
  save(it => it = copy state.quiz)
  @left_at = state.cursor
}

fn save(make_change: pure fn(edit Quiz)) {
  id = @opened.id
  @saved.change(it => it.change(id, make_change))
  @seen = @opened
}
