// The saved quizzes, the one that's open in this tab, and its history for Undo.
import storage
import extra/data_table/cells { Cell }
import extra/undo
import ./library { Library }
import ./marking { Sheet }
import ./quiz { Quiz }
import ./typing { Cursor, Stroke }

// Undo brings the cursor back too, or the next letter would go under the wrong question.
data Snapshot { quiz: Quiz, cursor: Cursor }

var history = undo.History<Snapshot>.new(max_steps: 300)

// The area is the one that outlasts a crash.
live saved =
  storage.slot("answer-grid", Library(), area: :unsent, on.outside_change: take_in_news())

var wanted_id = @saved.value.last_opened
var left_at: Cursor? = none

pub live library = @saved.value
pub live is_unreadable = @saved.is_unreadable
pub live opened = @saved.value.find(@wanted_id)
pub live quiz = @opened.quiz
pub live sheet = Sheet(@quiz)

// The open quiz as this tab last left it, which is what the cursor and the history refer to.
var seen = @opened

pub live cursor = if @left_at is some(left) and typing.is_in(left.cell, @quiz) {
  left
} else {
  Cursor(@quiz)
}

pub live can_undo = @history.can_undo()
pub live can_redo = @history.can_redo()

// Undo would erase another tab's work, and the cursor's line may now be another child's.
fn take_in_news() {
  if @opened == @seen { return }

  @history.clear()
  @left_at = if @opened.id == @seen.id {
    (@left_at else Cursor(@seen.quiz)).after_outside_change(@seen.quiz, @quiz)
  } else {
    typing.nowhere
  }

  @wanted_id = @opened.id
  @seen = @opened
}

// A tab that's asleep isn't told what another has saved.
fn catch_up() {
  @saved.read_again()
  take_in_news()
}

task catch_up_on_return {
  loop {
    await Window.wait_for(["focus", "pageshow", "visibilitychange"])
    catch_up()
  }
}

pub fn open(id: Int) {
  @saved.change(it => it.last_opened = id)
  @wanted_id = id
  @seen = @opened
  @history.clear()
  restart_cursor()
}

pub fn add(new_quiz: Quiz) { open(@saved.change(it => it.add(new_quiz))) }

pub fn merge(backup: Library) -> Size { @saved.change(it => it.merge(backup)) }

pub fn delete_quiz(id: Int) {
  was_open = id == @opened.id
  @saved.change(it => it.remove(id))
  if was_open { open(@opened.id) }
}

// Changes the open quiz, as one step for Undo.
pub fn change(make_change: pure fn(edit Quiz)) {
  catch_up()
  before = snapshot()
  save(make_change)
  if @quiz != before.quiz { @history.record(before) }
}

pub fn press(stroke: Stroke) {
  catch_up()
  if @quiz.questions.is_empty() { return }

  var after = snapshot()
  after.cursor = typing.press(edit after.quiz, @cursor, stroke)
  if after.quiz != @quiz { change(it => it = copy after.quiz) }
  @left_at = after.cursor
}

pub fn remove_question(question: Size) {
  moved = @cursor.without_question(question, @quiz.questions.size - 1)
  change(it => it.remove_question(question))
  if @left_at is not none { @left_at = moved }
}

pub fn place_cursor(cell: Cell) { @left_at = Cursor.at(cell) }

pub fn restart_cursor() { @left_at = none }

pub fn undo_change() {
  catch_up()
  var earlier = snapshot()
  if @history.undo(edit earlier) { restore(earlier) }
}

pub fn redo_change() {
  catch_up()
  var later = snapshot()
  if @history.redo(edit later) { restore(later) }
}

fn snapshot() -> Snapshot { Snapshot { quiz: @quiz, cursor: @cursor } }

fn restore(state: Snapshot) {
  save(it => it = copy state.quiz)
  @left_at = state.cursor
}

fn save(make_change: pure fn(edit Quiz)) {
  id = @opened.id
  @saved.change(it => it.change(id, make_change))
  @seen = @opened
}
