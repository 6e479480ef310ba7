// The saved quizzes, the one that's open in this tab, and its history for Undo.
import storage
import extra/data_table/cells { Cell }
import extra/undo
import ./library { Library }
import ./marking { Sheet }
import ./presses
import ./quiz { Quiz, have_same_positions }
import ./row_keys { RowKeys }
import ./text_field { TextField }
import ./typing { Cursor, Stroke }

// Undo brings the cursor back too, or the next letter would go under the wrong question.
data Snapshot { quiz: Quiz, cursor: Cursor }

var history = undo.History<Snapshot>.new(max_steps: 300)

// The area is the one that outlasts a crash.
live saved =
  storage.slot("answer-grid", Library(), area: :unsent, on.outside_change: take_in_news())

var wanted_id = @saved.value.last_opened
var left_at: Cursor? = none

// What's being typed in a field. It's kept here so that it outlasts the field, which Back removes.
data Draft { field: TextField, text: Text }
var draft: Draft? = none
var entered: TextField? = none

pub var mistake_rows = RowKeys()

pub live library = @saved.value
pub live is_unreadable = @saved.is_unreadable
pub live opened = @saved.value.find(@wanted_id)
pub live quiz = @opened.quiz
pub live first = @saved.value.first_of(@opened.id)
pub live sheet = Sheet(@quiz)

// The open quiz as this tab last left it, which is what the cursor and the history refer to.
var seen = @opened

pub live cursor = if @left_at is some(left) and typing.is_in(left.cell, @quiz) {
  left
} else {
  Cursor(@quiz)
}

pub live can_undo = @history.can_undo()
pub live can_redo = @history.can_redo()

// Undo would erase another tab's work, and the cursor or a draft may now be at another child.
fn take_in_news() {
  if @opened == @seen { return }

  is_same_quiz = @opened.id == @seen.id
  @history.clear()
  if not (is_same_quiz and have_same_positions(@seen.quiz, @quiz)) { @draft = none }
  @left_at = if is_same_quiz {
    (@left_at else Cursor(@seen.quiz)).after_outside_change(@seen.quiz, @quiz)
  } else {
    typing.nowhere
  }

  @wanted_id = @opened.id
  @seen = @opened
}

// A tab that's asleep isn't told what another has saved.
fn catch_up() {
  @saved.read_again()
  take_in_news()
}

// Catches up, and says whether a position on the screen still means the same child or question.
fn was_screen_current() -> Bool {
  drawn = @opened
  catch_up()
  @opened.id == drawn.id and have_same_positions(drawn.quiz, @quiz)
}

// Leaving saves the draft, since a field doesn't hear of that. Coming back catches up.
task follow_comings_and_goings {
  loop {
    await Window.wait_for(["blur", "focus", "pagehide", "pageshow", "popstate", "visibilitychange"])
    finish_draft()
  }
}

pub fn open(id: Int) {
  @saved.change(it => it.open(id))
  @wanted_id = id
  if id == @seen.id { return }

  @seen = @opened
  @history.clear()
  restart_cursor()
}

pub fn add(new_quiz: Quiz) { open(@saved.change(it => it.add(new_quiz))) }

// Starts a quiz that follows the open one, unless another tab has changed who's in that.
pub fn follow_up(new_quiz: Quiz) -> Bool {
  if not was_screen_current() { return false }

  id = @opened.id
  open(@saved.change(it => it.add(new_quiz, follows: id)))
  true
}

pub fn merge(backup: Library) -> Size { @saved.change(it => it.merge(backup)) }

pub fn delete_quiz(id: Int) {
  was_open = id == @opened.id
  @saved.change(it => it.remove(id))
  if was_open { open(@opened.id) }

  // If the open quiz followed it, Undo would take away the names that have just been passed on.
  take_in_news()
}

// Changes the open quiz, as one step for Undo.
pub fn change(make_change: pure fn(edit Quiz)) {
  if not was_screen_current() { return }

  before = snapshot()
  save(make_change)
  if @quiz != before.quiz { @history.record(before) }
}

pub fn draft_of(field: TextField) -> Text? {
  if @draft is some(draft) and draft.field == field { draft.text } else { none }
}

pub fn text_of(field: TextField) -> Text { draft_of(field) else field.text_in(@quiz) }

pub fn set_draft(field: TextField, text: Str) {
  if draft_of(field) is none and @draft is not none { finish_draft() }
  @draft = Draft { field, text }
}

pub fn enter_field(field: TextField) { @entered = field }

// Saving can move things on the page. So it waits for the release of a press, which would otherwise
// miss its control. The click comes after that, and finds the text saved.
pub action leave_field() {
  skip if running

  if presses.is_down {
    await until not presses.is_down
  } else if @draft?.field is some(:name_of(_)) {
    // A merge has to know which box she's going to, if any.
    await race(() => await Window.wait_for(["focusin"]), () => await sleep(0ms))
  }

  finish_draft()
}

pub fn finish_draft() {
  catch_up()
  Draft { field, text } = @draft.take() else return
  followed = @first
  if field.renaming(@quiz, text, followed) is some((before, after)) { keep_row(before, after) }
  change(it => field.write(edit it, text, followed))
}

// A renamed mistake keeps its row. Of two that are merged, the row that she's in is the one to
// stay.
fn keep_row(before: Text, after: Text) {
  if @entered != TextField.name_of(after) and @entered != TextField.tip(after) {
    @mistake_rows.pass_on(before, after)
  }
}

pub fn press(stroke: Stroke) {
  catch_up()
  if @quiz.questions.is_empty() { return }

  var after = snapshot()
  after.cursor = typing.press(edit after.quiz, @cursor, stroke)
  if after.quiz != @quiz { change(it => it = copy after.quiz) }
  @left_at = after.cursor
}

pub fn remove_question(question: Size) {
  if not was_screen_current() { return }

  moved = @cursor.without_question(question, @quiz.questions.size - 1)
  change(it => it.remove_question(question))
  if @left_at is not none { @left_at = moved }
}

pub fn place_cursor(cell: Cell) { @left_at = Cursor.at(cell) }

pub fn pick_paper(child: Size) { @left_at = Cursor.on_paper(@quiz, child) }

pub fn restart_cursor() { @left_at = none }

pub fn undo_change() {
  catch_up()
  var earlier = snapshot()
  if @history.undo(edit earlier) { restore(earlier) }
}

pub fn redo_change() {
  catch_up()
  var later = snapshot()
  if @history.redo(edit later) { restore(later) }
}

fn snapshot() -> Snapshot { Snapshot { quiz: @quiz, cursor: @cursor } }

fn restore(state: Snapshot) {
  save(it => it = copy state.quiz)
  @left_at = state.cursor
}

fn save(make_change: pure fn(edit Quiz)) {
  id = @opened.id
  @saved.change(it => it.change(id, make_change))
  @seen = @opened
}
