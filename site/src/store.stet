// The saved quizzes, the one that's open in this tab, and its history for Undo.
import storage
import extra/undo
import ./library { Library }
import ./marking { Sheet }
import ./quiz { Quiz }

var history = undo.History<Quiz>.new(max_steps: 300)

// The area is the one that outlasts a crash. Undo would erase another tab's work, so it's forgotten
// when that tab saves.
live saved =
  storage.slot("answer-grid", Library(), area: :unsent, on.outside_change: @history.clear())

var wanted_id = @saved.value.last_opened

pub live opened = @saved.value.find(@wanted_id)
pub live quiz = @opened.quiz
pub live sheet = Sheet(@quiz)
pub live can_undo = @history.can_undo()
pub live can_redo = @history.can_redo()

// Changes the open quiz, as one step for Undo.
pub fn change(make_change: pure fn(edit Quiz)) {
  before = copy @quiz
  save(make_change)
  if @quiz != before { @history.record(before) }
}

pub fn undo_change() {
  var earlier = copy @quiz
  if @history.undo(edit earlier) { save(it => it = copy earlier) }
}

pub fn redo_change() {
  var later = copy @quiz
  if @history.redo(edit later) { save(it => it = copy later) }
}

fn save(make_change: pure fn(edit Quiz)) {
  id = @opened.id
  @saved.change(library => library.change(id, make_change))
}
