// All the quizzes that are kept in this browser.
import json { Json }
import ./example { example_quiz }
import ./quiz { Quiz }

pub data Filed { key id: Int, quiz: Quiz, is_example: Bool = false }

// There's always a quiz to show, since deleting the last one brings the example back.
pub type Library { pub readonly quizzes: List<Filed>, pub last_opened: Int, next_id: Int }
  claim not @quizzes.is_empty()
  claim every method {
    not have_own_ids(old @quizzes, old @next_id) or have_own_ids(@quizzes, @next_id)
  }

// An id means one quiz, so that a change or a deletion can't reach a second. It isn't asked of a
// backup, whose quizzes get new ids.
spec fn have_own_ids(quizzes: [Filed], next_id: Int) -> Bool {
  quizzes.all_distinct(filed => filed.id) and quizzes.all(filed => filed.id < next_id)
}

pub Library is Json

pub fn Library.new() -> Library {
  claim have_own_ids(result.quizzes, result.next_id)

  Library { quizzes: [example(1)], last_opened: 1, next_id: 2 }
}

fn example(id: Int) -> Filed { Filed { id, quiz: example_quiz(), is_example: true } }

// If that quiz has been deleted, this is the newest one.
pub fn Library.find(self, id: Int) -> Filed {
  claim result.id == id or @quizzes.all(filed => filed.id != id)

  @quizzes.first_where(filed => filed.id == id) else @quizzes[@quizzes.size - 1]
}

// Returns the new quiz's id.
pub fn Library.add(edit self, quiz: Quiz) -> Int {
  claim identical(@quizzes, old @quizzes + [Filed { id: result, quiz }])

  @quizzes.push(Filed { id: @next_id, quiz })
  @next_id += 1
  @next_id - 1
}

// Adds the backup's quizzes that aren't here already, and returns how many those were.
pub fn Library.merge(edit self, backup: Library) -> Size {
  claim @quizzes.size == old @quizzes.size + result
  claim every at, filed in old @quizzes { identical(@quizzes[at], filed) }
  claim every theirs in backup.quizzes {
    any ours in @quizzes { ours.quiz == theirs.quiz }
  }

  missing = backup.quizzes.filter(theirs => not @quizzes.any(ours => ours.quiz == theirs.quiz))
  for at, filed in missing {
    invariant @quizzes.size == old @quizzes.size + at
    invariant every done in 0..at {
      identical(@quizzes[old @quizzes.size + done].quiz, missing[done].quiz)
    }

    @quizzes.push(Filed { ..filed, id: @next_id })
    @next_id += 1
  }

  missing.size
}

pub fn Library.change(edit self, id: Int, make_change: pure fn(edit Quiz)) {
  claim @quizzes.size == old @quizzes.size
  claim every at, filed in old @quizzes { filed.id == id or identical(@quizzes[at], filed) }

  at = @quizzes.find_where(filed => filed.id == id) else return
  make_change(edit @quizzes[at].quiz)
}

pub fn Library.remove(edit self, id: Int) {
  spec others = (old @quizzes).filter(filed => filed.id != id)
  claim others.is_empty() or identical(@quizzes, others)

  @quizzes.retain(filed => filed.id != id)
  if @quizzes.is_empty() {
    @quizzes.push(example(@next_id))
    @next_id += 1
  }
}

test "a change reaches only its own quiz, and never one that has taken its place" {
  var library = Library()
  id = library.add(Quiz("Spelling", [], 1))
  library.change(id, quiz => quiz.title = "Phonics")
  expect library.find(id).quiz.title == "Phonics" and library.find(1).quiz == example_quiz()
  library.remove(id)
  library.change(id, quiz => quiz.title = "Lost")
  expect library.find(id).quiz == example_quiz()
}
