// All the quizzes that are kept in this browser.
import json { Json }
import ./example { example_quiz }
import ./quiz { Quiz }

// A follow-up has the id of the quiz that it `follows`, which is called its first quiz.
pub data Filed { key id: Int, quiz: Quiz, is_example: Bool = false, follows: Int? = none }

// There's always a quiz to show, since deleting the last one brings the example back.
pub type Library { pub readonly quizzes: List<Filed>, pub last_opened: Int, next_id: Int }
  claim not @quizzes.is_empty()
  claim every method {
    not have_own_ids(old @quizzes, old @next_id) or have_own_ids(@quizzes, @next_id)
  }

// An id means one quiz, so that a change or a deletion can't reach a second. It isn't asked of a
// backup, whose quizzes get new ids.
spec fn have_own_ids(quizzes: [Filed], next_id: Int) -> Bool {
  quizzes.all_distinct(filed => filed.id) and quizzes.all(filed => filed.id < next_id)
}

pub Library is Json

pub fn Library.new() -> Library {
  claim have_own_ids(result.quizzes, result.next_id)

  Library { quizzes: [example(1)], last_opened: 1, next_id: 2 }
}

fn example(id: Int) -> Filed { Filed { id, quiz: example_quiz(), is_example: true } }

// If that quiz has been deleted, this is the newest one.
pub fn Library.find(self, id: Int) -> Filed {
  claim result.id == id or @quizzes.all(filed => filed.id != id)

  @quizzes.first_where(filed => filed.id == id) else @quizzes[@quizzes.size - 1]
}

// Where the first quiz is, if the one at this position is a follow-up. It was filed earlier, so the
// links can't go round in a circle, whatever a backup says.
fn Library.first_at(self, at: Size) -> Size? {
  require at < @quizzes.size
  claim if result is some(first) { first < at and @quizzes[first].id == @quizzes[at].follows }

  @quizzes[..at].find_where(filed => filed.id == @quizzes[at].follows)
}

// A quiz, then the one that it follows, then the one that that follows, and so on.
fn Library.lineage(self, at: Size) -> List<Quiz> {
  require at < @quizzes.size
  claim not result.is_empty() and identical(result[0], @quizzes[at].quiz)
  claim (result.size > 1) == (@first_at(at) is not none)
  claim if @first_at(at) is some(first) { identical(result[1], @quizzes[first].quiz) }

  var line: List<Quiz> = [@quizzes[at].quiz], latest = at
  while @first_at(latest) is some(first) {
    invariant latest <= at and not line.is_empty() and identical(line[0], @quizzes[at].quiz)
    invariant (line.size == 1) == (latest == at)
    invariant line.size == 1
      or (@first_at(at) is some(next) and identical(line[1], @quizzes[next].quiz))

    line.push(@quizzes[first].quiz)
    latest = first
  }

  line
}

// A quiz, with the names of those that it follows. Its tips came from them, and may name a child.
fn Library.with_all_names(self, at: Size) -> Quiz {
  require at < @quizzes.size
  claim has_same_papers(result, @quizzes[at].quiz) and result.has_names_of(@quizzes[at].quiz)

  var line = @lineage(at)
  for later in reverse 0..line.size - 1 {
    first = copy line[later + 1]
    line[later].take_names(first)
  }

  line[0]
}

// The questions are the same, and so is each child's number and paper.
spec fn has_same_papers(one: Quiz, other: Quiz) -> Bool {
  identical(one.questions, other.questions)
    and one.numbering == other.numbering
    and one.children.size == other.children.size
    and every row, child in one.children { child.answers == other.children[row].answers }
}

// The quiz that this one follows, as it is now.
pub fn Library.first_of(self, id: Int) -> Quiz? {
  claim if result is some(first) {
    any filed in @quizzes {
      filed.id == @find(id).follows
        and has_same_papers(first, filed.quiz)
        and first.has_names_of(filed.quiz)
    }
  }

  at = try @quizzes.find_where(filed => filed.id == id)
  @with_all_names(try @first_at(at))
}

pub fn Library.follow_ups_of(self, id: Int) -> List<Filed> {
  @quizzes.filter(filed => filed.follows == id)
}

// Returns the new quiz's id.
pub fn Library.add(edit self, quiz: Quiz, follows: Int? = none) -> Int {
  claim identical(@quizzes, old @quizzes + [Filed { id: result, quiz, follows }])

  @quizzes.push(Filed { id: @next_id, quiz, follows })
  @next_id += 1
  @next_id - 1
}

// Adds the backup's quizzes that aren't here already, and returns how many those were. A follow-up
// is here already only if what it follows is the same too.
pub fn Library.merge(edit self, backup: Library) -> Size {
  claim @quizzes.size == old @quizzes.size + result
  claim every at, filed in old @quizzes { identical(@quizzes[at], filed) }
  claim every theirs in backup.quizzes {
    any ours in @quizzes { ours.quiz == theirs.quiz }
  }

  claim every at in 0..backup.quizzes.size {
    any ours in @quizzes { is_copy(ours, @quizzes, backup, at) }
  }

  here = List.filled_by(@quizzes.size, at => @lineage(at))

  // Where each of the backup's quizzes is in this library.
  var places = List<Size>()
  for at, filed in backup.quizzes {
    invariant places.size == at and @quizzes.size >= here.size
    invariant every done, place in places {
      place < @quizzes.size and is_copy(@quizzes[place], @quizzes, backup, done)
    }

    if here.find(backup.lineage(at)) is some(place) {
      places.push(place)
      continue
    }

    follows = backup.first_at(at).map(first => @quizzes[places[first]].id)
    places.push(@quizzes.size)
    @quizzes.push(Filed { ..filed, id: @next_id, follows })
    @next_id += 1
  }

  @quizzes.size - here.size
}

// It's the backup's quiz, and if that's a follow-up, it follows the same first quiz.
spec fn is_copy(ours: Filed, quizzes: [Filed], backup: Library, at: Size) -> Bool {
  require at < backup.quizzes.size

  ours.quiz == backup.quizzes[at].quiz
    and if backup.first_at(at) is some(first) {
      any other in quizzes {
        other.id == ours.follows and other.quiz == backup.quizzes[first].quiz
      }
    }
}

pub fn Library.change(edit self, id: Int, make_change: pure fn(edit Quiz)) {
  claim @quizzes.size == old @quizzes.size
  claim every at, filed in old @quizzes { filed.id == id or identical(@quizzes[at], filed) }

  // While a follow-up may know a number, no change frees it for another child.
  claim every at, filed in old @quizzes {
    (old @quizzes).all(other => other.follows != filed.id)
      or @quizzes[at].quiz.next_number() >= filed.quiz.next_number()
  }

  at = @quizzes.find_where(filed => filed.id == id) else return
  next_number = @quizzes[at].quiz.next_number()
  make_change(edit @quizzes[at].quiz)
  if @quizzes.any(filed => filed.follows == id) { @quizzes[at].quiz.skip_numbers(next_number) }
  @match_by_name(at)
}

// A follow-up's first quiz may have gained a child since it was last open. They aren't matched any
// sooner, so that a slip in the first quiz can be undone and leave no match behind.
pub fn Library.open(edit self, id: Int) {
  claim @quizzes.size == old @quizzes.size
  claim every at, filed in old @quizzes {
    identical(@quizzes[at], filed)
      or (filed.id == id and has_same_papers(@quizzes[at].quiz, filed.quiz))
  }

  @last_opened = id
  @match_by_name(@quizzes.find_where(filed => filed.id == id) else return)
}

fn Library.match_by_name(edit self, at: Size) {
  require at < @quizzes.size

  first = @quizzes[@first_at(at) else return].quiz
  @quizzes[at].quiz.match_by_name(first)
}

// Its follow-ups stand alone afterwards.
pub fn Library.remove(edit self, id: Int) {
  spec others = (old @quizzes).filter(filed => filed.id != id)
  claim others.is_empty()
    or (@quizzes.size == others.size
      and every at, was in others { was.follows == id or identical(@quizzes[at], was) })

  claim if (old @quizzes).find_where(filed => filed.id == id) is some(gone) {
    every at, was in others {
      was.follows != id
        or (@quizzes[at].id == was.id
          and @quizzes[at].follows is none
          and @quizzes[at].quiz.has_taken_names(was.quiz, (old self).with_all_names(gone)))
    }
  }

  first = @with_all_names(@quizzes.find_where(filed => filed.id == id) else return)
  @quizzes = @quizzes
    .filter(filed => filed.id != id)
    .map(filed => if filed.follows == id { standing_alone(filed, first) } else { filed })
  if @quizzes.is_empty() {
    @quizzes.push(example(@next_id))
    @next_id += 1
  }
}

fn standing_alone(filed: Filed, first: Quiz) -> Filed {
  claim result.id == filed.id and result.follows is none
  claim result.quiz.has_taken_names(filed.quiz, first)

  var quiz = filed.quiz
  quiz.take_names(first)
  Filed { ..filed, quiz, follows: none }
}
