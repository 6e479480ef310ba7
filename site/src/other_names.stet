// A parent's note mentions no other child. `may_go_home` states that rule, and the code below it
// gathers the names that it's about and looks for them. Throughout, `first` is the quiz that this
// one follows, if it's a follow-up.
import ./lists { with_new }
import ./names { mentions }
import ./quiz { Quiz }

// No name that belongs to another child is found in the phrase.
pub spec fn may_go_home(quiz: Quiz, child: Size, first: Quiz?, phrase: Str) -> Bool {
  require child < quiz.children.size

  every name: Text {
    if is_anothers(quiz, child, first, name) { is_not_found(phrase, name) }
  }
}

spec fn is_anothers(quiz: Quiz, child: Size, first: Quiz?, name: Text) -> Bool {
  require child < quiz.children.size

  pupil = quiz.children[child]
  is_anothers_in(quiz, name, pupil.name, row => row == child)
    or (first is some(earlier)
      and is_anothers_in(earlier, name, pupil.name, row => pupil.is_matched_with(earlier, row)))
}

// Another child in this quiz has had the name, or a removed one has. But a removed name that's
// exactly the child's own was theirs, if they were listed twice or have been put back.
spec fn is_anothers_in(
  quiz: Quiz,
  name: Text,
  own_name: Text,
  is_own_row: pure fn(Size) -> Bool,
) -> Bool {
  (any row, other in quiz.children { not is_own_row(row) and other.has_had(name) })
    or (quiz.removed_names.has(name) and name != own_name)
}

// The search for the name ends, and doesn't find it.
spec fn is_not_found(phrase: Str, name: Str) -> Bool {
  mentions(phrase, name) returns _ and not mentions(phrase, name)
}

// Between gathering the names and looking for them, claims go by the list alone.
pub spec fn has_none_of(phrase: Str, names: [Text]) -> Bool {
  every name in names { is_not_found(phrase, name) }
}

// The teacher is told of the first of these that's in a phrase. So classmates' present names lead,
// since forgetting any other wouldn't let that phrase in. One that's in both quizzes is listed
// once.
pub fn names_to_keep_out(quiz: Quiz, child: Size, first: Quiz?) -> List<Text> {
  require child < quiz.children.size
  claim every phrase: Text {
    has_none_of(phrase, result) == may_go_home(quiz, child, first, phrase)
  }

  pupil = quiz.children[child]
  here = others_in(quiz, child, pupil.name)
  prove every name: Text {
    here.has(name) == is_anothers_in(quiz, name, pupil.name, row => row == child)
  }

  names = with_new(classmates(quiz, child), here)
  earlier = first else return names
  there = others_in(earlier, pupil.row_in(earlier), pupil.name)
  prove every name: Text {
    there.has(name)
      == is_anothers_in(earlier, name, pupil.name, row => pupil.is_matched_with(earlier, row))
  }

  with_new(names, there)
}

fn classmates(quiz: Quiz, child: Size) -> List<Text> {
  require child < quiz.children.size

  var names = quiz.children.map(it => it.name)
  names.remove(child)
  names
}

// Every name that a quiz has for anyone but one child, who may not be in it.
fn others_in(quiz: Quiz, own_row: Size?, own_name: Text) -> List<Text> {
  require if own_row is some(row) { row < quiz.children.size }

  var names = quiz.children.map(it => it.names())
  if own_row is some(row) { names.remove(row) }
  names.flat_map(theirs => theirs) + quiz.removed_names.filter(name => name != own_name)
}

pub fn passes_check(phrase: Str, names: [Text]) -> Bool {
  claim result == has_none_of(phrase, names)

  names.all(name => not mentions(phrase, name))
}

// Why a name is kept out of a note. Only a `former` one, which is an earlier or a removed name, can
// be forgotten. Forgetting the first quiz's would do nothing, since a follow-up never changes that.
pub type Source = classmate | first_quiz | former

pub fn source_of(quiz: Quiz, child: Size, first: Quiz?, name: Text) -> Source {
  require child < quiz.children.size
  spec own = quiz.children[child]
  spec is_present = any row, other in quiz.children { row != child and other.name == name }
  spec is_in_first = first is some(earlier)
    and is_anothers_in(earlier, name, own.name, row => own.is_matched_with(earlier, row))
  claim (result is :classmate) == is_present
  claim (result is :former) == not (is_present or is_in_first)

  if classmates(quiz, child).has(name) { return :classmate }

  pupil = quiz.children[child]
  earlier = first else return :former
  if others_in(earlier, pupil.row_in(earlier), pupil.name).has(name) {
    :first_quiz
  } else {
    :former
  }
}
