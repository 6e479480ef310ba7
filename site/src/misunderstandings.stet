// Names the misunderstandings behind a child's wrong answers. One wrong answer may be a slip, so a
// mistake is only named once it shows in a second question.
import ./lists { positions }
import ./marking { Mark, marks_of }
import ./quiz { Answer, Child, Question, Quiz }

// `questions` are those in which one child showed it.
pub data Misunderstanding { name: Text, questions: List<Int> } where questions.size > 1

// This says what it is for an answer to show a mistake, without going through the marking.
pub spec fn shows(question: Question, answer: Answer, name: Str) -> Bool {
  :chose(choice) = answer else return false
  not question.is_left_out
    and question.accepted.size > 0
    and not question.accepted.has(choice)
    and question.mistakes.get(choice) == name
}

pub spec fn shows_twice(questions: [Question], child: Child, name: Str) -> Bool {
  require child.answers.size == questions.size

  any later in 0..questions.size {
    any earlier in 0..later {
      shows(questions[earlier], child.answers[earlier], name)
        and shows(questions[later], child.answers[later], name)
    }
  }
}

fn suggested_by(question: Question, mark: Mark) -> Text? {
  :wrong(choice) = mark else return none
  question.mistakes.get(choice)
}

pub fn misunderstandings_of(questions: [Question], child: Child) -> List<Misunderstanding> {
  require child.answers.size == questions.size
  claim every found in result { shows_twice(questions, child, found.name) }
  claim every name: Text {
    if shows_twice(questions, child, name) {
      any found in result { found.name == name }
    }
  }

  marks = marks_of(questions, child)
  suggested = List.filled_by(questions.size, at => suggested_by(questions[at], marks[at]))

  var named = List<Misunderstanding>()
  for at, suggestion in suggested {
    name = suggestion else continue
    places = positions(suggested.size).filter(place => suggested[place] == name)
    if places.size > 1 and places[0] == at {
      named.push(Misunderstanding { name, questions: places })
    }
  }

  named
}

// A misunderstanding, with the children who each showed it more than once, and where they did.
pub data Pattern { name: Text, children: List<Int>, questions: List<Int> }

// The most widely shared comes first.
pub fn patterns(quiz: Quiz) -> List<Pattern> {
  claim every pattern in result {
    every child in pattern.children {
      shows_twice(quiz.questions, quiz.children[child], pattern.name)
    }
  }

  mistake_names(quiz.questions)
    .map(name => pattern_of(quiz, name))
    .filter(pattern => not pattern.children.is_empty())
    .sorted_by(pattern => -pattern.children.size)
}

fn pattern_of(quiz: Quiz, name: Str) -> Pattern {
  claim result.name == name
  claim every child in result.children {
    0 <= child < quiz.children.size and shows_twice(quiz.questions, quiz.children[child], name)
  }

  var children = List<Int>(), questions = List<Int>()
  for position, child in quiz.children {
    found =
      misunderstandings_of(quiz.questions, child).first_where(it => it.name == name) else continue
    children.push(position)
    for question in found.questions { questions.push_unique(question) }
  }

  Pattern { name, children, questions: questions.sorted() }
}

// Every mistake that the teacher has noted, in the order of the questions.
pub fn mistake_names(questions: [Question]) -> List<Text> {
  var names = List<Text>()
  for question in questions {
    for _, name in question.mistakes { names.push_unique(name) }
  }

  names
}
