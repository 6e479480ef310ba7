// Names the misunderstandings behind a child's wrong answers. One wrong answer may be a slip, so a
// mistake is only named once it shows in a second question.
import ./lists { is_ascending, positions }
import ./marking { Mark, marks_of }
import ./quiz { Answer, Child, Question, Quiz }

// `questions` are those in which one child showed it.
pub data Misunderstanding { name: Text, questions: List<Int> } where questions.size > 1

// This says what it is for an answer to show a mistake, without going through the marking.
pub spec fn shows(question: Question, answer: Answer, name: Str) -> Bool {
  :chose(choice) = answer else return false
  not question.is_left_out
    and question.accepted.size > 0
    and not question.accepted.has(choice)
    and question.mistakes.get(choice) == name
}

pub spec fn shows_twice(questions: [Question], child: Child, name: Str) -> Bool {
  require child.answers.size == questions.size

  any later in 0..questions.size {
    any earlier in 0..later {
      shows(questions[earlier], child.answers[earlier], name)
        and shows(questions[later], child.answers[later], name)
    }
  }
}

// The answer to this question is one of those that show the child to have the misunderstanding.
pub spec fn is_named_at(questions: [Question], child: Child, at: Int, name: Str) -> Bool {
  require child.answers.size == questions.size

  0 <= at < questions.size
    and shows(questions[at], child.answers[at], name)
    and shows_twice(questions, child, name)
}

spec fn can_be_quoted(question: Question, answer: Answer, name: Str) -> Bool {
  shows(question, answer, name) and not question.wording.is_empty()
}

// The wording of the lowest-numbered question that has one, among those that show the mistake.
pub spec fn example_for(questions: [Question], child: Child, name: Str) -> Text {
  require child.answers.size == questions.size
  claim every at, question in questions {
    if can_be_quoted(question, child.answers[at], name) and every earlier in 0..at {
      not can_be_quoted(questions[earlier], child.answers[earlier], name)
    } {
      result == question.wording
    }
  }

  lowest = range_list(0, questions.size)
    .first_where(at => can_be_quoted(questions[at], child.answers[at], name))

  if lowest is some(at) { questions[at].wording } else { "" }
}

pub fn suggested_by(question: Question, mark: Mark) -> Text? {
  :wrong(choice) = mark else return none
  question.mistakes.get(choice)
}

pub fn misunderstandings_of(questions: [Question], child: Child) -> List<Misunderstanding> {
  require child.answers.size == questions.size
  claim every found in result { shows_twice(questions, child, found.name) }
  claim every name: Text {
    if shows_twice(questions, child, name) {
      any found in result { found.name == name }
    }
  }

  // Each is named once, with just the questions that show it.
  claim result.all_distinct(found => found.name)
  claim every found in result {
    is_ascending(found.questions) and every at: Int {
      found.questions.has(at) == is_named_at(questions, child, at, found.name)
    }
  }

  marks = marks_of(questions, child)
  suggested = List.filled_by(questions.size, at => suggested_by(questions[at], marks[at]))
  prove every name: Text {
    every at in 0..questions.size {
      (suggested[at] == name) == shows(questions[at], child.answers[at], name)
    }
  }

  prove every name: Text {
    shows_twice(questions, child, name) == (places_of(suggested, name).size > 1)
  }

  var named = List<Misunderstanding>()
  for at, suggestion in suggested {
    invariant named.all_distinct(found => found.name)
    invariant every found in named {
      found.questions == places_of(suggested, found.name) and found.questions[0] < at
    }

    invariant every other: Text {
      theirs = places_of(suggested, other)
      if theirs.size > 1 and theirs[0] < at {
        any found in named { found.name == other }
      }
    }

    name = suggestion else continue
    places = places_of(suggested, name)
    if places.size > 1 and places[0] == at {
      named.push(Misunderstanding { name, questions: places })
    }
  }

  named
}

fn places_of(suggested: [Text?], name: Str) -> List<Int> {
  claim is_ascending(result)
  claim every at: Int {
    result.has(at) == (0 <= at < suggested.size and suggested[at] == name)
  }

  positions(suggested.size).filter(place => suggested[place] == name)
}

// The wording of the first question that showed it and has one. It's empty if none has.
pub fn Misunderstanding.example_in(self, questions: [Question]) -> Text {
  require @questions.all(at => 0 <= at < questions.size)
  claim every child: Child {
    if child.answers.size == questions.size and is_ascending(@questions) and every at: Int {
      @questions.has(at) == is_named_at(questions, child, at, @name)
    } {
      result == example_for(questions, child, @name)
    }
  }

  at = @questions.first_where(place => not questions[place].wording.is_empty()) else return ""
  prove not is_ascending(@questions)
    or every place in @questions { place >= at or questions[place].wording.is_empty() }

  questions[at].wording
}

// For each question, the misunderstanding that the grid highlights in this child's cell.
pub fn names_by_question(questions: [Question], child: Child) -> List<Text?> {
  require child.answers.size == questions.size
  claim result.size == questions.size
  claim every at, highlighted in result {
    every name: Text {
      (highlighted == name) == is_named_at(questions, child, at, name)
    }
  }

  named = misunderstandings_of(questions, child)
  List.filled_by(questions.size, at => named.first_where(found => found.questions.has(at))?.name)
}

// A misunderstanding, with the children who each showed it more than once, and where they did.
pub data Pattern { name: Text, children: List<Int>, questions: List<Int> }

// It lists just the children who showed it twice, and just the questions in which those did.
spec fn Pattern.is_exact(self, quiz: Quiz) -> Bool {
  is_ascending(@children)
    and is_ascending(@questions)
    and (every child: Int {
      @children.has(child)
        == (0 <= child < quiz.children.size
          and shows_twice(quiz.questions, quiz.children[child], @name))
    })
    and every at: Int {
      @questions.has(at)
        == any child in quiz.children { is_named_at(quiz.questions, child, at, @name) }
    }
}

// The most widely shared comes first.
pub fn patterns(quiz: Quiz) -> List<Pattern> {
  claim every pattern in result { pattern.is_exact(quiz) and not pattern.children.is_empty() }

  // No child's misunderstanding is left off the list, and none is on it twice.
  claim every child in quiz.children {
    every name: Text {
      if shows_twice(quiz.questions, child, name) {
        any pattern in result { pattern.name == name }
      }
    }
  }

  claim result.all_distinct(pattern => pattern.name)
  claim every i in 1..result.size { result[i - 1].children.size >= result[i].children.size }

  mistake_names(quiz.questions)
    .map(name => pattern_of(quiz, name))
    .filter(pattern => not pattern.children.is_empty())
    .sorted_by(pattern => -pattern.children.size)
}

fn pattern_of(quiz: Quiz, name: Str) -> Pattern {
  claim result.name == name and result.is_exact(quiz)

  shown = quiz.children.map(child => questions_naming(quiz.questions, child, name))
  Pattern {
    name,
    children: positions(shown.size).filter(child => not shown[child].is_empty()),
    questions: positions(quiz.questions.size).filter(at => shown.any(places => places.has(at))),
  }
}

// The questions in which a child showed a misunderstanding, or none if it isn't named for them.
pub fn questions_naming(questions: [Question], child: Child, name: Str) -> List<Int> {
  require child.answers.size == questions.size
  claim result.is_empty() == not shows_twice(questions, child, name)
  claim is_ascending(result)
  claim every at: Int { result.has(at) == is_named_at(questions, child, at, name) }

  misunderstandings_of(questions, child).first_where(found => found.name == name)?.questions else []
}

// Every mistake that the teacher has noted, in the order of the questions.
pub fn mistake_names(questions: [Question]) -> List<Text> {
  claim result.all_distinct(name => name)
  claim every question in questions {
    every _, name in question.mistakes { result.has(name) }
  }

  var names = List<Text>()
  for question in questions {
    for _, name in question.mistakes { names.push_unique(name) }
  }

  names
}
