// A compact way to write a quiz in the source, for the example and for tests.
import ./quiz { Answer, Choice, Quiz }

// Each paper is a name and a sign for each answer, as in "Ada AB-?.". A dash is a blank, a question
// mark is unclear, and a dot hasn't been typed. In the key, a dot is a question that has none.
pub fn quiz_of(key: Str, papers: [Str]) -> Quiz {
  var quiz = Quiz("Quiz", [], key.size)
  for question, sign in key.bytes {
    if answer_of(sign) is :chose(choice) { quiz.set_key(question, [choice]) }
  }

  for child, paper in papers {
    (name, some(signs)) = paper.cut_last(' ') else panic("a paper has a name and then answers")
    quiz.add_child(name.trim())
    for question, sign in signs.bytes { quiz.set_answer(child, question, answer_of(sign)) }
  }

  quiz
}

fn answer_of(sign: u8) -> Answer {
  match sign {
    '.' => :untyped
    '-' => :blank
    '?' => :unclear
    else => :chose(Choice.all[sign - 'A'])
  }
}

// Says which choices suggest a mistake. `choices` has a letter or a dot for each question.
pub fn tag_mistake(edit quiz: Quiz, name: Str, choices: Str) {
  for at, sign in choices.bytes {
    if answer_of(sign) is :chose(choice) {
      quiz.change_question(at, question => question.mistakes[choice] = name)
    }
  }
}

pub fn tag_skill(edit quiz: Quiz, skill: Str, questions: [Size]) {
  for at in questions { quiz.change_question(at, question => question.skill = skill) }
}
