// The names of skills and mistakes. Questions share one by spelling it the same way, so a name that
// differs from a known one only in its capitals or spaces is taken to be that one.
import unicode
import ./lists { positions }
import ./misunderstandings { mistake_names }
import ./quiz { Choice, Quiz }
import ./skills { skill_names }
import ./spelling { key_of, tidied }

fn spelling_among(known: [Text], typed: Str) -> Text {
  key = key_of(typed)
  known.first_where(name => key_of(name) == key) else tidied(typed)
}

// A quiz's own skills, and then any others of the first quiz's, if it's a follow-up.
pub fn known_skills(quiz: Quiz, first: Quiz?) -> List<Text> {
  own = skill_names(quiz.questions)
  with_others(own, skill_names((first else return own).questions))
}

// The first quiz may have respelled a mistake since its tip was copied, and the tip's spelling
// wins.
pub fn known_mistakes(quiz: Quiz, first: Quiz?) -> List<Text> {
  own = mistake_names(quiz.questions)
  theirs = mistake_names((first else return own).questions)
    .map(name => if quiz.tips.has(name) { name } else { spelling_among(quiz.tips.keys(), name) })
  with_others(own, theirs)
}

fn with_others(own: [Text], others: [Text]) -> List<Text> {
  keys = own.map(name => key_of(name))
  own + others.filter(name => not keys.has(key_of(name)))
}

// Labelling a question never changes how anyone is marked.
spec fn keeps_answers_and_key(was: Quiz, now: Quiz) -> Bool {
  now.children == was.children
    and now.questions.size == was.questions.size
    and every at, question in was.questions {
      now.questions[at].accepted == question.accepted
        and now.questions[at].is_left_out == question.is_left_out
    }
}

// The old name is dropped first, so that its only use can have its capitals corrected.
pub fn set_skill(edit quiz: Quiz, question: Size, typed: Str, first: Quiz? = none) {
  claim keeps_answers_and_key(old quiz, quiz)

  quiz.change_question(question, it => it.skill = "")
  skill = spelling_among(known_skills(quiz, first), typed)
  quiz.change_question(question, it => it.skill = skill)
}

pub fn set_mistake(
  edit quiz: Quiz,
  question: Size,
  choice: Choice,
  typed: Str,
  first: Quiz? = none,
) {
  claim keeps_answers_and_key(old quiz, quiz)

  name = spelling_among(known_mistakes(quiz, first), typed)
  quiz.change_question(question, it => {
    if name.is_empty() {
      it.mistakes.retain((other, _) => other != choice)
    } else {
      it.mistakes[choice] = name
    }
  })
}

// What a mistake is called once it's renamed. A blank leaves it as it was.
pub fn new_name(quiz: Quiz, before: Str, typed: Str, first: Quiz?) -> Text {
  after = spelling_among(known_mistakes(quiz, first).filter(name => name != before), typed)
  if after.is_empty() { before } else { after }
}

// Renames a mistake in every question. Giving it another mistake's name merges the two, and
// their tips.
pub fn rename_mistake(edit quiz: Quiz, before: Str, typed: Str, first: Quiz? = none) {
  claim keeps_answers_and_key(old quiz, quiz)

  after = new_name(quiz, before, typed, first)
  if after == before { return }

  is_merge = known_mistakes(quiz, first).has(after)
  for question in 0..quiz.questions.size {
    quiz.change_question(question, it => {
      for choice in Choice.all {
        if it.mistakes.get(choice) == before { it.mistakes[choice] = after }
      }
    })
  }

  own = quiz.tips.swap_remove(before) else ""

  // A name that's no longer in use may still have a tip, which the teacher can't see.
  theirs = if is_merge { quiz.tips.get(after) else "" } else { "" }
  both = if own == theirs { own } else { "{theirs}\n{own}" }
  set_tip(edit quiz, after, both)
}

pub fn set_tip(edit quiz: Quiz, mistake: Str, typed: Str) {
  tip = unicode.trim(typed)
  if tip.is_empty() { _ = quiz.tips.swap_remove(mistake) } else { quiz.tips[mistake] = tip }
}

// The scored questions in which some wrong choice suggests the mistake.
pub fn questions_testing(quiz: Quiz, mistake: Str) -> List<Int> {
  positions(quiz.questions.size).filter(at => {
    question = quiz.questions[at]
    question.is_scored()
      and question.mistakes.any(
        (choice, name) => name == mistake and not question.accepted.has(choice)
      )
  })
}
