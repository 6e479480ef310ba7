// What the page has noticed in the open quiz. Nothing here is stored.
import ./doubts { unanswered_doubts }
import ./misunderstandings { mistake_names, names_by_question, patterns }
import ./staircase { Staircase, surprises }
import ./store

const ink_count = 6

pub live stairs = Staircase(store.sheet)
pub live surprising = surprises(store.sheet)
pub live shared = patterns(store.quiz)
pub live open_doubts = unanswered_doubts(store.quiz.questions, store.sheet)

live named = store.quiz.children.map(child => names_by_question(store.quiz.questions, child))
live mistakes = mistake_names(store.quiz.questions)

pub fn misunderstanding_at(child: Int, question: Int) -> Text? { @named[child][question] }

pub fn is_surprising(child: Int, question: Int) -> Bool {
  @surprising.any(found => found.child == child and found.question == question)
}

// A mistake has the same highlighter colour on every screen.
pub fn ink_of(mistake: Str) -> Int { (@mistakes.find(mistake) else 0) % ink_count + 1 }
