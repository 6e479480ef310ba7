// The places in a quiz where the teacher writes her own words.
import unicode
import ./labels { new_name, rename_mistake, set_mistake, set_skill, set_tip }
import ./misunderstandings { mistake_names }
import ./quiz { Choice, Quiz }

pub type TextField =
  | title
  | signature
  | wording(question: Size)
  | skill(question: Size)
  | mistake(question: Size, choice: Choice)
  | name_of(mistake: Text)
  | tip(mistake: Text)
  | comment(child: Size)

pub fn TextField.text_in(self, quiz: Quiz) -> Text {
  match self {
    :title => quiz.title
    :signature => quiz.signature
    :wording(at) => quiz.questions[at].wording
    :skill(at) => quiz.questions[at].skill
    :mistake(at, choice) => quiz.questions[at].mistakes.get(choice) else ""
    :name_of(mistake) => mistake
    :tip(mistake) => quiz.tips.get(mistake) else ""
    :comment(child) => quiz.children[child].comment
  }
}

// `first` is the quiz that this one follows, whose skills and mistakes it shares.
pub fn TextField.write(self, edit quiz: Quiz, typed: Str, first: Quiz?) {
  text = unicode.trim(typed)
  match self {
    :title => quiz.title = text
    :signature => quiz.signature = text
    :wording(at) => quiz.change_question(at, question => question.wording = text)
    :skill(at) => set_skill(edit quiz, at, text, first)
    :mistake(at, choice) => set_mistake(edit quiz, at, choice, text, first)
    :name_of(mistake) => rename_mistake(edit quiz, mistake, text, first)
    :tip(mistake) => set_tip(edit quiz, mistake, text)
    :comment(child) => quiz.set_comment(child, text)
  }
}

// Giving a mistake another's name makes one row of their two.
pub fn TextField.can_merge_mistakes(self) -> Bool { self is :name_of(_) }

// The mistake that writing this would rename, and its new name. Retyping a mistake's only use as a
// name that's new counts too.
pub fn TextField.renaming(self, quiz: Quiz, typed: Str, first: Quiz?) -> (Text, Text)? {
  if self is :name_of(before) { return (before, new_name(quiz, before, typed, first)) }
  if self is not :mistake(_, _) { return none }

  var written = copy quiz
  @write(edit written, typed, first)
  (was, now) = (mistake_names(quiz.questions), mistake_names(written.questions))
  (try was.first_where(name => not now.has(name)), try now.first_where(name => not was.has(name)))
}
