// Small pieces of wording that several screens share.
import ./groups { Need }
import ./marking { Tally }
import ./quiz { Answer, Choice, ChoiceCount, Question, Quiz }

// "Ada", "Ada and Ben" or "Ada, Ben and Cy".
pub fn listed(items: [Text]) -> Text {
  last = items.last() else return ""
  if items.size == 1 { last } else { "{items[..items.size - 1].join(", ")} and {last}" }
}

pub fn title_of(quiz: Quiz) -> Text {
  if quiz.title.is_empty() { "Untitled quiz" } else { quiz.title }
}

pub fn need_heading(need: Need) -> Text {
  match need {
    :misunderstanding(name) => name
    :practice(skill) => "More practice: {skill}"
  }
}

pub fn choice_range(count: ChoiceCount) -> Text { "A to {Choice.all[count - 1].letter}" }

pub fn question_label(question: Int) -> Text { "Q{question + 1}" }

pub fn sign_of(answer: Answer) -> Str {
  match answer {
    :chose(choice) => choice.letter
    :blank => "–"
    :unclear => "?"
    :untyped => ""
  }
}

pub fn key_letters(question: Question) -> Text {
  question.accepted.map(choice => choice.letter).join("")
}

pub fn key_in_words(question: Question) -> Text {
  question.accepted.map(choice => choice.letter).join(" or ")
}

pub fn fraction(score: Tally) -> Text {
  if score.tried == 0 { "–" } else { "{score.right}/{score.tried}" }
}

pub fn percent(score: Tally) -> Text {
  if score.out_of(100) is some(share) { "{share}%" } else { "–" }
}

expect listed([]) == "" and listed(["Ada"]) == "Ada"
expect listed(["Ada", "Ben", "Cy"]) == "Ada, Ben and Cy"
