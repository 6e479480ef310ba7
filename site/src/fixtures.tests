// The quizzes and wording that several files' tests share.
import json
import ./marking { Sheet }
import ./note { note_for }
import ./quiz { Quiz }
import ./written { quiz_of, tag_mistake, tag_skill }

pub fn sheet_of(key: Str, papers: [Str]) -> Sheet { Sheet(quiz_of(key, papers)) }

// Five children have Counts on, and Eva also needs practice at Shapes.
pub fn first_quiz() -> Quiz {
  on_first_questions([
    "Ada BBAAAA", "Ben BBBAAA", "Cy ABBAAA", "Dev BABAAA", "Eva BBAACC", "Finn AAAAAA",
    "Gus BAAAAA",
  ])
}

fn on_first_questions(papers: [Str]) -> Quiz {
  var quiz = quiz_of("AAAAAA", papers)
  quiz.title = "First"
  tag_skill(edit quiz, "Adding", [0, 1, 2, 3])
  tag_skill(edit quiz, "Shapes", [4, 5])
  tag_mistake(edit quiz, "Counts on", "BBBB..")
  quiz.tips["Counts on"] = "Use coins."
  quiz
}

// The same questions, with a wording for all but Q6. Hal missed Q1 in another way.
pub fn worded_quiz() -> Quiz {
  var quiz = on_first_questions([
    "Ada BBAAAA", "Ben BBBAAA", "Cy ABBAAA", "Dev BABAAA", "Eva BBAACC", "Gus BAAAAA",
    "Hal CABBAA",
  ])
  wordings: List<Str> = ["7 + 5", "8 + 6", "9 + 4", "6 + 7", "How many sides has a square?"]
  for at, wording in wordings {
    quiz.change_question(at, question => question.wording = wording)
  }

  quiz
}

// A follow-up of `first` on the same questions, for its first five children.
pub fn second_quiz(first: Quiz, dev: Str = "A-----") -> Quiz {
  typed = quiz_of("AAAAAA", ["Ada AAACAA", "Ben BABAAA", "Cy BAAAAA", "Dev {dev}", "Eva CCAAAA"])
  var quiz = first.follow_up("Second", first.questions, [0, 1, 2, 3, 4])
  for row, child in typed.children {
    for at, answer in child.answers { quiz.set_answer(row, at, answer) }
  }

  quiz
}

// Only a quiz that was saved earlier can have the same name twice. This gives `name` to the
// child called Twin.
pub fn with_twin_called(name: Str, quiz: Quiz) -> Quiz {
  json.try_decode<Quiz>(json.encode(quiz).replace("Twin", name)) else panic("it still opens")
}

// What a note says about the mix-up that these quizzes have.
pub const noticed =
  "A mix-up showed in more than one question: “Counts on”. We will go over it in class."

// Ada and Leo have notes, and Ben's paper is half typed.
pub fn with_ben_unfinished() -> Quiz { quiz_of("AA", ["Ada AB", "Ben A.", "Leo AA"]) }

// The note of a child who's known to have one.
pub fn whole_note(quiz: Quiz, child: Size, first: Quiz? = none) -> List<Text> {
  note_for(quiz, child, first) else panic("the paper is all typed")
}

// A quiz called First, in which B suggests Counts on in every question.
pub fn counting_on(key: Str, papers: [Str]) -> Quiz {
  var quiz = quiz_of(key, papers)
  quiz.title = "First"
  tag_mistake(edit quiz, "Counts on", "B".repeat(key.size))
  quiz
}
