import ./written { quiz_of, tag_mistake }

fn with_two_mistakes(papers: [Str]) -> Quiz {
  var quiz = quiz_of("AAAA", papers)
  tag_mistake(edit quiz, "Counts on", "BBC.")
  tag_mistake(edit quiz, "Swaps digits", "C.BB")
  quiz
}

fn named_for(answers: Str) -> List<Misunderstanding> {
  quiz = with_two_mistakes(["Ada {answers}"])
  misunderstandings_of(quiz.questions, quiz.children[0])
}

test "a mistake is named once it shows in a second question, and only once" {
  expect named_for("BAAA").is_empty()
  expect named_for("BACA") == [Misunderstanding { name: "Counts on", questions: [0, 2] }]
  expect named_for("BBCB") == [Misunderstanding { name: "Counts on", questions: [0, 1, 2] }]
}

test "two different mistakes don't add up to one" { expect named_for("BABA").is_empty() }

test "blanks and unclear answers suggest nothing" {
  expect named_for("B---").is_empty()
  expect named_for("B?-A").is_empty()
}

test "two children who each slip once don't make a shared misunderstanding" {
  expect patterns(with_two_mistakes(["Ada BAAA", "Ben ABAA"])).is_empty()
}

test "a choice stops suggesting its mistake when it becomes right, or its question is left out" {
  var corrected = with_two_mistakes(["Ada BBAA"]), shortened = copy corrected
  expect patterns(corrected).size == 1
  corrected.set_key(1, [:b])
  expect patterns(corrected).is_empty()
  shortened.change_question(0, question => question.is_left_out = true)
  expect patterns(shortened).is_empty()
}

test "the most widely shared misunderstanding comes first" {
  expect patterns(with_two_mistakes(["Ada BBAA", "Ben AABB", "Cy CAAB", "Di AACB"])) == [
    Pattern { name: "Swaps digits", children: [1, 2], questions: [0, 2, 3] },
    Pattern { name: "Counts on", children: [0], questions: [0, 1] },
  ]
}
