import ./written { quiz_of, tag_mistake, tag_skill }

// Ada is strong at `skill`, shows `mistake`, and needs practice at a second skill.
fn ada_and_leo(skill: Str, mistake: Str, tip: Str) -> Quiz {
  var quiz = quiz_of("AAAAAAA", ["Ada AABBCC-", "Leo Park AAAAAAA"])
  tag_skill(edit quiz, skill, [0, 1])
  tag_skill(edit quiz, "{skill} again", [4, 5, 6])
  tag_mistake(edit quiz, mistake, "..BB...")
  quiz.tips[mistake] = tip
  quiz
}

test "a report has a child's score, strengths, mix-ups and what to practise" {
  quiz = ada_and_leo("Adding", "Counts on", "Use coins.")
  expect report_for(quiz, 0) == Report {
    name: [NamePart { text: "Ada", is_bracketed: false }],
    title: "Quiz",
    score: Tally { right: 2, tried: 6 },
    unreached: 1,
    strengths: ["Adding"],
    mix_ups: [MixUp { name: "Counts on", example: "", tip: "Use coins." }],
    practice: ["Adding again"],
    comment: "",
    signature: "",
  }

  expect held_back(quiz, 0).is_empty()
}

test "each phrase that names a classmate is held back, and the teacher can see which" {
  var quiz = ada_and_leo("Leo's sums", "Copies leo", "Ask Leo.")
  quiz.title = "Leo's quiz"
  quiz.signature = "Ms Park"
  quiz.set_comment(0, "Nearly as good as Leo!")
  expect not "{report_for(quiz, 0)}".lower_ascii().contains("leo")
  expect report_for(quiz, 0).signature == ""
  expect held_back(quiz, 0).map(it => it.name) == List.filled(7, "Leo Park")
}

test "a tip can be held back without its mix-up" {
  expect report_for(ada_and_leo("Adding", "Counts on", "Ask Leo."), 0).mix_ups
    == [MixUp { name: "Counts on", example: "", tip: "" }]
}
