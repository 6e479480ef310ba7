import ./fixtures { first_quiz, second_quiz }
import ./written { quiz_of, tag_mistake, tag_skill }

// Ada is strong at `skill`, shows `mistake`, and needs practice at a second skill.
fn ada_and_leo(skill: Str, mistake: Str, tip: Str) -> Quiz {
  var quiz = quiz_of("AAAAAAA", ["Ada AABBCC-", "Leo Park AAAAAAA"])
  tag_skill(edit quiz, skill, [0, 1])
  tag_skill(edit quiz, "{skill} again", [4, 5, 6])
  tag_mistake(edit quiz, mistake, "..BB...")
  quiz.tips[mistake] = tip
  quiz
}

test "a report has a child's score, strengths, mix-ups and what to practise" {
  quiz = ada_and_leo("Adding", "Counts on", "Use coins.")
  expect report_for(quiz, 0) == Report {
    name: [NamePart { text: "Ada", is_bracketed: false }],
    title: "Quiz",
    score: Tally { right: 2, tried: 6 },
    unreached: 1,
    strengths: ["Adding"],
    mix_ups: [MixUp { name: "Counts on", example: "", tip: "Use coins." }],
    practice: ["Adding again"],
    comment: "",
    signature: "",
  }

  expect held_back(quiz, 0).is_empty()
}

test "each phrase that names a classmate is held back, and the teacher can see which" {
  var quiz = ada_and_leo("Leo's sums", "Copies leo", "Ask Leo.")
  quiz.title = "Leo's quiz"
  quiz.signature = "Ms Park"
  quiz.set_comment(0, "Nearly as good as Leo!")
  expect not "{report_for(quiz, 0)}".lower_ascii().contains("leo")
  expect report_for(quiz, 0).signature == ""
  expect held_back(quiz, 0).map(it => it.name) == List.filled(7, "Leo Park")
}

test "a tip can be held back without its mix-up" {
  expect report_for(ada_and_leo("Adding", "Counts on", "Ask Leo."), 0).mix_ups
    == [MixUp { name: "Counts on", example: "", tip: "" }]
}

test "a child's own name may be in their note" {
  var quiz = ada_and_leo("Adding", "Counts on", "")
  quiz.set_comment(0, "Well done, Ada.")
  expect report_for(quiz, 0).comment == "Well done, Ada."
}

test "correcting a child's name holds nothing out of their own note" {
  var quiz = quiz_of("A", ["Ada Smiht A", "Leo A"])
  quiz.rename_child(0, "Ada Smith")
  quiz.set_comment(0, "Well done, Ada.")
  expect report_for(quiz, 0).comment == "Well done, Ada." and held_back(quiz, 0).is_empty()
}

test "every name that the first quiz knows for another child is held back" {
  var first = first_quiz()
  var quiz = second_quiz(first)
  first.rename_child(0, "Addy")
  first.rename_child(2, "Cyrus")
  first.rename_child(5, "Finlay")
  first.remove_child(6)

  // Her own name, a classmate's new one, both of an absent child's, and a removed child's.
  name = each("Addy", "Cyrus", "Finn", "Finlay", "Gus")
  quiz.set_comment(0, "With {name}.")
  expect report_for(quiz, 0, first).comment == if name == "Addy" { "With Addy." } else { "" }
  expect held_back(quiz, 0, first).any(it => it.name == name) == (name != "Addy")
}

test "a child's own name is held back only if the first quiz has it for another child" {
  var first = first_quiz()
  var quiz = second_quiz(first)
  quiz.rename_child(0, "Finn")
  first.remove_child(1)
  for child in 0..2 {
    quiz.set_comment(child, "Well done, {quiz.children[child].name}.")
  }

  expect report_for(quiz, 0, first).comment == ""
  expect report_for(quiz, 1, first).comment == "Well done, Ben."
}
