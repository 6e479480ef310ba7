import ./written { quiz_of, tag_mistake, tag_skill }

// The last question has no skill.
fn adding(answers: Str) -> SkillScore {
  var quiz = quiz_of("AAAAA", ["Ada {answers}"])
  tag_skill(edit quiz, "Adding", [0, 1, 2, 3])
  tag_mistake(edit quiz, "Counts on", "BB..B")
  [only] = skill_scores(quiz.questions, quiz.children[0]) else panic("there's one skill")
  only
}

test "a skill is strong with three quarters right, and at least two" {
  expect adding("AAACC").is_strong() and adding("AA---").is_strong()
  expect not adding("AAC--").is_strong() and not adding("A----").is_strong()
}

test "a skill isn't strong while a misunderstanding shows in it" {
  expect adding("BAAAA").is_strong() and not adding("BAAAB").is_strong()
}

test "a skill needs practice with half missed, and at least two" {
  expect adding("AAC-A").needs_practice()
  expect not adding("AAACA").needs_practice() and not adding("C----").needs_practice()
}

test "misses that a misunderstanding explains don't call for practice too" {
  expect adding("BBAAA").score == Tally { right: 2, tried: 4 }
  expect not adding("BBAAA").needs_practice() and adding("BBCCA").needs_practice()
}
