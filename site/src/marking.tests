import ./written { quiz_of }

fn marks_for(key: Str, answers: Str) -> List<Mark> {
  Sheet(quiz_of(key, ["Ada {answers}"])).rows[0]
}

test "a blank is skipped if a later question was answered, and otherwise wasn't reached" {
  expect marks_for("AAAAA", "A-B--") == [:right, :skipped, :wrong(:b), :unreached, :unreached]
  expect marks_for("AAA", "-?-") == [:skipped, :unclear, :unreached]
  expect marks_for("AAA", "---") == [:unreached, :unreached, :unreached]
}

test "an answer that isn't typed says nothing about how far the child got" {
  expect marks_for("AAAA", ".A-.") == [:untyped, :right, :unreached, :untyped]
}

test "an answer to a question with no key still shows that the child got that far" {
  expect marks_for("AA.", "A-B") == [:right, :skipped, :unscored]
}

test "a question that's left out counts for nobody" {
  var quiz = quiz_of("AA", ["Ada AA", "Ben AB"])
  quiz.change_question(1, question => question.is_left_out = true)
  expect Sheet(quiz).column(1) == [:unscored, :unscored]
}

test "a score is out of the questions that were reached" {
  score = tally(marks_for("AAAAAAA", "AA-B?--"))
  expect score == Tally { right: 2, tried: 5 }
  expect score.missed() == 3
}

test "a share is rounded to the nearest, and there's none without evidence" {
  expect Tally { right: 2, tried: 3 }.out_of(100) == 67
  expect Tally { right: 1, tried: 3 }.out_of(100) == 33
  expect Tally { right: 1, tried: 8 }.out_of(100) == 13
  expect Tally { right: 0, tried: 0 }.out_of(100) is none
}
