import json
import ./written { quiz_of }

test "a second choice can be accepted, and taken back" {
  var quiz = quiz_of("C", ["Ada A"])
  quiz.toggle_key(0, :a)
  expect quiz.questions[0].accepted == [:a, :c]
  quiz.toggle_key(0, :c)
  expect quiz.questions[0].accepted == [:a]
}

test "a key that was checked needs checking again only if it changes" {
  var quiz = quiz_of("C", [])
  quiz.change_question(0, question => question.is_key_checked = true)
  quiz.set_key(0, [:c])
  expect quiz.questions[0].is_key_checked
  quiz.set_key(0, [:b])
  expect not quiz.questions[0].is_key_checked
}

test "answers stay with their questions as questions come and go" {
  var quiz = quiz_of("ABC", ["Ada AB-", "Ben ?CD"])
  quiz.remove_question(1)
  quiz.add_question()
  expect quiz == quiz_of("AC.", ["Ada A-.", "Ben ?D."])
}

test "answers stay with their children as children come and go" {
  var quiz = quiz_of("AB", ["Ada AB", "Ben CD"])
  quiz.remove_child(0)
  quiz.add_child("Cy")
  quiz.rename_child(0, "Benji")
  expect quiz.removed_names == ["Ada"] and quiz.children[0].earlier_names == ["Ben"]
  quiz.forget_name("Ada")
  quiz.forget_name("Ben")
  expect quiz == Quiz { ..quiz_of("AB", ["Benji CD", "Cy .."]), numbering: quiz.numbering }
  expect (quiz.numbering.at(0), quiz.numbering.at(1)) == (1, 2)
}

test "a quiz reads back as it was saved, unless a paper has the wrong number of answers" {
  quiz = quiz_of("AB.", ["Ada A-.", "Ben ?CD"])
  saved = json.encode(quiz)
  expect json.try_decode<Quiz>(saved) == quiz
  expect json.try_decode<Quiz>(saved.replace(`"blank",`, "")) is none
}

test "a child who was saved before earlier names were kept has none" {
  quiz = quiz_of("A", ["Ada A"])
  older = json.encode(quiz).replace(`,"earlier_names":[]`, "")
  expect not older.contains("earlier") and json.try_decode<Quiz>(older) == quiz
}

test "the children of a quiz that was saved with no numbers are numbered in order" {
  quiz = quiz_of("A", ["Ada A", "Ben B"])
  older = json.encode(quiz).replace(`,"numbering":{"fixed":[],"next":0}`, "")
  expect not older.contains("numbering") and json.try_decode<Quiz>(older) == quiz
  expect (quiz.numbering.at(0), quiz.numbering.at(1), quiz.next_number()) == (0, 1, 2)
}
