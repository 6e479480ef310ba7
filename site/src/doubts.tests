import ./fixtures { sheet_of }
import ./written { quiz_of }

// Ada, Ben and Cy are the stronger pupils, and these are their answers to the last question.
fn class_where(ada: Str, ben: Str, cy: Str) -> List<Text> {
  ["Ada AAA{ada}", "Ben AAA{ben}", "Cy AAA{cy}", "Di ABBA", "Ed BABA", "Flo BBAB"]
}

fn doubts_where(ada: Str, ben: Str, cy: Str, key: Str = "AAAA") -> List<Doubt> {
  doubts(sheet_of(key, class_where(ada, ben, cy).map(paper => paper[..])))
}

test "a question that most stronger pupils miss is in doubt, and their choice is offered" {
  expect doubts_where("C", "C", "A") == [
    Doubt {
      question: 3,
      stronger: Tally { right: 1, tried: 3 },
      others: Tally { right: 2, tried: 3 },
      rival: Rival { choice: :c, count: 2 },
    },
  ]
}

test "correcting the key clears the doubt" {
  expect doubts_where("C", "C", "A", key: "AAAC").is_empty()
}

test "no other choice is offered when the stronger pupils disagree" {
  expect doubts_where("B", "C", "A").map(doubt => doubt.rival) == [none]
}

test "a question that most stronger pupils get right isn't in doubt" {
  expect doubts_where("C", "A", "A").is_empty()
}

test "stronger pupils who didn't reach a question cast no doubt on it" {
  expect doubts_where("-", "-", "-").is_empty()
}

test "the next who reached the question take the place of one who didn't" {
  expect doubts_where("C", "C", "-").map(doubt => doubt.stronger) == [Tally { right: 2, tried: 5 }]
}

test "two who reached a question are too few to judge by" {
  papers: List<Str> = ["Ada AAAC", "Ben AAAC", "Cy AAA-", "Di ABB-", "Ed BAB-", "Flo BBA-"]
  expect doubts(sheet_of("AAAA", papers)).is_empty()
}

test "five children are too few to judge by" {
  papers: List<Str> = ["Ada AAAC", "Ben AAAC", "Cy AAAC", "Di ABBA", "Ed BABA", "Flo ...."]
  expect doubts(sheet_of("AAAA", papers)).is_empty()
}

test "stronger pupils are picked without the question itself, and ties are all kept" {
  papers: List<Str> = ["Ada AAAB", "Ben AAAB", "Cy AABB", "Di AABA", "Ed ABBA", "Flo BBBA"]
  expect stronger_pupils(sheet_of("AAAA", papers), 3) == [0, 1, 2, 3]
}

test "a doubt takes a class of six, though only three of them need have reached the question" {
  var quiz =
    quiz_of("AAAAA", ["Ada AAAAC", "Ben AAAAC", "Cy AAABC", "Dev ABBBA", "Eva AAAA-", "Finn AAAA-"])
  expect doubts(Sheet(quiz)).map(doubt => (doubt.question, doubt.stronger.tried, doubt.rival))
    == [(4, 3, some(Rival { choice: :c, count: 3 }))]
  quiz.remove_child(5)
  expect doubts(Sheet(quiz)).is_empty()
}

test "the third is of those who reached the question, and an untyped answer takes no place" {
  var papers: List<Text> = ["Ada AAAAC", "Ben AAAAC", "Cy AAABC", "Di AABBA", "Ed ABBBA"]
  last = each("-", ".")
  for at in 0..7 { papers.push("Wren {at} AAAA{last}") }
  expect stronger_pupils(sheet_of("AAAAA", papers.map(paper => paper[..])), 4) == [0, 1, 2]
}
