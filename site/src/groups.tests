import ./quiz { Answer }
import ./written { quiz_of, tag_mistake, tag_skill }

fn with_skills_and_mistakes(papers: [Str]) -> Quiz {
  var quiz = quiz_of("AAAA", papers)
  tag_skill(edit quiz, "Adding", [0, 1])
  tag_skill(edit quiz, "Halving", [2, 3])
  tag_mistake(edit quiz, "Counts on", "BB..")
  tag_mistake(edit quiz, "Doubles", "..BB")
  quiz
}

test "children are grouped by what they need, and may need two things" {
  expect groups(with_skills_and_mistakes([
    "Ada BBBB", "Ben AABB", "Cy CDAA", "Di BAAB", "Ed AA--", "Flo ....",
  ]))
    == [
      Group { need: :misunderstanding("Doubles"), children: [0, 1] },
      Group { need: :misunderstanding("Counts on"), children: [0] },
      Group { need: :practice("Adding"), children: [2] },
    ]
}

test "a large group is split evenly" {
  expect split_evenly([0, 1, 2, 3, 4, 5], 5) == [[0, 1, 2], [3, 4, 5]]
  expect split_evenly([0, 1, 2, 3, 4, 5, 6], 3) == [[0, 1, 2], [3, 4], [5, 6]]
  expect split_evenly([0, 1, 2, 3, 4], 5).size == 1
}

test "every need of every child is met by exactly one group" (
  papers: List<[Answer; 4]>,
  size: GroupSize,
) {
  var quiz = with_skills_and_mistakes(["Ada BBBB", "Ben BBCC", "Cy BBAA"])
  quiz.group_size = size
  for answers in papers {
    quiz.add_child("Child {quiz.children.size}")
    for at, answer in answers { quiz.set_answer(quiz.children.size - 1, at, answer) }
  }

  formed = groups(quiz)
  for position, child in quiz.children {
    for need in needs_of(quiz.questions, child) {
      expect formed.count(group => group.need == need and group.children.has(position)) == 1
    }
  }
}
