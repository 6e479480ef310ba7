import ./fixtures { first_quiz }
import ./written { quiz_of, tag_skill }

fn in_short(outcome: Outcome) -> Text {
  match outcome {
    :not_checked(gap) => gap.name
    :still_there(it) => "still there {it.right}/{it.tried}"
    :cleared(it) => "cleared {it.right}/{it.tried}"
    :not_sure(it) => "not sure {it.right}/{it.tried}"
  }
}

fn on_same_questions(paper: Str, need: Need) -> Text {
  in_short(outcome_of(first_quiz().questions, quiz_of("AAAAAA", ["Ada {paper}"]).children[0], need))
}

fn counts_on(paper: Str) -> Text { on_same_questions(paper, :misunderstanding("counts  ON")) }

fn adding(paper: Str) -> Text { on_same_questions(paper, :practice(" ADDING")) }

test counts_on {
  "AAACAA" => "cleared 3/4"
  "AAA?AA" => "cleared 3/4"
  "AA----" => "cleared 2/2"
  "BABAAA" => "still there 2/4"
  "BB----" => "still there 0/2"
  "BAAAAA" => "not sure 3/4"
  "CCAAAA" => "not sure 2/4"
  "AA---A" => "not sure 2/4"
  "A-----" => "too_few_chances"
  "------" => "too_few_chances"
  "AAAA.." => "paper_not_whole"
  "BB.AAA" => "paper_not_whole"
}

test adding {
  "AAACAA" => "cleared 3/4"
  "AAABAA" => "cleared 3/4"
  "CCAAAA" => "still there 2/4"
  "BBAAAA" => "not sure 2/4"
  "AAC---" => "not sure 2/3"
  "A-----" => "too_few_chances"
}

test "a mistake and a skill of one name are different needs" {
  expect on_same_questions("BBAAAA", :practice("Counts on")) == "too_few_chances"
  expect not has_same([:practice("Adding")], :misunderstanding("Adding"))
}

test "a paper is whole without the questions that aren't scored, once there's a key" {
  (key, paper, expected) = each(
    ("AA.", "AA.", "cleared 2/2"),
    ("...", "AA.", "paper_not_whole"),
    ("...", "AAA", "too_few_chances"),
  )
  var quiz = quiz_of(key, ["Ada {paper}"])
  tag_skill(edit quiz, "Adding", [0, 1, 2])
  expect in_short(outcome_of(quiz.questions, quiz.children[0], :practice("Adding"))) == expected
}

type Key = a | a_or_b | missing | left_out
type Sign = Size where it < 8
data Item { keyed: Key, is_adding: Bool, b_counts_on: Bool, sign: Sign }

// Right answers are the commonest, so that a need is often cleared.
const signs = "AAABBC-?"

// A slow model of the results that README.md gives for Progress, worked out from a whole paper's
// signs alone.
fn slowly(items: [Item], is_skill: Bool) -> Text {
  var (right, chances, slips, slips_in_skill) = (0, 0, 0, 0)
  for at, item in items {
    is_reached = items[at..].any(later => signs[later.sign] != '-')
    if not is_reached or item.keyed is :missing | :left_out { continue }

    sign = signs[item.sign]
    can_slip = item.b_counts_on and item.keyed is :a
    if can_slip and sign == 'B' {
      slips += 1
      if item.is_adding { slips_in_skill += 1 }
    }

    if (if is_skill { item.is_adding } else { can_slip }) {
      chances += 1
      if sign == 'A' or (sign == 'B' and item.keyed is :a_or_b) { right += 1 }
    }
  }

  if chances < 2 { return "too_few_chances" }
  explained = if slips > 1 { slips_in_skill } else { 0 }
  unexplained = chances - right - explained
  is_there = if is_skill { unexplained >= 2 and unexplained >= right } else { slips > 1 }
  is_cleared = F64(right) >= 0.75 * F64(chances) and (if is_skill { explained } else { slips }) == 0
  word = if is_there { "still there" } else if is_cleared { "cleared" } else { "not sure" }
  "{word} {right}/{chances}"
}

test "an outcome is what a slow reading of the paper gives" (items: [Item; 12]) {
  paper = items.map(item => "{Char(signs[item.sign])}").join("")
  var quiz = quiz_of("A".repeat(12), ["Ada {paper}"])
  for at, item in items {
    quiz.change_question(at, question => {
      if item.keyed is :a_or_b { question.accepted = [:a, :b] }
      if item.keyed is :missing { question.accepted = [] }
      question.is_left_out = item.keyed is :left_out
      if item.is_adding { question.skill = "adding" }
      if item.b_counts_on { question.mistakes[:b] = "COUNTS ON" }
    })
  }

  needs: List<Need> = [:practice("Adding"), :misunderstanding("Counts on")]
  expect needs.map(need => in_short(outcome_of(quiz.questions, quiz.children[0], need)))
    == [slowly(items, true), slowly(items, false)]
}
