// What a follow-up shows about one need of one child's. Having no evidence of a need isn't evidence
// that it has gone, so a need is only cleared by right answers.
import ./groups { Need, has_need, needs_of }
import ./lists { positions }
import ./marking { Mark, Tally, got_right, marks_of, missed, tally }
import ./misunderstandings { mistake_names, shows }
import ./namesakes { key_of }
import ./quiz { Child, Choice, Question, Quiz }
import ./skills { skill_names, skill_scores, went_well }

pub type Gap = not_in_follow_up | paper_not_whole | too_few_chances

// A tally is of the child's chances.
pub type Outcome = not_checked(Gap) | still_there(Tally) | cleared(Tally) | not_sure(Tally)

// Two quizzes may spell one need differently.
pub fn is_same_need(one: Need, other: Need) -> Bool {
  match (one, other) {
    (:misunderstanding(a), :misunderstanding(b)) | (:practice(a), :practice(b)) =>
      key_of(a) == key_of(b)
    else => false
  }
}

// The spec functions are the rules in README.md, written from the typed answers and apart from the
// code that they check.
spec fn bears_on(question: Question, need: Need) -> Bool {
  match need {
    :practice(skill) => question.skill != "" and key_of(question.skill) == key_of(skill)
    :misunderstanding(name) => any choice: Choice {
      not question.accepted.has(choice)
        and question.mistakes.get(choice) is some(mistake)
        and key_of(mistake) == key_of(name)
    }
  }
}

pub spec fn right_chances(questions: [Question], child: Child, need: Need) -> Int {
  require child.answers.size == questions.size

  range_list(0, questions.size)
    .count(at => bears_on(questions[at], need) and got_right(questions[at], child.answers[at]))
}

spec fn missed_chances(questions: [Question], child: Child, need: Need) -> Int {
  require child.answers.size == questions.size

  range_list(0, questions.size)
    .count(at => bears_on(questions[at], need) and missed(questions[at], child.answers, at))
}

// Until there's a key, it isn't known which questions will be scored.
spec fn is_whole(questions: [Question], child: Child) -> Bool {
  require child.answers.size == questions.size

  has_key = questions.any(question => question.is_scored())
  every at, question in questions {
    child.answers[at] != :untyped or (has_key and not question.is_scored())
  }
}

pub spec fn gives_need(questions: [Question], child: Child, need: Need) -> Bool {
  require child.answers.size == questions.size

  any other: Need {
    is_same_need(other, need) and has_need(questions, child, other)
  }
}

spec fn has_cleared(questions: [Question], child: Child, need: Need) -> Bool {
  require child.answers.size == questions.size

  match need {
    :practice(skill) => any spelling: Text {
      key_of(spelling) == key_of(skill) and went_well(questions, child, spelling)
    }
    :misunderstanding(name) => right_chances(questions, child, need)
        >= 3 * missed_chances(questions, child, need)
      and every at, question in questions {
        every spelling: Text {
          key_of(spelling) != key_of(name) or not shows(question, child.answers[at], spelling)
        }
      }
  }
}

// It's the first result that fits, for a child who's in the follow-up.
pub spec fn Outcome.fits(self, questions: [Question], child: Child, need: Need) -> Bool {
  require child.answers.size == questions.size

  right = right_chances(questions, child, need)
  chances = right + missed_chances(questions, child, need)
  if not is_whole(questions, child) { return self == :not_checked(:paper_not_whole) }
  if chances < 2 { return self == :not_checked(:too_few_chances) }

  is_there = gives_need(questions, child, need)
  is_cleared = has_cleared(questions, child, need)
  match self {
    :not_checked(_) => false
    :still_there(shown) => is_there and shown.right == right and shown.tried == chances
    :cleared(shown) =>
      not is_there and is_cleared and shown.right == right and shown.tried == chances
    :not_sure(shown) =>
      not (is_there or is_cleared) and shown.right == right and shown.tried == chances
  }
}

// The outcome for the child in this row of the first quiz.
pub fn outcome_for(first: Quiz, row: Size, follow_up: Quiz, need: Need) -> Outcome {
  claim if follow_up.children.first_where(it => it.is_matched_with(first, row)) is some(child) {
    result.fits(follow_up.questions, child, need)
  } else {
    result == :not_checked(:not_in_follow_up)
  }

  // Nobody is cleared by a classmate's answers, by the first quiz's, or for want of any.
  claim result is not :cleared(_) or any child in follow_up.children {
    child.is_matched_with(first, row) and right_chances(follow_up.questions, child, need) >= 2
  }

  at = follow_up.match_of(first, row) else return :not_checked(:not_in_follow_up)
  outcome_of(follow_up.questions, follow_up.children[at], need)
}

// The first quiz gives this child the need, and their own paper in the follow-up clears it.
pub spec fn is_cleared_for(first: Quiz?, questions: [Question], child: Child, need: Need) -> Bool {
  require child.answers.size == questions.size

  first is some(earlier)
    and outcome_of(questions, child, need) is :cleared(_)
    and any row, before in earlier.children {
      child.is_matched_with(earlier, row) and has_need(earlier.questions, before, need)
    }
}

pub fn cleared_needs(first: Quiz?, questions: [Question], child: Child) -> List<Need> {
  require child.answers.size == questions.size
  claim every need: Need { result.has(need) == is_cleared_for(first, questions, child, need) }

  earlier = first else return []
  row = child.row_in(earlier) else return []
  needs_of(earlier.questions, earlier.children[row])
    .filter(need => outcome_of(questions, child, need) is :cleared(_))
}

fn outcome_of(questions: [Question], child: Child, need: Need) -> Outcome {
  require child.answers.size == questions.size
  claim result.fits(questions, child, need)
  claim result is not :cleared(_) or right_chances(questions, child, need) >= 2

  marks = marks_of(questions, child)
  has_no_key = marks.all(mark => mark is :unscored)
  if marks.has(:untyped) or (has_no_key and child.answers.has(:untyped)) {
    return :not_checked(:paper_not_whole)
  }

  spellings = spellings_of(need, questions)
  asked = positions(questions.size).filter(at => is_about(questions[at], need, spellings))
  chances = tally(asked.map(at => marks[at]))
  if chances.tried < 2 { return :not_checked(:too_few_chances) }
  if needs_of(questions, child).any(other => is_same_need(other, need)) {
    return :still_there(chances)
  }

  is_cleared = match need {
    :practice(_) =>
      skill_scores(questions, child).any(it => spellings.has(it.skill) and it.is_strong())
    :misunderstanding(_) => 4 * chances.right >= 3 * chances.tried
      and not asked.any(
        at => marks[at] is :wrong(choice) and suggests(questions[at], choice, spellings)
      )
  }

  if is_cleared { :cleared(chances) } else { :not_sure(chances) }
}

// What these questions call the need's mistake or skill.
fn spellings_of(need: Need, questions: [Question]) -> List<Text> {
  (key, known) = match need {
    :misunderstanding(name) => (key_of(name), mistake_names(questions))
    :practice(skill) => (key_of(skill), skill_names(questions))
  }

  known.filter(spelling => key_of(spelling) == key)
}

fn is_about(question: Question, need: Need, spellings: [Text]) -> Bool {
  match need {
    :practice(_) => spellings.has(question.skill)
    :misunderstanding(_) => Choice.all.any(
      choice => not question.accepted.has(choice) and suggests(question, choice, spellings)
    )
  }
}

fn suggests(question: Question, choice: Choice, spellings: [Text]) -> Bool {
  question.mistakes.get(choice) is some(mistake) and spellings.has(mistake)
}
