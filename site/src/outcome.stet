// What a follow-up shows about one need of one child's. Having no evidence of a need isn't evidence
// that it has gone, so a need is only cleared by right answers.
import ./groups { Need, has_need, needs_of }
import ./lists { positions }
import ./marking { Mark, Tally, agree_where_reached, got_right, marks_of, missed }
import ./misunderstandings { mistake_names, shows, suggested_by }
import ./quiz { Child, Choice, Question, Quiz }
import ./skills { skill_names, skill_scores, went_well }
import ./spelling { are_alike, key_of }

pub type Gap = not_in_follow_up | paper_not_whole | too_few_chances

// A tally is of the child's chances.
pub type Outcome = not_checked(Gap) | still_there(Tally) | cleared(Tally) | not_sure(Tally)

// Two quizzes may spell one need differently.
pub fn has_same(needs: [Need], need: Need) -> Bool {
  claim result == any other in needs { is_same_need(other, need) }

  needs.any(other => match (other, need) {
    (:misunderstanding(a), :misunderstanding(b)) | (:practice(a), :practice(b)) =>
      key_of(a) == key_of(b)
    else => false
  })
}

// The spec functions are the rules in README.md, written from the typed answers and apart from the
// code that they check.
pub spec fn is_same_need(one: Need, other: Need) -> Bool {
  match one {
    :misunderstanding(name) => other is :misunderstanding(theirs) and are_alike(name, theirs)
    :practice(skill) => other is :practice(theirs) and are_alike(skill, theirs)
  }
}

spec fn bears_on(question: Question, need: Need) -> Bool {
  opaque

  match need {
    :practice(skill) => question.skill != "" and are_alike(question.skill, skill)
    :misunderstanding(name) => any choice: Choice {
      not question.accepted.has(choice)
        and question.mistakes.get(choice) is some(mistake)
        and are_alike(mistake, name)
    }
  }
}

pub spec fn right_chances(questions: [Question], child: Child, need: Need) -> Int {
  require child.answers.size == questions.size

  range_list(0, questions.size)
    .count(at => bears_on(questions[at], need) and got_right(questions[at], child.answers[at]))
}

spec fn missed_chances(questions: [Question], child: Child, need: Need) -> Int {
  require child.answers.size == questions.size

  range_list(0, questions.size)
    .count(at => bears_on(questions[at], need) and missed(questions[at], child.answers, at))
}

// Until there's a key, it isn't known which questions will be scored.
spec fn is_whole(questions: [Question], child: Child) -> Bool {
  require child.answers.size == questions.size

  has_key = questions.any(question => question.is_scored())
  every at, question in questions {
    child.answers[at] != :untyped or (has_key and not question.is_scored())
  }
}

pub spec fn gives_need(questions: [Question], child: Child, need: Need) -> Bool {
  require child.answers.size == questions.size

  any other: Need {
    is_same_need(other, need) and has_need(questions, child, other)
  }
}

spec fn has_cleared(questions: [Question], child: Child, need: Need) -> Bool {
  require child.answers.size == questions.size

  match need {
    :practice(skill) => any spelling: Text {
      are_alike(spelling, skill) and went_well(questions, child, spelling)
    }
    :misunderstanding(name) => right_chances(questions, child, need)
        >= 3 * missed_chances(questions, child, need)
      and every at, question in questions {
        every spelling: Text {
          not (are_alike(spelling, name) and shows(question, child.answers[at], spelling))
        }
      }
  }
}

// It's the first result that fits, for a child who's in the follow-up.
spec fn Outcome.fits(self, questions: [Question], child: Child, need: Need) -> Bool {
  require child.answers.size == questions.size

  right = right_chances(questions, child, need)
  chances = right + missed_chances(questions, child, need)
  if not is_whole(questions, child) { return self == :not_checked(:paper_not_whole) }
  if chances < 2 { return self == :not_checked(:too_few_chances) }

  is_there = gives_need(questions, child, need)
  is_cleared = has_cleared(questions, child, need)
  match self {
    :not_checked(_) => false
    :still_there(shown) => is_there and shown.right == right and shown.tried == chances
    :cleared(shown) =>
      not is_there and is_cleared and shown.right == right and shown.tried == chances
    :not_sure(shown) =>
      not (is_there or is_cleared) and shown.right == right and shown.tried == chances
  }
}

// It's the result for the child in this row of the first quiz, from their own paper.
pub spec fn Outcome.is_right_for(
  self,
  first: Quiz,
  row: Size,
  follow_up: Quiz,
  need: Need,
) -> Bool {
  if follow_up.children.all(child => not child.is_matched_with(first, row)) {
    return self == :not_checked(:not_in_follow_up)
  }

  any child in follow_up.children {
    child.is_matched_with(first, row) and @fits(follow_up.questions, child, need)
  }
}

pub fn outcome_for(first: Quiz, row: Size, follow_up: Quiz, need: Need) -> Outcome {
  claim result.is_right_for(first, row, follow_up, need)

  // Nobody is cleared by a classmate's answers, by the first quiz's, or for want of any.
  claim result is not :cleared(_) or any child in follow_up.children {
    child.is_matched_with(first, row) and right_chances(follow_up.questions, child, need) >= 2
  }

  at = follow_up.match_of(first, row) else return :not_checked(:not_in_follow_up)
  outcome_of(follow_up.questions, follow_up.children[at], need)
}

// The first quiz gives this child the need, and their own paper in the follow-up clears it.
pub spec fn is_cleared_for(first: Quiz?, questions: [Question], child: Child, need: Need) -> Bool {
  require child.answers.size == questions.size

  first is some(earlier)
    and (any row, before in earlier.children {
      child.is_matched_with(earlier, row) and has_need(earlier.questions, before, need)
    })
    and is_whole(questions, child)
    and right_chances(questions, child, need) >= 2
    and not gives_need(questions, child, need)
    and has_cleared(questions, child, need)
}

pub fn cleared_needs(first: Quiz?, questions: [Question], child: Child) -> List<Need> {
  require child.answers.size == questions.size
  claim every need: Need {
    result.has(need) == is_cleared_for(first, questions, child, need)
  }

  earlier = first else return []
  row = child.row_in(earlier) else return []
  needs_of(earlier.questions, earlier.children[row])
    .filter(need => outcome_of(questions, child, need) is :cleared(_))
}

fn outcome_of(questions: [Question], child: Child, need: Need) -> Outcome {
  require child.answers.size == questions.size
  claim result.fits(questions, child, need)
  claim not has_cleared(questions, child, need)
    or result is :not_checked(_)
    or right_chances(questions, child, need) >= 2

  prove every spelling: Text {
    if need is :practice(skill)
        and are_alike(spelling, skill)
        and went_well(questions, child, spelling) {
      right_chances(questions, child, need) >= 2
    }
  } by {
    if need is :practice(skill)
        and are_alike(spelling, skill)
        and went_well(questions, child, spelling) {
      going_well_takes_two_right(questions, child, skill, spelling)
    }
  }

  if not is_typed(questions, child) { return :not_checked(:paper_not_whole) }

  spellings = spellings_of(need, questions)
  chances = tally_chances(questions, child, need, spellings)
  if chances.tried < 2 { return :not_checked(:too_few_chances) }
  if has_same(needs_of(questions, child), need) { return :still_there(chances) }

  is_cleared = match need {
    :practice(skill) => is_strong_at(questions, child, skill)
    :misunderstanding(_) =>
      4 * chances.right >= 3 * chances.tried and not has_slip(questions, child, spellings)
  }

  prove is_cleared == has_cleared(questions, child, need)
  if is_cleared { :cleared(chances) } else { :not_sure(chances) }
}

fn is_strong_at(questions: [Question], child: Child, skill: Str) -> Bool {
  require child.answers.size == questions.size
  claim result == any spelling: Text {
    are_alike(spelling, skill) and went_well(questions, child, spelling)
  }

  key = key_of(skill)
  skill_scores(questions, child).any(it => it.is_strong() and key_of(it.skill) == key)
}

// A skill can't go well on fewer right answers than it takes to clear a need.
proof fn going_well_takes_two_right(
  questions: [Question],
  child: Child,
  skill: Text,
  spelling: Text,
) {
  require child.answers.size == questions.size
  require are_alike(spelling, skill) and went_well(questions, child, spelling)
  claim right_chances(questions, child, :practice(skill)) >= 2

  prove range_list(0, questions.size)
      .count(at => questions[at].skill == spelling and got_right(questions[at], child.answers[at]))
    >= 2
}

fn is_typed(questions: [Question], child: Child) -> Bool {
  require child.answers.size == questions.size
  claim result == is_whole(questions, child)

  marks = marks_of(questions, child)
  if marks.all(mark => mark is :unscored) {
    not child.answers.has(:untyped)
  } else {
    not marks.has(:untyped)
  }
}

spec fn are_spellings(spellings: [Text], need: Need, questions: [Question]) -> Bool {
  match need {
    :practice(skill) => not spellings.has("") and every question in questions {
      spellings.has(question.skill) == (question.skill != "" and are_alike(question.skill, skill))
    }
    :misunderstanding(name) => every question in questions {
      every _, mistake in question.mistakes { spellings.has(mistake) == are_alike(mistake, name) }
    }
  }
}

// What these questions call the need's mistake or skill.
fn spellings_of(need: Need, questions: [Question]) -> List<Text> {
  claim are_spellings(result, need, questions)

  (key, known) = match need {
    :misunderstanding(name) => (key_of(name), mistake_names(questions))
    :practice(skill) => (key_of(skill), skill_names(questions))
  }

  known.filter(spelling => key_of(spelling) == key)
}

fn tally_chances(questions: [Question], child: Child, need: Need, spellings: [Text]) -> Tally {
  require child.answers.size == questions.size
  proved require are_spellings(spellings, need, questions)
  claim result.right == right_chances(questions, child, need)
  claim result.missed() == missed_chances(questions, child, need)

  var right: Size = 0, misses: Size = 0
  for at, mark in marks_of(questions, child) {
    invariant right + misses <= at
    invariant right == range_list(0, at).count(
      done => bears_on(questions[done], need) and got_right(questions[done], child.answers[done])
    )
    invariant misses == range_list(0, at).count(
      done => bears_on(questions[done], need) and missed(questions[done], child.answers, done)
    )

    if not is_about(questions[at], need, spellings) { continue }
    if mark is :right { right += 1 } else if mark.is_miss() { misses += 1 }
  }

  Tally { right, tried: right + misses }
}

fn is_about(question: Question, need: Need, spellings: [Text]) -> Bool {
  proved require are_spellings(spellings, need, [question])
  claim result == bears_on(question, need)

  match need {
    :practice(_) => spellings.has(question.skill)
    :misunderstanding(_) => question.mistakes.any(
      (choice, mistake) => spellings.has(mistake) and not question.accepted.has(choice)
    )
  }
}

// Some wrong answer of the child's suggests the mistake.
fn has_slip(questions: [Question], child: Child, spellings: [Text]) -> Bool {
  require child.answers.size == questions.size
  claim result == any at, question in questions {
    any spelling in spellings { shows(question, child.answers[at], spelling) }
  }

  marks = marks_of(questions, child)
  positions(questions.size)
    .any(at => suggested_by(questions[at], marks[at]) is some(mistake) and spellings.has(mistake))
}

// On a paper that's all typed, no result rests on a question that the child never reached.
pub proof fn unreached_questions_change_no_outcome(
  questions: [Question],
  others: [Question],
  child: Child,
  need: Need,
  outcome: Outcome,
) {
  require agree_where_reached(questions, others, child) and not child.answers.has(:untyped)
  claim outcome.fits(questions, child, need) == outcome.fits(others, child, need)

  prove every at in 0..questions.size {
    (bears_on(questions[at], need) and got_right(questions[at], child.answers[at]))
      == (bears_on(others[at], need) and got_right(others[at], child.answers[at]))
  }

  prove right_chances(questions, child, need) == right_chances(others, child, need)
  prove missed_chances(questions, child, need) == missed_chances(others, child, need)

  prove every skill: Text {
    went_well(questions, child, skill) == went_well(others, child, skill)
  } by {
    skills.unreached_questions_change_no_skill(questions, others, child, skill)
  }

  prove gives_need(questions, child, need) == gives_need(others, child, need)
}
