// How one child did at each skill that the questions are tagged with.
import ./lists { positions }
import ./marking { Mark, Tally, agree_where_reached, got_right, marks_of, missed, tally }
import ./misunderstandings { is_named_at, misunderstandings_of, shows_twice }
import ./quiz { Child, Question }

// The questions that are tagged with a skill. The spec functions from here on are the rules in
// README.md, written from the typed answers and apart from the code that they check.
spec fn tagged_with(questions: [Question], skill: Str) -> [Int] {
  claim every at in result { 0 <= at < questions.size }

  range_list(0, questions.size).filter(at => questions[at].skill == skill)
}

pub spec fn is_explained(questions: [Question], child: Child, at: Int) -> Bool {
  require child.answers.size == questions.size

  any name: Text { is_named_at(questions, child, at, name) }
}

spec data Evidence { rights: Int, misses: Int, unexplained_misses: Int }

spec fn evidence(questions: [Question], child: Child, skill: Str) -> Evidence {
  require child.answers.size == questions.size

  tagged = tagged_with(questions, skill)
  Evidence {
    rights: tagged.count(at => got_right(questions[at], child.answers[at])),
    misses: tagged.count(at => missed(questions[at], child.answers, at)),
    unexplained_misses: tagged.count(
      at => missed(questions[at], child.answers, at) and not is_explained(questions, child, at)
    ),
  }
}

pub spec fn went_well(questions: [Question], child: Child, skill: Str) -> Bool {
  require child.answers.size == questions.size

  seen = evidence(questions, child, skill)
  skill != ""
    and seen.rights >= 2
    and seen.rights >= 3 * seen.misses
    and seen.unexplained_misses == seen.misses
}

pub spec fn calls_for_practice(questions: [Question], child: Child, skill: Str) -> Bool {
  require child.answers.size == questions.size

  seen = evidence(questions, child, skill)
  skill != "" and seen.unexplained_misses >= 2 and seen.unexplained_misses >= seen.rights
}

pub fn skill_names(questions: [Question]) -> List<Text> {
  claim result.all_distinct(name => name)
  claim every name: Text {
    result.has(name) == (name != "" and any question in questions { question.skill == name })
  }

  var names = List<Text>()
  for question in questions {
    if not question.skill.is_empty() { names.push_unique(question.skill) }
  }

  names
}

// `unexplained` leaves out the misses that a named misunderstanding accounts for.
pub data SkillScore { skill: Text, score: Tally, unexplained: Tally }

spec fn SkillScore.is_exact(self, questions: [Question], child: Child) -> Bool {
  require child.answers.size == questions.size

  seen = evidence(questions, child, @skill)
  @score.right == @unexplained.right == seen.rights
    and @score.missed() == seen.misses
    and @unexplained.missed() == seen.unexplained_misses
}

pub fn skill_scores(questions: [Question], child: Child) -> List<SkillScore> {
  require child.answers.size == questions.size
  claim result.map(it => it.skill) == skill_names(questions)
  claim every it in result { it.is_exact(questions, child) }
  claim every skill: Text {
    result.any(it => it.skill == skill and it.is_strong()) == went_well(questions, child, skill)
  }

  claim every skill: Text {
    result.any(it => it.skill == skill and it.needs_practice())
      == calls_for_practice(questions, child, skill)
  }

  marks = marks_of(questions, child)
  explained = misunderstandings_of(questions, child).flat_map(found => found.questions)
  prove every at in 0..questions.size { explained.has(at) == is_explained(questions, child, at) }
  skill_names(questions).map(skill => score_at(skill, questions, child, marks, explained))
}

fn score_at(
  skill: Str,
  questions: [Question],
  child: Child,
  marks: [Mark],
  explained: [Int],
) -> SkillScore {
  require child.answers.size == questions.size == marks.size
  proved require every at, question in questions {
    (marks[at] is :right) == got_right(question, child.answers[at])
      and marks[at].is_miss() == missed(question, child.answers, at)
      and explained.has(at) == is_explained(questions, child, at)
  }

  claim result.skill == skill and result.is_exact(questions, child)

  tagged = positions(questions.size).filter(at => questions[at].skill == skill)
  prove tagged == tagged_with(questions, skill)
  score = tally(tagged.map(at => marks[at]))
  unexplained = tally(tagged.filter(at => not explained.has(at)).map(at => marks[at]))
  prove score.right == tagged.count(at => got_right(questions[at], child.answers[at]))
  prove score.missed() == tagged.count(at => missed(questions[at], child.answers, at))
  prove every at in tagged { not (explained.has(at) and marks[at] is :right) }
  prove unexplained.right == tagged.count(at => not explained.has(at) and marks[at] is :right)
  prove unexplained.right == score.right
  prove unexplained.missed() == tagged.count(at => not explained.has(at) and marks[at].is_miss())
  SkillScore { skill, score, unexplained }
}

// The child got at least two right, and three quarters of them, with no misunderstanding showing.
pub fn SkillScore.is_strong(self) -> Bool {
  @score.right >= 2 and 4 * @score.right >= 3 * @score.tried and @unexplained == @score
}

// Apart from any named misunderstanding, the child missed at least two, and at least half.
pub fn SkillScore.needs_practice(self) -> Bool {
  @unexplained.missed() >= 2 and @unexplained.missed() >= @unexplained.right
}

// Whatever the key, skill or mistakes of a question that a child never reached, they come out the
// same at every skill.
pub proof fn unreached_questions_change_no_skill(
  questions: [Question],
  others: [Question],
  child: Child,
  skill: Str,
) {
  require agree_where_reached(questions, others, child)
  claim evidence(questions, child, skill) == evidence(others, child, skill)

  prove every name: Text {
    shows_twice(questions, child, name) == shows_twice(others, child, name)
  }

  prove every at in 0..questions.size {
    is_explained(questions, child, at) == is_explained(others, child, at)
  }

  prove every at in 0..questions.size {
    (questions[at].skill == skill and missed(questions[at], child.answers, at))
      == (others[at].skill == skill and missed(others[at], child.answers, at))
  }
}
