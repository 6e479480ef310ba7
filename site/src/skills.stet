// How one child did at each skill that the questions are tagged with.
import ./lists { positions }
import ./marking { Tally, marks_of, tally }
import ./misunderstandings { misunderstandings_of }
import ./quiz { Child, Question }

pub fn skill_names(questions: [Question]) -> List<Text> {
  var names = List<Text>()
  for question in questions {
    if not question.skill.is_empty() { names.push_unique(question.skill) }
  }

  names
}

// `unexplained` leaves out the misses that a named misunderstanding accounts for.
pub data SkillScore { skill: Text, score: Tally, unexplained: Tally }

pub fn skill_scores(questions: [Question], child: Child) -> List<SkillScore> {
  require child.answers.size == questions.size

  marks = marks_of(questions, child)
  explained = misunderstandings_of(questions, child).flat_map(found => found.questions)
  skill_names(questions).map(skill => {
    tagged = positions(questions.size).filter(at => questions[at].skill == skill)
    SkillScore {
      skill,
      score: tally(tagged.map(at => marks[at])),
      unexplained: tally(tagged.filter(at => not explained.has(at)).map(at => marks[at])),
    }
  })
}

// The child got at least two right, and three quarters of them, with no misunderstanding showing.
pub fn SkillScore.is_strong(self) -> Bool {
  @score.right >= 2 and 4 * @score.right >= 3 * @score.tried and @unexplained == @score
}

// Apart from any named misunderstanding, the child missed at least two, and at least half.
pub fn SkillScore.needs_practice(self) -> Bool {
  @unexplained.missed() >= 2 and @unexplained.missed() >= @unexplained.right
}
