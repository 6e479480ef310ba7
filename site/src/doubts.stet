// Finds the questions that stronger pupils get wrong, which may mean that the key is faulty.
import ./lists { is_ascending, positions }
import ./marking { Mark, Sheet, Tally, tally, with_key }
import ./quiz { Choice, Question, Quiz }

// With fewer children or answers than these, a doubt would be chance.
const least_class = 6
const least_stronger = 3
const least_other_answers = 3

// `stronger` and `others` are how the two parts of the class did on the question. `rival` is a
// wrong choice that most of the stronger pupils agree on.
pub data Doubt { question: Size, stronger: Tally, others: Tally, rival: Rival? }
pub data Rival { choice: Choice, count: Size }

// A child's score on the other questions, and whether they have a mark for this one.
data Candidate { score: Tally, has_reached: Bool }

// These say what the words in README.md mean, apart from the code that they check.
spec fn is_in_top_third(class: [Candidate], child: Int) -> Bool {
  require 0 <= child < class.size

  ranked =
    class.filter(it => it.has_reached and it.score.tried >= 3).map(it => it.score.millionths())
  ahead = ranked.count(share => share > class[child].score.millionths())
  class.count(it => it.score.tried >= 3) >= 6
    and class[child].has_reached
    and class[child].score.tried >= 3
    and (ahead < 3 or 3 * ahead < ranked.size)
}

spec fn stronger_marks(sheet: Sheet, question: Size) -> [Mark] {
  require question < sheet.question_count

  stronger_pupils(sheet, question).map(child => sheet.rows[child][question])
}

spec fn is_in_doubt(marks: [Mark]) -> Bool {
  misses = marks.count(mark => mark is :wrong(_) | :unclear | :skipped)
  rights = marks.count(mark => mark is :right)
  misses > rights and misses + rights >= 3
}

// More than half of those who reached the question chose this, and the key calls it wrong.
spec fn is_agreed_on(marks: [Mark], choice: Choice) -> Bool {
  2 * marks.count(mark => mark == :wrong(choice)) > tally(marks).tried
}

// The top third of those who reached the question, with any who tie with them. They're ranked by
// the other questions, so that a faulty key can't push down the very children who would expose it.
pub fn stronger_pupils(sheet: Sheet, question: Size) -> List<Int> {
  require question < sheet.question_count
  claim every child in result { 0 <= child < sheet.rows.size }
  claim is_ascending(result)
  claim every child in 0..sheet.rows.size {
    result.has(child) == is_in_top_third(candidates(sheet, question), child)
  }

  // A child who never reached the question takes nobody's place.
  claim every child in result { sheet.rows[child][question].is_evidence() }

  top_third(candidates(sheet, question))
}

fn candidates(sheet: Sheet, question: Size) -> List<Candidate> {
  require question < sheet.question_count
  claim result.size == sheet.rows.size
  claim every child, row in sheet.rows {
    result[child].score == tally(row.without(question))
      and result[child].has_reached == row[question].is_evidence()
  }

  sheet.rows.map(row => Candidate {
    score: tally(row[..question] + row[question + 1..]),
    has_reached: row[question].is_evidence(),
  })
}

fn Candidate.is_ranked(self) -> Bool { @has_reached and @score.tried >= least_other_answers }

fn top_third(class: [Candidate]) -> List<Int> {
  claim every child in result { 0 <= child < class.size }
  claim is_ascending(result)
  claim every child in 0..class.size { result.has(child) == is_in_top_third(class, child) }

  if class.count(it => it.score.tried >= least_other_answers) < least_class { return [] }

  ranked = class.filter(it => it.is_ranked()).map(it => it.score.standing())
  prove ranked
    == class.filter(it => it.has_reached and it.score.tried >= 3).map(it => it.score.millionths())
  places = max(least_stronger, ranked.size.ceil_div(3))
  standings = class.map(it => it.score.standing())
  positions(class.size).filter(child => {
    class[child].is_ranked() and ranked.count(other => other > standings[child]) < places
  })
}

// A question is in doubt when most of the stronger pupils who reached it got it wrong.
pub fn doubt_about(sheet: Sheet, question: Size) -> Doubt? {
  require question < sheet.question_count
  spec theirs = stronger_marks(sheet, question)
  claim (result is not none) == is_in_doubt(theirs)
  claim if result is some(doubt) {
    doubt.question == question
      and doubt.stronger == tally(theirs)
      and doubt.stronger.right + doubt.others.right == tally(sheet.column(question)).right
      and doubt.stronger.tried + doubt.others.tried == tally(sheet.column(question)).tried
  }

  // This is the choice that "Change key to" offers.
  claim if result is some(doubt) {
    every choice: Choice {
      (doubt.rival?.choice == choice) == is_agreed_on(theirs, choice)
    }
  }

  claim if result?.rival is some(rival) {
    rival.count == theirs.count(mark => mark == :wrong(rival.choice))
  }

  marks = stronger_pupils(sheet, question).map(child => sheet.rows[child][question])
  stronger = tally(marks)
  if stronger.tried < least_stronger or stronger.missed() <= stronger.right { return none }

  everyone = tally(sheet.column(question))
  others = Tally { right: everyone.right - stronger.right, tried: everyone.tried - stronger.tried }
  Doubt { question, stronger, others, rival: rival_among(marks) }
}

fn rival_among(marks: [Mark]) -> Rival? {
  claim every choice: Choice { (result?.choice == choice) == is_agreed_on(marks, choice) }
  claim if result is some(rival) {
    rival.count == marks.count(mark => mark == :wrong(rival.choice))
  }

  prove every one: Choice {
    every another: Choice {
      one == another
        or marks.count(mark => mark == :wrong(one)) + marks.count(mark => mark == :wrong(another))
          <= tally(marks).tried
    }
  }

  Choice.all
    .map(choice => Rival { choice, count: marks.count(mark => mark == :wrong(choice)) })
    .first_where(rival => 2 * rival.count > tally(marks).tried)
}

spec fn is_in_order(found: [Doubt]) -> Bool {
  every later in 0..found.size {
    every earlier in 0..later { found[earlier].question < found[later].question }
  }
}

pub fn doubts(sheet: Sheet) -> List<Doubt> {
  claim every doubt in result {
    doubt.question < sheet.question_count and doubt_about(sheet, doubt.question) == doubt
  }

  claim every question in 0..sheet.question_count {
    result.any(doubt => doubt.question == question) == is_in_doubt(stronger_marks(sheet, question))
  }

  claim is_in_order(result)

  var found = List<Doubt>()
  for question in 0..sheet.question_count {
    if doubt_about(sheet, question) is some(doubt) { found.push(doubt) }
  }

  found
}

// The doubts that the page shows, which are those that "Key is right" hasn't put away.
pub fn unanswered_doubts(questions: [Question], sheet: Sheet) -> List<Doubt> {
  require questions.size == sheet.question_count
  claim every doubt in result {
    doubt.question < questions.size and doubt_about(sheet, doubt.question) == doubt
  }

  claim every at, question in questions {
    result.any(doubt => doubt.question == at)
      == (is_in_doubt(stronger_marks(sheet, at)) and not question.is_key_checked)
  }

  claim is_in_order(result)

  doubts(sheet).filter(doubt => not questions[doubt.question].is_key_checked)
}

// The page never offers a key that it would then doubt in its turn.
pub proof fn the_offered_key_settles_the_doubt(quiz: Quiz, question: Size, choice: Choice) {
  require question < quiz.questions.size
  require doubt_about(Sheet(quiz), question)?.rival?.choice == choice

  claim doubt_about(Sheet(with_key(quiz, question, [choice])), question) is none

  spec before = Sheet(quiz)
  spec after = Sheet(with_key(quiz, question, [choice]))
  prove is_agreed_on(stronger_marks(before, question), choice)
  prove any mark in stronger_marks(before, question) { mark == :wrong(choice) }
  prove quiz.questions[question].is_scored()
  marking.a_new_key_rescores_everyone(quiz, question, [choice])
  prove every child in 0..quiz.children.size {
    after.rows[child].without(question) == before.rows[child].without(question)
  }

  prove every child in 0..quiz.children.size {
    is_rekeyed(before.rows[child][question], after.rows[child][question], choice)
  }

  prove candidates(after, question) == candidates(before, question)
  prove stronger_pupils(after, question) == stronger_pupils(before, question)
  a_majority_turns(stronger_marks(before, question), stronger_marks(after, question), choice)
}

spec fn is_rekeyed(before: Mark, after: Mark, choice: Choice) -> Bool {
  (before != :wrong(choice) or after is :right) and after.is_evidence() == before.is_evidence()
}

proof fn a_majority_turns(before: [Mark], after: [Mark], choice: Choice) {
  require before.size == after.size and is_agreed_on(before, choice)
  require every at in 0..before.size { is_rekeyed(before[at], after[at], choice) }
  claim not is_in_doubt(after)

  prove after.count(mark => mark is :right) >= before.count(mark => mark == :wrong(choice))
  prove tally(after).tried == tally(before).tried
}
