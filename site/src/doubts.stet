// Finds the questions that stronger pupils get wrong, which may mean that the key is faulty.
import ./lists { positions }
import ./marking { Mark, Sheet, Tally, tally }
import ./quiz { Choice }

// With fewer children or answers than these, a doubt would be chance.
const least_class = 6
const least_stronger = 3
const least_other_answers = 3

// `stronger` and `others` are how the two parts of the class did on the question. `rival` is a
// wrong choice that most of the stronger pupils agree on.
pub data Doubt { question: Size, stronger: Tally, others: Tally, rival: Rival? }
pub data Rival { choice: Choice, count: Size }

// The top third of the class, with any who tie with them. They're ranked by the other questions, so
// that a faulty key can't push down the very children who would expose it.
pub fn stronger_pupils(sheet: Sheet, question: Size) -> List<Int> {
  require question < sheet.question_count
  claim every child in result { 0 <= child < sheet.rows.size }

  scores = sheet.rows.map(row => tally(row[..question] + row[question + 1..]))
  ranked = positions(scores.size).filter(child => scores[child].tried >= least_other_answers)
  if ranked.size < least_class { return [] }

  places = max(least_stronger, ranked.size.ceil_div(3))
  ranked.filter(child => {
    ranked.count(other => scores[other].standing() > scores[child].standing()) < places
  })
}

// A question is in doubt when most of the stronger pupils who reached it got it wrong.
pub fn doubt_about(sheet: Sheet, question: Size) -> Doubt? {
  require question < sheet.question_count
  spec theirs = stronger_pupils(sheet, question).map(child => sheet.rows[child][question])
  spec misses = theirs.count(mark => mark is :wrong(_) | :unclear | :skipped)
  spec rights = theirs.count(mark => mark is :right)
  claim (result is not none) == (misses > rights and misses + rights >= 3)

  marks = stronger_pupils(sheet, question).map(child => sheet.rows[child][question])
  stronger = tally(marks)
  if stronger.tried < least_stronger or stronger.missed() <= stronger.right { return none }

  everyone = tally(sheet.column(question))
  others = Tally { right: everyone.right - stronger.right, tried: everyone.tried - stronger.tried }
  Doubt { question, stronger, others, rival: rival_among(marks) }
}

fn rival_among(marks: [Mark]) -> Rival? {
  Choice.all
    .map(choice => Rival { choice, count: marks.count(mark => mark == :wrong(choice)) })
    .first_where(rival => 2 * rival.count > tally(marks).tried)
}

pub fn doubts(sheet: Sheet) -> List<Doubt> {
  List
    .filled_by(sheet.question_count, question => doubt_about(sheet, question))
    .filter_map(it => it)
}
