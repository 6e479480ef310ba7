// Sorts children and questions so that right answers gather at the top left, and finds the misses
// that break that pattern.
import ./lists { positions }
import ./marking { Mark, Sheet, Tally, tally }

// It takes this many lower scorers to make a miss surprising.
const least_witnesses = 3

// Returns the positions of the tallies, with the highest share right first. Of two equal shares,
// the one with more evidence comes first.
pub fn best_first(tallies: [Tally]) -> List<Int> {
  claim is_permutation(result, range_list(0, tallies.size))
  claim every at in result { 0 <= at < tallies.size }
  claim every i in 1..result.size {
    tallies[result[i - 1]].standing() >= tallies[result[i]].standing()
  }

  positions(tallies.size).sorted_by(at => (-tallies[at].standing(), -tallies[at].tried))
}

// `children` and `questions` are positions in the quiz, in the order that they're drawn. The
// tallies are in the quiz's own order.
pub data Staircase {
  children: List<Int>,
  questions: List<Int>,
  child_scores: List<Tally>,
  question_scores: List<Tally>,
}

pub fn Staircase.new(sheet: Sheet) -> Staircase {
  claim is_permutation(result.children, range_list(0, sheet.rows.size))
  claim is_permutation(result.questions, range_list(0, sheet.question_count))
  claim every i in 1..result.children.size {
    tally(sheet.rows[result.children[i - 1]]).standing()
      >= tally(sheet.rows[result.children[i]]).standing()
  }

  claim every i in 1..result.questions.size {
    tally(sheet.column(result.questions[i - 1])).standing()
      >= tally(sheet.column(result.questions[i])).standing()
  }

  child_scores = sheet.rows.map(row => tally(row))
  question_scores = List.filled_by(sheet.question_count, at => tally(sheet.column(at)))
  Staircase {
    children: best_first(child_scores),
    questions: best_first(question_scores),
    child_scores,
    question_scores,
  }
}

// How many questions lie to the left of a child's step. That's their score, scaled up to the whole
// quiz if they didn't finish it.
pub fn Staircase.step(self, child: Size) -> Int {
  @child_scores[child].out_of(@question_scores.count(score => score.tried > 0)) else 0
}

// A question that a child missed, though at least two thirds of the children with lower scores got
// it right. `lower` is how those children did on it.
pub data Surprise { child: Size, question: Size, lower: Tally }

pub fn surprises(sheet: Sheet) -> List<Surprise> {
  claim every found in result { sheet.rows[found.child][found.question].is_miss() }

  scores = sheet.rows.map(row => tally(row))
  best_first(scores).flat_map(child => surprises_for(sheet, scores, child))
}

fn surprises_for(sheet: Sheet, scores: [Tally], child: Size) -> List<Surprise> {
  require scores.size == sheet.rows.size and child < scores.size
  claim every found in result {
    found.child == child
      and found.question < sheet.question_count
      and sheet.rows[child][found.question].is_miss()
  }

  lower_scorers =
    positions(scores.size).filter(other => scores[other].standing() < scores[child].standing())

  var misses = List<Surprise>()
  for question, mark in sheet.rows[child] {
    if not mark.is_miss() { continue }
    lower = tally(lower_scorers.map(other => sheet.rows[other][question]))
    if lower.tried >= least_witnesses and 3 * lower.right >= 2 * lower.tried {
      misses.push(Surprise { child, question, lower })
    }
  }

  misses
}
