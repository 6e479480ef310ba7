// Sorts children and questions so that right answers gather at the top left, and finds the misses
// that break that pattern.
import ./lists { positions }
import ./marking { Mark, Sheet, Tally, tally }

// It takes this many lower scorers to make a miss surprising.
const least_witnesses = 3

// Returns the positions of the tallies, with the highest share right first. Of two equal shares,
// the one with more evidence comes first.
pub fn best_first(tallies: [Tally]) -> List<Int> {
  claim is_permutation(result, range_list(0, tallies.size))
  claim every at in result { 0 <= at < tallies.size }
  claim every i in 1..result.size {
    tallies[result[i - 1]].standing() >= tallies[result[i]].standing()
  }

  positions(tallies.size).sorted_by(at => (-tallies[at].standing(), -tallies[at].tried))
}

// `children` and `questions` are positions in the quiz, in the order that they're drawn. The
// tallies are in the quiz's own order.
pub data Staircase {
  children: List<Int>,
  questions: List<Int>,
  child_scores: List<Tally>,
  question_scores: List<Tally>,
}

pub fn Staircase.new(sheet: Sheet) -> Staircase {
  claim is_permutation(result.children, range_list(0, sheet.rows.size))
  claim is_permutation(result.questions, range_list(0, sheet.question_count))
  claim every i in 1..result.children.size {
    tally(sheet.rows[result.children[i - 1]]).standing()
      >= tally(sheet.rows[result.children[i]]).standing()
  }

  claim every i in 1..result.questions.size {
    tally(sheet.column(result.questions[i - 1])).standing()
      >= tally(sheet.column(result.questions[i])).standing()
  }

  // These are the scores and shares that the page shows.
  claim result.child_scores == sheet.rows.map(row => tally(row))
  claim result.question_scores.size == sheet.question_count
  claim every at, score in result.question_scores { score == tally(sheet.column(at)) }

  child_scores = sheet.rows.map(row => tally(row))
  question_scores = List.filled_by(sheet.question_count, at => tally(sheet.column(at)))
  Staircase {
    children: best_first(child_scores),
    questions: best_first(question_scores),
    child_scores,
    question_scores,
  }
}

// How many questions lie to the left of a child's step. That's their score, scaled up to the whole
// quiz if they didn't finish it.
pub fn Staircase.step(self, child: Size) -> Int {
  @child_scores[child].out_of(@question_scores.count(score => score.tried > 0)) else 0
}

// A question that a child missed, though at least two thirds of the children with lower scores got
// it right. `lower` is how those children did on it.
pub data Surprise { child: Size, question: Size, lower: Tally }

// These two are the rule in README.md, written apart from the code that they check.
spec fn scored_below(sheet: Sheet, child: Int) -> [Int] {
  require 0 <= child < sheet.rows.size
  claim every other in result { 0 <= other < sheet.rows.size }

  range_list(0, sheet.rows.size)
    .filter(other => tally(sheet.rows[other]).millionths() < tally(sheet.rows[child]).millionths())
}

spec fn is_surprising(sheet: Sheet, child: Int, question: Int) -> Bool {
  require 0 <= child < sheet.rows.size and 0 <= question < sheet.question_count

  theirs = scored_below(sheet, child).map(other => sheet.rows[other][question])
  rights = theirs.count(mark => mark is :right)
  misses = theirs.count(mark => mark is :wrong(_) | :unclear | :skipped)
  sheet.rows[child][question].is_miss() and rights + misses >= 3 and rights >= 2 * misses
}

pub fn surprises(sheet: Sheet) -> List<Surprise> {
  claim every found in result { sheet.rows[found.child][found.question].is_miss() }
  claim every child in 0..sheet.rows.size {
    every question in 0..sheet.question_count {
      result.any(found => found.child == child and found.question == question)
        == is_surprising(sheet, child, question)
    }
  }

  scores = sheet.rows.map(row => tally(row))
  standings = scores.map(score => score.standing())
  order = best_first(scores)
  var misses = List<Surprise>()
  for place, child in order {
    invariant every found in misses {
      0 <= found.child < sheet.rows.size
        and found.question < sheet.question_count
        and is_surprising(sheet, found.child, found.question)
    }

    invariant every done in order[..place] {
      every question in 0..sheet.question_count {
        if is_surprising(sheet, done, question) {
          any found in misses { found.child == done and found.question == question }
        }
      }
    }

    misses.append(surprises_for(sheet, standings, child))
  }

  misses
}

fn surprises_for(sheet: Sheet, standings: [Int], child: Size) -> List<Surprise> {
  require standings.size == sheet.rows.size and child < standings.size
  proved require every other, row in sheet.rows { standings[other] == tally(row).millionths() }
  claim every found in result {
    found.child == child
      and found.question < sheet.question_count
      and sheet.rows[child][found.question].is_miss()
  }

  claim every question in 0..sheet.question_count {
    result.any(found => found.question == question) == is_surprising(sheet, child, question)
  }

  lower_scorers = positions(standings.size).filter(other => standings[other] < standings[child])
  prove lower_scorers == scored_below(sheet, child) by {
    prove positions(standings.size) == range_list(0, sheet.rows.size)
    filter_same(
      range_list(0, sheet.rows.size),
      other => standings[other] < standings[child],
      other => tally(sheet.rows[other]).millionths() < tally(sheet.rows[child]).millionths(),
    )
  }

  var misses = List<Surprise>()
  for question, mark in sheet.rows[child] {
    invariant every found in misses {
      found.question < question and is_surprising(sheet, child, found.question)
    }

    invariant every done in 0..question {
      if is_surprising(sheet, child, done) {
        any found in misses { found.question == done }
      }
    }

    if not mark.is_miss() { continue }
    lower = tally(lower_scorers.map(other => sheet.rows[other][question]))
    if lower.tried >= least_witnesses and 3 * lower.right >= 2 * lower.tried {
      misses.push(Surprise { child, question, lower })
    }
  }

  misses
}
