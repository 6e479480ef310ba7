// Compares a follow-up with its first quiz, need by need. Nothing here is stored, so correcting
// either key can't leave it out of date.
import ./groups { Need, has_need, needs_of, needs_to_teach }
import ./lists { is_ascending, positions }
import ./outcome { Outcome, gives_need, is_same_need, outcome_for }
import ./quiz { Child, Quiz }

// `row` is the child's position in the first quiz.
pub data Checked { row: Int, outcome: Outcome }

// `newcomers` are the positions in the follow-up of the children for whom the need is new.
pub data Review { need: Need, checked: List<Checked>, newcomers: List<Int> }

spec fn is_new(first: Quiz, follow_up: Quiz, child: Child, need: Need) -> Bool {
  require child.answers.size == follow_up.questions.size

  gives_need(follow_up.questions, child, need) and every row, earlier in first.children {
    not (child.is_matched_with(first, row) and gives_need(first.questions, earlier, need))
  }
}

// It has just the children whom the first quiz gives the need, each with their own outcome, and
// just those for whom it's new.
spec fn Review.is_exact(self, first: Quiz, follow_up: Quiz) -> Bool {
  rows = @checked.map(it => it.row)
  is_ascending(rows)
    and (every row: Int {
      rows.has(row)
        == (0 <= row < first.children.size
          and has_need(first.questions, first.children[row], @need))
    })
    and (every it in @checked { it.outcome == outcome_for(first, it.row, follow_up, @need) })
    and is_ascending(@newcomers)
    and every at: Int {
      @newcomers.has(at)
        == (0 <= at < follow_up.children.size
          and is_new(first, follow_up, follow_up.children[at], @need))
    }
}

// The first quiz's needs are in the order of its groups, and those that are only new come last.
pub fn reviews(first: Quiz, follow_up: Quiz) -> List<Review> {
  claim every review in result { review.is_exact(first, follow_up) }
  claim every child in first.children {
    every need: Need {
      if has_need(first.questions, child, need) {
        any review in result { review.need == need }
      }
    }
  }

  claim every at, child in follow_up.children {
    every need: Need {
      if has_need(follow_up.questions, child, need) and is_new(first, follow_up, child, need) {
        any review in result { is_same_need(review.need, need) and review.newcomers.has(at) }
      }
    }
  }

  known = needs_to_teach(first)
  others = needs_to_teach(follow_up).filter(need => not has_same(known, need))
  before = first.children.map(child => needs_of(first.questions, child))
  gained = follow_up.children.map(child => new_needs(first, follow_up, child))
  (known + others)
    .map(need => Review {
      need,
      checked: positions(before.size)
        .filter(row => before[row].has(need))
        .map(row => Checked { row, outcome: outcome_for(first, row, follow_up, need) }),
      newcomers: positions(gained.size).filter(at => has_same(gained[at], need)),
    })
    .filter(review => not (review.checked.is_empty() and review.newcomers.is_empty()))
    .sorted_by(review => review.checked.is_empty())
}

fn new_needs(first: Quiz, follow_up: Quiz, child: Child) -> List<Need> {
  require child.answers.size == follow_up.questions.size
  claim every need: Need { has_same(result, need) == is_new(first, follow_up, child, need) }

  now = needs_of(follow_up.questions, child)
  before = needs_of(first.questions, first.children[child.row_in(first) else return now])
  now.filter(need => not has_same(before, need))
}

fn has_same(needs: [Need], need: Need) -> Bool { needs.any(other => is_same_need(other, need)) }
