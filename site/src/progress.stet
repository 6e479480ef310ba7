// Compares a follow-up with its first quiz, need by need. Nothing here is stored, so correcting
// either key can't leave it out of date.
import ./groups { Need, has_need, needs_of, needs_to_teach }
import ./lists { is_ascending, positions }
import ./outcome { Outcome, gives_need, has_same, is_same_need, outcome_for }
import ./quiz { Child, Quiz }

// `row` is the child's position in the first quiz.
pub data Checked { row: Size, outcome: Outcome }

// `newcomers` are the positions in the follow-up of the children for whom the need is new.
pub data Review { need: Need, checked: List<Checked>, newcomers: List<Int> }

spec fn is_new(first: Quiz, follow_up: Quiz, child: Child, need: Need) -> Bool {
  require child.answers.size == follow_up.questions.size

  gives_need(follow_up.questions, child, need) and every row, earlier in first.children {
    not (child.is_matched_with(first, row) and gives_need(first.questions, earlier, need))
  }
}

// It has just the children whom the first quiz gives the need, each with their own outcome, and
// just those for whom it's new.
spec fn Review.is_exact(self, first: Quiz, follow_up: Quiz) -> Bool {
  rows = @checked.map(it => Int(it.row))
  is_ascending(rows)
    and (every row: Size {
      rows.has(row)
        == (row < first.children.size and has_need(first.questions, first.children[row], @need))
    })
    and (every it in @checked { it.outcome.is_right_for(first, it.row, follow_up, @need) })
    and is_ascending(@newcomers)
    and every at: Int {
      @newcomers.has(at)
        == (0 <= at < follow_up.children.size
          and is_new(first, follow_up, follow_up.children[at], @need))
    }
}

// The first quiz's needs are in the order of its groups, and those that are only new come last.
pub fn reviews(first: Quiz, follow_up: Quiz) -> List<Review> {
  claim every review in result { review.is_exact(first, follow_up) }
  claim every child in first.children {
    every need: Need {
      if has_need(first.questions, child, need) {
        any review in result { review.need == need }
      }
    }
  }

  claim every at, child in follow_up.children {
    every need: Need {
      if has_need(follow_up.questions, child, need) and is_new(first, follow_up, child, need) {
        any review in result { is_same_need(review.need, need) and review.newcomers.has(at) }
      }
    }
  }

  before = first.children.map(child => needs_of(first.questions, child))
  gained = follow_up.children.map(child => new_needs(first, follow_up, child))
  needs = needs_in_either(first, follow_up)
  var all = List<Review>()
  for count, need in needs {
    invariant all.size == count
    invariant every done, review in all {
      review.need == needs[done] and review.is_exact(first, follow_up)
    }

    all.push(review_of(need, first, follow_up, before, gained))
  }

  prove every need in needs {
    any review in all { review.need == need }
  }

  prove every review in all {
    every row, child in first.children {
      not has_need(first.questions, child, review.need)
        or review.checked.map(it => Int(it.row)).has(row)
    }
  }

  prove every review in all {
    every at, child in follow_up.children {
      every need: Need {
        if is_same_need(review.need, need) and is_new(first, follow_up, child, need) {
          is_new(first, follow_up, child, review.need) and review.newcomers.has(at)
        }
      }
    }
  }

  all
    .filter(review => not (review.checked.is_empty() and review.newcomers.is_empty()))
    .sorted_by(review => review.checked.is_empty())
}

// A need that both quizzes have is spelled as the first does.
fn needs_in_either(first: Quiz, follow_up: Quiz) -> List<Need> {
  claim every need: Need {
    every child in first.children {
      result.has(need) or not has_need(first.questions, child, need)
    }
  }

  claim every need: Need {
    every child in follow_up.children {
      if has_need(follow_up.questions, child, need) and is_same_need(need, need) {
        any other in result { is_same_need(other, need) }
      }
    }
  }

  known = needs_to_teach(first)
  known + needs_to_teach(follow_up).filter(need => not has_same(known, need))
}

// `before` has each child's needs in the first quiz, and `gained` has their new ones in the
// follow-up.
fn review_of(
  need: Need,
  first: Quiz,
  follow_up: Quiz,
  before: [List<Need>],
  gained: [List<Need>],
) -> Review {
  require before.size == first.children.size and gained.size == follow_up.children.size
  proved require every row, child in first.children {
    before[row].has(need) == has_need(first.questions, child, need)
  }

  proved require every at, child in follow_up.children {
    (any other in gained[at] { is_same_need(other, need) }) == is_new(first, follow_up, child, need)
  }

  claim result.need == need and result.is_exact(first, follow_up)

  rows = positions(before.size).filter(row => before[row].has(need))
  checked = rows.map(row => Checked { row, outcome: outcome_for(first, row, follow_up, need) })
  prove checked.map(it => Int(it.row)) == rows
  Review {
    need,
    checked,
    newcomers: positions(gained.size).filter(at => has_same(gained[at], need)),
  }
}

fn new_needs(first: Quiz, follow_up: Quiz, child: Child) -> List<Need> {
  require child.answers.size == follow_up.questions.size
  claim every need: Need {
    (any other in result { is_same_need(other, need) }) == is_new(first, follow_up, child, need)
  }

  now = needs_of(follow_up.questions, child)
  row = child.row_in(first) else return now
  before = needs_of(first.questions, first.children[row])
  gained = now.filter(need => not has_same(before, need))
  prove every need: Need {
    (any other in now { is_same_need(other, need) }) == gives_need(follow_up.questions, child, need)
  }

  prove every need: Need {
    (any other in before { is_same_need(other, need) })
      == gives_need(first.questions, first.children[row], need)
  }

  prove every need: Need {
    every one in now {
      every other in before {
        not is_same_need(one, need) or is_same_need(other, need) == is_same_need(other, one)
      }
    }
  }

  prove every need: Need {
    (any other in gained { is_same_need(other, need) })
      == ((any other in now { is_same_need(other, need) })
        and not any other in before { is_same_need(other, need) })
  }

  gained
}
