// A child's position changes when another is removed, and so may their name. Their number doesn't,
// which is how a follow-up knows them.
import json { Json }
import ./lists { is_ascending }

// The first children have the `fixed` numbers, and the rest count on from `next`. So a quiz that
// was saved with no numbers has them all the same, and adding a child changes nothing here.
pub type Numbering { fixed: List<Int> = [], next: Size = 0 }
  // allow(slow-guard): it has a number for each child in one class.
  claim is_ascending(@fixed) and @fixed.all(number => number < @next)

pub Numbering is Json

pub fn Numbering.new() -> Numbering { Numbering {} }

pub fn Numbering.at(self, row: Size) -> Int {
  if row < @fixed.size { @fixed[row] } else { @next + (row - @fixed.size) }
}

// Takes out one of `count` rows. Its number isn't given out again.
pub fn Numbering.remove(edit self, row: Size, count: Size) {
  require row < count
  claim every other in 0..count - 1 {
    @at(other) == (old self).at(if other < row { other } else { other + 1 })
  }

  claim @at(count - 1) == (old self).at(count)

  self = Numbering {
    fixed: List.filled_by(count - 1, other => @at(if other < row { other } else { other + 1 })),
    next: @at(count),
  }
}

// A row that's added after the first `count` will get no number below `least`.
pub fn Numbering.skip_to(edit self, least: Int, count: Size) {
  claim every row in 0..count { @at(row) == (old self).at(row) }
  claim @at(count) == max(least, (old self).at(count))

  if @at(count) >= least { return }
  self = Numbering { fixed: List.filled_by(count, row => @at(row)), next: least }
}

pub proof fn no_two_rows_share_a_number(numbering: Numbering, earlier: Size, later: Size) {
  require earlier < later
  claim numbering.at(earlier) < numbering.at(later)
}

test "a number stays with its row, and isn't used again" {
  var numbering = Numbering()
  numbering.remove(1, 4)
  expect List.filled_by(4, row => numbering.at(row)) == [0, 2, 3, 4]
  numbering.remove(2, 3)
  expect List.filled_by(4, row => numbering.at(row)) == [0, 2, 4, 5]
  numbering.skip_to(7, 3)
  expect List.filled_by(4, row => numbering.at(row)) == [0, 2, 4, 7]
}
