// What a quiz does as a follow-up: it starts from its first quiz, matches their children, and takes
// that quiz's names. These change fields that only Quiz's own module may, so this file is a part of
// it, and the claims on Quiz cover every method here too.
part of quiz

// A quiz that follows this one, for the children in `rows`.
pub fn Quiz.follow_up(self, title: Str, questions: [Question], rows: [Int]) -> Quiz {
  require rows.all(row => 0 <= row < @children.size)
  require repeated(rows.map(row => @children[row].name)).is_empty()
  claim have_own_names(result.children)
  claim result.title == title and identical(result.questions, questions)
  claim (result.choice_count, result.tips, result.group_size, result.signature)
    == (@choice_count, @tips, @group_size, @signature)
  claim result.children.size == rows.size
  claim every at, child in result.children {
    child.name == @children[rows[at]].name
      and child.number_in_first == @numbering.at(rows[at])
      and child.is_untouched()
      and child.comment == ""
  }

  Quiz {
    title,
    choice_count: @choice_count,
    questions,
    children: rows.map(row => Child {
      name: @children[row].name,
      answers: List.filled(questions.size, :untyped),
      number_in_first: @numbering.at(row),
    }),
    tips: @tips,
    group_size: @group_size,
    signature: @signature,
  }
}

// This child of a follow-up is the one in that row of the first quiz.
pub fn Child.is_matched_with(self, first: Quiz, row: Size) -> Bool {
  @number_in_first == first.numbering.at(row)
}

// Where a child of the first quiz is in this follow-up.
pub fn Quiz.match_of(self, first: Quiz, row: Size) -> Size? {
  @children.find_where(child => child.is_matched_with(first, row))
}

// Where a child of this follow-up is in the first quiz.
pub fn Child.row_in(self, first: Quiz) -> Size? {
  claim if result is some(row) { row < first.children.size }
  claim every row in 0..first.children.size { (result == row) == @is_matched_with(first, row) }

  positions(first.children.size).find_where(row => @is_matched_with(first, row))
}

// Matches each child who has never had a match with an unmatched one of the same name, if the first
// quiz has one.
pub fn Quiz.match_by_name(edit self, first: Quiz) {
  claim identical(self, Quiz { ..old self, children: @children })
  claim @children.size == old @children.size
  claim every at, was in old @children {
    @children[at] == Child {
      ..was,
      number_in_first: @children[at].number_in_first,
      namesake_in_first: @children[at].namesake_in_first,
    }
  }

  claim every at, was in old @children {
    @children[at].number_in_first == was.number_in_first
      or (was.number_in_first is none
        and @children[at].number_in_first != was.namesake_in_first
        and is_fair_match(@children, at, first))
  }

  claim every child in @children {
    child.number_in_first is not none or not has_free_namesake(@children, child, first)
  }

  for at in 0..@children.size {
    if @children[at].number_in_first is not none { continue }
    key = key_of(@children[at].name)
    namesakes =
      positions(first.children.size).filter(row => key_of(first.children[row].name) == key)
    free = namesakes.first_where(
      row => @match_of(first, row) is none
        and first.numbering.at(row) != @children[at].namesake_in_first
    )
    if free is some(row) {
      @children[at].number_in_first = first.numbering.at(row)
    } else if namesakes is [row] {
      // Their namesake is someone else's match, so this is another child. That's remembered, or
      // they'd be given the namesake's results once that match was removed from the follow-up.
      @children[at].namesake_in_first = first.numbering.at(row)
    }
  }
}

// The child is matched with one of the same name, and nobody else is.
spec fn is_fair_match(children: [Child], at: Int, first: Quiz) -> Bool {
  require 0 <= at < children.size

  any row, theirs in first.children {
    key_of(theirs.name) == key_of(children[at].name)
      and every other, child in children { child.is_matched_with(first, row) == (other == at) }
  }
}

spec fn has_free_namesake(children: [Child], pupil: Child, first: Quiz) -> Bool {
  any row, theirs in first.children {
    key_of(theirs.name) == key_of(pupil.name)
      and first.numbering.at(row) != pupil.namesake_in_first
      and every child in children { not child.is_matched_with(first, row) }
  }
}

// The number that the next child to be added will get.
pub fn Quiz.next_number(self) -> Int { @numbering.at(@children.size) }

// Undo can take away a child whom a follow-up knows, and then nobody else may get their number.
pub fn Quiz.skip_numbers(edit self, least: Int) {
  claim identical(self, Quiz { ..old self, numbering: @numbering })
  claim every row in 0..@children.size { @numbering.at(row) == (old @numbering).at(row) }
  claim @next_number() == max(least, old @next_number())

  @numbering.skip_to(least, @children.size)
}

// Takes in the first quiz's names, so that a follow-up can keep them out of its notes without it.
pub fn Quiz.take_names(edit self, first: Quiz) {
  claim @has_taken_names(old self, first) and @has_names_of(old self)

  absent = positions(first.children.size).filter(row => @match_of(first, row) is none)
  @removed_names = with_new(
    @removed_names,
    absent.flat_map(row => first.children[row].names()) + first.removed_names,
  )
  @children = @children.map(child => child.with_names_in(first))
}

fn Child.with_names_in(self, first: Quiz) -> Child {
  claim result == Child { ..self, earlier_names: result.earlier_names }
  claim every name: Text {
    result.has_had(name)
      == (@has_had(name) or any row, theirs in first.children {
        @is_matched_with(first, row) and theirs.has_had(name)
      })
  }

  row = @row_in(first) else return self
  others = first.children[row].names().filter(name => name != @name)
  Child { ..self, earlier_names: with_new(@earlier_names, others) }
}

// Each child still has every name that they had, and no removed name is lost.
pub spec fn Quiz.has_names_of(self, was: Quiz) -> Bool {
  @children.size == was.children.size
    and (every name in was.removed_names { @removed_names.has(name) })
    and every row, child in was.children {
      every name: Text { not child.has_had(name) or @children[row].has_had(name) }
    }
}

// Only earlier and removed names have changed. Each of the first quiz's names now belongs to the
// same child here, or is a removed name if they aren't here.
pub spec fn Quiz.has_taken_names(self, was: Quiz, first: Quiz) -> Bool {
  identical(self, Quiz { ..was, children: @children, removed_names: @removed_names })
    and @children.size == was.children.size
    and (every at, child in @children {
      child == Child { ..was.children[at], earlier_names: child.earlier_names }
    })
    and (every name in first.removed_names { @removed_names.has(name) })
    and every row, theirs in first.children {
      every name: Text {
        not theirs.has_had(name)
          or @removed_names.has(name)
          or any child in @children { child.is_matched_with(first, row) and child.has_had(name) }
      }
    }
}
