import json
import ./fixtures { whole_note }
import ./lists { positions }
import ./written { quiz_of }

test "a change reaches only its own quiz, and never one that has taken its place" {
  var library = Library()
  id = library.add(Quiz("Spelling", [], 1))
  library.change(id, quiz => quiz.title = "Phonics")
  expect library.find(id).quiz.title == "Phonics" and library.find(1).quiz == example_quiz()
  library.remove(id)
  library.change(id, quiz => quiz.title = "Lost")
  expect library.find(id).quiz == example_quiz()
}

const first_id = 2
const second_id = 3

// Ada and Ben are in the follow-up, and Cy isn't.
fn followed() -> Library {
  var library = Library()
  first = quiz_of("A", ["Ada A", "Ben B", "Cy C"])
  _ = library.add(first.follow_up("Again", first.questions, [0, 1]), follows: library.add(first))
  library
}

// For each child in the follow-up, their name in the first quiz.
fn matches(library: Library) -> List<Text> {
  first = library.first_of(second_id) else panic("it's a follow-up")
  library.find(second_id).quiz.children
    .map(child => if child.row_in(first) is some(row) { first.children[row].name } else { "-" })
}

test "a child who's added to a follow-up is matched with an unmatched child of the same name" {
  var library = followed()
  library.change(second_id, it => it.rename_child(0, "Addy"))
  for name in ["ada", "Hal", " CY "] { library.change(second_id, it => it.add_child(name)) }
  expect matches(library) == ["Ada", "Ben", "-", "-", "Cy"]
  expect library.find(first_id) == followed().find(first_id)
}

test "so is one whose name was mistyped, or who joins the first quiz afterwards" {
  var library = followed()
  for name in ["Cyy", "Hal"] { library.change(second_id, it => it.add_child(name)) }
  library.change(second_id, it => it.rename_child(2, "Cy"))
  library.change(first_id, it => it.add_child("hal"))
  library.open(second_id)
  library.change(first_id, it => it.rename_child(3, "Harold"))
  expect matches(library) == ["Ada", "Ben", "Cy", "Harold"]
}

test "a newcomer with a child's old name doesn't become that child when they're removed" {
  var library = followed()
  library.change(second_id, it => it.rename_child(0, "Ada Reed"))
  library.change(second_id, it => it.add_child("Ada"))
  library.change(second_id, it => it.remove_child(0))
  library.open(second_id)
  expect matches(library) == ["Ben", "-"]

  library.change(second_id, it => it.add_child("Ada Reed"))
  library.change(first_id, it => it.rename_child(0, "Ada Reed"))
  library.change(first_id, it => it.add_child("Ada"))
  library.open(second_id)
  expect matches(library) == ["Ben", "Ada", "Ada Reed"]
}

test "a wrong name in the first quiz that's undone leaves no match behind" {
  var library = followed()
  library.change(second_id, it => it.add_child("Hal"))
  earlier = library.find(first_id).quiz
  library.change(first_id, it => it.rename_child(2, "Hal"))
  library.change(first_id, it => it = copy earlier)
  library.open(second_id)
  expect matches(library) == ["Ada", "Ben", "-"]
}

test "a child whom Undo takes out of the first quiz isn't mistaken for the next one who's added" {
  var library = followed()
  earlier = library.find(first_id).quiz
  library.change(first_id, it => it.add_child("Hal"))
  library.change(second_id, it => it.add_child("Hal"))
  library.change(first_id, it => it = copy earlier)
  library.change(first_id, it => it.add_child("Ivy"))
  expect matches(library) == ["Ada", "Ben", "-"]
}

type Side = first | second
type Seat = Size where it < 4
type Name = Size where it < 4
type Step = add(Side, Name) | rename(Side, Seat, Name) | remove(Side, Seat) | undo(Side) | reload

const pool: List<Str> = ["Ada", "Ben", "Cy", "Di"]

// Each child is given a line for home that nobody else has, by which the test knows them.
test "once two children are matched, neither is ever taken for anyone else" (steps: List<Step>) {
  var library = followed(), history: List<List<Quiz>> = [[], []]
  library.change(first_id, it => for row in 0..3 { it.set_comment(row, "first {row}") })
  library.change(second_id, it => for row in 0..2 { it.set_comment(row, "second {row}") })
  var partners = Map.of(positions(2), row => ("second {row}", "first {row}"))

  for count, step in steps {
    side = match step {
      :add(side, _) | :rename(side, _, _) | :remove(side, _) | :undo(side) => side
      :reload => Side.first
    }

    // Matches that are waiting to be made aren't the removal's doing.
    if step is :remove(:second, row) and row < matches(library).size {
      var settled = copy library
      settled.open(second_id)
      var others = matches(settled)
      others.remove(row)
      settled.change(second_id, it => it.remove_child(row))
      expect matches(settled) == others
    }

    id = first_id + Int(side)
    var quiz = library.find(id).quiz
    if step is not :undo(_) { history[Int(side)].push(quiz) }
    match step {
      :add(_, name) => if quiz.namesake(pool[name]) is none {
        quiz.add_child(pool[name])
        quiz.set_comment(quiz.children.size - 1, "added {count}")
      }
      :rename(_, row, name) => if row < quiz.children.size and quiz.namesake(pool[name]) is none {
        quiz.rename_child(row, pool[name])
      }
      :remove(_, row) => if row < quiz.children.size { quiz.remove_child(row) }
      :undo(_) => quiz = history[Int(side)].pop() else continue
      :reload =>
        library = json.try_decode<Library>(json.encode(library)) else panic("it reads back")
    }

    library.change(id, it => it = copy quiz)
    (first, second) = (library.find(first_id).quiz, library.find(second_id).quiz)
    rows = second.children.filter_map(child => child.row_in(first))
    expect Set.of(rows).size == rows.size
    for child in second.children {
      found = child.row_in(first).map(row => first.children[row])

      // Undo in the follow-up can take back a match that was made by name.
      if child.comment.starts_with("added") and step == :undo(:second) {
        _ = partners.swap_remove(child.comment)
        if found is some(theirs) { partners[child.comment] = theirs.comment }
      } else if partners.get(child.comment) is some(partner) {
        expect found == first.children.first_where(theirs => theirs.comment == partner)
      } else if found is some(theirs) {
        expect theirs.name == child.name
        partners[child.comment] = theirs.comment
      }
    }
  }
}

test "a backup's follow-up keeps its own first quiz, among others whose ids are the same" {
  var library = Library()
  for title in ["Spelling", "Phonics"] { _ = library.add(Quiz(title, [], 1)) }
  expect library.merge(followed()) == 2 and library.merge(followed()) == 0
  expect library.first_of(5) == followed().first_of(second_id) and library.first_of(3) is none
}

test "a follow-up joins the first quiz that's already here" {
  var library = followed()
  library.remove(second_id)
  expect library.merge(followed()) == 1 and library.follow_ups_of(first_id).size == 1
}

test "an older first quiz comes back with its own copy of the follow-up" {
  var library = followed()
  library.change(first_id, it => it.set_key(0, [:b]))
  expect library.merge(followed()) == 2 and library.merge(followed()) == 0
  expect library.quizzes.map(filed => filed.follows) == [none, none, 2, none, 4]
}

type Title = Size where it < 2

// Each quiz follows the one that's so many places back, if there's one there.
fn library_of(plan: [(Title, Seat)]) -> Library {
  var library = Library()
  for (title, back) in plan {
    first = library.quizzes.get(library.quizzes.size - back)
    _ = library.add(Quiz("{title}", [], 1), follows: first?.id)
  }

  library
}

// Each quiz's title, with the titles of those that it follows.
fn family_trees(library: Library) -> List<Text> {
  var trees = Map<Int, Text>()
  for filed in library.quizzes {
    earlier = if filed.follows is some(id) { trees.get(id) else panic("it's filed") } else { "" }
    trees[filed.id] = "{earlier}/{filed.quiz.title}"
  }

  trees.values()
}

test "however alike the quizzes are, a backup's links survive, and it's only added once" (
  ours: [(Title, Seat); 4],
  theirs: [(Title, Seat); 5],
) {
  var library = library_of(ours)
  (had, backup) = (family_trees(library), library_of(theirs))
  _ = library.merge(backup)
  expect family_trees(library) == had + family_trees(backup).filter(tree => not had.has(tree))
  expect library.merge(backup) == 0
}

test "a link to itself, to a later quiz or to none that's there is dropped from a backup" {
  saved = json.encode(followed()).replace(`"follows":2`, `"follows":` + each("3", "4", "9"))
  var backup = json.try_decode<Library>(saved) else panic("it still opens")
  _ = backup.add(Quiz("Later", [], 1))
  var library = Library()
  expect library.merge(backup) == 3 and library.quizzes.all(filed => filed.follows is none)
}

test "a name stays out of the notes down a line of follow-ups, whichever of them are deleted" {
  var library = followed()
  second = library.find(second_id).quiz
  third_id = library.add(second.follow_up("Third", second.questions, [0]), follows: second_id)
  library.change(first_id, it => {
    for row, name in ["Addy", "Benji", "Cyrus"] { it.rename_child(row, name) }
    it.add_child("Di")
    it.remove_child(3)
  })

  orders: List<List<Int>> = [[], [2], [3], [2, 3], [3, 2]]
  for id in each(orders) { library.remove(id) }
  for name in ["Ada", "Addy", "Ben", "Benji", "Cy", "Cyrus", "Di"] {
    var quiz = library.find(third_id).quiz
    quiz.set_answer(0, 0, :blank)
    quiz.set_comment(0, name)
    note = whole_note(quiz, 0, library.first_of(third_id))
    expect note.has(name) == name.starts_with("Ad")
  }
}
