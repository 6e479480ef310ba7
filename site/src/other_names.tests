import json
import ./example { example_quiz }
import ./fixtures { first_quiz, second_quiz, whole_note }
import ./note { note_for }
import ./quiz { Answer }
import ./report { held_back, report_for }
import ./written { quiz_of, tag_mistake, tag_skill }

test "no note in the example has another child's name" {
  quiz = example_quiz()
  for child in 0..quiz.children.size {
    text = (note_for(quiz, child) else continue).join(" ")
    expect quiz.children.filter(other => text.contains(other.name)) == [quiz.children[child]]
  }
}

type Phrase = Int where 0 <= it < 4

const phrases: List<Str> = ["Sharing", "Like Zoë", "zoë's way", "(ZOË)"]

test "wherever the teacher writes a classmate's name, it stays out of the note" (
  answers: [Answer; 4],
  picks: [Phrase; 7],
) {
  var quiz = quiz_of("AAAAAAAAAA", ["Ada AABBCC----", "Zoë AAAAAAAAAA"])
  for at, answer in answers {
    quiz.set_answer(0, 6 + at, if answer is :untyped { :blank } else { answer })
  }

  [title, skill, mistake, wording, tip, comment, signature] =
    picks.map(pick => phrases[pick]) else panic("there are seven")
  (quiz.title, quiz.signature) = (title, signature)
  tag_skill(edit quiz, skill, [0, 1, 6])
  tag_skill(edit quiz, "{skill} too", [4, 5, 7])
  tag_mistake(edit quiz, mistake, "..BB....BB")
  quiz.change_question(2, question => question.wording = wording)
  quiz.tips[mistake] = tip
  quiz.set_comment(0, comment)

  note = whole_note(quiz, 0)
  expect not note.join(" ").lower_ascii().contains("zo")
}

test "a child's own name may be in their note" {
  var quiz = quiz_of("A", ["Ada A", "Leo Park A"])
  quiz.set_comment(0, "Well done, Ada.")
  expect report_for(quiz, 0).comment == "Well done, Ada."
}

test "correcting a child's name holds nothing out of their own note" {
  var quiz = quiz_of("A", ["Ada Smiht A", "Leo A"])
  quiz.rename_child(0, "Ada Smith")
  quiz.set_comment(0, "Well done, Ada.")
  expect report_for(quiz, 0).comment == "Well done, Ada." and held_back(quiz, 0).is_empty()
}

type Name = Int where 0 <= it < 5
type Seat = Int where 0 <= it < 3
type Change = add(Name) | rename(Seat, Name) | remove(Seat) | forget(Name) | reload

const pool: List<Str> = ["Ada", "Ben", "Cy", "Dev", "Eva"]

test "a note has no name that another child has had, whatever has been done to the register" (
  changes: List<Change>,
) {
  var quiz = quiz_of("A", ["Ada A", "Ben A"])

  // Every name that each child has had, with their present one last.
  var had: List<List<Name>> = [[0], [1]], gone = List<Name>()
  for change in changes {
    match change {
      :add(name) => if had.all(own => own.last() != name) {
        quiz.add_child(pool[name])
        quiz.set_answer(had.size, 0, :blank)
        had.push([name])
      }
      :rename(child, name) => if child < had.size and had.all(own => own.last() != name) {
        quiz.rename_child(child, pool[name])
        had[child].push(name)
      }
      :remove(child) => if child < had.size {
        quiz.remove_child(child)
        gone += had.remove(child)
      }
      :forget(name) => {
        quiz.forget_name(pool[name])
        gone.retain(other => other != name)
        for edit own in had {
          own = own[..own.size - 1].filter(other => other != name) + own[own.size - 1..]
        }
      }
      :reload => quiz = json.try_decode<Quiz>(json.encode(quiz)) else panic("it reads back")
    }
  }

  for child, own in had {
    for name in 0..pool.size {
      line = "Works with {pool[name]}."
      quiz.set_comment(child, line)
      is_anothers = had.count(it => it.has(name)) > (if own.has(name) { 1 } else { 0 })
        or (gone.has(name) and own.last() != name)
      expect whole_note(quiz, child).has(line) == not is_anothers
    }
  }
}

test "every name that the first quiz knows for another child is held back" {
  var first = first_quiz()
  var quiz = second_quiz(first)
  first.rename_child(0, "Addy")
  first.rename_child(2, "Cyrus")
  first.rename_child(5, "Finlay")
  first.remove_child(6)

  // Her own name, a classmate's new one, both of an absent child's, and a removed child's.
  name = each("Addy", "Cyrus", "Finn", "Finlay", "Gus")
  quiz.set_comment(0, "With {name}.")
  expect report_for(quiz, 0, first).comment == if name == "Addy" { "With Addy." } else { "" }
  expect held_back(quiz, 0, first).any(it => it.name == name) == (name != "Addy")
}

test "a child's own name is held back only if the first quiz has it for another child" {
  var first = first_quiz()
  var quiz = second_quiz(first)
  quiz.rename_child(0, "Finn")
  first.remove_child(1)
  for child in 0..2 {
    quiz.set_comment(child, "Well done, {quiz.children[child].name}.")
  }

  expect report_for(quiz, 0, first).comment == ""
  expect report_for(quiz, 1, first).comment == "Well done, Ben."
}

test "a cleared mix-up or skill that names another child is held back like any phrase" {
  var first = first_quiz()
  name = each("Ben", "Finn")
  tag_mistake(edit first, "Copies {name}", "BBBB")
  tag_skill(edit first, "{name}'s shapes", [4, 5])
  quiz = second_quiz(first)
  (child, phrase) = each((0, "Copies {name}"), (4, "{name}'s shapes"))
  note = whole_note(quiz, child, first).join(" ")
  expect not note.contains(name) and not note.contains("last time")
  expect held_back(quiz, child, first).any(held => held.phrase == phrase)
}

test "of several names in a phrase, a classmate's present one is given, and the first quiz's last" {
  var first = quiz_of("A", ["Ada A", "Ben A", "Cy A", "Dev A", "Eva A", "Finn A", "Gus A"])
  var quiz = first.follow_up("", first.questions, [0, 1, 2, 3])
  quiz.rename_child(1, "Benji")
  quiz.remove_child(2)
  first.rename_child(5, "Finlay")
  first.remove_child(4)

  names: List<Text> = ["Benji", "Dev", "Ben", "Cy", "Finlay", "Finn", "Gus", "Eva"]
  for at, name in names {
    quiz.set_comment(0, names[at..].reversed().join(" and "))
    expect held_back(quiz, 0, first).map(held => held.name) == [name]
  }
}
