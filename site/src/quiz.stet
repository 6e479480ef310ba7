// A quiz as the teacher typed it. It holds no marks or scores. Those are worked out afresh from the
// key each time, so correcting the key can't leave one out of date. All that it does as a follow-up
// is in following.stet.
import json { Json }
import ./lists { positions, with_new }
import ./namesakes { are_different, repeated }
import ./numbering { Numbering }
import ./spelling { key_of }

part following

pub table Choice | letter: Str {
  a              | "A"
  b              | "B"
  c              | "C"
  d              | "D"
  e              | "E"
}

pub type ChoiceCount = Int where 2 <= it <= 5
pub type GroupSize = Int where 2 <= it <= 8

// What one child's paper shows for one question.
pub type Answer =
  | untyped  // The teacher hasn't typed it yet.
  | blank
  | unclear  // Two letters are circled, or it can't be read.
  | chose(Choice)

pub fn Answer.is_attempt(self) -> Bool { self is :chose(_) | :unclear }

pub data Question {
  wording: Text = "",
  skill: Text = "",
  // The choices that count as right. There's usually one.
  accepted: List<Choice> = [],
  // The mistake that each choice suggests, in the teacher's words.
  mistakes: Map<Choice, Text> = Map(),
  is_left_out: Bool = false,
  // The teacher has looked at a doubt about this key, and found the key to be right.
  is_key_checked: Bool = false,
}

pub fn Question.is_scored(self) -> Bool { not @is_left_out and not @accepted.is_empty() }

pub data Child {
  name: Text,
  answers: List<Answer>,
  // A line of the teacher's own for the note home.
  comment: Text = "",
  // What they were called before being renamed, which the other notes still mustn't mention.
  earlier_names: List<Text> = [],
  // In a follow-up, the number that this child has in the first quiz.
  number_in_first: Int? = none,
  // The number of a child there who has their name, but was already matched with someone else.
  namesake_in_first: Int? = none,
}

pub spec fn Child.has_had(self, name: Text) -> Bool { @name == name or @earlier_names.has(name) }

pub fn Child.names(self) -> List<Text> {
  claim every name: Text { result.has(name) == @has_had(name) }

  [@name] + @earlier_names
}

pub fn Child.is_untouched(self) -> Bool { @answers.all(answer => answer is :untyped) }

pub type Quiz {
  pub title: Text,
  pub choice_count: ChoiceCount = 4,
  pub readonly questions: List<Question> = [],
  pub readonly children: List<Child> = [],
  // Every name of the children who have been taken off the register, which a note still mustn't
  // mention.
  pub readonly removed_names: List<Text> = [],
  // What parents can try at home, for each mistake.
  pub tips: Map<Text, Text> = Map(),
  pub group_size: GroupSize = 5,
  pub signature: Text = "",
  pub readonly numbering: Numbering = Numbering(),
}
  claim every child in @children { child.answers.size == @questions.size }
  // A name can only be kept out of the notes while the quiz has it.
  claim every method except [forget_name] {
    every name: Text {
      if is_known(name, old @children, old @removed_names) {
        is_known(name, @children, @removed_names)
      }
    }
  }
  // No change gives two children the same name. A quiz that was saved with two still has to open.
  claim every method {
    not have_own_names(old @children) or have_own_names(@children)
  }
  // Only these two renumber the rows, and each says that every child keeps their own number.
  claim every method except [remove_child, skip_numbers] { @numbering == old @numbering }

pub Quiz is Json

spec fn have_own_names(children: [Child]) -> Bool {
  are_different(children.map(child => child.name))
}

spec fn is_known(name: Text, children: [Child], removed_names: [Text]) -> Bool {
  removed_names.has(name) or any child in children { child.has_had(name) }
}

pub fn Quiz.new(title: Str, names: [Text], question_count: Size) -> Quiz {
  require repeated(names).is_empty()
  claim have_own_names(result.children)

  Quiz {
    title,
    questions: List.filled(question_count, Question {}),
    children: names.map(name => Child { name, answers: List.filled(question_count, :untyped) }),
  }
}

pub fn Quiz.choices(self) -> List<Choice> {
  Choice.all.filter(choice => Int(choice) < @choice_count)
}

// The fewest choices that would still show every letter that's in use.
pub fn Quiz.least_choice_count(self) -> Int {
  claim every choice: Choice {
    if @children.any(child => child.answers.has(:chose(choice)))
        or @questions.any(question => question.accepted.has(choice)) {
      Int(choice) < result
    }
  }

  last_used = Choice.all.find_last_where(choice => {
    @questions.any(question => question.accepted.has(choice) or question.mistakes.has(choice))
      or @children.any(child => child.answers.has(:chose(choice)))
  })

  max(2, (last_used else 0) + 1)
}

pub fn Quiz.set_answer(edit self, child: Size, question: Size, answer: Answer) {
  require child < @children.size and question < @questions.size
  claim @children[child].answers[question] == answer
  claim identical(@questions, old @questions) and @children.size == old @children.size
  claim every row in 0..@children.size {
    every column in 0..@questions.size {
      (row, column) == (child, question)
        or @children[row].answers[column] == (old @children)[row].answers[column]
    }
  }

  @children[child].answers[question] = answer
}

// A new key hasn't been checked, whatever the teacher thought of the old one.
pub fn Quiz.set_key(edit self, question: Size, accepted: [Choice]) {
  require question < @questions.size
  claim identical(@children, old @children)
  claim @questions.size == old @questions.size
  claim every other in 0..@questions.size {
    other == question or identical(@questions[other], (old @questions)[other])
  }

  spec was = (old @questions)[question]
  claim identical(@questions[question], Question {
    ..was,
    accepted,
    is_key_checked: was.is_key_checked and was.accepted == accepted,
  })

  if @questions[question].accepted == accepted { return }
  @questions[question].accepted = accepted
  @questions[question].is_key_checked = false
}

// Accepts a choice beside those that are already right, or stops accepting it.
pub fn Quiz.toggle_key(edit self, question: Size, choice: Choice) {
  require question < @questions.size
  claim identical(@children, old @children) and @questions.size == old @questions.size
  spec was = (old @questions)[question]
  claim @questions[question].accepted.has(choice) == not was.accepted.has(choice)
  claim every other: Choice {
    other == choice or @questions[question].accepted.has(other) == was.accepted.has(other)
  }

  claim identical(@questions[question], Question {
    ..was,
    accepted: @questions[question].accepted,
    is_key_checked: false,
  })

  claim every other in 0..@questions.size {
    other == question or identical(@questions[other], (old @questions)[other])
  }

  accepted = @questions[question].accepted
  @set_key(question, Choice.all.filter(other => accepted.has(other) != (other == choice)))
}

pub fn Quiz.change_question(edit self, question: Size, change: pure fn(edit Question)) {
  require question < @questions.size
  claim identical(@children, old @children)

  change(edit @questions[question])
}

// Children and questions are known by their positions. So each change to either list says where
// everything else ends up, or an answer could slide under the wrong name or question.
pub fn Quiz.add_question(edit self) {
  claim identical(@questions, old @questions + [Question {}])
  claim @children.size == old @children.size
  claim every row, was in old @children {
    @children[row] == Child { ..was, answers: was.answers + [:untyped] }
  }

  @questions.push(Question {})
  for edit child in @children { child.answers.push(:untyped) }
}

pub fn Quiz.remove_question(edit self, question: Size) {
  require question < @questions.size
  claim identical(@questions, (old @questions).without(question))
  claim @children.size == old @children.size
  claim every row, was in old @children {
    @children[row] == Child { ..was, answers: was.answers.without(question) }
  }

  @questions.remove(question)
  for edit child in @children { child.answers.remove(question) }
}

// The child who already has this name, apart from one who's being renamed.
pub fn Quiz.namesake(self, name: Str, apart_from: Size? = none) -> Size? {
  claim if result is some(found) {
    found < @children.size and found != apart_from and key_of(@children[found].name) == key_of(name)
  }

  claim result is not none
    or every row, child in @children { row == apart_from or key_of(child.name) != key_of(name) }

  key = key_of(name)
  for row, child in @children {
    if row != apart_from and key_of(child.name) == key { return row }
  }

  none
}

pub fn Quiz.add_child(edit self, name: Str) {
  require @namesake(name) is none
  claim identical(@questions, old @questions)
  claim @children.size == old @children.size + 1
  claim every row, was in old @children { @children[row] == was }
  claim @children.last() is some(added) and added.name == name and added.is_untouched()

  @children.push(Child { name, answers: List.filled(@questions.size, :untyped) })
}

pub fn Quiz.remove_child(edit self, child: Size) {
  require child < @children.size
  claim identical(@questions, old @questions)
  claim @children == (old @children).without(child)
  spec was = (old @children)[child]
  claim @removed_names == old @removed_names + [was.name] + was.earlier_names
  claim every row in 0..@children.size {
    @numbering.at(row) == (old @numbering).at(if row < child { row } else { row + 1 })
  }

  claim @next_number() == old @next_number()

  @removed_names.push(@children[child].name)
  @removed_names.extend(@children[child].earlier_names)
  @numbering.remove(child, @children.size)
  @children.remove(child)
}

// This is for a removed or earlier name that was a mistake. Nobody loses the name they have now.
pub fn Quiz.forget_name(edit self, name: Str) {
  claim identical(@questions, old @questions) and @children.size == old @children.size
  claim @removed_names == (old @removed_names).filter(other => other != name)
  claim every row, was in old @children {
    @children[row]
      == Child { ..was, earlier_names: was.earlier_names.filter(other => other != name) }
  }

  @removed_names.retain(other => other != name)
  for edit child in @children { child.earlier_names.retain(other => other != name) }
}

pub fn Quiz.rename_child(edit self, child: Size, name: Str) {
  require child < @children.size and @namesake(name, apart_from: child) is none
  claim @differs_only_in_child(old self, child)
  spec was = (old @children)[child]
  claim @children[child] == Child { ..was, name, earlier_names: @children[child].earlier_names }
  claim every other: Text {
    @children[child].has_had(other) == (other == name or was.has_had(other))
  }

  edit renamed = @children[child]
  renamed.earlier_names = (renamed.earlier_names + [renamed.name]).filter(other => other != name)
  renamed.name = name
}

pub fn Quiz.clear_paper(edit self, child: Size) {
  require child < @children.size
  claim @differs_only_in_child(old self, child)
  claim @children[child].is_untouched()
  claim @children[child] == Child { ..(old @children)[child], answers: @children[child].answers }

  @children[child].answers.fill(:untyped)
}

pub fn Quiz.set_comment(edit self, child: Size, comment: Str) {
  require child < @children.size
  claim @differs_only_in_child(old self, child)
  claim @children[child] == Child { ..(old @children)[child], comment }

  @children[child].comment = comment
}

spec fn Quiz.differs_only_in_child(self, was: Quiz, child: Int) -> Bool {
  identical(@questions, was.questions)
    and @children.size == was.children.size
    and every other in 0..@children.size {
      other == child or @children[other] == was.children[other]
    }
}

// Whether a position means the same child or question in both.
pub fn have_same_positions(was: Quiz, now: Quiz) -> Bool {
  was.questions.size == now.questions.size
    and was.children.map(child => child.name) == now.children.map(child => child.name)
}
