// Forms small groups of children who need the same thing taught again.
import ./lists { is_ascending, positions }
import ./marking { agree_where_reached, marks_of, missed }
import ./misunderstandings {
  is_named_at, misunderstandings_of, patterns, questions_naming, shows_twice,
}
import ./quiz { Child, GroupSize, Question, Quiz }
import ./skills { calls_for_practice, is_explained, skill_names, skill_scores }

pub type Need = misunderstanding(Text) | practice(skill: Text)

pub spec fn has_need(questions: [Question], child: Child, need: Need) -> Bool {
  require child.answers.size == questions.size

  match need {
    :misunderstanding(name) => shows_twice(questions, child, name)
    :practice(skill) => calls_for_practice(questions, child, skill)
  }
}

pub fn needs_of(questions: [Question], child: Child) -> List<Need> {
  require child.answers.size == questions.size
  claim every need: Need { result.has(need) == has_need(questions, child, need) }

  weak_skills = skill_scores(questions, child).filter(score => score.needs_practice())
  misunderstandings_of(questions, child).map(found => Need.misunderstanding(found.name))
    + weak_skills.map(score => Need.practice(score.skill))
}

// The positions of the children who are in any group.
pub fn children_in_groups(quiz: Quiz) -> List<Int> {
  claim is_ascending(result)
  claim every row: Int {
    result.has(row)
      == (0 <= row < quiz.children.size
        and any need: Need { has_need(quiz.questions, quiz.children[row], need) })
  }

  positions(quiz.children.size)
    .filter(row => not needs_of(quiz.questions, quiz.children[row]).is_empty())
}

// No child is put in a group, or kept out of one, by a question that they never reached.
pub proof fn unreached_questions_change_no_need(
  questions: [Question],
  others: [Question],
  child: Child,
  need: Need,
) {
  require agree_where_reached(questions, others, child)
  claim has_need(questions, child, need) == has_need(others, child, need)

  if need is :practice(skill) {
    skills.unreached_questions_change_no_skill(questions, others, child, skill)
  }
}

// The questions in which a child showed a need.
pub fn evidence_for(quiz: Quiz, child: Size, need: Need) -> List<Int> {
  require child < quiz.children.size
  spec pupil = quiz.children[child]
  claim every at in result { missed(quiz.questions[at], pupil.answers, at) }
  claim every at, question in quiz.questions {
    result.has(at) == match need {
      :misunderstanding(name) => is_named_at(quiz.questions, pupil, at, name)
      :practice(skill) => question.skill == skill
        and missed(question, pupil.answers, at)
        and not is_explained(quiz.questions, pupil, at)
    }
  }

  paper = quiz.children[child]
  match need {
    :misunderstanding(name) => questions_naming(quiz.questions, paper, name)
    :practice(skill) => {
      named = misunderstandings_of(quiz.questions, paper)
      marks = marks_of(quiz.questions, paper)
      positions(marks.size)
        .filter(at => quiz.questions[at].skill == skill and marks[at].is_miss())
        .filter(at => not named.any(found => found.questions.has(at)))
    }
  }
}

// `children` are positions in the register.
pub data Group { need: Need, children: List<Int> }

// Everyone in the groups for one need, in order.
spec fn placed_for(formed: [Group], need: Need) -> [Int] {
  formed.flat_map(group => if group.need == need { group.children } else { [] })
}

spec fn those_with(quiz: Quiz, need: Need) -> [Int] {
  range_list(0, quiz.children.size)
    .filter(child => has_need(quiz.questions, quiz.children[child], need))
}

// A child is in one group for each thing that they need. The most widely shared misunderstandings
// come first, and practice comes last.
pub fn groups(quiz: Quiz) -> List<Group> {
  claim every group in result { 1 <= group.children.size <= quiz.group_size }

  // A need's groups have just the children with that need, and each of them once.
  claim every need: Need { placed_for(result, need) == those_with(quiz, need) }

  needs = needs_to_teach(quiz)
  var formed = List<Group>()
  for at, need in needs {
    invariant every other: Need {
      placed_for(formed, other) == if needs[..at].has(other) { those_with(quiz, other) } else { [] }
    }

    formed.append(groups_for(quiz, need))
  }

  formed
}

// Every need that a child has is among these.
pub fn needs_to_teach(quiz: Quiz) -> List<Need> {
  claim result.all_distinct(need => need)
  claim every need: Need {
    every child in quiz.children {
      result.has(need) or not has_need(quiz.questions, child, need)
    }
  }

  shared = patterns(quiz).map(pattern => Need.misunderstanding(pattern.name))
  tags = skill_names(quiz.questions)
  practice = tags.map(skill => Need.practice(skill))
  prove every question in quiz.questions { question.skill == "" or tags.has(question.skill) }
  prove every question in quiz.questions {
    question.skill == "" or practice.has(:practice(question.skill))
  }

  shared + practice
}

fn groups_for(quiz: Quiz, need: Need) -> List<Group> {
  claim every group in result {
    group.need == need and 1 <= group.children.size <= quiz.group_size
  }

  claim placed_for(result, need) == those_with(quiz, need)
  claim every other: Need { other == need or placed_for(result, other).is_empty() }

  members = positions(quiz.children.size)
    .filter(child => needs_of(quiz.questions, quiz.children[child]).has(need))
  prove members == those_with(quiz, need)
  parts = split_evenly(members, quiz.group_size)
  formed = parts.map(children => Group { need, children })
  proof flat_map_same(
    formed,
    group => if group.need == need { group.children } else { [] },
    parts,
    part => part,
  )
  formed
}

// Makes as few groups as will do, so six children in groups of five are three and three.
fn split_evenly(members: [Int], limit: GroupSize) -> List<List<Int>> {
  claim result.flat_map(part => part) == members
  claim result.size <= members.size.ceil_div(limit)
  claim every part in result {
    1 <= part.size <= limit and part.all(child => members.has(child))
  }

  var parts = List<List<Int>>(), placed = 0
  while placed < members.size {
    // The parts so far hold the first members, and the rest still fit in the groups that are left.
    invariant 0 <= placed <= members.size and parts.flat_map(part => part) == members[..placed]
    invariant parts.size + (members.size - placed).ceil_div(limit) <= members.size.ceil_div(limit)

    left = members.size - placed
    size = left.ceil_div(left.ceil_div(limit))
    parts.push(members[placed..placed + size])
    placed += size
  }

  parts
}
