// Forms small groups of children who need the same thing taught again.
import ./lists { positions }
import ./marking { marks_of }
import ./misunderstandings { misunderstandings_of, patterns }
import ./quiz { Child, GroupSize, Question, Quiz }
import ./skills { skill_names, skill_scores }

pub type Need = misunderstanding(Text) | practice(skill: Text)

pub fn needs_of(questions: [Question], child: Child) -> List<Need> {
  require child.answers.size == questions.size

  weak_skills = skill_scores(questions, child).filter(score => score.needs_practice())
  misunderstandings_of(questions, child).map(found => Need.misunderstanding(found.name))
    + weak_skills.map(score => Need.practice(score.skill))
}

// The questions in which a child showed a need.
pub fn evidence_for(quiz: Quiz, child: Size, need: Need) -> List<Int> {
  paper = quiz.children[child]
  named = misunderstandings_of(quiz.questions, paper)
  match need {
    :misunderstanding(name) =>
      named.filter(found => found.name == name).flat_map(found => found.questions)
    :practice(skill) => {
      marks = marks_of(quiz.questions, paper)
      positions(marks.size)
        .filter(at => quiz.questions[at].skill == skill and marks[at].is_miss())
        .filter(at => not named.any(found => found.questions.has(at)))
    }
  }
}

// `children` are positions in the register.
pub data Group { need: Need, children: List<Int> }

// A child is in one group for each thing that they need. The most widely shared misunderstandings
// come first, and practice comes last.
pub fn groups(quiz: Quiz) -> List<Group> {
  claim every group in result { 1 <= group.children.size <= quiz.group_size }
  claim every group in result {
    every child in group.children {
      needs_of(quiz.questions, quiz.children[child]).has(group.need)
    }
  }

  needs = patterns(quiz).map(pattern => Need.misunderstanding(pattern.name))
    + skill_names(quiz.questions).map(skill => Need.practice(skill))
  needs.flat_map(need => groups_for(quiz, need))
}

fn groups_for(quiz: Quiz, need: Need) -> List<Group> {
  claim every group in result {
    group.need == need and 1 <= group.children.size <= quiz.group_size
  }

  claim every group in result {
    every child in group.children {
      0 <= child < quiz.children.size and needs_of(quiz.questions, quiz.children[child]).has(need)
    }
  }

  members = positions(quiz.children.size)
    .filter(child => needs_of(quiz.questions, quiz.children[child]).has(need))
  split_evenly(members, quiz.group_size).map(children => Group { need, children })
}

// Makes as few groups as will do, so six children in groups of five are three and three.
fn split_evenly(members: [Int], limit: GroupSize) -> List<List<Int>> {
  claim result.flat_map(part => part) == members
  claim every part in result {
    1 <= part.size <= limit and part.all(child => members.has(child))
  }

  var parts = List<List<Int>>(), placed = 0
  while placed < members.size {
    invariant 0 <= placed <= members.size and parts.flat_map(part => part) == members[..placed]

    left = members.size - placed
    size = left.ceil_div(left.ceil_div(limit))
    parts.push(members[placed..placed + size])
    placed += size
  }

  parts
}
