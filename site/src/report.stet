// Gathers what a note home may say about one child. The page's own sentences have no names in them,
// but the teacher's words might, so each of her phrases is checked before it's let in.
import ./marking { Tally, marks_of, tally }
import ./misunderstandings { misunderstandings_of, shows_twice }
import ./names { mentions }
import ./quiz { Child, Quiz }
import ./skills { skill_scores }

pub data MixUp { name: Text, tip: Text }

// A text is empty if the teacher gave none, or if it was held back.
pub data Report {
  title: Text,
  score: Tally,
  unreached: Size,
  strengths: List<Text>,
  mix_ups: List<MixUp>,
  practice: List<Text>,
  comment: Text,
  signature: Text,
}

// Whether every one of the teacher's phrases passes a test.
spec fn Report.all_phrases(self, passes: fn(Str) -> Bool) -> Bool {
  passes(@title)
    and passes(@comment)
    and passes(@signature)
    and @strengths.all(skill => passes(skill))
    and @practice.all(skill => passes(skill))
    and @mix_ups.all(mix_up => passes(mix_up.name) and passes(mix_up.tip))
}

pub fn report_for(quiz: Quiz, child: Size) -> Report {
  require child < quiz.children.size
  claim every other, classmate in quiz.children {
    other == child
      or result.all_phrases(phrase => phrase.is_empty() or not mentions(phrase, classmate.name))
  }

  claim every mix_up in result.mix_ups {
    shows_twice(quiz.questions, quiz.children[child], mix_up.name)
  }

  draft(quiz, quiz.children[child]).without(classmates(quiz, child))
}

fn classmates(quiz: Quiz, child: Size) -> List<Text> {
  claim every other, classmate in quiz.children { other == child or result.has(classmate.name) }

  var found = List<Text>()
  for other, classmate in quiz.children {
    if other != child { found.push(classmate.name) }
  }

  found
}

fn Report.without(self, names: [Text]) -> Report {
  claim every name in names {
    result.all_phrases(phrase => phrase.is_empty() or not mentions(phrase, name))
  }

  claim every kept in result.mix_ups {
    any mix_up in @mix_ups { mix_up.name == kept.name }
  }

  Report {
    ..self,
    title: screened(@title, names),
    strengths: @strengths.filter(skill => is_free_of(skill, names)),
    mix_ups: @mix_ups
      .filter(mix_up => is_free_of(mix_up.name, names))
      .map(mix_up => MixUp { name: mix_up.name, tip: screened(mix_up.tip, names) }),
    practice: @practice.filter(skill => is_free_of(skill, names)),
    comment: screened(@comment, names),
    signature: screened(@signature, names),
  }
}

fn is_free_of(phrase: Str, names: [Text]) -> Bool { names.all(name => not mentions(phrase, name)) }

fn screened(phrase: Str, names: [Text]) -> Text {
  if is_free_of(phrase, names) { phrase } else { "" }
}

fn draft(quiz: Quiz, child: Child) -> Report {
  require child.answers.size == quiz.questions.size

  marks = marks_of(quiz.questions, child)
  skills = skill_scores(quiz.questions, child)
  Report {
    title: quiz.title,
    score: tally(marks),
    unreached: marks.count(mark => mark is :unreached),
    strengths: skills.filter(it => it.is_strong()).map(it => it.skill),
    mix_ups: misunderstandings_of(quiz.questions, child)
      .map(found => MixUp { name: found.name, tip: quiz.tips.get(found.name) else "" }),
    practice: skills.filter(it => it.needs_practice()).map(it => it.skill),
    comment: child.comment,
    signature: quiz.signature,
  }
}

// A phrase that was kept out of a note, and the name that was seen in it. This is for the teacher.
pub data HeldBack { phrase: Text, name: Text }

pub fn held_back(quiz: Quiz, child: Size) -> List<HeldBack> {
  require child < quiz.children.size

  whole = draft(quiz, quiz.children[child])
  mix_ups = whole.mix_ups.flat_map(mix_up => [mix_up.name, mix_up.tip])
  phrases =
    [whole.title] + whole.strengths + mix_ups + whole.practice + [whole.comment, whole.signature]
  names = classmates(quiz, child)
  phrases.filter_map(phrase => {
    HeldBack { phrase, name: try names.first_where(name => mentions(phrase, name)) }
  })
}

// Nor does a note give away how anyone else did, as a rank or an average would.
pub proof fn ignores_other_papers(one: Quiz, another: Quiz, child: Child) {
  require child.answers.size == one.questions.size and identical(one.questions, another.questions)
  require identical(
    (one.title, one.tips, one.signature),
    (another.title, another.tips, another.signature),
  )
  claim draft(one, child) == draft(another, child)
}
