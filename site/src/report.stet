// Gathers what a note home may say about one child. The page's own sentences have no names in them,
// but the teacher's words might, so each of her phrases is checked before it's let in.
import ./brackets { NamePart, joined, parts_of }
import ./marking { Tally, agree_where_reached, marks_of, missed, tally }
import ./misunderstandings { example_for, misunderstandings_of, shows_twice }
import ./names { mentions }
import ./namesakes { are_different, repeated }
import ./other_names {
  Source, has_none_of, may_go_home, names_to_keep_out, passes_check, source_of,
}
import ./outcome { cleared_needs, is_cleared_for }
import ./quiz { Child, Quiz }
import ./skills { calls_for_practice, skill_scores, went_well }

// `example` is the wording of a question in which the child showed it.
pub data MixUp { name: Text, example: Text, tip: Text }

// A text is empty if the teacher gave none, or if it was held back.
pub data Report {
  name: List<NamePart>,
  title: Text,
  score: Tally,
  unreached: Size,
  strengths: List<Text>,
  // In a follow-up, the first quiz's skills and misunderstandings that have cleared.
  improved: List<Text> = [],
  cleared_up: List<Text> = [],
  mix_ups: List<MixUp>,
  practice: List<Text>,
  comment: Text,
  signature: Text,
}

// These are the phrases that are checked for names. `note` is proved to quote no others, so one
// that's missing here can't reach a parent.
pub spec fn Report.has_phrase(self, phrase: Text) -> Bool {
  phrase == @title
    or phrase == @comment
    or phrase == @signature
    or @strengths.has(phrase)
    or @improved.has(phrase)
    or @cleared_up.has(phrase)
    or @practice.has(phrase)
    or any mix_up in @mix_ups {
      phrase == mix_up.name or phrase == mix_up.example or phrase == mix_up.tip
    }
    or any part in @name { part.is_bracketed and phrase == part.text }
}

// They're in the order that a note has them.
fn Report.phrases(self) -> List<Text> {
  claim every phrase: Text { result.has(phrase) == @has_phrase(phrase) }

  about_mix_ups = @mix_ups.flat_map(mix_up => [mix_up.name, mix_up.example, mix_up.tip])
  reminders = @name.filter(part => part.is_bracketed).map(part => part.text)
  reminders
    + [@title]
    + @strengths
    + @improved
    + @cleared_up
    + about_mix_ups
    + @practice
    + [@comment, @signature]
}

// What a report has in the place of a phrase.
spec fn as_sent(quiz: Quiz, child: Size, first: Quiz?, phrase: Str) -> Str {
  require child < quiz.children.size

  if may_go_home(quiz, child, first, phrase) { phrase } else { "" }
}

// `first` is the quiz that this one follows, if it's a follow-up.
pub fn report_for(quiz: Quiz, child: Size, first: Quiz? = none) -> Report {
  require child < quiz.children.size
  claim every phrase: Text {
    if result.has_phrase(phrase) { phrase.is_empty() or may_go_home(quiz, child, first, phrase) }
  }

  // It's about this child, and a classmate's name is the only reason that anything is left out.
  spec pupil = quiz.children[child]
  claim result.score == tally(marks_of(quiz.questions, pupil))
  claim result.unreached == marks_of(quiz.questions, pupil).count(mark => mark is :unreached)
  claim result.name.size == parts_of(pupil.name).size
  claim every at, part in parts_of(pupil.name) {
    result.name[at].is_bracketed == part.is_bracketed
      and result.name[at].text
        == if part.is_bracketed { as_sent(quiz, child, first, part.text) } else { part.text }
  }

  claim result.title == as_sent(quiz, child, first, quiz.title)
  claim result.comment == as_sent(quiz, child, first, pupil.comment)
  claim result.signature == as_sent(quiz, child, first, quiz.signature)
  claim every skill: Text {
    result.strengths.has(skill)
      == (went_well(quiz.questions, pupil, skill) and may_go_home(quiz, child, first, skill))
  }

  claim every skill: Text {
    result.practice.has(skill)
      == (calls_for_practice(quiz.questions, pupil, skill)
        and may_go_home(quiz, child, first, skill))
  }

  claim every name: Text {
    result.mix_ups.any(mix_up => mix_up.name == name)
      == (shows_twice(quiz.questions, pupil, name) and may_go_home(quiz, child, first, name))
  }

  claim every skill: Text {
    result.improved.has(skill)
      == (is_cleared_for(first, quiz.questions, pupil, :practice(skill))
        and may_go_home(quiz, child, first, skill))
  }

  claim every name: Text {
    result.cleared_up.has(name)
      == (is_cleared_for(first, quiz.questions, pupil, :misunderstanding(name))
        and may_go_home(quiz, child, first, name))
  }

  claim every mix_up in result.mix_ups {
    mix_up.tip == as_sent(quiz, child, first, quiz.tips.get(mix_up.name) else "")
  }

  claim every mix_up in result.mix_ups {
    mix_up.example == as_sent(quiz, child, first, example_for(quiz.questions, pupil, mix_up.name))
  }

  // A parent is never shown a question in which their child didn't make that mistake.
  claim every mix_up in result.mix_ups {
    mix_up.example.is_empty() or any at, question in quiz.questions {
      question.wording == mix_up.example
        and missed(question, pupil.answers, at)
        and pupil.answers[at] is :chose(choice)
        and question.mistakes.get(choice) == mix_up.name
    }
  }

  names = names_to_keep_out(quiz, child, first)
  draft(quiz, quiz.children[child], first).without(names)
}

fn Report.without(self, names: [Text]) -> Report {
  claim every phrase: Text {
    if result.has_phrase(phrase) { phrase.is_empty() or has_none_of(phrase, names) }
  }

  claim every skill: Text {
    result.strengths.has(skill) == (@strengths.has(skill) and has_none_of(skill, names))
  }

  claim every skill: Text {
    result.practice.has(skill) == (@practice.has(skill) and has_none_of(skill, names))
  }

  claim every label: Text {
    result.improved.has(label) == (@improved.has(label) and has_none_of(label, names))
      and result.cleared_up.has(label) == (@cleared_up.has(label) and has_none_of(label, names))
  }

  claim every mix_up in @mix_ups {
    result.mix_ups.any(it => it.name == mix_up.name) == has_none_of(mix_up.name, names)
  }

  claim every left in result.mix_ups {
    any mix_up in @mix_ups {
      mix_up.name == left.name
        and left.example == (if has_none_of(mix_up.example, names) { mix_up.example } else { "" })
        and left.tip == if has_none_of(mix_up.tip, names) { mix_up.tip } else { "" }
    }
  }

  Report {
    ..self,
    name: screened_name(@name, names),
    title: screened(@title, names),
    strengths: @strengths.filter(skill => passes_check(skill, names)),
    improved: @improved.filter(skill => passes_check(skill, names)),
    cleared_up: @cleared_up.filter(name => passes_check(name, names)),
    mix_ups: @mix_ups.filter(mix_up => passes_check(mix_up.name, names)).map(mix_up => MixUp {
      name: mix_up.name,
      example: screened(mix_up.example, names),
      tip: screened(mix_up.tip, names),
    }),
    practice: @practice.filter(skill => passes_check(skill, names)),
    comment: screened(@comment, names),
    signature: screened(@signature, names),
  }
}

fn screened(phrase: Str, names: [Text]) -> Text {
  if passes_check(phrase, names) { phrase } else { "" }
}

fn screened_name(parts: [NamePart], names: [Text]) -> List<NamePart> {
  parts.map(part => if part.is_bracketed {
    NamePart { ..part, text: screened(part.text, names) }
  } else {
    part
  })
}

fn draft(quiz: Quiz, child: Child, first: Quiz?) -> Report {
  require child.answers.size == quiz.questions.size
  claim every skill: Text {
    result.strengths.has(skill) == went_well(quiz.questions, child, skill)
  }

  claim every skill: Text {
    result.practice.has(skill) == calls_for_practice(quiz.questions, child, skill)
  }

  claim every name: Text {
    result.mix_ups.any(mix_up => mix_up.name == name) == shows_twice(quiz.questions, child, name)
  }

  claim every mix_up in result.mix_ups { mix_up.tip == (quiz.tips.get(mix_up.name) else "") }
  claim every mix_up in result.mix_ups {
    mix_up.example == example_for(quiz.questions, child, mix_up.name)
  }

  claim every label: Text {
    result.improved.has(label) == is_cleared_for(first, quiz.questions, child, :practice(label))
      and result.cleared_up.has(label)
        == is_cleared_for(first, quiz.questions, child, :misunderstanding(label))
  }

  cleared = cleared_needs(first, quiz.questions, child)
  marks = marks_of(quiz.questions, child)
  skills = skill_scores(quiz.questions, child)
  Report {
    name: parts_of(child.name),
    title: quiz.title,
    score: tally(marks),
    unreached: marks.count(mark => mark is :unreached),
    strengths: skills.filter(it => it.is_strong()).map(it => it.skill),
    improved: cleared.filter_map(need => if need is :practice(skill) { skill } else { none }),
    cleared_up: cleared.filter_map(need => if need is :misunderstanding(name) {
      name
    } else {
      none
    }),
    mix_ups: misunderstandings_of(quiz.questions, child).map(found => MixUp {
      name: found.name,
      example: found.example_in(quiz.questions),
      tip: quiz.tips.get(found.name) else "",
    }),
    practice: skills.filter(it => it.needs_practice()).map(it => it.skill),
    comment: child.comment,
    signature: quiz.signature,
  }
}

// A phrase that was kept out of a note, and the name that was seen in it. This is for the teacher.
pub data HeldBack { phrase: Text, name: Text, source: Source }

pub fn held_back(quiz: Quiz, child: Size, first: Quiz? = none) -> List<HeldBack> {
  require child < quiz.children.size

  // No phrase is dropped without her being told.
  claim every phrase: Text {
    result.any(held => held.phrase == phrase)
      == (draft(quiz, quiz.children[child], first).has_phrase(phrase)
        and not may_go_home(quiz, child, first, phrase))
  }

  phrases = draft(quiz, quiz.children[child], first).phrases()
  names = names_to_keep_out(quiz, child, first)
  phrases.filter_map(phrase => {
    name = try names.first_where(it => mentions(phrase, it))
    HeldBack { phrase, name, source: source_of(quiz, child, first, name) }
  })
}

// The names that more than one child goes by, in the register or once their reminders are left out.
pub fn shared_names(quiz: Quiz, first: Quiz? = none) -> List<Text> {
  claim not result.is_empty() or are_different(quiz.children.map(child => child.name))

  listed = quiz.children.map(child => child.name)
  written = List.filled_by(
    listed.size,
    child => joined(screened_name(parts_of(listed[child]), names_to_keep_out(quiz, child, first))),
  )
  in_register = repeated(listed)
  in_register + repeated(written).filter(name => not name.is_empty() and not in_register.has(name))
}

// Nor does a note give away how anyone else did, as a rank or an average would.
pub proof fn ignores_other_papers(one: Quiz, another: Quiz, child: Child, first: Quiz?) {
  require child.answers.size == one.questions.size and identical(one.questions, another.questions)
  require identical(
    (one.title, one.tips, one.signature),
    (another.title, another.tips, another.signature),
  )
  claim draft(one, child, first) == draft(another, child, first)
}

// What a note says went well, or needs work, never rests on a question that the child didn't reach.
pub proof fn unreached_questions_change_no_report(
  one: Quiz,
  another: Quiz,
  child: Size,
  label: Text,
  first: Quiz?,
) {
  require child < one.children.size and identical(one.children, another.children)
  require identical(one.removed_names, another.removed_names)
  require agree_where_reached(one.questions, another.questions, one.children[child])

  spec in_one = report_for(one, child, first)
  spec in_another = report_for(another, child, first)
  claim in_one.score == in_another.score
  claim in_one.strengths.has(label) == in_another.strengths.has(label)
  claim in_one.practice.has(label) == in_another.practice.has(label)
  claim in_one.mix_ups.any(it => it.name == label) == in_another.mix_ups.any(it => it.name == label)
  claim every here in in_one.mix_ups {
    every there in in_another.mix_ups {
      if here.name == label and there.name == label { here.example == there.example }
    }
  }

  prove example_for(one.questions, one.children[child], label)
    == example_for(another.questions, one.children[child], label)
  prove shows_twice(one.questions, one.children[child], label)
    == shows_twice(another.questions, one.children[child], label)
  marking.unreached_questions_change_no_score(one.questions, another.questions, one.children[child])
  skills.unreached_questions_change_no_skill(
    one.questions,
    another.questions,
    one.children[child],
    label,
  )
}
