// Puts a child's report into plain sentences for their parents.
import ./brackets { joined }
import ./marking { Tally, marks_of }
import ./other_names { may_go_home, names_to_keep_out }
import ./quiz { Quiz }
import ./report { MixUp, Report, report_for }

pub const example_lead: Literal = "For example, we asked: “"

// A paragraph is put together from pieces, so that a claim can tell whose words are whose. Only a
// string that's written in the source is a Literal, so whatever the teacher typed is a `phrase`,
// apart from the child's name as the report has it.
type Piece = fixed(Literal) | number(Size) | own_name | phrase(Text)
type Paragraph = List<Piece>

// Returns the note's paragraphs. There's no note until something is scored and all of it has been
// typed, since the score would be for part of a paper. A follow-up's note takes its `first` quiz.
pub fn note_for(quiz: Quiz, child: Size, first: Quiz? = none) -> List<Text>? {
  require child < quiz.children.size
  spec pupil = quiz.children[child]
  claim (result is not none)
    == (quiz.questions.any(question => question.is_scored())
      and every at, question in quiz.questions {
        not (question.is_scored() and pupil.answers[at] is :untyped)
      })

  // The note is these pieces and nothing else, and no phrase among them mentions another child.
  claim if result is some(texts) {
    written = paragraphs(report_for(quiz, child, first))
    texts.size == written.size and every at, pieces in written {
      texts[at].bytes == spelling(pieces, joined(report_for(quiz, child, first).name))
        and every piece in pieces {
          if piece is :phrase(phrase) {
            phrase.is_empty() or may_go_home(quiz, child, first, phrase)
          }
        }
    }
  }

  marks = marks_of(quiz.questions, quiz.children[child])
  if marks.has(:untyped) or marks.all(mark => mark is :unscored) { return none }

  facts = report_for(quiz, child, first)
  name = joined(facts.name)
  paragraphs(facts).map(pieces => spell(pieces, name))
}

spec fn spelling(pieces: [Piece], name: Str) -> [u8] {
  pieces.flat_map(piece => match piece {
    :fixed(words) => words.bytes
    :number(number) => signed_decimal(number)
    :own_name => name.bytes
    :phrase(phrase) => phrase.bytes
  })
}

fn spell(pieces: [Piece], name: Str) -> Text {
  claim result.bytes == spelling(pieces, name)

  var text = ""
  for piece in pieces {
    match piece {
      :fixed(words) => text.add(words)
      :number(number) => text.add("{number}")
      :own_name => text.add(name)
      :phrase(phrase) => text.add(phrase)
    }
  }

  text
}

fn paragraphs(report: Report) -> List<Paragraph> {
  // So a new phrase can't get into a note until it's among those that the report has checked.
  claim every pieces in result { quotes_only(pieces, report) }

  var parts: List<Paragraph> = [greeting(report), opening(report) + score(report)]
  if not report.strengths.is_empty() { parts.push(listing("What went well: ", report.strengths)) }
  if not report.improved.is_empty() {
    parts.push(listing("Better than last time: ", report.improved))
  }

  for name in report.cleared_up {
    parts.push([:fixed("A mix-up from last time has cleared up: “"), :phrase(name), :fixed("”.")])
  }

  for mix_up in report.mix_ups { parts.push(about_mix_up(mix_up)) }
  if not report.practice.is_empty() {
    parts.push(listing("More practice would help with: ", report.practice))
  }

  if not report.comment.is_empty() { parts.push([:phrase(report.comment)]) }
  parts.push(closing(report))
  parts
}

spec fn quotes_only(pieces: [Piece], report: Report) -> Bool {
  every piece in pieces {
    if piece is :phrase(phrase) { report.has_phrase(phrase) }
  }
}

// A name that's all in brackets may have been held back whole.
fn has_name(report: Report) -> Bool { not joined(report.name).is_empty() }

fn greeting(report: Report) -> Paragraph {
  if not has_name(report) { return [:fixed("Dear family,")] }
  [:fixed("Dear family of "), :own_name, :fixed(",")]
}

fn opening(report: Report) -> Paragraph {
  if report.title.is_empty() { return [:fixed("We did a short quiz in class. ")] }
  [:fixed("We did a short quiz in class, “"), :phrase(report.title), :fixed("”. ")]
}

fn score(report: Report) -> Paragraph {
  Tally { right, tried } = report.score
  who: Piece = if has_name(report) { :own_name } else { :fixed("Your child") }
  if tried == 0 {
    return [who, :fixed(" didn't reach the questions, so there is no score this time.")]
  }

  marked: Paragraph = [
    who,
    :fixed(" got "),
    :number(right),
    :fixed(" out of "),
    :number(tried),
    :fixed("."),
  ]
  match report.unreached {
    0 => marked
    1 => marked + [:fixed(" One more question wasn't reached, and isn't counted.")]
    else => marked + [
      :fixed(" Another "),
      :number(report.unreached),
      :fixed(" questions weren't reached, and aren't counted."),
    ]
  }
}

// "Adding.", "Adding and Halving." or "Adding, Halving and Sharing.", after the heading.
fn listing(heading: Literal, skills: [Text]) -> Paragraph {
  claim every piece in result {
    if piece is :phrase(phrase) { skills.has(phrase) }
  }

  var pieces: Paragraph = [:fixed(heading)]
  for at, skill in skills {
    if at > 0 {
      pieces.push(if at == skills.size - 1 { :fixed(" and ") } else { :fixed(", ") })
    }

    pieces.push(:phrase(skill))
  }

  pieces + [:fixed(".")]
}

fn about_mix_up(mix_up: MixUp) -> Paragraph {
  var pieces: Paragraph = [
    :fixed("A mix-up showed in more than one question: “"),
    :phrase(mix_up.name),
    :fixed("”. We will go over it in class."),
  ]
  if not mix_up.example.is_empty() {
    pieces += [:fixed("\n"), :fixed(example_lead), :phrase(mix_up.example), :fixed("”")]
  }

  if not mix_up.tip.is_empty() {
    pieces += [:fixed("\nTo try at home: "), :phrase(mix_up.tip)]
  }

  pieces
}

fn closing(report: Report) -> Paragraph {
  if report.signature.is_empty() { return [:fixed("Best wishes")] }
  [:fixed("Best wishes,\n"), :phrase(report.signature)]
}

// Whatever the other children answered, and whatever the teacher wrote for them, a note is the
// same.
pub proof fn a_note_ignores_other_papers(one: Quiz, another: Quiz, child: Size, first: Quiz?) {
  require child < one.children.size == another.children.size
  require one.children[child] == another.children[child]
  require every at, classmate in one.children {
    classmate.name == another.children[at].name
      and classmate.earlier_names == another.children[at].earlier_names
  }

  require identical(
    (one.questions, one.title, one.tips, one.signature, one.removed_names),
    (another.questions, another.title, another.tips, another.signature, another.removed_names),
  )
  claim note_for(one, child, first) == note_for(another, child, first)

  // Of the other children, a note reads only their names.
  prove one.children.map(it => it.name) == another.children.map(it => it.name)
  prove identical(one.children[child], another.children[child])

  prove names_to_keep_out(one, child, first) == names_to_keep_out(another, child, first)

  report.ignores_other_papers(one, another, one.children[child], first)
  prove identical(report_for(one, child, first), report_for(another, child, first))
}
