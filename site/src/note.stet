// Puts a child's report into plain sentences for their parents.
import ./marking { marks_of }
import ./quiz { Quiz }
import ./report { MixUp, Report, report_for }
import ./words { listed }

// Returns the note's paragraphs. There's no note until something is scored and all of it has been
// typed, since the score would be for part of a paper.
pub fn note_for(quiz: Quiz, child: Size) -> List<Text>? {
  paper = quiz.children[child]
  marks = marks_of(quiz.questions, paper)
  if marks.has(:untyped) or marks.all(mark => mark is :unscored) { return none }

  paragraphs(paper.name, report_for(quiz, child))
}

// This is given only one name and one report, so it has no way to mention anyone else.
fn paragraphs(name: Str, report: Report) -> List<Text> {
  var parts: List<Text> = ["Dear family of {name},", "{opening(report)} {score(name, report)}"]
  if not report.strengths.is_empty() { parts.push("What went well: {listed(report.strengths)}.") }
  for mix_up in report.mix_ups { parts.push(about_mix_up(mix_up)) }
  if not report.practice.is_empty() {
    parts.push("More practice would help with: {listed(report.practice)}.")
  }

  if not report.comment.is_empty() { parts.push(report.comment) }
  parts.push(
    if report.signature.is_empty() { "Best wishes" } else { "Best wishes,\n{report.signature}" }
  )
  parts
}

fn opening(report: Report) -> Text {
  if report.title.is_empty() {
    "We did a short quiz in class."
  } else {
    "We did a short quiz in class, “{report.title}”."
  }
}

fn score(name: Str, report: Report) -> Text {
  if report.score.tried == 0 {
    return "{name} didn't reach the questions, so there is no score this time."
  }

  marked = "{name} got {report.score.right} out of {report.score.tried}."
  match report.unreached {
    0 => marked
    1 => "{marked} One more question wasn't reached, and isn't counted."
    else => "{marked} Another {report.unreached} questions weren't reached, and aren't counted."
  }
}

fn about_mix_up(mix_up: MixUp) -> Text {
  noticed =
    "A mix-up showed in more than one question: “{mix_up.name}”. We will go over it in class."
  if mix_up.tip.is_empty() { noticed } else { "{noticed}\nTo try at home: {mix_up.tip}" }
}
