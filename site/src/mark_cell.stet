// One marked answer in the staircase, and the legend that explains how they look.
import ./findings
import ./marking { Mark }
import ./store
import ./words { question_label, sign_of }

table appearance(mark: Mark) -> Literal {
  :right                            => "right"
  :wrong(_) or :unclear or :skipped => "miss"
  :unreached                        => "unreached"
  :untyped or :unscored             => "idle"
}

fn describe(mark: Mark) -> Text {
  match mark {
    :right => "right"
    :wrong(choice) => "{choice.letter} is wrong"
    :unclear => "unclear"
    :skipped => "skipped"
    :unreached => "not reached"
    :untyped => "not typed"
    :unscored => "not scored"
  }
}

pub view MarkCell(child: Int, question: Int, spotlight: Text?, ...td) {
  live pupil = store.quiz.children[child]
  live mark = store.sheet.rows[child][question]
  live misunderstanding = findings.misunderstanding_at(child, question)
  live is_surprising = findings.is_surprising(child, question)
  live ink = if @misunderstanding is some(name) { findings.ink_of(name) } else { 0 }
  live description = "{@pupil.name}, {question_label(question)}: {describe(@mark)}."
    + (if @is_surprising { " A surprising miss." } else { "" })
    + (if @misunderstanding is some(name) { " {name}." } else { "" })

  <td
    ...
    class="mark {appearance(@mark)} ink-{@ink}"
    class.surprising={@is_surprising}
    class.dimmed={spotlight is not none and spotlight != @misunderstanding}
    aria-label={@description}
    data-tip={@description}
  >
    if @mark is not :unreached { <span>{sign_of(@pupil.answers[question])}</span> }
  </td>
}

pub view Legend() {
  <ul class="legend" aria-label="Legend">
    <li><i class="mark right">"A"</i>"Right"</li>
    <li><i class="mark miss">"B"</i>"Wrong"</li>
    <li><i class="mark miss">"–"</i>"Skipped"</li>
    <li><i class="mark miss ink-1">"C"</i>"Misunderstanding"</li>
    <li><i class="mark miss surprising"><span>"D"</span></i>"Surprising"</li>
    <li><i class="mark unreached"></i>"Not reached, so not counted"</li>
  </ul>
}
