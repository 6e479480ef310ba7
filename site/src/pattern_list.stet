// The misunderstandings and the surprising misses, in words, beside the grid that shows them.
import ./findings
import ./misunderstandings { Pattern, mistake_names }
import ./store
import ./words { listed, question_label }

// `spotlight` is the misunderstanding that's picked out in the grid.
pub view PatternList(edit spotlight: Text?) {
  <section class="card stack finding">
    <h2>"Misunderstandings"</h2>
    for pattern in findings.shared key pattern.name {
      is_lit = @spotlight == pattern.name
      <PatternButton
        pattern={pattern}
        aria-pressed={is_lit}
        on.click={@spotlight = if is_lit { none } else { pattern.name }}
      />
    }
    <p class="muted">
      if not findings.shared.is_empty() {
        "Each of these children showed it in more than one question. Pick one to see where."
      } else if mistake_names(store.quiz.questions).is_empty() {
        "Under Questions, note the mistake that each wrong choice suggests, and they'll show here."
      } else {
        "No child has shown the same mistake in more than one question."
      }
    </p>
  </section>
}

view PatternButton(pattern: Pattern, ...button) {
  live names = pattern.children.map(child => store.quiz.children[child].name)
  live questions = pattern.questions.map(question_label)

  <button ... class="plain pattern ink-{findings.ink_of(pattern.name)}">
    <span class="count">{pattern.children.size}</span>
    <span>
      <strong>{pattern.name}</strong>
      <small>"{listed(@names)} · {@questions.join(", ")}"</small>
    </span>
  </button>
}

pub view SurpriseList() {
  live children = findings.stairs.children.filter(child => not missed_by(child).is_empty())

  <section class="card stack finding">
    <h2>"Surprising misses"</h2>
    if @children.is_empty() {
      <p class="muted">"Nobody missed a question that lower scorers found easy."</p>
    } else {
      <ul class="surprises">
        for child in @children {
          <li>"{store.quiz.children[child].name} " <b>{missed_by(child).join(", ")}</b></li>
        }
      </ul>
      <p class="muted">
        "At least two thirds of the lower scorers got these right. Look at the paper again, or ask the child."
      </p>
    }
  </section>
}

fn missed_by(child: Int) -> List<Text> {
  findings.surprising
    .filter(found => found.child == child)
    .map(found => question_label(found.question))
}
