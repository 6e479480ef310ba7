// The questions that stronger pupils get wrong, and what the teacher can do about each.
import widgets/toasts
import ./doubts { Doubt }
import ./findings
import ./quiz { Choice }
import ./screens
import ./store
import ./words { key_in_words, listed, question_label }

pub view DoubtList() {
  <section class="card stack finding doubts" tabindex="-1">
    <h2>"Doubtful questions"</h2>
    for doubt in findings.open_doubts key doubt.question { <DoubtCard doubt={doubt}/> }
    if findings.open_doubts.is_empty() {
      <p class="muted">
        "None to check. In a class of six or more, a question is listed here if most of the stronger pupils get it wrong."
      </p>
    }
  </section>
}

view DoubtCard(doubt: Doubt) {
  live question = store.quiz.questions[doubt.question]

  <article class="doubt stack" aria-label="Doubt about {question_label(doubt.question)}">
    <h3>{question_label(doubt.question)} " " <span class="muted">{@question.wording}</span></h3>
    <p>
      "The key says {key_in_words(@question)}, but "
      if doubt.rival is some(rival) {
        "{rival.count} of the {doubt.stronger.tried} stronger pupils chose {rival.choice.letter}."
      } else {
        "{doubt.stronger.missed()} of the {doubt.stronger.tried} stronger pupils missed it, in different ways."
      }
      if doubt.others.tried > 0 {
        " Of the other {doubt.others.tried}, {doubt.others.right} matched the key."
      }
    </p>
    <div class="row">
      if doubt.rival is some(rival) {
        <button class="primary small" on.click={correct_key(doubt.question, rival.choice)}>
          "Change key to {rival.choice.letter}"
        </button>
      }
      <button class="small" on.click={keep_key(doubt.question)}>"Key is right"</button>
      <button class="small" on.click={leave_out(doubt.question)}>"Leave out"</button>
    </div>
  </article>
}

fn correct_key(question: Size, choice: Choice) {
  store.change(quiz => quiz.set_key(question, [choice]))
  toasts.show(
    "The key for {question_label(question)} is now {choice.letter}, and everyone has been rescored."
  )
}

fn keep_key(question: Size) {
  store.change(quiz => quiz.change_question(question, it => it.is_key_checked = true))
}

fn leave_out(question: Size) {
  store.change(quiz => quiz.change_question(question, it => it.is_left_out = true))
  toasts.show("{question_label(question)} no longer counts. Its answers are kept.")
}

// Groups and notes rest on the key, so their screens say when that's in doubt.
pub view DoubtWarning() {
  live labels = findings.open_doubts.map(doubt => question_label(doubt.question))

  if not @labels.is_empty() {
    <p class="alert warning no-print">
      <span>
        "The key for {listed(@labels)} may be wrong, which would change what's below. "
        <a href={screens.address_of(:staircase)}>"Check it in the staircase"</a>
      </span>
    </p>
  }
}
