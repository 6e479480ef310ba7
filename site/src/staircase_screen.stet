import widgets/dialog
import ./doubt_list { DoubtList }
import ./drafts
import ./findings
import ./mark_cell { Legend }
import ./pattern_list { PatternList, SurpriseList }
import ./question_card { QuestionCard }
import ./screens
import ./staircase_grid { StaircaseGrid }
import ./store

pub view StaircaseScreen() {
  var picked: Text? = none

  // A new key can make the misunderstanding that was picked go away.
  live spotlight = findings.shared.first_where(pattern => @picked == pattern.name)?.name

  if findings.stairs.child_scores.all(score => score.tried == 0) {
    <p class="card empty">
      <span>
        "The grid sorts itself once there's something to score. "
        <a href={screens.address_of(:answers)}>"Type the key and some answers"</a>
      </span>
    </p>
  }
  <div class="with-side">
    <GridCard spotlight={@spotlight}/>
    <div class="stack">
      <DoubtList/>
      <PatternList spotlight={edit @picked}/>
      <SurpriseList/>
    </div>
  </div>
}

view GridCard(spotlight: Text?) {
  var is_sorted = true
  var open_question: Size? = none

  <section class="card stack" aria-label="Staircase">
    <div class="row">
      <p class="muted">
        if @is_sorted {
          "The strongest pupils are at the top, and the easiest questions on the left."
        } else {
          "The answers are as you typed them."
        }
      </p>
      <div class="segmented end no-print" role="group" aria-label="Order">
        <button aria-pressed={@is_sorted} on.click={@is_sorted = true}>"Sorted"</button>
        <button aria-pressed={not @is_sorted} on.click={@is_sorted = false}>"As typed"</button>
      </div>
    </div>
    <StaircaseGrid is_sorted={@is_sorted} spotlight={spotlight} on.open={@open_question = value}/>
    <Legend/>
  </section>
  if @open_question is some(at) and at < store.quiz.questions.size {
    <QuestionDialog at={at} on.close={@open_question = none}/>
  }
}

view QuestionDialog(at: Size, on.close) {
  // Escape takes a field away without its losing the focus.
  fn close() {
    drafts.save()
    on.close()
  }

  <dialog.Dialog class="question-dialog" aria-label="Question" on.close={close()}>
    <QuestionCard at={at} can_remove={false}/>
    <footer>
      <button class="primary" autofocus on.click={close()}>"Done"</button>
    </footer>
  </dialog.Dialog>
}
