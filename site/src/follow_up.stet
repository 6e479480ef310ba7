// The form that starts a follow-up of the open quiz.
import unicode
import widgets/dialog
import ./groups { children_in_groups }
import ./lists { positions }
import ./namesakes { repeated }
import ./quiz { Question }
import ./quiz_form { FormButtons, QuestionCount, QuestionCountField, go_to_answers }
import ./store
import ./words { listed, title_of }

type Asked = same | fresh
type Sitters = everybody | grouped

pub view FollowUpButton(children: view(), ...button) {
  var is_starting = false

  <button ... on.click={@is_starting = true}>children()</button>
  if @is_starting {
    <div class="apart"><FollowUpDialog on.close={@is_starting = false}/></div>
  }
}

view FollowUpDialog(on.close) {
  var title = ""
  var asked = Asked.same
  var question_count: QuestionCount? = 5
  var sitters = Sitters.everybody
  live grouped = children_in_groups(store.quiz)
  live rows = if @sitters is :grouped { @grouped } else { positions(store.quiz.children.size) }

  // Only a quiz that was saved before names had to differ can have any.
  live shared = repeated(@rows.map(row => store.quiz.children[row].name))

  fn start() {
    if not @shared.is_empty() { return }

    questions = match @asked {
      :same => store.quiz.questions
      :fresh => List.filled(@question_count else return, Question {})
    }

    if not store.follow_up(store.quiz.follow_up(unicode.trim(@title), questions, @rows)) { return }
    on.close()
    go_to_answers()
  }

  <dialog.AlertDialog aria-label="Follow up this quiz" on.close={on.close()}>
    <h2>"Follow up “{title_of(store.quiz)}”"</h2>
    <form on.submit={start()}>
      <label>
        "Title" <input autofocus placeholder="Place value, week 4" value={edit @title}/>
      </label>
      <fieldset>
        <legend>"Questions"</legend>
        <label>
          <input type="radio" name="asked" checked={@asked is :same} on.change={@asked = :same}/>
          "The same questions"
        </label>
        <label>
          <input type="radio" name="asked" checked={@asked is :fresh} on.change={@asked = :fresh}/>
          "New questions"
        </label>
      </fieldset>
      if @asked is :fresh {
        <QuestionCountField count={edit @question_count}/>
      }
      <fieldset>
        <legend>"Children"</legend>
        <label>
          <input
            type="radio"
            name="sitters"
            checked={@sitters is :everybody}
            on.change={@sitters = :everybody}
          />
          "Everybody"
        </label>
        <label>
          <input
            type="radio"
            name="sitters"
            checked={@sitters is :grouped}
            disabled={@grouped.is_empty()}
            on.change={@sitters = :grouped}
          />
          "Only the children in a group"
        </label>
        <small class="muted sitters">
          "{@rows.size.with_noun("child", "children")}. You can add more as you type."
        </small>
      </fieldset>
      if not @shared.is_empty() {
        <p class="alert danger" role="alert">
          "This quiz has {listed(@shared)} more than once. Add an initial under Answers first, to tell the children apart."
        </p>
      }
      <FormButtons can_start={@shared.is_empty()} on.cancel={on.close()}/>
    </form>
  </dialog.AlertDialog>
}
