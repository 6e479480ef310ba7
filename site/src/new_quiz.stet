// The form that starts a quiz.
import unicode
import widgets/dialog
import ./namesakes { repeated }
import ./quiz { ChoiceCount, Quiz }
import ./quiz_form { FormButtons, QuestionCount, QuestionCountField, go_to_answers }
import ./spelling { tidied }
import ./store
import ./words { choice_range, listed }

const refusal_id = "same-names"

// A list of one line is split at its commas. In a longer one, a comma may be part of a name.
fn names_in(text: Str) -> List<Text> {
  lines = text.lines().filter(line => not line.is_blank())
  parts = if lines is [only] { only.split(',').list() } else { lines }
  parts.map(part => tidied(part)).filter(name => not name.is_empty())
}

expect names_in(" Ada \r\n\nPark,\tLeo\n") == ["Ada", "Park, Leo"]
expect names_in("Ada, Ben,,Cy\n") == ["Ada", "Ben", "Cy"]

// It's most likely the same class as last time.
fn last_class() -> Text {
  if store.opened.is_example {
    ""
  } else {
    store.quiz.children.map(child => "{child.name}\n").join("")
  }
}

pub view NewQuizDialog(on.close) {
  var title = ""
  var class_list = last_class()
  var question_count: QuestionCount? = 10
  var choice_count: ChoiceCount = 4
  var was_refused = false
  live names = names_in(@class_list)
  live shared = repeated(@names)

  fn start() {
    @was_refused = not @shared.is_empty()
    if @was_refused { return Window.scroll_into_view(refusal_id) }

    var quiz = Quiz(unicode.trim(@title), @names, @question_count else return)
    quiz.choice_count = @choice_count
    if not store.opened.is_example { quiz.signature = store.quiz.signature }
    store.add(quiz)
    on.close()
    go_to_answers()
  }

  <dialog.AlertDialog aria-label="New quiz" on.close={on.close()}>
    <h2>"New quiz"</h2>
    <form on.submit={start()}>
      <label>
        "Title" <input autofocus placeholder="Place value, week 3" value={edit @title}/>
      </label>
      <div class="pair">
        <QuestionCountField count={edit @question_count}/>
        <label>
          "Choices"
          <select value={@choice_count} on.change={@choice_count = value}>
            for count in 2..=5 { <option value={count}>{choice_range(count)}</option> }
          </select>
        </label>
      </div>
      <label>
        "Children"
        <textarea
          class="class-list"
          placeholder="Paste your class list, one name to a line"
          value={edit @class_list}
        ></textarea>
        <small>
          "{@names.size.with_noun("name", "names")}. You can add more as you type. They're kept only in this browser."
        </small>
      </label>
      if @was_refused and not @shared.is_empty() {
        <p id={refusal_id} class="alert danger" role="alert">
          "The list has {listed(@shared)} more than once. Add an initial to tell the children apart."
        </p>
      }
      <FormButtons on.cancel={on.close()}/>
    </form>
  </dialog.AlertDialog>
}
