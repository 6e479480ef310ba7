// The open quiz's title, with the ways to start another or go back to an earlier one.
import icons { Icon }
import ./new_quiz { NewQuizDialog }
import ./store
import ./words { title_of }

pub view QuizBar() {
  var is_starting = false

  <div class="row quiz-bar no-print">
    <hgroup>
      <h1>{title_of(store.quiz)}</h1>
      if store.opened.is_example {
        <p>"This is a made-up class to try things on. Start a new quiz when you're ready."</p>
      }
    </hgroup>
    <div class="row end">
      <button class.primary={store.opened.is_example} on.click={@is_starting = true}>
        <Icon name={icons.plus}/>
        "New quiz"
      </button>
    </div>
  </div>
  if @is_starting { <NewQuizDialog on.close={@is_starting = false}/> }
}
