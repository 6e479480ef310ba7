// The open quiz's title, with the ways to start another or go back to an earlier one.
import icons { Icon }
import ./follow_up { FollowUpButton }
import ./new_quiz { NewQuizDialog }
import ./screens
import ./shelf { ShelfDialog }
import ./store
import ./words { title_of }

pub view QuizBar() {
  var is_starting = false
  var is_browsing = false

  // A printed note has the title only if it has passed the check for names.
  <div class="row quiz-bar" class.no-print={screens.current is :notes}>
    <hgroup>
      <h1>{title_of(store.quiz)}</h1>
      if store.opened.is_example {
        <p>
          "This class is made up. Type in your own pile of quizzes, and see who misunderstands what."
        </p>
      }
    </hgroup>
    <div class="row end no-print">
      <button on.click={@is_browsing = true}><Icon name={icons.folder_open}/>"My quizzes"</button>
      <FollowUpButton key={store.opened.id}><Icon name={icons.repeat}/>"Follow up"</FollowUpButton>
      <button class.primary={store.opened.is_example} on.click={@is_starting = true}>
        <Icon name={icons.plus}/>
        "New quiz"
      </button>
    </div>
  </div>
  if store.is_unreadable {
    <p class="alert danger" role="alert">
      "The quizzes that were saved in this browser couldn't be read. If you have a backup, open it under My quizzes."
    </p>
  }
  if @is_browsing { <ShelfDialog on.close={@is_browsing = false}/> }
  if @is_starting { <NewQuizDialog on.close={@is_starting = false}/> }
}
