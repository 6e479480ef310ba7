import icons { Icon }
import ./question_card { QuestionCard }
import ./quiz_details { MistakeList, QuizDetails }
import ./store

pub view QuestionsScreen() {
  live count = store.quiz.questions.size

  <div class="with-side">
    <section class="stack" aria-label="Questions">
      for at in 0..@count {
        <QuestionCard class="card" at={at} can_remove={@count > 1}/>
      }
      <div>
        <button on.click={store.change(quiz => quiz.add_question())}>
          <Icon name={icons.plus}/>
          "Add a question"
        </button>
      </div>
    </section>
    <div class="stack">
      <QuizDetails/>
      <MistakeList/>
    </div>
  </div>
}
