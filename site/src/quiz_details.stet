// What belongs to the whole quiz: its title, its choices, and the mistakes that its questions
// share.
import ./findings
import ./inputs { TextBox, TextLine }
import ./labels { questions_testing }
import ./mistake_rows
import ./misunderstandings { mistake_names }
import ./quiz { ChoiceCount }
import ./store
import ./words { choice_range, listed, question_label }

fn set_choice_count(count: ChoiceCount) { store.change(quiz => quiz.choice_count = count) }

pub view QuizDetails() {
  <section class="card stack finding">
    <h2>"This quiz"</h2>
    <label>"Quiz title" <TextLine field={:title}/></label>
    <label>
      "Choices in each question"
      <select value={store.quiz.choice_count} on.change={set_choice_count(value)}>
        for count in store.quiz.least_choice_count()..=5 {
          <option value={count}>{choice_range(count)}</option>
        }
      </select>
    </label>
  </section>
}

pub view MistakeList() {
  <section class="card stack finding">
    <h2>"Mistakes to look for"</h2>
    <p class="muted">
      "Note the same mistake on two or more questions. It's only named for a child who makes it more than once. Parents will read these words."
    </p>
    for mistake in mistake_names(store.quiz.questions) key mistake_rows.key_for(mistake) {
      <MistakeForm mistake={mistake}/>
    }
  </section>
}

view MistakeForm(mistake: Str) {
  live questions = questions_testing(store.quiz, mistake).map(question_label)

  <div class="mistake ink-{findings.ink_of(mistake)}">
    <TextLine field={:name_of(mistake)} aria-label="Rename {mistake}" data-mistake={mistake}/>
    <TextBox
      field={:tip(mistake)}
      aria-label="Tip for {mistake}"
      data-mistake={mistake}
      placeholder="Something to try at home"
    />
    match @questions[..] {
      [] => <small class="warning">"It isn't on any wrong choice that's scored."</small>
      [only] => <small class="warning">"It's only in {only}, so it can't be named yet."</small>
      else => <small class="muted">"In {listed(@questions)}"</small>
    }
  </div>
}
