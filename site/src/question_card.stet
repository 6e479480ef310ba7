// One question: its skill, its key, who chose what, and the mistake that each choice suggests.
import icons { Icon }
import widgets/menus
import widgets/toasts
import ./findings
import ./inputs { LabelField, TextLine }
import ./labels { known_mistakes, known_skills }
import ./quiz { Choice }
import ./store
import ./words { listed, question_label }

live skills = known_skills(store.quiz, store.first)
live mistakes = known_mistakes(store.quiz, store.first)

fn toggle_key(at: Size, choice: Choice) { store.change(quiz => quiz.toggle_key(at, choice)) }

fn toggle_left_out(at: Size) {
  store.change(quiz => quiz.change_question(at, it => it.is_left_out = not it.is_left_out))
}

fn remove(at: Size) {
  store.remove_question(at)
  toasts.show("{question_label(at)} and its answers have been removed. Undo brings them back.")
}

pub view QuestionCard(at: Size, can_remove: Bool, ...article) {
  live question = store.quiz.questions[at]
  live label = question_label(at)

  <article ... aria-label={@label}>
    <div class="top">
      <h3>{@label}</h3>
      <TextLine
        field={:wording(at)}
        aria-label="{@label} wording"
        placeholder="The question. Parents may read it."
      />
      <LabelField field={:skill(at)} label="{@label} skill" hint="Skill" known={@skills}/>
      <menus.Menu class="ghost icon" aria-label="More for {@label}">
        view label() { <Icon name={icons.ellipsis}/> }
        <menus.MenuItem on.click={toggle_left_out(at)}>
          if @question.is_left_out { "Count it again" } else { "Leave out of the scores" }
        </menus.MenuItem>
        if can_remove {
          <menus.MenuItem on.click={remove(at)}>"Remove the question"</menus.MenuItem>
        }
      </menus.Menu>
    </div>
    <Standing at={at}/>
    <div class="choices">
      for choice in store.quiz.choices() { <ChoiceRow at={at} choice={choice}/> }
    </div>
  </article>
}

view Standing(at: Size) {
  live question = store.quiz.questions[at]

  if @question.is_left_out {
    <p class="status">"Left out of the scores"</p>
  } else if @question.accepted.is_empty() {
    <p class="status warning">"Not scored until you tick the right answer"</p>
  } else if findings.open_doubts.any(doubt => doubt.question == at) {
    <p class="status warning">"Most of the stronger pupils missed this. Is the key right?"</p>
  }
}

view ChoiceRow(at: Size, choice: Choice) {
  live question = store.quiz.questions[at]
  live is_right = @question.accepted.has(choice)
  live mistake = @question.mistakes.get(choice) else ""
  live ink = if @is_right or @mistake.is_empty() { 0 } else { findings.ink_of(@mistake) }
  live choosers = store.quiz.children
    .filter(child => child.answers[at] == :chose(choice))
    .map(child => child.name)
  live label = "{question_label(at)} {choice.letter}"

  <div class="choice ink-{@ink}" class.right={@is_right}>
    <label>
      <input
        type="checkbox"
        aria-label="{@label} is right"
        checked={@is_right}
        on.change={toggle_key(at, choice)}
      />
      {choice.letter}
    </label>
    if @is_right {
      <span class="verdict">"Right answer"</span>
    } else {
      <LabelField
        field={:mistake(at, choice)}
        label="{@label} mistake"
        hint="Suggests which mistake?"
        known={@mistakes}
      />
    }
    <span class="chosen" data-tip={if not @choosers.is_empty() { listed(@choosers) }}>
      <Icon name={icons.user}/>
      {@choosers.size}
    </span>
  </div>
}
