import icons { Icon }
import ./answer_grid { AnswerGrid, grid_id }
import ./register { ChildEditor, ChildFinder }
import ./store
import ./typing { Stroke }

pub view AnswersScreen() {
  <div class="with-side typing">
    <section class="card" aria-label="Papers"><AnswerGrid/></section>
    <div class="stack side">
      <section class="card stack" aria-label="Now typing">
        <div class="now">
          <Position/>
          if store.cursor.cell.line > 0 {
            <ChildEditor child={store.cursor.cell.line - 1} key={store.cursor.cell.line}/>
          }
        </div>
        <Keypad/>
        <ChildFinder/>
      </section>
      <PapersTyped/>
      <KeyHelp/>
    </div>
  </div>
}

view Position() {
  live cell = store.cursor.cell
  live wording = store.quiz.questions.get(@cell.column)?.wording else ""
  live heading = if store.cursor.arrival is :nowhere {
    "Which paper?"
  } else {
    store.quiz.children.get(@cell.line - 1)?.name else "The key"
  }

  <hgroup class="position">
    <h2>{@heading}</h2>
    match store.cursor.arrival {
      :nowhere => <p role="status">"Pick a cell or a child to type."</p>
      :stopped => <p role="status" class="success">
        "End of the line. Pick a cell or a child to go on."
      </p>
      else => <p><b>"Question {@cell.column + 1}"</b> " {@wording}"</p>
    }
  </hgroup>
}

// The same keys as buttons, for a tablet.
view Keypad() {
  fn tap(stroke: Stroke) {
    store.press(stroke)
    Window.focus(grid_id)
  }

  <div class="keypad" role="group" aria-label="Keypad">
    <div class="letters">
      for choice in store.quiz.choices() {
        <button on.click={tap(:answer(:chose(choice)))}>{choice.letter}</button>
      }
    </div>
    <div>
      <button on.click={tap(:answer(:blank))}>"Blank"</button>
      <button on.click={tap(:answer(:unclear))}>"Unclear"</button>
      <button on.click={tap(:end_paper)}>"Rest blank"</button>
      <button aria-label="Backspace" on.click={tap(:backspace)}><Icon name={icons.delete}/></button>
    </div>
  </div>
}

view PapersTyped() {
  live total = store.quiz.children.size
  live finished = store.quiz.children.count(child => not child.answers.has(:untyped))

  <label class="card progress">
    "{@finished} of {@total.with_noun("paper", "papers")} typed"
    <progress value={@finished} max={max(@total, 1)}></progress>
  </label>
}

view KeyHelp() {
  live count = store.quiz.choice_count
  live last = store.quiz.choices()[@count - 1]

  <dl class="card keys wide-only">
    <dt><kbd>"A"</kbd> "–" <kbd>{@last.letter}</kbd></dt>
    <dd>"The child's answer, or use 1–{@count}"</dd>
    <dt><kbd>"Space"</kbd></dt>
    <dd>"Left blank"</dd>
    <dt><kbd>"X"</kbd></dt>
    <dd>"Two answers, or can't be read"</dd>
    <dt><kbd>"Enter"</kbd></dt>
    <dd>"The rest of this paper is blank"</dd>
    <dt><kbd>"↓"</kbd></dt>
    <dd>"Pass over a child who was away"</dd>
    <dt><kbd>"/"</kbd></dt>
    <dd>"Find the next paper's child by name"</dd>
  </dl>
}
