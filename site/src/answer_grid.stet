// The grid that answers are typed into, in the order of the register.
import extra/data_table/cells { Cell, move_for }
import widgets/toasts
import ./store
import ./typing { Stroke, stroke_for }
import ./words { key_letters, sign_of }

pub const grid_id = "answer-grid"
pub const finder_id = "find-child"

fn id_of(cell: Cell) -> HtmlName { "cell-{cell.line}-{cell.column}" }

fn hear(event: KeyEvent) {
  if move_for(event.key, event.ctrl or event.meta, false) is some(move) and not event.alt {
    event.prevent_default()
    return store.press(:move(move))
  }

  if event.ctrl or event.meta or event.alt { return }
  if event.key == "/" {
    event.prevent_default()
    return Window.focus(finder_id)
  }

  stroke = stroke_for(event.key) else return warn_of_stray(event.key)
  event.prevent_default()

  // A key that's held a moment too long mustn't fill the paper.
  if event.repeat { return }
  if stroke is :answer(:chose(choice)) and not store.quiz.choices().has(choice) {
    return warn_of_stray(event.key)
  }

  if stroke is :answer(_) and store.cursor.arrival is :stopped {
    return toasts.show("That wasn't typed, since the line has ended. Pick where to go on.")
  }

  store.press(stroke)
  if store.cursor.arrival is :nowhere {
    toasts.show("That changed nothing. Pick a cell or a child first.")
  }
}

// The teacher is looking at the papers, so a slip of the finger would otherwise go unnoticed, and
// put every later answer under the wrong question.
fn warn_of_stray(key: Str) {
  if key.size == 1 and key[0] is 'a'..='z' | 'A'..='Z' | '0'..='9' {
    toasts.show("{key.upper_ascii()} isn't one of this quiz's choices, so the cursor hasn't moved.")
  }
}

pub view AnswerGrid() {
  task keep_cursor_in_view {
    restart on store.cursor.cell

    Window.scroll_into_view(id_of(store.cursor.cell))
  }

  <div class="scroller">
    <table
      id={grid_id}
      class="entry"
      role="grid"
      aria-label="Answers"
      aria-activedescendant={if store.cursor.shown_cell() is some(cell) { id_of(cell) }}
      tabindex="0"
      autofocus
      on.keydown={hear(event)}
    >
      <thead>
        <tr>
          <th scope="col" class="name">"Question"</th>
          for column in 0..store.quiz.questions.size {
            <th scope="col" class.current={store.cursor.shown_cell()?.column == column}>
              "{column + 1}"
            </th>
          }
        </tr>
        <Line class="key" line={0} name="Key" signs={store.quiz.questions.map(key_letters)}/>
      </thead>
      <tbody>
        for at, child in store.quiz.children key at {
          <Line
            line={at + 1}
            name={child.name}
            signs={child.answers.map(answer => "{sign_of(answer)}")}
          />
        }
      </tbody>
    </table>
  </div>
}

view Line(line: Size, name: Str, signs: [Text], ...tr) {
  live cursor_column = if store.cursor.shown_cell() is some(cell) and cell.line == line {
    some(cell.column)
  } else {
    none
  }

  <tr ... class.current={@cursor_column is not none}>
    <th scope="row" class="name">{name}</th>
    for column, sign in signs key column {
      cell = Cell { line, column }
      <td
        id={id_of(cell)}
        role="gridcell"
        aria-selected={@cursor_column == column}
        on.click={store.place_cursor(cell)}
      >
        {sign}
      </td>
    }
  </tr>
}
