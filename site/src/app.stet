import icons { Icon }
import site
import widgets/dialog
import widgets/shortcuts { Command }
import widgets/toasts
import widgets/tooltips
import ./answer_grid { grid_id }
import ./answers_screen { AnswersScreen }
import ./double_taps
import ./groups_screen { GroupsScreen }
import ./library
import ./notes_screen { NotesScreen }
import ./progress_screen { ProgressScreen }
import ./questions_screen { QuestionsScreen }
import ./quiz_bar { QuizBar }
import ./screens { Screen }
import ./staircase_screen { StaircaseScreen }
import ./store
import ./stray_presses

const config = site.Config { base: "./" }

// A deleted quiz is gone for good, so nothing on the page may delete one without asking.
claim before store.delete_quiz(_) { dialog.confirm returned true }
claim never uses library.Library.remove except [store.delete_quiz]

type Step = back | forward

const commands: List<Command<Step>> = [
  Command { id: :back, label: "Undo", keys: "mod+z" },
  Command { id: :forward, label: "Redo", keys: "mod+shift+z" },
  Command { id: :forward, label: "Redo", keys: "mod+y" },
]

fn step_through_history(step: Step) {
  match step {
    :back => store.undo_change()
    :forward => store.redo_change()
  }

  if screens.current is :answers { Window.focus(grid_id) }
}

view Page() {
  var listener = shortcuts.Listener()

  <div
    class="shell"
    on.keydown={if @listener.press(event, commands) is some(step) { step_through_history(step) }}
    on.pointerdown={double_taps.count(event)}
    on.mousedown={stray_presses.watch(event)}
  >
    <TopBar/>
    <main class="desk stack">
      <QuizBar/>
      <CurrentScreen key={store.opened.id}/>
    </main>
    <dialog.ConfirmDialog/>
    <toasts.ToastList/>
    <tooltips.Tooltips/>
  </div>
}

view CurrentScreen() {
  match screens.current {
    :answers => <AnswersScreen/>
    :questions => <QuestionsScreen/>
    :staircase => <StaircaseScreen/>
    :groups => <GroupsScreen/>
    :notes => <NotesScreen/>
    :progress => <ProgressScreen/>
  }
}

view TopBar() {
  <header>
    <span class="brand"><Icon name={icons.grid_3x3}/>"Answer Grid"</span>
    <nav>
      for screen in Screen.all {
        <a href={screens.address_of(screen)} aria-current={if screen == screens.current { "page" }}>
          <Icon name={screen.icon}/>
          {screen.title}
        </a>
      }
    </nav>
    <div class="row">
      <button
        class="ghost icon"
        aria-label="Undo"
        data-tip="Undo"
        disabled={not store.can_undo}
        on.click={step_through_history(:back)}
      >
        <Icon name={icons.undo_2}/>
      </button>
      <button
        class="ghost icon"
        aria-label="Redo"
        data-tip="Redo"
        disabled={not store.can_redo}
        on.click={step_through_history(:forward)}
      >
        <Icon name={icons.redo_2}/>
      </button>
    </div>
  </header>
}
