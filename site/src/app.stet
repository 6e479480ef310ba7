import icons { Icon }
import widgets/toasts
import widgets/tooltips
import ./staircase_screen { StaircaseScreen }
import ./store

view Page() {
  <div class="shell">
    <header>
      <span class="brand"><Icon name={icons.grid_3x3}/>"Answer Grid"</span>
      <div class="row">
        <button
          class="ghost icon"
          aria-label="Undo"
          data-tip="Undo"
          disabled={not store.can_undo}
          on.click={store.undo_change()}
        >
          <Icon name={icons.undo_2}/>
        </button>
        <button
          class="ghost icon"
          aria-label="Redo"
          data-tip="Redo"
          disabled={not store.can_redo}
          on.click={store.redo_change()}
        >
          <Icon name={icons.redo_2}/>
        </button>
      </div>
    </header>
    <main class="desk stack">
      <h1>{store.quiz.title}</h1>
      <StaircaseScreen/>
    </main>
    <toasts.ToastList/>
    <tooltips.Tooltips/>
  </div>
}
