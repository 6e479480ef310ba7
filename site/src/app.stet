import icons { Icon }
import widgets/tooltips
import ./staircase_screen { StaircaseScreen }
import ./store

view Page() {
  <div class="shell">
    <header>
      <span class="brand"><Icon name={icons.grid_3x3}/>"Answer Grid"</span>
    </header>
    <main class="desk stack">
      <h1>{store.quiz.title}</h1>
      <StaircaseScreen/>
    </main>
    <tooltips.Tooltips/>
  </div>
}
