import ./doubt_list { DoubtList }
import ./staircase_grid { StaircaseGrid }

pub view StaircaseScreen() {
  <div class="with-side">
    <GridCard/>
    <div class="stack"><DoubtList/></div>
  </div>
}

view GridCard() {
  var is_sorted = true

  <section class="card stack" aria-label="Staircase">
    <div class="row">
      <p class="muted">
        if @is_sorted {
          "The strongest pupils are at the top, and the easiest questions on the left."
        } else {
          "The answers are as you typed them."
        }
      </p>
      <div class="segmented end" role="group" aria-label="Order">
        <button aria-pressed={@is_sorted} on.click={@is_sorted = true}>"Sorted"</button>
        <button aria-pressed={not @is_sorted} on.click={@is_sorted = false}>"As typed"</button>
      </div>
    </div>
    <StaircaseGrid is_sorted={@is_sorted}/>
  </section>
}
