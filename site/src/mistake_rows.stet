// Keeps her in her own row under "Mistakes to look for" when a mistake is renamed.
import ./row_keys { RowKeys }

var keys = RowKeys()

pub fn key_for(mistake: Text) -> Text { @keys.for_mistake(mistake) }

// A renamed mistake keeps its row. Of two that are merged, the row that she's in is the one to
// stay.
pub fn follow_renaming(before: Text, after: Text) {
  if not is_focus_in(after) { @keys.pass_on(before, after) }
}

// Both of a row's boxes have this attribute.
fn is_focus_in(mistake: Text) -> Bool {
  Window.find("[data-mistake]", "data-mistake").has((mistake, true))
}

// With Tab, a box hears that it's left before the next has the focus, which is too soon to tell
// which row she's in. With Enter the focus doesn't move at all, so the timer ends the wait as soon
// as the browser has finished with that key.
pub fn wait_for_focus() {
  await race(() => await Window.wait_for(["focusin"]), () => await sleep(0ms))
}
