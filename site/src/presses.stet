// Whether a press is under way, during which nothing on the page should move.
pub var is_down = false

// A tap sends the mouse's events too. A press that opens a menu or starts a drag has no release.
task follow_presses {
  loop {
    await Window.wait_for(["mousedown"])
    @is_down = true
    await Window.wait_for(["pointerup", "mouseup", "contextmenu", "dragend", "keydown"])
    @is_down = false
  }
}
