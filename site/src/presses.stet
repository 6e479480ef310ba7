// A press can change the page, so that what's under the pointer is no longer what was aimed at.
import browser

pub var is_down = false

// A tap sends the mouse's events too. A press that opens a menu or starts a drag has no release.
task follow_presses {
  loop {
    await Window.wait_for(["mousedown"])
    @is_down = true
    await Window.wait_for(["pointerup", "mouseup", "contextmenu", "dragend", "keydown"])
    @is_down = false
  }
}

const double_tap_ms = 500.0
const double_tap_pixels = 16.0

data Tap { x: F64, y: F64, time: F64 }

fn Tap.repeats(self, before: Tap) -> Bool {
  @time - before.time < double_tap_ms
    and max((@x - before.x).abs(), (@y - before.y).abs()) < double_tap_pixels
}

var last_tap: Tap? = none
var is_second_tap = false

// Not every browser counts taps as it does clicks.
pub fn count_taps(press: PointerEvent) {
  before = @last_tap.take()
  if press.touch and browser.event_of(press.handle)?.as<MouseEvent>() is some(finger) {
    @last_tap = Tap { x: finger.page_x, y: finger.page_y, time: press.time_stamp }
  }

  @is_second_tap = before is some(first) and @last_tap is some(second) and second.repeats(first)
}

var aimed_at: EventTarget? = none
var is_stray = false

// A double click or tap strays if its second half lands on something that the first has put there.
// Stet drops the click of one that does, but it would still take the focus.
pub fn watch_for_stray(press: PointerEvent) {
  target = browser.event_of(press.handle)?.target
  if press.click_count <= 1 and not @is_second_tap { @aimed_at = target }
  @is_stray = target != @aimed_at
  if not @is_stray { return }

  press.prevent_default()

  // A triple click was meant to select the text of the field that has moved.
  if press.click_count == 3 and @aimed_at?.as<HTMLInputElement>() is some(field) { field.select() }
}

// Stet lets it through if the first half's own control went before it could be clicked. A click
// that a key makes has no count.
pub fn has_strayed(click: PointerEvent) -> Bool { click.click_count > 0 and @is_stray }
