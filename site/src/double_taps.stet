// Notices the second half of a double tap, since not every browser counts taps as it does clicks.
import browser

const double_tap_ms = 500.0
const double_tap_pixels = 16.0

data Tap { x: F64, y: F64, time: F64 }

fn Tap.repeats(self, before: Tap) -> Bool {
  @time - before.time < double_tap_ms
    and max((@x - before.x).abs(), (@y - before.y).abs()) < double_tap_pixels
}

var last_tap: Tap? = none
pub var is_second_tap = false

pub fn count(press: PointerEvent) {
  before = @last_tap.take()
  if press.touch and browser.event_of(press.handle)?.as<MouseEvent>() is some(finger) {
    @last_tap = Tap { x: finger.page_x, y: finger.page_y, time: press.time_stamp }
  }

  @is_second_tap = before is some(first) and @last_tap is some(second) and second.repeats(first)
}
