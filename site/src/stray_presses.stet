// The first half of a double click or tap can change the page. The second half strays if it then
// lands on something else, which she never aimed at.
import browser
import ./double_taps

var aimed_at: EventTarget? = none
var is_stray = false

// Stet drops the click of a press that strays, but the press would still take the focus.
pub fn watch(press: PointerEvent) {
  target = browser.event_of(press.handle)?.target
  if press.click_count <= 1 and not double_taps.is_second_tap { @aimed_at = target }
  @is_stray = target != @aimed_at
  if not @is_stray { return }

  press.prevent_default()

  // A triple click was meant to select the text of the field that has moved.
  if press.click_count == 3 and @aimed_at?.as<HTMLInputElement>() is some(field) { field.select() }
}

// Stet misses one kind of stray click, so a button that could do harm asks this first. The first
// press may save a draft that takes its own button away, and then it never becomes a click. Stet
// lets the second through, to whichever button is there by then.
pub fn has_strayed(click: PointerEvent) -> Bool {
  // A click from the keyboard has no press, so `is_stray` would be about an earlier one.
  is_from_keyboard = click.click_count == 0
  @is_stray and not is_from_keyboard
}
