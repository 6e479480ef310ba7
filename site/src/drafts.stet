// What's being typed in a field. It's a draft until the field is left, so that half a name is never
// offered or counted. It's kept here so that it outlasts the field, which Back removes.
import ./mistake_rows
import ./presses
import ./store
import ./text_field { TextField }

data Draft { field: TextField, text: Text, reshuffles: Int }

var last_typed: Draft? = none

// A field is known by its position, so a draft is dropped once that may be another child's.
live draft = if @last_typed?.reshuffles == store.reshuffles { @last_typed } else { none }

pub fn typed_in(field: TextField) -> Text? {
  if @draft is some(draft) and draft.field == field { draft.text } else { none }
}

pub fn shown_in(field: TextField) -> Text { typed_in(field) else field.text_in(store.quiz) }

pub fn set(field: TextField, text: Str) {
  if typed_in(field) is none and @draft is not none { save() }
  @last_typed = Draft { field, text, reshuffles: store.reshuffles }
}

// This takes in other tabs' work first, even if there's no draft.
pub fn save() {
  store.catch_up()
  Draft { field, text, .. } = copy (@draft else return)
  @last_typed = none

  first = store.first
  if field.renaming(store.quiz, text, first) is some((before, after)) {
    mistake_rows.follow_renaming(before, after)
  }

  store.change(quiz => field.write(edit quiz, text, first))
}

// Saving can move things on the page, so it waits until she has got where she's going.
pub action save_on_leaving() {
  skip if running

  if presses.is_down {
    // The press would otherwise miss its control. The click comes after the release, and finds the
    // text saved.
    await until not presses.is_down
  } else if @draft is some(draft) and draft.field.can_merge_mistakes() {
    await mistake_rows.wait_for_focus()
  }

  save()
}

// A field doesn't hear that the page is being left. On coming back, this catches up with other
// tabs.
task follow_comings_and_goings {
  loop {
    await Window.wait_for(["blur", "focus", "pagehide", "pageshow", "popstate", "visibilitychange"])
    save()
  }
}
