// Copy, when it's pressed while a box is being typed in.
import test_tabs { BrowserTab, open_tab }
import ./helpers { let_toasts_go, note_of, open_with, press_and_release, saved_quiz }
import ./written { quiz_of }

with test_tabs

// Opens the made-up class's notes, with Ben's on the clipboard.
fn open_after_copying_ben(width: Int) -> BrowserTab {
  tab = open_tab("/?show=notes")
  tab.resize(width, 800)
  tab.click("Copy the note for Ben")
  let_toasts_go()
  tab
}

fn expect_copied(tab: BrowserTab, name: Str) {
  expect tab.is_visible("Copied the note for {name}.")
  copied = tab.copied() else ""
  expect copied.starts_with("Dear family of {name},")
  expect [copied.words().list().join(" ")] == tab.texts(note_of(name))
}

test "one click or tap on Copy saves the line that's being typed, and copies that note" {
  set_time_limit(120s)
  (width, name) = each((1280, "Elif"), (390, "Chloe"))
  line = each("A lovely week.", "Tom helped.")
  tab = open_after_copying_ben(width)
  tab.type("Your own line for Ben", line)
  button = "Copy the note for {name}"
  if width == 390 { tab.tap(button) } else { press_and_release(tab, button) }
  expect_copied(tab, name)
  expect saved_quiz(tab).children[1].comment == line
  expect tab.has_text(note_of("Ben"), line) == (line == "A lovely week.")
}

test "Copy straight after emptying the signature copies the note without it" {
  tab = open_after_copying_ben(1280)
  tab.type("Signed by", "")
  press_and_release(tab, "Copy the note for Elif")
  expect_copied(tab, "Elif")
  expect (tab.copied() else "").ends_with("\n\nBest wishes")
}

type Press = mouse | finger | no_pointer

test "whichever box she's in and however she presses Copy, it copies its own note as it then reads" {
  set_time_limit(120s)
  names: List<Str> = ["Ada", "Ben", "Cy"]
  tab = open_with(quiz_of("A", ["Ada A", "Ben B", "Cy A"]), "/?show=notes")
  tab.resize(390, 2000)
  press = each(Press.all)
  for box in names.map(name => "Your own line for {name}") + ["Signed by"] {
    for at, name in names {
      // The notes grow, shrink, and hold a phrase back, in turn.
      text = ["A lovely week.", "", "Ben and Cy helped."][at]
      tab.type(box, text)
      button = "Copy the note for {name}"
      match press {
        :mouse => press_and_release(tab, button)
        :finger => tab.tap(button)
        :no_pointer => tab.fire_event(button, "click")
      }

      tab.focus("Whose note")
      expect_copied(tab, name)
      expect tab.value(box) == text
      let_toasts_go()
    }
  }
}
