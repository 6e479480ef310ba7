import test_tabs { BrowserTab, css, open_tab }
import ./example { example_quiz }
import ./helpers { open_with, saved_quiz }
import ./written { quiz_of }

with test_tabs

fn top_score(tab: BrowserTab) -> Text { tab.texts(css(".marks tbody .score"))[0] }

test "correcting the key rescores everyone, and changes no typed answer" {
  tab = open_tab("/")
  expect tab.texts(css(".doubt p")) == [
    "The key says B, but 8 of the 9 stronger pupils chose C. Of the other 13, 4 matched the key.",
  ]
  expect top_score(tab) == "13/14"
  tab.click("Change key to C")
  expect top_score(tab) == "14/14" and tab.count(css(".doubt")) == 0
  expect saved_quiz(tab).children == example_quiz().children
  tab.reload()
  expect top_score(tab) == "14/14"
}

test "a key that's right can be kept, and scores stay as they were" {
  tab = open_tab("/")
  tab.click("Key is right")
  expect top_score(tab) == "13/14" and tab.count(css(".doubt")) == 0
}

test "a question can be left out, and that can be undone and redone" {
  tab = open_tab("/")
  expect tab.is_disabled("Undo")
  tab.click("Leave out")
  expect top_score(tab) == "13/13"
  tab.click("Undo")
  expect saved_quiz(tab) == example_quiz() and tab.is_disabled("Undo")
  tab.click("Redo")
  expect top_score(tab) == "13/13"
}

test "no new key is offered when the stronger pupils disagree" {
  tab = open_with(quiz_of("AAAA", ["A AAAB", "B AAAC", "C AAAA", "D ABBA", "E BABB", "F BBA-"]))
  expect tab.texts(css(".doubt p")) == [
    "The key says A, but 2 of the 3 stronger pupils missed it, in different ways. Of the other 2, 1 matched the key.",
  ]
  expect tab.texts(css(".doubt button")) == ["Key is right", "Leave out"]
}

test "a double click answers one doubt, and not the one that takes its place" {
  papers: List<Str> = ["A AAABB", "B AAABB", "C AAABB", "D BBBCC", "E BBBCC", "F BBBCC"]
  tab = open_with(quiz_of("AAAAA", papers))
  tab.resize(1360, 900)
  tab.double_click(css("[aria-label='Doubt about Q4'] .primary"))
  expect saved_quiz(tab) == quiz_of("AAABA", papers)
}

test "a key that's kept puts away only its own doubt, and only until it changes" {
  papers: List<Str> = ["A AAABB", "B AAABB", "C AAABB", "D BBBCC", "E BBBCC", "F BBBCC"]
  tab = open_with(quiz_of("AAAAA", papers))
  expect tab.texts(css(".doubt h3")) == ["Q4", "Q5"]
  tab.click(css("[aria-label='Doubt about Q5'] button", text: "Key is right"))
  expect tab.texts(css(".doubt h3")) == ["Q4"]
  tab.click("Open Q5")
  tab.click("Q5 D is right")
  tab.click("Done")
  expect tab.texts(css(".doubt h3")) == ["Q4", "Q5"]
}

test "children who stopped early don't hide a faulty key" {
  papers: List<Str> = [
    "Ada AAA-----", "Ben AAA-----", "Cy AAA-----", "Dev AAAAAABC", "Eva AAAAABAC", "Finn AAAABAAC",
    "Gus AABBAAAC", "Hana ABABABAC", "Ivy BBBAABAC",
  ]
  tab = open_with(quiz_of("AAAAAAAA", papers))
  expect tab.texts(css(".doubt h3")) == ["Q8"]
  expect tab.texts(css(".doubt p")) == [
    "The key says A, but 3 of the 3 stronger pupils chose C. Of the other 3, 0 matched the key.",
  ]
  tab.click("Change key to C")
  expect tab.count(css(".doubt")) == 0
  expect tab.texts(test_tabs.in_row("Dev", css(".score"))) == ["7/8"]
}
