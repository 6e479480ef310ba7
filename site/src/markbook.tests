import test_tabs { BrowserTab, css }
import ./helpers { open_with }
import ./written { quiz_of, tag_skill }

with test_tabs

fn open_markbook() -> BrowserTab {
  var quiz = quiz_of("AAAAA", ["Ada ABB--", "Ben AAAAB", "Cy ....."])
  tag_skill(edit quiz, "Adding", [0, 1])
  tag_skill(edit quiz, "Halving", [2, 3, 4])
  open_with(quiz, "/?show=groups")
}

test "each skill is scored out of the questions that the child reached" {
  tab = open_markbook()
  expect tab.texts(css(".markbook thead th"))
    == ["Child", "Score", "Not reached", "Adding", "Halving"]
  expect tab.texts(css(".markbook tbody tr > *")).chunks(5).map(row => row.join("|"))
    == ["Ada|1/3 · 33%|2|1/2|0/1", "Ben|4/5 · 80%||2/2|2/3", "Cy||||"]
  expect tab.attribute(css(".skill-bar", text: "2/3"), "style")?.contains("67%") == true
}

test "the marks can be downloaded" {
  tab = open_markbook()
  tab.click("Download for a spreadsheet")
  expect tab.downloads()[0].text().replace(`"`, "").replace("\u{feff}", "").lines() == [
    "Child,Right,Out of,Not reached,Adding: right,Adding: out of,Halving: right,Halving: out of",
    "Ada,1,3,2,1,2,0,1",
    "Ben,4,5,0,2,2,2,3",
    "Cy,0,0,0,0,0,0,0",
  ]
}
