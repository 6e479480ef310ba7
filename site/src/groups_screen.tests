import test_tabs { BrowserTab, css, open_tab }
import ./helpers { open_with }
import ./written { quiz_of }

with test_tabs

fn members(tab: BrowserTab, number: Int) -> Text {
  tab.texts(css("[aria-label='Group {number}'] .members b")).join(" ")
}

test "the example's groups are listed, with what each child got wrong" {
  tab = open_tab("/")
  tab.click("Change key to C")
  tab.click("Groups")
  expect tab.texts(css(".group h3")) == [
    "Thinks a longer decimal is larger",
    "Thinks a longer decimal is larger",
    "Takes the smaller digit from the larger",
    "Adds the tops and the bottoms",
    "Thinks a bigger denominator means more",
    "More practice: Subtraction",
    "More practice: Fractions",
  ]
  expect List.filled_by(7, at => members(tab, at + 1)) == [
    "Chloe Finn Isla",
    "Noah Priya Uma",
    "Ben Finn Keira Rafael",
    "Finn Jonah Yusuf",
    "Hassan Rafael",
    "Noah Tom Zara",
    "Finn Keira Noah Yusuf Zara",
  ]
  expect tab.texts(css("[aria-label='Group 3'] .members li > small"))
    == ["Q4 Q7 Q11", "Q4 Q7 Q11", "Q4 Q7", "Q4 Q7 Q11"]
  expect tab.texts(css("[aria-label='Group 6'] .members li > small"))
    == ["Q4 Q7 Q11", "Q4 Q7 Q11", "Q4 Q7"]
  expect tab.texts(css("[aria-label='Group 5'] .members span")) == ["Hassan", "Rafael also in 3"]
  expect tab.texts(css("[aria-label='Group 6'] .go-over li"))
    == ["Q4 52 − 38", "Q7 403 − 156", "Q11 731 − 265"]
  expect tab.texts(css(".ungrouped")) == [
    "Not in a group: Amara, Dev, Elif, Grace, Luca, Mei, Olivia and Sofia. No answers to go on: Quinn.",
  ]
}

test "the teacher chooses how small a group is" {
  tab = open_tab("/?show=groups")
  tab.type("Largest group", "Up to 6 in a group")
  expect members(tab, 1) == "Chloe Finn Isla Noah Priya Uma"
  tab.type("Largest group", "Up to 2 in a group")
  expect members(tab, 1) == "Chloe Finn"
}

test "the groups come with a warning while a key is in doubt" {
  tab = open_tab("/?show=groups")
  expect tab.has_text(css(".alert"), "Q9")
  tab.click("Check it in the staircase")
  tab.click("Key is right")
  tab.back()
  expect tab.count(css(".alert")) == 0 and tab.count(css(".group")) > 0
}

test "with nothing tagged, the page says how to get groups" {
  tab = open_with(quiz_of("AA", ["Ada BB"]), "/?show=groups")
  expect tab.has_text(css(".empty"), "Tag both under Questions.")
}
