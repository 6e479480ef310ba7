import test_tabs { css, open_tab }
import ./helpers { open_with }
import ./written { quiz_of, tag_mistake }

with test_tabs

test "the grid shows each child's own letters, in sorted order, under the stair line" {
  tab = open_with(quiz_of("ABCD", ["Ada CB?A", "Ben ABCD", "Cy -BC-", "Di ...."]))
  expect tab.texts(css(".marks .question")) == ["2", "3", "4", "1"]
  expect tab.texts(css(".marks .key td")) == ["B", "C", "D", "A", ""]
  expect tab.texts(css(".marks tbody th")) == ["Ben", "Cy", "Ada", "Di"]
  expect tab.texts(css(".marks .mark")).chunks(4).map(row => row.join(","))
    == ["B,C,D,A", "B,C,,–", "B,?,A,C", ",,,"]
  expect tab.texts(css(".marks tbody .score")) == ["4/4", "2/3", "1/4", "–"]
  expect tab.texts(css(".marks tfoot td")) == ["100%", "67%", "50%", "33%", ""]
  expect tab.count(css(".marks .right")) == 7 and tab.count(css(".marks .unreached")) == 1
  test_tabs.wait(2s)  // The cells slide to their places, and then the line is drawn.
  expect tab.attribute(css(".stair-line polyline"), "points") == "4,0 4,1 3,1 3,2 1,2 1,3"
  tab.click("As typed")
  expect tab.texts(css(".marks .question")) == ["1", "2", "3", "4"]
  expect tab.count(css(".stair-line")) == 0
}

test "the example's misunderstandings are listed, and one can be picked out" {
  tab = open_tab("/")
  expect tab.texts(css(".pattern .count")) == ["6", "4", "3", "2"]
  expect tab.texts(css(".pattern small")) == [
    "Chloe, Finn, Isla, Noah, Priya and Uma · Q5, Q8, Q12",
    "Ben, Finn, Keira and Rafael · Q4, Q7, Q11",
    "Finn, Jonah and Yusuf · Q3, Q10, Q14",
    "Hassan and Rafael · Q6, Q13",
  ]
  tab.click(css(".pattern.ink-4"))
  expect tab.texts(css(".marks .mark:not(.dimmed)")) == ["B", "A", "B", "A"]
  tab.click(css(".pattern.ink-4"))
  expect tab.count(css(".dimmed")) == 0
}

test "a single slip isn't named, even in its own cell" {
  var quiz = quiz_of("AA", ["Ada BB", "Ben BA"])
  tag_mistake(edit quiz, "Counts on", "BB")
  tab = open_with(quiz)
  expect tab.attribute(css(".marks tbody tr:first-child .miss"), "aria-label")
    == "Ben, Q1: B is wrong."
  expect tab.attribute(css(".marks tbody tr:last-child td:nth-child(2)"), "aria-label")
    == "Ada, Q2: B is wrong. Counts on."
}

test "a surprising miss is ringed and listed" {
  tab = open_with(quiz_of("AAAA", ["Ben ABBB", "Ada CAAA", "Cy ABBB", "Di BBBB"]))
  expect tab.texts(css(".marks .surprising")) == ["C"]
  expect tab.texts(css(".surprises li")) == ["Ada Q1"]
}

test "a doubtful question is flagged in the grid until it's settled" {
  tab = open_tab("/")
  expect tab.texts(css(".marks .doubtful")) == ["9"]
  tab.click("Key is right")
  expect tab.count(css(".marks .doubtful")) == 0
}

test "a question's number opens it, so that its key can be corrected beside the grid" {
  tab = open_tab("/")
  tab.click("Open Q9")
  expect tab.texts(css("dialog .chosen")) == ["2", "4", "14", "2"]
  tab.click("Q9 C is right")
  tab.click("Done")
  expect tab.texts(css(".marks .key td")).has("BC")
  expect tab.texts(css(".marks tbody .score"))[0] == "14/14"
}

test "with nothing to score, the page says where to start" {
  tab = open_with(quiz_of("..", []))
  tab.click("Type the key and some answers")
  expect tab.is_focused(css(".entry"))
}
