import test_tabs { css, open_tab }
import ./helpers { open_follow_up, open_with }
import ./written { quiz_of, tag_mistake, tag_skill }

with test_tabs

test "a first visit shows the example, sorted" {
  tab = open_tab("/")
  expect tab.texts(css("h1")) == ["Fractions, decimals and subtraction"]
  names = tab.texts(css(".marks tbody th"))
  expect names[..2] == ["Amara", "Mei"] and names[20..] == ["Finn", "Noah", "Quinn"]
  expect tab.texts(css(".marks tbody .score"))[20..] == ["3/12", "1/11", "–"]
  tab.click("As typed")
  expect tab.texts(css(".marks tbody th"))[..3] == ["Amara", "Ben", "Chloe"]
}

test "every screen fits a phone" {
  tab = open_tab("/?show={each(Screen.all).name}")
  tab.resize(360, 740)
  expect not tab.overflows_horizontally(css("html"))
}

test "the top bar fits a tablet" {
  tab = open_tab("/")
  tab.resize(each(768, 769, 780, 895, 896), 740)
  expect not tab.overflows_horizontally(css("html"))
  expect not tab.overflows_horizontally(css(".shell > header"))
}

test "no run of clicks and keys makes the page panic" {
  set_time_limit(120s)
  var quiz = quiz_of("AAB", ["Ada BB-", "Ben A.?", "Cy ..."])
  tag_mistake(edit quiz, "Counts on", "BB.")
  tag_skill(edit quiz, "Adding", [0, 2])
  tab = open_with(quiz, "/?show={each(Screen.all).name}")
  tab.run_random_steps(40)
}

test "no run of clicks and keys in a follow-up makes the page panic" {
  set_time_limit(120s)
  tab = open_follow_up()
  tab.click(each("Answers", "Notes", "Progress"))
  tab.run_random_steps(40)
}
