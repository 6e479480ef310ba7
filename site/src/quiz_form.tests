import test_tabs { css }
import ./helpers { open_with, saved_library, saved_quiz }
import ./written { quiz_of }

with test_tabs

test "each form offers its own number of questions, and takes from 1 to 100" {
  tab = open_with(quiz_of("AAAA", ["Ada AAAA"]))
  (steps, offered) = each((["New quiz"][..], "10"), (["Follow up", "New questions"][..], "5"))
  for step in steps { tab.click(step) }
  expect tab.value("Number of questions") == offered
  tab.type("Number of questions", "101")
  tab.click("Start typing")
  expect saved_library(tab).quizzes.size == 2

  count = each(1, 100)
  tab.type("Number of questions", "{count}")
  tab.click("Start typing")
  expect saved_library(tab).quizzes.size == 3 and saved_quiz(tab).questions.size == count
  expect tab.count(css("dialog")) == 0 and tab.is_focused(css(".entry"))
}
