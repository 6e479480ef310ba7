import test_tabs { css, open_tab }

with test_tabs

test "a first visit shows the example, sorted" {
  tab = open_tab("/")
  expect tab.texts(css("h1")) == ["Fractions, decimals and subtraction"]
  names = tab.texts(css(".marks tbody th"))
  expect names[..2] == ["Amara", "Mei"] and names[20..] == ["Finn", "Noah", "Quinn"]
  expect tab.texts(css(".marks tbody .score"))[20..] == ["3/12", "1/11", "–"]
  tab.click("As typed")
  expect tab.texts(css(".marks tbody th"))[..3] == ["Amara", "Ben", "Chloe"]
}
