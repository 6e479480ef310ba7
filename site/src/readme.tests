// Follows the worked example in README.md. Each thing that's typed or seen has to be shown there.
import test_tabs { css, open_tab }
import ./helpers { enter, type_keys }

with test_tabs

const readme: Str = embed "../../README.md"

const lines: List<(Str, Str)> = [
  ("Key", "bcad"), ("Ada", "abad"), ("Ben", "bcad"), ("Cy", "ab"), ("Dev", "acad"),
]

const boxes: List<(Str, Str)> = [
  ("Q1 wording", "7 + 5"),
  ("Q1 skill", "Adding"),
  ("Q1 A mistake", "Counts one short"),
  ("Q2 skill", "Adding"),
  ("Q2 B mistake", "Counts one short"),
  ("Q3 skill", "Shapes"),
  ("Q4 skill", "Shapes"),
  ("Tip for Counts one short", "Count on with coins."),
]

test "the first quiz in README.md gives the group and the note that it shows" {
  tab = open_tab("/")
  tab.click("New quiz")
  form: List<(Text, Str)> = [
    ("Title", "Week 3"),
    ("Number of questions", "4"),
    (css("textarea"), "Ada, Ben, Cy, Dev"),
  ]
  for (box, words) in form {
    expect readme.contains("`{words}` as the")
    tab.type(box, words)
  }

  tab.click("Start typing")
  for (line, keys) in lines {
    is_short = keys.size < 4
    expect readme.contains("| {line} | `{keys}` {if is_short { "and then Enter " } else { "" }}|")
    type_keys(tab, keys)
    if is_short { tab.press("enter") }
  }

  tab.click("Questions")
  for (box, words) in boxes {
    expect readme.contains("| {box} | `{words}` |")
    enter(tab, box, words)
  }

  tab.click("Groups")
  expect readme.contains(`There is one group, "Counts one short", and it has Ada and Cy.`)
  expect tab.texts(css(".group h3, .members b")) == ["Counts one short", "Ada", "Cy"]
  expect tab.texts(css(".ungrouped")) == ["Not in a group: Ben and Dev."]

  tab.click("Notes")
  tab.click("Copy the note for Ada")
  note = tab.copied() else panic("it has been copied")
  expect readme.replace("\n   ", "\n").contains("```text\n{note}\n```")
}
