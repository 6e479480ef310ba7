import test_tabs { BrowserTab, css }
import ./helpers { edit_child, open_with, remove_child, saved_quiz, type_keys }
import ./written { quiz_of }

with test_tabs

fn open_papers(papers: [Str]) -> BrowserTab { open_with(quiz_of("AB", papers), "/?show=answers") }

test "a paper that's out of order is found by name, without the mouse" {
  tab = open_papers(["Hassan ..", "Ben ..", "Ánn .."])
  tab.press("/")
  expect tab.is_focused("Find or add a child")
  tab.type("Find or add a child", "an")
  expect tab.texts(css("[role=option]")) == ["Ánn", "Hassan", "Add “an”"]
  tab.press("enter")
  type_keys(tab, "cd")
  expect saved_quiz(tab) == quiz_of("AB", ["Hassan ..", "Ben ..", "Ánn CD"])
}

test "a child who isn't on the list is added, but not twice" {
  tab = open_papers([])
  for letters in ["cd", "a"] {
    tab.type("Find or add a child", " Cy ")
    tab.press("enter")
    type_keys(tab, letters)
  }

  expect saved_quiz(tab) == quiz_of("AB", ["Cy AD"])
}

test "a name with an extra space finds its child, and isn't added again" {
  (listed, typed) = each(("Sam Khan", "sam  khan"), ("Sam  Khan", "Sam Khan"))
  tab = open_papers(["{listed} .."])
  tab.type("Find or add a child", typed)
  expect tab.texts(css("[role=option]")) == ["Sam Khan"]
}

fn open_class(papers: [Str]) -> BrowserTab { open_with(quiz_of("AAAA", papers), "/?show=answers") }

fn find(tab: BrowserTab, name: Str) -> List<Text> {
  tab.type("Find or add a child", name)
  tab.texts(css("[role=option]"))
}

test "finding Seán leaves Sean's paper alone" {
  (sean, other) = each(("Sean", "Seán"), ("Sean Kelly", "Seán Murphy"))
  tab = open_class(["{sean} ABCD", "{other} ....", "Ben ...."])
  tab.press("/")
  expect find(tab, "Seán")[..2] == [other, sean]
  tab.press("enter")
  type_keys(tab, "dddd")
  expect saved_quiz(tab) == quiz_of("AAAA", ["{sean} ABCD", "{other} DDDD", "Ben ...."])
}

test "Sean is found by his own name, though Seán is above him" {
  tab = open_class(["Seán ....", "Sean ...."])
  expect find(tab, "sean") == ["Sean", "Seán"]
  tab.press("enter")
  expect tab.texts(css(".position h2")) == ["Sean"]
}

test "Zoe finds Zoë, and can be added beside her" {
  papers: List<Str> = ["Hassan ....", "Ann ....", "Zoë ABCD"]
  tab = open_class(papers)
  expect find(tab, "ZOË") == ["Zoë"]
  expect find(tab, "an") == ["Ann", "Hassan", "Add “an”"]
  expect find(tab, "Zoe") == ["Zoë", "Add “Zoe”"]
  if each(true, false) {
    tab.press("enter")
    expect tab.texts(css(".position h2")) == ["Zoë"]
  } else {
    tab.click(css("[role=option]", text: "Add “Zoe”"))
    type_keys(tab, "dddd")
    expect saved_quiz(tab) == quiz_of("AAAA", papers + ["Zoe DDDD"])
  }
}

test "a child can be renamed, but not to nothing" {
  tab = open_papers(["Ada AB", "Bne .."])
  edit_child(tab, 2)
  tab.type("Name", " ")
  expect tab.is_disabled("Rename")
  tab.type("Name", "Ben")
  tab.press("enter")
  type_keys(tab, "c")
  var expected = quiz_of("AB", ["Ada AB", "Bne C."])
  expected.rename_child(1, "Ben")
  expect saved_quiz(tab) == expected and tab.texts(css(".entry tbody th")) == ["Ada", "Ben"]
}

test "a child can't be given another's name, but can have their own respelled" {
  papers: List<Str> = ["Sam Khan AB", "Ada ..", "Sam Long AB"]
  tab = open_papers(papers)
  edit_child(tab, 2)
  tab.type("Name", "SAM LONG")
  tab.click("Rename")
  expect saved_quiz(tab) == quiz_of("AB", papers) and tab.value("Name") == "SAM LONG"
  expect tab.texts(css("form [role=alert]"))
    == ["Another child is called Sam Long. Add an initial to tell them apart."]

  tab.type("Name", "ADA")
  expect tab.count(css("form [role=alert]")) == 0
  tab.click("Rename")
  expect tab.texts(css(".entry tbody th")) == ["Sam Khan", "ADA", "Sam Long"]
}

test "a paper can be cleared and typed again" {
  tab = open_papers(["Ada AB", "Ben CC"])
  edit_child(tab, 2, column: 1)
  tab.click("Clear answers")
  type_keys(tab, "d")
  expect saved_quiz(tab) == quiz_of("AB", ["Ada AB", "Ben D."])
}

test "a child who's removed comes back with Undo" {
  tab = open_papers(["Ada AB", "Ben CC"])
  remove_child(tab, 2)
  expect saved_quiz(tab).children == quiz_of("AB", ["Ada AB"]).children
  expect saved_quiz(tab).removed_names == ["Ben"]
  tab.click("Undo")
  expect saved_quiz(tab) == quiz_of("AB", ["Ada AB", "Ben CC"])
}
