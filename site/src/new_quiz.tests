import test_tabs { css, open_tab }
import ./helpers { open_with, saved_quiz, type_keys }
import ./written { quiz_of }

with test_tabs

test "a new quiz opens at its key, ready for typing" {
  tab = open_tab("/")
  tab.click("New quiz")
  expect tab.value(css("textarea")) == ""
  tab.type("Title", "Quiz")
  tab.type("Number of questions", "2")
  tab.type(css("textarea"), "Ada\nBen")
  tab.click("Start typing")
  type_keys(tab, "abcd")
  expect saved_quiz(tab) == quiz_of("AB", ["Ada CD", "Ben .."])
  tab.reload()
  expect tab.texts(css("h1")) == ["Quiz"]
}

test "a second quiz begins with the same class, and Undo can't reach back into the first" {
  tab = open_with(quiz_of("AB", ["Ada ..", "Ben .."]), "/?show=answers")
  type_keys(tab, "a")
  tab.click("New quiz")
  tab.type("Choices", "A to E")
  tab.click("Start typing")
  expect tab.texts(css("h1")) == ["Untitled quiz"] and tab.is_disabled("Undo")
  expect tab.texts(css(".entry tbody th")) == ["Ada", "Ben"]
  type_keys(tab, "e")
  expect saved_quiz(tab).questions[0].accepted == [:e]
}

test "a quiz isn't started without a sensible number of questions" {
  tab = open_tab("/")
  tab.click("New quiz")
  tab.type("Number of questions", each("", "0", "ten", "200"))
  tab.click("Start typing")
  tab.click("Cancel")
  expect tab.texts(css("h1")) == ["Fractions, decimals and subtraction"]
}

test "a new quiz keeps the teacher's signature" {
  var signed = quiz_of("A", [])
  signed.signature = "Mr Lee"
  tab = open_with(signed)
  tab.click("New quiz")
  tab.click("Start typing")
  expect saved_quiz(tab).signature == "Mr Lee" and saved_quiz(tab).questions.size == 10
}

test "a list with the same name twice starts nothing, and is kept to be corrected" {
  tab = open_tab("/")
  tab.click("New quiz")
  tab.type(css("textarea"), "Sam Khan\nAda\nsam  khan")
  tab.click("Start typing")
  expect tab.texts(css("h1")) == ["Fractions, decimals and subtraction"]
  expect tab.texts(css("dialog [role=alert]"))
    == ["The list has Sam Khan more than once. Add an initial to tell the children apart."]
  expect tab.value(css("textarea")) == "Sam Khan\nAda\nsam  khan"

  tab.type(css("textarea"), "Sam Khan\nAda\nSam Long")
  expect tab.count(css("dialog [role=alert]")) == 0
  tab.click("Start typing")
  expect tab.texts(css(".entry tbody th")) == ["Sam Khan", "Ada", "Sam Long"]
}
