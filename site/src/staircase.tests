import ./fixtures { sheet_of }

test "the strongest child and the easiest question come first" {
  stairs = Staircase(sheet_of("AAA", ["Ada BBA", "Ben AAA", "Cy ABA"]))
  expect stairs.children == [1, 2, 0]
  expect stairs.questions == [2, 0, 1]
  expect stairs.children.map(child => stairs.step(child)) == [3, 2, 1]
}

test "a slow child isn't sorted as a weak one, nor a late question as a hard one" {
  stairs = Staircase(sheet_of("AAAA", ["Ada AA--", "Ben ABAA", "Cy AA--", "Di AAAA"]))
  expect stairs.children == [3, 0, 2, 1]
  expect stairs.questions == [0, 2, 3, 1]
  expect stairs.step(0) == 4
}

test "a child or a question with no evidence comes last" {
  stairs = Staircase(sheet_of(".AA", ["Ada ...", "Ben ABB", "Cy AAB"]))
  expect stairs.children == [2, 1, 0]
  expect stairs.questions == [1, 2, 0]
  expect stairs.children.map(child => stairs.step(child)) == [1, 0, 0]
}

test "an empty quiz sorts to nothing" {
  expect Staircase(sheet_of("", [])).children.is_empty()
  expect surprises(sheet_of("", [])).is_empty()
}

test "a miss is surprising when two thirds of the lower scorers got it right" {
  found = surprises(sheet_of("AAAA", ["Ada BAAA", "Ben ABBB", "Cy ABBB", "Di BBBB"]))
  expect found == [Surprise { child: 0, question: 0, lower: Tally { right: 2, tried: 3 } }]
  expect surprises(sheet_of("AAAA", ["Ada BAAA", "Ben ABBB", "Cy BBBB", "Di BBBB"])).is_empty()
}

test "two lower scorers aren't enough, and an equal score isn't a lower one" {
  expect surprises(sheet_of("AAAA", ["Ada BAAA", "Ben ABBB", "Cy ABBB", "Di AAAB"])).is_empty()
}

test "a skipped question can be a surprise, but not one that wasn't reached" {
  lower: List<Str> = ["Ben BBAA", "Cy BBAA", "Di BBAA"]
  expect surprises(sheet_of("AAAA", lower + ["Ada AA-A"])).map(it => it.question) == [2]
  expect surprises(sheet_of("AAAA", lower + ["Ada AA--"])).is_empty()
}
