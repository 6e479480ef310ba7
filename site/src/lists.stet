// Children and questions are known by their positions, so most lists here start from these.
pub fn positions(count: Size) -> List<Int> { List.filled_by(count, at => at) }

// The names, followed by those of `more` that aren't among them.
pub fn with_new(names: [Text], more: [Text]) -> List<Text> {
  claim every name: Text { result.has(name) == (names.has(name) or more.has(name)) }

  names + more.filter(name => not names.has(name))
}

// In order, and with none listed twice.
pub spec fn is_ascending(places: [Int]) -> Bool {
  every later in 0..places.size {
    every earlier in 0..later { places[earlier] < places[later] }
  }
}

expect positions(3) == [0, 1, 2]
