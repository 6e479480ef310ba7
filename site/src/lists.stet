// Children and questions are known by their positions, so most lists here start from these.
pub fn positions(count: Size) -> List<Int> { List.filled_by(count, at => at) }

expect positions(3) == [0, 1, 2]
