// The keys of the rows under "Mistakes to look for". A row has to stay with its mistake, since she
// may be in one of its boxes. A position won't do, as the list changes, and nor will a name alone.

// A name is its own key until it's swapped.
pub type RowKeys { swapped: Map<Text, Text> = Map() }
  // No row is ever two mistakes'.
  claim every one: Text {
    every other: Text {
      one == other or key_in(@swapped, one) != key_in(@swapped, other)
    }
  }

fn key_in(swapped: Map<Text, Text>, mistake: Text) -> Text { swapped.get(mistake) else mistake }

pub fn RowKeys.new() -> RowKeys { RowKeys {} }

pub fn RowKeys.for_mistake(self, mistake: Text) -> Text { key_in(@swapped, mistake) }

// The row that showed `before` goes on as `after`, and every other stays with its own mistake.
pub fn RowKeys.pass_on(edit self, before: Text, after: Text) {
  claim @for_mistake(after) == old @for_mistake(before)
  claim every other: Text {
    other == before or other == after or @for_mistake(other) == (old self).for_mistake(other)
  }

  (passed, spare) = (@for_mistake(before), @for_mistake(after))
  @swapped[before] = spare
  @swapped[after] = passed
}
