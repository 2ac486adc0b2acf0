// A named way to cut an input down, such as by its roads.

pub type Cutter<Input: Owned> {
  pub readonly name: Text,
  count: fn(Input) -> Int,
  remove: fn(edit Input, Int, Int),
}

// `count` tells how many pieces an input has. `remove` is given a copy of the input, a start and an
// end, and removes the pieces `start..end`, which are never none or out of range. To decline a cut,
// it leaves the input as it is.
pub fn Cutter.new(
  take name: Text,
  take count: fn(Input) -> Int,
  take remove: fn(edit Input, Int, Int),
) -> Cutter<Input> {
  Cutter { name, count, remove }
}

internal fn Cutter.pieces_in(self, input: Input) -> Size {
  Size.of(@count(input)) else panic("a way to cut gave a count that's out of range")
}

internal fn Cutter.without<Input: Owned + Copy>(self, input: Input, start: Int, end: Int) -> Input {
  proved require 0 <= start < end <= @pieces_in(input)

  var rest = copy input
  @remove(edit rest, start, end)
  rest
}
