import random
import ./tests/helpers { float_reversal, shuffling }

fn drop_last(edit numbers: List<F64>) { _ = numbers.pop() }

test "a transformation that changes nothing doesn't apply" {
  var rng = random.new(0)
  relation = float_reversal()
  expect relation.apply([1.0, 2.0], edit rng) is :changed(changed, _) and changed == [2.0, 1.0]
  expect relation.apply([1.0, 2.0, 1.0], edit rng) is :unchanged
  expect relation.apply([], edit rng) is :unchanged
}

test "a NaN in the input isn't mistaken for a change" {
  var rng = random.new(0)
  expect float_reversal().apply([0.0 / 0.0], edit rng) is :unchanged
  dropped = Relation("drop", :keeps, drop_last).apply([1.0, 0.0 / 0.0], edit rng)
  expect dropped is :changed(changed, _) and changed == [1.0]
}

test "a random transformation draws from the generator that it's given" (seed: u8) {
  numbers = List.filled_by(30, i => i)
  relation = shuffling()
  var rng = random.new(seed), same_rng = random.new(seed)
  :changed(first, _) = relation.apply(numbers, edit rng) else panic("a shuffle of 30 items applies")
  expect relation.apply(numbers, edit same_rng) is :changed(again, _) and again == first
  expect relation.apply(numbers, edit rng) is :changed(second, _) and second != first
}
