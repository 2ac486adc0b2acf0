// Laws that say a transformation applies just when it changes its input, each for one type of
// input. This file is only here for its proofs, and users can't import it.
import random { Rng }
import ./relation { Relation }

fn set_to<Input: Owned + Copy>(edit input: Input, target: Input) { input = target }

// A transformation applies just when it changes its input, and what it made is what's run next.
pub fn a_change_always_applies(input: Int, target: Int, edit rng: Rng) -> Bool {
  claim result

  next = Relation<Int>("set", :keeps, set_to(_, target)).apply(input, edit rng)
  if target == input { next is :unchanged } else { next is :changed(made, _) and made == target }
}

fn leave_alone(edit _number: F64) {}

// One that touches nothing never applies, even to a NaN, which isn't equal to itself.
pub fn no_change_never_applies(input: F64, edit rng: Rng) -> Bool {
  claim result

  Relation("leave alone", :keeps, leave_alone).apply(input, edit rng) is :unchanged
}

// Equal numbers are the same number, and so are two NaNs.
spec fn is_same_number(a: F64, b: F64) -> Bool { a == b or identical(a, b) }

// A change to a list of floats applies, whatever NaNs the list holds, and nothing else does.
pub fn applies_to_floats(input: List<F64>, target: List<F64>, edit rng: Rng) -> Bool {
  claim (not result)
    == (input.size == target.size
      and every at, number in input { is_same_number(number, target[at]) })

  relation = Relation<List<F64>>("set", :keeps, set_to(_, target))
  relation.apply(input, edit rng) is :changed(_, _)
}

// The same goes for a Map, even if only the order of its entries is new.
pub fn applies_to_map(input: Map<Int, Int>, target: Map<Int, Int>, edit rng: Rng) -> Bool {
  claim result == (input.entry_list() != target.entry_list())

  relation = Relation<Map<Int, Int>>("set", :keeps, set_to(_, target))
  relation.apply(input, edit rng) is :changed(_, _)
}

// And for a Set or a Deque, wherever in it the change lies.
pub fn applies_to_set(input: Set<Int>, target: Set<Int>, edit rng: Rng) -> Bool {
  claim result == (input.keys() != target.keys())

  relation = Relation<Set<Int>>("set", :keeps, set_to(_, target))
  relation.apply(input, edit rng) is :changed(_, _)
}

pub fn applies_to_deque(input: Deque<Int>, target: Deque<Int>, edit rng: Rng) -> Bool {
  claim (not result)
    == (input.size == target.size and every at in 0..input.size { input[at] == target[at] })

  relation = Relation<Deque<Int>>("set", :keeps, set_to(_, target))
  relation.apply(input, edit rng) is :changed(_, _)
}

// A reading that can't be compared if it's a NaN, since its field is private.
pub type Probe { reading: F64 }

pub data Sensor { probe: Probe, count: Int, spare: Probe?, shared: Frozen<(Probe, Int)> }

// A change beside hidden NaNs applies, even inside a Frozen, and leaving the input alone doesn't.
pub fn applies_beside_hidden_nans(input: Sensor, target: Sensor, edit rng: Rng) -> Bool {
  claim if input.count != target.count or input.shared.1 != target.shared.1 { result }
  claim if identical(input, target) { not result }

  relation = Relation<Sensor>("set", :keeps, set_to(_, target))
  relation.apply(input, edit rng) is :changed(_, _)
}
