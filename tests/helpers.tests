// What the other tests share.
import metamorphic { Compared, Cutter, Options, Relation, Report, Sample, Shrunk, Tally, check }
import random { Rng }

pub const one_step = Options { max_steps: 1 }
pub const nan = 0.0 / 0.0

// A failure of the function under test.
pub data Refused {}

pub fn one_to(last: Size) -> List<Int> { List.filled_by(last, at => at + 1) }
pub fn sample(input: List<Int>, output: Int) -> Sample<List<Int>, Int> { Sample { input, output } }

pub fn leave_alone<Input>(edit _input: Input) {}
pub fn set_to<Input: Owned + Copy>(edit input: Input, target: Input) { input = target }
pub fn add(edit number: Int, more: Int) { number += more }
pub fn append(edit numbers: List<Int>, number: Int) { numbers.push(number) }
fn reverse_all<Item: Owned>(edit list: List<Item>) { list.reverse() }
pub fn shuffle<Item: Owned>(edit list: List<Item>, edit rng: Rng) { rng.shuffle(edit list) }

pub fn multiply(edit numbers: List<Int>, factor: Int) {
  for edit number in numbers { number *= factor }
}

pub fn reverse_entries<K: Key + Owned + Copy, V: Owned + Copy>(edit map: Map<K, V>) {
  map = Map.of(map.entry_list().reversed(), entry => (entry.key, entry.value))
}

pub fn reordering<K: Key + Owned + Copy, V: Owned + Copy>() -> Relation<Map<K, V>> {
  Relation("reorder", :keeps, reverse_entries)
}

pub fn reversal() -> Relation<List<Int>> { Relation("reverse", :keeps, reverse_all) }
pub fn float_reversal() -> Relation<List<F64>> { Relation("reverse", :keeps, reverse_all) }
pub fn shuffling() -> Relation<List<Int>> { Relation.random("shuffle", :keeps, shuffle) }

// Returns the tally of one step, named "set", from one input to another.
pub fn tally_of<Input: Owned + Copy + Compared>(from: Input, to: Input) -> Tally {
  check([Relation<Input>("set", :keeps, set_to(_, to))], [from], _ => 0, one_step).tallies[0]
}

pub fn count_items(numbers: List<Int>) -> Int { numbers.size }
fn remove_items(edit numbers: List<Int>, start: Int, end: Int) { numbers.remove_range(start, end) }
pub fn items() -> Cutter<List<Int>> { Cutter("items", count_items, remove_items) }

pub fn only_shrunk<Input: Owned + Copy, Output: Owned + Copy>(
  report: Report<Input, Output>,
) -> Shrunk<Input, Output> {
  [failure] = report.failures else panic("there should be one failure")
  failure.shrunk else panic("the failure should have been shrunk")
}
