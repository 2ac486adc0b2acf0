// What the other tests share.
import metamorphic { Compared, Cutter, Options, Relation, Report, Sample, Shrunk, Tally, check }
import random { Rng }

pub const one_step = Options { max_steps: 1 }
pub const nan = 0.0 / 0.0

// A failure of the function under test.
pub data Refused {}

// The field is private, so this is compared as one part, by `==`. A NaN in it is hidden.
pub type Hidden<Field: Owned> { field: Field }

pub fn Hidden.new(take field: Field) -> Hidden<Field> { Hidden { field } }
pub fn Hidden.value(self) -> edit Field { @field }

// The same, but its field is lent, and so is compared like a public one.
pub type Lent<Field: Owned> { field: Field }

pub Lent<Field: Owned + Compared> is Compared { may read }

pub fn Lent.new(take field: Field) -> Lent<Field> { Lent { field } }
pub fn Lent.value(self) -> edit Field { @field }

// Some of these floats are `==` though their bits differ, and some aren't `==` even to themselves.
pub const odd_floats = [nan, -nan, 0.0, -0.0, 1.0, F64.infinity()]

pub type FloatPick = Int where 0 <= it < 6

// This has a bug. It should skip a missing reading, and not stop there.
pub fn total_to_first_gap(readings: [F64]) -> F64 {
  gap = readings.find_where(reading => reading.is_nan()) else readings.size
  readings[..gap].sum()
}

pub fn one_to(last: Size) -> List<Int> { List.filled_by(last, at => at + 1) }
pub fn sample(input: List<Int>, output: Int) -> Sample<List<Int>, Int> { Sample { input, output } }

pub fn leave_alone<Input>(edit _input: Input) {}
pub fn set_to<Input: Owned + Copy>(edit input: Input, target: Input) { input = target }
pub fn add(edit number: Int, more: Int) { number += more }
pub fn append(edit numbers: List<Int>, number: Int) { numbers.push(number) }
fn reverse_all<Item: Owned>(edit list: List<Item>) { list.reverse() }
pub fn shuffle<Item: Owned>(edit list: List<Item>, edit rng: Rng) { rng.shuffle(edit list) }

pub fn multiply(edit numbers: List<Int>, factor: Int) {
  for edit number in numbers { number *= factor }
}

pub fn reverse_entries<K: Key + Owned + Copy, V: Owned + Copy>(edit map: Map<K, V>) {
  map = Map.of(map.entry_list().reversed(), entry => (entry.key, entry.value))
}

pub fn reordering<K: Key + Owned + Copy, V: Owned + Copy>() -> Relation<Map<K, V>> {
  Relation("reorder", :keeps, reverse_entries)
}

pub fn reversal() -> Relation<List<Int>> { Relation("reverse", :keeps, reverse_all) }
pub fn float_reversal() -> Relation<List<F64>> { Relation("reverse", :keeps, reverse_all) }
pub fn shuffling() -> Relation<List<Int>> { Relation.random("shuffle", :keeps, shuffle) }

// Returns the tally of one step, named "set", from one input to another.
pub fn tally_of<Input: Owned + Copy + Compared>(from: Input, to: Input) -> Tally {
  check([Relation<Input>("set", :keeps, set_to(_, to))], [from], _ => 0, one_step).tallies[0]
}

// The numbers that the first input's draws get, in order, with the default seed. A transformation
// that takes one number each time can tell from these which draw it is.
fn first_numbers() -> List<u64> {
  var rng = random.stream(0, 0)
  List.filled_by(100, _ => rng.next())
}

pub fn which_draw(edit rng: Rng) -> Int {
  first_numbers().find(rng.next()) else panic("there were more than 100 draws")
}

pub fn count_items(numbers: List<Int>) -> Int { numbers.size }
fn remove_items(edit numbers: List<Int>, start: Int, end: Int) { numbers.remove_range(start, end) }
pub fn items() -> Cutter<List<Int>> { Cutter("items", count_items, remove_items) }

// An input with two lists, for tests that need two ways to cut.
pub type Teams = [List<Int>; 2]

pub fn reverse_first_team(edit teams: Teams) { teams[0].reverse() }
pub fn count_team(teams: Teams, team: Int) -> Int { teams[team].size }

pub fn only_shrunk<Input: Owned + Copy, Output: Owned + Copy>(
  report: Report<Input, Output>,
) -> Shrunk<Input, Output> {
  [failure] = report.failures else panic("there should be one failure")
  failure.shrunk else panic("the failure should have been shrunk")
}
