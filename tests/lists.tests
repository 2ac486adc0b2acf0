// What the tests of shrinking share, for inputs that are lists of numbers.
import metamorphic { Cutter, Relation, Report, Sample, Shrunk }

pub fn count_items(numbers: List<Int>) -> Int { numbers.size }
fn remove_items(edit numbers: List<Int>, start: Int, end: Int) { numbers.remove_range(start, end) }
pub fn items() -> Cutter<List<Int>> { Cutter("items", count_items, remove_items) }

fn reverse_all(edit numbers: List<Int>) { numbers.reverse() }
pub fn reversal() -> Relation<List<Int>> { Relation("reverse", :keeps, reverse_all) }
pub fn append_zero(edit numbers: List<Int>) { numbers.push(0) }
pub fn one_to(last: Size) -> List<Int> { List.filled_by(last, at => at + 1) }
pub fn sample(input: List<Int>, output: Int) -> Sample<List<Int>, Int> { Sample { input, output } }

pub fn only_shrunk<Input: Owned + Copy, Output: Owned + Copy>(
  report: Report<Input, Output>,
) -> Shrunk<Input, Output> {
  [failure] = report.failures else panic("there should be one failure")
  failure.shrunk else panic("the failure should have been shrunk")
}
