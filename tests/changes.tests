// Which transformations count as having changed their input.
import metamorphic { Relation, check }

const missing = 0.0 / 0.0

fn reverse_all(edit readings: List<F64>) { readings.reverse() }

// This has a bug. It should skip a missing reading, and not stop there.
fn total_to_first_gap(readings: [F64]) -> F64 {
  gap = readings.find_where(reading => reading.is_nan()) else readings.size
  readings[..gap].sum()
}

test "a bug that only an input with a NaN shows is caught" {
  inputs: List<List<F64>> = [[1.0, 2.0], [1.0, missing, 5.0]]
  report = check([Relation("reverse", :keeps, reverse_all)], inputs, all => total_to_first_gap(all))
  expect report.verdict() == :failed
  expect report.failures.map(failure => (failure.before.output, failure.after.output))
    == [(1.0, 5.0)]
}

fn reverse_entries(edit incomes: Map<Text, Int>) {
  incomes = Map.of(incomes.entry_list().reversed(), entry => (entry.key, entry.value))
}

// This has a bug too. It takes the allowance from whichever income comes first.
fn taxable(incomes: Map<Text, Int>) -> Int {
  incomes.values().sum() - min(incomes.value_at(0), 100)
}

test "a function that depends on the order of a Map is caught" {
  incomes = Map<Text, Int>.of_pairs([("wages", 900), ("interest", 30)])
  report = check([Relation("reorder", :keeps, reverse_entries)], [incomes], taxable)
  expect report.verdict() == :failed and report.never_applied().is_empty()
}
