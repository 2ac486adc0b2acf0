// Which transformations count as having changed their input.
import metamorphic { ChainCounts, Compared, Options, Ratio, Relation, Tally, check }
import ./helpers { float_reversal, nan, one_step, reordering, set_to }

// This has a bug. It should skip a missing reading, and not stop there.
fn total_to_first_gap(readings: [F64]) -> F64 {
  gap = readings.find_where(reading => reading.is_nan()) else readings.size
  readings[..gap].sum()
}

test "a bug that only an input with a NaN shows is caught" {
  inputs: List<List<F64>> = [[1.0, 2.0], [1.0, nan, 5.0]]
  report = check([float_reversal()], inputs, all => total_to_first_gap(all))
  expect report.verdict() == :failed
  expect report.failures.map(failure => (failure.before.output, failure.after.output))
    == [(1.0, 5.0)]
}

// This has a bug too. It takes the allowance from whichever income comes first.
fn taxable(incomes: Map<Text, Int>) -> Int {
  incomes.values().sum() - min(incomes.value_at(0), 100)
}

test "a function that depends on the order of a Map is caught" {
  incomes = Map<Text, Int>.of_pairs([("wages", 900), ("interest", 30)])
  report = check([reordering()], [incomes], taxable)
  expect report.verdict() == :failed and report.never_applied().is_empty()
}

const numbers = [nan, -nan, 0.0, -0.0, 1.0, F64.infinity()]

type Pick = Int where 0 <= it < 6
type Tree = leaf(F64) | twig(F64) | fork(Tree, Tree)

// An input with each kind of part, and NaNs beside those that vary.
data Assortment {
  list: List<F64>,
  array: [F32; 2],
  queue: Deque<F64>,
  pair: (F64, Text),
  maybe: F64?,
  tree: Tree,
  boxed: Box<F64>,
  frozen: Frozen<F64>,
  by_key: Map<Int, F64>,
  keys: Set<Int>,
}

// Each pick decides one thing: a number, a size, a case or an order.
fn Assortment.new(picks: [Pick; 16]) -> Assortment {
  picked = picks.map(pick => numbers[pick])
  orders: List<List<Int>> = [[], [1], [2], [1, 2], [1, 2, 3], [1, 3, 2]]
  tip: Tree = if picks[0] < 3 { :leaf(picked[1]) } else { :twig(picked[1]) }
  Assortment {
    list: [picked[2], nan, picked[3]] + List.filled(picks[4], nan),
    array: [F32(nan), F32(picked[5])],
    queue: Deque.of([nan, picked[6]] + List.filled(picks[7], nan)),
    pair: (nan, "{picks[8]}"),
    maybe: if picks[9] < 3 { some(picked[10]) } else { none },
    tree: :fork(:leaf(nan), tip),
    boxed: Box.of(picked[11]),
    frozen: Frozen.of(picked[12]),
    by_key: Map.of_pairs([(0, picked[13])] + orders[picks[14]].map(key => (key, nan))),
    keys: Set.of(orders[picks[15]]),
  }
}

test "a transformation is run just when its result prints differently" (picks: [Pick; 16]) {
  input = Assortment(picks)
  for part in 0..picks.size {
    for pick in 0..6 {
      var new_picks = picks
      new_picks[part] = pick
      target = Assortment(new_picks)
      var seen = List<Text>()
      report = check([Relation<Assortment>("set", :keeps, set_to(_, target))], [input], given => {
        seen.push("{given}")
        0
      })

      is_change = "{target}" != "{input}"
      expect seen == if is_change { ["{input}", "{target}"].list() } else { ["{input}"].list() }
      expect report.verdict() == if is_change { :passed } else { :incomplete }
    }
  }
}

fn swap_end_of_set(edit keys: Set<Int>) {
  var items = keys.keys()
  items.swap(items.size - 2, items.size - 1)
  keys = Set.of(items)
}

fn swap_end_of_deque(edit queue: Deque<Int>) {
  var items = queue.into_list()
  items.swap(items.size - 2, items.size - 1)
  queue = Deque.of(items)
}

test "a change at the very end of a large Set is run" {
  relations = [Relation("swap the last two", :keeps, swap_end_of_set)]
  input = Set.of(List.filled_by(2000, at => at))
  report = check(relations, [input], keys => keys.key_at(1999), one_step)
  expect report.verdict() == :failed
  expect report.failures.map(failure => (failure.before.output, failure.after.output))
    == [(1999, 1998)]
}

test "a change at the very end of a large Deque is run" {
  relations = [Relation("swap the last two", :keeps, swap_end_of_deque)]
  input = Deque.of(List.filled_by(2000, at => at))
  report = check(relations, [input], queue => queue[1999], one_step)
  expect report.verdict() == :failed
  expect report.failures.map(failure => (failure.before.output, failure.after.output))
    == [(1999, 1998)]
}

fn set_last(edit items: [Int; 2000]) { items[1999] = 1 }

test "a change at the very end of a large array is run" {
  report = check([Relation("set the last", :keeps, set_last)], [[0; 2000]], items => items[1999])
  expect report.failures.map(failure => (failure.before.output, failure.after.output)) == [(0, 1)]
}

test "a chain is only back at its start when a Map's order is too" {
  incomes = Map<Text, Int>.of_pairs([("wages", 900), ("interest", 30)])
  report = check([reordering()], [incomes], all => all.size)
  expect report.chains == ChainCounts { passed: 2, circular: 1 }
}

type Lent { readings: List<F64> }

Lent is Compared { may read }

fn reverse_lent(edit series: Lent) { series.readings.reverse() }

test "a record that lends its private fields is compared by them" {
  relations = [Relation("reverse", :keeps, reverse_lent)]
  inputs = [Lent { readings: [nan] }, Lent { readings: [1.0, nan, 5.0] }]
  report = check(relations, inputs, series => total_to_first_gap(series.readings))
  expect report.tallies == [Tally { name: "reverse", failed: 3, unchanged: 1 }]
}

type Hidden { readings: List<F64> }

fn reverse_hidden(edit series: Hidden) { series.readings.reverse() }

test "a run doesn't pass if a NaN in a private field kept an input from being tested" {
  relations = [Relation("reverse", :keeps, reverse_hidden)]
  inputs = [Hidden { readings: [1.0, 2.0] }, Hidden { readings: [1.0, nan, 5.0] }]
  report = check(relations, inputs, series => total_to_first_gap(series.readings))
  expect report.verdict() == :incomplete
  expect report.tallies == [Tally { name: "reverse", passed: 3, unclear: 1 }]
  expect report.text_with(series => "{series.readings}", total => "{total}") == """
    INCOMPLETE: 2 chains passed, 1 came back to the start.

    A NaN in a private field hid whether some steps changed the input. To have that record's fields
    compared, give it the line `is Compared \{ may read \}`. Steps of these were skipped:
      reverse
    """
}

fn set_hidden(edit series: Hidden, at: Int, reading: F64) { series.readings[at] = reading }

test "a run that passes has tried every change, and only a hidden NaN keeps one from being tried" (
  picks: [[Pick; 2]; 3],
  targets: [Pick; 2],
) {
  inputs = picks.map(pair => Hidden { readings: pair.map(pick => numbers[pick]) })
  relations =
    List.filled_by(2, at => Relation("set {at}", :keeps, set_hidden(_, at, numbers[targets[at]])))

  var calls = 0
  report = check(relations, inputs, _ => {
    calls += 1
    0
  }, one_step)

  changes = List.filled_by(2, at => {
    inputs.count(series => "{series.readings[at]}" != "{numbers[targets[at]]}")
  })

  if report.verdict() == :passed { expect calls == inputs.size + changes.sum() }
  if not inputs.any(series => series.readings.any(reading => reading.is_nan())) {
    expect report.verdict() == if changes.has(0) { :incomplete } else { :passed }
  }
}

test "a step to or from a hidden NaN is run, and each one between two of them is reported" {
  relations = [
    Relation("fill", :keeps, set_hidden(_, 0, 1.0)),
    Relation("blank", :keeps, set_hidden(_, 0, nan)),
  ]

  report = check(relations, [Hidden { readings: [nan] }], _ => 0)
  expect report.chains == ChainCounts { passed: 2, circular: 1 }
  expect report.tallies[0] == Tally { name: "fill", passed: 2, unchanged: 1 }
  expect report.tallies[1] == Tally { name: "blank", passed: 1, unclear: 2 }
  expect report.text_with(_ => "", _ => "").ends_with("skipped:\n  blank")
}

fn double_hidden(edit series: Hidden) {
  for edit reading in series.readings { reading *= 2.0 }
}

test "a run that failed still names every relation that had a step skipped" {
  relations = [
    Relation("reverse", :keeps, reverse_hidden),
    Relation("double", :scales(Ratio(2)), double_hidden),
  ]

  inputs = [Hidden { readings: [1.0, 2.0] }, Hidden { readings: [1.0, nan, 5.0] }]
  report = check(relations, inputs, series => series.readings[0], one_step)
  expect report.verdict() == :failed and report.chains == ChainCounts { passed: 1, failed: 1 }
  expect report.text_with(series => "{series.readings}", first => "{first}") == """
    FAILED: 1 chain passed, 1 failed.

    The output should be exactly what it was. This failed 1 time.
      from:   inputs[0]
      input:  [1, 2]
      output: 1
        step: reverse (keeps)
      input:  [2, 1]
      output: 2

    A NaN in a private field hid whether some steps changed the input. To have that record's fields
    compared, give it the line `is Compared \{ may read \}`. Steps of these were skipped:
      reverse
      double
    """
}
