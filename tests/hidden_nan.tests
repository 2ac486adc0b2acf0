// Inputs with a part that can't be compared, because it has a NaN in a private field.
import metamorphic { ChainCounts, Compared, Ratio, Relation, Tally, check }
import random { Rng }
import ./helpers { FloatPick, Hidden, Lent, leave_alone, nan, odd_floats, one_step, reordering }
import ./helpers { tally_of, total_to_first_gap, which_draw }

type Series = Hidden<List<F64>>

fn reverse_hidden(edit series: Series) { series.value().reverse() }

test "a run doesn't pass if a NaN in a private field kept an input from being tested" {
  relations = [Relation("reverse", :keeps, reverse_hidden)]
  inputs = [Series([1.0, 2.0]), Series([1.0, nan, 5.0])]
  report = check(relations, inputs, series => total_to_first_gap(series.value()))
  expect report.verdict() == :incomplete
  expect report.tallies == [Tally { name: "reverse", passed: 3, unclear: 1 }]
  expect report.text_with(series => "{series.value()}", total => "{total}") == """
    INCOMPLETE: 2 chains passed, 1 came back to the start.

    A NaN in a private field hid whether some steps changed the input. To have that record's fields
    compared, give it the line `is Compared \{ may read \}`. Steps of these were skipped:
      reverse
    """
}

fn set_hidden(edit series: Series, at: Int, reading: F64) { series.value()[at] = reading }

test "a run that passes has tried every change, and only a hidden NaN keeps one from being tried" (
  picks: [[FloatPick; 2]; 3],
  targets: [FloatPick; 2],
) {
  inputs = picks.map(pair => Series(pair.map(pick => odd_floats[pick])))
  relations = List.filled_by(
    2,
    at => Relation("set {at}", :keeps, set_hidden(_, at, odd_floats[targets[at]])),
  )

  var calls = 0
  report = check(relations, inputs, _ => {
    calls += 1
    0
  }, one_step)

  changes = List.filled_by(2, at => {
    inputs.count(series => "{series.value()[at]}" != "{odd_floats[targets[at]]}")
  })

  if report.verdict() == :passed { expect calls == inputs.size + changes.sum() }
  if not inputs.any(series => series.value().any(reading => reading.is_nan())) {
    expect report.verdict() == if changes.has(0) { :incomplete } else { :passed }
  }
}

test "a step to or from a hidden NaN is run, and each one between two of them is reported" {
  relations = [
    Relation("fill", :keeps, set_hidden(_, 0, 1.0)),
    Relation("blank", :keeps, set_hidden(_, 0, nan)),
  ]

  report = check(relations, [Series([nan])], _ => 0)
  expect report.chains == ChainCounts { passed: 2, circular: 1 }
  expect report.tallies[0] == Tally { name: "fill", passed: 2, unchanged: 1 }
  expect report.tallies[1] == Tally { name: "blank", passed: 1, unclear: 2 }
  expect report.text_with(_ => "", _ => "").ends_with("skipped:\n  blank")
}

fn double_hidden(edit series: Series) {
  for edit reading in series.value() { reading *= 2.0 }
}

test "a run that failed still names every relation that had a step skipped" {
  relations = [
    Relation("reverse", :keeps, reverse_hidden),
    Relation("double", :scales(Ratio(2)), double_hidden),
  ]

  inputs = [Series([1.0, 2.0]), Series([1.0, nan, 5.0])]
  report = check(relations, inputs, series => series.value()[0], one_step)
  expect report.verdict() == :failed and report.chains == ChainCounts { passed: 1, failed: 1 }
  expect report.text_with(series => "{series.value()}", first => "{first}") == """
    FAILED: 1 chain passed, 1 failed.

    The output should be exactly what it was. This failed 1 time.
      from:   inputs[0]
      input:  [1, 2]
      output: 1
        step: reverse (keeps)
      input:  [2, 1]
      output: 2

    A NaN in a private field hid whether some steps changed the input. To have that record's fields
    compared, give it the line `is Compared \{ may read \}`. Steps of these were skipped:
      reverse
      double
    """
}

const broken = Hidden(nan)

fn fill_if_lucky(edit probe: Hidden<F64>, edit rng: Rng, lucky: Int) {
  if which_draw(edit rng) == lucky { probe.value() = 1.0 }
}

test "a draw that can't be compared ends the drawing, and counts once as skipped" {
  lucky = each(0..3)
  relations = [Relation.random("fill", :keeps, fill_if_lucky(_, _, lucky))]
  report = check(relations, [broken], _ => 0, one_step)
  expect report.tallies[0]
    == if lucky == 0 {
      Tally { name: "fill", passed: 1 }
    } else {
      Tally { name: "fill", unclear: 1 }
    }
}

data ProbeFirst { probe: Hidden<F64>, count: Int }
data ProbeLast { count: Int, probe: Hidden<F64> }

fn bump_first(edit sensor: ProbeFirst) { sensor.count += 1 }
fn bump_last(edit sensor: ProbeLast) { sensor.count += 1 }

fn expect_bump_is_run<Input: Owned + Copy + Compared>(
  sensor: Input,
  take bump: fn(edit Input),
  count_of: fn(Input) -> Int,
) {
  relations = [Relation("bump", :raises, bump)]
  wrong = check(relations, [sensor], each => -count_of(each), one_step)
  expect wrong.chains == ChainCounts { failed: 1 }
  expect wrong.failures.map(failure => (failure.before.output, failure.after.output)) == [(-1, -2)]

  right = check(relations, [sensor], count_of, one_step)
  expect right.text_with(_ => "", _ => "") == "PASSED: 1 chain passed."

  idle = check([Relation<Input>("idle", :keeps, leave_alone)], [sensor], count_of, one_step)
  expect idle.verdict() == :incomplete and idle.tallies == [Tally { name: "idle", unclear: 1 }]
}

test "a change after a hidden NaN is run" {
  expect_bump_is_run(ProbeFirst { probe: broken, count: 1 }, bump_first, sensor => sensor.count)
}

test "a change before a hidden NaN is run" {
  expect_bump_is_run(ProbeLast { count: 1, probe: broken }, bump_last, sensor => sensor.count)
}

type Sensor { reading: F64, pub count: Int }

fn bump_count(edit sensor: Sensor) { sensor.count += 1 }

test "a public field is hidden too, if it's in the same record as a private NaN" {
  relations = [Relation("bump", :raises, bump_count)]
  report = check(relations, [Sensor { reading: nan, count: 1 }], sensor => -sensor.count, one_step)
  text = report.text_with(_ => "", _ => "")
  expect text.starts_with("INCOMPLETE: 0 chains passed.\n\nNever applied:\n  bump\n\n")
  expect text.ends_with("Steps of these were skipped:\n  bump")
}

type Small = Int where 0 <= it <= 1
type Kind = count(Small) | working(Small) | broken(Small)

// A broken meter's `serial` is private, like its NaN, so a change to it can't be seen.
type Meter { reading: F64, serial: Int }
type Part = count(Int) | meter(Meter)

fn part_of(kind: Kind) -> Part {
  match kind {
    :count(number) => :count(number)
    :working(serial) => :meter(Meter { reading: 1.0, serial })
    :broken(serial) => :meter(Meter { reading: nan, serial })
  }
}

data Row { first: Part, middle: Part, last: Part }
type Nested = last(Part) | more(Part, Nested)

// Takes one step from the parts `from` to the parts `to`, in an input that `arrange` makes of them.
fn arranged_tally<Input: Owned + Copy + Compared>(
  from: [Kind; 3],
  to: [Kind; 3],
  arrange: fn(Part, Part, Part) -> Input,
) -> Tally {
  input = arrange(part_of(from[0]), part_of(from[1]), part_of(from[2]))
  target = arrange(part_of(to[0]), part_of(to[1]), part_of(to[2]))
  tally_of(input, target)
}

test "a step is run just when a part that can be compared has changed, wherever it stands" (
  from: [Kind; 3],
  others: [Kind; 3],
  is_replaced: [Bool; 3],
) {
  var to = from, has_change = false, has_hidden = false
  for at in 0..3 {
    if is_replaced[at] { to[at] = others[at] }
    if from[at] is :broken(_) and to[at] is :broken(_) {
      has_hidden = true
    } else if from[at] != to[at] {
      has_change = true
    }
  }

  var expected = Tally { name: "set" }
  if has_change {
    expected.passed = 1
  } else if has_hidden {
    expected.unclear = 1
  } else {
    expected.unchanged = 1
  }

  expect arranged_tally(from, to, (first, middle, last) => Row { first, middle, last }) == expected
  expect arranged_tally(from, to, (a, b, c) => Lent([a, b, c])) == expected
  expect arranged_tally(from, to, (a, b, c) => Nested.more(a, :more(b, :last(c)))) == expected
  expect arranged_tally(from, to, (a, b, c) => (some(a), Box.of((b, c)))) == expected
  expect arranged_tally(from, to, (a, b, c) => [a, b, c].list()) == expected
  expect arranged_tally(from, to, (a, b, c) => Deque.of([a, b, c])) == expected
  expect arranged_tally(from, to, (a, b, c) => Map.of_pairs([(1, a), (2, b), (3, c)])) == expected
  expect arranged_tally(from, to, (a, b, c) => Frozen.of((a, b, c))) == expected
  expect arranged_tally(from, to, (a, b, c) => (a, Frozen.of((Frozen.of(b), c)))) == expected
}

fn add_probe(edit probes: List<Hidden<F64>>) { probes.push(broken) }

test "a new size or a new order of keys is a change, even if every item is hidden" {
  grown = check([Relation("add", :keeps, add_probe)], [[broken].list()], _ => 0, one_step)
  expect grown.verdict() == :passed

  probes = Map<Int, Hidden<F64>>.of_pairs([(1, broken), (2, broken)])
  expect check([reordering()], [probes], _ => 0).verdict() == :passed
}

fn negate(edit sensor: ProbeFirst) { sensor.count = -sensor.count }

test "steps that undo each other beside a hidden NaN aren't a pass" {
  sensor = ProbeFirst { probe: broken, count: 1 }
  report = check([Relation("negate", :keeps, negate)], [sensor], _ => 0)
  expect report.chains == ChainCounts { passed: 2, circular: 1 }
}

// This is the same whatever its `revision`.
data Draft { probe: Hidden<F64>, revision: Int }

Draft is Compared {
  fn is_same_as(self, other: Self) -> Bool { Compared.is_same_as(@probe, other.probe) }
}

test "a type's own `is_same_as` decides for it, and a change beside it is still run" {
  (reading, count) = (each(1.0, nan), each(0, 1))
  input = (Draft { probe: Hidden(reading), revision: 1 }, 0)
  target = (Draft { probe: Hidden(reading), revision: 2 }, count)
  tally = tally_of(input, target)
  expect tally.passed == count and tally.unclear == if reading.is_nan() { 1 - count } else { 0 }
}
