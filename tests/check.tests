// These tests see the package as its users do.
import metamorphic { Amount, ChainCounts, Options, Ratio, Relation, Sample, Tally, Tolerance }
import metamorphic { check, check_by }
import ./helpers { append, multiply, one_step, reversal, shuffling }

fn drop_zeros(edit numbers: List<Int>) { numbers.retain(number => number != 0) }

fn credit() -> Relation<List<Int>> { Relation("add 5", :raises, append(_, 5)) }
fn debit() -> Relation<List<Int>> { Relation("add -7", :lowers, append(_, -7)) }
fn doubling() -> Relation<List<Int>> { Relation("double", :scales(Ratio(2)), multiply(_, 2)) }
fn negation() -> Relation<List<Int>> { Relation("negate", :scales(Ratio(-1)), multiply(_, -1)) }
fn total(numbers: List<Int>) -> Int { numbers.sum() }

test "a function that obeys its relations passes" (numbers: List<i16>, seed: Int) {
  relations = [
    reversal(),
    credit(),
    debit(),
    doubling(),
    negation(),
    Relation("wipe", :scales(Ratio(0)), multiply(_, 0)),
    shuffling(),
  ]

  report = check(relations, [[1, 2, 3, 4, 5], numbers.map(Int)], total, Options { seed })
  expect report.verdict() == :passed and report.chains.failed == 0
}

test "a failure that only a chain reaches is narrowed to the link that breaks" {
  report = check([reversal(), credit()], [[1]], numbers => numbers.first_items(2).sum())
  expect report.verdict() == :failed
  [failure] = report.failures else panic("only reversing is at fault")
  expect failure.steps.map(step => step.name) == ["reverse"]
  expect failure.before == Sample<List<Int>, Int> { input: [1, 5, 5], output: 6 }
  expect failure.after == Sample<List<Int>, Int> { input: [5, 5, 1], output: 10 }
  expect failure.lead_up.map(step => step.name) == ["add 5", "add 5"]
}

test "every input is run, however many there are" {
  inputs: List<List<Int>> = List.filled_by(300, index => [index * 100])
  report =
    check([credit()], inputs, numbers => if numbers == [29_900, 5] { 0 } else { total(numbers) })
  expect report.chains == ChainCounts { passed: 299 * 3, failed: 3 }
  expect report.failures.map(failure => failure.input_index) == [299]
}

test "every chain is run, however long they are or however many relations there are" {
  relations = List.filled_by(40, number => Relation("add {number}", :raises, append(_, number)))
  expect check(relations, [[1]], total, Options { max_steps: 2 }).chains
    == ChainCounts { passed: 40 + 40 * 40 }
  expect check(relations[..2], [[1]], total, Options { max_steps: 9 }).chains
    == ChainCounts { passed: 2.pow(10) - 2 }
  expect check(relations[..1], [[1]], total, Options { max_steps: 100 }).chains
    == ChainCounts { passed: 100 }
}

test "a failure's example is the first of those with the shortest lead-up" {
  // Adding 5 fails from each total over 12. The first two inputs have to work their way there.
  inputs: List<List<Int>> = [[6], [11], [20], [30], [6]]
  report = check([credit()], inputs, numbers => min(total(numbers), 30 - total(numbers)))
  [failure] = report.failures else panic("one relation has one failure")
  expect failure.input_index == 2 and failure.lead_up.is_empty() and failure.before.input == [20]
  expect failure.times == 1 + 2 + 3 + 3 + 1
}

test "a mixed chain is neither passed nor failed" {
  report = check([credit(), debit()], [[1]], total, Options { max_steps: 2 })
  expect report.verdict() == :passed
  expect report.chains == ChainCounts { passed: 4, unclaimed: 2 }
}

test "a transformation that changes nothing isn't a pass, and the function isn't run on it" {
  var calls = 0
  relations = [Relation("drop zeros", :keeps, drop_zeros), credit()]
  report = check(relations, [[1]], numbers => {
    calls += 1
    total(numbers)
  })

  expect report.verdict() == :incomplete and report.never_applied() == ["drop zeros"]
  expect report.tallies[0] == Tally { name: "drop zeros", unchanged: 3 }
  expect report.chains == ChainCounts { passed: 3 } and calls == 4
}

test "every transformation that never applied is named" {
  report = check([reversal(), credit(), doubling(), debit()], [[0]], total, one_step)
  expect report.never_applied() == ["reverse", "double"]
}

test "a transformation may apply only after another one, even one that failed" {
  relations = [Relation("drop zeros", :keeps, drop_zeros), Relation("add 0", :keeps, append(_, 0))]
  report = check(relations, [[1]], numbers => numbers.size)
  expect report.never_applied().is_empty() and report.failures.size == 2
}

test "a chain that comes back to its input isn't a pass" {
  report = check([reversal()], [[1, 2]], total)
  expect report.chains == ChainCounts { passed: 2, circular: 1 }
}

test "a run with nothing to try doesn't pass" {
  expect check([credit()], [], total).verdict() == :incomplete
  expect check([], [[1]], total).verdict() == :incomplete
}

test "rounding within the tolerance isn't blamed, however it's scaled" (cents: u16) {
  relations = [Relation("times 100", :scales(Ratio(100)), multiply(_, 100)), credit()]
  options = Options { tolerance: Tolerance { absolute: 0.5 } }
  report = check(relations, [[Int(cents)]], numbers => (total(numbers) + 3) / 7, options)
  expect report.verdict() == :passed
}

test "a relative tolerance grows with the output" {
  relations = [Relation("add 5", :keeps, append(_, 5))]
  options = Options { max_steps: 1, tolerance: Tolerance { relative: 0.2 } }

  // A fifth above 10 just meets a fifth below 15.
  expect check(relations, [[10], [1000], [-15]], total, options).verdict() == :passed
  expect check(relations, [[9], [-14]], total, options).chains == ChainCounts { failed: 2 }
}

test "a failure of several steps holds the promise of them all" {
  // Each step of 10, 8, -6 is within the tolerance, but the two together aren't.
  outputs = Map<List<Int>, Int>.of_pairs([([1], 10), ([1, 0], 8), ([-1, 0], -6), ([-1], -8)])
  relations = [Relation("add 0", :raises, append(_, 0)), negation()]
  options = Options { max_steps: 2, tolerance: Tolerance { absolute: 1.0 } }
  report = check(relations, [[1]], numbers => outputs.get(numbers) else 8, options)
  expect report.failures.map(failure => (failure.steps.map(step => step.name), "{failure.promise}"))
    == [(["add 0", "negate"], "at most -1 times what it was")]
}

test "a drift is reported with all of its steps, after any shorter failure" {
  relations = [Relation("add 0", :keeps, append(_, 0)), Relation("add 9", :keeps, append(_, 9))]
  options = Options { tolerance: Tolerance { absolute: 1.0 } }
  report = check(relations, [[1]], numbers => total(numbers) + numbers.size, options)
  expect report.failures.map(failure => failure.steps.map(step => step.name).join(", "))
    == ["add 9", "add 0, add 0, add 0"]

  expect report.failures.map(failure => (failure.times, failure.lead_up.size)) == [(7, 0), (1, 0)]
}

test "an output that isn't a number is measured, and kept whole" {
  report = check_by(
    [debit()],
    [[], [3]],
    numbers => numbers.max(),
    largest => {
      if largest is some(number) { Amount.of(number) } else { :minus_infinity }
    },
  )

  [failure] = report.failures else panic("one relation has one failure")
  expect failure.before.output is none and failure.after.output == -7
}

test "a NaN never passes" {
  expect check([reversal()], [[1, 2]], _ => 0.0 / 0.0).tallies[0].passed == 0
}

data TooLong { size: Int }

test "the function's own failure stops the run" {
  expect check([credit()], [[1]], numbers => {
    if numbers.size > 2 { fail TooLong { size: numbers.size } }
    total(numbers)
  }) fails TooLong { size: 3 }
}

test "it stops at the first call too, or partway along a random chain" {
  limit = each(0, 9)
  var calls = 0
  expect check(
    [credit()],
    [[1], [2]],
    numbers => {
      calls += 1
      if numbers.size > limit { fail TooLong { size: numbers.size } }
      total(numbers)
    },
    Options { random_chains: 2 },
  ) fails TooLong { .. }

  expect calls == if limit == 0 { 1 } else { 1 + 3 + 9 }
}

test "relations that share a name are counted apart" {
  relations = [5, 6].map(number => Relation("add", :keeps, append(_, number)))
    + [Relation("add", :keeps, drop_zeros)]

  report = check(relations, [[1]], total, one_step)
  expect report.failures.map(failure => (failure.after.output, failure.times)) == [(6, 1), (7, 1)]
  expect report.tallies.map(tally => (tally.failed, tally.unchanged)) == [(1, 0), (1, 0), (0, 1)]
  expect report.never_applied() == ["add"]
}

fn swap_nan_and_one(edit number: F64) {
  number = if number.is_nan() { 1.0 } else { 0.0 / 0.0 }
}

test "a chain that comes back to a NaN isn't a pass either" {
  report = check([Relation("swap", :keeps, swap_nan_and_one)], [0.0 / 0.0], _ => 7)
  expect report.chains == ChainCounts { passed: 2, circular: 1 }
}

type Usd = Decimal(2)

fn raise_price(edit price: Usd, more: Usd) { price += more }

test "a tolerance is the decimal that was written, though its float is a little less" {
  options = Options { max_steps: 1, tolerance: Tolerance { absolute: 0.3 } }
  relations = [
    Relation("just within", :keeps, raise_price(_, 0.60)),
    Relation("over", :keeps, raise_price(_, 0.61)),
  ]
  prices: List<Usd> = [5.00]
  report = check(relations, prices, price => price, options)
  expect report.tallies.map(tally => tally.failed) == [0, 1]
}

test "an undefined output breaks every relation, before its step or after it" {
  relation = each(
    reversal(),
    credit(),
    debit(),
    doubling(),
    Relation("wipe", :scales(Ratio(0)), multiply(_, 0)),
    Relation("add 5", :adds(Ratio(5)), append(_, 5)),
  )
  is_before = each(true, false)
  options = Options { max_steps: 1, tolerance: Tolerance { absolute: 1e300, relative: 0.99 } }
  report = check([relation], [[1, 2]], numbers => {
    if (numbers == [1, 2]) == is_before { Amount.undefined } else { Amount.of(0) }
  }, options)

  expect report.chains == ChainCounts { failed: 1 }
}
