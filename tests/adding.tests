// Steps that add a known amount to the output.
import metamorphic { Amount, ChainCounts, Options, Ratio, Relation, Report, Tolerance, check }
import random { Rng }
import ./helpers { items, multiply, one_step, only_shrunk, reversal, sample }

fn add_to_each(edit numbers: List<Int>, more: Int) {
  for edit number in numbers { number += more }
}

fn warm() -> Relation<List<Int>> { Relation("warm", :adds(Ratio(10)), add_to_each(_, 10)) }
fn trimmed_sum(numbers: List<Int>) -> Int { numbers.sorted()[1..numbers.size - 1].sum() }

test "a trimmed mean goes up by just what's added" {
  report = check([warm(), reversal()], [[10, 20, 30, 40, 50]], numbers => {
    trimmed_sum(numbers) / (numbers.size - 2)
  })

  expect "{report}" == "PASSED: 13 chains passed, 1 came back to the start."
}

test "a trimmed mean that divides by the wrong count is caught" {
  report = check(
    [warm()],
    [[10, 20, 30, 40, 50]],
    numbers => trimmed_sum(numbers) / numbers.size,
    one_step,
  )
  expect "{report}" == """
    FAILED: 0 chains passed, 1 failed.

    The output should be exactly what it was, plus 10. This failed 1 time.
      from:   inputs[0]
      input:  [10, 20, 30, 40, 50]
      output: 18
        step: warm (adds 10)
      input:  [20, 30, 40, 50, 60]
      output: 24
    """
}

test "a function that always returns 0 is caught" {
  expect check([warm()], [[10, 20]], _ => 0).chains == ChainCounts { failed: 3 }
}

type Bottom = u8 where it > 0

test "with no tolerance, a step fails unless it adds just its amount" (
  first: Int,
  top: Int,
  bottom: Bottom,
) {
  error = each(-1, 0, 1)
  last = Ratio(i128(first) * bottom + top + error, bottom)
  relation = Relation("warm", :adds(Ratio(top, bottom)), add_to_each(_, 10))
  report = check([relation], [[0]], numbers => {
    if numbers == [0] { Amount.of(first) } else { Amount.finite(last) }
  }, one_step)

  expect report.verdict() == if error == 0 { :passed } else { :failed }
}

test "the tolerance is for each output, so a drift is caught over two steps" {
  options = Options { max_steps: 2, tolerance: Tolerance { absolute: 0.5 } }
  report = check([warm()], [[0]], numbers => numbers[0] + numbers[0] / 10, options)
  expect report.chains == ChainCounts { passed: 1, failed: 1 }
  [failure] = report.failures else panic("there should be one failure")
  expect failure.steps.size == 2 and failure.before.output == 0 and failure.after.output == 22
  expect "{failure.promise}" == "exactly what it was, plus 20"
  expect failure.promise.factor == Ratio(1) and failure.promise.amount == Ratio(20)
}

fn add_a_tenth(edit number: F64) { number += 0.1 }

test "the float 0.1 isn't exactly a tenth, so adding it needs a tolerance" {
  relations = [Relation("more", :adds(Ratio(1, 10)), add_a_tenth)]
  exact = check(relations, [0.0], number => number, one_step)
  expect exact.chains == ChainCounts { failed: 1 }
  expect (exact.failures[0].before.output, exact.failures[0].after.output) == (0.0, 0.1)

  options = Options { ..one_step, tolerance: Tolerance { absolute: 1e-9 } }
  expect "{check(relations, [0.0], number => number, options)}" == "PASSED: 1 chain passed."
}

test "an infinite output plus any amount is that same infinity" {
  after = each(F64.infinity(), -F64.infinity(), 7.0, 0.0 / 0.0)
  report =
    check([warm()], [[0]], numbers => if numbers == [0] { F64.infinity() } else { after }, one_step)
  expect report.verdict() == if after == F64.infinity() { :passed } else { :failed }
}

fn warm_and_shuffle(edit numbers: List<Int>, edit rng: Rng) {
  add_to_each(edit numbers, 10)
  rng.shuffle(edit numbers)
}

fn append_larger(edit numbers: List<Int>) { numbers.push(numbers.sum(number => number.abs())) }

// The middle of the range is a fraction, and obeys all of these.
test "a function that obeys its relations passes, however adding is chained with the others" (
  numbers: List<i16>,
  seed: Int,
) {
  relations = [
    Relation.random("warm and shuffle", :adds(Ratio(10)), warm_and_shuffle),
    Relation("cool", :adds(Ratio(-3)), add_to_each(_, -3)),
    Relation("append a larger one", :raises, append_larger),
    Relation("double", :scales(Ratio(2)), multiply(_, 2)),
    Relation("negate", :scales(Ratio(-1)), multiply(_, -1)),
    Relation("wipe", :scales(Ratio(0)), multiply(_, 0)),
  ]

  report = check(
    relations,
    [[1] + numbers.first_items(5).map(Int)],
    input => {
      sorted = input.sorted()
      Amount.finite(Ratio(sorted[0] + sorted[sorted.size - 1], 2))
    },
    Options { random_chains: 2, random_steps: 10, seed },
  )

  expect report.verdict() == :passed
}

fn sum_of_eight_ones(options: Options) -> Report<List<Int>, Int> {
  check([warm()], [List.filled(8, 1)], numbers => numbers.sum(), options, [items()])
}

test "a step that adds is shrunk like any other" {
  shrunk = only_shrunk(sum_of_eight_ones(one_step))
  expect shrunk.before == sample([1, 1], 2) and shrunk.after == sample([11, 11], 22)
  expect "{sum_of_eight_ones(Options { ..one_step, max_shrink_calls: 2 })}" == """
    FAILED: 0 chains passed, 1 failed.

    The output should be exactly what it was, plus 10. This failed 1 time.
      from:   inputs[0]
      shrunk: items 8 to 4, stopped at the limit
      input:  [1, 1, 1, 1]
      output: 4
        step: warm (adds 10)
      input:  [11, 11, 11, 11]
      output: 44
    """
}
