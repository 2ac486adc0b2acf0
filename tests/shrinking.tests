// Cutting a failure's input down to the pieces that matter.
import metamorphic { ChainCounts, Cutter, Options, PieceCount, Ratio, Relation, Report }
import metamorphic { NotPassed, Shrunk, Tolerance, check }
import sim
import tasks { StopReport }
import ./helpers { Refused, append, count_items, items, multiply, nan, one_step, one_to }
import ./helpers { only_shrunk, reversal, sample }

// Also returns how often the function was called.
fn first_multiple_run(options: Options) -> (Report<List<Int>, Int>, Int) {
  var calls = 0
  report = check(
    [reversal()],
    [one_to(2000)],
    numbers => {
      calls += 1
      numbers.first_where(number => number % 700 == 0) else 0
    },
    options,
    [items()],
  )

  (report, calls)
}

test "2,000 items shrink to the two that matter, and the original example stays" {
  (report, calls) = first_multiple_run(one_step)
  expect calls < 500 and report.chains == ChainCounts { failed: 1 }
  expect report.failures[0].before == sample(one_to(2000), 700)
  expect only_shrunk(report) == Shrunk {
    before: sample([700, 1400], 700),
    after: sample([1400, 700], 1400),
    pieces: [PieceCount { name: "items", original: 2000, shrunk: 2 }],
    is_stopped_at_limit: false,
  }
}

test "at the limit, the latest example stands" {
  (report, calls) = first_multiple_run(Options { ..one_step, max_shrink_calls: 10 })
  shrunk = only_shrunk(report)
  expect calls == 12 and shrunk.is_stopped_at_limit
  expect shrunk.before.output == 700 and shrunk.after.output == 1400
  expect shrunk.before.input.size < 2000 and shrunk.pieces[0].shrunk == shrunk.before.input.size
}

test "the limit only stops shrinking that needs another call" {
  needed = first_multiple_run(one_step).1 - 2
  max_shrink_calls = each(1, 2, needed - 1, needed, needed + 1, Int.max_value())
  (report, calls) = first_multiple_run(Options { ..one_step, max_shrink_calls })
  expect calls - 2 == min(needed, max_shrink_calls)
  expect only_shrunk(report).is_stopped_at_limit == (max_shrink_calls < needed)
}

test "each failure gets 10,000 calls, and keeps its original example if no cut is kept" {
  var calls = 0
  relations = [reversal(), Relation("append a zero", :keeps, append(_, 0))]
  report = check(
    relations,
    [one_to(3000)],
    numbers => {
      calls += 1
      if numbers.size < 3000 { 0 } else { numbers[numbers.size - 1] }
    },
    one_step,
    [items()],
  )

  expect calls == 3 + 2 * 10_000
  for failure in report.failures {
    expect failure.shrunk == Shrunk {
      before: failure.before,
      after: failure.after,
      pieces: [PieceCount { name: "items", original: 3000, shrunk: 3000 }],
      is_stopped_at_limit: true,
    }
  }
}

test "a try isn't kept if a shorter part of its steps fails" {
  report = check(
    [Relation("append a zero", :keeps, append(_, 0))],
    [one_to(6)],
    numbers => if numbers.size < 3 { 0 } else { numbers.size },
    Options { max_steps: 2, tolerance: Tolerance { absolute: 0.5 } },
    [items()],
  )

  shrunk = only_shrunk(report)
  failure = report.failures[0]
  expect (failure.steps.size, failure.before.output, failure.after.output) == (2, 6, 8)
  expect (shrunk.before.input.size, shrunk.before.output, shrunk.after.output) == (3, 3, 5)
}

test "a try isn't kept if a step leaves its input unchanged" {
  relations = [Relation("double", :scales(Ratio(2)), multiply(_, 2))]
  shrunk = only_shrunk(check(relations, [[0, 5, 0]], all => all.sum() + 1, one_step, [items()]))
  expect shrunk.before == sample([5], 6) and shrunk.after == sample([10], 11)
}

test "a try isn't kept for an undefined output that the original didn't have" {
  report = check(
    [reversal()],
    [one_to(10)],
    numbers => if numbers.size < 4 { nan } else { F64(numbers[0]) },
    one_step,
    [items()],
  )

  expect only_shrunk(report).before.input.size == 4
}

test "if either original output is undefined, a try's may be, even after one that wasn't" {
  undefined_first = each(1, 10)
  report = check(
    [reversal()],
    [one_to(10)],
    numbers => {
      is_undefined = numbers.size < 4 or (numbers.size == 10 and numbers[0] == undefined_first)
      if is_undefined { nan } else { F64(numbers[0]) }
    },
    one_step,
    [items()],
  )

  expect only_shrunk(report).before.input.size == 2
}

fn reverse_unless_ten(edit numbers: List<Int>) {
  if numbers.size != 10 { numbers.reverse() }
}

test "an undefined output in the lead-up isn't one of the original example's" {
  report = check(
    [
      Relation("append a zero", :keeps, append(_, 0)),
      Relation("reverse", :keeps, reverse_unless_ten),
    ],
    [one_to(10)],
    numbers => if numbers.size < 4 or numbers.size == 10 { nan } else { F64(numbers[0]) },
    Options { max_steps: 2 },
    [items()],
  )

  failure = report.failures[1]
  expect failure.lead_up.size == 1 and (try failure.shrunk).before.input.size == 4
}

test "a try isn't kept if the function fails, and the run goes on" {
  report = check(
    [reversal()],
    [one_to(10)],
    numbers => {
      if numbers.size < 4 { fail Refused {} }
      numbers[0]
    },
    one_step,
    [items()],
  )

  expect only_shrunk(report).before.input.size == 4
}

fn first_of_at_least_four(numbers: List<Int>) -> Int {
  if numbers.size < 4 { panic("there are too few items") }
  numbers[0]
}

test "a panic of the function on a cut input ends the run" {
  uncut = check([reversal()], [one_to(10)], first_of_at_least_four, one_step)
  expect uncut.chains == ChainCounts { failed: 1 }
  expect (uncut.failures[0].before.output, uncut.failures[0].after.output) == (1, 10)

  sim.allow_panics(1)
  expect tasks.isolated(() => {
    check([reversal()], [one_to(10)], first_of_at_least_four, one_step, [items()]).verdict()
  }) fails StopReport { .. }
}

fn remove_down_to_four(edit numbers: List<Int>, start: Int, end: Int) {
  if numbers.size - (end - start) >= 4 { numbers.remove_range(start, end) }
}

test "the function isn't called for a cut that's declined" {
  var sizes = List<Int>()
  report = check(
    [reversal()],
    [one_to(10)],
    numbers => {
      sizes.push(numbers.size)
      numbers[0]
    },
    one_step,
    [Cutter("items", count_items, remove_down_to_four)],
  )

  expect only_shrunk(report).before.input.size == 4 and sizes == [10, 10, 5, 5, 4, 4]
}

data TaxReturn { incomes: List<Int>, deductions: List<Int> }

fn reverse_incomes(edit form: TaxReturn) { form.incomes.reverse() }
fn count_incomes(form: TaxReturn) -> Int { form.incomes.size }
fn count_deductions(form: TaxReturn) -> Int { form.deductions.size }

fn remove_incomes(edit form: TaxReturn, start: Int, end: Int) {
  if form.incomes.size - (end - start) < form.deductions.size { return }
  form.incomes.remove_range(start, end)
}

fn remove_deductions(edit form: TaxReturn, start: Int, end: Int) {
  form.deductions.remove_range(start, end)
}

fn tax_report(
  form: TaxReturn,
  function: fn(TaxReturn) -> Int,
  options: Options = one_step,
) -> Report<TaxReturn, Int> {
  cutters = [
    Cutter("incomes", count_incomes, remove_incomes),
    Cutter("deductions", count_deductions, remove_deductions),
  ]

  check([Relation("reverse", :keeps, reverse_incomes)], [form], function, options, cutters)
}

fn first_income(form: TaxReturn) -> Int { form.incomes.first() else 0 }

test "a cut in one way makes room for cuts in another" {
  form = TaxReturn { incomes: [1, 2, 3], deductions: [4, 5, 6] }
  expect only_shrunk(tax_report(form, first_income)).pieces == [
    PieceCount { name: "incomes", original: 3, shrunk: 2 },
    PieceCount { name: "deductions", original: 3, shrunk: 0 },
  ]
}

test "a way that had to wait for another still gets its long runs" {
  form = TaxReturn { incomes: one_to(20_000), deductions: one_to(20_000) }
  report = tax_report(form, first_income, Options { ..one_step, max_shrink_calls: 100 })
  expect only_shrunk(report).pieces.map(count => count.shrunk) == [2, 0]
}

test "a way that gets nowhere doesn't use up the calls of a later one" {
  report = tax_report(
    TaxReturn { incomes: one_to(2000), deductions: one_to(100) },
    form => if form.incomes.size == 2000 { form.incomes[0] } else { 0 },
    Options { ..one_step, max_shrink_calls: 100 },
  )

  expect only_shrunk(report).pieces.map(count => count.shrunk) == [2000, 0]
}

test "a run with no failure makes no extra call" {
  var calls = 0
  report = check(
    [reversal()],
    [one_to(10)],
    numbers => {
      calls += 1
      numbers.sum()
    },
    cutters: [items()],
  )

  expect report.verdict() == :passed and calls == 4
}

test "with no way to cut, nothing is shrunk" {
  expect check([reversal()], [one_to(10)], numbers => numbers[0]).failures[0].shrunk is none
}

test "every form of the text shows the shrunk example in place of the original" {
  relations = [Relation("double", :scales(Ratio(2)), multiply(_, 2))]
  report = check(relations, [List.filled(2000, 5)], all => all.sum() + 1, one_step, [items()])
  text = """
    FAILED: 0 chains passed, 1 failed.

    The output should be exactly 2 times what it was. This failed 1 time.
      from:   inputs[0]
      shrunk: items 2,000 to 1
      input:  [5]
      output: 6
        step: double (scales by 2)
      input:  [10]
      output: 11
    """

  ending = NotPassed { verdict: :failed, report: text }
  expect "{report}" == text and report.text_with(all => "{all}", sum => "{sum}") == text
  expect report.require_pass() fails ending
  expect report.require_pass_with(all => "{all}", sum => "{sum}") fails ending
}

test "the text says so if the limit stopped the shrinking" {
  expect "{first_multiple_run(one_step).0}".contains("\n  shrunk: items 2,000 to 2\n")

  text = "{first_multiple_run(Options { ..one_step, max_shrink_calls: 10 }).0}"
  expect text.contains("\n  shrunk: items 2,000 to 1,500, stopped at the limit\n")
  expect text.contains("\n  output: 700\n") and text.ends_with("\n  output: 1400")
}

test "the text has every way in the order given, even one with nothing to cut" {
  report = tax_report(TaxReturn { incomes: [1, 2, 3], deductions: [4, 5, 6] }, first_income)
  expect "{report}".contains("\n  shrunk: incomes 3 to 2, deductions 3 to 0\n")

  uncut = tax_report(TaxReturn { incomes: [1, 2], deductions: [] }, first_income)
  expect "{uncut}".contains("\n  shrunk: incomes 2 to 2, deductions 0 to 0\n")
}
