// Ending a test whose inputs or outputs don't print, or are too long to read.
import metamorphic { Amount, NotPassed, Relation, Report, Tally, Verdict, check, check_by }
import ./helpers { one_step, one_to, reversal }

fn first_item_report(input: List<Int>) -> Report<List<Int>, Int?> {
  check_by(
    [reversal()],
    [input],
    numbers => numbers.first(),
    first => if first is some(number) { Amount.of(number) } else { :undefined },
    one_step,
  )
}

fn show_list(numbers: List<Int>) -> Text { "{numbers}" }

fn show_first(first: Int?) -> Text {
  if first is some(number) { "{number}" } else { "nothing" }
}

test "a test with an optional output can end in a pass" {
  expect first_item_report([3, 1, 3, 3]).require_pass_with(show_list, show_first) succeeds
}

test "a test with an optional output can end with its verdict and its report" {
  (input, verdict) = each(([1, 2].list(), Verdict.failed), ([7].list(), Verdict.incomplete))
  report = first_item_report(input)
  text = report.text_with(show_list, show_first)
  expect report.require_pass_with(show_list, show_first) fails NotPassed { verdict, report: text }
}

test "a failure on a long input can be made short enough to read" {
  input = one_to(2000)
  report = check([reversal()], [input], numbers => numbers[0], one_step)
  report.require_pass_with(numbers => "{numbers.size} items", first => "{first}") catch problem {
    expect "{problem}" == """
      FAILED: 0 chains passed, 1 failed.

      The output should be exactly what it was. This failed 1 time.
        from:   inputs[0]
        input:  2000 items
        output: 1
          step: reverse (keeps)
        input:  2000 items
        output: 2000
      """

    return
  }

  panic("a failed run got through")
}

// This can't be printed.
type Secret { number: Int }
type Small = Int where -1 <= it <= 2

fn add_to_secret(edit secret: Secret, more: Int) { secret.number += more }

fn show_input(secret: Secret, padding: Size) -> Text { "in {secret.number}".pad_end(padding) }

fn show_output(output: Secret?) -> Text {
  if output is some(secret) { "out {secret.number}" } else { "nothing" }
}

// Returns the failure that `end` fails with, if any.
fn ending_of(end: fn() fails NotPassed) -> NotPassed? {
  end() catch problem { return problem }
  none
}

test "any run ends a test just if it didn't pass, with its verdict and all of its text" (
  steps: [Small; 2],
  slope: Small,
) {
  padding = each(0, 20_000)
  report = check_by(
    steps.map(more => Relation("add {more}", :raises, add_to_secret(_, more))),
    [Secret { number: 0 }],
    secret => some(Secret { number: secret.number * slope }),
    output => Amount.of(output?.number else panic("there's always an output")),
    one_step,
  )

  verdict: Verdict = if steps.any(more => more * slope < 0) {
    :failed
  } else if steps.has(0) {
    :incomplete
  } else {
    :passed
  }

  text = report.text_with(input => show_input(input, padding), show_output)
  ending =
    ending_of(() => report.require_pass_with(input => show_input(input, padding), show_output))
  expect ending == if verdict == :passed { none } else { some(NotPassed { verdict, report: text }) }
}

test "both ways of ending a test agree, on any tallies" (tallies: List<Tally>) {
  run = check([reversal()], [each([1, 1].list(), [1, 2].list())], numbers => numbers[0])
  report = Report { ..run, tallies }
  ending = ending_of(() => report.require_pass_with(show_list, first => "{first}"))
  expect ending == ending_of(() => report.require_pass())
  expect (ending is none) == (report.verdict() == :passed)
}
