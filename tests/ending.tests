// Ending a test whose inputs or outputs don't print, or are too long to read.
import metamorphic { Amount, NotPassed, Options, Relation, Report, Verdict, check, check_by }

fn reverse_all(edit numbers: List<Int>) { numbers.reverse() }
fn reversal() -> Relation<List<Int>> { Relation("reverse", :keeps, reverse_all) }

fn first_item_report(input: List<Int>) -> Report<List<Int>, Int?> {
  check_by(
    [reversal()],
    [input],
    numbers => numbers.first(),
    first => if first is some(number) { Amount.of(number) } else { :undefined },
    Options { max_steps: 1 },
  )
}

fn show_list(numbers: List<Int>) -> Text { "{numbers}" }
fn show_first(first: Int?) -> Text { if first is some(number) { "{number}" } else { "nothing" } }

test "a test with an optional output can end in a pass" {
  expect first_item_report([3, 1, 3, 3]).require_pass_with(show_list, show_first) succeeds
}

test "a test with an optional output can end with its verdict and its report" {
  (input, verdict) = each(([1, 2].list(), Verdict.failed), ([7].list(), Verdict.incomplete))
  report = first_item_report(input)
  text = report.text_with(show_list, show_first)
  expect report.require_pass_with(show_list, show_first) fails NotPassed { verdict, report: text }
}

test "a failure on a long input can be made short enough to read" {
  input = List.filled_by(2000, at => at + 1)
  report = check([reversal()], [input], numbers => numbers[0], Options { max_steps: 1 })
  report.require_pass_with(numbers => "{numbers.size} items", first => "{first}") catch problem {
    expect "{problem}" == """
      FAILED: 0 chains passed, 1 failed.

      The output should be exactly what it was. This failed 1 time.
        from:   inputs[0]
        input:  2000 items
        output: 1
          step: reverse (keeps)
        input:  2000 items
        output: 2000
      """

    return
  }

  panic("a failed run got through")
}
