// Only the first failures are kept.
import metamorphic { Options, Relation, Report, Tolerance, check }
import ./helpers { append, leave_alone, one_to, shuffling }

test "one drift gives 100 failures, and a count of the rest" {
  relations = [
    Relation("append 1", :keeps, append(_, 1)),
    Relation("append 2", :keeps, append(_, 2)),
    Relation("append 3", :keeps, append(_, 3)),
    shuffling(),
  ]

  options = Options { tolerance: Tolerance { absolute: 3.0 }, random_chains: 200 }
  report = check(relations, [one_to(20)], numbers => numbers.size, options)
  expect report.failures.size == 100 and report.failures_not_shown == 1660
  expect "{report}".ends_with("\n\nNot shown: 1,660 more failures.")
}

fn append_two_twos(edit numbers: List<Int>) { numbers.append([2, 2]) }

// "One" only fails when it's taken twice, which is seen before "two" fails by itself.
fn one_and_two(max_failures: Int, more: [Relation<List<Int>>] = []) -> Report<List<Int>, Int> {
  relations = [Relation("one", :keeps, append(_, 1)), Relation("two", :keeps, append_two_twos)]
  options = Options { max_steps: 2, tolerance: Tolerance { absolute: 0.5 }, max_failures }
  check(relations.list() + more, [[]], numbers => numbers.size, options)
}

test "a limit that's just reached leaves the report as it was" {
  report = one_and_two(2)
  expect report == one_and_two(Int.max_value()) and not "{report}".contains("Not shown")
  expect report.failures[1].steps.map(step => step.name) == ["one", "one"]
}

test "a shorter failure takes the place of a longer one that was seen first" {
  expect "{one_and_two(1)}" == """
    FAILED: 1 chain passed, 5 failed.

    The output should be exactly what it was. This failed 3 times.
      from:   inputs[0]
      input:  []
      output: 0
        step: two (keeps)
      input:  [2, 2]
      output: 2

    Not shown: 1 more failure.
    """
}

test "the count comes straight after the last failure" {
  expect "{one_and_two(1, [Relation("nothing", :keeps, leave_alone)])}".ends_with(
    "  output: 2\n\nNot shown: 1 more failure.\n\nNever applied:\n  nothing"
  )
}
