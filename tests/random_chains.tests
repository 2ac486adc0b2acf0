import metamorphic { ChainCounts, Options, Relation, Tolerance, check }
import random { Rng }

fn add(edit number: Int, more: Int) { number += more }
fn add_some(edit number: Int, edit rng: Rng) { number += rng.between(1, 1000) }

fn count_down(edit number: Int) {
  if number > 0 { number -= 1 }
}

test "a long chain reaches a bug that short ones don't, and isolates it" (seed: Int) {
  relations = [Relation("add 1", :raises, add(_, 1)), Relation("add 2", :raises, add(_, 2))]
  expect check(relations, [0], number => number % 16).verdict() == :passed

  report = check(relations, [0], number => number % 16, Options { random_chains: 1, seed })
  expect report.verdict() == :failed
  for failure in report.failures {
    expect failure.steps.size == 1 and failure.lead_up.size >= 7
    expect failure.after.output < failure.before.output
  }
}

test "a slow drift is narrowed to the fewest steps that show it" {
  options = Options { random_chains: 1, random_steps: 100, tolerance: Tolerance { absolute: 20.0 } }
  report = check([Relation("add 1", :keeps, add(_, 1))], [0], number => number, options)
  expect report.failures.map(failure => failure.steps.size) == [41]
}

test "a random chain skips what doesn't apply, and ends when nothing does" (seed: Int) {
  relations = [Relation("add 0", :keeps, add(_, 0)), Relation("count down", :lowers, count_down)]
  options = Options { max_steps: 1, random_chains: 2, random_steps: Int.max_value(), seed }
  report = check(relations, [5], number => number, options)
  expect report.chains == ChainCounts { passed: 11 } and report.never_applied() == ["add 0"]
}

fn report_for(seed: Int) -> Text {
  relations = [Relation.random("add some", :keeps, add_some), Relation("add 1", :keeps, add(_, 1))]
  "{check(relations, [0], number => number, Options { random_chains: 3, seed })}"
}

test "the seed decides every random choice" {
  expect report_for(1) == report_for(1)
  expect report_for(1) != report_for(2)
}
