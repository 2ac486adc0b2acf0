// Only the first failures are kept.
import metamorphic { ChainCounts, Options, Relation, Tolerance, check }
import random { Rng }
import ./lists { one_to }

fn append(edit numbers: List<Int>, more: List<Int>) { numbers.append(more) }
fn shuffle(edit numbers: List<Int>, edit rng: Rng) { rng.shuffle(edit numbers) }

test "one drift gives 100 failures, and a count of the rest" {
  relations = [
    Relation("append 1", :keeps, append(_, [1])),
    Relation("append 2", :keeps, append(_, [2])),
    Relation("append 3", :keeps, append(_, [3])),
    Relation.random("shuffle", :keeps, shuffle),
  ]

  options = Options { tolerance: Tolerance { absolute: 3.0 }, random_chains: 200 }
  report = check(relations, [one_to(20)], numbers => numbers.size, options)
  expect report.failures.size == 100
  expect "{report}".contains("\n\nNot shown: ")
}
