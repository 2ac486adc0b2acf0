// A random transformation is drawn again when it leaves its input unchanged.
import metamorphic { ChainCounts, Options, Relation, Sample, Tally, check }
import random { Rng }
import ./helpers { one_step, shuffling, which_draw }

test "a shuffle of two items passes a sum and fails a first item, whatever the seed" {
  options = Options { max_steps: 1, seed: each(0..100) }
  expect check([shuffling()], [[1, 2]], numbers => numbers.sum(), options).verdict() == :passed

  report = check([shuffling()], [[1, 2]], numbers => numbers[0], options)
  expect report.verdict() == :failed
  [failure] = report.failures else panic("one relation has one failure")
  expect failure.before == Sample<List<Int>, Int> { input: [1, 2], output: 1 }
  expect failure.after == Sample<List<Int>, Int> { input: [2, 1], output: 2 }
}

test "a bug that only two items show isn't hidden by a longer input that passes" {
  report = check(
    [shuffling()],
    [[1, 2], [1, 2, 3, 4, 5]],
    numbers => if numbers.size == 2 { numbers[0] } else { numbers.sum() },
    Options { max_steps: 1, seed: each(0..100) },
  )

  expect report.chains == ChainCounts { passed: 1, failed: 1 }
}

test "an unlucky draw doesn't end a random chain" {
  var calls = 0
  options = Options { max_steps: 1, random_chains: 1, random_steps: 20, seed: 0 }
  report = check([shuffling()], [[1, 2]], numbers => {
    calls += 1
    numbers.sum()
  }, options)

  expect calls == 22 and report.tallies == [Tally { name: "shuffle", passed: 21 }]
  expect report.chains == ChainCounts { passed: 11, circular: 10 }
}

test "a step whose draws all change nothing counts once as unchanged" {
  var calls = 0
  report = check([shuffling()], [[7]], numbers => {
    calls += 1
    numbers.sum()
  }, one_step)

  expect calls == 1 and report.tallies == [Tally { name: "shuffle", unchanged: 1 }]
  expect report.chains == ChainCounts {} and report.never_applied() == ["shuffle"]
  expect report.verdict() == :incomplete
}

fn note_if_lucky(edit draws: List<Int>, edit rng: Rng, lucky: List<Int>) {
  draw = which_draw(edit rng)
  if lucky.has(draw) { draws.push(draw) }
}

test "each step is the first of up to 20 draws that changes the input" {
  first = each(0, 1, 19, 20, 39, 40)
  lucky: List<Int> = [first, first + each(1, 2, 20, 21)]

  // There are three steps from the empty list: one exhaustive, and two that are random chains.
  var expected: List<List<Int>> = [[]], tally = Tally { name: "note" }, next = 0
  for _ in 0..3 {
    if lucky.first_where(draw => next <= draw < next + 20) is some(draw) {
      expected.push([draw])
      tally.passed += 1
      next = draw + 1
    } else {
      tally.unchanged += 1
      next += 20
    }
  }

  var seen = List<List<Int>>()
  relations = [Relation.random("note", :keeps, note_if_lucky(_, _, lucky))]
  report = check(
    relations,
    [[]],
    draws => {
      seen.push(draws)
      0
    },
    Options { max_steps: 1, random_chains: 2, random_steps: 1 },
  )

  expect seen == expected and report.tallies == [tally]
}
