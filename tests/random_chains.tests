import metamorphic { ChainCounts, Options, Relation, Tolerance, check }
import random { Rng }
import ./helpers { add, append, leave_alone }

fn add_some(edit number: Int, edit rng: Rng) { number += rng.between(1, 1000) }

fn count_down(edit number: Int) {
  if number > 0 { number -= 1 }
}

test "a long chain reaches a bug that short ones don't, and isolates it" (seed: Int) {
  relations = [Relation("add 1", :raises, add(_, 1)), Relation("add 2", :raises, add(_, 2))]
  expect check(relations, [0], number => number % 16).verdict() == :passed

  report = check(relations, [0], number => number % 16, Options { random_chains: 1, seed })
  expect report.verdict() == :failed
  for failure in report.failures {
    expect failure.steps.size == 1 and failure.lead_up.size >= 7
    expect failure.after.output < failure.before.output
  }
}

test "a slow drift is narrowed to the fewest steps that show it" {
  options = Options { random_chains: 1, random_steps: 100, tolerance: Tolerance { absolute: 20.0 } }
  report = check([Relation("add 1", :keeps, add(_, 1))], [0], number => number, options)
  expect report.failures.map(failure => failure.steps.size) == [41]
}

test "a random chain skips what doesn't apply, and ends when nothing does" (seed: Int) {
  relations = [Relation("add 0", :keeps, add(_, 0)), Relation("count down", :lowers, count_down)]
  options = Options { max_steps: 1, random_chains: 2, random_steps: Int.max_value(), seed }
  report = check(relations, [5], number => number, options)
  expect report.chains == ChainCounts { passed: 11 } and report.never_applied() == ["add 0"]
}

fn report_for(seed: Int) -> Text {
  relations = [Relation.random("add some", :keeps, add_some), Relation("add 1", :keeps, add(_, 1))]
  "{check(relations, [0], number => number, Options { random_chains: 3, seed })}"
}

test "the seed decides every random choice" {
  expect report_for(1) == report_for(1)
  expect report_for(1) != report_for(2)
  expect Options {}.seed == 0
}

// These inputs are the steps that were taken, so each call of the function shows a chain.
fn note_a_draw(edit steps: List<Int>, edit rng: Rng) { steps.push(rng.below(1 << 60)) }

// Returns the chains of `random_steps` steps that were run, from this many empty inputs.
fn chains_run(relations: [Relation<List<Int>>], inputs: Size, options: Options) -> List<List<Int>> {
  var chains = List<List<Int>>()
  _ = check(relations, List.filled(inputs, List<Int>()), steps => {
    if steps.size == options.random_steps { chains.push(steps) }
    0
  }, options)

  chains
}

fn three_notes() -> List<Relation<List<Int>>> {
  List.filled_by(3, step => Relation("note {step}", :keeps, append(_, step)))
}

// There are 3^60 such chains, so two won't be the same by chance.
test "every input gets random chains, and no two are alike" (seed: Int) {
  chains = chains_run(three_notes(), 4, Options { random_chains: 3, random_steps: 60, seed })
  expect chains.size == 4 * 3 and Set.of(chains).size == chains.size
}

test "no two inputs or seeds share a random transformation's draws" (seed: i32) {
  relations = [Relation.random("draw", :keeps, note_a_draw)]
  draws = [0, 1, 2].flat_map(more => {
    options = Options { max_steps: 1, random_chains: 2, random_steps: 1, seed: Int(seed) + more }
    chains_run(relations, 4, options)
  })

  expect draws.size == 3 * 4 * 3 and Set.of(draws).size == draws.size
}

// Each pair should come up 300 times, give or take 16. The limits are six times that far out.
test "each step that applies is as likely as another, whatever came before it" {
  relations = [Relation("leave alone", :keeps, leave_alone)] + three_notes()
  options = Options { random_chains: 2700, random_steps: 4, seed: each(0..3) }
  chains = chains_run(relations, 1, options)
  for at in 0..3 {
    pairs = chains.group_by(chain => (chain[at], chain[at + 1]))
    expect pairs.size == 9 and pairs.all((_, alike) => 200 <= alike.size <= 400)
  }
}

// A step is missing from the last 1,500 by chance less than once in 10^14 runs.
test "a long chain runs to its end, and is still choosing from every relation there" {
  relations = List.filled_by(
    40,
    step => Relation("note {step}", if step % 2 == 0 { :raises } else { :lowers }, append(_, step)),
  )
  [chain] = chains_run(relations, 1, Options { max_steps: 1, random_chains: 1, random_steps: 2000 })
    else panic("one chain was asked for")
  expect Set.of(chain.last_items(1500)).size == 40
}

test "by default there are no random chains, and one has 20 steps" {
  relations = [Relation("add 1", :raises, add(_, 1))]
  expect check(relations, [0], number => number).chains == ChainCounts { passed: 3 }
  expect check(relations, [0], number => number, Options { random_chains: 1 }).chains
    == ChainCounts { passed: 3 + 20 }
}
