// Tests a function whose right answers nobody knows, by how its output responds when its input is
// transformed.

pub module

import random
import ./amount { Slack }
import ./compared
import ./cutter
import ./length
import ./promise
import ./ratio
import ./relation
import ./report
import ./walk { Walk }

// What the user describes.
pub type Relation<Input: Owned> = relation.Relation<Input>
pub type Cutter<Input: Owned> = cutter.Cutter<Input>
pub type Effect = promise.Effect
pub type Ratio = ratio.Ratio
pub trait Compared = compared.Compared
pub trait Measured = amount.Measured
pub type Amount = amount.Amount
pub type Tolerance = amount.Tolerance
pub type Margin = amount.Margin
pub type RelativeMargin = amount.RelativeMargin

// What comes back.
pub type Report<Input: Owned, Output: Owned> = report.Report<Input, Output>
pub type Verdict = report.Verdict
pub type NotPassed = report.NotPassed
pub type Failure<Input: Owned, Output: Owned> = report.Failure<Input, Output>
pub type Sample<Input: Owned, Output: Owned> = report.Sample<Input, Output>
pub type Shrunk<Input: Owned, Output: Owned> = report.Shrunk<Input, Output>
pub type PieceCount = report.PieceCount
pub type Step = report.Step
pub type Promise = promise.Promise
pub type Bound = promise.Bound
pub type Tally = report.Tally
pub type ChainCounts = report.ChainCounts

pub type Length = length.Length

pub data Options {
  // Every chain up to this length is run, so the work grows as relations.size to this power.
  max_steps: Length = 3,
  // Each input also gets this many random chains, of `random_steps` steps, to reach farther.
  random_chains: Size = 0,
  random_steps: Length = 20,
  tolerance: Tolerance = Tolerance {},
  // The same seed makes the same random choices.
  seed: Int = 0,
  // Shrinking calls the function at most this many times for each failure.
  max_shrink_calls: Length = 10_000,
  // The report keeps at most this many failures, since each holds two whole inputs.
  max_failures: Length = 100,
}

// Runs `function` along chains of the relations, starting from each input. If the function fails,
// the run stops with that failure. With any `cutters`, each failure in the report is then shrunk,
// and there a failure of the function only rules out that try.
pub fn check<Input: Owned + Copy + Compared, Output: Owned + Copy + Measured, E>(
  relations: [Relation<Input>],
  inputs: [Input],
  function: fn(Input) -> Output fails E,
  options: Options = Options {},
  cutters: [Cutter<Input>] = [],
) -> Report<Input, Output> fails E {
  claim if succeeds {
    result.is_consistent() and result.failures.size <= options.max_failures
  }

  check_by(relations, inputs, function, output => Amount.of(output), options, cutters)
}

// The same, for an output that isn't a number. The relations are about what `measure` returns, such
// as a route's length, and a failure still holds the whole outputs.
pub fn check_by<Input: Owned + Copy + Compared, Output: Owned + Copy, E>(
  relations: [Relation<Input>],
  inputs: [Input],
  function: fn(Input) -> Output fails E,
  measure: fn(Output) -> Amount,
  options: Options = Options {},
  cutters: [Cutter<Input>] = [],
) -> Report<Input, Output> fails E {
  claim if succeeds {
    result.is_consistent() and result.failures.size <= options.max_failures
  }

  var run = Walk<Input, Output>.new(copy relations, Slack(options.tolerance), options.max_failures)
  for index, input in inputs {
    invariant run.is_consistent() and run.failures.limit == options.max_failures

    rng = random.stream(options.seed, index)
    var chain = run.start(index, input, rng, each => measured(function(each), measure))
    run.run_every_chain(edit chain, options.max_steps, each => measured(function(each), measure))
    for _ in 0..options.random_chains {
      run.run_random_chain(
        edit chain,
        options.random_steps,
        each => measured(function(each), measure),
      )
    }
  }

  if not cutters.is_empty() {
    rng = random.stream(options.seed, -1)  // No input has this stream.
    run.shrink_failures(cutters, options.max_shrink_calls, rng, each => {
      output = function(each) catch _ { return none }
      measured(output, measure)
    })
  }

  run.finish()
}

fn measured<Output: Owned>(take output: Output, measure: fn(Output) -> Amount) -> (Output, Amount) {
  size = measure(output)
  (output, size)
}
