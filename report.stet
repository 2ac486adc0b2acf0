// What a run found.
import ./promise { Effect, Promise }

// One call of the function under test.
pub data Sample<Input: Owned, Output: Owned> { input: Input, output: Output }

pub data Step { name: Text, effect: Effect }

// A part of a chain that broke its promise, and has no shorter failing part inside it.
pub data Failure<Input: Owned, Output: Owned> {
  before: Sample<Input, Output>,
  steps: List<Step>,
  after: Sample<Input, Output>,
  promise: Promise,
  // `before.input` came from the user's input at this index, by the steps in `lead_up`.
  input_index: Int,
  lead_up: List<Step>,
  // How often these same steps failed. The example is the first with the shortest lead-up.
  times: Int,
}

// How one relation did as a single step, wherever in a chain it was tried.
pub data Tally { name: Text, passed: Int = 0, failed: Int = 0, unchanged: Int = 0 }

// Each chain that was run is counted once, and so is each shorter chain that it begins with.
pub data ChainCounts {
  passed: Int = 0,
  // Some part of the chain broke its promise.
  failed: Int = 0,
  // No part failed, and the chain makes no claim about its two ends.
  unclaimed: Int = 0,
  // No part failed, but the steps undid each other, so comparing the two ends shows nothing.
  circular: Int = 0,
}

pub data Report<Input: Owned, Output: Owned> {
  // There's one for each sequence of steps that failed, with the shortest first.
  failures: List<Failure<Input, Output>>,
  // These are in the order of the relations.
  tallies: List<Tally>,
  chains: ChainCounts,
}

// A run is incomplete if nothing failed, but there were no relations or one never applied.
pub type Verdict = passed | failed | incomplete

pub fn Report.verdict(self) -> Verdict {
  claim (result == :failed) == (@failures.size > 0)
  claim (result == :passed)
    == (@failures.size == 0
      and @tallies.size > 0
      and every tally in @tallies { tally.passed > 0 or tally.failed > 0 })

  if not @failures.is_empty() { return :failed }
  if @tallies.is_empty() or @tallies.any(tally => not tally.has_applied()) { return :incomplete }
  :passed
}

// Returns the names of the transformations that never changed an input.
pub fn Report.never_applied(self) -> List<Text> {
  @tallies.filter(tally => not tally.has_applied()).map(tally => tally.name)
}

fn Tally.has_applied(self) -> Bool { @passed > 0 or @failed > 0 }
