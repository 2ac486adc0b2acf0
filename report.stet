// What a run found.
import ./promise { Effect, Promise }

// One call of the function under test.
pub data Sample<Input: Owned, Output: Owned> { input: Input, output: Output }

pub data Step { name: Text, effect: Effect }

// A part of a chain that broke its promise, and has no shorter failing part inside it.
pub data Failure<Input: Owned, Output: Owned> {
  before: Sample<Input, Output>,
  steps: List<Step>,
  after: Sample<Input, Output>,
  promise: Promise,
  // `before.input` came from the user's input at this index, by the steps in `lead_up`.
  input_index: Int,
  lead_up: List<Step>,
  // How often these same steps failed. The example is the first with the shortest lead-up.
  times: Int,
  // This is none if the run was given no way to cut its inputs.
  shrunk: Shrunk<Input, Output>? = none,
}

// The same steps failing from an input that was cut down, or the original example if no cut was
// kept.
pub data Shrunk<Input: Owned, Output: Owned> {
  before: Sample<Input, Output>,
  after: Sample<Input, Output>,
  // These are in the order of the ways to cut.
  pieces: List<PieceCount>,
  is_stopped_at_limit: Bool,
}

// How many pieces one way to cut counts in the first input of each example.
pub data PieceCount { name: Text, original: Int, shrunk: Int }

// Whether a failure has steps, and holds the promise that they make together.
internal spec fn Failure.is_about_its_steps(self) -> Bool {
  @steps.size > 0 and @promise.describes(@steps.map(step => step.effect))
}

// How one relation did as a single step, wherever in a chain it was tried.
pub data Tally {
  name: Text,
  passed: Int = 0,
  failed: Int = 0,
  unchanged: Int = 0,
  // The step was skipped, because a NaN in a private field hid whether it changed the input.
  unclear: Int = 0,
}

// Each chain that was run is counted once, and so is each shorter chain that it begins with.
pub data ChainCounts {
  passed: Int = 0,
  // Some part of the chain broke its promise.
  failed: Int = 0,
  // No part failed, and the chain makes no claim about its two ends.
  unclaimed: Int = 0,
  // No part failed, but the steps undid each other, so comparing the two ends shows nothing.
  circular: Int = 0,
}

pub data Report<Input: Owned, Output: Owned> {
  // There's one for each sequence of steps that failed, with the shortest first, up to the limit.
  failures: List<Failure<Input, Output>>,
  // How many more there would have been with no limit.
  failures_not_shown: Int = 0,
  // These are in the order of the relations.
  tallies: List<Tally>,
  chains: ChainCounts,
}

// Whether a report shows a failure just when it counts a failed chain, each with its right promise.
internal spec fn Report.is_consistent(self) -> Bool {
  (@failures.size > 0) == (@chains.failed > 0)
    and every failure in @failures { failure.is_about_its_steps() }
}

// A run is incomplete if nothing failed, but there were no relations, or one never applied or had
// to be skipped.
pub type Verdict = passed | failed | incomplete

pub fn Report.verdict(self) -> Verdict {
  claim (result == :failed) == (@failures.size > 0)
  claim (result == :passed)
    == (@failures.size == 0 and @tallies.size > 0 and every tally in @tallies {
      (tally.passed > 0 or tally.failed > 0) and tally.unclear <= 0
    })

  if not @failures.is_empty() { return :failed }
  if @tallies.is_empty() or @tallies.any(tally => not tally.has_applied()) { return :incomplete }
  if @tallies.any(tally => tally.unclear > 0) { return :incomplete }
  :passed
}

// Returns the names of the transformations that never changed an input.
pub fn Report.never_applied(self) -> List<Text> {
  claim result
    == @tallies.filter(tally => tally.passed <= 0 and tally.failed <= 0).map(tally => tally.name)

  @tallies.filter(tally => not tally.has_applied()).map(tally => tally.name)
}

fn Tally.has_applied(self) -> Bool { @passed > 0 or @failed > 0 }

// Holds the whole report as text, so that a test which fails with it shows why.
pub data NotPassed { verdict: Verdict, report: Text }

NotPassed is Shown {
  fn text(self) -> Text { @report }
}

// Fails unless the verdict is `:passed`. This is the way to end a test.
pub fn Report.require_pass<Input: Owned + Shown, Output: Owned + Shown>(self) fails NotPassed {
  claim fails == (@verdict() != :passed)

  @require_pass_with(input => "{input}", output => "{output}")
}

// The same, for inputs or outputs that can't be printed or are too long to read. The failure holds
// the text that `text_with` gives.
pub fn Report.require_pass_with(
  self,
  show_input: fn(Input) -> Text,
  show_output: fn(Output) -> Text,
) fails NotPassed {
  claim fails == (@verdict() != :passed)
  claim if fails NotPassed { verdict, .. } { verdict == @verdict() }

  if @verdict() != :passed {
    fail NotPassed { verdict: @verdict(), report: @text_with(show_input, show_output) }
  }
}

Report<Input: Owned + Shown, Output: Owned + Shown> is Shown {
  fn text(self) -> Text { @text_with(input => "{input}", output => "{output}") }
}

// Returns the report as text, for inputs or outputs that can't be printed or are too long to read.
pub fn Report.text_with(
  self,
  show_input: fn(Input) -> Text,
  show_output: fn(Output) -> Text,
) -> Text {
  var paragraphs: List<Text> = ["{@verdict().name.upper_ascii()}: {@chains.summary()}"]
  for failure in @failures { paragraphs.push(failure.text_with(show_input, show_output)) }
  if @failures_not_shown > 0 {
    paragraphs.push("Not shown: {@failures_not_shown.with_noun("more failure", "more failures")}.")
  }

  never_applied = @never_applied()
  if not never_applied.is_empty() { paragraphs.push(listed("Never applied:", never_applied)) }
  skipped = @tallies.filter(tally => tally.unclear > 0).map(tally => tally.name)
  if not skipped.is_empty() { paragraphs.push(listed(skipped_heading, skipped)) }

  paragraphs.join("\n\n")
}

const skipped_heading = """
  A NaN in a private field hid whether some steps changed the input. To have that record's fields
  compared, give it the line `is Compared \{ may read \}`. Steps of these were skipped:
  """

fn listed(heading: Str, names: [Text]) -> Text {
  heading + names.map(name => "\n  {name}").join("")
}

fn ChainCounts.summary(self) -> Text {
  var parts: List<Text> = ["{@passed.with_noun("chain", "chains")} passed"]
  if @failed > 0 { parts.push("{@failed.with_commas()} failed") }
  if @unclaimed > 0 { parts.push("{@unclaimed.with_commas()} made no claim") }
  if @circular > 0 {
    parts.push("{@circular.with_commas()} came back to the start")
  }

  parts.join(", ") + "."
}

fn Failure.text_with(self, show_input: fn(Input) -> Text, show_output: fn(Output) -> Text) -> Text {
  origin = "inputs[{@input_index}]" + @lead_up.map(step => ", then {step.name}").join("")
  var lines: List<Text> = [
    "The output should be {@promise}. This failed {@times.with_noun("time", "times")}.",
    "  from:   {origin}",
  ]

  if @shrunk is some(shrunk) { lines.push("  shrunk: {shrunk.summary()}") }
  before = if @shrunk is some(shrunk) { shrunk.before } else { @before }
  after = if @shrunk is some(shrunk) { shrunk.after } else { @after }
  lines.append([
    "  input:  {show_input(before.input)}",
    "  output: {show_output(before.output)}",
    @steps.map(step => "    step: {step.name} ({step.effect})").join("\n"),
    "  input:  {show_input(after.input)}",
    "  output: {show_output(after.output)}",
  ])

  lines.join("\n")
}

fn Shrunk.summary(self) -> Text {
  ways = @pieces.map(way => "{way.name} {way.original.with_commas()} to {way.shrunk.with_commas()}")
  ways.join(", ") + if @is_stopped_at_limit { ", stopped at the limit" } else { "" }
}
