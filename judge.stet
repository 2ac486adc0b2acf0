// Judges a cut, by taking a failure's steps again from the cut input. If they still fail, that
// becomes the latest example. shrink.stet chooses the cuts.
import random { Rng }
import ./amount { Amount, Slack, Span }
import ./compared { Compared }
import ./cutter { Cutter }
import ./failures { Example }
import ./model { is_broken }
import ./relation { Relation }
import ./report { Sample }
import ./trail { Trail }

// What a try has to break, and how it's judged.
internal data Target<Input: Owned> {
  steps: List<Relation<Input>>,
  slack: Slack,
  allows_undefined: Bool,
}

// Whether the function gives this sample, a try may have its output, and `span` is around that.
spec fn Target.gives<Input: Owned, Output: Owned>(
  self,
  sample: Sample<Input, Output>,
  span: Span,
  call: fn(Input) -> (Output, Amount)?,
) -> Bool {
  call(sample.input) is some((output, amount))
    and identical(output, sample.output)
    and (@allows_undefined or amount is not :undefined)
    and identical(span, @slack.around(amount))
}

// Whether the function gives these outputs for these inputs, and they break the steps' promise.
internal spec fn Target.is_broken_by<Input: Owned, Output: Owned>(
  self,
  before: Sample<Input, Output>,
  after: Sample<Input, Output>,
  call: fn(Input) -> (Output, Amount)?,
) -> Bool {
  call(before.input) is some((first, from))
    and identical(first, before.output)
    and call(after.input) is some((last, to))
    and identical(last, after.output)
    and (@allows_undefined or (from is not :undefined and to is not :undefined))
    and is_broken(@steps.map(step => step.effect), @slack.around(from), @slack.around(to))
}

// The pieces `start..end` of one way. A way is an index into the user's cutters.
internal data Cut { way: Int, start: Int, end: Int }

// A cut is declined if it left no fewer pieces, and then the function isn't called. It's rejected
// if the function was called, and no try could be kept.
internal type Outcome = kept | declined | rejected

internal type OutOfCalls {}

internal type Judge<Input: Owned + Copy + Compared, Output: Owned + Copy> {
  internal readonly target: Target<Input>,
  internal readonly cutters: List<Cutter<Input>>,
  // The two ends of the latest example, and the random choices that led from one to the other.
  internal readonly before: Sample<Input, Output>,
  internal readonly after: Sample<Input, Output>,
  choices: List<Rng>,
  // Each way's count for the latest example's first input.
  internal readonly counts: List<Size>,
  calls_left: Int,
  rng: Rng,
}
  claim @counts == count_pieces(@cutters, @before.input)

// Whether the latest example is the earlier one, or a failure of the same steps with fewer pieces.
internal spec fn Judge.has_only_shrunk_since(
  self,
  earlier: Judge<Input, Output>,
  call: fn(Input) -> (Output, Amount)?,
) -> Bool {
  identical(@target, earlier.target)
    and identical(@cutters, earlier.cutters)
    and ((identical(@before, earlier.before)
        and identical(@after, earlier.after)
        and @counts == earlier.counts)
      or (@counts.sum() < earlier.counts.sum() and @target.is_broken_by(@before, @after, call)))
}

internal fn Judge.new(
  original: Example<Input, Output>,
  target: Target<Input>,
  cutters: [Cutter<Input>],
  max_calls: Int,
  rng: Rng,
) -> Judge<Input, Output> {
  Judge {
    target,
    cutters,
    before: original.failure.before,
    after: original.failure.after,
    choices: original.choices,
    counts: count_pieces(cutters, original.failure.before.input),
    calls_left: max_calls,
    rng,
  }
}

internal fn count_pieces<Input: Owned>(cutters: [Cutter<Input>], input: Input) -> List<Size> {
  cutters.map(cutter => cutter.pieces_in(input))
}

// Tries the latest example without a run of pieces. Here and below, `call` runs the function and
// measures its output, or returns none if it fails.
internal fn Judge.try_cut(edit self, cut: Cut, call: fn(Input) -> (Output, Amount)?) -> Outcome
    fails OutOfCalls {
  proved require 0 <= cut.start < cut.end <= @counts[cut.way]

  claim if succeeds { (result == :kept) == (@counts.sum() < (old @counts).sum()) }
  claim @has_only_shrunk_since(old self, call)

  input = @cutters[cut.way].without(@before.input, cut.start, cut.end)
  counts = count_pieces(@cutters, input)
  if counts.sum() >= @counts.sum() { return :declined }

  (first, span) = @sample(input, call) else return :rejected
  (last, choices) = @find_failure(first, span, call) else return :rejected
  @before = first
  @after = last
  @choices = choices
  @counts = counts
  :kept
}

const max_fresh_tries = 20

// Gives a cut all of its tries. Returns the last call and the choices of the first that can be
// kept.
fn Judge.find_failure(
  edit self,
  first: Sample<Input, Output>,
  first_span: Span,
  call: fn(Input) -> (Output, Amount)?,
) -> (Sample<Input, Output>, List<Rng>)? fails OutOfCalls {
  proved require @target.gives(first, first_span, call)

  claim identical(self, Judge { ..old self, calls_left: @calls_left, rng: @rng })
  claim if succeeds and result is some((last, _)) { @target.is_broken_by(first, last, call) }

  if @try_steps(first, first_span, @choices, call) is some(found) { return found }
  if not @target.steps.any(step => step.is_random()) { return none }

  for _ in 0..max_fresh_tries {
    fresh = List.filled_by(@target.steps.size, _ => random.new(@rng.next()))
    if @try_steps(first, first_span, fresh, call) is some(found) { return found }
  }

  none
}

// Takes the steps again from `first`. Returns none unless they fail, and no shorter part does.
fn Judge.try_steps(
  edit self,
  first: Sample<Input, Output>,
  first_span: Span,
  take choices: List<Rng>,
  call: fn(Input) -> (Output, Amount)?,
) -> (Sample<Input, Output>, List<Rng>)? fails OutOfCalls {
  proved require @target.gives(first, first_span, call)

  claim identical(self, Judge { ..old self, calls_left: @calls_left })
  claim if succeeds and result is some((last, _)) { @target.is_broken_by(first, last, call) }

  var last = first, trail = Trail(first_span)
  for at in 0..@target.steps.size {
    invariant identical(trail.effects, @target.steps.map(step => step.effect)[..at])
    invariant identical(trail.spans[0], first_span)

    :changed(input, drawn) = @target.steps[at].apply(last.input, edit choices[at]) else return none
    choices[at] = drawn
    (next, span) = try @sample(input, call)
    last = next
    if trail.push(@target.steps[at].effect, span) is :broken(found) {
      if found.start > 0 or at + 1 < @target.steps.size { return none }
      return (last, choices)
    }
  }

  none
}

// Calls the function. Returns none if it fails, or gives an output that can't be kept.
fn Judge.sample(
  edit self,
  take input: Input,
  call: fn(Input) -> (Output, Amount)?,
) -> (Sample<Input, Output>, Span)? fails OutOfCalls {
  claim identical(self, Judge { ..old self, calls_left: @calls_left })
  claim if succeeds and result is some((made, span)) {
    identical(made.input, old input) and @target.gives(made, span, call)
  }

  if @calls_left <= 0 { fail OutOfCalls {} }
  @calls_left -= 1
  (output, amount) = try call(input)
  if amount is :undefined and not @target.allows_undefined { return none }
  (Sample { input, output }, @target.slack.around(amount))
}
