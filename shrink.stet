// Cuts a failure's first input down, for as long as the same steps still fail from it.
import random { Rng }
import ./amount { Amount, Slack, Span }
import ./compared { Compared }
import ./cutter { Cutter }
import ./failures { Example }
import ./model { is_broken }
import ./relation { Relation }
import ./report { PieceCount, Sample, Shrunk }
import ./trail { Trail }

// What a try has to break, and how it's judged.
internal data Target<Input: Owned> {
  steps: List<Relation<Input>>,
  slack: Slack,
  allows_undefined: Bool,
}

// Whether the function gives this sample, a try may have its output, and `span` is around that.
spec fn Target.gives<Input: Owned, Output: Owned>(
  self,
  sample: Sample<Input, Output>,
  span: Span,
  call: fn(Input) -> (Output, Amount)?,
) -> Bool {
  call(sample.input) is some((output, amount))
    and identical(output, sample.output)
    and (@allows_undefined or amount is not :undefined)
    and identical(span, @slack.around(amount))
}

// Whether the function gives these outputs for these inputs, and they break the steps' promise.
spec fn Target.is_broken_by<Input: Owned, Output: Owned>(
  self,
  before: Sample<Input, Output>,
  after: Sample<Input, Output>,
  call: fn(Input) -> (Output, Amount)?,
) -> Bool {
  call(before.input) is some((first, from))
    and identical(first, before.output)
    and call(after.input) is some((last, to))
    and identical(last, after.output)
    and (@allows_undefined or (from is not :undefined and to is not :undefined))
    and is_broken(@steps.map(step => step.effect), @slack.around(from), @slack.around(to))
}

// A run of one way's pieces. One that would reach past the last piece is moved back to end there.
data Cut { way: Int, start: Size, length: Length }

type Length = Int where it >= 1

// A cut is rejected if the function was called for it, and no try could be kept.
type Outcome = kept | declined | rejected

type Shrinker<Input: Owned + Copy + Compared, Output: Owned + Copy> {
  target: Target<Input>,
  cutters: List<Cutter<Input>>,
  // The two ends of the latest example, and the random choices that led from one to the other.
  before: Sample<Input, Output>,
  after: Sample<Input, Output>,
  choices: List<Rng>,
  // Each way's count for the latest example's first input. A way is an index into `cutters`.
  counts: List<Size>,
  // The ways in which every single piece of the latest example has been tried or declined.
  finished: Set<Int> = Set(),
  // The cuts of the latest example that were rejected.
  rejected: Set<Cut> = Set(),
  // The cuts beside the last one that was kept in each way, with the longest first.
  nearby: List<Cut> = [],
  calls_left: Int,
  rng: Rng,
}
  claim @counts == count_pieces(@cutters, @before.input)

// Whether the latest example is the earlier one, or a failure of the same steps with fewer pieces.
spec fn Shrinker.follows(
  self,
  earlier: Shrinker<Input, Output>,
  call: fn(Input) -> (Output, Amount)?,
) -> Bool {
  identical(@target, earlier.target)
    and identical(@cutters, earlier.cutters)
    and ((identical(@before, earlier.before)
        and identical(@after, earlier.after)
        and @counts == earlier.counts)
      or (@counts.sum() < earlier.counts.sum() and @target.is_broken_by(@before, @after, call)))
}

type OutOfCalls {}

// Here and below, `call` runs the function and measures its output, or returns none if it fails.
internal fn shrink<Input: Owned + Copy + Compared, Output: Owned + Copy>(
  original: Example<Input, Output>,
  target: Target<Input>,
  cutters: [Cutter<Input>],
  max_calls: Int,
  rng: Rng,
  call: fn(Input) -> (Output, Amount)?,
) -> Shrunk<Input, Output> {
  claim terminates
  claim result.pieces.map(way => way.original)
    == count_pieces(cutters, original.failure.before.input)
  claim result.pieces.map(way => way.shrunk) == count_pieces(cutters, result.before.input)

  // The result is the original example, or one with fewer pieces that really breaks the promise.
  claim (identical(result.before, original.failure.before)
      and identical(result.after, original.failure.after))
    or (target.is_broken_by(result.before, result.after, call)
      and count_pieces(cutters, result.before.input).sum()
        < count_pieces(cutters, original.failure.before.input).sum())

  counts = count_pieces(cutters, original.failure.before.input)
  var shrinker = Shrinker {
    target,
    cutters,
    before: original.failure.before,
    after: original.failure.after,
    choices: original.choices,
    counts,
    calls_left: max_calls,
    rng,
  }

  var is_stopped_at_limit = false
  shrinker.run(call) catch OutOfCalls(_) { is_stopped_at_limit = true }

  pieces = List.filled_by(cutters.size, way => {
    PieceCount { name: cutters[way].name, original: counts[way], shrunk: shrinker.counts[way] }
  })

  Shrunk { before: shrinker.before, after: shrinker.after, pieces, is_stopped_at_limit }
}

fn count_pieces<Input: Owned>(cutters: [Cutter<Input>], input: Input) -> List<Size> {
  cutters.map(cutter => cutter.pieces_in(input))
}

// A cut in one way can make room for cuts in another, so rounds go on until one keeps nothing.
fn Shrinker.run(edit self, call: fn(Input) -> (Output, Amount)?) fails OutOfCalls {
  claim @follows(old self, call)

  loop {
    decreases @counts.sum()

    total = @counts.sum()
    @run_round(call)
    if @counts.sum() == total { return }
  }
}

// Takes each unfinished way from runs of half its pieces down to single ones. The way with the
// fewest runs to try goes next, so that one which gets nowhere doesn't use up the others' calls.
fn Shrinker.run_round(edit self, call: fn(Input) -> (Output, Amount)?) fails OutOfCalls {
  claim @follows(old self, call)

  var lengths =
    List.filled_by(@counts.size, way => if @finished.has(way) { 0 } else { half(@counts[way]) })
  while @next_way(lengths) is some(way) {
    decreases lengths.sum()

    @cut_runs(way, lengths, call)
    lengths[way] = if lengths[way] == 1 { 0 } else { half(min(lengths[way], @counts[way])) }
  }
}

fn half(length: Size) -> Size { length.ceil_div(2) }

// A way whose length is zero has nothing left to try in this round.
fn Shrinker.next_way(self, lengths: [Size]) -> Int? {
  waiting = List.filled_by(lengths.size, way => way).filter(way => lengths[way] > 0)
  waiting.min_by(way => @counts[way].ceil_div(lengths[way]))
}

// Goes around a way's pieces in runs of its length, until each run has been tried since the last
// cut that was kept. One pass isn't enough, since a cut of random steps may just have been unlucky.
fn Shrinker.cut_runs(edit self, way: Int, lengths: [Size], call: fn(Input) -> (Output, Amount)?)
    fails OutOfCalls {
  proved require lengths[way] >= 1

  claim @follows(old self, call)

  length = lengths[way]
  var at = 0, tried = 0, has_looked_nearby = true
  while tried < @counts[way] and (length == 1 or length < @counts[way]) {
    decreases (@counts.sum(), @counts[way] - tried)

    if at >= @counts[way] { at = 0 }
    end = min(at + length, @counts[way])  // The last run may overlap the one before it.
    total = @counts.sum()
    match @cut(Cut { way, start: at, length }, call) {
      :kept => has_looked_nearby = false
      :declined if not has_looked_nearby => {
        @cut_nearby(lengths, call)
        has_looked_nearby = true
      }
      :declined | :rejected => {}
    }

    if @counts.sum() < total {
      tried = 0
    } else {
      tried += end - at
      at = end
    }
  }

  if length == 1 { @finished.add(way) }
}

// Tries the nearby cuts until none can be kept. A way that declines most cuts tends to accept the
// next one beside its last, perhaps after a cut in another way, and going around every piece to
// find it again would copy the input for each of them.
fn Shrinker.cut_nearby(edit self, lengths: [Size], call: fn(Input) -> (Output, Amount)?)
    fails OutOfCalls {
  claim @follows(old self, call)

  var next = 0
  while next < @nearby.size {
    decreases (
      @counts.sum(),
      @nearby.size - next,
      max(@counts[@nearby[next].way] - @nearby[next].start, 0),
    )

    cut = @nearby[next]
    count = @counts[cut.way]

    // A shorter run waits until the round has tried the longer ones.
    if cut.length < lengths[cut.way] or cut.length > half(count) {
      next += 1
      continue
    }

    match @cut(cut, call) {
      :kept => next = 0
      :declined => next += 1
      // This piece matters, but the next may not.
      :rejected if cut.length == 1 and cut.start + 1 < count => @nearby[next].start += 1
      :rejected => _ = @nearby.remove(next)
    }
  }
}

// Tries the latest example without a run of pieces.
fn Shrinker.cut(edit self, wanted: Cut, call: fn(Input) -> (Output, Amount)?) -> Outcome
    fails OutOfCalls {
  proved require wanted.length <= @counts[wanted.way]

  claim if succeeds { (result == :kept) == (@counts.sum() < (old @counts).sum()) }
  claim if succeeds and result != :kept { @nearby == old @nearby }
  claim @follows(old self, call)

  cut = Cut { ..wanted, start: min(wanted.start, @counts[wanted.way] - wanted.length) }
  if @rejected.has(cut) { return :rejected }

  input = @cutters[cut.way].without(@before.input, cut.start, cut.start + cut.length)
  counts = count_pieces(@cutters, input)
  if counts.sum() >= @counts.sum() { return :declined }

  @rejected.add(cut)  // Keeping the cut clears this again.
  (first, span) = @sample(input, call) else return :rejected
  (last, choices) = @find_failure(first, span, call) else return :rejected
  @before = first
  @after = last
  @choices = choices
  @counts = counts
  @finished.clear()
  @rejected.clear()
  @nearby.retain(other => other.way != cut.way)
  @nearby.append(cut.neighbors(@counts[cut.way]))
  @nearby.sort_by(other => -other.length)
  :kept
}

// Returns the runs on both sides of the gap that this cut left among `count` pieces, where the
// first piece follows the last. They start at twice its length, so that a way can speed up again.
fn Cut.neighbors(self, count: Size) -> List<Cut> {
  claim terminates

  var cuts = List<Cut>(), length = 2 * @length
  loop {
    decreases length

    after = if @start < count { @start } else { 0 }
    before = if @start > 0 { max(@start - length, 0) } else { count }
    cuts.append([Cut { way: @way, start: after, length }, Cut { way: @way, start: before, length }])
    if length == 1 { return cuts }
    length = length.ceil_div(2)
  }
}

const max_fresh_tries = 20

// Gives a cut all of its tries, and returns the first that can be kept.
fn Shrinker.find_failure(
  edit self,
  first: Sample<Input, Output>,
  first_span: Span,
  call: fn(Input) -> (Output, Amount)?,
) -> (Sample<Input, Output>, List<Rng>)? fails OutOfCalls {
  proved require @target.gives(first, first_span, call)

  claim identical(self, Shrinker { ..old self, calls_left: @calls_left, rng: @rng })
  claim if succeeds and result is some((last, _)) { @target.is_broken_by(first, last, call) }

  if @try_steps(first, first_span, @choices, call) is some(found) { return found }
  if not @target.steps.any(step => step.is_random()) { return none }

  for _ in 0..max_fresh_tries {
    fresh = List.filled_by(@target.steps.size, _ => random.new(@rng.next()))
    if @try_steps(first, first_span, fresh, call) is some(found) { return found }
  }

  none
}

// Takes the steps again from `first`. Returns none unless they fail, and no shorter part does.
fn Shrinker.try_steps(
  edit self,
  first: Sample<Input, Output>,
  first_span: Span,
  take choices: List<Rng>,
  call: fn(Input) -> (Output, Amount)?,
) -> (Sample<Input, Output>, List<Rng>)? fails OutOfCalls {
  proved require @target.gives(first, first_span, call)

  claim identical(self, Shrinker { ..old self, calls_left: @calls_left })
  claim if succeeds and result is some((last, _)) { @target.is_broken_by(first, last, call) }

  var last = first, trail = Trail(first_span)
  for at in 0..@target.steps.size {
    invariant identical(trail.effects, @target.steps.map(step => step.effect)[..at])
    invariant identical(trail.spans[0], first_span)

    :changed(input, drawn) = @target.steps[at].apply(last.input, edit choices[at]) else return none
    choices[at] = drawn
    (next, span) = try @sample(input, call)
    last = next
    if trail.push(@target.steps[at].effect, span) is :broken(found) {
      if found.start > 0 or at + 1 < @target.steps.size { return none }
      return (last, choices)
    }
  }

  none
}

// Calls the function. Returns none if it fails, or gives an output that can't be kept.
fn Shrinker.sample(
  edit self,
  take input: Input,
  call: fn(Input) -> (Output, Amount)?,
) -> (Sample<Input, Output>, Span)? fails OutOfCalls {
  claim identical(self, Shrinker { ..old self, calls_left: @calls_left })
  claim if succeeds and result is some((made, span)) {
    identical(made.input, old input) and @target.gives(made, span, call)
  }

  if @calls_left <= 0 { fail OutOfCalls {} }
  @calls_left -= 1
  (output, amount) = try call(input)
  if amount is :undefined and not @target.allows_undefined { return none }
  (Sample { input, output }, @target.slack.around(amount))
}
