// Cuts a failure's first input down, for as long as the same steps still fail from it. This file
// chooses which cut to try next, and judge.stet says whether it can be kept.
import random { Rng }
import ./amount { Amount }
import ./compared { Compared }
import ./cutter { Cutter }
import ./failures { Example }
import ./judge { Cut, Judge, OutOfCalls, Outcome, Target, count_pieces }
import ./length { Length }
import ./report { PieceCount, Shrunk }

// Here and below, `call` runs the function and measures its output, or returns none if it fails.
internal fn shrink<Input: Owned + Copy + Compared, Output: Owned + Copy>(
  original: Example<Input, Output>,
  target: Target<Input>,
  cutters: [Cutter<Input>],
  max_calls: Int,
  rng: Rng,
  call: fn(Input) -> (Output, Amount)?,
) -> Shrunk<Input, Output> {
  claim terminates
  claim result.pieces.map(way => way.original)
    == count_pieces(cutters, original.failure.before.input)
  claim result.pieces.map(way => way.shrunk) == count_pieces(cutters, result.before.input)

  // The result is the original example, or one with fewer pieces that really breaks the promise.
  claim (identical(result.before, original.failure.before)
      and identical(result.after, original.failure.after))
    or (target.is_broken_by(result.before, result.after, call)
      and count_pieces(cutters, result.before.input).sum()
        < count_pieces(cutters, original.failure.before.input).sum())

  var shrinker = Shrinker { judge: Judge(original, target, cutters, max_calls, rng) }
  counts = copy shrinker.judge.counts
  var is_stopped_at_limit = false
  shrinker.run(call) catch OutOfCalls(_) { is_stopped_at_limit = true }

  pieces = List.filled_by(cutters.size, way => {
    PieceCount { name: cutters[way].name, original: counts[way], shrunk: shrinker.count(way) }
  })

  Shrunk { before: shrinker.judge.before, after: shrinker.judge.after, pieces, is_stopped_at_limit }
}

// What's remembered of earlier cuts, in order to choose the next.
type Shrinker<Input: Owned + Copy + Compared, Output: Owned + Copy> {
  judge: Judge<Input, Output>,
  // The ways in which every single piece of the latest example has been tried or declined.
  finished: Set<Int> = Set(),
  // The cuts of the latest example that were rejected.
  rejected: Set<Cut> = Set(),
  // The spots beside the last cut that was kept in each way, with the longest first.
  nearby: List<Spot> = [],
}

fn Shrinker.count(self, way: Int) -> Size { @judge.counts[way] }

// Where to look for a run of some length. It only becomes a Cut when its turn comes, since a cut in
// another way may change how many pieces its own way has until then.
data Spot { way: Int, position: Size, length: Length }

// Returns the run that starts at this spot, or the last run if too few of the pieces come after it.
fn Spot.cut_among(self, count: Size) -> Cut {
  proved require @length <= count

  claim 0 <= result.start < result.end <= count

  end = min(@position + @length, count)
  Cut { way: @way, start: end - @length, end }
}

// A cut in one way can make room for cuts in another, so rounds go on until one keeps nothing.
fn Shrinker.run(edit self, call: fn(Input) -> (Output, Amount)?) fails OutOfCalls {
  claim @judge.has_only_shrunk_since(old @judge, call)

  loop {
    decreases @judge.counts.sum()

    total = @judge.counts.sum()
    @run_round(call)
    if @judge.counts.sum() == total { return }
  }
}

// Takes each unfinished way from runs of half its pieces down to single ones.
fn Shrinker.run_round(edit self, call: fn(Input) -> (Output, Amount)?) fails OutOfCalls {
  claim @judge.has_only_shrunk_since(old @judge, call)

  // The length of each way's next runs, or none if it has nothing left to try in this round.
  var lengths = List.filled_by(@judge.counts.size, way => {
    if @finished.has(way) { none } else { half(@count(way)) }
  })

  while @next_way(lengths) is some((way, length)) {
    decreases lengths.sum(each => each else 0)

    @cut_runs(way, length, lengths, call)
    lengths[way] = if length == 1 { none } else { half(min(length, @count(way))) }
  }
}

// Rounds up, so that it's only none if there are no pieces.
fn half(pieces: Size) -> Length? { Length.of(pieces.ceil_div(2)) }

// Returns the way with the fewest runs to try, and their length. That one goes next, so that a way
// which gets nowhere doesn't use up the others' calls.
fn Shrinker.next_way(self, lengths: [Length?]) -> (Int, Length)? {
  claim if result is some((way, length)) { lengths.get(way) == some(some(length)) }

  var waiting = List<(Int, Length)>()
  for way, next in lengths {
    if next is some(length) { waiting.push((way, length)) }
  }

  waiting.min_by(((way, length)) => @count(way).ceil_div(length))
}

// Goes around a way's pieces in runs of this length, until each run has been tried since the last
// cut that was kept. One pass isn't enough, since a cut of random steps may just have been unlucky.
fn Shrinker.cut_runs(
  edit self,
  way: Int,
  length: Length,
  lengths: [Length?],
  call: fn(Input) -> (Output, Amount)?,
) fails OutOfCalls {
  claim @judge.has_only_shrunk_since(old @judge, call)

  var position = 0, tried = 0, should_look_nearby = false

  // A way is only asked to remove all of its pieces when one is left.
  while tried < @count(way) and (length == 1 or length < @count(way)) {
    decreases (@judge.counts.sum(), @count(way) - tried)

    if position >= @count(way) { position = 0 }
    cut = Spot { way, position, length }.cut_among(@count(way))
    is_any_kept = match @try_cut(cut, call) {
      :kept => {
        should_look_nearby = true
        true
      }
      :declined if should_look_nearby => {
        should_look_nearby = false
        @cut_nearby(lengths, call)
      }
      :declined | :rejected => false
    }

    if is_any_kept {
      tried = 0
    } else {
      tried += cut.end - position
      position = cut.end
    }
  }

  if length == 1 { @finished.add(way) }
}

// Tries the nearby spots until no cut there can be kept, and returns whether any was. A way that
// declines most cuts tends to accept the next one beside its last, perhaps after a cut in another
// way, and going around every piece to find it again would copy the input for each of them.
fn Shrinker.cut_nearby(edit self, lengths: [Length?], call: fn(Input) -> (Output, Amount)?) -> Bool
    fails OutOfCalls {
  claim if succeeds { result == (@judge.counts.sum() < (old @judge).counts.sum()) }
  claim @judge.has_only_shrunk_since(old @judge, call)

  var next = 0, is_any_kept = false
  while next < @nearby.size {
    decreases (
      @judge.counts.sum(),
      @nearby.size - next,
      max(@count(@nearby[next].way) - @nearby[next].position, 0),
    )

    spot = @nearby[next]
    count = @count(spot.way)

    // A shorter run waits until the round has tried the longer ones.
    is_too_short = lengths[spot.way] is some(shortest) and spot.length < shortest
    is_short_enough = half(count) is some(longest) and spot.length <= longest
    if is_too_short or not is_short_enough {
      next += 1
      continue
    }

    match @try_cut(spot.cut_among(count), call) {
      :kept => {
        is_any_kept = true
        next = 0
      }
      :declined => next += 1
      // This piece matters, but the next may not.
      :rejected if spot.length == 1 and spot.position + 1 < count => @nearby[next].position += 1
      :rejected => _ = @nearby.remove(next)
    }
  }

  is_any_kept
}

// Has a cut judged, unless it's known to be rejected, and remembers what came of it.
fn Shrinker.try_cut(edit self, cut: Cut, call: fn(Input) -> (Output, Amount)?) -> Outcome
    fails OutOfCalls {
  proved require 0 <= cut.start < cut.end <= @count(cut.way)

  claim if succeeds {
    (result == :kept) == (@judge.counts.sum() < (old @judge).counts.sum())
  }

  claim if succeeds and result != :kept { @nearby == old @nearby }
  claim @judge.has_only_shrunk_since(old @judge, call)

  if @rejected.has(cut) { return :rejected }

  outcome = @judge.try_cut(cut, call)
  match outcome {
    :kept => {
      @finished.clear()
      @rejected.clear()
      @nearby.retain(spot => spot.way != cut.way)
      @nearby.append(spots_beside(cut, @count(cut.way)))
      @nearby.sort_by(spot => -spot.length)
    }
    :declined => {}
    :rejected => @rejected.add(cut)
  }

  outcome
}

// Returns the spots on both sides of the gap that a cut left among `count` pieces, where the first
// piece follows the last. They start at twice its length, so that a way can speed up again.
fn spots_beside(cut: Cut, count: Size) -> List<Spot> {
  claim terminates

  var spots = List<Spot>(), length = 2 * (cut.end - cut.start)
  loop {
    decreases length

    after = if cut.start < count { cut.start } else { 0 }
    before = if cut.start > 0 { max(cut.start - length, 0) } else { count }
    spots.push(Spot { way: cut.way, position: after, length })
    spots.push(Spot { way: cut.way, position: before, length })
    if length == 1 { return spots }
    length = length.ceil_div(2)
  }
}
