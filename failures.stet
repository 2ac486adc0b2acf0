// Decides which failures a report keeps, in what order, and which example stands for each.
//
// A failure is known by its path, which has the index of each of its steps' relations. One bug
// breaks many chains, so there's only one failure for each path.
import random { Rng }
import ./report { Failure, Shrunk }

// A failure as it's reported, with what shrinking needs to know to take its steps again.
internal data Example<Input: Owned, Output: Owned> {
  failure: Failure<Input, Output>,
  // For each step, a generator that repeats its random choices.
  choices: List<Rng>,
  // Whether any output from the first to the last was undefined.
  has_undefined: Bool,
}

// A report lists the failures with fewer steps first, and then those that were seen sooner.
data Rank { steps: Int, seen_at: Int, path: List<Int> }

Rank is Ordered

fn is_later(a: Rank, b: Rank) -> Bool { a > b }

// The failures that rank first so far, up to a limit.
internal type Failures<Input: Owned + Copy, Output: Owned + Copy> {
  internal readonly limit: Int,
  internal readonly kept: Map<List<Int>, Example<Input, Output>> = Map(),
  // The last of those that are kept is on top, so that it needn't be searched for.
  ranks: Heap<Rank> = Heap(),
  // The other failures are only counted.
  internal readonly left_out: Set<List<Int>> = Set(),
}
  claim 1 <= @limit and @kept.size <= @limit

  // Each failure that's kept has one rank, and no other failure has any.
  claim @ranks.size == @kept.size
  claim every path: List<Int> {
    @ranks.items().count(rank => rank.path == path) == if @kept.has(path) { 1 } else { 0 }
  }

internal fn Failures.new(limit: Int) -> Failures<Input, Output> {
  proved require limit >= 1

  claim result.limit == limit and result.kept.size == 0

  Failures { limit }
}

// Notes that a path failed, after a lead-up of this many steps. An example holds two whole inputs,
// so `make_example` is only called if it will be kept.
internal fn Failures.add(
  edit self,
  path: [Int],
  lead_up_size: Int,
  make_example: fn() -> Example<Input, Output>,
) {
  claim @limit == old @limit and @kept.size > 0

  // The path has this example, unless it had one with no longer a lead-up, or there's no room.
  claim if (old @kept).get(path)?.failure is some(known) and known.lead_up.size <= lead_up_size {
    @kept.get(path)?.failure is some(now) and identical(now, Failure { ..known, times: now.times })
  } else if @kept.get(path)?.failure is some(now) {
    identical(now, Failure { ..make_example().failure, times: now.times })
  } else {
    not (old @kept).has(path) and @kept.size == @limit and @left_out.has(path)
  }

  // No other failure is added, and each stays as it was, unless it had to make room.
  claim every other, _ in @kept { other == path or (old @kept).has(other) }
  claim every other, known in old @kept {
    other == path
      or identical(@kept.get(other), some(known))
      or (not @kept.has(other) and @kept.size == @limit and @left_out.has(other))
  }

  if edit @kept.get(path) is some(known) {
    times = known.failure.times + 1
    if lead_up_size < known.failure.lead_up.size { known = make_example() }
    known.failure.times = times
    return
  }

  if @kept.size < @limit {
    @ranks.push(@new_rank(path), is_later)
    @kept[path] = make_example()
  } else if @ranks.peek() is some(last) and last.steps > path.size {
    displaced = @ranks.replace_first(@new_rank(path), is_later)
    @kept[path] = make_example()
    @kept.swap_remove(displaced.path)
    @left_out.put(displaced.path)
  } else {
    // From now on, no failure that's kept has more steps than this one. So it can't come back, and
    // each that's kept has been counted every time.
    @left_out.add(path)
  }
}

fn Failures.new_rank(self, path: [Int]) -> Rank {
  Rank { steps: path.size, seen_at: @kept.size + @left_out.size, path }
}

// Gives each failure that's kept the shrunk example that `shrink` returns for it.
internal fn Failures.shrink_each(
  edit self,
  shrink: fn([Int], Example<Input, Output>) -> Shrunk<Input, Output>,
) {
  claim @has_only_been_shrunk_since(old self)

  for path, edit example in @kept { example.failure.shrunk = shrink(path, example) }
}

// Whether every failure now has a shrunk example, and nothing else has changed.
internal spec fn Failures.has_only_been_shrunk_since(
  self,
  earlier: Failures<Input, Output>,
) -> Bool {
  @limit == earlier.limit
    and identical(@ranks, earlier.ranks)
    and identical(@left_out, earlier.left_out)
    and @kept.keys() == earlier.kept.keys()
    and every path, known in earlier.kept {
      @kept.get(path)?.failure is some(now)
        and now.shrunk is not none
        and identical(now, Failure { ..known.failure, shrunk: now.shrunk })
    }
}

// Returns the failures that are kept, as a report lists them.
internal fn Failures.in_order(self) -> List<Failure<Input, Output>> {
  claim result.size == @kept.size
  claim every failure in result {
    any _, example in @kept { identical(example.failure, failure) }
  }

  @ranks.unordered().sorted().map(rank => @kept[rank.path].failure)
}
