// Runs the function under test along chains, and counts the results.
import random { Rng }
import ./amount { Amount, Slack }
import ./compared { Compared, compare }
import ./cutter { Cutter }
import ./failures { Example, Failures }
import ./judge { Target }
import ./model { is_broken, is_mixed, makes_claim }
import ./relation { Relation }
import ./report { ChainCounts, Failure, Report, Sample, Step, Tally }
import ./shrink { shrink }
import ./trail { Break, Finding, Trail }

// The chain that's being run from one of the user's inputs. `path` has the index of each step's
// relation, `choices` repeats each step's random choices, and `samples` has the call at the start
// and the one after each step.
internal type Chain<Input: Owned, Output: Owned> {
  input_index: Int,
  path: List<Int>,
  choices: List<Rng>,
  samples: List<Sample<Input, Output>>,
  trail: Trail,
  rng: Rng,
}

// Whether the chain's steps, calls and judged effects line up.
spec fn Chain.follows(self, relations: [Relation<Input>]) -> Bool {
  @samples.size == @path.size + 1
    and @trail.effects.size == @path.size
    and every at, index in @path {
      0 <= index < relations.size and identical(@trail.effects[at], relations[index].effect)
    }
}

// Whether comparing the chain's two ends says anything about the function.
spec fn Chain.shows_something<Input: Owned + Compared, Output: Owned>(self) -> Bool {
  makes_claim(@trail.effects)
    and compare(@samples[0].input, @samples[@path.size].input) == :different
}

spec fn Chain.is_last_step_broken(self) -> Bool {
  last = @path.size - 1
  is_broken(@trail.effects[last..], @trail.spans[last], @trail.spans[last + 1])
}

fn Chain.rewind(edit self, steps: Size) {
  @path.truncate(steps)
  @choices.truncate(steps)
  @samples.truncate(steps + 1)
  @trail.rewind(steps)
}

internal type Walk<Input: Owned + Copy + Compared, Output: Owned + Copy> {
  relations: List<Relation<Input>>,
  slack: Slack,
  tallies: List<Tally>,
  chains: ChainCounts = ChainCounts {},
  internal readonly failures: Failures<Input, Output>,
}

// Whether these are the steps along a path, in order.
spec fn Walk.names_steps(self, steps: [Step], path: [Int]) -> Bool {
  steps.size == path.size and every at, index in path {
    0 <= index < @relations.size
      and steps[at].name == @relations[index].name
      and identical(steps[at].effect, @relations[index].effect)
  }
}

// Whether the results so far would make a consistent report.
internal spec fn Walk.is_consistent(self) -> Bool {
  @chains.failed >= 0
    and (@failures.kept.size > 0) == (@chains.failed > 0)
    and every _, kept in @failures.kept { kept.failure.is_about_its_steps() }
}

// What holds between one step and the next. If the chain has failed, that's been recorded.
internal spec fn Walk.is_running(self, chain: Chain<Input, Output>) -> Bool {
  chain.follows(@relations)
    and @is_consistent()
    and (@failures.kept.size > 0 or not chain.trail.has_failed())
}

internal fn Walk.new(
  take relations: List<Relation<Input>>,
  take slack: Slack,
  max_failures: Int,
) -> Walk<Input, Output> {
  proved require max_failures >= 1

  claim result.is_consistent() and result.failures.limit == max_failures

  tallies = relations.map(relation => Tally { name: relation.name })
  Walk { relations, slack, tallies, failures: Failures(max_failures) }
}

// Returns a chain of no steps. Here and below, `call` runs the function and measures its output.
internal fn Walk.start<Input: Owned + Copy + Compared, Output: Owned + Copy, E>(
  self,
  input_index: Int,
  take input: Input,
  take rng: Rng,
  call: fn(Input) -> (Output, Amount) fails E,
) -> Chain<Input, Output> fails E {
  claim if succeeds and @is_consistent() { @is_running(result) }

  (output, amount) = call(input)
  trail = Trail(@slack.around(amount))
  Chain { input_index, path: [], choices: [], samples: [Sample { input, output }], trail, rng }
}

// Runs every chain of up to `max_steps` steps. Chains that begin alike share those calls.
internal fn Walk.run_every_chain<Input: Owned + Copy + Compared, Output: Owned + Copy, E>(
  edit self,
  edit chain: Chain<Input, Output>,
  max_steps: Int,
  call: fn(Input) -> (Output, Amount) fails E,
) fails E {
  proved require @is_running(chain)

  claim if succeeds { @is_running(chain) }

  var next = 0
  loop {
    if next < @relations.size and chain.path.size < max_steps {
      next = if @try_step(edit chain, next, call) { 0 } else { next + 1 }
    } else {
      next = (chain.path.last() else return) + 1
      chain.rewind(chain.path.size - 1)
    }
  }
}

// Runs one chain of `steps` steps, each chosen at random from those that change the input. It ends
// early if none does.
internal fn Walk.run_random_chain<Input: Owned + Copy + Compared, Output: Owned + Copy, E>(
  edit self,
  edit chain: Chain<Input, Output>,
  steps: Int,
  call: fn(Input) -> (Output, Amount) fails E,
) fails E {
  proved require @is_running(chain)

  claim if succeeds { @is_running(chain) }

  var order = List.filled_by(@relations.size, index => index)
  for taken in 0..steps {
    invariant @is_running(chain)

    chain.rng.shuffle(edit order)
    for index in order {
      if @try_step(edit chain, index, call) { break }
    }

    if chain.path.size == taken { break }
  }

  chain.rewind(0)
}

// Adds the relation at `index` to the chain, or returns false if it leaves the input unchanged.
fn Walk.try_step<Input: Owned + Copy + Compared, Output: Owned + Copy, E>(
  edit self,
  edit chain: Chain<Input, Output>,
  index: Int,
  call: fn(Input) -> (Output, Amount) fails E,
) -> Bool fails E {
  proved require @is_running(chain)

  spec before = (old chain).path.size

  claim if succeeds { @is_running(chain) }
  claim if succeeds {
    chain.path == (old chain).path + if result { [index] } else { [] }
  }

  // A step that leaves the input unchanged is never taken, and counts for nothing.
  claim if succeeds and result {
    not identical(chain.samples[before + 1].input, chain.samples[before].input)
  }

  claim if succeeds and not result {
    @chains == old @chains and identical(@failures, old @failures)
  }

  // Nothing is blamed unless a part of the chain is broken. A chain passes just when it made a
  // claim, no part of it is broken, and it ended somewhere new.
  claim if succeeds and result {
    if chain.trail.has_failed() {
      @chains == ChainCounts { ..old @chains, failed: @chains.failed }
        and @chains.failed == old @chains.failed + 1
    } else {
      @chains.failed == old @chains.failed
        and identical(@failures, old @failures)
        and @chains.passed == old @chains.passed + if chain.shows_something() { 1 } else { 0 }
    }
  }

  // A chain that both raises and lowers is never a pass.
  claim if succeeds and is_mixed(chain.trail.effects) { @chains.passed == old @chains.passed }

  // Only this relation is credited or blamed, and only for a step that it took.
  claim if succeeds {
    every at, tally in old @tallies {
      @tallies[at].passed
          == tally.passed
            + (if result and at == index and not chain.is_last_step_broken() { 1 } else { 0 })
        and @tallies[at].failed
          == tally.failed
            + (if result and at == index and chain.is_last_step_broken() { 1 } else { 0 })
    }
  }

  newest = chain.path.size
  (input, choices) = match @relations[index].apply(chain.samples[newest].input, edit chain.rng) {
    :changed(changed, drawn) => (changed, drawn)
    :unchanged => {
      @tallies[index].unchanged += 1
      return false
    }
    :unclear => {
      @tallies[index].unclear += 1
      return false
    }
  }

  (output, amount) = call(input)
  is_circular = compare(chain.samples[0].input, input) != :different
  chain.path.push(index)
  chain.choices.push(choices)
  chain.samples.push(Sample { input, output })
  finding = chain.trail.push(@relations[index].effect, @slack.around(amount))

  if finding is :broken(found) { @record(chain, found) }
  if finding is :broken(found) and found.start == newest {
    @tallies[index].failed += 1
  } else {
    @tallies[index].passed += 1
  }

  if chain.trail.has_failed() {
    @chains.failed += 1
  } else if finding is :no_claim {
    @chains.unclaimed += 1
  } else if is_circular {
    @chains.circular += 1
  } else {
    @chains.passed += 1
  }

  true
}

// Offers the failing part at the end of the chain to `failures`, which decides whether to keep it.
fn Walk.record(edit self, chain: Chain<Input, Output>, found: Break) {
  proved require chain.follows(@relations) and found.start < chain.path.size
  proved require found.promise.describes(chain.trail.effects[found.start..])
  proved require @is_consistent()

  claim @failures.kept.size > 0 and @failures.limit == old @failures.limit
  claim every _, kept in @failures.kept { kept.failure.is_about_its_steps() }

  // The limit has no say in what's counted.
  claim identical(self, Walk { ..old self, failures: @failures })

  // If the part is kept, this is its example, unless it already had one with no longer a lead-up.
  claim if @failures.kept.get(chain.path[found.start..])?.failure is some(kept) {
    if (old @failures).kept.get(chain.path[found.start..])?.failure is some(known)
        and known.lead_up.size <= found.start {
      identical(kept, Failure { ..known, times: kept.times })
    } else {
      identical(kept.before, chain.samples[found.start])
        and identical(kept.after, chain.samples[chain.path.size])
        and kept.input_index == chain.input_index
        and @names_steps(kept.lead_up, chain.path[..found.start])
        and @names_steps(kept.steps, chain.path[found.start..])
    }
  }

  @failures.add(chain.path[found.start..], found.start, () => chain.example_of(found, @relations))
}

fn Chain.example_of<Input: Owned + Copy, Output: Owned + Copy>(
  self,
  found: Break,
  relations: [Relation<Input>],
) -> Example<Input, Output> {
  claim if @follows(relations)
      and found.start < @path.size
      and found.promise.describes(@trail.effects[found.start..]) {
    result.failure.is_about_its_steps()
  }

  failure = Failure {
    before: @samples[found.start],
    steps: steps_along(@path[found.start..], relations),
    after: @samples[@path.size],
    promise: found.promise,
    input_index: @input_index,
    lead_up: steps_along(@path[..found.start], relations),
    times: 1,
  }

  has_undefined = @trail.spans[found.start..].any(span => span.low is :undefined)
  Example { failure, choices: @choices[found.start..], has_undefined }
}

fn steps_along<Input: Owned>(path: [Int], relations: [Relation<Input>]) -> List<Step> {
  path.map(index => Step { name: relations[index].name, effect: relations[index].effect })
}

// Gives each failure its shrunk example. Each gets its own copy of `rng`, so that none depends on
// the others. Here `call` returns none if the function fails.
internal fn Walk.shrink_failures(
  edit self,
  cutters: [Cutter<Input>],
  max_calls: Int,
  rng: Rng,
  call: fn(Input) -> (Output, Amount)?,
) {
  // Nothing that the run found or counted changes.
  claim identical(self, Walk { ..old self, failures: @failures })
  claim @failures.has_only_been_shrunk_since(old @failures)

  @failures.shrink_each((path, example) => {
    steps = path.map(index => @relations[index])
    target = Target { steps, slack: copy @slack, allows_undefined: example.has_undefined }
    shrink(example, target, cutters, max_calls, rng, call)
  })
}

internal fn Walk.finish(take self) -> Report<Input, Output> {
  proved require @is_consistent()

  claim result.is_consistent() and result.failures.size <= old @failures.limit

  Report {
    failures: @failures.in_order(),
    failures_not_shown: @failures.left_out.size,
    tallies: @tallies,
    chains: @chains,
  }
}
