// Compares whole runs with a slow model, which is written from the spec and judges every part of
// every chain on its own. An input is one of six numbers, so any function is a short table.
import metamorphic { Bound, ChainCounts, Effect, Options, Ratio, Relation, Report, Sample, Step }
import metamorphic { Tally, Tolerance, check }
import random { Rng }

type Input = Int where 0 <= it < 6
type Output = Int where -4 <= it <= 4
type Leeway = Int where 0 <= it <= 1
type Kind = keeps | raises | lowers | doubles | negates | wipes | adds_two | takes_half
data Move { kind: Kind, targets: [Input; 6], is_random: Bool }

data World {
  moves: [Move; 3],
  outputs: [Output; 6],
  // An output may be off by `leeway`, plus `relative_halves` times half of its size.
  leeway: Leeway,
  relative_halves: Leeway,
  starts: [Input; 4],
}

table factor_of(kind: Kind) -> Int {
  :doubles => 2
  :negates => -1
  :wipes   => 0
  else     => 1
}

table halves_added(kind: Kind) -> Int {
  :adds_two   => 4
  :takes_half => -1
  else        => 0
}

fn effect_of(kind: Kind) -> Effect {
  match kind {
    :keeps => :keeps
    :raises => :raises
    :lowers => :lowers
    :doubles | :negates | :wipes => :scales(Ratio(factor_of(kind)))
    :adds_two | :takes_half => :adds(Ratio(halves_added(kind), 2))
  }
}

// What the package is given as an input. It remembers how it was reached, so that a test can tell
// which chains were run, but `==` ignores that.
type Place { number: Int, input_index: Int, path: List<Int> }

Place is Equal {
  fn equals(self, other: Self) -> Bool { @number == other.number }
}

fn jump(edit place: Place, index: Int, targets: [Input; 6]) {
  place.number = targets[place.number]
  place.path.push(index)
}

// One draw in four stays where it is. That's drawn again, and all 20 miss only once in 10^12 steps,
// so the model treats this as a plain jump. A miss is put in the path too, so that it shows if the
// next draw doesn't start afresh, or if the function is called for it.
fn jump_or_miss(edit place: Place, edit rng: Rng, index: Int, targets: [Input; 6]) {
  if rng.below(4) == 0 { place.path.push(index) } else { jump(edit place, index, targets) }
}

// The input before each step of a path, and after the last.
fn World.inputs_along(self, start: Int, path: [Int]) -> List<Int> {
  var inputs: List<Int> = [start]
  for at, index in path { inputs.push(@moves[index].targets[inputs[at]]) }
  inputs
}

const far = 1_000_000

// Later steps may add to an end that's far away, but never enough to bring it near.
fn is_far(end: Int) -> Bool { end.abs() > far / 2 }

// The least and the most that the right answer can be, counted in halves.
fn World.around(self, output: Int) -> (Int, Int) {
  margin = 2 * @leeway + @relative_halves * output.abs()
  (2 * output - margin, 2 * output + margin)
}

// The same after these steps, from an output of `first`. A raising step may go any distance up, and
// a lowering step any distance down.
fn World.reach(self, first: Int, path: [Int]) -> (Int, Int)? {
  kinds = path.map(index => @moves[index].kind)
  if kinds.has(:raises) and kinds.has(:lowers) { return none }
  (least, most) = @around(first)
  var low = least, high = most
  for kind in kinds {
    ends = [low, high].map(end => end * factor_of(kind) + halves_added(kind))
    low = if kind == :lowers { -far } else { min(ends[0], ends[1]) }
    high = if kind == :raises { far } else { max(ends[0], ends[1]) }
  }

  if is_far(low) and is_far(high) { none } else { (low, high) }
}

fn World.is_broken(self, start: Int, path: [Int]) -> Bool {
  (low, high) = @reach(@outputs[start], path) else return false
  (least, most) = @around(@outputs[@inputs_along(start, path)[path.size]])
  most < low or least > high
}

fn World.broken_parts(self, start: Int, path: [Int]) -> Int {
  inputs = @inputs_along(start, path)
  var count = 0
  for end in 1..=path.size {
    for from in 0..end {
      if @is_broken(inputs[from], path[from..end]) { count += 1 }
    }
  }

  count
}

fn World.promise_of(self, path: [Int]) -> (Bound, Ratio, Ratio) {
  (low, high) = @reach(0, path) else panic("a part that failed made a claim")
  var factor = 1, halves = 0
  for kind in path.map(index => @moves[index].kind) {
    factor *= factor_of(kind)
    halves = halves * factor_of(kind) + halves_added(kind)
  }

  bound: Bound = if is_far(high) { :at_least } else if is_far(low) { :at_most } else { :exactly }
  (bound, Ratio(factor), Ratio(halves, 2))
}

fn World.steps_of(self, path: [Int]) -> List<Step> {
  path.map(index => Step { name: "{index}", effect: effect_of(@moves[index].kind) })
}

fn World.is_sample_at(self, sample: Sample<Place, Int>, input_index: Int, path: [Int]) -> Bool {
  number = @inputs_along(@starts[input_index], path)[path.size]
  (sample.input.input_index == input_index and sample.input.path == path)
    and (sample.input.number == number and sample.output == @outputs[number])
}

// One time that a part failed, with no shorter failing part inside it.
data Sighting { input_index: Int, lead_up: List<Int>, part: List<Int> }

data Expected {
  chains: ChainCounts = ChainCounts {},
  tallies: List<Tally> = List.filled_by(3, index => Tally { name: "{index}" }),
  sightings: List<Sighting> = [],
  // The path that leads to each call of the function.
  calls: List<List<Int>> = [],
}

// Counts one chain, or returns false if its last step changed nothing.
fn World.judge(self, input_index: Int, path: [Int], edit expected: Expected) -> Bool {
  start = @starts[input_index]
  inputs = @inputs_along(start, path)
  newest = path.size - 1
  edit tally = expected.tallies[path[newest]]
  if inputs[newest] == inputs[path.size] {
    tally.unchanged += 1
    return false
  }

  if @is_broken(inputs[newest], path[newest..]) { tally.failed += 1 } else { tally.passed += 1 }
  expected.calls.push(path)
  for from in 0..path.size {
    if @is_broken(inputs[from], path[from..]) and @broken_parts(inputs[from], path[from..]) == 1 {
      expected.sightings.push(Sighting { input_index, lead_up: path[..from], part: path[from..] })
    }
  }

  if @broken_parts(start, path) > 0 {
    expected.chains.failed += 1
  } else if @reach(@outputs[start], path) is none {
    expected.chains.unclaimed += 1
  } else if inputs[path.size] == start {
    expected.chains.circular += 1
  } else {
    expected.chains.passed += 1
  }

  true
}

// Counts every longer chain that begins with `path`.
fn World.visit(self, input_index: Int, path: [Int], max_steps: Int, edit expected: Expected) {
  if path.size == max_steps { return }
  for index in 0..3 {
    if @judge(input_index, path + [index], edit expected) {
      @visit(input_index, path + [index], max_steps, edit expected)
    }
  }
}

fn World.expect_failures(self, report: Report<Place, Int>, sightings: [Sighting], limit: Int) {
  groups = sightings.group_by(sighting => sighting.part).values().sorted_by(all => all[0].part.size)
  expect report.failures.size == min(groups.size, limit)
  expect report.failures_not_shown == groups.size - report.failures.size

  for at, failure in report.failures {
    example = groups[at].sorted_by(sighting => sighting.lead_up.size)[0]  // The sort is stable.
    expect failure.steps == @steps_of(example.part) and failure.times == groups[at].size
    expect failure.input_index == example.input_index
    expect failure.lead_up == @steps_of(example.lead_up)
    expect (failure.promise.bound, failure.promise.factor, failure.promise.amount)
      == @promise_of(example.part)

    expect @is_sample_at(failure.before, example.input_index, example.lead_up)
    expect @is_sample_at(failure.after, example.input_index, example.lead_up + example.part)
    expect @is_broken(failure.before.input.number, example.part)
    expect @broken_parts(failure.before.input.number, example.part) == 1
  }
}

// Runs the real package, and also returns the path to each call of the function.
fn World.run(self, options: Options) -> (Report<Place, Int>, List<List<Int>>) {
  relations = List.filled_by(3, index => {
    move = @moves[index]
    if move.is_random {
      Relation.random("{index}", effect_of(move.kind), jump_or_miss(_, _, index, move.targets))
    } else {
      Relation("{index}", effect_of(move.kind), jump(_, index, move.targets))
    }
  })

  inputs =
    List.filled_by(@starts.size, at => Place { number: @starts[at], input_index: at, path: [] })
  tolerance = Tolerance { absolute: F64(@leeway), relative: F64(@relative_halves) / 2.0 }
  var calls = List<List<Int>>()
  report = check(
    relations,
    inputs,
    place => {
      calls.push(place.path)
      Int(@outputs[place.number])
    },
    Options { ..options, tolerance },
  )

  (report, calls)
}

fn Expected.never_applied(self) -> List<Text> {
  @tallies.filter(tally => tally.passed + tally.failed == 0).map(tally => tally.name)
}

type FailureLimit = Int where 1 <= it <= 12

test "a run agrees with the model" (world: World, limit: FailureLimit?, seed: Int) {
  max_failures: Int = limit else Int.max_value()
  var expected = Expected {}
  for input_index in 0..world.starts.size {
    expected.calls.push([])
    world.visit(input_index, [], 4, edit expected)
  }

  (report, calls) = world.run(Options { max_steps: 4, seed, max_failures })
  expect calls == expected.calls
  expect report.chains == expected.chains and report.tallies == expected.tallies
  expect report.never_applied() == expected.never_applied()
  world.expect_failures(report, expected.sightings, max_failures)
}

type ChainCount = Int where 1 <= it <= 3
type ChainLength = Int where 1 <= it <= 8

// The model can't know which step a random chain will take, so it reads that from the run's calls.
// Nor can it know which others were tried first, so it only has limits for the `unchanged` counts.
test "a run with random chains agrees with the model" (
  world: World,
  random_chains: ChainCount,
  random_steps: ChainLength,
  limit: FailureLimit?,
  seed: Int,
) {
  max_failures: Int = limit else Int.max_value()
  (report, calls) =
    world.run(Options { max_steps: 1, random_chains, random_steps, seed, max_failures })
  var expected = Expected {}, may_be_unchanged = [0; 3]
  for input_index, start in world.starts {
    expected.calls.push([])
    world.visit(input_index, [], 1, edit expected)
    for _ in 0..random_chains {
      var path = List<Int>()
      while path.size < random_steps {
        here = world.inputs_along(start, path)[path.size]
        idle = [0, 1, 2].filter(index => world.moves[index].targets[here] == here)
        if idle.size == 3 {
          for edit tally in expected.tallies { tally.unchanged += 1 }
          break
        }

        for index in idle { may_be_unchanged[index] += 1 }
        path.push(calls.get(expected.calls.size)?.last() else panic("a random chain ended early"))
        expect world.judge(input_index, path, edit expected)
      }
    }
  }

  expect calls == expected.calls and report.chains == expected.chains
  for index, tally in expected.tallies {
    unchanged = report.tallies[index].unchanged
    expect report.tallies[index] == Tally { ..tally, unchanged }
    expect tally.unchanged <= unchanged <= tally.unchanged + may_be_unchanged[index]
  }

  expect report.never_applied() == expected.never_applied()
  world.expect_failures(report, expected.sightings, max_failures)
}
