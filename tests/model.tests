// Compares whole runs with a slow model, which is written from the spec and judges every part of
// every chain on its own. An input is one of six numbers, so any function is a short table.
import metamorphic { Bound, ChainCounts, Effect, Options, Ratio, Relation, Report, Sample, Step }
import metamorphic { Tally, Tolerance, check }

type Input = Int where 0 <= it < 6
type Output = Int where -4 <= it <= 4
type Leeway = Int where 0 <= it <= 1
type Kind = keeps | raises | lowers | doubles | negates | wipes
data Move { kind: Kind, targets: [Input; 6] }

data World {
  moves: [Move; 3],
  outputs: [Output; 6],
  // An output may be off by `leeway`, plus `relative_halves` times half of its size.
  leeway: Leeway,
  relative_halves: Leeway,
  starts: [Input; 4],
}

table factor_of(kind: Kind) -> Int {
  :doubles => 2
  :negates => -1
  :wipes   => 0
  else     => 1
}

fn effect_of(kind: Kind) -> Effect {
  match kind {
    :keeps => :keeps
    :raises => :raises
    :lowers => :lowers
    :doubles | :negates | :wipes => :scales(Ratio(factor_of(kind)))
  }
}

fn jump(edit input: Int, targets: [Input; 6]) { input = targets[input] }

// The input before each step of a path, and after the last.
fn World.inputs_along(self, start: Int, path: [Int]) -> List<Int> {
  var inputs: List<Int> = [start]
  for at, index in path { inputs.push(@moves[index].targets[inputs[at]]) }
  inputs
}

const far = 1_000_000

// The least and the most that the right answer can be, counted in halves.
fn World.around(self, output: Int) -> (Int, Int) {
  margin = 2 * @leeway + @relative_halves * output.abs()
  (2 * output - margin, 2 * output + margin)
}

// The same after these steps, from an output of `first`. A raising step may go any distance up, and
// a lowering step any distance down.
fn World.reach(self, first: Int, path: [Int]) -> (Int, Int)? {
  kinds = path.map(index => @moves[index].kind)
  if kinds.has(:raises) and kinds.has(:lowers) { return none }
  (least, most) = @around(first)
  var low = least, high = most
  for kind in kinds {
    ends = [low * factor_of(kind), high * factor_of(kind)]
    low = if kind == :lowers { -far } else { min(ends[0], ends[1]) }
    high = if kind == :raises { far } else { max(ends[0], ends[1]) }
  }

  if low <= -far and high >= far { none } else { (low, high) }
}

fn World.is_broken(self, start: Int, path: [Int]) -> Bool {
  (low, high) = @reach(@outputs[start], path) else return false
  (least, most) = @around(@outputs[@inputs_along(start, path)[path.size]])
  most < low or least > high
}

fn World.broken_parts(self, start: Int, path: [Int]) -> Int {
  inputs = @inputs_along(start, path)
  var count = 0
  for end in 1..=path.size {
    for from in 0..end {
      if @is_broken(inputs[from], path[from..end]) { count += 1 }
    }
  }

  count
}

fn World.promise_of(self, path: [Int]) -> (Bound, Ratio) {
  (low, high) = @reach(0, path) else panic("a part that failed made a claim")
  var factor = 1
  for index in path { factor *= factor_of(@moves[index].kind) }
  (if high >= far { :at_least } else if low <= -far { :at_most } else { :exactly }, Ratio(factor))
}

fn World.steps_of(self, path: [Int]) -> List<Step> {
  path.map(index => Step { name: "{index}", effect: effect_of(@moves[index].kind) })
}

fn World.sample(self, input: Int) -> Sample<Int, Int> { Sample { input, output: @outputs[input] } }

// One time that a part failed, with no shorter failing part inside it.
data Sighting { input_index: Int, lead_up: List<Int>, part: List<Int> }

data Expected { chains: ChainCounts, tallies: List<Tally>, sightings: List<Sighting> }

// Counts one chain, or returns false if its last step changed nothing.
fn World.judge(self, input_index: Int, path: [Int], edit expected: Expected) -> Bool {
  start = @starts[input_index]
  inputs = @inputs_along(start, path)
  newest = path.size - 1
  edit tally = expected.tallies[path[newest]]
  if inputs[newest] == inputs[path.size] {
    tally.unchanged += 1
    return false
  }

  if @is_broken(inputs[newest], path[newest..]) { tally.failed += 1 } else { tally.passed += 1 }
  for from in 0..path.size {
    if @is_broken(inputs[from], path[from..]) and @broken_parts(inputs[from], path[from..]) == 1 {
      expected.sightings.push(Sighting { input_index, lead_up: path[..from], part: path[from..] })
    }
  }

  if @broken_parts(start, path) > 0 {
    expected.chains.failed += 1
  } else if @reach(@outputs[start], path) is none {
    expected.chains.unclaimed += 1
  } else if inputs[path.size] == start {
    expected.chains.circular += 1
  } else {
    expected.chains.passed += 1
  }

  true
}

// Counts every longer chain that begins with `path`.
fn World.visit(self, input_index: Int, path: [Int], max_steps: Int, edit expected: Expected) {
  if path.size == max_steps { return }
  for index in 0..3 {
    if @judge(input_index, path + [index], edit expected) {
      @visit(input_index, path + [index], max_steps, edit expected)
    }
  }
}

fn World.expect_failures(self, report: Report<Int, Int>, sightings: [Sighting]) {
  groups = sightings.group_by(sighting => sighting.part).values().sorted_by(all => all[0].part.size)
  expect report.failures.size == groups.size

  for at, failure in report.failures {
    example = groups[at].sorted_by(sighting => sighting.lead_up.size)[0]  // The sort is stable.
    expect failure.steps == @steps_of(example.part) and failure.times == groups[at].size
    expect failure.input_index == example.input_index
    expect failure.lead_up == @steps_of(example.lead_up)
    expect (failure.promise.bound, failure.promise.factor) == @promise_of(example.part)

    inputs = @inputs_along(@starts[example.input_index], example.lead_up + example.part)
    expect failure.before == @sample(inputs[example.lead_up.size])
    expect failure.after == @sample(inputs[inputs.size - 1])
    expect @is_broken(failure.before.input, example.part)
    expect @broken_parts(failure.before.input, example.part) == 1
  }
}

test "a run agrees with the model" (world: World) {
  var expected = Expected {
    chains: ChainCounts {},
    tallies: List.filled_by(3, index => Tally { name: "{index}" }),
    sightings: [],
  }

  for input_index in 0..world.starts.size { world.visit(input_index, [], 4, edit expected) }

  relations = List.filled_by(3, index => {
    Relation("{index}", effect_of(world.moves[index].kind), jump(_, world.moves[index].targets))
  })

  tolerance = Tolerance { absolute: F64(world.leeway), relative: F64(world.relative_halves) / 2.0 }
  options = Options { max_steps: 4, tolerance }
  report = check(relations, world.starts.map(Int), input => Int(world.outputs[input]), options)
  expect report.chains == expected.chains and report.tallies == expected.tallies
  expect report.never_applied()
    == expected.tallies.filter(tally => tally.passed + tally.failed == 0).map(tally => tally.name)

  world.expect_failures(report, expected.sightings)
}
