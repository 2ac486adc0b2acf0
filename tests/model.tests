// Compares whole runs with a slow model, which is written from the spec and judges every part of
// every chain on its own. An input is one of six numbers, so any function is a short table.
import metamorphic { ChainCounts, Effect, Options, Ratio, Relation, Step, Tally, Tolerance, check }

type Input = Int where 0 <= it < 6
type Output = Int where -4 <= it <= 4
type Leeway = Int where 0 <= it <= 1
type Kind = keeps | raises | lowers | doubles | negates | wipes
data Move { kind: Kind, targets: [Input; 6] }
data World { moves: [Move; 3], outputs: [Output; 6], leeway: Leeway, start: Input }

table factor_of(kind: Kind) -> Int {
  :doubles => 2
  :negates => -1
  :wipes   => 0
  else     => 1
}

fn effect_of(kind: Kind) -> Effect {
  match kind {
    :keeps => :keeps
    :raises => :raises
    :lowers => :lowers
    :doubles | :negates | :wipes => :scales(Ratio(factor_of(kind)))
  }
}

fn jump(edit input: Int, targets: [Input; 6]) { input = targets[input] }

// The input before each step of a path, and after the last.
fn World.inputs_along(self, start: Int, path: [Int]) -> List<Int> {
  var inputs: List<Int> = [start]
  for at, index in path { inputs.push(@moves[index].targets[inputs[at]]) }
  inputs
}

const far = 1_000_000

// The least and the most that the answer can be after these steps, from an output of `first`. A
// raising step may go any distance up, and a lowering step any distance down.
fn World.reach(self, first: Int, path: [Int]) -> (Int, Int)? {
  kinds = path.map(index => @moves[index].kind)
  if kinds.has(:raises) and kinds.has(:lowers) { return none }
  var low = first - @leeway, high = first + @leeway
  for kind in kinds {
    ends = [low * factor_of(kind), high * factor_of(kind)]
    low = if kind == :lowers { -far } else { min(ends[0], ends[1]) }
    high = if kind == :raises { far } else { max(ends[0], ends[1]) }
  }

  if low <= -far and high >= far { none } else { (low, high) }
}

fn World.is_broken(self, start: Int, path: [Int]) -> Bool {
  (low, high) = @reach(@outputs[start], path) else return false
  last = @outputs[@inputs_along(start, path)[path.size]]
  last + @leeway < low or last - @leeway > high
}

fn World.broken_parts(self, start: Int, path: [Int]) -> Int {
  inputs = @inputs_along(start, path)
  var count = 0
  for end in 1..=path.size {
    for from in 0..end {
      if @is_broken(inputs[from], path[from..end]) { count += 1 }
    }
  }

  count
}

data Expected { chains: ChainCounts, tallies: List<Tally>, times: Map<List<Int>, Int> }

fn World.visit(self, path: [Int], edit expected: Expected) {
  inputs = @inputs_along(@start, path)
  newest = path.size - 1
  edit tally = expected.tallies[path[newest]]
  if inputs[newest] == inputs[path.size] {
    tally.unchanged += 1
    return
  }

  if @is_broken(inputs[newest], path[newest..]) { tally.failed += 1 } else { tally.passed += 1 }
  for from in 0..path.size {
    if @is_broken(inputs[from], path[from..]) and @broken_parts(inputs[from], path[from..]) == 1 {
      expected.times.increment(copy path[from..])
    }
  }

  if @broken_parts(@start, path) > 0 {
    expected.chains.failed += 1
  } else if @reach(@outputs[@start], path) is none {
    expected.chains.unclaimed += 1
  } else if inputs[path.size] == @start {
    expected.chains.circular += 1
  } else {
    expected.chains.passed += 1
  }

  if path.size < 4 {
    for index in 0..3 { @visit(path + [index], edit expected) }
  }
}

fn path_of(steps: [Step]) -> List<Int> {
  steps.map(step => step.name.to_int() else panic("a relation is named for its index"))
}

test "a run agrees with the model" (world: World) {
  var expected = Expected {
    chains: ChainCounts {},
    tallies: List.filled_by(3, index => Tally { name: "{index}" }),
    times: Map(),
  }

  for index in 0..3 { world.visit([index], edit expected) }

  relations = List.filled_by(3, index => {
    Relation("{index}", effect_of(world.moves[index].kind), jump(_, world.moves[index].targets))
  })

  options = Options { max_steps: 4, tolerance: Tolerance { absolute: F64(world.leeway) } }
  report = check(relations, [Int(world.start)], input => Int(world.outputs[input]), options)
  expect report.chains == expected.chains and report.tallies == expected.tallies
  expect Map.of(report.failures, failure => (path_of(failure.steps), failure.times))
    == expected.times
  expect report.failures.size == expected.times.size
  expect report.failures.map(failure => failure.steps.size).is_sorted()

  for failure in report.failures {
    path = path_of(failure.lead_up + failure.steps)
    inputs = world.inputs_along(world.start, path)
    expect failure.before.input == inputs[failure.lead_up.size]
    expect failure.after.input == inputs[path.size]
    expect failure.before.output == world.outputs[failure.before.input]
    expect failure.after.output == world.outputs[failure.after.input]
    expect world.is_broken(failure.before.input, path_of(failure.steps))
    expect world.broken_parts(failure.before.input, path_of(failure.steps)) == 1
  }
}
