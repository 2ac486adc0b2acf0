// Judges shrunk examples by a slow model of the rules under "Shrinking" in README.md. It doesn't
// say which cuts to try, only what may be kept and when the shrinking is finished.
import metamorphic { Amount, Cutter, Effect, Failure, Options, PieceCount, Ratio, Relation, Report }
import metamorphic { Tolerance, check_by }
import random { Rng }
import ./helpers { Refused }

type Piles = [List<Int>; 2]

table Move  | effect: Effect {
  turn      | :keeps
  deal      | :raises
  add       | :keeps
  add_drawn | :lowers
  warm      | :adds(Ratio(1))
}

// Every input that a move can lead to.
fn results_of(move: Move, piles: Piles) -> List<Piles> {
  [left, right] = piles
  match move {
    :turn => [[left.reversed(), right]]
    :deal => [[left[min(1, left.size)..], right + left.first_items(1)]]
    :add => [[left + [1], right]]
    :warm => [[left.map(number => number + 1), right]]
    :add_drawn => [[left, right + [1]], [left, right + [2]], piles]
  }
}

fn make_move(edit piles: Piles, move: Move) { piles = results_of(move, piles)[0] }

fn draw_move(edit piles: Piles, edit rng: Rng) {
  piles = results_of(:add_drawn, piles)[rng.below(3)]
}

fn relation_of(move: Move) -> Relation<Piles> {
  if move == :add_drawn { return Relation.random(move.name, move.effect, draw_move) }
  Relation(move.name, move.effect, make_move(_, move))
}

// What a way does when it's asked to cut its pile.
type Habit = removes | declines | stays_larger | spills | grows | trades | empties_the_other

fn count_pile(piles: Piles, way: Int) -> Int { piles[way].size }

fn cut_pile(edit piles: Piles, start: Int, end: Int, way: Int, habit: Habit) {
  if not (0 <= start < end <= piles[way].size) { panic("a run was empty or out of range") }
  other = 1 - way
  if habit == :stays_larger and piles[way].size - (end - start) < piles[other].size { return }
  if habit is :removes | :stays_larger | :spills { piles[way].remove_range(start, end) }
  if habit == :spills { piles[other].push(0) }
  if habit is :grows | :trades { piles[way].push(0) }
  if habit is :trades | :empties_the_other { piles[other].clear() }
}

type PileSize = Int where 0 <= it <= 9
type Leeway = Int where 0 <= it <= 1

data World {
  sizes: [PileSize; 2],
  habits: [Habit; 2],
  leeway: Leeway,
  salt: u16,
  has_undefined: Bool,
}

fn total(piles: Piles) -> Int { piles[0].size + piles[1].size }

// An arbitrary function. It only fails on an input that has been cut, so the run itself finishes.
fn World.output(self, piles: Piles) -> Int? {
  var hash = Int(@salt)
  for number in piles[0] + [11] + piles[1] { hash = (hash * 31 + number + 1) % 1_000_003 }
  var rng = random.new(hash)
  if rng.below(8) == 0 and total(piles) < @sizes[0] + @sizes[1] { fail Refused {} }
  if rng.below(8) == 0 and @has_undefined { none } else { rng.below(6) }
}

fn World.is_broken(self, moves: [Move], first: Int?, last: Int?) -> Bool {
  may_rise = moves.has(:deal)
  may_fall = moves.has(:add_drawn)
  if may_rise and may_fall { return false }
  rise = (last else return true) - (first else return true) - moves.count(move => move == :warm)
  (rise > 2 * @leeway and not may_rise) or (rise < -2 * @leeway and not may_fall)
}

// Every sequence of inputs that these moves can go through, with each move changing its input.
fn courses_of(moves: [Move], first: Piles) -> List<List<Piles>> {
  if moves.is_empty() { return [[first]] }
  changes = results_of(moves[0], first).filter(next => next != first)
  changes.flat_map(next => courses_of(moves[1..], next)).map(rest => [first] + rest)
}

fn World.can_keep(self, moves: [Move], course: [Piles], allows_undefined: Bool) -> Bool {
  var outputs = List<Int?>()
  for piles in course {
    outputs.push(@output(piles) catch _ { return false })
  }

  if outputs.has(none) and not allows_undefined { return false }
  for end in 1..=moves.size {
    for start in 0..end {
      is_whole = end - start == moves.size
      if @is_broken(moves[start..end], outputs[start], outputs[end]) != is_whole { return false }
    }
  }

  true
}

fn World.expect_shrunk(self, failure: Failure<Piles, Int?>) {
  shrunk = failure.shrunk else panic("every failure is shrunk")
  original = failure.before.input
  first = shrunk.before.input
  expect shrunk.pieces == List.filled_by(2, way => {
    PieceCount { name: "{way}", original: original[way].size, shrunk: first[way].size }
  })

  expect total(first) < total(original)
    or (shrunk.before == failure.before and shrunk.after == failure.after)

  moves = failure.steps.map(step => Move.from_name(step.name) else panic("a step is a move"))
  allows_undefined = failure.before.output is none or failure.after.output is none
  expect shrunk.before.output == @output(first)
    and shrunk.after.output == @output(shrunk.after.input)
  expect courses_of(moves, first).any(course => {
    course[moves.size] == shrunk.after.input and @can_keep(moves, course, allows_undefined)
  })

  if shrunk.is_stopped_at_limit { return }

  // No single piece can go, unless it takes a lucky draw.
  for way in 0..2 {
    for at in 0..first[way].size {
      var cut = copy first
      cut_pile(edit cut, at, at + 1, way, @habits[way])
      courses = courses_of(moves, cut)
      expect total(cut) >= total(first)
        or courses.is_empty()
        or not courses.all(course => @can_keep(moves, course, allows_undefined))
    }
  }
}

// Runs the real package, and also returns how often it called the function.
fn World.run(self, options: Options, way_count: Size) -> (Report<Piles, Int?>, Int) {
  var calls = 0
  input: Piles = [List.filled_by(@sizes[0], at => at), List.filled_by(@sizes[1], at => at)]
  report = check_by(
    Move.all.map(relation_of),
    [input],
    piles => {
      calls += 1
      @output(piles)
    },
    output => if output is some(number) { Amount.of(number) } else { :undefined },
    Options { ..options, tolerance: Tolerance { absolute: F64(@leeway) } },
    List.filled_by(way_count, way => {
      Cutter("{way}", count_pile(_, way), cut_pile(_, _, _, way, @habits[way]))
    }),
  )

  (report, calls)
}

type SmallLimit = Int where 1 <= it <= 30

test "shrinking agrees with the model" (world: World, small_limit: SmallLimit, seed: Int) {
  limit = each(small_limit, 10_000)
  options = Options { max_shrink_calls: limit, seed, max_failures: Int.max_value() }
  (uncut, uncut_calls) = world.run(options, way_count: 0)
  (report, calls) = world.run(options, way_count: 2)
  failures = report.failures.map(failure => Failure { ..failure, shrunk: none })
  expect Report { ..report, failures } == uncut

  stopped = report.failures.count(failure => failure.shrunk?.is_stopped_at_limit == true)
  expect stopped * limit <= calls - uncut_calls <= failures.size * limit
  expect stopped == 0 or limit == small_limit
  for failure in report.failures { world.expect_shrunk(failure) }
}

test "the failures that are kept are the first of all, shrunk as they'd be, and no other is shrunk" (
  world: World,
  max_failures: SmallLimit,
  seed: Int,
) {
  options = Options { max_shrink_calls: 5, seed, max_failures }
  (all, _) = world.run(Options { ..options, max_failures: Int.max_value() }, way_count: 2)
  (report, calls) = world.run(options, way_count: 2)
  failures = copy all.failures.first_items(max_failures)
  expect report == Report { ..all, failures, failures_not_shown: all.failures.size - failures.size }
  expect report.verdict() == all.verdict()
  expect calls - world.run(options, way_count: 0).1 <= 5 * failures.size
}
