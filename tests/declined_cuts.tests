// Shrinking with ways that only accept a few cuts at a time. A declined cut uses no call, so
// nothing but a test's time limit can tell how many were asked for.
import metamorphic { Cutter, Options, Relation, check }
import ./helpers { Teams, count_items, count_team, one_to, only_shrunk, reversal }
import ./helpers { reverse_first_team }

const no_limit = Options { max_steps: 1, max_shrink_calls: Int.max_value() }

// Only the piles' sizes are kept, so that asking for a cut is quick.
data Piles { sizes: List<Int>, is_flipped: Bool = false }

// Where in its pile a cut has to be.
type Spot = anywhere | first | last | before_last | middle | each_end_in_turn

fn is_at(spot: Spot, start: Int, end: Int, size: Int) -> Bool {
  match spot {
    :anywhere => true
    :first => start == 0
    :last => end == size
    :before_last => end == size - 1 or size == 1
    :middle => start == size / 2
    :each_end_in_turn => if size % 2 == 0 { start == 0 } else { end == size }
  }
}

// How a pile's size is tied to that of the next pile, or of the first if it's the last.
type Tie = free | within(Int) | in_proportion

data Rule { spot: Spot, longest: Int, tie: Tie, sizes: List<Int> }

fn count_pile(piles: Piles, way: Int) -> Int { piles.sizes[way] }

fn cut_pile(edit piles: Piles, start: Int, end: Int, way: Int, rule: Rule) {
  if end - start > rule.longest or not is_at(rule.spot, start, end, piles.sizes[way]) { return }
  left = piles.sizes[way] - (end - start)
  next = (way + 1) % piles.sizes.size
  least = match rule.tie {
    :free => 0
    :within(gap) => piles.sizes[next] - gap
    :in_proportion => (piles.sizes[next] - 1) * rule.sizes[way] / rule.sizes[next]
  }

  if left >= least { piles.sizes[way] = left }
}

fn flip(edit piles: Piles) { piles.is_flipped = not piles.is_flipped }

// Every try fails, so each pile should end up empty.
fn expect_emptied(rule: Rule, options: Options = no_limit) {
  report = check(
    [Relation("flip", :keeps, flip)],
    [Piles { sizes: rule.sizes }],
    piles => if piles.is_flipped { 1 } else { 0 },
    options,
    List.filled_by(rule.sizes.size, way => {
      Cutter("{way}", count_pile(_, way), cut_pile(_, _, _, way, rule))
    }),
  )

  expect only_shrunk(report).before.input.sizes == List.filled(rule.sizes.size, 0)
}

test "a way that only accepts cuts at one spot is soon done" {
  expect_emptied(Rule { spot: each(Spot.all), longest: each(1, 2), tie: :free, sizes: [30_000] })
}

test "ways that wait for each other are soon done" {
  (tie, sizes): (Tie, List<Int>) = each(
    (:within(1), [30_000, 30_000]),
    (:within(3), [30_000, 30_000]),
    (:within(1), [20_000, 20_000, 20_000]),
    (:in_proportion, [60_000, 15_000]),
  )

  expect_emptied(Rule { spot: each(:anywhere, :last, :middle), longest: 60_000, tie, sizes })
}

test "a way that's let go a long way at a time still takes long runs" {
  rule = Rule { spot: :anywhere, longest: 20_000, tie: :in_proportion, sizes: [20_000, 20] }
  expect_emptied(rule, Options { max_steps: 1, max_shrink_calls: 1000 })
}

fn remove_unpinned(edit numbers: List<Int>, start: Int, end: Int, pinned: List<Int>) {
  if not numbers[start..end].any(number => pinned.has(number)) { numbers.remove_range(start, end) }
}

type Number = Int where 2 <= it <= 40

test "whatever is declined, no cut of an example is tried twice" (
  pinned: [Number; 3],
  needed: [Number; 3],
) {
  // An empty list stands for a cut that was kept, which begins a new example.
  var tried = List<List<Int>>()
  _ = check(
    [reversal()],
    [one_to(40)],
    numbers => {
      is_failing = numbers.size > 1 and needed.all(number => numbers.has(number))
      if numbers.is_sorted() {
        tried.push(if is_failing { [] } else { numbers })
      }

      if is_failing { numbers[0] } else { 0 }
    },
    no_limit,
    [Cutter("items", count_items, remove_unpinned(_, _, _, pinned.list()))],
  )

  for cuts in tried.split_where(numbers => numbers.is_empty()) {
    expect Set.of(cuts).size == cuts.size
  }
}

test "a declined cut doesn't put short runs before long ones" {
  var sizes = List<Int>()
  _ = check(
    [reversal()],
    [one_to(64)],
    numbers => {
      if numbers.is_sorted() { sizes.push(numbers.size) }
      numbers[0]
    },
    no_limit,
    [Cutter("items", count_items, remove_unpinned(_, _, _, [17, 33]))],
  )

  expect sizes[..5] == [64, 48, 32, 24, 16]
}

fn remove_evenly(edit teams: Teams, start: Int, end: Int, team: Int) {
  if teams[team].size - (end - start) < teams[1 - team].size - 1 { return }
  teams[team].remove_range(start, end)
}

test "ways that wait for each other go on past the pieces that matter" {
  report = check(
    [Relation("reverse", :keeps, reverse_first_team)],
    [[one_to(600), one_to(600)]],
    teams => if teams[0].count(number => number % 10 == 0) == 60 { teams[0][0] } else { 0 },
    Options { max_steps: 1, max_shrink_calls: 3000 },
    List.filled_by(2, team => Cutter("{team}", count_team(_, team), remove_evenly(_, _, _, team))),
  )

  shrunk = only_shrunk(report)
  expect shrunk.pieces.map(way => way.shrunk) == [60, 59] and not shrunk.is_stopped_at_limit
}
