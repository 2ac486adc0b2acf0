// Changes beside a part that can't be compared, for a NaN in a private field.
import metamorphic { ChainCounts, Compared, Options, Relation, Tally, check }
import ./helpers { leave_alone, nan, one_step, reordering, tally_of }

type Probe { reading: F64 }

const broken = Probe { reading: nan }

data ProbeFirst { probe: Probe, count: Int }
data ProbeLast { count: Int, probe: Probe }

fn bump_first(edit sensor: ProbeFirst) { sensor.count += 1 }
fn bump_last(edit sensor: ProbeLast) { sensor.count += 1 }

fn expect_bump_is_run<Sensor: Owned + Copy + Compared>(
  sensor: Sensor,
  take bump: fn(edit Sensor),
  count_of: fn(Sensor) -> Int,
) {
  relations = [Relation("bump", :raises, bump)]
  wrong = check(relations, [sensor], each => -count_of(each), one_step)
  expect wrong.chains == ChainCounts { failed: 1 }
  expect wrong.failures.map(failure => (failure.before.output, failure.after.output)) == [(-1, -2)]

  right = check(relations, [sensor], count_of, one_step)
  expect right.text_with(_ => "", _ => "") == "PASSED: 1 chain passed."

  idle = check([Relation<Sensor>("idle", :keeps, leave_alone)], [sensor], count_of, one_step)
  expect idle.verdict() == :incomplete and idle.tallies == [Tally { name: "idle", unclear: 1 }]
}

test "a change after a hidden NaN is run" {
  expect_bump_is_run(ProbeFirst { probe: broken, count: 1 }, bump_first, sensor => sensor.count)
}

test "a change before a hidden NaN is run" {
  expect_bump_is_run(ProbeLast { count: 1, probe: broken }, bump_last, sensor => sensor.count)
}

type Small = Int where 0 <= it <= 1
type Kind = count(Small) | working(Small) | broken(Small)

// A broken meter's `serial` is private, like its NaN, so a change to it can't be seen.
type Meter { reading: F64, serial: Int }
type Part = count(Int) | meter(Meter)

fn part_of(kind: Kind) -> Part {
  match kind {
    :count(number) => :count(number)
    :working(serial) => :meter(Meter { reading: 1.0, serial })
    :broken(serial) => :meter(Meter { reading: nan, serial })
  }
}

data Row { first: Part, middle: Part, last: Part }
type Lent { parts: [Part; 3] }
type Nested = last(Part) | more(Part, Nested)

Lent is Compared { may read }

// Takes one step from the parts `from` to the parts `to`, in an input that `arrange` makes of them.
fn arranged_tally<Input: Owned + Copy + Compared>(
  from: [Kind; 3],
  to: [Kind; 3],
  arrange: fn(Part, Part, Part) -> Input,
) -> Tally {
  input = arrange(part_of(from[0]), part_of(from[1]), part_of(from[2]))
  target = arrange(part_of(to[0]), part_of(to[1]), part_of(to[2]))
  tally_of(input, target)
}

test "a step is run just when a part that can be compared has changed, wherever it stands" (
  from: [Kind; 3],
  others: [Kind; 3],
  is_replaced: [Bool; 3],
) {
  var to = from, has_change = false, has_hidden = false
  for at in 0..3 {
    if is_replaced[at] { to[at] = others[at] }
    if from[at] is :broken(_) and to[at] is :broken(_) {
      has_hidden = true
    } else if from[at] != to[at] {
      has_change = true
    }
  }

  var expected = Tally { name: "set" }
  if has_change {
    expected.passed = 1
  } else if has_hidden {
    expected.unclear = 1
  } else {
    expected.unchanged = 1
  }

  expect arranged_tally(from, to, (first, middle, last) => Row { first, middle, last }) == expected
  expect arranged_tally(from, to, (a, b, c) => Lent { parts: [a, b, c] }) == expected
  expect arranged_tally(from, to, (a, b, c) => Nested.more(a, :more(b, :last(c)))) == expected
  expect arranged_tally(from, to, (a, b, c) => (some(a), Box.of((b, c)))) == expected
  expect arranged_tally(from, to, (a, b, c) => [a, b, c].list()) == expected
  expect arranged_tally(from, to, (a, b, c) => Deque.of([a, b, c])) == expected
  expect arranged_tally(from, to, (a, b, c) => Map.of_pairs([(1, a), (2, b), (3, c)])) == expected
  expect arranged_tally(from, to, (a, b, c) => Frozen.of((a, b, c))) == expected
  expect arranged_tally(from, to, (a, b, c) => (a, Frozen.of((Frozen.of(b), c)))) == expected
}

fn add_probe(edit probes: List<Probe>) { probes.push(broken) }

test "a new size or a new order of keys is a change, even if every item is hidden" {
  grown = check([Relation("add", :keeps, add_probe)], [[broken].list()], _ => 0, one_step)
  expect grown.verdict() == :passed

  probes = Map<Int, Probe>.of_pairs([(1, broken), (2, broken)])
  expect check([reordering()], [probes], _ => 0).verdict() == :passed
}

fn negate(edit sensor: ProbeFirst) { sensor.count = -sensor.count }

test "steps that undo each other beside a hidden NaN aren't a pass" {
  sensor = ProbeFirst { probe: broken, count: 1 }
  report = check([Relation("negate", :keeps, negate)], [sensor], _ => 0)
  expect report.chains == ChainCounts { passed: 2, circular: 1 }
}

// This is the same whatever its `revision`.
data Draft { probe: Probe, revision: Int }

Draft is Compared {
  fn is_same_as(self, other: Self) -> Bool { Compared.is_same_as(@probe, other.probe) }
}

test "a type's own `is_same_as` decides for it, and a change beside it is still run" {
  (reading, count) = (each(1.0, nan), each(0, 1))
  input = (Draft { probe: Probe { reading }, revision: 1 }, 0)
  target = (Draft { probe: Probe { reading }, revision: 2 }, count)
  tally = tally_of(input, target)
  expect tally.passed == count and tally.unclear == if reading.is_nan() { 1 - count } else { 0 }
}
