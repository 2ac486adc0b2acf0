// Inputs that share a Frozen value.
import metamorphic { ChainCounts, Compared, Ratio, Relation, Tally, check }
import ./helpers { Hidden, Lent, leave_alone, one_step, reverse_entries, tally_of }

type Part = bolt(Int) | pair(Int, Frozen<Part>, Frozen<Part>)

// This is small in memory, but reading all of it takes 2 to the power of `depth` steps.
fn part_of(depth: Size) -> Frozen<Part> {
  var part = Frozen.of(Part.bolt(1))
  for level in 0..depth { part = Frozen.of(Part.pair(level + 2, part, part)) }
  part
}

data Order { part: Frozen<Part>, count: Int }

fn double_count(edit order: Order) { order.count *= 2 }

fn weight(order: Order) -> Int {
  match order.part {
    :bolt(grams) | :pair(grams, _, _) => order.count * grams
  }
}

test "a part that's shared 32 levels deep is checked at once" {
  relations = [Relation("double", :scales(Ratio(2)), double_count)]
  report = check(relations, [Order { part: part_of(32), count: 1 }], weight)
  expect report.text_with(_ => "", _ => "") == "PASSED: 3 chains passed."
}

// Reading all of a value this deep would never end.
const levels = 100

data Counted<Shared: Owned> { shared: Shared, count: Int }

fn negate<Shared: Owned>(edit input: Counted<Shared>) { input.count = -input.count }

// Takes steps that change the rest of the input, that change it back, and that change nothing.
fn expect_never_read<Shared: Owned + Copy + Compared>(take shared: Shared) {
  relations = [
    Relation<Counted<Shared>>("negate", :keeps, negate),
    Relation<Counted<Shared>>("idle", :keeps, leave_alone),
  ]

  report = check(relations, [Counted { shared, count: 1 }], _ => 0)
  expect report.chains == ChainCounts { passed: 2, circular: 1 }
  expect report.tallies[1] == Tally { name: "idle", unchanged: 3 }
}

test "a shared value that no step touches isn't read, wherever it stands" {
  part = part_of(levels)
  expect_never_read(part)
  expect_never_read((1, part))
  expect_never_read((part, 1.5))
  expect_never_read(some(part))
  expect_never_read([part, part])
  expect_never_read([part].list())
  expect_never_read(Deque.of([part]))
  expect_never_read(Map.of_pairs([(1, part)]))
  expect_never_read(Box.of(part))
  expect_never_read(Lent(part))
  expect_never_read(Hidden(part))
  expect_never_read(Frozen.of((1.5, part)))
}

type Tree<Leaf: Owned> = leaf(Leaf) | fork(Frozen<Tree<Leaf>>, Frozen<Tree<Leaf>>)

fn tree_of<Leaf: Owned>(take leaf: Leaf) -> Frozen<Tree<Leaf>> {
  var tree = Frozen.of(Tree<Leaf>.leaf(leaf))
  for _ in 0..levels { tree = Frozen.of(Tree<Leaf>.fork(tree, tree)) }
  tree
}

type Positive = Int where it > 0
type Usd = Decimal(2)
type Version { major: Int, minor: Int }
type Label { text: Text }

Version is Ordered
Version is Compared { may read }
Label is Equal
Label is Compared { may read }

test "nor is it read if it holds text, lists, records and the like" {
  expect_never_read(tree_of((Text("town"), 'a', true, 1s, Positive(1), Usd.units(1))))
  expect_never_read(tree_of(([1, 2], [3].list(), some(4), Box.of(5))))
  expect_never_read(tree_of(Version { major: 1, minor: 2 }))
  expect_never_read(tree_of(Label { text: "town" }))
  expect_never_read(tree_of((Lent(1), Hidden(2))))
}

fn bump<Shared: Owned>(edit input: Counted<Shared>) { input.count += 1 }

fn bumped_chains<Shared: Owned + Copy + Compared>(take shared: Shared) -> ChainCounts {
  relations = [Relation<Counted<Shared>>("bump", :raises, bump)]
  check(relations, [Counted { shared, count: 1 }], input => input.count).chains
}

test "whatever it holds, it isn't read for a step that changes something outside it" {
  expect bumped_chains(tree_of((1.5, Map.of_pairs([(1, 2)]), Set.of([3]), Deque.of([4]))))
    == ChainCounts { passed: 3 }
}

data Form { incomes: Frozen<Map<Text, Int>>, readings: Frozen<List<F64>> }

fn reorder(edit form: Form) {
  form.incomes.edit_value(incomes => reverse_entries(edit incomes))
}

fn rebuild(edit form: Form) { form.readings = Frozen.of(copy form.readings.value) }

test "a frozen Map in a new order is a change, and a new copy of a frozen NaN isn't" {
  form = Form {
    incomes: Frozen.of(Map<Text, Int>.of_pairs([("wages", 900), ("interest", 30)])),
    readings: Frozen.of([1.0, 0.0 / 0.0].list()),
  }

  report = check(
    [Relation("reorder", :keeps, reorder), Relation("rebuild", :keeps, rebuild)],
    [form],
    given => given.incomes.values().sum() - min(given.incomes.value_at(0), 100),
    one_step,
  )

  expect report.failures.map(failure => (failure.before.output, failure.after.output))
    == [(830, 900)]
  expect report.tallies
    == [Tally { name: "reorder", failed: 1 }, Tally { name: "rebuild", unchanged: 1 }]
}

fn expect_inner_not_read<Outer: Owned + Copy + Compared>(outer: Outer) {
  from = (Frozen.of(copy outer), Frozen.of(1))
  expect tally_of(from, (Frozen.of(copy outer), Frozen.of(1))).unchanged == 1
  expect tally_of(from, (Frozen.of(copy outer), Frozen.of(2))).passed == 1
}

test "a step that freezes a value anew doesn't have the shared values inside it read" {
  part = part_of(levels)
  expect_inner_not_read(part)
  expect_inner_not_read(Part.pair(0, part, part))
  expect_inner_not_read([part])
  expect_inner_not_read([part].list())
  expect_inner_not_read(Deque.of([part]))
  expect_inner_not_read(Box.of(part))
  expect_inner_not_read((Hidden(1.5), some(part)))
}

// The value is only reached through a type that holds itself.
type Nest<Value: Owned> = outer(Frozen<Nest<Value>>) | inner(List<Lent<[Box<Value>?; 1]>>)

fn nested<Value: Owned>(take value: Value) -> Frozen<Nest<Value>> {
  inner = Nest<Value>.inner([Lent([some(Box.of(value))])])
  Frozen.of(Nest<Value>.outer(Frozen.of(inner)))
}

fn expect_same_when_frozen<Value: Owned + Copy + Compared>(
  picks: [Pick; 2],
  value_of: fn(Pick) -> Value,
) {
  from = value_of(picks[0])
  to = value_of(picks[1])
  expected = tally_of(from, to)
  expect tally_of(Frozen.of(copy from), Frozen.of(copy to)) == expected
  expect tally_of(nested(from), nested(to)) == expected
}

// Each of these is compared otherwise than by its `==`.
type Loose { kept: Int, ignored: Int }
data Strict { hidden: Hidden<Map<Int, Int>> }
data Cached { kept: Int, cache: Int = 0 }

Loose is Equal {
  fn equals(self, other: Self) -> Bool { @kept == other.kept }
}

Loose is Compared { may read }

Strict is Compared {
  fn is_same_as(self, other: Self) -> Bool { @hidden.value().keys() == other.hidden.value().keys() }
}

Cached is Compared { skip cache }

type Pick = Int where 0 <= it < 4

const orders: List<List<Int>> = [[], [1], [1, 2], [2, 1]]
const numbers = [0.0 / 0.0, 0.0, -0.0, 1.0]

fn map_of(pick: Pick) -> Map<Int, Int> { Map.of(orders[pick], key => (key, 0)) }

test "freezing a value never changes whether a step is run" {
  picks: [Pick; 2] = [each(0..4), each(0..4)]
  expect_same_when_frozen(picks, pick => pick)
  expect_same_when_frozen(picks, pick => numbers[pick])
  expect_same_when_frozen(picks, pick => F32(numbers[pick]))
  expect_same_when_frozen(picks, map_of)
  expect_same_when_frozen(picks, pick => Set.of(orders[pick]))
  expect_same_when_frozen(picks, pick => Deque.of([map_of(pick)]))
  expect_same_when_frozen(picks, pick => Hidden(map_of(pick)))
  expect_same_when_frozen(picks, pick => (Hidden(numbers[pick / 2]), pick % 2))
  expect_same_when_frozen(picks, pick => Loose { kept: pick / 2, ignored: pick % 2 })
  expect_same_when_frozen(picks, pick => Strict { hidden: Hidden(map_of(pick)) })
  expect_same_when_frozen(picks, pick => Cached { kept: pick / 2, cache: pick % 2 })
  expect_same_when_frozen(picks, pick => (Lent(1), Lent(map_of(pick))))
  expect_same_when_frozen(picks, pick => ((1, some(1)), (1, some(map_of(pick)))))
}
