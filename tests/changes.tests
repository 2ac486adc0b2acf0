// Which transformations count as having changed their input. Hidden NaNs are in hidden_nan.tests.
import metamorphic { ChainCounts, Compared, Relation, Tally, check }
import ./helpers { FloatPick, Lent, float_reversal, nan, odd_floats, one_step, reordering }
import ./helpers { reverse_entries, set_to, total_to_first_gap }

test "a bug that only an input with a NaN shows is caught" {
  inputs: List<List<F64>> = [[1.0, 2.0], [1.0, nan, 5.0]]
  report = check([float_reversal()], inputs, all => total_to_first_gap(all))
  expect report.verdict() == :failed
  expect report.failures.map(failure => (failure.before.output, failure.after.output))
    == [(1.0, 5.0)]
}

// This has a bug. It takes the allowance from whichever income comes first.
fn taxable(incomes: Map<Text, Int>) -> Int {
  incomes.values().sum() - min(incomes.value_at(0), 100)
}

test "a function that depends on the order of a Map is caught" {
  incomes = Map<Text, Int>.of_pairs([("wages", 900), ("interest", 30)])
  report = check([reordering()], [incomes], taxable)
  expect report.verdict() == :failed and report.never_applied().is_empty()
}

type Tree = leaf(F64) | twig(F64) | fork(Tree, Tree)

// An input with each kind of part, and NaNs beside those that vary.
data Assortment {
  list: List<F64>,
  array: [F32; 2],
  queue: Deque<F64>,
  pair: (F64, Text),
  maybe: F64?,
  tree: Tree,
  boxed: Box<F64>,
  frozen: Frozen<F64>,
  by_key: Map<Int, F64>,
  keys: Set<Int>,
}

// Each pick decides one thing: a number, a size, a case or an order.
fn Assortment.new(picks: [FloatPick; 16]) -> Assortment {
  picked = picks.map(pick => odd_floats[pick])
  orders: List<List<Int>> = [[], [1], [2], [1, 2], [1, 2, 3], [1, 3, 2]]
  tip: Tree = if picks[0] < 3 { :leaf(picked[1]) } else { :twig(picked[1]) }
  Assortment {
    list: [picked[2], nan, picked[3]] + List.filled(picks[4], nan),
    array: [F32(nan), F32(picked[5])],
    queue: Deque.of([nan, picked[6]] + List.filled(picks[7], nan)),
    pair: (nan, "{picks[8]}"),
    maybe: if picks[9] < 3 { some(picked[10]) } else { none },
    tree: :fork(:leaf(nan), tip),
    boxed: Box.of(picked[11]),
    frozen: Frozen.of(picked[12]),
    by_key: Map.of_pairs([(0, picked[13])] + orders[picks[14]].map(key => (key, nan))),
    keys: Set.of(orders[picks[15]]),
  }
}

test "a transformation is run just when its result prints differently" (picks: [FloatPick; 16]) {
  input = Assortment(picks)
  for part in 0..picks.size {
    for pick in 0..6 {
      var new_picks = picks
      new_picks[part] = pick
      target = Assortment(new_picks)
      var seen = List<Text>()
      report = check([Relation<Assortment>("set", :keeps, set_to(_, target))], [input], given => {
        seen.push("{given}")
        0
      })

      is_change = "{target}" != "{input}"
      expect seen == if is_change { ["{input}", "{target}"].list() } else { ["{input}"].list() }
      expect report.verdict() == if is_change { :passed } else { :incomplete }
    }
  }
}

fn swap_end_of_set(edit keys: Set<Int>) {
  var items = keys.keys()
  items.swap(items.size - 2, items.size - 1)
  keys = Set.of(items)
}

fn swap_end_of_deque(edit queue: Deque<Int>) {
  var items = queue.into_list()
  items.swap(items.size - 2, items.size - 1)
  queue = Deque.of(items)
}

test "a change at the very end of a large Set is run" {
  relations = [Relation("swap the last two", :keeps, swap_end_of_set)]
  input = Set.of(List.filled_by(2000, at => at))
  report = check(relations, [input], keys => keys.key_at(1999), one_step)
  expect report.verdict() == :failed
  expect report.failures.map(failure => (failure.before.output, failure.after.output))
    == [(1999, 1998)]
}

test "a change at the very end of a large Deque is run" {
  relations = [Relation("swap the last two", :keeps, swap_end_of_deque)]
  input = Deque.of(List.filled_by(2000, at => at))
  report = check(relations, [input], queue => queue[1999], one_step)
  expect report.verdict() == :failed
  expect report.failures.map(failure => (failure.before.output, failure.after.output))
    == [(1999, 1998)]
}

fn set_last(edit items: [Int; 2000]) { items[1999] = 1 }

test "a change at the very end of a large array is run" {
  report = check([Relation("set the last", :keeps, set_last)], [[0; 2000]], items => items[1999])
  expect report.failures.map(failure => (failure.before.output, failure.after.output)) == [(0, 1)]
}

test "a chain is only back at its start when a Map's order is too" {
  incomes = Map<Text, Int>.of_pairs([("wages", 900), ("interest", 30)])
  report = check([reordering()], [incomes], all => all.size)
  expect report.chains == ChainCounts { passed: 2, circular: 1 }
}

fn reverse_lent(edit series: Lent<List<F64>>) { series.value().reverse() }

test "a record that lends its private fields is compared by them" {
  relations = [Relation("reverse", :keeps, reverse_lent)]
  inputs = [Lent([nan].list()), Lent([1.0, nan, 5.0].list())]
  report = check(relations, inputs, series => total_to_first_gap(series.value()))
  expect report.tallies == [Tally { name: "reverse", failed: 3, unchanged: 1 }]
}

type Form { incomes: Map<Text, Int>, notes: List<Int> }

fn reorder(edit form: Form) {
  reverse_entries(edit form.incomes)
  form.notes.reverse()
}

type LentForm { incomes: Map<Text, Int>, notes: List<Int> }

LentForm is Compared { may read }

fn reorder_lent(edit form: LentForm) {
  reverse_entries(edit form.incomes)
  form.notes.reverse()
}

test "a private Map's new order is only a change if its record lends its fields" {
  forms = [
    Form { incomes: Map.of_pairs([("wages", 900), ("interest", 30)]), notes: [] },
    Form { incomes: Map.of_pairs([("wages", 900)]), notes: [1, 2] },
  ]

  report =
    check([Relation("reorder", :keeps, reorder)], forms, form => taxable(form.incomes), one_step)
  expect report.text_with(_ => "", _ => "") == "PASSED: 1 chain passed."

  lent = check(
    [Relation("reorder", :keeps, reorder_lent)],
    forms.map(form => LentForm { incomes: form.incomes, notes: form.notes }),
    form => taxable(form.incomes),
    one_step,
  )

  expect lent.chains == ChainCounts { passed: 1, failed: 1 }
  expect lent.failures.map(failure => (failure.before.output, failure.after.output)) == [(830, 900)]
}
