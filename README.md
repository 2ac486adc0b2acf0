# metamorphic

A Stet package for testing a function whose right answers nobody knows. You name some
transformations of its input, and say whether each one keeps, raises, lowers, scales or adds to the
output. The package chains them, works out what each chain must do, and runs your function along it.
It reports the shortest part of a chain that fails, and any transformation that never applied. It
can also shrink each failing input to the few pieces that matter.

Add it with `stet add PATH/TO/THIS/FOLDER local/metamorphic`.

```stet
import local/metamorphic { Options, Ratio, Relation, Tolerance, check }

// A fifth of the total, to the nearest cent.
fn tax(incomes: List<Int>) -> Int { (incomes.sum() + 2) / 5 }

fn reorder(edit incomes: List<Int>) { incomes.reverse() }
fn earn(edit incomes: List<Int>, cents: Int) { incomes.push(cents) }

fn double(edit incomes: List<Int>) {
  for edit cents in incomes { cents *= 2 }
}

test "tax responds as it should" {
  relations = [
    Relation("reorder", :keeps, reorder),
    Relation("earn more", :raises, earn(_, 999)),
    Relation("double", :scales(Ratio(2)), double),
  ]

  options = Options { tolerance: Tolerance { absolute: 0.5 } }
  check(relations, [[120_001, 45_002], [7]], tax, options).require_pass()
}
```

demo/main.stet catches a bug in a route search. Its report reads, with two failures left out:

```
FAILED: 44 chains passed, 11 failed, 17 made no claim, 1 came back to the start.

The output should be at most what it was. This failed 1 time.
  from:   inputs[0], then build a road
  input:  Network { towns: 3, roads: [0>1:4km, 1>2:5km, 0>1:39km] }
  output: km(9)
    step: build a road (lowers)
  input:  Network { towns: 3, roads: [0>1:4km, 1>2:5km, 0>1:39km, 0>2:41km] }
  output: km(41)

Never applied:
  drop roads that loop
```

## Relations
`Relation(name, effect, transform)` takes a named function that edits a copy of the input. Where it
doesn't apply, it leaves the input alone, and that never counts as a pass. The function for
`Relation.random` also gets an `edit random.Rng`. If a draw leaves the input unchanged, it's drawn
again from that input, up to 20 draws in all for that step. The first that changes the input is the
step, and your function is called for no other. If none does, the step counts once as unchanged.

| Effect | The new output is |
|-|-|
| `:keeps` | the same |
| `:raises` | the same or larger |
| `:lowers` | the same or smaller |
| `:scales(Ratio(3, 2))` | the old one times that fraction, which may be negative or zero |
| `:adds(Ratio(10))` | the old one plus that fraction, which may be negative or zero |

So lowering and then doubling must give at most twice the first output. A chain that both raises and
lowers makes no claim about its ends, but its shorter parts are still judged. `Promise.of(effects)`
says what any chain must do, as a `bound`, a `factor` and an `amount`.

If warming every reading by 10 degrees should raise their mean by just that, write
`Relation("warm", :adds(Ratio(10)), warm)`. Such a step counts as neither raising nor lowering,
whatever its sign, and an infinite output plus any amount is that same infinity. Along a chain the
amounts add up, and a later step that scales also scales them:

| Steps | The output should be |
|-|-|
| adds 5, adds -2 | exactly what it was, plus 3 |
| raises, adds -1/2 | at least what it was, minus 1/2 |
| scales by 2, adds 5 | exactly 2 times what it was, plus 5 |
| adds 5, scales by 2 | exactly 2 times what it was, plus 10 |

Scaling by zero promises zero, even from an infinite output. So it doesn't suit a search that may
find no route: "make every road free" would blame it for rightly finding none again.

Inputs are compared part by part, so reordering a Map or a Set is a change, and a NaN doesn't hide
one. But a record with any private field is one part, and is compared by its `==`, which ignores
that order and can't tell apart two values that hold a NaN. A step between two such values is run if
any other part of the input has changed, wherever that part stands. Otherwise it's skipped, and the
report says so. To have the fields compared, write `pub YourType is Compared { may read }` in the
record's module.
Generic code of yours that calls `check` asks for `Input: Owned + Copy + Compared`.

To share a large value, such as a map of roads, put it in a `Frozen`. If no step touches it, it adds
no time, wherever it stands in the input, and a change inside it is still noticed. **The limit** is a
Frozen that holds a Map, a Set, a Deque, a float, a stored function, or a type with its own test for
`==` or its own way to be `Compared`. All of such a value is read whenever nothing outside a Frozen
has changed: for each draw that changes nothing or only a Frozen, and each chain that comes back to
its start. In a record with private fields that aren't lent, it may be read at every step.

## Running them
`check(relations, inputs, function, options)` takes a function that returns an integer, a float, a
Decimal or a type of yours that `is Measured`. For any other output, such as an optional, use
`check_by(relations, inputs, function, measure, options)`, where `measure` returns `Amount.of(n)`,
`:infinity`, `:minus_infinity` or `:undefined`. A NaN or `:undefined` breaks every relation. If the
function fails along a chain, so does the run. To have that reported with its input, catch it and
measure it as `:undefined`.

| Option | Default | What it does |
|-|-|-|
| `max_steps` | 3 | Every chain up to this length is run. With 10 relations, 3 steps take 1,111 calls for each input |
| `random_chains`, `random_steps` | 0, 20 | Each input also gets this many random chains, of this length |
| `tolerance` | none | How far **each** output may be from the right answer: `absolute`, plus `relative` times its size |
| `seed` | 0 | The same seed repeats the same run, and the same shrinking |
| `max_shrink_calls` | 10,000 | The most calls of your function for shrinking each failure. It's at least 1 |
| `max_failures` | 100 | The most failures that the report keeps, and that are shrunk. It's at least 1 |

Outputs are compared exactly, so a function that rounds or uses floats needs a tolerance. It doesn't
add up along a chain, so a drift that's too small for one step to show is caught over several.
Since both outputs get it, `absolute: 0.5` lets them differ by 1. For one percent, write
`relative: 0.01`. A `relative` of 1 or more would let any finite outputs pass, so it's refused, as a
negative tolerance is.

**For money in floats,** rounded to the cent, write `absolute: 0.0051`. Half a cent is too little,
since a float is seldom just the decimal that it prints as, and a sum of floats is a little off too.
Totals that are one cent apart then pass, and those that are two cents apart fail. That's good for
a sum of F64s while the number of amounts, times their total without signs, is at most 100 billion:
say 1,000 amounts that total 100 million, or 100,000 that total a million. For more than that, or
for F32s, count in whole cents or use a Decimal.

Every part of a chain is judged, so the time grows with the square of `random_steps`, and with its
cube if the steps scale. One chain of 1,000 scaling steps takes about a second, so prefer many short
chains.

## The report
- `require_pass()` fails with the report's text unless `verdict()` is `:passed`. The verdict is
  `:incomplete` if nothing failed but a transformation never applied, a step was skipped, or there
  were no relations.
- `failures` has one example for each sequence of steps that failed, shortest first. Each holds both
  inputs, both outputs, the steps between them, and the steps that led there from your input. If you
  gave a way to cut, it also holds its `shrunk` example.
- Only the first `max_failures` of those are kept. `failures_not_shown` counts the rest, and the text
  says "Not shown: 7,992 more failures." after the last one. The verdict, the tallies and the counts
  of chains still cover the whole run.
- `never_applied()` lists names, and `tallies` and `chains` have the counts.
- `"{report}"` is the text above. `text_with(show_input, show_output)` is for values that don't
  print, such as an optional, or that are too long to read.
- `require_pass_with(show_input, show_output)` ends a test as `require_pass()` does, with that text,
  for any input and output. A failed test or `main` shows only the start of a long failure, so use
  it for large inputs too. If the text is still cut short, `stet test` names a file with all of it.

```stet
import local/metamorphic { Amount, Relation, check_by }

fn reorder(edit incomes: List<Int>) { incomes.reverse() }

test "the largest income doesn't depend on the order" {
  report = check_by(
    [Relation("reorder", :keeps, reorder)],
    [List.filled_by(2000, at => at + 1)],
    incomes => incomes.max(),
    largest => if largest is some(cents) { Amount.of(cents) } else { :minus_infinity },
  )

  expect report.require_pass_with(
    incomes => "{incomes.size} items",
    largest => if largest is some(cents) { "{cents}" } else { "none" },
  ) succeeds
}
```

## Shrinking
After the options, `check` and `check_by` take `cutters`, a list of ways to cut an input.
`Cutter(name, count, remove)` takes two named functions. One tells how many pieces an input has. The
other removes the pieces `start..end` from a copy, and is never asked for a run that's empty or out
of range.

```stet
import local/metamorphic { Cutter, Relation, check }

// This should find the smallest multiple of 700, but it takes the first.
fn smallest_multiple(items: List<Int>) -> Int { items.first_where(item => item % 700 == 0) else 0 }

fn reorder(edit items: List<Int>) { items.reverse() }
fn count_items(items: List<Int>) -> Int { items.size }
fn remove_items(edit items: List<Int>, start: Int, end: Int) { items.remove_range(start, end) }

test "two of 2,000 items are enough to show the bug" {
  report = check(
    [Relation("reorder", :keeps, reorder)],
    [List.filled_by(2000, at => at + 1)],
    smallest_multiple,
    cutters: [Cutter("items", count_items, remove_items)],
  )

  expect "{report}" == """
    FAILED: 0 chains passed, 3 failed.

    The output should be exactly what it was. This failed 3 times.
      from:   inputs[0]
      shrunk: items 2,000 to 2
      input:  [700, 1400]
      output: 700
        step: reorder (keeps)
      input:  [1400, 700]
      output: 1400
    """
}
```

Once all chains have run, each failure that's kept is shrunk by itself, with long runs first. A try cuts its
first input and takes its steps again, without the lead-up.
- A cut that doesn't lower the total of all the ways' counts is declined, and your function isn't
  called for it. So to keep inputs valid, have `remove` leave the input alone. Do that for any input
  on which your code would panic, such as an empty one, since a panic ends the run.
- A try is kept if every step changes its input, the steps together break their promise, and no
  shorter part of them does. It isn't kept if your function fails, which doesn't stop the run here,
  or if it has an undefined output and the original example had none.
- Random steps first repeat the choices of the example that's being cut. If that try isn't kept, the
  cut gets up to 20 more, with fresh choices.
- Shrinking ends when no single piece of the latest example can go. If `max_shrink_calls` stops it
  sooner, the latest example stands, and the "shrunk:" line ends with ", stopped at the limit".

Every form of the text shows the shrunk example, and its "from:" line still says where the original
came from. `failure.shrunk` has its `before` and `after`, each way's `original` and `shrunk` count in
`pieces`, and `is_stopped_at_limit`. If no cut was kept, it's the original example. With no way to
cut, it's none. The rest of the report is what it would be without shrinking.

**Its limits:**
- The result needn't be the smallest possible.
- A failure that needs one particular random choice among thousands may shrink little.
- `max_shrink_calls` doesn't bound the time, since a declined cut and a draw that changes nothing
  use no call, and each copies the input. These times are for one failure, in a built program:

| If | The time grows with | For a list of numbers |
|-|-|-|
| Every cut is declined | the square of the size | 0.3 s for 20,000, and 60 s for 200,000 |
| Few cuts are accepted at a time, each beside the last in its way. Say only the last item may go, or two teams must stay within one of each other | the square of the size | under 1 s for 20,000 |
| **The worst case:** few are accepted at a time, each at a new place. Say only the largest item of a shuffled list may go. Each cut that's kept can then cost about three declined ones for every piece | the cube of the size, and once the limit is reached, the square times the limit | 2 s for 4,000, 23 s for 8,000, and 210 s for 20,000 |
| A random step seldom applies, so that one call pays for up to 420 draws: 21 tries of 20 | the square of the size, and once the limit is reached, the size times the limit | about 40 s for 5,000, and 140 s for 20,000 |

## What's proved
The proofs are about the parts of a run. That those parts are given your inputs, your tolerance and
the outputs that your function returned, and that their results reach the report, is only tested.
The rules for counting, reports and shrinking were proved for sample types and functions, and not
for yours.

**Judging a chain,** from its outputs as numbers:
- If the right answers obey each step, and the outputs are within the tolerance of them, no part of
  the chain fails. The tolerance lets in every answer that's that close to an output, and no other.
- With no tolerance, a step that doesn't do what you said always fails. So does one that adds the
  wrong amount, unless both outputs are the same infinity.
- A chain has failed just when some part of it broke its promise.
- The part that's found does fail, and no shorter part inside it does.
- A chain that mixes raising with lowering makes no claim about its ends.
- A chain with no step that adds promises an amount of zero.
- An integer output is read exactly. Reading a float, a Decimal or the tolerance is only tested.

Adding up a chain's amounts takes a division that must leave no remainder. That's checked on every
call.

**Counting each step** of a run:
- A transformation that leaves its input just as it was adds no step and counts as no pass, however
  often it's drawn.
- A transformation applies just when it changes its input. This is proved for one that isn't random,
  on an Int, a list of floats, or a Map, Set or Deque of Ints. For one sample record, it's also
  proved that a change to an Int applies beside hidden NaNs, even inside a Frozen. Noticing a change
  is only tested for other inputs, and for random transformations.
- A chain is counted as failed just when a part of it fails. It's counted as passed just when no
  part fails, it makes a claim, and a change is noticed between its first input and its last.
- A relation is only credited or blamed for a step that it took, by whether that step alone held.
- When a failing part is kept as an example, it gets the inputs and outputs at its two ends, its
  steps, and the steps that led there. It only replaces an example that took more steps to reach.
  That no failing part is left out is only tested.

**The report** that `check` or `check_by` returns:
- It has a failure just when it counts a failed chain, and never more than `max_failures` of them.
- Each failure has at least one step, and holds the promise of all its steps together. So none is
  for a chain that mixes raising with lowering.
- `never_applied()` names every tally that has no pass and no failure, and no other.
- `require_pass` and `require_pass_with` succeed just when the report has no failures, has a tally,
  and every tally shows a step that applied and none that was skipped.

That each of your relations has its own tally, under its name, is only tested.

**Shrinking,** for a function that always gives the same output for the same input:
- It ends, if your own functions do.
- The result is the original example, or one with fewer pieces in all whose two outputs break the
  promise. Those outputs are what the function gives for its two inputs.
- The pieces that are reported are those counted in the first input, before shrinking and after. No
  cut is empty, or reaches outside the pieces that were counted.
- It gives every failure a shrunk example, and changes nothing else that the run found or counted.

These parts of shrinking are only tested:
- `check` and `check_by` run it whenever you give a way to cut, with each failure's own steps.
- The counts are the ones that your `count` returned, and your `remove` gets the cut that was chosen.
- Your transformations lead from one shrunk input to the other, each changes the input, and no
  shorter part of them fails.

## What's only tested
The proofs don't say which chains are run, so they'd hold for a run that tried nothing. These are
tested, by examples and by comparing whole runs with a slow model (tests/model.tests):
- Every chain up to `max_steps` whose steps all apply is run from every input, with your tolerance.
- Every input gets its random chains, from a stream of its own, and their steps are evenly chosen.
- A random transformation is drawn until it changes the input, up to 20 times, each from a new copy.
- The order of the failures and tallies, each failure's `times`, and the counts of steps that
  changed nothing or were skipped, and of chains that made no claim or came back to the start.
- The failures that are kept are the first of those that there would be with no limit, and
  `failures_not_shown` counts the rest.
- The report's text, that a failed test holds it, and that a failure of your function stops the run.

That a shared value isn't read, apart from the limit above, is tested by examples alone.

Nor do they say which cuts are tried, so they'd hold for shrinking that kept nothing. These are tested
by examples, and the first two also by a slow model (tests/shrinking_model.tests):
- Shrinking stays within its limit of calls, and otherwise goes on until no single piece can go.
- Which tries are kept when your function fails or gives an undefined output.
- A declined cut gets no call, long runs come first, and random steps get their choices as above.
- Shrinking is quick when each accepted cut is beside the last. The other times were only measured.

A `Ratio`'s bottom, a `Tolerance`, the lengths and the limits in `Options`, and a `Cutter`'s counts are
checked at run time, and one that's out of range panics. Other panics aren't ruled out, and one in
your function ends the run.
