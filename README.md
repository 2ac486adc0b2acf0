# metamorphic

This is a Stet package for testing a function whose right answers nobody knows, such as a route
search or a tax estimate. You may not know the tax, but you know that reordering the incomes
shouldn't change it, and that earning more shouldn't lower it.

You name some such transformations of the input, and say what each should do to the output. The
package chains them, works out what each chain must do, and runs your function along it. It reports
the shortest part of a chain that fails, and any transformation that never applied. It can also
shrink a failing input to the few pieces that matter.

## A first check
In your project, run `stet add PATH/TO/THIS/FOLDER local/metamorphic`. Then save this as tax.stet,
and run `stet test tax.stet`.

```stet
import local/metamorphic { Relation, check }

// The tax is a fifth of whatever is earned over 100.
fn tax(incomes: List<Int>) -> Int { max(incomes.sum() - 100, 0) / 5 }

fn reorder(edit incomes: List<Int>) { incomes.reverse() }
fn earn(edit incomes: List<Int>, amount: Int) { incomes.push(amount) }

test "tax responds as it should" {
  relations = [Relation("reorder", :keeps, reorder), Relation("earn more", :raises, earn(_, 50))]
  check(relations, [[900, 30]], tax).require_pass()
}
```

The test passes. Now plant a bug, by changing `incomes.sum()` to `incomes[0]`. The test then fails,
and `stet test` quotes this report, which shows two inputs that should have had the same tax:

```
FAILED: 3 chains passed, 11 failed.

The output should be exactly what it was. This failed 6 times.
  from:   inputs[0]
  input:  [900, 30]
  output: 160
    step: reorder (keeps)
  input:  [30, 900]
  output: 0
```

## Relations
`Relation(name, effect, transform)` takes a named function that edits a copy of the input. Where it
doesn't apply, it should leave the input alone, and that never counts as a pass. The function for
`Relation.random` also gets an `edit random.Rng`. It's drawn up to 20 times for each step, until it
changes the input, and your function is only called for that draw. If no draw changes the input, the
step counts once as unchanged.

| Effect | The new output is |
|-|-|
| `:keeps` | the same |
| `:raises` | the same or larger |
| `:lowers` | the same or smaller |
| `:scales(Ratio(3, 2))` | the old one times that fraction, which may be negative or zero |
| `:adds(Ratio(10))` | the old one plus that fraction, which may be negative or zero |

A chain that both raises and lowers makes no claim about its ends, but its shorter parts are still
judged. A step that adds counts as neither, whatever its sign, and an infinite output plus any
amount is that same infinity. Along a chain the amounts add up, and a later step that scales also
scales them. `Promise.of(effects)` gives any chain's `bound`, `factor` and `amount`.

| Steps | The output should be |
|-|-|
| lowers, scales by 2 | at most 2 times what it was |
| raises, adds -1/2 | at least what it was, minus 1/2 |
| scales by 2, adds 5 | exactly 2 times what it was, plus 5 |
| adds 5, scales by 2 | exactly 2 times what it was, plus 10 |

Inputs are compared part by part, so reordering a Map or a Set is a change, and a NaN doesn't hide
one. If a record has private fields, write `pub YourType is Compared { may read }` in its module to
have them compared too. To share a large value, such as a map of roads, put it in a `Frozen`. It
adds no time if no step touches it, and a change inside it is still noticed. Generic code of yours
that calls `check` asks for `Input: Owned + Copy + Compared`.

## Outputs and options
`check(relations, inputs, function, options)` takes a function that returns an integer, a float, a
Decimal or a type of yours that `is Measured`. For any other output, such as an optional, use
`check_by(relations, inputs, function, measure, options)`, where `measure` returns `Amount.of(n)`,
`:infinity`, `:minus_infinity` or `:undefined`. A NaN or `:undefined` breaks every relation. If the
function fails along a chain, so does the run. To have that reported with its input, catch it and
measure it as `:undefined`.

| Field of `Options` | Default | What it does |
|-|-|-|
| `max_steps` | 3 | Every chain up to this length is run. With 10 relations, 3 steps take 1,111 calls for each input. |
| `random_chains`, `random_steps` | 0, 20 | Each input also gets this many random chains of its own, of this length. Each step is equally likely to be any relation that applies there. |
| `tolerance` | none | Each output may be this far from the right answer: `absolute`, plus `relative` times its size. |
| `seed` | 0 | The same seed repeats the same run, and the same shrinking. |
| `max_shrink_calls` | 10,000 | Shrinking calls your function at most this many times for each failure. |
| `max_failures` | 100 | The report keeps at most this many failures, and only those are shrunk. |

Outputs are compared exactly, so a function that rounds or uses floats needs a tolerance, as in
`Options { tolerance: Tolerance { absolute: 0.5 } }`. Both outputs get it, so that lets them differ
by 1. For one percent, write `relative: 0.01`. A tolerance doesn't add up along a chain, so a drift
that's too small for one step to show is caught over several.

For money in floats, rounded to the cent, write `absolute: 0.0051`. Totals that are one cent apart
then pass, and those that are two cents apart fail. Half a cent is too little, since a float is
seldom just the decimal that it prints as.

## The report
- `verdict()` is `:passed`, `:failed` or `:incomplete`. A run is incomplete if nothing failed, but a
  transformation never applied, a step was skipped, or there were no relations.
- `require_pass()` ends a test. It fails with the report's text unless the run passed.
- `failures` has one example for each sequence of steps that failed, shortest first. Each holds both
  inputs, both outputs, the steps between them, and the steps that led there from your input.
- `failures_not_shown` counts the failures past `max_failures`, and the text says "Not shown: 7,992
  more failures." after the last one. The verdict and the other counts still cover the whole run.
- `never_applied()` lists names, and `tallies` and `chains` have the counts.
- `"{report}"` is the text. For values that don't print, such as an optional, or that are too long
  to read, `text_with` and `require_pass_with` take a function to show an input and one to show an
  output, as in `report.require_pass_with(incomes => "{incomes.size} items", tax => "{tax}")`.

## Shrinking
After the options, `check` and `check_by` take `cutters`, a list of ways to cut an input.
`Cutter(name, count, remove)` takes two named functions. One tells how many pieces an input has. The
other removes the pieces `start..end` from a copy, and is never asked for a run that's empty or out
of range.

```stet
import local/metamorphic { Cutter, Relation, check }

// This should find the smallest multiple of 700, but it takes the first.
fn smallest_multiple(items: List<Int>) -> Int { items.first_where(item => item % 700 == 0) else 0 }

fn reorder(edit items: List<Int>) { items.reverse() }
fn count_items(items: List<Int>) -> Int { items.size }
fn remove_items(edit items: List<Int>, start: Int, end: Int) { items.remove_range(start, end) }

test "two of 2,000 items are enough to show the bug" {
  report = check(
    [Relation("reorder", :keeps, reorder)],
    [List.filled_by(2000, at => at + 1)],
    smallest_multiple,
    cutters: [Cutter("items", count_items, remove_items)],
  )

  expect "{report}".contains("shrunk: items 2,000 to 2\n  input:  [700, 1400]")
}
```

Once all chains have run, each failure that's kept is shrunk by itself, with long runs first. A try
cuts its first input and takes its steps again, without the steps that led there.
- A cut that doesn't lower the total of all the ways' counts is declined, and your function isn't
  called for it. So to keep inputs valid, have `remove` leave the input alone. Do that for any input
  on which your code would panic, such as an empty one.
- A try is kept if every step changes its input, the steps together break their promise, and no
  shorter part of them does. It isn't kept if your function fails, which doesn't stop the run here,
  or if it has an undefined output and the original example had none.
- Random steps first repeat the choices of the example that's being cut. If that try isn't kept, the
  cut gets up to 20 more, with fresh choices.
- Shrinking ends when no single piece of the latest example can go. If `max_shrink_calls` stops it
  sooner, the latest example stands, and the "shrunk:" line ends with ", stopped at the limit".

The text shows the shrunk example, and its "from:" line still says where the original came from.
`failure.shrunk` has its `before` and `after`, each way's `original` and `shrunk` count in `pieces`,
and `is_stopped_at_limit`. If no cut was kept, it's the original example. With no way to cut, it's
none, and the text has no "shrunk:" line.

## Limits
**Some changes can't be seen.**
- A record with any private field is one part, unless it says `may read`, and is compared by its
  `==`. That ignores the order of a Map or a Set. So a new order there counts as no change, and the
  run can still pass.
- Nor can `==` tell apart two such records that hold a NaN. A step between them is run if any other
  part of the input has changed. Otherwise it's skipped, and the report says so.
- A NaN in a library's type, such as a SortedMap, skips steps in the same way. The report advises a
  `may read` line, but only that library's author can write it.

**Some outputs need care.**
- Scaling by zero promises zero, even from an infinite output. So it doesn't suit a search that may
  find no route, since "make every road free" would blame it for rightly finding none again.
- The tolerance for money is good for a sum of F64s while the number of amounts, times their total
  without signs, is at most 100 billion. That allows 1,000 amounts that total 100 million. For more
  than that, or for F32s, count in whole cents or use a Decimal.

**A report can be hard to read.**
- A report that ends `main`, by `require_pass()`, prints as one line. So print it first, with
  `Console.print("{report}")`.
- A failed test or `main` shows only the start of a long report, so use `require_pass_with` for
  large inputs. If the text is still cut short, `stet test` names a file with all of it.

**A panic ends the run,** even one in your function during shrinking. The package itself panics on a
length or a limit in `Options` that's below 1, a `Ratio` whose bottom isn't positive, and a `Cutter`
that counts fewer than zero pieces. It also panics on a tolerance that's negative or not finite, and
on a `relative` of 1 or more, which would let any finite outputs pass.

**Long chains are slow,** so prefer many short ones. Every part of a chain is judged, so the time
grows with the square of `random_steps`, and with its cube if the steps scale. A chain of 1,000
steps that scale takes about a second, and one that both scales and adds takes 7 to 16 s.

**Some shared values are slow.** These are the Frozens that hold a Map, a Set, a Deque, a float, a
stored function, or a type with a skipped field, its own `==` or its own way to be `Compared`. All
of such a value is read whenever nothing outside a Frozen has changed. That happens for each draw
that changes nothing or only a Frozen, and for each chain that comes back to its start. In a record
with private fields that doesn't say `may read`, it may be read at every step.

**Shrinking may not find the smallest input.** A failure that needs one particular random choice
among thousands may shrink little.

**Shrinking can be slow.** `max_shrink_calls` doesn't bound the time, since a declined cut and a draw
that changes nothing use no call, and each copies the input. These times were measured for one
failure, in a built program:

| If | The time grows with | For a list of numbers |
|-|-|-|
| Every cut is declined. | the square of the size | 0.3 s for 20,000, and 60 s for 200,000 |
| Few cuts are accepted at a time, each beside the last in its way, as when only the last item may go. | the square of the size | under 1 s for 20,000 |
| Few are accepted at a time, each at a new place, as when only the largest item of a shuffled list may go. This is the worst case. | the cube of the size, and once the limit is reached, the square times the limit | 2 s for 4,000, 23 s for 8,000, and 210 s for 20,000 |
| A random step seldom applies, so that one call pays for up to 21 tries of 20 draws. | the square of the size, and once the limit is reached, the size times the limit | about 40 s for 5,000, and 140 s for 20,000 |

## The demo and the tests
Run these from this folder:
- `stet run demo/main.stet` checks two route searches. It catches a bug in one, and passes the other.
- `stet test` runs the tests, which are in tests/ and beside the files that they test.
- `stet test --scripts` also runs test/large.sh, which makes an optimized build of large/main.stet
  and runs it. That program checks inputs that are too large for an ordinary test, such as a shared
  map of a million towns. It fails if a case gives the wrong report or takes over 10 s.
- `stet prove` proves the claims, which takes a few minutes. Most stand beside their code. The laws
  about judging are in proved.stet, and those about noticing changes are in compared_laws.stet.

A change has to pass `stet prove --thorough` and then `stet test --thorough --scripts`. NOTES.md has
the rules that it has to keep.

## What's proved
The proofs are about the parts of a run. Those about counting, reports and shrinking were made for
sample types and functions, and not for yours.

**A chain is judged rightly,** from its outputs as numbers.
- If the right answers obey each step, and the outputs are within the tolerance of them, no part of
  the chain fails. The tolerance lets in every answer that's that close to an output, and no other.
- With no tolerance, a step that doesn't do what you said always fails. So does one that adds the
  wrong amount, unless both outputs are the same infinity.
- A chain has failed just when some part of it broke its promise. The part that's found does fail,
  and no shorter part inside it does.
- A chain that mixes raising with lowering makes no claim about its ends, and one with no step that
  adds promises an amount of zero.
- An integer output is read exactly.

**Each step is counted rightly.**
- A transformation that leaves its input just as it was adds no step and counts as no pass, however
  often it's drawn.
- One that isn't random applies just when it changes an Int, a list of floats, or a Map, Set or
  Deque of Ints. In one sample record, a change to an Int applies beside hidden NaNs, even inside a
  Frozen.
- A chain is counted as failed just when a part of it fails. It's counted as passed just when no
  part fails, it makes a claim, and a change is noticed between its first input and its last.
- A relation is only credited or blamed for a step that it took, by whether that step alone held.
- When a failing part is kept as an example, it gets the inputs and outputs at its two ends, its
  steps, and the steps that led there. It only replaces an example of the same steps if that one
  took more steps to reach.

**The report agrees with itself.**
- It has a failure just when it counts a failed chain, and never more than `max_failures` of them.
- Each failure has at least one step, and holds the promise of all its steps together.
- `never_applied()` names every tally that has no pass and no failure, and no other.
- `require_pass` and `require_pass_with` succeed just when the report has no failures, has a tally,
  and every tally shows a step that applied and none that was skipped.

**Shrinking is safe,** for a function that always gives the same output for the same input.
- It ends, if your own functions do.
- The result is the original example, or one with fewer pieces in all whose two outputs break the
  promise. Those outputs are what the function gives for its two inputs.
- The pieces that are reported are those counted in the first input, before shrinking and after. No
  cut is empty, or reaches outside the pieces that were counted.
- It gives every failure a shrunk example, and changes nothing else that the run found or counted.

Adding up a chain's amounts takes a division that must leave no remainder. That's checked on every
call, and other panics aren't ruled out either.

## What's only tested
The proofs don't say which chains are run or which cuts are tried, so they'd hold for a run that
tried nothing. The rest is tested by examples, and much of it also against the slow models in
tests/model.tests and tests/shrinking_model.tests.
- The proved parts are given your inputs, your tolerance and your function's outputs, and their
  results reach the report. A float, a Decimal and the tolerance are read exactly.
- A change is noticed in other kinds of input, and for random transformations. A shared value isn't
  read, apart from the limit above.
- Every chain up to `max_steps` whose steps all apply is run from every input. Random chains and
  draws go as described above, and a failure of your function stops the run.
- No failing part is missed. The failures are in the right order, each has the right `times`, those
  that are kept are the first, and `failures_not_shown` counts the rest.
- Each relation has its own tally, under its name. The counts of steps that changed nothing or were
  skipped are right, as are those of chains that made no claim or came back to the start.
- The report's text is right, and a failed test holds it. The tolerance for money works as advised.
- Shrinking runs whenever you give a way to cut, with each failure's own steps. It uses the counts
  that your `count` returned, and gives your `remove` the cut that was chosen.
- Your transformations lead from one shrunk input to the other, each changes the input, and no
  shorter part of them fails.
- Shrinking chooses its cuts and keeps its tries as described above, stays within its limit of
  calls, and is quick when each accepted cut is beside the last.
