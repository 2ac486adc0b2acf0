# Reviews

## 2027-01-07, of 03b8025
I found one bug, which is slowness in shrinking, and no wrong verdict that the docs don't name.

**Tried,** from a new project that added the package as README.md says:
- README.md's three examples and the demo.
- 3,000 sets of relations built from known answers, which mix adding, scaling, raising and lowering,
  with negative and zero numbers. No right function was blamed for rounding within the tolerance,
  and a planted wrong output was narrowed to a single step that touches it.
- Tolerances from 5e-324 to 9e307, the smallest and largest floats, -0.0, infinities, the ends of
  i128 and u64, and Decimals of 2 and 18 places.
- Inputs in a Frozen, a tuple and an optional, a tree 1,000 deep, and records with private fields,
  with and without `may read`.
- Shrinking 1,000,000 items, 1 to 200 items that matter among 100,000, a shuffle of 50,000 that
  nearly all tie, and a drift with 8,999 different failures.
- The time of long chains, and of ways to cut that decline most cuts, as the size doubles.

### Bug: shrinking takes minutes when a way to cut only accepts a few cuts at a time
README.md says to keep inputs valid by declining cuts, and that if nearly all are declined, "the time
grows with the square of the size: 0.3 s for 20,000 numbers". So both cases below should take
seconds at most. They take two minutes for one failure, and the time grows with the cube.

Each has `Options { max_steps: 1 }`, one relation that reverses a list (keeps), and a function that
returns that list's first item, or 0. The times are of a built program.

1. The input is the numbers 1 to n, and only the last one may go, as with a history of moves:
   ```
   fn remove_last(edit items: List<Int>, start: Int, end: Int) {
     if end == items.size and end - start == 1 { items.remove_range(start, end) }
   }
   ```
   For n = 2,000, 4,000 and 8,000 it took 0.2 s, 2.1 s and 16 s. For 20,000 it took **140 s**, and gave
   "items 20,000 to 15,000, stopped at the limit". If every cut is declined, 20,000 take 0.08 s.
2. The input is two teams, `a` and `b`, each the numbers 1 to n, whose sizes may differ by at most
   one. The relation and the function use `a`. Each team has a way to cut like this:
   ```
   fn remove_from_a(edit teams: Teams, start: Int, end: Int) {
     if teams.a.size - (end - start) >= teams.b.size - 1 { teams.a.remove_range(start, end) }
   }
   ```
   For n = 1,000, 2,000 and 4,000 it took 0.2 s, 1.2 s and 9.7 s. For 10,000, which is 20,000 numbers,
   it took **118 s**, and stopped at the limit with half of them left.

### For the owner to decide
1. **Should a run pass when a private Map's new order went unseen?** README.md says that a record with
   private fields is compared by `==`, which ignores that order. But nothing warns of it, as it does
   for a hidden NaN, and rule 7 in NOTES.md says that a run doesn't pass if it couldn't tell. Fields
   are private in any plain `type`, so this is easy to meet:
   - The input is `type Form { incomes: Map<Text, Int>, notes: List<Int> }`, and "reorder" (keeps)
     reverses both fields. The function wrongly takes an allowance of up to 100 from the first income.
   - One form has wages 900, interest 30 and no notes. The other has wages 900 and the notes [1, 2].
   - Reordering the first takes the output from 830 to 900. The report is "PASSED: 2 chains passed,
     1 came back to the start."
2. **Should the report name an input that nothing changed?** NOTES.md says that it doesn't spoil a
   run, but the user isn't told that it went untested. A mean, with reverse (keeps) on `[]` and
   `[1.0, 2.0]`, passes, though it returns NaN for `[]`.
3. **Is a long chain that both scales and adds fast enough?** README.md gives about a second for 1,000
   scaling steps, growing with the cube, and advises short chains. With `Ratio(1_609_344, 1_000_000)`
   and its inverse, for miles and kilometers, 1,000 steps took 0.9 s and 2,000 took 7 s. With "adds 10"
   as a third relation, they took 8 s and 91 s.
4. **Should a hidden NaN skip a step that plainly changed another field?** With a private NaN in one
   part of the input, adding 1 to a public Int beside it is skipped, and listed under "Never applied".
   The run is incomplete and says why, so no bug is hidden, but none can be found on that input.

## 2027-01-07, a second look, of 0cdaccd
I found one more bug, which is slowness on inputs that share a large value, and no wrong verdict that
the docs rule out. The code hasn't changed since the review above, so its bug is still open.

**Tried,** from a new project that added the package, and where that review didn't look:
- A reordered Map in a Box, a refined type, a variant, and records with `pub` or `pub readonly` fields.
- Inputs that are or hold a `json.Tree`, a `SortedMap`, a `big.Integer`, a distinct float with a NaN,
  a stored function, times, text with newlines, and a linked list 1,000,000 deep.
- Reading and comparing a promise's amount from another package, and ending `main` with a report.
- 10,000 totals of floats that are rounded to the cent.
- The time of 100,000 inputs, of 1,000 relations, and of inputs that share their parts.
- The time of shrinking a random step that seldom applies, and the memory of thousands of failures.

### Bug: a check takes minutes when its inputs share a large Frozen value that no step touches
A `Frozen` is Stet's way to share a large value, such as the map of a route search, and copying one
or comparing it with its copy by `==` takes no time. So a check should take about as long as the
function and the steps do. The verdicts below are right, but each step takes as long as reading the
whole shared value, and README.md gives no such limit. The times are of a built program, with the
default options.

1. A hundred trips share a map of a million towns:
   ```
   data Trip { roads: Frozen<List<List<Int>>>, town: Int, toll: Int }
   fn cost(trip: Trip) -> Int { trip.roads[trip.town].sum() + trip.toll }
   fn pay(edit trip: Trip, cents: Int) { trip.toll += cents }

   roads = Frozen.of(List.filled_by(1_000_000, town => List.filled(4, town)))
   trips = List.filled_by(100, town => Trip { roads, town, toll: 0 })
   relations = List.filled_by(5, at => Relation("pay", :adds(Ratio(at + 1)), pay(_, at + 1)))
   report = check(relations, trips, cost)
   ```
   It took **128 s**. With `type Trip` in place of `data Trip`, the same report took **0.04 s**.

   A real Dijkstra's search for 100 short trips on such a map took **236 s**, of which 0.16 s was in
   the search, and 0.06 s in all with `type`. Adding README.md's `is Compared { may read }` to that
   type made it as slow again. With `roads` as the last field, it was about 70 times faster.
2. A part is made of two of a smaller part, n levels deep, so it's only n + 1 values in memory:
   ```
   type Part = bolt(Int) | pair(Int, Frozen<Part>, Frozen<Part>)
   data Order { part: Frozen<Part>, count: Int }
   ```
   The one input has a count of 1, the one relation doubles the count (scales by 2), and the function
   returns the count times the weight that's stored in the top part. That's four calls. For n = 26
   and 30 it took 3 s and 51 s, and for 32 it took **194 s**. `==` on two such orders takes 0.003 ms.

### For the owner to decide
1. **Should a tolerance of 0.005 cover money that's a float?** The comment on `Tolerance` says "For
   money that's rounded to the nearest cent, `absolute` is 0.005". With that, reverse (keeps) and
   `(items.sum() * 100.0).round() / 100.0`, the input [6.346, 8.991, 9.568] fails, with the outputs
   24.91 and 24.9. As printed, each is just 0.005 from the right answer of 24.905, but the floats are
   a hair farther apart, and the report doesn't show that. Of 10,000 such lists, 99 had outputs a cent
   apart: 42 failed and 57 passed. It follows from reading outputs exactly, but sits badly with rule 1.
2. **Should the limit on shrinking also bound the draws?** A cut on which a random step doesn't apply
   uses one call, but gets 21 tries of 20 draws, as the tickets ask. I gave a shuffle (keeps) that
   leaves a list alone unless it sums to zero, a list that does, and its first item as the output.
   One failure took 5 s for 2,000 numbers, 38 s for 5,000 and 143 s for 20,000, and nothing was cut.
3. **Should there be a limit on the failures that are kept?** A drift fails along many sequences of
   steps, and each keeps two whole inputs. I gave three steps that append an item and a shuffle (all
   keeps), the list's size as the output, an absolute tolerance of 3 and 1,000 random chains. That
   one fault gave about 8,100 failures, and took 0.6 GB for a list of 2,000 numbers and 5 GB for 20,000.
4. **What should a user do about a NaN in a library's type?** On a `SortedMap<Int, F64>` with one NaN,
   a step that changes another entry is skipped. The report says to give the record the line
   `is Compared { may read }`, which only the library's author can write.
5. **Should a report that ends `main` be readable?** There `require_pass()` prints it as one line, with
   `\x0a` for each newline. README.md only warns that it's cut short.
