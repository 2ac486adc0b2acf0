# Reviews

## 2027-01-07, of 03b8025
I found one bug, which is slowness in shrinking, and no wrong verdict that the docs don't name.

**Tried,** from a new project that added the package as README.md says:
- README.md's three examples and the demo.
- 3,000 sets of relations built from known answers, which mix adding, scaling, raising and lowering,
  with negative and zero numbers. No right function was blamed for rounding within the tolerance,
  and a planted wrong output was narrowed to a single step that touches it.
- Tolerances from 5e-324 to 9e307, the smallest and largest floats, -0.0, infinities, the ends of
  i128 and u64, and Decimals of 2 and 18 places.
- Inputs in a Frozen, a tuple and an optional, a tree 1,000 deep, and records with private fields,
  with and without `may read`.
- Shrinking 1,000,000 items, 1 to 200 items that matter among 100,000, a shuffle of 50,000 that
  nearly all tie, and a drift with 8,999 different failures.
- The time of long chains, and of ways to cut that decline most cuts, as the size doubles.

### Bug: shrinking takes minutes when a way to cut only accepts a few cuts at a time
README.md says to keep inputs valid by declining cuts, and that if nearly all are declined, "the time
grows with the square of the size: 0.3 s for 20,000 numbers". So both cases below should take
seconds at most. They take two minutes for one failure, and the time grows with the cube.

Each has `Options { max_steps: 1 }`, one relation that reverses a list (keeps), and a function that
returns that list's first item, or 0. The times are of a built program.

1. The input is the numbers 1 to n, and only the last one may go, as with a history of moves:
   ```
   fn remove_last(edit items: List<Int>, start: Int, end: Int) {
     if end == items.size and end - start == 1 { items.remove_range(start, end) }
   }
   ```
   For n = 2,000, 4,000 and 8,000 it took 0.2 s, 2.1 s and 16 s. For 20,000 it took **140 s**, and gave
   "items 20,000 to 15,000, stopped at the limit". If every cut is declined, 20,000 take 0.08 s.
2. The input is two teams, `a` and `b`, each the numbers 1 to n, whose sizes may differ by at most
   one. The relation and the function use `a`. Each team has a way to cut like this:
   ```
   fn remove_from_a(edit teams: Teams, start: Int, end: Int) {
     if teams.a.size - (end - start) >= teams.b.size - 1 { teams.a.remove_range(start, end) }
   }
   ```
   For n = 1,000, 2,000 and 4,000 it took 0.2 s, 1.2 s and 9.7 s. For 10,000, which is 20,000 numbers,
   it took **118 s**, and stopped at the limit with half of them left.

### For the owner to decide
1. **Should a run pass when a private Map's new order went unseen?** README.md says that a record with
   private fields is compared by `==`, which ignores that order. But nothing warns of it, as it does
   for a hidden NaN, and rule 7 in NOTES.md says that a run doesn't pass if it couldn't tell. Fields
   are private in any plain `type`, so this is easy to meet:
   - The input is `type Form { incomes: Map<Text, Int>, notes: List<Int> }`, and "reorder" (keeps)
     reverses both fields. The function wrongly takes an allowance of up to 100 from the first income.
   - One form has wages 900, interest 30 and no notes. The other has wages 900 and the notes [1, 2].
   - Reordering the first takes the output from 830 to 900. The report is "PASSED: 2 chains passed,
     1 came back to the start."
2. **Should the report name an input that nothing changed?** NOTES.md says that it doesn't spoil a
   run, but the user isn't told that it went untested. A mean, with reverse (keeps) on `[]` and
   `[1.0, 2.0]`, passes, though it returns NaN for `[]`.
3. **Is a long chain that both scales and adds fast enough?** README.md gives about a second for 1,000
   scaling steps, growing with the cube, and advises short chains. With `Ratio(1_609_344, 1_000_000)`
   and its inverse, for miles and kilometers, 1,000 steps took 0.9 s and 2,000 took 7 s. With "adds 10"
   as a third relation, they took 8 s and 91 s.
4. **Should a hidden NaN skip a step that plainly changed another field?** With a private NaN in one
   part of the input, adding 1 to a public Int beside it is skipped, and listed under "Never applied".
   The run is incomplete and says why, so no bug is hidden, but none can be found on that input.
