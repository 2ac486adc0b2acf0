# Notes

## Rules that must always hold
1. A function that obeys my relations is never blamed, however they're chained.
2. If a chain that was run breaks what it promised, I'm told. With no tolerance, that includes every step that adds the wrong amount.
3. A chain that mixes a raising step with a lowering step makes no claim about its two ends, even with a negative factor between them.
4. A transformation that leaves the input unchanged never counts as a pass, however often it's drawn and even beside a hidden NaN, and I'm told of each one that never applied.
5. If any part of an input that can be compared has changed, the input has changed, wherever that part stands, even inside a shared value.
6. A run doesn't pass if a hidden NaN kept it from telling whether a transformation changed its input.
7. Every example that I'm shown, shrunk or not, is a real failure. It has two inputs that my function was really given, the outputs that it gave, and my own steps between them, each of which changes the input. Those steps break their promise, and no shorter part of them does.
8. Either way of ending a test succeeds just when the run passed.
9. Neither shrinking nor the limit on failures changes the verdict, a count or the original example of a failure. The failures that are kept are the first of those that I'd get with no limit.
10. Shrinking always ends, within its limit of calls, and never with more pieces in all than it began with.

## Other rules
### Chains
- A chain ends at a step that changes nothing, and the function isn't called for that step. A random chain tries the other relations first.
- A chain goes on after a failure, so that one bug doesn't hide another, or a transformation that only applies later.
- A chain whose steps undo each other can fail, but is otherwise counted as having come back to the start, and not as passed. So is one whose ends have no difference that can be seen, beside a hidden NaN.
- A negative factor turns earlier steps around, so raise, scale by -1, raise makes no claim.
- A tolerance is read as the decimal that was written, so 0.3 is exactly three tenths. It doesn't widen an infinite output.

### Changes
- Going from 0.0 to -0.0 isn't a change, and nor is going from one NaN to another.
- A new size, a new case or a new order of keys is a change, even if every item holds a hidden NaN.
- A transformation that isn't random is tried once. A draw that can't be compared, for a hidden NaN, ends the drawing, and counts once as skipped.

### The report
- An input that nothing changes doesn't make the run incomplete.
- Relations may share a name, and are still counted apart.
- Failures with equally many steps are listed in the order that they were first seen. Each one's example is the first of those with the fewest steps from one of the user's inputs.
- A step that adds reads "(adds 10)" or "(adds -1/2)". A promise whose amount is zero doesn't mention it.

### Shrinking
- A way's runs start at half of its pieces and are halved, down to one, each time that none of that length can be kept. It's only asked to remove all of its pieces when one is left.
- Of several ways, the one with the fewest runs to try at its next length goes next, and the first given wins a tie.
- At the first declined cut after a kept one, the runs beside each way's last kept cut go next, until none of them can be kept. They start at twice that cut's length, and are never shorter than the runs that their way has got down to.
- A cut that had its tries isn't tried again on the same example.
- The function is called once for a cut input, before any step is taken from it, and all of that cut's tries share the output. If that call fails, or is undefined where that isn't allowed, the cut gets no tries.
- A try ends at the first step that rules it out. A step that can't be compared, for a hidden NaN, rules it out.
- The choices that a random step repeats are those of the draw that changed the input, and not of the unchanged draws before it. A failure's fresh choices depend on the seed, and not on the other failures.
- The limit has stopped the shrinking only if another call was needed. Finishing on the last allowed call isn't being stopped.
