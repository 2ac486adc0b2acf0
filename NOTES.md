# Notes

## Open questions
- May a shared value stay slow if it holds a Deque, a stored function, or a type with its own `equals` or `is_same_as` or a skipped field? The ticket only excuses a Map, a Set or a float. But only `==` can see that two Frozens share their value, and it can't do that, or can't be trusted, for these either. So they have the same limit, which README.md gives: the value is only read when nothing outside a Frozen has changed.

## Rules that must always hold
1. A function that obeys my relations is never blamed, however they're chained.
2. If a chain that was run breaks what it promised, I'm told.
3. A chain that mixes a raising step with a lowering step makes no claim about its two ends.
4. A transformation that leaves the input unchanged never counts as a pass, however often it's drawn and even beside a hidden NaN, and I'm told of each one that never applied.
5. The part of a chain that I'm shown has no shorter failing part inside it.
6. Each failure shows the two inputs that the function was really given, the outputs that it gave, and the steps between them.
7. A run doesn't pass if a hidden NaN kept it from telling whether a transformation changed its input. A record with private fields is compared by its `==`, so a new order of a Map or a Set in one counts as no change, and the run can still pass.
8. Either way of ending a test succeeds just when the run passed.
9. A shrunk example is a real failure: my own transformations lead from its first input to its second, each changing the input, my function really gave those outputs, and they break the promise, with no shorter failing part inside.
10. Shrinking never changes what the run found or counted.
11. Shrinking always ends, within its limit of calls, and never with more pieces in all than it began with.
12. With no tolerance, a step that adds the wrong amount always fails.
13. If any part of an input that can be compared has changed, the input has changed, wherever that part stands, even inside a shared value.
14. The limit on failures never changes the verdict or a count, and the failures that are kept are the first of those that I'd get with no limit.

## Other rules
- A tie passes, for raising and for lowering.
- Raise, scale by -1, lower makes no claim, like any other chain that mixes raising with lowering.
- Outputs are compared exactly unless the user gives a tolerance, which is for each output.
- A transformation that never applied makes the run incomplete. An input that nothing changes doesn't.
- Scaling by zero promises zero, even from an infinite output.
- Along a chain the amounts add up, each times the factors of the steps after it. So scaling by zero wipes out the amounts before it, and not those after it.
- A step that adds is neither a raising step nor a lowering one, whatever its sign.
- An infinite output plus any amount is that same infinity.
- A step that adds reads "(adds 10)" or "(adds -1/2)". A promise's text ends with ", plus 3" or ", minus 1/2", or with neither if its amount is zero.
- Going from 0.0 to -0.0 isn't a change, and nor is going from one NaN to another.
- A new size, a new case or a new order of keys is a change, even if every item holds a hidden NaN.
- A chain that ends with no change that can be seen, beside a hidden NaN, came back to the start.
- A draw that can't be compared, for a hidden NaN, ends the drawing, and counts once as skipped. A transformation that isn't random is tried once.
- A chain ends at a step that changes nothing, and the function isn't called for that step. A random chain tries the other relations first.
- A chain whose steps undo each other can fail, but isn't counted as passed.
- A chain goes on after a failure, so that one bug doesn't hide another, or a transformation that only applies later.
- A negative factor turns earlier steps around, so raise, scale by -1, raise makes no claim.
- A tolerance doesn't widen an infinite output.
- A tolerance is read as the decimal that was written, so 0.3 is exactly three tenths.
- Of several failures with the same steps, the example is the first of those closest to one of the user's inputs.
- Failures with equally many steps are listed in the order that they were first seen.
- Each step of a random chain is equally likely to be any relation that applies there. Each input has its own stream of random choices, so equal inputs get different random chains.
- Relations may share a name, and are still counted apart.
- With no way to cut, a failure holds no shrunk example, and its text has no "shrunk:" line.
- A way's runs start at half of its pieces and are halved, down to one, each time that none of that length can be kept. It's only asked to remove all of its pieces when one is left.
- Of several ways, the one with the fewest runs to try at its next length goes next, and the first given wins a tie.
- At the first declined cut after a kept one, the runs beside each way's last kept cut go next, until none of them can be kept. They start at twice that cut's length, and are never shorter than the runs that their way has got down to.
- A cut that had its tries isn't tried again on the same example.
- The function is called once for a cut input, before any step is taken from it, and all of that cut's tries share the output. If that call fails, or is undefined where that isn't allowed, the cut gets no tries.
- A try ends at the first step that rules it out. A step that can't be compared, for a hidden NaN, rules it out.
- A random step's "same choices" are those of the draw that changed the input, and not of the unchanged draws before it.
- A failure's fresh choices depend on the seed, and not on the other failures.
- The limit has stopped the shrinking only if another call was needed. Finishing on the last allowed call isn't being stopped.
- A way that counts fewer than zero pieces panics.
