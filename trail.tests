import ./amount { Amount, Slack, Tolerance }
import ./ratio { Ratio }

// Any output may be off by 1.
fn span_of(output: Int) -> Span { Slack(Tolerance { absolute: 1.0 }).around(Amount.of(output)) }

// Starts at an output of 0, and returns the range of steps in each failing part.
fn failing_parts(steps: [(Effect, Int)]) -> List<(Int, Int)> {
  var trail = Trail(span_of(0)), parts = List<(Int, Int)>()
  for at, (effect, output) in steps {
    if trail.push(effect, span_of(output)) is :broken(found) { parts.push((found.start, at + 1)) }
  }

  expect trail.has_failed() == not parts.is_empty()
  parts
}

test "one bad link is isolated from the good steps around it" {
  expect failing_parts([(:keeps, 0), (:raises, 5), (:keeps, 9), (:keeps, 9)]) == [(2, 3)]
}

test "a drift that no single step shows is caught over several" {
  expect failing_parts([(:raises, 10), (:keeps, 9), (:keeps, 8), (:keeps, 7)]) == [(1, 4)]
}

test "the links of a mixed chain are judged, though its ends aren't" {
  expect failing_parts([(:raises, 1), (:lowers, -50)]).is_empty()
  expect failing_parts([(:raises, 50), (:lowers, 49)]).is_empty()
  expect failing_parts([(:raises, 50), (:lowers, 60), (:raises, 0)]) == [(1, 2), (2, 3)]
}

test "rewinding forgets a failure" {
  var trail = Trail(span_of(0))
  expect trail.push(:raises, span_of(9)) is :held
  expect trail.push(:keeps, span_of(0)) is :broken(_)
  trail.rewind(1)
  expect trail.push(:lowers, span_of(0)) is :no_claim
  expect not trail.has_failed()
}

type Drift = Int where -3 <= it <= 3
type Kind = keeps | raises | lowers | doubles | negates | adds_five

test "the parts that are found are just the failing ones with no other inside" (
  moves: List<(Kind, Drift)>,
) {
  var effects = List<Effect>(), outputs: List<Int> = [0], steps = List<(Effect, Int)>()
  for (kind, drift) in moves.first_items(12) {
    (effect, factor) = match kind {
      :keeps => (Effect.keeps, 1)
      :raises => (Effect.raises, 1)
      :lowers => (Effect.lowers, 1)
      :doubles => (Effect.scales(Ratio(2)), 2)
      :negates => (Effect.scales(Ratio(-1)), -1)
      :adds_five => (Effect.adds(Ratio(5)), 1)
    }

    output = outputs[effects.size] * factor + drift + if kind == :adds_five { 5 } else { 0 }
    effects.push(effect)
    outputs.push(output)
    steps.push((effect, output))
  }

  var failing = List<(Int, Int)>()
  for end in 1..=effects.size {
    for start in 0..end {
      promise = Promise.of(effects[start..end]) else continue
      if not promise.allows(span_of(outputs[start]), span_of(outputs[end])) {
        failing.push((start, end))
      }
    }
  }

  innermost =
    failing.filter(outer => failing.count(part => outer.0 <= part.0 and part.1 <= outer.1) == 1)
  expect failing_parts(steps) == innermost
}
