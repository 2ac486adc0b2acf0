// A value that's out of range is refused, and doesn't quietly give a run that judges nothing.
import metamorphic { Options, Ratio, Tolerance }
import sim
import tasks { StopReport }

test "a length or a fraction's bottom has to be positive" {
  sim.allow_panics(3)
  number = each(0, -1)
  expect tasks.isolated(() => Options { max_steps: number }) fails StopReport { .. }
  expect tasks.isolated(() => Options { random_steps: number }) fails StopReport { .. }
  expect tasks.isolated(() => Ratio(1, number)) fails StopReport { .. }
}

test "a tolerance has to be finite, and not negative" {
  sim.allow_panics(2)
  margin = each(-0.5, F64.infinity(), 0.0 / 0.0)
  expect tasks.isolated(() => Tolerance { absolute: margin }) fails StopReport { .. }
  expect tasks.isolated(() => Tolerance { relative: margin }) fails StopReport { .. }
}
