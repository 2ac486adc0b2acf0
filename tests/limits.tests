// A value that's out of range is refused, and doesn't quietly give a run that judges nothing.
import metamorphic { Cutter, Options, Ratio, Relation, Tolerance, Verdict, check }
import sim
import tasks { StopReport }

test "a length, a limit or a fraction's bottom has to be positive" {
  sim.allow_panics(5)
  number = each(0, -1)
  expect tasks.isolated(() => Options { max_steps: number }) fails StopReport { .. }
  expect tasks.isolated(() => Options { random_steps: number }) fails StopReport { .. }
  expect tasks.isolated(() => Options { max_shrink_calls: number }) fails StopReport { .. }
  expect tasks.isolated(() => Options { max_failures: number }) fails StopReport { .. }
  expect tasks.isolated(() => Ratio(1, number)) fails StopReport { .. }
}

test "a tolerance has to be finite, and not negative" {
  sim.allow_panics(2)
  margin = each(-0.5, F64.infinity(), 0.0 / 0.0)
  expect tasks.isolated(() => Tolerance { absolute: margin }) fails StopReport { .. }
  expect tasks.isolated(() => Tolerance { relative: margin }) fails StopReport { .. }
}

test "a relative tolerance has to be below 1, and an absolute one needn't be" {
  sim.allow_panics(1)
  margin = each(1.0, 5.0)
  expect tasks.isolated(() => Tolerance { relative: margin }) fails StopReport { .. }
  expect Tolerance { absolute: margin }.absolute == margin
}

fn double(edit number: Int) { number *= 2 }

// Runs one doubling step, which takes the output from `before` to `after`.
fn verdict_of(before: Int, after: Int, tolerance: Tolerance) -> Verdict {
  relations = [Relation("double", :scales(Ratio(2)), double)]
  options = Options { max_steps: 1, tolerance }
  check(relations, [1], number => if number == 1 { before } else { after }, options).verdict()
}

test "a relative tolerance of 0.99 is accepted, and doesn't let a million double to -5" {
  expect verdict_of(1_000_000, -5, Tolerance { relative: 0.99 }) == :failed
}

type Positive = Int where it > 0

// A generated Tolerance is any that the package accepts.
test "no relative tolerance excuses an output that has vanished or changed its sign" (
  accepted: Tolerance,
  before: Positive,
  after: Size,
) {
  sign = each(1, -1)
  tolerance = Tolerance { relative: each(accepted.relative, 1.0 - F64.epsilon() / 2.0) }
  expect verdict_of(sign * before, -sign * after, tolerance) == :failed
}

fn count_units(number: Int) -> Int { number }
fn remove_too_many(edit number: Int, start: Int, end: Int) { number -= 2 * (end - start) }

test "a way to cut can't count fewer than zero pieces, before a cut or after one" {
  sim.allow_panics(1)
  input = each(-1, 1)
  expect tasks.isolated(() => {
    cutters = [Cutter("units", count_units, remove_too_many)]
    check([Relation("double", :keeps, double)], [input], number => number, cutters: cutters)
      .verdict()
  }) fails StopReport { .. }
}
