// Changes beside a part that can't be compared, for a NaN in a private field.
import metamorphic { ChainCounts, Compared, Options, Relation, Tally, check }

const one_step = Options { max_steps: 1 }

type Probe { reading: F64 }

const broken = Probe { reading: 0.0 / 0.0 }

data ProbeFirst { probe: Probe, count: Int }
data ProbeLast { count: Int, probe: Probe }

fn bump_first(edit sensor: ProbeFirst) { sensor.count += 1 }
fn bump_last(edit sensor: ProbeLast) { sensor.count += 1 }
fn leave_alone<Sensor>(edit _sensor: Sensor) {}

fn expect_bump_is_run<Sensor: Owned + Copy + Compared>(
  sensor: Sensor,
  take bump: fn(edit Sensor),
  count_of: fn(Sensor) -> Int,
) {
  relations = [Relation("bump", :raises, bump)]
  wrong = check(relations, [sensor], each => -count_of(each), one_step)
  expect wrong.chains == ChainCounts { failed: 1 }
  expect wrong.failures.map(failure => (failure.before.output, failure.after.output)) == [(-1, -2)]

  right = check(relations, [sensor], count_of, one_step)
  expect right.text_with(_ => "", _ => "") == "PASSED: 1 chain passed."

  idle = check([Relation<Sensor>("idle", :keeps, leave_alone)], [sensor], count_of, one_step)
  expect idle.verdict() == :incomplete and idle.tallies == [Tally { name: "idle", unclear: 1 }]
}

test "a change after a hidden NaN is run" {
  expect_bump_is_run(ProbeFirst { probe: broken, count: 1 }, bump_first, sensor => sensor.count)
}

test "a change before a hidden NaN is run" {
  expect_bump_is_run(ProbeLast { count: 1, probe: broken }, bump_last, sensor => sensor.count)
}
