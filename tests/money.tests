// The tolerance that README.md advises for money in floats.
import metamorphic { ChainCounts, Options, Relation, Tolerance, check }
import random

const advised = Options { max_steps: 1, tolerance: Tolerance { absolute: 0.005 } }

fn rounded_total(amounts: List<F64>) -> F64 { (amounts.sum() * 100.0).round() / 100.0 }
fn reverse_all(edit amounts: List<F64>) { amounts.reverse() }
fn reversal() -> Relation<List<F64>> { Relation("reverse", :keeps, reverse_all) }

test "a total on half a cent may be rounded either way" {
  amounts: List<F64> = [6.346, 8.991, 9.568]
  expect rounded_total(amounts) == 24.91 and rounded_total(amounts.reversed()) == 24.9
  expect check([reversal()], [amounts], rounded_total, advised).chains == ChainCounts { passed: 1 }
}

test "none of 10,000 lists of three amounts fails" {
  var rng = random.new(0)
  inputs = List.filled_by(10_000, _ => List.filled_by(3, _ => F64(rng.between(1, 9999)) / 1000.0))
  expect check([reversal()], inputs, rounded_total, advised).verdict() == :passed
}

test "totals that are two cents apart fail" {
  report = check(
    [reversal()],
    [[6.346, 8.991, 9.568]],
    amounts => if amounts[0] == 6.346 { 24.9 } else { 24.92 },
    advised,
  )

  expect report.chains == ChainCounts { failed: 1 }
}
