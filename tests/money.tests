// The tolerance that README.md advises for money in floats.
import metamorphic { ChainCounts, Options, Ratio, Relation, Tolerance, check }
import random { Rng }
import ./helpers { float_reversal, shuffle }

const advised = Options { max_steps: 1, tolerance: Tolerance { absolute: 0.0051 } }

fn rounded_total(amounts: List<F64>) -> F64 { (amounts.sum() * 100.0).round() / 100.0 }

test "a total on half a cent may be rounded either way" {
  amounts: List<F64> = [6.346, 8.991, 9.568]
  expect rounded_total(amounts) == 24.91 and rounded_total(amounts.reversed()) == 24.9
  expect check([float_reversal()], [amounts], rounded_total, advised).chains
    == ChainCounts { passed: 1 }
}

test "none of 10,000 lists of three amounts fails" {
  var rng = random.new(0)
  inputs = List.filled_by(10_000, _ => List.filled_by(3, _ => F64(rng.between(1, 9999)) / 1000.0))
  expect check([float_reversal()], inputs, rounded_total, advised).verdict() == :passed
}

test "totals that are two cents apart fail" {
  report = check(
    [float_reversal()],
    [[6.346, 8.991, 9.568]],
    amounts => if amounts[0] == 6.346 { 24.9 } else { 24.92 },
    advised,
  )

  expect report.chains == ChainCounts { failed: 1 }
}

// The advice is good while the number of amounts, times their total without signs, is at most this.
const most = 100_000_000_000

type Count = Int where 2 <= it <= 1000
type Digits = Int where 0 <= it <= 9

// The amounts are in tenths of a cent, and their true total is on half a cent, where rounding is
// hardest. Each digit that's dropped makes them ten times smaller than the advice allows.
fn amounts_on_a_tie(count: Count, dropped: Digits, has_debts: Bool, edit rng: Rng) -> List<F64> {
  largest = most * 1000 / count / count / Int(10).pow(dropped)
  var tenths =
    List.filled_by(count, _ => rng.between(if has_debts { -largest } else { 0 }, largest))
  tenths[0] += 5 - tenths.sum().floor_mod(10)
  tenths.map(amount => F64(amount) / 1000.0)
}

fn tip(edit amounts: List<F64>) { amounts[0] += 0.1 }

fn take_a_third(edit amounts: List<F64>) {
  for edit amount in amounts { amount /= 3.0 }
}

test "at any size that the advice covers, rounding passes and two cents fail" (
  count: Count,
  dropped: Digits,
  has_debts: Bool,
  seed: Int,
) {
  var rng = random.new(seed)
  amounts = amounts_on_a_tie(count, dropped, has_debts, edit rng)
  tipping = Relation("tip", :adds(Ratio(1, 10)), tip)
  relations = [
    float_reversal(),
    Relation<List<F64>>.random("shuffle", :keeps, shuffle),
    Relation("take a third", :scales(Ratio(1, 3)), take_a_third),
    tipping,
  ]

  options = Options { ..advised, max_steps: 2, seed }
  expect check(relations, [amounts], rounded_total, options).chains.failed == 0

  total = rounded_total(amounts)
  wrong = total + each(0.08, 0.12)
  report = check([tipping], [amounts], all => if all == amounts { total } else { wrong }, advised)
  expect report.verdict() == :failed
}
