type Usd = Decimal(2)

fn fraction(top: i128, bottom: Int = 1) -> Amount { :finite(Ratio(top, bottom)) }

test "every kind of number is measured exactly" {
  price: Usd = -12.05
  expect Amount.of(price) == fraction(-1205, 100)
  expect Int.max_value().amount() != (Int.max_value() - 1).amount()
  expect u64.max_value().amount() == fraction(0xffff_ffff_ffff_ffff)
  expect F32(0.5).amount() == fraction(1, 2)
  expect [i8(7).amount(), i16(7).amount(), i32(7).amount(), i128(7).amount()].all(is_seven)
  expect [u8(7).amount(), u16(7).amount(), u32(7).amount(), fraction(7).amount()].all(is_seven)
}

fn is_seven(amount: Amount) -> Bool { amount == fraction(7) }

type Whole = Decimal(0)
type Fine = Decimal(18)

test "a Decimal is measured by its own number of places" (units: Int) {
  expect Amount.of(Whole.units(units)) == fraction(units)
  expect Amount.of(Fine.units(units)) == fraction(units, 1_000_000_000_000_000_000)
}

test "an F32 keeps its exact value, and its infinities and NaN" {
  expect F32(0.1).amount() == fraction(13_421_773, 1 << 27)
  expect F32(-F64.infinity()).amount() == :minus_infinity and F32(0.0 / 0.0).amount() == :undefined
}

test "amounts are ordered as floats are, even infinities and NaN" {
  numbers = [-F64.infinity(), -2.5, -0.0, 0.0, 1e300, F64.infinity(), 0.0 / 0.0]
  for a in numbers {
    for b in numbers { expect a.amount().is_at_most(b.amount()) == (a <= b) }
  }
}

test "infinity follows the factor's sign" {
  expect Amount.infinity.scaled(Ratio(1, 3)) == :infinity
  expect Amount.infinity.scaled(Ratio(-2)) == :minus_infinity
  expect Amount.minus_infinity.scaled(Ratio(2)) == :minus_infinity
  expect Amount.minus_infinity.scaled(Ratio(-2)) == :infinity
  expect Amount.infinity.scaled(Ratio(0)) == fraction(0)
  expect Amount.undefined.scaled(Ratio(0)) == :undefined
}

test "a tolerance reaches equally far on each side of an output" {
  slack = Slack(Tolerance { absolute: 0.3, relative: 0.1 })
  expect slack.around(fraction(-20)) == Span { low: fraction(-223, 10), high: fraction(-177, 10) }
  expect slack.around(:infinity) == Span { low: :infinity, high: :infinity }
  expect Slack(Tolerance {}).around(fraction(5)) == Span { low: fraction(5), high: fraction(5) }
}

test "a negative factor turns a span around" {
  span = Span { low: fraction(1), high: fraction(3) }
  expect span.scaled(Ratio(2)) == Span { low: fraction(2), high: fraction(6) }
  expect span.scaled(Ratio(-2)) == Span { low: fraction(-6), high: fraction(-2) }
}
