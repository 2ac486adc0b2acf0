type Bottom = u8 where it > 0

test "arithmetic agrees with fractions of Ints" (a: i16, b: Bottom, c: i16, d: Bottom) {
  left = Ratio(a, b)
  right = Ratio(c, d)
  expect left.add(right) == Ratio(Int(a) * d + Int(c) * b, Int(b) * d)
  expect left.add_compactly(right) == Ratio(Int(a) * d + Int(c) * b, Int(b) * d)
  expect left.mul(right) == Ratio(Int(a) * c, Int(b) * d)
  expect left.negated() == Ratio(-Int(a), b) and left.abs() == Ratio(Int(a).abs(), b)
  expect left.is_at_most(right) == (Int(a) * d <= Int(c) * b)
  expect (left == right) == (Int(a) * d == Int(c) * b)
  expect left.is_zero() == (a == 0) and left.is_negative() == (a < 0)
}

test "a running total's bottom doesn't grow with each sum" {
  var total = Ratio(0)
  for _ in 0..600 {
    total = total.add_compactly(Ratio(1, 4)).add_compactly(Ratio(-1, 6))
  }

  expect total == Ratio(50) and total.bottom.to_int() == 12
}

test "a fraction prints in lowest terms" {
  expect "{Ratio(6, 3)} {Ratio(-2, 6)} {Ratio(0, 7)}" == "2 -1/3 0"
}

test "a float is read exactly" {
  expect Ratio.from_float(-0.375) == Ratio(-3, 8)
  expect Ratio.from_float(0.1) == Ratio(3_602_879_701_896_397, 1 << 55)
  expect Ratio.from_float(F64.from_bits(1)) == Ratio(1).shifted(2, -1074)
  expect Ratio.from_float(F64.max_value()) == Ratio((1 << 53) - 1).shifted(2, 971)
}

test "floats keep their order" (a: F64, b: F64) {
  if a.is_finite() and b.is_finite() {
    expect Ratio.from_float(a).is_at_most(Ratio.from_float(b)) == (a <= b)
    expect Ratio.from_printed(a).is_at_most(Ratio.from_printed(b)) == (a <= b)
  }
}

test "a float can be read as the decimal that was written" {
  expect Ratio.from_printed(0.3) == Ratio(3, 10)
  expect Ratio.from_printed(-12.0) == Ratio(-12)
  expect Ratio.from_printed(2.5e-12) == Ratio(25, 10_000_000_000_000)
  expect Ratio.from_printed(1.5e300) == Ratio(15).shifted(10, 299)
}
