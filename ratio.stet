// Exact fractions of any size. Every integer, Decimal and finite float is one, so comparing outputs
// and multiplying a chain's factors never rounds or overflows.
import big { Integer }
import ./model { Fraction, is_same, plus, same_amounts_move_alike }

// A fraction isn't kept in lowest terms, so `==` compares values and not fields.
pub type Ratio { top: Integer, bottom: Integer }
  claim @bottom.value() > 0

Ratio is Equal {
  fn equals(self, other: Self) -> Bool { @is_at_most(other) and other.is_at_most(self) }
}

Ratio is Shown {
  fn text(self) -> Text {
    divisor = @top.magnitude.gcd(@bottom.magnitude).to_integer()
    top = divide_exactly(@top, divisor)
    bottom = divide_exactly(@bottom, divisor)
    if bottom.to_int() == 1 { "{top}" } else { "{top}/{bottom}" }
  }
}

fn divide_exactly(number: Integer, divisor: Integer) -> Integer {
  claim result.value() * divisor.value() == number.value()

  division = number.div_rem_floor(divisor) else panic("a fraction's bottom is never zero")
  if not division.remainder.is_zero() { panic("a common divisor leaves no remainder") }
  division.quotient
}

pub fn Ratio.new(top: i128, bottom: Int = 1) -> Ratio {
  require bottom > 0

  claim result.exact() == Fraction { top, bottom }

  Ratio { top: Integer.from_i128(top), bottom: Integer.from_int(bottom) }
}

internal spec fn Ratio.exact(self) -> Fraction {
  Fraction { top: @top.value(), bottom: @bottom.value() }
}

// Returns the float's exact value.
internal fn Ratio.from_float(number: F64) -> Ratio {
  require number.is_finite()

  (fraction, exponent) = number.frexp()
  digits = (fraction * F64(1 << 53)).to_int() else panic("a float has 53 binary digits")
  Ratio.new(digits).shifted(2, exponent - 53)
}

// Returns the decimal that the float prints as, so that 0.3 is three tenths, and not a little less.
internal fn Ratio.from_printed(number: F64) -> Ratio {
  require number.is_finite()

  printed = "{number}"
  (digits, written_exponent) = printed.cut('e')
  (whole, written_places) = digits.cut('.')
  places = written_places else ""
  exponent = (written_exponent else "0").to_int() else panic("a float's exponent is a number")
  top = Integer.parse_decimal("{whole}{places}") else panic("a finite float prints as digits")
  Ratio { top, bottom: Integer.from_int(1) }.shifted(10, exponent - places.size)
}

// Multiplies by `base` to the power `exponent`, which may be negative.
internal fn Ratio.shifted(self, base: Int, exponent: Int) -> Ratio {
  require base > 0
  require exponent.abs() <= 1200  // That's enough for any float or Decimal.

  scale = Integer.from_int(base).pow(exponent.abs())
  if exponent >= 0 {
    Ratio { top: @top.mul(scale), bottom: @bottom }
  } else {
    Ratio { top: @top, bottom: @bottom.mul(scale) }
  }
}

internal fn Ratio.add(self, other: Ratio) -> Ratio {
  Ratio {
    top: @top.mul(other.bottom).add(other.top.mul(@bottom)),
    bottom: @bottom.mul(other.bottom),
  }
}

// The same sum, over the least common multiple of the bottoms. That's slower for one sum, but keeps
// a long running total short.
internal fn Ratio.add_compactly(self, other: Ratio) -> Ratio {
  // It's the sum however `other` is written.
  claim every same: Fraction {
    if same.bottom > 0 and is_same(other.exact(), same) {
      is_same(result.exact(), plus(@exact(), same))
    }
  } by {
    if same.bottom > 0 and is_same(other.exact(), same) {
      same_amounts_move_alike(@exact(), other.exact(), same, result.exact())
    }
  }

  shared = @bottom.magnitude.gcd(other.bottom.magnitude).to_integer()
  own_part = divide_exactly(@bottom, shared)
  other_part = divide_exactly(other.bottom, shared)
  sum = Ratio {
    top: @top.mul(other_part).add(other.top.mul(own_part)),
    bottom: @bottom.mul(other_part),
  }

  prove plus(@exact(), other.exact()).top == sum.top.value() * shared.value()
  prove plus(@exact(), other.exact()).bottom == sum.bottom.value() * shared.value()
  prove is_same(sum.exact(), plus(@exact(), other.exact()))
  sum
}

internal fn Ratio.mul(self, other: Ratio) -> Ratio {
  Ratio { top: @top.mul(other.top), bottom: @bottom.mul(other.bottom) }
}

internal fn Ratio.negated(self) -> Ratio { Ratio { top: @top.neg(), bottom: @bottom } }
internal fn Ratio.abs(self) -> Ratio { Ratio { top: @top.abs(), bottom: @bottom } }
internal fn Ratio.is_zero(self) -> Bool { @top.is_zero() }
internal fn Ratio.is_negative(self) -> Bool { @top.negative }

internal fn Ratio.is_at_most(self, other: Ratio) -> Bool {
  @top.mul(other.bottom).compare(other.top.mul(@bottom)) <= 0
}
