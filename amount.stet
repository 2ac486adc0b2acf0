// The number that an output stands for, and the range that its right answer may lie in.
import ./model { at_most, distance_goes_both_ways, exact, is_near, is_within, margin_of }
import ./model { minus, moved, plus, times }
import ./ratio { Ratio }

// Infinity suits an output such as "there's no route". An undefined amount, like a NaN, compares
// with nothing, so it breaks every relation.
pub type Amount = minus_infinity | finite(Ratio) | infinity | undefined

// An output that's a number, or has one number that the relations are about.
pub trait Measured { amount(self) -> Amount uses nothing }

pub fn Amount.of<Output: Measured>(output: Output) -> Amount { output.amount() }

pub Amount is Measured {
  fn amount(self) -> Amount { self }
}

pub Int is Measured {
  fn amount(self) -> Amount { :finite(Ratio(self)) }
}

pub i8 is Measured {
  fn amount(self) -> Amount { :finite(Ratio(self)) }
}

pub i16 is Measured {
  fn amount(self) -> Amount { :finite(Ratio(self)) }
}

pub i32 is Measured {
  fn amount(self) -> Amount { :finite(Ratio(self)) }
}

pub i128 is Measured {
  fn amount(self) -> Amount { :finite(Ratio(self)) }
}

pub u8 is Measured {
  fn amount(self) -> Amount { :finite(Ratio(self)) }
}

pub u16 is Measured {
  fn amount(self) -> Amount { :finite(Ratio(self)) }
}

pub u32 is Measured {
  fn amount(self) -> Amount { :finite(Ratio(self)) }
}

pub u64 is Measured {
  fn amount(self) -> Amount { :finite(Ratio(self)) }
}

pub F32 is Measured {
  fn amount(self) -> Amount { F64(self).amount() }
}

pub F64 is Measured {
  fn amount(self) -> Amount {
    if @is_nan() { return :undefined }
    if @is_finite() { return :finite(Ratio.from_float(self)) }
    if self > 0.0 { :infinity } else { :minus_infinity }
  }
}

every Decimal is Measured {
  fn amount(self) -> Amount { :finite(Ratio(@units).shifted(10, -Self.places)) }
}

internal fn Amount.is_at_most(self, other: Amount) -> Bool {
  claim result == at_most(exact(self), exact(other))

  match (self, other) {
    (:undefined, _) | (_, :undefined) => false
    (:minus_infinity, _) | (_, :infinity) => true
    (:infinity, _) | (_, :minus_infinity) => false
    (:finite(left), :finite(right)) => left.is_at_most(right)
  }
}

// Zero times infinity is zero here, since a step that scales by zero says that nothing is left.
internal fn Amount.scaled(self, factor: Ratio) -> Amount {
  claim exact(result) == times(exact(self), factor.exact())

  match self {
    :undefined => :undefined
    :finite(value) => :finite(value.mul(factor))
    :infinity | :minus_infinity if factor.is_zero() => :finite(factor)
    :infinity => if factor.is_negative() { :minus_infinity } else { :infinity }
    :minus_infinity => if factor.is_negative() { :infinity } else { :minus_infinity }
  }
}

internal fn Amount.plus(take self, amount: Ratio) -> Amount {
  claim exact(result) == moved(exact(old self), amount.exact())

  if self is :finite(value) { :finite(value.add(amount)) } else { self }
}

pub type Margin = F64 where it.is_finite() and it >= 0.0

// From 1 up, every output would be within the tolerance of zero, so any finite ones would pass.
pub type RelativeMargin = Margin where it < 1.0

// How far each output may be from the right answer: `absolute`, plus `relative` times the output's
// own size. For a total of F64s that's rounded to the nearest cent, `absolute` is 0.0051, while the
// number of amounts times their total without signs is at most 100 billion.
pub data Tolerance { absolute: Margin = 0.0, relative: RelativeMargin = 0.0 }

// A Tolerance as exact fractions, which are worked out once for a whole run.
internal data Slack { absolute: Ratio, relative: Ratio }

internal fn Slack.new(tolerance: Tolerance) -> Slack {
  Slack {
    absolute: Ratio.from_printed(tolerance.absolute),
    relative: Ratio.from_printed(tolerance.relative),
  }
}

// The right answer for an input is somewhere from `low` to `high`, if its output can be trusted.
internal data Span { low: Amount, high: Amount }

internal fn Slack.around(self, amount: Amount) -> Span {
  // The span holds every answer that the output is within the tolerance of, and no other.
  claim every answer: Amount {
    is_within(answer, result) == is_near(exact(answer), exact(amount), self)
  }

  :finite(value) = amount else return Span { low: amount, high: amount }
  margin = @absolute.add(@relative.mul(value.abs()))
  span = Span { low: :finite(value.add(margin.negated())), high: :finite(value.add(margin)) }
  prove margin.exact() == margin_of(value.exact(), self)

  // The span's two ends are the output minus and plus that margin.
  prove exact(span.low) == minus(value.exact(), margin.exact())
  prove exact(span.high) == plus(value.exact(), margin.exact())
  prove every answer: Amount {
    is_within(answer, span) == is_near(exact(answer), exact(amount), self)
  } by {
    if answer is :finite(number) {
      distance_goes_both_ways(number.exact(), value.exact(), margin.exact())
    }
  }

  span
}

internal fn Span.scaled(self, factor: Ratio) -> Span {
  low = @low.scaled(factor)
  high = @high.scaled(factor)
  if factor.is_negative() { Span { low: high, high: low } } else { Span { low, high } }
}

internal fn Span.plus(take self, amount: Ratio) -> Span {
  // Most chains add nothing, and the sums would double their time.
  if amount.is_zero() { return self }
  Span { low: @low.plus(amount), high: @high.plus(amount) }
}
