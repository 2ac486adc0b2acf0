// What the package's claims mean, in plain arithmetic. Nothing here is compiled, and none of it
// calls the code that it describes.
import ./amount { Amount, Slack, Span }
import ./promise { Effect }

// The infinities are 1/0 and -1/0, and an undefined amount is 0/0.
internal spec data Fraction { top: Int, bottom: Int }

internal spec fn exact(amount: Amount) -> Fraction {
  claim result.bottom >= 0

  match amount {
    :finite(value) => value.exact()
    :infinity => Fraction { top: 1, bottom: 0 }
    :minus_infinity => Fraction { top: -1, bottom: 0 }
    :undefined => Fraction { top: 0, bottom: 0 }
  }
}

internal spec fn is_defined(a: Fraction) -> Bool { a.bottom > 0 or (a.bottom == 0 and a.top != 0) }

internal spec fn at_most(a: Fraction, b: Fraction) -> Bool {
  if not is_defined(a) or not is_defined(b) { return false }
  if a.bottom == 0 and b.bottom == 0 { return a.top < 0 or b.top > 0 }
  a.top * b.bottom <= b.top * a.bottom
}

internal spec fn times(a: Fraction, factor: Fraction) -> Fraction {
  if not is_defined(a) { return a }
  if a.bottom > 0 {
    return Fraction { top: a.top * factor.top, bottom: a.bottom * factor.bottom }
  }

  if factor.top == 0 { return factor }
  Fraction { top: if (a.top > 0) == (factor.top > 0) { 1 } else { -1 }, bottom: 0 }
}

internal spec fn is_same(a: Fraction, b: Fraction) -> Bool { at_most(a, b) and at_most(b, a) }

// These three are for finite numbers.
internal spec fn plus(a: Fraction, b: Fraction) -> Fraction {
  Fraction { top: a.top * b.bottom + b.top * a.bottom, bottom: a.bottom * b.bottom }
}

internal spec fn minus(a: Fraction, b: Fraction) -> Fraction {
  Fraction { top: a.top * b.bottom - b.top * a.bottom, bottom: a.bottom * b.bottom }
}

internal spec fn magnitude(a: Fraction) -> Fraction {
  Fraction { top: max(a.top, -a.top), bottom: a.bottom }
}

// Adds a finite amount. An infinity stays as it is, and so does an undefined amount.
internal spec fn moved(a: Fraction, amount: Fraction) -> Fraction {
  if a.bottom > 0 { plus(a, amount) } else { a }
}

// Whether an output is within the tolerance of an answer. An infinity is only near itself, and an
// undefined amount is near nothing.
internal spec fn is_near(answer: Fraction, output: Fraction, slack: Slack) -> Bool {
  if answer.bottom == 0 or output.bottom == 0 { return is_same(answer, output) }
  at_most(magnitude(minus(answer, output)), margin_of(output, slack))
}

internal spec fn margin_of(output: Fraction, slack: Slack) -> Fraction {
  plus(slack.absolute.exact(), times(slack.relative.exact(), magnitude(output)))
}

internal spec fn is_within(answer: Amount, span: Span) -> Bool {
  at_most(exact(span.low), exact(answer)) and at_most(exact(answer), exact(span.high))
}

// The product of a chain's factors.
internal spec fn factor_of(effects: [Effect]) -> Fraction {
  claim result.bottom > 0

  first = effects.first() else return Fraction { top: 1, bottom: 1 }
  rest = factor_of(effects[1..])
  if first is :scales(factor) { times(factor.exact(), rest) } else { rest }
}

// The sum of a chain's amounts, each times the factors that come after it.
internal spec fn amount_of(effects: [Effect]) -> Fraction {
  claim result.bottom > 0

  first = effects.first() else return Fraction { top: 0, bottom: 1 }
  rest = amount_of(effects[1..])
  if first is :adds(amount) {
    plus(times(amount.exact(), factor_of(effects[1..])), rest)
  } else {
    rest
  }
}

// Where a chain's factors and amounts take a first answer.
internal spec fn carried(first: Fraction, effects: [Effect]) -> Fraction {
  moved(times(first, factor_of(effects)), amount_of(effects))
}

// Whether some step can move the last output in this direction, which is 1 for up and -1 for down.
internal spec fn pulls(effects: [Effect], direction: Int) -> Bool {
  first = effects.first() else return false
  later = factor_of(effects[1..]).top
  (first is :raises and (if direction > 0 { later > 0 } else { later < 0 }))
    or (first is :lowers and (if direction > 0 { later < 0 } else { later > 0 }))
    or pulls(effects[1..], direction)
}

internal spec fn is_mixed(effects: [Effect]) -> Bool {
  effects.any(effect => effect is :raises) and effects.any(effect => effect is :lowers)
}

internal spec fn makes_claim(effects: [Effect]) -> Bool {
  not is_mixed(effects) and not (pulls(effects, 1) and pulls(effects, -1))
}

// Whether a chain could have led from an answer in one span to an answer in the other.
internal spec fn fits(effects: [Effect], before: Span, after: Span) -> Bool {
  factor = factor_of(effects)
  least = carried(exact(if factor.top < 0 { before.high } else { before.low }), effects)
  most = carried(exact(if factor.top < 0 { before.low } else { before.high }), effects)
  (pulls(effects, -1) or at_most(least, exact(after.high)))
    and (pulls(effects, 1) or at_most(exact(after.low), most))
}

internal spec fn is_broken(effects: [Effect], before: Span, after: Span) -> Bool {
  makes_claim(effects) and not fits(effects, before, after)
}

// If the end of a chain makes no claim, then nor does the whole of it.
internal proof fn no_claim_spreads(effects: [Effect], start: Int) {
  require 0 <= start <= effects.size

  claim if makes_claim(effects) { makes_claim(effects[start..]) }

  if start > 0 { no_claim_spreads(effects[1..], start - 1) }
}

internal proof fn distance_goes_both_ways(a: Fraction, center: Fraction, margin: Fraction) {
  require a.bottom > 0, center.bottom > 0, margin.bottom > 0

  claim at_most(magnitude(minus(a, center)), margin)
    == (at_most(minus(center, margin), a) and at_most(a, plus(center, margin)))
}

// How an amount is written makes no difference to any comparison, and nor does adding zero.
internal proof fn same_amounts_move_alike(
  a: Fraction,
  one: Fraction,
  two: Fraction,
  other: Fraction,
) {
  require one.bottom > 0, two.bottom > 0, is_same(one, two)

  claim at_most(moved(a, one), other) == at_most(moved(a, two), other)
  claim at_most(other, moved(a, one)) == at_most(other, moved(a, two))
  claim if one.top == 0 {
    at_most(moved(a, one), other) == at_most(a, other)
      and at_most(other, moved(a, one)) == at_most(other, a)
  }
}
