// What one step does to the output, and what follows for the two ends of a chain of steps.
import ./amount { Span }
import ./model { amount_of, exact, factor_of, fits, is_mixed, is_same, makes_claim }
import ./model { no_claim_spreads, pulls, same_amounts_move_alike }
import ./ratio { Ratio }

// A tie is allowed: a step that `raises` never lowers the output, and one that `lowers` never
// raises it. One that `adds` counts as neither, whatever its sign.
pub type Effect = keeps | raises | lowers | scales(Ratio) | adds(Ratio)

Effect is Shown {
  fn text(self) -> Text {
    match self {
      :keeps => "keeps"
      :raises => "raises"
      :lowers => "lowers"
      :scales(factor) => "scales by {factor}"
      :adds(amount) => "adds {amount}"
    }
  }
}

pub table Bound | words: Str {
  exactly       | "exactly"
  at_least      | "at least"
  at_most       | "at most"
}

// A chain's last output has to be exactly, at least or at most `factor` times its first, plus
// `amount`.
pub type Promise {
  pub readonly bound: Bound,
  pub readonly factor: Ratio,
  pub readonly amount: Ratio,
  has_raising: Bool,
  has_lowering: Bool,
}

Promise is Shown {
  fn text(self) -> Text {
    times = if @factor == Ratio(1) { "" } else { "{@factor} times " }
    sign = if @amount.is_negative() { "minus" } else { "plus" }
    added = if @amount.is_zero() { "" } else { ", {sign} {@amount.abs()}" }
    "{@bound.words} {times}what it was{added}"
  }
}

// Returns what a chain with these effects has to do, or none if it makes no claim about its ends.
pub fn Promise.of(effects: [Effect]) -> Promise? {
  claim if is_mixed(effects) { result is none }
  claim if result is some(promise) { promise.describes(effects) } else { not makes_claim(effects) }

  var promise = Promise.of_no_steps()
  for at, effect in reverse effects {
    invariant promise.describes(effects[at..])

    proof no_claim_spreads(effects, at)
    promise = try promise.preceded_by(effect)
  }

  promise
}

internal fn Promise.of_no_steps() -> Promise {
  Promise {
    bound: :exactly,
    factor: Ratio(1),
    amount: Ratio(0),
    has_raising: false,
    has_lowering: false,
  }
}

// Returns the promise of this chain with one more step at its start. If that's none, it's none for
// any longer chain too.
internal fn Promise.preceded_by(take self, effect: Effect) -> Promise? {
  match effect {
    :keeps => self
    :scales(factor) => Promise { ..self, factor: factor.mul(@factor) }
    // The rest of the chain scales this amount too, so adding 5 and then doubling adds 10.
    :adds(amount) => Promise { ..self, amount: amount.mul(@factor).add_compactly(@amount) }
    :raises if @has_lowering => none
    :lowers if @has_raising => none
    :raises => Promise { ..self, bound: try @bound_after(is_rise: true), has_raising: true }
    :lowers => Promise { ..self, bound: try @bound_after(is_rise: false), has_lowering: true }
  }
}

// A rise or a fall at the start is scaled by the rest of the chain, so a negative factor turns it
// around and zero wipes it out. Returns none if it then pulls against a later step.
fn Promise.bound_after(self, is_rise: Bool) -> Bound? {
  if @factor.is_zero() { return @bound }
  pull: Bound = if is_rise != @factor.is_negative() { :at_least } else { :at_most }
  if @bound == :exactly or @bound == pull { pull } else { none }
}

// Whether some pair of right answers within these spans would keep the promise.
internal fn Promise.allows(self, before: Span, after: Span) -> Bool {
  claim every effects: [Effect] {
    if @describes(effects) { result == fits(effects, before, after) }
  } by {
    if @describes(effects) {
      spec scaled = before.scaled(@factor)
      same_amounts_move_alike(
        exact(scaled.low),
        @amount.exact(),
        amount_of(effects),
        exact(after.high),
      )
      same_amounts_move_alike(
        exact(scaled.high),
        @amount.exact(),
        amount_of(effects),
        exact(after.low),
      )
    }
  }

  expected = before.scaled(@factor).plus(@amount)
  is_high_enough = @bound == :at_most or expected.low.is_at_most(after.high)
  is_low_enough = @bound == :at_least or after.low.is_at_most(expected.high)
  is_high_enough and is_low_enough
}

// Whether this is the promise that a chain with these effects makes.
internal spec fn Promise.describes(self, effects: [Effect]) -> Bool {
  makes_claim(effects)
    and @factor.exact() == factor_of(effects)
    and is_same(@amount.exact(), amount_of(effects))
    and (@bound == :at_least) == pulls(effects, 1)
    and (@bound == :at_most) == pulls(effects, -1)
    and @has_raising == effects.any(effect => effect is :raises)
    and @has_lowering == effects.any(effect => effect is :lowers)
}
