// Laws that say the model is right, in terms of what the user said about each single step. This
// file is only here for its proofs, and users can't import it.
//
// The laws about noticing changes are in compared_laws.stet. It's imported here because a release
// proves what this file imports.
import ./amount { Amount, Span }
import ./compared_laws
import ./model { Fraction, amount_of, at_most, carried, exact, factor_of, is_broken, is_defined }
import ./model { is_same, is_within, moved, plus, pulls, times }
import ./promise { Effect }
import ./ratio { Ratio }

// What each effect means for one step.
spec fn obeys(effect: Effect, before: Fraction, after: Fraction) -> Bool {
  match effect {
    :keeps => is_same(before, after)
    :raises => at_most(before, after)
    :lowers => at_most(after, before)
    :scales(factor) => is_same(times(before, factor.exact()), after)
    :adds(amount) => is_same(moved(before, amount.exact()), after)
  }
}

// There's one answer for the chain's first input, and one for after each step.
spec fn obeys_every_step(effects: [Effect], answers: [Amount]) -> Bool {
  answers.size == effects.size + 1
    and every i in 0..effects.size { obeys(effects[i], exact(answers[i]), exact(answers[i + 1])) }
}

// If the right answers obey each step, and the outputs are within the tolerance of them, then the
// chain isn't broken.
pub proof fn right_answers_are_never_blamed(
  effects: [Effect],
  answers: [Amount],
  before: Span,
  after: Span,
) {
  require obeys_every_step(effects, answers)
  require is_within(answers[0], before), is_within(answers[effects.size], after)

  claim not is_broken(effects, before, after)

  steps_add_up(effects, answers)
  factor = factor_of(effects)
  first = exact(answers[0])
  last = exact(answers[effects.size])
  carrying_keeps_order(exact(before.low), first, effects)
  carrying_keeps_order(first, exact(before.high), effects)
  least = carried(exact(if factor.top < 0 { before.high } else { before.low }), effects)
  most = carried(exact(if factor.top < 0 { before.low } else { before.high }), effects)

  // The carried answer lies between those two, and the last answer is on its promised side.
  order_is_transitive(least, carried(first, effects), last)
  order_is_transitive(last, carried(first, effects), most)
}

// With no tolerance, a step that doesn't do what the user said is always broken.
pub proof fn a_wrong_step_is_never_excused(effect: Effect, before: Span, after: Span) {
  require identical(before.low, before.high), identical(after.low, after.high)

  claim is_broken([effect], before, after) == not obeys(effect, exact(before.low), exact(after.low))
}

// The same for adding, in whole numbers, so that it doesn't rest on the model's own sums.
pub proof fn only_the_right_amount_passes(amount: Ratio, before: Int, after: Int) {
  spec first = Span { low: Amount.of(before), high: Amount.of(before) }
  spec last = Span { low: Amount.of(after), high: Amount.of(after) }

  claim is_broken([:adds(amount)], first, last)
    == ((after - before) * amount.exact().bottom != amount.exact().top)
}

// A chain with no step that adds is never asked for an amount.
pub proof fn amounts_come_only_from_adding(effects: [Effect]) {
  claim if not effects.any(effect => effect is :adds(_)) { amount_of(effects).top == 0 }
}

// Whether `last` is on the right side of `first` times the chain's factor, plus its amount.
spec fn ends_agree(effects: [Effect], first: Fraction, last: Fraction) -> Bool {
  expected = carried(first, effects)
  (pulls(effects, -1) or at_most(expected, last)) and (pulls(effects, 1) or at_most(last, expected))
}

proof fn steps_add_up(effects: [Effect], answers: [Amount]) {
  require obeys_every_step(effects, answers), is_defined(exact(answers[0]))

  claim ends_agree(effects, exact(answers[0]), exact(answers[effects.size]))

  if effects.size > 0 {
    steps_add_up(effects[1..], answers[1..])
    one_more_step(effects, exact(answers[0]), exact(answers[1]), exact(answers[effects.size]))
  }
}

proof fn one_more_step(effects: [Effect], first: Fraction, second: Fraction, last: Fraction) {
  require effects.size > 0, obeys(effects[0], first, second), ends_agree(effects[1..], second, last)

  claim ends_agree(effects, first, last)

  rest = effects[1..]
  next = stepped(first, effects[0])
  carrying_keeps_order(next, second, rest)
  carrying_keeps_order(second, next, rest)
  order_is_transitive(carried(next, rest), carried(second, rest), last)
  order_is_transitive(last, carried(second, rest), carried(next, rest))
  carrying_goes_step_by_step(first, effects)
}

// Where one step takes an answer, leaving out any rise or fall.
spec fn stepped(a: Fraction, effect: Effect) -> Fraction {
  match effect {
    :keeps | :raises | :lowers => a
    :scales(factor) => times(a, factor.exact())
    :adds(amount) => moved(a, amount.exact())
  }
}

proof fn carrying_goes_step_by_step(a: Fraction, effects: [Effect]) {
  require effects.size > 0, is_defined(a)

  claim is_same(carried(stepped(a, effects[0]), effects[1..]), carried(a, effects))

  later = factor_of(effects[1..])
  added = amount_of(effects[1..])
  if effects[0] is :adds(amount) { adding_first(a, amount.exact(), later, added) }
  if effects[0] is :scales(factor) {
    scaling_twice(a, factor.exact(), later)
    in_turn = times(times(a, factor.exact()), later)
    at_once = times(a, times(factor.exact(), later))

    // Each is at most the other, with the amount added too.
    moving_keeps_order(in_turn, at_once, added)
    moving_keeps_order(at_once, in_turn, added)
  }
}

proof fn adding_first(a: Fraction, amount: Fraction, factor: Fraction, added: Fraction) {
  require is_defined(a), amount.bottom > 0, factor.bottom > 0, added.bottom > 0

  spec in_turn = moved(times(moved(a, amount), factor), added)
  spec at_once = moved(times(a, factor), plus(times(amount, factor), added))

  claim is_same(in_turn, at_once)

  if a.bottom > 0 {
    prove at_once.top == in_turn.top * factor.bottom
    prove at_once.bottom == in_turn.bottom * factor.bottom
  } else if factor.top == 0 {
    prove in_turn.top * at_once.bottom == at_once.top * in_turn.bottom
  }
}

proof fn carrying_keeps_order(a: Fraction, b: Fraction, effects: [Effect]) {
  spec factor = factor_of(effects)

  claim if at_most(a, b) and factor.top >= 0 { at_most(carried(a, effects), carried(b, effects)) }
  claim if at_most(a, b) and factor.top <= 0 { at_most(carried(b, effects), carried(a, effects)) }

  scaling_keeps_order(a, b, factor)

  // There's one for each sign of the factor.
  moving_keeps_order(times(a, factor), times(b, factor), amount_of(effects))
  moving_keeps_order(times(b, factor), times(a, factor), amount_of(effects))
}

proof fn order_is_transitive(a: Fraction, b: Fraction, c: Fraction) {
  claim if at_most(a, b) and at_most(b, c) { at_most(a, c) }
}

proof fn moving_keeps_order(a: Fraction, b: Fraction, amount: Fraction) {
  require amount.bottom > 0

  claim if at_most(a, b) { at_most(moved(a, amount), moved(b, amount)) }
}

proof fn scaling_keeps_order(a: Fraction, b: Fraction, factor: Fraction) {
  require factor.bottom > 0

  claim if at_most(a, b) and factor.top >= 0 { at_most(times(a, factor), times(b, factor)) }
  claim if at_most(a, b) and factor.top <= 0 { at_most(times(b, factor), times(a, factor)) }

  if at_most(a, b) and a.bottom > 0 and b.bottom > 0 {
    mul_monotonic(a.top * b.bottom, b.top * a.bottom, max(factor.top, -factor.top) * factor.bottom)
  }
}

proof fn scaling_twice(a: Fraction, first: Fraction, second: Fraction) {
  require is_defined(a), first.bottom > 0, second.bottom > 0

  claim is_same(times(times(a, first), second), times(a, times(first, second)))
}

// A whole number of any type is measured as just that number.
pub proof fn integers_are_measured_exactly() {
  claim every n: Int { exact(Amount.of(n)) == Fraction { top: n, bottom: 1 } }
  claim every n: i8 { exact(Amount.of(n)) == Fraction { top: n, bottom: 1 } }
  claim every n: i16 { exact(Amount.of(n)) == Fraction { top: n, bottom: 1 } }
  claim every n: i32 { exact(Amount.of(n)) == Fraction { top: n, bottom: 1 } }
  claim every n: i128 { exact(Amount.of(n)) == Fraction { top: n, bottom: 1 } }
  claim every n: u8 { exact(Amount.of(n)) == Fraction { top: n, bottom: 1 } }
  claim every n: u16 { exact(Amount.of(n)) == Fraction { top: n, bottom: 1 } }
  claim every n: u32 { exact(Amount.of(n)) == Fraction { top: n, bottom: 1 } }
  claim every n: u64 { exact(Amount.of(n)) == Fraction { top: n, bottom: 1 } }
}
