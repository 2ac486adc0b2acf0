// A named transformation of the input, with what it should do to the output.
import random { Rng }
import ./compared { Compared, compare }
import ./promise { Effect }

pub type Relation<Input: Owned> {
  pub readonly name: Text,
  pub readonly effect: Effect,
  transform: Transform<Input>,
}

type Transform<Input: Owned> = fixed(fn(edit Input)) | random(fn(edit Input, edit Rng))

// `transform` edits a copy of the input. Where it doesn't apply, it should leave that as it is.
pub fn Relation.new(
  take name: Text,
  take effect: Effect,
  take transform: fn(edit Input),
) -> Relation<Input> {
  Relation { name, effect, transform: :fixed(transform) }
}

const max_draws = 20

// The same, for a transformation that makes random choices, such as a shuffle. It's drawn until it
// changes the input, up to `max_draws` times for each step.
pub fn Relation.random(
  take name: Text,
  take effect: Effect,
  take transform: fn(edit Input, edit Rng),
) -> Relation<Input> {
  Relation { name, effect, transform: :random(transform) }
}

internal fn Relation.is_random(self) -> Bool { @transform is :random(_) }

// What a transformation did. That's `unclear` if the inputs before and after it can't be compared.
// A change comes with the generator as it was before that draw, which repeats its choices.
internal type Attempt<Input: Owned> = changed(Input, Rng) | unchanged | unclear

internal fn Relation.apply<Input: Owned + Copy + Compared>(
  self,
  input: Input,
  edit rng: Rng,
) -> Attempt<Input> {
  claim if result is :changed(changed, _) { not identical(changed, input) }

  tries = if @is_random() { max_draws } else { 1 }
  for _ in 0..tries {
    // Each draw gets a new copy, since the last may have made an edit that isn't seen as a change.
    var next = copy input
    choices = copy rng
    match @transform {
      :fixed(transform) => transform(edit next)
      :random(transform) => transform(edit next, edit rng)
    }

    match compare(input, next) {
      :different => return :changed(next, choices)
      :unclear => return :unclear
      :same => {}
    }
  }

  :unchanged
}
