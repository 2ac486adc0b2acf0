// A named transformation of the input, with what it should do to the output.
import random { Rng }
import ./compared { Compared }
import ./promise { Effect }

pub type Relation<Input: Owned> {
  pub readonly name: Text,
  pub readonly effect: Effect,
  transform: Transform<Input>,
}

type Transform<Input: Owned> = fixed(fn(edit Input)) | random(fn(edit Input, edit Rng))

// `transform` edits a copy of the input. Where it doesn't apply, it should leave that as it is.
pub fn Relation.new(
  take name: Text,
  take effect: Effect,
  take transform: fn(edit Input),
) -> Relation<Input> {
  Relation { name, effect, transform: :fixed(transform) }
}

// The same, for a transformation that makes random choices, such as a shuffle.
pub fn Relation.random(
  take name: Text,
  take effect: Effect,
  take transform: fn(edit Input, edit Rng),
) -> Relation<Input> {
  Relation { name, effect, transform: :random(transform) }
}

// Returns the transformed input, or none if the transformation didn't change it.
internal fn Relation.apply<Input: Owned + Copy + Compared>(
  self,
  input: Input,
  edit rng: Rng,
) -> Input? {
  claim if result is some(changed) { not identical(changed, input) }

  var next = copy input
  match @transform {
    :fixed(transform) => transform(edit next)
    :random(transform) => transform(edit next, edit rng)
  }

  if differ(input, next) { next } else { none }
}

// A value with a NaN in a private field isn't the same even as itself, though nothing has touched
// it. Two such values can't be told apart, so they don't count as different.
internal fn differ<Input: Compared>(a: Input, b: Input) -> Bool {
  claim if identical(a, b) { not result }

  not a.is_same_as(b) and (a.is_same_as(a) or b.is_same_as(b))
}
