// Tells whether a transformation changed an input. `==` can't, since it ignores the order of a Map
// or a Set, and is false of anything that holds a NaN. compared_laws.stet has the proofs.
import type_parts { Array }

// Inputs are different if any part that can be compared is. Otherwise a hidden NaN makes it
// unclear.
internal type Likeness = same | different | unclear

internal fn compare<Input: Compared>(a: Input, b: Input) -> Likeness {
  claim if identical(a, b) { result != :different }

  // A Frozen may be far larger than anything that a step touches, so those are left until last.
  if a.differs_from(b, Search { certainty: :certain, reach: :outside_frozen }) { return :different }
  if not a.differs_from(b, any_difference) { return :same }
  if a.differs_from(b, Search { certainty: :certain }) { :different } else { :unclear }
}

// How sure a difference has to be. A part with a NaN in a private field isn't the same even as
// itself, though nothing has touched it. Between two such parts a difference is only possible.
internal type Certainty = possible | certain

// Where to look for a difference.
internal type Reach = outside_frozen | everywhere

internal data Search { certainty: Certainty, reach: Reach = :everywhere }

const any_difference = Search { certainty: :possible }

// Any type that has `==` meets this, with nothing to write. But a record with private fields is
// only compared by `==`, unless its module lends them with `pub T is Compared { may read }`.
//
// A line with functions gives one of the first two, and the other's default follows from it. A type
// that's compared as one whole, such as a float or a user's own, gives `is_same_as`. A container
// gives `differs_from`, to pass the search on to its items. Only this package can give that one.
pub trait Compared: Equal reads {
  is_same_as(self, other: Self) -> Bool uses nothing { not @differs_from(other, any_difference) }

  // Whether the search finds a difference in any part.
  internal differs_from(self, other: Self, search: Search) -> Bool uses nothing {
    claim if identical(self, other) and search.certainty == :certain { not result }

    wholes_differ(self, other, search)
  }

  // Whether `==` is known to agree with `is_same_as`. `seen` names the types already asked, since a
  // type may hold itself.
  internal has_exact_equality(edit _seen: Set<Text>) -> Bool uses nothing { false }
}

// Values that aren't the same certainly differ, unless neither is even the same as itself.
fn wholes_differ<T: Compared>(a: T, b: T, search: Search) -> Bool {
  not a.is_same_as(b) and (search.certainty == :possible or a.is_same_as(a) or b.is_same_as(b))
}

pub F64 is Compared {
  fn is_same_as(self, other: Self) -> Bool { self == other or (@is_nan() and other.is_nan()) }
}

pub F32 is Compared {
  fn is_same_as(self, other: Self) -> Bool { F64(self).is_same_as(F64(other)) }
}

// Whether two containers differ in size, or at any position. Stet has no one way to index them all,
// so each needs its own line.
inline fn contents_differ(size: Int, other_size: Int, differ_at: fn(Int) -> Bool) -> Bool {
  if size != other_size { return true }
  for at in 0..size {
    if differ_at(at) { return true }
  }

  false
}

pub List<T: Compared> is Compared {
  fn differs_from(self, other: Self, search: Search) -> Bool {
    contents_differ(@size, other.size, at => self[at].differs_from(other[at], search))
  }

  fn has_exact_equality(edit seen: Set<Text>) -> Bool { T.has_exact_equality(edit seen) }
}

pub Array<T: Compared, n> is Compared {
  fn differs_from(self, other: Self, search: Search) -> Bool {
    contents_differ(@size, other.size, at => self[at].differs_from(other[at], search))
  }

  fn has_exact_equality(edit seen: Set<Text>) -> Bool { T.has_exact_equality(edit seen) }
}

pub Deque<T: Compared> is Compared {
  fn differs_from(self, other: Self, search: Search) -> Bool {
    contents_differ(@size, other.size, at => self[at].differs_from(other[at], search))
  }
}

pub Map<K: Key, V: Compared> is Compared {
  fn differs_from(self, other: Self, search: Search) -> Bool {
    contents_differ(@size, other.size, at => {
      not equal_skipping_shared(@key_at(at), other.key_at(at))
        or @value_at(at).differs_from(other.value_at(at), search)
    })
  }
}

pub Set<K: Key> is Compared {
  fn differs_from(self, other: Self, _search: Search) -> Bool {
    contents_differ(@size, other.size, at => {
      not equal_skipping_shared(@key_at(at), other.key_at(at))
    })
  }
}

// Only `==` can tell that two Frozens share their value without reading it, so it's used wherever
// it gives the right answer.
pub Frozen<T: Compared + Owned> is Compared {
  fn differs_from(self, other: Self, search: Search) -> Bool {
    if search.reach == :outside_frozen { return false }
    if has_exact_equality<T> {
      if equal_skipping_shared(self, other) { return false }

      // That they aren't equal is enough for a possible difference. It's also a certain one if
      // either is equal to itself, since that one then hides no NaN.
      if search.certainty == :possible { return true }
      if equal_skipping_shared(self, self) or equal_skipping_shared(other, other) { return true }
    }

    // Either `==` can't be trusted, or both hide a NaN, and only the parts beside it can tell.
    @value.differs_from(other.value, search)
  }

  fn has_exact_equality(edit seen: Set<Text>) -> Bool { T.has_exact_equality(edit seen) }
}

// The member's answer for a type, which is worked out once, when the program is built.
const has_exact_equality<T: Compared>: Bool = {
  var seen = Set<Text>()
  T.has_exact_equality(edit seen)
}

type Held<T> { value: read T }

// Gives the same answer as `a == b`, which would be slow for a large shared value or key. `==`
// skips a shared Frozen that's a part of something, but reads all of one that stands alone.
fn equal_skipping_shared<T: Equal>(a: T, b: T) -> Bool { Held { value: a } == Held { value: b } }

// The blocks below repeat each other, because Stet needs one for each shape, and code that goes
// through parts is for one shape only. Each also gives every member, even where the default would
// do, so that a line which gives any of them replaces them all.
every record of Compared is Compared {
  fn is_same_as(self, other: Self) -> Bool { not @differs_from(other, any_difference) }

  fn differs_from(self, other: Self, search: Search) -> Bool {
    for part in Self {
      if self[part].differs_from(other[part], search) { return true }
    }

    false
  }

  fn has_exact_equality(edit seen: Set<Text>) -> Bool {
    // The record's own `equals` may ignore a field that's lent, and `==` counts one that's skipped.
    if Self.facts.has_line<Equal>() or not Self.facts.skipped.is_empty() { return false }
    if not seen.add(Self.facts.full_name) { return true }
    for part<F> in Self {
      if not F.has_exact_equality(edit seen) { return false }
    }

    true
  }
}

every wrapper of Compared is Compared {
  fn is_same_as(self, other: Self) -> Bool { not @differs_from(other, any_difference) }

  fn differs_from(self, other: Self, search: Search) -> Bool {
    for part in Self {
      if self[part].differs_from(other[part], search) { return true }
    }

    false
  }

  fn has_exact_equality(edit seen: Set<Text>) -> Bool {
    if not seen.add(Self.facts.full_name) { return true }
    for part<F> in Self {
      if not F.has_exact_equality(edit seen) { return false }
    }

    true
  }
}

every variant of Compared is Compared {
  fn is_same_as(self, other: Self) -> Bool { not @differs_from(other, any_difference) }

  fn differs_from(self, other: Self, search: Search) -> Bool {
    match self {
      for case(values) => {
        case(others) = other else return true
        for part in case {
          if values[part].differs_from(others[part], search) { return true }
        }

        false
      }
    }
  }

  fn has_exact_equality(edit seen: Set<Text>) -> Bool {
    if not seen.add(Self.facts.full_name) { return true }
    for case in Self {
      for part<F> in case {
        if not F.has_exact_equality(edit seen) { return false }
      }
    }

    true
  }
}

// This takes integers, text and the like, and the types that hide their fields.
every other type is Compared {
  fn is_same_as(self, other: Self) -> Bool { self == other }
  fn differs_from(self, other: Self, search: Search) -> Bool { wholes_differ(self, other, search) }
  fn has_exact_equality(edit _seen: Set<Text>) -> Bool { true }
}
