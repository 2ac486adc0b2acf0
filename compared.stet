// Tells whether a transformation changed an input. `==` can't, since it ignores the order of a Map
// or a Set, and is false of anything that holds a NaN.
import type_parts { Array }

// A part with a NaN in a private field isn't the same even as itself, though nothing has touched
// it. Between two such parts a difference is possible, but not certain. An unshared difference is a
// certain one that's outside every Frozen.
internal type Difference = possible | certain | unshared

// Any type that has `==` meets this, with nothing to write. But a record with private fields is
// only compared by `==`, unless its module lends them with `pub T is Compared { may read }`.
pub trait Compared: Equal reads {
  is_same_as(self, other: Self) -> Bool uses nothing { not @differs_from(other, :possible) }

  // Whether any part has a difference of this kind.
  internal differs_from(self, other: Self, kind: Difference) -> Bool uses nothing {
    claim if identical(self, other) and kind != :possible { not result }

    wholes_differ(self, other, kind)
  }

  // Whether `==` is known to agree with `is_same_as`. `seen` names the types already asked.
  internal has_exact_equality(edit _seen: Set<Text>) -> Bool uses nothing { false }
}

fn wholes_differ<T: Compared>(a: T, b: T, kind: Difference) -> Bool {
  not a.is_same_as(b) and (kind == :possible or a.is_same_as(a) or b.is_same_as(b))
}

// Inputs are different if any part that can be compared is. Otherwise a hidden NaN makes it
// unclear.
internal type Likeness = same | different | unclear

internal fn compare<Input: Compared>(a: Input, b: Input) -> Likeness {
  claim if identical(a, b) { result != :different }

  // A Frozen may be far larger than anything that a step touches, so those are left until last.
  if a.differs_from(b, :unshared) { return :different }
  if not a.differs_from(b, :possible) { return :same }
  if a.differs_from(b, :certain) { :different } else { :unclear }
}

pub F64 is Compared {
  fn is_same_as(self, other: Self) -> Bool { self == other or (@is_nan() and other.is_nan()) }
}

pub F32 is Compared {
  fn is_same_as(self, other: Self) -> Bool { F64(self).is_same_as(F64(other)) }
}

pub List<T: Compared> is Compared {
  fn differs_from(self, other: Self, kind: Difference) -> Bool { items_differ(self, other, kind) }
  fn has_exact_equality(edit seen: Set<Text>) -> Bool { T.has_exact_equality(edit seen) }
}

pub Array<T: Compared, n> is Compared {
  fn differs_from(self, other: Self, kind: Difference) -> Bool { items_differ(self, other, kind) }
  fn has_exact_equality(edit seen: Set<Text>) -> Bool { T.has_exact_equality(edit seen) }
}

fn items_differ<T: Compared>(a: [T], b: [T], kind: Difference) -> Bool {
  if a.size != b.size { return true }
  for at, item in a {
    if item.differs_from(b[at], kind) { return true }
  }

  false
}

pub Deque<T: Compared> is Compared {
  fn differs_from(self, other: Self, kind: Difference) -> Bool {
    if @size != other.size { return true }
    for at, item in self {
      if item.differs_from(other[at], kind) { return true }
    }

    false
  }
}

pub Map<K: Key, V: Compared> is Compared {
  fn differs_from(self, other: Self, kind: Difference) -> Bool {
    if @size != other.size { return true }
    for at in 0..@size {
      if not are_equal(@key_at(at), other.key_at(at)) { return true }
      if @value_at(at).differs_from(other.value_at(at), kind) { return true }
    }

    false
  }
}

pub Set<K: Key> is Compared {
  fn differs_from(self, other: Self, _kind: Difference) -> Bool {
    if @size != other.size { return true }
    for at in 0..@size {
      if not are_equal(@key_at(at), other.key_at(at)) { return true }
    }

    false
  }
}

// Only `==` can tell that two Frozens share their value without reading it, so it's used wherever
// it gives the right answer.
pub Frozen<T: Compared + Owned> is Compared {
  fn differs_from(self, other: Self, kind: Difference) -> Bool {
    if kind == :unshared { return false }
    if is_equality_exact<T> {
      if are_equal(self, other) { return false }
      if kind == :possible or are_equal(self, self) or are_equal(other, other) { return true }
    }

    @value.differs_from(other.value, kind)
  }

  fn has_exact_equality(edit seen: Set<Text>) -> Bool { T.has_exact_equality(edit seen) }
}

const is_equality_exact<T: Compared>: Bool = ask_equality<T>()

fn ask_equality<T: Compared>() -> Bool {
  var seen = Set<Text>()
  T.has_exact_equality(edit seen)
}

type Held<T> { value: read T }

// `==` skips a shared Frozen that's a part of something, but reads all of one that stands alone.
fn are_equal<T: Equal>(a: T, b: T) -> Bool { Held { value: a } == Held { value: b } }

// Each block gives every member, so that a line which gives any of them replaces them all.
every record of Compared is Compared {
  fn is_same_as(self, other: Self) -> Bool { not @differs_from(other, :possible) }

  fn differs_from(self, other: Self, kind: Difference) -> Bool {
    for part in Self {
      if self[part].differs_from(other[part], kind) { return true }
    }

    false
  }

  fn has_exact_equality(edit seen: Set<Text>) -> Bool {
    // The record's own `equals` may ignore a field that's lent, and `==` counts one that's skipped.
    if Self.facts.has_line<Equal>() or not Self.facts.skipped.is_empty() { return false }
    if not seen.add(Self.facts.full_name) { return true }
    for part<F> in Self {
      if not F.has_exact_equality(edit seen) { return false }
    }

    true
  }
}

every wrapper of Compared is Compared {
  fn is_same_as(self, other: Self) -> Bool { not @differs_from(other, :possible) }

  fn differs_from(self, other: Self, kind: Difference) -> Bool {
    for part in Self {
      if self[part].differs_from(other[part], kind) { return true }
    }

    false
  }

  fn has_exact_equality(edit seen: Set<Text>) -> Bool {
    if not seen.add(Self.facts.full_name) { return true }
    for part<F> in Self {
      if not F.has_exact_equality(edit seen) { return false }
    }

    true
  }
}

every variant of Compared is Compared {
  fn is_same_as(self, other: Self) -> Bool { not @differs_from(other, :possible) }

  fn differs_from(self, other: Self, kind: Difference) -> Bool {
    match self {
      for case(values) => {
        case(others) = other else return true
        for part in case {
          if values[part].differs_from(others[part], kind) { return true }
        }

        false
      }
    }
  }

  fn has_exact_equality(edit seen: Set<Text>) -> Bool {
    if not seen.add(Self.facts.full_name) { return true }
    for case in Self {
      for part<F> in case {
        if not F.has_exact_equality(edit seen) { return false }
      }
    }

    true
  }
}

// This takes integers, text and the like, and the types that hide their fields.
every other type is Compared {
  fn is_same_as(self, other: Self) -> Bool { self == other }
  fn differs_from(self, other: Self, kind: Difference) -> Bool { wholes_differ(self, other, kind) }
  fn has_exact_equality(edit _seen: Set<Text>) -> Bool { true }
}
