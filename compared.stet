// Tells whether a transformation changed an input. `==` can't, since it ignores the order of a Map
// or a Set, and is false of anything that holds a NaN.
import type_parts { Array }

// A part with a NaN in a private field isn't the same even as itself, though nothing has touched
// it. Between two such parts a difference is possible, but not certain.
internal type Difference = possible | certain

// Any type that has `==` meets this, with nothing to write. But a record with private fields is
// only compared by `==`, unless its module lends them with `pub T is Compared { may read }`.
pub trait Compared: Equal reads {
  is_same_as(self, other: Self) -> Bool uses nothing { not @differs_from(other, :possible) }

  // Whether any part has a difference of this kind.
  internal differs_from(self, other: Self, kind: Difference) -> Bool uses nothing {
    claim if identical(self, other) and kind != :possible { not result }

    wholes_differ(self, other, kind)
  }
}

fn wholes_differ<T: Compared>(a: T, b: T, kind: Difference) -> Bool {
  not a.is_same_as(b) and (kind == :possible or a.is_same_as(a) or b.is_same_as(b))
}

// Whether some part that can be compared has changed.
internal fn differ<Input: Compared>(a: Input, b: Input) -> Bool {
  claim if identical(a, b) { not result }

  a.differs_from(b, :certain)
}

pub F64 is Compared {
  fn is_same_as(self, other: Self) -> Bool { self == other or (@is_nan() and other.is_nan()) }
}

pub F32 is Compared {
  fn is_same_as(self, other: Self) -> Bool { F64(self).is_same_as(F64(other)) }
}

pub List<T: Compared> is Compared {
  fn differs_from(self, other: Self, kind: Difference) -> Bool { items_differ(self, other, kind) }
}

pub Array<T: Compared, n> is Compared {
  fn differs_from(self, other: Self, kind: Difference) -> Bool { items_differ(self, other, kind) }
}

fn items_differ<T: Compared>(a: [T], b: [T], kind: Difference) -> Bool {
  if a.size != b.size { return true }
  for at, item in a {
    if item.differs_from(b[at], kind) { return true }
  }

  false
}

pub Deque<T: Compared> is Compared {
  fn differs_from(self, other: Self, kind: Difference) -> Bool {
    if @size != other.size { return true }
    for at, item in self {
      if item.differs_from(other[at], kind) { return true }
    }

    false
  }
}

pub Map<K: Key, V: Compared> is Compared {
  fn differs_from(self, other: Self, kind: Difference) -> Bool {
    if @size != other.size { return true }
    for at in 0..@size {
      if @key_at(at) != other.key_at(at) { return true }
      if @value_at(at).differs_from(other.value_at(at), kind) { return true }
    }

    false
  }
}

pub Set<K: Key> is Compared {
  fn differs_from(self, other: Self, _kind: Difference) -> Bool {
    if @size != other.size { return true }
    for at in 0..@size {
      if @key_at(at) != other.key_at(at) { return true }
    }

    false
  }
}

// Each block gives every member, so that a line which gives any of them replaces them all.
every record of Compared is Compared {
  fn is_same_as(self, other: Self) -> Bool { not @differs_from(other, :possible) }

  fn differs_from(self, other: Self, kind: Difference) -> Bool {
    for part in Self {
      if self[part].differs_from(other[part], kind) { return true }
    }

    false
  }
}

every wrapper of Compared is Compared {
  fn is_same_as(self, other: Self) -> Bool { not @differs_from(other, :possible) }

  fn differs_from(self, other: Self, kind: Difference) -> Bool {
    for part in Self {
      if self[part].differs_from(other[part], kind) { return true }
    }

    false
  }
}

every variant of Compared is Compared {
  fn is_same_as(self, other: Self) -> Bool { not @differs_from(other, :possible) }

  fn differs_from(self, other: Self, kind: Difference) -> Bool {
    match self {
      for case(values) => {
        case(others) = other else return true
        for part in case {
          if values[part].differs_from(others[part], kind) { return true }
        }

        false
      }
    }
  }
}

// This takes integers, text and the like, and the types that hide their fields.
every other type is Compared {
  fn is_same_as(self, other: Self) -> Bool { self == other }
  fn differs_from(self, other: Self, kind: Difference) -> Bool { wholes_differ(self, other, kind) }
}
