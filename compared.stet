// Tells whether a transformation changed an input. `==` can't, since it ignores the order of a Map
// or a Set, and is false of anything that holds a NaN.
import type_parts { Array }

// Any type that has `==` meets this, with nothing to write. But a record with private fields is
// only compared by `==`, unless its module lends them with `pub T is Compared { may read }`.
pub trait Compared: Equal reads { is_same_as(self, other: Self) -> Bool uses nothing }

// A value with a NaN in a private field isn't the same even as itself, though nothing has touched
// it. Two such values can't be told apart, so they neither differ nor are the same.
internal fn differ<Input: Compared>(a: Input, b: Input) -> Bool {
  claim if identical(a, b) { not result }

  not a.is_same_as(b) and (a.is_same_as(a) or b.is_same_as(b))
}

pub F64 is Compared {
  fn is_same_as(self, other: Self) -> Bool { self == other or (@is_nan() and other.is_nan()) }
}

pub F32 is Compared {
  fn is_same_as(self, other: Self) -> Bool { F64(self).is_same_as(F64(other)) }
}

pub List<T: Compared> is Compared {
  fn is_same_as(self, other: Self) -> Bool { are_same(self, other) }
}

pub Array<T: Compared, n> is Compared {
  fn is_same_as(self, other: Self) -> Bool { are_same(self, other) }
}

fn are_same<T: Compared>(a: [T], b: [T]) -> Bool {
  if a.size != b.size { return false }
  for at, item in a {
    if not item.is_same_as(b[at]) { return false }
  }

  true
}

pub Deque<T: Compared> is Compared {
  fn is_same_as(self, other: Self) -> Bool {
    if @size != other.size { return false }
    for at, item in self {
      if not item.is_same_as(other[at]) { return false }
    }

    true
  }
}

pub Map<K: Key, V: Compared> is Compared {
  fn is_same_as(self, other: Self) -> Bool {
    if @size != other.size { return false }
    for at in 0..@size {
      if @key_at(at) != other.key_at(at) { return false }
      if not @value_at(at).is_same_as(other.value_at(at)) { return false }
    }

    true
  }
}

pub Set<K: Key> is Compared {
  fn is_same_as(self, other: Self) -> Bool {
    if @size != other.size { return false }
    for at in 0..@size {
      if @key_at(at) != other.key_at(at) { return false }
    }

    true
  }
}

every record of Compared is Compared {
  fn is_same_as(self, other: Self) -> Bool {
    for part in Self {
      if not self[part].is_same_as(other[part]) { return false }
    }

    true
  }
}

every wrapper of Compared is Compared {
  fn is_same_as(self, other: Self) -> Bool {
    for part in Self {
      if not self[part].is_same_as(other[part]) { return false }
    }

    true
  }
}

every variant of Compared is Compared {
  fn is_same_as(self, other: Self) -> Bool {
    match self {
      for case(values) => {
        case(others) = other else return false
        for part in case {
          if not values[part].is_same_as(others[part]) { return false }
        }

        true
      }
    }
  }
}

// This takes integers, text and the like, and the types that hide their fields.
every other type is Compared {
  fn is_same_as(self, other: Self) -> Bool { self == other }
}
